// How figures and directions are written.
import ./rules/clearance { Clearance }
import ./rules/shade
import ./rules/species { Species }
import ./rules/street { Heading, Street }
import ./rules/times { Hour }

const compass_points: List<Text> = [
  "north", "northeast", "east", "southeast", "south", "southwest", "west", "northwest",
]

// Returns the nearest of the eight points.
pub fn compass_point(bearing: Int) -> Text {
  compass_points[(bearing.floor_mod(360) + 22) / 45 % 8]
}

pub fn street_direction(heading: Heading) -> Text {
  ["north–south", "northeast–southwest", "east–west", "northwest–southeast"][(heading + 22) / 45
    % 4]
}

pub fn sidewalk_side(heading: Heading) -> Text { "{compass_point(heading + 90)} side" }

pub fn capitalized(text: Str) -> Text { text[..1].upper_ascii() + text[1..] }

pub fn street_title(heading: Heading) -> Text {
  "{capitalized(street_direction(heading))}, {sidewalk_side(heading)}"
}

pub fn percent(share: F64?) -> Text { share.map(it => "{it.to_fixed(1)}%") else "–" }
pub fn liters(amount: Int) -> Text { "{amount.with_commas()} L" }
pub fn years(age: Int) -> Text { age.with_noun("year", "years") }
pub fn clock_time(minute: Int) -> Text { "{(minute / 60).zero_pad(2)}:{(minute % 60).zero_pad(2)}" }

// Hours that follow one another are joined into one span.
pub fn hours(chosen: [Hour]) -> Text {
  var spans = List<(Int, Int)>()
  for hour in times.all_hours.filter(it => chosen.has(it)) {
    if edit spans.last() is some(span) and span.1 == hour {
      span.1 += 1
    } else {
      spans.push((hour, hour + 1))
    }
  }

  spans.map(((from, to)) => "{clock_time(from * 60)}–{clock_time(to * 60)}").join(", ")
}

pub fn square_meters(amount: F64) -> Text { "{amount.round().to_int_clamped().with_commas()} m²" }

pub fn area(squares: Int) -> Text {
  square_meters(F64(squares) / F64(shade.squares_per_square_meter))
}

pub fn breach(broken: Clearance, tree: Species, street: Street) -> Text {
  gauge = broken.gauge(tree, street)
  match broken {
    :strip => "Needs a strip of {gauge.tree} m, and has {gauge.limit} m."
    :pipes => "Roots reach {gauge.tree} m, with pipes at {gauge.limit} m."
    :wall if gauge.tree > tree.width =>
      "Roots spread {gauge.tree} m, and the wall leaves room for {gauge.limit} m."
    :wall => "Spreads {gauge.tree} m, and the wall leaves room for {gauge.limit} m."
    :height => "Grows to {gauge.tree} m, over the limit of {gauge.limit} m."
    :headroom => "Leaves {gauge.tree} m of headroom, and you need {gauge.limit} m."
  }
}

test street_direction {
  0   => "north–south"
  22  => "north–south"
  23  => "northeast–southwest"
  135 => "northwest–southeast"
  162 => "north–south"
  270 => "east–west"
}

test sidewalk_side {
  0   => "east side"
  90  => "south side"
  260 => "north side"
}

test "each point of the compass is named for 22 degrees on either side of it" {
  names = ["north", "northeast", "east", "southeast", "south", "southwest", "west", "northwest"]
  for i, name in names {
    for bearing in i * 45 - 22..=i * 45 + 22 { expect compass_point(bearing) == name }
  }
}

test area {
  49     => "0 m²"
  51     => "1 m²"
  123456 => "1,235 m²"
}
