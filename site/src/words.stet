// How amounts, directions and the reasons for excluding a tree are written.
import ./rules/clearance { Clearance, Part }
import ./rules/meters { Meters, to_float }
import ./rules/shade
import ./rules/species { Species }
import ./rules/street { Heading, Measure, Street }
import ./rules/times { Hour }
import ./rules/walls { Wall }

const compass_points: List<Text> = [
  "north", "northeast", "east", "southeast", "south", "southwest", "west", "northwest",
]

// Returns the nearest of the eight points.
pub fn compass_point(bearing: Int) -> Text {
  compass_points[(bearing.floor_mod(360) + 22) / 45 % 8]
}

pub fn street_direction(heading: Heading) -> Text {
  ["north–south", "northeast–southwest", "east–west", "northwest–southeast"][(heading + 22) / 45
    % 4]
}

pub fn sidewalk_side(heading: Heading) -> Text { "{compass_point(heading + 90)} side" }

pub fn capitalized(text: Str) -> Text { text[..1].upper_ascii() + text[1..] }

pub fn street_title(heading: Heading) -> Text {
  "{capitalized(street_direction(heading))}, {sidewalk_side(heading)}"
}

// The no-break space keeps the number on one line with its unit.
fn with_unit(number: Str, unit: Str) -> Text { "{number.with_commas()}\u{a0}{unit}" }

pub fn length(meters: Meters) -> Text { with_unit("{meters}", "m") }
pub fn square_meters(amount: F64) -> Text { with_unit(amount.to_fixed(0), "m²") }
pub fn cubic_meters(amount: F64) -> Text { with_unit(amount.to_fixed(0), "m³") }
pub fn liters(amount: Int) -> Text { with_unit("{amount}", "L") }
pub fn liters_to_a_tenth(amount: F64) -> Text { with_unit(amount.to_fixed(1), "L") }

// This is for prose, where a whole number of meters has no ".0".
pub fn short_length(meters: Meters) -> Text { with_unit("{to_float(meters)}", "m") }

// The size of the squares that shade is counted in. It's the one amount that has a plain space.
pub const square_side = "10 cm"

pub fn years(age: Int) -> Text {
  with_unit("{age}", if age == 1 { "year" } else { "years" })
}

pub fn trees(count: Int) -> Text {
  with_unit("{count}", if count == 1 { "tree" } else { "trees" })
}

pub fn percent(share: F64?) -> Text { share.map(it => "{it.to_fixed(1)}%") else "–" }
pub fn clock_time(minute: Int) -> Text { "{(minute / 60).zero_pad(2)}:{(minute % 60).zero_pad(2)}" }

// Hours that follow one another are joined into one span.
pub fn hours(chosen: [Hour]) -> Text {
  var spans = List<(Int, Int)>()
  for hour in times.all_hours.filter(it => chosen.has(it)) {
    if edit spans.last() is some(span) and span.1 == hour {
      span.1 += 1
    } else {
      spans.push((hour, hour + 1))
    }
  }

  spans.map(((from, to)) => "{clock_time(from * 60)}–{clock_time(to * 60)}").join(", ")
}

pub fn area(squares: Int) -> Text {
  square_meters(F64(squares) / F64(shade.squares_per_square_meter))
}

pub fn field(measure: Measure) -> Text { "“{measure.label}”" }
pub fn range(measure: Measure) -> Text { "{measure.low} to {length(measure.high)}" }

pub fn too_short(spacing: Meters) -> Text {
  "The block is too short for one at a spacing of {length(spacing)}."
}

pub table wall_name(wall: Wall) -> Str {
  :near => "wall"
  :far  => "wall across the road"
}

table spreads(part: Part) -> Str {
  :crown => "Spreads"
  :roots => "Roots spread"
}

pub fn breach(broken: Clearance, tree: Species, street: Street) -> Text {
  gauge = broken.gauge(tree, street)
  match broken {
    :strip => "Needs a strip of {length(gauge.tree)}, and has {length(gauge.limit)}."
    :pipes => "Roots reach {length(gauge.tree)}, with pipes at {length(gauge.limit)}."
    :wall => "{spreads(clearance.wider_part(tree))} {length(gauge.tree)}, "
      + "and the {wall_name(walls.nearer(street))} leaves room for {length(gauge.limit)}."
    :height => "Grows to {length(gauge.tree)}, over the limit of {length(gauge.limit)}."
    :headroom => "Leaves {length(gauge.tree)} of headroom, and you need {length(gauge.limit)}."
  }
}

test street_direction {
  0   => "north–south"
  22  => "north–south"
  23  => "northeast–southwest"
  135 => "northwest–southeast"
  162 => "north–south"
  270 => "east–west"
}

test sidewalk_side {
  0   => "east side"
  90  => "south side"
  260 => "north side"
}

test "each point of the compass is named for 22 degrees on either side of it" {
  names = ["north", "northeast", "east", "southeast", "south", "southwest", "west", "northwest"]
  for i, name in names {
    for bearing in i * 45 - 22..=i * 45 + 22 { expect compass_point(bearing) == name }
  }
}

test area {
  49     => "0\u{a0}m²"
  51     => "1\u{a0}m²"
  123456 => "1,235\u{a0}m²"
}

test "the wall's reason names the wider of roots and crown, with that one's own spread" {
  tree = each(Species.all)

  // The wall leaves room for 2.5 m at the nearest, which is too little for any tree.
  for tenths in 0..=100 {
    site = Street { strip: 0.5, sidewalk: 1.0, setback: Meters.units(tenths) }
    if not clearance.broken_by(tree, site).has(:wall) { continue }
    spread = if tree.roots * 2 > tree.width {
      "Roots spread {tree.roots * 2}"
    } else {
      "Spreads {tree.width}"
    }

    expect breach(:wall, tree, site)
      == "{spread}\u{a0}m, and the wall leaves room for {Meters.units(25 + 2 * tenths)}\u{a0}m."
  }
}
