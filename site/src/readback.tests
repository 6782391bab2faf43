// Works every control in a random order, and after each one reads the whole page back. What it
// should show is worked out here from the rules, which have their own proofs and tests, so this
// catches a view that gives a rule the wrong street, age, city, month or time.
import random
import test_tabs { BrowserTab, css, open_tab }
import ./helpers {
  attribute_of, badly_written, choose_other_side, chosen_trunks, enter, listed, number, points_of,
  text_of, umbrellas,
}
import ./rules/assessment { Assessment, assess }
import ./rules/baseline { Baseline }
import ./rules/clearance
import ./rules/crossing
import ./rules/growth
import ./rules/meters { Meters, to_float }
import ./rules/ranking
import ./rules/ray_tracer { right_of_middle }
import ./rules/row
import ./rules/shade
import ./rules/shortlist
import ./rules/snapshot { Snapshot }
import ./rules/species { Salt, Species }
import ./rules/street { Measure, Street, Trunks }
import ./rules/study { Study }
import ./rules/sun { City, Month, Sun }
import ./rules/times { Times }
import ./rules/walls
import ./words

with test_tabs

// All that the planner has chosen so far.
data Choices { study: Study = Study {}, minute: Int = 15 * 60 + 30, picked: Species? = none }

fn Choices.assess(self, tree: Species) -> Assessment? {
  assess(tree, @study.street, @study.age, @study.times.suns())
}

fn Choices.ranked(self) -> List<Assessment> {
  ranking.rank(@study.street, @study.age, @study.times.suns(), @study.filters)
}

fn Choices.featured(self) -> Species? {
  trees = @ranked().map(found => found.species)
  trees.first_where(tree => tree == @picked) else trees.first()
}

fn Choices.compared(self) -> List<Assessment> {
  @study.finalists.trees.filter_map(tree => @assess(tree))
}

fn Choices.sun(self) -> Sun? { sun.position(@study.times.city, @study.times.month, @minute) }

fn Choices.moment(self, tree: Species) -> Snapshot {
  Snapshot(tree, @study.street, @study.age, @sun())
}

type Control =
  | direction
  | side
  | trunks
  | hour
  | month
  | city
  | age
  | time
  | pick
  | star
  | water
  | salt
  | soil
  | fixed_spacing

// These ranges leave room for some trees, so that there's usually something to read.
table Field    | label: Str               | measure: Measure | low: Meters | high: Meters {
  sidewalk     | "Sidewalk width"         | :sidewalk        | 1.0         | 8.0
  strip        | "Planting strip"         | :strip           | 1.2         | 3.5
  block        | "Block length"           | :block           | 10.0        | 90.0
  spacing      | "Tree spacing"           | :spacing         | 3.0         | 20.0
  setback      | "Sidewalk to wall"       | :setback         | 0.0         | 5.0
  root_room    | "Trunk to buried pipes"  | :root_room       | 2.5         | 9.0
  height_limit | "Height limit"           | :height_limit    | 7.0         | 20.0
  headroom     | "Headroom under crown"   | :headroom        | 1.5         | 2.8
  near_height  | "Height on this side"    | :near_height     | 0.0         | 12.0
  far_height   | "Height across the road" | :far_height      | 0.0         | 30.0
  far_setback  | "Far curb to wall"       | :far_setback     | 0.0         | 15.0
}

type Step = work(Control) | fill(Field)

// Each of these changes something on the page and in `choices`. `dice` decides its new value.
fn Choices.fill(edit self, tab: BrowserTab, field: Field, dice: Int) {
  if field is :spacing and not @study.street.is_spacing_fixed { @work(tab, :fixed_spacing, dice) }
  length = field.low + Meters.units(dice % ((field.high - field.low).units + 1))
  enter(tab, field.label, "{length}")
  @study.street = @study.street.resized(field.measure, length) else panic("it's in range")
}

fn Choices.work(edit self, tab: BrowserTab, control: Control, dice: Int) {
  match control {
    :direction => {
      @study.street.heading = @study.street.heading / 180 * 180 + dice % 180
      tab.type("Street direction", "{dice % 180}")
    }
    :side => {
      @study.street = crossing.cross(@study.street).street
      choose_other_side(tab)
    }
    :trunks => {
      @study.street.trunks = if dice % 2 == 0 { Trunks.by_curb } else { Trunks.by_sidewalk }
      tab.click(@study.street.trunks.label)
    }
    :hour => {
      @study.times.toggle(6 + dice % 13)
      tab.click(css(".hours button", text: "{6 + dice % 13}"))
    }
    :month => {
      @study.times.month = Month.all[dice % 12]
      tab.type("Month", @study.times.month.label)
    }
    :city => {
      @study.times.city = City.all[1 + dice % 5]
      tab.type("City", @study.times.city.label)
    }
    :age => {
      @study.age = dice % 41
      tab.type("Years since planting", "{@study.age}")
    }
    :time => {
      @minute = 6 * 60 + dice % (13 * 60 + 1)
      tab.type("Time of day", "{@minute}")
    }
    :pick => if @any_listed(dice) is some(tree) {
      @picked = tree
      tab.click(css(".tree-name", text: tree.label))
    }
    :star => if @any_listed(dice) is some(tree) {
      _ = @study.finalists.toggle(tree)
      tab.click("Compare {tree.label}")
    }
    :water => {
      @study.filters.liters = 50 + dice % 39 * 5
      tab.type("Water use", "{@study.filters.liters}")
    }
    :salt => {
      @study.filters.salt = Salt.all[dice % 3]
      tab.type("Salt tolerance", "{dice % 3}")
    }
    :soil => {
      @study.filters.soil = 12 + dice % 49
      tab.type("Root space", "{@study.filters.soil}")
    }
    :fixed_spacing => {
      @study.street.is_spacing_fixed = not @study.street.is_spacing_fixed
      tab.click("Same spacing for every tree")
    }
  }
}

fn Choices.any_listed(self, dice: Int) -> Species? {
  ranked = @ranked()
  if ranked.is_empty() { return none }
  ranked[dice % ranked.size].species
}

// A walk takes seconds, so there are only a few.
const seeds: List<u32> = [1, 2, 3, 4, 5, 1242522777]

test "after any control is worked, all that the page shows is for the current choices" {
  set_time_limit(5m)
  var dice = random.new(each(seeds)), choices = Choices {}
  var steps: List<Step> = Control.all.map(it => Step.work(it)) + Field.all.map(it => Step.fill(it))
  dice.shuffle(edit steps)

  tab = open_tab("/")
  for _ in 0..3 { choices.work(tab, :star, dice.below(1000)) }
  for step in steps {
    match step {
      :work(control) => choices.work(tab, control, dice.below(100000))
      :fill(field) => choices.fill(tab, field, dice.below(100000))
    }

    expect_page(tab, choices)
  }

  // Few spacings crowd a row, so each walk ends with one of 3.0 to 3.9 m.
  choices.fill(tab, :spacing, dice.below(10))
  expect_page(tab, choices)

  // Nor do many walks empty the list, so each does that last of all.
  choices.study.filters.liters = 0
  tab.type("Water use", "0")
  expect_page(tab, choices)
}

fn expect_page(tab: BrowserTab, choices: Choices) {
  expect badly_written(tab).is_empty()
  expect_controls(tab, choices)
  expect_compass(tab, choices)
  expect_catalog(tab, choices)
  expect_finalists(tab, choices)
  expect_charts(tab, choices)
  if choices.featured() is some(tree) {
    expect_stage(tab, choices, tree)
    expect_plan(tab, ".stage .plan", choices.moment(tree))
    expect_scene(tab, choices.moment(tree))
    expect_room(tab, choices.study.street, tree)
  } else {
    expect tab.count(css(".stage h2")) == 0
  }
}

fn texts(tab: BrowserTab, selector: Str) -> List<Text> { tab.texts(css(selector)) }

// `texts` reads a no-break space as a plain one.
fn plain(text: Str) -> Text { text.replace("\u{a0}", " ") }

fn years(age: Int) -> Text { age.with_noun("year", "years") }

fn reasons(choices: Choices, trees: [Species]) -> List<Text> {
  site = choices.study.street
  trees.flat_map(
    tree => clearance.broken_by(tree, site).map(it => plain(words.breach(it, tree, site)))
  )
}

// This is worked out from the street alone, without the rule that the views use.
fn crowding(tree: Species, site: Street) -> Text? {
  if not site.is_spacing_fixed or site.block < site.spacing * 2 { return none }
  var enough: Meters = site.spacing
  while enough * 2 < tree.width { enough += 0.1 }
  if enough == site.spacing { return none }
  "Crowded Give it at least {enough} m."
}

fn has_buildings(site: Street) -> Bool { site.near_height + site.far_height > 0 }

fn about_buildings(study: Study) -> Text {
  if not has_buildings(study.street) { return "" }
  match Baseline(study.street, study.times) {
    :sunless => ""
    :part(share) => "Buildings alone shade {words.percent(share)} of the sidewalk in your hours."
    :whole_when_counted => "Buildings shade all of this sidewalk at the moments that are counted, but the sun reaches it in between."
    :whole => "Buildings already shade all of this sidewalk in your hours. Trees would add nothing."
  }
}

fn expect_catalog(tab: BrowserTab, choices: Choices) {
  ranked = choices.ranked()
  expect listed(tab) == ranked.map(it => Text(it.species.label))
  expect texts(tab, ".shade-figure") == ranked.map(it => words.percent(it.percent()))
  expect texts(tab, ".water-figure") == ranked.map(it => plain(words.liters(it.daily_liters)))
  expect texts(tab, ".tree-count") == ranked.map(it => it.trees.with_noun("tree", "trees"))
  expect texts(tab, ".name-cell:has(.crowded) .tree-name")
    == ranked
      .filter(it => crowding(it.species, choices.study.street) is not none)
      .map(it => Text(it.species.label))
  expect text_of(tab, ".catalog h2").starts_with("{ranked.size} tree")
  expect text_of(tab, ".tree-name[aria-current]") == (choices.featured()?.label else "")
  expect text_of(tab, ".buildings-alone") == about_buildings(choices.study)
  expect text_of(tab, "#age") == years(choices.study.age)

  excluded = Species.all.filter(tree => choices.assess(tree) is none)
  expect texts(tab, ".excluded button") == excluded.map(tree => Text(tree.label))
  expect texts(tab, ".excluded small") == reasons(choices, excluded)

  filtered =
    Species.all.count(tree => not excluded.has(tree) and not choices.study.filters.allow(tree))
  expect_count(tab, "#filtered", filtered)
  expect_count(tab, `.catalog a[href="#room"]`, excluded.size)
  expect_count(tab, `.catalog a[href="#finalists"]`, choices.study.finalists.trees.size)
}

// A count of zero isn't mentioned.
fn expect_count(tab: BrowserTab, selector: Str, count: Int) {
  numbers = text_of(tab, selector).words().list().filter_map(word => word.to_int())
  expect numbers == if count == 0 { [] } else { [count] }
}

fn expect_finalists(tab: BrowserTab, choices: Choices) {
  (chosen, compared) = (choices.study.finalists.trees, choices.compared())
  expect texts(tab, ".finalist h3") == chosen.map(tree => Text(tree.label))
  expect texts(tab, ".finalist small") == reasons(choices, chosen)
  expect text_of(tab, ".finalists > header p")
    == "For the whole {choices.study.street.block} m block, {years(choices.study.age)} after planting. "
      + "The figures are for your hours, and the pictures for {words.clock_time(choices.minute)}."

  for found in compared {
    card = ".finalist.series-{chosen.find(found.species) else panic("it's a finalist")}"
    expect_plan(tab, "{card} .plan", choices.moment(found.species))
    liters_each = growth.daily_liters(found.species, choices.study.age)
    expect texts(tab, "{card} dd:not(.clears, .total)") == [
      words.percent(found.percent()),
      found.square_meters().map(it => plain(words.square_meters(it))) else "–",
      plain(words.liters(found.trees * liters_each)),
      "{found.trees.with_noun("tree", "trees")} × {liters_each} L",
      "{found.yearly_cubic_meters().to_fixed(0).with_commas()} m³",
      found.liters_per_square_meter().map(it => "{it.to_fixed(1).with_commas()} L a day") else "–",
    ]
    expect text_of(tab, "{card} .total")
      == if has_buildings(choices.study.street) { words.percent(found.total_percent()) } else { "" }
    expect texts(tab, "{card} .success")
      == shortlist.merits(found, compared).map(it => Text(it.label))
    spacing = row.plant(found.species, choices.study.street).spacing
    expect text_of(tab, "{card} .too-short")
      == if found.trees > 0 {
        ""
      } else {
        "The block is too short for one at a spacing of {spacing} m."
      }

    expect_warnings(tab, choices.study, card, found)
  }

  expect tab.count(css(".finalist dl")) == compared.size
}

// These are worked out from the crown itself, without the rules that the card uses.
fn expect_warnings(tab: BrowserTab, study: Study, card: Str, found: Assessment) {
  is_low =
    List.filled_by(41, age => growth.crown_at(found.species, age).base < study.street.headroom)
  low_years = is_low.count(it => it)
  expect text_of(tab, "{card} .clears")
    == if found.trees == 0 {
      ""
    } else if low_years == 0 {
      "from planting"
    } else {
      "from {years(low_years)}"
    }

  var warnings = List<Text>()
  if not study.filters.allow(found.species) { warnings.push("Outside your filters") }
  if found.trees > 0 and is_low[study.age] { warnings.push("Below your headroom at this age") }
  if crowding(found.species, study.street) is some(warning) { warnings.push(warning) }
  expect texts(tab, "{card} .warning") == warnings
}

fn expect_stage(tab: BrowserTab, choices: Choices, tree: Species) {
  (study, moment) = (choices.study, choices.moment(tree))
  expect text_of(tab, ".stage h2") == tree.label
  expect text_of(tab, ".stage .crowded") == (crowding(tree, study.street) else "")
  planting = text_of(tab, "#planting")
  expect planting.ends_with(
    "At {years(study.age)}, {moment.crown.top} m tall and {moment.crown.width} m across."
  )
  if moment.trees.count > 1 {
    expect planting.starts_with("{moment.trees.count} trees, {moment.trees.spacing} m apart.")
  }

  expect text_of(tab, ".stage figcaption").contains(" at {words.clock_time(choices.minute)},")
  expect text_of(tab, ".readout > span")
    == if choices.sun() is some(up) {
      share = assess(tree, study.street, study.age, [up])?.percent()
      sidewalk = if has_buildings(study.street) {
        "Buildings shade {words.area(moment.by_buildings)} of the sidewalk | Trees add {words.area(moment.added)}"
      } else {
        "{words.area(moment.added)} on the sidewalk"
      }

      plain("{sidewalk} ({words.percent(share)}) | {words.area(moment.on_road)} on the road")
    } else {
      "The sun is down."
    }

  expect texts(tab, ".day .share") == times.all_hours.map(hour => {
    share = assess(tree, study.street, study.age, study.times.suns_in(hour))?.total_percent()
    share.map(it => it.to_fixed(0)) else "–"
  })

  expect texts(tab, ".day .chosen .hour") == study.times.hours.map(hour => "{hour}")
  expect text_of(tab, ".better-side span") == (advice(choices, tree) else "")
}

// The other side of the road is mentioned if it would gain five points or more, and the buildings
// could be left where they stand.
fn advice(choices: Choices, tree: Species) -> Text? {
  site = choices.study.street
  if has_buildings(site) and not (0 <= site.far_setback - site.strip - site.sidewalk <= 10) {
    return none
  }

  var crossed = choices
  crossed.study.street = crossing.cross(site).street
  (here, there) = (try choices.assess(tree)?.percent(), try crossed.assess(tree)?.percent())
  if there < here + 5.0 { return none }
  side = words.sidewalk_side(crossed.study.street.heading)
  if has_buildings(choices.study.street) {
    return "In your hours, it adds {words.percent(here)} to this sidewalk's shade, and would add "
      + "{words.percent(there)} on the {side}."
  }

  "In your hours, it shades {words.percent(here)} of this sidewalk, and would shade "
    + "{words.percent(there)} of one on the {side}."
}

fn expect_controls(tab: BrowserTab, choices: Choices) {
  (site, when) = (choices.study.street, choices.study.times)
  for field in Field.all {
    if field is :spacing and not site.is_spacing_fixed { continue }
    expect Meters.read(tab.value(field.label)) == site.length_of(field.measure)
  }

  expect chosen_trunks(tab) == site.trunks.label
  expect tab.is_checked("Same spacing for every tree") == site.is_spacing_fixed
  expect tab.value("Street direction") == "{site.heading % 180}"
  expect tab.value("Years since planting") == "{choices.study.age}"
  expect tab.value("Time of day") == "{choices.minute}" and tab.is_visible("Play the day")
  expect tab.value("Month") == when.month.name and tab.value("City") == when.city.name
  expect texts(tab, ".hours [aria-pressed=true]") == when.hours.map(hour => "{hour}")
}

// Positions are drawn rounded, to a tenth at the coarsest.
fn is_at(drawn: (F64, F64), expected: (F64, F64)) -> Bool {
  (drawn.0 - expected.0).abs() < 0.051 and (drawn.1 - expected.1).abs() < 0.051
}

// A trunk's place isn't rounded, and can move by as little as 5 cm.
fn is_exactly_at(drawn: (F64, F64), expected: (F64, F64)) -> Bool {
  drawn.0 == expected.0 and (drawn.1 - expected.1).abs() < 1e-9
}

fn center_of(tab: BrowserTab, circle: Str) -> (F64, F64) {
  (number(attribute_of(tab, circle, "cx")), number(attribute_of(tab, circle, "cy")))
}

// North is up, the horizon is 40 from the middle, and the point overhead is at the middle.
fn on_compass(at: Sun) -> (F64, F64) {
  (distance, turn) = ((90.0 - at.altitude) * 40.0 / 90.0, (at.azimuth - 90.0).to_radians())
  (distance * turn.cos(), distance * turn.sin())
}

// A path has a point for every ten minutes that the sun is up.
fn expect_sun_path(tab: BrowserTab, line: Str, when: Times, first_hour: Int, hours: Int) {
  path = points_of(tab, line)
  suns = List
    .filled_by(hours * 6 + 1, i => first_hour * 60 + i * 10)
    .filter_map(minute => sun.position(when.city, when.month, minute))
  expect path.size == suns.size
  for i, up in suns { expect is_at(path[i], on_compass(up)) }
}

fn expect_compass(tab: BrowserTab, choices: Choices) {
  when = choices.study.times
  expect attribute_of(tab, ".compass .street", "transform")
    == "rotate({choices.study.street.heading})"
  expect tab.count(css(".chosen-path")) == when.hours.size
  for i, hour in when.hours {
    expect_sun_path(tab, ".compass :nth-child({i + 1} of .chosen-path)", when, hour, 1)
  }

  expect_sun_path(tab, ".sun-path", when, 6, 13)
  if choices.sun() is some(up) {
    expect is_at(center_of(tab, ".compass .sun"), on_compass(up))
  } else {
    expect tab.count(css(".compass .sun")) == 0
  }
}

// The plot is 400 wide from x = 50, and 200 high from y = 212.
fn on_chart(amount: Int, most: F64, found: Assessment) -> (F64, F64) {
  percent = found.percent() else panic("the charts need a sun")
  (50.0 + 400.0 * F64(amount) / most, 212.0 - 2.0 * percent)
}

fn expect_charts(tab: BrowserTab, choices: Choices) {
  (study, compared) = (choices.study, choices.compared())
  if compared.is_empty() or study.times.suns().is_empty() {
    expect tab.count(css(".charts")) == 0
    return
  }

  most = number((texts(tab, ".trade-off .tick").last() else "").replace(",", ""))
  others = choices.ranked().filter(found => not study.finalists.trees.has(found.species))
  verb = if has_buildings(study.street) { "adds " } else { "" }
  expect tab.count(css(".trade-off circle")) == others.size + compared.size
  for i, found in others + compared {
    dot = ".trade-off circle:nth-of-type({i + 1})"
    expect F64(found.daily_liters) <= most
    expect is_at(center_of(tab, dot), on_chart(found.daily_liters, most, found))
    expect attribute_of(tab, dot, "data-tip")
      == "{found.species.label}: {verb}{words.percent(found.percent())}, {words.liters(found.daily_liters)} a day"
  }

  expect attribute_of(tab, ".growth .today", "d") == "M {50 + 10 * study.age} 212 V 12"
  for place, tree in study.finalists.trees {
    found = choices.assess(tree) else continue
    expect is_at(center_of(tab, ".growth circle.series-{place}"), on_chart(study.age, 40.0, found))
    line = points_of(tab, ".growth polyline.series-{place}")
    expect line.first()?.0 == 50.0 and line.last()?.0 == 450.0
    for point in line {
      age = ((point.0 - 50.0) / 10.0).round().to_int_clamped()
      then = assess(tree, study.street, age, study.times.suns()) else panic("it fits at any age")
      expect is_at(point, on_chart(age, 40.0, then))
    }
  }
}

// A band runs along the street, and starts `near` meters from the middle of the strip.
fn expect_band(tab: BrowserTab, band: Str, near: F64, width: Meters) {
  drawn = (number(attribute_of(tab, band, "y")), number(attribute_of(tab, band, "height")))
  expect is_at(drawn, (near, to_float(width)))
}

// Each line of the sidewalk is drawn as either the buildings' or open to the trees, as it's
// counted. Returns whether any is open.
fn expect_building_shade(tab: BrowserTab, plan: Str, moment: Snapshot) -> Bool {
  site = moment.street
  is_walled = List.filled_by(site.sidewalk.units, line => {
    moment.daylight is some(light) and shade.is_walled_off(line, light.slant, site)
  })

  for (band, kind) in [(".walled", true), (".open", false)] {
    if is_walled.find(kind) is some(first) {
      near = to_float(site.strip) / 2.0 + F64(first) / 10.0
      expect_band(tab, "{plan} {band}", near, Meters.units(is_walled.count(it => it == kind)))
    } else {
      expect tab.count(css("{plan} {band}")) == 0
    }
  }

  is_walled.has(false)
}

fn expect_plan(tab: BrowserTab, plan: Str, moment: Snapshot) {
  (site, count) = (moment.street, moment.trees.count)

  // Shade is only colored inside this box.
  expect attribute_of(tab, "{plan} .sidewalk", "viewBox").words().list().map(number)
    == [0.0, to_float(site.strip) / 2.0, to_float(site.block), to_float(site.sidewalk)]
  expect_band(tab, "{plan} .sidewalk", to_float(site.strip) / 2.0, site.sidewalk)
  expect_band(tab, "{plan} .paving", to_float(site.strip) / 2.0, site.sidewalk)
  expect_band(tab, "{plan} .strip", -to_float(site.strip) / 2.0, site.strip)
  expect_band(tab, "{plan} .road", -to_float(site.strip) / 2.0 - 7.0, 7.0)
  wall = to_float(site.strip) / 2.0 + to_float(site.sidewalk + site.setback)
  expect number(attribute_of(tab, "{plan} .plots", "y")) == wall

  expect tab.count(css("{plan} .crown")) == count
  is_open = expect_building_shade(tab, plan, moment)
  expect tab.count(css("{plan} .counted-shade ellipse"))
    == if moment.daylight is none or not is_open { 0 } else { count }

  last_trunk = to_float(moment.trees.trunks().last() else return)
  crown = "{plan} .crown:nth-last-of-type(2)"
  for circle in [crown, "{plan} .trunk:last-of-type"] {
    expect is_exactly_at(center_of(tab, circle), (last_trunk, right_of_middle(site)))
  }

  expect number(attribute_of(tab, crown, "r")) == to_float(moment.crown.width) / 2.0

  shadow = moment.daylight?.shadow else return
  ellipse = "{plan} .{if is_open { "counted" } else { "missed" }}-shade ellipse:last-of-type"
  expect attribute_of(tab, ellipse, "transform")
    == "translate({(last_trunk + shadow.x).to_fixed(2)} {(right_of_middle(site) + shadow.y).to_fixed(2)}) rotate({shadow.degrees.to_fixed(1)})"
  radii = (number(attribute_of(tab, ellipse, "rx")), number(attribute_of(tab, ellipse, "ry")))
  expect is_at(radii, (shadow.reach, shadow.breadth))
}

// Returns where each of some things stands in the scene, which halves distances across the street.
fn places_of(tab: BrowserTab, thing: Str) -> List<(F64, F64)> {
  List.filled_by(tab.count(css(".scene {thing}")), i => {
    place = attribute_of(tab, ".scene g:nth-child({i + 1} of :has(> {thing}))", "transform")
    numbers = place.replace("translate(", "").replace(")", "").words().list().map(number)
    (numbers[0], numbers[1] * 2.0)
  })
}

fn expect_scene(tab: BrowserTab, moment: Snapshot) {
  site = moment.street
  trunks = moment.trees.trunks().map(trunk => (to_float(trunk), right_of_middle(site)))
  trees = places_of(tab, ".tree")
  expect trees.is_empty() == trunks.is_empty()
    and trees.all(it => trunks.any(trunk => is_exactly_at(it, trunk)))

  // The eye looks across the road, so it sees the sun when the shadows fall toward it.
  is_sun_ahead = moment.daylight is some(light) and light.shadow.y > 0.0
  expect tab.count(css(".scene .sun")) == if is_sun_ahead { 1 } else { 0 }
  expect (attribute_of(tab, ".scene .dusk", "opacity") == "0.5") == (moment.daylight is none)

  // Each walker is judged at the place where they're drawn.
  has_umbrella = umbrellas(tab)
  for i, (x, y) in places_of(tab, ".walker") {
    expect 0.0 <= x <= to_float(site.block)
    expect 0.0 < y - to_float(site.strip) / 2.0 < to_float(site.sidewalk)
    expect has_umbrella[i] == moment.is_sunny_at(x, y)
  }
}

fn expect_room(tab: BrowserTab, site: Street, tree: Species) {
  expect text_of(tab, ".room figcaption strong") == "{tree.label} fits."
  expect tab.count(css(".broken")) == 0
  foot = attribute_of(tab, ".cross-section g:has(> .roots):has(> .tree)", "transform")
  expect (number(foot.replace("translate(", "").replace(" 0)", "")) - right_of_middle(site)).abs()
    < 1e-9
  if site.near_height > 0 {
    expect_band(tab, ".building", -to_float(site.near_height), site.near_height)
  } else {
    expect tab.count(css(".building")) == 0
  }

  (first, wall) = if walls.nearer(site) is :far {
    ("Wall | ", "Wall across the road")
  } else {
    ("", "Wall")
  }

  expect text_of(tab, ".limit text")
    == "{first}Pipes {site.root_room} m | {wall} | Height limit {site.height_limit} m | Headroom {site.headroom} m"
  age = clearance.age_of_headroom(tree, site) else panic("it fits")
  expect text_of(tab, "#young-crown")
    == if age == 0 {
      ""
    } else {
      "Its crown hangs lower than your headroom until {years(age)} after planting."
    }
}
