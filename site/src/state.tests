import json
import test_tabs { BrowserTab, open_blank_tab, open_tab }
import ./helpers { drag_compass, enter, saved_study }
import ./rules/times { Times }

with test_tabs

// A browser freezes a tab that's in the background, and it then doesn't hear of other tabs' saves.
test "a tab that missed another's save doesn't take it back" {
  tab = open_tab("/")
  tab.store(:local, "study", `{"street":{"block":67}}`, is_heard: false)
  enter(tab, "Sidewalk width", "4")
  tab.reload()
  expect tab.value("Sidewalk width") == "4" and tab.value("Block length") == "67"
}

// This study puts every control on the page.
const shown = Study {
  street: Street { heading: 180, is_spacing_fixed: true },
  filters: Filters { liters: 150 },
}

type Control =
  | length
  | direction
  | side
  | compass
  | cross
  | trunks
  | fixed_spacing
  | hour_on
  | hour_off
  | month
  | city
  | age
  | water
  | salt
  | soil
  | clear_filters
  | star
  | leaders

// Works a control, and makes the change that the planner meant by it in `study`.
fn work(tab: BrowserTab, control: Control, edit study: Study) {
  match control {
    :length => {
      enter(tab, "Sidewalk width", "4.4")
      study.street.sidewalk = 4.4
    }
    :direction => {
      tab.type("Street direction", "30")
      study.street.heading = 210
    }
    :side => {
      tab.click("East side")
      go_east(edit study.street)
    }
    :compass => {
      drag_compass(tab, 1)
      study.street.heading = 270
    }
    :cross => {
      tab.click("Cross the road")
      go_east(edit study.street)
    }
    :trunks => {
      tab.click("By the curb")
      study.street.trunks = :by_curb
    }
    :fixed_spacing => {
      tab.click("Same spacing for every tree")
      study.street.is_spacing_fixed = false
    }
    :hour_on => {
      tab.click("08:00–09:00")
      if not study.times.hours.has(8) { study.times.toggle(8) }
    }
    :hour_off => {
      tab.click("15:00–16:00")
      if study.times.hours.has(15) { study.times.toggle(15) }
    }
    :month => {
      tab.type("Month", "March")
      study.times.month = :march
    }
    :city => {
      tab.type("City", "Dubai")
      study.times.city = :dubai
    }
    :age => {
      tab.type("Years since planting", "7")
      study.age = 7
    }
    :water => {
      tab.type("Water use", "100")
      study.filters.liters = 100
    }
    :salt => {
      tab.type("Salt tolerance", "2")
      study.filters.salt = :high
    }
    :soil => {
      tab.type("Root space", "20")
      study.filters.soil = 20
    }
    :clear_filters => {
      tab.click("Clear filters")
      study.filters = Filters {}
    }
    :star => {
      tab.click("Compare Oryx Thorn")
      add_finalist(edit study, :oryx_thorn)
    }
    :leaders => {
      tab.click("Compare the leaders")
      for found in ranking.rank(shown.street, shown.age, shown.times.suns(), shown.filters)[..3] {
        add_finalist(edit study, found.species)
      }
    }
  }
}

// The road is only crossed if the sidewalk was somewhere to the west of it.
fn go_east(edit site: Street) {
  if F64(site.heading + 90).to_radians().sin() < -0.001 {
    site = Street { ..site, near_height: site.far_height, far_height: site.near_height }
    (near, far) =
      (site.far_setback - site.strip - site.sidewalk, site.strip + site.sidewalk + site.setback)
    if site.near_height + site.far_height > 0 and 0 <= near <= 10 {
      site = Street { ..site, setback: near, far_setback: far }
    }
  }

  site.heading = 0
}

fn add_finalist(edit study: Study, tree: Species) {
  if not study.finalists.trees.has(tree) { _ = study.finalists.toggle(tree) }
}

fn expect_only_its_change(control: Control, missed: Study) {
  tab = open_blank_tab()
  tab.store(:local, "study", json.encode(shown))
  tab.visit("/")
  tab.store(:local, "study", json.encode(missed), is_heard: false)
  var expected = missed
  work(tab, control, edit expected)
  expect saved_study(tab) == expected
}

test "a control changes just its own setting, whatever was saved meanwhile" (
  control: Control,
  missed: Study,
) {
  set_time_limit(5m)
  expect_only_its_change(control, missed)
}

test "a tab that missed another's crossing doesn't swap the buildings again" {
  (control, heading) = (each(Control.side, Control.cross), each(0, 90, 91, 180, 269, 270))
  site = Street { heading, near_height: 15.0, far_height: 30.0, far_setback: 9.0 }
  expect_only_its_change(control, Study { street: site })
}

test "every control leaves the rest of a study that differs in every setting" {
  set_time_limit(5m)
  var missed = Study {
    street: Street { heading: 45, trunks: :by_sidewalk },
    times: Times { city: :al_ain, month: :may, hours: [8, 9] },
    age: 30,
    filters: Filters { liters: 200, salt: :moderate, soil: 40 },
  }

  for measure in Measure.all {
    missed.street = missed.street.resized(measure, measure.high) else panic("it's in range")
  }

  _ = missed.finalists.toggle(:oryx_thorn)
  expect_only_its_change(each(Control.all), missed)
}
