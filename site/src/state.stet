// The study that's on the page, which is saved in the browser, and what follows from it.
import storage
import widgets/toasts
import ./rules/assessment { assess }
import ./rules/clearance
import ./rules/crossing { Move }
import ./rules/growth { Age }
import ./rules/meters { Meters }
import ./rules/ranking { Filters, LiterLimit, SoilLimit }
import ./rules/shelf { Shelf }
import ./rules/shortlist { max_finalists }
import ./rules/species { Salt, Species }
import ./rules/street { Heading, Measure, Street, Trunks }
import ./rules/study { Study }
import ./rules/sun { City, Month }
import ./rules/times { Hour }

live saved = storage.slot("study", Study {})
live shelved = storage.slot("earlier", Shelf())
var picked: Species? = none

// The latest crossing that changed the distances to the walls, or couldn't, while its notice shows.
pub var crossed: Move? = none

// The length whose entry was refused last, while its notice shows. Its field may be off the page.
pub var refused: Measure? = none

pub live current = @saved.value
pub live earlier = @shelved.value.studies.filter(study => study != @current)
pub live street = @current.street
pub live times = @current.times
pub live age = @current.age
pub live filters = @current.filters
pub live finalists = @current.finalists.trees

pub live has_buildings = @street.has_buildings()
pub live suns = @times.suns()
pub live ranked = ranking.rank(@street, @age, @suns, @filters)
pub live excluded = Species.all.filter(tree => not clearance.fits(tree, @street))
pub live filtered_out = Species.all.size - @excluded.size - @ranked.size

// These are the finalists that still fit the street.
pub live compared = @finalists.filter_map(tree => assess(tree, @street, @age, @suns))

// The tree on show is the one that was picked, for as long as it's listed, or else the best.
pub live featured = @ranked.first_where(found => found.species == @picked) else @ranked.first()

// This is the only way to replace the study. It returns the one that was there, which it has put on
// the shelf unless it's untouched. If the shelf can't be saved, the study stays, and it gives none.
pub fn load(whole: Study) -> Study? {
  @saved.read_again()
  previous = @saved.value
  if previous != whole and previous != Study {} {
    @shelved.change(it => it.add(previous))
    if @shelved.has_failed { return none }
  }

  @saved.set(whole)
  @picked = none
  previous
}

pub fn pick(tree: Species) { @picked = tree }
pub fn forget_crossing() { @crossed = none }
pub fn forget_refusal() { @refused = none }

// What's said of a crossing is about one street, and doesn't come back if that street does.
task follow_the_street {
  restart on @street

  if @crossed?.street != @street { forget_crossing() }
}

// A tab that was frozen may have missed a save. So each of these writes just one setting into the
// newest study, and none takes a whole street, or flips a setting that the planner hasn't seen.
pub fn turn_to(heading: Heading) { @saved.change(it => it.street.heading = heading) }
pub fn place_trunks(place: Trunks) { @saved.change(it => it.street.trunks = place) }
pub fn fix_spacing(is_fixed: Bool) { @saved.change(it => it.street.is_spacing_fixed = is_fixed) }
pub fn set_month(month: Month) { @saved.change(it => it.times.month = month) }
pub fn set_city(city: City) { @saved.change(it => it.times.city = city) }
pub fn set_age(years: Age) { @saved.change(it => it.age = years) }
pub fn limit_water(liters: LiterLimit) { @saved.change(it => it.filters.liters = liters) }
pub fn require_salt(salt: Salt) { @saved.change(it => it.filters.salt = salt) }
pub fn limit_soil(soil: SoilLimit) { @saved.change(it => it.filters.soil = soil) }
pub fn clear_filters() { @saved.change(it => it.filters = Filters {}) }

pub fn choose_side(heading: Heading) {
  move = @saved.change(it => {
    made = crossing.to_side(it.street, heading)
    it.street = made.street
    made
  })

  if move.distances is not :kept { @crossed = move }
}

// `entry` is none if what was typed isn't a length. That's refused, as is one that's out of range.
pub fn enter_length(measure: Measure, entry: Meters?) {
  if entry is some(length) and resize(measure, length) {
    if @refused == measure { forget_refusal() }
  } else {
    @refused = measure
  }
}

// Returns false if the length is out of range.
fn resize(measure: Measure, length: Meters) -> Bool {
  @saved.change(it => {
    it.street = it.street.resized(measure, length) else return false
    true
  })
}

pub fn set_hour(hour: Hour, is_chosen: Bool) {
  @saved.change(it => if it.times.hours.has(hour) != is_chosen { it.times.toggle(hour) })
}

pub fn set_finalist(tree: Species, is_chosen: Bool) {
  if not @saved.change(
    it => it.finalists.trees.has(tree) == is_chosen or it.finalists.toggle(tree)
  ) {
    toasts.show("You can compare {max_finalists} trees at a time. Remove one first.")
  }
}

// This leaves one place for a tree of the planner's own choosing.
pub fn shortlist_leaders() {
  leaders = @ranked[..min(@ranked.size, max_finalists - 1)].map(found => found.species)
  for tree in leaders { set_finalist(tree, true) }
}
