// The study that's on the page, which is saved in the browser, and what follows from it.
import storage
import widgets/toasts
import ./rules/assessment { assess }
import ./rules/clearance
import ./rules/growth { Age }
import ./rules/ranking { Filters }
import ./rules/shortlist { max_finalists }
import ./rules/species { Species }
import ./rules/street { Street }
import ./rules/study { Study }
import ./rules/times { Hour, Times }

live saved = storage.slot("study", Study {})
var picked: Species? = none

pub live current = @saved.value
pub live street = @current.street
pub live times = @current.times
pub live age = @current.age
pub live filters = @current.filters
pub live finalists = @current.finalists.trees

pub live suns = @times.suns()
pub live ranked = ranking.rank(@street, @age, @suns, @filters)
pub live excluded = Species.all.filter(tree => not clearance.fits(tree, @street))
pub live filtered_out = Species.all.size - @excluded.size - @ranked.size

// These are the finalists that still fit the street.
pub live compared = @finalists.filter_map(tree => assess(tree, @street, @age, @suns))

// The tree on show is the one that was picked, for as long as it's listed, or else the best.
pub live featured = @ranked.first_where(found => found.species == @picked) else @ranked.first()

pub fn load(whole: Study) {
  @saved.set(whole)
  @picked = none
}

pub fn pick(tree: Species) { @picked = tree }
pub fn set_street(changed: Street) { @saved.change(it => it.street = changed) }
pub fn set_times(changed: Times) { @saved.change(it => it.times = changed) }
pub fn toggle_hour(hour: Hour) { @saved.change(it => it.times.toggle(hour)) }
pub fn set_filters(changed: Filters) { @saved.change(it => it.filters = changed) }
pub fn set_age(years: Age) { @saved.change(it => it.age = years) }

pub fn toggle_finalist(tree: Species) {
  if not @saved.change(it => it.finalists.toggle(tree)) {
    toasts.show("You can compare {max_finalists} trees at a time. Remove one first.")
  }
}

// This leaves one place for a tree of the planner's own choosing.
pub fn shortlist_leaders() {
  leaders = @ranked[..min(@ranked.size, max_finalists - 1)].map(found => found.species)
  for tree in leaders { toggle_finalist(tree) }
}
