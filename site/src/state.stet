// The study that's on the page, and what follows from it.
import widgets/toasts
import ./rules/assessment { assess }
import ./rules/clearance
import ./rules/growth { Age }
import ./rules/ranking { Filters }
import ./rules/shortlist { max_finalists }
import ./rules/species { Species }
import ./rules/street { Street }
import ./rules/study { Study }
import ./rules/times { Hour, Times }

var study = Study {}
var picked: Species? = none

pub live street = @study.street
pub live times = @study.times
pub live age = @study.age
pub live filters = @study.filters
pub live finalists = @study.finalists.trees

pub live suns = @times.suns()
pub live ranked = ranking.rank(@street, @age, @suns, @filters)
pub live excluded = Species.all.filter(tree => not clearance.fits(tree, @street))
pub live filtered_out = Species.all.size - @excluded.size - @ranked.size

// These are the finalists that still fit the street.
pub live compared = @finalists.filter_map(tree => assess(tree, @street, @age, @suns))

// The tree on show is the one that was picked, for as long as it's listed, or else the best.
pub live featured = @ranked.first_where(found => found.species == @picked) else @ranked.first()

pub fn pick(tree: Species) { @picked = tree }
pub fn set_street(changed: Street) { @study.street = changed }
pub fn set_times(changed: Times) { @study.times = changed }
pub fn toggle_hour(hour: Hour) { @study.times.toggle(hour) }
pub fn set_filters(changed: Filters) { @study.filters = changed }
pub fn set_age(years: Age) { @study.age = years }

pub fn toggle_finalist(tree: Species) {
  if not @study.finalists.toggle(tree) {
    toasts.show("You can compare {max_finalists} trees at a time. Remove one first.")
  }
}

// This leaves one place for a tree of the planner's own choosing.
pub fn shortlist_leaders() {
  leaders = @ranked[..min(@ranked.size, max_finalists - 1)].map(found => found.species)
  for tree in leaders { toggle_finalist(tree) }
}
