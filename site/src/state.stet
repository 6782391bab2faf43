// The study that's on the page, and what follows from it.
import ./rules/growth { Age }
import ./rules/ranking
import ./rules/street { Street }
import ./rules/study { Study }

var study = Study {}

pub live street = @study.street
pub live times = @study.times
pub live age = @study.age
pub live filters = @study.filters

pub live suns = @times.suns()
pub live ranked = ranking.rank(@street, @age, @suns, @filters)

pub fn set_street(changed: Street) { @study.street = changed }
pub fn set_age(years: Age) { @study.age = years }
