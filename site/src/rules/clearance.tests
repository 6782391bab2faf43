// The Wadi Parasol meets every one of these exactly.
const snug = Street {
  strip: 1.5,
  sidewalk: 3.0,
  setback: 1.3,
  root_room: 3.5,
  height_limit: 7.0,
  headroom: 3.0,
}

test "a tree that just meets every clearance fits" {
  expect fits(:wadi_parasol, snug)
  expect fits(:wadi_parasol, Street { ..snug, strip: 1.6, setback: 1.2 })
}

test "a tenth of a meter less rules it out, for that reason alone" {
  expect broken_by(:wadi_parasol, Street { ..snug, strip: 1.4 }) == [:strip]
  expect broken_by(:wadi_parasol, Street { ..snug, root_room: 3.4 }) == [:pipes]
  expect broken_by(:wadi_parasol, Street { ..snug, setback: 1.2 }) == [:wall]
  expect broken_by(:wadi_parasol, Street { ..snug, height_limit: 6.9 }) == [:height]
  expect broken_by(:wadi_parasol, Street { ..snug, headroom: 3.1 }) == [:headroom]
}

// Its crown reaches 5 m, and the trunks are 1 m, 0.75 m or 0.5 m from a sidewalk of 3 m.
test "the wall is measured from where the trunks stand" {
  expect fits(:wadi_parasol, Street { ..snug, trunks: :by_curb, setback: 1.0 })
  expect broken_by(:wadi_parasol, Street { ..snug, trunks: :by_curb, setback: 0.9 }) == [:wall]
  expect fits(:wadi_parasol, Street { ..snug, trunks: :by_sidewalk, setback: 1.5 })
  expect broken_by(:wadi_parasol, Street { ..snug, trunks: :by_sidewalk, setback: 1.4 }) == [:wall]
}

test "a tree that's ruled out always has a reason" (species: Species, street: Street) {
  expect fits(species, street) == broken_by(species, street).is_empty()
}

test age_of_headroom {
  :wadi_parasol, Street { headroom: 1.8 } => 0
  :wadi_parasol, Street { headroom: 2.7 } => 11
  :wadi_parasol, Street { headroom: 3.1 } => none
}
