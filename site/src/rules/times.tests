test "only the chosen hours are sampled, and each of them once" {
  expect Times { hours: [] }.suns().is_empty()
  expect Times { hours: [15, 8, 15] }.suns() == Times {}.suns_in(8) + Times {}.suns_in(15)
}

test "the dark part of an hour is left out" {
  winter = Times { city: :dubai, month: :december }
  expect [6, 16, 17, 18].map(hour => winter.suns_in(hour).size) == [0, 3, 1, 0]
}

test "an hour can be turned on and off" {
  var times = Times { hours: [14, 15] }
  times.toggle(7)
  times.toggle(15)
  expect times.hours == [7, 14]
}
