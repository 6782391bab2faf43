import ./assessment { giving }

test "each merit goes to the finalist that's best at it" {
  all = [giving(900, 300), giving(100, 50), giving(500, 100)]
  expect all.map(one => merits(one, all)) == [[:shade], [:water], [:thrift]]
}

test "a tie is shared, and there's no merit in being alone or giving no shade" {
  (shady, bare) = (giving(500, 100), giving(0, 10))
  expect merits(shady, [shady, shady]) == [:shade, :water, :thrift]
  expect merits(shady, [shady]).is_empty()
  expect merits(bare, [shady, bare]).is_empty()
}

// With so few amounts, there are ties of every kind, and finalists with no shade or no water.
test "no merit goes to nobody, and a finalist that shades nothing changes no one's merits" {
  pair = [giving(each(1, 2, 4), each(1, 2, 4)), giving(each(0, 1, 2, 4), each(0, 1, 2, 4))]
  third = giving(each(0, 1, 2, 4), each(0, 1, 2, 4))
  all = [pair[0], third, pair[1]]
  for merit in Merit.all { expect all.any(one => merits(one, all).has(merit)) }
  if third.added == 0 {
    for one in pair { expect merits(one, all) == merits(one, pair) }
  }
}

test "a sliver that shows as 0.0% wins no merit, and keeps none from the others" {
  (sliver, least) = (giving(4, 1, possible: 10000), giving(5, 100, possible: 10000))
  expect merits(sliver, [sliver, least]).is_empty() and merits(sliver, [sliver, sliver]).is_empty()
  expect merits(least, [sliver, least]) == [:shade, :water, :thrift]
}
