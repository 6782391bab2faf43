import ./assessment { giving }

test "each merit goes to the finalist that's best at it" {
  all = [giving(900, 300), giving(100, 50), giving(500, 100)]
  expect all.map(one => merits(one, all)) == [[:shade], [:water], [:thrift]]
}

test "a tie is shared, and there's no merit in being alone or giving no shade" {
  (shady, bare) = (giving(500, 100), giving(0, 10))
  expect merits(shady, [shady, shady]) == [:shade, :water, :thrift]
  expect merits(shady, [shady]).is_empty()
  expect merits(bare, [shady, bare]).is_empty()
}
