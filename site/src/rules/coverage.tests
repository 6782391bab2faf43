test "shadows that are apart add up" {
  expect count_shaded(Stripes { from: 2, to: 5, count: 3, spacing: 10 }, 30) == 9
}

test "shadows that overlap count once" {
  expect count_shaded(Stripes { from: 2, to: 12, count: 3, spacing: 4 }, 30) == 18
}

test "shade beyond either end of the block doesn't count" {
  expect count_shaded(Stripes { from: -4, to: 2, count: 3, spacing: 10 }, 19) == 11
  expect count_shaded(Stripes { from: 40, to: 50, count: 3, spacing: 10 }, 30) == 0
}
