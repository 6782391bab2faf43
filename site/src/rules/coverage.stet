// Counts the shaded squares in one line of them, which runs the length of the block. This is where
// overlapping shadows come to count once, and shade beyond the block's ends not at all.

// The first tree shades the squares `from..to`, and each later one shades those `spacing` further
// on.
pub data Stripes { from: Int, to: Int, count: Size, spacing: Size }

pub spec fn is_shaded(stripes: Stripes, square: Int) -> Bool {
  any tree in 0..stripes.count {
    stripes.from + tree * stripes.spacing <= square < stripes.to + tree * stripes.spacing
  }
}

// Asks of each square in turn whether any tree shades it.
pub spec fn one_by_one(stripes: Stripes, length: Int) -> Int {
  range_list(0, length).count(square => is_shaded(stripes, square))
}

// This is inline because it runs at half the speed whenever the browser chooses not to inline it.
pub inline fn count_shaded(stripes: Stripes, length: Size) -> Size {
  claim result == one_by_one(stripes, length)
  claim result <= length

  // The squares before `done` have been dealt with, so a shadow only adds those after it.
  var total = 0, done = 0
  for tree in 0..stripes.count {
    invariant 0 <= total <= done <= length and total == one_by_one(stripes, done)

    start = max(stripes.from + tree * stripes.spacing, done)
    end = min(stripes.to + tree * stripes.spacing, length)
    if start < end {
      proof count_run(stripes, done, start, false)
      proof count_run(stripes, start, end, true)
      total += end - start
      done = end
    }
  }

  proof count_run(stripes, done, length, false)
  total
}

// A run of shaded squares adds its length to the count, and a run of sunny ones adds nothing.
proof fn count_run(stripes: Stripes, from: Int, to: Int, shaded: Bool) {
  require 0 <= from <= to
  require every square in from..to { is_shaded(stripes, square) == shaded }
  claim one_by_one(stripes, to) == one_by_one(stripes, from) + if shaded { to - from } else { 0 }

  if from < to { count_run(stripes, from, to - 1, shaded) }
}
