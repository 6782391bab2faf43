// A count of squares as a percent of another.

pub fn as_percent(part: Int, whole: Int) -> F64 {
  proved require 0 <= part <= whole and whole > 0
  claim is_percent(result, part, whole)

  100.0 * F64(part) / F64(whole)
}

pub spec fn is_percent(percent: F64, part: Int, whole: Int) -> Bool {
  (percent * F64(whole) - 100.0 * F64(part)).abs() <= 1e-12 * F64(part)
    and 0.0 <= percent <= 100.000001
}
