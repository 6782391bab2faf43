const afternoon = Times { hours: [13, 14, 15, 16, 17, 18] }

fn facing_a_wall(height: street.BuildingHeight) -> Street {
  Street { sidewalk: 8.0, far_height: height }
}

// A wall of 140 m misses one of the sidewalk's 80 lines of squares, at one of the 18 suns.
test "buildings only shade the whole sidewalk if they miss no square at any sun" {
  expect Baseline(facing_a_wall(140.0), afternoon) is :part(percent) and percent > 99.9
  expect Baseline(facing_a_wall(141.0), afternoon) is :whole_when_counted
  expect Baseline(facing_a_wall(200.0), afternoon) is :whole
  expect Baseline(facing_a_wall(200.0), Times { hours: [] }) is :sunless
}
