const ball = Crown { width: 4.0, base: 3.0, top: 7.0 }
const western_sun = Sun { altitude: 45.0, azimuth: 270.0 }

fn rounded(shadow: Shadow, y: F64) -> (F64, F64)? {
  shadow.chord(y).map(((from, to)) => (from.round_to(2), to.round_to(2)))
}

test "a western sun shades the east sidewalk, and throws the west one's shade on the road" {
  east_side = cast(ball, western_sun, 0)
  expect east_side.y.round_to(2) == 5.0
  expect rounded(east_side, 5.0) == some((-2.0, 2.0))
  expect cast(ball, western_sun, 180).y.round_to(2) == -5.0
}

test "a shadow is stretched away from the sun" {
  // At 45 degrees, a ball's shadow is longer than the ball by the square root of two.
  along_street = cast(ball, western_sun, 90)
  expect rounded(along_street, 0.0) == some((2.17, 7.83))
  expect rounded(along_street, 2.1) is none
}

test "an overhead sun leaves the shadow under the crown" {
  shadow = cast(ball, Sun { altitude: 90.0, azimuth: 180.0 }, 37)
  expect rounded(shadow, 1.2) == some((-1.6, 1.6))
}
