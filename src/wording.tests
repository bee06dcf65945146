fn length_of(count: Int, divisor: Int, notation: Notation = :fractions) -> Text {
  length(rounding.length(Integer.from_int(count), Integer.from_int(divisor), notation))
}

fn motion_of(x: Int, y: Int, z: Int, scale: Distance = 1) -> Text {
  motion(Motion { x: Integer.from_int(x), y: Integer.from_int(y), z: Integer.from_int(z) }, scale)
}

test "a length is a decimal only if that's exact" {
  expect length_of(0, -3) == "0"
  expect length_of(1_000_000, 1) == "100"
  expect length_of(1250, -2) == "-0.0625"
  expect length_of(-700_000, -6) == "35/3"
  expect length_of(-1, 2) == "-1/20000"
}

fn rounded(top: Int, bottom: Int) -> Text { length_of(top * 10_000, bottom, :decimals) }

test "with decimals, a length is the nearest one of four places" {
  expect rounded(19241, 330) == "58.3061"
  expect rounded(-100, 3) == "-33.3333"
  expect rounded(200, -3) == "-66.6667"
  expect rounded(45_001, 30_000) == "1.5"
  expect rounded(2_999_999, 30_000) == "100"
  expect rounded(-1, 16) == "-0.0625"
}

test "a length that's halfway goes away from zero, and zero has no sign" {
  expect rounded(59999, 20000) == "3"
  expect rounded(1, 20000) == "0.0001"
  expect rounded(-1, 20000) == "-0.0001"
  expect rounded(-1, 30000) == "0"
}

test "a motion is a slide, or a turn about a point" {
  expect motion_of(-40, 60, 0) == "slide in direction (-2, 3)"
  expect motion_of(0, -7, 0) == "slide in direction (0, -1)"
  expect motion_of(20_000, -50_000, 1) == "turn counterclockwise about (5, 2)"
  expect motion_of(-40_000, 100_000, -2, scale: 5) == "turn clockwise about (1, 0.4)"
}
