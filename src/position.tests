fn parts(position: Position) -> (i128, i128, i128) { (position.x, position.y, position.divisor) }

test "a position has the least divisor that suits both of its coordinates" {
  expect parts(Position(-30, 20, 60)) == (-3, 2, 6)
  expect parts(Position(0, 0, 7)) == (0, 0, 1)
  expect parts(Position(14, 1, 7)) == (14, 1, 7)
}

test "a position is the same however it's scaled" (x: i32, y: i32, divisor: u32, scale: u64) {
  (factor, base) = (i128(scale) + 1, i128(divisor) + 1)
  expect Position(factor * x, factor * y, factor * base) == Position(x, y, base)
}
