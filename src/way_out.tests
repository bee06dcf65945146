import random
import ./holding { Nest }
import ./wording

// A contact's point, in whole units, and then its push.
type Touch = (Int, Int, Int, Int)

fn wrenches_of(touches: [Touch]) -> List<Wrench> {
  touches.map(((x, y, push_x, push_y)) => Wrench(Contact {
    x: x * 10_000,
    y: y * 10_000,
    push_x,
    push_y,
  }))
}

fn way_out_of(touches: [Touch]) -> WayOut? {
  wrenches = wrenches_of(touches)
  nest = Nest(wrenches[0], wrenches[1], wrenches[2])
  find(wrenches, try nest.escape(wrenches[3]))
}

fn shown(touches: [Touch]) -> Text {
  wording.escape(way_out_of(touches) else panic("these contacts don't hold"), 1)
}

test "a pinched part that can't slide jams" {
  expect shown([(1, 0, 0, 1), (0, 3, 1, 0), (4, 3, -1, 0), (1, 6, 1, -1)])
    == "can start to turn clockwise about (1, 3), but then jams"
}

// Any center between (2, 2) and (4, 4) would do, but for some on the border of that square.
test "a pinwheel turns about a point that's inside all of its lines of push" {
  expect shown([(4, 0, 0, 1), (6, 4, -1, 0), (2, 6, 0, -1), (0, 2, 1, 0)])
    == "can turn counterclockwise about (2.625, 2.5)"
}

test "a part turns about its slot, between two contacts that stand back to back" {
  expect shown([(0, 0, -1, 0), (1, 0, 1, 0), (-2, 5, 0, -1), (9, -5, 0, 1)])
    == "can turn counterclockwise about (0, 0)"
}

test "a square with a contact in the middle of each side jams" {
  expect shown([(1, 0, 0, 1), (2, 1, -1, 0), (1, 2, 0, -1), (0, 1, 1, 0)])
    == "can start to turn counterclockwise about (1, 1), but then jams"
}

// At a scale of 3, each of the touches' coordinates is in thirds.
fn rounded_in_thirds(touches: [Touch]) -> Text {
  way = way_out_of(touches) else panic("these contacts don't hold")
  wording.escape(way.rounded(wrenches_of(touches), 3), 3)
}

test "a center is rounded if the part can turn about the new one" {
  expect rounded_in_thirds([(4, 0, 0, 1), (6, 4, -1, 0), (2, 6, 0, -1), (0, 2, 1, 0)])
    == "can turn counterclockwise about (0.875, 0.8333)"
}

test "a center stays exact if a turn about the rounded one would be blocked" {
  expect rounded_in_thirds([(1, 1, -1, 0), (2, 1, 1, 0), (-1, 6, 0, -1), (10, -4, 0, 1)])
    == "can turn counterclockwise about (1/3, 1/3)"
}

test "a center stays exact if a turn about the rounded one would start and then jam" {
  expect rounded_in_thirds([(1, 0, -1, 0), (2, 0, 1, 0), (-1, 5, 0, -1), (10, -5, 0, 1)])
    == "can turn counterclockwise about (1/3, 0)"
}

test "a jam's center is rounded only if the turn can still start" {
  expect rounded_in_thirds([(1, 0, 0, 1), (2, 1, -1, 0), (1, 2, 0, -1), (0, 1, 1, 0)])
    == "can start to turn counterclockwise about (1/3, 1/3), but then jams"
  expect rounded_in_thirds([(2, 0, -1, 0), (1, 0, 1, 0), (-1, 5, 0, -1), (10, -5, 0, 1)])
    == "can start to turn counterclockwise about (-0.3333, 0), but then jams"
}

// Turns each contact by about a thousandth of a degree, around a center that's given in sixths.
fn can_turn(touches: [Touch], center_x: Int, center_y: Int, sense: Int) -> Bool {
  (cos, sin, whole) = (9_999_999_999, 200_000 * sense, 10_000_000_001)
  touches.all(((at_x, at_y, push_x, push_y)) => {
    (x, y) = (6 * at_x - center_x, 6 * at_y - center_y)
    (x * cos - y * sin - x * whole) * push_x + (x * sin + y * cos - y * whole) * push_y <= 0
  })
}

// Jams are rare, so each run draws many sets of contacts, from few values.
test "a motion is said to jam only if no slide or turn is free" (seed: u32) {
  var rng = random.new(seed)
  for _ in 0..300 {
    var touches = List<Touch>()
    while touches.size < 4 {
      touch = (rng.below(5) - 2, rng.below(3) - 1, rng.below(3) - 1, rng.below(3) - 1)
      if touch.2 != 0 or touch.3 != 0 { touches.push(touch) }
    }

    if way_out_of(touches)?.jams != true { continue }
    for x in -24..=24 {
      for y in -24..=24 {
        expect (x, y) == (0, 0) or touches.any(touch => x * touch.2 + y * touch.3 < 0)
        expect not can_turn(touches, x, y, 1) and not can_turn(touches, x, y, -1)
      }
    }
  }
}
