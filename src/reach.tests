import ./placing { Turn, unturned }
import ./position { Position }
import ./shapes { Sketch, rectangle }

fn plate_with(area: Polygon) -> Setup {
  Setup { pitch: 10, clamp_length: 15, outline: rectangle(0, 0, 100, 100), cutter_areas: [area] }
}

fn is_kept(area: Polygon) -> Bool {
  not place(plate_with(area), unturned.at_origin()).cutter_areas.is_empty()
}

test "an area is kept if it touches the outline, or a clamp could get to it" {
  expect is_kept(rectangle(1, 1, 100, 99)) and is_kept(rectangle(124, 50, 130, 60))
  expect not is_kept(rectangle(1, 1, 99, 99)) and not is_kept(rectangle(126, 50, 130, 60))
}

test "an area that's out of reach still counts toward the limits" {
  drawn = plate_with(rectangle(1000, 1000, 50_000_000_000, 2000))
  expect place(drawn, Placement { turn: unturned, at: Position(0, 1, 2) }) succeeds
  expect place(drawn, Placement { turn: unturned, at: Position(1, 0, 2) }) fails :too_large
}

test "the places are those of the whole setup" (sketch: Sketch, x: i8, y: i8) {
  turn = each(unturned, Turn { run: -3, rise: 4, hypotenuse: 5 })
  placement = Placement { turn, at: Position(x, y, 3) }
  (near, whole) = (place(sketch.setup(), placement), sketch.setup().placed(placement))
  expect pegs.find(near) == pegs.find(whole) and clamps.find(near) == clamps.find(whole)
}
