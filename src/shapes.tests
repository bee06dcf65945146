// Shapes for other modules' tests.
import random
import ./geometry { Point, Polygon }
import ./placing { Setup }

pub fn point(x: Int, y: Int) -> Point { Point { x, y } }

pub fn polygon(corners: [(Int, Int)]) -> Polygon { Polygon(corners.map(((x, y)) => point(x, y))) }

pub fn rectangle(left: Int, bottom: Int, right: Int, top: Int) -> Polygon {
  polygon([(left, bottom), (right, bottom), (right, top), (left, top)])
}

// A generated setup. It's small, so that corners, edges and grid lines often coincide.
pub data Sketch { seed: u32 }

pub fn Sketch.setup(self) -> Setup {
  var rng = random.new(@seed)
  outline = any_polygon(edit rng, 3 + rng.below(5))
  var cutter_areas = List<Polygon>()
  for _ in 0..rng.below(3) { cutter_areas.push(any_polygon(edit rng, 3 + rng.below(2))) }
  Setup { pitch: 1 + rng.below(3), clamp_length: 1 + rng.below(3), outline, cutter_areas }
}

// Its corners are within 4 of the origin, each way.
fn any_polygon(edit rng: random.Rng, corner_count: Int) -> Polygon {
  loop {
    var corners = List<Point>()
    for _ in 0..corner_count { corners.push(point(rng.below(9) - 4, rng.below(9) - 4)) }
    return Polygon(corners) catch _ { continue }
  }
}
