// Shapes for other modules' tests.
import ./geometry { Point, Polygon }

pub fn point(x: Int, y: Int) -> Point { Point { x, y } }

pub fn polygon(corners: [(Int, Int)]) -> Polygon { Polygon(corners.map(((x, y)) => point(x, y))) }

pub fn rectangle(left: Int, bottom: Int, right: Int, top: Int) -> Polygon {
  polygon([(left, bottom), (right, bottom), (right, top), (left, top)])
}
