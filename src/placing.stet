// Puts the part on the board. A turn divides by a hypotenuse, so to stay in whole numbers,
// everything else is multiplied by it.
import ./geometry { Point, Polygon }

// A tenth of a coordinate's range, which leaves room to mount a clamp beyond the part.
const max_extent = 100_000_000_000

pub type Distance = Int where 1 <= it <= max_extent

// The board, with the part on it. There's a hole wherever x and y are both multiples of the pitch.
pub data Setup {
  pitch: Distance,
  clamp_length: Distance,
  outline: Polygon,
  cutter_areas: List<Polygon> = [],
  scale: Distance = 1,  // All the lengths above have been multiplied by this.
}

// A turn whose cosine is run / hypotenuse, and whose sine is rise / hypotenuse.
pub data Turn { run: i32, rise: i32, hypotenuse: Distance }
  where i128(run) * run + i128(rise) * rise == i128(hypotenuse) * hypotenuse

// The turn that points the part's x axis along (run, rise), or none if it can't be made exactly.
pub fn Turn.toward(run: i32, rise: i32) -> Turn? {
  if run == 0 and rise == 0 { return none }
  factor = Int(run).gcd(rise)
  (x, y) = (Int(run) / factor, Int(rise) / factor)
  hypotenuse = (x * x + y * y).isqrt()
  if hypotenuse * hypotenuse != x * x + y * y { return none }
  Turn { run: i32(x), rise: i32(y), hypotenuse }
}

// The part is turned about its own origin, and that's then put `at` a point of the board.
pub data Placement { turn: Turn, at: Point }

pub data TooLarge {}

fn in_range(length: i128) -> Int {
  if length.abs() > max_extent { fail TooLarge {} }
  Int(length)
}

fn Placement.move(self, point: Point) -> Point {
  Turn { run, rise, hypotenuse } = @turn
  Point {
    x: in_range(i128(point.x) * run - i128(point.y) * rise + i128(@at.x) * hypotenuse),
    y: in_range(i128(point.x) * rise + i128(point.y) * run + i128(@at.y) * hypotenuse),
  }
}

// The cutter's areas belong to the part, so they move with it.
pub fn Setup.placed(self, placement: Placement) -> Setup {
  scale = i128(placement.turn.hypotenuse)
  var cutter_areas = List<Polygon>()
  for area in @cutter_areas {
    cutter_areas.push(area.moved(point => placement.move(point)))
  }

  Setup {
    pitch: in_range(scale * @pitch),
    clamp_length: in_range(scale * @clamp_length),
    outline: @outline.moved(point => placement.move(point)),
    cutter_areas,
    scale: in_range(scale * @scale),
  }
}
