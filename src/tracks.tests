import ./geometry { Polygon }
import ./placing { Placement, unturned }
import ./shapes { Sketch, point, polygon, rectangle }

fn junctions(setup: Setup) -> Set<Position> {
  tracks = find(setup)
  Set.of(tracks.flat_map(track => junctions_on(track, tracks, setup)))
}

fn junctions_of(outline: Polygon) -> Set<Position> {
  junctions(Setup { pitch: 10, clamp_length: 10, outline })
}

test "a block meets holes on two sides with any of its corners on a hole" {
  expect junctions_of(rectangle(0, 0, 35, 27))
    == Set.of([Position(0, 0, 1), Position(5, 0, 1), Position(0, 3, 1), Position(5, 3, 1)])
}

test "two holes aren't enough, and one on a corner doesn't count" {
  expect junctions_of(rectangle(0, 0, 15, 17)).size == 0
  expect junctions_of(rectangle(0, 0, 20, 17)).size == 2
  expect junctions_of(rectangle(0, 0, 21, 17)).size == 4
}

test "holes on parallel edges alone don't fix a position" {
  expect junctions_of(rectangle(0, 0, 55, 10)).size == 0
}

test "three holes may be on three slanted edges" {
  expect junctions_of(polygon([(12, 24), (15, 1), (27, 19), (21, 21)])).has(Position(73, 71, 11))
}

// Places the part, and visits every hole.
fn has_three_holes(setup: Setup, at: Position) -> Bool {
  placed = setup.placed(Placement { turn: unturned, at })
  var pushes = List<(Int, Int)>()
  for column in -4..=5 {
    for row in -4..=5 {
      hole = point(column * placed.pitch, row * placed.pitch)
      if placed.outline.edges.filter(edge => edge.has(hole))[..] is [edge] {
        pushes.push(edge.inward())
      }
    }
  }

  pushes.size >= 3 and pushes.any(((x, y)) => x * pushes[0].1 != y * pushes[0].0)
}

type Divisor = Int where 1 <= it <= 12

test "the junctions are the positions that have three holes" (sketch: Sketch, divisor: Divisor) {
  setup = sketch.setup()
  found = junctions(setup)
  for at in found {
    expect 0 <= min(at.x, at.y) and max(at.x, at.y) < setup.pitch * at.divisor
    expect has_three_holes(setup, at)
  }

  for x in 0..setup.pitch * divisor {
    for y in 0..setup.pitch * divisor {
      at = Position(x, y, divisor)
      expect found.has(at) == has_three_holes(setup, at)
    }
  }
}
