import ./geometry { Polygon }
import ./shapes { Sketch, point, polygon, rectangle }

// Each clamp on the row y = 10, as its mount's x, its heading and its obstacle.
fn on_row(
  outline: Polygon,
  clamp_length: Int = 10,
  cutter_areas: List<Polygon> = [],
) -> List<(Int, Heading, Obstacle?)> {
  clamps = find(Setup { pitch: 10, clamp_length, outline, cutter_areas })
  var found = List<(Clamp, Obstacle?)>()
  for clamp in clamps.usable { found.push((clamp, none)) }
  for (clamp, obstacle) in clamps.ruled_out { found.push((clamp, obstacle)) }
  found.retain(((clamp, _)) => clamp.mount.y == 10 and clamp.heading is :left | :right)
  found.map(((clamp, obstacle)) => (Int(clamp.mount.x), clamp.heading, obstacle))
}

test "a clamp is mounted in the nearest hole that leaves room for it" {
  block = rectangle(0, 5, 25, 15)
  expect on_row(block) == [(40, :left, none), (-10, :right, none)]
  expect on_row(block, clamp_length: 5) == [(30, :left, none), (-10, :right, none)]
  expect on_row(block, clamp_length: 11) == [(40, :left, none), (-20, :right, none)]
}

test "a clamp on a slanted edge touches between whole numbers, and pushes square to the edge" {
  setup = Setup { pitch: 10, clamp_length: 10, outline: polygon([(1, 9), (5, 9), (1, 12)]) }
  expect find(setup).usable[0].wrench.contact
    == Contact { x: 11, y: 30, divisor: 3, push_x: -3, push_y: -4 }
}

test "a clamp fits in a slot only if it clears the far wall" {
  slotted = polygon([(0, 1), (35, 1), (35, 15), (30, 15), (30, 5), (5, 5), (5, 15), (0, 15)])
  expect on_row(slotted, clamp_length: 15).has((20, :left, none))
  expect on_row(slotted, clamp_length: 16).has((30, :left, :part))
  expect on_row(slotted, clamp_length: 35).has((40, :left, :part))
}

test "a clamp may not cross, touch or lie within the cutter's area" {
  area = each(
    rectangle(30, 0, 31, 20),
    rectangle(30, 10, 31, 20),
    rectangle(40, 0, 45, 20),
    rectangle(20, 0, 25, 20),
    rectangle(20, 0, 50, 20),
    polygon([(30, 10), (31, 20), (29, 20)]),
  )
  expect on_row(rectangle(0, 5, 25, 15), cutter_areas: [area])
    == [(-10, :right, none), (40, :left, :cutter)]
}

fn enlarged(shape: Polygon, scale: Int) -> Polygon {
  Polygon(shape.corners().map(corner => point(corner.x * scale, corner.y * scale)))
}

// The mounts of the usable clamps on one edge that move by (step_x, step_y). This enlarges the
// setup until their tips are whole numbers, and walks back from each a unit at a time.
fn model_mounts(setup: Setup, index: Int, step_x: Int, step_y: Int) -> List<(Int, Int)> {
  Edge { from, to } = setup.outline.edges[index]
  scale = (from.y - to.y) * step_x + (to.x - from.x) * step_y
  var mounts = List<(Int, Int)>()
  for share in 1..scale {
    tip = point(from.x * scale + (to.x - from.x) * share, from.y * scale + (to.y - from.y) * share)
    pitch = setup.pitch * scale
    for back in setup.clamp_length * scale..setup.clamp_length * scale + pitch {
      mount = point(tip.x - back * step_x, tip.y - back * step_y)
      if mount.x % pitch != 0 or mount.y % pitch != 0 { continue }
      body = Edge { from: mount, to: tip }
      areas = setup.cutter_areas.map(area => enlarged(area, scale))
      if enlarged(setup.outline, scale).edges.count(edge => edge.meets(body)) == 1
          and not areas.any(area => area.covers(tip) or area.edges.any(edge => edge.meets(body))) {
        mounts.push((mount.x / scale, mount.y / scale))
      }
    }
  }

  mounts
}

test "the clamps are those found by a model that has no fractions" (sketch: Sketch) {
  setup = sketch.setup()
  usable = find(setup).usable
  steps: List<(Heading, Int, Int)> = [(:right, 1, 0), (:left, -1, 0), (:up, 0, 1), (:down, 0, -1)]
  for (heading, step_x, step_y) in steps {
    var expected = List<(Int, Int)>()
    for index in 0..setup.outline.edges.size {
      expected.append(model_mounts(setup, index, step_x, step_y))
    }

    mounts = usable.filter(clamp => clamp.heading == heading).map(clamp => clamp.mount)
    expect mounts.map(mount => (Int(mount.x), Int(mount.y))).sorted() == expected.sorted()
  }
}
