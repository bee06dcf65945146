import ./shapes { Sketch, point, polygon, rectangle }

fn pegs_for(outline: Polygon, cutter_areas: List<Polygon> = []) -> Pegs {
  find(Setup { pitch: 10, clamp_length: 10, outline, cutter_areas })
}

test "pegs push square to the outline and into the part, and none stands on a corner" {
  pegs = pegs_for(polygon([(0, 0), (20, 0), (0, 20)]))
  expect pegs.usable.map(peg => peg.wrench.contact) == [
    Contact { x: 10, y: 0, push_x: 0, push_y: 20 },
    Contact { x: 10, y: 10, push_x: -20, push_y: -20 },
    Contact { x: 0, y: 10, push_x: 20, push_y: 0 },
  ]
  expect pegs.ruled_out
    == [(point(0, 0), :corner), (point(20, 0), :corner), (point(0, 20), :corner)]
}

test "a hole that nearly touches the part takes no peg" {
  expect pegs_for(rectangle(-19, -21, 21, 19)).usable.is_empty()
}

test "no peg stands in the cutter's area, or on its border" {
  pegs = pegs_for(rectangle(5, 0, 45, 5), [rectangle(20, -1, 35, 1)])
  expect pegs.usable.map(peg => peg.hole) == [point(10, 0), point(40, 0)]
  expect pegs.ruled_out == [(point(20, 0), :cutter), (point(30, 0), :cutter)]
}

test "the pegs are those found by visiting every hole" (sketch: Sketch) {
  setup = sketch.setup()
  var expected = List<(Int, Int)>()
  for x in -12..=12 by setup.pitch {
    for y in -12..=12 by setup.pitch {
      hole = point(x, y)
      if setup.outline.edges.count(edge => edge.has(hole)) == 1
          and not setup.cutter_areas.any(area => area.covers(hole)) {
        expected.push((x, y))
      }
    }
  }

  expect find(setup).usable.map(peg => (Int(peg.hole.x), Int(peg.hole.y))).sorted() == expected
}
