import ./shapes { polygon, rectangle }

fn listed(outline: Polygon) -> List<(Int, Int)> {
  along_edges(outline).list.map(turn => (Int(turn.run), Int(turn.rise)))
}

test "the part is tried as it's drawn, even if no edge can lie along the grid" {
  expect listed(each(rectangle(0, 0, 3, 5), polygon([(0, 0), (2, 1), (1, 2)]))) == [(1, 0)]
}

test "each exact turn is listed once, in its lowest terms and smallest angle first" {
  expect listed(polygon([(0, 0), (8, 6), (5, 10), (-3, 4)])) == [(1, 0), (3, 4)]
  expect listed(polygon([(0, 0), (8, 6), (3, 18), (-1, 21), (-6, 9)]))
    == [(1, 0), (12, 5), (4, 3), (3, 4), (5, 12)]
}

test "a turn that's too long to write is skipped, but only if it's exact" {
  exact = along_edges(polygon([(0, 0), (9_999_999_999, 200_000), (0, 200_000)]))
  expect (exact.list.size, exact.coverage) == (1, :partial)
  expect along_edges(polygon([(0, 0), (9_999_999_999, 200_002), (0, 200_002)])).coverage
    == :complete
  expect listed(polygon([(0, 0), (40_000_000_000, 30_000_000_000), (0, 1)])) == [(1, 0), (3, 4)]
}
