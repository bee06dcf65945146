import server/scenarios
import ./arrangements { Arrangement }
import ./commands { expect_report }
import ./pegs
import ./placing { Setup }
import ./shapes { polygon, rectangle }
import ./survey { Survey }

test "a limit keeps the start of the whole ranking" {
  setup = Setup { pitch: 1, clamp_length: 1, outline: polygon([(0, 0), (5, 0), (0, 5)]) }
  (all_pegs, all_clamps) = (pegs.find(setup), clamps.find(setup))
  whole = Survey(all_pegs.usable, all_clamps.usable, Int.max_value())
  expect whole.best.size == whole.accepted and whole.accepted > 40
  expect whole.best.map(fixture => -fixture.arrangement.spread()).is_sorted()

  limit = each(0, 1, 7)
  expect Survey(all_pegs.usable, all_clamps.usable, limit).best == whole.best[..limit]
}

// Each contact of the square is pushed along a row or a column, so every clamp is equally square.
test "fixtures that tie are in the order of their pegs, and then of their clamps" {
  setup = Setup { pitch: 10, clamp_length: 10, outline: rectangle(0, 0, 40, 40) }
  (all_pegs, all_clamps) = (pegs.find(setup).usable, clamps.find(setup).usable)
  keys = Survey(all_pegs, all_clamps, each(5, 1000)).best.map(fixture => {
    Arrangement { a, b, c, clamp } = fixture.arrangement
    order = [a, b, c].map(peg => all_pegs.find(peg.value)) + [all_clamps.find(clamp.value)]
    (-fixture.arrangement.spread(), order.map(at => at else panic("it's in its list")))
  })

  expect keys.is_sorted() and keys[0].0 == keys[4].0
}

// The same pegs also hold with a clamp that meets its edge at 2°.
test "of the clamps that hold with the widest pegs, the squarest comes first" with scenarios {
  input = `{"pitch": 25, "part": [[0, 0], [129, 0], [183, 51], [91, 101], [-23, 97]]}`
  expected = """
    Turns: [1, 0]
    Found: 8 (1 shown)

    Placement 1: at (7.16, 0)
      Places: 6 for a peg, 24 for a clamp
      Ruled out: 2 (1 shown)
        clamp from (175, 0) left to (136.16, 0): on a corner
      Holding: 44 (1 shown)
        1.1  pegs (25, 0) (125, 0) (100, 100), clamp from (75, 150) down to (75, 47589/475)
      Rejected: 366 (1 shown)
        pegs (25, 0) (50, 0) (75, 0), clamp from (100, -25) up to (100, 0)
          can slide in direction (1, 0)

    """
  expect_report("- -n 1", input, expected)
}

test "clamps that are equally square keep their order" with scenarios {
  input = `{"pitch": 10, "part": [[0, 0], [55, 0], [43, 43], [0, 55]], `
    + `"placements": [{"at": [0, 0]}]}`
  expected = """
    Placement 1: at (0, 0)
      Places: 10 for a peg, 20 for a clamp
      Ruled out: 5 (4 shown)
        peg (0, 0): on a corner
        clamp from (0, -10) up to (0, 0): on a corner
        clamp from (70, 0) left to (55, 0): on a corner
        clamp from (0, 70) down to (0, 55): on a corner
      Holding: 224 (4 shown)
        1.1  pegs (10, 0) (50, 0) (0, 50), clamp from (40, 60) down to (40, 43.8372)
        1.2  pegs (10, 0) (50, 0) (0, 50), clamp from (30, 60) down to (30, 46.6279)
        1.3  pegs (10, 0) (50, 0) (0, 50), clamp from (20, 60) down to (20, 49.4186)
        1.4  pegs (50, 0) (0, 50) (0, 10), clamp from (60, 20) left to (49.4186, 20)
      Rejected: 1816 (4 shown)
        pegs (10, 0) (20, 0) (30, 0), clamp from (40, -10) up to (40, 0)
          can slide in direction (1, 0)
        pegs (10, 0) (20, 0) (30, 0), clamp from (50, -10) up to (50, 0)
          can slide in direction (1, 0)
        pegs (10, 0) (20, 0) (30, 0), clamp from (70, 10) left to (52.2093, 10)
          can slide in direction (-1, 0)
        pegs (10, 0) (20, 0) (30, 0), clamp from (60, 20) left to (49.4186, 20)
          can slide in direction (-1, 0)

    """
  expect_report("- -n 4 --decimals", input, expected)
}

test "a clamp that's squarer by a hair comes first, even with other pegs" with scenarios {
  input = `{"pitch": 10, "part": [[0, 0], [55, 0], [43, 43], [0, 55.0001]], `
    + `"placements": [{"at": [0, 0]}]}`
  expected = """
    Placement 1: at (0, 0)
      Places: 10 for a peg, 20 for a clamp
      Ruled out: 5 (4 shown)
        peg (0, 0): on a corner
        clamp from (0, -10) up to (0, 0): on a corner
        clamp from (70, 0) left to (55, 0): on a corner
        clamp from (0, 70) down to (0, 55.0001): on a corner
      Holding: 224 (4 shown)
        1.1  pegs (50, 0) (0, 50) (0, 10), clamp from (60, 20) left to (49.4186, 20)
        1.2  pegs (50, 0) (0, 50) (0, 10), clamp from (60, 30) left to (46.6279, 30)
        1.3  pegs (50, 0) (0, 50) (0, 10), clamp from (60, 40) left to (43.8372, 40)
        1.4  pegs (10, 0) (50, 0) (0, 50), clamp from (40, 60) down to (40, 43.8372)
      Rejected: 1816 (4 shown)
        pegs (10, 0) (20, 0) (30, 0), clamp from (40, -10) up to (40, 0)
          can slide in direction (1, 0)
        pegs (10, 0) (20, 0) (30, 0), clamp from (50, -10) up to (50, 0)
          can slide in direction (1, 0)
        pegs (10, 0) (20, 0) (30, 0), clamp from (70, 10) left to (52.2093, 10)
          can slide in direction (-1, 0)
        pegs (10, 0) (20, 0) (30, 0), clamp from (60, 20) left to (49.4186, 20)
          can slide in direction (-1, 0)

    """
  expect_report("- -n 4 --decimals", input, expected)
}
