import ./arrangements { Arrangement }
import ./pegs
import ./placing { Setup }
import ./shapes { polygon, rectangle }
import ./survey { Survey }

test "a limit keeps the start of the whole ranking" {
  setup = Setup { pitch: 1, clamp_length: 1, outline: polygon([(0, 0), (5, 0), (0, 5)]) }
  (all_pegs, all_clamps) = (pegs.find(setup), clamps.find(setup))
  whole = Survey(all_pegs.usable, all_clamps.usable, Int.max_value())
  expect whole.best.size == whole.accepted and whole.accepted > 40
  expect whole.best.map(fixture => -fixture.arrangement.spread()).is_sorted()

  limit = each(0, 1, 7)
  expect Survey(all_pegs.usable, all_clamps.usable, limit).best == whole.best[..limit]
}

// Each contact of the square is pushed along a row or a column, so every clamp is equally square.
test "fixtures that tie are in the order of their pegs, and then of their clamps" {
  setup = Setup { pitch: 10, clamp_length: 10, outline: rectangle(0, 0, 40, 40) }
  (all_pegs, all_clamps) = (pegs.find(setup).usable, clamps.find(setup).usable)
  keys = Survey(all_pegs, all_clamps, each(5, 1000)).best.map(fixture => {
    Arrangement { a, b, c, clamp } = fixture.arrangement
    order = [a, b, c].map(peg => all_pegs.find(peg.value)) + [all_clamps.find(clamp.value)]
    (-fixture.arrangement.spread(), order.map(at => at else panic("it's in its list")))
  })

  expect keys.is_sorted() and keys[0].0 == keys[4].0
}
