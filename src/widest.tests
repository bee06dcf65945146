import ./shapes { Sketch }
import ./survey { Survey }

test "the widest spread is that of a survey's best fixture" (sketch: Sketch) {
  setup = sketch.setup()
  (all_pegs, all_clamps) = (pegs.find(setup).usable, clamps.find(setup).usable)
  expect spread_among(all_pegs, all_clamps)
    == Survey(all_pegs, all_clamps, 1).best.first().map(fixture => fixture.arrangement.spread())
}
