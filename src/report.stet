// Searches one placement, and writes up what was found.
import ./clamps { Clamps }
import ./job { Trial }
import ./pegs { Pegs }
import ./placing { Distance }
import ./search { Arrangement, Fixture }
import ./wording

// Lists up to `limit` entries under each heading, and returns the fixtures that it listed.
pub fn try_placement(
  number: Int,
  trial: Trial,
  limit: search.Limit,
  print: fn(Str),
) -> List<Fixture> {
  (all_pegs, all_clamps) = (pegs.find(trial.setup), clamps.find(trial.setup))
  scale = trial.setup.scale
  print("Placement {number}: {wording.placement(trial.placement)}")
  print("  Places: {all_pegs.usable.size} for a peg, {all_clamps.usable.size} for a clamp")

  obstacles = ruled_out(all_pegs, all_clamps, scale)
  print(heading("Ruled out", obstacles.size, limit))
  for obstacle in obstacles.first_items(limit) { print("    {obstacle}") }

  survey = search.survey(all_pegs.usable, all_clamps.usable, limit)
  print(heading("Holding", survey.accepted, limit))
  for index, fixture in survey.best {
    print("    {label(number, index)}  {describe(fixture.arrangement, scale)}")
  }

  // There can be millions of rejections, so they're found again here and never kept.
  print(heading("Rejected", survey.rejected, limit))
  var listed = 0
  search.each_rejection(all_pegs.usable, all_clamps.usable, rejection => {
    print("    {describe(rejection.arrangement, scale)}")
    print("      can {wording.motion(rejection.motion, scale)}")
    listed += 1
    listed < limit
  })

  survey.best
}

// What a fixture is called, in the report and in the drawing.
pub fn label(placement_number: Int, index: Int) -> Text { "{placement_number}.{index + 1}" }

fn heading(title: Str, count: Int, limit: Int) -> Text {
  if count > limit { "  {title}: {count} ({limit} shown)" } else { "  {title}: {count}" }
}

fn describe(arrangement: Arrangement, scale: Distance) -> Text {
  "{wording.pegs(arrangement, scale)}, {wording.clamp(arrangement.clamp.value, scale)}"
}

fn ruled_out(all_pegs: Pegs, all_clamps: Clamps, scale: Distance) -> List<Text> {
  // The two edges at a corner may both rule out the same clamp.
  var lines = Set<Text>()
  for (hole, obstacle) in all_pegs.ruled_out {
    lines.add("peg {wording.point(hole, scale)}: {obstacle.message}")
  }

  for (clamp, obstacle) in all_clamps.ruled_out {
    lines.add("{wording.clamp(clamp, scale)}: {obstacle.message}")
  }

  lines.keys()
}
