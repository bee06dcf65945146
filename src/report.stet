// Surveys one placement, and writes up what was found.
import ./arrangements { Arrangement, Fixture }
import ./clamps { Clamp, Clamps }
import ./geometry { Point }
import ./pegs { Peg, Pegs }
import ./placing { Distance, Setup }
import ./proofs/choices { choices }
import ./proofs/stand_ins { does_the_same, has_stand_in }
import ./ranking { count_as_good, is_best_first, is_kept_or_beaten, ranking_is_consistent }
import ./rounding { Notation }
import ./rules { Choice, are_alike, has_every_clamp, has_every_peg, is_allowed }
import ./search { Findings }
import ./survey { Limit, Survey }
import ./trials { Trial }
import ./wording

part proofs/report

// An arrangement that holds is listed, unless the list is full of ones that are at least as good.
pub spec fn misses_nothing(listed: [Fixture], setup: Setup, limit: Int) -> Bool {
  every wanted: Choice {
    if is_allowed(wanted, setup) and wanted.holds() {
      (any fixture in listed { are_alike(fixture.arrangement.choice(), wanted) })
        or count_as_good(listed, wanted) >= limit
    }
  }
}

// Lists up to `limit` entries under each heading, and returns the fixtures that it listed.
pub fn try_placement(
  number: Int,
  title: Str,
  trial: Trial,
  limit: Limit,
  notation: Notation,
  print: fn(Str),
) -> List<Fixture> {
  claim every fixture in result { is_allowed(fixture.arrangement.choice(), trial.setup) }
  claim misses_nothing(result, trial.setup, limit)
  claim result.size <= limit, is_best_first(result)

  // The notation plays no part in which are listed, or in their order.
  claim identical(
    result,
    Survey(pegs.find(trial.setup).usable, clamps.find(trial.setup).usable, limit).best,
  )

  (all_pegs, all_clamps) = (pegs.find(trial.setup), clamps.find(trial.setup))
  scale = trial.setup.scale
  print("Placement {number}: {title}")
  print("  Places: {all_pegs.usable.size} for a peg, {all_clamps.usable.size} for a clamp")

  places = ruled_out(all_pegs, all_clamps, scale)
  print(heading("  Ruled out", places.size, limit))
  for place in places.first_items(limit) { print("    {place.describe(scale, notation)}") }

  verdicts = Survey(all_pegs.usable, all_clamps.usable, limit)
  print(heading("  Holding", verdicts.accepted, limit))
  for index, fixture in verdicts.best {
    print("    {label(number, index)}  {describe(fixture.arrangement, trial.setup, notation)}")
  }

  // There can be millions of rejections, so they're found again here and never kept.
  print(heading("  Rejected", verdicts.rejected, limit))
  var listed = 0
  survey.each_rejection(all_pegs.usable, all_clamps.usable, rejection => {
    print("    {describe(rejection.arrangement, trial.setup, notation)}")
    print("      {wording.escape(rejection.way_out(scale, notation), scale)}")
    listed += 1
    listed < limit
  })

  proof nothing_is_missed(verdicts.best, all_pegs.usable, all_clamps.usable, trial.setup, limit)
  verdicts.best
}

// Begins the report of a search, and leaves a blank line if any placement is to follow.
pub fn summarize(findings: Findings, limit: Limit, print: fn(Str)) {
  print("Turns: " + findings.turns.map(wording.turn).join(" "))
  print(heading("Found", findings.finds.size, limit))
  if findings.coverage.warning() is some(warning) { print(warning) }
  if not findings.finds.is_empty() { print("") }
}

// What a fixture is called, in the report and in the drawing.
pub fn label(placement_number: Int, index: Int) -> Text { "{placement_number}.{index + 1}" }

fn heading(title: Str, count: Int, limit: Int) -> Text {
  if count > limit { "{title}: {count} ({limit} shown)" } else { "{title}: {count}" }
}

fn describe(arrangement: Arrangement, setup: Setup, notation: Notation) -> Text {
  proved require is_allowed(arrangement.choice(), setup)

  scale = setup.scale
  "{wording.pegs(arrangement, scale)}, {wording.clamp(arrangement.clamp.value, scale, notation)}"
}

type RuledOut = peg(Point, pegs.Obstacle) | clamp(read Clamp, clamps.Obstacle)

fn RuledOut.describe(self, scale: Distance, notation: Notation) -> Text {
  match self {
    :peg(hole, obstacle) => "peg {wording.point(hole, scale)}: {obstacle.message}"
    :clamp(clamp, obstacle) => "{wording.clamp(clamp, scale, notation)}: {obstacle.message}"
  }
}

fn ruled_out(all_pegs: Pegs, all_clamps: Clamps, scale: Distance) -> List<RuledOut> {
  var places = List<RuledOut>()
  for (hole, obstacle) in all_pegs.ruled_out { places.push(:peg(hole, obstacle)) }
  for (clamp, obstacle) in all_clamps.ruled_out { places.push(:clamp(clamp, obstacle)) }

  // The two edges at a corner may both rule out the same clamp. Repeats are told by their exact
  // positions, since two different clamps may round to the same words.
  var seen = Set<Text>()
  places.retain(place => seen.add(place.describe(scale, :fractions)))
  places
}
