// Reads a job: the board's pitch, the part, the cutter's areas and the placements or turns
// to try.
import big { Integer }
import json { Json }
import ./exact
import ./geometry { Point, Polygon }
import ./placing { Placement, Setup, Turn, unturned }
import ./plane { Spot, is_on_loop, is_on_outline }
import ./position { Position }
import ./quotient { Quotient }
import ./trials { Trial }
import ./turns { Turns }
import ./units { max_wholes, units_per_whole }

type Number = Decimal(4)
type Offset = Number where -max_wholes <= it <= max_wholes
type LengthEntry = Number where 0 < it <= max_wholes
type Pair = (Offset, Offset)
type TurnEntry = (i32, i32)

data JobFile is Json {
  pitch: LengthEntry,
  clamp_length: LengthEntry?,
  part: List<Pair>,
  cutter_areas: List<List<Pair>> = [],

  // A second `?` tells a list that's null, which is a mistake, from one that's left out.
  placements: List<PlacementEntry>??,
  turns: List<TurnEntry>??,
}

data PlacementEntry { at: (CoordinateEntry, CoordinateEntry), turn: TurnEntry = (1, 0) }

type CoordinateEntry = number(Offset) | fraction(FractionEntry)

// A condition's message can't name a constant, so a test checks that this one gives max_wholes.
type FractionEntry = Quotient where it.is_within(max_wholes), "must be -10000000 to 10000000"

CoordinateEntry is Json { tag = :untagged }

// A search has the part as it was drawn.
pub type Job = typed(List<Trial>) | search(Setup, Turns)

pub data Invalid { message: Text }

spec fn points_of(corners: [Pair]) -> [Point] {
  corners.map(pair => Point { x: pair.0.units, y: pair.1.units })
}

// The shape on the board has just the points of the job's outline, turned and shifted.
spec fn is_placed(shape: Polygon, corners: [Pair], placement: Placement) -> Bool {
  every spot: Spot {
    is_on_outline(spot, shape.edges) == is_on_loop(placement.source(spot), points_of(corners))
  }
}

// The coordinate is count / divisor of the smallest units.
spec fn CoordinateEntry.equals(self, count: Int, divisor: Int) -> Bool {
  match self {
    :number(number) => number.units * divisor == count
    :fraction(fraction) =>
      fraction.top.value() * 10_000 * divisor == count * fraction.bottom.value()
  }
}

spec fn is_asked_for(trial: Trial, file: JobFile, entry: PlacementEntry) -> Bool {
  Trial { placement, setup } = trial
  entry.at.0.equals(placement.at.x, placement.at.divisor)
    and entry.at.1.equals(placement.at.y, placement.at.divisor)
    and placement.turn.points_along(entry.turn.0, entry.turn.1)
    and setup.scale == placement.turn.hypotenuse * placement.at.divisor
    and setup.pitch == file.pitch.units * setup.scale
    and setup.clamp_length == (file.clamp_length else file.pitch).units * setup.scale
    and is_placed(setup.outline, file.part, placement)
    and setup.cutter_areas.size == file.cutter_areas.size
    and every at, area in file.cutter_areas { is_placed(setup.cutter_areas[at], area, placement) }
}

// A mistake in any placement or turn is found here, before a search begins.
pub fn parse(source: [u8]) -> Job {
  claim if succeeds {
    file = json.decode_strict<JobFile>(source)
    match result {
      :typed(trials) =>
        file.placements is some(some(entries)) and are_asked_for(trials, file, entries)
      :search(drawn, _) => file.placements is none and file.describes(drawn)
    }
  }

  file = json.decode_strict<JobFile>(source) catch e { fail Invalid { message: "{e}" } }
  drawn = to_setup(file)
  match (file.placements, file.turns) {
    (some(none), _) => fail Invalid { message: `"placements": is null` }
    (_, some(none)) => fail Invalid { message: `"turns": is null` }
    (some(_), some(_)) => fail Invalid { message: "choose either placements or turns" }
    (some(some(entries)), none) => :typed(to_trials(drawn, entries))
    (none, some(some(entries))) => :search(drawn, to_turns(drawn, entries))
    (none, none) => {
      _ = place(drawn, unturned.at_origin(), "the job")
      :search(drawn, turns.along_edges(drawn.outline))
    }
  }
}

spec fn are_asked_for(trials: [Trial], file: JobFile, entries: [PlacementEntry]) -> Bool {
  trials.size == entries.size
    and every at, entry in entries { is_asked_for(trials[at], file, entry) }
}

fn to_trials(drawn: Setup, entries: [PlacementEntry]) -> List<Trial> {
  claim if succeeds {
    every file: JobFile {
      if file.describes(drawn) { are_asked_for(result, file, entries) }
    }
  }

  if entries.is_empty() { fail Invalid { message: "there are no placements to try" } }
  var trials = List<Trial>()
  for index, entry in entries { trials.push(to_trial(drawn, entry, "placement {index + 1}")) }

  trials
}

fn to_turns(drawn: Setup, entries: [TurnEntry]) -> Turns {
  if entries.is_empty() { fail Invalid { message: "there are no turns to try" } }
  var listed = Set<Turn>()
  for index, entry in entries {
    name = "entry {index + 1} of turns"
    turn = to_turn(entry, name)
    _ = place(drawn, turn.at_origin(), name)
    listed.add(turn)
  }

  Turns { list: listed.keys() }
}

spec fn traces(shape: Polygon, corners: [Pair]) -> Bool {
  every spot: Spot {
    is_on_outline(spot, shape.edges) == is_on_loop(spot, points_of(corners))
  }
}

// The setup is the job's, with the part as it was drawn.
spec fn JobFile.describes(self, drawn: Setup) -> Bool {
  drawn.scale == 1
    and drawn.pitch == @pitch.units
    and drawn.clamp_length == (@clamp_length else @pitch).units
    and traces(drawn.outline, @part)
    and drawn.cutter_areas.size == @cutter_areas.size
    and every at, area in @cutter_areas { traces(drawn.cutter_areas[at], area) }
}

fn to_setup(file: JobFile) -> Setup {
  claim if succeeds { file.describes(result) }

  var cutter_areas = List<Polygon>()
  for index, area in file.cutter_areas {
    cutter_areas.push(to_polygon(area, "cutter area {index + 1}"))
  }

  Setup {
    pitch: file.pitch.units,
    clamp_length: (file.clamp_length else file.pitch).units,
    outline: to_polygon(file.part, "the part"),
    cutter_areas,
  }
}

fn to_point(pair: Pair) -> Point { Point { x: pair.0.units, y: pair.1.units } }

fn to_polygon(corners: [Pair], name: Str) -> Polygon {
  claim if succeeds { traces(result, corners) }

  Polygon(corners.map(to_point)) catch e { fail Invalid { message: "{name} {e.message}" } }
}

// How many of the smallest units this is, as a fraction in its lowest terms.
fn CoordinateEntry.in_units(self) -> (Integer, Integer) {
  claim result.1.value() > 0, @equals(result.0.value(), result.1.value())

  match self {
    :number(number) => (Integer.from_int(number.units), Integer.from_int(1))
    :fraction(fraction) =>
      exact.lowest_terms(fraction.top.mul_int(units_per_whole), fraction.bottom)
  }
}

// Only a position that's far beyond the limits has numbers too long for an i128.
fn to_position(x: CoordinateEntry, y: CoordinateEntry) -> Position? {
  claim if result is some(at) { x.equals(at.x, at.divisor) and y.equals(at.y, at.divisor) }

  (top_x, bottom_x) = x.in_units()
  (top_y, bottom_y) = y.in_units()
  at = Position(
    try top_x.mul(bottom_y).to_i128(),
    try top_y.mul(bottom_x).to_i128(),
    try bottom_x.mul(bottom_y).to_i128(),
  )

  proof keeps_value(x, top_x.value(), bottom_x.value(), bottom_y.value(), at.x, at.divisor)
  proof keeps_value(y, top_y.value(), bottom_y.value(), bottom_x.value(), at.y, at.divisor)
  at
}

// A coordinate is the same once it's multiplied above and below, and then put in other terms.
proof fn keeps_value(
  given: CoordinateEntry,
  top: Int,
  bottom: Int,
  scale: Int,
  count: Int,
  divisor: Int,
) {
  require given.equals(top, bottom), bottom > 0, scale > 0
  require top * scale * divisor == count * bottom * scale
  claim given.equals(count, divisor)
}

fn to_turn(entry: TurnEntry, name: Str) -> Turn {
  Turn.toward(entry.0, entry.1) else fail Invalid {
    message: "{name} needs a turn whose length is a whole number above 0, such as [0, 1] or [4, 3]",
  }
}

fn to_trial(drawn: Setup, entry: PlacementEntry, name: Str) -> Trial {
  claim if succeeds {
    every file: JobFile {
      if file.describes(drawn) { is_asked_for(result, file, entry) }
    }
  }

  turn = to_turn(entry.turn, name)
  at = to_position(entry.at.0, entry.at.1)
    else fail Invalid { message: "{name} has a fraction that's too fine" }

  place(drawn, Placement { turn, at }, name)
}

fn place(drawn: Setup, placement: Placement, name: Str) -> Trial {
  Trial(drawn, placement) catch excess {
    fail Invalid { message: "{name} {excess.explain(placement)}" }
  }
}
