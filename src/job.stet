// Reads a job: the board's pitch, the part, the cutter's areas and the placements to try.
import json { Json }
import ./geometry { Point, Polygon }
import ./placing { Placement, Setup, Turn }

// Once it's read, a length is a whole number of its smallest units.
pub const decimal_places = 4

type Number = Decimal(4)
type Offset = Number where -10_000_000 <= it <= 10_000_000
type Length = Number where 0 < it <= 10_000_000
type Pair = (Offset, Offset)

data JobFile is Json {
  pitch: Length,
  clamp_length: Length?,
  part: List<Pair>,
  cutter_areas: List<List<Pair>> = [],
  placements: List<PlacementEntry>,
}

data PlacementEntry { at: Pair, turn: (i32, i32) = (1, 0) }

pub data Trial { placement: Placement, setup: Setup }
pub data Invalid { message: Text }

// Returns a trial for each placement, so that a mistake in any is found before a search begins.
pub fn parse(source: [u8]) -> List<Trial> {
  file = json.decode_strict<JobFile>(source) catch e { fail Invalid { message: "{e}" } }
  var cutter_areas = List<Polygon>()
  for index, area in file.cutter_areas {
    cutter_areas.push(to_polygon(area, "cutter area {index + 1}"))
  }

  drawn = Setup {
    pitch: file.pitch.units,
    clamp_length: (file.clamp_length else file.pitch).units,
    outline: to_polygon(file.part, "the part"),
    cutter_areas,
  }

  if file.placements.is_empty() { fail Invalid { message: "there are no placements to try" } }
  var trials = List<Trial>()
  for index, entry in file.placements {
    trials.push(to_trial(drawn, entry, "placement {index + 1}"))
  }

  trials
}

fn to_point(pair: Pair) -> Point { Point { x: pair.0.units, y: pair.1.units } }

fn to_polygon(corners: [Pair], name: Str) -> Polygon {
  Polygon(corners.map(to_point)) catch e { fail Invalid { message: "{name} {e.message}" } }
}

fn to_trial(drawn: Setup, entry: PlacementEntry, name: Str) -> Trial {
  (run, rise) = entry.turn
  turn = Turn.toward(run, rise) else fail Invalid {
    message: "{name} needs a turn whose length is a whole number above 0, such as [0, 1] or [4, 3]",
  }

  placement = Placement { turn, at: to_point(entry.at) }
  setup = drawn.placed(placement) catch _ {
    fail Invalid {
      message: "{name} is too large: with its turn, nothing may exceed 10000000 / {turn.hypotenuse}",
    }
  }

  Trial { placement, setup }
}
