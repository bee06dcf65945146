import ./shapes { polygon }

const sample = `{"pitch": 0.5, "part": [[0, 0], [2, 0], [0, 1.0625]], `
  + `"cutter_areas": [[[0, 0], [1, 0], [1, 1]]], "placements": [{"at": [1, 0], "turn": [0, 1]}]}`

fn trials_of(source: Str) -> List<Trial> {
  :typed(trials) = parse(source) else panic("this job has placements")
  trials
}

fn complaint(before: Str, after: Str) -> Text {
  _ = parse(sample.replace(before, after)) catch e { return e.message }
  "accepted"
}

test "decimals are read exactly, and a clamp is one pitch long unless the job says" {
  expect trials_of(sample).map(trial => trial.setup) == [
    Setup {
      pitch: 5000,
      clamp_length: 5000,
      outline: polygon([(10_000, 0), (10_000, 20_000), (-625, 0)]),
      cutter_areas: [polygon([(10_000, 0), (10_000, 10_000), (0, 10_000)])],
    },
  ]
  expect trials_of(sample.replace("0.5", `0.5, "clamp_length": 2`))[0].setup.clamp_length == 20_000
}

test "a number is refused, and not rounded, if it's too fine or out of range" {
  expect complaint("0.5", each("0", "-1", "0.00001", "10000001", "1e30")).contains("pitch")
  expect complaint("1.0625", each("1.03125", "-10000001")).contains("part[2][1]")
}

test "a misspelled name doesn't lose the cutter's areas" {
  expect complaint("cutter_areas", "cutter_area").contains("cutter_area")
}

test "a mistake is named" {
  expect complaint("1.0625", "0") == "the part needs at least three corners that aren't in a line"
  expect complaint("[1, 1]", "[0, 1], [1, 1]") == "cutter area 1 crosses or touches itself"
  expect complaint(`{"at": [1, 0], "turn": [0, 1]}`, "") == "there are no placements to try"
  expect complaint("[0, 1]", "[1, 1]")
    == "placement 1 needs a turn whose length is a whole number above 0, such as [0, 1] or [4, 3]"
  expect complaint("[0, 1]", "[8999999, 6000]")
    == "placement 1 is too large: with its turn, nothing may exceed 10000000 / 9000001"
}

fn placed_at(at: Str) -> Position {
  trials_of(sample.replace(`"at": [1, 0]`, `"at": ` + at))[0].placement.at
}

test "either coordinate of a position may be a fraction, in any terms" {
  expect placed_at(`["-151/11", 0.5]`) == Position(-1_510_000, 55_000, 11)
  expect placed_at(`["02/6", "1\/7"]`) == Position(70_000, 30_000, 21)
  expect placed_at(`["-0/3", "21/336"]`) == placed_at("[0, 0.0625]")
  ones = "1".repeat(6000)
  expect placed_at("[\"{ones}/{ones}\", 0]") == placed_at("[1, 0]")
}

test "any other text is refused" {
  text = each(
    "",
    "1",
    "1.5",
    "1/0",
    "1/00",
    "+1/2",
    "--1/2",
    "1/-2",
    "1/",
    "/2",
    "-/2",
    "1/2/3",
    " 1/2",
    "1.5/2",
    "1_0/2",
  )
  expect complaint(`"at": [1,`, "\"at\": [\"{text}\",")
    == `"placements[0].at[0]": must be a number, or a fraction such as "-151/11"`
}

test "a position's fractions divide the limit, by their least common divisor" {
  far = sample.replace(`"at": [1, 0]`, `"at": ["1/21", "1/3"]`).replace("0.5", "50")
  expect trials_of(far.replace("[2, 0]", "[476190.1428, 0]"))[0].setup.scale == 21
  expect parse(far.replace("[2, 0]", "[476190.1429, 0]")) fails Invalid {
    message: "placement 1 is too large: with its turn and its fractions, nothing may exceed 10000000 / 21",
  }

  expect complaint(`"at": [1,`, `"at": ["-30000001/3",`).contains("must be -10000000 to 10000000")
  expect complaint(`"at": [1,`, "\"at\": [\"1/{"7".repeat(37)}\",").contains("is too large")
  expect complaint(`"at": [1,`, "\"at\": [\"1/{"7".repeat(40)}\",")
    == "placement 1 has a fraction that's too fine"
}

test "a number and a fraction that are beyond the limit are told what it is" {
  expect complaint(`"at": [1,`, each(`"at": [10000001,`, `"at": ["10000001/1",`))
    == "\"placements[0].at[0]\": must be -{max_wholes} to {max_wholes}"
}

test "a pitch that's far too fine for the part is refused" {
  expect parse(sample.replace("0.5", "0.0001").replace("[2, 0]", "[10000, 0]")) fails Invalid {
    message: "placement 1 has too many holes to try: the outline may be at most 100000 pitches long",
  }
}

const placements = `"placements": [{"at": [1, 0], "turn": [0, 1]}]`

test "listed turns keep their order, in their lowest terms and with no repeats" {
  source = sample.replace(placements, `"turns": [[8, 6], [0, 1], [4, 3], [-2, 0], [1, 0]]`)
  :search(_, listed) = parse(source) else panic("this job has no placements")
  expect listed.list.map(turn => (turn.run, turn.rise)) == [(4, 3), (0, 1), (-1, 0), (1, 0)]
}

test "a mistake in the turns is named" {
  expect complaint(placements, `"turns": []`) == "there are no turns to try"
  expect complaint(placements, `"turns": [[1, 0]], ` + placements)
    == "choose either placements or turns"
  expect complaint(placements, each(`"turns": [[1, 0], [1, 1]]`, `"turns": [[1, 0], [0, 0]]`))
    .starts_with("entry 2 of turns needs a turn whose length is a whole number")
  expect complaint(placements, `"turns": [[1, 0], [8999999, 6000]]`)
    == "entry 2 of turns is too large: with its turn, nothing may exceed 10000000 / 9000001"
}

test "a list that's null isn't taken to be left out" {
  expect complaint(placements, `"placements": null`) == `"placements": is null`
  expect complaint(placements, `"turns": null`) == `"turns": is null`
}

test "a search is refused if the part is beyond the limits as it's drawn" {
  expect parse(`{"pitch": 0.0001, "part": [[0, 0], [10, 0], [0, 1]]}`) fails Invalid {
    message: "the job has too many holes to try: the outline may be at most 100000 pitches long",
  }
}

type Digit = Int where 1 <= it <= 9
type Exponent = Int where 0 <= it <= 8

// A length of any size, in the smallest units.
data Magnitude { digit: Digit, exponent: Exponent }

fn Magnitude.units(self) -> Int { @digit * 10.pow(@exponent) }

// A place takes memory, and there's one for each row or column that the outline crosses.
test "a job is accepted just if its outline passes few enough holes" (
  pitch: Magnitude,
  width: Magnitude,
  height: Magnitude,
) {
  (run, rise, hypotenuse) = each((1, 0, 1), (0, 1, 1), (4, 3, 5))
  (x, y) = ("{width.units()}e-4", "{height.units()}e-4")
  source = `{"pitch": `
    + "{pitch.units()}e-4"
    + `, "part": `
    + "[[0, 0], [{x}, 0], [{x}, {y}], [0, {y}]]"
    + `, "placements": [{"at": [0, 0], "turn": `
    + "[{run}, {rise}]"
    + `}]}`
  way_around = 2 * (width.units() + height.units()) * (run + rise)
  if way_around <= 100_000 * pitch.units() * hypotenuse {
    expect trials_of(source).size == 1
  } else {
    expect parse(source) fails Invalid { .. }
  }
}

test "a damaged job is read or refused, with no panic" (position: u16, new_byte: u8?) {
  var source = copy sample.bytes
  index = Int(position) % source.size
  if new_byte is some(byte) { source[index] = byte } else { source.truncate(index) }
  _ = parse(source) catch e { expect not e.message.is_empty() }
}
