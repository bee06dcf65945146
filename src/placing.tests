import ./shapes { polygon, rectangle }

fn turn(run: i32, rise: i32) -> Turn { Turn.toward(run, rise) else panic("the turn is exact") }

test "only exact turns are made, in their lowest terms" {
  expect Turn.toward(-8, 6) == Turn { run: -4, rise: 3, hypotenuse: 5 }
  expect Turn.toward(0, -7) == Turn { run: 0, rise: -1, hypotenuse: 1 }
  expect Turn.toward(1, 1) is none
  expect Turn.toward(0, 0) is none
  expect Turn.toward(-2_147_483_648, each(-2_147_483_648, 2_147_483_647)) is none
}

test "the part and the cutter's areas turn and shift together, and the grid keeps in scale" {
  drawn = Setup {
    pitch: 2,
    clamp_length: 3,
    outline: rectangle(0, 0, 10, 5),
    cutter_areas: [polygon([(1, 1), (2, 1), (1, 2)])],
  }

  expect drawn.placed(Placement { turn: turn(4, 3), at: Position(1, -2, 1) }) == Setup {
    pitch: 10,
    clamp_length: 15,
    outline: polygon([(5, -10), (45, 20), (30, 40), (-10, 10)]),
    cutter_areas: [polygon([(6, -3), (10, 0), (3, 1)])],
    scale: 5,
  }
}

test "a placement that goes out of range is refused" {
  drawn = Setup { pitch: 1, clamp_length: 1, outline: rectangle(0, 0, max_extent, 1) }
  expect drawn.placed(Placement { turn: turn(1, 0), at: Position(0, 0, 1) }) == drawn
  expect drawn.placed(Placement { turn: turn(1, 0), at: Position(1, 0, 1) }) fails TooLarge {}
  expect drawn.placed(Placement { turn: turn(4, 3), at: Position(0, 0, 1) }) fails TooLarge {}
}

test "a position's divisor scales the board too" {
  drawn = Setup { pitch: 2, clamp_length: 3, outline: rectangle(0, 0, 10, 5) }
  expect drawn.placed(Placement { turn: turn(4, 3), at: Position(1, -2, 3) }) == Setup {
    pitch: 30,
    clamp_length: 45,
    outline: polygon([(5, -10), (125, 80), (80, 140), (-40, 50)]),
    scale: 15,
  }
}
