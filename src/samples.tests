// Jobs for the tests that run the whole program.

pub const square = `{"pitch": 10, "part": [[0, 0], [30, 0], [30, 30], [0, 30]], `
  + `"cutter_areas": [[[5, -5], [15, -5], [10, 5]]], "placements": [{"at": [0, 0]}, {"at": [1, 1]}]}`

pub const pentagon = `{"pitch": 10, "part": [[0, 0], [70, 0], [83, 31], [41, 57], [0, 44]], `
  + `"placements": [{"at": [0, 0]}]}`

// These two have no placements, so they're searched unless a test adds some.
pub const plate = `{"pitch": 25, "part": [[0, 0], [140, 0], [171, 58], [96, 113], [-17, 83]]}`

pub const bracket =
  `{"pitch": 10, "part": [[0, 0], [70, 0], [70, 15], [45, 25], [30, 25], [20, 50], [0, 50]], `
    + `"cutter_areas": [[[32, -6], [48, -6], [48, 12], [32, 12]], `
    + `[[-6, 34], [12, 34], [12, 56], [-6, 56]]]}`

// A square with no cutter's areas, and one placement.
pub fn square_of(side: Int) -> Text {
  `{"pitch": 10, "part": `
    + "[[0, 0], [{side}, 0], [{side}, {side}], [0, {side}]]"
    + `, "placements": [{"at": [0, 0]}]}`
}

pub fn with_field(source: Str, field: Str) -> Text { source.trim_suffix(`}`) + ", " + field + `}` }
