{
  "pitch": 10,
  "part": [[0, 0], [70, 0], [70, 15], [45, 25], [30, 25], [20, 50], [0, 50]],
  "cutter_areas": [
    [[32, -6], [48, -6], [48, 12], [32, 12]],
    [[-6, 34], [12, 34], [12, 56], [-6, 56]]
  ],
  "placements": [
    {"at": [0, 0]},
    {"at": [2, 4], "turn": [4, 3]},
    {"at": [5, 0]}
  ]
}
