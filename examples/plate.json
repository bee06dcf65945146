{
  "pitch": 25,
  "part": [[0, 0], [140, 0], [171, 58], [96, 113], [-17, 83]]
}
