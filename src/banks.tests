import ./placing { Setup }
import ./shapes { polygon }

// If they weren't, the answers would be the same, but the search would be slow.
test "an edge's clamps make one bank for its rows, and one for its columns" {
  outline = polygon([(1, 1), (52, 1), (1, 38)])
  usable = clamps.find(Setup { pitch: 10, clamp_length: 10, outline }).usable
  expect split(usable).map(bank => bank.clamps.size) == [5, 3, 5, 3]
}
