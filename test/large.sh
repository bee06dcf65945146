#!/bin/sh
# Runs the built program, $PROGRAM, on the largest numbers and on millions of arrangements.
set -e

# Whatever its size, this triangle on this grid gets the same verdicts.
verdicts() {
  echo "{\"pitch\": 25e$1, \"clamp_length\": 100e$1, \"placements\": [{\"at\": [0, 0]}],
    \"cutter_areas\": [[[-100e$1, 100e$1], [-99e$1, 100e$1], [100e$1, -99e$1]]],
    \"part\": [[-100e$1, -100e$1], [100e$1, -100e$1], [100e$1, 97e$1]]}" > triangle.json
  "$PROGRAM" triangle.json --all -o triangle.svg $2 > report
  grep -E '^  [A-Z]' report
}

verdicts -4 > smallest
verdicts 5 > largest
diff smallest largest
python3 -c 'import xml.dom.minidom as xml; xml.parse("triangle.svg")'

# Rounding changes no count, at either size.
verdicts -4 --decimals | diff smallest -
verdicts 5 --decimals | diff largest -

# With 16 places on each side, 2 * 120 * 120 sets of four hold, and any of the four can be the clamp.
echo '{"pitch": 1, "part": [[0, 0], [17, 0], [17, 17], [0, 17]], "placements": [{"at": [0, 0]}]}' |
  "$PROGRAM" - > report
grep -q 'Holding: 115200 ' report
grep -q 'Rejected: 2426304 ' report

# The longest outline is searched, if it misses every hole, and one that's any longer is refused.
square() {
  echo "{\"pitch\": 1, \"part\": [[0, 0], [$1, 0], [$1, $1], [0, $1]],
    \"placements\": [{\"at\": [0.5, 0.5]}]}" | "$PROGRAM" - 2>&1
}

square 25000 | grep -q 'Places: 0 for a peg, 100000 for a clamp'
square 25000.0001 | grep -q 'too many holes'

search() {
  echo "{\"pitch\": $1, \"part\": $2}" | "$PROGRAM" - -n 1 2> complaint | sed -n 2,3p
}

# A search goes through thousands of positions, or along thousands of pitches.
test "$(search 2 '[[0, 0], [140, 0], [171, 58], [96, 113], [-17, 83]]')" = 'Found: 2073 (1 shown)'
part='[[0, 0.0001], [900.0003, 11.7771], [911.1237, 890.4441], [-13.0007, 950.9913]]'
test "$(search 1 "$part")" = 'Found: 0'

# The largest part has the longest fractions, which are worked out and then skipped.
part='[[-1e7, -1e7], [1e7, -1e7], [9999999.9997, 1e7], [-9999991.1237, 9999999.0001]]'
search 3000000.0001 "$part" | grep -q 'beyond the limits'
