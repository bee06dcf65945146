#!/bin/sh
# Checks that the built program, $PROGRAM, doesn't draw over its job. A fake machine can't redirect
# standard input from a file.
set -e

echo '{"pitch": 1, "part": [[0, 0], [3, 0], [3, 3], [0, 3]], "placements": [{"at": [0, 0]}]}' > job
cp job original
ln -s job link
ln job twin

is_refused() {
  code=0
  "$PROGRAM" "$@" < job > report 2> complaint || code=$?
  cmp job original
  cmp twin original
  test $code = 2
  test "$(cat complaint)" = 'pegs: the drawing would overwrite the job'
}

for input in job link twin /dev/stdin -; do
  for output in job ./job "$PWD/job" link twin; do
    is_refused "$input" -o "$output"
  done

  # Any other file is drawn over, even one with the same contents.
  cp job other
  "$PROGRAM" "$input" -o other < job > report
  grep -q '^<svg' other
done
