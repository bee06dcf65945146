#!/bin/sh
# Checks that the built program, $PROGRAM, doesn't draw over its job. A fake machine can't redirect
# standard input from a file.
set -e

echo '{"pitch": 1, "part": [[0, 0], [3, 0], [3, 3], [0, 3]], "placements": [{"at": [0, 0]}]}' > job
cp job original

is_refused() {
  code=0
  "$PROGRAM" "$@" < job > report 2> complaint || code=$?
  cmp job original
  test $code = 2
  test "$(cat complaint)" = 'pegs: the drawing would overwrite the job'
}

is_refused - -o job
