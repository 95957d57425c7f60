#!/bin/sh
# A run that's stopped partway has already written every line so far, to a file or a pipe.
set -eu

# The last step prints nothing for a billion rounds.
stopped_run() { timeout 5 "$PROGRAM" --every 1000000000 "$@" run:1000000000 || [ $? = 124 ]; }

for steps in 'join:20 run:5' 'join:20 run:5 show:3'; do
  "$PROGRAM" $steps | sed '/^$/,$d' > expected
  stopped_run $steps | cat > piped &
  stopped_run $steps > saved
  wait
  diff expected saved
  diff expected piped
done
