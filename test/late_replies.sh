#!/bin/sh
# The last line of the report counts late replies apart from those that came in time.
set -eu

# Checks an awk condition on the shares of all swaps, with a longest delay of $1 ticks.
expect_swaps() {
  "$PROGRAM" --delay "$1" join:1000 run:100 | tail -n 1 > out
  awk '{ answered = $4 / $2; late = $6 / $2; exit !('"$2"') }' out ||
    { echo "--delay $1: expected $2"; cat out; exit 1; }
}

# A reply is late if the two trips take 10 ticks or more. With delays of up to 10 ticks, that's 64
# pairs of delays in 100, and with up to 5, it's one in 25.
expect_swaps 10 '0.35 < answered && answered < 0.37 && 0.62 < late && late < 0.65'
expect_swaps 5 '0.95 < answered && 0.037 < late && late < 0.043'
expect_swaps 4 '0.99 < answered && late == 0'
