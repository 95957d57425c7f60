#!/bin/sh
# The cluster recovers from each step of the tour.
set -eu
. "$(dirname "$0")/helpers.sh"

# With no steps, it runs the tour.
"$PROGRAM" > out
expect_row 50 all "live == 1000 && sd < 3.5 && $settled"
expect_row 60 all 'live == 500 && dead + 0 > 20 && miss > 50'
expect_row 100 all "live == 500 && $settled"
expect_row 140 all "live == 1000 && $settled"
expect_row 190 A "live == 700 && $settled"
expect_row 190 B "live == 300 && $mixed"' && have == "93.3%"'
expect_row 250 all "live == 1000 && $settled"
expect_line '^Addresses of 500 nodes that failed at round 50: .* all gone after'

# The split leaves many on side B without a message for five rounds, so their estimates come later.
"$PROGRAM" loss:2% join:1000 run:50 fail:50% run:50 join:500 run:40 split:30% run:60 > out
expect_row 200 B "live == 300 && $settled"
