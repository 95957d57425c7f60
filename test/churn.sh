#!/bin/sh
# A cluster stays whole under steady churn, and a large one can be replaced at once.
set -eu
. "$(dirname "$0")/helpers.sh"

# Steady churn leaves one island, and the cluster settles once it stops and the failed are back.
"$PROGRAM" join:1000 run:40 churn:0.25% run:200 churn:0% fail:30% run:5 revive:100% run:75 > out
expect_row 240 all 'live == 1000 && islands == 1 && dead + 0 > 1 && dead + 0 < 5 && miss < 15'
expect_row 320 all "live == 1000 && $settled"
expect_line '^Addresses of 500 nodes that churn replaced from round 40: .* all gone after'
expect_line '^Addresses of 300 nodes that failed at round 240: 299 back in use; .* all gone after'

# A large cluster is replaced whole, and then restarts whole during a split.
"$PROGRAM" join:200000 churn:100% run:2 churn:0% split:25% fail:100% revive:100% run:1 > out
expect_row 2 all 'live == 200000 && islands == 0'
expect_row 3 A 'live == 150000'
expect_row 3 B 'live == 50000'
