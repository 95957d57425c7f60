#!/bin/sh
# The repeats in lists that are filling up don't pass for those of a tiny cluster.
set -eu
. "$(dirname "$0")/helpers.sh"

# In a large cluster, repeats are too rare for an estimate, even while lists fill up.
"$PROGRAM" join:30000 run:50 > out
expect_row 20 all 'have + 0 < 1'
expect_row 50 all 'live == 30000 && islands == 1 && least > 0 && have + 0 < 1'

# Nor does a silence at the start use up the wait that keeps those early repeats out.
for seed in 1 2 3; do
  "$PROGRAM" --seed $seed loss:100% join:10000 run:10 loss:0% run:8 > out
  expect_row 18 all 'have == "0%"'
done

# Nor is an outage that leaves lists nearly empty followed by such estimates.
"$PROGRAM" --every 100 join:10000 run:40 loss:100% run:20 loss:0% run:8 > out
expect_row 68 all 'have == "0%"'
