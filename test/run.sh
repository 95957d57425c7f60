#!/bin/sh
# Runs the built program, $PROGRAM, at sizes that are too slow for the other tests.
set -eu
. "$(dirname "$0")/helpers.sh"

# With no steps, it runs the tour.
"$PROGRAM" > out
expect_row 50 all "live == 1000 && sd < 3.5 && $settled"
expect_row 60 all 'live == 500 && dead + 0 > 20 && miss > 50'
expect_row 100 all "live == 500 && $settled"
expect_row 140 all "live == 1000 && $settled"
expect_row 190 A "live == 700 && $settled"
expect_row 190 B "live == 300 && $mixed"' && have == "93.3%"'
expect_row 250 all "live == 1000 && $settled"
expect_line '^Addresses of 500 nodes that failed at round 50: .* all gone after'

# The split leaves many on side B without a message for five rounds, so their estimates come later.
"$PROGRAM" loss:2% join:1000 run:50 fail:50% run:50 join:500 run:40 split:30% run:60 > out
expect_row 200 B "live == 300 && $settled"

# In a large cluster, repeats are too rare for an estimate, even while lists fill up.
"$PROGRAM" join:30000 run:50 > out
expect_row 20 all 'have + 0 < 1'
expect_row 50 all 'live == 30000 && islands == 1 && least > 0 && have + 0 < 1'

# Nor does a silence at the start use up the wait that keeps those early repeats out.
for seed in 1 2 3; do
  "$PROGRAM" --seed $seed loss:100% join:10000 run:10 loss:0% run:8 > out
  expect_row 18 all 'have == "0%"'
done

# Newcomers don't form islands just because their first requests are lost.
"$PROGRAM" loss:20% join:2000 run:10 > out
expect_row 10 all 'islands == 1'

# A cluster that has lost half its introducers is whole again within 40 rounds of an outage's end.
"$PROGRAM" join:1000 run:40 fail:50% run:60 loss:100% run:25 loss:0% run:40 run:460 > out
expect_row 165 all 'live == 500 && islands == 1'
expect_row 625 all "live == 500 && $settled"

# Steady churn leaves one island, and the cluster settles once it stops and the failed are back.
"$PROGRAM" join:1000 run:40 churn:0.25% run:200 churn:0% fail:30% run:5 revive:100% run:75 > out
expect_row 240 all 'live == 1000 && islands == 1 && dead + 0 > 1 && dead + 0 < 5 && miss < 15'
expect_row 320 all "live == 1000 && $settled"
expect_line '^Addresses of 500 nodes that churn replaced from round 40: .* all gone after'
expect_line '^Addresses of 300 nodes that failed at round 240: 299 back in use; .* all gone after'

# A large cluster is replaced whole, and then restarts whole during a split.
"$PROGRAM" join:200000 churn:100% run:2 churn:0% split:25% fail:100% revive:100% run:1 > out
expect_row 2 all 'live == 200000 && islands == 0'
expect_row 3 A 'live == 150000'
expect_row 3 B 'live == 50000'

# Nodes that all restart at once are still evenly known if they keep their contacts.
restart='join:1000 run:40 fail:100% revive:100% run:5'
"$PROGRAM" $restart > out
expect_row 45 all 'sd == 8.9'
"$PROGRAM" --keep-contacts $restart > out
expect_row 45 all 'islands == 1 && least > 0 && sd < 3.5 && have == "0%"'

# Half of a large cluster reloads lists that name the other half, which is gone by the age limit.
"$PROGRAM" --keep-contacts join:20000 run:15 fail:100% run:10 revive:50% run:1 run:30 > out
expect_row 26 all 'live == 10000 && dead + 0 > 30'
expect_row 56 all 'live == 10000 && dead == "0%"'
expect_line '^Addresses of 20,000 nodes that failed at round 15: 10000 back in use; '
expect_line '; of the other 10000, half gone .* all gone after 40 rounds$'

# Each setting at its largest.
most=1000000000
"$PROGRAM" --contacts $most --swap $most --max-age $most --memory $most --min-repeats $most \
  --every $most --seed 9223372036854775807 join:50 run:30 > out
expect_row 30 all 'live == 50 && islands == 1 && mean > 48 && have == "0%"'
"$PROGRAM" --max-age $most --delay $most join:50 run:30 > out
expect_row 30 all 'islands == 50'

"$PROGRAM" --help | grep -q usage
