#!/bin/sh
# A long run doesn't slow down as its past grows. Each case takes a second or two.
set -eu

expect_quick() {
  name=$1
  shift
  timeout 30 "$PROGRAM" "$@" > out || { echo "failed or too slow: $name"; exit 1; }
}

repeated() { yes "$1" | head -n 20000; }

# No kind of step, and no part of the report, goes through all the nodes that have ever failed.
for steps in 'run:1' 'join:1 fail:10%' 'join:1 run:1 fail:10%' 'split:50% run:1 heal' \
  'loss:5% show:0 show:500000' 'revive:0%'; do
  expect_quick "$steps, after many failures" join:500000 fail:100% join:10 $(repeated "$steps")
done

# Nor does a round go through the nodes that churn has replaced, or the steps that did so.
expect_quick "churn" --every 1000000 join:10 churn:50% run:200000
expect_quick "churn, after a mass replacement" --every 1000000 \
  join:500000 churn:100% run:1 fail:100% join:10 churn:10% run:100000
expect_quick "many steps of churn" join:10 $(repeated 'churn:50% run:5')

# Nor through saved lists that were empty, or that have reached the age limit.
expect_quick "empty saved lists" --keep-contacts \
  join:500000 fail:100% join:10 $(repeated 'join:1 run:1 fail:10%')
expect_quick "old saved lists" --keep-contacts --every 1000000 \
  join:50000 run:5 fail:100% join:2 run:500000

# A round doesn't go through a node's sightings, or move them, whether or not its memory is full.
for memory in 1 40000 1000000; do
  expect_quick "a memory of $memory" --memory $memory --every 100000 join:10 run:100000
done
