#!/bin/sh
# A cluster whose nodes restart during a split is one island within 40 rounds of the heal.
set -eu

restart='fail:99% revive:100% run:30'

expect_rejoined() {
  for seed in $(seq 40); do
    "$PROGRAM" "$@" --seed "$seed" --every 1000 \
      join:1000 run:40 split:30% run:60 $restart $restart heal run:40 |
      awk '$1 == 200 { found = $3 == 1000 && $4 == 1 } END { exit !found }' ||
      { echo "still split: --seed $seed $*"; return 1; }
  done
}

expect_rejoined &
forgetful=$!
status=0
expect_rejoined --keep-contacts || status=1
wait $forgetful && exit $status
