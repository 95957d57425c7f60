#!/bin/sh
# A cluster whose nodes restart during a split is one island within 40 rounds of the heal.
set -eu
. "$(dirname "$0")/helpers.sh"

restart='fail:99% revive:100% run:30'

# Works in a new folder, named $1, so that two can run at once. The other arguments are options.
expect_rejoined() (
  mkdir "$1"
  cd "$1"
  shift
  for seed in $(seq 40); do
    "$PROGRAM" "$@" --seed "$seed" --every 1000 \
      join:1000 run:40 split:30% run:60 $restart $restart heal run:40 > out
    (expect_row 200 all 'live == 1000 && islands == 1') ||
      { echo "still split: --seed $seed $*"; exit 1; }
  done
)

expect_rejoined forgetful &
forgetful=$!
status=0
expect_rejoined keeping --keep-contacts || status=1
wait $forgetful && exit $status
