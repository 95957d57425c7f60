#!/bin/sh
# A long run doesn't slow down as its past grows. Each case takes a second or two.
set -eu

expect_quick() {
  name=$1
  shift
  timeout 30 "$PROGRAM" "$@" > out || { echo "failed or too slow: $name"; exit 1; }
}

expect_quick 'rounds after failures' --every 20000 join:500000 fail:100% join:10 run:20000
