#!/bin/sh
# Lost messages leave no lasting islands.
set -eu
. "$(dirname "$0")/helpers.sh"

# New nodes don't form islands just because their first requests are lost.
"$PROGRAM" loss:20% join:2000 run:10 > out
expect_row 10 all 'islands == 1'

# A cluster that has lost half its introducers is whole again within 40 rounds of an outage's end.
"$PROGRAM" join:1000 run:40 fail:50% run:60 loss:100% run:25 loss:0% run:40 run:460 > out
expect_row 165 all 'live == 500 && islands == 1'
expect_row 625 all "live == 500 && $settled"
