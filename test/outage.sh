#!/bin/sh
# An outage that leaves lists nearly empty isn't followed by estimates of a tiny cluster.
set -eu
. "$(dirname "$0")/helpers.sh"

"$PROGRAM" --every 100 join:10000 run:40 loss:100% run:20 loss:0% run:8 > out
expect_row 68 all 'have == "0%"'
