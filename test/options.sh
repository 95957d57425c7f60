#!/bin/sh
# The built program runs with each setting at its largest, and has its help.
set -eu
. "$(dirname "$0")/helpers.sh"

most=1000000000
"$PROGRAM" --contacts $most --swap $most --max-age $most --memory $most --min-repeats $most \
  --every $most --seed 9223372036854775807 join:50 run:30 > out
expect_row 30 all 'live == 50 && islands == 1 && mean > 48 && have == "0%"'
"$PROGRAM" --max-age $most --delay $most join:50 run:30 > out
expect_row 30 all 'islands == 50'

"$PROGRAM" --help | grep -q usage
