#!/bin/sh
# With --keep-contacts, a large cluster restarts from its saved lists.
set -eu
. "$(dirname "$0")/helpers.sh"

# Nodes that all restart at once are still evenly known if they keep their contacts.
restart='join:1000 run:40 fail:100% revive:100% run:5'
"$PROGRAM" $restart > out
expect_row 45 all 'sd == 8.9'
"$PROGRAM" --keep-contacts $restart > out
expect_row 45 all 'islands == 1 && least > 0 && sd < 3.5 && have == "0%"'

# Half of a large cluster reloads lists that name the other half, which is gone by the age limit.
"$PROGRAM" --keep-contacts join:20000 run:15 fail:100% run:10 revive:50% run:1 run:30 > out
expect_row 26 all 'live == 10000 && dead + 0 > 30'
expect_row 56 all 'live == 10000 && dead == "0%"'
expect_line '^Addresses of 20,000 nodes that failed at round 15: 10000 back in use; '
expect_line '; of the other 10000, half gone .* all gone after 40 rounds$'
