#!/bin/sh
# README.md's figures are those that the program prints.
set -eu
. "$(dirname "$0")/helpers.sh"

readme=$(dirname "$0")/../README.md

# Checks that its table of estimates has this plan, with the figures of the plan's last row.
expect_figures() {
  "$PROGRAM" $1 > out
  figures=$(row_value "$(last_round)" all 'islands " | " have " | " median')
  grep -qxF "| \`$1\` | $figures |" "$readme" || { echo "README.md lacks $1: $figures"; exit 1; }
}

# The table has to give the limits that users have met, and be right in whatever else it gives.
{
  printf '%s\n' 'join:1000 run:40 churn:10% run:100' '--max-age 2 join:1000 run:200' \
    '--delay 10 join:5000 run:200' '--contacts 5 join:1000 run:100'
  sed -n 's/^| `\(.*join:[0-9].*\)` |.*/\1/p' "$readme"
} | sort -u | while read -r plan; do expect_figures "$plan"; done

# Each sample run is shown whole.
sed -n '/^\$ tmp\/shuffle /,/^```$/p' "$readme" > shown
test -s shown
sed -n 's/^\$ tmp\/shuffle //p' shown | while read -r plan; do
  echo "\$ tmp/shuffle $plan"
  "$PROGRAM" $plan
  echo '```'
done | diff shown -
