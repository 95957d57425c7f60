#!/bin/sh
# README.md's figures are those that the program prints.
set -eu

readme=$(dirname "$0")/../README.md

# Checks that its table of estimates has this plan, with the figures of the plan's last row.
expect_figures() {
  figures=$("$PROGRAM" $1 | awk '$2 == "all" { last = $4 " | " $11 " | " $12 } END { print last }')
  grep -qxF "| \`$1\` | $figures |" "$readme" || { echo "README.md lacks $1: $figures"; exit 1; }
}

expect_figures 'join:1000 run:40 churn:10% run:100'
expect_figures '--max-age 2 join:1000 run:200'
expect_figures '--delay 10 join:5000 run:200'
expect_figures '--contacts 5 join:1000 run:100'
