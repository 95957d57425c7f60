#!/bin/sh
# Each file in reports/ has a command on its first line, and then what that prints, byte for byte.
set -eu

for report in "$(dirname "$0")"/reports/*.txt; do
  "$PROGRAM" $(sed -n '1s/^\$ shuffle//p' "$report") > out
  sed 1d "$report" | diff - out || { echo "differs from $report"; exit 1; }
done
