# What the scripts share. Each reads this with `.`, and leaves the report to check in the file out.

# Checks an awk condition on the row for a round and a side. To compare a share, write `have + 0`.
expect_row() {
  [ "$(row_value "$1" "$2" "($3)")" = 1 ] ||
    { echo "round $1, side $2: expected $3"; cat out; exit 1; }
}

# Prints an awk expression of the columns, for the row of a round and a side.
row_value() {
  awk -v round="$1" -v side="$2" '
    $1 == round && $2 == side {
      live = $3; islands = $4; least = $5; mean = $6; sd = $8
      dead = $9; cut_off = $10; have = $11; median = $12; miss = $13 + 0
      print '"$3"'
    }' out
}

last_round() { awk '/^ *[0-9]/ { round = $1 } END { print round }' out; }

expect_line() {
  grep -q "$1" out || { echo "expected a line that matches $1"; cat out; exit 1; }
}

# The conditions on a row whose lists have recovered, and whose estimates have too.
mixed='islands == 1 && least > 0 && dead == "0%" && cut_off == "0%" && miss < 15'
settled="$mixed"' && have == "100%"'
