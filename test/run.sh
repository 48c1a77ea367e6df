#!/bin/sh
# Runs the built program, $PROGRAM, on the example.
set -eu
example=$(dirname "$0")/../example

code=0
"$PROGRAM" "$example/list.csv" "$example/catalog.csv" "$example/suppliers.csv" --date 2027-01-07 \
  > out || code=$?
[ "$code" = 1 ]  # One item is unavailable.
diff "$example/order.txt" out

# README.md shows the same orders.
sed -n '/^    Order from/,/Saving:/p' "$example/../README.md" | sed 's/^    //' | diff - out

"$PROGRAM" --help | grep -q usage
