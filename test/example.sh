#!/bin/sh
# Runs the built program on the example in README.md, and compares all of its sheets.
set -eu

example=$(dirname "$0")/../example
"$PROGRAM" "$example/hotel.json" "$example/orders.json" > sheets.txt
diff "$example/sheets.txt" sheets.txt

"$PROGRAM" "$example/hotel.json" "$example/orders.json" --sheet bar --sheet linen > two.txt
[ "$(grep SHEET two.txt | cut -d ' ' -f 1 | tr '\n' ' ')" = 'BAR LINEN ' ]

# Sheets that couldn't be written are an error.
if [ -c /dev/full ]; then
  code=0
  "$PROGRAM" "$example/hotel.json" "$example/orders.json" > /dev/full 2> error.txt || code=$?
  [ "$code" = 3 ]
fi
