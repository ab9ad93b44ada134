#!/bin/sh
# Runs the built program, $PROGRAM, on the largest possible deed and 200,000 that may repeat it,
# each with a judgment against its buyer. It takes seconds, unless each one rereads the large deed.
set -eu

row=$(cat "$(dirname "$0")/row.awk")

# A judgment's line ends with its debtor, so the bytes of the zero-width space shift no column.
awk "$row"'BEGIN {
  row("M", 1, "MTG", "P2", "", "STRANGER", "BANK")
  for (n = 1; n <= 999; n++) row("A", n, (n == 1 ? "DEED" : ""), "P1", "", "HEIR " n, "BUYER " n)
  for (n = 0; n < 200000; n++) {
    row("D" n, 1, "DEED", "P1", "A", "HEIR 999", "BUYER 999")
    row("J" n, 1, "JUDG", "", "M", "BUY\342\200\213ER 999", "")
  }
}' > index

# The heir has nothing left to sell, so the repeats are breaks.
code=0
timeout 90 "$PROGRAM" index P1 --since 20000102 > out || code=$?
[ "$code" = 1 ]
[ "$(grep -c '^    may be A recorded again$' out)" = 200000 ]
sed -n 3p out | grep -q 'left off the list to pull: 200001\.$'
