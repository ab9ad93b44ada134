#!/bin/sh
# Runs the built program, $PROGRAM, on a county-sized index and on the largest possible deed.
set -eu

row=$(cat "$(dirname "$0")/row.awk")

# A million lines. Each of 100 parcels is sold 3,334 times, and only its last mortgage stays open.
awk "$row"'BEGIN {
  for (n = 0; n < 333400; n++) {
    row("D" n, 1, "DEED", "P" n % 100, "", "OWNER " n, "OWNER " n + 100)
    row("M" n, 1, "MTG", "P" n % 100, "", "OWNER " n + 100, "BANK")
    if (n >= 100) row("R" n, 1, "REL", "", "M" n - 100, "BANK", "OWNER " n)
  }
}' | "$PROGRAM" - P7 > out
grep -qx '  1  OWNER 333407' out
[ "$(grep -B1 'apparently open mortgage' out | tr -d '\n')" = '  M333307    apparently open mortgage' ]

# 999 heirs convey to 999 buyers.
awk "$row"'BEGIN {
  for (n = 1; n <= 999; n++) {
    row("D1", n, (n == 1 ? "DEED" : ""), "P1", "", "FOUNDER", "HEIR " n)
    row("D2", n, (n == 1 ? "DEED" : ""), "P1", "", "HEIR " n, "BUYER " n)
  }
}' | "$PROGRAM" - P1 > out
[ "$(grep -c '^  1/999  BUYER ' out)" = 999 ]

# One parcel has 200,000 mortgages, and all but the last are released. This takes a few seconds.
# It has no deed, so its owner is unknown.
code=0
awk "$row"'BEGIN {
  for (n = 0; n < 200000; n++) {
    row("M" n, 1, "MTG", "P1", "", "OWNER " n, "BANK")
    if (n > 0) row("R" n, 1, "REL", "", "M" n - 1, "BANK", "")
  }
}' | tee mortgages | timeout 90 "$PROGRAM" - P1 > out || code=$?
[ "$code" = 1 ]
[ "$(grep -B1 'apparently open mortgage' out | tr -d '\n')" = '  M199999    apparently open mortgage' ]

# The same parcel, with a reading of every document. Each release is of its own mortgage this time,
# and 100,000 deeds that aren't in the index hand the parcel on.
awk 'BEGIN {
  print "parcel | P1"
  for (n = 0; n < 200000; n++) {
    print "M" n " | mortgage | | | TRUST"
    if (n > 0) print "R" n " | release | | M" n
    if (n < 100000) print "D" n " | deed | 20000101 | OWNER " n " | OWNER " n + 1
  }
}' > readings
timeout 90 "$PROGRAM" mortgages P1 --readings readings > out
grep -qx '  1  OWNER 100000' out
[ "$(grep -B1 'apparently open mortgage' out | tr -d '\n')" = '  M0    apparently open mortgage' ]
[ "$(sed '1,/^DOCUMENTS ALREADY READ$/d' out | wc -l)" -eq 499999 ]
