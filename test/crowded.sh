#!/bin/sh
# Runs the built program, $PROGRAM, on one parcel with 640,000 documents, where every kind refers to
# every kind. It takes seconds, unless some step compares each document with each of the others.
set -eu

row=$(cat "$(dirname "$0")/row.awk")

awk "$row"'BEGIN {
  split("DEED MTG REL LIEN", codes)
  shares["DEED"] = "1/120000"
  for (n = 0; n < 320000; n++) {
    a = codes[n % 4 + 1]
    b = codes[int(n / 4) % 4 + 1]
    row("A" n, 1, a, "P1", "", "FOUNDER", "FIRST " n, shares[a])
    row("B" n, 1, b, (n % 32 < 16 ? "P1" : ""), "A" n, "FOUNDER", "SECOND " n, shares[b])
  }
}' | tee index | timeout 120 "$PROGRAM" - P1 --owner FOUNDER > out
[ "$(grep -c '^  1/120000  ' out)" = 120000 ]
[ "$(grep -c 'apparently open mortgage' out)" = 100000 ]

# They're all old, so a search period leaves off everything but the open mortgages, and the 40,000
# deeds and 40,000 mortgages that list no parcel. The founder has sold out, so no lien stays.
count_pulls() { sed '1,/^DOCUMENTS TO PULL AND READ$/d' "$1" | grep -c '^  [^ ]'; }
timeout 120 "$PROGRAM" index P1 --owner FOUNDER --since 20000102 > trimmed
[ "$(count_pulls trimmed)" = 180000 ]
[ "$(grep -c 'apparently open mortgage' trimmed)" = 100000 ]
[ "$(grep -c "but doesn't list the parcel" trimmed)" = 80000 ]
sed -n 3p trimmed | grep -q "left off the list to pull: $(($(count_pulls out) - 180000))\.$"
