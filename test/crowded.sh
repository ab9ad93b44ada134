#!/bin/sh
# Runs the built program, $PROGRAM, on one parcel with 640,000 documents, where every kind refers to
# every kind. It takes seconds, unless some step compares each document with each of the others.
set -eu

awk 'function row(document, code, parcel, reference, grantee) {
  printf "%-12s   1 20000101 %-4s %-18s %-12s %-30s %-9s %s\n",
    document, code, parcel, reference, "FOUNDER", (code == "DEED" ? "1/120000" : ""), grantee
}
BEGIN {
  split("DEED MTG REL LIEN", codes)
  for (n = 0; n < 320000; n++) {
    row("A" n, codes[n % 4 + 1], "P1", "", "FIRST " n)
    row("B" n, codes[int(n / 4) % 4 + 1], (n % 32 < 16 ? "P1" : ""), "A" n, "SECOND " n)
  }
}' | tee index | timeout 120 "$PROGRAM" - P1 --owner FOUNDER > out
[ "$(grep -c '^  1/120000  ' out)" = 120000 ]
[ "$(grep -c 'apparently open mortgage' out)" = 100000 ]

# They're all old, so a search period leaves off everything but the open mortgages, and the 40,000
# deeds and 40,000 mortgages that list no parcel. The founder has sold out, so no lien stays.
count_pulls() { sed '1,/^DOCUMENTS TO PULL AND READ$/d' "$1" | grep -c '^  [^ ]'; }
timeout 120 "$PROGRAM" index P1 --owner FOUNDER --since 20000102 > trimmed
[ "$(count_pulls trimmed)" = 180000 ]
[ "$(grep -c 'apparently open mortgage' trimmed)" = 100000 ]
[ "$(grep -c "but doesn't list the parcel" trimmed)" = 80000 ]
sed -n 3p trimmed | grep -q "left off the list to pull: $(($(count_pulls out) - 180000))\.$"
