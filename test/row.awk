# Prints one line of an index. Every document has the same date, and `share` may be left off.
function row(document, sequence, code, parcel, reference, grantor, grantee, share) {
  printf "%-12s %3d %-8s %-4s %-18s %-12s %-30s %-9s %s\n",
    document, sequence, (sequence == 1 ? "20000101" : ""), code, parcel, reference, grantor, share,
    grantee
}
