# Notes

## Open questions
- Should an old document with an unknown code, such as SWD, stay under `--since` if it lists no parcel and is only found by name? It may be the owner's sale, but it looks just like a judgment, so it's left off. So is an old deed or mortgage that references this parcel's documents and lists only another parcel.
- Should a mark that sets the direction of text, such as U+200E, be ignored in a name in a file? It's invisible, but it has always been refused as a control character, so it still is. In `--owner` it's ignored.

## Rules that must always hold
1. The owners' shares are exact fractions, and always total one, whatever I record.
2. A transfer from someone who doesn't hold that share is reported as a break, and costs no owner anything.
3. A mortgage is closed only by a release that isn't void and references it, however similar the names on another. If the release has a `release` reading, only that reading's references count. Every other mortgage is shown as open.
4. Two different names are one person only if I approved the alias.
5. No line of the index is silently dropped, or attached to the wrong document.
6. Every break and every open mortgage is on my list of documents to pull, whatever I record and however old it is.
7. A mortgage is never shown as released by a release that states less than the whole, unless I've recorded a `release` reading of it.
8. Every release that references one of the parcel's mortgages, and states less than the whole or names some of its borrowers but not all, is on my list to pull, however old it is, unless I've recorded a reading of it.
9. A document that's tied to no parcel, or a JUDG or LIEN that lists none, and that names anyone who sold, bought or mortgaged this one, as indexed or as read, is on my list to pull, unless I've recorded a reading of it or it was recorded before `--since`.
10. Every reading is applied and shown, or the run is refused.
11. Any other document that the rules would pull is on my list to pull, unless I've recorded a reading of it or it was recorded before `--since`.
12. `--since` changes only the report's third line and the list to pull.
13. `--since` never takes a document off the list, or changes its reasons, unless it was recorded before that day. One that's missing from the index has no date, and stays.
14. `--since` never leaves off a deed or a mortgage that lists no parcel, or a deed that may be recorded again.
15. Names that differ only in invisible characters are one person.

## Other rules
- The layout and the type codes are the program's own (README.md), and no county's.
- Names, parcels and document numbers are compared without regard to case, repeated spaces or how an accent is encoded. Punctuation and leading zeros count. Weiß and Weiss are one name, as are Kıran and Kiran, since they're the same in capitals.
- An invisible character is one that Unicode calls default-ignorable. In a document number, parcel, reference, date or fraction, it refuses the index or the readings.
- A control character is refused in any line of a file. In `--owner` it's spacing, as a tab is, or else a part of the name that's printed as �.
- An alias has one approved name, and can't itself be an approved name.
- A malformed, repeated or orphaned line, or a gap in a document's sequence, refuses the whole index. All malformed lines are reported together, and faults among continuation lines once those are mended.
- Lines end in LF or CR LF. An index that isn't empty and doesn't end in LF is refused, with its last line's number, even if that line is blank or a comment. The alias file needs no final newline.
- A comment that isn't UTF-8, or has a control character other than a tab, refuses its file, since it could hide a line.
- A document can't be numbered `#` or `# 12`: a comment that's also a valid first line refuses the index. `#12` is read.
- Lines may come in any order. Documents take effect by date, and within a day by number, with 999 before 1000.
- Any real date is taken as written, so a release dated 99991231 closes its mortgage, and isn't listed to be pulled for that.
- Only a deed moves a share. Inheritance, survivorship and title that's acquired after it was conveyed all show up as breaks, until a `deed` reading accounts for them.
- A deed's grantors are all judged by what they held before it. At a break nothing moves from that grantor, even if they hold a smaller share. The deed's other grantors still convey theirs.
- Someone who is listed twice on one side of a deed counts once, unless a fraction is stated for them. Then the deed is a break and moves nothing, as it is with no grantor, no grantee, or portions that don't total one.
- For a deed that may be recorded again, "earlier" is the chain's order, and the parties are as read. Either deed may be a break. A reading of the earlier one, short of taking it out of the chain or changing its parties or date, leaves the later one on the list.
- Unless `--owner` is given, the first deed's grantors are presumed to hold what they convey, and that deed is listed to be pulled.
- If the first deed has no grantor, or their shares are impossible or ambiguous, it's a break, and the first owners are presumed from the next.
- First owners with no stated share divide the rest equally.
- A release that lists parcels frees only those. One that's dated before its mortgage closes nothing.
- A release that states any share or portion below one closes nothing, and such releases never add up. It's listed to be pulled for each of the parcel's mortgages that it references. The reasons "recorded before it" and "only for other parcels" take precedence.
- A release by someone other than the lender closes the mortgage that it references, since the loan may have been assigned, and it's listed to be pulled.
- A release that leaves out a borrower still closes the mortgage. If it could close that mortgage and names any grantee, and some borrower isn't among its grantees under the approved aliases, it's listed to be pulled. That reason follows the same mortgage's reason about lenders.
- Also listed to be pulled are: a deed whose equal portions were assumed; a release with a reference that closes nothing here, or with none; a deed or mortgage that references this parcel's documents without listing the parcel; and a referenced document that's missing or not indexed to the parcel.
- A document is tied to no parcel if neither it nor any that it references lists one. It's listed to be pulled if it names a past or present owner, a grantor or grantee of a deed that lists the parcel, or a borrower on a mortgage that lists it. Being a lender isn't enough.
- A JUDG or LIEN that lists no parcel and references this parcel's documents is searched by name too, so it can have both reasons, with the name last.
- A document that's read as a deed, a mortgage or a release is only that, whatever its code. The rules above apply to it with its date and parties as read, and it counts as listing the parcel. A `release` reading is whole, whatever was indexed.
- Readings never narrow the search. A void or reread document's indexed references are still followed, and its indexed parties are still searched for.
- A document with a reading is listed to be pulled only as a break or an open mortgage.
- A blank date in one of a foreclosure's two readings is the indexed date, so the other can't give a different one. Of two readings that clash, the later line is refused.
- Faults in the readings are reported in three rounds, each once the last is mended: malformed lines, then readings that don't fit the index or each other, and then what the releases list. A file with no entry is refused at line 1.
- A reading that's commented out, by `#` and a space at the very start of its line, is a comment. If it's indented, or the space is missing, it's taken for a number that starts with `#`.
- `ok` and `void` may be for any number that the index has or references, even another parcel's.
- A reading's names and numbers may be longer than the index's columns. There's no way to write `|` in them, `;` in a list's item, or `=` in a name. A mortgage that a release lists twice counts once.
- An old document that stays on the list isn't counted as left off. An old lien or judgment stays if it's pulled as `not a deed, mortgage or release`, names a creditor and is against an apparent owner.
- Rule 8 goes by a release's grantees, under the approved aliases, and holds even if the release is dated before its mortgage or is for other parcels. `--since` leaves off any other old release, such as one that isn't by the lender, or whose grantees include none of the borrowers.
- `--since` takes any date that the index could have, even a future one. The number of documents left off is printed without commas.
