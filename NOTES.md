# Notes

## Rules that must always hold
1. The owners' shares are exact fractions, and always total one, whatever I record.
2. A transfer from someone who doesn't hold that share is reported as a break, and costs no owner anything.
3. A mortgage is closed only by a release that references it, isn't void and doesn't state less than the whole, however similar the names on another. If I've recorded a `release` reading, that release is whole, and only the reading's references count. Every other mortgage is shown as open.
4. Two different names are one person only if I approved the alias. Names that differ only in invisible characters are one person.
5. No line of the index is silently dropped, or attached to the wrong document.
6. Every reading is applied and shown, or the run is refused.
7. A document that the rules would pull is on my list to pull, unless I've recorded a reading of it or it's old. It's old only if it was recorded before `--since`, so one that's missing from the index never is. In particular:
   - Every break and every open mortgage is on the list, whatever I record and however old it is.
   - Every release that references one of the parcel's mortgages, and states less than the whole or names some of its borrowers but not all, is on the list however old it is, unless I've recorded a reading of it.
   - Age never takes off a deed or a mortgage that lists no parcel, or a deed that may be recorded again.
   - The rules pull a document that's tied to no parcel, or a JUDG or LIEN that lists none, if it names anyone who sold, bought or mortgaged this one, as indexed or as read.
8. `--since` changes only the report's third line and the list to pull, and never the reasons of a document that stays.

## Other rules

### The files
- Names, parcels and document numbers are compared without regard to case, repeated spaces or how an accent is encoded. Punctuation and leading zeros count. Weiß and Weiss are one name, as are Kıran and Kiran, since they're the same in capitals.
- An invisible character is one that Unicode calls default-ignorable. In a date or a fraction, it refuses the index or the readings.
- In `--owner`, a control character is spacing, as a tab is, or else a part of the name that's printed as �.
- An alias has one approved name, and can't itself be an approved name.
- A malformed, repeated or orphaned line, or a gap in a document's sequence, refuses the whole index. All malformed lines are reported together, and faults among continuation lines once those are mended.
- Lines end in LF or CR LF. An index with no final newline is refused with its last line's number, even if that line is blank or a comment, but not if the index is empty. The alias file needs no final newline.
- A comment may have a tab. One that isn't UTF-8, or has any other control character, refuses its file, since it could hide a line.
- A document can't be numbered `#` or `# 12`: a comment that's also a valid first line refuses the index. `#12` is read.
- Lines may come in any order. Documents take effect by date, and within a day by number, with 999 before 1000.
- Any real date is taken as written, even a future one, in the files and in `--since`. So a release dated 99991231 closes its mortgage, and isn't listed to be pulled for that.

### The chain
- Only a deed moves a share. Inheritance, survivorship and title that's acquired after it was conveyed all show up as breaks, until a `deed` reading accounts for them.
- A deed's grantors are all judged by what they held before it. At a break nothing moves from that grantor, even if they hold a smaller share. The deed's other grantors still convey theirs.
- Someone who is listed twice on one side of a deed, with no fraction, counts once. A deed that can't be followed moves nothing.
- First owners with no stated share divide the rest equally.

### The list to pull
- For a deed that may be recorded again, "earlier" is the chain's order, and the parties are as read. Either deed may be a break. A reading of the earlier one, short of taking it out of the chain or changing its parties or date, leaves the later one on the list.
- Releases of a share never add up. Each is listed for each of the parcel's mortgages that it references. The reasons "recorded before it" and "only for other parcels" take precedence.
- A release that isn't by every lender closes its mortgage, since the loan may have been assigned, and so does one that leaves out a borrower. Those two reasons are only given for a mortgage that it could close, with the one about lenders first.
- Also listed are: the deed whose grantors are presumed to be the first owners; a deed whose equal portions were assumed; a release with a reference that closes nothing here, or with none; and a referenced document that's missing or not indexed to the parcel.
- A document is tied to no parcel if neither it nor any that it references lists one. Being a lender isn't enough to be searched for by name.
- A JUDG or LIEN that lists no parcel and references this parcel's documents can have both reasons, with the name last.

### Readings
- The other rules apply to a document that's read as a deed, a mortgage or a release with its date and parties as read, and it counts as listing the parcel.
- A break or an open mortgage that has a reading is listed to be pulled for that reason alone.
- A blank date in one of a foreclosure's two readings is the indexed date, so the other can't give a different one. Of two readings that clash, the later line is refused.
- Faults in the readings are reported in three rounds, each once the last is mended: malformed lines, then readings that don't fit the index or each other, and then what the releases list. A file with no entry is refused at line 1.
- A reading is only commented out by `#` and a space at the very start of its line. If it's indented, it's taken for a number that starts with `#`.
- `ok` and `void` may be for another parcel's document.
- A reading's names and numbers may be longer than the index's columns. There's no way to write `|` in them, `;` in a list's item, or `=` in a name. A mortgage that a release lists twice counts once.

### The search period
- Whether a release names some of the borrowers goes by its grantees, under the approved aliases. An old release of a share or of some borrowers stays even if it's dated before its mortgage or is for other parcels.
- The number of documents left off is printed without commas.
