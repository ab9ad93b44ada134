# Reviews

## 2027-01-08, at 60388ca

One bug was found, and it isn't in `--since`.

### Bug: an invisible character in a name hides a judgment, with no warning

With this index.txt:

    D1             1 20000101 WD   P1                              OLD                                      ANN
    J1             1 20100101 JUDG                                 ANNIE                                    CREDITOR

join two alias files that each start with a byte order mark, as some Windows programs save them:

    printf '\357\273\277BOBBY = BOB\r\n' > first.txt
    printf '\357\273\277ANNIE = ANN\r\n' > second.txt
    cat first.txt second.txt > aliases.txt
    tmp/main index.txt P1 --owner OLD --aliases aliases.txt

- **The right answer** is to pull J1 with `lists no parcel, but names ANN`, as it does with second.txt alone, or else to refuse the line. The examiner approved that alias, and rule 9 in NOTES.md puts a judgment against the present owner on the list.
- **The program** accepts the file, says `none` under DOCUMENTS TO PULL AND READ, and exits 0.

It happens without aliases too. Have J1 name ANN, and put a zero-width space (U+200B) or a soft hyphen (U+00AD) in the column after ANN, on either line. The two names look the same, but there's no break, nothing to pull, and the exit code is 0.

### For the owner to decide

Each of these was seen, follows a rule in README.md or NOTES.md, and could hurt a user.

With `--since 19970101`:
1. **An old release that may be of the wrong mortgage goes unread.** ANN and BOB borrow from BANK in 1990. A 1992 release from OTHER BANK to ZED references that mortgage, perhaps by a typing slip. The mortgage is shown as released, and nothing is left to pull. Should a release stay if it closes a mortgage and matches none of its parties?
2. **So may an old release of one borrower.** A release of that mortgage from BANK to ANN stays on the list. It's left off if her name is misspelled as ANNE, or if the sides are swapped, from ANN to BANK. The swapped one "names some of its borrowers but not all", in rule 8's words, but NOTES.md counts only grantees.
3. **An old, unreleased mortgage with a blank parcel vanishes.** A 1996 mortgage by the present owner references her deed and lists no parcel. The list to pull was the only place that showed it, so now it's nowhere in the report. The same goes for such a deed.
4. **A mistyped date makes a new document old.** A lien that's numbered 2015-7, references a mortgage from 2000 and is dated 19000101 is left off.
5. **A share with an unknown owner can leave nothing to pull.** If a 1970 first deed conveys only 1/2, the exit code is 1 and the list says `none`.

With or without it:

6. **A reading that's commented out with no space still applies.** In sample/readings.txt, put `#` directly before `2015-01100`. The mortgage is still released, by a new document `#2015-01100`, and nothing is left to pull. Should a number that starts with `#` be refused unless the index has it?
7. **A judgment against the owner is missed if it cites another parcel's document,** as one for the balance after a foreclosure might. It lists no parcel and names ANN, but references her mortgage on P2, so it isn't in P1's report.
8. **A deed that's recorded again moves its share again.** ANN owns the whole and conveys 1/2 to BOB. A second deed says the same and references the first. BOB then owns the whole, and neither deed is pulled.
9. **A damaged alias is accepted.** `ANNIE = ANN # maiden`, or a file that's cut to `ANNIE = AN`, approves a name that nobody has. The judgment against ANNIE is then missed.
10. **The limits that you've already accepted still hold.** A deed that lost its last line gives one of two buyers the whole parcel. A mortgage that follows `# `, or is joined onto a comment, vanishes. A release dated 99991231 closes its mortgage and isn't pulled.

### What was tried, and was right

- The 23 given cases, through the built program.
- 8,000 random indexes with shuffled lines, an alias and tied dates, half of them with readings, and each with and without `--since`. A separate model agreed on the owners, open mortgages, exit code, refused releases, exactly which documents are pulled, what's left off and its count. The rest of the report never changed.
- About 30 ways to write `--since`, including leap days, signs, wide digits, no value and giving it twice.
- Names that differ in accents, punctuation, case or kind of space.
- An index that's doubled, cut inside a line, reversed, in CR LF or reached through a link, the report piped back in, and a full disk.
- A million documents, judgments or malformed lines, 500,000 references in a chain, a timeshare with 100,000 owners, 3,000 divisions among heirs, and a deed with 999 people on each side. Each took about 4 seconds or less.

## 2027-01-08, a second review, at 2d2c1d5

No new bug was found. The one above is still open. This review looked mostly at the printed chain, slips in the readings, `--owner` and encodings.

### For the owner to decide

Each of these was seen, with exit code 0 and no warning. Each can be squared with README.md and NOTES.md, and could hurt a user.

1. **A reading with no `=` gives the wrong shares.** `X | deed | 20050101 | ANN | BOB 3/4; CY 1/4` gives 1/2 each to people named `BOB 3/4` and `CY 1/4`. Since it's a reading, it isn't pulled for its assumed portions. Should a name that ends in a fraction be refused?
2. **An index that's padded by bytes can put a portion into a name.** C's `%-30s` pads that way. A grantee NGUYỄN THỊ LINH with the portion 1/4 is then read as `NGUYỄN THỊ LINH 1/4`. The line isn't refused as misaligned, and a judgment against her is missed.
3. **A `release` reading under the wrong number erases a debt.** M1 and M2 are open mortgages. With `M2 | release | | M1`, neither is open or pulled. Likewise, a foreclosure that's indexed as a DEED and given only its `release` reading leaves the chain, so the borrower is shown as the owner. Should the report say when a reading takes away an indexed deed or mortgage?
4. **A name that's read in full doesn't match the index's 30 columns.** A `deed` reading makes MARGARET ELIZABETH MONTGOMERY-SMITH the owner. A judgment that's indexed against `MARGARET ELIZABETH MONTGOMERY-` isn't pulled.
5. **A release closes a mortgage that was recorded after it on the same day.** BANK's release 2005-10 references its mortgage 2005-11, as a slip on the day of a refinancing might. The new mortgage is shown as released, and neither is pulled. Deeds go by number within a day, but releases go by date alone.
6. **A second release of a mortgage is nowhere in the report.** BANK holds M1 and M2, and its releases R1 and R2 both reference M1. M2 is shown as open, and R2, which may well be its release, is neither shown nor pulled.
7. **A missing mortgage's later papers aren't found.** The first deed references M0, which isn't in the index, so M0 is pulled. A 2010 notice of foreclosure that references M0, lists no parcel and names only the lender and an earlier owner isn't.
8. **Marks that look alike don't match.** A mortgage on `P‑1`, with a non-breaking hyphen (U+2011), is nowhere in the report for `P-1`. A judgment against `O’NEIL` is missed if the owner is `O'NEIL`. So is one against `ALİ ÇELİK` if the owner is `Ali Çelik`, though in Turkish those differ only in case.

### What was tried, and was right

- 4,000 random chains with defective deeds, aliases, given owners and tied dates, some with deeds replaced by readings. A separate model agreed with every line of the chain and the owners, including balances, which defect is named and the order within a day.
- 3,600 random indexes, each with and without two readings. No document that was pulled for naming someone, or for being referenced, left the list without a reading of its own. Reversing the lines of both files changed nothing.
- About 78,000 characters, each in a name in the index and in a reading: as they are, decomposed, and in small and capital letters by Unicode's default rules. All matched.
- 10,000 damaged copies of the sample's three files. Each gave a report or a refusal, and none a crash.
- Odd fractions, dates and values of `--owner`. An index in UTF-16, or with a second byte order mark, a form feed, a Ctrl-Z or NULs. Pipes and folders as files, and closed input or output.
- A million accented lines, a million aliases, 1,000 mortgages of 999 parcels each, and 5,000 halvings of a share each took under 8 seconds. Ten million lines took 20. The slowest was far-fetched: 10,000 sales with random six-digit denominators took 41 seconds, and made a report of 660 MB.
