# Reviews

## 2027-01-08, at 60388ca

One bug was found, and it isn't in `--since`.

### Bug: an invisible character in a name hides a judgment, with no warning

With this index.txt:

    D1             1 20000101 WD   P1                              OLD                                      ANN
    J1             1 20100101 JUDG                                 ANNIE                                    CREDITOR

join two alias files that each start with a byte order mark, as some Windows programs save them:

    printf '\357\273\277BOBBY = BOB\r\n' > first.txt
    printf '\357\273\277ANNIE = ANN\r\n' > second.txt
    cat first.txt second.txt > aliases.txt
    tmp/main index.txt P1 --owner OLD --aliases aliases.txt

- **The right answer** is to pull J1 with `lists no parcel, but names ANN`, as it does with second.txt alone, or else to refuse the line. The examiner approved that alias, and rule 9 in NOTES.md puts a judgment against the present owner on the list.
- **The program** accepts the file, says `none` under DOCUMENTS TO PULL AND READ, and exits 0.

It happens without aliases too. Have J1 name ANN, and put a zero-width space (U+200B) or a soft hyphen (U+00AD) in the column after ANN, on either line. The two names look the same, but there's no break, nothing to pull, and the exit code is 0.

### For the owner to decide

Each of these was seen, follows a rule in README.md or NOTES.md, and could hurt a user.

With `--since 19970101`:
1. **An old release that may be of the wrong mortgage goes unread.** ANN and BOB borrow from BANK in 1990. A 1992 release from OTHER BANK to ZED references that mortgage, perhaps by a typing slip. The mortgage is shown as released, and nothing is left to pull. Should a release stay if it closes a mortgage and matches none of its parties?
2. **So may an old release of one borrower.** A release of that mortgage from BANK to ANN stays on the list. It's left off if her name is misspelled as ANNE, or if the sides are swapped, from ANN to BANK. The swapped one "names some of its borrowers but not all", in rule 8's words, but NOTES.md counts only grantees.
3. **An old, unreleased mortgage with a blank parcel vanishes.** A 1996 mortgage by the present owner references her deed and lists no parcel. The list to pull was the only place that showed it, so now it's nowhere in the report. The same goes for such a deed.
4. **A mistyped date makes a new document old.** A lien that's numbered 2015-7, references a mortgage from 2000 and is dated 19000101 is left off.
5. **A share with an unknown owner can leave nothing to pull.** If a 1970 first deed conveys only 1/2, the exit code is 1 and the list says `none`.

With or without it:

6. **A reading that's commented out with no space still applies.** In sample/readings.txt, put `#` directly before `2015-01100`. The mortgage is still released, by a new document `#2015-01100`, and nothing is left to pull. Should a number that starts with `#` be refused unless the index has it?
7. **A judgment against the owner is missed if it cites another parcel's document,** as one for the balance after a foreclosure might. It lists no parcel and names ANN, but references her mortgage on P2, so it isn't in P1's report.
8. **A deed that's recorded again moves its share again.** ANN owns the whole and conveys 1/2 to BOB. A second deed says the same and references the first. BOB then owns the whole, and neither deed is pulled.
9. **A damaged alias is accepted.** `ANNIE = ANN # maiden`, or a file that's cut to `ANNIE = AN`, approves a name that nobody has. The judgment against ANNIE is then missed.
10. **The limits that you've already accepted still hold.** A deed that lost its last line gives one of two buyers the whole parcel. A mortgage that follows `# `, or is joined onto a comment, vanishes. A release dated 99991231 closes its mortgage and isn't pulled.

### What was tried, and was right

- The 23 given cases, through the built program.
- 8,000 random indexes with shuffled lines, an alias and tied dates, half of them with readings, and each with and without `--since`. A separate model agreed on the owners, open mortgages, exit code, refused releases, exactly which documents are pulled, what's left off and its count. The rest of the report never changed.
- About 30 ways to write `--since`, including leap days, signs, wide digits, no value and giving it twice.
- Names that differ in accents, punctuation, case or kind of space.
- An index that's doubled, cut inside a line, reversed, in CR LF or reached through a link, the report piped back in, and a full disk.
- A million documents, judgments or malformed lines, 500,000 references in a chain, a timeshare with 100,000 owners, 3,000 divisions among heirs, and a deed with 999 people on each side. Each took about 4 seconds or less.
