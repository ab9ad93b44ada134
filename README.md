# Deed Index Chain Builder

`deedchain` reads a county's fixed-width deed index and traces the ownership of one parcel. It prints a draft chain of owners with its breaks, the mortgages that appear to be open, and the documents that an examiner needs to pull and read. It only reads the files that you name, and writes none.

Build it with `stet build`, which writes tmp/main, and try the sample:

    tmp/main sample/index.txt 14-220-031 --aliases sample/aliases.txt

A misspelled name breaks that chain. Part of the report:

      2019-04410  2019-09-30  WD
        from BRANDT CLARA: 2/3
        BREAK: BRANT FELIX holds no share
        to   NGUYEN LINH: 2/3

    APPARENT OWNERS
      2/3  NGUYEN LINH
      1/3  BRANDT FELIX

- The first argument is the index, or `-` for standard input. The second is the parcel.
- `--aliases FILE` has one approved alias on each line. Adding `BRANT FELIX = BRANDT FELIX` mends the break above.
- `--owner NAME` or `--owner NAME=1/2`, which can be repeated, says who owned the parcel before the index begins. Without it, the first deed's grantors are presumed to hold what they convey. Any rest belongs to an unknown owner.
- `--readings FILE` has what you found by reading the documents. See [Readings](#readings).
- `--since YYYYMMDD` is the first day of your search period, and trims older paperwork from the list to pull. See [Search period](#search-period).

The exit code is 1 if the chain has a break, or if the unknown owner is among the apparent owners, even for a share that `--owner` left. It's 0 for any other report, 2 for bad input or a parcel that isn't in the index, and 3 if the report couldn't be written. A closed pipe, as after `| head`, gives 141. Open mortgages don't affect the code.

## The index

It's UTF-8, and columns count characters. The column after each field is blank, and trailing blanks may be left off. In all the files, blank lines and comment lines (`#` and a space) are skipped. The index has to end in a newline, or it's refused as cut short.

| Columns | Field | |
|-|-|-|
| 1-12 | document | Its number, on every line |
| 14-16 | sequence | 1 on a document's first line, and 2, 3 and so on for its continuation lines |
| 18-25 | recorded | YYYYMMDD, on line 1 only |
| 27-30 | code | On line 1 only. DEED, WD or QCD is a deed, MTG or DOT a mortgage, and REL or SAT a release. Any other is listed to be pulled |
| 32-49 | parcel | A parcel that the document affects |
| 51-62 | reference | An earlier document's number |
| 64-93 | grantor | A seller, a borrower, or the lender who gives a release |
| 95-103 | share | How much **of the whole parcel** this grantor conveys, such as `1/4`. Blank is all that they hold |
| 105-134 | grantee | A buyer or a lender |
| 136-144 | portion | How much **of what's conveyed** this grantee gets. Blanks divide the rest equally |

Invisible characters, such as a zero-width space, a soft hyphen, a joiner or a byte order mark, are ignored in every name: in the index, the aliases, the readings and `--owner`. A name with nothing else is blank. Each still takes a column here. They're refused in a number, a parcel or a reference, and control characters are refused in any of the files.

Each line may add a parcel, a reference, a grantor and a grantee, and each of them applies to the whole document. A release that states any share or portion below one closes nothing.

**Some damage can't be seen,** and the report is then made without what was lost:
- whole lines that are lost from a document's end, or a whole document, since the index has no line counts
- a line that's joined onto a comment
- a malformed line that starts with `# `, which is taken for a comment

## What the index can't settle

**A deed that's recorded again moves its share again,** since the index can't tell a correction from a second sale. A deed in the chain is pulled, as `may be D2 recorded again`, if it references an earlier deed in the chain with which it shares both a grantor and a grantee, under your aliases. If it's a repeat, read one of the two as `void`. **A repeat without such a reference goes unnoticed.**

**A document that lists no parcel is searched by name,** for anyone who owned, sold, bought or mortgaged this one. With the code JUDG or LIEN, that's so whatever it references. **With any other code, it isn't searched by name if it references a document that lists a parcel,** or a bank's assignments would flood the list. So an owner's debt under another code is missed if it cites only another parcel's documents.

## Readings

The sample's list to pull has four documents: the first deed, an open mortgage, its assignment and the break. Once they've been read, sample/readings.txt records what they say:

    parcel | 14-220-031

    1978-00412 | ok
    2008-00950 | ok
    # The deed spells Felix's name correctly. Only the index doesn't.
    2019-04410 | deed | | BRANDT CLARA; BRANDT FELIX |
    # The seller has a recorded release that the index left out.
    2015-01100 | release | 20150601 | 2006-03341

Run it with that file:

    tmp/main sample/index.txt 14-220-031 --aliases sample/aliases.txt --readings sample/readings.txt

The break is mended, the mortgage is closed, and nothing is left to pull. The report ends:

      2019-04410  2019-09-30  WD (as read)
        from BRANDT CLARA: 2/3
        from BRANDT FELIX: 1/3
        to   NGUYEN LINH: 1

    APPARENT OWNERS
      1  NGUYEN LINH

    APPARENTLY OPEN MORTGAGES
      none

    RELEASED MORTGAGES
      2003-01877  2003-04-09  MTG
        borrower: BRANDT CLARA
        lender:   PRAIRIE SAVINGS BANK
        release:  2012-00066  2012-01-09  REL
      2006-03341  2006-07-17  MTG
        borrower: BRANDT CLARA
        lender:   PRAIRIE SAVINGS BANK
        release:  2015-01100  2015-06-01  NONE (as read)

    DOCUMENTS TO PULL AND READ
      none

    DOCUMENTS ALREADY READ
      1978-00412  ok
      2008-00950  ok
      2015-01100  release
      2019-04410  deed

The file follows the index's rules for encoding, blank lines, comments, the final newline, case and spacing. Its first entry is `parcel | PARCEL`, and the readings follow in any order.

| Reading | The document |
|-|-|
| `NUMBER \| ok` | stands as indexed |
| `NUMBER \| void` | makes no link, is no mortgage and closes nothing |
| `NUMBER \| deed \| DATE \| GRANTORS \| GRANTEES` | is a deed of this parcel. Enter a death this way |
| `NUMBER \| mortgage \| DATE \| BORROWERS \| LENDERS` | is a mortgage of this parcel. Enter a judgment this way |
| `NUMBER \| release \| DATE \| MORTGAGES` | is a whole release, for this parcel, of exactly these mortgages |

- DATE is YYYYMMDD, and lists are divided by `;`. A party is `NAME` or `NAME=1/2`, where the fraction is a share or a portion, as in the index. A blank date or list of parties means as indexed.
- With the last three, the document is only what its readings say, whatever its code. It may be missing from the index, if no field is blank.
- A reading's own number can start with `#` only if the index has or references it. To comment a reading out, put a space after the `#`.
- A document has one reading, except that a foreclosure may have a `deed` and a `release` whose dates agree.
- Any reading takes a document off the list to pull, unless it's a break or an open mortgage. So `ok` on a judgment drops it from the list, and only `mortgage` shows it as a debt.
- Readings never narrow the search. Indexed references are still followed, and indexed names are still searched for.

A file that breaks these rules is refused, with exit code 2 and the line's number. So is one for another parcel, an `ok` or a `void` for a number that the index neither has nor references, and a release of anything that, with all the readings applied, isn't this parcel's mortgage or is dated after the release.

## Search period

    tmp/main sample/index.txt 14-220-031 --aliases sample/aliases.txt --since 20100101

That leaves the first deed, from 1978, and the assignment, from 2008, off the list to pull. The report gains a third line:

    Search period from 2010-01-01. Older documents left off the list to pull: 2.

- A document is old if it was recorded before that day. It goes by its own date, so one that's referenced but missing from the index isn't old. What the search by name finds is trimmed too.
- **Some documents stay, however old they are,** with all of their reasons. A reading still takes off any but the first kind:
  - a break, or an open mortgage such as the sample's from 2006
  - a release of one of the parcel's mortgages that states less than the whole, or names some of its borrowers but not all
  - a deed or a mortgage that lists no parcel
  - a deed that may be recorded again
  - a document that's pulled as `not a deed, mortgage or release`, if it names a grantee and one of its grantors is an apparent owner
- The number is how many fewer documents the list has than it would without `--since`. One that a reading already took off doesn't count.
- The rest of the report, and the exit code, still come from the whole index.

Anything but a real date as YYYYMMDD is refused with exit code 2, and so is giving the option twice.

## What's proved, and what's tested

The proofs hold for every input, on runs that finish. **Every rule below also relies on these jobs, which are only tested:**
- reading the fields of a line in any of the files, and telling a deed, a mortgage or a release by its type code
- matching names that aren't ASCII, and putting every alias that you approved into effect
- reading the command line, and handing the right parcel, files and date to the search and to `--since`
- printing the report, and the exit code

The numbers are those of the rules in NOTES.md. With readings, rows 1 to 3 and 6 to 9 are about the index as your readings amend it. A document that row 6, 8 or 9 puts on the list to pull can still be taken off by a reading or by `--since`, as the last two rows say.

| Rule | Proved | Only tested |
|-|-|-|
| 1. Shares | The first owners are those given, or else the grantors of the first deed whose grantors are clear and whose shares fit in the parcel. Their shares, with any unknown owner's, total exactly one, and so do the present owners'. A grantor who holds what they convey loses exactly that. Each grantee gains exactly their portion of it, which is the share given beside them. Those losses and gains lead from the first owners to the present ones. | That fractions are in lowest terms |
| 2. Breaks | Every deed that the index lists for the parcel has one link, in order of date. A deed that comes before the first owners, or can't be followed, is a break. It can't be followed exactly when it has no grantor, no grantee, someone twice on a side with a fraction, or portions that don't total one. Any other has the deed's own parties, and is a break exactly when the earlier links left one of its grantors with nothing, or less than they convey. That grantor loses nothing. | Which of those defects is named, and the order within a day |
| 3. Releases | Every mortgage that the index lists for the parcel is found. It's closed exactly when a release, anywhere in the index, references it, isn't dated before it, lists this parcel or none, and states no share or portion below one. If that document is read as a deed, a mortgage or a release, it closes just the mortgages that its `release` reading lists, and if it's void it closes none. | |
| 4, 15. Names | An ASCII name changes only in case and spacing. One name stands for another only if a line of the alias file says so. | Ignoring invisible characters |
| 5. Lines | If an index is accepted, it's empty or ends in a newline, every line that isn't blank or a comment was read, and no comment is a valid first line of a document. Each document has just the parcels, references and parties of the lines that carry its number, and the date and code of a first line among them. | Refusing a repeated line or a gap, and accepting a sound index |
| 6. Pulls | Every break and every open mortgage is on the list to pull. So is every document, other than a release, that doesn't list the parcel but references one that does. So is every deed in the chain that references an earlier one with which it shares a grantor and a grantee, with a reason that names it. | Pulling anything that this table doesn't name, such as **a lien or a judgment that lists the parcel**, the first deed, or a referenced document that's missing. Also any other reason, the order of the reasons, and pulling no more than is needed |
| 7. Partial releases | The release that's shown beside a mortgage has a `release` reading, or states no share or portion below one. | |
| 8. Doubtful releases | A release that references one of the parcel's mortgages is on the list to pull if it states a share or portion below one, isn't given by every lender, or names grantees and leaves out a borrower. Names are matched under the approved aliases. | The reasons that are given, and their order |
| 9. Search by name | A document that lists no parcel is on the list to pull if it names a grantor or grantee of a deed that lists this one, or a borrower on a mortgage that does. They may be on either side, under any approved alias. Unless its code is JUDG or LIEN, that's only so if none that it references lists a parcel. | Leaving out lenders, and searching for someone whom only `--owner` names |
| 10. Readings | If the file is accepted, it ends in a newline, and each entry after the first is kept as a reading. No document has two, except a deed and a release whose dates agree. None has a number that starts with `#`, unless the index has or references it. A document that you read is what its readings say, with the indexed date or parties for a blank, and every other document is as indexed. A deed has a link, a mortgage is found, every mortgage that a release lists is closed, and a void document is neither a link nor a mortgage. | Checking the parcel's line, refusing `ok` or `void` for an unknown number, accepting a sound file, and the code and mark that are shown |
| 11. Pulls with readings | No reading takes a break or an open mortgage off the list to pull. Anything else that the search of the amended index pulls stays on it, with the same reasons, unless it has a reading of its own. No document loses an indexed reference or parcel, and whoever sold, bought or mortgaged the parcel as it was indexed is still searched for. | That a document which was read leaves the list |
| 12 to 14. Search period | Trimming changes only the list to pull, and adds nothing to it. Only a document that's dated before the period can leave. Breaks, open mortgages and deeds that may be recorded again stay. So does a release of one of the parcel's mortgages, if it states less than the whole, or its grantees include some of the borrowers but not all. So does a deed or a mortgage that lists no parcel, and a document that's pulled for its unknown type if it names a grantee and has an apparent owner as a grantor. Every other old document leaves, and whatever stays keeps all of its reasons. The number that's given is how many fewer documents the list has. | Trimming only when `--since` is given |

The proofs of rules 5 and 10 assume that reading one line comes to an end without a crash, and rule 11's assumes the same of the search.

Checked on every run: reducing a fraction leaves no remainder, the first owners' shares fit in the parcel, and a grantor who holds what they convey never runs short while it's divided among the grantees.

On generated histories, a plain model is compared with the printed owners, grantees' shares, number of breaks and open mortgages, and with the breaks, open mortgages, judgments, and releases of a share or of some borrowers on the printed list to pull. So it is with generated readings of those histories, along with the documents already read. Another model checks what a search period leaves on the printed list, its count, and that the rest of the report is unchanged. On generated papers with any parties and references, tests check exactly which deeds are pulled as repeats, which judgments and liens are found by name, and which old papers stay. Another puts invisible characters wherever a name can be written, and checks that nothing printed changes.

`stet prove --list-claims` lists the claims. Their lemmas are in src/proofs/, and their arithmetic in src/rational.stet.

The whole index is held in memory. A million lines take about 3 seconds and 650 MB, or about 6 seconds and 1.8 GB if they're all the parcel's own mortgages and releases. With a reading of every one of those, it's about 13 seconds and 2.2 GB. One release that's read as listing 100,000 mortgages adds about 13 seconds, and that grows as the square of their number.
