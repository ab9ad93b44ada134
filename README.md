# Deed Index Chain Builder

Before a property is sold, a title examiner traces how it passed from hand to hand. `deedchain` makes the first draft of that work. It reads a county's fixed-width index of recorded documents, and prints one parcel's chain of owners, the mortgages that appear to be open, and the documents that you need to pull and read. It only reads the files that you name, and writes none.

The report comes from the index, and not from the documents themselves. Read [Limits](#limits) before you rely on it.

## Running it

In this folder, build the program and run it on the sample:

    stet build
    tmp/main sample/index.txt 14-220-031 --aliases sample/aliases.txt

It prints this report:

    DRAFT TITLE REPORT FOR PARCEL 14-220-031
    Made from the index alone, for an examiner to verify.

    CHAIN OF OWNERS (1 break)
      Presumed owners before 1978-00412
        1  HOLLOWAY EDWIN
      1978-00412  1978-03-14  WD
        from HOLLOWAY EDWIN: 1
        to   BRANDT OTTO: 1
      1991-02207  1991-08-22  DEED
        from BRANDT OTTO: 1
        to   BRANDT CLARA: 1/3
        to   BRANDT FELIX: 1/3
        to   BRANDT IDA: 1/3
      1999-05120  1999-11-02  QCD
        from BRANDT IDA (indexed as OKAFOR IDA): 1/3
        to   BRANDT CLARA: 1/3, now holds 2/3
      2019-04410  2019-09-30  WD
        from BRANDT CLARA: 2/3
        BREAK: BRANT FELIX holds no share
        to   NGUYEN LINH: 2/3

    APPARENT OWNERS
      2/3  NGUYEN LINH
      1/3  BRANDT FELIX

    APPARENTLY OPEN MORTGAGES
      2006-03341  2006-07-17  MTG
        borrower: BRANDT CLARA
        lender:   PRAIRIE SAVINGS BANK

    RELEASED MORTGAGES
      2003-01877  2003-04-09  MTG
        borrower: BRANDT CLARA
        lender:   PRAIRIE SAVINGS BANK
        release:  2012-00066  2012-01-09  REL

    DOCUMENTS TO PULL AND READ
      1978-00412
        the chain starts here, and its grantors' title is only presumed
      2006-03341
        apparently open mortgage
      2008-00950
        not a deed, mortgage or release, so its effect is unknown
      2019-04410
        break in the chain

A break is a transfer that the index doesn't support, such as one from someone who doesn't hold that share. Here the index misspells Felix's name, so his third never reaches the buyer. The usual next step is to read the four documents, write down what they say, and run the program again with those [readings](#readings).

- The first argument is the index, or `-` for standard input. The second is the parcel.
- `--aliases FILE` gives the aliases that you've approved, with `ALIAS = APPROVED NAME` on each line. Adding `BRANT FELIX = BRANDT FELIX` mends the break above.
- `--owner NAME` or `--owner NAME=1/2`, which can be repeated, says who owned the parcel before the index begins. Without it, the first deed's grantors are presumed to hold what they convey. Any rest belongs to an unknown owner.
- `--readings FILE` gives what you found by reading the documents. See [Readings](#readings).
- `--since YYYYMMDD` is the first day of your search period, and trims older paperwork from the list to pull. See [Search period](#search-period).

The exit code is 1 if the chain has a break, or if the unknown owner is among the apparent owners, even for a share that `--owner` left. It's 0 for any other report, 2 for bad input or a parcel that isn't in the index, and 3 if the report couldn't be written. A closed pipe, as after `| head`, gives 141. Open mortgages don't affect the code.

## The index

The layout and the type codes are the program's own, and no county's. The file is UTF-8, and columns count characters. The column after each field is blank, and trailing blanks may be left off. In all the files, blank lines and comment lines (`#` and a space) are skipped. The index has to end in a newline, or it's refused as cut short.

| Columns | Field | |
|-|-|-|
| 1-12 | document | Its number, on every line |
| 14-16 | sequence | 1 on a document's first line, and 2, 3 and so on for its continuation lines |
| 18-25 | recorded | YYYYMMDD, on line 1 only |
| 27-30 | code | On line 1 only. DEED, WD or QCD is a deed, MTG or DOT a mortgage, and REL or SAT a release. Any other is listed to be pulled |
| 32-49 | parcel | A parcel that the document affects |
| 51-62 | reference | An earlier document's number |
| 64-93 | grantor | A seller, a borrower, or the lender who gives a release |
| 95-103 | share | How much **of the whole parcel** this grantor conveys, such as `1/4`. Blank is all that they hold |
| 105-134 | grantee | A buyer or a lender |
| 136-144 | portion | How much **of what's conveyed** this grantee gets. Blanks divide the rest equally |

Invisible characters, such as a zero-width space, a soft hyphen, a joiner or a byte order mark, are ignored in every name: in the index, the aliases, the readings and `--owner`. A name with nothing else is blank. Each still takes a column here. They're refused in a number, a parcel or a reference. Control characters are refused in any of the files.

Each line may add a parcel, a reference, a grantor and a grantee, and each of them applies to the whole document. A release that states any share or portion below one closes nothing.

## What's pulled

Each document on the list to pull is printed with its reasons. Two of those need explaining.

**A deed may have been recorded again.** A deed in the chain is pulled, as `may be D2 recorded again`, if it references an earlier deed in the chain with which it shares both a grantor and a grantee, under your aliases. If it's a repeat, read one of the two as `void`.

**A document that lists no parcel is searched by name,** for anyone who owned, sold, bought or mortgaged this one. With the code JUDG or LIEN, that's so whatever it references. With any other code, it isn't searched by name if it references a document that lists a parcel, or a bank's assignments would flood the list.

## Readings

The sample's list to pull has four documents: the first deed, an open mortgage, its assignment and the break. Once they've been read, sample/readings.txt records what they say:

    parcel | 14-220-031

    1978-00412 | ok
    2008-00950 | ok
    # The deed spells Felix's name correctly. Only the index doesn't.
    2019-04410 | deed | | BRANDT CLARA; BRANDT FELIX |
    # The seller has a recorded release that the index left out.
    2015-01100 | release | 20150601 | 2006-03341

Run it with that file:

    tmp/main sample/index.txt 14-220-031 --aliases sample/aliases.txt --readings sample/readings.txt

The break is mended, the mortgage is closed, and nothing is left to pull. The report ends:

      2019-04410  2019-09-30  WD (as read)
        from BRANDT CLARA: 2/3
        from BRANDT FELIX: 1/3
        to   NGUYEN LINH: 1

    APPARENT OWNERS
      1  NGUYEN LINH

    APPARENTLY OPEN MORTGAGES
      none

    RELEASED MORTGAGES
      2003-01877  2003-04-09  MTG
        borrower: BRANDT CLARA
        lender:   PRAIRIE SAVINGS BANK
        release:  2012-00066  2012-01-09  REL
      2006-03341  2006-07-17  MTG
        borrower: BRANDT CLARA
        lender:   PRAIRIE SAVINGS BANK
        release:  2015-01100  2015-06-01  NONE (as read)

    DOCUMENTS TO PULL AND READ
      none

    DOCUMENTS ALREADY READ
      1978-00412  ok
      2008-00950  ok
      2015-01100  release
      2019-04410  deed

The file follows the index's rules for encoding, blank lines, comments, the final newline, case and spacing. Its first entry is `parcel | PARCEL`, and the readings follow in any order.

| Reading | The document |
|-|-|
| `NUMBER \| ok` | stands as indexed |
| `NUMBER \| void` | makes no link, is no mortgage and closes nothing |
| `NUMBER \| deed \| DATE \| GRANTORS \| GRANTEES` | is a deed of this parcel. Enter a death this way |
| `NUMBER \| mortgage \| DATE \| BORROWERS \| LENDERS` | is a mortgage of this parcel. Enter a judgment this way |
| `NUMBER \| release \| DATE \| MORTGAGES` | is a whole release, for this parcel, of exactly these mortgages |

- DATE is YYYYMMDD, and lists are divided by `;`. A party is `NAME` or `NAME=1/2`, where the fraction is a share or a portion, as in the index. A blank date or list of parties means as indexed.
- With the last three, the document is only what its readings say, whatever its code. It may be missing from the index, if no field is blank.
- A reading's own number can start with `#` only if the index has or references it. To comment a reading out, put a space after the `#`.
- A document has one reading, except that a foreclosure may have a `deed` and a `release` whose dates agree.
- Any reading takes a document off the list to pull, unless it's a break or an open mortgage. So `ok` on a judgment drops it from the list, and only `mortgage` shows it as a debt.
- Readings never narrow the search. Indexed references are still followed, and indexed names are still searched for.

A file that breaks these rules is refused, with exit code 2 and the line's number. So is one for another parcel, an `ok` or a `void` for a number that the index neither has nor references, and a release of anything that, with all the readings applied, isn't this parcel's mortgage or is dated after the release.

## Search period

    tmp/main sample/index.txt 14-220-031 --aliases sample/aliases.txt --since 20100101

That leaves the first deed, from 1978, and the assignment, from 2008, off the list to pull. The report gains a third line:

    Search period from 2010-01-01. Older documents left off the list to pull: 2.

- A document is old if it was recorded before that day. It goes by its own date, so one that's referenced but missing from the index isn't old. What the search by name finds is trimmed too.
- **Some documents stay, however old they are,** with all of their reasons. A reading still takes off any but the first kind:
  - a break, or an open mortgage such as the sample's from 2006
  - a release of one of the parcel's mortgages that states less than the whole, or names some of its borrowers but not all
  - a deed or a mortgage that lists no parcel
  - a deed that may be recorded again
  - a document that's pulled as `not a deed, mortgage or release`, if it names a grantee and one of its grantors is an apparent owner
- The number is how many fewer documents the list has than it would without `--since`. One that a reading already took off doesn't count.
- The rest of the report, and the exit code, still come from the whole index.

Anything but a real date as YYYYMMDD is refused with exit code 2, and so is giving the option twice.

## Limits

The report is a draft, and it can be wrong without a warning in these ways.

**Damage to the index**
- The index has no line counts, so a lost document goes unnoticed, and so do whole lines that are lost from a document's end.
- A line that's joined onto a comment is skipped, and so is a malformed line that starts with `# `.

**Names and numbers**
- A fraction with no `=` in a reading, or a fraction in an index that's padded by bytes, becomes part of the name. So does a note after an alias.
- Marks that only look alike don't match, as in O’NEIL and O'NEIL. A name that's read in full doesn't match its first 30 columns.
- A mark that sets the direction of text, such as U+200E, is invisible, but it's refused in the files. In `--owner` it's ignored.

**Deeds and debts**
- A deed that's recorded again moves its share again, since the index can't tell a correction from a second sale. If it doesn't reference the earlier deed, it isn't pulled for that.
- An owner's debt under a code other than JUDG or LIEN is missed if it lists no parcel and cites only another parcel's documents.
- A release may close a mortgage that was recorded later on the same day.
- A second release of one mortgage isn't shown, unless something about it gets it pulled.
- The later papers of a mortgage that's missing from the index may go unfound.
- A lone `release` reading of an indexed deed or mortgage takes that deed or mortgage out of the report. A foreclosure needs its `deed` reading too.

**What `--since` leaves off, though it may matter**
- A document with a mistyped old date is left off.
- So is an old whole release whose grantees match no borrower.
- So is an old document of unknown type that's found only by name, even if it's the owner's sale.
- So is an old deed or mortgage that lists only other parcels, even if it references this one's documents.

## What's proved, and what's tested

What's proved holds for every input, on runs that finish. What's tested has been tried on examples and on generated inputs. **Every proof below also relies on these jobs, which are only tested:**
- reading the fields of a line in any of the files, and telling a deed, a mortgage or a release by its type code
- matching names that aren't ASCII, ignoring invisible characters, and putting every alias that you approved into effect
- reading the command line, and handing the right parcel, files and date to the search and to `--since`
- printing the report, and choosing the exit code

If you give readings, then what's said of shares, breaks, mortgages and the list to pull is about the index as your readings amend it.

### Shares and breaks

It's proved that:
- The first owners are those that you gave. Otherwise they're the grantors of the first deed whose grantors are clear and whose shares fit in the parcel.
- The first owners' shares total exactly one, counting any unknown owner's, and so do the present owners'.
- Every deed that the index lists for the parcel is in the chain once, in order of date.
- A grantor who holds what they convey loses exactly that. Each grantee gains exactly their portion of it, which is the share given beside them. Those losses and gains lead from the first owners to the present ones.
- A deed that comes before the first owners is a break. So is one that can't be followed, which means that it has no grantor, no grantee, someone twice on a side with a fraction, or portions that don't total one.
- Any other deed is shown with its own parties. It's a break exactly when the earlier deeds left one of its grantors with nothing, or with less than they convey. That grantor loses nothing.

It's only tested that fractions are in lowest terms, that the right defect is named, and that the deeds of one day are in order.

Three things are checked on every run. Reducing a fraction leaves no remainder, the first owners' shares fit in the parcel, and a grantor who holds what they convey never runs short while it's divided among the grantees.

### Mortgages

It's proved that:
- Every mortgage that the index lists for the parcel is found.
- It's closed exactly when a release references it, isn't dated before it, lists this parcel or none, and states no share or portion below one. That release may be anywhere in the index.
- A document that you read as a deed, a mortgage or a release closes just the mortgages that its `release` reading lists. A void document closes none.
- The release that's shown beside a mortgage has a `release` reading, or states no share or portion below one.

### The list to pull

It's proved that each of these is on the list, unless a reading or `--since` takes it off:
- every break and every open mortgage
- a deed in the chain that references an earlier one with which it shares a grantor and a grantee, with a reason that names the earlier one
- a release that references one of the parcel's mortgages, if it states a share or portion below one, isn't given by every lender, or names grantees and leaves out a borrower
- any document but a release that doesn't list the parcel, and references one that does
- a document that lists no parcel, and names on either side someone who sold, bought or mortgaged this one. Unless its code is JUDG or LIEN, that's only so if none that it references lists a parcel

Names are matched under your aliases in all of these.

Pulling anything else is only tested. That includes **a lien or a judgment that lists the parcel**, the first deed, a referenced document that's missing, and a document that names someone whom only `--owner` gives. It's also only tested that the other reasons are right and in order, that lenders aren't searched for by name, and that no more is pulled than is needed.

### The index and the aliases

It's proved that:
- If an index is accepted, it's empty or ends in a newline, and every line that isn't blank or a comment was read. No comment in it is a valid first line of a document.
- Each document has just the parcels, references and parties of the lines that carry its number, and the date and code of a first line among them.
- An ASCII name changes only in case and spacing. One name stands for another only if a line of the alias file says so.

It's only tested that a repeated line or a gap is refused, and that a sound index is accepted.

### Your readings

It's proved that:
- If the file is accepted, it ends in a newline, and each entry after the first is kept as a reading.
- No document has two readings, except a deed and a release whose dates agree. No reading's number starts with `#`, unless the index has or references it.
- A document that you read is what its readings say, with the indexed date or parties for a blank. Every other document is as indexed.
- A deed is in the chain, a mortgage is found, and every mortgage that a release lists is closed. A void document is neither in the chain nor among the mortgages.
- No reading takes a break or an open mortgage off the list to pull. Anything else stays on it, with the same reasons, unless it has a reading of its own.
- No document loses an indexed reference or parcel. Whoever sold, bought or mortgaged the parcel as it was indexed is still searched for.

It's only tested that the parcel's line is checked, that `ok` or `void` for an unknown number is refused, and that a sound file is accepted. So it is that a document which you read leaves the list, and is shown with the right code and mark.

### The search period

It's proved that:
- `--since` changes none of the findings but the list to pull, and adds nothing to that.
- A document leaves the list exactly when it's old and isn't one of the kinds that stay, which are under [Search period](#search-period). Whatever stays keeps all of its reasons.
- The number that's given is how many fewer documents the list has.

It's only tested that nothing is left off without `--since`.

### What the proofs assume, and how the rest is tested

The proofs about the index and the readings file assume that reading one line comes to an end without a crash. The proof that readings take nothing else off the list assumes the same of the search. `stet prove --list-claims` lists the claims. Their lemmas are in src/proofs/, and their arithmetic is in src/rational.stet.

Besides the examples, there are these tests on generated inputs:
- A plain model is compared with the printed report, with readings and without. It checks the owners, the grantees' shares, the breaks, the open mortgages and the documents already read. On the list to pull, it checks the breaks, open mortgages, judgments, and releases of a share or of some borrowers.
- Another model checks what a search period leaves on the printed list, its count, and that the rest of the report is unchanged.
- On documents with any parties and references, tests check exactly which deeds are pulled as repeats, which judgments and liens are found by name, and which old documents stay.
- One test puts invisible characters wherever a name can be written, and checks that nothing printed changes.

## Speed

The whole index is held in memory. A million lines take about 3 seconds and 650 MB, or about 6 seconds and 1.8 GB if they're all the parcel's own mortgages and releases. With a reading of every one of those, it's about 13 seconds and 2.2 GB.

## The code

Start at `examine` in src/search.stet, which puts the findings together.

| Job | Modules in src/ |
|-|-|
| Read the command line and the files | main, input, layout, index, names, parties, readings |
| Apply the readings to the index | amendments |
| Follow the shares | chain, deeds, ownership, fraction |
| Pair mortgages with releases | mortgages |
| Make the list to pull | pulls, references, releases, name_search, repeats |
| Trim it for `--since` | period |
| Print the report | report |

A spec function restates a rule for the prover, and one that restates a function often has its name with `_spec` after it. The two are kept apart on purpose, so that one slip can't change both.

A subject's tests are in the .tests file of its name. Runs with readings are in as_read.tests, the plain model is in model.tests, and the generated inputs are in histories.tests and papers.tests. Shared helpers are in fixtures.tests and at the top of main.tests. The scripts in test/ run the built program on the largest inputs. To check a change, run `stet prove --thorough` and then `stet test --thorough --scripts`.
