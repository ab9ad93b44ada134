# Deed Index Chain Builder

`deedchain` reads a county's fixed-width deed index and traces the ownership of one parcel. It prints a draft chain of owners with its breaks, the mortgages that appear to be open, and the documents that an examiner needs to pull and read. It only reads the files that you name, and writes none.

Build it with `stet build`, which writes tmp/main, and try the sample:

    tmp/main sample/index.txt 14-220-031 --aliases sample/aliases.txt

A misspelled name breaks that chain. Part of the report:

      2019-04410  2019-09-30  WD
        from BRANDT CLARA: 2/3
        BREAK: BRANT FELIX holds no share
        to   NGUYEN LINH: 2/3

    APPARENT OWNERS
      2/3  NGUYEN LINH
      1/3  BRANDT FELIX

- The first argument is the index, or `-` for standard input. The second is the parcel.
- `--aliases FILE` has one approved alias on each line. Adding `BRANT FELIX = BRANDT FELIX` mends the break above.
- `--owner NAME` or `--owner NAME=1/2`, which can be repeated, says who owned the parcel before the index begins. Without it, the first deed's grantors are presumed to hold what they convey. Any rest belongs to an unknown owner.

The exit code is 0 if the chain has no break, 1 if it has, 2 for bad input or a parcel that isn't in the index, and 3 if the report couldn't be written. Open mortgages don't affect it.

## The index

It's UTF-8, and columns count characters. The column after each field is blank, and trailing blanks may be left off. In both files, blank lines and comment lines (`#` and a space) are skipped.

| Columns | Field | |
|-|-|-|
| 1-12 | document | Its number, on every line |
| 14-16 | sequence | 1 on a document's first line, and 2, 3 and so on for its continuation lines |
| 18-25 | recorded | YYYYMMDD, on line 1 only |
| 27-30 | code | On line 1 only. DEED, WD or QCD is a deed, MTG or DOT a mortgage, and REL or SAT a release. Any other is listed to be pulled |
| 32-49 | parcel | A parcel that the document affects |
| 51-62 | reference | An earlier document's number |
| 64-93 | grantor | A seller, a borrower, or the lender who gives a release |
| 95-103 | share | How much **of the whole parcel** this grantor conveys, such as `1/4`. Blank is all that they hold |
| 105-134 | grantee | A buyer or a lender |
| 136-144 | portion | How much **of what's conveyed** this grantee gets. Blanks divide the rest equally |

Each line may add a parcel, a reference, a grantor and a grantee, and each of them applies to the whole document.

## What's proved, and what's tested

Proved, for every input:
- The shares in the parcel's ledger always total one, and each transfer in it moves exactly its fraction.
- A grantor's transfer is judged a break exactly when, before the deed, they held nothing or less than its stated share. Applying a deed takes nothing from anyone but the grantors who held what they conveyed.
- Among the documents that were found for the parcel, a mortgage is closed exactly when a release references it, isn't dated before it, and lists this parcel or none. Every other one is open. Finding the documents is only tested.
- Every break and open mortgage that was found goes on the list to pull.
- Looking up a name changes it only if the table of aliases has it.

Checked on every run: reducing a fraction leaves no remainder, and a grantor who was judged sound never runs short while their share is divided.

Only tested: reading both files, ordering the documents, choosing the first owners, working out how much each grantor conveys and each grantee gets, the other reasons to pull a document, and printing the report. The printed owners, open mortgages and number of breaks are compared with a plain model's, on generated histories.

The whole index is held in memory. A million lines take about 3 seconds and 650 MB.
