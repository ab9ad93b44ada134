# Deed Index Chain Builder

`deedchain` reads a county's fixed-width deed index and traces the ownership of one parcel. It prints a draft chain of owners with its breaks, the mortgages that appear to be open, and the documents that an examiner needs to pull and read. It only reads the files that you name, and writes none.

Build it with `stet build`, which writes tmp/main, and try the sample:

    tmp/main sample/index.txt 14-220-031 --aliases sample/aliases.txt

A misspelled name breaks that chain. Part of the report:

      2019-04410  2019-09-30  WD
        from BRANDT CLARA: 2/3
        BREAK: BRANT FELIX holds no share
        to   NGUYEN LINH: 2/3

    APPARENT OWNERS
      2/3  NGUYEN LINH
      1/3  BRANDT FELIX

- The first argument is the index, or `-` for standard input. The second is the parcel.
- `--aliases FILE` has one approved alias on each line. Adding `BRANT FELIX = BRANDT FELIX` mends the break above.
- `--owner NAME` or `--owner NAME=1/2`, which can be repeated, says who owned the parcel before the index begins. Without it, the first deed's grantors are presumed to hold what they convey. Any rest belongs to an unknown owner.

The exit code is 1 if the chain has a break, or if the unknown owner is among the apparent owners, even for a share that `--owner` left. It's 0 for any other report, 2 for bad input or a parcel that isn't in the index, and 3 if the report couldn't be written. A closed pipe, as after `| head`, gives 141. Open mortgages don't affect the code.

## The index

It's UTF-8, and columns count characters. The column after each field is blank, and trailing blanks may be left off. In both files, blank lines and comment lines (`#` and a space) are skipped. The index has to end in a newline, or it's refused as cut short.

| Columns | Field | |
|-|-|-|
| 1-12 | document | Its number, on every line |
| 14-16 | sequence | 1 on a document's first line, and 2, 3 and so on for its continuation lines |
| 18-25 | recorded | YYYYMMDD, on line 1 only |
| 27-30 | code | On line 1 only. DEED, WD or QCD is a deed, MTG or DOT a mortgage, and REL or SAT a release. Any other is listed to be pulled |
| 32-49 | parcel | A parcel that the document affects |
| 51-62 | reference | An earlier document's number |
| 64-93 | grantor | A seller, a borrower, or the lender who gives a release |
| 95-103 | share | How much **of the whole parcel** this grantor conveys, such as `1/4`. Blank is all that they hold |
| 105-134 | grantee | A buyer or a lender |
| 136-144 | portion | How much **of what's conveyed** this grantee gets. Blanks divide the rest equally |

Each line may add a parcel, a reference, a grantor and a grantee, and each of them applies to the whole document. A release that states any share or portion below one closes nothing.

**Some damage can't be seen,** and the report is then made without what was lost:
- whole lines that are lost from a document's end, or a whole document, since the index has no line counts
- a line that's joined onto a comment
- a malformed line that starts with `# `, which is taken for a comment

## What's proved, and what's tested

The proofs hold for every input, and run from the index's bytes to the findings. They're about runs that finish. **Reading the command line, printing the findings, and the exit code are only tested.** The numbers are those of the rules in NOTES.md.

| Rule | Proved | Only tested |
|-|-|-|
| 1. Shares | The first owners are those given, or else the grantors of the first deed whose grantors are clear and whose shares fit in the parcel. Their shares, with any unknown owner's, total exactly one, and so do the present owners'. A sound grantor loses exactly what they convey. Each grantee gains exactly their portion of that, which is the share given beside them. Those losses and gains lead from the first owners to the present ones. | Reading `--owner`, and that fractions are in lowest terms |
| 2. Breaks | Every deed that the index lists for the parcel has one link, in order of date. A deed that comes before the first owners, or can't be followed, is a break. It can't be followed exactly when it has no grantor, no grantee, someone twice on a side with a fraction, or portions that don't total one. Any other has the deed's own parties, and is a break exactly when the earlier links left one of its grantors with nothing, or less than they convey. That grantor loses nothing. | Which of those defects is named, and the order within a day |
| 3. Releases | Every mortgage that the index lists for the parcel is found. It's closed exactly when a release, anywhere in the index, references it, isn't dated before it, lists this parcel or none, and states no share or portion below one. | Which type codes mean a deed, a mortgage or a release |
| 4. Names | An ASCII name changes only in case and spacing. One name stands for another only if a line of the alias file says so. | Names that aren't ASCII, splitting an alias's line, and that every approved alias is kept |
| 5. Lines | If an index is accepted, it's empty or ends in a newline, every line that isn't blank or a comment was read, and no comment is a valid first line of a document. Each document has just the parcels, references and parties of the lines that carry its number, and the date and code of a first line among them. | Reading a line's columns, refusing a repeated line or a gap, and accepting a sound index |
| 6. Pulls | Every break and every open mortgage is on the list to pull. So is every document, other than a release, that doesn't list the parcel but references one that does. | The reason that's given, listing any document that this table doesn't name, and listing no more than is needed |
| 7. Partial releases | The release that's shown beside a mortgage states no share or portion below one. | Reading a share's or a portion's columns |
| 8. Doubtful releases | A release that references one of the parcel's mortgages is on the list to pull if it states a share or portion below one, isn't given by every lender, or names grantees and leaves out a borrower. Names are matched under the approved aliases. | The reasons that are given, and their order |
| 9. Search by name | A document is on the list to pull if neither it nor any that it references lists a parcel, and it names a grantor or grantee of a deed that lists this one, or a borrower on a mortgage that does. They may be on either side, under any approved alias. | Leaving out lenders, and pulling for someone whom only `--owner` names, though collecting and recognizing those owners is proved |

Rule 5's proof assumes that reading one line comes to an end without a crash.

Checked on every run: reducing a fraction leaves no remainder, the first owners' shares fit in the parcel, and a grantor who was judged sound never runs short while their share is divided.

On generated histories, a plain model is compared with the printed owners, grantees' shares, number of breaks and open mortgages, and with the breaks, open mortgages, judgments, and releases of a share or of some borrowers on the printed list to pull.

`stet prove --list-claims` lists the claims. Their lemmas are in src/proofs/, and their arithmetic in src/rational.stet.

The whole index is held in memory. A million lines take about 3 seconds and 650 MB, or about 6 seconds and 1.8 GB if they're all the parcel's own mortgages and releases.
