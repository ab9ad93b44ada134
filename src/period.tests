// Tests of `--since`: examples of what stays, runs of the command, and then two models.
import server/scenarios { CommandResult, run_command, write_file }
import ./fixtures { fixed_index, printed_pulls, pulled_for, section_of }
import ./histories { Day, Event, Release, people, root_row, whole_and_trimmed }
import ./index { read_index }
import ./main { refused, with_tool }
import ./names { read_aliases }
import ./papers { Paper, reasons_for, reports_on }
import ./releases { futile_releases }

// ANN borrows twice on P1, once with BOB, and they both borrow on P2.
const loans: List<Str> = [
  "D1|1|19700101|DEED|P1||OLD||ANN",
  "M1|1|19710101|MTG|P1||ANN||BANK",
  "M1|2|||||ROBERT",
  "M2|1|19710101|MTG|P1||ANN||BANK",
  "M3|1|19710101|MTG|P2||ANN||BANK",
  "M3|2|||||BOB",
]

// The list to pull with `--since`. The rest of the run has to be as it is without that option, but
// for a third line with this day and count.
pub fn pulls_since(day: Str, input: Str, left_off: Int, options: Str = "") -> List<Text> {
  title = "DOCUMENTS TO PULL AND READ"
  whole = run_command("- P1{options}", input: input)
  run = run_command("- P1{options} --since {day.replace("-", "")}", input: input)
  kept = section_of(run.stdout, title)
  third_line = "Search period from {day}. Older documents left off the list to pull: {left_off}."
  expected = whole.stdout
    .replace("\n\nCHAIN OF OWNERS", "\n{third_line}\n\nCHAIN OF OWNERS")
    .replace("{title}\n{section_of(whole.stdout, title).join("\n")}", "{title}\n{kept.join("\n")}")
  expect run == CommandResult { exit_code: whole.exit_code, stdout: expected }
  kept.map(line => "{line}")
}

// Whether X, which is pulled when `rows` follow the loans, is still pulled from 1997 on.
fn stays(rows: [Str]) -> Bool {
  index = read_index(fixed_index(loans) + fixed_index(rows))
  aliases = read_aliases("ANNIE = ANN\nROBERT = BOB")
  var found = search.examine(index, "P1", aliases) else panic("D1 lists P1")
  before = found.pulls.filter(pull => pull.number == "X")
  trim(edit found, Date.of(1997, 1, 1) else panic("it's a real date"), index, aliases)
  after = found.pulls.filter(pull => pull.number == "X")
  expect not before.is_empty() and (after.is_empty() or after == before)
  not after.is_empty()
}

test "an old release of a share or of some borrowers stays, whatever reason it's pulled for" {
  heading = each("19800101|REL|P1", "19800101|REL|", "19600101|REL|P1", "19800101|REL|P2")
  parties = each("BANK|1/2", "BANK||CY|1/2", "BANK||ANNIE", "TRUST||BOB")
  expect stays(["X|1|{heading}|{each("", "M404", "M2")}", "X|2||||M1|{parties}"])
}

test "any other old release is left off" {
  expect not stays(["X|1|19800101|REL|P1|M1|TRUST|1|ANNIE", "X|2|||||||BOB"])
  expect not stays(["X|1|19800101|REL|P1|M1|BANK||CY"])
  expect not stays(["X|1|{each("19600101|REL|P1", "19800101|REL|P2")}|M1|BANK"])
  expect not stays(["X|1|19800101|REL|P1|{each("", "D1", "M3", "M404")}|BANK|1/2|ANN"])
}

test "an old assignment of a share is left off" {
  expect not stays(["X|1|19800101|ASGN||M1|BANK|1/2|ANN"])
}

test "a later document stays, though only an old one references it" {
  expect stays(["A|1|19800101|ASGN|P1|X", "X|1|19970101|EASE|P2"])
}

test "a search period leaves old paperwork off the list to pull" with scenarios {
  input = fixed_index([
    "1972-10|1|19720301|WD|P1||HOLT E||REYES ANA",
    "1972-10|2|||||||REYES LUIS",
    "1972-11|1|19720301|MTG|P1||REYES ANA||FIRST BANK",
    "1972-11|2|||||REYES LUIS",
    "1975-4|1|19750610|JUDG|||HOLT E||CREDITOR",
    "1980-7|1|19800101|ASGN||1972-11|FIRST BANK||MERIDIAN",
    "2001-5|1|20010101|WD|P1||REYES ANA||KIM J",
    "2001-5|2|||||REYES LUIS",
    "2001-6|1|20010101|MTG|P1||KIM J||APEX LOANS",
    "2001-9|1|20010201|SAT||1972-11|MERIDIAN||REYES ANA",
    "2001-9|2|||||||REYES LUIS",
    "2020-2|1|20200101|JUDG|||KIM J||CREDITOR",
  ])
  expected = """
    DRAFT TITLE REPORT FOR PARCEL P1
    Made from the index alone, for an examiner to verify.
    Search period from 1997-01-01. Older documents left off the list to pull: 3.

    CHAIN OF OWNERS (0 breaks)
      Presumed owners before 1972-10
        1  HOLT E
      1972-10  1972-03-01  WD
        from HOLT E: 1
        to   REYES ANA: 1/2
        to   REYES LUIS: 1/2
      2001-5  2001-01-01  WD
        from REYES ANA: 1/2
        from REYES LUIS: 1/2
        to   KIM J: 1

    APPARENT OWNERS
      1  KIM J

    APPARENTLY OPEN MORTGAGES
      2001-6  2001-01-01  MTG
        borrower: KIM J
        lender:   APEX LOANS

    RELEASED MORTGAGES
      1972-11  1972-03-01  MTG
        borrower: REYES ANA; REYES LUIS
        lender:   FIRST BANK
        release:  2001-9  2001-02-01  SAT

    DOCUMENTS TO PULL AND READ
      2001-6
        apparently open mortgage
      2001-9
        release of 1972-11, but its grantors don't match the lenders
      2020-2
        lists no parcel, but names KIM J

    """
  with_tool(() => {
    expect run_command("- P1 --since 19970101", input: input) == CommandResult { stdout: expected }
  })
}

test "a document that was recorded on the period's first day isn't old" with scenarios {
  input = fixed_index([
    "D1|1|19700101|WD|P1||OLD||ANN",
    "J1|1|19961231|JUDG|||ANN||CREDITOR",
    "J2|1|19970101|JUDG|||ANN||CREDITOR",
    "J3|1|19970102|JUDG|||ANN||CREDITOR",
    "J4|1|19800101|JUDG|||STRANGER||CREDITOR",
  ])
  with_tool(() => {
    expect pulls_since("1997-01-01", input, left_off: 2) == [
      "  J2",
      "    lists no parcel, but names ANN",
      "  J3",
      "    lists no parcel, but names ANN",
    ]
  })
}

test "a referenced document goes by its own date, and a missing one isn't old" with scenarios {
  input = fixed_index([
    "D1|1|19700101|WD|P1|1950-3|OLD||ANN",
    "E1|1|19600101|EASE|P2||NEIGHBOR||POWER CO",
    "D2|1|20050101|WD|P1|E1|ANN||BOB",
  ])
  with_tool(() => {
    expect pulls_since("1997-01-01", input, left_off: 2)
      == ["  1950-3", "    referenced by D1, but not in the index"]
  })
}

test "a document that a reading took off the list isn't counted as left off" with scenarios {
  input = fixed_index([
    "D1|1|19700101|WD|P1||OLD||ANN",
    "J1|1|19800101|JUDG|||ANN||CREDITOR",
    "J2|1|20100101|JUDG|||ANN||CREDITOR",
    "A1|1|19850101|AFFD|P1||ANN",
    "D2|1|20050101|WD|P1||ZED||BOB",
  ])
  with_tool(() => {
    write_file("readings.txt", "parcel | P1\nJ1 | ok\nJ2 | void\n")
    expect pulls_since("1997-01-01", input, left_off: 2, options: " --readings readings.txt")
      == ["  D2", "    break in the chain"]
  })
}

test "a search period may leave nothing off" with scenarios {
  input = fixed_index([
    "D1|1|19700101|WD|P1||OLD||ANN",
    "J1|1|19800101|JUDG|||ANN||CREDITOR",
  ])
  with_tool(() => {
    expect pulls_since(each("1970-01-01", "0001-01-01"), input, left_off: 0) == [
      "  D1",
      "    the chain starts here, and its grantors' title is only presumed",
      "  J1",
      "    lists no parcel, but names ANN",
    ]
  })
}

test "a search period may leave nothing to pull" with scenarios {
  input = fixed_index([
    "D1|1|19700101|WD|P1||OLD||ANN",
    "R1|1|19750101|REL|P1||BANK||ANN",
    "J1|1|19800101|JUDG|||ANN||CREDITOR",
  ])
  with_tool(() => {
    expect pulls_since(each("2000-02-29", "9999-12-31"), input, left_off: 3) == ["  none"]
  })
}

test "an old break or open mortgage stays on the list, with all of its reasons" with scenarios {
  input = fixed_index([
    "D1|1|19700101|WD|P1||OLD||ANN",
    "D1|2|||||||BOB",
    "D2|1|19710101|WD|P1||ZED||CY",
    "D2|2|||||||DEE",
    "M1|1|19720101|MTG|P1||ANN||BANK",
    "J1|1|19730101|JUDG|||ANN||CREDITOR",
  ])
  with_tool(() => {
    write_file("readings.txt", "parcel | P1\nJ1 | mortgage | | |\n")
    expect pulls_since("1997-01-01", input, left_off: 1, options: " --readings readings.txt") == [
      "  D2",
      "    break in the chain",
      "    grantees with no stated portion were given equal ones",
      "  J1",
      "    apparently open mortgage",
      "  M1",
      "    apparently open mortgage",
    ]
  })
}

test "an old document that may have sold or mortgaged the parcel stays on the list" with scenarios {
  input = fixed_index([
    "D1|1|19700101|WD|P1||OLD||ANN",
    "S1|1|19900101|SWD|P1||ANN||BOB",
    "M1|1|19960101|MTG||D1|ANN||BANK",
    "D9|1|19950101|QCD|||ANN||CY",
    "E1|1|19650101|EASE|P1||OLD||POWER CO",
    "A1|1|19850101|AFFD|P1||ANN",
    "J1|1|19800101|JUDG|||ANN||CREDITOR",
  ])
  with_tool(() => {
    expect pulls_since("1997-01-01", input, left_off: 4) == [
      "  D9",
      "    lists no parcel, but names ANN",
      "  M1",
      "    refers to this parcel's documents, but doesn't list the parcel",
      "  S1",
      "    not a deed, mortgage or release, so its effect is unknown",
    ]
  })
}

test "an old repeat, release of one borrower or sale stays, under an alias too" with scenarios {
  input = fixed_index([
    "D1|1|19700101|WD|P1||OLD||ANN",
    "D2|1|19800101|WD|P1|D1|ANN|1/2|BOB",
    "D3|1|19800201|WD|P1|D2|ANNIE|1/4|BOB",
    "M1|1|19850101|MTG|P1||ANN||BANK",
    "M1|2|||||BOB",
    "R1|1|19900101|REL||M1|BANK||ANNIE",
    "R2|1|19910101|REL||M1|BANK||ZED",
    "S1|1|19920101|SWD|P1||ANNIE||CY",
  ])
  with_tool(() => {
    write_file("aliases", "ANNIE = ANN\r\n")
    expect pulls_since("1997-01-01", input, left_off: 2, options: " --aliases aliases") == [
      "  D3",
      "    may be D2 recorded again",
      "  R1",
      "    release of M1, but it doesn't name every borrower",
      "  S1",
      "    not a deed, mortgage or release, so its effect is unknown",
    ]
  })
}

test "an old release of a share or of some borrowers stays, though it closes nothing"
    with scenarios {
  with_tool(() => {
    expect pulls_since("1997-01-01", futile_releases(), left_off: 4, options: " --owner OLD") == [
      "  M1",
      "    apparently open mortgage",
      "  R1",
      "    release of M1, but recorded before it",
      "  R3",
      "    release of M1, but only for other parcels",
    ]
  })
}

test "an old sale is left off if it's only found by name, or lists only another parcel"
    with scenarios {
  input = fixed_index([
    "D1|1|19700101|WD|P1||OLD||ANN",
    "M1|1|20050101|MTG|P1||ANN||BANK",
    "J1|1|20100101|JUDG||M1|ANN||CREDITOR",
    "S1|1|19800101|SWD|||ANN||BOB",
    "D7|1|19810101|WD|P2|D1|ANN||CY",
  ])
  with_tool(() => {
    expect pulls_since("1997-01-01", input, left_off: 2, options: " --owner OLD") == [
      "  J1",
      "    not a deed, mortgage or release, so its effect is unknown",
      "    lists no parcel, but names ANN",
      "  M1",
      "    apparently open mortgage",
    ]
  })
}

test "anything but one real date is refused as the start of the period" with scenarios {
  day = each(
    "19970229",
    "19971301",
    "19970100",
    "1997-01-01",
    "1997011",
    "199701011",
    "+1970101",
    "",
  )
  with_tool(() => {
    expect run_command("index P1 --since '{day}'")
      == refused(["--since {day}: expected a date as YYYYMMDD"])
  })
}

test "--since is refused if it has no value, or is given twice" with scenarios {
  with_tool(() => {
    run = run_command("index P1 --since{each("", " 19970101 --since 19970101")}")
    expect run.exit_code == 2
      and run.stdout.is_empty()
      and run.stderr.lines()[0].contains("--since")
  })
}

// It's of a share of one of P1's mortgages, or of one of its borrowers without the other.
fn Release.is_of_a_share_or_one_borrower(self, events: [Event]) -> Bool {
  @targets(events.size).any(target => {
    :mortgage(:this, borrower, coborrower) = events[target] else return false
    not @is_whole() or @leaves_out(borrower) != @leaves_out(coborrower else borrower)
  })
}

fn without_pulls(report: Str) -> Text {
  report.split_text("\n\n").filter(part => not part.starts_with("DOCUMENTS TO PULL")).join("\n\n")
}

test "a search period trims the list to pull as a plain model does" (
  history: List<(Event, Day, Bool)>,
) {
  events = history.map(each => each.0)
  var rows: List<Text> = [root_row], lines = "parcel|P1\n"
  var trimmable: List<Text> = ["ROOT"]
  for at, (event, day, is_read) in history {
    rows.append(event.rows(at, events.size).map(row => row.replace("20000101", day.cell)))
    if is_read { lines.add("{event.number(at)}|ok\n") }
    stays = match event {
      :deed(parcel, _, _, _, _, _) | :mortgage(parcel, _, _) => parcel == :blank
      :release(release) => release.is_of_a_share_or_one_borrower(events)
      :judgment(_) => false
    }

    if day is :eve and not stays { trimmable.push(event.number(at)) }
  }

  (whole, report) = whole_and_trimmed(rows, lines)
  unsettled =
    pulled_for(whole, "break in the chain") + pulled_for(whole, "apparently open mortgage")
  kept = printed_pulls(whole).filter(each => unsettled.has(each.0) or not trimmable.has(each.0))
  expect printed_pulls(report) == kept

  left_off =
    Set.of(printed_pulls(whole).map(each => each.0)).size - Set.of(kept.map(each => each.0)).size
  third_line =
    "Search period from 2000-01-01. Older documents left off the list to pull: {left_off}."
  expect without_pulls(report)
    == without_pulls(whole).replace("readings.\n", "readings.\n{third_line}\n")
}

test "a search period keeps just the old papers that may change the owners or their debts" (
  papers: List<Paper>,
) {
  (whole, trimmed) = reports_on(papers)
  owners = section_of(whole, "APPARENT OWNERS").map(line => line.cut_last(' ').1 else "")
  for at, paper in papers {
    reasons = reasons_for(whole, at)
    stays = paper.day != :eve
      or reasons.any(reason => reason is "break in the chain" | "apparently open mortgage")
      or reasons.any(reason => reason.ends_with("recorded again"))
      or (paper.code is :wd | :mtg and paper.parcel == :blank)
      or (reasons.any(reason => reason.starts_with("not a deed, mortgage or release"))
        and not paper.grantees.is_empty()
        and paper.grantors.any(name => owners.has(people[name.person])))
    expect reasons_for(trimmed, at) == if stays { reasons } else { [] }
  }
}
