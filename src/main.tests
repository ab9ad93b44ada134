// These tests run the real main on a simulated machine.
import server/scenarios { CommandResult, run_command, start_command, write_file }
import ./fixtures {
  after_joint_purchase, fixed_index, joint_mortgage, later_pulls, mortgages_under, section_of,
}

pub fn sample() -> Text {
  fixed_index([
    "D1|1|19900105|WD|P1||ANN||BOB|2/3",
    "D1|2|||P2||||SMITH MARY",
    "D2|1|19950607|QCD|P1||JONES MARY|1/12|BOB",
    "M1|1|19960101|MTG|P1||BOB||FIRST BANK",
    "M2|1|19970101|MTG|P1||BOB||FIRST BANK",
    "R1|1|19980101|REL||M2|FIRST BANK||BOB",
  ])
}

pub fn with_tool(scene: fn()) {
  scenarios.run(main, autostart: false, () => {
    write_file("index", sample())
    write_file("aliases", "Jones Mary = Smith Mary\n")
    scene()
  })
}

// Runs the tool for P1, with a file of readings that has these lines.
pub fn run_with_readings(index: Str, lines: [Str], options: Str = "") -> CommandResult {
  write_file("readings.txt", lines.map(line => "{line}\n").join(""))
  run_command("- P1 --readings readings.txt{options}", input: index)
}

pub fn refused(messages: [Str]) -> CommandResult {
  CommandResult { exit_code: 2, stderr: messages.map(each => "deedchain: {each}\n").join("") }
}

test "a sound chain is printed, with exit code 0" with scenarios {
  expected = """
    DRAFT TITLE REPORT FOR PARCEL P1
    Made from the index alone, for an examiner to verify.

    CHAIN OF OWNERS (0 breaks)
      Presumed owners before D1
        1  ANN
      D1  1990-01-05  WD
        from ANN: 1
        to   BOB: 2/3
        to   SMITH MARY: 1/3
      D2  1995-06-07  QCD
        from SMITH MARY (indexed as JONES MARY): 1/12, now holds 1/4
        to   BOB: 1/12, now holds 3/4

    APPARENT OWNERS
      3/4  BOB
      1/4  SMITH MARY

    APPARENTLY OPEN MORTGAGES
      M1  1996-01-01  MTG
        borrower: BOB
        lender:   FIRST BANK

    RELEASED MORTGAGES
      M2  1997-01-01  MTG
        borrower: BOB
        lender:   FIRST BANK
        release:  R1  1998-01-01  REL

    DOCUMENTS TO PULL AND READ
      D1
        the chain starts here, and its grantors' title is only presumed
      M1
        apparently open mortgage

    """
  with_tool(() => {
    expect run_command("index P1 --aliases aliases") == CommandResult { stdout: expected }
    expect run_command("- p1 --aliases aliases", input: sample())
      == CommandResult { stdout: expected }
  })
}

test "each kind of break is printed, with exit code 1" with scenarios {
  (row, expected) = each(
    ("ZED||CY", "BREAK: ZED holds no share\n    to   CY: nothing\n"),
    ("BOB|3/4|CY", "BREAK: BOB conveys 3/4 but holds only 2/3\n"),
    ("BOB", "BREAK: the index names no grantee\n"),
  )
  with_tool(() => {
    run = run_command("- P2", input: sample() + fixed_index(["D3|1|20000101|WD|P2||{row}"]))
    expect run.exit_code == 1 and run.stdout.contains("(1 break)") and run.stdout.contains(expected)
  })
}

test "a later sound deed doesn't clear a break's exit code" with scenarios {
  with_tool(() => {
    run = run_command("- P1", input: sample() + fixed_index(["D3|1|20000101|WD|P1||BOB||CY"]))
    expect run.exit_code == 1 and run.stdout.contains("(1 break)")
  })
}

test "bad input gives no report, and exit code 2" with scenarios {
  with_tool(() => {
    expect run_command("index P") == refused(["no document in the index lists parcel P"])
    expect run_command("- P1") == refused(["no document in the index lists parcel P1"])
    expect run_command("x P1") == refused(["\"x\": no such file or folder"])
    expect run_command("index P1 --aliases x") == refused(["\"x\": no such file or folder"])
    expect run_command("index P1 --aliases aliases --aliases aliases").exit_code == 2
    expect run_command("- P1", input: sample() + fixed_index(["D8|2", "D1|4"])) == refused([
      "standard input:7: document D8 has no line 1",
      "standard input:8: document D1 has no line 3",
    ])

    write_file("aliases", "A = B\nA = C\n")
    expect run_command("index P1 --aliases aliases")
      == refused(["aliases:2: A is already an alias of B"])
  })
}

test "with given owners, the first deed is judged like any other" with scenarios {
  with_tool(() => {
    half = run_command("index P1 --aliases aliases --owner ann=1/2 --owner 'Jones Mary = 1/4'")
    expect half.exit_code == 1 and half.stdout.contains("(0 breaks)")
    expect not half.stdout.contains("presumed")
    expect half.stdout.contains(
      "OWNERS\n  5/12  BOB\n   1/3  SMITH MARY\n   1/4  (unknown owner)\n"
    )

    stranger = run_command("index P2 --owner CY --owner DEE")
    expect stranger.exit_code == 1 and stranger.stdout.contains("BREAK: ANN holds no share")
    expect stranger.stdout.contains("as given\n    1/2  CY\n    1/2  DEE\n")
  })
}

test "impossible owners are refused" with scenarios {
  (owners, message) = each(
    ("A=0", "--owner A=0: expected NAME or NAME=1/2"),
    ("=1/2", "--owner =1/2: expected NAME or NAME=1/2"),
    ("A=1/2 --owner a", "--owner: someone with a share is given twice"),
    ("A=1/2 --owner B=2/3", "--owner: the shares come to more than the whole parcel"),
    ("A=1 --owner B", "--owner: the shares come to more than the whole parcel"),
  )
  with_tool(() => {
    expect run_command("index P1 --owner {owners}") == refused([message])
  })
}

// Changes one byte of a valid index, or truncates it there.
test "a damaged index is refused or reported on, without a crash" (position: u16, new_byte: u8?) {
  var file = sample().into_bytes()
  at = Int(position) % file.size
  if new_byte is some(byte) { file[at] = byte } else { file.truncate(at) }
  index = read_index(file) catch damaged {
    expect not damaged.lines.is_empty()
    return
  }

  findings = search.examine(index, "P1", Aliases()) else return
  expect report.render(findings).contains("APPARENT OWNERS")
}

test "a reader that goes away ends the tool with 141" with scenarios {
  with_tool(() => {
    process = start_command("index P1")
    process.close_output()
    expect process.wait_for_exit(1m) == 141
  })
}

test "an index that's cut inside its last line is refused" with scenarios {
  whole = joint_mortgage("M1")
    + joint_mortgage("M2")
    + joint_mortgage("M11")
    + after_joint_purchase(["R1|1|20020101|REL||M2|BANK", "R1|2||||M11"])
  cut = whole.trim_end().trim_suffix("1")
  message = "10: the last line doesn't end in a newline; was the file cut short?"
  with_tool(() => {
    write_file("cut", cut)
    expect run_command("cut P1") == refused(["cut:{message}"])
    expect run_command("- P1", input: cut) == refused(["standard input:{message}"])
  })
}

test "an unknown owner gives exit code 1, but isn't counted as a break" with scenarios {
  (input, owners) = each(
    (joint_mortgage("M1"), "  1  (unknown owner)"),
    (fixed_index(["D1|1|20000101|WD|P1||OLD|1/4|ANN"]), "  3/4  (unknown owner)\n  1/4  ANN"),
  )
  with_tool(() => {
    run = run_command("- P1", input: input)
    expect run.exit_code == 1 and run.stdout.contains("(0 breaks)")
    expect section_of(run.stdout, "APPARENT OWNERS") == owners.lines()
  })
}

test "exit code 0 means that the report has no break, and names all the owners" with scenarios {
  first = each("MTG|P1||ANN||BANK", "WD|P1||ANN||BOB", "WD|P1||ANN|999/1000|BOB", "WD|P1||||BOB")
  second = each("LIEN|P1", "WD|P1||BOB||CY", "WD|P1||ZED|1/3|CY")
  owners = each("", " --owner ANN", " --owner ANN=1/2", " --owner ANN=1/2 --owner BOB")
  with_tool(() => {
    input = fixed_index(["1|1|20000101|{first}", "2|1|20010101|{second}"])
    run = run_command("- P1{owners}", input: input)
    is_clean = not run.stdout.contains("BREAK: ")
      and section_of(run.stdout, "APPARENT OWNERS")
        .all(line => not line.contains("(unknown owner)"))
    expect run.exit_code == if is_clean { 0 } else { 1 }
  })
}

test "a mortgage that references the parcel's deed without listing the parcel is pulled"
    with scenarios {
  input = after_joint_purchase(["M1|1|20010101|MTG|{each("", "P2")}|D1|ANN||BANK", "M1|2|||||BOB"])
  with_tool(() => {
    run = run_command("- P1", input: input)
    expect run.exit_code == 0 and section_of(run.stdout, "APPARENTLY OPEN MORTGAGES") == ["  none"]
    expect later_pulls(run.stdout)
      == ["  M1", "    refers to this parcel's documents, but doesn't list the parcel"]
  })
}

test "a document that's been read leaves the list, unless it's a break or an open mortgage"
    with scenarios {
  index = joint_mortgage("M1") + after_joint_purchase([
    "10|1|20020101|WD|P1|404|ZED||CY",
    "10|2|||||||DEE",
    "9|1|20020101|LIEN|P1",
    "J1|1|20020101|JUDG|||ANN",
    "J2|1|20020101|JUDG|||BOB",
    "X|1|20020101|WD|P2",
  ])
  with_tool(() => {
    run = run_with_readings(index, [
      "parcel | P1", "X | ok", "M1 | ok", "404 | ok", "10 | ok", "9 | ok", "J1 | ok", "D1 | ok",
    ])
    expect run.exit_code == 1
    expect run.stdout.lines()[1] == "Made from the index and the examiner's readings."
    expect section_of(run.stdout, "DOCUMENTS TO PULL AND READ") == [
      "  10",
      "    break in the chain",
      "  J2",
      "    lists no parcel, but names BOB",
      "  M1",
      "    apparently open mortgage",
    ]
    expect section_of(run.stdout, "DOCUMENTS ALREADY READ")
      == ["  9  ok", "  10  ok", "  404  ok", "  D1  ok", "  J1  ok", "  M1  ok", "  X  ok"]
  })
}

test "a file with no readings only changes the second line, and adds an empty section"
    with scenarios {
  with_tool(() => {
    expected = run_command("index P1").stdout
      .replace("alone, for an examiner to verify", "and the examiner's readings")
    expect run_with_readings(sample(), ["parcel | P1"])
      == CommandResult { exit_code: 1, stdout: expected + "\nDOCUMENTS ALREADY READ\n  none\n" }
  })
}

test "readings that are missing or for another parcel give no report" with scenarios {
  with_tool(() => {
    expect run_command("index P1 --readings x") == refused(["\"x\": no such file or folder"])
    expect run_with_readings(after_joint_purchase([]), ["parcel | P2", "D1 | ok"])
      == refused(["readings.txt:1: these readings are for parcel P2, and not P1"])
  })
}

test "every reading that doesn't fit the index is refused, with its line" with scenarios {
  with_tool(() => {
    expect run_with_readings(sample(), [
      "parcel | P1",
      "D1 | ok",
      "",
      "M7 | {each("ok", "void")}",
      "d1 | {each("ok", "void")}",
    ])
      == refused([
        "readings.txt:4: the index neither has nor references M7",
        "readings.txt:5: D1 already has a reading, on line 2",
      ])
  })
}

test "a void document has no effect, but its parties are still searched for" with scenarios {
  index = joint_mortgage("M1") + joint_mortgage("M2") + after_joint_purchase([
    "D0|1|19990101|QCD|P1||FORGER||EVE",
    "R1|1|20020101|REL||M1|BANK",
    "R2|1|20020101|REL||M2|BANK",
    "J1|1|20040101|JUDG|||EVE||CREDITOR",
  ])
  expected = """
    DRAFT TITLE REPORT FOR PARCEL P1
    Made from the index and the examiner's readings.

    CHAIN OF OWNERS (0 breaks)
      Presumed owners before D1
        1  OLD
      D1  2000-01-01  WD
        from OLD: 1
        to   ANN: 1/2
        to   BOB: 1/2

    APPARENT OWNERS
      1/2  ANN
      1/2  BOB

    APPARENTLY OPEN MORTGAGES
      M1  2001-01-01  MTG
        borrower: ANN; BOB
        lender:   BANK

    RELEASED MORTGAGES
      none

    DOCUMENTS TO PULL AND READ
      D1
        the chain starts here, and its grantors' title is only presumed
      J1
        lists no parcel, but names EVE
      M1
        apparently open mortgage
      R2
        release of M2, which isn't a mortgage indexed to this parcel

    DOCUMENTS ALREADY READ
      D0  void
      M2  void
      R1  void

    """
  with_tool(() => {
    expect run_with_readings(index, ["parcel | P1", "D0 | void", "R1 | void", "M2 | void"])
      == CommandResult { stdout: expected }
  })
}

test "references to and from a void document are still followed" with scenarios {
  index = after_joint_purchase(["V|1|20010101|WD|P1|404|ZED||CY", "X|1|20020101|ASGN||V"])
  with_tool(() => {
    run = run_with_readings(index, ["parcel | P1", "V | void"])
    expect run.exit_code == 0
    expect section_of(run.stdout, "DOCUMENTS TO PULL AND READ")
        .filter(line => not line.starts_with("    "))
      == ["  404", "  D1", "  X"]
  })
}

test "a deed as read is judged like any other" with scenarios {
  index = joint_mortgage("M1") + after_joint_purchase([
    "D2|1|20030101|WD|P1||ANN||CY",
    "D3|1|20030201|WD|P1||ZED||CY",
    "R1|1|20020101|REL||M1|BANK|1/2",
  ])
  readings: List<Str> = [
    "parcel | P1",
    "D2 | deed | | ANNIE=1/4; BOB=2/3 | CY; DEE",
    "D3 | ok",
    "M1 | ok",
    "R1 | ok",
  ]
  expected = """
    DRAFT TITLE REPORT FOR PARCEL P1
    Made from the index and the examiner's readings.

    CHAIN OF OWNERS (2 breaks)
      Presumed owners before D1
        1  OLD
      D1  2000-01-01  WD
        from OLD: 1
        to   ANN: 1/2
        to   BOB: 1/2
      D2  2003-01-01  WD (as read)
        from ANN (indexed as ANNIE): 1/4, now holds 1/4
        BREAK: BOB conveys 2/3 but holds only 1/2
        to   CY: 1/8
        to   DEE: 1/8
      D3  2003-02-01  WD
        BREAK: ZED holds no share
        to   CY: nothing, now holds 1/8

    APPARENT OWNERS
      1/2  BOB
      1/4  ANN
      1/8  CY
      1/8  DEE

    APPARENTLY OPEN MORTGAGES
      M1  2001-01-01  MTG
        borrower: ANN; BOB
        lender:   BANK

    RELEASED MORTGAGES
      none

    DOCUMENTS TO PULL AND READ
      D1
        the chain starts here, and its grantors' title is only presumed
      D2
        break in the chain
      D3
        break in the chain
      M1
        apparently open mortgage

    DOCUMENTS ALREADY READ
      D2  deed
      D3  ok
      M1  ok
      R1  ok

    """
  with_tool(() => {
    write_file("aliases", "ANNIE = ANN\n")
    expect run_with_readings(index, readings, " --aliases aliases")
      == CommandResult { exit_code: 1, stdout: expected }
  })
}

test "a deed may be missing from the index, and a judgment may be a mortgage" with scenarios {
  index = after_joint_purchase([
    "D3|1|20030101|WD|P1|D2|CY||DEE|1",
    "J1|1|20040101|JUDG|||BOB||CREDITOR",
    "J2|1|20040101|JUDG|||DEE||CREDITOR",
    "J3|1|20040101|JUDG|||FAY||CREDITOR",
    "R1|1|20050101|SAT||J1|CREDITOR||BOB",
  ])
  readings: List<Str> = [
    "parcel | P1",
    "D2 | deed | 20020601 | ANN | CY=2/3; FAY=1/3",
    "J1 | mortgage | | |",
    "J2 | mortgage | | |",
  ]
  expected = """
    DRAFT TITLE REPORT FOR PARCEL P1
    Made from the index and the examiner's readings.

    CHAIN OF OWNERS (0 breaks)
      Presumed owners before D1
        1  OLD
      D1  2000-01-01  WD
        from OLD: 1
        to   ANN: 1/2
        to   BOB: 1/2
      D2  2002-06-01  NONE (as read)
        from ANN: 1/2
        to   CY: 1/3
        to   FAY: 1/6
      D3  2003-01-01  WD
        from CY: 1/3
        to   DEE: 1/3

    APPARENT OWNERS
      1/2  BOB
      1/3  DEE
      1/6  FAY

    APPARENTLY OPEN MORTGAGES
      J2  2004-01-01  JUDG (as read)
        borrower: DEE
        lender:   CREDITOR

    RELEASED MORTGAGES
      J1  2004-01-01  JUDG (as read)
        borrower: BOB
        lender:   CREDITOR
        release:  R1  2005-01-01  SAT

    DOCUMENTS TO PULL AND READ
      D1
        the chain starts here, and its grantors' title is only presumed
      J2
        apparently open mortgage
      J3
        lists no parcel, but names FAY

    DOCUMENTS ALREADY READ
      D2  deed
      J1  mortgage
      J2  mortgage

    """
  with_tool(() => {
    expect run_with_readings(index, readings) == CommandResult { stdout: expected }
  })
}

test "a document that isn't in the index can have no blank field" with scenarios {
  fields = each("| ANN | CY", "20020101 | | CY", "20020101 | ANN |")
  with_tool(() => {
    index = after_joint_purchase(["L|1|20020101|LIEN|P1|404"])
    expect run_with_readings(index, ["parcel | P1", "404 | {each("deed", "mortgage")} | {fields}"])
      == refused(["readings.txt:2: 404 isn't in the index, so no field can be blank"])
  })
}

test "a parcel that only the readings list is still refused" with scenarios {
  with_tool(() => {
    index = fixed_index(["D1|1|20000101|WD|P2||ANN||BOB"])
    expect run_with_readings(index, ["parcel | P1", "D1 | deed | | |"])
      == refused(["no document in the index lists parcel P1"])
  })
}

test "a deed that's read as earlier than the first gives the first owners, unless they're given"
    with scenarios {
  readings: List<Str> = ["parcel | P1", "D9 | deed | 19800101 | | OLD"]
  index = after_joint_purchase(["D9|1|20090101|MTG|P2||FIRST||BANK"])
  with_tool(() => {
    run = run_with_readings(index, readings)
    expect section_of(run.stdout, "CHAIN OF OWNERS (0 breaks)")[..3]
      == ["  Presumed owners before D9", "    1  FIRST", "  D9  1980-01-01  MTG (as read)"]
    expect section_of(run.stdout, "DOCUMENTS TO PULL AND READ") == ["  none"]

    given = run_with_readings(index, readings, " --owner OLD")
    expect given.exit_code == 1
    expect section_of(given.stdout, "DOCUMENTS TO PULL AND READ")
      == ["  D9", "    break in the chain"]
  })
}

test "a death, an odd deed and a foreclosure are read, and the chain is mended" with scenarios {
  index = fixed_index([
    "1985-100|1|19850301|WD|P1||HOLT E||REYES ANA",
    "1985-100|2|||||||REYES LUIS",
    "1985-101|1|19850301|MTG|P1||REYES ANA||FIRST BANK",
    "1985-101|2|||||REYES LUIS",
    "1990-7|1|19900101|ASGN||1985-101|FIRST BANK||MERIDIAN",
    "1998-3|1|19980505|AFFD|P1||REYES LUIS",
    "2001-5|1|20010101|WD|P1||REYES ANA||KIM J",
    "2001-9|1|20010201|SAT||1985-101|MERIDIAN||REYES ANA",
    "2001-9|2|||||||REYES LUIS",
    "2006-5|1|20060101|SWD|P1||KIM J||PATEL R",
    "2006-6|1|20060101|MTG|P1||PATEL R||APEX LOANS",
    "2010-1|1|20100101|SHD|P1||COUNTY SHERIFF||APEX LOANS",
    "2011-1|1|20110101|WD|P1||APEX LOANS||OBI N",
    "2011-2|1|20110101|MTG|P1||OBI N||CREDIT UNION",
    "2020-2|1|20200101|JUDG|||HOLT E||CREDITOR",
  ])
  var readings: List<Str> = [
    "parcel | P1",
    "1985-100 | ok",
    "1990-7 | ok",
    "2001-9 | ok",
    "# Joint tenants, and Luis died.",
    "1998-3 | deed | | | Reyes  Ana",
    "2006-5 | deed | | |",
    "2010-1 | release | | 2006-6",
    "2010-1 | deed | | PATEL R |",
    "2020-2 | void",
  ]
  if each(false, true) { readings[1..].reverse() }
  expected = """
    DRAFT TITLE REPORT FOR PARCEL P1
    Made from the index and the examiner's readings.

    CHAIN OF OWNERS (0 breaks)
      Presumed owners before 1985-100
        1  HOLT E
      1985-100  1985-03-01  WD
        from HOLT E: 1
        to   REYES ANA: 1/2
        to   REYES LUIS: 1/2
      1998-3  1998-05-05  AFFD (as read)
        from REYES LUIS: 1/2
        to   REYES ANA: 1/2, now holds 1
      2001-5  2001-01-01  WD
        from REYES ANA: 1
        to   KIM J: 1
      2006-5  2006-01-01  SWD (as read)
        from KIM J: 1
        to   PATEL R: 1
      2010-1  2010-01-01  SHD (as read)
        from PATEL R: 1
        to   APEX LOANS: 1
      2011-1  2011-01-01  WD
        from APEX LOANS: 1
        to   OBI N: 1

    APPARENT OWNERS
      1  OBI N

    APPARENTLY OPEN MORTGAGES
      2011-2  2011-01-01  MTG
        borrower: OBI N
        lender:   CREDIT UNION

    RELEASED MORTGAGES
      1985-101  1985-03-01  MTG
        borrower: REYES ANA; REYES LUIS
        lender:   FIRST BANK
        release:  2001-9  2001-02-01  SAT
      2006-6  2006-01-01  MTG
        borrower: PATEL R
        lender:   APEX LOANS
        release:  2010-1  2010-01-01  SHD (as read)

    DOCUMENTS TO PULL AND READ
      2011-2
        apparently open mortgage

    DOCUMENTS ALREADY READ
      1985-100  ok
      1990-7  ok
      1998-3  deed
      2001-9  ok
      2006-5  deed
      2010-1  deed, release
      2020-2  void

    """
  with_tool(() => {
    expect run_with_readings(index, readings) == CommandResult { stdout: expected }
  })
}

test "a release as read closes just the mortgages that it lists" with scenarios {
  index = joint_mortgage("M1") + joint_mortgage("M11") + after_joint_purchase([
    "M2|1|20030101|MTG|P1||ANN||BANK",
    "M2|2|||||BOB",
    "R1|1|20020101|REL||M1|BANK|1/2",
    "R1|2||||M9",
    "R2|1|20020101|REL||M1|BANK",
  ])
  readings: List<Str> = ["parcel | P1", "r1 | RELEASE | 20030101 | m11; M2", "R2 | release | | M11"]
  expected = """
    DRAFT TITLE REPORT FOR PARCEL P1
    Made from the index and the examiner's readings.

    CHAIN OF OWNERS (0 breaks)
      Presumed owners before D1
        1  OLD
      D1  2000-01-01  WD
        from OLD: 1
        to   ANN: 1/2
        to   BOB: 1/2

    APPARENT OWNERS
      1/2  ANN
      1/2  BOB

    APPARENTLY OPEN MORTGAGES
      M1  2001-01-01  MTG
        borrower: ANN; BOB
        lender:   BANK

    RELEASED MORTGAGES
      M11  2001-01-01  MTG
        borrower: ANN; BOB
        lender:   BANK
        release:  R2  2002-01-01  REL (as read)
      M2  2003-01-01  MTG
        borrower: ANN; BOB
        lender:   BANK
        release:  R1  2003-01-01  REL (as read)

    DOCUMENTS TO PULL AND READ
      D1
        the chain starts here, and its grantors' title is only presumed
      M1
        apparently open mortgage
      M9
        referenced by R1, but not in the index

    DOCUMENTS ALREADY READ
      R1  release
      R2  release

    """
  with_tool(() => {
    expect run_with_readings(index, readings) == CommandResult { stdout: expected }
  })
}

test "a release of a later mortgage gives no report" with scenarios {
  index = joint_mortgage("M1") + after_joint_purchase([
    "M2|1|20030101|MTG|P1||ANN||BANK", "M2|2|||||BOB", "R1|1|20020101|REL||M1|BANK",
  ])
  with_tool(() => {
    expect run_with_readings(index, ["parcel | P1", "D1 | ok", "R1 | release | | M1; M2"])
      == refused(["readings.txt:3: M2 is dated after this release"])
  })
}

test "an alias that follows a second byte order mark is approved" with scenarios {
  input = fixed_index(["D1|1|19700101|WD|P1||OLD||ANN", "J1|1|20100101|JUDG|||ANNIE||CREDITOR"])
  with_tool(() => {
    write_file("aliases", "\u{feff}BOBBY = BOB\r\n\u{feff}ANNIE = ANN\r\n")
    run = run_command("- P1 --owner OLD --aliases aliases", input: input)
    expect run.exit_code == 0
    expect section_of(run.stdout, "DOCUMENTS TO PULL AND READ")
      == ["  J1", "    lists no parcel, but names ANN"]
  })
}

test "an invisible character in a name doesn't hide a judgment" with scenarios {
  input = fixed_index([
    "D1|1|19700101|WD|P1||OLD||ANN\u{200b}",
    "J1|1|20100101|JUDG|||ANN||CREDITOR",
    "J2|1|20110101|JUDG|||BOB LEE\u{200d}||CREDITOR",
    "J3|1|20120101|JUDG|||AN N||CREDITOR",
  ])
  readings: List<Str> = ["parcel | P1", "X1 | deed | 20090101 | AN\u{ad}N=1/2 | BOB \u{200b} LEE"]
  expected = """
    DRAFT TITLE REPORT FOR PARCEL P1
    Made from the index and the examiner's readings.

    CHAIN OF OWNERS (0 breaks)
      First owners, as given
        1  OLD
      D1  1970-01-01  WD
        from OLD: 1
        to   ANN: 1
      X1  2009-01-01  NONE (as read)
        from ANN: 1/2, now holds 1/2
        to   BOB LEE: 1/2

    APPARENT OWNERS
      1/2  ANN
      1/2  BOB LEE

    APPARENTLY OPEN MORTGAGES
      none

    RELEASED MORTGAGES
      none

    DOCUMENTS TO PULL AND READ
      J1
        lists no parcel, but names ANN
      J2
        lists no parcel, but names BOB LEE

    DOCUMENTS ALREADY READ
      X1  deed

    """
  with_tool(() => {
    expect run_with_readings(input, readings, " --owner OLD\u{2060}")
      == CommandResult { stdout: expected }
  })
}

// A run that has a name in each place where one can be written. The last two are left blank.
fn run_with_names(names: [Text]) -> CommandResult {
  input = fixed_index([
    "D1|1|19700101|WD|P1||{names[0]}||{names[1]}",
    "D1|2|||||||{names[8]}",
    "D2|1|19800101|WD|P1||ZED||CY",
    "J1|1|20100101|JUDG|||{names[2]}",
  ])
  write_file("aliases", "{names[3]} = {names[4]}\n")
  readings: List<Str> = [
    "parcel | P1",
    "X1 | deed | 19750101 | {names[5]}=1/2 | ZED; {names[6]}",
    "D2 | deed | | {names[9]} | DEE",
  ]
  run_with_readings(input, readings, " --aliases aliases --owner '{names[7]}'")
}

table Invisible    | char: Char {
  zero_width_space | '\u{200b}'
  soft_hyphen      | '\u{ad}'
  byte_order_mark  | '\u{feff}'
  joiner           | '\u{200d}'
  non_joiner       | '\u{200c}'
  grapheme_joiner  | '\u{34f}'
  variation        | '\u{fe0f}'
  hangul_filler    | '\u{3164}'
  tag              | '\u{e0041}'
}

// Which name, where in it, and what's put there. This many still fit in the index's columns.
type Insertions = List<(u8, u8, Invisible)> where it.size <= 18

test "invisible characters in names change nothing that's printed" (insertions: Insertions)
    with scenarios {
  accented = "pen\u{303}a  α\u{345}\u{301}"
  clean: List<Text> = ["OLD", "ANNIE", accented, "ANNIE", "ANN", "ANN", accented, "OLD", "", " "]
  var names = clean.map(name => name.char_list())
  for (which, at, invisible) in insertions {
    edit name = names[Int(which) % names.size]
    name.insert(Int(at) % (name.size + 1), invisible.char)
  }

  with_tool(() => {
    expected = run_with_names(clean)
    expect expected.exit_code == 0 and expected.stdout.contains("J1\n    lists no parcel")
    expect run_with_names(names.map(chars => Text.from_chars(chars))) == expected
  })
}

test "a reading that's commented out with no space is refused" with scenarios {
  input = fixed_index(["D1|1|19700101|WD|P1||OLD||ANN", "M1|1|20050101|MTG|P1||ANN||BANK"])
  readings: List<Str> = ["parcel | P1", "D1 | ok", "#R9 | release | 20150601 | M1"]
  with_tool(() => {
    expect run_with_readings(input, readings, " --owner OLD") == refused([
      "readings.txt:3: the index neither has nor references #R9; a comment needs a space after #",
    ])
  })
}

test "a number that starts with # may be read if the index has or references it" with scenarios {
  input = fixed_index([
    "D1|1|19700101|WD|P1||OLD||ANN",
    "D2|1|19800101|WD|P1|D1|ANN|1/2|BOB",
    "#3|1|19800201|WD|P1|D2|ANN|1/2|BOB",
    "M1|1|20050101|MTG|P1|#7|ANN||BANK",
  ])
  readings: List<Str> = [
    "parcel | P1",
    "#3 | void",
    "#7 | mortgage | 19990101 | ANN | BANK",
    "# R9 | release | 20150601 | M1",
  ]
  with_tool(() => {
    run = run_with_readings(input, readings, " --owner OLD")
    expect run.exit_code == 0
    expect section_of(run.stdout, "APPARENT OWNERS") == ["  1/2  ANN", "  1/2  BOB"]
    expect section_of(run.stdout, "DOCUMENTS TO PULL AND READ")
      == ["  #7", "    apparently open mortgage", "  M1", "    apparently open mortgage"]
    expect section_of(run.stdout, "DOCUMENTS ALREADY READ") == ["  #3  void", "  #7  mortgage"]
  })
}
