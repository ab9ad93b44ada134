// Runs the command with readings: first what they do to the report, and then which are refused.
import server/scenarios { CommandResult, run_command, write_file }
import ./fixtures { after_joint_purchase, fixed_index, joint_mortgage, section_of }
import ./main { refused, run_with_readings, sample, with_tool }

test "a file with no readings only changes the second line, and adds an empty section"
    with scenarios {
  with_tool(() => {
    expected = run_command("index P1").stdout
      .replace("alone, for an examiner to verify", "and the examiner's readings")
    expect run_with_readings(sample(), ["parcel | P1"])
      == CommandResult { exit_code: 1, stdout: expected + "\nDOCUMENTS ALREADY READ\n  none\n" }
  })
}

test "a document that's been read leaves the list, unless it's a break or an open mortgage"
    with scenarios {
  index = joint_mortgage("M1") + after_joint_purchase([
    "10|1|20020101|WD|P1|404|ZED||CY",
    "10|2|||||||DEE",
    "9|1|20020101|LIEN|P1",
    "J1|1|20020101|JUDG|||ANN",
    "J2|1|20020101|JUDG|||BOB",
    "X|1|20020101|WD|P2",
  ])
  with_tool(() => {
    run = run_with_readings(index, [
      "parcel | P1", "X | ok", "M1 | ok", "404 | ok", "10 | ok", "9 | ok", "J1 | ok", "D1 | ok",
    ])
    expect run.exit_code == 1
    expect run.stdout.lines()[1] == "Made from the index and the examiner's readings."
    expect section_of(run.stdout, "DOCUMENTS TO PULL AND READ") == [
      "  10",
      "    break in the chain",
      "  J2",
      "    lists no parcel, but names BOB",
      "  M1",
      "    apparently open mortgage",
    ]
    expect section_of(run.stdout, "DOCUMENTS ALREADY READ")
      == ["  9  ok", "  10  ok", "  404  ok", "  D1  ok", "  J1  ok", "  M1  ok", "  X  ok"]
  })
}

test "a void document has no effect, but its parties are still searched for" with scenarios {
  index = joint_mortgage("M1") + joint_mortgage("M2") + after_joint_purchase([
    "D0|1|19990101|QCD|P1||FORGER||EVE",
    "R1|1|20020101|REL||M1|BANK",
    "R2|1|20020101|REL||M2|BANK",
    "J1|1|20040101|JUDG|||EVE||CREDITOR",
  ])
  expected = """
    DRAFT TITLE REPORT FOR PARCEL P1
    Made from the index and the examiner's readings.

    CHAIN OF OWNERS (0 breaks)
      Presumed owners before D1
        1  OLD
      D1  2000-01-01  WD
        from OLD: 1
        to   ANN: 1/2
        to   BOB: 1/2

    APPARENT OWNERS
      1/2  ANN
      1/2  BOB

    APPARENTLY OPEN MORTGAGES
      M1  2001-01-01  MTG
        borrower: ANN; BOB
        lender:   BANK

    RELEASED MORTGAGES
      none

    DOCUMENTS TO PULL AND READ
      D1
        the chain starts here, and its grantors' title is only presumed
      J1
        lists no parcel, but names EVE
      M1
        apparently open mortgage
      R2
        release of M2, which isn't a mortgage indexed to this parcel

    DOCUMENTS ALREADY READ
      D0  void
      M2  void
      R1  void

    """
  with_tool(() => {
    expect run_with_readings(index, ["parcel | P1", "D0 | void", "R1 | void", "M2 | void"])
      == CommandResult { stdout: expected }
  })
}

test "references to and from a void document are still followed" with scenarios {
  index = after_joint_purchase(["V|1|20010101|WD|P1|404|ZED||CY", "X|1|20020101|ASGN||V"])
  with_tool(() => {
    run = run_with_readings(index, ["parcel | P1", "V | void"])
    expect run.exit_code == 0
    expect section_of(run.stdout, "DOCUMENTS TO PULL AND READ")
        .filter(line => not line.starts_with("    "))
      == ["  404", "  D1", "  X"]
  })
}

test "a deed as read is judged like any other" with scenarios {
  index = joint_mortgage("M1") + after_joint_purchase([
    "D2|1|20030101|WD|P1||ANN||CY",
    "D3|1|20030201|WD|P1||ZED||CY",
    "R1|1|20020101|REL||M1|BANK|1/2",
  ])
  readings: List<Str> = [
    "parcel | P1",
    "D2 | deed | | ANNIE=1/4; BOB=2/3 | CY; DEE",
    "D3 | ok",
    "M1 | ok",
    "R1 | ok",
  ]
  expected = """
    DRAFT TITLE REPORT FOR PARCEL P1
    Made from the index and the examiner's readings.

    CHAIN OF OWNERS (2 breaks)
      Presumed owners before D1
        1  OLD
      D1  2000-01-01  WD
        from OLD: 1
        to   ANN: 1/2
        to   BOB: 1/2
      D2  2003-01-01  WD (as read)
        from ANN (indexed as ANNIE): 1/4, now holds 1/4
        BREAK: BOB conveys 2/3 but holds only 1/2
        to   CY: 1/8
        to   DEE: 1/8
      D3  2003-02-01  WD
        BREAK: ZED holds no share
        to   CY: nothing, now holds 1/8

    APPARENT OWNERS
      1/2  BOB
      1/4  ANN
      1/8  CY
      1/8  DEE

    APPARENTLY OPEN MORTGAGES
      M1  2001-01-01  MTG
        borrower: ANN; BOB
        lender:   BANK

    RELEASED MORTGAGES
      none

    DOCUMENTS TO PULL AND READ
      D1
        the chain starts here, and its grantors' title is only presumed
      D2
        break in the chain
      D3
        break in the chain
      M1
        apparently open mortgage

    DOCUMENTS ALREADY READ
      D2  deed
      D3  ok
      M1  ok
      R1  ok

    """
  with_tool(() => {
    write_file("aliases", "ANNIE = ANN\n")
    expect run_with_readings(index, readings, " --aliases aliases")
      == CommandResult { exit_code: 1, stdout: expected }
  })
}

test "a deed may be missing from the index, and a judgment may be a mortgage" with scenarios {
  index = after_joint_purchase([
    "D3|1|20030101|WD|P1|D2|CY||DEE|1",
    "J1|1|20040101|JUDG|||BOB||CREDITOR",
    "J2|1|20040101|JUDG|||DEE||CREDITOR",
    "J3|1|20040101|JUDG|||FAY||CREDITOR",
    "R1|1|20050101|SAT||J1|CREDITOR||BOB",
  ])
  readings: List<Str> = [
    "parcel | P1",
    "D2 | deed | 20020601 | ANN | CY=2/3; FAY=1/3",
    "J1 | mortgage | | |",
    "J2 | mortgage | | |",
  ]
  expected = """
    DRAFT TITLE REPORT FOR PARCEL P1
    Made from the index and the examiner's readings.

    CHAIN OF OWNERS (0 breaks)
      Presumed owners before D1
        1  OLD
      D1  2000-01-01  WD
        from OLD: 1
        to   ANN: 1/2
        to   BOB: 1/2
      D2  2002-06-01  NONE (as read)
        from ANN: 1/2
        to   CY: 1/3
        to   FAY: 1/6
      D3  2003-01-01  WD
        from CY: 1/3
        to   DEE: 1/3

    APPARENT OWNERS
      1/2  BOB
      1/3  DEE
      1/6  FAY

    APPARENTLY OPEN MORTGAGES
      J2  2004-01-01  JUDG (as read)
        borrower: DEE
        lender:   CREDITOR

    RELEASED MORTGAGES
      J1  2004-01-01  JUDG (as read)
        borrower: BOB
        lender:   CREDITOR
        release:  R1  2005-01-01  SAT

    DOCUMENTS TO PULL AND READ
      D1
        the chain starts here, and its grantors' title is only presumed
      J2
        apparently open mortgage
      J3
        lists no parcel, but names FAY

    DOCUMENTS ALREADY READ
      D2  deed
      J1  mortgage
      J2  mortgage

    """
  with_tool(() => {
    expect run_with_readings(index, readings) == CommandResult { stdout: expected }
  })
}

test "a deed that's read as earlier than the first gives the first owners, unless they're given"
    with scenarios {
  readings: List<Str> = ["parcel | P1", "D9 | deed | 19800101 | | OLD"]
  index = after_joint_purchase(["D9|1|20090101|MTG|P2||FIRST||BANK"])
  with_tool(() => {
    run = run_with_readings(index, readings)
    expect section_of(run.stdout, "CHAIN OF OWNERS (0 breaks)")[..3]
      == ["  Presumed owners before D9", "    1  FIRST", "  D9  1980-01-01  MTG (as read)"]
    expect section_of(run.stdout, "DOCUMENTS TO PULL AND READ") == ["  none"]

    given = run_with_readings(index, readings, " --owner OLD")
    expect given.exit_code == 1
    expect section_of(given.stdout, "DOCUMENTS TO PULL AND READ")
      == ["  D9", "    break in the chain"]
  })
}

test "a death, an odd deed and a foreclosure are read, and the chain is mended" with scenarios {
  index = fixed_index([
    "1985-100|1|19850301|WD|P1||HOLT E||REYES ANA",
    "1985-100|2|||||||REYES LUIS",
    "1985-101|1|19850301|MTG|P1||REYES ANA||FIRST BANK",
    "1985-101|2|||||REYES LUIS",
    "1990-7|1|19900101|ASGN||1985-101|FIRST BANK||MERIDIAN",
    "1998-3|1|19980505|AFFD|P1||REYES LUIS",
    "2001-5|1|20010101|WD|P1||REYES ANA||KIM J",
    "2001-9|1|20010201|SAT||1985-101|MERIDIAN||REYES ANA",
    "2001-9|2|||||||REYES LUIS",
    "2006-5|1|20060101|SWD|P1||KIM J||PATEL R",
    "2006-6|1|20060101|MTG|P1||PATEL R||APEX LOANS",
    "2010-1|1|20100101|SHD|P1||COUNTY SHERIFF||APEX LOANS",
    "2011-1|1|20110101|WD|P1||APEX LOANS||OBI N",
    "2011-2|1|20110101|MTG|P1||OBI N||CREDIT UNION",
    "2020-2|1|20200101|JUDG|||HOLT E||CREDITOR",
  ])
  var readings: List<Str> = [
    "parcel | P1",
    "1985-100 | ok",
    "1990-7 | ok",
    "2001-9 | ok",
    "# Joint tenants, and Luis died.",
    "1998-3 | deed | | | Reyes  Ana",
    "2006-5 | deed | | |",
    "2010-1 | release | | 2006-6",
    "2010-1 | deed | | PATEL R |",
    "2020-2 | void",
  ]
  if each(false, true) { readings[1..].reverse() }
  expected = """
    DRAFT TITLE REPORT FOR PARCEL P1
    Made from the index and the examiner's readings.

    CHAIN OF OWNERS (0 breaks)
      Presumed owners before 1985-100
        1  HOLT E
      1985-100  1985-03-01  WD
        from HOLT E: 1
        to   REYES ANA: 1/2
        to   REYES LUIS: 1/2
      1998-3  1998-05-05  AFFD (as read)
        from REYES LUIS: 1/2
        to   REYES ANA: 1/2, now holds 1
      2001-5  2001-01-01  WD
        from REYES ANA: 1
        to   KIM J: 1
      2006-5  2006-01-01  SWD (as read)
        from KIM J: 1
        to   PATEL R: 1
      2010-1  2010-01-01  SHD (as read)
        from PATEL R: 1
        to   APEX LOANS: 1
      2011-1  2011-01-01  WD
        from APEX LOANS: 1
        to   OBI N: 1

    APPARENT OWNERS
      1  OBI N

    APPARENTLY OPEN MORTGAGES
      2011-2  2011-01-01  MTG
        borrower: OBI N
        lender:   CREDIT UNION

    RELEASED MORTGAGES
      1985-101  1985-03-01  MTG
        borrower: REYES ANA; REYES LUIS
        lender:   FIRST BANK
        release:  2001-9  2001-02-01  SAT
      2006-6  2006-01-01  MTG
        borrower: PATEL R
        lender:   APEX LOANS
        release:  2010-1  2010-01-01  SHD (as read)

    DOCUMENTS TO PULL AND READ
      2011-2
        apparently open mortgage

    DOCUMENTS ALREADY READ
      1985-100  ok
      1990-7  ok
      1998-3  deed
      2001-9  ok
      2006-5  deed
      2010-1  deed, release
      2020-2  void

    """
  with_tool(() => {
    expect run_with_readings(index, readings) == CommandResult { stdout: expected }
  })
}

test "a release as read closes just the mortgages that it lists" with scenarios {
  index = joint_mortgage("M1") + joint_mortgage("M11") + after_joint_purchase([
    "M2|1|20030101|MTG|P1||ANN||BANK",
    "M2|2|||||BOB",
    "R1|1|20020101|REL||M1|BANK|1/2",
    "R1|2||||M9",
    "R2|1|20020101|REL||M1|BANK",
  ])
  readings: List<Str> = ["parcel | P1", "r1 | RELEASE | 20030101 | m11; M2", "R2 | release | | M11"]
  expected = """
    DRAFT TITLE REPORT FOR PARCEL P1
    Made from the index and the examiner's readings.

    CHAIN OF OWNERS (0 breaks)
      Presumed owners before D1
        1  OLD
      D1  2000-01-01  WD
        from OLD: 1
        to   ANN: 1/2
        to   BOB: 1/2

    APPARENT OWNERS
      1/2  ANN
      1/2  BOB

    APPARENTLY OPEN MORTGAGES
      M1  2001-01-01  MTG
        borrower: ANN; BOB
        lender:   BANK

    RELEASED MORTGAGES
      M11  2001-01-01  MTG
        borrower: ANN; BOB
        lender:   BANK
        release:  R2  2002-01-01  REL (as read)
      M2  2003-01-01  MTG
        borrower: ANN; BOB
        lender:   BANK
        release:  R1  2003-01-01  REL (as read)

    DOCUMENTS TO PULL AND READ
      D1
        the chain starts here, and its grantors' title is only presumed
      M1
        apparently open mortgage
      M9
        referenced by R1, but not in the index

    DOCUMENTS ALREADY READ
      R1  release
      R2  release

    """
  with_tool(() => {
    expect run_with_readings(index, readings) == CommandResult { stdout: expected }
  })
}

test "a release closes what its reading says, whatever was indexed" with scenarios {
  input = fixed_index([
    "D1|1|19700101|WD|P1||OLD||ANN",
    "M1|1|20050101|MTG|P1||ANN||BANK",
    "M2|1|20050101|MTG|P1||ANN||BANK",
    "M3|1|20050101|MTG|P1||ANN||BANK",
    "R1|1|20100101|REL||M1|BANK||ANN",
    "R2|1|20100101|REL||M2|BANK||ANN",
    "R3|1|20100101|REL|P2|M3|BANK||ANN",
  ])
  readings: List<Str> = [
    "parcel | P1",
    "R1 | deed | | ANN=1/4 | BOB",
    "R2 | ok",
    "R3 | release | | M3",
  ]
  expected = """
    DRAFT TITLE REPORT FOR PARCEL P1
    Made from the index and the examiner's readings.

    CHAIN OF OWNERS (0 breaks)
      First owners, as given
        1  OLD
      D1  1970-01-01  WD
        from OLD: 1
        to   ANN: 1
      R1  2010-01-01  REL (as read)
        from ANN: 1/4, now holds 3/4
        to   BOB: 1/4

    APPARENT OWNERS
      3/4  ANN
      1/4  BOB

    APPARENTLY OPEN MORTGAGES
      M1  2005-01-01  MTG
        borrower: ANN
        lender:   BANK

    RELEASED MORTGAGES
      M2  2005-01-01  MTG
        borrower: ANN
        lender:   BANK
        release:  R2  2010-01-01  REL
      M3  2005-01-01  MTG
        borrower: ANN
        lender:   BANK
        release:  R3  2010-01-01  REL (as read)

    DOCUMENTS TO PULL AND READ
      M1
        apparently open mortgage

    DOCUMENTS ALREADY READ
      R1  deed
      R2  ok
      R3  release

    """
  with_tool(() => {
    expect run_with_readings(input, readings, " --owner OLD") == CommandResult { stdout: expected }
  })
}

test "a number that starts with # may be read if the index has or references it" with scenarios {
  input = fixed_index([
    "D1|1|19700101|WD|P1||OLD||ANN",
    "D2|1|19800101|WD|P1|D1|ANN|1/2|BOB",
    "#3|1|19800201|WD|P1|D2|ANN|1/2|BOB",
    "M1|1|20050101|MTG|P1|#7|ANN||BANK",
  ])
  readings: List<Str> = [
    "parcel | P1",
    "#3 | void",
    "#7 | mortgage | 19990101 | ANN | BANK",
    "# R9 | release | 20150601 | M1",
  ]
  with_tool(() => {
    run = run_with_readings(input, readings, " --owner OLD")
    expect run.exit_code == 0
    expect section_of(run.stdout, "APPARENT OWNERS") == ["  1/2  ANN", "  1/2  BOB"]
    expect section_of(run.stdout, "DOCUMENTS TO PULL AND READ")
      == ["  #7", "    apparently open mortgage", "  M1", "    apparently open mortgage"]
    expect section_of(run.stdout, "DOCUMENTS ALREADY READ") == ["  #3  void", "  #7  mortgage"]
  })
}

test "readings that are missing or for another parcel give no report" with scenarios {
  with_tool(() => {
    expect run_command("index P1 --readings x") == refused(["\"x\": no such file or folder"])
    expect run_with_readings(after_joint_purchase([]), ["parcel | P2", "D1 | ok"])
      == refused(["readings.txt:1: these readings are for parcel P2, and not P1"])
  })
}

test "every reading that doesn't fit the index is refused, with its line" with scenarios {
  with_tool(() => {
    expect run_with_readings(sample(), [
      "parcel | P1",
      "D1 | ok",
      "",
      "M7 | {each("ok", "void")}",
      "d1 | {each("ok", "void")}",
    ])
      == refused([
        "readings.txt:4: the index neither has nor references M7",
        "readings.txt:5: D1 already has a reading, on line 2",
      ])
  })
}

test "a document that isn't in the index can have no blank field" with scenarios {
  fields = each("| ANN | CY", "20020101 | | CY", "20020101 | ANN |")
  with_tool(() => {
    index = after_joint_purchase(["L|1|20020101|LIEN|P1|404"])
    expect run_with_readings(index, ["parcel | P1", "404 | {each("deed", "mortgage")} | {fields}"])
      == refused(["readings.txt:2: 404 isn't in the index, so no field can be blank"])
  })
}

test "a parcel that only the readings list is still refused" with scenarios {
  with_tool(() => {
    index = fixed_index(["D1|1|20000101|WD|P2||ANN||BOB"])
    expect run_with_readings(index, ["parcel | P1", "D1 | deed | | |"])
      == refused(["no document in the index lists parcel P1"])
  })
}

test "a release of a later mortgage gives no report" with scenarios {
  index = joint_mortgage("M1") + after_joint_purchase([
    "M2|1|20030101|MTG|P1||ANN||BANK", "M2|2|||||BOB", "R1|1|20020101|REL||M1|BANK",
  ])
  with_tool(() => {
    expect run_with_readings(index, ["parcel | P1", "D1 | ok", "R1 | release | | M1; M2"])
      == refused(["readings.txt:3: M2 is dated after this release"])
  })
}

test "a reading that's commented out with no space is refused" with scenarios {
  input = fixed_index(["D1|1|19700101|WD|P1||OLD||ANN", "M1|1|20050101|MTG|P1||ANN||BANK"])
  readings: List<Str> = ["parcel | P1", "D1 | ok", "#R9 | release | 20150601 | M1"]
  with_tool(() => {
    expect run_with_readings(input, readings, " --owner OLD") == refused([
      "readings.txt:3: the index neither has nor references #R9; a comment needs a space after #",
    ])
  })
}
