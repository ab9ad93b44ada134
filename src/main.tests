// Runs the real main on a simulated machine. The helpers come first, and other files use them too.
// The tests here are of the exit code, `--owner` and bad input.
import server/scenarios { CommandResult, run_command, start_command, write_file }
import ./fixtures { after_joint_purchase, fixed_index, joint_mortgage, section_of }

pub fn sample() -> Text {
  fixed_index([
    "D1|1|19900105|WD|P1||ANN||BOB|2/3",
    "D1|2|||P2||||SMITH MARY",
    "D2|1|19950607|QCD|P1||JONES MARY|1/12|BOB",
    "M1|1|19960101|MTG|P1||BOB||FIRST BANK",
    "M2|1|19970101|MTG|P1||BOB||FIRST BANK",
    "R1|1|19980101|REL||M2|FIRST BANK||BOB",
  ])
}

pub fn with_tool(scene: fn()) {
  scenarios.run(main, autostart: false, () => {
    write_file("index", sample())
    write_file("aliases", "Jones Mary = Smith Mary\n")
    scene()
  })
}

// Runs the tool for P1, with a file of readings that has these lines.
pub fn run_with_readings(index: Str, lines: [Str], options: Str = "") -> CommandResult {
  write_file("readings.txt", lines.map(line => "{line}\n").join(""))
  run_command("- P1 --readings readings.txt{options}", input: index)
}

pub fn refused(messages: [Str]) -> CommandResult {
  CommandResult { exit_code: 2, stderr: messages.map(each => "deedchain: {each}\n").join("") }
}

test "a sound chain is printed, with exit code 0" with scenarios {
  expected = """
    DRAFT TITLE REPORT FOR PARCEL P1
    Made from the index alone, for an examiner to verify.

    CHAIN OF OWNERS (0 breaks)
      Presumed owners before D1
        1  ANN
      D1  1990-01-05  WD
        from ANN: 1
        to   BOB: 2/3
        to   SMITH MARY: 1/3
      D2  1995-06-07  QCD
        from SMITH MARY (indexed as JONES MARY): 1/12, now holds 1/4
        to   BOB: 1/12, now holds 3/4

    APPARENT OWNERS
      3/4  BOB
      1/4  SMITH MARY

    APPARENTLY OPEN MORTGAGES
      M1  1996-01-01  MTG
        borrower: BOB
        lender:   FIRST BANK

    RELEASED MORTGAGES
      M2  1997-01-01  MTG
        borrower: BOB
        lender:   FIRST BANK
        release:  R1  1998-01-01  REL

    DOCUMENTS TO PULL AND READ
      D1
        the chain starts here, and its grantors' title is only presumed
      M1
        apparently open mortgage

    """
  with_tool(() => {
    expect run_command("index P1 --aliases aliases") == CommandResult { stdout: expected }
    expect run_command("- p1 --aliases aliases", input: sample())
      == CommandResult { stdout: expected }
  })
}

test "each kind of break is printed, with exit code 1" with scenarios {
  (row, expected) = each(
    ("ZED||CY", "BREAK: ZED holds no share\n    to   CY: nothing\n"),
    ("BOB|3/4|CY", "BREAK: BOB conveys 3/4 but holds only 2/3\n"),
    ("BOB", "BREAK: the index names no grantee\n"),
  )
  with_tool(() => {
    run = run_command("- P2", input: sample() + fixed_index(["D3|1|20000101|WD|P2||{row}"]))
    expect run.exit_code == 1 and run.stdout.contains("(1 break)") and run.stdout.contains(expected)
  })
}

test "each defect of a deed is named, and moves nothing" with scenarios {
  input = fixed_index([
    "D0|1|19600101|WD|P1||||OLD",
    "D1|1|19700101|WD|P1||OLD||ANN",
    "D1|2|||||||BOB",
    "D2|1|19800101|QCD|P1||ANN",
    "D3|1|19810101|WD|P1||ANN||CY|1/2",
    "D3|2|||||||DEE|1/3",
    "D4|1|19820101|WD|P1||BOB|1/4|CY",
    "D4|2|||||BOB",
    "M1|1|19900101|DOT|P1||ANN",
  ])
  expected = """
    DRAFT TITLE REPORT FOR PARCEL P1
    Made from the index alone, for an examiner to verify.

    CHAIN OF OWNERS (4 breaks)
      Presumed owners before D1
        1  OLD
      D0  1960-01-01  WD
        BREAK: the index names no grantor
      D1  1970-01-01  WD
        from OLD: 1
        to   ANN: 1/2
        to   BOB: 1/2
      D2  1980-01-01  QCD
        BREAK: the index names no grantee
      D3  1981-01-01  WD
        BREAK: the grantees' portions don't total one
      D4  1982-01-01  WD
        BREAK: someone is listed twice on one side, with a fraction

    APPARENT OWNERS
      1/2  ANN
      1/2  BOB

    APPARENTLY OPEN MORTGAGES
      M1  1990-01-01  DOT
        borrower: ANN
        lender:   (not indexed)

    RELEASED MORTGAGES
      none

    DOCUMENTS TO PULL AND READ
      D0
        break in the chain
      D1
        the chain starts here, and its grantors' title is only presumed
        grantees with no stated portion were given equal ones
      D2
        break in the chain
      D3
        break in the chain
      D4
        break in the chain
      M1
        apparently open mortgage

    """
  with_tool(() => {
    expect run_command("- P1", input: input) == CommandResult { exit_code: 1, stdout: expected }
  })
}

test "a later sound deed doesn't clear a break's exit code" with scenarios {
  with_tool(() => {
    run = run_command("- P1", input: sample() + fixed_index(["D3|1|20000101|WD|P1||BOB||CY"]))
    expect run.exit_code == 1 and run.stdout.contains("(1 break)")
  })
}

test "an unknown owner gives exit code 1, but isn't counted as a break" with scenarios {
  (input, owners) = each(
    (joint_mortgage("M1"), "  1  (unknown owner)"),
    (fixed_index(["D1|1|20000101|WD|P1||OLD|1/4|ANN"]), "  3/4  (unknown owner)\n  1/4  ANN"),
  )
  with_tool(() => {
    run = run_command("- P1", input: input)
    expect run.exit_code == 1 and run.stdout.contains("(0 breaks)")
    expect section_of(run.stdout, "APPARENT OWNERS") == owners.lines()
  })
}

test "exit code 0 means that the report has no break, and names all the owners" with scenarios {
  first = each("MTG|P1||ANN||BANK", "WD|P1||ANN||BOB", "WD|P1||ANN|999/1000|BOB", "WD|P1||||BOB")
  second = each("LIEN|P1", "WD|P1||BOB||CY", "WD|P1||ZED|1/3|CY")
  owners = each("", " --owner ANN", " --owner ANN=1/2", " --owner ANN=1/2 --owner BOB")
  with_tool(() => {
    input = fixed_index(["1|1|20000101|{first}", "2|1|20010101|{second}"])
    run = run_command("- P1{owners}", input: input)
    is_clean = not run.stdout.contains("BREAK: ")
      and section_of(run.stdout, "APPARENT OWNERS")
        .all(line => not line.contains("(unknown owner)"))
    expect run.exit_code == if is_clean { 0 } else { 1 }
  })
}

test "a reader that goes away ends the tool with 141" with scenarios {
  with_tool(() => {
    process = start_command("index P1")
    process.close_output()
    expect process.wait_for_exit(1m) == 141
  })
}

test "with given owners, the first deed is judged like any other" with scenarios {
  with_tool(() => {
    half = run_command("index P1 --aliases aliases --owner ann=1/2 --owner 'Jones Mary = 1/4'")
    expect half.exit_code == 1 and half.stdout.contains("(0 breaks)")
    expect not half.stdout.contains("presumed")
    expect half.stdout.contains(
      "OWNERS\n  5/12  BOB\n   1/3  SMITH MARY\n   1/4  (unknown owner)\n"
    )

    stranger = run_command("index P2 --owner CY --owner DEE")
    expect stranger.exit_code == 1 and stranger.stdout.contains("BREAK: ANN holds no share")
    expect stranger.stdout.contains("as given\n    1/2  CY\n    1/2  DEE\n")
  })
}

test "given owners start a chain whose index is unsorted, in small letters and in CR LF"
    with scenarios {
  rows = fixed_index([
    "12-1000|1|20010101|qcd|p1||ann||cy",
    "12-999|2|||||||bob",
    "12-999|1|20010101|wd|p1||old||ann|2/3",
  ])
  input = "# exported 1 march\n\n{rows}".replace("\n", "\r\n")
  expected = """
    DRAFT TITLE REPORT FOR PARCEL P1
    Made from the index alone, for an examiner to verify.

    CHAIN OF OWNERS (0 breaks)
      First owners, as given
        3/4  OLD
        1/4  ELDER
      12-999  2001-01-01  WD
        from OLD: 3/4
        to   ANN: 1/2
        to   BOB: 1/4
      12-1000  2001-01-01  QCD
        from ANN: 1/2
        to   CY: 1/2

    APPARENT OWNERS
      1/2  CY
      1/4  BOB
      1/4  ELDER

    APPARENTLY OPEN MORTGAGES
      none

    RELEASED MORTGAGES
      none

    DOCUMENTS TO PULL AND READ
      none

    """
  with_tool(() => {
    expect run_command("- p1 --owner OLD=3/4 --owner ELDER", input: input)
      == CommandResult { stdout: expected }
  })
}

test "impossible owners are refused" with scenarios {
  (owners, message) = each(
    ("A=0", "--owner A=0: expected NAME or NAME=1/2"),
    ("=1/2", "--owner =1/2: expected NAME or NAME=1/2"),
    ("A=1/2 --owner a", "--owner: someone with a share is given twice"),
    ("A=1/2 --owner B=2/3", "--owner: the shares come to more than the whole parcel"),
    ("A=1 --owner B", "--owner: the shares come to more than the whole parcel"),
  )
  with_tool(() => {
    expect run_command("index P1 --owner {owners}") == refused([message])
  })
}

test "bad input gives no report, and exit code 2" with scenarios {
  with_tool(() => {
    expect run_command("index P") == refused(["no document in the index lists parcel P"])
    expect run_command("- P1") == refused(["no document in the index lists parcel P1"])
    expect run_command("x P1") == refused(["\"x\": no such file or folder"])
    expect run_command("index P1 --aliases x") == refused(["\"x\": no such file or folder"])
    expect run_command("index P1 --aliases aliases --aliases aliases").exit_code == 2
    expect run_command("- P1", input: sample() + fixed_index(["D8|2", "D1|4"])) == refused([
      "standard input:7: document D8 has no line 1",
      "standard input:8: document D1 has no line 3",
    ])

    write_file("aliases", "A = B\nA = C\n")
    expect run_command("index P1 --aliases aliases")
      == refused(["aliases:2: A is already an alias of B"])
  })
}

test "a mark of direction or a gap refuses the index, with its file and line" with scenarios {
  (row, message) = each(
    (
      "J1|1|20100101|JUDG|||ANN\u{200e}||CREDITOR",
      "the line has a tab or another control character",
    ),
    ("D1|3|||||||CY", "document D1 has no line 2"),
  )
  with_tool(() => {
    write_file("index.txt", fixed_index(["D1|1|19700101|WD|P1||OLD||ANN", row]))
    expect run_command("index.txt P1") == refused(["index.txt:2: {message}"])
  })
}

test "an index that's cut inside its last line is refused" with scenarios {
  whole = joint_mortgage("M1")
    + joint_mortgage("M2")
    + joint_mortgage("M11")
    + after_joint_purchase(["R1|1|20020101|REL||M2|BANK", "R1|2||||M11"])
  cut = whole.trim_end().trim_suffix("1")
  message = "10: the last line doesn't end in a newline; was the file cut short?"
  with_tool(() => {
    write_file("cut", cut)
    expect run_command("cut P1") == refused(["cut:{message}"])
    expect run_command("- P1", input: cut) == refused(["standard input:{message}"])
  })
}

// Changes one byte of a valid index, or truncates it there.
test "a damaged index is refused or reported on, without a crash" (position: u16, new_byte: u8?) {
  var file = sample().into_bytes()
  at = Int(position) % file.size
  if new_byte is some(byte) { file[at] = byte } else { file.truncate(at) }
  index = read_index(file) catch damaged {
    expect not damaged.lines.is_empty()
    return
  }

  findings = search.examine(index, "P1", Aliases()) else return
  expect report.render(findings).contains("APPARENT OWNERS")
}
