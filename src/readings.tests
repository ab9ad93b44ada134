import ./fixtures { faults_of }
import ./fraction { Fraction }

fn refusal(file: [u8]) -> Text {
  faults_of(() => { _ = read_readings(file, "P1") })
}

test "case, spacing, blank lines and comments are ignored" {
  file = "\u{feff}# note\r\n PARCEL|p1 \r\n\n  \n# D2 | ok\n book  7 |OK\r\n#12|ok\n"
  expect read_readings(file, "P1") == [
    Reading { line: 6, number: "BOOK 7", finding: :ok },
    Reading { line: 7, number: "#12", finding: :ok },
  ]
}

test "a deed or a mortgage has a date and parties, any of which may be blank" {
  finding = each(Finding.deed, Finding.mortgage)
  file = "parcel | P1\nA | {finding.name} | 20000229 | pen\u{303}a = 2/6 ;b  c | D=1\nB|{finding.name}||\u{a0}|\n"
  expect read_readings(file, "P1") == [
    Reading {
      line: 2,
      number: "A",
      finding,
      recorded: Date.of(2000, 2, 29),
      grantors: [
        Party { name: "PEÑA", fraction: Fraction(1, 3) },
        Party { name: "B C", fraction: none },
      ],
      grantees: [Party { name: "D", fraction: Fraction.one() }],
    },
    Reading { line: 3, number: "B", finding },
  ]
}

test "an empty name or a malformed fraction is refused, on either side" {
  party = each("", "=1/2", "B=", "B=0", "B=3/2", "B=1/0", "B=0.5", "B=1/2=1/2")
  list = each("A; {party}", "{party} ;A")
  expect refusal("parcel | P1\nD1 | deed | | {each("{list} |", "| {list}")}\n")
    == "2: expected NAME or NAME=1/2, not \"{party}\""
}

test "a fraction may have any space around it, but no invisible character" {
  expect refusal("parcel | P1\nD1 | deed | | A =\u{a0}1/2 |\n") == "accepted"
  expect refusal("parcel | P1\nD1 | deed | | A=1/2\u{200b} |\n")
    == "2: expected NAME or NAME=1/2, not \"A=1/2\u{200b}\""
}

test "the first entry has to name the parcel" {
  expected = "the first entry has to be parcel | P1"
  expect refusal(each("", "\n", "# note\n")) == "1: {expected}"
  expect refusal("# note\n{each("D1 | ok", "parcel", "parcel |", "P1")}\n") == "2: {expected}"
  expect refusal("parcel | P11\n") == "1: these readings are for parcel P11, and not P1"
  expect refusal("parcel | P1\nparcel | P1\n").starts_with("2: expected NUMBER | ")
}

test "a malformed line is refused" {
  (line, message) = each(
    ("D1", "expected NUMBER | ok, void, deed, mortgage or release"),
    ("D1 | fine", "expected NUMBER | ok, void, deed, mortgage or release"),
    ("D1 | void | forged", "expected NUMBER | void"),
    ("D1 | ok |", "expected NUMBER | ok"),
    ("D1 | deed | |", "expected NUMBER | deed | DATE | GRANTORS | GRANTEES"),
    ("D1 | mortgage | | | |", "expected NUMBER | mortgage | DATE | BORROWERS | LENDERS"),
    ("D1 | deed | 20010229 | |", "expected a date as YYYYMMDD, not 20010229"),
    ("D1 | deed | 2001-01-01 | |", "expected a date as YYYYMMDD, not 2001-01-01"),
    ("R1 | release | M1", "expected NUMBER | release | DATE | MORTGAGES"),
    ("R1 | release | 1 | M1", "expected a date as YYYYMMDD, not 1"),
    ("R1 | release | | ", "no mortgages are listed"),
    ("R1 | release | | M1;", "a document number is empty"),
    ("R1 | release | | M1; M\u{200b}2", "a document number has an invisible character"),
    (" | ok", "a document number is empty"),
    ("D\u{200b}1 | ok", "a document number has an invisible character"),
    ("D1\t| ok", "the line has a tab or another control character"),
    ("# note\rD1 | ok", "the line has a tab or another control character"),
  )
  expect refusal("parcel | P1\n{line}\n") == "2: {message}"
}

test "all the malformed lines are reported, and so is a missing final newline" {
  expect refusal(concat(["parcel | P1", [0xff], "\n|ok\nD1 | ok\n", each("D2 | ok", "# end", " ")]))
    == """
      1: the line isn't UTF-8
      2: a document number is empty
      4: the last line doesn't end in a newline; was the file cut short?
      """
}
