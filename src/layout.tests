import unicode
import ./fixtures { fixed_line }
import ./fraction { Fraction }
import ./parties { parse_party }

fn refusal(text: Str) -> Text {
  _ = parse_line(text) catch problem { return problem.message }
  "accepted"
}

test "every field can be filled to its last column" {
  grantor = "Ñ".repeat(30)
  grantee = "B".repeat(30)
  row = "2001-0000001|001|20000229|DEED|14-21-101-001-0000|1999-0000009|"
    + "{grantor}|1000/3000|{grantee}|1111/2222"
  expect parse_line(fixed_line(row)) == Line {
    document: "2001-0000001",
    sequence: 1,
    heading: Heading { recorded: try Date.of(2000, 2, 29), code: "DEED" },
    parcel: "14-21-101-001-0000",
    reference: "1999-0000009",
    grantor: Party { name: grantor, fraction: Fraction(1, 3) },
    grantee: Party { name: grantee, fraction: Fraction(1, 2) },
  }
}

test "a continuation line may end early" {
  line = parse_line(fixed_line("d1|  2|||p2").trim_end())
  expect line.document == "D1" and line.sequence == 2 and line.parcel == "P2"
  expect line.heading is none and line.grantor is none and line.grantee is none
}

test "a bad field is named, with its columns" {
  (row, message) = each(
    ("|1|20010101|DEED", "1-12 (document): expected a document number"),
    ("D1|0|20010101|DEED", "14-16 (sequence): expected a number from 1 to 999"),
    ("D1||20010101|DEED", "14-16 (sequence): expected a number from 1 to 999"),
    ("D1|1|20010229|DEED", "18-25 (recorded): expected a date as YYYYMMDD"),
    ("D1|1|010101|DEED", "18-25 (recorded): expected a date as YYYYMMDD"),
    ("D1|1|20010101", "27-30 (code): expected a type code such as DEED"),
    ("D1|2|20010101", "18-25 (recorded): expected blanks on a continuation line"),
    ("D1|2||DEED", "27-30 (code): expected blanks on a continuation line"),
    ("D1|2||||||1/2", "64-93 (grantor): expected a name to go with the share"),
    ("D1|2|||||ANN|3/2", "95-103 (share): expected a fraction above 0 and at most 1"),
    ("D1|2|||||||BOB|1/0", "136-144 (portion): expected a fraction above 0 and at most 1"),
  )
  expect refusal(fixed_line(row)) == "columns {message}"
}

test "a line that has slipped or overrun is refused" {
  line = fixed_line("D1|1|20010101|DEED|P1||ANN||BOB|")
  expect refusal(" " + line) == "column 26 should be blank; is the line misaligned?"
  expect refusal(line + " X") == "there is text after column 144"
}

test "no field may run into the blank column after it" {
  column = each(13, 17, 26, 31, 50, 63, 94, 104, 135, 145)
  line = fixed_line("D1|1|20010101|DEED|P1||ANN||BOB|")
  expect refusal("{line[..column - 1]}X{line[column..]}")
    == "column {column} should be blank; is the line misaligned?"
}

test "a parcel with a zero-width space isn't taken for another parcel" {
  expect refusal("M1             1 20010101 MTG  P1\u{200b}")
    == "columns 32-49 (parcel): expected no invisible characters"
}

test "no invisible character is accepted in what ties a document to a parcel" {
  line = fixed_line("R1|1|20010101|REL|P1|M1")
  field = each(Field.document, Field.parcel, Field.reference)
  column = each(field.first, field.first + 2, field.last)
  for code in 0..0x110000 {
    char = Char.of(u32(code)) else continue
    if not unicode.is_default_ignorable(char) { continue }
    expect refusal("{line[..column - 1]}{char}{line[column..]}")
      == "columns {field.first}-{field.last} ({field.name}): expected no invisible characters"
  }
}

test "no invisible character is a part of a name, wherever it is" {
  (before, after) = each(("", "ÉVA B"), ("E", "\u{301}VA B"), ("ÉVA ", " B"), ("ÉVA B", ""))
  expected = Party { name: "ÉVA B", fraction: Fraction(1, 2) }
  for code in 0..0x110000 {
    char = Char.of(u32(code)) else continue
    if not unicode.is_default_ignorable(char) { continue }
    name = "{before}{char}{after}"
    line = parse_line(fixed_line("D1|2|||||{name}|1/2|{name}|1/2"))
    expect line.grantor == expected and line.grantee == expected
    expect parse_party("{name}=1/2") == expected
  }
}

test "a name with only invisible characters is blank" {
  name = each("\u{200b}", "\u{feff} \u{200c}")
  line = parse_line(fixed_line("D1|2|||||{name}||{name}"))
  expect line.grantor is none and line.grantee is none and parse_party(name) is none
  expect refusal(fixed_line("D1|2|||||{name}|1/2"))
    == "columns 64-93 (grantor): expected a name to go with the share"
}
