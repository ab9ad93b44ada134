// The columns of one line of the index.
import time { Date }
import ./fraction { parse_share }
import ./input { Problem }
import ./names { has_invisible_character, normalize, normalize_name }
import ./parties { Party }

// Columns count characters from 1. One blank column follows each field, which is how a line that
// has slipped sideways gets noticed.
pub table Field | first: Size | last: Size {
  document      | 1           | 12
  sequence      | 14          | 16
  recorded      | 18          | 25
  code          | 27          | 30
  parcel        | 32          | 49
  reference     | 51          | 62
  grantor       | 64          | 93
  share         | 95          | 103
  grantee       | 105         | 134
  portion       | 136         | 144
}

// What only a document's first line has.
pub data Heading { recorded: Date, code: Text }

pub data Line {
  document: Text,
  sequence: Int,
  heading: Heading?,
  parcel: Text?,
  reference: Text?,
  grantor: Party?,
  grantee: Party?,
} where sequence >= 1, (heading is not none) == (sequence == 1)

// Trailing blanks are optional, so a line may end before a field does.
fn read_field(chars: [Char], field: Field) -> Text? {
  var text = ""
  for at in field.first - 1..min(field.last, chars.size) { text.push_char(chars[at]) }
  value = if field is :grantor | :grantee { normalize_name(text) } else { normalize(text) }
  if value.is_empty() { none } else { value }
}

fn invalid(field: Field, expected: Str) -> Problem {
  Problem { message: "columns {field.first}-{field.last} ({field.name}): expected {expected}" }
}

// An invisible character would make a number or a parcel look like one that it doesn't match.
fn read_identifier(chars: [Char], field: Field) -> Text? {
  value = try read_field(chars, field)
  if has_invisible_character(value) { fail invalid(field, "no invisible characters") }
  value
}

fn check_alignment(chars: [Char]) {
  for field in Field.all {
    if chars.get(field.last) is some(gap) and gap != ' ' {
      fail Problem { message: "column {field.last + 1} should be blank; is the line misaligned?" }
    }
  }

  width = Field.portion.last
  if chars.size > width and chars[width..].any(char => char != ' ') {
    fail Problem { message: "there is text after column {width}" }
  }
}

pub fn parse_date(text: Str) -> Date? {
  if text.size != 8 { return none }
  digits = Int(try text.parse_digits(10))
  Date.of(digits / 10_000, digits / 100 % 100, digits % 100)
}

fn read_heading(chars: [Char], sequence: Int) -> Heading? {
  date = read_field(chars, :recorded)
  code = read_field(chars, :code)
  if sequence > 1 {
    if date is not none { fail invalid(:recorded, "blanks on a continuation line") }
    if code is not none { fail invalid(:code, "blanks on a continuation line") }
    return none
  }

  Heading {
    recorded: parse_date(date else "") else fail invalid(:recorded, "a date as YYYYMMDD"),
    code: code else fail invalid(:code, "a type code such as DEED"),
  }
}

fn read_party(chars: [Char], name_field: Field, fraction_field: Field) -> Party? {
  stated = read_field(chars, fraction_field)
  name = read_field(chars, name_field) else {
    if stated is not none {
      fail invalid(name_field, "a name to go with the {fraction_field.name}")
    }

    return none
  }

  text = stated else return Party { name, fraction: none }
  share = parse_share(text) else fail invalid(fraction_field, "a fraction above 0 and at most 1")
  Party { name, fraction: share }
}

fn read_sequence(chars: [Char]) -> Int? {
  sequence = try (try read_field(chars, :sequence)).parse_digits(10)
  if sequence >= 1 { Int(sequence) } else { none }
}

pub fn parse_line(text: Str) -> Line {
  chars = text.char_list()
  check_alignment(chars)
  document = read_identifier(chars, :document) else fail invalid(:document, "a document number")
  sequence = read_sequence(chars) else fail invalid(:sequence, "a number from 1 to 999")
  Line {
    document,
    sequence,
    heading: read_heading(chars, sequence),
    parcel: read_identifier(chars, :parcel),
    reference: read_identifier(chars, :reference),
    grantor: read_party(chars, :grantor, :share),
    grantee: read_party(chars, :grantee, :portion),
  }
}
