// The file in which the examiner records what the pulled documents say.
import time { Date }
import unicode
import ./input { BadLine, Damaged, Problem, RawLine }
import ./layout { parse_date }
import ./names { has_invisible_character, normalize, normalize_name }
import ./parties { Party, parse_party }

// What the examiner found a document to be.
pub table Finding | form: Str {
  ok              | "NUMBER | ok"
  void            | "NUMBER | void"
  deed            | "NUMBER | deed | DATE | GRANTORS | GRANTEES"
  mortgage        | "NUMBER | mortgage | DATE | BORROWERS | LENDERS"
  release         | "NUMBER | release | DATE | MORTGAGES"
}

// A date or a list of parties that was left blank means as indexed.
pub data Reading {
  line: Int,
  number: Text,
  finding: Finding,
  recorded: Date? = none,
  grantors: List<Party> = [],
  grantees: List<Party> = [],
  mortgages: List<Text> = [],
}

pub spec fn has_reading(readings: [Reading], number: Str) -> Bool {
  any reading in readings { reading.number == number }
}

pub spec fn is_read_as(readings: [Reading], number: Str, finding: Finding) -> Bool {
  any reading in readings { reading.number == number and reading.finding == finding }
}

fn parse_number(text: Str) -> Text {
  number = normalize(text)
  if number.is_empty() { fail Problem { message: "a document number is empty" } }
  if has_invisible_character(number) {
    fail Problem { message: "a document number has an invisible character" }
  }

  number
}

fn parse_date_or_blank(field: Str) -> Date? {
  text = normalize(field)
  if text.is_empty() { return none }
  parse_date(text) else fail Problem { message: "expected a date as YYYYMMDD, not {text}" }
}

fn parse_parties(field: Str) -> List<Party> {
  if normalize_name(field).is_empty() { return [] }

  // Capitals have to wait until a name has lost its invisible characters, or an accent could move.
  text = unicode.words(unicode.nfc(field)).join(" ")
  text.split(';').list().map(written => {
    parse_party(written)
      else fail Problem { message: "expected NAME or NAME=1/2, not \"{normalize(written)}\"" }
  })
}

fn parse_mortgages(field: Str) -> List<Text> {
  if normalize(field).is_empty() { fail Problem { message: "no mortgages are listed" } }
  field.split(';').list().map(parse_number)
}

fn parse_reading(raw: RawLine) -> Reading {
  fields = input.decode(raw.bytes).split('|').list()
  finding = Finding.from_name(normalize(fields.get(1) else "").lower_ascii())
    else fail Problem { message: "expected NUMBER | ok, void, deed, mortgage or release" }
  if fields.size != finding.form.count("|") + 1 {
    fail Problem { message: "expected {finding.form}" }
  }

  reading = Reading { line: raw.number, number: parse_number(fields[0]), finding }
  match finding {
    :ok | :void => reading
    :deed | :mortgage => Reading {
      ..reading,
      recorded: parse_date_or_blank(fields[2]),
      grantors: parse_parties(fields[3]),
      grantees: parse_parties(fields[4]),
    }
    :release => Reading {
      ..reading,
      recorded: parse_date_or_blank(fields[2]),
      mortgages: parse_mortgages(fields[3]),
    }
  }
}

fn readable(raw: RawLine) -> Reading? {
  parse_reading(raw) catch _ { return none }
}

fn no_parcel_line(parcel: Str) -> Text { "the first entry has to be parcel | {parcel}" }

fn check_parcel_line(raw: RawLine, parcel: Str) {
  (word, rest) = input.decode(raw.bytes).cut('|')
  named = normalize(rest else "")
  if normalize(word) != "PARCEL" or named.is_empty() {
    fail Problem { message: no_parcel_line(parcel) }
  }

  if named != parcel {
    fail Problem { message: "these readings are for parcel {named}, and not {parcel}" }
  }
}

// Returns the readings in the order of their lines. They haven't been compared with the index yet.
//
// It doesn't use `input.each_entry`, since the first entry is the parcel's even if it can't be
// decoded, and a missing final newline is reported with the other faults.
pub fn read_readings(file: [u8], parcel: Str) -> List<Reading> {
  // Every entry after the parcel's is a reading, and no line is read unless its end is there.
  spec raws = input.lines(file).filter(raw => not raw.is_comment())
  claim if succeeds { result.size == raws.size - 1 and file.last() == '\n' }
  claim if succeeds {
    every at, reading in result { readable(raws[at + 1]) == reading }
  }

  entries = input.lines(file).filter(raw => not raw.is_comment())
  var readings = List<Reading>(), bad_lines = List<BadLine>()
  if entries.is_empty() {
    bad_lines.push(BadLine { number: 1, message: no_parcel_line(parcel) })
  }

  for at, raw in entries {
    invariant if bad_lines.is_empty() {
      readings.size == max(at - 1, 0)
        and every i, each in readings { readable(raws[i + 1]) == each }
    }

    {
      if at == 0 { check_parcel_line(raw, parcel) } else { readings.push(parse_reading(raw)) }
    } catch problem {
      bad_lines.push(BadLine { number: raw.number, message: problem.message })
    }
  }

  if input.unfinished_line(file) is some(bad) { bad_lines.push(bad) }
  if not bad_lines.is_empty() { fail Damaged { lines: bad_lines } }
  readings
}
