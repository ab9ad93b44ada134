// Checks the examiner's readings against the index, and amends its documents to match them.
import ./index { Document, Index }
import ./input { BadLine, Damaged }
import ./readings { Reading }

// The numbers that the index references, but doesn't have.
fn missing_numbers(index: Index) -> Set<Text> {
  var missing = Set<Text>()
  for _, document in index {
    for number in document.references {
      if not index.has(number) { missing.add(number) }
    }
  }

  missing
}

// Why this reading can't be taken, after the `earlier` ones of the same document.
fn objection(reading: Reading, earlier: [Reading], index: Index, missing: Set<Text>) -> Text? {
  number = reading.number
  if earlier.first() is some(other) {
    return "{number} already has a reading, on line {other.line}"
  }

  if index.has(number) { return none }
  is_complete = match reading.finding {
    :ok | :void => {
      if missing.has(number) { return none }
      return "the index neither has nor references {number}"
    }
    :deed | :mortgage =>
      reading.recorded is not none and reading.grantors.size > 0 and reading.grantees.size > 0
  }

  if is_complete { none } else { "{number} isn't in the index, so no field can be blank" }
}

fn check(readings: [Reading], index: Index) {
  missing = missing_numbers(index)
  var taken = Map<Str, List<Reading>>(), bad_lines = List<BadLine>()
  for reading in readings {
    edit earlier = taken.get_or_insert(reading.number, [])
    if objection(reading, earlier, index, missing) is some(message) {
      bad_lines.push(BadLine { number: reading.line, message })
    } else {
      earlier.push(reading)
    }
  }

  if not bad_lines.is_empty() { fail Damaged { lines: bad_lines } }
}

// It keeps its references and parcels, so that the search is never narrowed.
fn amend(edit document: Document, reading: Reading, parcel: Str) {
  match reading.finding {
    :ok => return
    :void => {
      document.kind = :other
      return
    }
    :deed => document.kind = :deed
    :mortgage => document.kind = :mortgage
  }

  document.is_as_read = true
  document.parcels.push_unique(parcel)
  if reading.recorded is some(date) { document.recorded = date }
  if not reading.grantors.is_empty() { document.grantors = reading.grantors }
  if not reading.grantees.is_empty() { document.grantees = reading.grantees }
}

pub fn apply(edit index: Index, readings: [Reading], parcel: Str) {
  check(readings, index)
  for reading in readings {
    number = reading.number
    if not index.has(number) {
      if reading.finding is :ok | :void { continue }
      recorded = reading.recorded else panic("a blank date was refused")
      index[number] = Document { number, recorded, code: "NONE", kind: :other }
    }

    amend(edit index[number], reading, parcel)
  }
}
