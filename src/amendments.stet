// Checks the examiner's readings against the index, and amends its documents to match them.
import ./index { Index }
import ./input { BadLine, Damaged }
import ./readings { Reading }

// The numbers that the index references, but doesn't have.
fn missing_numbers(index: Index) -> Set<Text> {
  var missing = Set<Text>()
  for _, document in index {
    for number in document.references {
      if not index.has(number) { missing.add(number) }
    }
  }

  missing
}

// Why this reading can't be taken, after the `earlier` ones of the same document.
fn objection(reading: Reading, earlier: [Reading], index: Index, missing: Set<Text>) -> Text? {
  number = reading.number
  if earlier.first() is some(other) {
    return "{number} already has a reading, on line {other.line}"
  }

  if index.has(number) or missing.has(number) { return none }
  "the index neither has nor references {number}"
}

fn check(readings: [Reading], index: Index) {
  missing = missing_numbers(index)
  var taken = Map<Str, List<Reading>>(), bad_lines = List<BadLine>()
  for reading in readings {
    edit earlier = taken.get_or_insert(reading.number, [])
    if objection(reading, earlier, index, missing) is some(message) {
      bad_lines.push(BadLine { number: reading.line, message })
    } else {
      earlier.push(reading)
    }
  }

  if not bad_lines.is_empty() { fail Damaged { lines: bad_lines } }
}

// A document keeps its references and parcels, so that the search is never narrowed.
fn amend(edit index: Index, reading: Reading) {
  match reading.finding {
    :ok => {}
    :void => if edit index.get(reading.number) is some(document) { document.kind = :other }
  }
}

pub fn apply(edit index: Index, readings: [Reading]) {
  check(readings, index)
  for reading in readings { amend(edit index, reading) }
}
