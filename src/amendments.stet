// Checks the examiner's readings against the index, and amends its documents to match them.
import ./index { Document, Index }
import ./input { BadLine, Damaged }
import ./readings { Reading }

// The numbers that the index references, but doesn't have.
fn missing_numbers(index: Index) -> Set<Text> {
  var missing = Set<Text>()
  for _, document in index {
    for number in document.references {
      if not index.has(number) { missing.add(number) }
    }
  }

  missing
}

fn is_foreclosure(one: Reading, other: Reading) -> Bool {
  (one.finding, other.finding) is (:deed, :release) | (:release, :deed)
}

// Why this reading can't be taken for a number that isn't in the index.
fn objection_if_missing(reading: Reading, referenced: Set<Text>) -> Text? {
  has_no_blank = match reading.finding {
    :ok | :void => {
      if referenced.has(reading.number) { return none }
      return "the index neither has nor references {reading.number}"
    }
    :deed | :mortgage =>
      reading.recorded is not none and reading.grantors.size > 0 and reading.grantees.size > 0
    :release => reading.recorded is not none
  }

  if has_no_blank {
    none
  } else {
    "{reading.number} isn't in the index, so no field can be blank"
  }
}

// Why this reading can't be taken, after the `earlier` ones of the same document.
fn objection(reading: Reading, earlier: [Reading], index: Index, missing: Set<Text>) -> Text? {
  if earlier.first_where(each => not is_foreclosure(each, reading)) is some(other) {
    return "{reading.number} already has a reading, on line {other.line}"
  }

  indexed = index.get(reading.number)?.recorded
  if indexed is none and objection_if_missing(reading, missing) is some(message) { return message }

  date = reading.recorded else indexed
  other = try earlier.first_where(each => (each.recorded else indexed) != date)
  "the date doesn't agree with that of the {other.finding.name} on line {other.line}"
}

fn check(readings: [Reading], index: Index) {
  missing = missing_numbers(index)
  var taken = Map<Str, List<Reading>>(), bad_lines = List<BadLine>()
  for reading in readings {
    edit earlier = taken.get_or_insert(reading.number, [])
    if objection(reading, earlier, index, missing) is some(message) {
      bad_lines.push(BadLine { number: reading.line, message })
    } else {
      earlier.push(reading)
    }
  }

  if not bad_lines.is_empty() { fail Damaged { lines: bad_lines } }
}

// It keeps its references and parcels, so that the search is never narrowed.
fn amend(edit document: Document, reading: Reading, parcel: Str) {
  match reading.finding {
    :ok => return
    :void => {
      document.kind = :other
      return
    }
    :deed => document.kind = :deed
    :mortgage => document.kind = :mortgage
    :release => {
      // A foreclosure stays a deed, whichever of its readings comes first.
      if not document.is_as_read { document.kind = :release }
      document.released_as_read = reading.mortgages
    }
  }

  document.is_as_read = true
  document.parcels.push_unique(parcel)
  if reading.recorded is some(date) { document.recorded = date }
  if not reading.grantors.is_empty() { document.grantors = reading.grantors }
  if not reading.grantees.is_empty() { document.grantees = reading.grantees }
}

// Why a release can't be of this number, now that the index has been amended.
fn objection_to_release(release: Str, number: Str, index: Index, parcel: Str) -> Text? {
  if index.get(number) is some(mortgage)
      and mortgage.kind == :mortgage
      and mortgage.parcels.has(parcel) {
    if mortgage.recorded <= index[release].recorded { return none }
    return "{number} is dated after this release"
  }

  "{number} isn't a mortgage of this parcel"
}

fn check_releases(readings: [Reading], index: Index, parcel: Str) {
  bad_lines = readings.flat_map(reading => reading.mortgages.filter_map(number => {
    message = try objection_to_release(reading.number, number, index, parcel)
    some(BadLine { number: reading.line, message })
  }))

  if not bad_lines.is_empty() { fail Damaged { lines: bad_lines } }
}

// If it fails, some readings may have been applied.
pub fn apply(edit index: Index, readings: [Reading], parcel: Str) {
  check(readings, index)
  for reading in readings {
    number = reading.number
    if not index.has(number) {
      if reading.finding is :ok | :void { continue }
      recorded = reading.recorded else panic("a blank date was refused")
      index[number] = Document { number, recorded, code: "NONE", kind: :other }
    }

    amend(edit index[number], reading, parcel)
  }

  check_releases(readings, index, parcel)
}
