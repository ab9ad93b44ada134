// Checks the examiner's readings against the index, and amends its documents to match them.
part proofs/amendments

import time { Date }
import ./index { Document, Index, is_by_number }
import ./input { BadLine, Damaged }
import ./parties { Party }
import ./readings { Reading, has_reading, is_read_as }

spec fn date_of(reading: Reading, indexed: Document?) -> Date? {
  reading.recorded else indexed?.recorded
}

// A document has one reading, or else a deed and a release whose dates agree.
spec fn can_both_stand(one: Reading, other: Reading, indexed: Document?) -> Bool {
  date_of(one, indexed) == date_of(other, indexed)
    and ((one.finding == :deed and other.finding == :release)
      or (one.finding == :release and other.finding == :deed))
}

spec fn stands_alone(reading: Reading) -> Bool {
  match reading.finding {
    :ok | :void => true
    :deed | :mortgage =>
      reading.recorded is not none and reading.grantors.size > 0 and reading.grantees.size > 0
    :release => reading.recorded is not none
  }
}

pub spec fn fit_together(readings: [Reading], index: Index) -> Bool {
  every j, reading in readings {
    (index.has(reading.number) or stands_alone(reading)) and every i in 0..j {
      if readings[i].number == reading.number {
        can_both_stand(readings[i], reading, index.get(reading.number))
      }
    }
  }
}

// It starts like a comment, and nothing in the index shows that it's a document's number.
pub spec fn is_struck_out(number: Str, index: Index) -> Bool {
  number.starts_with("#")
    and not index.has(number)
    and every _, document in index { not document.references.has(number) }
}

spec fn are_parties(parties: [Party], written: [Party], indexed: List<Party>?) -> Bool {
  if written.size > 0 { parties == written } else { indexed is some(found) and parties == found }
}

// The document is what this reading says, and is as indexed wherever the reading is blank.
spec fn is_applied(reading: Reading, indexed: Document?, amended: Document?, parcel: Str) -> Bool {
  if reading.finding == :ok { return amended == indexed }
  document = amended else return reading.finding == :void and indexed is none
  if reading.finding == :void {
    return indexed is some(before) and document == Document { ..before, kind: :void }
  }

  document.is_as_read
    and document.parcels.has(parcel)
    and date_of(reading, indexed) == document.recorded
    and if reading.finding == :release {
      document.released_as_read == reading.mortgages
    } else {
      document.kind == (if reading.finding == :deed { :deed } else { :mortgage })
        and are_parties(document.grantors, reading.grantors, indexed?.grantors)
        and are_parties(document.grantees, reading.grantees, indexed?.grantees)
    }
}

// A document that's as read is only what its readings say.
spec fn is_no_more_than(document: Document, readings: [Reading]) -> Bool {
  (document.released_as_read.size == 0 or is_read_as(readings, document.number, :release))
    and if document.is_as_read {
      match document.kind {
        :deed => is_read_as(readings, document.number, :deed)
        :mortgage => is_read_as(readings, document.number, :mortgage)
        :release => is_read_as(readings, document.number, :release)
        :other | :void => false
      }
    } else {
      true
    }
}

// It still has all that the search follows.
spec fn keeps_ties_of(document: Document, indexed: Document) -> Bool {
  document.references == indexed.references
    and every parcel in indexed.parcels { document.parcels.has(parcel) }
}

pub spec fn is_amended(amended: Index, indexed: Index, readings: [Reading], parcel: Str) -> Bool {
  (every reading in readings {
    is_applied(reading, indexed.get(reading.number), amended.get(reading.number), parcel)
  })
    and (every number: Text {
      has_reading(readings, number) or amended.get(number) == indexed.get(number)
    })
    and (every number, document in amended {
      document.number == number and is_no_more_than(document, readings)
    })
    and every number, before in indexed {
      amended.get(number) is some(document) and keeps_ties_of(document, before)
    }
}

// Each release lists only this parcel's mortgages, and none that's dated after it.
pub spec fn release_only_mortgages(readings: [Reading], index: Index, parcel: Str) -> Bool {
  every reading in readings {
    every number in reading.mortgages {
      index.get(number) is some(mortgage)
        and index.get(reading.number) is some(release)
        and mortgage.kind == :mortgage
        and mortgage.parcels.has(parcel)
        and mortgage.recorded <= release.recorded
    }
  }
}

// The numbers that the index references, but doesn't have.
fn missing_numbers(index: Index) -> Set<Text> {
  claim every number in result {
    any _, document in index { document.references.has(number) }
  }

  var missing = Set<Text>()
  for _, document in index {
    for number in document.references {
      if not index.has(number) { missing.add(number) }
    }
  }

  missing
}

fn is_foreclosure(one: Reading, other: Reading) -> Bool {
  (one.finding, other.finding) is (:deed, :release) | (:release, :deed)
}

// Why this reading can't be taken for a number that isn't in the index.
fn objection_if_missing(reading: Reading, referenced: Set<Text>) -> Text? {
  if reading.number.starts_with("#") and not referenced.has(reading.number) {
    return "the index neither has nor references {reading.number}; a comment needs a space after #"
  }

  has_no_blank = match reading.finding {
    :ok | :void => {
      if referenced.has(reading.number) { return none }
      return "the index neither has nor references {reading.number}"
    }
    :deed | :mortgage =>
      reading.recorded is not none and reading.grantors.size > 0 and reading.grantees.size > 0
    :release => reading.recorded is not none
  }

  if has_no_blank {
    none
  } else {
    "{reading.number} isn't in the index, so no field can be blank"
  }
}

// Why this reading can't be taken, after the `earlier` ones of the same document.
fn objection(reading: Reading, earlier: [Reading], index: Index, missing: Set<Text>) -> Text? {
  if earlier.first_where(each => not is_foreclosure(each, reading)) is some(other) {
    return "{reading.number} already has a reading, on line {other.line}"
  }

  indexed = index.get(reading.number)?.recorded
  if indexed is none and objection_if_missing(reading, missing) is some(message) { return message }

  date = reading.recorded else indexed
  other = try earlier.first_where(each => (each.recorded else indexed) != date)
  "the date doesn't agree with that of the {other.finding.name} on line {other.line}"
}

fn check(readings: [Reading], index: Index) {
  claim if succeeds { fit_together(readings, index) }
  claim if succeeds {
    every reading in readings { not is_struck_out(reading.number, index) }
  }

  missing = missing_numbers(index)
  var taken = Map<Str, List<Reading>>(), bad_lines = List<BadLine>()
  for at, reading in readings {
    invariant if bad_lines.is_empty() {
      fit_together(readings[..at], index)
        and every done in readings[..at] { taken.get(done.number) is some(same) and same.has(done) }
        and every done in readings[..at] { not is_struck_out(done.number, index) }
    }

    edit earlier = taken.get_or_insert(reading.number, [])
    if objection(reading, earlier, index, missing) is some(message) {
      bad_lines.push(BadLine { number: reading.line, message })
    } else {
      earlier.push(reading)
    }
  }

  if not bad_lines.is_empty() { fail Damaged { lines: bad_lines } }
}

// It keeps its references and parcels, so that the search is never narrowed.
fn amend(edit document: Document, reading: Reading, parcel: Str) {
  match reading.finding {
    :ok => return
    :void => {
      document.kind = :void
      return
    }
    :deed | :mortgage => {
      document.kind = if reading.finding is :deed { :deed } else { :mortgage }
      if not reading.grantors.is_empty() { document.grantors = reading.grantors }
      if not reading.grantees.is_empty() { document.grantees = reading.grantees }
    }
    :release => {
      // A foreclosure stays a deed, whichever of its readings comes first.
      if not document.is_as_read { document.kind = :release }
      document.released_as_read = reading.mortgages
    }
  }

  document.is_as_read = true
  document.parcels.push_unique(parcel)
  if reading.recorded is some(date) { document.recorded = date }
}

fn enter(edit index: Index, reading: Reading, parcel: Str) {
  proved require index.has(reading.number) or stands_alone(reading)
  claim is_entered(index, old index, reading, parcel)

  number = reading.number
  if not index.has(number) {
    if reading.finding is :ok | :void { return }
    recorded = reading.recorded else panic("a blank date was refused")
    index[number] = Document { number, recorded, code: "NONE", kind: :other }
  }

  amend(edit index[number], reading, parcel)
}

// Why a release can't be of this number, now that the index has been amended.
fn objection_to_release(release: Str, number: Str, index: Index, parcel: Str) -> Text? {
  if index.get(number) is some(mortgage) and mortgage.is_mortgage_of(parcel) {
    if mortgage.recorded <= index[release].recorded { return none }
    return "{number} is dated after this release"
  }

  "{number} isn't a mortgage of this parcel"
}

fn check_releases(readings: [Reading], index: Index, parcel: Str) {
  claim if succeeds { release_only_mortgages(readings, index, parcel) }

  bad_lines = readings.flat_map(reading => reading.mortgages.filter_map(number => {
    message = try objection_to_release(reading.number, number, index, parcel)
    some(BadLine { number: reading.line, message })
  }))

  if not bad_lines.is_empty() { fail Damaged { lines: bad_lines } }
}

// If it fails, some readings may have been applied.
pub fn apply(edit index: Index, readings: [Reading], parcel: Str) {
  proved require is_by_number(index) and every _, document in index { document.is_as_indexed() }
  claim if succeeds { fit_together(readings, old index) }
  claim if succeeds {
    every reading in readings { not is_struck_out(reading.number, old index) }
  }

  claim if succeeds { is_amended(index, old index, readings, parcel) }
  claim if succeeds { release_only_mortgages(readings, index, parcel) }

  check(readings, index)
  spec indexed = index
  for at, reading in readings {
    // Each reading so far has been applied, and nothing else has changed.
    invariant is_amended(index, indexed, readings[..at], parcel)

    // So a blank list of parties still means as indexed when its reading is reached.
    invariant keeps_parties(index, indexed, readings[..at])

    spec before = index
    enter(edit index, reading, parcel)
    proof one_more_reading(indexed, before, index, readings, at, parcel)
  }

  check_releases(readings, index, parcel)
}
