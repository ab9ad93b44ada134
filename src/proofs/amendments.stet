// Lemmas that follow the readings into the index, one at a time.
part of amendments

// What one reading does to a document, which may already have the other half of a foreclosure.
spec fn is_step(after: Document?, before: Document?, reading: Reading, parcel: Str) -> Bool {
  if reading.finding is :ok | :void { return is_applied(reading, before, after, parcel) }
  document = after else return false
  is_applied(reading, before, after, parcel)
    and if before is some(earlier) {
      document.number == earlier.number
        and keeps_ties_of(document, earlier)
        and if reading.finding == :release {
          document.kind == (if earlier.is_as_read { earlier.kind } else { :release })
            and document.grantors == earlier.grantors
            and document.grantees == earlier.grantees
        } else {
          document.released_as_read == earlier.released_as_read
        }
    } else {
      document.number == reading.number
        and if reading.finding == :release {
          document.kind == :release
        } else {
          document.released_as_read.size == 0
        }
    }
}

spec fn is_entered(after: Index, before: Index, reading: Reading, parcel: Str) -> Bool {
  is_step(after.get(reading.number), before.get(reading.number), reading, parcel)
    and every other: Text {
      other == reading.number or after.get(other) == before.get(other)
    }
}

// A release leaves the indexed parties in place, for a deed's reading that may follow it.
spec fn keeps_parties(amended: Index, indexed: Index, readings: [Reading]) -> Bool {
  every number, before in indexed {
    is_read_as(readings, number, :deed)
      or is_read_as(readings, number, :mortgage)
      or (amended.get(number) is some(document)
        and document.grantors == before.grantors
        and document.grantees == before.grantees)
  }
}

proof fn one_more_reading(
  indexed: Index,
  before: Index,
  after: Index,
  readings: [Reading],
  at: Int,
  parcel: Str,
) {
  require 0 <= at < readings.size, fit_together(readings, indexed)
  require every _, document in indexed { document.is_as_indexed() }
  require is_amended(before, indexed, readings[..at], parcel)
  require keeps_parties(before, indexed, readings[..at])
  require is_entered(after, before, readings[at], parcel)
  claim is_amended(after, indexed, readings[..at + 1], parcel)
  claim keeps_parties(after, indexed, readings[..at + 1])
}
