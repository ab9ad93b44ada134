// Assembles the lines of the index into documents.
part proofs/index

import time { Date }
import ./input { BadLine, Damaged, RawLine }
import ./layout { Heading, Line }
import ./parties { Party }

// A document is `other` if its code is unknown. Only a reading makes one `void`.
pub type Kind = deed | mortgage | release | other | void

table kind_of(code: Str) -> Kind {
  "DEED" or "WD" or "QCD" => :deed
  "MTG" or "DOT"          => :mortgage
  "REL" or "SAT"          => :release
  else                    => :other
}

pub data Document {
  number: Text,
  recorded: Date,
  code: Text,
  kind: Kind,
  parcels: List<Text> = [],
  references: List<Text> = [],
  grantors: List<Party> = [],
  grantees: List<Party> = [],
  is_as_read: Bool = false,           // The examiner has said what kind it is, whatever its code.
  released_as_read: List<Text> = [],  // The mortgages that its `release` reading lists.
}

// Just enough to name a document, which may itself be 999 lines long.
pub data Citation { number: Text, recorded: Date, code: Text, is_as_read: Bool }

pub fn Document.citation(self) -> Citation {
  Citation { number: @number, recorded: @recorded, code: @code, is_as_read: @is_as_read }
}

pub fn Document.is_mortgage_of(self, parcel: Str) -> Bool {
  @kind == :mortgage and @parcels.has(parcel)
}

pub fn Document.is_only_for_other_parcels(self, parcel: Str) -> Bool {
  not @parcels.is_empty() and not @parcels.has(parcel)
}

// One thing that a line says about its document.
spec type Entry = parcel(Text) | reference(Text) | grantor(Party) | grantee(Party)

spec fn says(line: Line, entry: Entry) -> Bool {
  match entry {
    :parcel(parcel) => line.parcel == parcel
    :reference(number) => line.reference == number
    :grantor(party) => line.grantor == party
    :grantee(party) => line.grantee == party
  }
}

// Whether it's what that many lines with this entry would leave. A party is kept once for each.
spec fn Document.reflects(self, entry: Entry, count: Int) -> Bool {
  match entry {
    :parcel(parcel) => @parcels.has(parcel) == (count > 0)
    :reference(number) => @references.has(number) == (count > 0)
    :grantor(party) => @grantors.count_of(party) == count
    :grantee(party) => @grantees.count_of(party) == count
  }
}

fn Document.add(edit self, line: Line) {
  claim @extends(old self, line)

  if line.parcel is some(parcel) { @parcels.push_unique(parcel) }
  if line.reference is some(reference) { @references.push_unique(reference) }
  if line.grantor is some(grantor) { @grantors.push(grantor) }
  if line.grantee is some(grantee) { @grantees.push(grantee) }
}

// Documents by number.
pub type Index = Map<Text, Document>

pub spec fn is_by_number(index: Index) -> Bool {
  every number, document in index { document.number == number }
}

// No reading has been applied to it.
pub spec fn Document.is_as_indexed(self) -> Bool { not @is_as_read and @released_as_read.size == 0 }

spec fn mentions(lines: [Line], number: Str, entry: Entry) -> Int {
  lines.count(line => line.document == number and says(line, entry))
}

spec fn opens(line: Line, document: Document) -> Bool {
  line.document == document.number
    and line.heading is some(heading)
    and heading.recorded == document.recorded
    and heading.code == document.code
    and kind_of(heading.code) == document.kind
    and document.is_as_indexed()
}

// It has all that the lines with its number say, and nothing else.
spec fn Document.is_made_of(self, lines: [Line]) -> Bool {
  (any line in lines { opens(line, self) })
    and every entry: Entry { @reflects(entry, mentions(lines, @number, entry)) }
}

spec fn is_assembled(index: Index, lines: [Line]) -> Bool {
  is_by_number(index)
    and (every line in lines { index.has(line.document) })
    and every _, document in index { document.is_made_of(lines) }
}

// A continuation line belongs to the document whose number it carries, wherever it is in the file.
fn attach_continuations(
  edit index: Index,
  take continuations: List<(Int, Line)>,
  headings: ProofOnly<List<Line>>,
) {
  proved require is_assembled(index, headings)
  claim if succeeds {
    is_assembled(index, headings + continuations.map(each => each.1))
  }

  spec unsorted = continuations
  continuations.sort_by_int(((_, line)) => line.sequence)
  spec sorted = continuations
  spec lines = sorted.map(each => each.1)
  var last_sequences = Map<Text, Int>(), bad_lines = List<BadLine>()
  for at, (number, line) in take continuations {
    invariant if bad_lines.is_empty() { is_assembled(index, headings + lines[..at]) }

    spec before = index
    edit document = index.get(line.document) else {
      bad_lines.push(BadLine { number, message: "document {line.document} has no line 1" })
      continue
    }

    last = last_sequences.put(line.document, line.sequence) else 1
    if line.sequence == last {
      bad_lines.push(BadLine { number, message: repeated(line) })
    } else if line.sequence != last + 1 {
      bad_lines.push(BadLine { number, message: "document {line.document} has no line {last + 1}" })
    }

    document.add(line)
    proof if bad_lines.is_empty() {
      one_more_continuation(before, index, headings + lines[..at], line)
    }

    prove headings + lines[..at] + [line] == headings + lines[..at + 1]
  }

  if not bad_lines.is_empty() {
    fail Damaged { lines: bad_lines.sorted_by(bad => bad.number) }
  }

  proof order_is_ignored(index, headings + lines, headings + unsorted.map(each => each.1))
}

fn repeated(line: Line) -> Text {
  "document {line.document} already has a line {line.sequence}"
}

fn Document.new(line: Line, heading: Heading) -> Document {
  proved require line.heading == heading
  claim opens(line, result)
  claim every entry: Entry {
    result.reflects(entry, if says(line, entry) { 1 } else { 0 })
  }

  var document = Document {
    number: line.document,
    recorded: heading.recorded,
    code: heading.code,
    kind: kind_of(heading.code),
  }

  document.add(line)
  document
}

fn read_line(raw: RawLine) -> Line { layout.parse_line(input.decode(raw.bytes)) }

fn readable(raw: RawLine) -> Line? {
  read_line(raw) catch _ { return none }
}

fn entry_line(raw: RawLine) -> Line? {
  if raw.is_comment() { none } else { readable(raw) }
}

// A comment is only skipped if it couldn't be the start of a document.
spec fn is_accounted_for(is_comment: Bool, line: Line?) -> Bool {
  if is_comment { line?.heading is none } else { line is not none }
}

// Any damage refuses the whole index, since an unreadable line could be about any parcel. It
// doesn't use `input.each_entry`, which would skip a document's first line that looks like a
// comment, and would fail before a missing final newline could be reported with the other faults.
pub fn read_index(file: [u8]) -> Index {
  // No line is dropped, or attached to the wrong document.
  spec raws = input.lines(file)
  claim if succeeds {
    every raw in raws { is_accounted_for(raw.is_comment(), readable(raw)) }
  }

  claim if succeeds {
    is_assembled(result, raws.filter_map(raw => entry_line(raw)))
  }

  claim if succeeds { is_by_number(result) }
  claim if succeeds {
    every _, document in result { document.is_as_indexed() }
  }

  // No line is read unless its end is there.
  claim if succeeds { file.is_empty() or file.last() == '\n' }

  var index = Map<Text, Document>()
  var continuations = List<(Int, Line)>()
  var bad_lines = List<BadLine>()
  spec var headings = List<Line>()
  spec var lines = List<Line>()
  for at, raw in input.lines(file) {
    invariant is_assembled(index, headings)
    invariant is_permutation(headings + continuations.map(each => each.1), lines)
    invariant if bad_lines.is_empty() { lines == raws[..at].filter_map(each => entry_line(each)) }
    invariant if bad_lines.is_empty() {
      every each in raws[..at] { is_accounted_for(each.is_comment(), readable(each)) }
    }

    if raw.is_comment() {
      if readable(raw)?.heading is not none {
        message = "this is a document's first line, but it starts like a comment"
        bad_lines.push(BadLine { number: raw.number, message })
      }

      continue
    }

    line = read_line(raw) catch problem {
      bad_lines.push(BadLine { number: raw.number, message: problem.message })
      continue
    }

    heading = line.heading else {
      spec lines = lines + [line]
      continuations.push((raw.number, line))
      continue
    }

    if index.has(line.document) {
      bad_lines.push(BadLine { number: raw.number, message: repeated(line) })
      continue
    }

    spec before = index
    index[line.document] = Document(line, heading)
    proof one_more_heading(before, index, headings, line)
    spec headings = headings + [line]
    spec lines = lines + [line]
  }

  if input.unfinished_line(file) is some(bad) { bad_lines.push(bad) }
  if not bad_lines.is_empty() { fail Damaged { lines: bad_lines } }
  spec attached = headings + continuations.map(each => each.1)
  attach_continuations(edit index, continuations, proof_only(headings))
  proof order_is_ignored(index, attached, lines)
  index
}

// Puts each run of digits after its length, so that "2001-999" sorts before "2001-1000". The length
// is a row of bytes that text never has, since a reading's number can be of any width.
pub fn sortable_number(number: Str) -> List<u8> {
  number.bytes.chunks_by(byte => byte.is_digit()).flat_map(run => {
    if not run[0].is_digit() { return concat([run]) }
    digits = run[run.skip(0, "0")..]
    concat(["0", List.filled(digits.size, u8(0xff)), digits])
  })
}

pub spec fn is_by_date(documents: [Document]) -> Bool {
  every j in 0..documents.size {
    every i in 0..j { documents[i].recorded <= documents[j].recorded }
  }
}

// By date, and within a day by number.
pub fn in_recording_order(documents: [Document]) -> List<Document> {
  claim is_permutation(result, documents) and is_by_date(result)

  documents.sorted_by(each => (each.recorded, sortable_number(each.number), each.number[..]))
}
