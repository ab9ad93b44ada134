// Assembles the lines of the index into documents.
import time { Date }
import ./input { BadLine, Damaged, Problem }
import ./layout { Line, Party }

pub type Kind = deed | mortgage | release | other

table kind_of(code: Str) -> Kind {
  "DEED" or "WD" or "QCD" => :deed
  "MTG" or "DOT"          => :mortgage
  "REL" or "SAT"          => :release
  else                    => :other
}

pub data Document {
  number: Text,
  recorded: Date,
  code: Text,
  kind: Kind,
  parcels: List<Text> = [],
  references: List<Text> = [],
  grantors: List<Party> = [],
  grantees: List<Party> = [],
}

pub fn Document.is_only_for_other_parcels(self, parcel: Str) -> Bool {
  not @parcels.is_empty() and not @parcels.has(parcel)
}

fn Document.add(edit self, line: Line) {
  if line.parcel is some(parcel) { @parcels.push_unique(parcel) }
  if line.reference is some(reference) { @references.push_unique(reference) }
  if line.grantor is some(grantor) { @grantors.push(grantor) }
  if line.grantee is some(grantee) { @grantees.push(grantee) }
}

// Documents by number.
pub type Index = Map<Text, Document>

// A continuation line belongs to the document whose number it carries, wherever it is in the file.
fn attach_continuations(edit index: Index, take continuations: List<(Int, Line)>) {
  continuations.sort_by_int(((_, line)) => line.sequence)
  var last_sequences = Map<Text, Int>(), bad_lines = List<BadLine>()
  for (number, line) in take continuations {
    edit document = index.get(line.document) else {
      bad_lines.push(BadLine { number, message: "document {line.document} has no line 1" })
      continue
    }

    last = last_sequences.put(line.document, line.sequence) else 1
    if line.sequence == last {
      bad_lines.push(BadLine { number, message: repeated(line) })
    } else if line.sequence != last + 1 {
      bad_lines.push(BadLine { number, message: "document {line.document} has no line {last + 1}" })
    }

    document.add(line)
  }

  if not bad_lines.is_empty() {
    fail Damaged { lines: bad_lines.sorted_by(bad => bad.number) }
  }
}

fn repeated(line: Line) -> Text {
  "document {line.document} already has a line {line.sequence}"
}

// Any damage refuses the whole index, since an unreadable line could be about any parcel.
pub fn read_index(file: [u8]) -> Index {
  var index = Map<Text, Document>(), continuations = List<(Int, Line)>()
  input.each_line(file, (number, text) => {
    line = layout.parse_line(text)
    heading = line.heading else {
      continuations.push((number, line))
      return
    }

    if index.has(line.document) { fail Problem { message: repeated(line) } }
    var document = Document {
      number: line.document,
      recorded: heading.recorded,
      code: heading.code,
      kind: kind_of(heading.code),
    }

    document.add(line)
    index[line.document] = document
  })

  attach_continuations(edit index, continuations)
  index
}

// Pads each run of digits, so that "2001-999" sorts before "2001-1000".
pub fn sortable_number(number: Str) -> List<u8> {
  number.bytes.chunks_by(byte => byte.is_digit()).flat_map(run => {
    padding = if run[0].is_digit() { max(layout.Field.document.last - run.size, 0) } else { 0 }
    concat(["0".repeat(padding), run])
  })
}

// By date, and within a day by number.
pub fn in_recording_order(documents: [Document]) -> List<Document> {
  claim is_permutation(result, documents)

  documents.sorted_by(each => (each.recorded, sortable_number(each.number), each.number[..]))
}
