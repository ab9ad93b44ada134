// Generated documents with any parties and references, for the tests of why each one is pulled.
import ./fixtures { printed_pulls }
import ./histories { Day, Name, Parcel, root_row, whole_and_trimmed }

pub type PaperCode = wd | mtg | swd | judg | lien

pub type PaperReading = ok | void

pub type Names = List<Name> where it.size <= 2

// Anything but a release, with any parties and references. Its number is its position.
pub data Paper {
  code: PaperCode,
  parcel: Parcel,
  day: Day,
  references: List<u8>,
  grantors: Names,
  grantees: Names,
  reading: PaperReading?,
} where references.size <= 3

pub fn Paper.targets(self, paper_count: Int) -> List<Int> {
  Set.of(@references.map(each => Int(each) % paper_count)).keys()
}

// The reports on these papers, without a search period and with one.
pub fn reports_on(papers: [Paper]) -> (Text, Text) {
  var rows: List<Text> = [root_row], lines = "parcel|P1\n"
  for at, paper in papers {
    rows.push("{at}|1|{paper.day.cell}|{paper.code.name}|{paper.parcel.cell}")
    entries = paper.targets(papers.size).map(target => "|||{target}")
      + paper.grantors.map(name => "||||{name.name}")
      + paper.grantees.map(name => "||||||{name.name}")
    for line, cells in entries { rows.push("{at}|{line + 2}|{cells}") }
    if paper.reading is some(reading) { lines.add("{at}|{reading.name}\n") }
  }

  whole_and_trimmed(rows, lines)
}

pub fn reasons_for(report: Str, number: Int) -> List<Text> {
  printed_pulls(report).filter(each => each.0 == "{number}").map(each => each.1)
}

pub fn overlap(one: [Name], other: [Name]) -> Bool {
  one.any(name => other.any(each => each.person == name.person))
}
