// Generated histories of a parcel, and their rows in the index, for the models to work from.
import time { Date }
import ./fixtures { fixed_index }
import ./index { read_index }
import ./names { read_aliases }
import ./period
import ./readings { read_readings }
import ./report { render }
import ./search

// ANNIE is an approved alias of ANN. ANNE is someone else.
pub table Name | person: Size {
  ann          | 0
  annie        | 0
  anne         | 1
  bob          | 2
}

pub const people: List<Str> = ["ANN", "ANNE", "BOB"]

pub table Parcel | cell: Str {
  this           | "P1"
  other          | "P2"
  blank          | ""
}

pub type Sixths = u64 where 1 <= it <= 6

pub type Event =
  | deed(Parcel, grantor: Name, share: Sixths?, cosigner: Name?, grantee: Name, partner: Name?)
  | mortgage(Parcel, borrower: Name, coborrower: Name?)
  | release(Release)
  | judgment(debtor: Name)

pub data Release {
  parcel: Parcel,
  target: u8,
  second_target: u8?,
  share: Sixths?,
  grantees: List<(Name, Sixths?)>,
} where grantees.size <= 3

pub fn Release.targets(self, event_count: Int) -> List<Int> {
  [@target, @second_target else @target].map(each => Int(each) % event_count)
}

pub fn Release.is_whole(self) -> Bool {
  (@share else 6) == 6 and @grantees.all(((_, portion)) => (portion else 6) == 6)
}

pub fn Release.leaves_out(self, borrower: Name) -> Bool {
  not @grantees.is_empty() and @grantees.all(((name, _)) => name.person != borrower.person)
}

pub fn fraction_cell(stated: Sixths?) -> Text { stated.map(sixths => "{sixths}/6") else "" }

// Who signs a deed. Someone who is listed twice with a share would make it ambiguous.
pub fn signers(grantor: Name, share: Sixths?, cosigner: Name?) -> List<(Name, Sixths?)> {
  var grantors: List<(Name, Sixths?)> = [(grantor, share)]
  if cosigner is some(second) and second.person != grantor.person { grantors.push((second, none)) }
  grantors
}

pub fn Event.number(self, at: Int) -> Text {
  if self is :judgment(_) { "J{at}" } else { "{at}" }
}

pub fn Event.rows(self, at: Int, event_count: Int) -> List<Text> {
  var rows = List<Text>()
  match self {
    :deed(parcel, grantor, share, cosigner, grantee, partner) => {
      stated = fraction_cell(share)
      rows.push("{at}|1|20000101|DEED|{parcel.cell}||{grantor.name}|{stated}|{grantee.name}")
      rows.push("{at}|2|||||||{partner?.name else ""}")
      if signers(grantor, share, cosigner).get(1) is some((second, _)) {
        rows.push("{at}|3|||||{second.name}")
      }
    }
    :mortgage(parcel, borrower, coborrower) => {
      rows.push("{at}|1|20000101|MTG|{parcel.cell}||{borrower.name}||BANK")
      rows.push("{at}|2|||||{coborrower?.name else ""}")
    }
    :release(release) => {
      rows.push("{at}|1|20000101|REL|{release.parcel.cell}||BANK|{fraction_cell(release.share)}")
      references = release.targets(event_count).map(target => "|||{target}")
      grantees =
        release.grantees.map(((name, portion)) => "||||||{name.name}|{fraction_cell(portion)}")
      for line, cells in references + grantees { rows.push("{at}|{line + 2}|{cells}") }
    }
    :judgment(debtor) => rows.push("J{at}|1|20000101|JUDG|||{debtor.name}||BANK")
  }

  rows
}

pub const root_row = "ROOT|1|19000101|DEED|P1||BOB||ANN"

// The search period starts on 2000-01-01.
pub table Day | cell: Str {
  eve         | "19991231"
  first       | "20000101"
  second      | "20000102"
}

// The report without the search period, and with it.
pub fn whole_and_trimmed(rows: [Text], readings: Str) -> (Text, Text) {
  aliases = read_aliases("ANNIE = ANN")
  var index = read_index(fixed_index(rows.map(row => row[..])))
  var found = search.examine_as_read(edit index, read_readings(readings, "P1"), "P1", aliases)
    else panic("a row lists P1")
  whole = render(found)
  period.trim(edit found, Date.of(2000, 1, 1) else panic("it's a real date"), index, aliases)
  (whole, render(found))
}
