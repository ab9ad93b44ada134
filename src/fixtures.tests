// Builds indexes and reads reports, for tests.
import ./index { read_index }
import ./input { Damaged }
import ./names { read_aliases }
import ./report { render }
import ./search

// These are README.md's widths, written out again so that tests don't rely on the reader's table.
const widths = [12, 3, 8, 4, 18, 12, 30, 9, 30, 9]

// Turns "document|sequence|recorded|code|parcel|reference|grantor|share|grantee|portion" into a
// fixed-width line.
pub fn fixed_line(row: Str) -> Text {
  var line = ""
  for at, cell in row.split('|').list() { line.add(cell.pad_end(widths[at] + 1)) }
  line
}

pub fn fixed_index(rows: [Str]) -> Text { rows.map(row => fixed_line(row) + "\n").join("") }

// ANN and BOB buy P1, and `rows` follow.
pub fn after_joint_purchase(rows: [Str]) -> Text {
  fixed_index(["D1|1|20000101|WD|P1||OLD||ANN|1/2", "D1|2|||||||BOB|1/2"]) + fixed_index(rows)
}

// A mortgage of P1 by both of them.
pub fn joint_mortgage(number: Str, lender: Str = "BANK") -> Text {
  fixed_index(["{number}|1|20010101|MTG|P1||ANN||{lender}", "{number}|2|||||BOB"])
}

// What's wrong with the file that `read` is given, with a line for each fault, or else "accepted".
pub fn faults_of(read: fn() fails Damaged) -> Text {
  read() catch damaged {
    return damaged.lines.map(line => "{line.number}: {line.message}").join("\n")
  }

  "accepted"
}

pub fn report_on(rows: [Str], aliases: Str = "") -> Text {
  index = read_index(fixed_index(rows))
  render(search.examine(index, "P1", read_aliases(aliases)) else panic("a row lists P1"))
}

pub fn section_of(report: Str, title: Str) -> List<Str> {
  from report

  rest = report.cut_text("\n{title}\n").1 else panic("the report has every section")
  rest.cut_text("\n\n").0.lines()
}

// Each reason that the report gives to pull a document, after that document's number.
pub fn printed_pulls(report: Str) -> List<(Text, Text)> {
  var pulls = List<(Text, Text)>(), number = ""
  for line in section_of(report, "DOCUMENTS TO PULL AND READ") {
    if line.starts_with("    ") { pulls.push((number, line.trim())) } else { number = line.trim() }
  }

  pulls
}

// The numbers of the documents that the report says to pull for this reason.
pub fn pulled_for(report: Str, reason: Str) -> List<Text> {
  printed_pulls(report).filter(each => each.1 == reason).map(each => each.0)
}

// The list to pull, after the first deed.
pub fn later_pulls(report: Str) -> List<Str> {
  from report

  lines = section_of(report, "DOCUMENTS TO PULL AND READ")
  expect lines[..2]
    == ["  D1", "    the chain starts here, and its grantors' title is only presumed"]
  copy lines[2..]
}

// The numbers of the mortgages in one section, each followed by its release's.
pub fn mortgages_under(report: Str, title: Str) -> Text {
  lines = section_of(report, title).filter(line => line.ends_with("MTG") or line.ends_with("REL"))
  lines.map(line => line.trim().trim_prefix("release:  ").cut(' ').0).join(" ")
}
