// Builds indexes and reads reports, for tests.

// These are README.md's widths, written out again so that tests don't rely on the reader's table.
const widths = [12, 3, 8, 4, 18, 12, 30, 9, 30, 9]

// Turns "document|sequence|recorded|code|parcel|reference|grantor|share|grantee|portion" into a
// fixed-width line.
pub fn fixed_line(row: Str) -> Text {
  var line = ""
  for at, cell in row.split('|').list() { line.add(cell.pad_end(widths[at] + 1)) }
  line
}

pub fn fixed_index(rows: [Str]) -> Text { rows.map(row => fixed_line(row) + "\n").join("") }

pub fn section_of(report: Str, title: Str) -> List<Str> {
  from report

  rest = report.cut_text("\n{title}\n").1 else panic("the report has every section")
  rest.cut_text("\n\n").0.lines()
}
