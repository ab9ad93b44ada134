// Checks that memory stays in step with the size of the index.
import sim
import ./fixtures { report_on }

// The memory that's allocated to read these rows and report on them.
fn bytes_used_for(rows: [Text]) -> Int {
  sim.bytes_allocated(() => { _ = report_on(rows.map(row => row[..])) })
}

test "a lender's release of many mortgages takes little memory" {
  var rows: List<Text> = ["R|1|20020101|REL|||BANK"]
  for n in 2..=500 {
    rows.push("M{n}|1|20010101|MTG|P1||OWNER {n}||BANK")
    rows.push("R|{n}||||M{n}|||OWNER {n}")
  }

  expect bytes_used_for(rows) < 20_000_000
}

// One long document and many short ones, which refer to each other.
fn hub_and_spokes(hub: Str, spoke: Str, count: Int) -> List<Text> {
  var rows: List<Text> = ["HUB|1|20010101|{hub}|P1||ANN"]
  for n in 2..=count {
    rows.push("HUB|{n}|||P{n}|S{n}|||OWNER {n}")
    rows.push("S{n}|1|20010101|{spoke}|P1|HUB|OWNER {n}||ANN")
  }

  rows
}

test "memory grows in step with the index, whichever kinds of document refer to each other" {
  hub = each("DEED", "MTG", "REL", "LIEN")
  spoke = each("DEED", "MTG", "REL", "LIEN")
  small = bytes_used_for(hub_and_spokes(hub, spoke, 100))
  expect bytes_used_for(hub_and_spokes(hub, spoke, 400)) < 5 * small
}
