import ./fixtures { faults_of, fixed_index }

fn refusal(rows: [Str]) -> Text {
  faults_of(() => { _ = read_index(fixed_index(rows)) })
}

fn last_fault(file: [u8]) -> BadLine? {
  _ = read_index(file) catch damaged { return damaged.lines.last() }
  none
}

test "continuation lines join their own document, wherever they are" {
  index = read_index(fixed_index([
    "D1|3|||P1|M2|||DEE",
    "D1|1|20010101|WD|P1||ANN||BOB",
    "D2|1|20010102|LIEN|P9||ZED",
    "D1|2|||P2|M1|AL||CY",
  ]))
  deed = index["D1"]
  expect deed.kind == :deed and index["D2"].kind == :other
  expect deed.parcels.join(" ") == "P1 P2" and deed.references.join(" ") == "M1 M2"
  expect deed.grantors.map(party => party.name).join(" ") == "ANN AL"
  expect deed.grantees.map(party => party.name).join(" ") == "BOB CY DEE"
  expect index["D2"].parcels.join(" ") == "P9" and index["D2"].grantees.is_empty()
}

test "a missing or repeated line refuses the index" {
  first = "D1|1|20010101|DEED"
  expect refusal([first, "D2|2"]) == "2: document D2 has no line 1"
  expect refusal([first, "D1|3", "D1|4"]) == "2: document D1 has no line 2"
  expect refusal([first, first]) == "2: document D1 already has a line 1"
  expect refusal([first, "D1|2", "D1|2"]) == "3: document D1 already has a line 2"
  expect refusal(["D3|9", "D2|2"]) == "1: document D3 has no line 1\n2: document D2 has no line 1"
}

test "a document isn't mistaken for a comment" {
  expect refusal(["{each("#", "# 12")}|{each("1", "001")}|20010101|MTG|P1"])
    == "1: this is a document's first line, but it starts like a comment"
}

test "ordinary comments are skipped, and so are lines that were commented out" {
  expect read_index(
    each(
      "#\n",
      "# Updated on 100 parcels\n",
      "# Exported as of 20190930\n",
      "# Page number  1\n",
      "# " + fixed_index(["M1|{each("1", "001", "  1")}|20010101|MTG|P1"]),
      "# " + fixed_index(["M1|2|||P2"]),
    )
  ).is_empty()
}

test "wherever an index is cut, it's refused unless just whole lines are left" {
  rows = fixed_index(["M1|1|20010101|MTG|P1||PEÑA|1/12|BANK|1/12", "M1|2||||D11"])
  text = "{each("", "\u{feff}")}# note\n\n{rows}  \n# end\n".replace("\n", each("\n", "\r\n"))
  var line_number = 1
  for at, byte in text.bytes {
    left = text.bytes[..at + 1]
    if byte == '\n' {
      expect read_index(left) succeeds
      line_number += 1
    } else {
      fault = try last_fault(left)
      expect fault.number == line_number and fault.message.contains("newline")
    }
  }
}

test "documents are ordered by date, and then by the value of their numbers" {
  index = read_index(fixed_index([
    "1-1|1|99991231|DEED",
    "13-1|1|20010101|DEED",
    "12-1000|1|20010101|DEED",
    "12-999|1|20010101|DEED",
    "99-9|1|18500101|DEED",
  ]))
  expect in_recording_order(index.values()).map(document => document.number).join(" ")
    == "99-9 12-999 12-1000 13-1 1-1"
}

test "numbers are ordered by value, even if they're too wide for the index" {
  numbers: List<Str> = [
    "-", "0", "0A", "00000000000007", "10", "999999999999", "999999999999A", "1000000000000", "A",
    "A9", "A10", "AB",
  ]
  expect numbers.reversed().sorted_by(sortable_number) == numbers
}
