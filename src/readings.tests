fn refusal(file: [u8]) -> Text {
  _ = read_readings(file, "P1") catch damaged {
    return damaged.lines.map(line => "{line.number}: {line.message}").join("\n")
  }

  "accepted"
}

test "case, spacing, blank lines and comments are ignored" {
  file = "\u{feff}# note\r\n PARCEL|p1 \r\n\n  \n# D2 | ok\n book  7 |OK\r\n#12|ok\n"
  expect read_readings(file, "P1") == [
    Reading { line: 6, number: "BOOK 7", finding: :ok },
    Reading { line: 7, number: "#12", finding: :ok },
  ]
}

test "the first entry has to name the parcel" {
  expected = "the first entry has to be parcel | P1"
  expect refusal(each("", "\n", "# note\n")) == "1: {expected}"
  expect refusal("# note\n{each("D1 | ok", "parcel", "parcel |", "P1")}\n") == "2: {expected}"
  expect refusal("parcel | P11\n") == "1: these readings are for parcel P11, and not P1"
  expect refusal("parcel | P1\nparcel | P1\n").starts_with("2: expected NUMBER | ")
}

test "a malformed line is refused" {
  (line, message) = each(
    ("D1", "expected NUMBER | ok or void"),
    ("D1 | fine", "expected NUMBER | ok or void"),
    ("D1 | void | forged", "expected NUMBER | void"),
    ("D1 | ok |", "expected NUMBER | ok"),
    (" | ok", "a document number is empty"),
    ("D\u{200b}1 | ok", "a document number has an invisible character"),
    ("D1\t| ok", "the line has a tab or another control character"),
    ("# note\rD1 | ok", "the line has a tab or another control character"),
  )
  expect refusal("parcel | P1\n{line}\n") == "2: {message}"
}

test "all the malformed lines are reported, and so is a missing final newline" {
  expect refusal(concat(["parcel | P1", [0xff], "\n|ok\nD1 | ok\n", each("D2 | ok", "# end", " ")]))
    == """
      1: the line isn't UTF-8
      2: a document number is empty
      4: the last line doesn't end in a newline; was the file cut short?
      """
}
