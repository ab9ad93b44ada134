fn numbered(file: [u8]) -> List<Text> {
  var lines = List<Text>()
  each_entry(file, (number, text) => lines.push("{number}:{text}"))
  lines
}

expect numbered("").is_empty()
expect numbered("\u{feff}a\r\n\n  \n# note\n b ").join("|") == "1:a|5: b "
expect numbered("#\n#123").join("|") == "2:#123"

test "every bad line is reported" {
  expect numbered(concat(["a\tb\nfine\n", [0xff]])) fails Damaged {
    lines: [
      BadLine { number: 1, message: "the line has a tab or another control character" },
      BadLine { number: 3, message: "the line isn't UTF-8" },
    ],
  }
}

test "a comment that ends in a bare CR doesn't hide the next line" {
  expect numbered("a\n# note\rb\r\n") fails Damaged {
    lines: [BadLine { number: 2, message: "the line has a tab or another control character" }],
  }

  expect numbered("# note\r\nb\r\n").join("|") == "2:b"
}

test "nor does one that ends in any other kind of line break" {
  ending = each("\u{85}", "\u{2028}", "\u{2029}", "\u{b}", "\u{c}", "\u{1e}", "\u{0}")
  expect numbered("a\n# note{ending}b\n") fails Damaged {
    lines: [BadLine { number: 2, message: "the line has a tab or another control character" }],
  }

  // A mainframe's line break, in Latin-1.
  expect numbered(concat(["# note", [0x85], "b"])) fails Damaged {
    lines: [BadLine { number: 1, message: "the line isn't UTF-8" }],
  }
}

expect numbered("# Peña\tsee the file\nb").join("|") == "2:b"
