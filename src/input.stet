// What the readers of the three files share: lines, comments and the record of what's wrong.

// What's wrong with the line that's being read.
pub data Problem { message: Text }

pub data BadLine { number: Int, message: Text }

// A file that was refused, with its faults in the order of their lines.
pub data Damaged { lines: List<BadLine> }

pub fn decode(bytes: [u8]) -> Str {
  claim if succeeds { result == bytes }

  text = bytes.utf8() else fail Problem { message: "the line isn't UTF-8" }
  for char in text.chars {
    if char.is_unsafe_to_print() {
      fail Problem { message: "the line has a tab or another control character" }
    }
  }

  text
}

pub data RawLine { number: Int, bytes: [u8] }

// It has nothing that any system takes for the end of a line or of a record.
spec fn is_one_line(bytes: [u8]) -> Bool {
  bytes.utf8() is some(text) and every char in text.char_list() {
    char == '\t' or (char >= ' ' and char is not '\u{85}' | '\u{2028}' | '\u{2029}')
  }
}

// The space is required, or a document that's numbered #123 would vanish from the index. So would
// one that follows a comment which ends in some other line break, such as a bare CR.
pub fn RawLine.is_comment(self) -> Bool {
  claim if result {
    (@bytes == "#" or @bytes.starts_with("# ")) and is_one_line(@bytes)
  }

  (@bytes == "#" or @bytes.starts_with("# "))
    and @bytes.utf8() is some(text)
    and text.char_list().all(char => char == '\t' or not char.is_unsafe_to_print())
}

spec fn content_of(parts: [[u8]]) -> [[u8]] {
  parts.map(part => part.strip_suffix("\r") else part).filter(line => line.trim().size > 0)
}

// Every line that isn't blank.
pub fn lines(file: [u8]) -> List<RawLine> {
  spec parts = (file.strip_prefix("\u{feff}") else file).parts('\n')
  claim result.map(line => line.bytes) == content_of(parts)

  var found = List<RawLine>(), number = 0
  for part in (file.strip_prefix("\u{feff}") else file).split('\n') {
    invariant 0 <= number <= parts.size and _rest.remaining() == parts[number..]
    invariant found.map(line => line.bytes) == content_of(parts[..number])

    number += 1
    bytes = part.strip_suffix("\r") else part
    if not bytes.trim().is_empty() { found.push(RawLine { number, bytes }) }
  }

  found
}

// A line that was cut may still read well, with M11 as M1. Only a newline shows that it's whole.
pub fn unfinished_line(file: [u8]) -> BadLine? {
  if try file.last() == '\n' { return none }
  message = "the last line doesn't end in a newline; was the file cut short?"
  BadLine { number: file.count(byte => byte == '\n') + 1, message }
}

// Passes `handle` the number and text of each line that isn't blank or a comment. It goes on past a
// bad line and fails at the end, so that the user can mend them all at once.
//
// This only suits a file whose entries are all alike, and whose comments and end need no check,
// which is the aliases. `read_index` and `read_readings` loop over `lines` themselves, and say why.
pub fn each_entry(file: [u8], handle: fn(Int, Str) fails Problem) {
  var bad_lines = List<BadLine>()
  for line in lines(file) {
    if line.is_comment() { continue }
    handle(line.number, decode(line.bytes)) catch problem {
      bad_lines.push(BadLine { number: line.number, message: problem.message })
    }
  }

  if not bad_lines.is_empty() { fail Damaged { lines: bad_lines } }
}
