// Reads a file by lines, and collects what's wrong with them.

// What's wrong with the line that's being read.
pub data Problem { message: Text }

pub data BadLine { number: Int, message: Text }

// A file that was refused, with its faults in the order of their lines.
pub data Damaged { lines: List<BadLine> }

fn decode(bytes: [u8]) -> Str {
  text = bytes.utf8() else fail Problem { message: "the line isn't UTF-8" }
  for char in text.chars {
    if char.is_unsafe_to_print() {
      fail Problem { message: "the line has a tab or another control character" }
    }
  }

  text
}

// The space is required, or a document that's numbered #123 would vanish from the index. So would
// one that follows a comment which ends in a bare CR.
fn is_comment(line: [u8]) -> Bool {
  line == "#" or (line.starts_with("# ") and not line.has('\r'))
}

// Passes `handle` the number and text of each line that isn't blank or a comment. It goes on past a
// bad line and fails at the end, so that the user can mend them all at once.
pub fn each_line(file: [u8], handle: fn(Int, Str) fails Problem) {
  var bad_lines = List<BadLine>(), number = 0
  for raw_line in (file.strip_prefix("\u{feff}") else file).split('\n') {
    number += 1
    line = raw_line.strip_suffix("\r") else raw_line
    if line.trim().is_empty() or is_comment(line) { continue }
    handle(number, decode(line)) catch problem {
      bad_lines.push(BadLine { number, message: problem.message })
    }
  }

  if not bad_lines.is_empty() { fail Damaged { lines: bad_lines } }
}
