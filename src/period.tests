import ./fixtures { fixed_index }
import ./index { read_index }
import ./names { read_aliases }

// ANN borrows twice on P1, once with BOB, and they both borrow on P2.
const history: List<Str> = [
  "D1|1|19700101|DEED|P1||OLD||ANN",
  "M1|1|19710101|MTG|P1||ANN||BANK",
  "M1|2|||||ROBERT",
  "M2|1|19710101|MTG|P1||ANN||BANK",
  "M3|1|19710101|MTG|P2||ANN||BANK",
  "M3|2|||||BOB",
]

// Whether X, which is pulled when `rows` follow the history, is still pulled from 1997 on.
fn stays(rows: [Str]) -> Bool {
  index = read_index(fixed_index(history) + fixed_index(rows))
  aliases = read_aliases("ANNIE = ANN\nROBERT = BOB")
  var found = search.examine(index, "P1", aliases) else panic("D1 lists P1")
  before = found.pulls.filter(pull => pull.number == "X")
  trim(edit found, Date.of(1997, 1, 1) else panic("it's a real date"), index, aliases)
  after = found.pulls.filter(pull => pull.number == "X")
  expect not before.is_empty() and (after.is_empty() or after == before)
  not after.is_empty()
}

test "an old release of a share or of some borrowers stays, whatever reason it's pulled for" {
  heading = each("19800101|REL|P1", "19800101|REL|", "19600101|REL|P1", "19800101|REL|P2")
  parties = each("BANK|1/2", "BANK||CY|1/2", "BANK||ANNIE", "TRUST||BOB")
  expect stays(["X|1|{heading}|{each("", "M404", "M2")}", "X|2||||M1|{parties}"])
}

test "any other old release is left off" {
  expect not stays(["X|1|19800101|REL|P1|M1|TRUST|1|ANNIE", "X|2|||||||BOB"])
  expect not stays(["X|1|19800101|REL|P1|M1|BANK||CY"])
  expect not stays(["X|1|{each("19600101|REL|P1", "19800101|REL|P2")}|M1|BANK"])
  expect not stays(["X|1|19800101|REL|P1|{each("", "D1", "M3", "M404")}|BANK|1/2|ANN"])
}

test "an old assignment of a share is left off" {
  expect not stays(["X|1|19800101|ASGN||M1|BANK|1/2|ANN"])
}

test "a later document stays, though only an old one references it" {
  expect stays(["A|1|19800101|ASGN|P1|X", "X|1|19970101|EASE|P2"])
}
