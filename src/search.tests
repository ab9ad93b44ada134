import ./fixtures { fixed_index }
import ./index { read_index }
import ./names { read_aliases }
import ./pulls { Reason }

const history: List<Str> = [
  "D1|1|20000101|DEED|P1||ANN||BOB",
  "M1|1|20010101|MTG|P1||BOB||FIRST BANK",
]

// Why a document is to be pulled for P1, when `rows` follow its history.
pub fn reasons(number: Str, rows: [Str]) -> List<Reason> {
  index = read_index(fixed_index(history) + fixed_index(rows))
  aliases = read_aliases("1ST BANK = FIRST BANK\nROBERT = BOB\nCYRUS = CY")
  found = examine(index, "P1", aliases) else panic("D1 lists P1")
  found.pulls.filter(pull => pull.number == number).map(pull => pull.reason)
}

test "a deed is pulled if it's the root, a break or leaves portions unstated" {
  expect reasons("D1", []) == [:root_of_title]
  expect reasons("X", ["X|1|20020101|DEED|P1||BOB||CY"]).is_empty()
  expect reasons("X", ["X|1|20020101|DEED|P1||ZED||CY"]) == [:break_in_chain]
  expect reasons("X", ["X|1|20020101|DEED|P1||BOB"]) == [:break_in_chain]
  expect reasons("X", ["X|1|20020101|DEED|P1||BOB||CY", "X|2|||||||DEE"]) == [:portions_assumed]
}

test "a deed is pulled however many equal portions were assumed" {
  expect reasons("X", ["X|1|20020101|DEED|P1||BOB||CY", "X|2|||||||DEE", "X|3|||||||EVE"])
    == [:portions_assumed]
}

test "a mortgage is pulled until it's released" {
  expect reasons("M1", []) == [:open_mortgage]
  release = "X|1|20020101|REL|{each("P1", "")}|M1|{each("FIRST BANK", "1ST BANK")}"
  expect reasons(each("M1", "X"), [release]).is_empty()
}

test "a release with no parcel is found by any of its references" {
  (first, second, third) = each(("M1", "M7", "M8"), ("M7", "M1", "M8"), ("M7", "M8", "M1"))
  expect reasons("M1", [
    "M7|1|20010101|MTG|P7",
    "X|1|20020101|REL||{first}|FIRST BANK",
    "X|2||||{second}",
    "X|3||||{third}",
  ]).is_empty()
}
