import ./fixtures { fixed_index }
import ./index { read_index }

// Two mortgages between the same parties. The first also covers P2.
const twins: List<Str> = [
  "M1|1|20010101|MTG|P1||ANN||FIRST BANK",
  "M1|2|||P2",
  "M11|1|20010101|DOT|P1||ANN||FIRST BANK",
]

fn open_after(rows: [Str], parcel: Str = "P1") -> Text {
  documents = read_index(fixed_index(twins) + fixed_index(rows)).values()
  pair(documents, parcel).filter(each => each.is_open()).map(each => each.mortgage.number).join(" ")
}

test "a release closes only the mortgages that it references" {
  expect open_after(["R1|1|20020101|REL|P1|M1|FIRST BANK||ANN"]) == "M11"
  expect open_after(["R1|1|20020101|SAT|P1|M11|FIRST BANK||ANN"]) == "M1"
  expect open_after(["R1|1|20020101|REL|P1|M1", "R1|2||||M11"]) == ""
}

test "matching names close nothing" {
  expect open_after(["R1|1|20020101|REL|P1|{each("", "M", "M01")}|FIRST BANK||ANN"]) == "M1 M11"
}

test "only a release closes a mortgage" {
  expect open_after(["R1|1|20020101|{each("ASGN", "PREL", "DEED")}|P1|M1"]) == "M1 M11"
}

test "a release can't come before the day of its mortgage" {
  expect open_after(["R1|1|20001231|REL|P1|M1"]) == "M1 M11"
  expect open_after(["R1|1|20010101|REL|P1|M1"]) == "M11"
}

test "a release covers the parcels that it lists, or all if it lists none" {
  expect open_after(["R1|1|20020101|REL|P2|M1"]) == "M1 M11"
  expect open_after(["R1|1|20020101|REL|P2|M1"], "P2") == ""
  expect open_after(["R1|1|20020101|REL||M1"]) == "M11"
  expect open_after(["R1|1|20020101|REL||M1"], "P2") == ""
}
