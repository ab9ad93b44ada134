import ./fixtures { faults_of, fixed_index }
import ./index { read_index }
import ./readings { read_readings }

const rows: List<Str> = [
  "D|1|20000101|WD|P1|404|ANN||BOB",
  "M|1|20010101|MTG|P1||BOB||BANK",
  "M7|1|20010101|MTG|P7||BOB||BANK",
  "J|1|20010101|JUDG|||BOB||CY",
  "F|1|20020101|SHD|P1||SHERIFF||BANK",
]

// The lines are numbered from 2, since the parcel's comes first.
fn refusal(lines: [Str]) -> Text {
  var index = read_index(fixed_index(rows))
  file = "parcel | P1\n{lines.join("\n")}\n"
  faults_of(() => apply(edit index, read_readings(file, "P1"), "P1"))
}

fn any_reading() -> Str { each("ok", "void", "deed|||", "mortgage|||", "release||M") }

test "only a deed and a release may be read of one document" {
  (first, second) = (any_reading(), any_reading())
  is_allowed = [first, second].sorted() == ["deed|||", "release||M"]
  expect refusal(["F|{first}", "F|{second}"])
    == if is_allowed { "accepted" } else { "3: F already has a reading, on line 2" }
}

test "a foreclosure has no third reading" {
  expect refusal(["F|deed|||", "F|release||M", "F|{any_reading()}"])
    .starts_with("4: F already has a reading")
}

test "a foreclosure's dates have to agree, and a blank one is the indexed date" {
  (deed, release) = (each("", "20020101", "20030101"), each("", "20020101", "20030101"))
  expect refusal(["F|deed|{deed}||", "F|release|{release}|M"])
    == if (deed == "20030101") == (release == "20030101") {
      "accepted"
    } else {
      "3: the date doesn't agree with that of the deed on line 2"
    }
}

test "a release or a foreclosure may be missing from the index, if it has its date" {
  expect refusal(["N|release|20020101|M"]) == "accepted"
  expect refusal(["N|release|20020101|M", "N|deed|20020101|BOB|BANK"]) == "accepted"
  expect refusal(["N|release||M"]) == "2: N isn't in the index, so no field can be blank"
  expect refusal(["N|deed|20020101|BOB|BANK", "N|release||M"])
    == "3: N isn't in the index, so no field can be blank"
}

test "a reading of any kind that's commented out badly is refused, with a hint" {
  (mark, shown) = each(("#", "#"), ("##", "##"), (" #", "#"), (" # ", "# "), ("#\u{a0}", "# "))
  number = each("F", "404", "N")
  reading = each(
    "ok",
    "void",
    "deed|||",
    "deed|20020101|BOB|CY",
    "mortgage|20020101|BOB|CY",
    "release||M",
    "release|20020101|M",
  )
  expect refusal(["{mark}{number}|{reading}"])
    == "2: the index neither has nor references {shown}{number}; a comment needs a space after #"
}

test "a # later in a number, or in a release's list, is nothing special" {
  expect refusal(["BOOK #7|mortgage|20010101|BOB|CY", "F|release||BOOK #7"]) == "accepted"
  expect refusal(["F|release||#M"]) == "2: #M isn't a mortgage of this parcel"
}

test "a reading doesn't count as the index's reference" {
  expect refusal(["404|{each("ok", "void")}"]) == "accepted"
  expect refusal(["F|release||N", "N|ok"]) == "3: the index neither has nor references N"
}

test "a release is of the parcel's mortgages, with all the readings applied" {
  number = each("D", "M7", "J", "F", "404", "N")
  expect refusal(["F|release||M;{number}"]) == "2: {number} isn't a mortgage of this parcel"
  if number != "F" {
    expect refusal(["F|release||M;{number};M", "{number}|mortgage|20020101|BOB|CY"]) == "accepted"
  }

  expect refusal(["F|release||M", "M|{each("void", "deed|||")}"])
    == "2: M isn't a mortgage of this parcel"
}

test "a release can't come before the day of its mortgage, as either was read" {
  expect refusal(["F|release|20010101|M"]) == "accepted"
  expect refusal(["F|release|20001231|M"]) == "2: M is dated after this release"
  expect refusal(["F|release||M", "M|mortgage|20020102||"]) == "2: M is dated after this release"
}
