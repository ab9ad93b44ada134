import ./fixtures { fixed_index }
import ./index { read_index }
import ./mortgages { Obstacle }
import ./names { read_aliases }
import ./pulls { Reason }

const history: List<Str> = [
  "D1|1|20000101|DEED|P1||ANN||BOB",
  "M1|1|20010101|MTG|P1||BOB||FIRST BANK",
]

// Why a document is to be pulled for P1, when `rows` follow its history.
fn reasons(number: Str, rows: [Str]) -> List<Reason> {
  index = read_index(fixed_index(history) + fixed_index(rows))
  aliases = read_aliases("1ST BANK = FIRST BANK\nROBERT = BOB\nCYRUS = CY")
  found = examine(index, "P1", aliases) else panic("D1 lists P1")
  found.pulls.filter(pull => pull.number == number).map(pull => pull.reason)
}

test "a deed is pulled if it's the root, a break or leaves portions unstated" {
  expect reasons("D1", []) == [:root_of_title]
  expect reasons("X", ["X|1|20020101|DEED|P1||BOB||CY"]).is_empty()
  expect reasons("X", ["X|1|20020101|DEED|P1||ZED||CY"]) == [:break_in_chain]
  expect reasons("X", ["X|1|20020101|DEED|P1||BOB"]) == [:break_in_chain]
  expect reasons("X", ["X|1|20020101|DEED|P1||BOB||CY", "X|2|||||||DEE"]) == [:portions_assumed]
}

test "a mortgage is pulled until it's released" {
  expect reasons("M1", []) == [:open_mortgage]
  release = "X|1|20020101|REL|{each("P1", "")}|M1|{each("FIRST BANK", "1ST BANK")}"
  expect reasons(each("M1", "X"), [release]).is_empty()
}

test "a release with no parcel is found by any of its references" {
  (first, second, third) = each(("M1", "M7", "M8"), ("M7", "M1", "M8"), ("M7", "M8", "M1"))
  expect reasons("M1", [
    "M7|1|20010101|MTG|P7",
    "X|1|20020101|REL||{first}|FIRST BANK",
    "X|2||||{second}",
    "X|3||||{third}",
  ]).is_empty()
}

test "a release is pulled unless every lender gave it" {
  lender = "M1|2|||||||SECOND BANK"
  expect reasons("X", [lender, "X|1|20020101|REL|P1|M1|{each("FIRST BANK", "SECOND BANK")}"])
    == [:release_not_by_lender("M1")]
  expect reasons("X", [lender, "X|1|20020101|REL|P1|M1|SECOND BANK", "X|2|||||1ST BANK"]).is_empty()
  release = "X|1|20020101|REL|P1|M2|FIRST BANK"
  expect reasons("X", ["M2|1|20010101|MTG|P1||BOB||1ST BANK", release]).is_empty()
  expect reasons("X", ["M2|1|20010101|MTG|P1||BOB", release]) == [:release_not_by_lender("M2")]
}

test "a doubtful release is pulled" {
  expect reasons("X", ["X|1|20020101|REL|P1||FIRST BANK||BOB"]) == [:release_without_reference]
  expect reasons("X", ["X|1|20020101|REL|P1|D1"]) == [:release_of_something_else("D1")]
  expect reasons("X", ["X|1|20020101|REL|P1|M1|BOB"]) == [:release_not_by_lender("M1")]
  expect reasons("X", ["X|1|20000101|REL|P1|M1"])
    == [:release_not_applied("M1", :recorded_too_early)]
  expect reasons("X", ["X|1|20020101|REL|P2|M1"])
    == [:release_not_applied("M1", :other_parcels_only)]
}

test "a release of a share is pulled for each mortgage, unless it's too early or for other parcels" {
  (heading, obstacle) = each(
    ("20020101|REL|P1", Obstacle.share_only),
    ("20000101|REL|P1", Obstacle.recorded_too_early),
    ("20020101|REL|P2", Obstacle.other_parcels_only),
  )
  expect reasons("X", [
    "M2|1|20010101|MTG|P1||BOB||FIRST BANK",
    "X|1|{heading}|M1|ZED|1|YAN",
    "X|2||||M2|{each("ZED|999/1000", "||YAN|1/2")}",
  ]) == [:release_not_applied("M1", obstacle), :release_not_applied("M2", obstacle)]
}

test "a mortgage's reasons stay together, with lenders before borrowers" {
  expect reasons("X", [
    "M2|1|20010101|MTG|P1||ROBERT||FIRST BANK",
    "X|1|20020101|REL||M1|ZED||YAN",
    "X|2||||M2",
  ])
    == [
      :release_not_by_lender("M1"),
      :release_omits_borrower("M1"),
      :release_not_by_lender("M2"),
      :release_omits_borrower("M2"),
    ]
}

test "a mortgage with no borrower has none to leave out" {
  rows: List<Str> = ["M2|1|20010101|MTG|P1||||BANK", "X|1|20020101|REL||M2|BANK||YAN"]
  expect reasons("X", rows).is_empty()
}

test "other types are pulled, even if only references tie them to the parcel" {
  expect reasons("X", ["X|1|20020101|LIEN|P1"]) == [:type_not_followed]
  expect reasons("X", ["X|1|20020101|ASGN||M1"]) == [:type_not_followed]
  expect reasons("X", ["R|1|20020101|REL||M1", "R|2||||X", "X|1|20030101|RESC||R"])
    == [:type_not_followed]
}

test "a deed that may be indexed to the wrong parcel is pulled, but not that parcel's history" {
  rows: List<Str> = ["X|1|20020101|DEED|P7|D1|BOB||CY", "Y|1|20030101|DEED|P7|X|CY||DEE"]
  expect reasons("X", rows) == [:parcel_not_listed]
  expect reasons("Y", rows).is_empty()
}

test "an earlier document is pulled if it's referenced but not indexed to the parcel" {
  deed = "D2|1|20020101|DEED|P1|X|BOB||CY"
  expect reasons("X", [deed]) == [:not_in_index("D2")]
  expect reasons("X", [deed, "X|1|19990101|DEED|{each("P7", "")}"]) == [:indexed_elsewhere("D2")]
  expect reasons("X", ["D2|1|20020101|DEED|P7|X", "D2|2||||D1"]).is_empty()
}

test "a document with no parcel is pulled if it names an owner" {
  owner = each("ANN", "BOB")
  expect reasons("X", ["X|1|20020101|JUDG|||ZED||{owner}"]) == [:names_a_party(owner)]
  expect reasons("X", ["X|1|20020101|REL||M404|FIRST BANK||BOB"]) == [:names_a_party("BOB")]
  expect reasons("X", ["X|1|20020101|JUDG|||ZED||CY"]).is_empty()
  expect reasons("X", ["M7|1|20010101|MTG|P7||BOB", "X|1|20020101|REL||M7|||BOB"]).is_empty()
}

test "an owner is recognized on either side of any document, on any line and under an alias" {
  name = each("BOB", "ROBERT")
  heading = "X|1|20020101|{each("DEED", "MTG", "JUDG")}|||ZED||YAN"
  expect reasons("X", [heading, "X|2|||||{each("", "||")}{name}"]) == [:names_a_party("BOB")]
}

test "a grantee who got nothing is searched for by name" {
  expect reasons("X", ["D2|1|20020101|DEED|P1||ZED||CY", "X|1|20030101|MTG|||CY"])
    == [:names_a_party("CY")]
}

test "of the other parties, just those to the parcel's deeds and its borrowers are searched for" {
  code = each("DEED", "MTG", "REL", "LIEN")
  parcel = each("P1", "P7", "")
  is_grantor = each(true, false)
  found = reasons("X", [
    "Y|1|20020101|{code}|{parcel}|D1|{each("ZED||YAN", "")}",
    "Y|2|||||{if is_grantor { "" } else { "||" }}CYRUS",
    "X|1|20030101|JUDG|||CY",
  ])
  is_searched = parcel == "P1" and (code == "DEED" or (code == "MTG" and is_grantor))
  expect found == if is_searched { [:names_a_party("CY")] } else { [] }
}

test "a later reference is doubted like the first" {
  rows: List<Str> = ["X|1|20020101|REL|P1|M1|FIRST BANK", "X|2||||M404"]
  expect reasons("X", rows) == [:release_of_something_else("M404")]
  expect reasons("M404", rows) == [:not_in_index("X")]
}

test "a document is searched by name unless it, or one that it references, lists a parcel" {
  code = each("LIEN", "ASGN")
  expect reasons("X", ["J|1|20010101|JUDG", "X|1|20020101|{code}||J|BOB"])
    == [:names_a_party("BOB")]
  expect reasons("X", ["X|1|20020101|{code}|P7||BOB"]).is_empty()
}

test "a judgment or a lien is searched by name even if it references the parcel's own documents" {
  expect reasons("X", ["X|1|20020101|{each("JUDG", "LIEN")}||M1|ROBERT"])
    == [:type_not_followed, :names_a_party("BOB")]
}

test "a deed is pulled however many equal portions were assumed" {
  expect reasons("X", ["X|1|20020101|DEED|P1||BOB||CY", "X|2|||||||DEE", "X|3|||||||EVE"])
    == [:portions_assumed]
}

test "all the references of a document with no parcel count" {
  expect reasons("M404", ["X|1|20020101|ASGN||M1", "X|2||||M404"]) == [:not_in_index("X")]
  expect reasons("X", ["M7|1|20010101|MTG|P7", "X|1|20020101|REL||M404|||BOB", "X|2||||M7"])
    .is_empty()
}
