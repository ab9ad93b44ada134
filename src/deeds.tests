import ./fixtures { fixed_index }
import ./index { read_index }
import ./names { read_aliases }

// Applies a deed, whose rows are "grantor|share|grantee|portion", to a parcel that ANN and BOB hold
// in halves. Returns the owners afterward, and any breaks.
fn after(rows: [Str]) -> Text {
  var file = fixed_index(["D1|1|20010101|DEED|P1"])
  for at, row in rows { file += fixed_index(["D1|{at + 2}|||||{row}"]) }
  deed = read_index(file)["D1"]
  aliases = read_aliases("ANNIE = ANN")
  terms = terms_of(deed, aliases) catch defect { return defect.name }

  var shares = Ownership()
  for name in ["ANN", "BOB"] { _ = shares.transfer(:unknown, :named(name), Fraction(1, 2)) }
  verdicts = apply(edit shares, terms)

  var facts = List<Text>()
  for name in ["ANN", "BOB", "CY", "DEE"] {
    share = shares.share_of(:named(name))
    if not share.is_zero() { facts.push("{name} {share}") }
  }

  for at, verdict in verdicts {
    if verdict is not :conveys(_) { facts.push("break {terms.grantors[at].name}") }
  }

  facts.join(", ")
}

test "a grantor conveys the stated share of the parcel, or else all that they hold" {
  expect after(["ANN||CY"]) == "BOB 1/2, CY 1/2"
  expect after(["ANN|1/2|CY"]) == "BOB 1/2, CY 1/2"
  expect after(["ANN|1/3|CY"]) == "ANN 1/6, BOB 1/2, CY 1/3"
}

test "grantees divide what's conveyed" {
  expect after(["ANN||CY", "BOB||DEE"]) == "CY 1/2, DEE 1/2"
  expect after(["ANN||CY|2/3", "||DEE", "||BOB"]) == "BOB 7/12, CY 1/3, DEE 1/12"
  expect after(["ANN||ANN", "||CY"]) == "ANN 1/4, BOB 1/2, CY 1/4"
}

test "a break moves nothing from that grantor" {
  expect after(["CY||DEE"]) == "ANN 1/2, BOB 1/2, break CY"
  expect after(["ANN|2/3|CY"]) == "ANN 1/2, BOB 1/2, break ANN"
  expect after(["DEE||CY", "ANN"]) == "BOB 1/2, CY 1/2, break DEE"
}

test "a grantor can't convey what the same deed gives them" {
  expect after(["ANN||BOB", "BOB|3/4|CY"]) == "BOB 3/4, CY 1/4, break BOB"
  expect after(["ANN||BOB", "BOB||CY"]) == "BOB 1/2, CY 1/2"
}

test "someone who is listed under two names counts once" {
  expect after(["ANN||CY", "ANNIE"]) == "BOB 1/2, CY 1/2"
  expect after(["BOB||ANN", "||ANNIE", "||CY"]) == "ANN 3/4, CY 1/4"
}

test "an entry that can't be followed isn't guessed at" {
  expect after(["||CY"]) == "no_grantor"
  expect after(["ANN"]) == "no_grantee"
  expect after(["ANN|1/2|CY", each("ANN|1/2", "ANNIE")]) == "repeated_party"
  expect after(["ANN||CY", each("ANNIE|1/2", "||CY|1/2")]) == "repeated_party"
  expect after(["ANN||CY|1/2"]) == "bad_portions"
  expect after(["ANN||CY|2/3", "||DEE|2/3"]) == "bad_portions"
  expect after(["ANN||CY|1", "||DEE"]) == "bad_portions"
}
