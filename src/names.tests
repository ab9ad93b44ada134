import ./fixtures { faults_of }

fn refusal(file: Str) -> Text {
  faults_of(() => { _ = read_aliases(file) })
}

expect normalize_name("  Smith   mary ") == "SMITH MARY"
expect normalize_name("Pen\u{303}a  José") == "PEÑA JOSÉ"

test "only an approved alias is followed" {
  aliases = read_aliases("# Married in 1988\nsmith mary = Jones Mary\nSMITH M = JONES MARY\n")
  expect aliases.resolve(each("SMITH MARY", "SMITH M", "JONES MARY")) == "JONES MARY"
  similar = each("SMITH MARY A", "SMITH, MARY", "SMYTH MARY", "MARY SMITH")
  expect aliases.resolve(similar) == similar
}

expect refusal("A = B\nA = B\nB = b") == "accepted"
expect refusal("A = B\nA = C") == "2: A is already an alias of B"
expect refusal("A = B\nB = C") == "2: B can't be both an alias and an approved name"
expect refusal("A = B\nC = A") == "2: A can't be both an alias and an approved name"

test "a line has exactly two names" {
  expect refusal(each("A", "A =", "= B", "A = B = C")) == "1: expected ALIAS = APPROVED NAME"
  expect refusal(each("A = \u{200b}", "\u{ad} = B")) == "1: expected ALIAS = APPROVED NAME"
}

test "a control character in a name is refused, even one that sets the direction of text" {
  expect refusal("A{each("\u{0}", "\u{7f}", "\u{200e}", "\u{202e}")} = B")
    == "1: the line has a tab or another control character"
}

test "no word of a name is dropped, and no mark" {
  surname = each("SMITH", "PEÑA")  // ASCII and other names are normalized by different code.
  word =
    each("JR", "JR.", "SR", "II", "III", "MRS", "A", "THE", "ET UX", "TRUSTEE", "LLC", "&", "0")
  name = each("{word} {surname} JOHN", "{surname} {word} JOHN", "{surname}, JOHN {word}")
  expect normalize_name(name) == name
  expect normalize_name(" {unicode.lower(name).replace(" ", "  ")} ") == name
}

table Piece       | written: Str | compared: Str {
  lower_e         | "e"          | "E"
  upper_e         | "E"          | "E"
  lower_acute     | "é"          | "É"
  upper_acute     | "É"          | "É"
  combining_acute | "e\u{301}"   | "É"
  grave           | "è"          | "È"
  hyphen          | "-"          | "-"
  apostrophe      | "'"          | "'"
  space           | " "          | " "
  no_break_space  | "\u{a0}"     | " "
  joiner          | "\u{200d}"   | ""
}

test "only case, spacing, invisible characters and how accents are encoded are ignored" (
  pieces: List<Piece>,
) {
  compared = pieces.map(piece => piece.compared).join("")
  expect normalize_name(pieces.map(piece => piece.written).join(""))
    == compared.split(' ').filter(word => not word.is_empty()).join(" ")
}

test "every capital matches its small letter, and accents match in either order" {
  expect normalize_name("WEIẞ") == normalize_name("Weiß")
  expect normalize_name("α\u{345}\u{301}") == normalize_name("α\u{301}\u{345}")
  for code in 0..0x20000 {
    char = Char.of(u32(code)) else continue
    expect normalize_name("{char}") == normalize_name(unicode.lower("{char}"))
  }
}

test "every approved alias is followed" (people: List<u8>) {
  var file = ""
  for at, person in people { file.add("# Note {at}\nalias {at} = person {person}\n") }
  aliases = read_aliases(file)
  for at, person in people { expect aliases.resolve("ALIAS {at}") == "PERSON {person}" }
}
