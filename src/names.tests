import server/scenarios { CommandResult, run_command, write_file }
import ./fixtures { faults_of, fixed_index, section_of }
import ./main { run_with_readings, with_tool }

fn refusal(file: Str) -> Text {
  faults_of(() => { _ = read_aliases(file) })
}

expect normalize_name("  Smith   mary ") == "SMITH MARY"
expect normalize_name("Pen\u{303}a  José") == "PEÑA JOSÉ"

test "only an approved alias is followed" {
  aliases = read_aliases("# Married in 1988\nsmith mary = Jones Mary\nSMITH M = JONES MARY\n")
  expect aliases.resolve(each("SMITH MARY", "SMITH M", "JONES MARY")) == "JONES MARY"
  similar = each("SMITH MARY A", "SMITH, MARY", "SMYTH MARY", "MARY SMITH")
  expect aliases.resolve(similar) == similar
}

expect refusal("A = B\nA = B\nB = b") == "accepted"
expect refusal("A = B\nA = C") == "2: A is already an alias of B"
expect refusal("A = B\nB = C") == "2: B can't be both an alias and an approved name"
expect refusal("A = B\nC = A") == "2: A can't be both an alias and an approved name"

test "a line has exactly two names" {
  expect refusal(each("A", "A =", "= B", "A = B = C")) == "1: expected ALIAS = APPROVED NAME"
  expect refusal(each("A = \u{200b}", "\u{ad} = B")) == "1: expected ALIAS = APPROVED NAME"
}

test "a control character in a name is refused, even one that sets the direction of text" {
  expect refusal("A{each("\u{0}", "\u{7f}", "\u{200e}", "\u{202e}")} = B")
    == "1: the line has a tab or another control character"
}

test "no word of a name is dropped, and no mark" {
  surname = each("SMITH", "PEÑA")  // ASCII and other names are normalized by different code.
  word =
    each("JR", "JR.", "SR", "II", "III", "MRS", "A", "THE", "ET UX", "TRUSTEE", "LLC", "&", "0")
  name = each("{word} {surname} JOHN", "{surname} {word} JOHN", "{surname}, JOHN {word}")
  expect normalize_name(name) == name
  expect normalize_name(" {unicode.lower(name).replace(" ", "  ")} ") == name
}

table Piece       | written: Str | compared: Str {
  lower_e         | "e"          | "E"
  upper_e         | "E"          | "E"
  lower_acute     | "é"          | "É"
  upper_acute     | "É"          | "É"
  combining_acute | "e\u{301}"   | "É"
  grave           | "è"          | "È"
  hyphen          | "-"          | "-"
  apostrophe      | "'"          | "'"
  space           | " "          | " "
  no_break_space  | "\u{a0}"     | " "
  joiner          | "\u{200d}"   | ""
}

test "only case, spacing, invisible characters and how accents are encoded are ignored" (
  pieces: List<Piece>,
) {
  compared = pieces.map(piece => piece.compared).join("")
  expect normalize_name(pieces.map(piece => piece.written).join(""))
    == compared.split(' ').filter(word => not word.is_empty()).join(" ")
}

test "every capital matches its small letter, and accents match in either order" {
  expect normalize_name("WEIẞ") == normalize_name("Weiß")
  expect normalize_name("α\u{345}\u{301}") == normalize_name("α\u{301}\u{345}")
  for code in 0..0x20000 {
    char = Char.of(u32(code)) else continue
    expect normalize_name("{char}") == normalize_name(unicode.lower("{char}"))
  }
}

test "every approved alias is followed" (people: List<u8>) {
  var file = ""
  for at, person in people { file.add("# Note {at}\nalias {at} = person {person}\n") }
  aliases = read_aliases(file)
  for at, person in people { expect aliases.resolve("ALIAS {at}") == "PERSON {person}" }
}

test "an alias that follows a second byte order mark is approved" with scenarios {
  input = fixed_index(["D1|1|19700101|WD|P1||OLD||ANN", "J1|1|20100101|JUDG|||ANNIE||CREDITOR"])
  with_tool(() => {
    write_file("aliases", "\u{feff}BOBBY = BOB\r\n\u{feff}ANNIE = ANN\r\n")
    run = run_command("- P1 --owner OLD --aliases aliases", input: input)
    expect run.exit_code == 0
    expect section_of(run.stdout, "DOCUMENTS TO PULL AND READ")
      == ["  J1", "    lists no parcel, but names ANN"]
  })
}

test "an invisible character in a name doesn't hide a judgment" with scenarios {
  input = fixed_index([
    "D1|1|19700101|WD|P1||OLD||ANN\u{200b}",
    "J1|1|20100101|JUDG|||ANN||CREDITOR",
    "J2|1|20110101|JUDG|||BOB LEE\u{200d}||CREDITOR",
    "J3|1|20120101|JUDG|||AN N||CREDITOR",
  ])
  readings: List<Str> = ["parcel | P1", "X1 | deed | 20090101 | AN\u{ad}N=1/2 | BOB \u{200b} LEE"]
  expected = """
    DRAFT TITLE REPORT FOR PARCEL P1
    Made from the index and the examiner's readings.

    CHAIN OF OWNERS (0 breaks)
      First owners, as given
        1  OLD
      D1  1970-01-01  WD
        from OLD: 1
        to   ANN: 1
      X1  2009-01-01  NONE (as read)
        from ANN: 1/2, now holds 1/2
        to   BOB LEE: 1/2

    APPARENT OWNERS
      1/2  ANN
      1/2  BOB LEE

    APPARENTLY OPEN MORTGAGES
      none

    RELEASED MORTGAGES
      none

    DOCUMENTS TO PULL AND READ
      J1
        lists no parcel, but names ANN
      J2
        lists no parcel, but names BOB LEE

    DOCUMENTS ALREADY READ
      X1  deed

    """
  with_tool(() => {
    expect run_with_readings(input, readings, " --owner OLD\u{2060}")
      == CommandResult { stdout: expected }
  })
}

// A run that has a name in each place where one can be written. The last two are left blank.
fn run_with_names(names: [Text]) -> CommandResult {
  input = fixed_index([
    "D1|1|19700101|WD|P1||{names[0]}||{names[1]}",
    "D1|2|||||||{names[8]}",
    "D2|1|19800101|WD|P1||ZED||CY",
    "J1|1|20100101|JUDG|||{names[2]}",
  ])
  write_file("aliases", "{names[3]} = {names[4]}\n")
  readings: List<Str> = [
    "parcel | P1",
    "X1 | deed | 19750101 | {names[5]}=1/2 | ZED; {names[6]}",
    "D2 | deed | | {names[9]} | DEE",
  ]
  run_with_readings(input, readings, " --aliases aliases --owner '{names[7]}'")
}

table Invisible    | char: Char {
  zero_width_space | '\u{200b}'
  soft_hyphen      | '\u{ad}'
  byte_order_mark  | '\u{feff}'
  joiner           | '\u{200d}'
  non_joiner       | '\u{200c}'
  grapheme_joiner  | '\u{34f}'
  variation        | '\u{fe0f}'
  hangul_filler    | '\u{3164}'
  tag              | '\u{e0041}'
}

// Which name, where in it, and what's put there. This many still fit in the index's columns.
type Insertions = List<(u8, u8, Invisible)> where it.size <= 18

test "invisible characters in names change nothing that's printed" (insertions: Insertions)
    with scenarios {
  accented = "pen\u{303}a  α\u{345}\u{301}"
  clean: List<Text> = ["OLD", "ANNIE", accented, "ANNIE", "ANN", "ANN", accented, "OLD", "", " "]
  var names = clean.map(name => name.char_list())
  for (which, at, invisible) in insertions {
    edit name = names[Int(which) % names.size]
    name.insert(Int(at) % (name.size + 1), invisible.char)
  }

  with_tool(() => {
    expected = run_with_names(clean)
    expect expected.exit_code == 0 and expected.stdout.contains("J1\n    lists no parcel")
    expect run_with_names(names.map(chars => Text.from_chars(chars))) == expected
  })
}
