// People's names, and the aliases that the examiner has approved.
import unicode
import ./input { Problem, RawLine }

// A parcel, a document number or another field in the form that's compared and printed. Only case,
// spacing and the encoding of accents are ignored.
pub fn normalize(text: Str) -> Text {
  // ASCII text keeps every word, and every letter and mark in it.
  claim if text.is_ascii() {
    result == text.word_list().join(" ").map(byte => byte.upper_ascii())
  }

  if text.is_ascii() { return text.words().list().join(" ").upper_ascii() }
  unicode.nfc(unicode.upper(unicode.name_key(unicode.words(text).join(" "))))
}

pub fn has_invisible_character(text: Str) -> Bool {
  not text.is_ascii() and text.chars.any(unicode.is_default_ignorable)
}

// A person's name is normalized too, and also loses its invisible characters. Anything looser would
// be a guess that two people are one.
pub fn normalize_name(text: Str) -> Text {
  claim if text.is_ascii() {
    result == text.word_list().join(" ").map(byte => byte.upper_ascii())
  }

  if not has_invisible_character(text) { return normalize(text) }

  // They go first, since one may stand between two spaces, or between a letter and its accent.
  visible = text.chars.filter(char => not unicode.is_default_ignorable(char))
  normalize(Text.from_chars(visible))
}

pub type Aliases { approved_names: Map<Text, Text> }

pub fn Aliases.new() -> Aliases {
  claim result.approved_names.is_empty()

  Aliases { approved_names: Map() }
}

pub spec fn Aliases.approved(self, name: Str) -> Str {
  if @approved_names.get(name) is some(approved) { approved } else { name }
}

// The name under which a person is followed through the chain.
pub fn Aliases.resolve(self, name: Str) -> Text {
  claim result == @approved(name)

  @approved_names.get(name) else name
}

// The alias and the approved name, if the line has just those.
fn parse_pair(text: Str) -> (Text, Text)? {
  [alias, approved] = text.split('=').map(normalize_name) else return none
  if alias.is_empty() or approved.is_empty() { none } else { (alias, approved) }
}

spec fn approves(lines: [RawLine], alias: Str, approved: Str) -> Bool {
  any line in lines {
    not line.is_comment()
      and line.bytes.utf8() is some(text)
      and parse_pair(text) is some(pair)
      and pair.0 == alias
      and pair.1 == approved
  }
}

// Reads lines of the form `ALIAS = APPROVED NAME`. Aliases can't be chained or given two meanings,
// so one mistaken line can't merge two people who each have a line of their own.
pub fn read_aliases(file: [u8]) -> Aliases {
  // A name only stands for another if a line of the file says so.
  spec lines = input.lines(file)
  claim if succeeds {
    every alias, approved in result.approved_names { approves(lines, alias, approved) }
  }

  var approved_names = Map<Text, Text>(), targets = Set<Text>()
  input.each_entry(file, (_, text) => {
    // The line that adds an entry is the one that approves it.
    invariant every key, name in approved_names { approves(lines, key, name) }

    (alias, approved) = parse_pair(text) else fail expected_pair()
    if alias == approved { return }
    if approved_names.get(alias) is some(earlier) and earlier != approved {
      fail Problem { message: "{alias} is already an alias of {earlier}" }
    }

    if targets.has(alias) { fail used_both_ways(alias) }
    if approved_names.has(approved) { fail used_both_ways(approved) }

    approved_names[alias] = approved
    targets.add(approved)
  })

  Aliases { approved_names }
}

fn expected_pair() -> Problem { Problem { message: "expected ALIAS = APPROVED NAME" } }

fn used_both_ways(name: Str) -> Problem {
  Problem { message: "{name} can't be both an alias and an approved name" }
}
