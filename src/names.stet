// People's names, and the aliases that the examiner has approved.
import unicode
import ./input { Problem }

// A name, parcel or document number in the form that's compared and printed. Only case, spacing and
// the encoding of accents are ignored. Anything looser would be a guess that two people are one.
pub fn normalize(text: Str) -> Text {
  if text.is_ascii() { return text.words().list().join(" ").upper_ascii() }
  unicode.nfc(unicode.upper(unicode.words(text).join(" ")))
}

pub type Aliases { approved_names: Map<Text, Text> }

pub fn Aliases.new() -> Aliases {
  claim result.approved_names.is_empty()

  Aliases { approved_names: Map() }
}

pub spec fn Aliases.approved(self, name: Str) -> Str {
  if @approved_names.get(name) is some(approved) { approved } else { name }
}

// The name under which a person is followed through the chain.
pub fn Aliases.resolve(self, name: Str) -> Text {
  claim result == @approved(name)

  @approved_names.get(name) else name
}

// Reads lines of the form `ALIAS = APPROVED NAME`. Aliases can't be chained or given two meanings,
// so one mistaken line can't merge two people who each have a line of their own.
pub fn read_aliases(file: [u8]) -> Aliases {
  var approved_names = Map<Text, Text>(), targets = Set<Text>()
  input.each_line(file, (_, text) => {
    [alias, approved] = text.split('=').map(normalize) else fail expected_pair()
    if alias.is_empty() or approved.is_empty() { fail expected_pair() }
    if alias == approved { return }
    if approved_names.get(alias) is some(earlier) and earlier != approved {
      fail Problem { message: "{alias} is already an alias of {earlier}" }
    }

    if targets.has(alias) { fail used_both_ways(alias) }
    if approved_names.has(approved) { fail used_both_ways(approved) }

    approved_names[alias] = approved
    targets.add(approved)
  })

  Aliases { approved_names }
}

fn expected_pair() -> Problem { Problem { message: "expected ALIAS = APPROVED NAME" } }

fn used_both_ways(name: Str) -> Problem {
  Problem { message: "{name} can't be both an alias and an approved name" }
}
