// The people on one side of a document, and how they're compared under the approved aliases.
import ./fraction { Fraction, parse_share }
import ./names { Aliases, normalize_name }

// A grantor's fraction is a share of the whole parcel. A grantee's is a portion of what's conveyed.
pub data Party { name: Text, fraction: Fraction? }

// Reads a party as the examiner writes one, which is NAME or NAME=1/2.
pub fn parse_party(text: Str) -> Party? {
  (written_name, written_share) = text.cut('=')
  name = normalize_name(written_name)
  if name.is_empty() { return none }
  share = written_share else return Party { name, fraction: none }
  Party { name, fraction: try parse_share(share.trim()) }
}

pub spec fn is_among(name: Str, parties: [Party], aliases: Aliases) -> Bool {
  any party in parties { aliases.approved(party.name) == name }
}

pub fn approved_names(parties: [Party], aliases: Aliases) -> Set<Text> {
  claim every name: Text {
    result.has(name) == any party in parties { aliases.approved(party.name) == name }
  }

  Set.of(parties.map(party => aliases.resolve(party.name)))
}

pub fn has_every_name(names: Set<Text>, parties: [Party], aliases: Aliases) -> Bool {
  parties.all(party => names.has(aliases.resolve(party.name)))
}

pub fn has_any_name(names: Set<Text>, parties: [Party], aliases: Aliases) -> Bool {
  parties.any(party => names.has(aliases.resolve(party.name)))
}
