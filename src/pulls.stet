// Decides which documents someone has to pull and read, because the index alone doesn't settle
// them.
import ./chain { Chain, Link }
import ./index { Document, Index }
import ./mortgages { Obstacle, Pairing }
import ./names { Aliases }
import ./parties { approved_names, is_among }
import ./readings { Reading, has_reading }
import ./releases { covers_doubtful_releases, release_doubts }

pub type Reason =
  | root_of_title
  | break_in_chain
  | portions_assumed
  | may_repeat(deed: Text)
  | open_mortgage
  | release_without_reference
  | release_of_something_else(reference: Text)
  | release_not_applied(mortgage: Text, obstacle: Obstacle)
  | release_not_by_lender(mortgage: Text)
  | release_omits_borrower(mortgage: Text)
  | type_not_followed
  | parcel_not_listed
  | not_in_index(referrer: Text)
  | indexed_elsewhere(referrer: Text)
  | names_a_party(name: Text)

pub data Pull { number: Text, reason: Reason }

pub spec fn covers_breaks(pulls: [Pull], chain: Chain) -> Bool {
  every link in chain.links {
    if link.is_break() {
      any pull in pulls {
        pull.number == link.deed.number and pull.reason == :break_in_chain
      }
    }
  }
}

pub spec fn covers_open_mortgages(pulls: [Pull], pairings: [Pairing]) -> Bool {
  every pairing in pairings {
    if pairing.release is none {
      any pull in pulls {
        pull.number == pairing.mortgage.number and pull.reason == :open_mortgage
      }
    }
  }
}

// Neither it nor any document that it references lists a parcel.
spec fn is_tied_to_no_parcel(document: Document, index: Index) -> Bool {
  document.parcels.size == 0 and every number in document.references {
    if index.get(number) is some(earlier) { earlier.parcels.size == 0 }
  }
}

// A judgment or a lien that lists no parcel follows its debtor, whatever it references.
spec fn follows_its_debtor(document: Document) -> Bool {
  document.parcels.size == 0 and (document.code == "JUDG" or document.code == "LIEN")
}

spec fn is_searched_by_name(document: Document, index: Index) -> Bool {
  is_tied_to_no_parcel(document, index) or follows_its_debtor(document)
}

// By this document, they sold, bought or mortgaged the parcel.
pub spec fn dealt_in(name: Str, parcel: Str, document: Document, aliases: Aliases) -> Bool {
  document.parcels.has(parcel) and match document.kind {
    :deed =>
      is_among(name, document.grantors, aliases) or is_among(name, document.grantees, aliases)
    :mortgage => is_among(name, document.grantors, aliases)
    :release | :other => false
  }
}

pub spec fn covers_names(pulls: [Pull], index: Index, parcel: Str, aliases: Aliases) -> Bool {
  every number, document in index {
    every party in document.grantors + document.grantees {
      if is_searched_by_name(document, index)
          and (any _, dealing in index {
            dealt_in(aliases.approved(party.name), parcel, dealing, aliases)
          }) {
        any pull in pulls { pull.number == number }
      }
    }
  }
}

// Short of a release, whatever references a document of the parcel's without listing it is pulled.
pub spec fn covers_referrers(pulls: [Pull], index: Index, parcel: Str) -> Bool {
  every number, document in index {
    every _, earlier in index {
      if document.kind != :release
          and not document.parcels.has(parcel)
          and document.references.has(earlier.number)
          and earlier.parcels.has(parcel) {
        any pull in pulls { pull.number == number }
      }
    }
  }
}

fn assumes_portions(link: Link) -> Bool {
  link.effect is :followed(_, receipts)
    and receipts.count(each => each.grantee.fraction is none) > 1
}

fn for_chain(chain: Chain) -> List<Pull> {
  claim covers_breaks(result, chain)

  var root = List<Pull>()
  if chain.root is :presumed(number) { root.push(Pull { number, reason: :root_of_title }) }
  breaks = chain.links.filter(link => link.is_break())
  assumed = chain.links.filter(assumes_portions)
  root
    + breaks.map(link => Pull { number: link.deed.number, reason: :break_in_chain })
    + assumed.map(link => Pull { number: link.deed.number, reason: :portions_assumed })
}

fn for_mortgages(pairings: [Pairing]) -> List<Pull> {
  claim covers_open_mortgages(result, pairings)

  open = pairings.filter(pairing => pairing.is_open())
  open.map(pairing => Pull { number: pairing.mortgage.number, reason: :open_mortgage })
}

// The whole list, given what else is in doubt.
pub fn list(chain: Chain, pairings: [Pairing], doubts: [Pull]) -> List<Pull> {
  claim covers_breaks(result, chain) and covers_open_mortgages(result, pairings)
  claim every pull in doubts { result.has(pull) }

  for_chain(chain) + for_mortgages(pairings) + doubts
}

// A document that has been read only stays on the list as a break or an open mortgage.
pub fn still_to_read(pulls: [Pull], readings: [Reading]) -> List<Pull> {
  claim every pull: Pull {
    result.has(pull)
      == (pulls.has(pull)
        and (pull.reason is :break_in_chain | :open_mortgage
          or not has_reading(readings, pull.number)))
  }

  already_read = Set.of(readings.map(reading => reading.number))
  pulls.filter(
    pull => pull.reason is :break_in_chain | :open_mortgage or not already_read.has(pull.number)
  )
}

spec fn have_distinct_numbers(pairings: [Pairing]) -> Bool {
  every one in pairings {
    every other in pairings {
      one.mortgage == other.mortgage or one.mortgage.number != other.mortgage.number
    }
  }
}

// Each that doesn't list the parcel is pulled, unless it's a release of one of its mortgages. The
// search by name relies on this, since it skips most related documents.
pub spec fn covers_unlisted(
  pulls: [Pull],
  related: [Document],
  pairings: [Pairing],
  parcel: Str,
) -> Bool {
  every document in related {
    document.parcels.has(parcel)
      or (document.kind == :release
        and any pairing in pairings { document.references.has(pairing.mortgage.number) })
      or any pull in pulls { pull.number == document.number }
  }
}

// Covers the related documents that are neither in the chain nor among the parcel's mortgages.
pub fn for_others(
  related: [Document],
  pairings: [Pairing],
  parcel: Str,
  aliases: Aliases,
) -> List<Pull> {
  proved require have_distinct_numbers(pairings)
  claim covers_doubtful_releases(result, related, pairings, aliases)
  claim covers_unlisted(result, related, pairings, parcel)

  parcel_mortgages = Map.of(pairings, pairing => (pairing.mortgage.number, pairing.mortgage))
  related.flat_map(document => {
    reasons: List<Reason> = match document.kind {
      :deed | :mortgage => if document.parcels.has(parcel) { [] } else { [:parcel_not_listed] }
      :release => release_doubts(document, parcel_mortgages, parcel, aliases)
      :other => [:type_not_followed]
    }

    reasons.map(reason => Pull { number: document.number, reason })
  })
}

// An earlier document that the parcel's own refer to may be a missing link: either it's older than
// the index, or its parcel was left out or mistyped.
pub fn for_references(related: [Document], index: Index, parcel: Str) -> List<Pull> {
  known = Set.of(related.map(document => document.number))
  related.filter(document => not document.is_only_for_other_parcels(parcel)).flat_map(document => {
    document.references.filter(number => not known.has(number)).map(number => Pull {
      number,
      reason: if index.has(number) {
        :indexed_elsewhere(document.number)
      } else {
        :not_in_index(document.number)
      },
    })
  })
}

// Whoever sold, bought or mortgaged the parcel by these documents.
pub fn dealers(documents: [Document], parcel: Str, aliases: Aliases) -> Set<Text> {
  claim every name: Text {
    result.has(name) == any document in documents { dealt_in(name, parcel, document, aliases) }
  }

  var names = Set<Text>()
  for document in documents {
    if not document.parcels.has(parcel) { continue }
    if document.kind is :deed | :mortgage {
      names.add_all(approved_names(document.grantors, aliases))
    }

    if document.kind is :deed { names.add_all(approved_names(document.grantees, aliases)) }
  }

  names
}

// The parcel's owners, and anyone else who sold, bought or mortgaged it. After a break, the present
// seller may be someone to whom the chain gives nothing.
pub fn names_to_search(
  chain: Chain,
  related: [Document],
  parcel: Str,
  aliases: Aliases,
) -> Set<Text> {
  claim every name: Text {
    result.has(name)
      == (chain.past_and_present_owners().has(name)
        or any document in related { dealt_in(name, parcel, document, aliases) })
  }

  var names = dealers(related, parcel, aliases)
  names.add_all(chain.past_and_present_owners())
  names
}

fn has_no_known_parcel(document: Document, index: Index) -> Bool {
  claim result == is_tied_to_no_parcel(document, index)

  document.parcels.is_empty()
    and not document.references.any(
      number => index.get(number) is some(earlier) and not earlier.parcels.is_empty()
    )
}

// Other codes that cite another parcel aren't searched, or a bank's assignments would flood the
// list.
fn is_personal_debt(document: Document) -> Bool {
  document.parcels.is_empty() and document.code is "JUDG" | "LIEN"
}

spec fn names_any(document: Document, names: Set<Text>, aliases: Aliases) -> Bool {
  any party in document.grantors + document.grantees { names.has(aliases.approved(party.name)) }
}

fn first_named(document: Document, sought: Set<Text>, aliases: Aliases) -> Text? {
  claim (result is not none) == names_any(document, sought, aliases)

  names = (document.grantors + document.grantees).map(party => aliases.resolve(party.name))
  names.first_where(name => sought.has(name))
}

pub spec fn covers_sought(
  pulls: [Pull],
  related: [Document],
  index: Index,
  sought: Set<Text>,
  aliases: Aliases,
) -> Bool {
  every number, document in index {
    if is_searched_by_name(document, index) and names_any(document, sought, aliases) {
      (not follows_its_debtor(document) and any each in related { each.number == number })
        or any pull in pulls { pull.number == number }
    }
  }
}

// A judgment, or a deed whose parcel was left blank, can only be found by name.
pub fn for_names(
  related: [Document],
  index: Index,
  sought: Set<Text>,
  aliases: Aliases,
) -> List<Pull> {
  claim covers_sought(result, related, index, sought, aliases)

  known = Set.of(related.map(document => document.number))
  index.filter_map((number, document) => {
    is_searched =
      is_personal_debt(document) or (has_no_known_parcel(document, index) and not known.has(number))
    if not is_searched { return none }
    some(Pull { number, reason: :names_a_party(try first_named(document, sought, aliases)) })
  })
}
