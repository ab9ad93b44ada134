// Searches by name for the documents that list no parcel.
import ./chain { Chain }
import ./index { Document, Index }
import ./names { Aliases }
import ./parties { approved_names, is_among }
import ./pulls { Pull }

// By this document, they sold, bought or mortgaged the parcel.
pub spec fn dealt_in(name: Str, parcel: Str, document: Document, aliases: Aliases) -> Bool {
  document.parcels.has(parcel) and match document.kind {
    :deed =>
      is_among(name, document.grantors, aliases) or is_among(name, document.grantees, aliases)
    :mortgage => is_among(name, document.grantors, aliases)
    :release | :other | :void => false
  }
}

// Whoever sold, bought or mortgaged the parcel by these documents.
pub fn dealers(documents: [Document], parcel: Str, aliases: Aliases) -> Set<Text> {
  claim every name: Text {
    result.has(name) == any document in documents { dealt_in(name, parcel, document, aliases) }
  }

  var names = Set<Text>()
  for document in documents {
    if not document.parcels.has(parcel) { continue }
    if document.kind is :deed | :mortgage {
      names.add_all(approved_names(document.grantors, aliases))
    }

    if document.kind is :deed { names.add_all(approved_names(document.grantees, aliases)) }
  }

  names
}

// The parcel's owners, and anyone else who sold, bought or mortgaged it. After a break, the present
// seller may be someone to whom the chain gives nothing.
pub fn names_to_search(
  chain: Chain,
  related: [Document],
  parcel: Str,
  aliases: Aliases,
) -> Set<Text> {
  claim every name: Text {
    result.has(name)
      == (chain.past_and_present_owners().has(name)
        or any document in related { dealt_in(name, parcel, document, aliases) })
  }

  var names = dealers(related, parcel, aliases)
  names.add_all(chain.past_and_present_owners())
  names
}

// Neither it nor any document that it references lists a parcel.
spec fn is_tied_to_no_parcel(document: Document, index: Index) -> Bool {
  document.parcels.size == 0 and every number in document.references {
    if index.get(number) is some(earlier) { earlier.parcels.size == 0 }
  }
}

spec fn is_unplaced_spec(document: Document, related: [Document], index: Index) -> Bool {
  is_tied_to_no_parcel(document, index) and every each in related { each.number != document.number }
}

// Nothing shows which parcel it's about. `reached` has the numbers of the related documents, which
// references lead to from this parcel, even by way of others that list none.
fn is_unplaced(document: Document, reached: Set<Text>, index: Index) -> Bool {
  claim result == (is_tied_to_no_parcel(document, index) and not reached.has(document.number))

  document.parcels.is_empty()
    and not document.references.any(
      number => index.get(number) is some(earlier) and not earlier.parcels.is_empty()
    )
    and not reached.has(document.number)
}

// A judgment or a lien that lists no parcel follows its debtor, whatever it references.
spec fn is_personal_debt_spec(document: Document) -> Bool {
  document.parcels.size == 0 and (document.code == "JUDG" or document.code == "LIEN")
}

// Other codes that cite another parcel aren't searched, or a bank's assignments would flood the
// list.
fn is_personal_debt(document: Document) -> Bool {
  claim result == is_personal_debt_spec(document)

  document.parcels.is_empty() and document.code is "JUDG" | "LIEN"
}

spec fn names_any(document: Document, names: Set<Text>, aliases: Aliases) -> Bool {
  any party in document.grantors + document.grantees { names.has(aliases.approved(party.name)) }
}

fn first_named(document: Document, sought: Set<Text>, aliases: Aliases) -> Text? {
  claim (result is not none) == names_any(document, sought, aliases)

  names = (document.grantors + document.grantees).map(party => aliases.resolve(party.name))
  names.first_where(name => sought.has(name))
}

pub spec fn covers_sought(
  pulls: [Pull],
  related: [Document],
  index: Index,
  sought: Set<Text>,
  aliases: Aliases,
) -> Bool {
  every number, document in index {
    if (is_personal_debt_spec(document) or is_unplaced_spec(document, related, index))
        and names_any(document, sought, aliases) {
      any pull in pulls { pull.number == number }
    }
  }
}

// A judgment, or a deed whose parcel was left blank, can only be found by name.
pub fn pulls_for(
  related: [Document],
  index: Index,
  sought: Set<Text>,
  aliases: Aliases,
) -> List<Pull> {
  claim covers_sought(result, related, index, sought, aliases)

  reached = Set.of(related.map(document => document.number))
  index.filter_map((number, document) => {
    if not (is_personal_debt(document) or is_unplaced(document, reached, index)) { return none }
    some(Pull { number, reason: :names_a_party(try first_named(document, sought, aliases)) })
  })
}

// The rule for the whole list. It also covers a document that's tied to no parcel but was reached
// by references, which `pulls_for` skips since it's pulled already (`references.covers_unlisted`).
pub spec fn covers_names(
  pulls: [Pull],
  index: Index,
  parcel: Str,
  also_sought: Set<Text>,
  aliases: Aliases,
) -> Bool {
  every number, document in index {
    every party in document.grantors + document.grantees {
      if (is_personal_debt_spec(document) or is_tied_to_no_parcel(document, index))
          and (also_sought.has(aliases.approved(party.name)) or any _, dealing in index {
            dealt_in(aliases.approved(party.name), parcel, dealing, aliases)
          }) {
        any pull in pulls { pull.number == number }
      }
    }
  }
}
