// Searches the index for everything that bears on one parcel.
import ./chain { Chain }
import ./deeds { Allotment }
import ./index { Document, Index, in_recording_order }
import ./mortgages { Pairing }
import ./names { Aliases }
import ./pulls { Pull }

pub data Findings { parcel: Text, chain: Chain, mortgages: List<Pairing>, pulls: List<Pull> }

// The documents that list the parcel, and those that refer back to them. References are followed
// through documents that list no parcel, but not on into another parcel's history.
fn related_documents(index: Index, parcel: Str) -> List<Document> {
  var referrers = Map<Str, List<Str>>(), pending = List<Str>()
  for number, document in index {
    if document.parcels.has(parcel) { pending.push(number) }
    for reference in document.references { referrers.get_or_insert(reference, []).push(number) }
  }

  var seen = Set<Str>(), related = List<Document>()
  while pending.pop() is some(number) {
    if not seen.add(number) { continue }
    document = index[number]
    related.push(document)
    if not document.is_only_for_other_parcels(parcel) and referrers.get(number) is some(numbers) {
      pending.extend(numbers)
    }
  }

  in_recording_order(related)
}

// Returns none if no document lists the parcel, since an empty report would look like a clean one.
pub fn examine(
  index: Index,
  parcel: Str,
  aliases: Aliases,
  given_owners: [Allotment] = [],
) -> Findings? {
  // Every break and every open mortgage is on the list to pull.
  claim if result is some(found) {
    pulls.covers_breaks(found.pulls, found.chain)
      and pulls.covers_open_mortgages(found.pulls, found.mortgages)
  }

  related = related_documents(index, parcel)
  if related.is_empty() { return none }

  parcel_deeds = related.filter(each => each.kind == :deed and each.parcels.has(parcel))
  title = chain.build(parcel_deeds, aliases, given_owners)
  pairings = mortgages.pair(related, parcel)
  Findings {
    parcel,
    chain: title,
    mortgages: pairings,
    pulls: pulls.for_chain(title)
      + pulls.for_mortgages(pairings)
      + pulls.for_others(related, pairings, parcel, aliases)
      + pulls.for_references(related, index, parcel)
      + pulls.for_names(related, index, title, aliases),
  }
}
