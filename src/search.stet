// Searches the index for everything that bears on one parcel.
part proofs/search

import time { Date }
import ./amendments
import ./chain { Chain, Link }
import ./deeds { Allotment }
import ./index { Document, Index, in_recording_order, is_by_date, is_by_number }
import ./mortgages { Pairing, has_every_mortgage, has_every_release, states_less_than_whole }
import ./name_search
import ./names { Aliases }
import ./pulls { Pull }
import ./readings { Reading, has_reading, is_read_as }
import ./references
import ./releases
import ./repeats

// The first day of the search period, and how many older documents were left off the list to pull.
pub data Period { since: Date, left_off: Int }

pub data Findings {
  parcel: Text,
  chain: Chain,
  mortgages: List<Pairing>,
  pulls: List<Pull>,
  readings: List<Reading>? = none,  // None if they were made from the index alone.
  period: Period? = none,
}

type Referrers = Map<Str, List<Str>>

spec fn refers(referrers: Referrers, number: Str, reference: Str) -> Bool {
  referrers.get(reference) is some(numbers) and numbers.has(number)
}

// For each document number, the documents that reference it.
fn referrers_in(index: Index) -> Referrers {
  claim every number, document in index {
    every reference in document.references { refers(result, number, reference) }
  }

  var referrers = Map<Str, List<Str>>()
  for number, document in index {
    invariant every done, earlier in index {
      _rest.has(done) or every each in earlier.references { refers(referrers, done, each) }
    }

    spec before = referrers
    for at, reference in document.references {
      invariant every from: Text {
        every to: Text {
          if refers(before, from, to) { refers(referrers, from, to) }
        }
      }

      invariant every each in document.references[..at] { refers(referrers, number, each) }

      referrers.get_or_insert(reference, []).push(number)
    }
  }

  referrers
}

// Nothing is missing that lists the parcel, or that refers to one of these which may affect it.
spec fn is_complete(related: [Document], index: Index, parcel: Str) -> Bool {
  (every _, document in index {
    if document.parcels.has(parcel) { related.has(document) }
  })
    and every earlier in related {
      if earlier.parcels.size == 0 or earlier.parcels.has(parcel) {
        every _, document in index {
          if document.references.has(earlier.number) { related.has(document) }
        }
      }
    }
}

// Each is from the index, and none is here twice.
spec fn is_drawn_from(documents: [Document], index: Index) -> Bool {
  every document in documents {
    index.get(document.number) == document and documents.count_of(document) == 1
  }
}

// The documents that list the parcel, and those that refer back to them. References are followed
// through documents that list no parcel, but not on into another parcel's history.
fn related_documents(index: Index, parcel: Str) -> List<Document> {
  proved require is_by_number(index)
  claim is_complete(result, index, parcel) and is_drawn_from(result, index)
  claim result.is_empty() == every _, document in index { not document.parcels.has(parcel) }

  referrers = referrers_in(index)
  var pending = List<Str>()
  for number, document in index {
    if document.parcels.has(parcel) { pending.push(number) }
  }

  var seen = Set<Str>(), related = List<Document>()
  while pending.pop() is some(number) {
    invariant is_drawn_from(related, index)
    invariant every key, each in index { seen.has(key) == related.has(each) }
    invariant every key, each in index {
      if each.parcels.has(parcel) { seen.has(key) or pending.has(key) }
    }

    invariant every earlier in related {
      if earlier.parcels.size == 0 or earlier.parcels.has(parcel) {
        every key, each in index {
          if each.references.has(earlier.number) { seen.has(key) or pending.has(key) }
        }
      }
    }

    invariant (pending.is_empty() and related.is_empty())
      or any _, each in index { each.parcels.has(parcel) }

    if not seen.add(number) { continue }
    document = index[number]
    related.push(document)
    if not document.is_only_for_other_parcels(parcel) and referrers.get(number) is some(numbers) {
      pending.extend(numbers)
    }
  }

  related
}

// Each deed that the index lists for the parcel has one link, in order of date, and no other has.
spec fn has_every_deed(title: Chain, index: Index, parcel: Str, aliases: Aliases) -> Bool {
  deeds = title.links.map(link => link.deed)
  is_drawn_from(deeds, index)
    and is_by_date(deeds)
    and (every _, document in index {
      deeds.has(document) == (document.kind == :deed and document.parcels.has(parcel))
    })
    and every link in title.links { link.effect.describes(link.deed, aliases) }
}

// Returns none if no document lists the parcel, since an empty report would look like a clean one.
pub fn examine(
  index: Index,
  parcel: Str,
  aliases: Aliases,
  given_owners: [Allotment] = [],
  also_sought: Set<Text> = Set(),  // More people to search for, under their approved names.
) -> Findings? {
  proved require is_by_number(index)
  claim (result is none) == every _, document in index { not document.parcels.has(parcel) }

  // The chain and the mortgages are those of the whole index.
  claim if result is some(found) {
    has_every_deed(found.chain, index, parcel, aliases)
      and found.chain.starts_from(given_owners, aliases)
      and has_every_mortgage(found.mortgages, index.values(), parcel)
      and has_every_release(found.mortgages, index.values(), parcel)
  }

  // A buyer is never told that a debt is gone when only a part of it may be.
  claim if result is some(found) {
    every pairing in found.mortgages {
      if pairing.release is some(cited) {
        index.get(cited.number) is some(release)
          and (release.is_as_read or not states_less_than_whole(release))
      }
    }
  }

  // Every break and every open mortgage is on the list to pull.
  claim if result is some(found) {
    pulls.covers_breaks(found.pulls, found.chain)
      and pulls.covers_open_mortgages(found.pulls, found.mortgages)
  }

  // So is every deed that may have moved the same share a second time.
  claim if result is some(found) {
    repeats.covers_repeats(found.pulls, found.chain.links, aliases)
  }

  // So is every release that may have left some of a mortgage in place.
  claim if result is some(found) {
    releases.covers_doubtful_releases(found.pulls, index.values(), found.mortgages, aliases)
  }

  // So is whatever names someone who dealt in the parcel or is also sought, if it's tied to no
  // parcel, or is a judgment or a lien that lists none.
  claim if result is some(found) {
    name_search.covers_names(found.pulls, index, parcel, also_sought, aliases)
  }

  // So is anything but a release that doesn't list the parcel, and references a document that does.
  claim if result is some(found) { references.covers_referrers(found.pulls, index, parcel) }

  unordered = related_documents(index, parcel)
  if unordered.is_empty() { return none }

  related = in_recording_order(unordered)
  parcel_deeds = related.filter(each => each.kind == :deed and each.parcels.has(parcel))
  title = chain.build(parcel_deeds, aliases, given_owners)
  proof no_deed_is_linked_twice(title.links, index)
  pairings = mortgages.pair(related, parcel)
  proof no_mortgage_is_missed(pairings, related, index, parcel)
  var sought = name_search.names_to_search(title, related, parcel, aliases)
  sought.add_all(also_sought)
  repeated = repeats.pulls_for(title.links, aliases)
  spec repeats_found = repeated
  doubts = references.pulls_for_strays_and_releases(related, pairings, parcel, aliases)
    + references.pulls_for_referenced(related, index, parcel)
    + name_search.pulls_for(related, index, sought, aliases)
    + repeated
  to_pull = pulls.documents_to_pull(title, pairings, doubts)
  proof no_repeat_is_missed(to_pull, repeats_found, title.links, aliases)
  proof no_release_is_missed(to_pull, pairings, related, index, parcel, aliases)
  proof no_name_is_missed(to_pull, sought, also_sought, pairings, related, index, parcel, aliases)
  Findings { parcel, pulls: to_pull, chain: title, mortgages: pairings }
}

// Whoever sold, bought or mortgaged the parcel, going by the index.
fn indexed_dealers(index: Index, parcel: Str, aliases: Aliases) -> Set<Text> {
  claim every name: Text {
    result.has(name)
      == any _, document in index { name_search.dealt_in(name, parcel, document, aliases) }
  }

  listed = index.filter_map((_, each) => if each.parcels.has(parcel) { some(each) } else { none })
  name_search.dealers(listed, parcel, aliases)
}

// A reading has its effect where the examiner would look for it.
spec fn takes_effect(reading: Reading, found: Findings) -> Bool {
  number = reading.number
  is_link = any link in found.chain.links { link.deed.number == number }
  is_mortgage = any pairing in found.mortgages { pairing.mortgage.number == number }
  match reading.finding {
    :ok => true
    :void => not is_link and not is_mortgage
    :deed => is_link and not is_mortgage
    :mortgage => is_mortgage and not is_link
    :release => not is_mortgage and every listed in reading.mortgages {
      any pairing in found.mortgages {
        pairing.mortgage.number == listed and pairing.release is not none
      }
    }
  }
}

// It's read as a release of this mortgage, or else it's indexed as one and no reading says
// otherwise.
spec fn may_close(release: Str, mortgage: Str, indexed: Index, readings: [Reading]) -> Bool {
  if is_read_as(readings, release, :release) {
    not is_read_as(readings, release, :void) and every reading in readings {
      if reading.number == release and reading.finding == :release {
        reading.mortgages.has(mortgage)
      }
    }
  } else {
    (every reading in readings { reading.number != release or reading.finding == :ok })
      and indexed.get(release) is some(document)
      and document.kind == :release
      and document.references.has(mortgage)
      and not states_less_than_whole(document)
  }
}

// The same, once the index has been amended by the readings. It fails if one can't be applied.
pub fn examine_as_read(
  edit index: Index,
  readings: [Reading],
  parcel: Str,
  aliases: Aliases,
  given_owners: [Allotment] = [],
) -> Findings? {
  proved require is_by_number(index) and every _, document in index { document.is_as_indexed() }
  claim (succeeds and result is none)
    == every _, document in old index { not document.parcels.has(parcel) }

  // Every reading is applied and shown.
  claim if succeeds and result is some(found) {
    amendments.is_amended(index, old index, readings, parcel)
      and found.readings is some(shown)
      and shown == readings
      and every reading in readings { takes_effect(reading, found) }
  }

  // None is a line that the examiner meant to comment out.
  claim if succeeds and result is not none {
    every reading in readings { not amendments.is_struck_out(reading.number, old index) }
  }

  // The chain and the mortgages are those of the amended index.
  claim if succeeds and result is some(found) {
    has_every_deed(found.chain, index, parcel, aliases)
      and found.chain.starts_from(given_owners, aliases)
      and has_every_mortgage(found.mortgages, index.values(), parcel)
      and has_every_release(found.mortgages, index.values(), parcel)
  }

  // A buyer is never told that a debt is gone on the strength of a void or misindexed release.
  claim if succeeds and result is some(found) {
    every pairing in found.mortgages {
      if pairing.release is some(cited) {
        may_close(cited.number, pairing.mortgage.number, old index, readings)
      }
    }
  }

  // No reading takes a break or an open mortgage off the list to pull.
  claim if succeeds and result is some(found) {
    pulls.covers_breaks(found.pulls, found.chain)
      and pulls.covers_open_mortgages(found.pulls, found.mortgages)
  }

  // Nothing else leaves it without a reading of its own.
  claim if succeeds and result is some(found) {
    examine(index, parcel, aliases, given_owners, indexed_dealers(old index, parcel, aliases))
        is some(ruled)
      and every pull in ruled.pulls { found.pulls.has(pull) or has_reading(readings, pull.number) }
  }

  if not index.any((_, document) => document.parcels.has(parcel)) { return none }

  // A reading may remove a party, who is still searched for.
  indexed_names = indexed_dealers(index, parcel, aliases)
  amendments.apply(edit index, readings, parcel)
  var found = try examine(index, parcel, aliases, given_owners, indexed_names)
  found.pulls = pulls.still_to_read(found.pulls, readings)
  found.readings = readings
  proof no_reading_is_lost(found, index, old index, readings, parcel, aliases)
  proof no_debt_is_lost(found.mortgages, index, old index, readings, parcel)
  found
}
