// Lemmas that carry what's true of the documents that were found over to the whole index.
part of search

proof fn no_deed_is_linked_twice(links: [Link], index: Index) {
  require is_drawn_from(links.map(link => link.deed), index)
  claim repeats.has_no_number_twice(links)
}

proof fn no_mortgage_is_missed(
  pairings: [Pairing],
  related: [Document],
  index: Index,
  parcel: Str,
) {
  require is_complete(related, index, parcel), is_drawn_from(related, index)
  require has_every_mortgage(pairings, related, parcel),
    has_every_release(pairings, related, parcel)
  claim has_every_mortgage(pairings, index.values(), parcel)
  claim has_every_release(pairings, index.values(), parcel)
}

proof fn no_repeat_is_missed(to_pull: [Pull], repeated: [Pull], links: [Link], aliases: Aliases) {
  require repeats.covers_repeats(repeated, links, aliases)
  require every pull in repeated { to_pull.has(pull) }
  claim repeats.covers_repeats(to_pull, links, aliases)
}

proof fn no_release_is_missed(
  to_pull: [Pull],
  pairings: [Pairing],
  related: [Document],
  index: Index,
  parcel: Str,
  aliases: Aliases,
) {
  require is_complete(related, index, parcel), has_every_mortgage(pairings, related, parcel)
  require releases.covers_doubtful_releases(to_pull, related, pairings, aliases)
  claim releases.covers_doubtful_releases(to_pull, index.values(), pairings, aliases)
}

proof fn no_name_is_missed(
  to_pull: [Pull],
  sought: Set<Text>,
  also_sought: Set<Text>,
  pairings: [Pairing],
  related: [Document],
  index: Index,
  parcel: Str,
  aliases: Aliases,
) {
  require is_by_number(index), is_complete(related, index, parcel), is_drawn_from(related, index)
  require has_every_mortgage(pairings, related, parcel)
  require every name: Text {
    every document in related {
      if name_search.dealt_in(name, parcel, document, aliases) { sought.has(name) }
    }
  }

  require every name in also_sought { sought.has(name) }
  require name_search.covers_sought(to_pull, related, index, sought, aliases)
  require references.covers_unlisted(to_pull, related, pairings, parcel)
  claim name_search.covers_names(to_pull, index, parcel, also_sought, aliases)
}

proof fn no_reading_is_lost(
  found: Findings,
  amended: Index,
  indexed: Index,
  readings: [Reading],
  parcel: Str,
  aliases: Aliases,
) {
  require every _, document in indexed { document.is_as_indexed() }
  require amendments.fit_together(readings, indexed)
  require amendments.is_amended(amended, indexed, readings, parcel)
  require amendments.release_only_mortgages(readings, amended, parcel)
  require has_every_deed(found.chain, amended, parcel, aliases)
  require has_every_mortgage(found.mortgages, amended.values(), parcel)
  require has_every_release(found.mortgages, amended.values(), parcel)
  claim every reading in readings { takes_effect(reading, found) }
}

proof fn no_debt_is_lost(
  pairings: [Pairing],
  amended: Index,
  indexed: Index,
  readings: [Reading],
  parcel: Str,
) {
  require every _, document in indexed { document.is_as_indexed() }
  require amendments.fit_together(readings, indexed)
  require amendments.is_amended(amended, indexed, readings, parcel)
  require has_every_release(pairings, amended.values(), parcel)
  claim every pairing in pairings {
    if pairing.release is some(cited) {
      may_close(cited.number, pairing.mortgage.number, indexed, readings)
    }
  }
}
