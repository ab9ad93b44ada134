// Lemmas that carry what's true of the documents that were found over to the whole index.
part of search

proof fn order_is_ignored(found: [Document], ordered: [Document], index: Index, parcel: Str) {
  require is_permutation(ordered, found),
    is_complete(found, index, parcel),
    is_drawn_from(found, index)
  claim is_complete(ordered, index, parcel) and is_drawn_from(ordered, index)
}

proof fn no_deed_is_missed(
  title: Chain,
  related: [Document],
  index: Index,
  parcel: Str,
  aliases: Aliases,
) {
  deeds = related.filter(each => each.kind == :deed and each.parcels.has(parcel))

  require is_complete(related, index, parcel), is_drawn_from(related, index), is_by_date(related)
  require title.links.map(link => link.deed) == deeds
  require every link in title.links { link.effect.describes(link.deed, aliases) }

  claim has_every_deed(title, index, parcel, aliases)

  prove is_drawn_from(deeds, index)
}

proof fn no_mortgage_is_missed(
  pairings: [Pairing],
  related: [Document],
  index: Index,
  parcel: Str,
) {
  require is_complete(related, index, parcel), is_drawn_from(related, index)
  require has_every_mortgage(pairings, related, parcel),
    has_every_release(pairings, related, parcel)
  claim has_every_mortgage(pairings, index.values(), parcel)
  claim has_every_release(pairings, index.values(), parcel)
}

proof fn no_release_is_missed(
  to_pull: [Pull],
  pairings: [Pairing],
  related: [Document],
  index: Index,
  parcel: Str,
  aliases: Aliases,
) {
  require is_complete(related, index, parcel), has_every_mortgage(pairings, related, parcel)
  require pulls.covers_doubtful_releases(to_pull, related, pairings, aliases)
  claim pulls.covers_doubtful_releases(to_pull, index.values(), pairings, aliases)
}

proof fn no_name_is_missed(
  to_pull: [Pull],
  sought: Set<Text>,
  pairings: [Pairing],
  related: [Document],
  index: Index,
  parcel: Str,
  aliases: Aliases,
) {
  require is_complete(related, index, parcel), is_drawn_from(related, index)
  require has_every_mortgage(pairings, related, parcel)
  require every name: Text {
    every document in related {
      if pulls.dealt_in(name, parcel, document, aliases) { sought.has(name) }
    }
  }

  require pulls.covers_sought(to_pull, related, index, sought, aliases)
  require pulls.covers_unlisted(to_pull, related, pairings, parcel)
  claim pulls.covers_names(to_pull, index, parcel, aliases)
}

proof fn no_referrer_is_missed(
  to_pull: [Pull],
  pairings: [Pairing],
  related: [Document],
  index: Index,
  parcel: Str,
) {
  require is_by_number(index), is_complete(related, index, parcel)
  require pulls.covers_unlisted(to_pull, related, pairings, parcel)
  claim pulls.covers_referrers(to_pull, index, parcel)
}
