// Lemmas that carry what's true of the documents that were found over to the whole index.
part of search

proof fn no_mortgage_is_missed(
  pairings: [Pairing],
  related: [Document],
  index: Index,
  parcel: Str,
) {
  require is_complete(related, index, parcel), is_drawn_from(related, index)
  require has_every_mortgage(pairings, related, parcel),
    has_every_release(pairings, related, parcel)
  claim has_every_mortgage(pairings, index.values(), parcel)
  claim has_every_release(pairings, index.values(), parcel)
}

proof fn no_release_is_missed(
  to_pull: [Pull],
  pairings: [Pairing],
  related: [Document],
  index: Index,
  parcel: Str,
  aliases: Aliases,
) {
  require is_complete(related, index, parcel), has_every_mortgage(pairings, related, parcel)
  require pulls.covers_doubtful_releases(to_pull, related, pairings, aliases)
  claim pulls.covers_doubtful_releases(to_pull, index.values(), pairings, aliases)
}

proof fn no_name_is_missed(
  to_pull: [Pull],
  sought: Set<Text>,
  pairings: [Pairing],
  related: [Document],
  index: Index,
  parcel: Str,
  aliases: Aliases,
) {
  require is_complete(related, index, parcel), is_drawn_from(related, index)
  require has_every_mortgage(pairings, related, parcel)
  require every name: Text {
    every document in related {
      if pulls.dealt_in(name, parcel, document, aliases) { sought.has(name) }
    }
  }

  require pulls.covers_sought(to_pull, related, index, sought, aliases)
  require pulls.covers_unlisted(to_pull, related, pairings, parcel)
  claim pulls.covers_names(to_pull, index, parcel, aliases)
}
