// Pairs mortgages with their releases. Names play no part in it.
import ./index { Citation, Document }

// A mortgage with no release is apparently open.
pub data Pairing { mortgage: Document, release: Citation? }

pub fn Pairing.is_open(self) -> Bool { @release is none }

// Why a release that references a mortgage leaves it open.
pub type Obstacle = recorded_too_early | other_parcels_only | share_only

pub spec fn states_less_than_whole(document: Document) -> Bool {
  any party in document.grantors + document.grantees {
    party.fraction is some(stated) and stated.top() < stated.bottom()
  }
}

pub fn is_only_of_a_share(release: Document) -> Bool {
  claim result == states_less_than_whole(release)

  release.grantors.any(party => party.fraction is some(share) and share.is_below_one())
    or release.grantees.any(party => party.fraction is some(portion) and portion.is_below_one())
}

// Why a release, as it's indexed, can't free this parcel of any mortgage. One that lists no parcel
// covers all of its mortgage's, and one that lists some frees only those. Releases of shares never
// add up, since the index can't show that they're of different shares.
fn shortfall(release: Document, parcel: Str) -> Obstacle? {
  if release.is_only_for_other_parcels(parcel) { return :other_parcels_only }
  if is_only_of_a_share(release) { :share_only } else { none }
}

fn is_too_early(release: Document, mortgage: Document) -> Bool {
  release.recorded < mortgage.recorded
}

pub fn obstacle(release: Document, mortgage: Document, parcel: Str) -> Obstacle? {
  if is_too_early(release, mortgage) { :recorded_too_early } else { shortfall(release, parcel) }
}

// The mortgages that a document releases in whole, for this parcel. Only this function has to know
// whether a reading or the index says so. Once a document is as read, its indexed references only
// serve the search.
fn released_by(document: Document, parcel: Str) -> [Text] {
  if document.is_as_read {
    if document.parcels.has(parcel) { return document.released_as_read }
  } else if document.kind == :release and shortfall(document, parcel) is none {
    return document.references
  }

  []
}

// For each document number, the positions of the documents that release it, in order.
type Releases = Map<Str, List<Size>>

spec fn has_position(releases: Releases, number: Str, at: Int) -> Bool {
  releases.get(number) is some(positions) and any position in positions { position == at }
}

// Each position is that of a document which releases that number.
spec fn has_no_other(releases: Releases, documents: [Document], parcel: Str) -> Bool {
  every number, positions in releases {
    every at in positions {
      at < documents.size and released_by(documents[at], parcel).has(number)
    }
  }
}

fn releases_in(documents: [Document], parcel: Str) -> Releases {
  claim every at, document in documents {
    every number in released_by(document, parcel) { has_position(result, number, at) }
  }

  claim has_no_other(result, documents, parcel)

  var releases = Map<Str, List<Size>>()
  for at, document in documents {
    invariant has_no_other(releases, documents, parcel)
    invariant every done in 0..at {
      every number in released_by(documents[done], parcel) { has_position(releases, number, done) }
    }

    released = released_by(document, parcel)
    for next, mortgage in released {
      invariant has_no_other(releases, documents, parcel)
      invariant every done in 0..at {
        every number in released_by(documents[done], parcel) {
          has_position(releases, number, done)
        }
      }

      invariant every number in released[..next] { has_position(releases, number, at) }

      releases.get_or_insert(mortgage, []).push(at)
    }
  }

  releases
}

fn first_release(mortgage: Document, documents: [Document], releases: Releases) -> Citation? {
  positions = try releases.get(mortgage.number)
  position = try positions.first_where(at => not is_too_early(documents[at], mortgage))
  documents[position].citation()
}

spec fn is_release_of(document: Document, mortgage: Document, parcel: Str) -> Bool {
  mortgage.recorded <= document.recorded
    and if document.is_as_read {
      (any number in document.released_as_read { number == mortgage.number })
        and any listed in document.parcels { listed == parcel }
    } else {
      document.kind == :release
        and (any reference in document.references { reference == mortgage.number })
        and (document.parcels.size == 0 or any listed in document.parcels { listed == parcel })
        and not states_less_than_whole(document)
    }
}

// No mortgage on the parcel is left out, and nothing else is taken for one.
pub spec fn has_every_mortgage(pairings: [Pairing], documents: [Document], parcel: Str) -> Bool {
  (every document in documents {
    if document.kind == :mortgage and document.parcels.has(parcel) {
      any pairing in pairings { pairing.mortgage == document }
    }
  })
    and every pairing in pairings {
      documents.has(pairing.mortgage)
        and pairing.mortgage.kind == :mortgage
        and pairing.mortgage.parcels.has(parcel)
    }
}

// Each mortgage is open unless one of the documents is a release of it.
pub spec fn has_every_release(pairings: [Pairing], documents: [Document], parcel: Str) -> Bool {
  every pairing in pairings {
    if pairing.release is some(release) {
      any document in documents {
        (document.number, document.recorded, document.code)
            == (release.number, release.recorded, release.code)
          and is_release_of(document, pairing.mortgage, parcel)
      }
    } else {
      every document in documents { not is_release_of(document, pairing.mortgage, parcel) }
    }
  }
}

// Returns each mortgage on the parcel, with the first release that closes it.
pub fn pair(documents: [Document], parcel: Str) -> List<Pairing> {
  claim has_every_mortgage(result, documents, parcel)
  claim has_every_release(result, documents, parcel)

  releases = releases_in(documents, parcel)
  documents
    .filter(each => each.is_mortgage_of(parcel))
    .map(mortgage => Pairing { mortgage, release: first_release(mortgage, documents, releases) })
}
