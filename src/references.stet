// Looks over the documents that are related to the parcel, and the earlier ones that they refer to.
import ./index { Document, Index }
import ./mortgages { Pairing }
import ./names { Aliases }
import ./pulls { Pull, Reason }
import ./releases { covers_doubtful_releases, release_doubts }

spec fn have_distinct_numbers(pairings: [Pairing]) -> Bool {
  every one in pairings {
    every other in pairings {
      one.mortgage == other.mortgage or one.mortgage.number != other.mortgage.number
    }
  }
}

// Each that doesn't list the parcel is pulled, unless it's a release of one of its mortgages. The
// search by name relies on this, since it skips most related documents.
pub spec fn covers_unlisted(
  pulls: [Pull],
  related: [Document],
  pairings: [Pairing],
  parcel: Str,
) -> Bool {
  every document in related {
    document.parcels.has(parcel)
      or (document.kind == :release
        and any pairing in pairings { document.references.has(pairing.mortgage.number) })
      or any pull in pulls { pull.number == document.number }
  }
}

// Short of a release, whatever references a document of the parcel's without listing it is pulled.
pub spec fn covers_referrers(pulls: [Pull], index: Index, parcel: Str) -> Bool {
  every number, document in index {
    every _, earlier in index {
      if document.kind != :release
          and not document.parcels.has(parcel)
          and document.references.has(earlier.number)
          and earlier.parcels.has(parcel) {
        any pull in pulls { pull.number == number }
      }
    }
  }
}

// A stray is a deed or a mortgage that doesn't list the parcel, or a document of unknown type.
pub fn pulls_for_strays_and_releases(
  related: [Document],
  pairings: [Pairing],
  parcel: Str,
  aliases: Aliases,
) -> List<Pull> {
  proved require have_distinct_numbers(pairings)
  claim covers_doubtful_releases(result, related, pairings, aliases)
  claim covers_unlisted(result, related, pairings, parcel)

  parcel_mortgages = Map.of(pairings, pairing => (pairing.mortgage.number, pairing.mortgage))
  related.flat_map(document => {
    reasons: List<Reason> = match document.kind {
      :deed | :mortgage => if document.parcels.has(parcel) { [] } else { [:parcel_not_listed] }
      :release => release_doubts(document, parcel_mortgages, parcel, aliases)
      // A void one has been read, so `pulls.still_to_read` takes it off the list again.
      :other | :void => [:type_not_followed]
    }

    reasons.map(reason => Pull { number: document.number, reason })
  })
}

// An earlier document that the parcel's own refer to may be a missing link: either it's older than
// the index, or its parcel was left out or mistyped.
pub fn pulls_for_referenced(related: [Document], index: Index, parcel: Str) -> List<Pull> {
  known = Set.of(related.map(document => document.number))
  related.filter(document => not document.is_only_for_other_parcels(parcel)).flat_map(document => {
    document.references.filter(number => not known.has(number)).map(number => Pull {
      number,
      reason: if index.has(number) {
        :indexed_elsewhere(document.number)
      } else {
        :not_in_index(document.number)
      },
    })
  })
}
