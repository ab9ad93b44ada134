// Finds what's doubtful about a release. Whether it closes a mortgage is up to mortgages.stet.
import ./index { Document, Index }
import ./mortgages { Pairing, states_less_than_whole }
import ./names { Aliases }
import ./parties { approved_names, has_every_name }
import ./pulls { Pull, Reason }

spec fn is_by_every_lender_spec(release: Document, mortgage: Document, aliases: Aliases) -> Bool {
  mortgage.grantees.size > 0 and every lender in mortgage.grantees {
    any signer in release.grantors {
      aliases.approved(signer.name) == aliases.approved(lender.name)
    }
  }
}

fn is_by_every_lender(release: Document, mortgage: Document, aliases: Aliases) -> Bool {
  claim result == is_by_every_lender_spec(release, mortgage, aliases)

  signers = approved_names(release.grantors, aliases)
  not mortgage.grantees.is_empty() and has_every_name(signers, mortgage.grantees, aliases)
}

// The release names someone as a grantee, and some borrower isn't among them.
spec fn omits_a_borrower(release: Document, mortgage: Document, aliases: Aliases) -> Bool {
  release.grantees.size > 0 and any borrower in mortgage.grantors {
    every named in release.grantees {
      aliases.approved(named.name) != aliases.approved(borrower.name)
    }
  }
}

pub spec fn covers_doubtful_releases(
  pulls: [Pull],
  documents: [Document],
  pairings: [Pairing],
  aliases: Aliases,
) -> Bool {
  every release in documents {
    every pairing in pairings {
      if release.kind == :release
          and release.references.has(pairing.mortgage.number)
          and (states_less_than_whole(release)
            or not is_by_every_lender_spec(release, pairing.mortgage, aliases)
            or omits_a_borrower(release, pairing.mortgage, aliases)) {
        any pull in pulls { pull.number == release.number }
      }
    }
  }
}

// `parcel_mortgages` has just the mortgages that list the parcel.
pub fn release_doubts(
  release: Document,
  parcel_mortgages: Index,
  parcel: Str,
  aliases: Aliases,
) -> List<Reason> {
  claim release.references.size > 0 or result.has(:release_without_reference)

  // Every reference is examined.
  claim every number in release.references {
    if parcel_mortgages.get(number) is some(mortgage) {
      if mortgages.obstacle(release, mortgage, parcel) is some(obstacle) {
        result.has(:release_not_applied(number, obstacle))
      } else {
        (is_by_every_lender_spec(release, mortgage, aliases)
            or result.has(:release_not_by_lender(number)))
          and (not omits_a_borrower(release, mortgage, aliases)
            or result.has(:release_omits_borrower(number)))
      }
    } else {
      result.has(:release_of_something_else(number))
    }
  }

  if release.references.is_empty() { return [:release_without_reference] }

  released = approved_names(release.grantees, aliases)
  var reasons = List<Reason>()
  for reference in release.references {
    mortgage = parcel_mortgages.get(reference) else {
      reasons.push(:release_of_something_else(reference))
      continue
    }

    if mortgages.obstacle(release, mortgage, parcel) is some(obstacle) {
      reasons.push(:release_not_applied(reference, obstacle))
      continue
    }

    if not is_by_every_lender(release, mortgage, aliases) {
      reasons.push(:release_not_by_lender(reference))
    }

    if not released.is_empty() and not has_every_name(released, mortgage.grantors, aliases) {
      reasons.push(:release_omits_borrower(reference))
    }
  }

  reasons
}
