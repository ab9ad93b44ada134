// Trims the list to pull to the examiner's search period.
part proofs/period

import time { Date }
import ./index { Document, Index }
import ./mortgages { is_only_of_a_share, states_less_than_whole }
import ./names { Aliases }
import ./ownership { Holding, Owner }
import ./parties { approved_names, is_among }
import ./pulls { Pull }
import ./search { Findings, Period }

spec fn is_old(number: Str, since: Date, index: Index) -> Bool {
  index.get(number) is some(document) and document.recorded < since
}

spec fn is_unsettled(number: Str, listed: [Pull]) -> Bool {
  any pull in listed {
    pull.number == number and pull.reason is :break_in_chain | :open_mortgage | :may_repeat(_)
  }
}

// Rule 7 in NOTES.md keeps these releases on the list.
spec fn releases_in_part(release: Document, index: Index, parcel: Str, aliases: Aliases) -> Bool {
  release.kind == :release and any number in release.references {
    index.get(number) is some(mortgage)
      and mortgage.kind == :mortgage
      and mortgage.parcels.has(parcel)
      and (states_less_than_whole(release)
        or ((any borrower in mortgage.grantors {
          is_among(aliases.approved(borrower.name), release.grantees, aliases)
        })
          and any borrower in mortgage.grantors {
            not is_among(aliases.approved(borrower.name), release.grantees, aliases)
          }))
  }
}

// It may have sold or mortgaged the parcel, and only the list to pull would show that.
spec fn may_be_a_dealing(
  number: Str,
  listed: [Pull],
  owners: [Holding],
  index: Index,
  aliases: Aliases,
) -> Bool {
  document = index.get(number) else return false
  (document.kind is :deed | :mortgage and document.parcels.size == 0)
    or ((any pull in listed { pull.number == number and pull.reason == :type_not_followed })
      and document.grantees.size > 0
      and any grantor in document.grantors {
        owners.map(holding => holding.owner).has(:named(aliases.approved(grantor.name)))
      })
}

spec fn document_count(listed: [Pull]) -> Int { Set.of(listed.map(pull => pull.number)).size }

fn has_only_some_borrowers(names: Set<Text>, mortgage: Document, aliases: Aliases) -> Bool {
  named = mortgage.grantors.count(borrower => names.has(aliases.resolve(borrower.name)))
  0 < named < mortgage.grantors.size
}

// It releases just a share of one of the parcel's mortgages, or just some of its borrowers. Its
// reasons wouldn't tell, since "recorded before it" and "only for other parcels" hide the others.
fn is_partial_release(document: Document, index: Index, parcel: Str, aliases: Aliases) -> Bool {
  claim result == releases_in_part(document, index, parcel, aliases)

  if document.kind != :release { return false }

  is_of_a_share = is_only_of_a_share(document)
  released = approved_names(document.grantees, aliases)
  document.references.any(number => {
    index.get(number) is some(mortgage)
      and mortgage.is_mortgage_of(parcel)
      and (is_of_a_share or has_only_some_borrowers(released, mortgage, aliases))
  })
}

fn may_be_a_sale(document: Document, owners: Set<Owner>, aliases: Aliases) -> Bool {
  claim result
    == (document.grantees.size > 0
      and any grantor in document.grantors { owners.has(:named(aliases.approved(grantor.name))) })

  not document.grantees.is_empty()
    and document.grantors.any(grantor => owners.has(:named(aliases.resolve(grantor.name))))
}

// Age doesn't mend a title or pay a debt, so breaks, repeats, open mortgages and partial releases
// stay. Nor does it undo a sale or a mortgage that the rest of the report can't show.
fn numbers_to_leave_off(found: Findings, since: Date, index: Index, aliases: Aliases) -> Set<Text> {
  claim every number: Text {
    result.has(number)
      == ((any pull in found.pulls { pull.number == number })
        and is_old(number, since, index)
        and not is_unsettled(number, found.pulls)
        and not releases_in_part(index[number], index, found.parcel, aliases)
        and not may_be_a_dealing(number, found.pulls, found.chain.owners, index, aliases))
  }

  owners = Set.of(found.chain.owners.map(holding => holding.owner))
  staying = found.pulls.filter(pull => match pull.reason {
    :break_in_chain | :open_mortgage | :may_repeat(_) => true
    :type_not_followed =>
      index.get(pull.number) is some(document) and may_be_a_sale(document, owners, aliases)
    else => false
  })

  kept = Set.of(staying.map(pull => pull.number))
  numbers = Set.of(found.pulls.map(pull => pull.number)).keys()
  Set.of(numbers.filter(number => {
    index.get(number) is some(document)
      and document.recorded < since
      and not kept.has(number)
      and not (document.kind is :deed | :mortgage and document.parcels.is_empty())
      and not is_partial_release(document, index, found.parcel, aliases)
  }))
}

// Leaves off what was recorded before `since`, in the index that the findings were made from.
pub fn trim(edit found: Findings, since: Date, index: Index, aliases: Aliases) {
  // A document that isn't old keeps its place and its reasons, and nothing else is touched.
  claim found.pulls.filter(pull => not is_old(pull.number, since, index))
    == (old found.pulls).filter(pull => not is_old(pull.number, since, index))
  claim identical(found, Findings { ..old found, pulls: found.pulls, period: found.period })

  // No break or open mortgage leaves the list, however old it is.
  claim if pulls.covers_breaks(old found.pulls, old found.chain) {
    pulls.covers_breaks(found.pulls, found.chain)
  }

  claim if pulls.covers_open_mortgages(old found.pulls, old found.mortgages) {
    pulls.covers_open_mortgages(found.pulls, found.mortgages)
  }

  // Nor does a partial release, a deed that may be recorded again, or what may be a sale or a
  // mortgage. Every other old document does.
  claim every pull: Pull {
    found.pulls.has(pull)
      == ((old found.pulls).has(pull)
        and (not is_old(pull.number, since, index)
          or is_unsettled(pull.number, old found.pulls)
          or releases_in_part(index[pull.number], index, found.parcel, aliases)
          or may_be_a_dealing(pull.number, old found.pulls, found.chain.owners, index, aliases)))
  }

  claim found.period is some(shown)
    and shown.since == since
    and shown.left_off == document_count(old found.pulls) - document_count(found.pulls)

  left_off = numbers_to_leave_off(found, since, index, aliases)
  spec before = found.pulls
  found.pulls.retain(pull => not left_off.has(pull.number))
  proof others_keep_their_order(before, left_off, since, index)
  proof counts_add_up(before, found.pulls, left_off)
  found.period = Period { since, left_off: left_off.size }
}
