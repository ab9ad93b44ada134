// Trims the list to pull to the examiner's search period.
part proofs/period

import time { Date }
import ./index { Document, Index }
import ./mortgages { is_only_of_a_share, states_less_than_whole }
import ./names { Aliases }
import ./ownership { Holding, Owner }
import ./parties { approved_names, is_among }
import ./pulls { Pull, Reason }
import ./search { Findings, Period }

spec fn is_old(number: Str, since: Date, index: Index) -> Bool {
  index.get(number) is some(document) and document.recorded < since
}

// Age doesn't mend a title or pay a debt.
fn is_unsettled(reason: Reason) -> Bool {
  reason is :break_in_chain | :open_mortgage | :may_repeat(_)
}

spec fn is_unsettled_spec(number: Str, listed: [Pull]) -> Bool {
  any pull in listed {
    pull.number == number and pull.reason is :break_in_chain | :open_mortgage | :may_repeat(_)
  }
}

// It may have left some of one of the parcel's mortgages in place. Its reasons wouldn't tell, since
// "recorded before it" and "only for other parcels" hide the others.
fn releases_a_share_or_some_borrowers(
  document: Document,
  index: Index,
  parcel: Str,
  aliases: Aliases,
) -> Bool {
  claim result == releases_a_share_or_some_borrowers_spec(document, index, parcel, aliases)

  if document.kind != :release { return false }

  is_of_a_share = is_only_of_a_share(document)
  released = approved_names(document.grantees, aliases)
  document.references.any(number => {
    index.get(number) is some(mortgage)
      and mortgage.is_mortgage_of(parcel)
      and (is_of_a_share or has_only_some_borrowers(released, mortgage, aliases))
  })
}

fn has_only_some_borrowers(names: Set<Text>, mortgage: Document, aliases: Aliases) -> Bool {
  named = mortgage.grantors.count(borrower => names.has(aliases.resolve(borrower.name)))
  0 < named < mortgage.grantors.size
}

spec fn releases_a_share_or_some_borrowers_spec(
  release: Document,
  index: Index,
  parcel: Str,
  aliases: Aliases,
) -> Bool {
  release.kind == :release and any number in release.references {
    index.get(number) is some(mortgage)
      and mortgage.kind == :mortgage
      and mortgage.parcels.has(parcel)
      and (states_less_than_whole(release)
        or ((any borrower in mortgage.grantors {
          is_among(aliases.approved(borrower.name), release.grantees, aliases)
        })
          and any borrower in mortgage.grantors {
            not is_among(aliases.approved(borrower.name), release.grantees, aliases)
          }))
  }
}

// It may have sold or mortgaged the parcel, and only the list to pull would show that.
fn is_dealing_with_no_parcel(document: Document) -> Bool {
  document.kind is :deed | :mortgage and document.parcels.is_empty()
}

spec fn is_dealing_with_no_parcel_spec(document: Document) -> Bool {
  document.kind is :deed | :mortgage and document.parcels.size == 0
}

// It's from an apparent owner to someone, as a deed would be.
fn may_be_a_sale(document: Document, owners: Set<Owner>, aliases: Aliases) -> Bool {
  claim result
    == (document.grantees.size > 0
      and any grantor in document.grantors { owners.has(:named(aliases.approved(grantor.name))) })

  not document.grantees.is_empty()
    and document.grantors.any(grantor => owners.has(:named(aliases.resolve(grantor.name))))
}

spec fn may_be_a_sale_spec(document: Document, owners: [Holding], aliases: Aliases) -> Bool {
  document.grantees.size > 0 and any grantor in document.grantors {
    owners.map(holding => holding.owner).has(:named(aliases.approved(grantor.name)))
  }
}

// The documents that stay on the list. Rule 7 in NOTES.md needs all but the last kind.
spec fn stays_however_old(number: Str, found: Findings, index: Index, aliases: Aliases) -> Bool {
  document = index.get(number) else return false
  is_unsettled_spec(number, found.pulls)
    or releases_a_share_or_some_borrowers_spec(document, index, found.parcel, aliases)
    or is_dealing_with_no_parcel_spec(document)
    or ((any pull in found.pulls { pull.number == number and pull.reason == :type_not_followed })
      and may_be_a_sale_spec(document, found.chain.owners, aliases))
}

fn numbers_pulled_for(listed: [Pull], is_wanted: fn(Reason) -> Bool) -> Set<Str> {
  from listed

  Set.of(listed.filter_map(pull => if is_wanted(pull.reason) {
    some(pull.number[..])
  } else {
    none
  }))
}

fn numbers_to_leave_off(found: Findings, since: Date, index: Index, aliases: Aliases) -> Set<Text> {
  claim every number: Text {
    result.has(number)
      == ((any pull in found.pulls { pull.number == number })
        and is_old(number, since, index)
        and not stays_however_old(number, found, index, aliases))
  }

  owners = Set.of(found.chain.owners.map(holding => holding.owner))
  unsettled = numbers_pulled_for(found.pulls, is_unsettled)
  of_unknown_type = numbers_pulled_for(found.pulls, reason => reason == :type_not_followed)
  var left_off = Set<Text>()
  for number in Set.of(found.pulls.map(pull => pull.number[..])) {
    document = index.get(number) else continue
    if document.recorded >= since { continue }

    is_kept = unsettled.has(number)
      or releases_a_share_or_some_borrowers(document, index, found.parcel, aliases)
      or is_dealing_with_no_parcel(document)
      or (of_unknown_type.has(number) and may_be_a_sale(document, owners, aliases))
    if not is_kept { left_off.add(number) }
  }

  left_off
}

spec fn document_count(listed: [Pull]) -> Int { Set.of(listed.map(pull => pull.number)).size }

// Leaves off what was recorded before `since`, in the index that the findings were made from.
pub fn trim(edit found: Findings, since: Date, index: Index, aliases: Aliases) {
  // A document that isn't old keeps its place and its reasons, and nothing else is touched.
  claim found.pulls.filter(pull => not is_old(pull.number, since, index))
    == (old found.pulls).filter(pull => not is_old(pull.number, since, index))
  claim identical(found, Findings { ..old found, pulls: found.pulls, period: found.period })

  // An old document leaves, with all of its reasons, unless it's of a kind that stays. So no break
  // or open mortgage does.
  claim every pull: Pull {
    found.pulls.has(pull)
      == ((old found.pulls).has(pull)
        and (not is_old(pull.number, since, index)
          or stays_however_old(pull.number, old found, index, aliases)))
  }

  claim found.period is some(shown)
    and shown.since == since
    and shown.left_off == document_count(old found.pulls) - document_count(found.pulls)

  left_off = numbers_to_leave_off(found, since, index, aliases)
  spec before = found.pulls
  found.pulls.retain(pull => not left_off.has(pull.number))
  proof others_keep_their_order(before, left_off, since, index)
  proof counts_add_up(before, found.pulls, left_off)
  found.period = Period { since, left_off: left_off.size }
}
