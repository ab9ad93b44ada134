// Trims the list to pull to the examiner's search period.
import time { Date }
import ./index { Document, Index }
import ./mortgages { is_only_of_a_share }
import ./names { Aliases }
import ./pulls { approved_names }
import ./search { Findings, Period }

fn has_only_some_borrowers(names: Set<Text>, mortgage: Document, aliases: Aliases) -> Bool {
  named = mortgage.grantors.count(borrower => names.has(aliases.resolve(borrower.name)))
  0 < named < mortgage.grantors.size
}

// It releases just a share of one of the parcel's mortgages, or just some of its borrowers. Its
// reasons wouldn't tell, since "recorded before it" and "only for other parcels" hide the others.
fn is_partial_release(document: Document, index: Index, parcel: Str, aliases: Aliases) -> Bool {
  if document.kind != :release { return false }

  is_of_a_share = is_only_of_a_share(document)
  released = approved_names(document.grantees, aliases)
  document.references.any(number => {
    index.get(number) is some(mortgage)
      and mortgage.kind == :mortgage
      and mortgage.parcels.has(parcel)
      and (is_of_a_share or has_only_some_borrowers(released, mortgage, aliases))
  })
}

// Leaves off what was recorded before `since`, in the index that the findings were made from. Age
// doesn't mend a title or pay a debt, so breaks, open mortgages and partial releases stay.
pub fn trim(edit found: Findings, since: Date, index: Index, aliases: Aliases) {
  unsettled = Set.of(
    found.pulls
      .filter(pull => pull.reason is :break_in_chain | :open_mortgage)
      .map(pull => pull.number)
  )
  var left_off = Set.of(found.pulls.map(pull => pull.number))
  left_off.retain(number => {
    index.get(number) is some(document)
      and document.recorded < since
      and not unsettled.has(number)
      and not is_partial_release(document, index, found.parcel, aliases)
  })

  found.pulls.retain(pull => not left_off.has(pull.number))
  found.period = Period { since, left_off: left_off.size }
}
