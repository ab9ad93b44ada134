// Lemmas that turn facts about the ledger's units into facts about shares.
part of ownership

proof fn scaled_total(before: [Nat], after: [Nat], factor: Int) {
  require after.size == before.size
  require every i in 0..after.size { after[i].value() == factor * before[i].value() }
  claim after.sum(held => held.value()) == factor * before.sum(held => held.value())

  if after.size > 0 { scaled_total(before[1..], after[1..], factor) }
}

proof fn units_to_shares(
  before: Ownership,
  after: Ownership,
  owner: Owner,
  grantor: Owner,
  grantee: Owner,
  share: Fraction,
) {
  (a, b) = (before.units_of(owner), before.all_units())
  (c, d) = (after.units_of(owner), after.all_units())

  require (c * b - a * d) * share.bottom() == gain(owner, grantor, grantee) * share.top() * d * b

  claim after.share(owner)
    == before.share(owner)
      .minus(share.value().only_if(owner == grantor))
      .plus(share.value().only_if(owner == grantee))

  (e, f) = if owner == grantor { (share.top(), share.bottom()) } else { (0, 1) }
  (g, h) = if owner == grantee { (share.top(), share.bottom()) } else { (0, 1) }
  rational.difference_of_ratios(a, b, e, f)
  rational.sum_of_ratios(a * f - e * b, b * f, g, h)
  rational.equal_ratios(c, d, (a * f - e * b) * h + g * b * f, b * f * h)
  prove if gain(owner, grantor, grantee) == 0 { c * b == a * d }
}

// If a/b is at most `held`, so is the equal fraction c/d.
proof fn within_holding(a: Int, b: Int, c: Int, d: Int, held: Int) {
  require b > 0, d > 0, c * b == a * d, a <= held * b
  claim c <= d * held
}

proof fn holdings_are_complete(ownership: Ownership, owners: [Owner], holdings: [Holding]) {
  whole = ownership.all_units()

  require every owner: Owner { owners.has(owner) == (ownership.units_of(owner) > 0) }
  require owners.sum(owner => ownership.units_of(owner)) == whole
  require holdings.size == owners.size
  require every at, owner in owners {
    holdings[at].owner == owner and holdings[at].share.value() == ownership.share(owner)
  }

  claim totals_one(holdings)
  claim every owner: Owner { share_in(holdings, owner) == ownership.share(owner) }

  shares = holdings.map(holding => holding.share.value())
  rational.common_denominator(shares, owners.map(owner => ownership.units_of(owner)), whole)
  rational.equal_ratios(whole, whole, 1, 1)
  rational.equal_ratios(0, whole, 0, 1)
}
