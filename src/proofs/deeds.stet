// Follows a deed's transfers one at a time, to show what they add up to.
part of deeds

// An owner's share once the first `count` grantees have their portions of one grantor's share.
spec fn after_portions(
  start: Rational,
  owner: Owner,
  grantor: Owner,
  share: Rational,
  grantees: [Allotment],
  count: Int,
) -> Rational {
  require 0 <= count <= grantees.size
  claim result
    == start.minus(share.times(sum(fractions(grantees)[..count])).only_if(owner == grantor))
      .plus(share.times(sum(fractions_for(grantees, owner)[..count])))

  rational.identities(start)
  rational.identities(share)
  rational.identities(zero())
  if count == 0 { return start }

  at = count - 1
  (all, own) = (fractions(grantees), fractions_for(grantees, owner))
  moved = share.times(grantees[at].fraction.value())
  (loss, gain) =
    (moved.only_if(owner == grantor), moved.only_if(grantees[at].person.is_owner(owner)))
  rational.one_more(all, at)
  rational.one_more(own, at)
  rational.distributes(share, sum(all[..at]), all[at])
  rational.distributes(share, sum(own[..at]), own[at])
  lost = share.times(sum(all[..at])).only_if(owner == grantor)
  rational.changes_add_up(start, lost, share.times(sum(own[..at])), loss, gain)
  after_portions(start, owner, grantor, share, grantees, at).minus(loss).plus(gain)
}

// An owner's share once the first `count` grantors have conveyed theirs.
spec fn after_grantors(
  start: Rational,
  owner: Owner,
  terms: Terms,
  verdicts: [Verdict],
  count: Int,
) -> Rational {
  require 0 <= count <= verdicts.size, verdicts.size == terms.grantors.size
  claim result == start.minus(sum(conveyances_by(verdicts, terms.grantors, owner)[..count]))
    .plus(sum(conveyances(verdicts)[..count]).times(sum(fractions_for(terms.grantees, owner))))

  portion = sum(fractions_for(terms.grantees, owner))
  rational.identities(start)
  rational.identities(portion)
  if count == 0 { return start }

  at = count - 1
  (all, own) = (conveyances(verdicts), conveyances_by(verdicts, terms.grantors, owner))
  held = after_grantors(start, owner, terms, verdicts, at)
  rational.identities(held)
  rational.one_more(all, at)
  rational.one_more(own, at)
  rational.distributes(portion, sum(all[..at]), all[at])
  gained = sum(all[..at]).times(portion)
  rational.changes_add_up(start, sum(own[..at]), gained, own[at], all[at].times(portion))
  :conveys(share) = verdicts[at] else return held
  held.minus(share.value().only_if(terms.grantors[at].is_owner(owner)))
    .plus(share.value().times(portion))
}
