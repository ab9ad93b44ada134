// Lemmas for the claims about a chain.
part of chain

proof fn gains_are_portions(receipts: [Receipt], grantees: [Allotment], conveyed: Rational) {
  require receipts.size == grantees.size
  require every at, receipt in receipts {
    receipt.grantee == grantees[at].person
      and receipt.share.value() == conveyed.times(grantees[at].fraction.value())
  }

  claim every owner: Owner {
    sum(gains(receipts, owner)) == conveyed.times(sum(deeds.fractions_for(grantees, owner)))
  } by {
    rational.identities(conveyed)
    rational.common_factor(gains(receipts, owner), deeds.fractions_for(grantees, owner), conveyed)
  }
}

spec fn lead_to(first_owners: [Holding], links: [Link], ownership: Ownership) -> Bool {
  are_judged(first_owners, links) and every owner: Owner {
    ownership.share(owner) == share_after(first_owners, links, owner)
  }
}

proof fn one_more_link(
  first_owners: [Holding],
  links: [Link],
  link: Link,
  before: Ownership,
  after: Ownership,
) {
  require lead_to(first_owners, links, before)
  require if link.effect is :followed(grants, _) {
    every grant in grants {
      grant.verdict.fits(grant.grantor, before.share(:named(grant.grantor.name)))
    }
  }

  require every owner: Owner {
    after.share(owner) == link.effect.leaves(owner, before.share(owner))
  }

  claim lead_to(first_owners, links + [link], after)

  prove link.effect.is_judged(first_owners, links)
}

// An owner's share once the first `count` allotments have been transferred.
spec fn allotted(allotments: [Allotment], owner: Owner, count: Int) -> Rational {
  require 0 <= count <= allotments.size
  claim result == sum(deeds.fractions_for(allotments, owner)[..count])

  if count == 0 { return zero() }

  at = count - 1
  held = allotted(allotments, owner, at)
  rational.identities(held)
  rational.one_more(deeds.fractions_for(allotments, owner), at)
  held.minus(zero())
    .plus(allotments[at].fraction.value().only_if(allotments[at].person.is_owner(owner)))
}
