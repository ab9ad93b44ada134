// Lemmas for the claims about a chain.
part of chain

proof fn gains_are_portions(receipts: [Receipt], grantees: [Allotment], conveyed: Rational) {
  require receipts.size == grantees.size
  require every at, receipt in receipts {
    receipt.grantee == grantees[at].person
      and receipt.share.value() == conveyed.times(grantees[at].fraction.value())
  }

  claim every owner: Owner {
    sum(gains(receipts, owner)) == conveyed.times(sum(deeds.fractions_for(grantees, owner)))
  } by {
    rational.identities(conveyed)
    rational.common_factor(gains(receipts, owner), deeds.fractions_for(grantees, owner), conveyed)
  }
}
