// Follows a parcel's deeds from its first owners to its present ones.
part proofs/chain

import ./deeds { Allotment, Defect, Person, Verdict, stand_for }
import ./fraction { Fraction }
import ./index { Document }
import ./names { Aliases }
import ./ownership { Holding, Owner, Ownership, share_in, totals_one }
import ./rational { Rational, sum, zero }

pub data Grant { grantor: Person, verdict: Verdict, now_holds: Fraction }
pub data Receipt { grantee: Person, share: Fraction, now_holds: Fraction }
pub type Effect = followed(grants: List<Grant>, receipts: List<Receipt>) | defective(Defect)
pub data Link { deed: Document, effect: Effect }

pub fn Link.is_break(self) -> Bool {
  claim result == @effect.is_break()

  match @effect {
    :followed(grants, _) => grants.any(grant => grant.verdict is not :conveys(_))
    :defective(_) => true
  }
}

// What an owner is left with, going by the shares that are shown beside the deed's parties.
spec fn Effect.leaves(self, owner: Owner, held: Rational) -> Rational {
  :followed(grants, receipts) = self else return held
  held.minus(sum(losses(grants, owner))).plus(sum(gains(receipts, owner)))
}

spec fn losses(grants: [Grant], owner: Owner) -> [Rational] {
  grants.map(grant => grant.verdict.conveyed().only_if(grant.grantor.is_owner(owner)))
}

spec fn gains(receipts: [Receipt], owner: Owner) -> [Rational] {
  receipts.map(receipt => receipt.share.value().only_if(receipt.grantee.is_owner(owner)))
}

// It shows the deed's own parties, and beside each grantee their portion of all that's conveyed.
// Only a deed that can't be followed is set aside as defective.
pub spec fn Effect.describes(self, deed: Document, aliases: Aliases) -> Bool {
  :followed(grants, receipts) = self else return not deeds.can_follow(deed, aliases)
  grantees = receipts.map(receipt => receipt.grantee)
  conveyed = sum(grants.map(grant => grant.verdict.conveyed()))
  deeds.can_follow(deed, aliases)
    and stand_for(grants.map(grant => grant.grantor), deed.grantors, aliases)
    and stand_for(grantees, deed.grantees, aliases)
    and every receipt in receipts {
      receipt.share.value() == conveyed.times(receipt.grantee.portion(grantees))
    }
}

spec fn Effect.is_break(self) -> Bool {
  :followed(grants, _) = self else return true
  any grant in grants { grant.verdict is not :conveys(_) }
}

// An owner's share, found by adding up the links.
spec fn share_after(first_owners: [Holding], links: [Link], owner: Owner) -> Rational {
  link = links.last() else return share_in(first_owners, owner)
  link.effect.leaves(owner, share_after(first_owners, links[..links.size - 1], owner))
}

// Each grantor is judged by what the earlier links left them. The deed is a break if, and only if,
// one of them didn't hold what they set out to convey.
spec fn Effect.is_judged(self, first_owners: [Holding], earlier: [Link]) -> Bool {
  :followed(grants, _) = self else return true
  (every grant in grants {
    grant.verdict.fits(
      grant.grantor,
      share_after(first_owners, earlier, :named(grant.grantor.name)),
    )
  })
    and @is_break() == any grant in grants {
      not grant.grantor.is_sound(share_after(first_owners, earlier, :named(grant.grantor.name)))
    }
}

spec fn are_judged(first_owners: [Holding], links: [Link]) -> Bool {
  every at, link in links { link.effect.is_judged(first_owners, links[..at]) }
}

// Where the first owners came from.
pub type Root = given | presumed(deed: Text) | not_found

pub type Chain {
  pub readonly root: Root,
  pub readonly first_owners: List<Holding>,
  pub readonly links: List<Link>,
  pub readonly owners: List<Holding>,
  start: ProofOnly<Size>,                  // The first owners are those just before this link.
  allotments: ProofOnly<List<Allotment>>,  // What they were given or presumed to hold.
}
  // The shares that are reported total one, at both ends of the chain.
  claim totals_one(@first_owners) and totals_one(@owners)
  // A deed that comes before the first owners are known is a break.
  claim @start <= @links.size and every link in @links[..@start] { link.effect.is_break() }
  claim are_judged(@first_owners, @links[@start..])
  // The links add up to the present owners.
  claim every owner: Owner {
    share_in(@owners, owner) == share_after(@first_owners, @links[@start..], owner)
  }

// It has a break, or some share has no known owner.
pub fn Chain.is_in_doubt(self) -> Bool {
  @links.any(link => link.is_break()) or @owners.any(holding => holding.owner is :unknown)
}

pub fn Chain.past_and_present_owners(self) -> Set<Text> {
  // No owner is left out of the search by name.
  claim every holding in @first_owners {
    if holding.owner is :named(name) { result.has(name) }
  }

  claim every link in @links {
    if link.effect is :followed(_, receipts) {
      every receipt in receipts { receipt.share.top() == 0 or result.has(receipt.grantee.name) }
    }
  }

  var names = Set<Text>()
  for holding in @first_owners {
    if holding.owner is :named(name) { names.add(name) }
  }

  for link in @links {
    :followed(_, receipts) = link.effect else continue
    for receipt in receipts {
      if not receipt.share.is_zero() { names.add(receipt.grantee.name) }
    }
  }

  names
}

// The first owners are the examiner's, or else the grantors of the first deed that can show them.
pub spec fn Chain.starts_from(self, given_owners: [Allotment], aliases: Aliases) -> Bool {
  match @root {
    :given => given_owners.size > 0 and @start == 0 and are_allotted(@first_owners, given_owners)
    :presumed(number) => given_owners.size == 0
      and show_no_owners(@links[..@start], aliases)
      and @links.get(@start) is some(link)
      and link.deed.number == number
      and are_grantors(@allotments, link.deed, aliases)
      and are_allotted(@first_owners, @allotments)
    :not_found => given_owners.size == 0
      and show_no_owners(@links, aliases)
      and are_allotted(@first_owners, given_owners)
  }
}

spec fn show_no_owners(links: [Link], aliases: Aliases) -> Bool {
  every link in links { not deeds.can_share(link.deed.grantors, aliases) }
}

spec fn are_grantors(owners: [Allotment], deed: Document, aliases: Aliases) -> Bool {
  people = owners.map(each => each.person)
  stand_for(people, deed.grantors, aliases)
    and every each in owners { each.fraction.value() == each.person.portion(people) }
}

// These people hold just their fractions, and nobody else who has a name holds anything.
spec fn are_allotted(holdings: [Holding], owners: [Allotment]) -> Bool {
  every name: Text {
    share_in(holdings, :named(name)) == sum(deeds.fractions_for(owners, :named(name)))
  }
}

fn starting_with(owners: [Allotment]) -> Ownership {
  claim every name: Text {
    result.share(:named(name)) == sum(deeds.fractions_for(owners, :named(name)))
  }

  var ownership = Ownership()
  for at, owner in owners {
    invariant every name: Text {
      ownership.share(:named(name)) == allotted(owners, :named(name), at)
    }

    moved = ownership.transfer(:unknown, :named(owner.person.name), owner.fraction)
    if not moved { panic("apportioned shares total at most one") }
  }

  ownership
}

// Nothing comes before the first deed, so its grantors are taken at their word. Returns none if it
// doesn't say who they are, or if their shares can't all be true.
fn presumed_owners(deed: Document, aliases: Aliases) -> List<Allotment>? {
  claim (result is not none) == deeds.can_share(deed.grantors, aliases)
  claim if result is some(owners) { are_grantors(owners, deed, aliases) }

  if deed.grantors.is_empty() { return none }
  grantors = deeds.identify(deed.grantors, aliases) catch _ { return none }
  deeds.apportion(grantors)
}

fn follow(edit ownership: Ownership, deed: Document, aliases: Aliases) -> Effect {
  claim result.describes(deed, aliases)
  claim if result is :followed(grants, _) {
    every grant in grants {
      grant.verdict.fits(grant.grantor, (old ownership).share(:named(grant.grantor.name)))
        and grant.now_holds.value() == ownership.share(:named(grant.grantor.name))
    }
  }

  claim if result is :followed(_, receipts) {
    every receipt in receipts {
      receipt.now_holds.value() == ownership.share(:named(receipt.grantee.name))
    }
  }

  // The shares that are shown are the ones that the ledger moved.
  claim every owner: Owner {
    ownership.share(owner) == result.leaves(owner, (old ownership).share(owner))
  }

  claim if has_no_known_owner(old ownership) {
    result.is_break() and identical(ownership, old ownership)
  }

  terms = deeds.terms_of(deed, aliases) catch defect { return :defective(defect) }
  verdicts = deeds.apply(edit ownership, terms)
  grants = grants_of(terms.grantors, verdicts, ownership)
  :followed(grants, receipts_of(terms.grantees, total_conveyed(verdicts), ownership))
}

spec fn has_no_known_owner(ownership: Ownership) -> Bool {
  every name: Text { ownership.share(:named(name)) == zero() }
}

fn grants_of(grantors: [Person], verdicts: [Verdict], after: Ownership) -> List<Grant> {
  proved require verdicts.size == grantors.size
  claim result.map(grant => grant.grantor) == grantors
  claim result.map(grant => grant.verdict.conveyed()) == deeds.conveyances(verdicts)
  claim every at, grant in result {
    grant.grantor == grantors[at]
      and grant.verdict == verdicts[at]
      and grant.now_holds.value() == after.share(:named(grant.grantor.name))
  }

  claim every owner: Owner {
    losses(result, owner) == deeds.conveyances_by(verdicts, grantors, owner)
  }

  List.filled_by(grantors.size, at => Grant {
    grantor: grantors[at],
    verdict: verdicts[at],
    now_holds: after.share_of(:named(grantors[at].name)),
  })
}

fn total_conveyed(verdicts: [Verdict]) -> Fraction {
  spec shares = deeds.conveyances(verdicts)
  claim result.value() == sum(shares)

  var total = Fraction.zero()
  for at, verdict in verdicts {
    invariant total.value() == sum(shares[..at])

    proof rational.one_more(shares, at)
    proof rational.identities(total.value())
    if verdict is :conveys(share) { total = total.plus(share) }
  }

  total
}

fn receipts_of(grantees: [Allotment], conveyed: Fraction, after: Ownership) -> List<Receipt> {
  claim result.map(receipt => receipt.grantee) == grantees.map(each => each.person)
  claim every at, receipt in result {
    receipt.grantee == grantees[at].person
      and receipt.share.value() == conveyed.value().times(grantees[at].fraction.value())
      and receipt.now_holds.value() == after.share(:named(receipt.grantee.name))
  }

  claim every owner: Owner {
    sum(gains(result, owner)) == conveyed.value().times(sum(deeds.fractions_for(grantees, owner)))
  }

  receipts = grantees.map(portion => Receipt {
    grantee: portion.person,
    share: conveyed.times(portion.fraction),
    now_holds: after.share_of(:named(portion.person.name)),
  })

  proof gains_are_portions(receipts, grantees, conveyed.value())
  receipts
}

// `parcel_deeds` are in recording order. `given_owners` are the examiner's, and may be empty.
pub fn build(parcel_deeds: [Document], aliases: Aliases, given_owners: [Allotment]) -> Chain {
  // Every deed gets a link, in the same order.
  claim result.links.map(link => link.deed) == parcel_deeds
  claim every link in result.links { link.effect.describes(link.deed, aliases) }
  claim result.starts_from(given_owners, aliases)

  var ownership = starting_with(given_owners), links = List<Link>()
  var root: Root = if given_owners.is_empty() { :not_found } else { :given }
  var first_owners = ownership.holdings()
  spec var start = 0
  spec var allotments: List<Allotment> = given_owners
  for at, deed in parcel_deeds {
    invariant links.size == at and every i in 0..at { links[i].deed == parcel_deeds[i] }

    // A deed that comes before the first owners is a break.
    invariant 0 <= start <= links.size and every link in links[..start] { link.effect.is_break() }
    invariant if root is :not_found {
      has_no_known_owner(ownership) and every link in links { link.effect.is_break() }
    }

    invariant totals_one(first_owners) and lead_to(first_owners, links[start..], ownership)

    // The first owners are chosen once, at the first chance.
    invariant are_allotted(first_owners, allotments) and (root is :given) == (given_owners.size > 0)

    // Until then, no deed could show who they were.
    invariant if root is :not_found { show_no_owners(links, aliases) }

    // If they're presumed, they're the grantors of the deed at `start`.
    invariant if root is :presumed(number) {
      start < links.size
        and show_no_owners(links[..start], aliases)
        and links[start].deed.number == number
        and are_grantors(allotments, links[start].deed, aliases)
    } else {
      start == 0 and identical(allotments, given_owners)
    }

    if root is :not_found and presumed_owners(deed, aliases) is some(owners) {
      ownership = starting_with(owners)
      root = :presumed(deed.number)
      first_owners = ownership.holdings()
      spec start = links.size
      spec allotments = owners
    }

    spec (earlier, before) = (links[start..], ownership)
    link = Link { deed, effect: follow(edit ownership, deed, aliases) }
    proof one_more_link(first_owners, earlier, link, before, ownership)
    links.push(link)
  }

  Chain {
    root,
    first_owners,
    links,
    owners: ownership.holdings(),
    start: proof_only(start),
    allotments: proof_only(allotments),
  }
}
