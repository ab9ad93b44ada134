// Follows a parcel's deeds from its first owners to its present ones.
import ./deeds { Allotment, Defect, Person, Verdict }
import ./fraction { Fraction }
import ./index { Document }
import ./names { Aliases }
import ./ownership { Holding, Ownership, totals_one }

pub data Grant { grantor: Person, verdict: Verdict, now_holds: Fraction }
pub data Receipt { grantee: Person, share: Fraction, now_holds: Fraction }
pub type Effect = followed(grants: List<Grant>, receipts: List<Receipt>) | defective(Defect)
pub data Link { deed: Document, effect: Effect }

pub fn Link.is_break(self) -> Bool {
  match @effect {
    :followed(grants, _) => grants.any(grant => grant.verdict is not :conveys(_))
    :defective(_) => true
  }
}

// Where the first owners came from.
pub type Root = given | presumed(deed: Text) | not_found

pub type Chain {
  pub readonly root: Root,
  pub readonly first_owners: List<Holding>,
  pub readonly links: List<Link>,
  pub readonly owners: List<Holding>,
}
  // The shares that are reported total one, at both ends of the chain.
  claim totals_one(@first_owners) and totals_one(@owners)

pub fn Chain.past_and_present_owners(self) -> Set<Text> {
  var names = Set<Text>()
  for holding in @first_owners {
    if holding.owner is :named(name) { names.add(name) }
  }

  for link in @links {
    :followed(_, receipts) = link.effect else continue
    for receipt in receipts {
      if not receipt.share.is_zero() { names.add(receipt.grantee.name) }
    }
  }

  names
}

fn starting_with(owners: [Allotment]) -> Ownership {
  var ownership = Ownership()
  for owner in owners {
    moved = ownership.transfer(:unknown, :named(owner.person.name), owner.fraction)
    if not moved { panic("apportioned shares total at most one") }
  }

  ownership
}

// Nothing comes before the first deed, so its grantors are taken at their word. Returns none if it
// doesn't say who they are, or if their shares can't all be true.
fn presumed_owners(deed: Document, aliases: Aliases) -> List<Allotment>? {
  if deed.grantors.is_empty() { return none }
  grantors = deeds.identify(deed.grantors, aliases) catch _ { return none }
  deeds.apportion(grantors)
}

fn follow(edit ownership: Ownership, deed: Document, aliases: Aliases) -> Effect {
  terms = deeds.terms_of(deed, aliases) catch defect { return :defective(defect) }
  var grants = List<Grant>(), conveyed = Fraction.zero()
  verdicts = deeds.apply(edit ownership, terms)
  for at, verdict in verdicts {
    grantor = terms.grantors[at]
    if verdict is :conveys(share) { conveyed = conveyed.plus(share) }
    grants.push(Grant { grantor, verdict, now_holds: ownership.share_of(:named(grantor.name)) })
  }

  receipts = terms.grantees.map(portion => Receipt {
    grantee: portion.person,
    share: conveyed.times(portion.fraction),
    now_holds: ownership.share_of(:named(portion.person.name)),
  })

  :followed(grants, receipts)
}

// `parcel_deeds` are in recording order. `given_owners` are the examiner's, and may be empty.
pub fn build(parcel_deeds: [Document], aliases: Aliases, given_owners: [Allotment]) -> Chain {
  var ownership = starting_with(given_owners), links = List<Link>()
  var root: Root = if given_owners.is_empty() { :not_found } else { :given }
  var first_owners = ownership.holdings()
  for deed in parcel_deeds {
    if root is :not_found and presumed_owners(deed, aliases) is some(owners) {
      ownership = starting_with(owners)
      root = :presumed(deed.number)
      first_owners = ownership.holdings()
    }

    links.push(Link { deed, effect: follow(edit ownership, deed, aliases) })
  }

  Chain { root, first_owners, links, owners: ownership.holdings() }
}
