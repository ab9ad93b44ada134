// What one deed does to the ownership of a parcel.
part proofs/deeds

import ./fraction { Fraction }
import ./index { Document }
import ./names { Aliases }
import ./ownership { Owner, Ownership }
import ./parties { Party }
import ./rational { Rational, one, ratio, sum, zero }

// A party under their approved name. `indexed_as` has the aliases that the document used for them.
pub data Person { name: Text, indexed_as: List<Text>, fraction: Fraction? }

pub spec fn Person.is_owner(self, owner: Owner) -> Bool { owner == :named(@name) }

pub data Allotment { person: Person, fraction: Fraction }

pub spec fn fractions(allotments: [Allotment]) -> [Rational] {
  allotments.map(each => each.fraction.value())
}

// The same, with zero in place of everyone else's.
pub spec fn fractions_for(allotments: [Allotment], owner: Owner) -> [Rational] {
  allotments.map(each => each.fraction.value().only_if(each.person.is_owner(owner)))
}

// Why the index entry for a deed can't be followed at all.
pub table Defect | message: Str {
  no_grantor     | "the index names no grantor"
  no_grantee     | "the index names no grantee"
  repeated_party | "someone is listed twice on one side, with a fraction"
  bad_portions   | "the grantees' portions don't total one"
}

// These are the parties under their approved names, each once and with the fraction that's stated.
pub spec fn stand_for(people: [Person], parties: [Party], aliases: Aliases) -> Bool {
  (every party in parties {
    any person in people { is_party(person, party, aliases) }
  })
    and (every person in people {
      any party in parties { is_party(person, party, aliases) }
    })
    and every j in 0..people.size {
      every i in 0..j { people[i].name != people[j].name }
    }
}

spec fn is_party(person: Person, party: Party, aliases: Aliases) -> Bool {
  person.name == aliases.approved(party.name) and person.fraction == party.fraction
}

// Someone is listed twice, and at least once with a fraction.
pub spec fn is_ambiguous(parties: [Party], aliases: Aliases) -> Bool {
  any j in 0..parties.size {
    any i in 0..j {
      aliases.approved(parties[i].name) == aliases.approved(parties[j].name)
        and (parties[i].fraction is not none or parties[j].fraction is not none)
    }
  }
}

// Indexes often list a person once for each name that they use. That counts once, but if a fraction
// is stated, there's no telling whether it's repeated or meant to be added.
pub fn identify(parties: [Party], aliases: Aliases) -> List<Person> {
  claim if succeeds { stand_for(result, parties, aliases) }
  claim fails == is_ambiguous(parties, aliases)
  claim if succeeds {
    sum(stated_fractions(result)) == sum(indexed_fractions(parties))
  }

  var people = Map<Text, Person>()
  for at, party in parties {
    invariant every key, each in people { each.name == key }
    invariant every done in parties[..at] {
      people.get(aliases.approved(done.name)) is some(each) and is_party(each, done, aliases)
    }

    invariant every _, each in people {
      any done in parties[..at] { is_party(each, done, aliases) }
    }

    invariant not is_ambiguous(parties[..at], aliases)
    invariant sum(stated_fractions(people.values())) == sum(indexed_fractions(parties)[..at])

    spec before = stated_fractions(people.values())
    name = aliases.resolve(party.name)
    if people.get(name) is some(earlier) and (earlier.fraction else party.fraction) is not none {
      fail Defect.repeated_party
    }

    edit person =
      people.get_or_insert(name, Person { name, indexed_as: [], fraction: party.fraction })
    if party.name != name { person.indexed_as.push_unique(party.name) }
    proof {
      (after, added) = (stated_fractions(people.values()), indexed_fractions(parties)[at])
      prove after == before + [added] or (after == before and added == zero())
      rational.identities(sum(before))
    }
  }

  people.values()
}

spec fn indexed_fractions(parties: [Party]) -> [Rational] {
  parties.map(party => if party.fraction is some(stated) { stated.value() } else { zero() })
}

spec fn stated_fractions(people: [Person]) -> [Rational] {
  people.map(person => if person.fraction is some(stated) { stated.value() } else { zero() })
}

// What one of these people is due.
pub spec fn Person.portion(self, people: [Person]) -> Rational {
  if @fraction is some(stated) { return stated.value() }
  unstated = people.count(person => person.fraction is none)
  if unstated == 0 { return zero() }
  one().minus(sum(stated_fractions(people))).times(ratio(1, unstated))
}

// Whether stated fractions with this total fit in one, and leave something for anyone who has none.
spec fn leaves_room(stated: Rational, has_unstated: Bool) -> Bool {
  stated.is_at_most(one()) and not (has_unstated and stated == one())
}

// Those with no stated fraction divide the rest of one equally. Returns none if the stated
// fractions exceed one, or leave nothing for the others.
pub fn apportion(people: [Person]) -> List<Allotment>? {
  claim if result is some(allotments) {
    allotments.map(each => each.person) == people
      and every each in allotments { each.fraction.value() == each.person.portion(people) }
  }

  spec parts = stated_fractions(people)
  claim (result is not none) == leaves_room(sum(parts), people.any(each => each.fraction is none))

  var rest = Fraction.one()
  proof rational.identities(one())
  for at, person in people {
    invariant rest.value() == one().minus(sum(parts[..at]))

    proof {
      rational.one_more(parts, at)
      rational.identities(sum(parts[..at]))
      rational.associates(one(), sum(parts[..at]), parts[at])
      rational.rest_of_one(sum(parts[..at + 1]))
      only_grow(people, at + 1)
      if person.fraction is some(share) {
        rational.difference_of_ratios(rest.top(), rest.bottom(), share.top(), share.bottom())
        rational.order_of_ratios(
          0,
          1,
          rest.top() * share.bottom() - share.top() * rest.bottom(),
          rest.bottom() * share.bottom(),
        )
      }
    }

    if person.fraction is some(stated) { rest = try rest.minus(stated) }
  }

  proof {
    rational.rest_of_one(sum(parts))
    rational.order_of_ratios(0, 1, rest.top(), rest.bottom())
    rational.equal_ratios(0, 1, rest.top(), rest.bottom())
  }

  unstated = people.count(person => person.fraction is none)
  if unstated > 0 and rest.is_zero() { return none }
  people.map(person => Allotment {
    person,
    fraction: person.fraction else rest.times(Fraction(1, u64(unstated))),
  })
}

pub type Terms { pub readonly grantors: List<Person>, pub readonly grantees: List<Allotment> }
  claim sum(fractions(@grantees)) == one()
  claim every grantee in @grantees {
    grantee.fraction.value() == grantee.person.portion(@grantees.map(each => each.person))
  }

// It's clear who these parties are, and their fractions can all be true.
pub spec fn can_share(parties: [Party], aliases: Aliases) -> Bool {
  parties.size > 0
    and not is_ambiguous(parties, aliases)
    and leaves_room(sum(indexed_fractions(parties)), parties.any(each => each.fraction is none))
}

pub spec fn can_follow(deed: Document, aliases: Aliases) -> Bool {
  deed.grantors.size > 0
    and not is_ambiguous(deed.grantors, aliases)
    and can_share(deed.grantees, aliases)
    and (deed.grantees.any(each => each.fraction is none)
      or sum(indexed_fractions(deed.grantees)) == one())
}

pub fn terms_of(deed: Document, aliases: Aliases) -> Terms {
  claim succeeds == can_follow(deed, aliases)
  claim if succeeds {
    result.grantors.size > 0 and stand_for(result.grantors, deed.grantors, aliases)
  }

  claim if succeeds {
    stand_for(result.grantees.map(each => each.person), deed.grantees, aliases)
  }

  if deed.grantors.is_empty() { fail Defect.no_grantor }
  if deed.grantees.is_empty() { fail Defect.no_grantee }
  grantors = identify(deed.grantors, aliases)
  grantees = apportion(identify(deed.grantees, aliases)) else fail Defect.bad_portions

  var total = Fraction.zero()
  for at, grantee in grantees {
    invariant total.value() == sum(fractions(grantees)[..at])

    total = total.plus(grantee.fraction)
  }

  proof portions_total(grantees.map(each => each.person), fractions(grantees))
  if not total.is_one() { fail Defect.bad_portions }

  Terms { grantors, grantees }
}

// What became of one grantor's transfer. All but the first are breaks.
pub type Verdict = conveys(Fraction) | holds_nothing | holds_less(held: Fraction, stated: Fraction)

// A grantor has to hold the share that the deed states, or else at least something.
spec fn is_entitled(ownership: Ownership, grantor: Person) -> Bool {
  ownership.units_of(:named(grantor.name)) > 0
    and if grantor.fraction is some(stated) {
      ownership.holds(:named(grantor.name), stated)
    } else {
      true
    }
}

// What a grantor who held that much sets out to convey.
pub spec fn Person.offer(self, held: Rational) -> Rational {
  if @fraction is some(stated) { stated.value() } else { held }
}

pub spec fn Person.is_sound(self, held: Rational) -> Bool {
  held != zero() and @offer(held).is_at_most(held)
}

// Whether this is the verdict for a grantor who held that much.
pub spec fn Verdict.fits(self, grantor: Person, held: Rational) -> Bool {
  match self {
    :conveys(share) => grantor.is_sound(held) and share.value() == grantor.offer(held)
    :holds_nothing => held == zero()
    :holds_less(actual, stated) => held != zero()
      and not grantor.is_sound(held)
      and actual.value() == held
      and stated.value() == grantor.offer(held)
  }
}

pub spec fn Verdict.conveyed(self) -> Rational {
  if self is :conveys(share) { share.value() } else { zero() }
}

pub spec fn conveyances(verdicts: [Verdict]) -> [Rational] { verdicts.map(each => each.conveyed()) }

// The same, with zero in place of everyone else's.
pub spec fn conveyances_by(verdicts: [Verdict], grantors: [Person], owner: Owner) -> [Rational] {
  require verdicts.size == grantors.size

  range_list(0, verdicts.size)
    .map(at => verdicts[at].conveyed().only_if(grantors[at].is_owner(owner)))
}

fn judge(ownership: Ownership, grantor: Person) -> Verdict {
  claim (result is :conveys(_)) == is_entitled(ownership, grantor)
  claim result.fits(grantor, ownership.share(:named(grantor.name)))

  proof {
    (units, whole) = (ownership.units_of(:named(grantor.name)), ownership.all_units())
    rational.equal_ratios(units, whole, 0, 1)
    if grantor.fraction is some(share) {
      rational.order_of_ratios(share.top(), share.bottom(), units, whole)
    }
  }

  held = ownership.share_of(:named(grantor.name))
  if held.is_zero() { return :holds_nothing }
  stated = grantor.fraction else return :conveys(held)
  if ownership.can_convey(:named(grantor.name), stated) {
    :conveys(stated)
  } else {
    :holds_less(held, stated)
  }
}

fn distribute(edit ownership: Ownership, grantor: Owner, share: Fraction, grantees: [Allotment]) {
  proved require sum(fractions(grantees)) == one()
  claim every owner: Owner {
    owner == grantor or ownership.is_no_worse(old ownership, owner)
  }

  claim every owner: Owner {
    ownership.share(owner)
      == (old ownership).share(owner)
        .minus(share.value().only_if(owner == grantor))
        .plus(share.value().times(sum(fractions_for(grantees, owner))))
  }

  spec before = ownership
  for at, grantee in grantees {
    invariant every owner: Owner {
      ownership.share(owner)
        == after_portions(before.share(owner), owner, grantor, share.value(), grantees, at)
    }

    moved = ownership.transfer(grantor, :named(grantee.person.name), share.times(grantee.fraction))
    if not moved {
      panic("each grantor is listed once, and the portions total one")
    }
  }

  proof rational.identities(share.value())
}

// Returns a verdict for each grantor. All are judged by what they held before the deed, so their
// order doesn't matter when one of them is also a grantee.
pub fn apply(edit ownership: Ownership, terms: Terms) -> List<Verdict> {
  claim result.size == terms.grantors.size
  claim every at, grantor in terms.grantors {
    (result[at] is :conveys(_)) == is_entitled(old ownership, grantor)
  }

  claim every at, grantor in terms.grantors {
    result[at].fits(grantor, (old ownership).share(:named(grantor.name)))
  }

  // Each grantor loses exactly what they convey, and each grantee gains exactly their portion of
  // all that's conveyed.
  claim every owner: Owner {
    ownership.share(owner)
      == (old ownership).share(owner)
        .minus(sum(conveyances_by(result, terms.grantors, owner)))
        .plus(sum(conveyances(result)).times(sum(fractions_for(terms.grantees, owner))))
  }

  claim identical(ownership, old ownership) or any verdict in result { verdict is :conveys(_) }

  // Nobody loses anything unless they are a grantor, and held what they conveyed.
  claim every owner: Owner {
    ownership.is_no_worse(old ownership, owner) or any grantor in terms.grantors {
      owner == :named(grantor.name) and is_entitled(old ownership, grantor)
    }
  }

  verdicts = terms.grantors.map(grantor => judge(ownership, grantor))
  spec before = ownership
  for at, verdict in verdicts {
    invariant every owner: Owner {
      ownership.share(owner) == after_grantors(before.share(owner), owner, terms, verdicts, at)
    }

    :conveys(share) = verdict else continue
    distribute(edit ownership, :named(terms.grantors[at].name), share, terms.grantees)
  }

  verdicts
}
