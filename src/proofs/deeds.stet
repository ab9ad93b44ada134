// Follows a deed's transfers one at a time, to show what they add up to.
part of deeds

// An owner's share once the first `count` grantees have their portions of one grantor's share.
spec fn after_portions(
  start: Rational,
  owner: Owner,
  grantor: Owner,
  share: Rational,
  grantees: [Allotment],
  count: Int,
) -> Rational {
  require 0 <= count <= grantees.size
  claim result
    == start.minus(share.times(sum(fractions(grantees)[..count])).only_if(owner == grantor))
      .plus(share.times(sum(fractions_for(grantees, owner)[..count])))

  rational.identities(start)
  rational.identities(share)
  rational.identities(zero())
  if count == 0 { return start }

  at = count - 1
  (all, own) = (fractions(grantees), fractions_for(grantees, owner))
  moved = share.times(grantees[at].fraction.value())
  (loss, gain) =
    (moved.only_if(owner == grantor), moved.only_if(grantees[at].person.is_owner(owner)))
  rational.one_more(all, at)
  rational.one_more(own, at)
  rational.distributes(share, sum(all[..at]), all[at])
  rational.distributes(share, sum(own[..at]), own[at])
  lost = share.times(sum(all[..at])).only_if(owner == grantor)
  rational.changes_add_up(start, lost, share.times(sum(own[..at])), loss, gain)
  after_portions(start, owner, grantor, share, grantees, at).minus(loss).plus(gain)
}

// An owner's share once the first `count` grantors have conveyed theirs.
spec fn after_grantors(
  start: Rational,
  owner: Owner,
  terms: Terms,
  verdicts: [Verdict],
  count: Int,
) -> Rational {
  require 0 <= count <= verdicts.size, verdicts.size == terms.grantors.size
  claim result == start.minus(sum(conveyances_by(verdicts, terms.grantors, owner)[..count]))
    .plus(sum(conveyances(verdicts)[..count]).times(sum(fractions_for(terms.grantees, owner))))

  portion = sum(fractions_for(terms.grantees, owner))
  rational.identities(start)
  rational.identities(portion)
  if count == 0 { return start }

  at = count - 1
  (all, own) = (conveyances(verdicts), conveyances_by(verdicts, terms.grantors, owner))
  held = after_grantors(start, owner, terms, verdicts, at)
  rational.identities(held)
  rational.one_more(all, at)
  rational.one_more(own, at)
  rational.distributes(portion, sum(all[..at]), all[at])
  gained = sum(all[..at]).times(portion)
  rational.changes_add_up(start, sum(own[..at]), gained, own[at], all[at].times(portion))
  :conveys(share) = verdicts[at] else return held
  held.minus(share.value().only_if(terms.grantors[at].is_owner(owner)))
    .plus(share.value().times(portion))
}

// If the first `count` stated fractions exceed one, so do all of them.
proof fn only_grow(people: [Person], count: Int) {
  parts = stated_fractions(people)

  require 0 <= count <= people.size
  decreases people.size - count

  claim sum(parts[..count]).is_at_most(one()) or not sum(parts).is_at_most(one())

  if count < people.size {
    only_grow(people, count + 1)
    rational.identities(sum(parts[..count]))
    if people[count].fraction is some(share) {
      rational.stays_above_one(sum(parts[..count]), share.top(), share.bottom())
    }
  }
}

// The first `count` portions are their stated fractions, and so many equal parts of the rest.
proof fn first_portions(people: [Person], portions: [Rational], count: Int) {
  parts = stated_fractions(people)
  rest = one().minus(sum(parts))
  all = max(people.count(each => each.fraction is none), 1)
  done = people[..count].count(each => each.fraction is none)

  require 0 <= count <= people.size
  require portions == people.map(each => each.portion(people))
  decreases count

  claim sum(portions[..count]) == sum(parts[..count]).plus(rest.times(ratio(done, all)))

  if count == 0 {
    rational.equal_ratios(0, all, 0, 1)
    rational.identities(rest)
    rational.identities(zero())
  } else {
    at = count - 1
    earlier = people[..at].count(each => each.fraction is none)
    first_portions(people, portions, at)
    rational.one_more(parts, at)
    rational.one_more(portions, at)
    (stated, shared) = (sum(parts[..at]), rest.times(ratio(earlier, all)))
    rational.associates(stated, shared, portions[at])
    if people[at].fraction is none {
      prove done == earlier + 1
      prove all == people.count(each => each.fraction is none)
      prove portions[at] == rest.times(ratio(1, all))
      rational.identities(stated)
      rational.sum_of_ratios(earlier, all, 1, all)
      rational.equal_ratios(earlier * all + all, all * all, done, all)
      rational.distributes(rest, ratio(earlier, all), ratio(1, all))
      prove ratio(earlier, all).plus(ratio(1, all)) == ratio(done, all)
    } else {
      prove done == earlier and portions[at] == parts[at]
      prove sum(portions[..count]) == stated.plus(shared).plus(portions[at])
      prove sum(parts[..count]) == stated.plus(portions[at])
      rational.associates(stated, portions[at], shared)
      rational.commutes(shared, portions[at])
    }
  }
}

proof fn portions_total(people: [Person], portions: [Rational]) {
  stated = sum(stated_fractions(people))
  unstated = people.count(each => each.fraction is none)

  require portions == people.map(each => each.portion(people))

  claim sum(portions) == if unstated > 0 { one() } else { stated }

  first_portions(people, portions, people.size)
  rational.equal_ratios(unstated, max(unstated, 1), 1, 1)
  rational.identities(stated)
  rational.identities(one().minus(stated))
  rational.rest_of_one(stated)
}
