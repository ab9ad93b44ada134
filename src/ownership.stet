// Who holds what share of one parcel.
part proofs/ownership

import big { Nat }
import ./fraction { Fraction }
import ./rational { Rational, ratio }

// Whatever the index doesn't account for belongs to an unknown owner, whom no deed can name.
pub type Owner = named(Text) | unknown

// The parcel is cut into `whole` equal units, and cut finer when a transfer needs it.
pub type Ownership { units: Map<Owner, Nat>, whole: Nat }
  claim @whole.value() > 0
  // The shares always total one.
  claim total(@units) == @whole.value()

spec fn total(units: Map<Owner, Nat>) -> Int { units.values().sum(held => held.value()) }

spec fn count_of(units: Map<Owner, Nat>, owner: Owner) -> Int {
  if units.get(owner) is some(held) { held.value() } else { 0 }
}

pub spec fn Ownership.units_of(self, owner: Owner) -> Int { count_of(@units, owner) }

pub spec fn Ownership.all_units(self) -> Int { @whole.value() }

pub spec fn Ownership.share(self, owner: Owner) -> Rational {
  ratio(@units_of(owner), @all_units())
}

pub spec fn Ownership.holds(self, owner: Owner, share: Fraction) -> Bool {
  share.top() * @all_units() <= @units_of(owner) * share.bottom()
}

pub fn Ownership.new() -> Ownership {
  claim result.units_of(:unknown) == result.all_units()
  claim every name: Text { result.share(:named(name)) == rational.zero() }

  var units = Map<Owner, Nat>()
  units[:unknown] = Nat.from_u64(1)
  Ownership { units, whole: Nat.from_u64(1) }
}

fn Ownership.held_by(self, owner: Owner) -> Nat {
  claim result.value() == @units_of(owner)

  @units.get(owner) else Nat.zero()
}

pub fn Ownership.share_of(self, owner: Owner) -> Fraction {
  claim result.equals(@units_of(owner), @all_units())
  claim result.value() == @share(owner)

  Fraction.of(@held_by(owner), @whole)
}

pub fn Ownership.can_convey(self, owner: Owner, share: Fraction) -> Bool {
  claim result == @holds(owner, share)

  share.numerator.mul(@whole).compare(@held_by(owner).mul(share.denominator)) <= 0
}

// Everyone who holds a share.
pub fn Ownership.owners(self) -> List<Owner> {
  claim every owner: Owner { result.has(owner) == (@units_of(owner) > 0) }
  claim result.sum(owner => @units_of(owner)) == @all_units()

  prove @units.keys().map(owner => @units_of(owner)) == @units.values().map(held => held.value())
  @units.keys().filter(owner => not @held_by(owner).is_zero())
}

pub data Holding { owner: Owner, share: Fraction }

pub spec fn totals_one(holdings: [Holding]) -> Bool {
  rational.sum(holdings.map(holding => holding.share.value())) == rational.one()
}

pub spec fn share_in(holdings: [Holding], owner: Owner) -> Rational {
  holding = holdings.first_where(each => each.owner == owner) else return rational.zero()
  holding.share.value()
}

pub fn Ownership.holdings(self) -> List<Holding> {
  claim totals_one(result)
  claim every owner: Owner { share_in(result, owner) == @share(owner) }

  owners = @owners()
  holdings = owners.map(owner => Holding { owner, share: @share_of(owner) })
  proof holdings_are_complete(self, owners, holdings)
  holdings
}

fn multiply_all(edit units: Map<Owner, Nat>, factor: Nat) {
  claim total(units) == factor.value() * total(old units)
  claim every owner: Owner {
    count_of(units, owner) == factor.value() * count_of(old units, owner)
  }

  spec before = units
  for at in 0..units.size {
    edit held = units.value_at(at)
    held = factor.mul(held)
  }

  proof scaled_total(before.values(), units.values(), factor.value())
}

// Cuts every unit into `factor` smaller ones, which changes nobody's share.
fn Ownership.subdivide(edit self, factor: Nat) {
  proved require factor.value() > 0
  claim @all_units() == factor.value() * old @all_units()
  claim every owner: Owner {
    @units_of(owner) == factor.value() * (old self).units_of(owner)
  }

  if factor.to_u64() == 1 { return }
  multiply_all(edit @units, factor)
  @whole = factor.mul(@whole)
}

fn Ownership.move_units(edit self, grantor: Owner, grantee: Owner, count: Nat) {
  proved require count.value() <= @units_of(grantor)
  claim @all_units() == old @all_units()
  claim every owner: Owner {
    @units_of(owner) == (old self).units_of(owner) + gain(owner, grantor, grantee) * count.value()
  }

  kept = @held_by(grantor).checked_sub(count) else panic("the grantor holds these units")
  if kept.is_zero() { @units.swap_remove(grantor) } else { @units[grantor] = kept }
  @units[grantee] = count.add(@units.get(grantee) else Nat.zero())
}

// This is 1 for the grantee, -1 for the grantor, and 0 for someone who is both or neither.
pub spec fn gain(owner: Owner, grantor: Owner, grantee: Owner) -> Int {
  (if owner == grantee { 1 } else { 0 }) - (if owner == grantor { 1 } else { 0 })
}

// Moves a share of the whole parcel. Returns false if the grantor doesn't hold that much.
pub fn Ownership.transfer(edit self, grantor: Owner, grantee: Owner, share: Fraction) -> Bool {
  claim result == (old self).holds(grantor, share)
  claim result or identical(self, old self)
  claim every owner: Owner { owner == grantor or @is_no_worse(old self, owner) }

  // Exactly that share leaves the grantor and reaches the grantee.
  claim if result {
    every owner: Owner {
      @share(owner) == (old self).share(owner)
        .minus(share.value().only_if(owner == grantor))
        .plus(share.value().only_if(owner == grantee))
    }
  }

  spec before = self
  if not @can_convey(grantor, share) { return false }
  count = Fraction.of(share.numerator.mul(@whole), share.denominator)
  proof within_holding(
    share.top() * @all_units(),
    share.bottom(),
    count.top(),
    count.bottom(),
    @units_of(grantor),
  )
  @subdivide(count.denominator)
  @move_units(grantor, grantee, count.numerator)
  prove every owner: Owner {
    (@units_of(owner) * before.all_units() - before.units_of(owner) * @all_units()) * share.bottom()
      == gain(owner, grantor, grantee) * share.top() * @all_units() * before.all_units()
  }

  prove every owner: Owner {
    @share(owner) == before.share(owner)
      .minus(share.value().only_if(owner == grantor))
      .plus(share.value().only_if(owner == grantee))
  } by {
    units_to_shares(before, self, owner, grantor, grantee, share)
  }

  true
}

// Whether the owner's share is at least what it was.
pub spec fn Ownership.is_no_worse(self, earlier: Ownership, owner: Owner) -> Bool {
  earlier.units_of(owner) * @all_units() <= @units_of(owner) * earlier.all_units()
}
