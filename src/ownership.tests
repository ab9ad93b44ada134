test "three thirds make a whole" {
  var ownership = Ownership()
  for heir in ["ANN", "BOB", "CY"] {
    expect ownership.transfer(:unknown, :named(heir), Fraction(1, 3))
    expect ownership.transfer(:named(heir), :named("DEE"), Fraction(1, 3))
  }

  expect ownership.owners() == [:named("DEE")]
  expect ownership.share_of(:named("DEE")) == Fraction.one()
}

test "nobody can transfer more than they hold, even to themselves" {
  var ownership = Ownership()
  expect ownership.transfer(:unknown, :named("ANN"), Fraction(1, 3))
  expect not ownership.transfer(:named("ANN"), :named(each("ANN", "BOB")), Fraction(334, 1000))
  expect ownership.share_of(:named("ANN")) == Fraction(1, 3)
}

type Person = ann | bob | cy
type Denominator = u64 where 1 <= it <= 12

test "the listed shares total one" (transfers: List<(Person?, Person, Denominator)>) {
  var ownership = Ownership()
  for (from, to, denominator) in transfers {
    grantor: Owner = if from is some(person) { :named(person.name) } else { :unknown }
    _ = ownership.transfer(grantor, :named(to.name), Fraction(1, denominator))
    var total = Fraction.zero()
    for owner in ownership.owners() { total = total.plus(ownership.share_of(owner)) }
    expect total == Fraction.one()
  }
}
