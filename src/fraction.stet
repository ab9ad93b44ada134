// Exact fractions. They have no size limit, since a few generations of heirs can take a denominator
// past 64 bits.
import big { Nat }
import ./rational { Rational, ratio }

// A fraction that is zero or more. Each is made by `Fraction.of`, in lowest terms, so `==` compares
// values.
pub type Fraction { pub readonly numerator: Nat, pub readonly denominator: Nat }
  claim @denominator.value() > 0

pub spec fn Fraction.top(self) -> Int { @numerator.value() }
pub spec fn Fraction.bottom(self) -> Int { @denominator.value() }
pub spec fn Fraction.value(self) -> Rational { ratio(@top(), @bottom()) }

// Whether this has the same value as top/bottom.
pub spec fn Fraction.equals(self, top: Int, bottom: Int) -> Bool {
  @top() * bottom == top * @bottom()
}

fn divide_exactly(number: Nat, divisor: Nat) -> Nat? {
  claim if result is some(quotient) { quotient.value() * divisor.value() == number.value() }

  division = try number.div_rem(divisor)
  if division.remainder.is_zero() { division.quotient } else { none }
}

// Returns the fraction in lowest terms.
pub fn Fraction.of(numerator: Nat, denominator: Nat) -> Fraction {
  proved require denominator.value() > 0
  claim result.equals(numerator.value(), denominator.value())
  claim result.value() == ratio(numerator.value(), denominator.value()) by {
    rational.equal_ratios(result.top(), result.bottom(), numerator.value(), denominator.value())
  }

  common = numerator.gcd(denominator)
  Fraction {
    numerator: divide_exactly(numerator, common) else panic("a divisor leaves no remainder"),
    denominator: divide_exactly(denominator, common) else panic("a divisor leaves no remainder"),
  }
}

pub fn Fraction.new(numerator: u64, denominator: u64) -> Fraction {
  require denominator > 0
  claim result.equals(numerator, denominator)

  Fraction.of(Nat.from_u64(numerator), Nat.from_u64(denominator))
}

pub fn Fraction.zero() -> Fraction { Fraction(0, 1) }
pub fn Fraction.one() -> Fraction { Fraction(1, 1) }

pub fn Fraction.is_zero(self) -> Bool {
  claim result == (@top() == 0)

  @numerator.is_zero()
}

pub fn Fraction.is_one(self) -> Bool {
  claim result == (@value() == rational.one())

  @numerator.compare(@denominator) == 0
}

pub fn Fraction.is_below_one(self) -> Bool {
  claim result == (@top() < @bottom())

  @numerator.compare(@denominator) < 0
}

pub fn Fraction.exceeds(self, other: Fraction) -> Bool {
  claim result == (@top() * other.bottom() > other.top() * @bottom())

  @numerator.mul(other.denominator).compare(other.numerator.mul(@denominator)) > 0
}

pub fn Fraction.plus(self, other: Fraction) -> Fraction {
  claim result.equals(@top() * other.bottom() + other.top() * @bottom(), @bottom() * other.bottom())
  claim result.value() == @value().plus(other.value())

  proof rational.sum_of_ratios(@top(), @bottom(), other.top(), other.bottom())
  sum = @numerator.mul(other.denominator).add(other.numerator.mul(@denominator))
  Fraction.of(sum, @denominator.mul(other.denominator))
}

// Returns none if `other` is larger.
pub fn Fraction.minus(self, other: Fraction) -> Fraction? {
  spec gap = @top() * other.bottom() - other.top() * @bottom()
  claim if result is some(rest) { rest.equals(gap, @bottom() * other.bottom()) } else { gap < 0 }
  claim if result is some(rest) { rest.value() == @value().minus(other.value()) }

  proof rational.difference_of_ratios(@top(), @bottom(), other.top(), other.bottom())
  difference = @numerator.mul(other.denominator).checked_sub(other.numerator.mul(@denominator))
  Fraction.of(try difference, @denominator.mul(other.denominator))
}

pub fn Fraction.times(self, other: Fraction) -> Fraction {
  claim result.equals(@top() * other.top(), @bottom() * other.bottom())
  claim result.value() == @value().times(other.value())

  proof rational.product_of_ratios(@top(), @bottom(), other.top(), other.bottom())
  Fraction.of(@numerator.mul(other.numerator), @denominator.mul(other.denominator))
}

pub Fraction is Shown {
  fn text(self) -> Text {
    if @denominator.to_u64() == 1 { "{@numerator}" } else { "{@numerator}/{@denominator}" }
  }
}

// Reads a share, such as "3/8" or "1". Returns none unless it's above zero and at most one.
pub fn parse_share(text: Str) -> Fraction? {
  claim if result is some(share) { 0 < share.top() <= share.bottom() }

  (above, below) = text.cut('/')
  numerator = try Nat.parse_decimal(above)
  denominator = try Nat.parse_decimal(below else "1")
  if numerator.is_zero() or numerator.compare(denominator) > 0 { return none }
  Fraction.of(numerator, denominator)
}
