// Rational numbers for claims, which are never built. Each number has one form, so a claim can say
// `a.plus(b) == c` and needn't multiply out the denominators.

pub spec type Rational { top: Int, bottom: Int }
  claim @bottom > 0 and lowest_terms(@top, @bottom) == (@top, @bottom)

// Euclid's algorithm, which rebuilds the fraction from its quotients alone.
spec fn lowest_terms(top: Int, bottom: Int) -> (Int, Int) {
  opaque

  require bottom > 0
  decreases bottom
  claim result.1 > 0 and result.0 * bottom == top * result.1

  quotient = top.floor_div(bottom)
  remainder = top.floor_mod(bottom)
  if remainder == 0 { return (quotient, 1) }
  (above, below) = lowest_terms(bottom, remainder)
  (quotient * above + below, above)
}

proof fn has_one_form(a: Int, b: Int, c: Int, d: Int) {
  require b > 0, d > 0, a * d == c * b
  decreases b
  claim lowest_terms(a, b) == lowest_terms(c, d)

  prove a.floor_mod(b) * d == c.floor_mod(d) * b

  if a.floor_mod(b) > 0 { has_one_form(b, a.floor_mod(b), d, c.floor_mod(d)) }
}

pub spec fn ratio(top: Int, bottom: Int) -> Rational {
  opaque

  require bottom > 0

  (above, below) = lowest_terms(top, bottom)
  has_one_form(above, below, top, bottom)
  Rational { top: above, bottom: below }
}

proof fn ratio_is_exact(top: Int, bottom: Int) {
  require bottom > 0
  claim ratio(top, bottom).top * bottom == top * ratio(top, bottom).bottom
}

pub proof fn equal_ratios(a: Int, b: Int, c: Int, d: Int) {
  require b > 0, d > 0
  claim (ratio(a, b) == ratio(c, d)) == (a * d == c * b)

  if a * d == c * b { has_one_form(a, b, c, d) }
}

pub spec fn zero() -> Rational { ratio(0, 1) }
pub spec fn one() -> Rational { ratio(1, 1) }

pub spec fn Rational.plus(self, other: Rational) -> Rational {
  opaque
  ratio(@top * other.bottom + other.top * @bottom, @bottom * other.bottom)
}

pub spec fn Rational.minus(self, other: Rational) -> Rational {
  opaque
  ratio(@top * other.bottom - other.top * @bottom, @bottom * other.bottom)
}

pub spec fn Rational.times(self, other: Rational) -> Rational {
  opaque
  ratio(@top * other.top, @bottom * other.bottom)
}

pub spec fn Rational.is_at_most(self, other: Rational) -> Bool {
  opaque
  @top * other.bottom <= other.top * @bottom
}

pub spec fn Rational.only_if(self, condition: Bool) -> Rational {
  if condition { self } else { zero() }
}

pub spec fn sum(values: [Rational]) -> Rational {
  last = values.last() else return zero()
  sum(values[..values.size - 1]).plus(last)
}

pub proof fn sum_of_ratios(a: Int, b: Int, c: Int, d: Int) {
  require b > 0, d > 0
  claim ratio(a, b).plus(ratio(c, d)) == ratio(a * d + c * b, b * d)

  (x, y) = (ratio(a, b), ratio(c, d))
  equal_ratios(x.top * y.bottom + y.top * x.bottom, x.bottom * y.bottom, a * d + c * b, b * d)
}

pub proof fn difference_of_ratios(a: Int, b: Int, c: Int, d: Int) {
  require b > 0, d > 0
  claim ratio(a, b).minus(ratio(c, d)) == ratio(a * d - c * b, b * d)

  (x, y) = (ratio(a, b), ratio(c, d))
  equal_ratios(x.top * y.bottom - y.top * x.bottom, x.bottom * y.bottom, a * d - c * b, b * d)
}

pub proof fn product_of_ratios(a: Int, b: Int, c: Int, d: Int) {
  require b > 0, d > 0
  claim ratio(a, b).times(ratio(c, d)) == ratio(a * c, b * d)

  (x, y) = (ratio(a, b), ratio(c, d))
  equal_ratios(x.top * y.top, x.bottom * y.bottom, a * c, b * d)
}

pub proof fn order_of_ratios(a: Int, b: Int, c: Int, d: Int) {
  require b > 0, d > 0
  claim ratio(a, b).is_at_most(ratio(c, d)) == (a * d <= c * b)

  ratio_is_exact(a, b)
}

pub proof fn one_more(values: [Rational], at: Int) {
  require 0 <= at < values.size
  claim sum(values[..at + 1]) == sum(values[..at]).plus(values[at])
}

pub proof fn common_denominator(values: [Rational], tops: [Int], bottom: Int) {
  require bottom > 0, values.size == tops.size
  require every at in 0..values.size { values[at] == ratio(tops[at], bottom) }
  claim sum(values) == ratio(tops.sum(), bottom)

  if tops.last() is some(last) {
    rest = tops[..tops.size - 1]
    common_denominator(values[..rest.size], rest, bottom)
    sum_of_ratios(rest.sum(), bottom, last, bottom)
    equal_ratios(rest.sum() * bottom + last * bottom, bottom * bottom, tops.sum(), bottom)
  }
}

proof fn is_a_ratio(x: Rational) { claim x == ratio(x.top, x.bottom) }

pub proof fn identities(x: Rational) {
  claim x.plus(zero()) == x and zero().plus(x) == x and x.minus(zero()) == x
  claim x.times(zero()) == zero() and zero().times(x) == zero() and x.times(one()) == x
  claim x.is_at_most(x)

  (a, b) = (x.top, x.bottom)
  is_a_ratio(x)
  sum_of_ratios(a, b, 0, 1)
  difference_of_ratios(a, b, 0, 1)
  equal_ratios(0, b, 0, 1)
}

pub proof fn commutes(x: Rational, y: Rational) { claim x.plus(y) == y.plus(x) }

pub proof fn associates(x: Rational, y: Rational, z: Rational) {
  claim x.plus(y).plus(z) == x.plus(y.plus(z))
  claim x.minus(y).minus(z) == x.minus(y.plus(z))
  claim x.plus(y).minus(z) == x.minus(z).plus(y)

  (a, b, c, d, e, f) = (x.top, x.bottom, y.top, y.bottom, z.top, z.bottom)
  is_a_ratio(z)
  sum_of_ratios(a * d + c * b, b * d, e, f)
  sum_of_ratios(a, b, c * f + e * d, d * f)
  difference_of_ratios(a * d - c * b, b * d, e, f)
  difference_of_ratios(a, b, c * f + e * d, d * f)
  difference_of_ratios(a * d + c * b, b * d, e, f)
  sum_of_ratios(a * f - e * b, b * f, c, d)
}

pub proof fn distributes(x: Rational, y: Rational, z: Rational) {
  claim x.times(y.plus(z)) == x.times(y).plus(x.times(z))
  claim y.plus(z).times(x) == y.times(x).plus(z.times(x))

  (a, b, c, d, e, f) = (x.top, x.bottom, y.top, y.bottom, z.top, z.bottom)
  is_a_ratio(x)
  product_of_ratios(a, b, c * f + e * d, d * f)
  sum_of_ratios(a * c, b * d, a * e, b * f)
  equal_ratios(a * (c * f + e * d), b * d * f, a * c * b * f + a * e * b * d, b * d * b * f)
}

// A loss and a gain, and then another of each, come to the sum of the losses and of the gains.
pub proof fn changes_add_up(
  start: Rational,
  loss: Rational,
  gain: Rational,
  next_loss: Rational,
  next_gain: Rational,
) {
  claim start.minus(loss).plus(gain).minus(next_loss).plus(next_gain)
    == start.minus(loss.plus(next_loss)).plus(gain.plus(next_gain))

  associates(start.minus(loss), gain, next_loss)
  associates(start, loss, next_loss)
  associates(start.minus(loss.plus(next_loss)), gain, next_gain)
}

pub proof fn common_factor(products: [Rational], values: [Rational], factor: Rational) {
  require products.size == values.size
  require every at in 0..values.size { products[at] == factor.times(values[at]) }
  claim sum(products) == factor.times(sum(values))

  if values.last() is some(last) {
    rest = values[..values.size - 1]
    common_factor(products[..rest.size], rest, factor)
    distributes(factor, sum(rest), last)
  }
}

pub proof fn rest_of_one(x: Rational) {
  claim zero().is_at_most(one().minus(x)) == x.is_at_most(one())
  claim (one().minus(x) == zero()) == (x == one())
  claim x.plus(one().minus(x)) == one()

  (a, b) = (x.top, x.bottom)
  is_a_ratio(x)
  difference_of_ratios(1, 1, a, b)
  order_of_ratios(0, 1, b - a, b)
  order_of_ratios(a, b, 1, 1)
  equal_ratios(b - a, b, 0, 1)
  sum_of_ratios(a, b, b - a, b)
  equal_ratios(a * b + (b - a) * b, b * b, 1, 1)
}

pub proof fn stays_above_one(x: Rational, top: Int, bottom: Int) {
  require top >= 0, bottom > 0
  claim x.is_at_most(one()) or not x.plus(ratio(top, bottom)).is_at_most(one())

  sum_of_ratios(x.top, x.bottom, top, bottom)
  order_of_ratios(x.top * bottom + top * x.bottom, x.bottom * bottom, 1, 1)
}
