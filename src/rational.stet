// Rational numbers for claims, which are never built. Each number has one form, so a claim can say
// `a.plus(b) == c` and needn't multiply out the denominators.

pub spec type Rational { top: Int, bottom: Int }
  claim @bottom > 0 and lowest_terms(@top, @bottom) == (@top, @bottom)

// Euclid's algorithm, which rebuilds the fraction from its quotients alone.
spec fn lowest_terms(top: Int, bottom: Int) -> (Int, Int) {
  opaque

  require bottom > 0
  decreases bottom
  claim result.1 > 0 and result.0 * bottom == top * result.1

  quotient = top.floor_div(bottom)
  remainder = top.floor_mod(bottom)
  if remainder == 0 { return (quotient, 1) }
  (above, below) = lowest_terms(bottom, remainder)
  (quotient * above + below, above)
}

proof fn has_one_form(a: Int, b: Int, c: Int, d: Int) {
  require b > 0, d > 0, a * d == c * b
  decreases b
  claim lowest_terms(a, b) == lowest_terms(c, d)

  prove a.floor_mod(b) * d == c.floor_mod(d) * b

  if a.floor_mod(b) > 0 { has_one_form(b, a.floor_mod(b), d, c.floor_mod(d)) }
  unfold lowest_terms(a, b)
  unfold lowest_terms(c, d)
}

pub spec fn ratio(top: Int, bottom: Int) -> Rational {
  opaque

  require bottom > 0

  (above, below) = lowest_terms(top, bottom)
  has_one_form(above, below, top, bottom)
  Rational { top: above, bottom: below }
}

proof fn ratio_is_exact(top: Int, bottom: Int) {
  require bottom > 0
  claim ratio(top, bottom).top * bottom == top * ratio(top, bottom).bottom

  unfold ratio(top, bottom)
}

pub proof fn equal_ratios(a: Int, b: Int, c: Int, d: Int) {
  require b > 0, d > 0
  claim (ratio(a, b) == ratio(c, d)) == (a * d == c * b)

  ratio_is_exact(a, b)
  ratio_is_exact(c, d)
  if a * d == c * b {
    has_one_form(a, b, c, d)
    unfold ratio(a, b)
    unfold ratio(c, d)
  }
}

pub spec fn zero() -> Rational { ratio(0, 1) }
pub spec fn one() -> Rational { ratio(1, 1) }

pub spec fn Rational.plus(self, other: Rational) -> Rational {
  opaque
  ratio(@top * other.bottom + other.top * @bottom, @bottom * other.bottom)
}

pub spec fn sum(values: [Rational]) -> Rational {
  last = values.last() else return zero()
  sum(values[..values.size - 1]).plus(last)
}

pub proof fn sum_of_ratios(a: Int, b: Int, c: Int, d: Int) {
  require b > 0, d > 0
  claim ratio(a, b).plus(ratio(c, d)) == ratio(a * d + c * b, b * d)

  (x, y) = (ratio(a, b), ratio(c, d))
  ratio_is_exact(a, b)
  ratio_is_exact(c, d)
  equal_ratios(x.top * y.bottom + y.top * x.bottom, x.bottom * y.bottom, a * d + c * b, b * d)
  unfold x.plus(y)
}

pub proof fn common_denominator(values: [Rational], tops: [Int], bottom: Int) {
  require bottom > 0, values.size == tops.size
  require every at in 0..values.size { values[at] == ratio(tops[at], bottom) }
  claim sum(values) == ratio(tops.sum(), bottom)

  if tops.last() is some(last) {
    rest = tops[..tops.size - 1]
    common_denominator(values[..rest.size], rest, bottom)
    sum_of_ratios(rest.sum(), bottom, last, bottom)
    equal_ratios(rest.sum() * bottom + last * bottom, bottom * bottom, tops.sum(), bottom)
  } else {
    equal_ratios(0, 1, 0, bottom)
  }
}
