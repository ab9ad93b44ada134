expect "{Fraction(6, 8)} {Fraction(0, 5)} {Fraction(7, 7)}" == "3/4 0 1"
expect Fraction(1, 3).plus(Fraction(1, 6)) == Fraction(1, 2)
expect Fraction(1, 2).minus(Fraction(1, 3)) == Fraction(1, 6)
expect Fraction(1, 3).minus(Fraction(1, 2)) is none
expect Fraction(2, 3).times(Fraction(3, 4)) == Fraction(1, 2)

test "a share is above zero and at most one" {
  expect parse_share("2/6") == Fraction(1, 3)
  expect parse_share("1") == Fraction.one()
  expect parse_share(each("", "0", "0/2", "1/0", "0/0", "3/2", "2", "-1/2", "0.5", "1/", "1/2/3"))
    is none
}

test "fractions stay exact past 64 bits" {
  var share = Fraction.one()
  for _ in 0..50 { share = share.times(Fraction(1, 3)) }
  expect "{share}" == "1/717897987691852588770249"
}

test "equal values are equal fractions" (top: u16, bottom: u16, factor: u16) {
  denominator = u64(bottom) + 1
  scale = u64(factor) + 1
  expect Fraction(top * scale, denominator * scale) == Fraction(top, denominator)
}
