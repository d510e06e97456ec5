type Top = Int where 0 <= it <= 1000
type Bottom = Int where 1 <= it <= 1000

test "arithmetic agrees with whole numbers" (a: Top, b: Bottom, c: Top, d: Bottom) {
  x = Fraction.ratio(a, b)
  y = Fraction.ratio(c, d)
  expect x.plus(y) == Fraction.ratio(a * d + c * b, b * d)
  expect x.times(y) == Fraction.ratio(a * c, b * d)
  expect x.times_whole(c) == Fraction.ratio(a * c, b)
  expect x.whole_and_rest() == (a / b, Fraction.ratio(a % b, b))
  expect x.is_below(y) == (a * d < c * b)
  expect (x == y) == (a * d == c * b)
  if not x.is_below(y) { expect x.minus(y) == Fraction.ratio(a * d - c * b, b * d) }
  if c > 0 { expect x.divided_by(y) == Fraction.ratio(a * d, b * c) }
}

test "a long sum comes out the same at once as one at a time, and can be taken apart" (
  terms: List<(Size, Size)>,
) {
  fractions = terms.map(((top, bottom)) => Fraction.ratio(top, bottom + 1))
  var total = Fraction.zero()
  for at, fraction in fractions {
    total = total.plus(fraction)
    expect sum(fractions[..=at]) == total
    expect total.minus(fraction) == sum(fractions[..at])
  }
}

test "three thirds are exactly one" {
  expect sum(List.filled(3, Fraction.ratio(1, 3))) == Fraction.ratio(1, 1)
  expect sum([]) == Fraction.zero()
}

test "a difference far too small for a float still counts" {
  tiny = Fraction.ratio(1, Int.max_value())
  half = Fraction.ratio(1, 2)
  expect half.is_below(half.plus(tiny.times(tiny).times(tiny)))
}

test "a percentage is never rounded up" {
  expect Fraction.zero().percent() == "0%"
  expect Fraction.ratio(1, 1).percent() == "100%"
  expect Fraction.ratio(1, 8).percent() == "12.5%"
  expect Fraction.ratio(1, 2000).percent() == "0.05%"
  expect Fraction.ratio(2, 3).percent() == "66.66...%"
  expect Fraction.ratio(4_999_999, 10_000_000).percent() == "49.99...%"
}

test "percentages and fractions are read exactly" {
  expect Fraction.read("49%") == Fraction.ratio(49, 100)
  expect Fraction.read("66.67%") == Fraction.ratio(6667, 10_000)
  expect Fraction.read("4/6") == Fraction.ratio(2, 3)
  expect Fraction.read(each("", "%", ".%", "0.5", "49", "-1%", "1/0", "1/", "1.2.3%")) is none
}

test "what's printed reads back" (top: Top, bottom: Bottom) {
  fraction = Fraction.ratio(top, bottom)
  expect Fraction.read("{fraction}") == fraction
}
