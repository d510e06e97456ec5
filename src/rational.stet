// Rational numbers that are 0 or more, for claims only. A Fraction's lowest terms rest on a gcd
// that isn't proved. A Rational has just one form, so a proof can put equals in place of equals.

pub spec data Terms { top: Int, bottom: Int }

// Euclid's algorithm, by subtraction.
spec fn lowest_terms(top: Int, bottom: Int) -> Terms {
  opaque

  decreases max(top + bottom, 0)
  claim result.top >= 0 and result.bottom > 0
  claim if top >= 0 and bottom > 0 { result.top * bottom == top * result.bottom }

  if top <= 0 or bottom <= 0 { return Terms { top: 0, bottom: 1 } }
  if top >= bottom {
    rest = lowest_terms(top - bottom, bottom)
    return Terms { top: rest.top + rest.bottom, bottom: rest.bottom }
  }

  rest = lowest_terms(top, bottom - top)
  Terms { top: rest.top, bottom: rest.top + rest.bottom }
}

proof fn lowest_terms_are_unique(a: Int, b: Int, c: Int, d: Int) {
  require a >= 0, b > 0, c >= 0, d > 0, a * d == c * b
  decreases a + b
  claim lowest_terms(a, b) == lowest_terms(c, d)

  if a >= b { lowest_terms_are_unique(a - b, b, c - d, d) }
  if 0 < a < b { lowest_terms_are_unique(a, b - a, c, d - c) }
}

pub spec type Rational { pub readonly top: Int, pub readonly bottom: Int }
  claim @top >= 0 and @bottom > 0
  claim lowest_terms(@top, @bottom) == Terms { top: @top, bottom: @bottom }

pub spec fn ratio(top: Int, bottom: Int) -> Rational {
  opaque

  require top >= 0, bottom > 0
  claim result.top * bottom == top * result.bottom

  terms = lowest_terms(top, bottom)
  lowest_terms_are_unique(terms.top, terms.bottom, top, bottom)
  Rational { top: terms.top, bottom: terms.bottom }
}

pub proof fn equal_by_cross_product(a: Rational, b: Rational) {
  require a.top * b.bottom == b.top * a.bottom
  claim a == b

  lowest_terms_are_unique(a.top, a.bottom, b.top, b.bottom)
}

pub proof fn equal_ratios(a: Int, b: Int, c: Int, d: Int) {
  require a >= 0, b > 0, c >= 0, d > 0
  claim (ratio(a, b) == ratio(c, d)) == (a * d == c * b)

  if a * d == c * b { equal_by_cross_product(ratio(a, b), ratio(c, d)) }
}

pub spec fn zero() -> Rational { ratio(0, 1) }

pub spec fn one() -> Rational { ratio(1, 1) }

pub spec fn Rational.plus(self, other: Rational) -> Rational {
  opaque
  ratio(@top * other.bottom + other.top * @bottom, @bottom * other.bottom)
}

pub spec fn Rational.times(self, other: Rational) -> Rational {
  opaque
  ratio(@top * other.top, @bottom * other.bottom)
}

pub spec fn Rational.is_below(self, other: Rational) -> Bool {
  opaque
  @top * other.bottom < other.top * @bottom
}

pub spec fn smaller(a: Rational, b: Rational) -> Rational {
  if b.is_below(a) { b } else { a }
}

pub proof fn order_of_ratios(a: Int, b: Int, c: Int, d: Int) {
  require a >= 0, b > 0, c >= 0, d > 0
  claim ratio(a, b).is_below(ratio(c, d)) == (a * d < c * b)
}

pub proof fn sum_of_ratios(a: Int, b: Int, c: Int, d: Int) {
  require a >= 0, b > 0, c >= 0, d > 0
  claim ratio(a, b).plus(ratio(c, d)) == ratio(a * d + c * b, b * d)

  x = ratio(a, b)
  y = ratio(c, d)
  equal_ratios(x.top * y.bottom + y.top * x.bottom, x.bottom * y.bottom, a * d + c * b, b * d)
}

pub proof fn sum_over_one_bottom(a: Int, b: Int, bottom: Int) {
  require a >= 0, b >= 0, bottom > 0
  claim ratio(a, bottom).plus(ratio(b, bottom)) == ratio(a + b, bottom)

  sum_of_ratios(a, bottom, b, bottom)
  equal_ratios(a * bottom + b * bottom, bottom * bottom, a + b, bottom)
}

pub proof fn scaled_ratio(top: Int, bottom: Int, factor: Int) {
  require top >= 0, bottom > 0, factor > 0
  claim ratio(top * factor, bottom * factor) == ratio(top, bottom)

  equal_ratios(top * factor, bottom * factor, top, bottom)
}

pub proof fn none_is_below_zero() {
  claim every a: Rational { not a.is_below(zero()) }
}

pub proof fn order_is_transitive(a: Rational, b: Rational, c: Rational) {
  require not b.is_below(a), not c.is_below(b)
  claim not c.is_below(a)
}

pub proof fn product_of_ratios(a: Int, b: Int, c: Int, d: Int) {
  require a >= 0, b > 0, c >= 0, d > 0
  claim ratio(a, b).times(ratio(c, d)) == ratio(a * c, b * d)

  x = ratio(a, b)
  y = ratio(c, d)
  equal_ratios(x.top * y.top, x.bottom * y.bottom, a * c, b * d)
}

proof fn is_a_ratio(a: Rational) { claim a == ratio(a.top, a.bottom) }

pub proof fn zero_and_one(a: Rational) {
  claim a.plus(zero()) == a and zero().plus(a) == a
  claim a.times(one()) == a
  claim a.times(zero()) == zero() and zero().times(a) == zero()

  is_a_ratio(a)
  sum_of_ratios(a.top, a.bottom, 0, 1)
  product_of_ratios(a.top, a.bottom, 0, 1)
  equal_ratios(0, a.bottom, 0, 1)
}

pub proof fn zero_and_one_for_all() {
  claim every a: Rational {
    a.times(zero()) == zero() and zero().times(a) == zero() and a.times(one()) == a
  }
}

pub proof fn commutes(a: Rational, b: Rational) {
  claim a.plus(b) == b.plus(a) and a.times(b) == b.times(a)
}

pub proof fn plus_associates(a: Rational, b: Rational, c: Rational) {
  claim a.plus(b).plus(c) == a.plus(b.plus(c))

  is_a_ratio(a)
  sum_of_ratios(a.top * b.bottom + b.top * a.bottom, a.bottom * b.bottom, c.top, c.bottom)
  sum_of_ratios(a.top, a.bottom, b.top * c.bottom + c.top * b.bottom, b.bottom * c.bottom)
}

pub proof fn times_associates(a: Rational, b: Rational, c: Rational) {
  claim a.times(b).times(c) == a.times(b.times(c))

  is_a_ratio(a)
  product_of_ratios(a.top * b.top, a.bottom * b.bottom, c.top, c.bottom)
  product_of_ratios(a.top, a.bottom, b.top * c.top, b.bottom * c.bottom)
}

pub proof fn distributes(a: Rational, b: Rational, c: Rational) {
  claim a.times(b.plus(c)) == a.times(b).plus(a.times(c))

  top = b.top * c.bottom + c.top * b.bottom
  bottom = b.bottom * c.bottom
  is_a_ratio(a)
  product_of_ratios(a.top, a.bottom, top, bottom)
  sum_of_ratios(a.top * b.top, a.bottom * b.bottom, a.top * c.top, a.bottom * c.bottom)
  equal_ratios(a.top * top, a.bottom * bottom, a.top * top * a.bottom, a.bottom * bottom * a.bottom)
}

pub proof fn plus_cancels(a: Rational, b: Rational, c: Rational) {
  claim (a.plus(c) == b.plus(c)) == (a == b)

  equal_ratios(
    a.top * c.bottom + c.top * a.bottom,
    a.bottom * c.bottom,
    b.top * c.bottom + c.top * b.bottom,
    b.bottom * c.bottom,
  )
  if a.plus(c) == b.plus(c) { equal_by_cross_product(a, b) }
}

pub proof fn times_cancels(a: Rational, b: Rational, c: Rational) {
  require a != zero()
  claim (a.times(b) == a.times(c)) == (b == c)

  is_a_ratio(a)
  equal_ratios(a.top, a.bottom, 0, 1)
  equal_ratios(a.top * b.top, a.bottom * b.bottom, a.top * c.top, a.bottom * c.bottom)
  if a.times(b) == a.times(c) { equal_by_cross_product(b, c) }
}

pub spec fn total(numbers: [Rational]) -> Rational {
  last = numbers.last() else return zero()
  total(numbers[..numbers.size - 1]).plus(last)
}

pub proof fn plus_swaps(a: Rational, b: Rational, c: Rational) {
  claim a.plus(b).plus(c) == a.plus(c).plus(b)

  plus_associates(a, b, c)
  plus_associates(a, c, b)
}

pub proof fn total_with_item(numbers: [Rational], at: Int, item: Rational) {
  require 0 <= at < numbers.size
  claim total(numbers.with_item_at(at, item)).plus(numbers[at]) == total(numbers).plus(item)

  end = numbers.size - 1
  changed = numbers.with_item_at(at, item)
  plus_swaps(total(numbers[..end]), numbers[end], item)
  if at < end {
    total_with_item(numbers[..end], at, item)
    plus_swaps(total(changed[..end]), numbers[end], numbers[at])
  }
}

pub proof fn total_without(numbers: [Rational], at: Int) {
  require 0 <= at < numbers.size
  claim total(numbers) == total(numbers.without(at)).plus(numbers[at])

  end = numbers.size - 1
  if at < end {
    total_without(numbers[..end], at)
    plus_swaps(total(numbers[..end].without(at)), numbers[at], numbers[end])
  }
}

pub proof fn total_of_both(first: [Rational], second: [Rational]) {
  claim total(first + second) == total(first).plus(total(second))

  zero_and_one(total(first))
  if second.last() is some(last) {
    rest = second[..second.size - 1]
    total_of_both(first, rest)
    plus_associates(total(first), total(rest), last)
  }
}

pub proof fn total_scaled(scaled: [Rational], numbers: [Rational], factor: Rational) {
  require scaled.size == numbers.size
  require every at, number in numbers { scaled[at] == factor.times(number) }
  claim total(scaled) == factor.times(total(numbers))

  if numbers.last() is some(last) {
    end = numbers.size - 1
    total_scaled(scaled[..end], numbers[..end], factor)
    distributes(factor, total(numbers[..end]), last)
  }
}

pub proof fn total_added(sums: [Rational], firsts: [Rational], seconds: [Rational]) {
  require sums.size == firsts.size, sums.size == seconds.size
  require every at, both in sums { both == firsts[at].plus(seconds[at]) }
  claim total(sums) == total(firsts).plus(total(seconds))

  if sums.size > 0 {
    end = sums.size - 1
    (first, second) = (total(firsts[..end]), total(seconds[..end]))
    total_added(sums[..end], firsts[..end], seconds[..end])
    plus_associates(first.plus(second), firsts[end], seconds[end])
    plus_swaps(first, second, firsts[end])
    plus_associates(first.plus(firsts[end]), second, seconds[end])
  }
}

// Adding a whole number, which may be negative, to a mixed number.
pub proof fn whole_shift(whole: Int, added: Int, rest: Rational, top: Int, bottom: Int) {
  require whole >= 0, whole + added >= 0, top >= 0, bottom > 0
  require ratio(whole, 1).plus(rest) == ratio(top, bottom)
  claim top + added * bottom >= 0
  claim ratio(whole + added, 1).plus(rest) == ratio(top + added * bottom, bottom)

  is_a_ratio(rest)
  sum_of_ratios(whole, 1, rest.top, rest.bottom)
  sum_of_ratios(whole + added, 1, rest.top, rest.bottom)
  shifted = (whole + added) * rest.bottom + rest.top
  prove shifted >= 0 and shifted * bottom == (top + added * bottom) * rest.bottom
  equal_ratios(shifted, rest.bottom, top + added * bottom, bottom)
}
