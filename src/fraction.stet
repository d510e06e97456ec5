// Exact fractions that are 0 or more. Each layer of holding companies multiplies denominators, so
// they soon outgrow any fixed width.
import big { Nat }
import ./rational { Rational }

// Always in lowest terms, so `==` compares values.
pub type Fraction { numerator: Nat, denominator: Nat } where not denominator.is_zero()

Fraction is Equal

pub spec fn Fraction.top(self) -> Int { @numerator.value() }

pub spec fn Fraction.bottom(self) -> Int {
  claim result > 0

  @denominator.value()
}

internal spec fn Fraction.value(self) -> Rational { rational.ratio(@top(), @bottom()) }

// Whether this is the number top/bottom.
pub spec fn Fraction.equals(self, top: Int, bottom: Int) -> Bool {
  @top() * bottom == top * @bottom()
}

pub spec fn is_less(a: Fraction, b: Fraction) -> Bool {
  a.top() * b.bottom() < b.top() * a.bottom()
}

internal proof fn order_of_values(a: Fraction, b: Fraction) {
  claim is_less(a, b) == a.value().is_below(b.value())

  rational.order_of_ratios(a.top(), a.bottom(), b.top(), b.bottom())
}

pub spec fn Fraction.is_at_most_one(self) -> Bool { @top() <= @bottom() }

pub fn Fraction.zero() -> Fraction {
  claim result.top() == 0 and result.bottom() == 1

  Fraction { numerator: Nat.from_u64(0), denominator: Nat.from_u64(1) }
}

pub fn Fraction.ratio(part: Int, whole: Int) -> Fraction {
  require part >= 0, whole > 0
  claim result.equals(part, whole)
  claim result.value() == rational.ratio(part, whole)

  reduced(Nat.from_u64(u64(part)), Nat.from_u64(u64(whole)))
}

fn reduced(take numerator: Nat, take denominator: Nat) -> Fraction {
  require not denominator.is_zero()
  claim result.equals(numerator.value(), denominator.value())
  claim result.value() == rational.ratio(numerator.value(), denominator.value()) by {
    rational.equal_ratios(result.top(), result.bottom(), numerator.value(), denominator.value())
  }

  divisor = numerator.gcd(denominator)
  Fraction {
    numerator: divide_exactly(numerator, divisor),
    denominator: divide_exactly(denominator, divisor),
  }
}

// The library's gcd isn't proved, so this checks what it returned.
fn divide_exactly(take number: Nat, divisor: Nat) -> Nat {
  claim divisor.value() > 0 and result.value() * divisor.value() == number.value()

  if divisor.to_u64() == 1 { return number }
  division = number.div_rem(divisor) else panic("a denominator's divisor isn't zero")
  if not division.remainder.is_zero() { panic("a common divisor leaves no remainder") }
  division.quotient
}

pub fn Fraction.is_zero(self) -> Bool {
  claim result == (@top() == 0)
  claim result == (@value() == rational.zero())

  @numerator.is_zero()
}

pub fn Fraction.is_below(self, other: Fraction) -> Bool {
  claim result == is_less(self, other)
  claim result == @value().is_below(other.value()) by { order_of_values(self, other) }

  @numerator.mul(other.denominator).compare(other.numerator.mul(@denominator)) < 0
}

pub fn Fraction.plus(self, other: Fraction) -> Fraction {
  spec top = @top() * other.bottom() + other.top() * @bottom()
  spec bottom = @bottom() * other.bottom()

  claim result.value() == @value().plus(other.value())
  claim result.equals(top, bottom) by {
    rational.sum_of_ratios(@top(), @bottom(), other.top(), other.bottom())
    rational.equal_ratios(result.top(), result.bottom(), top, bottom)
  }

  aligned = align(self, other)
  proof rational.sum_over_one_bottom(
    aligned.first.value(),
    aligned.second.value(),
    aligned.bottom(),
  )
  aligned.over_denominator(aligned.first.add(aligned.second))
}

internal fn Fraction.minus(self, other: Fraction) -> Fraction {
  claim result.value().plus(other.value()) == @value()

  aligned = align(self, other)
  difference = aligned.first.checked_sub(aligned.second)
    else panic("a fraction is never taken from a smaller one")
  proof rational.sum_over_one_bottom(difference.value(), aligned.second.value(), aligned.bottom())
  aligned.over_denominator(difference)
}

// The numerators of two fractions over their least common denominator, which is `shared` times
// `unshared`. Their sum or difference can only cancel against the factor that the two shared. So if
// either fraction is short, there's no need for a gcd of two long numbers, which is slow.
type Aligned { first: Nat, second: Nat, shared: Nat, unshared: Nat }
  claim @shared.value() > 0 and @unshared.value() > 0

spec fn Aligned.bottom(self) -> Int {
  claim result > 0

  @shared.value() * @unshared.value()
}

fn align(first: Fraction, second: Fraction) -> Aligned {
  claim first.value() == rational.ratio(result.first.value(), result.bottom())
  claim second.value() == rational.ratio(result.second.value(), result.bottom())

  shared = first.denominator.gcd(second.denominator)
  (own, other) = (
    divide_exactly(copy first.denominator, shared),
    divide_exactly(copy second.denominator, shared),
  )
  proof rational.scaled_ratio(first.top(), first.bottom(), other.value())
  proof rational.scaled_ratio(second.top(), second.bottom(), own.value())
  Aligned {
    first: first.numerator.mul(other),
    second: second.numerator.mul(own),
    shared,
    unshared: own.mul(other),
  }
}

fn Aligned.over_denominator(self, take top: Nat) -> Fraction {
  claim result.value() == rational.ratio((old top).value(), @bottom()) by {
    rational.equal_ratios(result.top(), result.bottom(), (old top).value(), @bottom())
  }

  Fraction { numerator, denominator } = take reduced(top, @shared)
  Fraction { numerator, denominator: denominator.mul(@unshared) }
}

pub fn Fraction.times(self, other: Fraction) -> Fraction {
  claim result.equals(@top() * other.top(), @bottom() * other.bottom())
  claim result.value() == @value().times(other.value()) by {
    rational.product_of_ratios(@top(), @bottom(), other.top(), other.bottom())
  }

  reduced(@numerator.mul(other.numerator), @denominator.mul(other.denominator))
}

internal fn Fraction.times_whole(self, count: Int) -> Fraction {
  require count >= 0
  claim result.value() == @value().times(rational.ratio(count, 1)) by {
    rational.product_of_ratios(@top(), @bottom(), count, 1)
  }

  reduced(@numerator.mul(Nat.from_u64(u64(count))), @denominator)
}

pub fn Fraction.divided_by(self, other: Fraction) -> Fraction {
  require not other.is_zero()
  claim result.equals(@top() * other.bottom(), @bottom() * other.top())
  claim other.value().times(result.value()) == @value() by {
    (top, bottom) = (@top() * other.bottom(), @bottom() * other.top())
    rational.product_of_ratios(other.top(), other.bottom(), top, bottom)
    rational.equal_ratios(other.top() * top, other.bottom() * bottom, @top(), @bottom())
  }

  reduced(@numerator.mul(other.denominator), @denominator.mul(other.numerator))
}

// The whole number in this, and what's left over. It's none if that number is too large for an Int.
internal fn Fraction.whole_and_rest(self) -> (Int, Fraction)? {
  claim (result is none) == (@top() >= (Int.max_value() + 1) * @bottom())
  claim if result is some((whole, rest)) {
    whole >= 0
      and rest.top() < rest.bottom()
      and rational.ratio(whole, 1).plus(rest.value()) == @value()
  }

  division = @numerator.div_rem(@denominator) else panic("a denominator isn't zero")
  spec (times, over) = (division.quotient.value(), division.remainder.value())
  proof quotient_limit(times, over, @bottom(), Int.max_value() + 1)
  proof rational.sum_of_ratios(times, 1, over, @bottom())
  whole = try Int.of(try division.quotient.to_u64())
  (whole, reduced(division.remainder, @denominator))
}

proof fn quotient_limit(quotient: Int, remainder: Int, divisor: Int, limit: Int) {
  require 0 <= remainder < divisor
  claim (quotient >= limit) == (quotient * divisor + remainder >= limit * divisor)
}

// The sum as it's done at school, over the product of all the denominators.
pub spec fn sum_top(fractions: [Fraction]) -> Int {
  last = fractions.last() else return 0
  rest = fractions[..fractions.size - 1]
  sum_top(rest) * last.bottom() + last.top() * sum_bottom(rest)
}

pub spec fn sum_bottom(fractions: [Fraction]) -> Int {
  claim result > 0

  last = fractions.last() else return 1
  sum_bottom(fractions[..fractions.size - 1]) * last.bottom()
}

pub spec fn total_value(fractions: [Fraction]) -> Rational {
  rational.total(fractions.map(fraction => fraction.value()))
}

// Adds over the least common denominator, and so reduces just once.
pub fn sum(fractions: [Fraction]) -> Fraction {
  claim result.value() == total_value(fractions)
  claim result.equals(sum_top(fractions), sum_bottom(fractions)) by {
    is_the_school_sum(result, fractions)
  }

  proof last_value_adds(fractions)
  if fractions is [only] { return only }
  var top = Nat.from_u64(0), bottom = Nat.from_u64(1)
  for at, fraction in fractions {
    invariant rational.ratio(top.value(), bottom.value()) == total_value(fractions[..at])

    proof last_value_adds(fractions[..=at])
    division = bottom.div_rem(fraction.denominator) else panic("a denominator isn't zero")
    if division.remainder.is_zero() {
      proof adds_scaled(top.value(), bottom.value(), 1, fraction, division.quotient.value())
      top = top.add(fraction.numerator.mul(division.quotient))
    } else {
      shared = fraction.denominator.gcd(division.remainder)
      scale = divide_exactly(fraction.denominator, shared)
      times = divide_exactly(copy bottom, shared)
      proof adds_scaled(top.value(), bottom.value(), scale.value(), fraction, times.value())
      top = top.mul(scale).add(fraction.numerator.mul(times))
      bottom = bottom.mul(scale)
    }
  }

  reduced(top, bottom)
}

proof fn last_value_adds(fractions: [Fraction]) {
  claim if fractions.last() is some(last) {
    total_value(fractions) == total_value(fractions[..fractions.size - 1]).plus(last.value())
  }

  claim if fractions.size == 1 { total_value(fractions) == fractions[0].value() }
}

proof fn adds_scaled(top: Int, bottom: Int, scale: Int, added: Fraction, times: Int) {
  require top >= 0, bottom > 0, scale > 0, bottom * scale == added.bottom() * times
  claim rational.ratio(top * scale + added.top() * times, bottom * scale)
    == rational.ratio(top, bottom).plus(added.value())

  rational.scaled_ratio(added.top(), added.bottom(), times)
  rational.sum_over_one_bottom(top * scale, added.top() * times, bottom * scale)
}

proof fn school_sum_is_the_total(fractions: [Fraction]) {
  claim sum_top(fractions) >= 0
    and total_value(fractions) == rational.ratio(sum_top(fractions), sum_bottom(fractions))

  if fractions.last() is some(last) {
    rest = fractions[..fractions.size - 1]
    school_sum_is_the_total(rest)
    rational.sum_of_ratios(sum_top(rest), sum_bottom(rest), last.top(), last.bottom())
  }
}

internal proof fn is_the_school_sum(total: Fraction, fractions: [Fraction]) {
  require total.value() == total_value(fractions)
  claim total.equals(sum_top(fractions), sum_bottom(fractions))

  school_sum_is_the_total(fractions)
}

// Prints "49%" or "12.5%". If two places aren't enough it prints "66.66...%", and never rounds up,
// so that a stake just below a threshold doesn't appear to meet it.
pub fn Fraction.percent(self) -> Text {
  division = @numerator.mul(Nat.from_u64(10_000)).div_rem(@denominator)
    else panic("a denominator isn't zero")
  digits = division.quotient.decimal().pad_start(3, '0')
  number = "{digits[..digits.size - 2]}.{digits[digits.size - 2..]}"
  if not division.remainder.is_zero() { return "{number}...%" }
  if number.strip_suffix(".00") is some(whole) { return "{whole}%" }
  "{number.trim_suffix("0")}%"
}

pub Fraction is Shown {
  fn text(self) -> Text { "{@numerator}/{@denominator}" }
}

pub Fraction is FromText {
  misfit = `must be a percentage such as "49%" or a fraction such as "2/3"`

  // A bare number isn't read, since 0.5 could mean a half or half a percent.
  fn read(text: Str) -> Fraction? {
    if text.strip_suffix("%") is some(number) { return read_percentage(number) }
    (top, bottom) = text.cut('/')
    denominator = try Nat.parse_decimal(try bottom)
    if denominator.is_zero() { return none }
    reduced(try Nat.parse_decimal(top), denominator)
  }
}

fn read_percentage(number: Str) -> Fraction? {
  (whole, after_point) = number.cut('.')
  places = after_point else ""
  digits = try Nat.parse_decimal("{whole}{places}")
  reduced(digits, Nat.from_u64(10).pow(places.size).mul(Nat.from_u64(100)))
}
