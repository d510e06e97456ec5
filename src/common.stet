// What two sets of stakes have in common: each owner's smaller stake in the two, added up. That's
// what makes two companies a group. It's also a loss's continuity, from its lowest stakes so far
// and the stakes now.
import ./fraction { Fraction }
import ./rational { Rational }
import ./stakes { Stakes, stake_of, value_of }
import ./totals { are_distinct, changed_terms }

pub spec fn common_value(first: Stakes, second: Stakes) -> Rational {
  opaque
  rational.total(smaller_stakes(first.keys(), first, second))
}

pub spec fn smaller_stakes(owners: [Text], first: Stakes, second: Stakes) -> [Rational] {
  owners.map(owner => smaller_value(owner, first, second))
}

pub fn common_ownership(first: Stakes, second: Stakes) -> Fraction {
  claim result.value() == common_value(first, second)

  common_among(first.keys(), first, second)
}

pub fn common_among(owners: [Text], first: Stakes, second: Stakes) -> Fraction {
  claim result.value() == rational.total(smaller_stakes(owners, first, second))

  smaller = owners.map(owner => smaller_stake(owner, first, second))
  prove smaller.map(stake => stake.value()) == smaller_stakes(owners, first, second)
  fraction.sum(smaller)
}

// Counting again just the owners who changed visits each of them twice.
pub fn is_quicker_to_count_all(stakes: Stakes, changed: [Text]) -> Bool {
  stakes.size <= 2 * changed.size
}

// A total, once the owners who `had` so much of it count for what they now `have`.
pub fn recounted(total: Fraction, had: Fraction, have: Fraction) -> Fraction {
  claim every exact: Rational {
    if total.value().plus(have.value()) == exact.plus(had.value()) { result.value() == exact }
  } by {
    rational.plus_cancels(result.value(), exact, had.value())
  }

  others = total.minus(had)
  proof rational.plus_swaps(others.value(), had.value(), have.value())
  others.plus(have)
}

fn smaller_stake(owner: Str, first: Stakes, second: Stakes) -> Fraction {
  claim result.value() == smaller_value(owner, first, second) by {
    fraction.order_of_values(stake_of(second, owner), stake_of(first, owner))
    rational.none_is_below_zero()
  }

  one = first.get(owner) else return Fraction.zero()
  other = second.get(owner) else return Fraction.zero()
  if other != one and other.is_below(one) { other } else { one }
}

pub spec fn smaller_value(owner: Text, first: Stakes, second: Stakes) -> Rational {
  rational.smaller(value_of(first, owner), value_of(second, owner))
}

// What two sets of stakes have in common changes just as these owners' smaller stakes do.
pub proof fn only_owners_change(
  owners: [Text],
  old_first: Stakes,
  old_second: Stakes,
  first: Stakes,
  second: Stakes,
) {
  require are_distinct(owners)
  require every name: Text {
    owners.has(name)
      or smaller_value(name, first, second) == smaller_value(name, old_first, old_second)
  }

  claim common_value(old_first, old_second)
      .plus(rational.total(smaller_stakes(owners, first, second)))
    == common_value(first, second)
      .plus(rational.total(smaller_stakes(owners, old_first, old_second)))

  unfold common_value(old_first, old_second)
  unfold common_value(first, second)
  rational.none_is_below_zero()
  changed_terms(
    old_first.keys(),
    name => smaller_value(name, old_first, old_second),
    first.keys(),
    name => smaller_value(name, first, second),
    owners,
  )
}
