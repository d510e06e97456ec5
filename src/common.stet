// What two sets of stakes have in common: each owner's smaller stake in the two, added up. That's
// what makes two companies a group. It's also a loss's continuity, from its lowest stakes so far
// and the stakes now.
import ./fraction { Fraction }
import ./rational { Rational }
import ./stakes { Stakes, has_less, stake_of, value_of }

pub spec fn common_value(first: Stakes, second: Stakes) -> Rational {
  opaque
  rational.total(smaller_stakes(first.keys(), first, second))
}

pub spec fn smaller_stakes(owners: [Text], first: Stakes, second: Stakes) -> [Rational] {
  owners.map(owner => rational.smaller(value_of(first, owner), value_of(second, owner)))
}

pub fn common_ownership(first: Stakes, second: Stakes) -> Fraction {
  claim result.value() == common_value(first, second)

  fraction.sum(first.map((owner, _) => smaller_stake(owner, first, second)))
}

// The same, given that it was `before` when these owners had their old stakes, and that nobody
// else's smaller stake has changed. Only they are counted again, unless it's less work to count
// all.
pub fn common_after(
  before: Fraction,
  owners: [Text],
  old_first: Stakes,
  old_second: Stakes,
  first: Stakes,
  second: Stakes,
) -> Fraction {
  claim result.value() == common_value(first, second)

  if first.size <= 2 * owners.size { return common_ownership(first, second) }
  before.minus(common_among(owners, old_first, old_second))
    .plus(common_among(owners, first, second))
}

fn common_among(owners: [Text], first: Stakes, second: Stakes) -> Fraction {
  claim result.value() == rational.total(smaller_stakes(owners, first, second))

  fraction.sum(owners.map(owner => smaller_stake(owner, first, second)))
}

fn smaller_stake(owner: Str, first: Stakes, second: Stakes) -> Fraction {
  claim result.value() == rational.smaller(value_of(first, owner), value_of(second, owner))

  stake_of(if has_less(owner, second, first) { second } else { first }, owner)
}
