// Why following just the owners who fell keeps every lowest stake, and their total, exact.
part of continuity

proof fn only_the_lowered_change(owners: [Text], lowest: Stakes, now: Stakes) {
  require are_below_lowest(owners, lowest, now)
  claim fraction.total_value(lowest.values()).plus(total_among(now, owners))
    == common_value(lowest, now).plus(total_among(lowest, owners))

  prove smaller_stakes(lowest.keys(), lowest, lowest) == lowest.values().map(low => low.value())
  prove smaller_stakes(owners, lowest, lowest) == owners.map(owner => value_of(lowest, owner))
  prove smaller_stakes(owners, lowest, now) == owners.map(owner => value_of(now, owner))

  only_owners_change(owners, lowest, lowest, lowest, now)
}

proof fn lowering_is_lowest(lowest: Stakes, before: Stakes, now: Stakes, owners: [Text]) {
  require are_below_lowest(owners, before, now), has_lowered(lowest, before, now, owners)
  claim are_lowest(lowest, before, now)

  prove every owner, was in before {
    owners.has(owner)
      == if now.get(owner) is some(stake) { is_less(stake, was) } else { was.top() != 0 }
  } by {
    rational.order_of_ratios(0, 1, was.top(), was.bottom())
    if now.get(owner) is some(stake) { fraction.order_of_values(stake, was) }
  }
}

// An owner can only be below their lowest stake if their stake has just fallen.
internal proof fn only_the_fallen_are_below(continuity: Continuity, then: Stakes, shift: Shift) {
  require continuity.is_within(then), shift.covers(then)
  claim shift.covers(continuity.lowest)

  rational.none_is_below_zero()
  prove every owner, low in continuity.lowest {
    shift.fallen.has(owner) or not value_of(shift.now, owner).is_below(low.value())
  } by {
    if then.get(owner) is some(stake) { fraction.order_of_values(stake, low) }
    if not shift.fallen.has(owner) {
      rational.order_is_transitive(low.value(), value_of(then, owner), value_of(shift.now, owner))
    }
  }
}

proof fn lowest_values(lowest: Stakes, before: Stakes, now: Stakes) {
  require are_lowest(lowest, before, now)
  claim lowest.values().map(low => low.value()) == smaller_stakes(before.keys(), before, now)

  prove every owner, was in before {
    lowest[owner].value() == rational.smaller(was.value(), value_of(now, owner))
  } by {
    fraction.order_of_values(stakes.stake_of(now, owner), was)
    fraction.order_of_values(was, stakes.stake_of(now, owner))
    rational.equal_ratios(lowest[owner].top(), lowest[owner].bottom(), 0, 1)
  }
}

pub proof fn following_leaves_within(
  after: Continuity,
  before: Continuity,
  cause: Cause,
  now: Stakes,
) {
  require after.has_followed(before, cause, now)
  claim after.is_within(now)
}

// The losses that are taken to be at risk before a sale are just those that it goes on to forfeit.
pub proof fn breaks_as_foreseen(after: Continuity, before: Continuity, cause: Cause, now: Stakes) {
  require after.has_followed(before, cause, now)
  claim (after.broken_by is not none) == before.is_broken_by(now)

  lowest_values(after.lowest, before.lowest, now)
  fraction.order_of_values(after.kept, after.threshold)
}

pub proof fn same_stakes_break_nothing(continuity: Continuity, then: Stakes, now: Stakes) {
  require continuity.broken_by is none, continuity.is_within(then), are_alike(now, then)
  claim not continuity.is_broken_by(now)

  prove every owner, was in continuity.lowest {
    rational.smaller(was.value(), value_of(now, owner)) == was.value()
  } by {
    prove value_of(now, owner) == value_of(then, owner)
    fraction.order_of_values(stakes.stake_of(then, owner), was)
  }

  prove smaller_stakes(continuity.lowest.keys(), continuity.lowest, now)
    == continuity.lowest.values().map(low => low.value())

  fraction.order_of_values(continuity.kept, continuity.threshold)
}
