// How a group's history grows, and why common ownership doesn't depend on the order of the owners.
part of history

pub proof fn one_more_period(
  history: [Period],
  added: Period,
  pair: (Text, Text),
  threshold: Fraction,
  first: Date,
  last: Year,
) {
  require first.year <= last, every period in history { period.start <= added.start }

  spec before = were_a_group(history, pair, threshold, first, last)
  spec now = is_group(pair, added.ownership.stakes, threshold)

  claim were_a_group(history + [added], pair, threshold, first, last)
    == if added.start.year > last { before } else { now and (before or added.start <= first) }
}

pub proof fn same_stakes_keep_a_group(
  history: [Period],
  added: Period,
  pair: (Text, Text),
  threshold: Fraction,
  first: Date,
  last: Year,
) {
  require first.year <= last, every period in history { period.start <= added.start }
  require history.last() is some(before)
    and are_all_alike(added.ownership.stakes, before.ownership.stakes)
  require were_a_group(history, pair, threshold, first, last)
  claim were_a_group(history + [added], pair, threshold, first, last)

  one_more_period(history, added, pair, threshold, first, last)
  unfold were_a_group(history, pair, threshold, first, last)
  (now, then) = (added.ownership.stakes, history[history.size - 1].ownership.stakes)
  if added.start.year <= last {
    same_common_value(now[pair.0], now[pair.1], then[pair.0], then[pair.1])
  }
}

proof fn same_common_value(first: Stakes, second: Stakes, old_first: Stakes, old_second: Stakes) {
  require are_alike(first, old_first), are_alike(second, old_second)
  claim common_value(first, second) == common_value(old_first, old_second)

  prove smaller_stakes(old_first.keys(), first, second)
    == smaller_stakes(old_first.keys(), old_first, old_second)

  any_order_of_owners(first.keys(), old_first.keys(), first, second)
}

// The two lists may also differ by owners who have no stake.
proof fn any_order_of_owners(owners: [Text], others: [Text], first: Stakes, second: Stakes) {
  require owners.all_distinct(owner => owner), others.all_distinct(owner => owner)
  require every owner in owners {
    others.has(owner) or value_of(first, owner) == rational.zero()
  }

  require every owner in others {
    owners.has(owner) or value_of(first, owner) == rational.zero()
  }

  decreases owners.size + others.size
  claim rational.total(smaller_stakes(owners, first, second))
    == rational.total(smaller_stakes(others, first, second))

  if owners.last() is some(owner) {
    rest = owners[..owners.size - 1]
    last_owner_adds(owners, first, second)
    if others.find(owner) is some(at) {
      any_order_of_owners(rest, others.without(at), first, second)
      prove smaller_stakes(others.without(at), first, second)
        == smaller_stakes(others, first, second).without(at)
      rational.total_without(smaller_stakes(others, first, second), at)
    } else {
      any_order_of_owners(rest, others, first, second)
    }
  } else if others.size > 0 {
    last_owner_adds(others, first, second)
    any_order_of_owners(owners, others[..others.size - 1], first, second)
  }
}

proof fn last_owner_adds(owners: [Text], first: Stakes, second: Stakes) {
  require owners.size > 0

  spec end = owners.size - 1
  spec all = smaller_stakes(owners, first, second)
  spec rest = rational.total(smaller_stakes(owners[..end], first, second))

  claim rational.total(all) == rest.plus(all[end])
  claim if value_of(first, owners[end]) == rational.zero() { rational.total(all) == rest }

  prove all[..end] == smaller_stakes(owners[..end], first, second)
  unfold value_of(second, owners[end]).is_below(rational.zero())
  rational.zero_and_one(rest)
}
