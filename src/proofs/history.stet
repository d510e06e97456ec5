// How a group's history grows.
part of history

pub proof fn one_more_period(
  history: [Period],
  added: Period,
  pair: (Text, Text),
  threshold: Fraction,
  first: Date,
  last: Year,
) {
  require first.year <= last, every period in history { period.start <= added.start }

  spec before = were_a_group(history, pair, threshold, first, last)
  spec now = is_group(pair, added.ownership.stakes, threshold)

  claim were_a_group(history + [added], pair, threshold, first, last)
    == if added.start.year > last { before } else { now and (before or added.start <= first) }
}

pub proof fn same_stakes_keep_a_group(
  history: [Period],
  added: Period,
  pair: (Text, Text),
  threshold: Fraction,
  first: Date,
  last: Year,
) {
  require first.year <= last, every period in history { period.start <= added.start }
  require history.last() is some(before)
    and are_all_alike(added.ownership.stakes, before.ownership.stakes)
  require were_a_group(history, pair, threshold, first, last)
  claim were_a_group(history + [added], pair, threshold, first, last)

  one_more_period(history, added, pair, threshold, first, last)
  unfold were_a_group(history, pair, threshold, first, last)
  (now, then) = (added.ownership.stakes, history[history.size - 1].ownership.stakes)
  if added.start.year <= last {
    same_common_value(now[pair.0], now[pair.1], then[pair.0], then[pair.1])
  }
}

proof fn same_common_value(first: Stakes, second: Stakes, old_first: Stakes, old_second: Stakes) {
  require are_alike(first, old_first), are_alike(second, old_second)
  claim common_value(first, second) == common_value(old_first, old_second)

  only_owners_change([], old_first, old_second, first, second)
  rational.plus_cancels(
    common_value(first, second),
    common_value(old_first, old_second),
    rational.zero(),
  )
}
