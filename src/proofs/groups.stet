// Why a pair's tie stays right as the ownership changes.
part of groups

proof fn tie_follows(
  tie: Tie,
  was: Tie,
  pair: (Text, Text),
  history: [Period],
  added: Period,
  threshold: Fraction,
) {
  require every period in history { period.start <= added.start }
  require is_tie(was, pair, history, threshold), is_common(tie.common, pair, added.ownership.stakes)
  require tie.since
    == if is_group(pair, added.ownership.stakes, threshold) {
      some(was.since else added.start)
    } else {
      none
    }

  claim is_tie(tie, pair, history + [added], threshold)

  // They have been a group since a day if they are now, and either were before or became one by
  // then.
  prove every day: Date {
    were_a_group(history + [added], pair, threshold, day, 9999)
      == (is_group(pair, added.ownership.stakes, threshold)
        and (were_a_group(history, pair, threshold, day, 9999) or added.start <= day))
  } by {
    one_more_period(history, added, pair, threshold, day, 9999)
  }
}

proof fn pair_changes(
  pair: (Text, Text),
  change: Change,
  now: Map<Text, Stakes>,
  before: Map<Text, Stakes>,
) {
  require change.leads_to(now, before), before.has(pair.0), before.has(pair.1)
  require now.has(pair.0), now.has(pair.1)

  spec owners = change.owners.keys()
  spec first = now[pair.0]
  spec second = now[pair.1]
  spec had = smaller_stakes(
    owners,
    change.former.get(pair.0) else first,
    change.former.get(pair.1) else second,
  )

  claim common_value(before[pair.0], before[pair.1])
      .plus(rational.total(smaller_stakes(owners, first, second)))
    == common_value(first, second).plus(rational.total(had))

  only_owners_change(owners, before[pair.0], before[pair.1], first, second)
  prove had == smaller_stakes(owners, before[pair.0], before[pair.1])
}
