// Which companies are closely enough owned to pass losses to each other, and since when.
import time { Date, Year }
import ./change { Change }
import ./common { common_after, common_ownership, common_value, only_owners_change, smaller_stakes }
import ./days { earliest_date, first_day_of }
import ./facts { GroupTransfer }
import ./fraction { Fraction }
import ./history { Period, is_group, one_more_period, were_a_group }
import ./mentions { Mentions }
import ./ownership { Ownership }
import ./rational
import ./stakes { Stakes }

// Follows just the pairs of companies that a case's group transfers name.
pub type Groups {
  pub readonly threshold: Fraction,

  // The earliest day since whose opening each pair has been a group without a gap.
  since: Map<(Text, Text), Date?>,
  common: Map<(Text, Text), Fraction>,  // Each pair's common ownership now.
  pairs: Mentions<(Text, Text)>,
  internal readonly history: ProofOnly<List<Period>>,
}
  claim every pair, since in @since { is_since(since, @history, pair, @threshold) }
  claim every pair, _ in @since { @pairs.has(pair.0, pair) and @pairs.has(pair.1, pair) }
  claim every pair, _ in @common { @since.has(pair) }
  claim @history.last() is some(now) and are_common(@common, now.ownership.stakes)

spec fn are_common(commons: Map<(Text, Text), Fraction>, stakes: Map<Text, Stakes>) -> Bool {
  every pair, common in commons { is_common(common, pair, stakes) }
}

spec fn is_common(common: Fraction, pair: (Text, Text), stakes: Map<Text, Stakes>) -> Bool {
  first = stakes.get(pair.0) else return false
  second = stakes.get(pair.1) else return false
  common.value() == common_value(first, second)
}

// Whether `since` is the earliest day from whose opening the pair has been a group until now.
spec fn is_since(since: Date?, history: [Period], pair: (Text, Text), threshold: Fraction) -> Bool {
  now = history.last() else return false
  (since is not none) == is_group(pair, now.ownership.stakes, threshold) and every day: Date {
    (since is some(oldest) and oldest <= day) == were_a_group(history, pair, threshold, day, 9999)
  }
}

pub spec fn Groups.were_a_group(self, pair: (Text, Text), first: Date, last: Year) -> Bool {
  were_a_group(@history, pair, @threshold, first, last)
}

pub spec fn Groups.has_nothing_after(self, date: Date) -> Bool {
  every period in @history { period.start <= date }
}

internal fn Groups.new(
  threshold: Fraction,
  transfers: [GroupTransfer],
  ownership: Ownership,
) -> Groups {
  spec opening = Period { start: earliest_date, ownership }

  claim result.threshold == threshold and identical(result.history, [opening])

  var groups = Groups {
    threshold,
    since: Map(),
    common: Map(),
    pairs: Mentions.new(),
    history: proof_only([opening]),
  }

  for transfer in transfers {
    pair = (transfer.giver, transfer.taker)
    common = common_ownership(ownership.stakes_in(pair.0), ownership.stakes_in(pair.1))
    groups.since[pair] = if common.is_below(threshold) { none } else { earliest_date }
    groups.common[pair] = common
    groups.pairs.add([transfer.giver, transfer.taker], pair)
  }

  groups
}

// Takes note of the ownership just after a sale, a deal or a share split.
internal fn Groups.follow(edit self, date: Date, change: Change, ownership: Ownership) {
  spec period = Period { start: date, ownership }

  proved require @has_nothing_after(date)
  proved require @history.last() is some(before)
    and change.leads_to(ownership.stakes, before.ownership.stakes)
  claim @threshold == old @threshold and identical(@history, old @history + [period])

  prove every pair: (Text, Text), day: Date {
    were_a_group(@history + [period], pair, @threshold, day, 9999)
      == (is_group(pair, ownership.stakes, @threshold)
        and (@were_a_group(pair, day, 9999) or date <= day))
  } by {
    one_more_period(@history, period, pair, @threshold, day, 9999)
  }

  touched = @pairs.of_any(change.affected_companies())
  update_common(
    edit @common,
    touched,
    change,
    ownership,
    proof_only(@history[@history.size - 1].ownership),
  )
  @history = proof_only(@history + [period])
  for pair in touched {
    invariant @since.keys() == (old @since).keys()
    invariant every other, day in @since {
      if _rest.has(other) {
        day == (old @since)[other]
      } else {
        is_since(day, @history, other, @threshold)
      }
    }

    edit since = @since[pair]
    common = @common[pair]
    prove common.value().is_below(@threshold.value())
      != is_group(pair, ownership.stakes, @threshold)
    if common.is_below(@threshold) { since = none } else if since is none { since = date }

    prove is_since((old @since)[pair], old @history, pair, @threshold)
    prove is_since(since, @history, pair, @threshold)
  }
}

fn update_common(
  edit commons: Map<(Text, Text), Fraction>,
  touched: Set<(Text, Text)>,
  change: Change,
  ownership: Ownership,
  before: ProofOnly<Ownership>,
) {
  proved require change.leads_to(ownership.stakes, before.stakes),
    are_common(commons, before.stakes)
  proved require every pair, _ in commons {
    touched.has(pair) or not (change.former.has(pair.0) or change.former.has(pair.1))
  }

  claim commons.keys() == (old commons).keys() and are_common(commons, ownership.stakes)

  owners = change.owners.keys()
  for pair in touched {
    invariant commons.keys() == (old commons).keys()
    invariant every other, common in commons {
      if _rest.has(other) {
        common == (old commons)[other]
      } else {
        is_common(common, other, ownership.stakes)
      }
    }

    edit common = commons[pair]
    prove is_common(common, pair, before.stakes)
    (first, second) = (ownership.stakes_in(pair.0), ownership.stakes_in(pair.1))
    old_first = change.former.get(pair.0) else first
    old_second = change.former.get(pair.1) else second
    proof pair_changes(pair, change, ownership, before)
    common = common_after(common, owners, old_first, old_second, first, second)
  }
}

// The earliest that a loss may have opened for a transfer to pass it, asked at the year's end.
// It's none if the two weren't a group for the whole of that year.
internal fn Groups.oldest_opening(self, transfer: GroupTransfer) -> Date? {
  claim if @has_nothing_after(Date { year: transfer.year, month: 12, day: 31 }) {
    @is_oldest_opening(result, transfer)
  }

  since = try @since[(transfer.giver, transfer.taker)]
  if since <= first_day_of(transfer.year) { since } else { none }
}

// Whether the transfer's companies count as a group for just the losses opened from `oldest` on.
pub spec fn Groups.is_oldest_opening(self, oldest: Date?, transfer: GroupTransfer) -> Bool {
  GroupTransfer { year, giver, taker, .. } = transfer
  all_year = @were_a_group((giver, taker), first_day_of(year), year)
  (oldest is not none) == all_year and every opening: Date {
    if opening.year <= year {
      (oldest is some(since) and since <= opening)
        == (all_year and @were_a_group((giver, taker), opening, year))
    }
  }
}

proof fn pair_changes(pair: (Text, Text), change: Change, now: Ownership, before: Ownership) {
  require change.leads_to(now.stakes, before.stakes),
    before.stakes.has(pair.0),
    before.stakes.has(pair.1)
  require now.stakes.has(pair.0), now.stakes.has(pair.1)

  spec owners = change.owners.keys()
  spec first = now.stakes[pair.0]
  spec second = now.stakes[pair.1]
  spec had = smaller_stakes(
    owners,
    change.former.get(pair.0) else first,
    change.former.get(pair.1) else second,
  )

  claim common_value(before.stakes[pair.0], before.stakes[pair.1])
      .plus(rational.total(smaller_stakes(owners, first, second)))
    == common_value(first, second).plus(rational.total(had))

  only_owners_change(owners, before.stakes[pair.0], before.stakes[pair.1], first, second)
  prove had == smaller_stakes(owners, before.stakes[pair.0], before.stakes[pair.1])
}
