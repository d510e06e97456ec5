// Which companies are closely enough owned to pass losses to each other, and since when.
import time { Date, Year }
import ./common { common_after, common_ownership }
import ./days { earliest_date, first_day_of }
import ./facts { GroupTransfer }
import ./fraction { Fraction }
import ./history { Period, is_group, one_more_period, were_a_group }
import ./mentions { Mentions }
import ./ownership { Change, Ownership }

// Follows just the pairs of companies that a case's group transfers name.
pub type Groups {
  pub readonly threshold: Fraction,

  // The earliest day since whose opening each pair has been a group without a gap.
  since: Map<(Text, Text), Date?>,
  common: Map<(Text, Text), Fraction>,  // Each pair's common ownership now.
  pairs: Mentions<(Text, Text)>,
  internal readonly history: ProofOnly<List<Period>>,
}
  claim every pair, since in @since { is_since(since, @history, pair, @threshold) }
  claim every pair, _ in @since { @pairs.has(pair.0, pair) and @pairs.has(pair.1, pair) }

// Whether `since` is the earliest day from whose opening the pair has been a group until now.
spec fn is_since(since: Date?, history: [Period], pair: (Text, Text), threshold: Fraction) -> Bool {
  now = history.last() else return false
  (since is not none) == is_group(pair, now.ownership.stakes, threshold) and every day: Date {
    (since is some(oldest) and oldest <= day) == were_a_group(history, pair, threshold, day, 9999)
  }
}

pub spec fn Groups.were_a_group(self, pair: (Text, Text), first: Date, last: Year) -> Bool {
  were_a_group(@history, pair, @threshold, first, last)
}

pub spec fn Groups.has_nothing_after(self, date: Date) -> Bool {
  every period in @history { period.start <= date }
}

internal fn Groups.new(
  threshold: Fraction,
  transfers: [GroupTransfer],
  ownership: Ownership,
) -> Groups {
  spec opening = Period { start: earliest_date, ownership }

  claim result.threshold == threshold and identical(result.history, [opening])

  var groups = Groups {
    threshold,
    since: Map(),
    common: Map(),
    pairs: Mentions.new(),
    history: proof_only([opening]),
  }

  for transfer in transfers {
    pair = (transfer.giver, transfer.taker)
    common = common_ownership(ownership.stakes_in(pair.0), ownership.stakes_in(pair.1))
    groups.since[pair] = if common.is_below(threshold) { none } else { earliest_date }
    groups.common[pair] = common
    groups.pairs.add([transfer.giver, transfer.taker], pair)
  }

  groups
}

// Takes note of the ownership just after a sale, a deal or a share split.
internal fn Groups.follow(edit self, date: Date, change: Change, ownership: Ownership) {
  spec period = Period { start: date, ownership }

  proved require @has_nothing_after(date)
  proved require @history.last() is some(before) and every company: Text {
    change.former.has(company)
      or identical(ownership.stakes.get(company), before.ownership.stakes.get(company))
  }

  claim @threshold == old @threshold and identical(@history, old @history + [period])

  prove every pair: (Text, Text), day: Date {
    were_a_group(@history + [period], pair, @threshold, day, 9999)
      == (is_group(pair, ownership.stakes, @threshold)
        and (@were_a_group(pair, day, 9999) or date <= day))
  } by {
    one_more_period(@history, period, pair, @threshold, day, 9999)
  }

  @history = proof_only(@history + [period])
  touched = @pairs.of_any(change.former.keys())
  owners = change.owners.keys()
  for pair in touched {
    invariant @since.keys() == (old @since).keys()
    invariant every other, day in @since {
      if _rest.has(other) {
        day == (old @since)[other]
      } else {
        is_since(day, @history, other, @threshold)
      }
    }

    edit common = @common[pair]
    (first, second) = (ownership.stakes_in(pair.0), ownership.stakes_in(pair.1))
    common = common_after(
      common,
      owners,
      change.former.get(pair.0) else first,
      change.former.get(pair.1) else second,
      first,
      second,
    )
    edit since = @since[pair]
    if common.is_below(@threshold) { since = none } else if since is none { since = date }

    prove is_since((old @since)[pair], old @history, pair, @threshold)
    prove is_since(since, @history, pair, @threshold)
  }
}

// The earliest that a loss may have opened for a transfer to pass it, asked at the year's end.
// It's none if the two weren't a group for the whole of that year.
internal fn Groups.oldest_opening(self, transfer: GroupTransfer) -> Date? {
  claim if @has_nothing_after(Date { year: transfer.year, month: 12, day: 31 }) {
    @is_oldest_opening(result, transfer)
  }

  since = try @since[(transfer.giver, transfer.taker)]
  if since <= first_day_of(transfer.year) { since } else { none }
}

// Whether the transfer's companies count as a group for just the losses opened from `oldest` on.
pub spec fn Groups.is_oldest_opening(self, oldest: Date?, transfer: GroupTransfer) -> Bool {
  GroupTransfer { year, giver, taker, .. } = transfer
  all_year = @were_a_group((giver, taker), first_day_of(year), year)
  (oldest is not none) == all_year and every opening: Date {
    if opening.year <= year {
      (oldest is some(since) and since <= opening)
        == (all_year and @were_a_group((giver, taker), opening, year))
    }
  }
}
