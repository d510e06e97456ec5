// Which companies are closely enough owned to pass losses to each other, and since when.
part proofs/groups

import time { Date, Year }
import ./change { Change }
import ./common {
  common_among, common_ownership, common_value, is_quicker_to_count_all, only_owners_change,
  recounted, smaller_stakes,
}
import ./days { earliest_date, first_day_of }
import ./facts { GroupTransfer }
import ./fraction { Fraction }
import ./history { Period, is_group, one_more_period, were_a_group }
import ./mentions { Mentions }
import ./ownership { Ownership }
import ./rational
import ./stakes { Stakes }

// Follows just the pairs of companies that a case's group transfers name.
pub type Groups {
  pub readonly threshold: Fraction,
  ties: Map<(Text, Text), Tie>,
  pairs: Mentions<(Text, Text)>,
  internal readonly history: ProofOnly<List<Period>>,
}
  claim @history.size > 0 and every pair, tie in @ties { is_tie(tie, pair, @history, @threshold) }
  claim every pair, _ in @ties { @pairs.has(pair.0, pair) and @pairs.has(pair.1, pair) }

// How closely one pair of companies is owned.
data Tie {
  common: Fraction,  // Their common ownership now.
  since: Date?,      // The earliest day since whose opening they've been a group without a gap.
}

spec fn is_tie(tie: Tie, pair: (Text, Text), history: [Period], threshold: Fraction) -> Bool {
  opaque
  now = history.last() else return false
  is_common(tie.common, pair, now.ownership.stakes)
    and is_since(tie.since, history, pair, threshold)
}

spec fn is_common(common: Fraction, pair: (Text, Text), stakes: Map<Text, Stakes>) -> Bool {
  first = stakes.get(pair.0) else return false
  second = stakes.get(pair.1) else return false
  common.value() == common_value(first, second)
}

// Whether `since` is the earliest day from whose opening the pair has been a group until now.
spec fn is_since(since: Date?, history: [Period], pair: (Text, Text), threshold: Fraction) -> Bool {
  now = history.last() else return false
  (since is not none) == is_group(pair, now.ownership.stakes, threshold) and every day: Date {
    (since is some(oldest) and oldest <= day) == were_a_group(history, pair, threshold, day, 9999)
  }
}

pub spec fn Groups.were_a_group(self, pair: (Text, Text), first: Date, last: Year) -> Bool {
  were_a_group(@history, pair, @threshold, first, last)
}

pub spec fn Groups.has_nothing_after(self, date: Date) -> Bool {
  every period in @history { period.start <= date }
}

internal fn Groups.new(
  threshold: Fraction,
  transfers: [GroupTransfer],
  ownership: Ownership,
) -> Groups {
  spec opening = Period { start: earliest_date, ownership }

  claim result.threshold == threshold and identical(result.history, [opening])

  var groups = Groups {
    threshold,
    ties: Map(),
    pairs: Mentions.new(),
    history: proof_only([opening]),
  }

  for transfer in transfers {
    pair = (transfer.giver, transfer.taker)
    common = common_ownership(ownership.stakes_in(pair.0), ownership.stakes_in(pair.1))
    since = if common.is_below(threshold) { none } else { some(earliest_date) }
    groups.ties[pair] = Tie { common, since }
    groups.pairs.add([transfer.giver, transfer.taker], pair)
  }

  groups
}

// Takes note of the ownership just after a sale, a deal or a share split.
internal fn Groups.follow(edit self, date: Date, change: Change, ownership: Ownership) {
  spec period = Period { start: date, ownership }

  proved require @has_nothing_after(date)
  proved require @history.last() is some(before)
    and change.leads_to(ownership.stakes, before.ownership.stakes)
  claim @threshold == old @threshold and identical(@history, old @history + [period])

  spec before = @history[@history.size - 1].ownership.stakes
  (touched, owners) = (@pairs.of_any(change.affected_companies()), change.owners.keys())
  prove every pair, tie in @ties {
    touched.has(pair) or is_tie(tie, pair, @history + [period], @threshold)
  } by {
    if not touched.has(pair) { tie_follows(tie, tie, pair, @history, period, @threshold) }
  }

  @history = proof_only(@history + [period])
  for pair in touched {
    invariant @ties.keys() == (old @ties).keys()
    invariant every other, tie in @ties {
      if _rest.has(other) {
        tie == (old @ties)[other]
      } else {
        is_tie(tie, other, @history, @threshold)
      }
    }

    edit tie = @ties[pair]
    prove is_tie(tie, pair, old @history, @threshold)
    tie.common = common_after(tie.common, pair, owners, change, ownership, proof_only(before))
    if tie.common.is_below(@threshold) {
      tie.since = none
    } else if tie.since is none {
      tie.since = date
    }

    proof tie_follows(tie, (old @ties)[pair], pair, old @history, period, @threshold)
  }
}

// A pair's common ownership after a change to these owners' stakes, given what it was.
fn common_after(
  was: Fraction,
  pair: (Text, Text),
  owners: [Text],
  change: Change,
  ownership: Ownership,
  before: ProofOnly<Map<Text, Stakes>>,
) -> Fraction {
  proved require change.leads_to(ownership.stakes, before), owners == change.owners.keys()
  proved require is_common(was, pair, before)
  claim is_common(result, pair, ownership.stakes)

  (first, second) = (ownership.stakes_in(pair.0), ownership.stakes_in(pair.1))
  if is_quicker_to_count_all(first, owners) { return common_ownership(first, second) }
  had = common_among(
    owners,
    change.former.get(pair.0) else first,
    change.former.get(pair.1) else second,
  )
  proof pair_changes(pair, change, ownership.stakes, before)
  recounted(was, had, common_among(owners, first, second))
}

// The earliest that a loss may have opened for a transfer to pass it, asked at the year's end.
// It's none if the two weren't a group for the whole of that year.
internal fn Groups.oldest_opening(self, transfer: GroupTransfer) -> Date? {
  claim if @has_nothing_after(Date { year: transfer.year, month: 12, day: 31 }) {
    @is_oldest_opening(result, transfer)
  }

  since = try @ties[(transfer.giver, transfer.taker)].since
  if since <= first_day_of(transfer.year) { since } else { none }
}

// Whether the transfer's companies count as a group for just the losses opened from `oldest` on.
pub spec fn Groups.is_oldest_opening(self, oldest: Date?, transfer: GroupTransfer) -> Bool {
  GroupTransfer { year, giver, taker, .. } = transfer
  all_year = @were_a_group((giver, taker), first_day_of(year), year)
  (oldest is not none) == all_year and every opening: Date {
    if opening.year <= year {
      (oldest is some(since) and since <= opening)
        == (all_year and @were_a_group((giver, taker), opening, year))
    }
  }
}
