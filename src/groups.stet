// Which companies are closely enough owned to pass losses to each other, and since when.
import time { Date }
import ./facts { GroupTransfer }
import ./fraction { Fraction }
import ./mentions { Mentions }
import ./ownership { Ownership }
import ./stakes { Stakes, stake_of }

// Follows just the pairs of companies that a case's group transfers name.
pub type Groups {
  pub readonly threshold: Fraction,

  // The earliest year since whose opening each pair has been a group without a gap.
  since: Map<(Text, Text), Int?>,
  pairs: Mentions<(Text, Text)>,
}

internal fn Groups.new(
  threshold: Fraction,
  transfers: [GroupTransfer],
  ownership: Ownership,
) -> Groups {
  var groups = Groups { threshold, since: Map(), pairs: Mentions.new() }
  for transfer in transfers {
    pair = (transfer.giver, transfer.taker)
    groups.since[pair] = if are_grouped(pair, ownership, threshold) { 0 } else { none }
    groups.pairs.add([transfer.giver, transfer.taker], pair)
  }

  groups
}

// Takes note of the ownership just after a sale that affected these companies.
internal fn Groups.follow(edit self, date: Date, affected: Set<Text>, ownership: Ownership) {
  var touched = Set<(Text, Text)>()
  for company in affected { touched.add_all(@pairs.of(company)) }

  for pair in touched {
    edit since = @since[pair]
    if not are_grouped(pair, ownership, @threshold) {
      since = none
    } else if since is none {
      since = if date.day_of_year() == 1 { date.year } else { date.year + 1 }
    }
  }
}

// The year of the oldest loss that a transfer may pass, asked at the end of the transfer's year.
// It's none if the two weren't a group for the whole of that year.
internal fn Groups.oldest_year(self, transfer: GroupTransfer) -> Int? {
  since = try @since[(transfer.giver, transfer.taker)]
  if since <= transfer.year { since } else { none }
}

fn are_grouped(pair: (Text, Text), ownership: Ownership, threshold: Fraction) -> Bool {
  not common_ownership(ownership.stakes_in(pair.0), ownership.stakes_in(pair.1)).is_below(threshold)
}

// Each final owner's smaller stake in the two companies, added up.
fn common_ownership(first: Stakes, second: Stakes) -> Fraction {
  fraction.sum(first.map((owner, stake) => {
    other = stake_of(second, owner)
    if other.is_below(stake) { other } else { stake }
  }))
}
