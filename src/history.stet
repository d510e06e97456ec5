// Every state that the ownership has been in, and who was a group in each. It's for claims only.
part proofs/history

import time { Date, Year }
import ./common { common_value, only_owners_change }
import ./fraction { Fraction }
import ./ownership { Ownership }
import ./rational
import ./stakes { Stakes, are_alike, are_all_alike }

// The ownership from one sale, deal or share split until the next, which may be on the same day.
pub spec data Period { start: Date, ownership: Ownership }

// Whether two companies' common ownership met the threshold at every moment from the opening of the
// day `first` to the end of the year `last`. A day opens after all of its sales.
pub spec fn were_a_group(
  history: [Period],
  pair: (Text, Text),
  threshold: Fraction,
  first: Date,
  last: Year,
) -> Bool {
  opaque
  every at, period in history {
    was_over = history.get(at + 1) is some(next) and next.start <= first
    was_over or period.start.year > last or is_group(pair, period.ownership.stakes, threshold)
  }
}

pub spec fn is_group(pair: (Text, Text), stakes: Map<Text, Stakes>, threshold: Fraction) -> Bool {
  first = stakes.get(pair.0) else return false
  second = stakes.get(pair.1) else return false
  not common_value(first, second).is_below(threshold.value())
}
