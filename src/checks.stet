// Refuses a case whose facts make no sense, before any of them is applied.
import time { Year }
import ./facts { Case, GroupTransfer, ShareSplit }
import ./fraction { Fraction }
import ./ownership { Ownership }
import ./problem { Problem }
import ./transactions { check_deals }

// The rest of a sale or a share split is checked later, against the register as it is on the day.
pub fn check_case(case: Case, ownership: Ownership) {
  check_threshold(case.threshold)
  if case.group_threshold is some(threshold) { check_threshold(threshold) }
  check_deals(case.sales)
  check_share_splits(case.share_splits)

  var reported = Set<(Text, Year)>()
  for result in case.results {
    if not ownership.has_company(result.company) { fail Problem.unknown_company(result.company) }
    key = (result.company, result.year)
    if reported.has(key) { fail Problem.repeated_result(result.company, result.year) }
    reported.add(key)
  }

  for GroupTransfer { year, giver, taker, .. } in case.group_transfers {
    if not ownership.has_company(giver) { fail Problem.unknown_company(giver) }
    if not ownership.has_company(taker) { fail Problem.unknown_company(taker) }
    if giver == taker { fail Problem.transfer_to_self(giver, year) }
  }
}

fn check_share_splits(splits: [ShareSplit]) {
  claim if succeeds { splits.all_distinct(split => split) }

  var listed = Set<ShareSplit>()
  for split in splits {
    if split.new_shares == split.old_shares { fail Problem.one_for_one(split) }
    if not listed.add(split) { fail Problem.repeated_split(split) }
  }
}

fn check_threshold(threshold: Fraction) {
  claim succeeds == threshold.is_at_most_one()

  if Fraction.ratio(1, 1).is_below(threshold) { fail Problem.threshold_too_high }
}
