// What each kind of change to a company's losses preserves.
part of losses

pub proof fn following_updates(
  losses: Losses,
  before: Losses,
  threshold: Fraction,
  cause: Cause,
  then: Stakes,
  now: Stakes,
) {
  require before.are_up_to_date(threshold, then), losses.have_followed(before, cause, now)
  claim losses.are_up_to_date(threshold, now)
}

// So a sale can skip the companies whose stakes it leaves alone.
pub proof fn nothing_to_follow(losses: Losses, threshold: Fraction, cause: Cause, now: Stakes) {
  require losses.are_up_to_date(threshold, now)
  claim losses.have_followed(losses, cause, now)
}

pub proof fn spending_stays_up_to_date(
  losses: Losses,
  before: Losses,
  taker: Text,
  source: Source,
  year: Year,
  threshold: Fraction,
  now: Stakes,
) {
  about losses.were_spent_in_order(before, taker, source, year),
    before.are_up_to_date(threshold, now)
  claim if losses.were_spent_in_order(before, taker, source, year)
      and before.are_up_to_date(threshold, now) {
    losses.are_up_to_date(threshold, now)
  }
}

pub proof fn following_carries_on(losses: Losses, before: Losses, cause: Cause, now: Stakes) {
  require losses.have_followed(before, cause, now)
  claim losses.carry_on_from(before) and losses.by_year.size == before.by_year.size
}
