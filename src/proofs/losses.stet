// What each kind of change to a company's losses preserves.
part of losses

pub proof fn following_updates(
  losses: Losses,
  before: Losses,
  threshold: Fraction,
  cause: Cause,
  now: Stakes,
) {
  require every loss in before.by_year { loss.continuity.threshold == threshold }
  require losses.have_followed(before, cause, now)
  claim losses.are_up_to_date(threshold, now)

  // Taking one loss at a time keeps the search short.
  prove every at, loss in losses.by_year {
    loss.continuity.threshold == threshold
      and (loss.available() == 0 or loss.continuity.is_within(now))
  } by {
    was = before.by_year[at]
    if was.available() > 0 {
      following_leaves_within(loss.continuity, was.continuity, cause, now)
    }
  }
}

// So a sale can skip the companies whose stakes it leaves alone.
pub proof fn nothing_to_follow(losses: Losses, threshold: Fraction, cause: Cause, now: Stakes) {
  require losses.are_up_to_date(threshold, now)
  claim losses.have_followed(losses, cause, now)
}

pub proof fn spending_stays_up_to_date(
  losses: Losses,
  before: Losses,
  taker: Text,
  source: Source,
  year: Year,
  threshold: Fraction,
  now: Stakes,
) {
  about losses.were_spent_in_order(before, taker, source, year),
    before.are_up_to_date(threshold, now)
  claim if losses.were_spent_in_order(before, taker, source, year)
      and before.are_up_to_date(threshold, now) {
    losses.are_up_to_date(threshold, now)
  }
}

// Whether each loss is one of the earlier ones or a part of it, with the same threshold, and no new
// use by another company.
pub spec fn Losses.descend_from(self, before: Losses, company: Text) -> Bool {
  every at, loss in @by_year {
    before.by_year.get(min(at, before.by_year.size - 1)) is some(was)
      and loss.year == was.year
      and loss.whole == was.whole
      and loss.continuity.threshold == was.continuity.threshold
      and every use in loss.uses {
        use.company == company or (loss.days == was.days and was.uses.has(use))
      }
  }
}

proof fn splitting_carries_on(
  losses: Losses,
  profit: Profit?,
  had: Losses,
  was: Profit?,
  company: Text,
  date: Date,
  now: Stakes,
) {
  require losses.have_split_year(profit, had, was, date, now),
    if was is some(own) { own.company == company }
  claim losses.carry_on_from(had)
  claim losses.descend_from(had, company)
  claim profit?.amount == was?.amount
}

pub proof fn following_carries_on(
  losses: Losses,
  split: Losses,
  had: Losses,
  company: Text,
  cause: Cause,
  now: Stakes,
) {
  require split.carry_on_from(had), split.descend_from(had, company)
  require losses.have_followed(split, cause, now)
  claim losses.carry_on_from(had) and losses.descend_from(had, company)
}

internal proof fn splitting_and_following_carry_on(
  losses: Losses,
  profit: Profit?,
  had: Losses,
  was: Profit?,
  company: Text,
  cause: Cause,
  now: Stakes,
) {
  require losses.have_split_year_and_followed(profit, had, was, cause, now),
    if was is some(own) { own.company == company }

  spec carries_on = losses.carry_on_from(had)
    and losses.descend_from(had, company)
    and profit?.amount == was?.amount

  claim carries_on

  prove every split: Losses {
    if split.have_split_year(profit, had, was, cause.date(), now)
        and losses.have_followed(split, cause, now) {
      carries_on
    }
  } by {
    splitting_carries_on(split, profit, had, was, company, cause.date(), now)
  }
}

internal proof fn splitting_and_following_update(
  losses: Losses,
  profit: Profit?,
  had: Losses,
  was: Profit?,
  company: Text,
  threshold: Fraction,
  cause: Cause,
  now: Stakes,
) {
  require losses.have_split_year_and_followed(profit, had, was, cause, now),
    if was is some(own) { own.company == company }
  require every loss in had.by_year { loss.continuity.threshold == threshold }
  claim losses.are_up_to_date(threshold, now)

  prove every split: Losses {
    if split.have_split_year(profit, had, was, cause.date(), now)
        and losses.have_followed(split, cause, now) {
      losses.are_up_to_date(threshold, now)
    }
  } by {
    splitting_carries_on(split, profit, had, was, company, cause.date(), now)
    following_updates(losses, split, threshold, cause, now)
  }
}

internal proof fn same_stakes_keep_losses(
  losses: Losses,
  profit: Profit?,
  had: Losses,
  was: Profit?,
  threshold: Fraction,
  cause: Cause,
  then: Stakes,
  now: Stakes,
) {
  require had.are_up_to_date(threshold, then), are_alike(now, then)
  require losses.have_followed(had, cause, now)
    or losses.have_split_year_and_followed(profit, had, was, cause, now)

  spec are_kept = losses.by_year.size == had.by_year.size
    and every at, loss in losses.by_year { loss.forfeited() == had.by_year[at].forfeited() }

  claim are_kept

  prove every split: Losses {
    if (identical(split, had) or split.have_split_year(profit, had, was, cause.date(), now))
        and losses.have_followed(split, cause, now) {
      are_kept
    }
  } by {
    same_stakes_keep_split_losses(
      losses,
      split,
      profit,
      had,
      was,
      threshold,
      cause.date(),
      cause,
      then,
      now,
    )
  }
}

proof fn same_stakes_keep_split_losses(
  losses: Losses,
  split: Losses,
  profit: Profit?,
  had: Losses,
  was: Profit?,
  threshold: Fraction,
  date: Date,
  cause: Cause,
  then: Stakes,
  now: Stakes,
) {
  require had.are_up_to_date(threshold, then), are_alike(now, then)
  require identical(split, had) or split.have_split_year(profit, had, was, date, now)
  require losses.have_followed(split, cause, now)
  claim losses.by_year.size == had.by_year.size
  claim every at, loss in losses.by_year { loss.forfeited() == had.by_year[at].forfeited() }

  prove every loss in had.by_year {
    loss.available() == 0 or not loss.continuity.is_broken_by(now)
  } by {
    if loss.available() > 0 { same_stakes_break_nothing(loss.continuity, then, now) }
  }

  prove split.by_year.size == had.by_year.size
  prove every at, loss in split.by_year {
    loss.forfeited() == had.by_year[at].forfeited()
      and (loss.available() == 0 or not loss.continuity.is_broken_by(now))
  } by {
    if loss.continuity.broken_by is none and identical(loss.continuity.lowest, now) {
      same_stakes_break_nothing(loss.continuity, now, now)
    }
  }

  prove every at, loss in losses.by_year { loss.forfeited() == split.by_year[at].forfeited() } by {
    if split.by_year[at].available() > 0 {
      breaks_as_foreseen(loss.continuity, split.by_year[at].continuity, cause, now)
    }
  }
}

internal proof fn up_to_date_are_covered(
  losses: Losses,
  threshold: Fraction,
  then: Stakes,
  shift: Shift,
) {
  require losses.are_up_to_date(threshold, then), shift.covers(then)
  claim losses.are_covered_by(shift)

  prove every loss in losses.by_year {
    loss.available() == 0 or shift.covers(loss.continuity.lowest)
  } by {
    if loss.available() > 0 { only_the_fallen_are_below(loss.continuity, then, shift) }
  }
}

internal proof fn split_losses_stay_covered(
  losses: Losses,
  profit: Profit?,
  had: Losses,
  was: Profit?,
  date: Date,
  shift: Shift,
) {
  require losses.have_split_year(profit, had, was, date, shift.now), had.are_covered_by(shift)
  claim losses.are_covered_by(shift)

  unfold losses.have_split_year(profit, had, was, date, shift.now)
  covers_its_own_stakes(shift)
}

proof fn first_days_name_no_others(losses: Losses, now: Stakes) {
  spec named = first_days_at_risk(losses.by_year, now)

  claim every loss in losses.by_year {
    named.has(loss.days.first) == (loss.available() > 0 and loss.continuity.is_broken_by(now))
  }

  prove every at, loss in losses.by_year {
    every other_at, other in losses.by_year {
      other_at == at or other.days.first != loss.days.first
    }
  }
}
