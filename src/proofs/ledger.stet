// What a sale or a deal does to the whole ledger, given what it does to each company.
part of ledger

// Whether just these companies have recorded the sale or deal so far.
spec fn is_done_for(
  companies: [Text],
  ledger: Ledger,
  before: Ledger,
  cause: Cause,
  stakes: Map<Text, Stakes>,
  split_years: Bool,
) -> Bool {
  ledger.losses.keys() == before.losses.keys()
    and (split_years or identical(ledger.profits, before.profits))
    and (every key: (Text, Year) {
      (companies.has(key.0) and key.1 == cause.date().year)
        or ledger.profits.get(key) == before.profits.get(key)
    })
    and every company: Text {
      if companies.has(company) {
        stakes.get(company) is some(now)
          and ledger.has_recorded_in(before, company, cause, now, split_years)
      } else {
        identical(ledger.losses.get(company), before.losses.get(company))
      }
    }
}

proof fn losses_are_covered(
  ledger: Ledger,
  company: Text,
  threshold: Fraction,
  then: Stakes,
  change: Change,
  shift: Shift,
) {
  require change.former.get(company) is some(former)
    and has_renewed(shift.now, then, change.owners, former)
    and every owner: Text {
      shift.fallen.has(owner) == value_of(shift.now, owner).is_below(value_of(former, owner))
    }

  require if ledger.losses.get(company) is some(losses) { losses.are_up_to_date(threshold, then) }
  claim if ledger.losses.get(company) is some(losses) { losses.are_covered_by(shift) }

  if ledger.losses.get(company) is some(losses) {
    up_to_date_are_covered(losses, threshold, then, shift)
  }
}

proof fn every_company_is_done(
  ledger: Ledger,
  before: Ledger,
  affected: [Text],
  cause: Cause,
  now: Map<Text, Stakes>,
  then: Map<Text, Stakes>,
  split_years: Bool,
  threshold: Fraction,
) {
  require is_done_for(affected, ledger, before, cause, now, split_years),
    before.is_up_to_date(threshold, then)
  require every company: Text {
    affected.has(company) or identical(now.get(company), then.get(company))
  }

  claim ledger.has_recorded(before, cause, now, then, split_years)
  claim ledger.is_up_to_date(threshold, now)

  prove every company, had in before.losses {
    now.get(company) is some(stakes)
      and ledger.has_recorded_in(
        before,
        company,
        cause,
        stakes,
        split_years and affected.has(company),
      )
      and ledger.losses[company].are_up_to_date(threshold, stakes)
  } by {
    (losses, key) = (ledger.losses[company], (company, cause.date().year))
    if not affected.has(company) {
      nothing_to_follow(had, threshold, cause, now[company])
    } else if split_years {
      splitting_and_following_update(
        losses,
        ledger.profits.get(key),
        had,
        before.profits.get(key),
        company,
        threshold,
        cause,
        now[company],
      )
    } else {
      following_updates(losses, had, threshold, cause, now[company])
    }
  }
}

// Whether a company has the same results, and each of its losses is an earlier one or a part of it.
internal spec fn Ledger.descends_from(self, before: Ledger, company: Text) -> Bool {
  @losses.has(company) == before.losses.has(company)
    and (every year: Year {
      @profits.get((company, year))?.amount == before.profits.get((company, year))?.amount
    })
    and if @losses.get(company) is some(losses) and before.losses.get(company) is some(had) {
      losses.carry_on_from(had) and losses.descend_from(had, company)
    }
}

internal proof fn sales_carry_on(
  ledger: Ledger,
  before: Ledger,
  cause: Cause,
  now: Map<Text, Stakes>,
  then: Map<Text, Stakes>,
  split_years: Bool,
  company: Text,
) {
  require ledger.has_recorded(before, cause, now, then, split_years)
  claim ledger.descends_from(before, company)

  if before.losses.get(company) is some(had) {
    (losses, key) = (ledger.losses[company], (company, cause.date().year))
    if ledger.has_recorded_in(before, company, cause, now[company], true) {
      splitting_and_following_carry_on(
        losses,
        ledger.profits.get(key),
        had,
        before.profits.get(key),
        company,
        cause,
        now[company],
      )
    } else {
      following_carries_on(losses, had, had, company, cause, now[company])
    }
  }
}

internal proof fn same_stakes_forfeit_nothing(
  ledger: Ledger,
  before: Ledger,
  threshold: Fraction,
  cause: Cause,
  now: Map<Text, Stakes>,
  then: Map<Text, Stakes>,
  split_years: Bool,
) {
  require ledger.has_recorded(before, cause, now, then, split_years)
  require before.is_up_to_date(threshold, then), are_all_alike(now, then)
  claim every company, losses in ledger.losses {
    before.losses.get(company) is some(had)
      and losses.by_year.size == had.by_year.size
      and every at, loss in losses.by_year { loss.forfeited() == had.by_year[at].forfeited() }
  } by {
    key = (company, cause.date().year)
    same_stakes_keep_losses(
      losses,
      ledger.profits.get(key),
      before.losses[company],
      before.profits.get(key),
      threshold,
      cause,
      then[company],
      now[company],
    )
  }
}
