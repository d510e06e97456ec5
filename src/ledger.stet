// Every company's losses and profits.
part former_names/ledger, proofs/ledger

import time { Date, Year }
import ./change { Change, Shift }
import ./continuity { Continuity }
import ./days { accrued_before, last_day_of }
import ./facts { Amount, Cause, Company, Dollars, Result }
import ./fraction { Fraction }
import ./losses {
  Losses, Profit, Source, following_carries_on, same_stakes_keep_losses,
  splitting_and_following_carry_on, split_losses_stay_covered, total_used, following_updates,
  nothing_to_follow, splitting_and_following_update, up_to_date_are_covered,
}
import ./ownership { Ownership }
import ./stakes { Stakes, has_renewed, value_of, are_all_alike }

pub type Ledger {
  pub readonly losses: Map<Text, Losses>,
  pub readonly profits: Map<(Text, Year), Profit> = Map(),
}
  // The books balance: all companies together have deducted just what their losses gave up.
  claim @profits.values().sum(profit => profit.deducted)
    == @losses.values().sum(losses => total_used(losses.by_year))

  // Each profit is filed under its own company and year.
  claim every key, profit in @profits { key == (profit.company, profit.year) }

// Whether this loss or profit is in the books, for its company and year and at its full amount.
pub spec fn Ledger.has_result(self, reported: Result) -> Bool {
  Result { company, year, income } = reported
  if income < 0 {
    return @losses.get(company) is some(losses) and losses.has_loss(year, -income)
  }

  @profits.get((company, year)) is some(profit) and profit.amount == income
}

pub spec fn Ledger.carries_on_from(self, before: Ledger) -> Bool {
  every company, had in before.losses {
    @losses.get(company) is some(losses) and losses.carry_on_from(had)
  }
}

// Whether every company but this one has just the losses that it had.
pub spec fn Ledger.keeps_other_losses(self, before: Ledger, company: Text) -> Bool {
  @losses.keys() == before.losses.keys() and every other: Text {
    other == company or identical(@losses.get(other), before.losses.get(other))
  }
}

// Whether every profit but this one is just as it was.
pub spec fn Ledger.keeps_other_profits(self, before: Ledger, key: (Text, Year)) -> Bool {
  every other: (Text, Year) {
    other == key or @profits.get(other) == before.profits.get(other)
  }
}

internal fn Ledger.new(companies: [Company]) -> Ledger {
  claim every name: Text {
    result.losses.has(name) == companies.any(company => company.name == name)
  }

  claim result.profits.is_empty() and every _, losses in result.losses { losses.by_year.is_empty() }

  var ledger = Ledger { losses: Map() }
  for company in companies { ledger.open_account(company.name) }
  ledger
}

fn Ledger.open_account(edit self, company: Str) {
  require not @losses.has(company)

  @losses[company] = Losses.new(company)
}

internal fn Ledger.add_loss(
  edit self,
  company: Str,
  year: Year,
  amount: Amount,
  continuity: Continuity,
) {
  claim if succeeds {
    @losses[company].have_gained((old @losses)[company], year, amount, continuity)
  } else {
    identical(@losses.get(company), (old @losses).get(company))
  }

  claim @keeps_other_losses(old self, company) and identical(@profits, old @profits)

  @losses[company].add(year, amount, continuity)
}

internal fn Ledger.add_profit(edit self, company: Str, year: Year, amount: Amount) {
  require not @profits.has((Text(company), year))
  claim @profits.get((company, year)) == Profit.new(company, year, amount)
  claim @keeps_other_profits(old self, (company, year)) and identical(@losses, old @losses)

  @profits[(Text(company), year)] = Profit.new(company, year, amount)
}

pub spec fn Ledger.is_up_to_date(self, threshold: Fraction, stakes: Map<Text, Stakes>) -> Bool {
  every company, losses in @losses {
    stakes.get(company) is some(now) and losses.are_up_to_date(threshold, now)
  }
}

// Has the losses of every company that a sale or a deal affects follow it, once that company's year
// is split if the case asks for that.
internal fn Ledger.record(
  edit self,
  cause: Cause,
  change: Change,
  ownership: Ownership,
  split_years: Bool,
  before: ProofOnly<Map<Text, Stakes>>,
  threshold: ProofOnly<Fraction>,
) {
  proved require change.leads_to(ownership.stakes, before), @is_up_to_date(threshold, before)
  claim @has_recorded(old self, cause, ownership.stakes, before, split_years)
  claim @is_up_to_date(threshold, ownership.stakes)

  companies = change.affected_companies()
  for at, company in companies {
    invariant is_done_for(companies[..at], self, old self, cause, ownership.stakes, split_years)

    shift = Shift.new(change.former[company], ownership.stakes_in(company))
    proof losses_are_covered(old self, company, threshold, before[company], change, shift)
    @record_in(company, cause, shift, split_years)
  }

  proof every_company_is_done(
    self,
    old self,
    companies,
    cause,
    ownership.stakes,
    before,
    split_years,
    threshold,
  )
}

fn Ledger.record_in(edit self, company: Str, cause: Cause, shift: Shift, split_years: Bool) {
  proved require if @losses.get(company) is some(losses) { losses.are_covered_by(shift) }
  claim @has_recorded_in(old self, company, cause, shift.now, split_years)
  claim @keeps_other_losses(old self, company)
    and @keeps_other_profits(old self, (company, cause.date().year))
  claim split_years or identical(@profits, old @profits)

  if split_years { @split_year(company, cause.date(), shift) }
  @losses[company].follow(cause, shift)
}

// Whether every loss has followed a sale or a deal from the stakes `then` to those `now`, and with
// `split_years`, each company's year was split first. One whose stakes are just as they were
// needn't be.
internal spec fn Ledger.has_recorded(
  self,
  before: Ledger,
  cause: Cause,
  now: Map<Text, Stakes>,
  then: Map<Text, Stakes>,
  split_years: Bool,
) -> Bool {
  opaque
  if not split_years { return @has_followed(before, cause, now) }
  @losses.keys() == before.losses.keys()
    and (every key: (Text, Year) {
      (before.losses.has(key.0) and key.1 == cause.date().year)
        or @profits.get(key) == before.profits.get(key)
    })
    and every company, _ in before.losses {
      now.get(company) is some(stakes)
        and (@has_recorded_in(before, company, cause, stakes, true)
          or (identical(then.get(company), some(stakes))
            and @has_recorded_in(before, company, cause, stakes, false)))
    }
}

// The same, for one company.
spec fn Ledger.has_recorded_in(
  self,
  before: Ledger,
  company: Text,
  cause: Cause,
  now: Stakes,
  is_split: Bool,
) -> Bool {
  losses = @losses.get(company) else return false
  had = before.losses.get(company) else return false
  key = (company, cause.date().year)
  if is_split {
    losses.have_split_year_and_followed(@profits.get(key), had, before.profits.get(key), cause, now)
  } else {
    losses.have_followed(had, cause, now) and @profits.get(key) == before.profits.get(key)
  }
}

// Whether every loss of every company has followed the sale or deal, to these stakes.
pub spec fn Ledger.has_followed(
  self,
  before: Ledger,
  cause: Cause,
  stakes: Map<Text, Stakes>,
) -> Bool {
  identical(@profits, before.profits)
    and @losses.keys() == before.losses.keys()
    and every company, losses in @losses {
      before.losses.get(company) is some(had)
        and stakes.get(company) is some(now)
        and losses.have_followed(had, cause, now)
    }
}

// Splits a company's result for the year, just before it follows a sale or a deal.
// The profit so far takes the losses that are at risk, and a loss is cut in two.
fn Ledger.split_year(edit self, company: Str, date: Date, shift: Shift) {
  proved require if @losses.get(company) is some(losses) { losses.are_covered_by(shift) }
  claim @has_split_year(old self, company, date, shift.now)
  claim @losses[company].are_covered_by(shift) by {
    key = (company, date.year)
    split_losses_stay_covered(
      @losses[company],
      @profits.get(key),
      (old @losses)[company],
      (old @profits).get(key),
      date,
      shift,
    )
  }

  claim @keeps_other_losses(old self, company)
    and @keeps_other_profits(old self, (company, date.year))

  // Not a cent is deducted from profit that accrues on the day of the sale or after it.
  claim if @profits.get((company, date.year)) is some(profit) {
    profit.deducted.units * last_day_of(date.year).day_of_year()
      <= profit.amount.units * (date.day_of_year() - 1)
  }

  if @profits.get((Text(company), date.year)) is some(profit) {
    limit = accrued_before(profit.amount, date) - profit.deducted
    _ = @deduct(company, company, date.year, limit, @losses[company].at_risk(date, shift))
  } else {
    @losses[company].cut_newest(date, shift)
  }
}

pub spec fn Ledger.has_split_year(
  self,
  before: Ledger,
  company: Text,
  date: Date,
  now: Stakes,
) -> Bool {
  key = (company, date.year)
  @losses.get(company) is some(losses)
    and before.losses.get(company) is some(had)
    and losses.have_split_year(@profits.get(key), had, before.profits.get(key), date, now)
}

internal spec fn Ledger.most_deductible(
  self,
  giver: Text,
  taker: Text,
  year: Year,
  source: Source,
) -> Dollars {
  profit = @profits.get((taker, year)) else return 0
  losses = @losses.get(giver) else return 0
  min(profit.taxable(), losses.usable(source, year))
}

// Whether the giver gave up `amount`, oldest first, the taker deducted just that, and nothing else
// changed.
internal spec fn Ledger.has_deducted(
  self,
  before: Ledger,
  giver: Text,
  taker: Text,
  year: Year,
  source: Source,
  amount: Dollars,
) -> Bool {
  was = before.profits.get((taker, year)) else return amount == 0 and identical(self, before)
  profit = @profits.get((taker, year)) else return false
  @has_spent(before, giver, taker, year, source, amount)
    and profit.amount == was.amount
    and profit.deducted == was.deducted + amount
    and @keeps_other_profits(before, (taker, year))
}

internal spec fn Ledger.has_spent(
  self,
  before: Ledger,
  giver: Text,
  taker: Text,
  year: Year,
  source: Source,
  amount: Dollars,
) -> Bool {
  had = before.losses.get(giver) else return false
  losses = @losses.get(giver) else return false
  losses.were_spent_in_order(had, taker, source, year)
    and total_used(losses.by_year) == total_used(had.by_year) + amount
    and @keeps_other_losses(before, giver)
}

// Sets up to `limit` of the giver's losses against the taker's profit of `year`. Returns how much
// that came to. A company that uses its own losses is both.
internal fn Ledger.deduct(
  edit self,
  giver: Str,
  taker: Str,
  year: Year,
  limit: Amount,
  source: Source,
) -> Amount {
  claim @has_deducted(old self, giver, taker, year, source, result)

  // It deducts all that it may.
  claim result == min(limit, (old self).most_deductible(giver, taker, year, source))

  edit profit = @profits.get((Text(taker), year)) else return 0
  @losses[giver].deduct_from(edit profit, limit, source)
}
