// Works through a case in order of time, to find which losses are used, forfeited and available.
part proofs/assessment

import time { Date, Year }
import ./change { Change }
import ./checks { check_case }
import ./continuity { Continuity }
import ./days { earliest_date, first_day_of }
import ./facts { Amount, Case, Company, Dollars, GroupTransfer, Result, ShareSplit }
import ./fraction { Fraction }
import ./groups { Groups }
import ./history { Period, same_stakes_keep_a_group }
import ./ledger { Ledger, same_stakes_forfeit_nothing, sales_carry_on }
import ./losses { Loss }
import ./ownership { Ownership, has_opened }
import ./problem { Problem }
import ./rational { Rational, Terms }
import ./register { Register, bought_by, sold_by }
import ./registers { sales_in }
import ./rulings { Ruling, has_passed_losses, pass_losses }
import ./stakes { are_all_alike, value_of }
import ./timeline { Event, dates_never_go_back, has_each_result, is_timeline_of, timeline }
import ./transactions { Transaction, are_deals_valid }

// How things stand after everything in a case.
pub type Assessment {
  pub readonly threshold: Fraction,
  pub readonly split_years: Bool,
  pub readonly ownership: Ownership,
  pub readonly groups: Groups,
  pub readonly ledger: Ledger,
  pub readonly rulings: List<Ruling> = [],
  pub readonly share_splits: List<ShareSplit> = [],  // In the order that they happened.
  applied: ProofOnly<List<Event>> = proof_only([]),
}
  claim @threshold.is_at_most_one()

  // No loss stays available on the strength of a stake that its owner no longer holds.
  claim @ledger.is_up_to_date(@threshold, @ownership.stakes)

  claim @groups.history.last() is some(now) and identical(now.ownership.stakes, @ownership.stakes)

pub fn assess(case: Case) -> Assessment fails Problem {
  // Each fact is applied once, in order of time.
  claim if succeeds { is_timeline_of(result.applied, case) }

  // The answer has every loss and profit in the case at its full amount, and no others.
  claim if succeeds {
    every reported: Result {
      result.ledger.has_result(reported) == case.results.has(reported)
    }
  }

  claim if succeeds {
    result.threshold == case.threshold and result.split_years == case.split_years
  }

  claim if succeeds {
    result.groups.threshold == (case.group_threshold else case.threshold)
  }

  claim if succeeds { are_deals_valid(case.sales) }

  // No answer counts the same share split twice.
  claim if succeeds { case.share_splits.all_distinct(split => split) }

  // Everyone ends with the shares that they opened with, plus those bought, less those sold, with
  // every share split counted in its turn.
  claim if succeeds {
    accounts_for_shares(result.ownership, case.companies, result.applied)
  }

  // Groups are judged on the ownership as it was at the start, and after each change of shares.
  claim if succeeds { result.has_true_history(case.companies) }

  // No company deducts another's loss unless the two were a group all the way through.
  claim if succeeds { result.keeps_losses_in_groups(9999) }

  ownership = Ownership.new(case.final_owners, case.companies)
  check_case(case, ownership)

  var assessment = Assessment {
    threshold: case.threshold,
    split_years: case.split_years,
    ownership,
    groups: Groups.new(case.group_threshold else case.threshold, case.group_transfers, ownership),
    ledger: Ledger.new(case.companies),
  }

  events = timeline(case)
  proof shares_start_accounted_for(assessment.ownership, case.companies)
  proof has_each_result(events, case)
  proof dates_never_go_back(events, case)
  for at, event in events {
    // What's claimed of the answer is true of the events so far.
    invariant assessment.applied == events[..at]
    invariant assessment.groups.threshold == (case.group_threshold else case.threshold)
    invariant if events.get(at) is some(next) { assessment.groups.has_nothing_after(next.date()) }
    invariant accounts_for_shares(assessment.ownership, case.companies, assessment.applied)
    invariant assessment.has_true_history(case.companies)
    invariant assessment.keeps_losses_in_groups(events.get(at)?.last_closed_year() else 9999)
    invariant every reported: Result {
      assessment.ledger.has_result(reported)
        == any earlier in events[..at] { earlier.reports(reported) }
    }

    spec before = assessment
    assessment.apply(event)
    proof shares_stay_accounted_for(assessment, before, event, case.companies)
    proof history_stays_true(assessment, before, event, case.companies)
    proof losses_stay_in_groups(
      assessment,
      before,
      event,
      events.get(at + 1)?.last_closed_year() else 9999,
    )
  }

  assessment
}

// Whether the history has the opening ownership, and then that after each sale, deal or share
// split, on its date.
spec fn Assessment.has_true_history(self, companies: [Company]) -> Bool {
  opaque
  changes = @applied.filter(event => event.changes_shares())
  @groups.history.size == changes.size + 1 and every at, period in @groups.history {
    period.start == (changes.get(at - 1)?.date() else earliest_date)
      and accounts_for_shares(period.ownership, companies, changes[..at])
  }
}

spec fn Assessment.keeps_losses_in_groups(self, last: Int) -> Bool {
  opaque
  every giver, losses in @ledger.losses {
    every loss in losses.by_year { is_kept_in_group(loss, giver, @groups, last) }
  }
}

// Whether each other company that used the loss did so in a year up to `last`, and was a group with
// the giver for all of that year, and from the opening of the loss to the end of it.
spec fn is_kept_in_group(loss: Loss, giver: Text, groups: Groups, last: Int) -> Bool {
  every use in loss.uses {
    use.company == giver
      or (loss.year <= use.year <= last
        and groups.were_a_group((giver, use.company), loss.days.first, use.year)
        and groups.were_a_group((giver, use.company), first_day_of(use.year), use.year))
  }
}

spec fn accounts_for_shares(ownership: Ownership, companies: [Company], events: [Event]) -> Bool {
  opaque
  every company in companies {
    ownership.registers.get(company.name) is some(shares)
      and every holder: Text { is_due(shares, holder, shares_due(company, holder, events)) }
  }
}

spec fn is_due(shares: Register, holder: Text, due: Terms) -> Bool {
  due.top >= 0
    and due.bottom > 0
    and shares.exactly_held_by(holder) == rational.ratio(due.top, due.bottom)
}

// A holder's opening shares, with each sale added or taken off and each split multiplied in, in
// turn.
spec fn shares_due(company: Company, holder: Text, events: [Event]) -> Terms {
  claim result.bottom > 0

  last = events.last() else return Terms { top: company.shares.get(holder) else 0, bottom: 1 }
  had = shares_due(company, holder, events[..events.size - 1])
  match last {
    :share_split(split) if split.company == company.name => Terms {
      top: had.top * split.new_shares,
      bottom: had.bottom * split.old_shares,
    }
    :sales(transaction) => {
      sales = sales_in(company.name, transaction.sales())
      gained = bought_by(holder, sales) - sold_by(holder, sales)
      Terms { top: had.top + gained * had.bottom, bottom: had.bottom }
    }
    else => had
  }
}

fn Assessment.apply(edit self, event: Event) {
  proved require event.has_right_sign(), @groups.has_nothing_after(event.date())
  claim if succeeds {
    @has_applied(old self, event) and @applied == old @applied + [event]
  }

  // No event restores a forfeited loss, or drops a result, or adds any but its own.
  claim if succeeds { @ledger.carries_on_from(old @ledger) } by {
    every_loss_carries_on(self, old self, event)
  }

  claim if succeeds {
    every reported: Result {
      @ledger.has_result(reported)
        == ((old @ledger).has_result(reported) or event.reports(reported))
    }
  } by {
    every_result_is_kept(self, old self, event)
  }

  match event {
    :share_split(split) => @record_share_split(split)
    :sales(transaction) => @record_sales(transaction)
    :loss(Result { company, year, income }) => @record_loss(company, year, -income)
    :profit(Result { company, year, income }) => @record_profit(company, year, income)
    :year_end(company, year) => @use_own_losses(company, year)
    :group_transfer(transfer) => @rule_on(transfer)
  }

  @applied = proof_only(@applied + [event])
}

spec fn Assessment.has_applied(self, before: Assessment, event: Event) -> Bool {
  @threshold == before.threshold
    and @split_years == before.split_years
    and (event.changes_shares() or identical(@groups, before.groups))
    and match event {
      :share_split(split) => @has_recorded_share_split(before, split)
      :sales(transaction) => @has_recorded_sales(before, transaction)
      :loss(Result { company, year, income }) => @has_recorded_loss(before, company, year, -income)
      :profit(Result { company, year, income }) =>
        @has_recorded_profit(before, company, year, income)
      :year_end(company, year) => @has_used_own_losses(before, company, year)
      :group_transfer(transfer) => @has_ruled_on(before, transfer)
    }
}

// The company's shares are split, and every stake, loss and profit is as it was.
spec fn Assessment.has_recorded_share_split(self, before: Assessment, split: ShareSplit) -> Bool {
  @ownership.has_split_shares(before.ownership, split)
    and identical(@ledger, before.ledger)
    and @has_new_period(before, split.date)
}

fn Assessment.record_share_split(edit self, split: ShareSplit) {
  proved require @groups.has_nothing_after(split.date)
  claim if succeeds { @has_recorded_share_split(old self, split) }

  // A share split forfeits no loss and breaks no group.
  claim if succeeds { @is_unharmed_since(old self) }

  @ownership.split_shares(split)
  @groups.follow(split.date, Change {}, @ownership)
  @share_splits.push(split)
}

// The shares have moved, the year is split if the case asks for that, and then every loss in every
// company has followed its owners' new stakes.
spec fn Assessment.has_recorded_sales(self, before: Assessment, transaction: Transaction) -> Bool {
  (cause, then) = (transaction.cause(), before.ownership.stakes)
  @ownership.has_recorded(before.ownership, transaction.sales())
    and @ledger.has_recorded(before.ledger, cause, @ownership.stakes, then, before.split_years)
    and @has_new_period(before, transaction.date())
}

spec fn Assessment.has_new_period(self, before: Assessment, start: Date) -> Bool {
  @groups.threshold == before.groups.threshold
    and identical(
      @groups.history,
      before.groups.history + [Period { start, ownership: @ownership }],
    )
}

spec fn Assessment.is_unharmed_since(self, before: Assessment) -> Bool {
  opaque
  (every company, losses in @ledger.losses {
    every at, loss in losses.by_year {
      before.ledger.losses.get(company) is some(had)
        and had.by_year.get(at) is some(was)
        and loss.forfeited() == was.forfeited()
    }
  })
    and every pair: (Text, Text), first: Date, last: Year {
      if first.year <= last and before.groups.were_a_group(pair, first, last) {
        @groups.were_a_group(pair, first, last)
      }
    }
}

fn Assessment.record_sales(edit self, transaction: Transaction) {
  proved require @groups.has_nothing_after(transaction.date())
  claim if succeeds { @has_recorded_sales(old self, transaction) }

  // A deal that leaves every stake as it was forfeits no loss and breaks no group.
  claim if succeeds and are_all_alike(@ownership.stakes, (old @ownership).stakes) {
    @is_unharmed_since(old self)
  } by {
    same_stakes_do_no_harm(self, old self, transaction)
  }

  spec before = @ownership.stakes
  change = @ownership.record(transaction.sales())
  @ledger.record(
    transaction.cause(),
    change,
    @ownership,
    @split_years,
    proof_only(before),
    proof_only(@threshold),
  )
  @groups.follow(transaction.date(), change, @ownership)
}

// The loss is there in full, and is measured from its company's stakes at this moment.
spec fn Assessment.has_recorded_loss(
  self,
  before: Assessment,
  company: Text,
  year: Year,
  amount: Dollars,
) -> Bool {
  had = before.ledger.losses.get(company) else return false
  losses = @ledger.losses.get(company) else return false
  now = @ownership.stakes.get(company) else return false
  added = losses.by_year.last() else return false
  losses.have_gained(had, year, amount, added.continuity)
    and added.available() == amount
    and identical(added.continuity.opening, now)
    and identical(added.continuity.lowest, now)
    and @ledger.keeps_other_losses(before.ledger, company)
    and identical(@ledger.profits, before.ledger.profits)
    and identical(@ownership, before.ownership)
}

fn Assessment.record_loss(edit self, company: Str, year: Year, amount: Amount) {
  claim if succeeds { @has_recorded_loss(old self, company, year, amount) }

  continuity = Continuity.new(@threshold, @ownership.stakes_in(company))
  @ledger.add_loss(company, year, amount, continuity)
}

// The profit is there in full, with nothing deducted yet.
spec fn Assessment.has_recorded_profit(
  self,
  before: Assessment,
  company: Text,
  year: Year,
  amount: Dollars,
) -> Bool {
  profit = @ledger.profits.get((company, year)) else return false
  not before.ledger.profits.has((company, year))
    and profit.amount == amount
    and profit.deducted == 0
    and identical(@ledger.losses, before.ledger.losses)
    and @ledger.keeps_other_profits(before.ledger, (company, year))
    and identical(@ownership, before.ownership)
}

fn Assessment.record_profit(edit self, company: Str, year: Year, amount: Amount) {
  claim @has_recorded_profit(old self, company, year, amount)

  @ledger.add_profit(company, year, amount)
}

// What was left of the profit has taken all that it can of its company's own losses.
spec fn Assessment.has_used_own_losses(
  self,
  before: Assessment,
  company: Text,
  year: Year,
) -> Bool {
  amount = before.ledger.most_deductible(company, company, year, :opened_since(earliest_date))
  @ledger.has_deducted(before.ledger, company, company, year, :opened_since(earliest_date), amount)
    and identical(@ownership, before.ownership)
}

fn Assessment.use_own_losses(edit self, company: Str, year: Year) {
  claim @has_used_own_losses(old self, company, year)

  limit = @ledger.profits[(Text(company), year)].taxable()
  _ = @ledger.deduct(company, company, year, limit, :opened_since(earliest_date))
}

spec fn Assessment.has_ruled_on(self, before: Assessment, transfer: GroupTransfer) -> Bool {
  @rulings.last() is some(ruling)
    and has_passed_losses(@ledger, before.ledger, transfer, before.groups, ruling)
    and identical(@ownership, before.ownership)
}

fn Assessment.rule_on(edit self, transfer: GroupTransfer) {
  proved require @groups.has_nothing_after(Event.group_transfer(transfer).date())
  claim @has_ruled_on(old self, transfer)

  ruling = pass_losses(edit @ledger, transfer, @groups)
  @rulings.push(ruling)
}
