// Works through a case in order of time, to find which losses are used, forfeited and available.
part specs/answer, specs/events, proofs/assessment

import time { Date, Year }
import ./change { Change }
import ./checks { check_case }
import ./continuity { Continuity }
import ./days { earliest_date, first_day_of }
import ./facts { Amount, Case, Company, Dollars, GroupTransfer, Result, ShareSplit }
import ./fraction { Fraction }
import ./groups { Groups }
import ./history { Period, same_stakes_keep_a_group }
import ./ledger { Ledger, same_stakes_forfeit_nothing, sales_carry_on }
import ./losses { Loss }
import ./ownership { Ownership, has_opened }
import ./problem { Problem }
import ./rational { Rational, Terms }
import ./register { Register, bought_by, sold_by }
import ./registers { sales_in }
import ./rulings { Ruling, has_passed_losses, pass_losses }
import ./stakes { are_all_alike, value_of }
import ./timeline { Event, dates_never_go_back, has_each_result, is_timeline_of, timeline }
import ./transactions { Transaction, are_deals_valid }

// How things stand after everything in a case.
pub type Assessment {
  pub readonly threshold: Fraction,
  pub readonly split_years: Bool,
  pub readonly ownership: Ownership,
  pub readonly groups: Groups,
  pub readonly ledger: Ledger,
  pub readonly rulings: List<Ruling> = [],
  pub readonly share_splits: List<ShareSplit> = [],  // In the order that they happened.
  applied: ProofOnly<List<Event>> = proof_only([]),
}
  claim @threshold.is_at_most_one()

  // No loss stays available on the strength of a stake that its owner no longer holds.
  claim @ledger.is_up_to_date(@threshold, @ownership.stakes)

  claim @groups.history.last() is some(now) and identical(now.ownership.stakes, @ownership.stakes)

pub fn assess(case: Case) -> Assessment fails Problem {
  // Each fact is applied once, in order of time.
  claim if succeeds { is_timeline_of(result.applied, case) }

  // The answer has every loss and profit in the case at its full amount, and no others.
  claim if succeeds {
    every reported: Result {
      result.ledger.has_result(reported) == case.results.has(reported)
    }
  }

  claim if succeeds {
    result.threshold == case.threshold and result.split_years == case.split_years
  }

  claim if succeeds {
    result.groups.threshold == (case.group_threshold else case.threshold)
  }

  claim if succeeds { are_deals_valid(case.sales) }

  // No answer counts the same share split twice.
  claim if succeeds { case.share_splits.all_distinct(split => split) }

  // Everyone ends with the shares that they opened with, plus those bought, less those sold, with
  // every share split counted in its turn.
  claim if succeeds {
    accounts_for_shares(result.ownership, case.companies, result.applied)
  }

  // Groups are judged on the ownership as it was at the start, and after each change of shares.
  claim if succeeds { result.has_true_history(case.companies) }

  // No company deducts another's loss unless the two were a group all the way through.
  claim if succeeds { result.keeps_losses_in_groups(9999) }

  ownership = Ownership.new(case.final_owners, case.companies)
  check_case(case, ownership)

  var assessment = Assessment {
    threshold: case.threshold,
    split_years: case.split_years,
    ownership,
    groups: Groups.new(case.group_threshold else case.threshold, case.group_transfers, ownership),
    ledger: Ledger.new(case.companies),
  }

  events = timeline(case)
  proof shares_start_accounted_for(assessment.ownership, case.companies)
  proof has_each_result(events, case)
  proof dates_never_go_back(events, case)
  for at, event in events {
    invariant assessment.applied == events[..at]
    invariant if events.get(at) is some(next) { assessment.groups.has_nothing_after(next.date()) }

    // What's claimed of the answer is true of the events so far.
    invariant accounts_for_shares(assessment.ownership, case.companies, assessment.applied)
      and assessment.has_true_history(case.companies)
    invariant assessment.keeps_losses_in_groups(events.get(at)?.last_closed_year() else 9999)
    invariant every reported: Result {
      assessment.ledger.has_result(reported)
        == any earlier in events[..at] { earlier.reports(reported) }
    }

    spec before = assessment
    assessment.apply(event)
    proof shares_stay_accounted_for(assessment, before, event, case.companies)
    proof history_stays_true(assessment, before, event, case.companies)
    proof losses_stay_in_groups(
      assessment,
      before,
      event,
      events.get(at + 1)?.last_closed_year() else 9999,
    )
  }

  assessment
}

fn Assessment.apply(edit self, event: Event) {
  proved require event.has_right_sign(), @groups.has_nothing_after(event.date())
  claim if succeeds {
    @has_applied(old self, event) and @applied == old @applied + [event]
  }

  // No event restores a forfeited loss, or drops a result, or adds any but its own.
  claim if succeeds { @ledger.carries_on_from(old @ledger) } by {
    every_loss_carries_on(self, old self, event)
  }

  claim if succeeds {
    every reported: Result {
      @ledger.has_result(reported)
        == ((old @ledger).has_result(reported) or event.reports(reported))
    }
  } by {
    every_result_is_kept(self, old self, event)
  }

  match event {
    :share_split(split) => @record_share_split(split)
    :sales(transaction) => @record_sales(transaction)
    :loss(Result { company, year, income }) => @record_loss(company, year, -income)
    :profit(Result { company, year, income }) => @record_profit(company, year, income)
    :year_end(company, year) => @use_own_losses(company, year)
    :group_transfer(transfer) => @rule_on(transfer)
  }

  @applied = proof_only(@applied + [event])
}

fn Assessment.record_share_split(edit self, split: ShareSplit) {
  proved require @groups.has_nothing_after(split.date)
  claim if succeeds { @has_recorded_share_split(old self, split) }

  // A share split forfeits no loss and breaks no group.
  claim if succeeds { @is_unharmed_since(old self) }

  @ownership.split_shares(split)
  @groups.follow(split.date, Change {}, @ownership)
  @share_splits.push(split)
}

fn Assessment.record_sales(edit self, transaction: Transaction) {
  proved require @groups.has_nothing_after(transaction.date())
  claim if succeeds { @has_recorded_sales(old self, transaction) }

  // A deal that leaves every stake as it was forfeits no loss and breaks no group.
  claim if succeeds and are_all_alike(@ownership.stakes, (old @ownership).stakes) {
    @is_unharmed_since(old self)
  } by {
    same_stakes_do_no_harm(self, old self, transaction)
  }

  spec before = @ownership.stakes
  change = @ownership.record(transaction.sales())
  @ledger.record(
    transaction.cause(),
    change,
    @ownership,
    @split_years,
    proof_only(before),
    proof_only(@threshold),
  )
  @groups.follow(transaction.date(), change, @ownership)
}

fn Assessment.record_loss(edit self, company: Str, year: Year, amount: Amount) {
  claim if succeeds { @has_recorded_loss(old self, company, year, amount) }

  continuity = Continuity.new(@threshold, @ownership.stakes_in(company))
  @ledger.add_loss(company, year, amount, continuity)
}

fn Assessment.record_profit(edit self, company: Str, year: Year, amount: Amount) {
  claim @has_recorded_profit(old self, company, year, amount)

  @ledger.add_profit(company, year, amount)
}

fn Assessment.use_own_losses(edit self, company: Str, year: Year) {
  claim @has_used_own_losses(old self, company, year)

  limit = @ledger.profits[(Text(company), year)].taxable()
  _ = @ledger.deduct(company, company, year, limit, :opened_since(earliest_date))
}

fn Assessment.rule_on(edit self, transfer: GroupTransfer) {
  proved require @groups.has_nothing_after(Event.group_transfer(transfer).date())
  claim @has_ruled_on(old self, transfer)

  ruling = pass_losses(edit @ledger, transfer, @groups)
  @rulings.push(ruling)
}
