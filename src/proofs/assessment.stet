// What follows from the exact effect of each kind of event.
part of assessment

proof fn transaction_carries_on(
  after: Assessment,
  before: Assessment,
  transaction: Transaction,
  company: Text,
) {
  require after.has_recorded_sales(before, transaction)
  claim after.ledger.descends_from(before.ledger, company)

  sales_carry_on(
    after.ledger,
    before.ledger,
    transaction.cause(),
    after.ownership.stakes,
    before.ownership.stakes,
    before.split_years,
    company,
  )
}

proof fn company_carries_on(after: Assessment, before: Assessment, event: Event, company: Text) {
  require after.has_applied(before, event)
  claim after.ledger.losses.has(company) == before.ledger.losses.has(company)
  claim if after.ledger.losses.get(company) is some(losses)
      and before.ledger.losses.get(company) is some(had) {
    gained = if event is :loss(reported) and reported.company == company { 1 } else { 0 }
    losses.carry_on_from(had)
      and (event is :sales(_) or losses.by_year.size == had.by_year.size + gained)
  }

  if event is :sales(transaction) { transaction_carries_on(after, before, transaction, company) }
}

proof fn every_loss_carries_on(after: Assessment, before: Assessment, event: Event) {
  require after.has_applied(before, event)
  claim after.ledger.carries_on_from(before.ledger)

  prove every company, had in before.ledger.losses {
    after.ledger.losses.get(company) is some(losses) and losses.carry_on_from(had)
  } by {
    company_carries_on(after, before, event, company)
  }
}

proof fn every_result_is_kept(after: Assessment, before: Assessment, event: Event) {
  require after.has_applied(before, event), event.has_right_sign()
  claim every reported: Result {
    after.ledger.has_result(reported)
      == (before.ledger.has_result(reported) or event.reports(reported))
  } by {
    company_carries_on(after, before, event, reported.company)
    if event is :sales(transaction) {
      transaction_carries_on(after, before, transaction, reported.company)
    }
  }
}

proof fn shares_stay_accounted_for(
  after: Assessment,
  before: Assessment,
  event: Event,
  companies: [Company],
) {
  require after.has_applied(before, event), after.applied == before.applied + [event]
  require accounts_for_shares(before.ownership, companies, before.applied)
  claim accounts_for_shares(after.ownership, companies, after.applied)

  prove every company in companies {
    after.ownership.registers.get(company.name) is some(shares) and every holder: Text {
      is_due(shares, holder, shares_due(company, holder, after.applied))
    }
  } by {
    prove every holder: Text {
      after.ownership.registers.get(company.name) is some(shares)
        and is_due(shares, holder, shares_due(company, holder, after.applied))
    } by {
      holder_stays_accounted_for(after, before, event, company, holder)
    }
  }
}

proof fn holder_stays_accounted_for(
  after: Assessment,
  before: Assessment,
  event: Event,
  company: Company,
  holder: Text,
) {
  spec had = shares_due(company, holder, before.applied)

  require after.has_applied(before, event), after.applied == before.applied + [event]
  require before.ownership.registers.get(company.name) is some(was) and is_due(was, holder, had)

  claim after.ownership.registers.get(company.name) is some(shares)
    and is_due(shares, holder, shares_due(company, holder, after.applied))

  prove after.applied[..after.applied.size - 1] == before.applied
  was = before.ownership.registers[company.name]
  if event is :share_split(split) and split.company == company.name {
    rational.product_of_ratios(had.top, had.bottom, split.new_shares, split.old_shares)
  }

  if event is :sales(transaction) {
    sales = sales_in(company.name, transaction.sales())
    gained = bought_by(holder, sales) - sold_by(holder, sales)
    prove after.ownership.registers[company.name].has_recorded(was, sales)
    rational.whole_shift(
      was.held_by(holder),
      gained,
      value_of(was.fractions, holder),
      had.top,
      had.bottom,
    )
  }
}

proof fn shares_start_accounted_for(ownership: Ownership, companies: [Company]) {
  require every company in companies { has_opened(company, ownership.registers) }
  claim accounts_for_shares(ownership, companies, [])

  prove every number: Rational { number.plus(rational.zero()) == number }
}

proof fn only_changes_move_shares(company: Company, holder: Text, events: [Event]) {
  claim shares_due(company, holder, events.filter(event => event.changes_shares()))
    == shares_due(company, holder, events)

  if events.size > 0 {
    only_changes_move_shares(company, holder, events[..events.size - 1])
  }
}

proof fn history_stays_true(
  after: Assessment,
  before: Assessment,
  event: Event,
  companies: [Company],
) {
  require after.has_applied(before, event), after.applied == before.applied + [event]
  require before.has_true_history(companies),
    accounts_for_shares(after.ownership, companies, after.applied)
  claim after.has_true_history(companies)

  changes = after.applied.filter(applied => applied.changes_shares())
  prove every company: Company, holder: Text {
    shares_due(company, holder, changes) == shares_due(company, holder, after.applied)
  } by {
    only_changes_move_shares(company, holder, after.applied)
  }

  prove accounts_for_shares(after.ownership, companies, changes)
  unfold before.has_true_history(companies)
}

proof fn losses_stay_in_groups(after: Assessment, before: Assessment, event: Event, last: Int) {
  require after.has_applied(before, event), before.groups.has_nothing_after(event.date())
  require before.keeps_losses_in_groups(event.last_closed_year()), event.last_closed_year() <= last
  claim after.keeps_losses_in_groups(last)

  prove every giver, losses in after.ledger.losses {
    every at, loss in losses.by_year { is_kept_in_group(loss, giver, after.groups, last) }
  } by {
    if event is :sales(transaction) {
      transaction_carries_on(after, before, transaction, giver)
      had = before.ledger.losses[giver].by_year
      prove is_kept_in_group(
        had[min(at, had.size - 1)],
        giver,
        before.groups,
        event.last_closed_year(),
      )
      period = Period { start: event.date(), ownership: after.ownership }
      closed_years_stay_closed(loss, giver, after.groups, before.groups, period)
    } else {
      new_uses_are_in_group(after, before, event, giver, at)
    }
  }
}

proof fn new_uses_are_in_group(
  after: Assessment,
  before: Assessment,
  event: Event,
  giver: Text,
  at: Int,
) {
  require after.has_applied(before, event), event is not :sales(_)
  require if before.ledger.losses.get(giver) is some(had) and had.by_year.get(at) is some(was) {
    is_kept_in_group(was, giver, before.groups, event.last_closed_year())
  }

  claim if after.ledger.losses.get(giver) is some(losses) and losses.by_year.get(at) is some(loss) {
    is_kept_in_group(loss, giver, before.groups, event.last_closed_year())
  }

  company_carries_on(after, before, event, giver)
  if after.ledger.losses.get(giver) is some(losses) and losses.by_year.get(at) is some(loss) {
    had = before.ledger.losses[giver]
    if had.by_year.get(at) is some(was) and loss.uses != was.uses {
      match event {
        :year_end(company, year) => prove company == giver and loss.has_uses_of(was, giver, year, none)
        :group_transfer(transfer) => {
          prove transfer.giver == giver
            and loss.has_uses_of(was, transfer.taker, transfer.year, none)
          prove loss.year <= transfer.year
            and before.groups.were_a_group((giver, transfer.taker), loss.days.first, transfer.year)
        }
        :share_split(_) | :sales(_) | :loss(_) | :profit(_) => prove false
      }
    }
  }
}

// A sale can't change who was a group in the years before its own.
proof fn closed_years_stay_closed(
  loss: Loss,
  giver: Text,
  groups: Groups,
  before: Groups,
  period: Period,
) {
  require groups.threshold == before.threshold, identical(groups.history, before.history + [period])
  require before.has_nothing_after(period.start)
  require is_kept_in_group(loss, giver, before, period.start.year - 1)
  claim is_kept_in_group(loss, giver, groups, period.start.year - 1)
}

proof fn same_stakes_do_no_harm(after: Assessment, before: Assessment, transaction: Transaction) {
  require after.has_recorded_sales(before, transaction),
    before.groups.has_nothing_after(transaction.date())
  require are_all_alike(after.ownership.stakes, before.ownership.stakes)
  claim after.is_unharmed_since(before)

  same_stakes_forfeit_nothing(
    after.ledger,
    before.ledger,
    before.threshold,
    transaction.cause(),
    after.ownership.stakes,
    before.ownership.stakes,
    before.split_years,
  )

  groups = before.groups
  prove every pair: (Text, Text), first: Date, last: Year {
    if first.year <= last and groups.were_a_group(pair, first, last) {
      after.groups.were_a_group(pair, first, last)
    }
  } by {
    period = Period { start: transaction.date(), ownership: after.ownership }
    same_stakes_keep_a_group(groups.history, period, pair, groups.threshold, first, last)
  }
}
