// Exactly what each kind of event does to an assessment.
part of assessment

spec fn Assessment.has_applied(self, before: Assessment, event: Event) -> Bool {
  @threshold == before.threshold
    and @split_years == before.split_years
    and (event.changes_shares() or identical(@groups, before.groups))
    and match event {
      :share_split(split) => @has_recorded_share_split(before, split)
      :sales(transaction) => @has_recorded_sales(before, transaction)
      :loss(Result { company, year, income }) => @has_recorded_loss(before, company, year, -income)
      :profit(Result { company, year, income }) =>
        @has_recorded_profit(before, company, year, income)
      :year_end(company, year) => @has_used_own_losses(before, company, year)
      :group_transfer(transfer) => @has_ruled_on(before, transfer)
    }
}

// The company's shares are split, and every stake, loss and profit is as it was.
spec fn Assessment.has_recorded_share_split(self, before: Assessment, split: ShareSplit) -> Bool {
  @ownership.has_split_shares(before.ownership, split)
    and identical(@ledger, before.ledger)
    and @has_new_period(before, split.date)
}

// The shares have moved, the year is split if the case asks for that, and then every loss in every
// company has followed its owners' new stakes.
spec fn Assessment.has_recorded_sales(self, before: Assessment, transaction: Transaction) -> Bool {
  (cause, then) = (transaction.cause(), before.ownership.stakes)
  @ownership.has_recorded(before.ownership, transaction.sales())
    and @ledger.has_recorded(before.ledger, cause, @ownership.stakes, then, before.split_years)
    and @has_new_period(before, transaction.date())
}

spec fn Assessment.has_new_period(self, before: Assessment, start: Date) -> Bool {
  @groups.threshold == before.groups.threshold
    and identical(
      @groups.history,
      before.groups.history + [Period { start, ownership: @ownership }],
    )
}

spec fn Assessment.is_unharmed_since(self, before: Assessment) -> Bool {
  opaque
  (every company, losses in @ledger.losses {
    every at, loss in losses.by_year {
      before.ledger.losses.get(company) is some(had)
        and had.by_year.get(at) is some(was)
        and loss.forfeited() == was.forfeited()
    }
  })
    and every pair: (Text, Text), first: Date, last: Year {
      if first.year <= last and before.groups.were_a_group(pair, first, last) {
        @groups.were_a_group(pair, first, last)
      }
    }
}

// The loss is there in full, and is measured from its company's stakes at this moment.
spec fn Assessment.has_recorded_loss(
  self,
  before: Assessment,
  company: Text,
  year: Year,
  amount: Dollars,
) -> Bool {
  had = before.ledger.losses.get(company) else return false
  losses = @ledger.losses.get(company) else return false
  now = @ownership.stakes.get(company) else return false
  added = losses.by_year.last() else return false
  losses.have_gained(had, year, amount, added.continuity)
    and added.available() == amount
    and identical(added.continuity.opening, now)
    and identical(added.continuity.lowest, now)
    and @ledger.keeps_other_losses(before.ledger, company)
    and identical(@ledger.profits, before.ledger.profits)
    and identical(@ownership, before.ownership)
}

// The profit is there in full, with nothing deducted yet.
spec fn Assessment.has_recorded_profit(
  self,
  before: Assessment,
  company: Text,
  year: Year,
  amount: Dollars,
) -> Bool {
  profit = @ledger.profits.get((company, year)) else return false
  not before.ledger.profits.has((company, year))
    and profit.amount == amount
    and profit.deducted == 0
    and identical(@ledger.losses, before.ledger.losses)
    and @ledger.keeps_other_profits(before.ledger, (company, year))
    and identical(@ownership, before.ownership)
}

// What was left of the profit has taken all that it can of its company's own losses.
spec fn Assessment.has_used_own_losses(
  self,
  before: Assessment,
  company: Text,
  year: Year,
) -> Bool {
  amount = before.ledger.most_deductible(company, company, year, :opened_since(earliest_date))
  @ledger.has_deducted(before.ledger, company, company, year, :opened_since(earliest_date), amount)
    and identical(@ownership, before.ownership)
}

spec fn Assessment.has_ruled_on(self, before: Assessment, transfer: GroupTransfer) -> Bool {
  @rulings.last() is some(ruling)
    and has_passed_losses(@ledger, before.ledger, transfer, before.groups, ruling)
    and identical(@ownership, before.ownership)
}
