// The terms in which `assess` makes its claims about a whole case.
part of assessment

// Whether the history has the opening ownership, and then that after each sale, deal or share
// split, on its date.
spec fn Assessment.has_true_history(self, companies: [Company]) -> Bool {
  opaque
  changes = @applied.filter(event => event.changes_shares())
  @groups.history.size == changes.size + 1 and every at, period in @groups.history {
    period.start == (changes.get(at - 1)?.date() else earliest_date)
      and accounts_for_shares(period.ownership, companies, changes[..at])
  }
}

spec fn Assessment.keeps_losses_in_groups(self, last: Int) -> Bool {
  opaque
  every giver, losses in @ledger.losses {
    every loss in losses.by_year { is_kept_in_group(loss, giver, @groups, last) }
  }
}

// Whether each other company that used the loss did so in a year up to `last`, and was a group with
// the giver for all of that year, and from the opening of the loss to the end of it.
spec fn is_kept_in_group(loss: Loss, giver: Text, groups: Groups, last: Int) -> Bool {
  every use in loss.uses {
    use.company == giver
      or (loss.year <= use.year <= last
        and groups.were_a_group((giver, use.company), loss.days.first, use.year)
        and groups.were_a_group((giver, use.company), first_day_of(use.year), use.year))
  }
}

spec fn accounts_for_shares(ownership: Ownership, companies: [Company], events: [Event]) -> Bool {
  opaque
  every company in companies {
    ownership.registers.get(company.name) is some(shares)
      and every holder: Text { is_due(shares, holder, shares_due(company, holder, events)) }
  }
}

spec fn is_due(shares: Register, holder: Text, due: Terms) -> Bool {
  due.top >= 0
    and due.bottom > 0
    and shares.exactly_held_by(holder) == rational.ratio(due.top, due.bottom)
}

// A holder's opening shares, with each sale added or taken off and each split multiplied in, in
// turn.
spec fn shares_due(company: Company, holder: Text, events: [Event]) -> Terms {
  claim result.bottom > 0

  last = events.last() else return Terms { top: company.shares.get(holder) else 0, bottom: 1 }
  had = shares_due(company, holder, events[..events.size - 1])
  match last {
    :share_split(split) if split.company == company.name => Terms {
      top: had.top * split.new_shares,
      bottom: had.bottom * split.old_shares,
    }
    :sales(transaction) => {
      sales = sales_in(company.name, transaction.sales())
      gained = bought_by(holder, sales) - sold_by(holder, sales)
      Terms { top: had.top + gained * had.bottom, bottom: had.bottom }
    }
    else => had
  }
}
