// Why the look-through is right. Each row is an equation, and no step changes which interests
// balance them all. Everyone's balances the first rows, so the last ones add up to one. Each
// owner's stakes balance the last rows, so they balance the first, which came from the registers.
part of look_through

// Whether the interest in each company is what passes through its row of holders.
spec fn balances(interest: Interest, companies: [Text], rows: [Stakes]) -> Bool {
  rows.size == companies.size
    and every at, row in rows { interest.through(row) == interest.in_holder(companies[at]) }
}

// Whether the two say the same of every interest, and `rows` has no holder that `start` hasn't.
spec fn restates(rows: [Stakes], start: [Stakes], companies: [Text]) -> Bool {
  opaque
  (every interest: Interest {
    balances(interest, companies, rows) == balances(interest, companies, start)
  })
    and every name: Text {
      if has_holder(rows, name) { has_holder(start, name) }
    }
}

spec fn has_holder(rows: [Stakes], name: Text) -> Bool {
  any row in rows { row.has(name) }
}

spec fn is_index_of(index: Mentions<Int>, pending: Set<Text>, rows: [Stakes]) -> Bool {
  (every at, row in rows {
    every name, _ in row { not pending.has(name) or index.has(name, at) }
  })
    and every name: Text, at: Int {
      if index.has(name, at) { 0 <= at < rows.size }
    }
}

// Whether `row` is the register's holders, with each company that's settled replaced by its owners.
spec fn is_row_for(
  row: Stakes,
  shares: Register,
  pending: Set<Text>,
  stakes: Map<Text, Stakes>,
) -> Bool {
  opaque
  (every name, _ in row { may_hold(name, pending, stakes) }) and every interest: Interest {
    if agrees_with_settled(interest, pending, stakes) {
      interest.through(row) == shares.traced(interest)
    }
  }
}

spec fn may_hold(name: Text, pending: Set<Text>, stakes: Map<Text, Stakes>) -> Bool {
  pending.has(name)
    or not stakes.has(name)
    or any company, owners in stakes { not pending.has(company) and owners.has(name) }
}

spec fn agrees_with_settled(
  interest: Interest,
  pending: Set<Text>,
  stakes: Map<Text, Stakes>,
) -> Bool {
  every company, owners in stakes {
    pending.has(company) or interest.through(owners) == interest.in_holder(company)
  }
}

proof fn own_row_restates(rows: [Stakes], before: [Stakes], companies: [Text], at: Int) {
  require 0 <= at < companies.size, rows.size == companies.size, before.size == companies.size
  require every other, row in rows { other == at or identical(row, before[other]) }
  require every name, _ in rows[at] { before[at].has(name) }
  require every interest: Interest {
    (interest.through(rows[at]) == interest.in_holder(companies[at]))
      == (interest.through(before[at]) == interest.in_holder(companies[at]))
  }

  claim restates(rows, before, companies)
}

proof fn replacing_restates(rows: [Stakes], before: [Stakes], companies: [Text], at: Int) {
  require 0 <= at < companies.size, rows.size == companies.size, before.size == companies.size
  require not before[at].has(companies[at])
  require every other, row in rows { has_replaced(row, before[other], companies[at], before[at]) }
  claim restates(rows, before, companies) and not has_holder(rows, companies[at])
}

spec fn are_rows_for(
  rows: [Stakes],
  pending: Set<Text>,
  registers: Registers,
  stakes: Map<Text, Stakes>,
) -> Bool {
  rows.size == pending.size and every at, company in pending.keys() {
    registers.get(company) is some(shares) and is_row_for(rows[at], shares, pending, stakes)
  }
}

proof fn rows_start_whole(
  pending: Set<Text>,
  registers: Registers,
  stakes: Map<Text, Stakes>,
  rows: [Stakes],
) {
  require are_others_settled(pending, registers, stakes),
    are_rows_for(rows, pending, registers, stakes)
  claim balances(:everyone, pending.keys(), rows)
  claim every name: Text {
    if has_holder(rows, name) { pending.has(name) or not registers.has(name) }
  }

  prove every company, owners in stakes {
    pending.has(company) or Interest.everyone.through(owners) == rational.one()
  } by {
    everyone_has_the_total(owners)
  }

  prove every name: Text {
    if may_hold(name, pending, stakes) { pending.has(name) or not registers.has(name) }
  }

  prove every at, row in rows {
    Interest.everyone.through(row) == rational.one()
      and every name, _ in row { may_hold(name, pending, stakes) }
  } by {
    shares = registers[pending.keys()[at]]
    everyone_holds_all(shares)
  }
}

proof fn solution_is_looked_through(
  pending: Set<Text>,
  registers: Registers,
  before: Map<Text, Stakes>,
  stakes: Map<Text, Stakes>,
  start: [Stakes],
  rows: [Stakes],
) {
  require are_others_settled(pending, registers, before),
    are_rows_for(start, pending, registers, before)
  require rows.size == pending.size, restates(rows, start, pending.keys())
  require every at, company in pending.keys() {
    not has_holder(rows, company) and identical(stakes.get(company), some(rows[at]))
  }

  require every name: Text {
    pending.has(name) or identical(stakes.get(name), before.get(name))
  }

  claim every name: Text { stakes.has(name) == registers.has(name) }
  claim every company, _ in registers { is_looked_through(company, registers, stakes) }

  companies = pending.keys()
  prove every name: Text { stakes.has(name) == registers.has(name) }
  rows_start_whole(pending, registers, before, start)
  prove every name: Text {
    if has_holder(rows, name) { not registers.has(name) }
  }

  prove every row in rows {
    every owner, _ in row { not stakes.has(owner) }
  }

  prove every company, owners in before {
    pending.has(company) or every owner, _ in owners { not stakes.has(owner) }
  }

  prove every at, company in companies { is_looked_through(company, registers, stakes) } by {
    everyone_has_the_total(rows[at])
    prove every owner: Text {
      value_of(rows[at], owner) == registers[company].traced(:owner(owner, stakes))
    } by {
      interest = Interest.owner(owner, stakes)
      prove every other, row in rows {
        interest.through(row) == interest.in_holder(companies[other])
      } by {
        through_final_owners(row, owner, stakes)
      }

      prove balances(interest, companies, start)
      prove every settled, owners in before {
        pending.has(settled) or interest.through(owners) == interest.in_holder(settled)
      }

      unfold is_row_for(start[at], registers[company], pending, before)
    }
  }

  prove every company, shares in registers {
    pending.has(company) or is_looked_through(company, registers, stakes)
  } by {
    prove every owner: Text {
      shares.traced(:owner(owner, stakes)) == shares.traced(:owner(owner, before))
    } by {
      only_holders_matter(shares, :owner(owner, stakes), :owner(owner, before))
    }
  }
}
