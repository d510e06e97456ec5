// Why the look-through is right. Each row is an equation, and no step changes which interests
// balance them all. Each owner's stakes balance the last rows, so they balance the first, which
// came from the registers. What the owners had between them balances the first rows, so they have
// as much in the last.
part of look_through

// Whether the interest in each company is what passes through its row of holders.
spec fn balances(interest: Interest, companies: [Text], rows: [Stakes]) -> Bool {
  rows.size == companies.size
    and every at, row in rows { interest.through(row) == interest.in_holder(companies[at]) }
}

// Whether the two say the same of every interest, and `rows` has no holder that `start` hasn't.
spec fn restates(rows: [Stakes], start: [Stakes], companies: [Text]) -> Bool {
  opaque
  (every interest: Interest {
    balances(interest, companies, rows) == balances(interest, companies, start)
  })
    and every name: Text {
      if has_holder(rows, name) { has_holder(start, name) }
    }
}

spec fn has_holder(rows: [Stakes], name: Text) -> Bool {
  any row in rows { row.has(name) }
}

spec fn is_index_of(index: Mentions<Int>, pending: Set<Text>, rows: [Stakes]) -> Bool {
  (every at, row in rows {
    every name, _ in row { not pending.has(name) or index.has(name, at) }
  })
    and every name: Text, at: Int {
      if index.has(name, at) { 0 <= at < rows.size }
    }
}

// Whether rows that leave out all the other final owners lose none of the interest in a holder.
spec fn is_counted(
  interest: Interest,
  holder: Text,
  pending: Set<Text>,
  owners: Set<Text>,
  stakes: Map<Text, Stakes>,
) -> Bool {
  pending.has(holder)
    or owners.has(holder)
    or interest.in_holder(holder)
      == if stakes.get(holder) is some(all) {
        interest.among(all, owners.keys())
      } else {
        rational.zero()
      }
}

spec fn are_all_counted(
  interest: Interest,
  shares: Register,
  pending: Set<Text>,
  owners: Set<Text>,
  stakes: Map<Text, Stakes>,
) -> Bool {
  opaque
  every holder: Text {
    if shares.has_holder(holder) { is_counted(interest, holder, pending, owners, stakes) }
  }
}

// Whether `row` says what the register does, of any interest that it counts.
spec fn is_row_for(
  row: Stakes,
  shares: Register,
  pending: Set<Text>,
  owners: Set<Text>,
  stakes: Map<Text, Stakes>,
) -> Bool {
  opaque
  (every name, _ in row { pending.has(name) or owners.has(name) }) and every interest: Interest {
    if are_all_counted(interest, shares, pending, owners, stakes) {
      interest.through(row) == shares.traced(interest)
    }
  }
}

// The same, of just some of the register's holders.
spec fn has_credited(
  row: Stakes,
  shares: Register,
  holders: [Text],
  pending: Set<Text>,
  owners: Set<Text>,
  stakes: Map<Text, Stakes>,
) -> Bool {
  opaque
  every interest: Interest {
    if are_all_counted(interest, shares, pending, owners, stakes) {
      interest.through(row) == shares.traced_through(interest, holders)
    }
  }
}

proof fn credits_nobody(
  row: Stakes,
  shares: Register,
  pending: Set<Text>,
  owners: Set<Text>,
  stakes: Map<Text, Stakes>,
) {
  require row.is_empty()
  claim has_credited(row, shares, [], pending, owners, stakes)
}

// `passed` is the owners' stakes in the last holder, if that's a company that isn't pending.
proof fn credits_one_more(
  row: Stakes,
  before: Stakes,
  passed: Stakes,
  shares: Register,
  holders: [Text],
  pending: Set<Text>,
  owners: Set<Text>,
  stakes: Map<Text, Stakes>,
) {
  require holders.size > 0

  spec earlier = holders[..holders.size - 1]
  spec holder = holders[holders.size - 1]
  spec part = shares.part_held_by(holder)
  spec is_direct = pending.has(holder) or owners.has(holder)

  require shares.has_holder(holder), has_credited(before, shares, earlier, pending, owners, stakes)
  require is_direct
    or if stakes.get(holder) is some(all) {
      every name: Text {
        passed.get(name) == if owners.has(name) { all.get(name) } else { none }
      }
    } else {
      passed.is_empty()
    }

  require if is_direct {
    every interest: Interest {
      interest.through(row) == interest.through(before).plus(interest.through_part(holder, part))
    }
  } else if passed.is_empty() {
    identical(row, before)
  } else {
    every interest: Interest {
      interest.through(row) == interest.through(before).plus(part.times(interest.through(passed)))
    }
  }

  claim has_credited(row, shares, holders, pending, owners, stakes)

  unfold has_credited(before, shares, earlier, pending, owners, stakes)
  unfold has_credited(row, shares, holders, pending, owners, stakes)
  prove every interest: Interest {
    if are_all_counted(interest, shares, pending, owners, stakes) {
      interest.through(row) == shares.traced_through(interest, holders)
    }
  } by {
    unfold are_all_counted(interest, shares, pending, owners, stakes)
    through_last_holder(shares, interest, holders)
    prove is_counted(interest, holder, pending, owners, stakes)
    if not is_direct {
      if stakes.get(holder) is some(all) { through_is_among(interest, passed, all, owners.keys()) }
      if passed.is_empty() {
        unfold interest.through(passed)
        prove interest.through(passed) == rational.zero()
      }

      prove interest.in_holder(holder) == interest.through(passed)
      rational.zero_and_one(part)
      rational.zero_and_one(interest.through(before))
    }
  }
}

proof fn row_is_complete(
  row: Stakes,
  shares: Register,
  holders: [Text],
  pending: Set<Text>,
  owners: Set<Text>,
  stakes: Map<Text, Stakes>,
) {
  require are_distinct(holders), has_credited(row, shares, holders, pending, owners, stakes)
  require every name, _ in row { pending.has(name) or owners.has(name) }
  require every name: Text {
    if shares.has_holder(name) and (pending.has(name) or owners.has(name) or stakes.has(name)) {
      holders.has(name)
    }
  }

  claim is_row_for(row, shares, pending, owners, stakes)

  prove every interest: Interest {
    if are_all_counted(interest, shares, pending, owners, stakes) {
      interest.through(row) == shares.traced(interest)
    }
  } by {
    traced_through_some(shares, interest, holders)
  }
}

proof fn own_row_restates(rows: [Stakes], before: [Stakes], companies: [Text], at: Int) {
  require 0 <= at < companies.size, rows.size == companies.size, before.size == companies.size
  require every other, row in rows { other == at or identical(row, before[other]) }
  require every name, _ in rows[at] { before[at].has(name) }
  require every interest: Interest {
    (interest.through(rows[at]) == interest.in_holder(companies[at]))
      == (interest.through(before[at]) == interest.in_holder(companies[at]))
  }

  claim restates(rows, before, companies)
}

proof fn replacing_restates(rows: [Stakes], before: [Stakes], companies: [Text], at: Int) {
  require 0 <= at < companies.size, rows.size == companies.size, before.size == companies.size
  require not before[at].has(companies[at])
  require every other, row in rows { has_replaced(row, before[other], companies[at], before[at]) }
  claim restates(rows, before, companies) and not has_holder(rows, companies[at])
}

spec fn has_only(rows: [Stakes], pending: Set<Text>, owners: Set<Text>) -> Bool {
  rows.size == pending.size and every row in rows {
    every name, _ in row { owners.has(name) }
  }
}

spec fn is_counted_in_all(
  interest: Interest,
  pending: Set<Text>,
  owners: Set<Text>,
  registers: Registers,
  stakes: Map<Text, Stakes>,
) -> Bool {
  every company in pending.keys() {
    registers.get(company) is some(shares)
      and are_all_counted(interest, shares, pending, owners, stakes)
  }
}

spec fn agrees_with(interest: Interest, companies: [Text], registers: Registers) -> Bool {
  every company in companies {
    registers.get(company) is some(shares)
      and shares.traced(interest) == interest.in_holder(company)
  }
}

// Whether the rows say what the pending companies' registers do, of any interest that they count.
spec fn solves(
  rows: [Stakes],
  pending: Set<Text>,
  owners: Set<Text>,
  registers: Registers,
  stakes: Map<Text, Stakes>,
) -> Bool {
  opaque
  every interest: Interest {
    if is_counted_in_all(interest, pending, owners, registers, stakes) {
      balances(interest, pending.keys(), rows) == agrees_with(interest, pending.keys(), registers)
    }
  }
}

proof fn elimination_solves(
  rows: [Stakes],
  start: [Stakes],
  pending: Set<Text>,
  owners: Set<Text>,
  registers: Registers,
  stakes: Map<Text, Stakes>,
) {
  spec companies = pending.keys()

  require rows.size == pending.size, start.size == pending.size, restates(rows, start, companies)
  require every company in companies { not has_holder(rows, company) }
  require every at, company in companies {
    registers.get(company) is some(shares)
      and is_row_for(start[at], shares, pending, owners, stakes)
  }

  claim has_only(rows, pending, owners) and solves(rows, pending, owners, registers, stakes)

  prove every at, row in start {
    every name, _ in row { pending.has(name) or owners.has(name) }
  } by {
    unfold is_row_for(row, registers[companies[at]], pending, owners, stakes)
  }

  prove every name: Text {
    if has_holder(rows, name) { owners.has(name) }
  }

  prove every interest: Interest {
    if is_counted_in_all(interest, pending, owners, registers, stakes) {
      balances(interest, companies, rows) == agrees_with(interest, companies, registers)
    }
  } by {
    prove every at, company in companies {
      interest.through(start[at]) == registers[company].traced(interest)
    }
  }
}

// Whether these owners' stakes in the company are those in the row.
spec fn has_row(stakes: Map<Text, Stakes>, company: Text, owners: Set<Text>, row: Stakes) -> Bool {
  stakes.get(company) is some(now) and every name in owners { now.get(name) == row.get(name) }
}

// Whether `stakes` is `before` with the rows that solve the pending companies put in.
spec fn has_solution(
  rows: [Stakes],
  pending: Set<Text>,
  owners: Set<Text>,
  registers: Registers,
  before: Map<Text, Stakes>,
  stakes: Map<Text, Stakes>,
) -> Bool {
  has_only(rows, pending, owners)
    and solves(rows, pending, owners, registers, before)
    and (every owner in owners { not registers.has(owner) })
    and (every name: Text { stakes.has(name) == registers.has(name) })
    and (every name: Text {
      pending.has(name) or identical(stakes.get(name), before.get(name))
    })
    and every at, company in pending.keys() { has_row(stakes, company, owners, rows[at]) }
}

proof fn solved_owner_is_right(
  rows: [Stakes],
  pending: Set<Text>,
  owners: Set<Text>,
  registers: Registers,
  before: Map<Text, Stakes>,
  stakes: Map<Text, Stakes>,
  owner: Text,
) {
  require has_solution(rows, pending, owners, registers, before, stakes), owners.has(owner)
  claim agrees_with(:owner(owner, stakes), pending.keys(), registers)

  interest = Interest.owner(owner, stakes)
  prove every holder: Text { is_counted(interest, holder, pending, owners, before) } by {
    if before.get(holder) is some(all) { among_final_owners(all, owners.keys(), owner, stakes) }
  }

  prove every company in pending.keys() {
    are_all_counted(interest, registers[company], pending, owners, before)
  } by {
    unfold are_all_counted(interest, registers[company], pending, owners, before)
  }

  prove every at, row in rows {
    interest.through(row) == interest.in_holder(pending.keys()[at])
  } by {
    prove has_row(stakes, pending.keys()[at], owners, row)
    through_final_owners(row, owner, stakes)
  }

  prove balances(interest, pending.keys(), rows)
  prove is_counted_in_all(interest, pending, owners, registers, before)
  unfold solves(rows, pending, owners, registers, before)
}

proof fn opening_is_looked_through(
  rows: [Stakes],
  pending: Set<Text>,
  owners: Set<Text>,
  registers: Registers,
  empty: Map<Text, Stakes>,
  stakes: Map<Text, Stakes>,
) {
  spec companies = pending.keys()

  require empty.is_empty(), are_all_listed(owners, registers)
  require every name: Text { pending.has(name) == registers.has(name) }
  require has_only(rows, pending, owners), solves(rows, pending, owners, registers, empty)
  require every at, company in companies { identical(stakes.get(company), some(rows[at])) }
  require every name, _ in stakes { pending.has(name) }

  claim are_looked_through(registers, stakes)

  prove every name: Text { stakes.has(name) == registers.has(name) }
  prove has_solution(rows, pending, owners, registers, empty, stakes)
  prove every company in companies {
    are_all_counted(:everyone, registers[company], pending, owners, empty)
      and registers[company].traced(:everyone) == rational.one()
  } by {
    everyone_holds_all(registers[company])
  }

  prove balances(:everyone, companies, rows) by {
    prove agrees_with(:everyone, companies, registers)
  }

  prove every _, theirs in stakes {
    every name, _ in theirs { owners.has(name) }
  }

  prove every at, company in companies { is_looked_through(company, registers, stakes) } by {
    everyone_has_the_total(rows[at])
    prove every owner: Text {
      registers.has(owner)
        or value_of(rows[at], owner) == registers[company].traced(:owner(owner, stakes))
    } by {
      if owners.has(owner) {
        solved_owner_is_right(rows, pending, owners, registers, empty, stakes, owner)
      } else if not registers.has(owner) {
        traces_nothing(registers[company], :owner(owner, stakes))
      }
    }
  }
}

// The owners have as much between them as they had.
proof fn solved_owners_keep_their_total(
  rows: [Stakes],
  pending: Set<Text>,
  owners: Set<Text>,
  registers: Registers,
  before: Map<Text, Stakes>,
  at: Int,
) {
  spec names = owners.keys()

  require has_only(rows, pending, owners), solves(rows, pending, owners, registers, before)
  require is_right_but_for(pending, owners, registers, before), 0 <= at < pending.size

  claim before.get(pending.keys()[at]) is some(had)
    and total_among(rows[at], names) == total_among(had, names)

  unfold is_right_but_for(pending, owners, registers, before)
  interest = Interest.owners(names, before)
  prove every name in names { not before.has(name) }
  prove every holder: Text { is_counted(interest, holder, pending, owners, before) } by {
    if before.get(holder) is some(all) { among_themselves(all, names, before) }
  }

  prove every company in pending.keys() {
    are_others_right(company, owners, registers, before)
      and are_all_counted(interest, registers[company], pending, owners, before)
  } by {
    unfold are_all_counted(interest, registers[company], pending, owners, before)
  }

  prove is_counted_in_all(interest, pending, owners, registers, before)
  prove agrees_with(interest, pending.keys(), registers)
  prove balances(interest, pending.keys(), rows) by {
    unfold solves(rows, pending, owners, registers, before)
  }

  through_is_among(interest, rows[at], rows[at], names)
  among_themselves(rows[at], names, before)
}

spec fn keeps_others(
  stakes: Map<Text, Stakes>,
  before: Map<Text, Stakes>,
  owners: Set<Text>,
) -> Bool {
  every company, now in stakes {
    before.get(company) is some(was)
      and every name: Text { owners.has(name) or now.get(name) == was.get(name) }
  }
}

proof fn pending_is_looked_through(
  rows: [Stakes],
  pending: Set<Text>,
  owners: Set<Text>,
  registers: Registers,
  before: Map<Text, Stakes>,
  stakes: Map<Text, Stakes>,
  at: Int,
) {
  require has_solution(rows, pending, owners, registers, before, stakes),
    keeps_others(stakes, before, owners)
  require is_right_but_for(pending, owners, registers, before), 0 <= at < pending.size
  claim is_looked_through(pending.keys()[at], registers, stakes)

  (company, names) = (pending.keys()[at], owners.keys())
  prove are_others_right(company, owners, registers, before)
      and every name, _ in before { registers.has(name) } by {
    unfold is_right_but_for(pending, owners, registers, before)
  }

  prove has_row(stakes, company, owners, rows[at])
  (now, had, shares) = (stakes[company], before[company], registers[company])
  solved_owners_keep_their_total(rows, pending, owners, registers, before, at)
  prove total_among(now, names) == total_among(rows[at], names) by {
    unfold total_among(now, names)
    unfold total_among(rows[at], names)
    prove names.map(name => value_of(now, name)) == names.map(name => value_of(rows[at], name))
  }

  total_is_kept(now, had, names)
  prove every owner, _ in now { not registers.has(owner) }
  prove every owner: Text {
    registers.has(owner) or value_of(now, owner) == shares.traced(:owner(owner, stakes))
  } by {
    if owners.has(owner) {
      solved_owner_is_right(rows, pending, owners, registers, before, stakes, owner)
    } else {
      only_holders_matter(shares, :owner(owner, stakes), :owner(owner, before))
    }
  }
}

proof fn update_is_looked_through(
  rows: [Stakes],
  pending: Set<Text>,
  owners: Set<Text>,
  registers: Registers,
  before: Map<Text, Stakes>,
  stakes: Map<Text, Stakes>,
  former: Map<Text, Stakes>,
) {
  require has_only(rows, pending, owners), solves(rows, pending, owners, registers, before)
  require is_right_but_for(pending, owners, registers, before)
  require have_renewed(stakes, before, owners, former),
    every name: Text { former.has(name) == pending.has(name) }
  require every at, company in pending.keys() { has_row(stakes, company, owners, rows[at]) }
  claim are_looked_through(registers, stakes)

  prove every name: Text { stakes.has(name) == registers.has(name) }
  prove every at, company in pending.keys() { is_looked_through(company, registers, stakes) } by {
    pending_is_looked_through(rows, pending, owners, registers, before, stakes, at)
  }

  prove every company, shares in registers {
    pending.has(company) or is_looked_through(company, registers, stakes)
  } by {
    if not pending.has(company) {
      prove every owner: Text {
        shares.traced(:owner(owner, stakes)) == shares.traced(:owner(owner, before))
      } by {
        only_holders_matter(shares, :owner(owner, stakes), :owner(owner, before))
      }
    }
  }
}
