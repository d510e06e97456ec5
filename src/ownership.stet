// Looks through holding companies to the final owners.
part proofs/ownership

import graph
import ./facts { Company, Sale }
import ./problem { Problem }
import ./rational
import ./register { Register, everyone_holds_all, only_holders_matter, through_parts }
import ./stakes {
  Interest, Stakes, add_part_of, add_stake, add_up_to_one, drop_own_shares, everyone_has_the_total,
  has_replaced, replace_holder, through_final_owners, value_of,
}

type Registers = Map<Text, Register>

pub type Ownership {
  final_owners: Set<Text>,
  pub readonly registers: Registers,
  pub readonly stakes: Map<Text, Stakes>,
}
  // Every company's stakes agree with the registers as they are now.
  claim every name: Text { @stakes.has(name) == @registers.has(name) }
  claim every company, _ in @registers { is_looked_through(company, @registers, @stakes) }

// A company's stakes add up to one, and none belongs to a company. Each owner's is what they hold
// directly, plus their stake in each holding company times that company's part of the shares.
spec fn is_looked_through(company: Text, registers: Registers, stakes: Map<Text, Stakes>) -> Bool {
  owners = stakes.get(company) else return false
  shares = registers.get(company) else return false
  add_up_to_one(owners)
    and (every owner, _ in owners { not registers.has(owner) })
    and every owner: Text {
      registers.has(owner) or value_of(owners, owner) == shares.traced(:owner(owner, stakes))
    }
}

// Final owners have to be listed, or a misspelled holding company would be taken for one.
pub fn Ownership.new(final_owners: [Text], companies: [Company]) -> Ownership {
  claim if succeeds {
    every company in companies { has_opened(company, result.registers) }
  }

  listed = final_owners + companies.map(company => company.name)
  names = distinct_names(listed)

  var registers = Registers()
  for company in companies {
    for holder, _ in company.shares {
      if not names.has(holder) { fail Problem.unknown_holder(holder) }
    }

    registers[company.name] = Register.of(company)
  }

  var stakes = Map<Text, Stakes>()
  look_through(Set.of(registers.keys()), registers, edit stakes)
  Ownership { final_owners: Set.of(final_owners), registers, stakes }
}

spec fn has_opened(company: Company, registers: Registers) -> Bool {
  registers.get(company.name) is some(shares) and identical(shares.holdings, company.shares)
}

fn distinct_names(listed: [Text]) -> Set<Text> {
  claim if succeeds {
    every later in 0..listed.size {
      every earlier in 0..later { listed[earlier] != listed[later] }
    }
  }

  var names = Set<Text>()
  for name in listed {
    if names.has(name) { fail Problem.repeated_name(name) }
    names.add(name)
  }

  names
}

pub fn Ownership.has_company(self, name: Str) -> Bool { @registers.has(name) }

// The final owners' stakes in a company.
pub fn Ownership.stakes_in(self, company: Str) -> read Stakes {
  claim add_up_to_one(result) and identical(@stakes.get(company), some(result))

  @stakes.get(company) else panic("the caller has checked the company's name")
}

// Whether the sale is in its company's register, and the other registers are as they were.
pub spec fn Ownership.has_recorded(self, before: Ownership, sale: Sale) -> Bool {
  sold = @registers.get(sale.company) else return false
  was = before.registers.get(sale.company) else return false
  sold.has_recorded(was, sale) and every other: Text {
    other == sale.company or identical(@registers.get(other), before.registers.get(other))
  }
}

// Returns the companies whose final owners may have changed: the one that was sold, and all that it
// holds at any depth.
pub fn Ownership.record(edit self, sale: Sale) -> Set<Text> {
  claim if succeeds { @has_recorded(old self, sale) }
  claim if fails {
    identical(@stakes, old @stakes)
      and every name: Text { identical(@registers.get(name), (old @registers).get(name)) }
  }

  claim if succeeds {
    every name: Text {
      if result.has(name) {
        @stakes.has(name)
      } else {
        identical(@stakes.get(name), (old @stakes).get(name))
      }
    }
  }

  for holder in [sale.seller, sale.buyer] {
    if not @final_owners.has(holder) and not @has_company(holder) {
      fail Problem.unknown_holder(holder)
    }
  }

  edit sold = @registers.get(sale.company) else fail Problem.unknown_company(sale.company)
  unsold = copy sold
  sold.record(sale)
  affected = companies_under(sale.company, @registers)
  proof unaffected_are_settled(old self, @registers, affected)
  look_through(affected, @registers, edit @stakes) catch problem {
    @registers[sale.company] = unsold
    fail problem
  }

  affected
}

// A company, and all that it holds at any depth.
fn companies_under(company: Text, registers: Registers) -> Set<Text> {
  claim result.has(company) and every name in result { name == company or registers.has(name) }
  claim every name, shares in registers {
    result.has(name) or every holder, _ in shares.holdings { not result.has(holder) }
  }

  graph.reachable([company], holder => companies_held_by(holder, registers))
}

fn companies_held_by(holder: Str, registers: Registers) -> List<Text> {
  claim every name in result { registers.has(name) }
  claim every name, shares in registers {
    if shares.holdings.has(holder) { result.has(name) }
  }

  registers.filter_map((name, shares) => if shares.held_by(holder) > 0 { Text(name) } else { none })
}

// Whether the stakes in every company that isn't `pending` are right, and depend on none that is.
spec fn are_others_settled(
  pending: Set<Text>,
  registers: Registers,
  stakes: Map<Text, Stakes>,
) -> Bool {
  (every name in pending { registers.has(name) })
    and (every name, _ in stakes { registers.has(name) })
    and every company, shares in registers {
      pending.has(company)
        or (is_looked_through(company, registers, stakes)
          and every holder, _ in shares.holdings { not pending.has(holder) })
    }
}

// Works out the stakes in the `pending` companies afresh.
fn look_through(pending: Set<Text>, registers: Registers, edit stakes: Map<Text, Stakes>) {
  proved require are_others_settled(pending, registers, stakes)
  claim if fails { identical(stakes, old stakes) }
  claim every name: Text {
    pending.has(name) or identical(stakes.get(name), (old stakes).get(name))
  }

  claim if succeeds {
    every name: Text { stakes.has(name) == registers.has(name) }
  }

  claim if succeeds {
    every company, _ in registers { is_looked_through(company, registers, stakes) }
  }

  companies = pending.keys()
  var rows = companies.map(company => holders_among(registers[company], pending, stakes))
  spec start = rows
  proof rows_start_whole(pending, registers, stakes, start)
  eliminate(companies, edit rows)
  for at, company in companies {
    invariant every done in 0..at { identical(stakes.get(companies[done]), some(rows[done])) }
    invariant every name: Text {
      pending.has(name) or identical(stakes.get(name), (old stakes).get(name))
    }

    stakes[company] = rows[at]
  }

  proof solution_is_looked_through(pending, registers, old stakes, stakes, start, rows)
}

// Whether the interest in each company is what passes through its row of holders.
spec fn balances(interest: Interest, companies: [Text], rows: [Stakes]) -> Bool {
  rows.size == companies.size
    and every at, row in rows { interest.through(row) == interest.in_holder(companies[at]) }
}

// Whether the two say the same of every interest, and `rows` has no holder that `start` hasn't.
spec fn restates(rows: [Stakes], start: [Stakes], companies: [Text]) -> Bool {
  opaque
  (every interest: Interest {
    balances(interest, companies, rows) == balances(interest, companies, start)
  })
    and every name: Text {
      if has_holder(rows, name) { has_holder(start, name) }
    }
}

spec fn has_holder(rows: [Stakes], name: Text) -> Bool {
  any row in rows { row.has(name) }
}

// Gauss-Jordan elimination: each company in turn is replaced by its own holders, wherever it's a
// holder. Unlike following each chain, this gives an exact answer when companies hold each other.
fn eliminate(companies: [Text], edit rows: List<Stakes>) {
  proved require balances(:everyone, companies, rows)
  claim rows.size == companies.size
  claim if succeeds { restates(rows, old rows, companies) }
  claim if succeeds {
    every company in companies { not has_holder(rows, company) }
  }

  for at in 0..companies.size {
    // The rows still say what they did at first, without naming the companies that are done.
    invariant restates(rows, old rows, companies)
      and every done in 0..at { not has_holder(rows, companies[done]) }

    eliminate_one(companies, at, edit rows)
  }
}

fn eliminate_one(companies: [Text], at: Size, edit rows: List<Stakes>) {
  proved require at < companies.size, balances(:everyone, companies, rows)
  claim rows.size == companies.size
  claim if succeeds {
    restates(rows, old rows, companies) and not has_holder(rows, companies[at])
  }

  drop_own_shares(edit rows[at], companies[at])
  spec before = rows
  proof own_row_restates(before, old rows, companies, at)
  holders = copy rows[at]
  for edit row in rows { replace_holder(edit row, companies[at], holders) }

  proof replacing_restates(rows, before, companies, at)
}

// Whether `row` is the register's holders, with each company that's settled replaced by its owners.
spec fn is_row_for(
  row: Stakes,
  shares: Register,
  pending: Set<Text>,
  stakes: Map<Text, Stakes>,
) -> Bool {
  opaque
  (every name, _ in row { may_hold(name, pending, stakes) }) and every interest: Interest {
    if agrees_with_settled(interest, pending, stakes) {
      interest.through(row) == shares.traced(interest)
    }
  }
}

spec fn may_hold(name: Text, pending: Set<Text>, stakes: Map<Text, Stakes>) -> Bool {
  pending.has(name)
    or not stakes.has(name)
    or any company, owners in stakes { not pending.has(company) and owners.has(name) }
}

spec fn agrees_with_settled(
  interest: Interest,
  pending: Set<Text>,
  stakes: Map<Text, Stakes>,
) -> Bool {
  every company, owners in stakes {
    pending.has(company) or interest.through(owners) == interest.in_holder(company)
  }
}

// A company's holders, with each holding company that isn't `pending` replaced by its final owners.
fn holders_among(shares: Register, pending: Set<Text>, stakes: Map<Text, Stakes>) -> Stakes {
  claim is_row_for(result, shares, pending, stakes) by {
    unfold is_row_for(result, shares, pending, stakes)
  }

  var holders = Stakes()
  parts = shares.parts()
  for at, (holder, part) in parts {
    invariant every name: Text {
      if holders.has(name) { may_hold(name, pending, stakes) }
    }

    invariant every interest: Interest {
      if agrees_with_settled(interest, pending, stakes) {
        interest.through(holders) == through_parts(interest, parts[..at])
      }
    }

    if not pending.has(holder) and stakes.get(holder) is some(owners) {
      add_part_of(edit holders, part, owners)
    } else {
      add_stake(edit holders, holder, part)
    }
  }

  holders
}
