// Looks through holding companies to the final owners.
part proofs/look_through

import ./mentions { Mentions }
import ./rational
import ./register {
  Register, everyone_holds_all, only_holders_matter, through_last_holder, traced_through_some,
  traces_nothing,
}
import ./registers { Registers }
import ./stakes {
  Interest, Stakes, add_part_of, add_stake, add_up_to_one, drop_own_shares, everyone_has_the_total,
  has_replaced, renew, replace_holder, stakes_of, through_final_owners, value_of, has_renewed,
  among_final_owners, among_themselves, through_is_among, total_among, total_is_kept,
}
import ./totals { are_distinct }

// A company's stakes add up to one, and none belongs to a company. Each owner's is what they hold
// directly, plus their stake in each holding company times that company's part of the shares.
pub spec fn is_looked_through(
  company: Text,
  registers: Registers,
  stakes: Map<Text, Stakes>,
) -> Bool {
  owners = stakes.get(company) else return false
  shares = registers.get(company) else return false
  add_up_to_one(owners)
    and (every owner, _ in owners { not registers.has(owner) })
    and every owner: Text {
      registers.has(owner) or value_of(owners, owner) == shares.traced(:owner(owner, stakes))
    }
}

pub spec fn are_looked_through(registers: Registers, stakes: Map<Text, Stakes>) -> Bool {
  (every name: Text { stakes.has(name) == registers.has(name) })
    and every company, _ in registers { is_looked_through(company, registers, stakes) }
}

// Whether the stakes in every company that isn't `pending` are right, and depend on none that is.
pub spec fn are_others_settled(
  pending: Set<Text>,
  registers: Registers,
  stakes: Map<Text, Stakes>,
) -> Bool {
  (every name in pending { registers.has(name) })
    and (every name, _ in stakes { registers.has(name) })
    and every company, shares in registers {
      pending.has(company)
        or (is_looked_through(company, registers, stakes)
          and every holder in pending { not shares.has_holder(holder) })
    }
}

// Whether only these owners' stakes in the `pending` companies can be out of date, and what they
// have between them is right.
pub spec fn is_right_but_for(
  pending: Set<Text>,
  owners: Set<Text>,
  registers: Registers,
  stakes: Map<Text, Stakes>,
) -> Bool {
  opaque
  are_others_settled(pending, registers, stakes)
    and (every owner in owners { not registers.has(owner) })
    and every company in pending { are_others_right(company, owners, registers, stakes) }
}

pub spec fn are_others_right(
  company: Text,
  owners: Set<Text>,
  registers: Registers,
  stakes: Map<Text, Stakes>,
) -> Bool {
  had = stakes.get(company) else return false
  shares = registers.get(company) else return false
  add_up_to_one(had)
    and (every owner, _ in had { not registers.has(owner) })
    and total_among(had, owners.keys()) == shares.traced(:owners(owners.keys(), stakes))
    and every owner: Text {
      registers.has(owner)
        or owners.has(owner)
        or value_of(had, owner) == shares.traced(:owner(owner, stakes))
    }
}

pub spec fn has_every_parent(parents: Mentions<Text>, registers: Registers) -> Bool {
  every name, shares in registers {
    every holder, _ in registers {
      if shares.has_holder(holder) { parents.has(name, holder) }
    }
  }
}

pub spec fn are_all_listed(owners: Set<Text>, registers: Registers) -> Bool {
  (every owner in owners { not registers.has(owner) }) and every _, shares in registers {
    every holder: Text {
      if shares.has_holder(holder) { owners.has(holder) or registers.has(holder) }
    }
  }
}

// Whether no stakes have changed but those of these owners in the companies in `former`, which has
// what they had.
pub spec fn have_renewed(
  now: Map<Text, Stakes>,
  before: Map<Text, Stakes>,
  owners: Set<Text>,
  former: Map<Text, Stakes>,
) -> Bool {
  every company: Text {
    if former.get(company) is some(had) {
      now.get(company) is some(stakes)
        and before.get(company) is some(was)
        and has_renewed(stakes, was, owners, had)
    } else {
      identical(now.get(company), before.get(company))
    }
  }
}

// Works out every final owner's stake in every company.
pub fn opening_stakes(
  owners: Set<Text>,
  registers: Registers,
  parents: Mentions<Text>,
) -> Map<Text, Stakes> {
  proved require are_all_listed(owners, registers), has_every_parent(parents, registers)
  claim if succeeds { are_looked_through(registers, result) }

  pending = Set.of(registers.keys())
  var stakes = Map<Text, Stakes>()
  spec empty = stakes
  rows = solve(pending, owners, registers, parents, stakes)
  spec solved = rows
  for at, row in take rows {
    invariant every done in 0..at {
      identical(stakes.get(pending.keys()[done]), some(solved[done]))
    }

    stakes[pending.key_at(at)] = row
  }

  proof opening_is_looked_through(solved, pending, owners, registers, empty, stakes)
  stakes
}

// Works out afresh these owners' stakes in the `pending` companies, and returns those that they
// had.
pub fn update_stakes(
  pending: Set<Text>,
  owners: Set<Text>,
  registers: Registers,
  parents: Mentions<Text>,
  edit stakes: Map<Text, Stakes>,
) -> Map<Text, Stakes> {
  proved require is_right_but_for(pending, owners, registers, stakes),
    has_every_parent(parents, registers)
  claim if fails { identical(stakes, old stakes) }
  claim if succeeds { have_renewed(stakes, old stakes, owners, result) }
  claim if succeeds { are_looked_through(registers, stakes) }

  proof unfold is_right_but_for(pending, owners, registers, stakes)
  spec companies = pending.keys()
  rows = solve(pending, owners, registers, parents, stakes)
  spec solved = rows
  var former = Map<Text, Stakes>()
  for at, row in take rows {
    invariant have_renewed(stakes, old stakes, owners, former)
    invariant every name: Text { former.has(name) == companies[..at].has(name) }
    invariant every done in 0..at { has_row(stakes, companies[done], owners, solved[done]) }

    company = pending.key_at(at)
    former[company] = renew(edit stakes[company], owners, row)
  }

  proof update_is_looked_through(solved, pending, owners, registers, old stakes, stakes, former)
  former
}

// These owners' stakes in each `pending` company, given their `stakes` in the others. One owner's
// stakes don't depend on another's, so the rest of the owners can be left out.
fn solve(
  pending: Set<Text>,
  owners: Set<Text>,
  registers: Registers,
  parents: Mentions<Text>,
  stakes: Map<Text, Stakes>,
) -> List<Stakes> {
  proved require has_every_parent(parents, registers)
  proved require every name: Text {
    registers.has(name) == (pending.has(name) or stakes.has(name))
  }

  claim if succeeds {
    has_only(result, pending, owners) and solves(result, pending, owners, registers, stakes)
  }

  var rows = List<Stakes>()
  for at, company in pending.keys() {
    invariant rows.size == at and every done, row in rows {
      is_row_for(row, registers[pending.keys()[done]], pending, owners, stakes)
    }

    shares = registers[company]
    rows.push(
      row_for(shares, holders_to_visit(company, shares, owners, parents), pending, owners, stakes)
    )
  }

  spec start = rows
  eliminate(pending, edit rows)
  proof elimination_solves(rows, start, pending, owners, registers, stakes)
  rows
}

// Only these owners and companies matter. A long register isn't searched for them.
fn holders_to_visit(
  company: Str,
  shares: Register,
  owners: Set<Text>,
  parents: Mentions<Text>,
) -> List<Text> {
  claim are_distinct(result) and every name in result { shares.has_holder(name) }
  claim every name: Text {
    if shares.has_holder(name) and (owners.has(name) or parents.has(company, name)) {
      result.has(name)
    }
  }

  if shares.holdings.size + shares.fractions.size <= owners.size + parents.count(company) {
    return shares.holders()
  }

  parents.of(company).union(owners).keys().filter(name => shares.has_holder(name))
}

// Gauss-Jordan elimination: each company in turn is replaced by its own holders, wherever it's a
// holder. Unlike following each chain, this gives an exact answer when companies hold each other.
fn eliminate(pending: Set<Text>, edit rows: List<Stakes>) {
  spec companies = pending.keys()

  proved require rows.size == companies.size
  claim rows.size == companies.size
  claim if succeeds { restates(rows, old rows, companies) }
  claim if succeeds {
    every company in companies { not has_holder(rows, company) }
  }

  var index = index_of(pending, rows)
  for at in 0..pending.size {
    // The rows still say what they did at first, without naming the companies that are done.
    invariant restates(rows, old rows, companies)
      and every done in 0..at { not has_holder(rows, companies[done]) }

    eliminate_one(pending, at, edit rows, edit index)
  }
}

// The rows in which each pending company is a holder.
fn index_of(pending: Set<Text>, rows: [Stakes]) -> Mentions<Int> {
  claim is_index_of(result, pending, rows)

  var index = Mentions<Int>.new()
  for at, row in rows { index.add(row.keys().filter(name => pending.has(name)), at) }
  index
}

fn eliminate_one(pending: Set<Text>, at: Size, edit rows: List<Stakes>, edit index: Mentions<Int>) {
  spec companies = pending.keys()

  proved require at < companies.size, rows.size == companies.size, is_index_of(index, pending, rows)
  claim rows.size == companies.size and is_index_of(index, pending, rows)
  claim if succeeds {
    restates(rows, old rows, companies) and not has_holder(rows, companies[at])
  }

  company = pending.key_at(at)
  drop_own_shares(edit rows[at], company)
  spec before = rows
  proof own_row_restates(before, old rows, companies, at)  // Its row still says the same.
  holders = copy rows[at]
  replace_everywhere(company, holders, pending, edit rows, edit index)
  proof replacing_restates(rows, before, companies, at)
  index.forget(company)
}

fn replace_everywhere(
  company: Text,
  holders: Stakes,
  pending: Set<Text>,
  edit rows: List<Stakes>,
  edit index: Mentions<Int>,
) {
  proved require pending.has(company), is_index_of(index, pending, rows)
  claim rows.size == old rows.size and is_index_of(index, pending, rows)
  claim every at, row in rows { has_replaced(row, (old rows)[at], company, holders) }

  places = index.of(company).keys()
  for done, place in places {
    invariant rows.size == old rows.size and is_index_of(index, pending, rows)
    invariant every at, row in rows {
      if places[..done].has(at) {
        has_replaced(row, (old rows)[at], company, holders)
      } else {
        identical(row, (old rows)[at])
      }
    }

    replace_holder(edit rows[place], company, holders)
    index.add(holders.keys().filter(name => pending.has(name)), place)
  }
}

// The parts that these owners and the `pending` companies hold, directly or through other
// companies.
fn row_for(
  shares: Register,
  holders: [Text],
  pending: Set<Text>,
  owners: Set<Text>,
  stakes: Map<Text, Stakes>,
) -> Stakes {
  proved require are_distinct(holders), every name in holders { shares.has_holder(name) }
  proved require every name: Text {
    if shares.has_holder(name) and (pending.has(name) or owners.has(name) or stakes.has(name)) {
      holders.has(name)
    }
  }

  claim is_row_for(result, shares, pending, owners, stakes) by {
    row_is_complete(result, shares, holders, pending, owners, stakes)
  }

  var row = Stakes()
  proof credits_nobody(row, shares, pending, owners, stakes)
  for at, holder in holders {
    // The row says what the holders so far do.
    invariant has_credited(row, shares, holders[..at], pending, owners, stakes)

    spec before = row
    spec var passed = Stakes()
    if pending.has(holder) or owners.has(holder) {
      add_stake(edit row, holder, shares.part_of(holder))
    } else if stakes.get(holder) is some(all) {
      theirs = stakes_of(all, owners)
      spec passed = theirs
      if not theirs.is_empty() { add_part_of(edit row, shares.part_of(holder), theirs) }
    }

    proof credits_one_more(row, before, passed, shares, holders[..=at], pending, owners, stakes)
  }

  row
}
