// Looks through holding companies to the final owners.
part proofs/look_through

import ./mentions { Mentions }
import ./rational
import ./register { Register, everyone_holds_all, only_holders_matter, through_parts }
import ./stakes {
  Interest, Stakes, add_part_of, add_stake, add_up_to_one, drop_own_shares, everyone_has_the_total,
  has_replaced, replace_holder, through_final_owners, value_of,
}

pub type Registers = Map<Text, Register>

// A company's stakes add up to one, and none belongs to a company. Each owner's is what they hold
// directly, plus their stake in each holding company times that company's part of the shares.
pub spec fn is_looked_through(
  company: Text,
  registers: Registers,
  stakes: Map<Text, Stakes>,
) -> Bool {
  owners = stakes.get(company) else return false
  shares = registers.get(company) else return false
  add_up_to_one(owners)
    and (every owner, _ in owners { not registers.has(owner) })
    and every owner: Text {
      registers.has(owner) or value_of(owners, owner) == shares.traced(:owner(owner, stakes))
    }
}

// Whether the stakes in every company that isn't `pending` are right, and depend on none that is.
pub spec fn are_others_settled(
  pending: Set<Text>,
  registers: Registers,
  stakes: Map<Text, Stakes>,
) -> Bool {
  (every name in pending { registers.has(name) })
    and (every name, _ in stakes { registers.has(name) })
    and every company, shares in registers {
      pending.has(company)
        or (is_looked_through(company, registers, stakes)
          and every holder in pending { not shares.has_holder(holder) })
    }
}

// Works out the stakes in the `pending` companies afresh.
pub fn update_stakes(pending: Set<Text>, registers: Registers, edit stakes: Map<Text, Stakes>) {
  proved require are_others_settled(pending, registers, stakes)
  claim if fails { identical(stakes, old stakes) }
  claim every name: Text {
    pending.has(name) or identical(stakes.get(name), (old stakes).get(name))
  }

  claim if succeeds {
    every name: Text { stakes.has(name) == registers.has(name) }
  }

  claim if succeeds {
    every company, _ in registers { is_looked_through(company, registers, stakes) }
  }

  companies = pending.keys()
  var rows = companies.map(company => holders_among(registers[company], pending, stakes))
  spec start = rows
  proof rows_start_whole(pending, registers, stakes, start)
  eliminate(pending, edit rows)
  for at, company in companies {
    invariant every done in 0..at { identical(stakes.get(companies[done]), some(rows[done])) }
    invariant every name: Text {
      pending.has(name) or identical(stakes.get(name), (old stakes).get(name))
    }

    stakes[company] = rows[at]
  }

  proof solution_is_looked_through(pending, registers, old stakes, stakes, start, rows)
}

// Gauss-Jordan elimination: each company in turn is replaced by its own holders, wherever it's a
// holder. Unlike following each chain, this gives an exact answer when companies hold each other.
fn eliminate(pending: Set<Text>, edit rows: List<Stakes>) {
  spec companies = pending.keys()

  proved require balances(:everyone, companies, rows)
  claim rows.size == companies.size
  claim if succeeds { restates(rows, old rows, companies) }
  claim if succeeds {
    every company in companies { not has_holder(rows, company) }
  }

  var index = index_of(pending, rows)
  for at in 0..pending.size {
    // The rows still say what they did at first, without naming the companies that are done.
    invariant restates(rows, old rows, companies)
      and every done in 0..at { not has_holder(rows, companies[done]) }

    eliminate_one(pending, at, edit rows, edit index)
  }
}

// The rows in which each pending company is a holder.
fn index_of(pending: Set<Text>, rows: [Stakes]) -> Mentions<Int> {
  claim is_index_of(result, pending, rows)

  var index = Mentions<Int>.new()
  for at, row in rows { index.add(row.keys().filter(name => pending.has(name)), at) }
  index
}

fn eliminate_one(pending: Set<Text>, at: Size, edit rows: List<Stakes>, edit index: Mentions<Int>) {
  spec companies = pending.keys()

  proved require at < companies.size,
    balances(:everyone, companies, rows),
    is_index_of(index, pending, rows)
  claim rows.size == companies.size and is_index_of(index, pending, rows)
  claim if succeeds {
    restates(rows, old rows, companies) and not has_holder(rows, companies[at])
  }

  company = pending.key_at(at)
  drop_own_shares(edit rows[at], company)
  spec before = rows
  proof own_row_restates(before, old rows, companies, at)  // Its row still says the same.
  holders = copy rows[at]
  replace_everywhere(company, holders, pending, edit rows, edit index)
  proof replacing_restates(rows, before, companies, at)
  index.forget(company)
}

fn replace_everywhere(
  company: Text,
  holders: Stakes,
  pending: Set<Text>,
  edit rows: List<Stakes>,
  edit index: Mentions<Int>,
) {
  proved require pending.has(company), is_index_of(index, pending, rows)
  claim rows.size == old rows.size and is_index_of(index, pending, rows)
  claim every at, row in rows { has_replaced(row, (old rows)[at], company, holders) }

  places = index.of(company).keys()
  for done, place in places {
    invariant rows.size == old rows.size and is_index_of(index, pending, rows)
    invariant every at, row in rows {
      if places[..done].has(at) {
        has_replaced(row, (old rows)[at], company, holders)
      } else {
        identical(row, (old rows)[at])
      }
    }

    replace_holder(edit rows[place], company, holders)
    index.add(holders.keys().filter(name => pending.has(name)), place)
  }
}

// A company's holders, with each holding company that isn't `pending` replaced by its final owners.
fn holders_among(shares: Register, pending: Set<Text>, stakes: Map<Text, Stakes>) -> Stakes {
  claim is_row_for(result, shares, pending, stakes) by {
    unfold is_row_for(result, shares, pending, stakes)
  }

  var holders = Stakes()
  parts = shares.parts()
  for at, (holder, part) in parts {
    invariant every name: Text {
      if holders.has(name) { may_hold(name, pending, stakes) }
    }

    invariant every interest: Interest {
      if agrees_with_settled(interest, pending, stakes) {
        interest.through(holders) == through_parts(interest, parts[..at])
      }
    }

    if not pending.has(holder) and stakes.get(holder) is some(owners) {
      add_part_of(edit holders, part, owners)
    } else {
      add_stake(edit holders, holder, part)
    }
  }

  holders
}
