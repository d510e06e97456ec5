// Every company's share register, and its final owners' stakes, kept in step through each sale
// and share split.
part proofs/ownership

import ./change { Change }
import ./facts { Company, Sale, ShareSplit }
import ./links { Links }
import ./look_through {
  are_looked_through, are_others_right, are_others_settled, is_right_but_for, is_looked_through,
  opening_stakes, update_stakes,
}
import ./problem { Problem }
import ./rational
import ./register {
  Register, new_holders_are_buyers, no_sales_change_nothing, sales_keep_traced, traced_for_each,
}
import ./registers { Registers, are_restored, have_recorded, record_sales, sales_in, undo_sales }
import ./stakes { Interest, Stakes, add_up_to_one, total_among, total_among_all, value_of }

pub type Ownership {
  final_owners: Set<Text>,
  pub readonly registers: Registers,
  pub readonly stakes: Map<Text, Stakes>,
  links: Links,
}
  // Every company's stakes agree with the registers as they are now.
  claim every name: Text { @stakes.has(name) == @registers.has(name) }
  claim every company, _ in @registers { is_looked_through(company, @registers, @stakes) }
  claim @links.cover(@registers)

// Final owners have to be listed, or a misspelled holding company would be taken for one.
internal fn Ownership.new(final_owners: [Text], companies: [Company]) -> Ownership {
  claim if succeeds {
    every company in companies { has_opened(company, result.registers) }
  }

  listed = final_owners + companies.map(company => company.name)
  names = distinct_names(listed)

  var registers = Registers()
  for at, company in companies {
    invariant every earlier in companies[..at] { has_opened(earlier, registers) }
    invariant every name, shares in registers {
      companies[..at].any(earlier => earlier.name == name) and every holder: Text {
        if shares.has_holder(holder) { names.has(holder) }
      }
    }

    for holder, _ in company.shares {
      if not names.has(holder) { fail Problem.unknown_holder(holder) }
    }

    registers[company.name] = Register.of(company)
  }

  (owners, links) = (Set.of(final_owners), Links.of(registers))
  prove every name: Text { names.has(name) == (owners.has(name) or registers.has(name)) }
  prove every owner in final_owners { not registers.has(owner) }
  stakes = opening_stakes(owners, registers, links.parents)
  Ownership { final_owners: owners, registers, stakes, links }
}

pub spec fn has_opened(company: Company, registers: Registers) -> Bool {
  registers.get(company.name) is some(shares)
    and identical(shares.holdings, company.shares)
    and shares.fractions.is_empty()
}

fn distinct_names(listed: [Text]) -> Set<Text> {
  claim if succeeds {
    every later in 0..listed.size {
      every earlier in 0..later { listed[earlier] != listed[later] }
    }
  }

  claim if succeeds {
    every name: Text { result.has(name) == listed.has(name) }
  }

  var names = Set<Text>()
  for name in listed {
    if names.has(name) { fail Problem.repeated_name(name) }
    names.add(name)
  }

  names
}

pub fn Ownership.has_company(self, name: Str) -> Bool { @registers.has(name) }

// The final owners' stakes in a company.
internal fn Ownership.stakes_in(self, company: Str) -> read Stakes {
  claim add_up_to_one(result) and identical(@stakes.get(company), some(result))

  @stakes.get(company) else panic("the caller has checked the company's name")
}

pub spec fn Ownership.has_recorded(self, before: Ownership, sales: [Sale]) -> Bool {
  have_recorded(@registers, before.registers, sales)
}

// Records sales that happen at one moment.
internal fn Ownership.record(edit self, sales: [Sale]) -> Change {
  claim if succeeds { @has_recorded(old self, sales) }
  claim if fails {
    identical(@stakes, old @stakes)
      and every name: Text { @registers.get(name) == (old @registers).get(name) }
  }

  claim if succeeds { result.leads_to(@stakes, old @stakes) }

  @check_parties(sales)
  sold = record_sales(edit @registers, sales)
  @links.add_buyers(sales, @registers)
  proof buyers_are_linked(@links, @registers, old self, sales)

  affected = @links.companies_under(sold, @registers)
  owners = owners_behind(sales, @stakes)
  proof only_owners_are_stale(old self, @registers, sales, affected, owners)
  former = update_stakes(affected, owners, @registers, @links.parents, edit @stakes) catch problem {
    // A circle with no final owner shows only once the shares have moved. The stakes are still the
    // old ones, so the registers have to go back to match them.
    undo_sales(edit @registers, sales, proof_only(old @registers))
    proof restored_are_as_before(@registers, old self)
    fail problem
  }

  Change { owners, former }
}

fn Ownership.check_parties(self, sales: [Sale]) {
  for sale in sales {
    for holder in [sale.seller, sale.buyer] {
      if not @final_owners.has(holder) and not @has_company(holder) {
        fail Problem.unknown_holder(holder)
      }
    }
  }
}

// Whether the split is in its company's register, and the other registers and every stake are as
// they were.
internal spec fn Ownership.has_split_shares(self, before: Ownership, split: ShareSplit) -> Bool {
  identical(@stakes, before.stakes)
    and @registers.get(split.company) is some(shares)
    and before.registers.get(split.company) is some(was)
    and shares.has_split_shares(was, split)
    and every company: Text {
      company == split.company or identical(@registers.get(company), before.registers.get(company))
    }
}

internal fn Ownership.split_shares(edit self, split: ShareSplit) {
  claim if succeeds { @has_split_shares(old self, split) }

  shares = @registers.get(split.company) else fail Problem.unknown_company(split.company)
  @registers[split.company] = shares.after_split(split)
}

spec fn are_behind(owners: Set<Text>, party: Text, stakes: Map<Text, Stakes>) -> Bool {
  theirs = stakes.get(party) else return owners.has(party)
  every owner, _ in theirs { owners.has(owner) }
}

spec fn are_behind_all(owners: Set<Text>, sales: [Sale], stakes: Map<Text, Stakes>) -> Bool {
  every sale in sales {
    are_behind(owners, sale.seller, stakes) and are_behind(owners, sale.buyer, stakes)
  }
}

// The final owners who are a seller or a buyer, or have a stake in one. The sales can't change
// anyone else's stake in any company.
fn owners_behind(sales: [Sale], stakes: Map<Text, Stakes>) -> Set<Text> {
  proved require every _, theirs in stakes {
    every owner, _ in theirs { not stakes.has(owner) }
  }

  claim are_behind_all(result, sales, stakes) and every owner in result { not stakes.has(owner) }

  var parties = Set<Text>(), owners = Set<Text>()
  for sale in sales { parties.extend([sale.seller, sale.buyer]) }
  prove every sale in sales { parties.has(sale.seller) and parties.has(sale.buyer) }
  for party in parties {
    invariant every done in parties { _rest.has(done) or are_behind(owners, done, stakes) }
    invariant every owner in owners { not stakes.has(owner) }

    if stakes.get(party) is some(theirs) { owners.extend(theirs.keys()) } else { owners.add(party) }
  }

  owners
}
