// Every company's share register, and its final owners' stakes, kept in step through each sale
// and share split.
import graph
import ./facts { Company, Sale, ShareSplit }
import ./look_through {
  Registers, are_others_settled, is_looked_through, opening_stakes, update_stakes,
}
import ./mentions { Mentions }
import ./problem { Problem }
import ./register { Register, new_holders_are_buyers }
import ./stakes { Stakes, add_up_to_one, has_less }

pub type Ownership {
  final_owners: Set<Text>,
  pub readonly registers: Registers,
  pub readonly stakes: Map<Text, Stakes>,
  holdings: Mentions<Text>,  // The companies that each holder has ever had shares in.
  parents: Mentions<Text>,   // The companies that have ever had shares in each company.
}
  // Every company's stakes agree with the registers as they are now.
  claim every name: Text { @stakes.has(name) == @registers.has(name) }
  claim every company, _ in @registers { is_looked_through(company, @registers, @stakes) }
  claim has_every_holding(@holdings, @registers)

// Final owners have to be listed, or a misspelled holding company would be taken for one.
internal fn Ownership.new(final_owners: [Text], companies: [Company]) -> Ownership {
  claim if succeeds {
    every company in companies { has_opened(company, result.registers) }
  }

  listed = final_owners + companies.map(company => company.name)
  names = distinct_names(listed)

  var registers = Registers()
  for company in companies {
    for holder, _ in company.shares {
      if not names.has(holder) { fail Problem.unknown_holder(holder) }
    }

    registers[company.name] = Register.of(company)
  }

  (owners, parents) = (Set.of(final_owners), parents_in(registers))
  stakes = opening_stakes(owners, registers, parents)
  holdings = holdings_in(registers)
  Ownership { final_owners: owners, registers, stakes, holdings, parents }
}

spec fn has_every_holding(holdings: Mentions<Text>, registers: Registers) -> Bool {
  every name, shares in registers {
    every holder: Text {
      if shares.has_holder(holder) { holdings.has(holder, name) }
    }
  }
}

fn holdings_in(registers: Registers) -> Mentions<Text> {
  claim has_every_holding(result, registers)

  var holdings = Mentions<Text>.new()
  for name, shares in registers { holdings.add(shares.holders(), name) }
  holdings
}

fn parents_in(registers: Registers) -> Mentions<Text> {
  var parents = Mentions<Text>.new()
  for name, shares in registers {
    for holder in shares.holders() {
      if registers.has(holder) { parents.add([name], holder) }
    }
  }

  parents
}

pub spec fn has_opened(company: Company, registers: Registers) -> Bool {
  registers.get(company.name) is some(shares)
    and identical(shares.holdings, company.shares)
    and shares.fractions.is_empty()
}

fn distinct_names(listed: [Text]) -> Set<Text> {
  claim if succeeds {
    every later in 0..listed.size {
      every earlier in 0..later { listed[earlier] != listed[later] }
    }
  }

  var names = Set<Text>()
  for name in listed {
    if names.has(name) { fail Problem.repeated_name(name) }
    names.add(name)
  }

  names
}

pub fn Ownership.has_company(self, name: Str) -> Bool { @registers.has(name) }

// The final owners' stakes in a company.
internal fn Ownership.stakes_in(self, company: Str) -> read Stakes {
  claim add_up_to_one(result) and identical(@stakes.get(company), some(result))

  @stakes.get(company) else panic("the caller has checked the company's name")
}

// Whether the sales are in their companies' registers, and the other registers are as they were.
pub spec fn Ownership.has_recorded(self, before: Ownership, sales: [Sale]) -> Bool {
  every company: Text {
    if sales.any(sale => sale.company == company) {
      @registers.get(company) is some(sold)
        and before.registers.get(company) is some(was)
        and sold.has_recorded(was, sales_in(company, sales))
    } else {
      identical(@registers.get(company), before.registers.get(company))
    }
  }
}

pub spec fn sales_in(company: Text, sales: [Sale]) -> [Sale] {
  sales.filter(sale => sale.company == company)
}

// The stakes that a sale or a deal may have changed.
internal data Change {
  owners: Set<Text> = Set(),  // The final owners who sold or bought, even through companies.

  // What they had in each company that was sold, and in all that those hold at any depth.
  former: Map<Text, Stakes> = Map(),
}

// The owners whose stakes in a company are lower `now` than before the change.
internal fn Change.fallen_in(self, company: Str, now: Stakes) -> List<Text> {
  had = @former[company]
  had.filter_map((owner, _) => if has_less(owner, now, had) { some(Text(owner)) } else { none })
}

// Records sales that happen at one moment.
internal fn Ownership.record(edit self, sales: [Sale]) -> Change {
  claim if succeeds { @has_recorded(old self, sales) }
  claim if fails {
    identical(@stakes, old @stakes)
      and every name: Text { @registers.get(name) == (old @registers).get(name) }
  }

  claim if succeeds {
    every name: Text {
      if result.former.has(name) {
        @stakes.has(name)
      } else {
        identical(@stakes.get(name), (old @stakes).get(name))
      }
    }
  }

  for sale in sales {
    for holder in [sale.seller, sale.buyer] {
      if not @final_owners.has(holder) and not @has_company(holder) {
        fail Problem.unknown_holder(holder)
      }
    }
  }

  sold = sales.group_by(sale => sale.company)
  check_sales(sold, @registers)
  note_buyers(edit @holdings, sales)
  note_parents(edit @parents, sales, @registers)
  record_in(edit @registers, sold)
  prove every name, shares in @registers {
    every holder: Text {
      if shares.has_holder(holder) { @holdings.has(holder, name) }
    }
  } by {
    if sold.has(name) {
      new_holders_are_buyers(shares, (old @registers)[name], sales_in(name, sales))
    }
  }

  affected = companies_under(sold.keys(), @registers, @holdings)
  proof unaffected_are_settled(old self, @registers, affected)
  owners = owners_behind(sales, @stakes)
  former = update_stakes(affected, owners, @registers, @parents, edit @stakes) catch problem {
    record_in(edit @registers, reversed(sold))
    fail problem
  }

  Change { owners, former }
}

// Whether the split is in its company's register, and the other registers and every stake are as
// they were.
internal spec fn Ownership.has_split(self, before: Ownership, split: ShareSplit) -> Bool {
  identical(@stakes, before.stakes)
    and @registers.get(split.company) is some(shares)
    and before.registers.get(split.company) is some(was)
    and shares.has_split(was, split)
    and every company: Text {
      company == split.company or identical(@registers.get(company), before.registers.get(company))
    }
}

internal fn Ownership.split_shares(edit self, split: ShareSplit) {
  claim if succeeds { @has_split(old self, split) }

  shares = @registers.get(split.company) else fail Problem.unknown_company(split.company)
  @registers[split.company] = shares.after_split(split)
}

// Each company's own sales.
type SalesByCompany = Map<Text, List<Sale>>

spec fn are_allowed(sold: SalesByCompany, registers: Registers) -> Bool {
  every company, sales in sold {
    registers.get(company) is some(shares) and shares.allows(sales)
  }
}

fn check_sales(sold: SalesByCompany, registers: Registers) {
  claim succeeds == are_allowed(sold, registers)

  for company, sales in sold {
    shares = registers.get(company) else fail Problem.unknown_company(company)
    shares.check(sales)
  }
}

spec fn have_recorded(registers: Registers, before: Registers, sold: SalesByCompany) -> Bool {
  every company: Text {
    if sold.get(company) is some(sales) {
      registers.get(company) is some(shares)
        and before.get(company) is some(was)
        and shares.has_recorded(was, sales)
    } else {
      identical(registers.get(company), before.get(company))
    }
  }
}

fn record_in(edit registers: Registers, sold: SalesByCompany) {
  proved require are_allowed(sold, registers)
  claim have_recorded(registers, old registers, sold)

  for company, sales in sold { registers[company].record(sales) }
}

// The sales that give every share back.
fn reversed(take sold: SalesByCompany) -> SalesByCompany {
  for _, edit sales in sold {
    sales = sales.map(sale => Sale { ..sale, seller: sale.buyer, buyer: sale.seller })
  }

  sold
}

fn note_buyers(edit holdings: Mentions<Text>, sales: [Sale]) {
  claim every sale in sales { holdings.has(sale.buyer, sale.company) }
  claim every holder: Text, company: Text {
    if (old holdings).has(holder, company) { holdings.has(holder, company) }
  }

  for sale in sales { holdings.add([sale.buyer], sale.company) }
}

fn note_parents(edit parents: Mentions<Text>, sales: [Sale], registers: Registers) {
  for sale in sales {
    if registers.has(sale.buyer) { parents.add([sale.company], sale.buyer) }
  }
}

// The final owners who are a seller or a buyer, or have a stake in one. The sales can't change
// anyone else's stake in any company.
fn owners_behind(sales: [Sale], stakes: Map<Text, Stakes>) -> Set<Text> {
  var parties = Set<Text>(), owners = Set<Text>()
  for sale in sales { parties.extend([sale.seller, sale.buyer]) }
  for party in parties {
    if stakes.get(party) is some(theirs) { owners.extend(theirs.keys()) } else { owners.add(party) }
  }

  owners
}

// Some companies, and all that they hold at any depth.
fn companies_under(tops: [Text], registers: Registers, holdings: Mentions<Text>) -> Set<Text> {
  proved require has_every_holding(holdings, registers)
  claim every name in tops { result.has(name) }
  claim every name in result { tops.has(name) or registers.has(name) }
  claim every name, shares in registers {
    result.has(name) or every holder in result { not shares.has_holder(holder) }
  }

  graph.reachable(tops, holder => companies_held_by(holder, registers, holdings))
}

fn companies_held_by(holder: Str, registers: Registers, holdings: Mentions<Text>) -> List<Text> {
  proved require has_every_holding(holdings, registers)
  claim every name in result { registers.has(name) }
  claim every name, shares in registers {
    if shares.has_holder(holder) { result.has(name) }
  }

  holdings.of(holder)
    .keys()
    .filter(name => registers.get(name) is some(shares) and shares.has_holder(holder))
}

proof fn unaffected_are_settled(before: Ownership, registers: Registers, affected: Set<Text>) {
  require every name in affected { registers.has(name) and before.registers.has(name) }
  require every name: Text {
    affected.has(name) or identical(registers.get(name), before.registers.get(name))
  }

  require every name, shares in registers {
    affected.has(name) or every holder in affected { not shares.has_holder(holder) }
  }

  claim are_others_settled(affected, registers, before.stakes)
}
