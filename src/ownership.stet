// Looks through holding companies to the final owners.
import graph
import ./facts { Company, Sale }
import ./fraction { Fraction }
import ./problem { Problem }
import ./register { Register }
import ./stakes { Stakes, add_part_of, add_stake, drop_own_shares, replace_holder }

pub type Ownership {
  final_owners: Set<Text>,
  registers: Map<Text, Register>,
  stakes: Map<Text, Stakes>,
}

// Final owners have to be listed, or a misspelled holding company would be taken for one.
pub fn Ownership.new(final_owners: [Text], companies: [Company]) -> Ownership {
  var names = Set<Text>()
  for name in final_owners + companies.map(company => company.name) {
    if names.has(name) { fail Problem.repeated_name(name) }
    names.add(name)
  }

  var registers = Map<Text, Register>()
  for company in companies {
    for holder, _ in company.shares {
      if not names.has(holder) { fail Problem.unknown_holder(holder) }
    }

    registers[company.name] = Register.of(company)
  }

  var ownership = Ownership { final_owners: Set.of(final_owners), registers, stakes: Map() }
  ownership.look_through(Set.of(registers.keys()))
  ownership
}

pub fn Ownership.has_company(self, name: Str) -> Bool { @registers.has(name) }

// The final owners' stakes in a company, which add up to one.
pub fn Ownership.stakes_in(self, company: Str) -> read Stakes {
  @stakes.get(company) else panic("the caller has checked the company's name")
}

// Returns the companies whose final owners may have changed: the one that was sold, and all that it
// holds at any depth. Don't use an Ownership after this fails, as the shares may have moved.
pub fn Ownership.record(edit self, sale: Sale) -> Set<Text> {
  for holder in [sale.seller, sale.buyer] {
    if not @final_owners.has(holder) and not @has_company(holder) {
      fail Problem.unknown_holder(holder)
    }
  }

  edit sold = @registers.get(sale.company) else fail Problem.unknown_company(sale.company)
  sold.record(sale)
  affected = graph.reachable([sale.company], holder => @companies_held_by(holder))
  @look_through(affected)
  affected
}

fn Ownership.companies_held_by(self, holder: Str) -> List<Text> {
  @registers.filter_map((name, shares) => if shares.held_by(holder) > 0 {
    Text(name)
  } else {
    none
  })
}

// Works out the stakes in `companies` afresh, by Gauss-Jordan elimination: each in turn is replaced
// by its own holders, wherever it's a holder. Unlike following each chain, this gives an exact
// answer when companies hold each other.
fn Ownership.look_through(edit self, companies: Set<Text>) {
  var rows = companies.map(company => @holders_among(company, companies))
  for at, company in companies.keys() {
    drop_own_shares(edit rows[at], company)
    holders = copy rows[at]
    for edit row in rows { replace_holder(edit row, company, holders) }
  }

  for at, company in companies.keys() { @stakes[company] = rows[at] }
}

// A company's holders, with each holding company that isn't `pending` replaced by its final owners.
fn Ownership.holders_among(self, company: Str, pending: Set<Text>) -> Stakes {
  var holders = Stakes()
  for (holder, part) in @registers[company].parts() {
    if @has_company(holder) and not pending.has(holder) {
      add_part_of(edit holders, part, @stakes_in(holder))
    } else {
      add_stake(edit holders, holder, part)
    }
  }

  holders
}
