// Who has held shares in which company, so that a sale needn't search every register.
import graph
import ./facts { Sale }
import ./mentions { Mentions }
import ./registers { Registers }

// A link stays when its holder sells out.
pub type Links {
  companies: Mentions<Text>,             // The companies that each holder has had shares in.
  pub readonly parents: Mentions<Text>,  // The companies that have had shares in each company.
}

pub spec fn Links.has(self, holder: Text, company: Text, registers: Registers) -> Bool {
  @companies.has(holder, company) and (not registers.has(holder) or @parents.has(company, holder))
}

// Whether every holder in the registers is linked to their company.
pub spec fn Links.cover(self, registers: Registers) -> Bool {
  every company, shares in registers {
    every holder: Text {
      if shares.has_holder(holder) { @has(holder, company, registers) }
    }
  }
}

pub spec fn Links.include(self, before: Links) -> Bool {
  every first: Text, second: Text {
    (not before.companies.has(first, second) or @companies.has(first, second))
      and (not before.parents.has(first, second) or @parents.has(first, second))
  }
}

pub fn Links.of(registers: Registers) -> Links {
  claim result.cover(registers)

  var links = Links { companies: Mentions.new(), parents: Mentions.new() }
  for company, shares in registers { links.add(shares.holders(), company, registers) }
  links
}

pub fn Links.add_buyers(edit self, sales: [Sale], registers: Registers) {
  claim @include(old self) and every sale in sales { @has(sale.buyer, sale.company, registers) }

  for sale in sales { @add([sale.buyer], sale.company, registers) }
}

fn Links.add(edit self, holders: [Text], company: Text, registers: Registers) {
  claim @include(old self) and every holder in holders { @has(holder, company, registers) }

  @companies.add(holders, company)
  for holder in holders {
    if registers.has(holder) { @parents.add([company], holder) }
  }
}

// Some companies, and all that they hold at any depth.
pub fn Links.companies_under(self, tops: [Text], registers: Registers) -> Set<Text> {
  proved require @cover(registers)
  claim every name in tops { result.has(name) }
  claim every name in result { tops.has(name) or registers.has(name) }
  claim every name, shares in registers {
    result.has(name) or every holder in result { not shares.has_holder(holder) }
  }

  graph.reachable(tops, holder => @companies_held_by(holder, registers))
}

fn Links.companies_held_by(self, holder: Str, registers: Registers) -> List<Text> {
  proved require @cover(registers)
  claim every name in result { registers.has(name) }
  claim every name, shares in registers {
    if shares.has_holder(holder) { result.has(name) }
  }

  @companies.of(holder)
    .keys()
    .filter(name => registers.get(name) is some(shares) and shares.has_holder(holder))
}
