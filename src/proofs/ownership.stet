// Why a sale leaves most stakes right, and why undoing it leaves them all right.
part of ownership

proof fn buyers_are_linked(links: Links, registers: Registers, before: Ownership, sales: [Sale]) {
  require have_recorded(registers, before.registers, sales), links.include(before.links)
  require every sale in sales { links.has(sale.buyer, sale.company, registers) }
  claim links.cover(registers)

  prove every name: Text { registers.has(name) == before.registers.has(name) }
  prove every name, shares in registers {
    every holder: Text {
      if shares.has_holder(holder) { links.has(holder, name, registers) }
    }
  } by {
    if sales.any(sale => sale.company == name) {
      new_holders_are_buyers(shares, before.registers[name], sales_in(name, sales))
    }
  }
}

proof fn unaffected_are_settled(before: Ownership, registers: Registers, affected: Set<Text>) {
  require every name in affected { registers.has(name) and before.registers.has(name) }
  require every name: Text {
    affected.has(name) or identical(registers.get(name), before.registers.get(name))
  }

  require every name, shares in registers {
    affected.has(name) or every holder in affected { not shares.has_holder(holder) }
  }

  claim are_others_settled(affected, registers, before.stakes)
}

// The owners have all of a party between them, and nobody else has any of it.
proof fn party_is_theirs(before: Ownership, party: Text, owners: Set<Text>) {
  require are_behind(owners, party, before.stakes)
  claim Interest.owners(owners.keys(), before.stakes).in_holder(party) == rational.one()
  claim every owner: Text {
    owners.has(owner) or Interest.owner(owner, before.stakes).in_holder(party) == rational.zero()
  }

  if before.stakes.get(party) is some(theirs) {
    prove is_looked_through(party, before.registers, before.stakes)
    total_among_all(theirs, owners.keys())
  }
}

proof fn other_owners_are_right(
  before: Ownership,
  registers: Registers,
  sales: [Sale],
  owners: Set<Text>,
  company: Text,
) {
  require are_behind_all(owners, sales, before.stakes)
  require every owner in owners { not before.registers.has(owner) }
  require every name: Text { registers.has(name) == before.registers.has(name) }
  require registers.get(company) is some(shares)
    and before.registers.get(company) is some(was)
    and shares.has_recorded(was, sales)
  claim are_others_right(company, owners, registers, before.stakes)

  (shares, was, names) = (registers[company], before.registers[company], owners.keys())
  prove is_looked_through(company, before.registers, before.stakes)
  had = before.stakes[company]
  together = Interest.owners(names, before.stakes)
  prove every sale in sales {
    together.in_holder(sale.seller) == rational.one()
      and together.in_holder(sale.buyer) == rational.one()
  } by {
    party_is_theirs(before, sale.seller, owners)
    party_is_theirs(before, sale.buyer, owners)
  }

  prove total_among(had, names) == shares.traced(together) by {
    sales_keep_traced(shares, was, sales, together, rational.one())
    traced_for_each(was, names, before.stakes)
    unfold total_among(had, names)
    prove names.map(name => value_of(had, name))
      == names.map(name => was.traced(:owner(name, before.stakes)))
  }

  prove every owner: Text {
    owners.has(owner)
      or shares.traced(:owner(owner, before.stakes)) == was.traced(:owner(owner, before.stakes))
  } by {
    if not owners.has(owner) {
      other = Interest.owner(owner, before.stakes)
      prove every sale in sales {
        other.in_holder(sale.seller) == rational.zero()
          and other.in_holder(sale.buyer) == rational.zero()
      } by {
        party_is_theirs(before, sale.seller, owners)
        party_is_theirs(before, sale.buyer, owners)
      }

      sales_keep_traced(shares, was, sales, other, rational.zero())
    }
  }
}

proof fn only_owners_are_stale(
  before: Ownership,
  registers: Registers,
  sales: [Sale],
  affected: Set<Text>,
  owners: Set<Text>,
) {
  require have_recorded(registers, before.registers, sales)
  require every name in affected { registers.has(name) }
  require every sale in sales { affected.has(sale.company) }
  require every name, shares in registers {
    affected.has(name) or every holder in affected { not shares.has_holder(holder) }
  }

  require are_behind_all(owners, sales, before.stakes)
  require every owner in owners { not before.registers.has(owner) }
  claim is_right_but_for(affected, owners, registers, before.stakes)

  unaffected_are_settled(before, registers, affected)
  prove every company in affected {
    are_others_right(company, owners, registers, before.stakes)
  } by {
    if sales.any(sale => sale.company == company) {
      other_owners_are_right(before, registers, sales_in(company, sales), owners, company)
    } else {
      other_owners_are_right(before, registers, [], owners, company)
    }
  }
}

proof fn restored_are_as_before(restored: Registers, before: Ownership) {
  require are_restored(restored, before.registers)
  claim every name: Text { restored.get(name) == before.registers.get(name) }
  claim are_looked_through(restored, before.stakes)
  claim every name, shares in restored {
    every holder: Text {
      if shares.has_holder(holder) { before.registers[name].has_holder(holder) }
    }
  }

  prove every name, shares in restored {
    shares == before.registers[name] and is_looked_through(name, restored, before.stakes)
  } by {
    no_sales_change_nothing(shares, before.registers[name])
  }
}
