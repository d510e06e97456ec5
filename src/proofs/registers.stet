// Why sales can always be sold back, and why that gives everyone what they had.
part of registers

spec fn is_reverse_of(back: [Sale], sales: [Sale]) -> Bool {
  opaque
  (every sale in back {
    any other in sales { sale.seller == other.buyer and sale.buyer == other.seller }
  })
    and every holder: Text {
      sold_by(holder, back) == bought_by(holder, sales)
        and bought_by(holder, back) == sold_by(holder, sales)
    }
}

spec fn are_reversed(back: [Sale], sales: [Sale]) -> Bool {
  every company: Text {
    back.any(sale => sale.company == company) == sales.any(sale => sale.company == company)
      and is_reverse_of(sales_in(company, back), sales_in(company, sales))
  }
}

spec fn swapped(sales: [Sale]) -> [Sale] {
  sales.map(sale => Sale { ..sale, seller: sale.buyer, buyer: sale.seller })
}

proof fn swapping_reverses(back: [Sale], sales: [Sale]) {
  require back == swapped(sales)
  claim are_reversed(back, sales)

  prove every company: Text {
    is_reverse_of(sales_in(company, back), sales_in(company, sales))
  }
}

proof fn reversal_is_allowed(registers: Registers, before: Registers, sales: [Sale], back: [Sale]) {
  require are_allowed(sales, before),
    have_recorded(registers, before, sales),
    are_reversed(back, sales)
  claim are_allowed(back, registers)

  prove every sale in back {
    registers.get(sale.company) is some(shares) and shares.allows(sales_in(sale.company, back))
  } by {
    prove sales.any(other => other.company == sale.company)
    unfold is_reverse_of(sales_in(sale.company, back), sales_in(sale.company, sales))
  }
}

proof fn reversal_restores(
  restored: Registers,
  registers: Registers,
  before: Registers,
  sales: [Sale],
  back: [Sale],
) {
  require have_recorded(registers, before, sales), have_recorded(restored, registers, back)
  require are_reversed(back, sales)
  claim are_restored(restored, before)

  prove every name, shares in restored { shares.has_recorded(before[name], []) } by {
    if sales.any(sale => sale.company == name) {
      unfold is_reverse_of(sales_in(name, back), sales_in(name, sales))
      prove shares.has_recorded(registers[name], sales_in(name, back))
        and registers[name].has_recorded(before[name], sales_in(name, sales))
    }
  }
}
