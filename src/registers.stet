// Moves shares in the registers of several companies at one moment.
part proofs/registers

import ./facts { Sale }
import ./problem { Problem }
import ./register { Register, bought_by, sold_by }

pub type Registers = Map<Text, Register>

pub spec fn sales_in(company: Text, sales: [Sale]) -> [Sale] {
  sales.filter(sale => sale.company == company)
}

// Whether the sales are in their companies' registers, and the other registers are as they were.
pub spec fn have_recorded(registers: Registers, before: Registers, sales: [Sale]) -> Bool {
  every company: Text {
    if sales.any(sale => sale.company == company) {
      registers.get(company) is some(sold)
        and before.get(company) is some(was)
        and sold.has_recorded(was, sales_in(company, sales))
    } else {
      identical(registers.get(company), before.get(company))
    }
  }
}

pub spec fn are_allowed(sales: [Sale], registers: Registers) -> Bool {
  every sale in sales {
    registers.get(sale.company) is some(shares) and shares.allows(sales_in(sale.company, sales))
  }
}

// Records all of the sales, or else none. Returns the companies whose shares were sold.
pub fn record_sales(edit registers: Registers, sales: [Sale]) -> List<Text> {
  claim succeeds == are_allowed(sales, old registers)
  claim if succeeds {
    have_recorded(registers, old registers, sales)
  } else {
    identical(registers, old registers)
  }

  claim if succeeds {
    every company: Text {
      result.has(company) == sales.any(sale => sale.company == company)
    }
  }

  sold = sales.group_by(sale => sale.company)
  prove every company: Text {
    sold.has(company) == sales.any(sale => sale.company == company)
  }

  prove every company, own in sold { own == sales_in(company, sales) }
  for company, own in sold {
    shares = registers.get(company) else fail Problem.unknown_company(company)
    shares.check(own)
  }

  for company, own in sold {
    invariant every name: Text {
      if sold.has(name) and not _rest.has(name) {
        registers.get(name) is some(shares)
          and (old registers).get(name) is some(was)
          and shares.has_recorded(was, sales_in(name, sales))
      } else {
        identical(registers.get(name), (old registers).get(name))
      }
    }

    registers[company].record(own)
  }

  sold.keys()
}

// Takes back sales that were just recorded, by selling their shares back. To keep a copy of each
// register in case of this would make every sale cost as much as its company has holders.
pub fn undo_sales(edit registers: Registers, sales: [Sale], before: ProofOnly<Registers>) {
  proved require are_allowed(sales, before), have_recorded(registers, before, sales)
  claim succeeds and are_restored(registers, before)

  spec recorded = registers
  back = sales.map(sale => Sale { ..sale, seller: sale.buyer, buyer: sale.seller })
  proof swapping_reverses(back, sales)
  proof reversal_is_allowed(recorded, before, sales, back)
  _ = record_sales(edit registers, back)
  proof reversal_restores(registers, recorded, before, sales, back)
}

// Whether everyone holds what they did before, though the holders may be in another order.
pub spec fn are_restored(registers: Registers, before: Registers) -> Bool {
  (every name: Text { registers.has(name) == before.has(name) })
    and every name, shares in registers { shares.has_recorded(before[name], []) }
}
