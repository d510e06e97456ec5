part of register

pub proof fn everyone_holds_all(register: Register) {
  claim register.traced(:everyone) == rational.one()

  first_parts_add_up(register, register.holdings.size)
  rational.equal_ratios(register.issued, register.issued, 1, 1)
}

proof fn first_parts_add_up(register: Register, count: Int) {
  require 0 <= count <= register.holdings.size
  claim rational.total(register.traced_by_holder(:everyone)[..count])
    == rational.ratio(register.holdings.values()[..count].sum(), register.issued)

  issued = register.issued
  if count > 0 {
    first_parts_add_up(register, count - 1)
    earlier = register.holdings.values()[..count - 1].sum()
    held = register.holdings.values()[count - 1]
    rational.zero_and_one(rational.ratio(held, issued))
    rational.sum_of_ratios(earlier, issued, held, issued)
    rational.equal_ratios(earlier * issued + held * issued, issued * issued, earlier + held, issued)
  }
}

pub proof fn only_holders_matter(register: Register, first: Interest, second: Interest) {
  require every holder, _ in register.holdings {
    first.in_holder(holder) == second.in_holder(holder)
  }

  claim register.traced(first) == register.traced(second)

  unfold register.traced(first)
  unfold register.traced(second)
  prove register.traced_by_holder(first) == register.traced_by_holder(second)
}

pub proof fn new_holders_are_buyers(register: Register, before: Register, sales: [Sale]) {
  require register.has_recorded(before, sales)
  claim every holder, _ in register.holdings {
    before.holdings.has(holder) or any sale in sales { sale.buyer == holder }
  }
}
