part of register

pub proof fn everyone_holds_all(register: Register) {
  claim register.traced(:everyone) == rational.one()
}

pub proof fn only_holders_matter(register: Register, first: Interest, second: Interest) {
  require every holder: Text {
    if register.has_holder(holder) { first.in_holder(holder) == second.in_holder(holder) }
  }

  claim register.traced(first) == register.traced(second)

  unfold register.traced(first)
  unfold register.traced(second)
  prove register.traced_by_holder(first) == register.traced_by_holder(second)
}

pub proof fn new_holders_are_buyers(register: Register, before: Register, sales: [Sale]) {
  require register.has_recorded(before, sales)
  claim every holder: Text {
    if register.has_holder(holder) {
      before.has_holder(holder) or any sale in sales { sale.buyer == holder }
    }
  }
}
