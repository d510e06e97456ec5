// Who holds a company's shares directly.
part proofs/register

import ./facts { Company, Sale, Shares }
import ./fraction { Fraction }
import ./problem { Problem }
import ./rational { Rational }
import ./stakes { Interest }

pub type Register { pub readonly holdings: Map<Text, Shares>, issued: Int }
  // A sale never makes or loses a share.
  claim @issued >= 1 and @issued == @holdings.values().sum()

internal fn Register.of(company: Company) -> Register {
  claim if succeeds { identical(result.holdings, company.shares) }

  var issued = 0
  for shares in company.shares.values() {
    issued = issued.checked_add(shares) else fail Problem.too_many_shares(company.name)
  }

  if issued == 0 { fail Problem.no_shares(company.name) }
  Register { holdings: company.shares, issued }
}

pub fn Register.held_by(self, holder: Str) -> Int {
  claim if @holdings.has(holder) { result == @holdings[holder] } else { result == 0 }

  @holdings.get(holder) else 0
}

// Each holder's part of the company.
internal fn Register.parts(self) -> List<(Text, Fraction)> {
  claim every (holder, _) in result { @holdings.has(holder) }
  claim every interest: Interest { through_parts(interest, result) == @traced(interest) } by {
    unfold @traced(interest)
    prove result.map(part => interest.through_part(part.0, part.1.value()))
      == @traced_by_holder(interest)
  }

  @holdings.map((holder, held) => (Text(holder), Fraction.ratio(held, @issued)))
}

pub spec fn through_parts(interest: Interest, parts: [(Text, Fraction)]) -> Rational {
  rational.total(parts.map(part => interest.through_part(part.0, part.1.value())))
}

// Each holder's part of the shares, times the interest in that holder, added up.
internal spec fn Register.traced(self, interest: Interest) -> Rational {
  opaque
  rational.total(@traced_by_holder(interest))
}

spec fn Register.traced_by_holder(self, interest: Interest) -> [Rational] {
  @holdings.entry_list()
    .map(held => interest.through_part(held.key, rational.ratio(held.value, @issued)))
}

pub spec fn sold_by(holder: Text, sales: [Sale]) -> Int {
  sales.sum(sale => if sale.seller == holder { Int(sale.shares) } else { 0 })
}

pub spec fn bought_by(holder: Text, sales: [Sale]) -> Int {
  sales.sum(sale => if sale.buyer == holder { Int(sale.shares) } else { 0 })
}

// Whether each seller already held all that they sold, and just those shares have moved.
pub spec fn Register.has_recorded(self, before: Register, sales: [Sale]) -> Bool {
  every holder: Text {
    unsold = before.held_by(holder) - sold_by(holder, sales)
    unsold >= 0 and @held_by(holder) == unsold + bought_by(holder, sales)
  }
}

// The register after some sales of its shares that all happen at one moment.
internal fn Register.after(self, sales: [Sale]) -> Register {
  claim fails == any sale in sales {
    sale.seller == sale.buyer or @held_by(sale.seller) < sold_by(sale.seller, sales)
  }

  claim if succeeds {
    result.issued == @issued and result.has_recorded(self, sales)
  }

  // Every seller goes before any buyer, so that nobody can sell shares that they're only now
  // buying.
  var holdings = copy @holdings
  for at, sale in sales {
    invariant every earlier in sales[..at] { earlier.seller != earlier.buyer }
    invariant holdings.values().sum() == @issued - sales[..at].sum(earlier => Int(earlier.shares))
    invariant every holder: Text {
      (holdings.get(holder) else 0) == @held_by(holder) - sold_by(holder, sales[..at])
    }

    prove sold_by(sale.seller, sales[..at]) + sale.shares <= sold_by(sale.seller, sales)
    if sale.seller == sale.buyer { fail Problem.sale_to_self(sale) }
    unsold = (holdings.get(sale.seller) else 0) - sale.shares
    if unsold < 0 { fail Problem.oversold(sale, @held_by(sale.seller)) }
    if unsold == 0 { _ = holdings.swap_remove(sale.seller) } else { holdings[sale.seller] = unsold }
  }

  for at, sale in sales {
    invariant holdings.values().sum() == @issued - sales[at..].sum(later => Int(later.shares))
    invariant every holder: Text {
      (holdings.get(holder) else 0)
        == @held_by(holder) - sold_by(holder, sales) + bought_by(holder, sales[..at])
    }

    holdings[sale.buyer] = (holdings.get(sale.buyer) else 0) + sale.shares
  }

  Register { holdings, issued: @issued }
}
