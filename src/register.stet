// Who holds a company's shares directly.
part proofs/register

import ./facts { Company, Sale, Shares }
import ./fraction { Fraction }
import ./problem { Problem }
import ./rational { Rational }
import ./stakes { Interest }

pub type Register { pub readonly holdings: Map<Text, Shares>, issued: Int }
  // A sale never makes or loses a share.
  claim @issued >= 1 and @issued == @holdings.values().sum()

internal fn Register.of(company: Company) -> Register {
  claim if succeeds { identical(result.holdings, company.shares) }

  var issued = 0
  for shares in company.shares.values() {
    issued = issued.checked_add(shares) else fail Problem.too_many_shares(company.name)
  }

  if issued == 0 { fail Problem.no_shares(company.name) }
  Register { holdings: company.shares, issued }
}

pub fn Register.held_by(self, holder: Str) -> Int {
  claim if @holdings.has(holder) { result == @holdings[holder] } else { result == 0 }

  @holdings.get(holder) else 0
}

// Each holder's part of the company.
internal fn Register.parts(self) -> List<(Text, Fraction)> {
  claim every (holder, _) in result { @holdings.has(holder) }
  claim every interest: Interest { through_parts(interest, result) == @traced(interest) } by {
    unfold @traced(interest)
    prove result.map(part => interest.through_part(part.0, part.1.value()))
      == @traced_by_holder(interest)
  }

  @holdings.map((holder, held) => (Text(holder), Fraction.ratio(held, @issued)))
}

pub spec fn through_parts(interest: Interest, parts: [(Text, Fraction)]) -> Rational {
  rational.total(parts.map(part => interest.through_part(part.0, part.1.value())))
}

// Each holder's part of the shares, times the interest in that holder, added up.
internal spec fn Register.traced(self, interest: Interest) -> Rational {
  opaque
  rational.total(@traced_by_holder(interest))
}

spec fn Register.traced_by_holder(self, interest: Interest) -> [Rational] {
  @holdings.entry_list()
    .map(held => interest.through_part(held.key, rational.ratio(held.value, @issued)))
}

// Whether just the shares that were sold have moved, from the seller to the buyer.
pub spec fn Register.has_recorded(self, before: Register, sale: Sale) -> Bool {
  @held_by(sale.seller) == before.held_by(sale.seller) - sale.shares
    and @held_by(sale.buyer) == before.held_by(sale.buyer) + sale.shares
    and every other: Text {
      other == sale.seller or other == sale.buyer or @held_by(other) == before.held_by(other)
    }
}

internal fn Register.record(edit self, sale: Sale) {
  claim fails == (sale.seller == sale.buyer or (old self).held_by(sale.seller) < sale.shares)
  claim @issued == old @issued
  claim if succeeds { @has_recorded(old self, sale) } else { identical(self, old self) }

  if sale.seller == sale.buyer { fail Problem.sale_to_self(sale) }
  held = @held_by(sale.seller)
  if held < sale.shares { fail Problem.oversold(sale, held) }

  bought = @held_by(sale.buyer) + sale.shares
  if held == sale.shares {
    _ = @holdings.swap_remove(sale.seller)
  } else {
    @holdings[sale.seller] = held - sale.shares
  }

  @holdings[sale.buyer] = bought
}
