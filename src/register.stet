// Who holds a company's shares directly.
import ./facts { Company, Sale, Shares }
import ./fraction { Fraction }
import ./problem { Problem }

pub type Register { holdings: Map<Text, Shares>, issued: Int }
  // A sale never makes or loses a share.
  claim @issued >= 1 and @issued == @holdings.values().sum()

pub fn Register.of(company: Company) -> Register {
  var issued = 0
  for shares in company.shares.values() {
    issued = issued.checked_add(shares) else fail Problem.too_many_shares(company.name)
  }

  if issued == 0 { fail Problem.no_shares(company.name) }
  Register { holdings: company.shares, issued }
}

pub fn Register.held_by(self, holder: Str) -> Int { @holdings.get(holder) else 0 }

// Each holder's part of the company.
pub fn Register.parts(self) -> List<(Text, Fraction)> {
  @holdings.map((holder, held) => (Text(holder), Fraction.ratio(held, @issued)))
}

pub fn Register.record(edit self, sale: Sale) {
  claim fails == (sale.seller == sale.buyer or (old self).held_by(sale.seller) < sale.shares)
  claim @issued == old @issued
  claim if succeeds {
    @held_by(sale.seller) == (old self).held_by(sale.seller) - sale.shares
      and @held_by(sale.buyer) == (old self).held_by(sale.buyer) + sale.shares
  }

  if sale.seller == sale.buyer { fail Problem.sale_to_self(sale) }
  held = @held_by(sale.seller)
  if held < sale.shares { fail Problem.oversold(sale, held) }

  bought = @held_by(sale.buyer) + sale.shares
  if held == sale.shares {
    _ = @holdings.swap_remove(sale.seller)
  } else {
    @holdings[sale.seller] = held - sale.shares
  }

  @holdings[sale.buyer] = bought
}
