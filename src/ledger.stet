// Every company's losses and profits.
import time { Year }
import ./continuity { Continuity }
import ./facts { Amount, Company, Sale }
import ./losses { Losses, Profit, total_used }
import ./ownership { Stakes }

pub type Ledger {
  pub readonly losses: Map<Text, Losses>,
  pub readonly profits: Map<(Text, Year), Profit> = Map(),
}
  // The books balance: all companies together have deducted just what their losses gave up.
  claim @profits.values().sum(profit => profit.deducted)
    == @losses.values().sum(losses => total_used(losses.by_year))

pub fn Ledger.new(companies: [Company]) -> Ledger {
  var ledger = Ledger { losses: Map() }
  for company in companies { ledger.open_account(company.name) }
  ledger
}

fn Ledger.open_account(edit self, company: Str) {
  require not @losses.has(company)

  @losses[company] = Losses.new(company)
}

pub fn Ledger.add_loss(
  edit self,
  company: Str,
  year: Year,
  amount: Amount,
  continuity: Continuity,
) {
  @losses[company].add(year, amount, continuity)
}

pub fn Ledger.add_profit(edit self, company: Str, year: Year, amount: Amount) {
  require not @profits.has((Text(company), year))

  @profits[(Text(company), year)] = Profit.new(company, year, amount)
}

pub fn Ledger.follow(edit self, company: Str, sale: Sale, now: Stakes) {
  @losses[company].follow(sale, now)
}

// Sets up to `limit` of the giver's losses, from the year `since` on, against the taker's profit of
// `year`. Returns how much that came to. A company that uses its own losses is both.
pub fn Ledger.deduct(
  edit self,
  giver: Str,
  taker: Str,
  year: Year,
  limit: Amount,
  since: Int,
) -> Amount {
  edit profit = @profits.get((Text(taker), year)) else return 0
  @losses[giver].deduct_from(edit profit, limit, since)
}
