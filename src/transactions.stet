// Gathers a case's sales into those that happen at one moment.
import time { Date }
import ./facts { Cause, Sale }
import ./problem { Problem }

// A whole deal, or one sale that isn't in a deal. Ownership is never judged partway through one.
pub data Transaction { cause: Cause, sales: List<Sale> }

pub fn Transaction.date(self) -> Date {
  match @cause {
    :sale(sale) => sale.date
    :deal(_, date) => date
  }
}

pub fn check_deals(sales: [Sale]) fails Problem {
  claim succeeds == every sale in sales {
    if sale.deal is some(name) {
      name != "" and every other in sales { other.deal != name or other.date == sale.date }
    }
  }

  var dates = Map<Text, Date>()
  for sale in sales {
    name = sale.deal else continue
    if name.is_empty() { fail Problem.unnamed_deal(sale) }
    first = copy dates.get_or_insert(name, sale.date)
    if first != sale.date { fail Problem.deal_on_two_dates(name, first, sale.date) }
  }
}

pub fn transactions(sales: [Sale]) -> List<Transaction> {
  claim result == listed_transactions(sales, sales.size)

  var waiting = sales.filter(sale => sale.deal is not none).group_by(sale => sale.deal)
  var listed = List<Transaction>()
  for sale in sales {
    match sale.deal {
      none => listed.push(Transaction { cause: :sale(sale), sales: [sale] })
      some(name) => if waiting.swap_remove(sale.deal) is some(whole) {
        listed.push(Transaction { cause: :deal(name, sale.date), sales: whole })
      }
    }
  }

  listed
}

// The transactions that begin among the first `count` sales. A deal is where its first sale is, and
// has every sale with its name.
pub spec fn listed_transactions(sales: [Sale], count: Int) -> [Transaction] {
  sale = sales.get(count - 1) else return []
  earlier = listed_transactions(sales, count - 1)
  name = sale.deal else return earlier + [Transaction { cause: :sale(sale), sales: [sale] }]
  if sales[..count - 1].any(other => other.deal == name) { return earlier }
  whole = sales.filter(other => other.deal == name)
  earlier + [Transaction { cause: :deal(name, sale.date), sales: whole }]
}
