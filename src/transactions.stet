// Gathers a case's sales into those that happen at one moment.
part proofs/transactions

import time { Date }
import ./facts { Cause, Sale }
import ./problem { Problem }

// A whole deal, or one sale that isn't in a deal. Ownership is never judged partway through one.
pub type Transaction = sale(Sale) | deal(name: Text, date: Date, sales: List<Sale>)

pub fn Transaction.date(self) -> Date {
  match self {
    :sale(sale) => sale.date
    :deal(_, date, _) => date
  }
}

pub fn Transaction.sales(self) -> List<Sale> {
  match self {
    :sale(sale) => [sale]
    :deal(_, _, sales) => sales
  }
}

pub fn Transaction.cause(self) -> Cause {
  claim result.date() == @date()

  match self {
    :sale(sale) => :sale(sale)
    :deal(name, date, _) => :deal(name, date)
  }
}

// Whether every deal has a name, and just one date.
pub spec fn are_deals_valid(sales: [Sale]) -> Bool {
  every sale in sales {
    if sale.deal is some(name) {
      name != "" and every other in sales { other.deal != name or other.date == sale.date }
    }
  }
}

pub fn check_deals(sales: [Sale]) fails Problem {
  claim succeeds == are_deals_valid(sales)

  var dates = Map<Text, Date>()
  for at, sale in sales {
    invariant every earlier in sales[..at] {
      if earlier.deal is some(deal) { deal != "" and dates.get(deal) == earlier.date }
    }

    invariant every deal, date in dates {
      any other in sales { other.deal == deal and other.date == date }
    }

    name = sale.deal else continue
    if name.is_empty() { fail Problem.unnamed_deal(sale) }
    first = copy dates.get_or_insert(name, sale.date)
    if first != sale.date { fail Problem.deal_on_two_dates(name, first, sale.date) }
  }
}

pub fn transactions(sales: [Sale]) -> List<Transaction> {
  claim result == listed_transactions(sales, sales.size)

  // The deals whose first sale hasn't been reached yet.
  var waiting = sales.filter(sale => sale.deal is not none).group_by(sale => sale.deal)
  prove every deal, whole in waiting { whole == sales.filter(other => other.deal == deal) } by {
    prove whole[0].deal == deal and deal is not none
    lone_sales_are_in_no_deal(sales, deal)
  }

  var listed = List<Transaction>()
  for at, sale in sales {
    invariant listed == listed_transactions(sales, at)
    invariant every deal, whole in waiting { whole == sales.filter(other => other.deal == deal) }
    invariant every other in sales {
      other.deal is none
        or waiting.has(other.deal) != sales[..at].any(earlier => earlier.deal == other.deal)
    }

    match sale.deal {
      none => listed.push(:sale(sale))
      some(name) => if waiting.swap_remove(sale.deal) is some(whole) {
        listed.push(:deal(name, sale.date, whole))
      }
    }
  }

  listed
}

// The transactions that begin among the first `count` sales. A deal is where its first sale is, and
// has every sale with its name.
pub spec fn listed_transactions(sales: [Sale], count: Int) -> [Transaction] {
  sale = sales.get(count - 1) else return []
  earlier = listed_transactions(sales, count - 1)
  name = sale.deal else return earlier + [Transaction.sale(sale)]
  if sales[..count - 1].any(other => other.deal == name) { return earlier }
  whole = sales.filter(other => other.deal == name)
  earlier + [Transaction.deal(name, sale.date, whole)]
}

// No sale is dropped or repeated, even where several are just alike.
pub proof fn each_sale_happens_once(sales: List<Sale>, sale: Sale) {
  claim listed_transactions(sales, sales.size)
      .sum(transaction => transaction.sales().count_of(sale))
    == sales.count_of(sale)

  counts_so_far(sales, sales.size, sale)
}

// Each sale happens on its own date, and its deal, if it has one, takes the blame in its place.
pub proof fn dates_and_causes_are_right(sales: List<Sale>, count: Int) {
  require are_deals_valid(sales)
  claim every transaction in listed_transactions(sales, count) {
    every sale in transaction.sales() {
      transaction.date() == sale.date
        and transaction.cause() == match sale.deal {
          some(name) => Cause.deal(name, sale.date)
          none => Cause.sale(sale)
        }
    }
  }
}
