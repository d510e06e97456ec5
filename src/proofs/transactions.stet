// Why gathering the deals neither drops a sale nor repeats one.
part of transactions

proof fn lone_sales_are_in_no_deal(sales: [Sale], deal: Text?) {
  claim if deal is not none {
    sales.filter(sale => sale.deal is not none).filter(sale => sale.deal == deal)
      == sales.filter(sale => sale.deal == deal)
  }
}

proof fn counts_so_far(sales: List<Sale>, count: Int, sale: Sale) {
  require 0 <= count <= sales.size
  claim listed_transactions(sales, count).sum(transaction => transaction.sales().count_of(sale))
    == if sale.deal is not none and sales[..count].any(other => other.deal == sale.deal) {
      sales.count_of(sale)
    } else {
      sales[..count].count_of(sale)
    }

  if count > 0 { counts_so_far(sales, count - 1, sale) }
}
