// What difference a proposed sale would make to the group transfers in a case.
import ./rulings { Ruling }

// The rulings on one group transfer, without the sale and with it.
pub data TransferEffect { without_sale: Ruling, with_sale: Ruling }

// A sale doesn't change which transfers are asked for, or their order.
pub fn compare_rulings(without_sale: [Ruling], with_sale: [Ruling]) -> List<TransferEffect> {
  require with_sale.size == without_sale.size
  claim lists_changes(result, without_sale, with_sale)

  var effects = List<TransferEffect>()
  for at, was in without_sale {
    if with_sale[at].allowed != was.allowed {
      effects.push(TransferEffect { without_sale: was, with_sale: with_sale[at] })
    }
  }

  effects
}

pub spec fn lists_changes(
  effects: [TransferEffect],
  without_sale: [Ruling],
  with_sale: [Ruling],
) -> Bool {
  if with_sale.size != without_sale.size { return false }
  changed =
    range_list(0, with_sale.size).filter(at => with_sale[at].allowed != without_sale[at].allowed)
  effects == changed.map(at => TransferEffect {
    without_sale: without_sale[at],
    with_sale: with_sale[at],
  })
}
