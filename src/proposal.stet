// Assesses a case without a proposed sale and with it, and compares the two.
import ./assessment { assess }
import ./facts { Case, Sale }
import ./loss_effects { Effect, compare_losses, destroys_any, forfeits_more }
import ./problem { Problem }
import ./transfer_effects { TransferEffect, compare_rulings, lists_changes }

pub data Forecast {
  // Each year's loss, in any company, that the sale would destroy, or whose continuity or forfeited
  // amount it would change.
  losses: List<Effect>,

  // Each group transfer that would be allowed more or less, in the order of the rulings.
  transfers: List<TransferEffect>,
}

// The sale may have any date, and comes after the case's own sales and deals of that day.
pub fn forecast(case: Case, sale: Sale) -> Forecast fails Problem {
  // It succeeds just when the sale names no deal and the case can be assessed both ways. It reports
  // harm just when recording the sale would forfeit more of some year's loss, in all or by that
  // sale.
  claim succeeds
    == (sale.deal is none
      and assess(case) succeeds
      and assess(after_recording(case, sale)) succeeds)
  claim if succeeds {
    destroys_any(result.losses) == forfeits_more(
      sale,
      assess(case).ledger.losses,
      assess(after_recording(case, sale)).ledger.losses,
    )
  }

  // It lists just the rulings that would allow another amount once the sale was recorded.
  claim if succeeds {
    lists_changes(
      result.transfers,
      assess(case).rulings,
      assess(after_recording(case, sale)).rulings,
    )
  }

  if sale.deal is some(deal) { fail Problem.proposed_in_deal(deal) }
  without_sale = assess(case)
  with_sale = assess(after_recording(case, sale))
  Forecast {
    losses: compare_losses(sale, without_sale.ledger.losses, with_sale.ledger.losses),
    transfers: compare_rulings(without_sale.rulings, with_sale.rulings),
  }
}

pub fn preview(case: Case, sale: Sale) -> List<Effect> fails Problem {
  claim succeeds == (forecast(case, sale) succeeds)
  claim if succeeds { identical(result, forecast(case, sale).losses) }

  forecast(case, sale).losses
}

fn after_recording(case: Case, sale: Sale) -> Case {
  claim identical(Case { ..result, sales: case.sales }, case)
    and result.sales == case.sales + [sale]

  Case { ..case, sales: case.sales + [sale] }
}
