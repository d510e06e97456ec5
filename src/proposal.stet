// What difference a share sale would make to the losses in a case.
import ./assessment { assess }
import ./facts { Amount, Case, Sale }
import ./losses { Loss }
import ./problem { Problem }

// One of a company's losses as it stands at the end of the case, without the sale and with it.
pub data Effect { company: Text, without_sale: Loss, with_sale: Loss }

// How much more of the loss is forfeited with the sale. One that's dated in the past can also lead
// to less being forfeited, which destroys nothing.
pub fn Effect.destroyed(self) -> Amount {
  max(@with_sale.forfeited() - @without_sale.forfeited(), 0)
}

// Lists each loss, in any company, whose continuity or forfeited amount the sale would change. The
// sale may have any date, and comes after the case's own sales of that day.
pub fn preview(case: Case, sale: Sale) -> List<Effect> fails Problem {
  without_sale = assess(case).ledger.losses
  with_sale = assess(Case { ..case, sales: case.sales + [sale] }).ledger.losses

  var effects = List<Effect>()
  for company, losses in without_sale {
    // The results are the same, so both have their losses in the same places.
    for at, was in losses.by_year {
      now = with_sale[company].by_year[at]
      if now.continuity.kept != was.continuity.kept or now.forfeited() != was.forfeited() {
        effects.push(Effect { company, without_sale: was, with_sale: now })
      }
    }
  }

  effects
}

pub fn destroys_any(effects: [Effect]) -> Bool { effects.any(effect => effect.destroyed() > 0) }
