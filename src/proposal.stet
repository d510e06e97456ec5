// What difference a share sale would make to the losses in a case.
import ./assessment { assess }
import ./facts { Amount, Case, Sale }
import ./losses { Loss, Losses }
import ./problem { Problem }

// One of a company's losses as it stands at the end of the case, without the sale and with it.
pub data Effect { company: Text, without_sale: Loss, with_sale: Loss }

// How much more of the loss is forfeited with the sale. One that's dated in the past can also lead
// to less being forfeited, which destroys nothing.
pub fn Effect.destroyed(self) -> Amount {
  max(@with_sale.forfeited() - @without_sale.forfeited(), 0)
}

// Lists each loss, in any company, whose continuity or forfeited amount the sale would change. The
// sale may have any date, and comes after the case's own sales of that day.
pub fn preview(case: Case, sale: Sale) -> List<Effect> fails Problem {
  // It succeeds just when the case can be assessed both ways, and reports harm just when recording
  // the sale would forfeit more of some loss.
  claim succeeds == (assess(case) succeeds and assess(after_recording(case, sale)) succeeds)
  claim if succeeds {
    destroys_any(result) == forfeits_more(
      assess(after_recording(case, sale)).ledger.losses,
      assess(case).ledger.losses,
    )
  }

  // A sale that's called harmless is never blamed for a forfeiture once it's recorded.
  claim if succeeds and not destroys_any(result) {
    every company, losses in assess(case).ledger.losses {
      every at, was in losses.by_year {
        if assess(after_recording(case, sale)).ledger.losses.get(company) is some(changed)
            and changed.by_year.get(at) is some(now) {
          forfeited_by(sale, now) == 0 or was.continuity.broken_by == sale
        }
      }
    }
  }

  compare(assess(case).ledger.losses, assess(after_recording(case, sale)).ledger.losses)
}

fn after_recording(case: Case, sale: Sale) -> Case {
  claim identical(Case { ..result, sales: case.sales }, case)
    and result.sales == case.sales + [sale]

  Case { ..case, sales: case.sales + [sale] }
}

spec fn forfeited_by(sale: Sale, loss: Loss) -> Amount {
  if loss.continuity.broken_by == sale { loss.forfeited() } else { 0 }
}

spec fn forfeits_more(with_sale: Map<Text, Losses>, without_sale: Map<Text, Losses>) -> Bool {
  any company, losses in without_sale {
    with_sale.get(company) is some(changed) and is_harmed(changed.by_year, losses.by_year)
  }
}

spec fn is_harmed(with_sale: [Loss], without_sale: [Loss]) -> Bool {
  any at, was in without_sale {
    with_sale.get(at) is some(now) and now.forfeited() > was.forfeited()
  }
}

fn compare(without_sale: Map<Text, Losses>, with_sale: Map<Text, Losses>) -> List<Effect> {
  claim destroys_any(result) == forfeits_more(with_sale, without_sale)

  var effects = List<Effect>()
  for company, losses in without_sale {
    invariant destroys_any(effects) == any done, had in without_sale {
      not _rest.has(done)
        and with_sale.get(done) is some(changed)
        and is_harmed(changed.by_year, had.by_year)
    }

    effects.append(effects_on(company, losses.by_year, with_sale[company].by_year))
  }

  effects
}

// The results are the same with the sale and without it, so the losses are in the same places.
fn effects_on(company: Str, without_sale: [Loss], with_sale: [Loss]) -> List<Effect> {
  claim destroys_any(result) == is_harmed(with_sale, without_sale)

  var effects = List<Effect>()
  for at, was in without_sale {
    invariant destroys_any(effects) == is_harmed(with_sale, without_sale[..at])

    now = with_sale[at]
    if now.continuity.kept != was.continuity.kept or now.forfeited() != was.forfeited() {
      effects.push(Effect { company, without_sale: was, with_sale: now })
    }
  }

  effects
}

pub fn destroys_any(effects: [Effect]) -> Bool { effects.any(effect => effect.destroyed() > 0) }
