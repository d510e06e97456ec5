// An assessment as text for people to read.
import printf
import unicode
import ./assessment { Assessment }
import ./days { Days }
import ./facts { Dollars, Sale }
import ./fraction { Fraction }
import ./loss_effects { Effect, destroys_any }
import ./losses { Loss, Losses, Profit }
import ./problem { Problem }
import ./proposal { Forecast }
import ./rulings { Ruling }
import ./stakes { Stakes }
import ./transfer_effects { TransferEffect }

// Every company's losses and profits, year by year.
pub fn summary(assessment: Assessment) -> Text {
  var text = line("Continuity threshold: {assessment.threshold.percent()}")
  profits = assessment.ledger.profits.values().group_by(profit => profit.company)
  for company, losses in assessment.ledger.losses {
    if not losses.by_year.is_empty() { text += section("Losses of {company}", loss_table(losses)) }
    if profits.get(company) is some(own) {
      text += section("Profits of {company}", profit_table(own))
    }
  }

  if not assessment.rulings.is_empty() {
    title = "Group transfers, at {assessment.groups.threshold.percent()} common ownership"
    text += section(title, ruling_table(assessment.rulings))
  }

  text
}

fn loss_table(losses: Losses) -> Text {
  var rows: List<List<Text>> = [["Year", "Loss", "Used", "Forfeited", "Available", "Continuity"]]
  var notes = ""
  for loss in losses.by_year {
    amounts = money_cells([loss.amount, loss.used, loss.forfeited(), loss.available()])
    rows.push(["{loss.days}"] + amounts + [loss.continuity.kept.percent()])
    if loss.continuity.broken_by is some(cause) {
      notes += line("The {loss.days} loss was forfeited by {cause}.")
    }
  }

  totals = money_cells([losses.amount(), losses.used(), losses.forfeited(), losses.available()])
  rows.push(["Total"] + totals)
  columns(rows) + notes
}

fn profit_table(profits: [Profit]) -> Text {
  var rows: List<List<Text>> = [["Year", "Profit", "Deducted", "Taxable"]]
  for profit in profits {
    rows.push(["{profit.year}"] + money_cells([profit.amount, profit.deducted, profit.taxable()]))
  }

  columns(rows)
}

fn ruling_table(rulings: [Ruling]) -> Text {
  var rows: List<List<Text>> = [["Year", "Giver", "Taker", "Asked", "Allowed"]]
  var notes = ""
  for Ruling { transfer, allowed, shortfall } in rulings {
    labels: List<Text> = ["{transfer.year}", transfer.giver, transfer.taker]
    rows.push(labels + money_cells([transfer.amount, allowed]))
    if shortfall is some(why) {
      refused = "{money(transfer.amount - allowed)} from {transfer.giver} to {transfer.taker}"
      notes += line("In {transfer.year}, {refused} was refused: {why.reason}.")
    }
  }

  columns(rows, labels: 3) + notes
}

// The working behind one company's figures, with every stake as an exact fraction.
pub fn working(assessment: Assessment, company: Str) -> Text fails Problem {
  losses = assessment.ledger.losses.get(company) else fail Problem.unknown_company(company)
  var text =
    line("Final owners of {company}") + owner_table(assessment.ownership.stakes_in(company))
  for split in assessment.share_splits {
    if split.company == company { text += line("{split}.") }
  }

  for loss in losses.by_year {
    text += section(heading(loss), lowest_table(loss) + fate(loss))
  }

  text
}

fn heading(loss: Loss) -> Text {
  title = "The {loss.days} loss of {money(loss.amount)}"
  if loss.days.is_whole_year() { return title }
  "{title} ({loss.days.count()} of {Days.of_year(loss.year).count()} days)"
}

fn owner_table(stakes: Stakes) -> Text {
  var rows: List<List<Text>> = [["Owner", "Stake"]]
  for owner in stakes.keys().sorted() { rows.push([owner, exact(stakes[owner])]) }
  columns(rows)
}

fn lowest_table(loss: Loss) -> Text {
  continuity = loss.continuity
  var rows: List<List<Text>> = [["Owner", "Opening stake", "Lowest stake"]]
  for owner in continuity.opening.keys().sorted() {
    rows.push([owner, exact(continuity.opening[owner]), exact(continuity.lowest[owner])])
  }

  rows.push(["Continuity", "", exact(continuity.kept)])
  columns(rows)
}

fn fate(loss: Loss) -> Text {
  var text = ""
  for use in loss.uses {
    when = if use.before is some(date) { "{use.year}, before {date}" } else { "{use.year}" }
    text += line("{money(use.amount)} was used by {use.company} in {when}.")
  }

  if loss.continuity.broken_by is some(cause) {
    text += line("{money(loss.forfeited())} was forfeited by {cause}.")
  }

  if loss.available() > 0 { text += line("{money(loss.available())} is available.") }
  text
}

pub fn verdict(sale: Sale, forecast: Forecast) -> Text {
  losses = loss_verdict(sale, forecast.losses)
  if forecast.transfers.is_empty() { return losses }
  "{losses}\n{forecast.transfers.map(transfer_verdict).join("")}"
}

fn transfer_verdict(effect: TransferEffect) -> Text {
  Ruling { transfer, allowed, .. } = effect.with_sale
  named = "In {transfer.year}, the transfer from {transfer.giver} to {transfer.taker}"
  line(
    "{named} would be allowed {money(allowed)}, in place of {money(effect.without_sale.allowed)}."
  )
}

// Whether a proposed sale would destroy any losses, and how near it would bring the others.
fn loss_verdict(sale: Sale, effects: [Effect]) -> Text {
  outcome = if destroys_any(effects) { "losses" } else { "none of the losses in this case" }
  headline = line("{sale} would destroy {outcome}.")
  if effects.is_empty() { return headline }

  var rows: List<List<Text>> = [["Company", "Year", "Continuity", "With the sale", "Destroyed"]]
  var notes = ""
  for effect in effects {
    rows.push([
      effect.company,
      "{effect.with_sale.year}",
      effect.without_sale.continuity.kept.percent(),
      effect.with_sale.continuity.kept.percent(),
      money(effect.destroyed()),
    ])
    if effect.destroyed() == 0 { continue }
    for part in effect.parts_without_sale {
      if part.continuity.broken_by is some(later) and later.date() > sale.date {
        loss = "{effect.company}'s {part.days} loss"
        notes += line("Without it, {money(part.forfeited())} of {loss} is forfeited by {later}.")
      }
    }
  }

  "{headline}\n{columns(rows, labels: 2)}{notes}"
}

fn section(title: Str, body: Str) -> Text { "\n{line(title)}{body}" }

// Names come from the case, so they mustn't be able to forge a line or drive the terminal.
fn line(text: Str) -> Text { "{printf.replace_control_chars(text)}\n" }

// The first `labels` columns are aligned left, and the figures after them right.
fn columns(rows: [List<Text>], labels: Int = 1) -> Text {
  alignments =
    List<unicode.Align>.filled_by(rows[0].size, at => if at < labels { :left } else { :right })
  unicode.format_table(rows, alignments)
}

fn exact(stake: Fraction) -> Text { "{stake} = {stake.percent()}" }

fn money(amount: Dollars) -> Text { amount.text().with_commas() }

fn money_cells(amounts: [Dollars]) -> List<Text> { amounts.map(money) }
