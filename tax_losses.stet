// Decides which of a company's tax losses survive its changes of ownership. This module is all that
// another program sees of the library.
pub module

import ./src/assessment
import ./src/continuity
import ./src/days
import ./src/facts
import ./src/fraction
import ./src/groups
import ./src/ledger
import ./src/loss_effects
import ./src/losses
import ./src/ownership
import ./src/problem
import ./src/proposal
import ./src/register
import ./src/rulings
import ./src/stakes
import ./src/transfer_effects

// What a caller supplies.
pub type Case = facts.Case
pub type Company = facts.Company
pub type Result = facts.Result
pub type Sale = facts.Sale
pub type ShareSplit = facts.ShareSplit
pub type GroupTransfer = facts.GroupTransfer
pub type Dollars = facts.Dollars
pub type Amount = facts.Amount
pub type Income = facts.Income
pub type Shares = facts.Shares
pub type Fraction = fraction.Fraction

// What it gets back.
pub type Assessment = assessment.Assessment
pub type Ruling = rulings.Ruling
pub type Shortfall = rulings.Shortfall
pub type Ledger = ledger.Ledger
pub type Losses = losses.Losses
pub type Loss = losses.Loss
pub type Days = days.Days
pub type Use = losses.Use
pub type Profit = losses.Profit
pub type Continuity = continuity.Continuity
pub type Cause = facts.Cause
pub type Ownership = ownership.Ownership
pub type Register = register.Register
pub type Stakes = stakes.Stakes
pub type Groups = groups.Groups
pub type Forecast = proposal.Forecast
pub type Effect = loss_effects.Effect
pub type TransferEffect = transfer_effects.TransferEffect
pub type Problem = problem.Problem

// Finds which of a case's losses are used, forfeited and available.
pub fn assess(case: Case) -> Assessment fails Problem {
  claim same as assessment.assess

  assessment.assess(case)
}

// Lists the losses, in any company, and the group transfers that a proposed sale would affect.
pub fn forecast(case: Case, sale: Sale) -> Forecast fails Problem {
  claim same as proposal.forecast

  proposal.forecast(case, sale)
}

// Lists just the losses.
pub fn preview(case: Case, sale: Sale) -> List<Effect> fails Problem {
  claim same as proposal.preview

  proposal.preview(case, sale)
}

pub fn destroys_any(effects: [Effect]) -> Bool {
  claim same as loss_effects.destroys_any

  loss_effects.destroys_any(effects)
}
