// What a tax officer supplies.
import json { Json }
import time { Date, Year }
import ./fraction { Fraction }

pub type Dollars = Decimal(2)
pub type Amount = Dollars where it >= 0
pub type Shares = Int where it >= 1

// A profit, or if it's negative, a loss.
pub type Income = Dollars where it.units > Int.min_value(), "is too large a loss"

// The lists may be in any order. But one day's share splits, then its sales, and one year's group
// transfers, happen in the order that they're listed. A whole deal happens where its first sale is.
pub data Case {
  threshold: Fraction,  // How much of the ownership has to stay the same.
  group_threshold: Fraction? = none,  // The common ownership of a group, if it's different.
  split_years: Bool = false,  // Whether a sale that forfeits a loss splits its year's result.
  final_owners: List<Text>,
  companies: List<Company>,
  results: List<Result> = [],
  sales: List<Sale> = [],
  share_splits: List<ShareSplit> = [],
  group_transfers: List<GroupTransfer> = [],
}

pub Case is Json

// Each holder is a final owner or a company. `shares` says who held what before any sale or split.
pub data Company { name: Text, shares: Map<Text, Shares> }

// A company's income for a calendar year, before any losses are deducted.
pub data Result { company: Text, year: Year, income: Income }

// A transfer of shares in `company`, whether it was paid for or not. It counts the shares as they
// are on its own date.
pub data Sale {
  date: Date,
  company: Text,
  seller: Text,
  buyer: Text,
  shares: Shares,
  deal: Text? = none,  // Sales that name the same deal happen at one moment.
}

pub Sale is Json

pub Sale is Shown {
  fn text(self) -> Text {
    "{@seller}'s sale of {@shares.with_noun("share", "shares")} in {@company} to {@buyer} on {@date}"
  }
}

// On `date`, each of the company's holders gets `new_shares` in place of every `old_shares`. It's a
// consolidation if `new_shares` is the smaller.
pub data ShareSplit { date: Date, company: Text, old_shares: Shares, new_shares: Shares }

pub ShareSplit is Json

pub ShareSplit is Shown {
  fn text(self) -> Text {
    verb = if @new_shares < @old_shares { "consolidated" } else { "split" }
    "{@company}'s shares were {verb} {@new_shares} for {@old_shares} on {@date}"
  }
}

// What a change of ownership is put down to: a whole deal, or a sale that isn't in one.
pub type Cause = sale(Sale) | deal(name: Text, date: Date)

pub fn Cause.date(self) -> Date {
  match self {
    :sale(sale) => sale.date
    :deal(_, date) => date
  }
}

pub Cause is Shown {
  fn text(self) -> Text {
    match self {
      :sale(sale) => "{sale}"
      :deal(name, date) => "the deal {name} on {date}"
    }
  }
}

// Asks to set up to `amount` of the giver's losses against the taker's profit of `year`.
pub data GroupTransfer { year: Year, giver: Text, taker: Text, amount: Amount }
