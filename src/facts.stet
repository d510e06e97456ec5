// What a tax officer supplies.
import time { Date }

pub type Dollars = Decimal(2)
pub type Amount = Dollars where it >= 0
pub type Shares = Int where it >= 1

// Each holder is a final owner or a company. `shares` says who held what before the first sale.
pub data Company { name: Text, shares: Map<Text, Shares> }

// A transfer of shares in `company`, whether it was paid for or not.
pub data Sale { date: Date, company: Text, seller: Text, buyer: Text, shares: Shares }

pub Sale is Shown {
  fn text(self) -> Text {
    "{@seller}'s sale of {@shares.with_noun("share", "shares")} in {@company} to {@buyer} on {@date}"
  }
}
