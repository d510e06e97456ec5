// The cases that tests share, and short ways for them to write their facts.
import time { Date, Year }
import ./facts { Case, Company, Income, Result, Sale, ShareSplit, Shares }
import ./fraction { Fraction }
import ./stakes { Stakes }

// Mill, Shop and their holding company, with a loss that's forfeited and a group transfer.
pub const mill_json: Str = embed "../examples/mill.json"

// Ann and Ben each sell all their shares to Di, in one deal.
pub const takeover_json: Str = embed "../examples/takeover.json"

// Mill loses 365,000 in 2021 and earns 100,000 in 2022. Ann sells all of it to Ben on 2021-07-01.
pub const split_json: Str = embed "../examples/split.json"

// Mill's shares split 3 for 2, and are later consolidated 1 for 5. It lists them the other way
// round.
pub const share_splits_json: Str = embed "../examples/share_splits.json"

pub fn day(text: Str) -> Date { Date.read(text) else panic("a test's dates are valid") }

pub fn company(name: Str, shares: [(Text, Shares)]) -> Company {
  Company { name, shares: Map.of_pairs(shares) }
}

pub fn income(name: Str, year: Year, amount: Income) -> Result {
  Result { company: name, year, income: amount }
}

pub fn sale(date: Str, name: Str, seller: Str, buyer: Str, shares: Shares) -> Sale {
  Sale { date: day(date), company: name, seller, buyer, shares }
}

// A sale of shares in Mill.
pub fn sold(date: Str, seller: Str, buyer: Str, shares: Shares) -> Sale {
  sale(date, "Mill", seller, buyer, shares)
}

pub fn deal(name: Str, sales: [Sale]) -> List<Sale> { sales.map(one => Sale { ..one, deal: name }) }

// Its numbers are in the order that they're said, as in "10 for 1".
pub fn share_split(date: Str, name: Str, new_shares: Shares, old_shares: Shares) -> ShareSplit {
  ShareSplit { date: day(date), company: name, old_shares, new_shares }
}

pub fn percent(number: Int) -> Fraction { Fraction.ratio(number, 100) }

pub fn stakes(percentages: [(Text, Int)]) -> Stakes {
  Map.of(percentages, ((owner, number)) => (owner, percent(number)))
}

// Unless a test says otherwise, Ann starts with all 100 shares in Mill, which loses 100,000 in
// 2021.
pub fn mill_case(
  sales: [Sale] = [],
  share_splits: [ShareSplit] = [],
  companies: [Company] = [company("Mill", [("Ann", 100)])],
  incomes: [(Year, Income)] = [(2021, -100_000)],
  split_years: Bool = false,
) -> Case {
  Case {
    threshold: percent(49),
    split_years,
    final_owners: ["Ann", "Ben", "Cy", "Di"],
    companies,
    results: incomes.map(((year, amount)) => income("Mill", year, amount)),
    sales,
    share_splits,
  }
}
