// Short ways for tests to write their facts.
import time { Date, Year }
import ./facts { Case, Company, Income, Result, Sale, ShareSplit, Shares }
import ./fraction { Fraction }
import ./stakes { Stakes }

pub fn day(text: Str) -> Date { Date.read(text) else panic("a test's dates are valid") }

pub fn company(name: Str, shares: [(Text, Shares)]) -> Company {
  Company { name, shares: Map.of_pairs(shares) }
}

pub fn income(name: Str, year: Year, amount: Income) -> Result {
  Result { company: name, year, income: amount }
}

pub fn sale(date: Str, name: Str, seller: Str, buyer: Str, shares: Shares) -> Sale {
  Sale { date: day(date), company: name, seller, buyer, shares }
}

pub fn deal(name: Str, sales: [Sale]) -> List<Sale> { sales.map(one => Sale { ..one, deal: name }) }

// Its numbers are in the order that they're said, as in "10 for 1".
pub fn share_split(date: Str, name: Str, new_shares: Shares, old_shares: Shares) -> ShareSplit {
  ShareSplit { date: day(date), company: name, old_shares, new_shares }
}

pub fn percent(number: Int) -> Fraction { Fraction.ratio(number, 100) }

pub fn stakes(percentages: [(Text, Int)]) -> Stakes {
  Map.of(percentages, ((owner, number)) => (owner, percent(number)))
}

// A case that splits years, where Ann starts with all 100 shares in Mill.
pub fn split_mill(results: [(Year, Income)], sales: [Sale]) -> Case {
  Case {
    threshold: percent(49),
    split_years: true,
    final_owners: ["Ann", "Ben", "Cy"],
    companies: [company("Mill", [("Ann", 100)])],
    results: results.map(((year, amount)) => income("Mill", year, amount)),
    sales,
  }
}

// Ann starts with all 100 shares in Mill, which loses 100,000 in 2021.
pub fn mill_after(share_splits: [ShareSplit], sales: [Sale] = []) -> Case {
  Case {
    threshold: percent(49),
    final_owners: ["Ann", "Ben", "Cy"],
    companies: [company("Mill", [("Ann", 100)])],
    results: [income("Mill", 2021, -100_000)],
    sales,
    share_splits,
  }
}
