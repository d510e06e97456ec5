// The days of a year that a loss covers, and how a result accrues over them.
import time { Date, Year }
import ./facts { Amount }

pub const earliest_date = Date { year: 0, month: 1, day: 1 }

pub fn first_day_of(year: Year) -> Date { Date { year, month: 1, day: 1 } }

pub fn last_day_of(year: Year) -> Date { Date { year, month: 12, day: 31 } }

// A run of days within one year, including both ends.
pub data Days { first: Date, last: Date }

pub fn Days.of_year(year: Year) -> Days {
  Days { first: first_day_of(year), last: last_day_of(year) }
}

pub fn Days.is_whole_year(self) -> Bool { self == Days.of_year(@first.year) }

pub fn Days.count(self) -> Int { @last.day_of_year() - @first.day_of_year() + 1 }

pub Days is Shown {
  fn text(self) -> Text {
    if @is_whole_year() { "{@first.year}" } else { "{@first} to {@last}" }
  }
}

// How much of a year's result has accrued before a date in that year.
pub fn accrued_before(amount: Amount, date: Date) -> Amount {
  spec year_days = last_day_of(date.year).day_of_year()
  spec share = amount.units * (date.day_of_year() - 1)

  claim result.units * year_days <= share < (result.units + 1) * year_days

  amount.mul_div(date.day_of_year() - 1, Days.of_year(date.year).count(), :floor)
    else panic("a share of an amount is no more than it")
}
