// The days of a year that a loss covers, and how a result accrues over them.
import time { Date, Year }
import ./facts { Amount }

pub const earliest_date = Date { year: 0, month: 1, day: 1 }

pub fn first_day_of(year: Year) -> Date { Date { year, month: 1, day: 1 } }

pub fn last_day_of(year: Year) -> Date { Date { year, month: 12, day: 31 } }

// A run of days within one year, including both ends.
pub data Days { first: Date, last: Date }

pub fn Days.of_year(year: Year) -> Days {
  Days { first: first_day_of(year), last: last_day_of(year) }
}

pub fn Days.is_whole_year(self) -> Bool { self == Days.of_year(@first.year) }

pub fn Days.count(self) -> Int { @last.day_of_year() - @first.day_of_year() + 1 }

pub Days is Shown {
  fn text(self) -> Text {
    if @is_whole_year() { "{@first.year}" } else { "{@first} to {@last}" }
  }
}

// The cents of a year's result that accrue in its first `count` days.
pub spec fn accrued_in(amount: Amount, year: Year, count: Int) -> Int {
  is_leap = year % 4 == 0 and (year % 100 != 0 or year % 400 == 0)
  if is_leap { amount.units * count / 366 } else { amount.units * count / 365 }
}

pub spec fn Days.share_of(self, amount: Amount) -> Int {
  accrued_in(amount, @first.year, @last.day_of_year())
    - accrued_in(amount, @first.year, @first.day_of_year() - 1)
}

// How much of a year's result has accrued before a date in that year.
pub fn accrued_before(amount: Amount, date: Date) -> Amount {
  claim result.units == accrued_in(amount, date.year, date.day_of_year() - 1)

  amount.mul_div(date.day_of_year() - 1, Days.of_year(date.year).count(), :floor)
    else panic("a share of an amount is no more than it")
}

// The days before a later date in their year.
pub fn Days.before(self, date: Date) -> Days {
  require @first.year == date.year, @first < date
  claim result.first == @first and @first <= result.last < date and result.last.year == date.year
  claim result.last.day_of_year() == date.day_of_year() - 1

  Days { first: @first, last: date.plus_days(-1) else panic("there's an earlier day") }
}
