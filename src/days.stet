// The days of a year that a loss covers.
import time { Date, Year }

pub const earliest_date = Date { year: 0, month: 1, day: 1 }

pub fn first_day_of(year: Year) -> Date { Date { year, month: 1, day: 1 } }

pub fn last_day_of(year: Year) -> Date { Date { year, month: 12, day: 31 } }

// A run of days within one year, including both ends.
pub data Days { first: Date, last: Date }

pub fn Days.of_year(year: Year) -> Days {
  Days { first: first_day_of(year), last: last_day_of(year) }
}
