// Works through a case in order of time, to find which losses are used, forfeited and available.
import time { Date, Year }
import ./continuity { Continuity }
import ./facts { Case, Result, Sale }
import ./fraction { Fraction }
import ./ledger { Ledger }
import ./ownership { Ownership }
import ./problem { Problem }

// How things stand after everything in a case.
pub type Assessment {
  pub readonly threshold: Fraction,
  pub readonly ownership: Ownership,
  pub readonly ledger: Ledger,
}

pub fn assess(case: Case) -> Assessment fails Problem {
  ownership = Ownership.new(case.final_owners, case.companies)
  check(case, ownership)

  var assessment = Assessment {
    threshold: case.threshold,
    ownership,
    ledger: Ledger.new(case.companies),
  }

  for event in timeline(case) { assessment.apply(event) }
  assessment
}

// A sale is checked later, against the register as it is on the day.
fn check(case: Case, ownership: Ownership) {
  if Fraction.ratio(1, 1).is_below(case.threshold) { fail Problem.threshold_too_high }

  var reported = Set<(Text, Year)>()
  for result in case.results {
    if not ownership.has_company(result.company) { fail Problem.unknown_company(result.company) }
    key = (result.company, result.year)
    if reported.has(key) { fail Problem.repeated_result(result.company, result.year) }
    reported.add(key)
  }
}

type Event = sale(Sale) | loss(Result) | profit(Result)

// The date of an event, and its turn on that day. A sale takes effect as its day begins, so a buyer
// on 1 January owns the whole year.
fn Event.time(self) -> (Date, Int) {
  match self {
    :sale(sale) => (sale.date, 0)
    :loss(result) => (Date { year: result.year, month: 1, day: 1 }, 1)
    :profit(result) => (Date { year: result.year, month: 12, day: 31 }, 1)
  }
}

fn timeline(case: Case) -> List<Event> {
  var events = case.sales.map(sale => Event.sale(sale))
  for result in case.results {
    events.push(if result.income < 0 { :loss(result) } else { :profit(result) })
  }

  events.sort_by(event => event.time())
  events
}

fn Assessment.apply(edit self, event: Event) {
  match event {
    :sale(sale) => for company in @ownership.record(sale) {
      @ledger.follow(company, sale, @ownership.stakes_in(company))
    }
    :loss(Result { company, year, income }) => {
      continuity = Continuity.new(@threshold, @ownership.stakes_in(company))
      @ledger.add_loss(company, year, -income, continuity)
    }
    :profit(Result { company, year, income }) => {
      @ledger.add_profit(company, year, income)
      _ = @ledger.deduct(company, company, year, limit: income, since: 0)
    }
  }
}
