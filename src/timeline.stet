// Puts the facts of a case in the order that they take effect.
import time { Date, Year }
import ./days { first_day_of, last_day_of }
import ./facts { Case, GroupTransfer, Result, ShareSplit }
import ./transactions { Transaction, listed_transactions, transactions }

// A result is entered as its year opens. At the year's end, a profit takes its own company's
// losses.
pub type Event =
  | share_split(ShareSplit)
  | sales(Transaction)
  | loss(Result)
  | profit(Result)
  | year_end(company: Text, year: Year)
  | group_transfer(GroupTransfer)

pub fn timeline(case: Case) -> List<Event> {
  claim is_timeline_of(result, case)

  var events = transactions(case.sales).map(transaction => Event.sales(transaction))
  for result in case.results {
    events.push(if result.income < 0 { :loss(result) } else { :profit(result) })
  }

  for result in case.results {
    if result.income >= 0 { events.push(:year_end(result.company, result.year)) }
  }

  for transfer in case.group_transfers { events.push(:group_transfer(transfer)) }
  prove events == listed_events(case)[..listed_events(case).size - case.share_splits.size]
  events.append(case.share_splits.map(split => Event.share_split(split)))
  prove events == listed_events(case)
  events.sort_by(event => event.time())
  events
}

// Each fact is there once, none is after one that it comes before, and the rest stay as listed.
pub spec fn is_timeline_of(events: [Event], case: Case) -> Bool {
  is_permutation(events, listed_events(case))
    and events.sorted((first, second) => first.time() < second.time())
    and keeps_ties(events, listed_events(case), (first, second) => first.time() < second.time())
}

spec fn listed_events(case: Case) -> [Event] {
  listed_transactions(case.sales, case.sales.size).map(transaction => Event.sales(transaction))
    + case.results.map(reported => event_for(reported))
    + case.results
      .filter(reported => reported.income >= 0)
      .map(reported => Event.year_end(reported.company, reported.year))
    + case.group_transfers.map(transfer => Event.group_transfer(transfer))
    + case.share_splits.map(split => Event.share_split(split))
}

spec fn event_for(reported: Result) -> Event {
  if reported.income < 0 { :loss(reported) } else { :profit(reported) }
}

pub spec fn Event.reports(self, reported: Result) -> Bool { self == event_for(reported) }

pub spec fn Event.changes_shares(self) -> Bool { self is :share_split(_) | :sales(_) }

pub spec fn Event.has_right_sign(self) -> Bool {
  match self {
    :loss(reported) | :profit(reported) => @reports(reported)
    :share_split(_) | :sales(_) | :year_end(_, _) | :group_transfer(_) => true
  }
}

pub proof fn has_each_result(events: [Event], case: Case) {
  require is_timeline_of(events, case)
  claim every event in events { event.has_right_sign() }
  claim every reported: Result {
    case.results.has(reported) == any event in events { event.reports(reported) }
  }
}

// The date of an event, and its turn on that day.
fn Event.time(self) -> (Date, Int) {
  match self {
    :share_split(split) => (split.date, 0)
    :sales(sold) => (sold.date(), 1)
    :loss(result) | :profit(result) => (first_day_of(result.year), 2)
    :year_end(_, year) => (last_day_of(year), 2)
    :group_transfer(transfer) => (last_day_of(transfer.year), 3)
  }
}

pub spec fn Event.date(self) -> Date { @time().0 }

// The latest year that has nothing but group transfers left to come, when this event happens.
pub spec fn Event.last_closed_year(self) -> Int {
  if self is :group_transfer(_) { @year() } else { @year() - 1 }
}

pub proof fn dates_never_go_back(events: [Event], case: Case) {
  require is_timeline_of(events, case)
  claim every at in 1..events.size { events[at - 1].date() <= events[at].date() }
  claim every at in 1..events.size {
    events[at - 1].last_closed_year() <= events[at].last_closed_year()
  }
}

pub proof fn times_follow_the_rules(first: Event, second: Event) {
  claim (first.time() < second.time()) == comes_before(first, second)
}

// A sale takes effect as its day begins, so a buyer on 1 January owns the whole year. Only that
// day's share splits come before it. Companies use their own losses before any pass between them.
spec fn comes_before(first: Event, second: Event) -> Bool {
  if first.year() != second.year() { return first.year() < second.year() }
  match (first, second) {
    (:share_split(split), :share_split(other)) => split.date < other.date
    (:share_split(split), :sales(sold)) => split.date <= sold.date()
    (:sales(sold), :share_split(split)) => sold.date() < split.date
    (:share_split(split), :loss(_) | :profit(_)) => split.date.month == 1 and split.date.day == 1
    (:loss(_) | :profit(_), :share_split(split)) => split.date.month > 1 or split.date.day > 1
    (:sales(sold), :sales(other)) => sold.date() < other.date()
    (:sales(sold), :loss(_) | :profit(_)) => sold.date().month == 1 and sold.date().day == 1
    (:loss(_) | :profit(_), :sales(sold)) => sold.date().month > 1 or sold.date().day > 1
    (:share_split(_) | :sales(_) | :loss(_) | :profit(_), :year_end(_, _) | :group_transfer(_)) =>
      true
    (:year_end(_, _), :group_transfer(_)) => true
    else => false
  }
}

spec fn Event.year(self) -> Year {
  match self {
    :share_split(split) => split.date.year
    :sales(sold) => sold.date().year
    :loss(reported) | :profit(reported) => reported.year
    :year_end(_, year) => year
    :group_transfer(transfer) => transfer.year
  }
}
