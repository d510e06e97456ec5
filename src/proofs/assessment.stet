// What follows from the exact effect of each kind of event.
part of assessment

proof fn company_carries_on(after: Assessment, before: Assessment, event: Event, company: Text) {
  require after.has_applied(before, event)
  claim after.ledger.losses.has(company) == before.ledger.losses.has(company)
  claim if after.ledger.losses.get(company) is some(losses)
      and before.ledger.losses.get(company) is some(had) {
    gained = if event is :loss(reported) and reported.company == company { 1 } else { 0 }
    losses.carry_on_from(had) and losses.by_year.size == had.by_year.size + gained
  }

  if after.ledger.losses.get(company) is some(losses)
      and before.ledger.losses.get(company) is some(had)
      and not identical(losses, had) {
    if event is :sales(transaction) {
      following_carries_on(losses, had, transaction.cause(), after.ownership.stakes[company])
    }
  }
}

proof fn every_loss_carries_on(after: Assessment, before: Assessment, event: Event) {
  require after.has_applied(before, event)
  claim after.ledger.carries_on_from(before.ledger)

  prove every company, had in before.ledger.losses {
    after.ledger.losses.get(company) is some(losses) and losses.carry_on_from(had)
  } by {
    company_carries_on(after, before, event, company)
  }
}

proof fn every_result_is_kept(after: Assessment, before: Assessment, event: Event) {
  require after.has_applied(before, event), event.has_right_sign()
  claim every reported: Result {
    after.ledger.has_result(reported)
      == (before.ledger.has_result(reported) or event.reports(reported))
  } by {
    company_carries_on(after, before, event, reported.company)
  }
}

proof fn shares_stay_accounted_for(
  after: Assessment,
  before: Assessment,
  event: Event,
  companies: [Company],
) {
  require after.has_applied(before, event), after.applied == before.applied + [event]
  require before.accounts_for_shares(companies)
  claim after.accounts_for_shares(companies)
}
