// The library no longer uses this name. It's kept because a caller's claims may.
part of ledger

pub spec fn Ledger.can_follow(self, company: Text, now: Stakes, fallen: [Text]) -> Bool {
  losses = @losses.get(company) else return true
  losses.can_follow(now, fallen)
}
