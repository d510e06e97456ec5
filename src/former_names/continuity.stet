// The library no longer uses this name. It's kept because a caller's claims may.
part of continuity

// Whether each owner still holds at least their lowest stake, unless they're among the `fallen`.
pub spec fn Continuity.can_follow(self, now: Stakes, fallen: [Text]) -> Bool {
  opaque
  are_distinct(fallen) and every owner, low in @lowest {
    fallen.has(owner) or not value_of(now, owner).is_below(low.value())
  }
}
