// The library no longer uses these names. They're kept because a caller's claims may.
part of losses

pub spec fn Losses.are_ready(
  self,
  profit: Profit?,
  had: Losses,
  was: Profit?,
  date: Date,
  now: Stakes,
) -> Bool {
  @have_split_year(profit, had, was, date, now)
}

pub spec fn Losses.were_split(self, before: Losses, date: Date, now: Stakes) -> Bool {
  @have_cut_newest(before, date, now)
}

pub spec fn Losses.can_follow(self, now: Stakes, fallen: [Text]) -> Bool {
  are_distinct(fallen) and every loss in @by_year {
    loss.available() == 0 or loss.continuity.can_follow(now, fallen)
  }
}
