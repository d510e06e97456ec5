# Notes

## Open questions
None.

## Rules that must always hold
1. A loss survives only while its final owners' lowest stakes since it arose add up to the threshold.
2. Ownership is exact: no rounding ever saves or forfeits a loss, or changes which sale is blamed,
   however large the register. The final owners' stakes in a company add up to one.
3. Buying shares back never restores a forfeited loss.
4. The oldest usable loss is spent first.
5. No dollar of a loss is deducted twice, by one company or by two, and none goes missing: each is
   used, forfeited or available.
6. No company deducts more than its profit.
7. The answer about a proposed sale is what would happen if the sale were recorded. What `sale` says
   of a group transfer is what `report` would then show.
8. Two companies are a group only if their common ownership (each final owner's smaller stake in the
   two, added up) met the group threshold at every moment from the opening of the loss, or of that
   part of it, to the end of the profit's year, and for the whole of that year.
9. A deal that leaves every final owner's stake in every company as it was forfeits no loss and
   breaks no group.
10. Swapping two sales of one deal in the list changes no figure.
11. A year's parts add up to its loss, to the cent, however large it is.
12. No loss is deducted from profit that accrued on or after the day when its continuity fell below
    the threshold.
13. A case without `split_years` has no year split, and no loss used before a year's end.
14. Nobody sells more shares than they hold on the day, counting every share split up to then.
15. A share split changes nobody's stake, so it forfeits no loss, splits no year and breaks no group.
16. No share split counts twice: two with the same company, date, `old_shares` and `new_shares` make
    the whole case an error, wherever they're listed.

## Other rules
- The tax year is the calendar year, for every company. Losses never expire with age.
- A loss arises as its year opens. Without `split_years`, a change of owners during the year can
  forfeit all of it.
- Exactly the threshold is enough. A loss is forfeited only below it.
- A sale takes effect as its day begins, so a buyer on 1 January owns that year's loss.
- Sales with exactly the same `deal` name are one deal, in one company or several. A deal may have
  just one sale. Sales with no `deal` count one at a time, in the order listed, even on one day.
- A deal happens at one moment, where its first sale is listed among that day's sales. Lowest stakes,
  forfeitures, groups and circles are judged before it and after it, and never partway through.
- Each seller must hold, just before a deal, all the shares that they sell in it, and its sales must
  all have one date. Otherwise the case is an error that names the deal. An empty name is an error.
- A forfeiture is blamed on the whole deal, and shows the continuity after all of it.
- Without `split_years`, a loss must survive to the last day of the year whose profit it's set
  against.
- A loss is never carried back, and it's always used as soon as its own company has a profit.
- A forfeiture leaves the deductions of earlier years alone.
- A year with no result counts as breaking even.
- Every share counts equally. Only a share split changes a company's number of shares: new issues and
  cancellations can't be entered.
- Companies may hold each other, and shares that a company holds in itself count for its other
  holders. A circle of companies with no final owner is refused.
- A group transfer sets one company's losses against another's profit. Moving shares within a group
  is an ordinary sale, which matters only if a final owner's stake falls.
- "Oldest first" doesn't reach across companies. A company spends its own losses on its own profit
  first. Group transfers follow in the order listed, each from its giver's oldest usable loss.
- A group transfer that asks too much is allowed in part, with the reason. The taker deducts it that
  year, and can't keep it or pass it on.
- A proposed sale may have any date, and stands alone, after that day's sales and deals. It destroys
  all that it forfeits itself, even if a later sale or deal would have. Of any other loss, it destroys
  whatever more is forfeited with it than without it. It's refused if it names a deal, or makes a
  later sale or deal impossible.
- `sale` has no line for a group transfer whose allowed amount stays the same, even if the reason for
  cutting it changes.
- A loss's continuity is shown as it was when the loss was forfeited or used up.
- Percentages are printed rounded down, with "..." if they aren't exact.
- Names must match exactly. An unlisted name, an unknown field, or a second result for the same
  company and year makes the whole case an error.
- A company's shares, and its losses in cents, must each add up to less than 2^63.

### With `share_splits`
Here a "split" is a share split or a consolidation.
- A split takes effect as its day begins, before that day's sales and deals. One day's splits happen
  as listed.
- A sale, recorded or proposed, counts shares as they are on its own date, and is quoted as entered.
- A holding that a split doesn't divide is kept exactly. A fraction of a share counts in its holder's
  stake, and in later splits, but only whole shares can be sold. The error for selling too many gives
  the whole shares that the seller holds.
- A split of an unlisted company, or with two equal numbers, makes the whole case an error. So does one
  that takes a company to 2^63 shares or more, even if a later one would bring it back.
- Splits are compared as they're entered, so 2 for 1 and 4 for 2 on one day both happen.
- `explain` lists the company's own splits, and not those of its holders.

### With `split_years`
Here a "sale" is a lone sale or a whole deal.
- What has accrued before a date is the year's amount, without its sign, times the days before that
  date, over the year's 365 or 366 days, rounded down to a cent.
- A sale that takes a loss below the threshold in the loss's own year forfeits only the part accrued
  before its date. The rest is a new loss, newer than any before it, and can be split again. It opens
  on that date, from the stakes after all of that day's sales. Nothing else splits a loss.
- Each part is what has accrued by its end, less the earlier parts. A part of 0.00 isn't listed, and
  its days aren't added to another part's.
- A sale doesn't forfeit a part of 0.00. The year is still split, no sale is blamed, and "With the sale"
  is the continuity of the year's last part.
- Losses that a sale is about to forfeit are first set, oldest first, against their own company's
  profit accrued before its date, less what's already been deducted from that year's profit. One
  that's used up in this way isn't forfeited, and shows its continuity just before the sale.
- Surviving losses are used at the year's end, against all the profit that's left. Group transfers
  happen then too, so they can't rescue a loss that was forfeited during the year.
- `report` and `explain` treat each part as a loss, and name it by its first and last days. An unsplit
  loss keeps its year, and a profit keeps one row.
- `sale` has one row for each company and year. The amount destroyed is the larger of what the sale
  itself forfeits of that year's loss, and how much more of it is forfeited in all.
- Both of a row's continuities are those of the year's last part, but "With the sale" is that of the
  part which the sale forfeits, if there is one. A row is listed if something is destroyed, or those
  two differ, or the year's forfeited amount does. So a year isn't listed if the sale only changes the
  continuity of an earlier part, which is forfeited in the same amount either way.
- In a year with something destroyed, a "Without it" line is given for each part that a sale on a
  later day would otherwise forfeit.
