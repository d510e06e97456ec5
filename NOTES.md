# Notes

## Open questions
SPEC.md leaves these open. Each says what the program does until the owner decides.

1. **When does a loss arise?** As its year opens, so a change of owners during the year can forfeit
   the whole of that year's loss. Counting from the year's end would let a buyer deduct what the
   seller lost. No result is split between the parts of a year.
2. **Is exactly the threshold enough?** Yes. A loss is forfeited only below it.
3. **What is a group transfer?** One company's losses set against another's profit. Moving shares
   within a group is an ordinary share transfer, which matters only if a final owner's stake falls.
4. **Which companies are a group?** Two whose common ownership (each final owner's smaller stake in
   the two, added up) met the group threshold at every moment from the opening of the loss's year to
   the end of the profit's year. That threshold is the continuity threshold, unless one is given.
5. **Does "oldest first" reach across companies?** No. A company spends its own losses on its own
   profit first. Group transfers follow in the order listed, each from its giver's oldest usable loss.
   So a newer loss can be spent while another company's older one waits, and is later forfeited. The
   alternative is to pool all the losses offered to a taker with its own, and spend them by age.
6. **What is a tax year?** The calendar year, for every company. Losses never expire with age.
7. **Are one day's sales a single deal?** No. They count one at a time, in the order listed, so a
   day that ends with the same stakes as it began can forfeit a loss. If four equal owners move their
   shares into a holding company that they also own equally, continuity falls to 62.5%. The
   alternative is to look at the stakes only after the day's last sale.

## Rules that must always hold
1. A loss survives only while its final owners' lowest stakes since it arose add up to the threshold.
2. Ownership is exact: no rounding ever saves or forfeits a loss, and the final owners' stakes in a
   company add up to one.
3. Buying shares back never restores a forfeited loss.
4. The oldest usable loss is spent first.
5. No dollar of a loss is deducted twice, by one company or by two, and none goes missing: each is
   used, forfeited or available.
6. No company deducts more than its profit.
7. The answer about a proposed sale is what would happen if the sale were recorded.

## Other rules
- A sale takes effect as its day begins, so a buyer on 1 January owns that year's loss.
- A loss must survive to the last day of the year whose profit it's set against. It's never carried
  back, and it's always used as soon as its own company has a profit.
- A forfeiture leaves the deductions of earlier years alone.
- A year with no result counts as breaking even.
- Every share counts equally, and a company's number of shares never changes.
- Companies may hold each other, and shares that a company holds in itself count for its other
  holders. A circle of companies with no final owner is refused.
- A group transfer that asks too much is allowed in part, with the reason. The taker deducts it that
  year, and can't keep it or pass it on.
- A proposed sale may have any date, and follows that day's recorded sales. It destroys all that it
  forfeits itself, even if a later sale would have. Of any other loss, it destroys whatever more is
  forfeited with it than without it. It's refused if it makes a later sale impossible.
- A loss's continuity is shown as it was when the loss was forfeited or used up.
- Percentages are printed rounded down, with "..." if they aren't exact.
- Names must match exactly. An unlisted name, an unknown field, or a second result for the same
  company and year makes the whole case an error.
- A company's shares, and its losses in cents, must each add up to less than 2^63.
