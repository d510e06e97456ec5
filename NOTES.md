# Notes

## Open questions
None.

## Rules that must always hold
1. A loss survives only while its final owners' lowest stakes since it arose add up to the threshold.
   Buying shares back never restores it.
2. Ownership is exact: no rounding ever saves or forfeits a loss, or changes which sale is blamed,
   however large the register. The final owners' stakes in a company add up to one.
3. The oldest usable loss is spent first.
4. No cent of a loss is deducted twice, by one company or by two, and none goes missing. A year's parts
   add up to its loss, and each cent is used, forfeited or available.
5. No company deducts more than its profit, and no loss is deducted from profit that accrued on or after
   the day when its continuity fell below the threshold.
6. The answer about a proposed sale, for losses and group transfers alike, is what would happen if the
   sale were recorded.
7. Two companies are a group only if their common ownership met the group threshold at every moment from
   the opening of the loss, or of that part of it, to the end of the profit's year, and for the whole of
   that year.
8. What changes no final owner's stake in any company forfeits no loss, splits no year and breaks no
   group. A share split never changes one.
9. Swapping two sales of one deal in the list changes no figure.
10. Nobody sells more shares than they hold on the day, counting every share split up to then.
11. No share split counts twice, wherever it's listed.

## Other rules
These are the ones that neither SPEC.md nor README.md gives.

### Years and losses
- The tax year is the calendar year, for every company. A year with no result counts as breaking even.
- A loss is never carried back, and never expires with age.
- A sale takes effect as its day begins, so a buyer on 1 January owns that year's loss.
- Every share counts equally. Moving shares within a group is an ordinary sale.
- "Oldest first" doesn't reach across companies.
- The taker of a group transfer deducts it that year, and can't keep it or pass it on.
- A deal may have just one sale.

### What's printed
- A loss's continuity is shown as it was when the loss was forfeited or used up. If a deal forfeited
  it, that's after all of the deal.
- Percentages are rounded down, with "..." if they aren't exact.
- A sale is quoted as it was entered, whatever share splits follow it.
- `explain` doesn't list the share splits of a company's holders.
- `sale` lists a year's loss if some of it is destroyed, or the row's two continuities differ, or the
  amount forfeited does. If some is destroyed, it gives a "Without it" line for each part that a sale or
  a deal on a later day would otherwise forfeit.

### What's refused
- Names must match exactly. An unlisted name, an unknown field, or a second result for the same
  company and year makes the whole case an error.
- A company's shares, and its losses in cents, must each add up to less than 2^63. That holds after each
  share split, even if a later one would bring the shares back.
- A share split's two numbers must differ. Two splits are compared as they're entered, so 2 for 1 and
  4 for 2 on one day both happen.
- The error for selling too many shares gives the whole shares that the seller holds. The error for an
  impossible deal names the deal.

### With `split_years`
- A part of a loss is what has accrued by its end, less the earlier parts. The rest is newer than any
  loss before it, and can be split again.
- A part of 0.00 isn't listed or forfeited, and its days aren't added to another part's. The year is
  still split, but no sale is blamed. A profit always keeps one row.
- A loss that's used up just before a sale or a deal isn't forfeited, and shows its continuity from
  before it.
