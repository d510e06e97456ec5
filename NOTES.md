# Notes

## Open questions
SPEC.md leaves these open. Each says what the program does until the owner decides.

1. **When does a loss arise?** As its year opens, so a change of owners during the year can forfeit
   the whole of that year's loss. Counting from the year's end would let a buyer deduct what the
   seller lost. No result is split between the parts of a year.
2. **Is exactly the threshold enough?** Yes. A loss is forfeited only below it.
3. **What is a group transfer?** One company's losses set against another's profit. Moving shares
   within a group is an ordinary share transfer, which changes no final owner's stake.
4. **Which companies are a group?** Two whose common ownership (each final owner's smaller stake in
   the two, added up) met the group threshold at every moment from the opening of the loss's year to
   the end of the profit's year. That threshold is the continuity threshold, unless one is given.
5. **Does "oldest first" reach across companies?** No. A company spends its own losses on its own
   profit first. Group transfers follow in the order listed, each from its giver's oldest usable loss.
6. **What is a tax year?** The calendar year, for every company. Losses never expire with age.

## Rules that must always hold
1. A loss survives only while its final owners' lowest stakes since it arose add up to the threshold.
2. Ownership is exact: no rounding ever saves or forfeits a loss.
3. Buying shares back never restores a forfeited loss.
4. The oldest usable loss is spent first.
5. No dollar of a loss is deducted twice, by one company or by two, and none goes missing: each is
   used, forfeited or available.
6. No company deducts more than its profit.
7. The answer about a proposed sale is what would happen if the sale were recorded.
