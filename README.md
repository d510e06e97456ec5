# Losses Carried Through Ownership

This program tells a tax officer whether a company may still deduct its losses from earlier years, once
its shares have changed hands. It's a library, and a small command that drives it.

It looks through holding companies to the final owners, and follows each owner's lowest stake since each
loss arose. Those lowest stakes add up to the loss's *continuity*. Once that's less than the threshold
that you give, what's left of the loss is forfeited for good.

## A first case

A case is a JSON file. In [examples/first.json](examples/first.json), Ann and Ben own Mill, which has two
years of losses and one of profit. In 2023, Ann sells all her shares to Cy.

```json
{
  "threshold": "49%",
  "final_owners": ["Ann", "Ben", "Cy"],
  "companies": [{ "name": "Mill", "shares": { "Ann": 60, "Ben": 40 } }],
  "results": [
    { "company": "Mill", "year": 2021, "income": -100000 },
    { "company": "Mill", "year": 2022, "income": 30000 },
    { "company": "Mill", "year": 2024, "income": -20000 }
  ],
  "sales": [
    { "date": "2023-07-01", "company": "Mill", "seller": "Ann", "buyer": "Cy", "shares": 60 }
  ]
}
```

Run `stet build` in this folder, which writes the command to tmp/main. Then `report` lists the losses that
are used, forfeited and available:

```console
$ tmp/main report examples/first.json
Continuity threshold: 49%

Losses of Mill
Year         Loss       Used  Forfeited  Available  Continuity
2021   100,000.00  30,000.00  70,000.00       0.00         40%
2024    20,000.00       0.00       0.00  20,000.00        100%
Total  120,000.00  30,000.00  70,000.00  20,000.00
The 2021 loss was forfeited by Ann's sale of 60 shares in Mill to Cy on 2023-07-01.

Profits of Mill
Year     Profit   Deducted  Taxable
2022  30,000.00  30,000.00     0.00
```

The profit of 2022 used 30,000 of the 2021 loss. After Ann's sale, only Ben's 40% had stayed in the same
hands, so the other 70,000 was forfeited. The 2024 loss arose under Ben and Cy, and is still available.
To see each owner's opening and lowest stakes, run `tmp/main explain examples/first.json Mill`.

## Would a sale destroy a loss?

`sale` says what a proposed sale would destroy, in every company that it touches:

```console
$ tmp/main sale examples/first.json --company Mill --seller Cy --buyer Ann --shares 52 --date 2025-02-01
Cy's sale of 52 shares in Mill to Ann on 2025-02-01 would destroy losses.

Company  Year  Continuity  With the sale  Destroyed
Mill     2024        100%            48%  20,000.00
```

The exit code is 1 if the sale would destroy a loss, and 0 if it wouldn't. Every command exits with 2 for
an error.

The sale may have any date. It destroys all that it forfeits itself, even if a later sale would have, and
it's refused if it would make a later sale impossible. `sale` knows only the losses in the case, so enter
an estimate for a year that isn't over. It takes one sale at a time, so giving an option twice is an
error, even with the same value.

## Writing a case

A case has these fields, and the last six may be left out. [examples/mill.json](examples/mill.json) is a
larger one, with a holding company and a group transfer.

| Field | What it holds |
|-|-|
| `threshold` | How much ownership must stay the same, such as `"49%"` or `"2/3"` |
| `final_owners` | The names of the holders who aren't looked through |
| `companies` | Each one's `name`, and the `shares` of each holder before any sale or share split |
| `results` | A `company`'s `income` in a `year`, in dollars and cents. A loss is negative |
| `sales` | On a `date`, a `seller` passes `shares` in a `company` to a `buyer`, perhaps as part of a `deal` |
| `share_splits` | On a `date`, each holder in a `company` gets `new_shares` for every `old_shares` |
| `group_transfers` | In a `year`, up to an `amount` of a `giver`'s losses is set against a `taker`'s profit |
| `group_threshold` | The common ownership that makes two companies a group, if it isn't `threshold` |
| `split_years` | `true` to split the year in which the owners change. It's `false` if left out |

A holder of shares is a final owner or a listed company. Companies may hold each other, and shares that a
company holds in itself count for its other holders.

## Finer points

[NOTES.md](NOTES.md) has the rules that this page leaves out.

### Group transfers

One company may pass its losses to another if the two are a group. Their *common ownership* is each
final owner's smaller stake in the two, added up, and they're a group while it meets the group threshold.
A transfer that asks too much is allowed in part, and `report` gives the reason.

`sale` ends by listing each transfer that would be allowed more or less, in the order of `report`. It
leaves out one whose amount would stay the same, even if the reason would change. In
[examples/group.json](examples/group.json), Ann owns Mill and Shop, and Mill's loss covers Shop's profit:

```console
$ tmp/main sale examples/group.json --company Shop --seller Ann --buyer Cy --shares 100 --date 2022-07-01
Ann's sale of 100 shares in Shop to Cy on 2022-07-01 would destroy none of the losses in this case.

In 2022, the transfer from Mill to Shop would be allowed 0.00, in place of 100,000.00.
```

**The headline, the rows and the exit code speak only of losses destroyed,** so this sale exits with 0.

### Deals

Give sales that were completed together the same `deal` name, as in
[examples/takeover.json](examples/takeover.json):

```json
"sales": [
  { "deal": "Takeover", "date": "2022-07-01", "company": "Mill", "seller": "Ann", "buyer": "Di", "shares": 30 },
  { "deal": "Takeover", "date": "2022-07-01", "company": "Mill", "seller": "Ben", "buyer": "Di", "shares": 30 }
]
```

A deal may span companies. It happens at one moment, where its first sale is listed, and nothing is
judged partway through it. Its sales must have one date, and each seller must hold beforehand all
that they sell in it. The reports blame it as a whole:

```console
$ tmp/main report examples/takeover.json
Continuity threshold: 75%

Losses of Mill
Year         Loss  Used   Forfeited  Available  Continuity
2021   100,000.00  0.00  100,000.00       0.00         40%
Total  100,000.00  0.00  100,000.00       0.00
The 2021 loss was forfeited by the deal Takeover on 2022-07-01.
```

**Sales with no `deal` count one at a time, even on one day.** If four equal owners move their shares
into their own holding company in four unmarked sales, continuity falls to 62.5%, which can forfeit
a loss. As one deal, it stays at 100%. A proposed sale always stands alone, after its day's sales and
deals.

### Share splits

List a split or a consolidation in `share_splits`, as in
[examples/share_splits.json](examples/share_splits.json):

```json
"share_splits": [
  { "date": "2024-01-01", "company": "Mill", "old_shares": 5, "new_shares": 1 },
  { "date": "2022-03-01", "company": "Mill", "old_shares": 2, "new_shares": 3 }
]
```

Each takes effect as its day begins, before that day's sales and deals. Enter every sale as its papers
give it, in the shares of its own date. `explain` lists a company's splits under its final owners:

```console
$ tmp/main explain examples/share_splits.json Mill
Final owners of Mill
Owner       Stake
Ann     1/2 = 50%
Ben    3/10 = 30%
Cy      1/5 = 20%
Mill's shares were split 3 for 2 on 2022-03-01.
Mill's shares were consolidated 1 for 5 on 2024-01-01.

The 2021 loss of 100,000.00
Owner       Opening stake  Lowest stake
Ann            1/1 = 100%     1/2 = 50%
Continuity                    1/2 = 50%
100,000.00 is available.
```

Two splits with the same company, date and numbers make the case an error.

**A holding is never rounded,** so a split changes nobody's stake. If 15 shares are consolidated 1 for
10, their holder has 1 1/2. The half counts in their stake, but only whole shares can be sold. A
cancellation of shares can't be entered, and nor can a fraction that the company paid out in cash.

**Unsold fractions can keep a loss alive.** If Ann has 1 1/2 shares and Ben 1/2, and Cy buys all that
can be sold, the two halves still make 50%. To sell fractions, enter the opposite split on the day of
the sale, count that day's sales in those shares, and enter the original split again on the next day,
as in [examples/fractions.json](examples/fractions.json):

```json
"share_splits": [
  { "date": "2022-01-01", "company": "Mill", "old_shares": 10, "new_shares": 1 },
  { "date": "2022-07-01", "company": "Mill", "old_shares": 1, "new_shares": 10 },
  { "date": "2022-07-02", "company": "Mill", "old_shares": 10, "new_shares": 1 }
],
"sales": [
  { "deal": "Takeover", "date": "2022-07-01", "company": "Mill", "seller": "Ann", "buyer": "Cy", "shares": 15 },
  { "deal": "Takeover", "date": "2022-07-01", "company": "Mill", "seller": "Ben", "buyer": "Cy", "shares": 5 }
]
```

### Split years

With `"split_years": true`, a sale or a deal that forfeits a loss splits its year at its date. A
result is taken to accrue evenly over the year's days, rounded down to a cent. **Interim accounts
aren't used,** even if you know when the money was really made or lost.

Without `split_years`, a loss must survive to the last day of the year whose profit it's set against, and
a change of owners during the loss's own year can forfeit all of it.

With it, in a year with a loss, only the part accrued before the sale is forfeited. The rest is a new
loss, measured from the stakes after that day's sales, as in [examples/split.json](examples/split.json):

```console
$ tmp/main report examples/split.json
Continuity threshold: 49%

Losses of Mill
Year                            Loss        Used   Forfeited  Available  Continuity
2021-01-01 to 2021-06-30  181,000.00        0.00  181,000.00       0.00          0%
2021-07-01 to 2021-12-31  184,000.00  100,000.00        0.00  84,000.00        100%
Total                     365,000.00  100,000.00  181,000.00  84,000.00
The 2021-01-01 to 2021-06-30 loss was forfeited by Ann's sale of 100 shares in Mill to Ben on 2021-07-01.

Profits of Mill
Year      Profit    Deducted  Taxable
2022  100,000.00  100,000.00     0.00
```

In a year with a profit, the losses that are about to be forfeited are first set against the profit
accrued before the sale. `explain` gives the date, as for
[examples/split_profit.json](examples/split_profit.json):

```console
$ tmp/main explain examples/split_profit.json Mill
Final owners of Mill
Owner       Stake
Ben    1/1 = 100%

The 2021 loss of 400,000.00
Owner       Opening stake  Lowest stake
Ann            1/1 = 100%      0/1 = 0%
Continuity                     0/1 = 0%
364,000.00 was used by Mill in 2022, before 2022-12-31.
36,000.00 was forfeited by Ann's sale of 100 shares in Mill to Ben on 2022-12-31.
```

Group transfers still happen at the year's end. `sale` keeps one row for each company and year, with
the continuity of the year's last part. But "With the sale" is that of the part which the sale
forfeits, if there is one.

### Limits

- **A new issue** can be entered only as a sale of shares that the company held in itself from the start.
- **A mistyped deal name** makes a separate deal, without warning. Even a space at the end does.
- **With `split_years`, a profit isn't split for a group transfer,** even if the whole group is sold. So
  the taker's profit from before the sale can't use the part of a loss that the sale forfeits, but can
  use the part that opens after it.
- **A circle of companies with no final owner** is refused. The error names one of the companies, but
  not the sale that made the circle.

## The library

Build a `Case` ([src/facts.stet](src/facts.stet)), and pass it to `assess`, `forecast` or `preview`. None
touches a file or a clock, and all fail with a `Problem` if the facts make no sense.
[tax_losses.stet](tax_losses.stet) lists what a caller can use. In another project, run
`stet add DIR tax/tax_losses`, where DIR is this folder, and then write:

```stet
import tax/tax_losses { Case, Dollars, Sale, assess, destroys_any, preview }

pub fn still_available(case: Case, company: Str) -> Dollars? {
  assess(case).ledger.losses.get(company)?.available()
}

pub fn is_harmless(case: Case, sale: Sale) -> Bool { not destroys_any(preview(case, sale)) }
```

`forecast` gives all that `sale` prints. Its `losses` are what `preview` returns, and each of its
`transfers` has a group transfer's `Ruling`, both `without_sale` and `with_sale`.

A forfeited loss's `continuity.broken_by` is a `Cause`: either `:deal(name, date)`, or `:sale(sale)`
for a sale in no deal. A proposed sale is refused if it names a deal.

Each part of a split year is a `Loss` of its own in `by_year`, so a year may be there several times.
Its `days.first` and `days.last` say what it covers, and `whole` is the year's loss. A `Use` that was
made just before a sale or a deal has that date in `before`. A preview's `Effect` is about one year:
`without_sale` and `with_sale` are the parts whose continuity `sale` shows, and `parts_without_sale`
and `parts_with_sale` are all of them.

An assessment's `share_splits` are the case's, in order of time. A `Register`'s `holdings` and `held_by`
count whole shares, and its `fractions` have any part of a share that a split left besides.

## What's proved, and what's tested

The arithmetic, the stakes, when a loss is forfeited and how it's spent are proved, as listed below.
Reading a case and printing the answer are only tested. `stet prove` checks the proofs, and
`stet test --scripts` runs the tests.

The proofs are about the library's `assess`, `forecast` and `preview`, and have two more limits:
- They don't show that a valid case gets an answer, or that the program never panics.
- `assess` takes a case's facts one at a time, and most rules are proved of each such step. That it
  spends or forfeits nothing between the steps is only tested.

### Proved

#### Shares and stakes
- Fractions are added, subtracted, multiplied, divided and compared exactly.
- A sale or a deal moves just the shares that were sold. Nobody sells more than they held just before
  it, counting every share split up to then.
- A share split gives each holder exactly `new_shares` for every `old_shares`, in that company alone.
  It changes no stake, loss or profit, and breaks no group.
- A case that lists the same share split twice gets no answer.
- Everyone ends with their opening shares, changed by each purchase, sale and share split in turn.
- An owner's stake is what they hold directly plus what they hold through companies, even where
  companies hold each other or themselves. Each company's stakes always add up to one, and none belongs
  to a company.

#### The order of events
- Each fact is applied once, in order of time, and ties stay as listed. A year runs in this order: the
  sales of 1 January, the results, the other sales, each company's use of its own losses, and the group
  transfers. A share split comes first on its day.
- A deal is one step, where its first sale is listed, and has every sale with its name. No sale is
  dropped or repeated. A deal with two dates or an empty name is refused.

#### Forfeiting a loss
- A loss starts from its company's stakes as its year opens, and leaves earlier losses as they were.
- After each sale or whole deal, every available loss in every company has its owners' lowest stakes
  brought up to date. They can fall, but never rise.
- What's unused of a loss is forfeited exactly when those lowest stakes add up to less than the
  threshold. The sale or deal that took them below it is the one blamed.
- A deal that changes no final owner's stake in any company forfeits no loss and breaks no group.
- A forfeited loss is never restored, and nothing more is deducted from it.

#### Using a loss
- The answer has every loss and profit in the case at its full amount, and no others.
- At a year's end, a profit takes all that it can of its company's own losses. A group transfer passes
  all that it may, up to the amount asked. Both spend the oldest usable loss first.
- Each dollar of a loss is used, forfeited or available, and none is deducted twice. All companies'
  deductions add up to the losses used, and no deduction exceeds its profit.
- Each use of a loss is listed with the company and year that deducted it.
- A company deducts another's loss only if the two were a group. They count as one exactly when their
  common ownership met the group threshold at every moment, both through the profit's whole year and
  since the loss (or that part of it) opened. Common ownership is each final owner's smaller stake in
  the two, added up.

#### Years that are split
- A loss is split exactly when a sale or a deal is about to forfeit it in its own year. The rest of the
  year's loss is measured from the stakes after that day's sales.
- Each part is what accrued over its days, and a year's parts add up to its loss, to the cent.
- Losses that a sale or a deal is about to forfeit, and no others, are first set against their own
  company's profit, oldest first. They take all that they can of the profit that accrued before that
  day and is still taxable, and not a cent that accrues from that day on.
- Without `split_years`, no sale or deal splits a loss or uses any of one.

#### A proposed sale
- A preview says that a sale destroys a loss exactly when, once recorded, the sale would forfeit some
  of a loss itself, or more of some year's loss would be forfeited in the end.
- A row's amount destroyed is the larger of those two amounts. But it's only tested that the right rows
  are listed, and that each is worked out from its own company's loss for its own year.
- A forecast lists, in order, just the rulings on group transfers that allow a different amount once the
  sale is recorded, each as it is both ways. It pairs them by their place in the report, and it's only
  tested that a sale leaves each transfer in its place.
- A preview or a forecast is refused exactly when its sale names a deal, or the case is refused with the
  sale or without it.

### Checked on every call

Reducing a fraction leaves no remainder, and no fraction is taken from a smaller one.

### Only tested

These are tested on generated cases, most of which are compared with a slow, separate model:
- A preview's rows: which are listed, their figures, and which part's continuity they show.
- That every group transfer gets a ruling, and which reason is given for cutting one.
- The date on a use that's made just before a sale, and that such a use never goes ahead of an older
  loss that survives the sale.
- That the lines which `sale` prints about group transfers agree with `report`, once the sale is recorded.
- That a valid case is accepted, even with share splits that differ in just one way. A circle of
  companies is refused just when it has no final owner, at the start or after a sale or a whole deal.
- That swapping two sales of a deal changes no figure.
- That the final answer, like each step, deducts no loss from profit that accrued once its continuity
  had fallen below the threshold.

Those cases have three owners, four years, and three companies that may hold each other and themselves.
They mix deals with single sales and share splits, which may leave fractions, and some split their
years. A proposed sale is tried on the first, a middle and the last day of each year. The shares,
stakes, amounts, days, groups, continuity and blame that are proved above are compared too. Other cases
have twelve owners and thresholds that are met exactly, and are compared with working everything out
afresh after each sale.

These are tested by examples alone:
- The other refusals, including that of a repeated option and the rest of those of share splits.
- Reading a case, and printing the reports, the list of share splits, the "Without it" lines and the
  help.
- A company's totals over all its years, in a report or from the library.
- That fractions are in lowest terms.
- The time that large cases take, and that the commands on this page print what it shows.

## Time and memory

**Time** grows with the sales, times the companies and owners that each affects, times those companies'
available losses and group transfers. A sale affects the company that's sold and all that it holds. The
owners that it affects are its seller and its buyer, or if either is a company, all of that company's
final owners. The rest of a register costs it nothing, except as the list below says.

**Memory** grows with the companies, times their final owners, times their losses, since each loss keeps
every owner's opening and lowest stake. That's about 300 bytes for each, even with no sales.

These figures are for `report`. `sale` takes up to four times as long, and up to six times the memory.

| Ten years of losses, and one sale by each holder | Time | Memory |
|-|-|-|
| 10,000 holders sell to each other | 0.1 s | 40 MB |
| 100,000 do | 1 s | 360 MB |
| 2,000 do, above 20 wholly owned subsidiaries | 0.3 s | 130 MB |
| 2,000 do, above 200 | 4 s | 1.2 GB |
| The company buys back from 1,000 holders | 0.4 s | 20 MB |
| It buys back from 4,000 | 7 s | 20 MB |

100,000 companies with a sale in each take about a second, and so do 200,000 share splits among them,
or a company whose losses are split into 100,000 parts. These cost more:
- **Buybacks** change every owner's stake, so twice the holders and twice the sales take four times as long.
- **Holding companies** are all visited by each sale that affects a company they hold. An owner with a stake
  through many of them has a long fraction, too. If one buyer takes a stake in each of 800 family
  companies that hold a company, that takes half a second, but for 4,000 it takes 40.
- **Chains and webs** make long fractions. 10 sales in a web of 40 companies that all hold each other take
  about a second, and in one of 80, about 20.
- **A day that splits a year** opens the new part afresh, for every owner, at each later sale of that day.
  10,000 holders who sell on one such day take 7 seconds, unless their sales are one deal.
- **A share split** visits every holder of its company. Splits whose numbers never cancel make ever longer
  fractions: 1,000 in one company, with numbers of 19 digits, take about 6 seconds.
