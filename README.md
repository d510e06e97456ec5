# Losses Carried Through Ownership

A library, and a command that drives it, for deciding whether a company may still deduct its tax
losses. It looks through holding companies to the final owners, and follows each owner's lowest
stake since each loss arose. Once those stakes add up to less than the continuity threshold, what's
left of the loss is forfeited. [NOTES.md](NOTES.md) has the finer rules, and the open questions.

## The command

    stet build    # writes tmp/main
    tmp/main report examples/mill.json
    tmp/main explain examples/mill.json Mill
    tmp/main sale examples/mill.json --company Holdings --seller Ann --buyer Cy --shares 91 --date 2026-02-01

`report` lists the losses used, forfeited and available, and `explain` shows the stakes behind one
company's figures. `sale` says what a proposed sale would destroy, in every company that it touches:

    Ann's sale of 91 shares in Holdings to Cy on 2026-02-01 would destroy losses.

    Company  Year  Continuity  With the sale  Destroyed
    Mill     2023         76%          48.7%  37,999.50

It knows only the losses in the case, so enter an estimate for a year that isn't over. The exit code
is 1 if the sale would destroy a loss, 2 for any error, and otherwise 0.

A case is a JSON file, such as [examples/mill.json](examples/mill.json). The last four fields may be
left out.

| Field | What it holds |
|-|-|
| `threshold` | How much ownership must stay the same, such as `"49%"` or `"2/3"` |
| `final_owners` | The names of the holders who aren't looked through |
| `companies` | Each one's `name`, and the `shares` of each holder before the first sale |
| `results` | A `company`'s `income` in a `year`, in dollars and cents. A loss is negative |
| `sales` | On a `date`, a `seller` passes `shares` in a `company` to a `buyer` |
| `group_transfers` | In a `year`, up to an `amount` of a `giver`'s losses is set against a `taker`'s profit |
| `group_threshold` | The common ownership that makes two companies a group, if it isn't `threshold` |

## The library

Build a `Case` ([src/facts.stet](src/facts.stet)), and pass it to `assess` or `preview`. Neither
touches a file or a clock, and both fail with a `Problem` if the facts make no sense. From a module
in src/:

```stet
import ./assessment { assess }
import ./facts { Case, Dollars, Sale }
import ./proposal { destroys_any, preview }

pub fn still_available(case: Case, company: Str) -> Dollars? {
  assess(case).ledger.losses.get(company)?.available()
}

pub fn is_harmless(case: Case, sale: Sale) -> Bool { not destroys_any(preview(case, sale)) }
```

## What's proved, and what's tested

Proved, for every call that returns:
- Fractions are added, multiplied, divided and compared exactly. That reducing one leaves no
  remainder is checked on every call.
- A sale neither makes nor loses a share, and nobody sells more than they hold.
- Given a company's stakes after a sale, each owner's lowest stake in each available loss follows
  them down, and never up. What's unused of a loss is forfeited exactly when those lowest stakes add
  up to less than the threshold.
- No sale restores a forfeited loss, and nothing is deducted from one.
- A deduction takes all that it may, and touches a loss only when the giver's older ones have
  nothing usable left.
- No dollar is deducted twice: a loss's uses never exceed it, and all companies' deductions equal
  all the losses used. Each dollar is used, forfeited or available. No deduction exceeds its profit.

Only tested:
- Looking through to the final owners, and which companies a sale affects.
- The order of events, which companies are a group and since when, and the answer about a proposed
  sale. These are compared with a slow, separate model on generated cases.
- Reading a case, and printing the reports.

Time grows with the sales, times the companies and owners that each affects. A case of 100 companies,
50 owners and 25 years, with 500 sales of the top company, takes about 7 seconds.
