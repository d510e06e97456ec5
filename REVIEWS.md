# Reviews

## 2027-01-08, at aa70746

One bug, of speed. No wrong figure, lost data or panic was found.

### What was tried
- 10,000 random cases against a separate model, written for this review. They mixed deals, share
  splits, split years, cross-holdings, group transfers, repeated sales, same-day ties, leap years and
  amounts from a cent to 10^16 dollars. `report`, `explain` and about 32,000 runs of `sale` agreed in
  every word and exit code. Of a refusal, only the exit code and the empty output were compared.
- About 130 odd inputs by hand: the forms of thresholds, amounts, dates and share counts, repeated keys,
  a file cut short, a pipe, a full disk, names with control characters, years 0 and 9999, and the
  limits of 2^63.
- A caller in another project, added as README.md says.
- Long share registers, many holding companies, webs of cross-holdings and 1,000 long splits.

### Bug: a company with many shareholders takes minutes
**Input.** Mill has 10,000 shareholders and ten years of losses. Each shareholder sells 10 shares once,
so there are 1,000 sales a year. The file is 1.2 MB. Save this as gen.py, and run
`python3 gen.py 10000 0 > case.json` and `tmp/main report case.json`.

```python
import json, sys
n, subs = map(int, sys.argv[1:])
owners, below = [f"H{i}" for i in range(n)], [f"S{i}" for i in range(subs)]
print(json.dumps({"threshold": "49%", "final_owners": owners,
  "companies": [{"name": "Mill", "shares": {o: 1000 + i for i, o in enumerate(owners)}}]
    + [{"name": c, "shares": {"Mill": 100}} for c in below],
  "results": [{"company": c, "year": y, "income": -100000}
    for c in ["Mill"] + below for y in range(2015, 2025)],
  "sales": [{"date": f"{2015 + i * 10 // n}-07-01", "company": "Mill", "seller": owners[i],
    "buyer": owners[(i * 7 + 1) % n], "shares": 10} for i in range(n)]}))
```

**The right answer** is every loss available, at 99.91...% to 99.98...%, within seconds. That's an
ordinary register for a co-operative or a small listed company. README.md says that time grows with
the sales, times the companies and owners that each affects, and each of these sales changes just two
owners' stakes. A short Python script, for this one company, gets the same percentages in 0.2 seconds.

**What the program did.** It gave the right figures, but twice the register takes over four times as
long. Subsidiaries multiply that, so a file of 240 KB takes over a minute.

| Arguments | Shareholders, and sales | Wholly owned subsidiaries | `report` |
|-|-|-|-|
| `2500 0` | 2,500 | 0 | 4 s |
| `5000 0` | 5,000 | 0 | 20 s |
| `10000 0` | 10,000 | 0 | 92 s |
| `2000 20` | 2,000 | 20 | 72 s |

On the `10000 0` case, asking `sale` about one share took 169 seconds.

### For the owner to decide
These follow README.md and NOTES.md, but could hurt a user. Unless one says otherwise, the threshold is
49% and Mill loses 100,000 in 2021.

1. **A fraction of a share can't be sold, and can keep a loss alive.** Ann has 15 shares and Ben 5, and
   they're consolidated 1 for 10. If Cy then buys the whole company, all that can be entered is Ann's
   one whole share. Their two halves make 50%, and the loss is shown as available. Ben's sale of 1 is
   refused as "more than the 0 that the seller then holds". 100 shares consolidated 1 for 1,000 are
   accepted too, and nobody can then sell anything. See the open question in NOTES.md.
2. **A share split that's entered twice happens twice.** Ann has all 100 shares, they split 10 for 1, and
   she sells 600, which should forfeit the loss at 40%. If the split's line is repeated, the loss is
   available at 94%, and `report` shows no sign of either split. Only `explain` does. A repeated result
   is refused.
3. **`sale` says nothing when a sale would undo a group transfer.** Ann owns Mill and Shop, and Mill's loss
   covers Shop's 100,000 profit in 2022. Selling all of Shop on 2022-07-01 "would destroy none of the
   losses", with no row and exit code 0. That's true, but once it's recorded, Shop's taxable profit goes
   from 0 to 100,000.
4. **Leaving out `deal` can forfeit a loss.** At a threshold of 2/3, four equal owners who move their shares
   into their own holding company on one day forfeit the loss, at 62.5%. README.md warns of this, but
   the report doesn't. A stray space in one sale's deal name also makes it a separate deal, without
   warning (81.25%, in place of 100%).
5. **A new issue can't be entered,** so one that dilutes the owners below the threshold is missed. It does
   work to list the new shares as held by the company itself from the start, and have it sell them: 900
   issued to Ben on top of Ann's 100 forfeit the loss, at 10%. README.md doesn't mention that way.

## 2027-01-08, a second review, at 662fa79

One more bug, also of speed. No wrong figure, lost data or panic was found. The code is the same as
in the review above, so its bug is still open.

### What was tried
- The wording of refusals, which the review above didn't compare. Of 8,000 random cases, a separate
  model refused the same 2,630. Each error named a real fault of the first sale or deal that had one,
  with the right count of shares, or a company that really was in a circle.
- The other 5,370 cases, changed in ways that should change no figure, and didn't: shuffled lists, each
  owner put behind a company that holds some of itself, a consolidation undone on the same day, and
  every date moved on 400 years.
- About 35 odd command lines, and files with a byte-order mark, in UTF-16 or Latin-1, with two cases in
  one, or with a key repeated through an escape. A library caller's case, written as JSON and read back.
- Time and memory on other kinds of case. A takeover from 100,000 holders in one deal, and a chain of
  100,000 companies, each took under 3 seconds. 1,250 group transfers took a case of 100 companies from
  3 seconds to 14.

### Bug: buying back shares from 1,000 holders takes minutes
**Input.** Mill has 1,000 shareholders and ten years of losses. It buys back about 150 shares from each,
once, as a staff share scheme would, so there are 100 sales a year. NOTES.md allows a company to hold
its own shares. The file is 115 KB. Save this as gen.py, and run `python3 gen.py 1000 Mill > case.json`
and `tmp/main report case.json`.

```python
import json, sys
n, buyer = int(sys.argv[1]), sys.argv[2]
owners = [f"H{i}" for i in range(n)]
print(json.dumps({"threshold": "49%", "final_owners": owners + ["Ann"],
  "companies": [{"name": "Mill", "shares": {o: 1000 + i for i, o in enumerate(owners)}}],
  "results": [{"company": "Mill", "year": y, "income": -100000} for y in range(2015, 2025)],
  "sales": [{"date": f"{2015 + i * 10 // n}-07-01", "company": "Mill", "seller": o,
    "buyer": buyer, "shares": 100 + i % 97} for i, o in enumerate(owners)]}))
```

**The right answer** is every loss available, at 95.09...% to 98.99...%, within seconds. A short Python
script, for this one company, gets the same percentages from exact fractions in 0.4 seconds. README.md
says that time grows with the sales, times the owners that each affects, which would be four times as
long for twice the register. It warns only of long chains, webs and long splits, and this has none.

**What the program did.** It gave the right figures, but twice the register takes nine times as long.
This isn't the case in the review above: the register is a tenth of that size, and the same sales take
2 seconds if Ann is the buyer.

| Arguments | Shareholders, and sales | Buyer | `report` |
|-|-|-|-|
| `1000 Ann` | 1,000 | Ann | 2 s |
| `250 Mill` | 250 | Mill itself | 2 s |
| `500 Mill` | 500 | Mill itself | 19 s |
| `1000 Mill` | 1,000 | Mill itself | 168 s |

On the `1000 Mill` case, asking `sale` about one share took 318 seconds.

Time grows in the same way if Mill is held by many family companies, each with two owners, its own
six-digit number of shares, and one sale between the two. 200 of them take 4 seconds, and 400 take 30.

### For the owner to decide
These break no rule in README.md or NOTES.md, but could hurt a user. The threshold is 49%.

1. **`sale` takes the last of a repeated option, without warning.** Ann has 60 shares in Mill and Ben 40,
   and Mill has a loss. A proposed deal can't be entered, so an officer might try `--seller Ann --buyer Cy
   --shares 60 --seller Ben --buyer Cy --shares 40`. The answer is "would destroy none of the losses",
   with exit code 0, though the two sales forfeit it all. The only sign is that it names just Ben's sale.
2. **With `split_years`, a group's profit isn't split when the whole group is sold.** Top owns Mill and
   Shop, and Ann sells all of Top to Ben. In 2021 Mill loses 365,000, and asks to pass it to Shop.
   - If Shop earns 365,000 and the sale is on 31 December, 364,000 is forfeited and Shop is taxed on
     364,000, though both accrued under Ann. NOTES.md says that a transfer can't rescue such a loss.
   - If Shop earns 184,000 and the sale is on 1 July, the 184,000 lost under Ben covers all of it,
     including the half that was earned under Ann, before that loss opened.
3. **A large group needs gigabytes, even with no sales.** A parent with 2,000 shareholders and 200 wholly
   owned subsidiaries, each with ten years of losses, is a file of 161 KB and takes 1.2 GB. With 5,000 and
   400, it's 350 KB and takes 6.2 GB. Nothing larger was tried. README.md doesn't mention memory.
4. **A circle's error doesn't say which sale made it.** If Ann sells all of Mill to Mill, the whole error is
   "Mill is held only by a circle of companies with no final owner". It has no sale, deal or date, so in a
   long case the officer has to hunt for it.
