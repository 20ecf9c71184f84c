# Reviews

## 2027-01-08, of commit ebb0971

One bug, which is about speed. I found no wrong price or amount, and no crash.

### What I tried

- 5,000 random books against a separate model of README.md and NOTES.md in exact fractions. They mixed rounding, limits, closing, gaps, new bases, replacements, month ends, and tied and shuffled editions. All 3,973 statements agreed in JSON and in text, and were settled once their adjustments were posted. The 1,027 refusals agreed too.
- About 130 odd books: 64-bit extremes, the years 0 and 9999, exponents, repeated keys, control characters, files cut short or doubled, and the command's own output. Also a link, a folder, a full disk, and a caller in another project.
- Large books: 600,000 deliveries, 133 replacements, 40,000 editions on one day, weekly restatements, and late publication.

### Bug: a large book takes minutes when its resets wait for daily figures

**Input.** 500 ten-year contracts, as many as in test/large.sh. They reset monthly on a 12-month average, with a `max_gap` of 3 and a `close_after` of 0. Each day's figure is published 30 days later. This prints the book, given `close_after` as its argument:

```python
import json, sys
from datetime import date, timedelta
day = lambda n: str(date(2015, 1, 1) + timedelta(n))
editions = [{"published": day(n + 30), "levels": {day(n): 100}} for n in range(4018)]
terms = {
  "supplier": "S", "index": "i", "cutoff": "2026-06-30", "max_gap": 3, "close_after": int(sys.argv[1]),
  "formula": {"start": "2016-01-01", "opening_price": 2, "schedule": {"unit": "month", "average_over": 12}},
  "deliveries": [{"id": str(n), "date": day(n), "quantity": 100, "charged": 200} for n in range(365, 4018, 7)],
}
print(json.dumps({"indexes": {"i": editions}, "contracts": [{"id": str(c), **terms} for c in range(500)]}))
```

**The right answer** is the statement in about ten seconds. With a `close_after` of 26, every reset closes on the same day as with 0, and the command prints the same bytes in 10 s.

**What it did.** With 0, which README.md gives for "first-published figures count", it took 178 s.

It takes a large book and a long average to matter. With figures that are 14 days late, 200 weekly contracts on 52-week averages took 96 s, against 17 s for the same statement. With figures that are 7 days late, 500 monthly contracts on 3-month averages took 3 s.

### For the owner to decide

README.md or NOTES.md allows each of these, but each could hurt a buyer. The first is the likeliest to go unnoticed. Unless it says otherwise, a contract opens on 1 February at 2.00, in whole cents, and resets monthly on the month before. It has deliveries of 1,000 units on 15 March and 15 April, each charged 2,000.00. January to March are 100, 103.3 and 106.1, each published on the 10th of the next month, for a debit of 190.00.

**A doubtful amount, with no warning**

1. **Should a publisher's corrected mistake stay in the price for good?** It does with `close_after` and with `carry_over` off. Take a flat index of 100 and a `close_after` of 0. February is published as 110, and corrected on 20 March. March closes at 2.20, and April is 2.20 too, though it closes after the correction. Had 110 been true, April would be back at 2.00.
2. **Should a marked edition that's entered twice be refused?** Its mark counts twice. A flat index that's rebased from 200 to 100 on 10 March is settled, but with that edition pasted twice, the price doubles and the debit is 4,000.00. With no mark at all, there's a credit of 2,000.00.
3. **Should a limit that's below `round_to` freeze the price?** At 0.45 with limits of 2%, the price stays at 0.45 while the index falls 40%, and can never move. This follows from the open question in NOTES.md, where a limit of 3.3% gives 2.06 and not the ticket's 2.07.
4. **Should one day's figure be enough for a month, without `max_gap`?** February's first daily figure is 130, and the rest are 100 and come out on 2 March. A `close_after` of 0 closes March at 2.60, and one of 1 at 2.02.
5. **Should adding a replacement reopen closed prices?** One that's first published on 10 May, with an overlap on 31 January, moved closed prices of 2.07 and 2.12 to 2.20 and 2.24.
6. **Should a `close_after` of 0 count revisions?** README.md offers it for "first-published figures count". If every figure is first published as 100, and February's edition revises January to 90, the debit is 440.00.
7. **Should one delivery be adjusted under two contracts?** A copy of the contract under a new id makes the debit 380.00.
8. **Should daily months outweigh monthly ones?** A daily month at 100, and a replacement's monthly 100 and 130, give 2.02 where equal months would give 2.20.
9. Smaller ones: with `carry_over` off, two rises of 0.2% are both rounded away. Tax or freight in `charged` comes back as a credit. Six blank days across a month's end pass a `max_gap` of 3. A caller that reads with plain `json.decode` loses a misspelled `round_to`.

**No statement for any supplier**

10. **Should one contract's missing figure refuse the whole book?** A delivery on 2 May does so until April's figure is out, closed resets and all. With a cutoff of 5 April, March's figure is too late for good.
11. **Should a bad level in a late edition stop the book from being read?** A level of 0 does, even if it's published after every cutoff. So does a return that's entered as a negative quantity.

## 2027-01-08, a second review, of commit 8078aab

One more bug, which is also about speed. I found no wrong price or amount, and no crash. The code hasn't changed since the review above, so its bug and its questions still stand.

### What I tried

- About 90 books as a spreadsheet or another program might write them: nulls, numbers in quotes, thousands separators, other date formats, two kinds of limit in one, keys repeated through escapes, a byte-order mark and other encodings. Each was read rightly or refused.
- Names with wide characters, emoji, line breaks and direction marks. Odd arguments, closed, slow and non-blocking pipes, and a limit on the output's size.
- A caller that saves a book and a statement as JSON, reads them back and posts the adjustments. Nothing was lost, and the command gave the same statement.
- About 40 books with slips in entering them, or with indexes that come back to where they began.
- The same large book with whole editions and with only their new figures, and with yearly new bases and four replacements.

### Bug: a large book takes minutes when each daily edition lists the whole series

**Input.** A buyer saves the publisher's whole series each weekday for ten years, and enters each copy as an edition. SPEC.md asks for "every edition of each index", and README.md suggests no trimming. There are 500 contracts, as in test/large.sh, with README.md's `close_after` of 120, and no reset waits for a figure. Given `whole`, this prints the book, which is 83 MB. Given `new`, each edition lists only its own day.

```python
import json, sys
from datetime import date, timedelta
days = [str(d) for d in (date(2016, 1, 1) + timedelta(n) for n in range(3653)) if d.weekday() < 5]
listed = lambda n: days[:n + 1] if sys.argv[1] == "whole" else [days[n]]
editions = [{"published": d, "levels": dict.fromkeys(listed(n), 100)} for n, d in enumerate(days)]
terms = {
  "supplier": "S", "index": "i", "cutoff": "2026-06-30", "close_after": 120,
  "formula": {"start": "2017-01-01", "opening_price": 2, "schedule": {"unit": "month", "average_over": 12}},
  "deliveries": [{"id": d, "date": d, "quantity": 100, "charged": 200} for d in days[261::5]],
}
print(json.dumps({"indexes": {"i": editions}, "contracts": [{"id": str(c), **terms} for c in range(500)]}))
```

**The right answer** is the statement in seconds. With `new`, the command prints the same bytes in 6 s, and whole editions with just one contract take 1 s.

**What it did.** With `whole`, it took 190 s.

It doesn't need `close_after`, a long average or long contracts. On the same editions, 2,000 contracts that run only through 2025, each with 12 deliveries, monthly resets on the month before and no `close_after`, took 186 s. With `new`, the same statement took 0.5 s. It does need many contracts: 20 ten-year ones on one-month averages took under 4 s.

### For the owner to decide

The documents allow each of these too. The contract and its deliveries are those of the list above, whose numbers continue here.

**A doubtful amount, with no warning**

12. **Should a month's revision count if it's dated on another day of that month?** It's taken for a second figure. On a flat index of 100, February is published as 130 under 28 February, and corrected to 100 under 1 February. The two are averaged, so March is 2.30 and the debit is 300.00, where the book should be settled.
13. **Should one day link a daily index to a monthly one?** A daily index is 100, but for 128 on 28 February, which is the overlap. Its replacement is the same market's monthly average, with 101 for February and 100 for March. April's price is 2.53 and not 2.00, and later prices keep that link. README.md warns of the months' weights here, but not of this.
14. **Should a fall that a limit held back leave the price above the market?** With `carry_over` off and both limits at 5%, the index goes from 100 to 85, and climbs back to 100 in steps of 3. The price ends at 2.25, from 2.00.
15. **Should rounding be able to push a price up for good?** With `carry_over` off, an index that repeats 100.3, 100.2, 100.1 and 100 adds a cent each time round, and gives 2.03 after a year. README.md warns only that what's rounded away never comes through.
16. **Should a new base be marked on a notice that comes before it?** An index is 200, 200 and then 100 on its new base. An empty marked edition of 1 March, ahead of February's figure on the old base, makes March 4.00 and the debit 2,000.00. Or February is the first figure on the new base, and the empty marked edition is listed just after it on the same day, for a credit of 1,000.00.
17. **Should a forecast close a reset?** On a flat index of 100, an edition of 20 March gives 130 for 31 March. With a `close_after` of 0, April closes at 2.60 on 1 April, nine days before the real figure.
18. **Should two replacements with the same overlap be refused?** The one that's listed first is never in force. With both at 50 on 28 February, and at 50 and 60 in March, the debit is 550.00 or 140.00 by their order.
19. Smaller ones: an adjustment that's posted twice comes back as a new note, since adjustments have no ids. Free goods that are entered with a charge of 0 are debited at the full price. A level of 1033 for 103.3 gives a debit of 18,780.00.

**A refusal that's hard to act on**

20. **Should a bad level's message name its index and its date?** A level of 103.29999999999998, as a spreadsheet may write it, gives `"indexes.*[1].levels.*": must have at most 6 digits after the point`. The stars are printed as they are here, so the buyer has to search the second edition of every index.
