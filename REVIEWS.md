# Reviews

## 2027-01-08, of commit ebb0971

One bug, which is about speed. I found no wrong price or amount, and no crash.

### What I tried

- 5,000 random books against a separate model of README.md and NOTES.md in exact fractions. They mixed rounding, limits, closing, gaps, new bases, replacements, month ends, and tied and shuffled editions. All 3,973 statements agreed in JSON and in text, and were settled once their adjustments were posted. The 1,027 refusals agreed too.
- About 130 odd books: 64-bit extremes, the years 0 and 9999, exponents, repeated keys, control characters, files cut short or doubled, and the command's own output. Also a link, a folder, a full disk, and a caller in another project.
- Large books: 600,000 deliveries, 133 replacements, 40,000 editions on one day, weekly restatements, and late publication.

### Bug: a large book takes minutes when its resets wait for daily figures

**Input.** 500 ten-year contracts, as many as in test/large.sh. They reset monthly on a 12-month average, with a `max_gap` of 3 and a `close_after` of 0. Each day's figure is published 30 days later. This prints the book, given `close_after` as its argument:

```python
import json, sys
from datetime import date, timedelta
day = lambda n: str(date(2015, 1, 1) + timedelta(n))
editions = [{"published": day(n + 30), "levels": {day(n): 100}} for n in range(4018)]
terms = {
  "supplier": "S", "index": "i", "cutoff": "2026-06-30", "max_gap": 3, "close_after": int(sys.argv[1]),
  "formula": {"start": "2016-01-01", "opening_price": 2, "schedule": {"unit": "month", "average_over": 12}},
  "deliveries": [{"id": str(n), "date": day(n), "quantity": 100, "charged": 200} for n in range(365, 4018, 7)],
}
print(json.dumps({"indexes": {"i": editions}, "contracts": [{"id": str(c), **terms} for c in range(500)]}))
```

**The right answer** is the statement in about ten seconds. With a `close_after` of 26, every reset closes on the same day as with 0, and the command prints the same bytes in 10 s.

**What it did.** With 0, which README.md gives for "first-published figures count", it took 178 s.

It takes a large book and a long average to matter. With figures that are 14 days late, 200 weekly contracts on 52-week averages took 96 s, against 17 s for the same statement. With figures that are 7 days late, 500 monthly contracts on 3-month averages took 3 s.

### For the owner to decide

README.md or NOTES.md allows each of these, but each could hurt a buyer. The first is the likeliest to go unnoticed. Unless it says otherwise, a contract opens on 1 February at 2.00, in whole cents, and resets monthly on the month before. It has deliveries of 1,000 units on 15 March and 15 April, each charged 2,000.00. January to March are 100, 103.3 and 106.1, each published on the 10th of the next month, for a debit of 190.00.

**A doubtful amount, with no warning**

1. **Should a publisher's corrected mistake stay in the price for good?** It does with `close_after` and with `carry_over` off. Take a flat index of 100 and a `close_after` of 0. February is published as 110, and corrected on 20 March. March closes at 2.20, and April is 2.20 too, though it closes after the correction. Had 110 been true, April would be back at 2.00.
2. **Should a marked edition that's entered twice be refused?** Its mark counts twice. A flat index that's rebased from 200 to 100 on 10 March is settled, but with that edition pasted twice, the price doubles and the debit is 4,000.00. With no mark at all, there's a credit of 2,000.00.
3. **Should a limit that's below `round_to` freeze the price?** At 0.45 with limits of 2%, the price stays at 0.45 while the index falls 40%, and can never move. This follows from the open question in NOTES.md, where a limit of 3.3% gives 2.06 and not the ticket's 2.07.
4. **Should one day's figure be enough for a month, without `max_gap`?** February's first daily figure is 130, and the rest are 100 and come out on 2 March. A `close_after` of 0 closes March at 2.60, and one of 1 at 2.02.
5. **Should adding a replacement reopen closed prices?** One that's first published on 10 May, with an overlap on 31 January, moved closed prices of 2.07 and 2.12 to 2.20 and 2.24.
6. **Should a `close_after` of 0 count revisions?** README.md offers it for "first-published figures count". If every figure is first published as 100, and February's edition revises January to 90, the debit is 440.00.
7. **Should one delivery be adjusted under two contracts?** A copy of the contract under a new id makes the debit 380.00.
8. **Should daily months outweigh monthly ones?** A daily month at 100, and a replacement's monthly 100 and 130, give 2.02 where equal months would give 2.20.
9. Smaller ones: with `carry_over` off, two rises of 0.2% are both rounded away. Tax or freight in `charged` comes back as a credit. Six blank days across a month's end pass a `max_gap` of 3. A caller that reads with plain `json.decode` loses a misspelled `round_to`.

**No statement for any supplier**

10. **Should one contract's missing figure refuse the whole book?** A delivery on 2 May does so until April's figure is out, closed resets and all. With a cutoff of 5 April, March's figure is too late for good.
11. **Should a bad level in a late edition stop the book from being read?** A level of 0 does, even if it's published after every cutoff. So does a return that's entered as a negative quantity.
