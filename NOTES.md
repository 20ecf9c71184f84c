# Notes

## Open questions about the spec
None.

## Rules that must always hold
1. An edition published after a contract's cutoff never reopens its deliveries. Rebased or not, it changes nothing for that contract, not even whether or why it's refused.
2. A change that leaves each index's figures in proportion changes no price, closing day, adjustment or note. That covers rescaling an index, moving it to a new base from any edition on and marking it so, and listing an unchanged figure again. The one exception is a change that makes or removes a pair of marks on one day.
3. Each reset stays within its step limit of the price before it, rounded or not, whatever is revised between their closing days.
4. With `round_to`, every reset's price, and so every delivery's, is a multiple of it.
5. Every delivery's original charge plus its adjustments equals its corrected charge, in cents.
6. Nobody pays for a correction twice: a supplier's debit or credit is just what's still owed on its own deliveries, each counted once.
7. No figure is guessed. Once a contract has a delivery on or after its first reset, the book is refused if a week or month that's averaged has no figure, or if an average has a longer gap than the contract allows. Until then, the contract needs no figures.
8. No price rests on an index that has two new bases marked on one day by the cutoff.
9. Once a reset has closed, no later edition or delivery changes its price, its closing day or its deliveries' corrected charges. Once every reset that averages a figure has closed, revising it changes no price at all, unless it's in the opening average or is an overlap's figure.
10. A reset never closes before an earlier one, or after the cutoff.

## Other rules

### Prices
- A reset on a day that its month lacks falls on that month's last day.
- A move of exactly the minimum counts.
- A formula price and a charge round halves up. A limit in percent rounds toward the last price.
- A price that was limited before rounding is still shown as limited after it.
- The old index's figures after an overlap are ignored, and so are the new one's before it. A replacement that no averaging period reaches past needs no figures yet.

### Refusals
- An averaging period has to end on or before the cutoff, even the opening one of a contract that needs no figures yet.
- A delivery can't be dated before the formula's start.
- An amount that doesn't fit in 64 bits refuses the book, and a `close_after` that doesn't stops it from being read.
- A formula price that rounds to 0 refuses the book. So does a price whose nearest multiple of `round_to` is 0 or too large, even if that multiple is past a limit, and the message is the same.
- Of a contract's several problems, the first of these is reported:
  1. an unknown index
  2. a delivery that's listed twice
  3. an opening price that isn't a multiple of `round_to`
  4. an averaging period that begins before the year 0, and then one that ends after the cutoff
  5. replacements that are out of order
  6. the earliest pair of marks in the first of its indexes that has one
  7. a missing overlap figure
  8. at the earliest reset that has any of these, an empty week or month, then its earliest gap that's too long, and then a price that's out of range
  9. a delivery that's before the start, or whose amounts are too large

### Reading and printing
- Names of suppliers and indexes are compared exactly as they're spelled.
- A value in an edition that isn't JSON, such as NaN or #N/A, is named by its index. Any other syntax error, such as a stray comma, has just its line and column.
- A contract with `close_after` has the `Closes` column even before its first reset, when every cell is empty.
