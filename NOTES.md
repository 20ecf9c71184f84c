# Notes

## Open questions about the spec
None.

## Rules that must always hold
1. A revision published after a contract's cutoff never reopens its deliveries. Rebased or not, such an edition changes nothing for that contract, not even whether or why it's refused.
2. Merely rescaling an index changes no price or closing day.
3. Each reset stays within its step limit of the price before it, rounded or not, whatever is revised between their closing days.
4. Every delivery's original charge plus its adjustments equals its corrected charge, in cents.
5. Nobody pays for a correction twice: a supplier's debit or credit is just what's still owed on its own deliveries, each counted once.
6. No figure is guessed: once a contract has a delivery on or after its first reset, the book is refused if a week or month that's averaged has none. Until then, the contract needs no figures.
7. No price rests on an average with a longer gap than its contract allows.
8. Moving an index to a new base from any edition on, and marking it so, changes no price, closing day, adjustment or note, unless that makes or removes a pair of marks on one day.
9. Once a reset has closed, no later edition or delivery changes its price, its closing day or its deliveries' corrected charges.
10. A reset never closes before an earlier one, or after the cutoff.
11. With `round_to`, every reset's price, and so every delivery's, is a multiple of it.
12. Revising a figure after every reset that averages it has closed changes no price, unless it's in the opening average or is an overlap's figure.
13. No price rests on an index that has two new bases marked on one day by the cutoff.
14. Listing an unchanged figure again in a later edition changes no statement.

## Other rules
- Of two editions published on one day, the one that's listed later wins.
- Each week or month of an averaging period needs at least one figure. A day with no figure is taken for a day when the market was closed, unless it's in a run that's longer than `max_gap`.
- A figure may be dated after the edition that lists it, since some indexes are announced in advance.
- Levels and quantities are above 0, and a charge isn't negative, so a return can't be entered as a delivery. An edition that breaks this, has too many decimal places or gives only half of `rebased` stops the book from being read, even if it's past every cutoff.
- A cutoff is one date for the whole contract. Even a figure's first release is ignored if it's later, so a reset that needs it is refused.
- With `close_after`, a reset closes that many days after its date, or on the first day after that by which it has all that the contract would need if this were its last reset. It's priced from the editions published by then, and from the earlier prices and ratios as they closed.
- A reset that's dated after the cutoff closes on the cutoff, and so before its own date.
- Missing figures, overlaps and gaps are judged at the cutoff, even with `close_after`. So one reset that's still waiting for a figure refuses the book, closed resets and all. A formula price's range is judged on its reset's own editions.
- A contract with `close_after` has the `Closes` column even before its first reset, when every cell is empty.
- A `close_after` that doesn't fit in 64 bits stops the book from being read.
- An averaging period has to end on or before the cutoff, even the opening one of a contract that needs no figures yet.
- A reset on a day that its month lacks falls on that month's last day.
- The minimum move is measured on the price, so small moves add up until they count. A move of exactly the minimum counts, and the minimum is tested before the limits.
- Without `round_to`, a unit price uses all four places, so a supplier that rounds to cents shows small adjustments even with no revision.
- With `round_to`, a price is rounded after the minimum move and the limits. If a limit keeps it from the nearest multiple, it's shown as limited, even if its formula price is within that limit. One that was limited before rounding is still shown as limited.
- A price whose nearest multiple is 0, or doesn't fit in 64 bits, refuses the book even if that multiple is past a limit. The message is the one for a formula price that's out of range.
- A formula price and a charge round halves up. A limit in percent rounds toward the last price.
- The old index's figures after an overlap are ignored, and so are the new one's before it.
- A replacement that no averaging period reaches past needs no figures yet.
- A charge is corrected to the formula's price whatever made it wrong, so an invoicing slip is adjusted too, and `charged` should leave out tax and freight.
- A delivery's id is unique only within its contract, since an invoice may cover two. So one that's entered under two contracts is adjusted under both.
- A delivery can't be dated before the formula's start.
- After a debit the buyer pays more, and after a credit the supplier pays back.
- Names of suppliers and indexes are compared exactly as they're spelled.
- One contract that can't be priced refuses the whole book. So does a formula price that rounds to 0, or an amount that doesn't fit in 64 bits.
- A formula price that's out of range is reported ahead of a gap at a later reset, and a missing overlap figure ahead of any gap.
- Of several pairs of marks, the refusal names the earliest in the first of the contract's indexes that has one. It's reported ahead of a missing figure, a gap or a price that's out of range.
- A value in an edition that isn't JSON, such as NaN or #N/A, is named by its index too. Any other syntax error, such as a stray comma, has just its line and column.
