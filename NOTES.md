# Notes

## Open questions about the spec
- **Is a week or month complete once it has one figure?** It's taken to be, since a book has no calendar of trading days. So if only some of a month's daily figures were published by the cutoff, the price rests on those, and the book isn't refused. Refusing it because the rest came out later would let a late edition change the answer, against rule 1. To refuse it, a book would have to say which days should have a figure.
- **Is a cutoff one date for the whole contract?** It's taken to be, and not a number of days after each delivery. Everything published after it is ignored, even a figure's first release. So a reset that needs later figures is refused.
- **Does a move that a step limit held back come through later?** Contracts differ, so each formula says, in `carry_over`. By default it does.
- **Is the minimum movement measured on the price or on the index?** On the price: the formula price is compared with the price in force, so small moves add up until they count.
- **Whose debit is it?** The words are as on a supplier's notes: after a debit the buyer pays more, and after a credit the supplier pays back.
- **How are prices rounded?** Every unit price has four places. A supplier that rounds its unit prices to cents will show small adjustments even with no revision.

## Rules that must always hold
1. A revision published after a contract's cutoff never reopens its deliveries.
2. Merely rescaling an index changes no price.
3. Each reset stays within its step limit.
4. Every delivery's original charge plus its adjustments equals its corrected charge, in cents.
5. Nobody pays for a correction twice: a supplier's debit or credit is just what's still owed on its own deliveries, each counted once.
6. No price rests on a guess: if a figure is missing, the book is refused.

## Other rules
- Of two editions published on one day, the one that's listed later wins.
- Each week or month of an averaging period needs at least one figure. A day with no figure is taken for a day when the market was closed.
- An averaging period has to end on or before the cutoff.
- A reset on a day that its month lacks falls on that month's last day.
- A move of exactly the minimum counts, and the minimum is tested before the limits.
- A formula price and a charge round halves up. A limit in percent rounds toward the last price.
- The old index's figures after an overlap are ignored, and so are the new one's before it.
- A replacement that no averaging period reaches past needs no figures yet, but its name has to be in `indexes`, if only with an empty list.
- A charge is corrected to the formula's price whatever made it wrong, so an invoicing slip is adjusted too, and `charged` should leave out tax and freight.
- A delivery's id is unique within its contract, and it can't be dated before the formula's start.
- Names of suppliers and indexes are compared exactly as they're spelled.
- One contract that can't be priced refuses the whole book. So does a formula price that rounds to 0, or an amount that doesn't fit in 64 bits.
