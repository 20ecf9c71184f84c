# Notes

## Open questions about the spec
- **Should each week or month weigh the same in an average?** Today each figure does. That matters where a daily index is replaced by a monthly one: over a daily month at 100 and two monthly figures of 100 and 130, the average is about 101, where the three months' mean is 110.
- **Can one delivery be under two contracts?** Ids are compared only within a contract, since one invoice may cover cheese and oil. So a delivery that's entered by mistake under two of a supplier's contracts is adjusted twice. Instead, ids could be unique for each supplier.
- **Is a cutoff one date for the whole contract?** It's taken to be, and not a number of days after each delivery. Everything published after it is ignored, even a figure's first release. So a reset that needs later figures is refused.
- **Does a move that a step limit held back come through later?** Contracts differ, so each formula says, in `carry_over`. By default it does.
- **Is the minimum movement measured on the price or on the index?** On the price: the formula price is compared with the price in force, so small moves add up until they count.
- **Whose debit is it?** The words are as on a supplier's notes: after a debit the buyer pays more, and after a credit the supplier pays back.
- **How are prices rounded?** Every unit price has four places. A supplier that rounds its unit prices to cents will show small adjustments even with no revision.

## Rules that must always hold
1. A revision published after a contract's cutoff never reopens its deliveries. Rebased or not, such an edition changes nothing for that contract, not even whether or why it's refused.
2. Merely rescaling an index changes no price.
3. Each reset stays within its step limit.
4. Every delivery's original charge plus its adjustments equals its corrected charge, in cents.
5. Nobody pays for a correction twice: a supplier's debit or credit is just what's still owed on its own deliveries, each counted once.
6. No figure is guessed: once a contract has a delivery on or after its first reset, the book is refused if a week or month that's averaged has none. Until then, the contract needs no figures.
7. No price rests on an average with a longer gap than its contract allows.
8. Moving an index to a new base from any edition on, and marking it so, changes no price, adjustment or note.

## Other rules
- Of two editions published on one day, the one that's listed later wins.
- Each week or month of an averaging period needs at least one figure. A day with no figure is taken for a day when the market was closed, unless it's in a run that's longer than `max_gap`.
- A figure may be dated after the edition that lists it, since some indexes are announced in advance.
- Levels and quantities are above 0, and a charge isn't negative, so a return can't be entered as a delivery. An edition that breaks this, has too many decimal places or gives only half of `rebased` stops the book from being read, even if it's past every cutoff.
- An averaging period has to end on or before the cutoff, even the opening one of a contract that needs no figures yet.
- A reset on a day that its month lacks falls on that month's last day.
- A move of exactly the minimum counts, and the minimum is tested before the limits.
- A formula price and a charge round halves up. A limit in percent rounds toward the last price.
- The old index's figures after an overlap are ignored, and so are the new one's before it.
- A replacement that no averaging period reaches past needs no figures yet, but its name has to be in `indexes`, if only with an empty list.
- A charge is corrected to the formula's price whatever made it wrong, so an invoicing slip is adjusted too, and `charged` should leave out tax and freight.
- A delivery's id is unique within its contract, and it can't be dated before the formula's start.
- Names of suppliers and indexes are compared exactly as they're spelled.
- One contract that can't be priced refuses the whole book. So does a formula price that rounds to 0, or an amount that doesn't fit in 64 bits.
