# Ingredient Index Revisions

A library that reprices delivered ingredients when a market index is revised or replaced, and a small command that drives it. You give it a *book*: the contracts' formulas, every edition of each index, and the deliveries as invoiced. It returns a *statement*: each corrected price path, each delivery's adjustment, and a debit or credit for each supplier.

## The command

    stet build src/reprice/main.stet -o tmp/reprice
    tmp/reprice examples/book.json
    tmp/reprice --json < examples/book.json

For [that book](examples/book.json) it prints [this statement](examples/statement.txt), which ends:

    Supplier       Amount  Note
    Valley Dairy   245.19  debit: the buyer pays
    Prairie Mills  560.72  credit: the supplier pays back

It exits with 1 if the book is refused, 2 for a wrong option or an unreadable file, and 3 if the statement couldn't be written. A closed pipe ends it with 141.

The message for a bad value in an edition names the index and the edition's position, counted from 0. For a level, it also gives the date:

    reprice: "indexes.soy oil[1].levels.2026-02-28": must have at most 6 digits after the point

## The library

Add it to your own project with `stet add FOLDER buyer/repricing`, in a scope of your choice, and write `import buyer/repricing { Book, reprice }`. [repricing.stet](repricing.stet) has all that you can use.

`reprice(book)` uses no ports, and returns a `Statement` or fails with a `Refusal` that says why. A `Book` is plain data, which you can build in code, as [tests/caller.tests](tests/caller.tests) does, or read from JSON, as [examples/demo.stet](examples/demo.stet) does:

    stet build examples/demo.stet -o tmp/demo
    tmp/demo

Read a book with `json.decode_strict`. Plain `json.decode` skips fields that it doesn't know, so it would take a misspelled limit for no limit.

## The book

`indexes` gives each index's editions by its name. An edition has the date that it was `published`, and the `levels` that it adds or revises, by date. It may list unchanged figures too, or the whole series, which costs little more than reading them. It may also be marked `rebased`. Each of the `contracts` has:

| Field | Meaning |
|-|-|
| `id`, `supplier` | Contracts with the same supplier are netted into one note. |
| `index` | The index that it starts on. |
| `max_gap` | Optional. The most calendar days in a row for which that index may have no figure: a whole number, 0 or more. |
| `replacements` | Optional. Each has an `index` that takes over after an `overlap` date, for which both have a figure. It may have its own `max_gap`, and doesn't inherit one. Even a planned one has to be named in `indexes`, if only with an empty list. |
| `cutoff` | Editions published after this day are ignored. |
| `close_after` | Optional. How many calendar days after its date each reset [closes](#closing-each-reset): a whole number, 0 or more. |
| `formula.start`, `formula.opening_price` | The first price, which stands for the index's average at the start. |
| `formula.schedule` | A `unit` of `week` or `month`, and in those units `reset_every` (default 1), `average_over` (1) and `lag` (0). |
| `formula.steps` | Optional `min_move`, `max_rise` and `max_fall`. Each is a `percent` of the last price, or an `amount` for each unit. |
| `formula.carry_over` | Whether a move that a limit held back comes through later (default `true`). |
| `formula.round_to` | Optional. An amount for each unit, above 0. Each price is [rounded](#rounding-prices) to a multiple of it. |
| `deliveries` | Each has an `id`, a `date`, a `quantity`, what was `charged`, and any `adjustments` that were made before. |

Money has 2 decimal places, quantities 3, prices and percentages 4, and levels 6. More are refused.

**Once a note is issued,** add each delivery's adjustment to its `adjustments`. The next statement then has only what's new.

**Where a monthly index replaces a daily one, the daily months outweigh the rest,** since every figure in an average weighs the same. A daily month at 100 and monthly figures of 100 and 130 average about 101, and not 110. Entering one average for each month, in place of its daily figures, makes the months weigh the same. The overlap then has to be the date of one of those averages.

**Give a `max_gap` to have an index that stops early refused.** Without it, one figure is enough for a week or a month. Each averaging period is judged whole, the opening one too. Only its own days count, and only those on which the index is in force, with the overlap day belonging to the old index. The refusal names the earliest gap of the earliest reset that has one, unless that reset or an earlier one has a wholly empty week or month.

**When a publisher changes an index's base,** mark the first edition on the new one, as in `"rebased": {"from": 200, "to": 100}`. Both are levels, and both are required. Every figure from earlier editions, including an overlap figure, then counts as multiplied by `to` over `from`, with no rounding. Within a day, earlier means listed earlier, and marks on different days compound. A marked edition may also revise figures, on the new base, or have empty `levels`. **An unmarked new base is read as a real move in the market,** unless its edition restates every figure.

**An index can have only one mark a day,** since an edition that was pasted twice would change its base twice. The book is refused if a contract's index, or any of its replacements, has two marked editions that were published on the same day, on or before its cutoff. That's so whether or not they're alike, and even if no figures are needed yet. The refusal names the contract, the index and the day.

**A new contract needs no figures,** not even for an overlap, until it has a delivery on or after its first reset. Nor is its `max_gap` tested. Its path is just the opening line, and its deliveries are corrected at the opening price. It can still be refused for any other reason.

## How a price is set

At each reset, up to the last delivery:

1. The index is averaged over the `average_over` weeks or calendar months that end `lag` of them before the reset. Every figure weighs the same, and nothing is rounded.
2. This average over the opening average is the reset's *ratio*, which isn't rounded either. The *formula price* is the opening price times that ratio. With `carry_over` off, it's the price of the last reset that wasn't held, times this reset's ratio, over that one's. The opening's ratio is 1.
3. If that's less than `min_move` from the last price, the price is held. Otherwise it moves toward the formula price as far as its limit allows.
4. With `round_to`, that price is then rounded.

## Rounding prices

Prices have four places. If a supplier quotes in whole cents, give its formula a `round_to` of 0.01, or for quarter cents 0.0025:

    "formula": {"start": "2026-02-01", "opening_price": 2.00, "schedule": {"unit": "month"}, "round_to": 0.01}

Each reset's price is then rounded from four places to the nearest multiple, and a half rounds up. Its deliveries are corrected at that price, and later resets start from it. The formula price keeps its four places, and is still what `min_move` is tested on. A price that's merely rounded still "follows the index". The book is refused if the opening price isn't a multiple, or if a price rounds to 0.

**With `carry_over` off, what's rounded away never comes through later.** At 2.00 in whole cents, an index that rises 0.2% at every reset never moves the price, unless a `min_move` holds those resets until the rises add up.

**Rounding never takes a price past a step limit.** If the nearest multiple would, the price stops at the last one within the limit, and is shown as limited. From 2.00 in whole cents, a rise that's limited to 3.3% gives 2.06, and not 2.07. So a limit that's smaller than `round_to` allows no move in its direction.

## Closing each reset

With just a cutoff, no price is final while its contract runs. Give the contract a `close_after`, and each reset after the opening gets its own closing day:

| The contract says | Enter |
|-|-|
| "First-published figures count" | `"cutoff": "2029-12-31", "close_after": 0` |
| "Revisions count for 120 days" | `"cutoff": "2029-12-31", "close_after": 120` |

The days are counted from the reset's date. The cutoff is still the last word, so put it late enough for the last reset to close.

- **A reset closes `close_after` days after its date,** or else on the first day after that by which it has all that the contract would need if this were its last reset. That's a figure in each week or month that it, the earlier resets and the opening average use, no gap in those beyond `max_gap`, and both figures of each overlap that its period reaches past. One that would close after the cutoff closes on the cutoff.
- **It's priced from the editions published by that day.** Both averages of its ratio come from those, and so do the links between indexes. So even with 0, a revision counts if it's out by the closing day.
- **A revision that comes after every reset that averages its figure has closed moves no price,** unless that figure is in the opening average or is an overlap's. Those are read again for each reset.
- **Earlier prices stand as they closed.** The minimum move and the limits are measured from the last of them. With `carry_over` off, the formula price starts from a closed price, and from the ratio that it closed on.
- **A missing figure, overlap or gap refuses the book as it does without `close_after`,** judged at the cutoff. A formula price is out of range only if it is so on its reset's own editions.

The statement gives each such reset's closing day, and each delivery's, which is that of the reset that prices it. It's `closes` in the library and in JSON, and a last column, `Closes`, in text. The opening line and its deliveries have none. An amount is final once that day is over and every edition up to it has been entered.

**Back-dating an edition, or changing a contract's terms, can still alter a closed price,** since each statement is worked out afresh from the book. The cutoff is one of those terms.

**Without `max_gap`, a daily index can close on part of a month,** since one figure is then enough for it. With `max_gap`, the reset waits until no gap is longer than that.

## What's proved

These are about `reprice(book)`, for every book, whenever it returns a statement or a refusal.

**Prices**

- Each contract's path has the opening price, and then a reset for each day of its schedule up to its last delivery, with none left out. Each formula price is worked out as above, from the right weeks or months.
- Each figure comes from the index that's in force on its date, linked at the overlaps. It's taken from the latest edition that lists it, and converted for each new base that was marked since. Only editions published by the cutoff count, or by the reset's closing day if it has one.
- Each reset stays within its step limits of the price before it, rounded or not, whatever is revised between their closing days. A step never moves against the formula price, and it's held just when the move is below the minimum. Otherwise, before any rounding, it goes as far toward the formula price as its limit allows, and never past it.
- With `round_to`, every reset's price and every delivery's is a multiple of it. After the opening, that's the multiple nearest to the unrounded price, with a half rounded up, or the next one back if the nearest is past a limit.

**Closing**

- With `close_after`, each reset after the opening closes on the first day on which it's due and has all of its figures, as above. That's never after the cutoff, or before an earlier reset closes. No other reset has a closing day, and a delivery's is that of the reset that prices it.
- Once a reset has closed, its price and closing day are the same in any statement that has it, whatever happens to later editions or to the deliveries. So is the corrected charge of each of its deliveries that keeps its date and quantity.
- That holds only while the contract's terms, including its replacements, and the editions up to the closing day stay as they were. The book may still be refused, as it is if a new delivery's reset lacks a figure, or a later day has two marks.
- Revising figures after every reset that averages them has closed leaves a contract's whole path as it was, in any statement that the book then gets. That leaves out the figures of the opening average and of the overlap dates.

**Money**

- Every delivery has one correction, with its own id, date, quantity and original charge. That charge plus its adjustments equals its corrected charge, which is its quantity at the path's price for that day, to the nearest cent.
- Each supplier has one note, for exactly what's still owed on its own deliveries, and nobody else has any. No delivery's id is counted twice in a contract, and no contract's in a book. A delivery that's entered under two contracts counts under both.

**Refusals**

- A book is refused just when it has one of the problems in [src/problems.stet](src/problems.stet), lists a contract twice, or has a total that's too large. The refusal names a problem that it really has.
- In particular, once a contract has a delivery on or after its first reset, the book gets no statement if a week or month that's averaged has no figure that was published by the cutoff.
- Nor does it then get one if an averaging period has a longer gap than the `max_gap` of the index in force. Only the gap's days within that period count, and a refusal for it names them all.
- Until a contract has such a delivery, it's never refused for a missing figure, overlap or gap, and its deliveries are corrected at the opening price.
- A book gets no statement if one of a contract's indexes has two new bases marked on one day, by that contract's cutoff.

**What changes nothing**

Adding, changing or removing editions published after a contract's cutoff, rebased or not, changes none of its prices or adjustments, nor whether it's refused, nor why. The index's name has to stay in the book, even with no editions.

After any of these changes, a book that had a statement has the same one, closing days and all, and a book that was refused is still refused:

- Adding, changing or removing editions that are late for every contract that uses them.
- Multiplying all of an index's levels by a positive fraction. Each index may have its own.
- Multiplying its levels only from some edition on, if that edition is marked `rebased` by the same fraction.
- Any other change to the editions that leaves each index's figures in proportion to what they were, such as restating them all on a new base, or listing an unchanged one again in a later edition. They have to be so at each cutoff, and with `close_after` on every day up to it.

The last two leave out a change that makes or removes a pair of marks on one day, since the book with the pair is refused.

The proportion has to be exact. **If a publisher rounds the figures that it restates, that's a revision, and it can move a price,** even if the edition is marked `rebased`.

The proofs stop at `reprice`. They don't show that it always finishes, or that it never crashes or runs out of memory, and they take the toolchain's claims about dates and big integers, and its model of Maps, as given. What a path has to be, and what counts as a problem, is written in [src/specs/](src/specs) and the spec functions that they call.

## What's checked at run time

A book that's read from JSON is checked for its numbers' ranges and decimal places, and for real dates. That includes editions published after every cutoff, so a level of 0 in one of those still stops the book from being read.

## What's only tested

- That `reprice` finishes, and doesn't crash.
- Which problem is reported when a book has several, such as the earliest gap, and that rescaling, or a marked new base that makes no pair, doesn't change which. Nor does `close_after`, unless it decides whether an amount is out of range.
- The order of the notes.
- How long it takes.
- Reading JSON, printing the statement and the refusals, and the exit codes.

Random books are compared with a plain model in fractions, for every reset, correction, note and refusal. They have daily, weekly and monthly indexes with gaps and revisions, limits on those gaps, new bases, chains of replacements, cutoffs that fall among the first releases, resets that close or wait, rounded prices, and some mistakes. They're also tried with late editions and revisions, editions that list the whole series, rescaled, restated and rebased indexes, posted adjustments, and statements drawn up on each closing day. A script reprices 238,000 deliveries over ten years, with and without `max_gap`, `rebased`, `close_after` and `round_to`, which takes up to about ten seconds, and another uses the library from a new project. Two more time ten years of daily editions that each list the whole series, and resets that wait for daily figures. Each such book may take at most three times as long as one that gets the same statement without that, plus five seconds.
