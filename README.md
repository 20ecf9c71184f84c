# Ingredient Index Revisions

A library that reprices delivered ingredients when a market index is revised or replaced, and a small command that drives it. You give it a *book*: the contracts' formulas, every edition of each index, and the deliveries as invoiced. It returns a *statement*: each corrected price path, each delivery's adjustment, and a debit or credit for each supplier.

## The command

    stet build
    tmp/main examples/book.json
    tmp/main --json < examples/book.json

For [that book](examples/book.json) it prints [this statement](examples/statement.txt), which ends:

    Supplier       Amount  Note
    Valley Dairy   245.19  debit: the buyer pays
    Prairie Mills  560.72  credit: the supplier pays back

It exits with 1 if the book is refused, 2 for a wrong option or an unreadable file, and 3 if output was lost.

## The library

Call `reprice(book)` in [src/repricing.stet](src/repricing.stet). It uses no ports, and returns a `Statement` or fails with a `Refusal` that says why. A `Book` is plain data, which you can build in code or read from JSON, as [examples/demo.stet](examples/demo.stet) does:

    stet build examples/demo.stet -o tmp/demo
    tmp/demo

## The book

`indexes` gives each index's editions by its name. An edition has the date that it was `published`, and the `levels` that it adds or revises, by date. Each of the `contracts` has:

| Field | Meaning |
|-|-|
| `id`, `supplier` | Contracts with the same supplier are netted into one note. |
| `index` | The index that it starts on. |
| `replacements` | Optional. Each has an `index` that takes over after an `overlap` date, for which both have a figure. |
| `cutoff` | Editions published after this day are ignored. |
| `formula.start`, `formula.opening_price` | The first price, which stands for the index's average at the start. |
| `formula.schedule` | A `unit` of `week` or `month`, and in those units `reset_every` (default 1), `average_over` (1) and `lag` (0). |
| `formula.steps` | Optional `min_move`, `max_rise` and `max_fall`. Each is a `percent` of the last price, or an `amount` for each unit. |
| `formula.carry_over` | Whether a move that a limit held back comes through later (default `true`). |
| `deliveries` | Each has an `id`, a `date`, a `quantity`, what was `charged`, and any `adjustments` that were made before. |

Money has 2 decimal places, quantities 3, prices and percentages 4, and levels 6. More are refused.

**Once a note is issued,** add each delivery's adjustment to its `adjustments`. The next statement then has only what's new.

**When a publisher changes an index's base,** an edition that restates every figure needs nothing special. If it restates only some, enter the new base as a replacement index. As an edition, it would be read as a real move in the market.

## How a price is set

At each reset, up to the last delivery:

1. The index is averaged over the `average_over` weeks or calendar months that end `lag` of them before the reset. Every figure weighs the same, and nothing is rounded.
2. The *formula price* is the opening price, times this average over the opening average. With `carry_over` off, it's measured from the last reset that wasn't held instead.
3. If that's less than `min_move` from the last price, the price is held. Otherwise it moves toward the formula price as far as its limit allows.

## What's proved

These hold whenever the library returns an answer.

- Adding, changing or removing editions published after a contract's cutoff changes none of its prices or adjustments.
- Each reset stays within its step limits. A step never moves against the formula price or past it, and is held just when the move is below the minimum.
- Multiplying all of an index's levels by any positive fraction leaves the price path as it was. Rescaling either side of a link, or linking an index to a rescaled copy of itself, only rescales the linked levels. That a whole book's editions and replacements are put together from those steps correctly is only tested.
- Every delivery's original charge plus its adjustments equals its corrected charge, which is its quantity at the path's price for that day, to the nearest cent.
- Each supplier has one note, for exactly what's still owed on its own deliveries. No delivery's id is counted twice in a contract, and no contract's in a book.

## What's only tested

- Which days a schedule resets on and averages.
- That a good book is accepted, and that one with a missing figure or another mistake is refused.
- Reading JSON, and printing the statement.

Random books are compared with a plain model in fractions, and are tried with late editions, rescaled indexes and posted adjustments. A script reprices 238,000 deliveries over ten years, which takes about two seconds.
