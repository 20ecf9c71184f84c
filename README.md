# Ingredient Index Revisions

A restaurant chain buys cheese and cooking oil at prices that are tied to market indexes. When a publisher revises an index or replaces it, invoices that were already paid turn out to be wrong. This library works out what each delivery should have cost, and who owes what. A small command drives it.

You give it a *book*, which has the contracts' formulas, every edition of each index, and the deliveries as they were invoiced. It returns a *statement*, which has each contract's corrected prices, each delivery's adjustment, and a debit or credit for each supplier.

## A first book

This contract opens at 2.00 on 1 February, and its price resets each month by the index of the month before. February's figure was first published as 100, so the March delivery was invoiced at 2.00. That figure was later revised to 104. Run this from the project's top folder:

```sh
stet build src/reprice/main.stet -o tmp/reprice
tmp/reprice <<'END'
{
  "indexes": {
    "cheddar": [
      {"published": "2026-02-10", "levels": {"2026-01-31": 100}},
      {"published": "2026-03-10", "levels": {"2026-02-28": 100}},
      {"published": "2026-04-10", "levels": {"2026-02-28": 104}}
    ]
  },
  "contracts": [
    {
      "id": "cheese",
      "supplier": "Valley Dairy",
      "index": "cheddar",
      "cutoff": "2026-12-31",
      "formula": {"start": "2026-02-01", "opening_price": 2.00, "schedule": {"unit": "month"}},
      "deliveries": [{"id": "V-1", "date": "2026-03-15", "quantity": 1000, "charged": 2000.00}]
    }
  ]
}
END
```

The statement shows that the index rose by 4%, so the price should have been 2.08, and the buyer owes 80.00:

```text
cheese with Valley Dairy

Reset       Averaged                  Formula   Price  Why
2026-02-01  2026-01-01 to 2026-01-31   2.0000  2.0000  opening price
2026-03-01  2026-02-01 to 2026-02-28   2.0800  2.0800  follows the index

Delivery  Date        Quantity   Price  Charged  Adjusted  Now due  Corrected
V-1       2026-03-15      1000  2.0800  2000.00      0.00    80.00    2080.00

Supplier      Amount  Note
Valley Dairy   80.00  debit: the buyer pays
```

After a debit the buyer pays more, and after a credit the supplier pays back. Once this note is issued, add `"adjustments": [80.00]` to the delivery. The next statement then has only what's new. Before you enter a real book, read the [traps for a buyer](#traps-for-a-buyer).

## Using the command

The command reads a book from a file or from standard input, and prints its statement as tables, or as JSON with `--json`. [This larger book](examples/book.json) has step limits and a replaced index, and gets [this statement](examples/statement.txt):

```sh
tmp/reprice examples/book.json
tmp/reprice --json < examples/book.json
```

It exits with 1 if the book is refused, with 2 for a wrong option or an unreadable file, and with 3 if the statement couldn't be written. A closed pipe ends it with 141.

The message for a bad value in an edition names the index and the edition's position, counted from 0. For a level, it also gives the date:

```text
reprice: "indexes.soy oil[1].levels.2026-02-28": must have at most 6 digits after the point
```

## Using the library

Add the library to your own project with `stet add FOLDER buyer/repricing`, in a scope of your choice, and write `import buyer/repricing { Book, reprice }`. [repricing.stet](repricing.stet) has all that you can use.

`reprice(book)` uses no ports, and returns a `Statement` or fails with a `Refusal` that says why. A `Book` is plain data. You can build one in code, as [tests/caller.tests](tests/caller.tests) does, or read one with `json.decode_strict`, as [examples/demo.stet](examples/demo.stet) does:

```sh
stet build examples/demo.stet -o tmp/demo
tmp/demo
```

## What a book holds

`indexes` gives each index's editions by its name. An edition has the date that it was `published`, and the `levels` that it adds or revises, by date. It may list unchanged figures too, or the whole series, which costs little more than reading them. The latest edition that lists a date gives its figure, and within a day the later edition is the one that's listed later.

When a publisher moves an index to a new base, mark the first edition on that base, as in `"rebased": {"from": 200, "to": 100}`. Both are levels, and both are required. Every figure from earlier editions, including an overlap figure, then counts as multiplied by `to` over `from`, with no rounding. Marks on different days compound. A marked edition may also revise figures, on the new base, or have empty `levels`.

Each of the `contracts` has these fields:

| Field | Meaning |
|-|-|
| `id`, `supplier` | Contracts with the same supplier are netted into one note. |
| `index` | The index that it starts on. |
| `max_gap` | Optional. The most calendar days in a row for which that index may have no figure, as a whole number, 0 or more. |
| `replacements` | Optional. Each has an `index` that takes over after an `overlap` date, for which both have a figure. It may have its own `max_gap`, and doesn't inherit one. Even a planned one has to be named in `indexes`, if only with an empty list. |
| `cutoff` | Editions published after this day are ignored, even if they have a figure's first release. |
| `close_after` | Optional. How many calendar days after its date each reset [closes](#closing-each-reset), as a whole number, 0 or more. |
| `formula.start`, `formula.opening_price` | The first price, which stands for the index's average at the start. |
| `formula.schedule` | A `unit` of `week` or `month`, and in those units `reset_every` (default 1), `average_over` (1) and `lag` (0). |
| `formula.steps` | Optional `min_move`, `max_rise` and `max_fall`. Each is a `percent` of the last price, or an `amount` for each unit. |
| `formula.carry_over` | Whether a move that a limit held back comes through later (default `true`). |
| `formula.round_to` | Optional. An amount for each unit, above 0. Each price is [rounded](#rounding-prices) to a multiple of it. |
| `deliveries` | Each has an `id`, a `date`, a `quantity`, what was `charged`, and any `adjustments` that were made before. |

Money has up to 2 decimal places, quantities 3, prices and percentages 4, and levels 6. Levels and quantities are above 0, and a charge isn't negative, so a return can't be entered as a delivery. These rules are checked as the JSON is read, and so is that each date is real and each mark has both of its levels. That includes editions published after every cutoff, so a level of 0 in one of those still stops the book from being read.

## How a price is set

Each reset, up to the last delivery, takes these steps:

1. The index is averaged over the `average_over` weeks or calendar months that end `lag` of them before the reset. Every figure weighs the same, and nothing is rounded.
2. This average over the opening average is the reset's *ratio*, which isn't rounded either. The *formula price* is the opening price times that ratio, to four places. With `carry_over` off, it's the price of the last reset that wasn't held, times this reset's ratio, over that one's. The opening's ratio is 1.
3. If that's less than `min_move` from the last price, the price is held, so small moves add up until they count. Otherwise it moves toward the formula price as far as its limit allows.
4. With `round_to`, that price is then rounded.

A contract is *new* until it has a delivery on or after its first reset. A new contract needs no figures, not even for an overlap, and its `max_gap` isn't tested. Its path is just the opening line, and its deliveries are corrected at the opening price.

### Rounding prices

If a supplier quotes in whole cents, give its formula a `round_to` of 0.01, or for quarter cents 0.0025. Each reset's price is then rounded from four places to the nearest multiple, and a half rounds up. Its deliveries are corrected at that price, and later resets start from it. The formula price keeps its four places, and is still what `min_move` is tested on. A price that's merely rounded still "follows the index".

Rounding never takes a price past a step limit. If the nearest multiple would, the price stops at the last one within the limit, and is shown as limited. From 2.00 in whole cents, a rise that's limited to 3.3% gives 2.06, and not 2.07.

### Closing each reset

With just a cutoff, no price is final while its contract runs. Give the contract a `close_after`, and each reset after the opening gets its own closing day:

| The contract says | Enter |
|-|-|
| "First-published figures count" | `"cutoff": "2029-12-31", "close_after": 0` |
| "Revisions count for 120 days" | `"cutoff": "2029-12-31", "close_after": 120` |

A reset closes `close_after` days after its date, or else on the first day after that by which it has all that the contract would need if this were its last reset. That's a figure in each week or month that it, the earlier resets and the opening average use, no gap in those beyond `max_gap`, and both figures of each overlap that its period reaches past. A reset that would close after the cutoff closes on the cutoff, even if that's before its own date. So put the cutoff late enough for the last reset to close.

A reset is priced from the editions that were published by its closing day. Both averages of its ratio come from those, and so do the links between indexes. Earlier prices stand as they closed, and the minimum move and the limits are measured from the last of them. With `carry_over` off, the formula price starts from a closed price, and from the ratio that it closed on. So a revision moves no price once every reset that averages its figure has closed, unless that figure is in the opening average or is an overlap's, since those are read again for each reset.

The statement gives each such reset's closing day, and each delivery's, which is that of the reset that prices it. It's `closes` in the library and in JSON, and a last column, `Closes`, in text. The opening line and its deliveries have none. An amount is final once that day is over and every edition up to it has been entered.

## When a book is refused

One contract that can't be priced refuses the whole book, since its supplier's total would be wrong without it. The message names the contract and the problem. [src/problems.stet](src/problems.stet) lists every problem, and these are the main ones:

- A week or month that's averaged has no figure, or an overlap that's needed lacks one of its two.
- An averaging period, including the opening one, has a longer gap than `max_gap`. Each period is judged whole. Only its own days count, and only those on which the index is in force, with the overlap day belonging to the old index.
- The contract's index, or any of its replacements, has two marked editions that were published on one day, on or before its cutoff. An edition that was pasted twice would otherwise change the base twice. That's so whether or not the two are alike, and even for a new contract.
- The opening price isn't a multiple of `round_to`, or a price rounds to 0.

Missing figures, overlaps and gaps are judged at the cutoff, even with `close_after`. So one reset that's still waiting for a figure refuses the book, closed resets and all. Whether a price is out of range is judged on its reset's own editions.

## Traps for a buyer

In each of these cases the program follows its rules and gives no warning, but the amount may not be the one that you meant. [tests/traps.tests](tests/traps.tests) works through several of them.

### Entering an index

- A revision has to be under the same date as the figure that it revises. Under another day of the month it's a second figure, and the two are averaged.
- A forecast counts as a figure, since a figure may be dated after the edition that lists it. A reset can close on one before the real figure is out.
- A new base that isn't marked is read as a real move in the market, unless its edition restates every figure.
- A mark belongs on the first edition on the new base, and not on an earlier notice. Otherwise the figures that come out in between are taken to be on the new base already.
- If a publisher rounds the figures that it restates, that's a revision. It can move a price, even if the edition is marked.
- Without `max_gap`, one figure is enough for a week or a month, and the other days are taken for days when the market was closed. So a daily index that stops early still gives a price, and a reset can close on part of a month.

### Replacing an index

- A link rests on the overlap day's figures alone. If a daily index jumps on that day and its monthly replacement doesn't, the jump stays in the later prices.
- Where a monthly index replaces a daily one, the daily months outweigh the rest. A daily month at 100 and monthly figures of 100 and 130 average about 101, and not 110. To have the months weigh the same, enter one average for each in place of its daily figures, and put the overlap on the date of one of those.
- Of two replacements with the same overlap, the one that's listed first is never in force.

### Choosing the terms

- Without `round_to`, a price uses all four places, so a supplier that rounds to cents shows small adjustments even with no revision.
- A limit that's smaller than `round_to` allows no move in its direction.
- With `carry_over` off, what a limit holds back or rounding takes away never comes through, so the price can stay above or below the market. With limits of 5%, an index that falls from 100 to 85 and climbs back in steps of 3 takes a price of 2.00 to 2.25. In whole cents, rises of 0.2% never move that price, unless a `min_move` holds them until they add up.
- Even with a `close_after` of 0, a revision counts if it's out by the closing day.
- Each statement is worked out afresh from the book. So back-dating an edition can still alter a closed price, and so can changing a contract's terms, such as its cutoff or its replacements.

### Entering deliveries and reading a book

- A charge is corrected to the formula's price whatever made it wrong, including an invoicing slip. So leave tax and freight out of `charged`.
- A delivery's id is unique only within its contract, since an invoice may cover two. One that's entered under two contracts is adjusted under both.
- In your own program, plain `json.decode` skips fields that it doesn't know, so it would take a misspelled limit for no limit. Use `json.decode_strict`, as the command does.

## What's proved

These promises hold for every book, whenever `reprice` returns a statement or a refusal. `stet prove --thorough` checks them. Each one names the claim that proves it, or the spec function that such a claim uses.

### Prices

`reprice` claims that each contract's path meets `Contract.is_path`, in [src/specs/contracts.stet](src/specs/contracts.stet). That gives these promises:

- The path has the opening price, and then a reset for each day of its schedule up to its last delivery, with none left out. Each formula price is worked out as above, from the right weeks or months (`Schedule.are_fixings` in [src/schedule.stet](src/schedule.stet), and `Contract.is_reset`).
- Each figure comes from the index that's in force on its date, linked at the overlaps. It's taken from the latest edition that lists it, and converted for each new base that was marked since. Only editions published by the cutoff count, or by the reset's closing day if it has one (`Contract.is_source`, and `figure` in [src/editions.stet](src/editions.stet)).
- Each reset stays within its step limits of the price before it, rounded or not, whatever is revised between their closing days. A step never moves against the formula price, and it's held just when the move is below the minimum. Otherwise, before any rounding, it goes as far toward the formula price as its limit allows, and never past it (`Formula.step` in [src/prices.stet](src/prices.stet), and `StepRules.step` in [src/steps.stet](src/steps.stet)).
- With `round_to`, every reset's price and every delivery's is a multiple of it. After the opening, that's the multiple nearest to the unrounded price, with a half rounded up, or the next one back if the nearest is past a limit (`Contract.is_repriced_by` in [src/contracts.stet](src/contracts.stet), and `StepRules.round`).

### Money

These are also claims of `reprice`, in [repricing.stet](repricing.stet):

- Every delivery has one correction, with its own id, date, quantity and original charge. That charge plus its adjustments equals its corrected charge, which is its quantity at the path's price for that day, to the nearest cent (`Delivery.is_corrected_by` in [src/deliveries.stet](src/deliveries.stet)).
- Each supplier has one note, for exactly what's still owed on its own deliveries, and nobody else has any (`settles`). No delivery's id is counted twice in a contract, and no contract's in a book (`Book.is_repriced_by`).

### Closing

- With `close_after`, each reset after the opening closes on the first day on which it's due and has all of its figures (`Contract.is_closing_day` in [src/specs/closings.stet](src/specs/closings.stet), which is part of `is_path`). A delivery's closing day is that of the reset that prices it (`Delivery.is_corrected_by`).
- No reset closes after the cutoff, or before an earlier one. The opening has no closing day, and nor does any reset without `close_after` (`resets_close_in_order` in [src/proofs/closed_resets.stet](src/proofs/closed_resets.stet)).
- Once a reset has closed, its price and closing day are the same in any statement that has it, whatever happens to later editions or to the deliveries. So is the corrected charge of each of its deliveries that keeps its date and quantity (`what_has_closed_is_final`, in the same file). The contract's terms, and the editions up to the closing day, have to stay as they were. The book may still be refused, as it is if a new delivery's reset lacks a figure.
- Revising figures after every reset that averages them has closed leaves a contract's whole path as it was, in any statement that the book then gets. That leaves out the figures of the opening average and of the overlap dates (`late_revisions_change_no_price` in [src/proofs/late_revisions.stet](src/proofs/late_revisions.stet)).

### Refusals

- A book is refused just when it has one of the problems in src/problems.stet, lists a contract twice, or has a total that's too large. `reprice` claims that a refusal names a problem that the book really has. `a_problem_gives_no_statement`, in [src/proofs/problems_are_found.stet](src/proofs/problems_are_found.stet), proves that none is overlooked, including two marks on one day.
- Unless a contract is new, its book gets no statement if a week or month that's averaged has no figure by the cutoff, or if an averaging period has a longer gap than the index in force allows (`a_missing_figure_gives_no_statement` and `a_long_gap_gives_no_statement` in [src/proofs/missing_figures.stet](src/proofs/missing_figures.stet)). A refusal for a gap names all of its days within that period (`Contract.has_problem` in src/specs/contracts.stet).
- A new contract is never refused for a missing figure, overlap or gap, and its deliveries are corrected at the opening price (`a_new_contract_needs_no_figures` in [src/proofs/new_contracts.stet](src/proofs/new_contracts.stet)).

### What changes nothing

Adding, changing or removing editions published after a contract's cutoff, rebased or not, changes none of its prices or adjustments, nor whether it's refused, nor why. The index's name has to stay in the book, even with no editions (`late_editions_reopen_nothing` in [src/proofs/late_editions.stet](src/proofs/late_editions.stet)).

After each of the next four changes, a book that had a statement has the same one, closing days and all, and a book that was refused is still refused. The last two leave out a change that makes or removes a pair of marks on one day, since the book with the pair is refused.

- Editions that are late for every contract that uses them are added, changed or removed (`late_editions_change_no_statement`, in the same file).
- All of an index's levels are multiplied by a positive fraction, and each index may have its own (`rescaling_changes_no_statement` in [src/proofs/rescaled_levels.stet](src/proofs/rescaled_levels.stet)).
- Its levels are multiplied only from some edition on, and that edition is marked `rebased` by the same fraction (`a_marked_new_base_changes_no_statement` in [src/proofs/new_bases.stet](src/proofs/new_bases.stet)).
- The editions change in any other way that leaves each index's figures exactly in proportion to what they were, as when they're all restated on a new base, or an unchanged one is listed again. They have to be so at each cutoff, and with `close_after` on every day up to it (`proportional_figures_change_no_statement` in [src/proofs/proportional_figures.stet](src/proofs/proportional_figures.stet)).

### From one contract to the whole book

Four of those claims are about `Contract.reprice`, which prices one contract. A book's editions are first trimmed to the figures that they change, and `reprice` claims that each contract's part of the statement, or its problem, is what `contract.reprice(trim(book.indexes))` gives.

That's enough to carry `resets_close_in_order` and `a_new_contract_needs_no_figures` to a book, since they hold for any indexes. `what_has_closed_is_final` and `late_editions_reopen_nothing` compare two sets of indexes that agree up to some day. So they also need `trimming_keeps_agreement`, in src/proofs/late_editions.stet, which proves that the two still agree once they're trimmed, and `trim`'s own claim that it keeps every index's name. Each of these steps is proved, but no single claim joins them.

### Where the proofs stop

The proofs stop at `reprice`. They don't show that it always finishes, or that it never crashes or runs out of memory. They take the toolchain's claims about dates and big integers, and its model of Maps, as given.

## What's only tested

- `reprice` finishes, and doesn't crash.
- A book with several problems is refused for the one that [NOTES.md](NOTES.md) says. Rescaling doesn't change which, and nor does a marked new base that makes no pair. Nor does `close_after`, unless it decides whether an amount is out of range.
- The notes are in the order of their suppliers' first contracts.
- The command reads JSON, prints the statement and the refusals, and exits as described above.
- Large books are repriced in good time.

`stet test --thorough --scripts` runs all of the tests. Besides worked examples, they compare random books with a plain model in fractions, for every reset, correction, note and refusal. Those books have daily, weekly and monthly indexes with gaps, revisions, new bases and replacements, and contracts with every kind of term and some mistakes. They're also tried with each change that should move no price, with posted adjustments, and with statements drawn up on each closing day.

One script uses the library from a new project. Another reprices 238,000 deliveries over ten years, with and without `max_gap`, `rebased`, `close_after` and `round_to`, and the slowest of those runs takes 10 to 15 seconds. Two more time daily editions that each list the whole series, and resets that wait for daily figures. Each such book may take at most three times as long as one that gets the same statement without that, plus five seconds.

## Finding your way in the code

| Where | What's there |
|-|-|
| [repricing.stet](repricing.stet) | The library's entry point, which reprices each contract and works out the notes. |
| [src/](src) | Each .stet file directly in it has code that runs, with its claims. Start at contracts.stet, which leads to checks.stet, paths.stet and readings.stet. |
| [src/reprice/](src/reprice) | The command. |
| [src/specs/](src/specs) | Terms that the claims are written in, such as what a path has to be. These never run. |
| [src/proofs/](src/proofs) | A file for each promise that needs a proof of its own. These never run. |
| [src/lemmas/](src/lemmas) | Steps toward those proofs, and toward the code's claims. These never run. |
| [src/random/](src/random) | The tests on random books. Their model is [src/model.tests](src/model.tests). |
| [tests/](tests) | Worked examples that use only what a caller can, and the helpers that all tests share. |
| [test/](test) | Scripts that run the built command. |
| [proofs/found/](proofs/found) | The prover's saved searches, which it writes itself. |
