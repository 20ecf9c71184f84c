// Shows that random books are varied enough for the other tests in this folder to mean something.
import time
import ../problems { Problem }
import ./answers { problem_of }
import ./books { random_book }

// Returns the case's name, without what it holds.
fn kind_of(problem: Problem) -> Text {
  match problem {
    :unknown_index(_) => "unknown_index"
    :overlaps_out_of_order => "overlaps_out_of_order"
    :no_overlap(_, _, _) => "no_overlap"
    :open_at_cutoff(_, _) => "open_at_cutoff"
    :no_figure(_, _) => "no_figure"
    :gap_too_long(_, _, _) => "gap_too_long"
    :repeated_mark(_, _) => "repeated_mark"
    :repeated_delivery(_) => "repeated_delivery"
    :delivered_before_start(_) => "delivered_before_start"
    :opening_price_not_rounded => "opening_price_not_rounded"
    :before_year_zero | :price_out_of_range(_) | :charge_too_large(_) => "out_of_range"
  }
}

test "random books have every ordinary refusal, and price every frequency of index" {
  var seen = Map<Text, Int>()
  for seed in 0..50 {
    book = random_book(u64(seed))
    for contract in book.contracts {
      seen.increment(problem_of(contract, book.indexes).map(kind_of) else contract.index.cut(' ').0)
    }
  }

  expect seen.keys().sorted() == [
    "daily", "delivered_before_start", "gap_too_long", "monthly", "no_figure", "no_overlap",
    "open_at_cutoff", "opening_price_not_rounded", "overlaps_out_of_order", "repeated_delivery",
    "repeated_mark", "unknown_index", "weekly",
  ]
  expect seen["daily"] + seen["weekly"] + seen["monthly"] >= 150
}

test "random resets close when they're due, after a wait and on the cutoff" {
  var seen = Map<Text, Int>()
  for seed in 0..20 {
    book = random_book(u64(seed))
    for contract in book.contracts {
      repriced = contract.reprice(book.indexes) catch _ { continue }
      for reset in repriced.path {
        closes = reset.closes else continue
        is_due = time.days_between(reset.date, closes) == contract.close_after
        seen.increment(
          if is_due { "due" } else if closes < contract.cutoff { "wait" } else { "cutoff" }
        )
      }
    }
  }

  expect seen.size == 3 and seen.all((_, count) => count >= 20)
}
