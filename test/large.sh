#!/bin/sh
# Reprices ten years of a daily index that's restated in full every month, for 500 contracts with
# weekly resets and 238,000 deliveries between them.
. test/books.sh

# The last edition raises every month but the first by 10%.
index='from=2016-01-01 week=7 month=28 monthly=1 whole=1 revised=110'
contracts='count=500 start=2016-02-01 unit=week days=10|15|20|25'

# Reprices that book, with any further arguments for book.awk, and leaves its statement in out.
expect_debit() {
  debit=$1
  shift
  write_book $index $contracts "$@"
  "$PROGRAM" book.json > out
  test "$(tail -n 1 out)" = "Dairy     $debit  debit: the buyer pays"
}

# Each delivery was charged 20.00 too little.
expect_debit 4760000.00
mv out plain

# The same again, with every gap measured and every edition marked. The marks change no level.
marked='marks=1 mark=987.654321'
expect_debit 4760000.00 $marked terms='"max_gap":3,'
cmp plain out

# With 120 days to close, only the last four months' deliveries see the last edition.
expect_debit 160000.00 $marked terms='"max_gap":3,"close_after":120,'

# Rounded to quarters, the price of 2.20 becomes 2.25.
expect_debit 5950000.00 round_to=0.25
