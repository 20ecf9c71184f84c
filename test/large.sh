#!/bin/sh
# Reprices ten years of a daily index that's restated in full every month, for 500 contracts with
# weekly resets and 238,000 deliveries between them.
set -eu

work=$(mktemp -d)
trap 'rm -rf "$work"' EXIT
cd "$work"

awk '
function date(month, day) { return sprintf("\"%d-%02d-%02d\"", 2016 + int(month / 12), month % 12 + 1, day) }
function comma(is_needed) { return is_needed ? "," : "" }
BEGIN {
  printf "{\"indexes\":{\"cheddar\":["
  for (edition = 1; edition <= 120; edition++) {
    printf "%s{\"published\":%s,\"levels\":{", comma(edition > 1), date(edition, 1)
    # The last edition raises every month but the first by 10%.
    for (month = 0; month < edition; month++) for (day = 1; day <= 28; day++)
      printf "%s%s:%d", comma(month + day > 1), date(month, day), (edition == 120 && month > 0) ? 110 : 100
    print "}}"
  }
  printf "]},\"contracts\":["
  for (id = 0; id < 500; id++) {
    printf "%s{\"id\":\"C%d\",\"supplier\":\"Dairy\",\"index\":\"cheddar\",", comma(id), id
    printf "\"cutoff\":\"2026-06-30\",\"formula\":{\"start\":\"2016-02-01\",\"opening_price\":2,"
    printf "\"schedule\":{\"unit\":\"week\"}},\"deliveries\":["
    for (month = 1; month < 120; month++) for (day = 10; day <= 25; day += 5)
      printf "%s{\"id\":%s,\"date\":%s,\"quantity\":100,\"charged\":200}", comma(month + day > 11), date(month, day), date(month, day)
    print "]}"
  }
  print "]}"
}' > book.json

# Each delivery was charged 20.00 too little.
"$PROGRAM" book.json > out
test "$(tail -n 1 out)" = "Dairy     4760000.00  debit: the buyer pays"

# The same again, with every gap measured and every edition marked. The marks change no level.
sed -e 's/"levels":/"rebased":{"from":987.654321,"to":987.654321},&/' \
  -e 's/"cutoff":/"max_gap":3,&/' book.json > marked.json
"$PROGRAM" marked.json > marked
cmp out marked

# With 120 days to close, only the last four months' deliveries see the last edition.
sed 's/"cutoff":/"close_after":120,&/' marked.json > closing.json
"$PROGRAM" closing.json > closing
test "$(tail -n 1 closing)" = "Dairy     160000.00  debit: the buyer pays"

# Rounded to quarters, the price of 2.20 becomes 2.25.
sed 's/"opening_price":/"round_to":0.25,&/' book.json > rounded.json
"$PROGRAM" rounded.json > rounded
test "$(tail -n 1 rounded)" = "Dairy     5950000.00  debit: the buyer pays"
