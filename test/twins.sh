# For scripts that time large books against twins that say the same thing another way. Each has to
# get its twin's statement, in at most three times as long, plus five seconds.
. test/books.sh

# Reprices the twin that the next books are compared with.
twin() {
  write_book "$@"
  began=$(date +%s)
  "$PROGRAM" book.json > expected
  limit=$((3 * ($(date +%s) - began) + 5))
  test "$(tail -n 1 expected)" = "Dairy       0.00  settled"
}

expect_as_quick() {
  write_book "$@"
  timeout "$limit" "$PROGRAM" book.json > out || { echo "no statement in $limit s: $*"; exit 1; }
  cmp expected out
}
