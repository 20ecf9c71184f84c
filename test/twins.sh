# For scripts that time large books against twins that say the same thing another way. Each has to
# get its twin's statement, in at most three times as long, plus five seconds.
set -eu

work=$(mktemp -d)
trap 'rm -rf "$work"' EXIT
cd "$work"

# Prints a book on a flat daily index that runs to the end of 2025. The arguments are NAME=VALUE:
#   from, week     the index's first day, and how many days of each week have a figure
#   delay          how many days later each figure is published, in an edition of its own
#   whole          1 if each edition also lists every earlier figure
#   marks          how many editions there are for each one that's marked, from 100 to 100
#   shuffled       1 if the editions are listed out of order
#   count, start   how many contracts there are, and when they start
#   months, terms  how many months they average, and any other fields that they have
#   cutoff         their cutoff, if it isn't 30 June 2026
#   spread         1 if their cutoffs are spread over the year from 1 December 2025
#   weekday        the day of each week that has a delivery, or else it's the 15th of each month
book() {
  awk '
  function comma(is_needed) { return is_needed ? "," : "" }
  function weekday_of(n) { return (n + 3) % 7 + 1 }
  function edition(at,    first, n) {
    printf "{\"published\":\"%s\",", date[figure[at] + delay]
    if (marks && at % marks == 0) printf "\"rebased\":{\"from\":100,\"to\":100},"
    printf "\"levels\":{"
    first = whole ? 0 : at
    for (n = first; n <= at; n++) printf "%s\"%s\":100", comma(n > first), date[figure[n]]
    print "}}"
  }
  function contract(id,    listed, n) {
    printf "{\"id\":\"C%d\",\"supplier\":\"Dairy\",\"index\":\"cheddar\",%s", id, terms
    printf "\"cutoff\":\"%s\",", spread ? date[number["2025-12-01"] + id % 365] : cutoff
    printf "\"formula\":{\"start\":\"%s\",\"opening_price\":2,", start
    printf "\"schedule\":{\"unit\":\"month\",\"average_over\":%d}},\"deliveries\":[", months
    for (n = number[start]; n <= last; n++)
      if (weekday ? weekday_of(n) == weekday : date[n] ~ /15$/)
        printf "%s{\"id\":\"%d\",\"date\":\"%s\",\"quantity\":100,\"charged\":200}", comma(listed++), n, date[n]
    print "]}"
  }
  END {
    split("31 28 31 30 31 30 31 31 30 31 30 31", lengths)
    for (year = 2015; year <= 2026; year++) for (month = 1; month <= 12; month++)
      for (day = 1; day <= lengths[month] + (month == 2 && year % 4 == 0); day++) {
        text = sprintf("%d-%02d-%02d", year, month, day)
        date[number[text] = days++] = text
      }
    last = number["2025-12-31"]
    for (n = number[from]; n <= last; n++) if (weekday_of(n) <= week) figure[figures++] = n

    printf "{\"indexes\":{\"cheddar\":["
    for (n = 0; n < figures; n++) { printf "%s", comma(n); edition(shuffled ? n * 1009 % figures : n) }
    printf "]},\"contracts\":["
    for (n = 0; n < count; n++) { printf "%s", comma(n); contract(n) }
    print "]}"
  }' cutoff=2026-06-30 "$@" /dev/null
}

# Reprices the twin that the next books are compared with.
twin() {
  book "$@" > book.json
  began=$(date +%s)
  "$PROGRAM" book.json > expected
  limit=$((3 * ($(date +%s) - began) + 5))
  test "$(tail -n 1 expected)" = "Dairy       0.00  settled"
}

expect_as_quick() {
  book "$@" > book.json
  timeout "$limit" "$PROGRAM" book.json > out || { echo "no statement in $limit s: $*"; exit 1; }
  cmp expected out
}
