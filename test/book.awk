# Prints a large book on a daily index that stands at 100, and runs to the end of 2025. Each
# delivery is of 100 units, and was charged at the opening price. The arguments are NAME=VALUE.
#
# The index:
#   from      its first day
#   week      how many days of each week have a figure, from Monday on
#   month     how many days of each month can have one, if not all
#   delay     how many days later each figure is published, in an edition of its own
#   monthly   1 if each month's figures are instead published together, on the 1st of the next
#   whole     1 if each edition also lists every earlier figure
#   revised   the level that the last edition gives to all but the first edition's figures
#   marks     how many editions there are for each one that's marked
#   mark      the level that a mark is both from and to, if it isn't 100
#   shuffled  1 if the editions are listed out of order
#
# The contracts:
#   count     how many there are
#   start     when they start
#   unit      their schedule's unit, if it isn't a month
#   average   how many of those they average, if it isn't 1
#   round_to  their round_to
#   terms     any other fields that they have, as JSON with a comma after each
#   cutoff    their cutoff, if it isn't 30 June 2026
#   spread    1 if their cutoffs are spread over the year from 1 December 2025
#   days      the days of each month that have a delivery, as in 10|20, if it isn't just the 15th
#   weekday   the day of each week that has one instead, where Monday is 1

BEGIN { month = 31; mark = 100; unit = "month"; average = 1; cutoff = "2026-06-30"; days = 15 }

END {
  number_the_days()
  plan_editions()
  plan_deliveries()

  printf "{\"indexes\":{\"cheddar\":["
  for (n = 0; n < editions; n++) { printf "%s", comma(n); print_edition(shuffled ? shuffle(n) : n) }
  printf "]},\"contracts\":["
  for (n = 0; n < count; n++) { printf "%s", comma(n); print_contract(n) }
  print "]}"
}

function comma(is_needed) { return is_needed ? "," : "" }

# Fills in date[n] and number[text] for each day from 1 January 2015, which is day 0.
function number_the_days(    lengths, y, m, d, n) {
  split("31 28 31 30 31 30 31 31 30 31 30 31", lengths)
  n = 0
  for (y = 2015; y <= 2026; y++) for (m = 1; m <= 12; m++)
    for (d = 1; d <= lengths[m] + (m == 2 && y % 4 == 0); d++) {
      date[n] = sprintf("%d-%02d-%02d", y, m, d)
      number[date[n]] = n
      n++
    }

  last = number["2025-12-31"]
}

# Monday is 1. Day 0 was a Thursday, which is three days after a Monday.
function weekday_of(n) { return (n + 3) % 7 + 1 }

function day_of_month(n) { return substr(date[n], 9) + 0 }

function first_of_next_month(n) {
  do n++; while (day_of_month(n) > 1)
  return n
}

# Edition e comes out on day published[e]. Its new figures are from first[e] to before first[e + 1].
function plan_editions(    n, figures, release) {
  editions = figures = 0
  for (n = number[from]; n <= last; n++) {
    if (weekday_of(n) > week || day_of_month(n) > month) continue
    release = monthly ? first_of_next_month(n) : n + delay
    if (editions == 0 || release != published[editions - 1]) {
      published[editions] = release
      first[editions++] = figures
    }

    figure[figures++] = n
  }

  first[editions] = figures
}

# Steps of 1009 put neighbors years apart, in the same order on every run. They reach each edition
# just once, since 1009 is prime, unless it divides the number of editions.
function shuffle(n) {
  if (editions % 1009 == 0) { print "can't shuffle " editions " editions" > "/dev/stderr"; exit 1 }
  return n * 1009 % editions
}

function print_edition(e,    oldest, n, level) {
  printf "{\"published\":\"%s\",", date[published[e]]
  if (marks && e % marks == 0) printf "\"rebased\":{\"from\":%s,\"to\":%s},", mark, mark
  printf "\"levels\":{"
  oldest = whole ? 0 : first[e]
  for (n = oldest; n < first[e + 1]; n++) {
    level = (revised && e == editions - 1 && n >= first[1]) ? revised : 100
    printf "%s\"%s\":%s", comma(n > oldest), date[figure[n]], level
  }

  print "}}"
}

# Every contract has the same deliveries.
function plan_deliveries(    n) {
  for (n = number[start]; n <= last; n++)
    if (weekday ? weekday_of(n) == weekday : day_of_month(n) ~ ("^(" days ")$"))
      deliveries = deliveries comma(deliveries) \
        sprintf("{\"id\":\"%s\",\"date\":\"%s\",\"quantity\":100,\"charged\":200}", date[n], date[n])
}

function print_contract(id) {
  printf "{\"id\":\"C%d\",\"supplier\":\"Dairy\",\"index\":\"cheddar\",%s", id, terms
  printf "\"cutoff\":\"%s\",", spread ? date[number["2025-12-01"] + id % 365] : cutoff
  printf "\"formula\":{\"start\":\"%s\",\"opening_price\":2,", start
  if (round_to) printf "\"round_to\":%s,", round_to
  printf "\"schedule\":{\"unit\":\"%s\",\"average_over\":%d}},", unit, average
  print "\"deliveries\":[" deliveries "]}"
}
