#!/bin/sh
# Resets that wait for their figures mustn't make a book slow.
. test/twins.sh

# With a max_gap of 3, a reset needs the figure from four days before it, which is 30 days late.
ten_years='from=2015-01-01 week=7 delay=30 count=500 start=2016-01-01 average=12 weekday=5'
twin $ten_years terms='"max_gap":3,"close_after":26,'
expect_as_quick $ten_years terms='"max_gap":3,"close_after":0,'

# Nor may it matter how long they wait, in what order the editions are listed, or what they wait
# for. These contracts have one reset each, which waits most of a year.
one_reset='from=2015-01-01 week=7 delay=300 shuffled=1 count=500 start=2025-11-01 average=60'
one_reset="$one_reset cutoff=2026-12-31"
twin $one_reset terms='"max_gap":0,"close_after":299,'
expect_as_quick $one_reset terms='"max_gap":0,"close_after":0,'
twin $one_reset terms='"close_after":270,'
expect_as_quick $one_reset terms='"close_after":0,'
