#!/bin/sh
# Resets that wait for their figures mustn't make a book slow.
. test/twins.sh

# With a max_gap of 3, a reset needs the figure from four days before it, which is 30 days late.
ten_years='from=2015-01-01 week=7 delay=30 count=500 start=2016-01-01 months=12 weekday=5'
twin $ten_years terms='"max_gap":3,"close_after":26,'
expect_as_quick $ten_years terms='"max_gap":3,"close_after":0,'
