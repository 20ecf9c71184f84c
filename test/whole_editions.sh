#!/bin/sh
# Editions that list the whole series mustn't make a book slow.
. test/twins.sh

weekdays='from=2016-01-01 week=5'

one_year="$weekdays count=2000 start=2025-01-01 average=1"
twin $one_year
expect_as_quick $one_year whole=1
twin $one_year spread=1
expect_as_quick $one_year spread=1 whole=1

# Nor may it matter how the editions are listed, or whether they're marked or close a reset.
twin $one_year spread=1 shuffled=1 marks=1000 terms='"close_after":0,' count=500
expect_as_quick $one_year spread=1 shuffled=1 marks=1000 terms='"close_after":0,' count=500 whole=1

nine_years="$weekdays count=500 start=2017-01-01 average=12 weekday=1"
twin $nine_years terms='"close_after":120,'
expect_as_quick $nine_years terms='"close_after":120,' whole=1
