// Shows that once `check_figures` has passed, each average and each wait finds what it needs.
part of contracts

proof fn checked_figures_are_enough(
  contract: Contract,
  market: Market,
  fixings: [Fixing],
  at: Int,
) {
  require contract.is_market(fixings, market), 0 < at < fixings.size
  require contract.has_figures_for(market, fixings[at])
  claim contract.can_compare(market.editions, fixings[0], fixings[at])
  claim market.series.count(fixings[0].averaged) > 0
    and market.series.count(fixings[at].averaged) > 0

  // The opening was checked when the market was made, and this reset has just been.
  checked_figures_can_be_averaged(contract, market, fixings, 0)
  checked_figures_can_be_averaged(contract, market, fixings, at)
  spec links = contract.links_for(last_averaged(fixings))
  spec one = Factor { times: 1, over: 1 }
  fixings_are_in_order(
    contract.formula.schedule,
    contract.formula.start,
    contract.last_day(),
    fixings,
  )
  an_average_has_a_figure(contract, market.editions, 0, fixings[0], links, one, market.series)
  an_average_has_a_figure(contract, market.editions, at, fixings[at], links, one, market.series)
}

// Whatever is blank in the editions is blank in the linked series, and so would have been refused.
proof fn checked_figures_can_be_averaged(
  contract: Contract,
  market: Market,
  fixings: [Fixing],
  at: Int,
) {
  require contract.is_market(fixings, market), 0 <= at < fixings.size
  require contract.has_figures_for(market, fixings[at])
  claim contract.can_average(market.editions, fixings[at])

  spec formula = contract.formula
  spec editions = market.editions
  spec fixing = fixings[at]
  spec links = contract.links_for(last_averaged(fixings))
  fixings_are_in_order(formula.schedule, formula.start, contract.last_day(), fixings)
  every_reset_has_a_fixing(
    formula.schedule,
    formula.start,
    contract.last_day(),
    fixings,
    at,
    fixing.date,
  )
  prove every period: Period {
    if period.last <= fixing.averaged.last and contract.is_blank(editions, period) {
      every day in epoch_day(period.first)..=epoch_day(period.last) {
        market.series.on_day(day) == 0
      }
    }
  } by {
    blank_days_have_no_level(contract, editions, links, market.series, period)
  }

  prove every period: Period {
    if formula.schedule.needs_figure(fixing.date, period) {
      not contract.is_blank(editions, period)
    }
  } by {
    prove market.series.count(period) > 0
  }

  prove every limit in contract.limits() {
    every gap: Period {
      not (limit.forbids(fixing.averaged, gap) and contract.is_blank(editions, gap))
    }
  } by {
    prove not limit.is_breach(market.series, fixing.averaged, gap)
  }
}

proof fn blank_days_have_no_level(
  contract: Contract,
  editions: [List<Edition>],
  links: Int,
  series: Series,
  period: Period,
) {
  require contract.is_linked(editions, links, series), contract.is_blank(editions, period)
  require contract.links_for(period.last) <= links <= contract.replacements.size
  claim every day in epoch_day(period.first)..=epoch_day(period.last) {
    series.on_day(day) == 0
  } by {
    spec date = time.date_of_epoch_day(day)
    prove period.first <= date <= period.last
    linking_fills_no_gap(contract, editions, links, date)
  }
}

proof fn both_averages_have_a_figure(
  contract: Contract,
  seen: [List<Edition>],
  fixings: [Fixing],
  at: Int,
  links: Int,
  scale: Factor,
  series: Series,
) {
  require contract.are_fixings(fixings), contract.has_overlaps_in_order(), 0 < at < fixings.size
  require contract.can_compare(seen, fixings[0], fixings[at])
  require links == contract.links_for(fixings[at].averaged.last)
  require contract.shows(seen, links, fixings[0].averaged, scale, series)
  require contract.shows(seen, links, fixings[at].averaged, scale, series)
  claim series.count(fixings[0].averaged) > 0 and series.count(fixings[at].averaged) > 0

  fixings_are_in_order(
    contract.formula.schedule,
    contract.formula.start,
    contract.last_day(),
    fixings,
  )
  an_average_has_a_figure(contract, seen, 0, fixings[0], links, scale, series)
  an_average_has_a_figure(contract, seen, at, fixings[at], links, scale, series)
}

// The oldest week or month that the `n`th reset averages has a figure, which linking keeps.
proof fn an_average_has_a_figure(
  contract: Contract,
  seen: [List<Edition>],
  n: Int,
  fixing: Fixing,
  links: Int,
  scale: Factor,
  series: Series,
) {
  require contract.formula.schedule.is_fixing(contract.formula.start, n, fixing)
  require contract.has_overlaps_in_order(), contract.has_overlaps(seen, links)
  require contract.links_for(fixing.averaged.last) <= links <= contract.replacements.size
  require contract.can_average(seen, fixing),
    contract.shows(seen, links, fixing.averaged, scale, series)
  claim series.count(fixing.averaged) > 0

  a_fixing_needs_a_figure(contract.formula.schedule, contract.formula.start, n, fixing)
  prove not contract.is_blank(seen, fixing.averaged)
  prove every date: Date {
    if fixing.averaged.first <= date <= fixing.averaged.last and contract.has_figure(seen, date) {
      series.count(fixing.averaged) > 0
    }
  } by {
    linking_loses_no_figure(contract, seen, links, date)
    prove series.at(date) > 0
    a_figure_is_counted(series, fixing.averaged, date)
  }
}

proof fn a_figure_is_counted(series: Series, period: Period, date: Date) {
  require period.first <= date <= period.last, series.at(date) > 0
  claim series.count(period) > 0

  spec at = epoch_day(date) - epoch_day(period.first)
  prove 0 <= at < days_of(period).size and days_of(period)[at] == epoch_day(date)
}
