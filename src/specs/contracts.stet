// Says what a contract's prices have to be, and when it may be refused.
//
// A contract's indexes are numbered by link: 0 is the one that it starts on, and 1 is its first
// replacement. `editions` has a list for each link.
part of contracts

internal spec fn Contract.index_at(self, link: Int) -> Str {
  if 1 <= link <= @replacements.size { @replacements[link - 1].index } else { @index }
}

internal spec fn Contract.max_gap_at(self, link: Int) -> MaxGap? {
  if 1 <= link <= @replacements.size { @replacements[link - 1].max_gap } else { @max_gap }
}

internal spec fn Contract.limits(self) -> [GapLimit] {
  range_list(0, @replacements.size + 1).map(link => @gap_limit(link))
}

pub spec fn Contract.has_indexes(self, indexes: Indexes) -> Bool {
  every link in 0..=@replacements.size { indexes.has(@index_at(link)) }
}

// Whether each of the contract's indexes is listed in both, or in neither.
internal spec fn Contract.finds_same_indexes(self, before: Indexes, after: Indexes) -> Bool {
  every link in 0..=@replacements.size { before.has(@index_at(link)) == after.has(@index_at(link)) }
}

// The editions that count.
pub spec fn Contract.known(self, indexes: Indexes) -> [List<Edition>] {
  @known_by(indexes, @cutoff)
}

pub spec fn Contract.known_by(self, indexes: Indexes, day: Date) -> [List<Edition>] {
  range_list(0, @replacements.size + 1)
    .map(link => timely(indexes.get(@index_at(link)) else [], day))
}

// Whether there's a list for each link, and none has a late edition.
spec fn Contract.are_timely(self, editions: [List<Edition>]) -> Bool {
  editions.size == @replacements.size + 1 and every each in editions {
    every edition in each { edition.published <= @cutoff }
  }
}

// Whether no index has two new bases marked on one day.
pub spec fn has_single_marks(editions: [List<Edition>]) -> Bool {
  every each in editions {
    every day: Date { marks_on(each, day) <= 1 }
  }
}

// Whether `path` is the formula's whole path, on the figures in `editions`.
pub spec fn Contract.is_path(self, editions: [List<Edition>], path: [Reset]) -> Bool {
  any fixings: List<Fixing> {
    any series: Series { @is_path_on(editions, fixings, series, path) }
  }
}

internal spec fn Contract.is_path_on(
  self,
  editions: [List<Edition>],
  fixings: [Fixing],
  series: Series,
  path: [Reset],
) -> Bool {
  @are_fixings(fixings)
    and @has_overlaps_in_order()
    and (every fixing in fixings { fixing.averaged.last <= @cutoff })
    and path.size == fixings.size
    and @begins_path(editions, fixings, path)
    and if fixings.size > 1 {
      @is_basis(editions, fixings, series)
        and @formula.has_figures(series, fixings)
        and has_no_long_gap(series, fixings, @limits())
    }
}

// Whether `path` is what the formula gives for the first of these fixings.
internal spec fn Contract.begins_path(
  self,
  editions: [List<Edition>],
  fixings: [Fixing],
  path: [Reset],
) -> Bool {
  path.size <= fixings.size and every at in 0..path.size {
    if at == 0 {
      @formula.is_opening(fixings[0], path[0])
    } else {
      anchor = anchor_at(path, @formula.anchor(path, at))
      @is_reset(editions, fixings, at, anchor, path[at - 1], path[at])
    }
  }
}

// The reset from which a later one measures the index's move.
pub spec data Anchor { at: Int, price: Price, closes: Date? }

pub spec fn anchor_at(path: [Reset], at: Int) -> Anchor {
  require 0 <= at < path.size

  Anchor { at, price: path[at].price, closes: path[at].closes }
}

internal spec fn Contract.is_reset(
  self,
  editions: [List<Edition>],
  fixings: [Fixing],
  at: Int,
  anchor: Anchor,
  last: Reset,
  reset: Reset,
) -> Bool {
  opaque

  0 < at < fixings.size and any growth: Fraction {
    @is_growth(editions, fixings, at, anchor, reset.closes, growth)
      and @formula.is_reset(fixings[at], anchor.price, growth, last, reset)
  }
}

// Whether `growth` is the ratio of the reset at `at` over its anchor's.
internal spec fn Contract.is_growth(
  self,
  editions: [List<Edition>],
  fixings: [Fixing],
  at: Int,
  anchor: Anchor,
  closes: Date?,
  growth: Fraction,
) -> Bool {
  opaque

  any from: Fraction, to: Fraction {
    @is_ratio(editions, fixings, anchor.at, anchor.closes, from)
      and @is_ratio(editions, fixings, at, closes, to)
      and growth.is_quotient(to, from)
  }
}

// Whether `ratio` is the average of the reset at `at` over the opening average, both from that
// reset's own levels.
internal spec fn Contract.is_ratio(
  self,
  editions: [List<Edition>],
  fixings: [Fixing],
  at: Int,
  closes: Date?,
  ratio: Fraction,
) -> Bool {
  opaque

  if at == 0 { return closes is none and ratio.is_one() }
  0 < at < fixings.size and any series: Series {
    @is_source(editions, fixings, at, closes, series)
      and series.has_ratio(fixings[0].averaged, fixings[at].averaged, ratio)
  }
}

// Whether these are the closing day and the levels of the reset at `at`. Without `close_after`,
// every reset has the levels of the cutoff.
internal spec fn Contract.is_source(
  self,
  editions: [List<Edition>],
  fixings: [Fixing],
  at: Int,
  closes: Date?,
  series: Series,
) -> Bool {
  match closes {
    none => @close_after is none and @is_basis(editions, fixings, series)
    some(day) => @is_closing_day(editions, fixings, at, day)
      and @compares(as_of(editions, day), fixings[0].averaged, fixings[at].averaged, series)
  }
}

// Whether the path begins with `earlier`, and the next formula price or price is out of range.
internal spec fn Contract.leads_out_of_range(
  self,
  editions: [List<Edition>],
  fixings: [Fixing],
  earlier: [Reset],
) -> Bool {
  if not 0 < earlier.size < fixings.size { return false }
  anchor = anchor_at(earlier, @formula.anchor(earlier, earlier.size))
  @begins_path(editions, fixings, earlier)
    and @is_out_of_range_at(editions, fixings, earlier.size, anchor, earlier[earlier.size - 1])
}

internal spec fn Contract.is_out_of_range_at(
  self,
  editions: [List<Edition>],
  fixings: [Fixing],
  at: Int,
  anchor: Anchor,
  last: Reset,
) -> Bool {
  opaque

  0 < at < fixings.size and any closes: Date? {
    any growth: Fraction {
      @is_growth(editions, fixings, at, anchor, closes, growth)
        and @formula.cannot_price(anchor.price, growth, last)
    }
  }
}

// Whether `problem` really is something that's wrong with the contract or its indexes.
pub spec fn Contract.is_refused_for(self, indexes: Indexes, problem: Problem) -> Bool {
  if problem is :unknown_index(name) {
    not indexes.has(name) and any link in 0..=@replacements.size { @index_at(link) == name }
  } else {
    @has_problem(@known(indexes), problem)
  }
}

internal spec fn Contract.has_problem(self, editions: [List<Edition>], problem: Problem) -> Bool {
  match problem {
    :unknown_index(_) => false
    :overlaps_out_of_order => not @has_overlaps_in_order()
    :before_year_zero => @formula.schedule.reaches_before_year_zero(@formula.start)
    :opening_price_not_rounded => not is_multiple(@formula.opening_price, @formula.round_to)
    :repeated_mark(index, published) => any link, each in editions {
      @index_at(link) == index and marks_on(each, published) > 1
    }
    :repeated_delivery(id) => any at, delivery in @deliveries {
      delivery.id == id and any earlier in 0..at { @deliveries[earlier].id == id }
    }
    :delivered_before_start(id) => any delivery in @deliveries {
      delivery.id == id and delivery.date < @formula.start
    }
    :open_at_cutoff(reset, period) => any fixings: List<Fixing> {
      @are_fixings(fixings)
        and fixings.has(Fixing { date: reset, averaged: period })
        and period.last > @cutoff
    }
    :no_overlap(_, _, _) => any fixings: List<Fixing> {
      @are_fixings(fixings)
        and fixings.size > 1
        and @lacks_overlap(editions, last_averaged(fixings), problem)
    }
    :no_figure(_, _) => any fixings: List<Fixing> {
      any series: Series {
        @is_basis(editions, fixings, series) and @formula.is_refused_for(series, fixings, problem)
      }
    }
    :gap_too_long(_, _, _) => any fixings: List<Fixing> {
      any series: Series {
        @is_basis(editions, fixings, series)
          and names_a_long_gap(series, fixings, @limits(), problem)
      }
    }
    :price_out_of_range(reset) => any fixings: List<Fixing> {
      any earlier: List<Reset> {
        @are_fixings(fixings)
          and @leads_out_of_range(editions, fixings, earlier)
          and fixings[earlier.size].date == reset
      }
    }
    :charge_too_large(_) => any path: List<Reset> {
      @is_path(editions, path)
        and any delivery in @deliveries { delivery.is_refused_for(path, problem) }
    }
  }
}

// Whether `problem` names a link that's needed by `through`, and that lacks a figure.
internal spec fn Contract.lacks_overlap(
  self,
  editions: [List<Edition>],
  through: Date,
  problem: Problem,
) -> Bool {
  problem is :no_overlap(from, to, overlap) and any link in 1..=@links_for(through) {
    from == @index_at(link - 1)
      and to == @index_at(link)
      and overlap == @replacements[link - 1].overlap
      and not @has_overlap(editions, link)
  }
}

// Whether these are the days and the levels that the formula has to be given. It needs no levels
// before its first reset.
internal spec fn Contract.is_basis(
  self,
  editions: [List<Edition>],
  fixings: [Fixing],
  series: Series,
) -> Bool {
  @are_fixings(fixings)
    and fixings.size > 1
    and @is_linked(editions, @links_for(last_averaged(fixings)), series)
}

// Whether these are the schedule's fixings, from the start to the last delivery.
internal spec fn Contract.are_fixings(self, fixings: [Fixing]) -> Bool {
  @formula.schedule.are_fixings(@formula.start, @last_day(), fixings)
}

// Whether these are the contract's fixings, and nothing in its terms stops them from being priced.
spec fn Contract.has_sound_terms(self, fixings: [Fixing]) -> Bool {
  @are_fixings(fixings)
    and @has_overlaps_in_order()
    and is_multiple(@formula.opening_price, @formula.round_to)
    and every fixing in fixings { fixing.averaged.last <= @cutoff }
}

// Whether it has no delivery on or after its first reset.
internal spec fn Contract.is_new(self) -> Bool {
  every reset: Date {
    if @formula.schedule.is_reset_day(@formula.start, 1, reset) {
      every delivery in @deliveries { delivery.date < reset }
    }
  }
}

internal spec fn Contract.last_day(self) -> Date {
  claim every delivery in @deliveries { delivery.date <= result }
  claim if @deliveries.is_empty() {
    result == @formula.start
  } else {
    any delivery in @deliveries { delivery.date == result }
  }

  @deliveries.map(delivery => delivery.date).max() else @formula.start
}

pub spec fn last_averaged(fixings: [Fixing]) -> Date {
  require fixings.size > 0

  fixings[fixings.size - 1].averaged.last
}

// How many of the replacements have taken over by this date.
internal spec fn Contract.links_for(self, date: Date) -> Int {
  claim 0 <= result <= @replacements.size

  @replacements.find_where(replacement => replacement.overlap >= date) else @replacements.size
}

internal spec fn Contract.has_overlaps_in_order(self) -> Bool {
  every at in 1..@replacements.size { @replacements[at - 1].overlap <= @replacements[at].overlap }
}

// Whether `series` is the contract's index, continued by its first `links` replacements.
internal spec fn Contract.is_linked(
  self,
  editions: [List<Edition>],
  links: Int,
  series: Series,
) -> Bool {
  @has_overlaps_in_order()
    and (every link in 1..=links { @has_overlap(editions, link) })
    and every date: Date { series.at(date) == @level(editions, links, date) }
}

// Whether a replacement and the index before it both have a figure for their overlap.
internal spec fn Contract.has_overlap(self, editions: [List<Edition>], link: Int) -> Bool {
  1 <= link <= @replacements.size
    and figure_at(editions, link - 1, @replacements[link - 1].overlap) > 0
    and figure_at(editions, link, @replacements[link - 1].overlap) > 0
}

// The level on a date, or 0 if there's none. Each link puts both of its sides on one scale, on
// which they agree at the overlap.
internal spec fn Contract.level(self, editions: [List<Edition>], links: Int, date: Date) -> Int {
  claim result >= 0

  if not 1 <= links <= @replacements.size { return figure_at(editions, 0, date) }
  overlap = @replacements[links - 1].overlap
  if date <= overlap {
    @level(editions, links - 1, date) * figure_at(editions, links, overlap)
  } else {
    figure_at(editions, links, date) * @level(editions, links - 1, overlap)
  }
}

pub spec fn figure_at(editions: [List<Edition>], link: Int, date: Date) -> Int {
  claim result >= 0

  if 0 <= link < editions.size { figure(editions[link], date) } else { 0 }
}
