// Shows how a contract's levels, and what it can average, depend on the figures of its indexes.
import time { Date }
import ../contracts { Contract, as_of, figure_at }
import ../editions { Edition, Indexes, timely_twice }
import ../schedule { Fixing, Period }

// Whether `more` has a figure wherever `fewer` has one.
pub spec fn keeps_figures(
  contract: Contract,
  fewer: [List<Edition>],
  more: [List<Edition>],
) -> Bool {
  every link in 0..=contract.replacements.size {
    every date: Date {
      if figure_at(fewer, link, date) > 0 { figure_at(more, link, date) > 0 }
    }
  }
}

pub proof fn more_figures_do_no_harm(
  contract: Contract,
  fewer: [List<Edition>],
  more: [List<Edition>],
) {
  require keeps_figures(contract, fewer, more)
  claim every fixing: Fixing {
    if contract.can_average(fewer, fixing) { contract.can_average(more, fixing) }
  }

  prove every period: Period {
    if contract.is_blank(more, period) { contract.is_blank(fewer, period) }
  }
}

// A date's level depends only on the figures for that date and for the overlaps.
pub proof fn figures_decide_the_level(
  contract: Contract,
  a: [List<Edition>],
  b: [List<Edition>],
  links: Int,
  date: Date,
) {
  require every link in 0..=contract.replacements.size {
    figure_at(a, link, date) == figure_at(b, link, date) and every each in contract.replacements {
      figure_at(a, link, each.overlap) == figure_at(b, link, each.overlap)
    }
  }

  claim contract.level(a, links, date) == contract.level(b, links, date)

  if not 1 <= links <= contract.replacements.size { return }
  figures_decide_the_level(contract, a, b, links - 1, date)
  figures_decide_the_level(contract, a, b, links - 1, contract.replacements[links - 1].overlap)
}

// Up to the cutoff, leaving out the editions that are past it makes no difference.
pub proof fn the_earlier_day_decides(contract: Contract, indexes: Indexes, day: Date) {
  require day <= contract.cutoff
  claim identical(as_of(contract.known(indexes), day), contract.known_by(indexes, day))

  prove every link in 0..=contract.replacements.size {
    identical(as_of(contract.known(indexes), day)[link], contract.known_by(indexes, day)[link])
  } by {
    timely_twice(indexes.get(contract.index_at(link)) else [], contract.cutoff, day)
  }
}

// A later link only multiplies the level, so one that's missing stays missing.
pub proof fn linking_fills_no_gap(
  contract: Contract,
  editions: [List<Edition>],
  links: Int,
  date: Date,
) {
  require contract.has_overlaps_in_order(),
    contract.links_for(date) <= links <= contract.replacements.size
  require figure_at(editions, contract.links_for(date), date) == 0
  claim contract.level(editions, links, date) == 0

  if links > contract.links_for(date) { linking_fills_no_gap(contract, editions, links - 1, date) }
}

// Nor does linking lose a figure, so long as each overlap has both of its own.
pub proof fn linking_loses_no_figure(
  contract: Contract,
  editions: [List<Edition>],
  links: Int,
  date: Date,
) {
  require contract.has_overlaps_in_order(), contract.has_overlaps(editions, links)
  require contract.links_for(date) <= links <= contract.replacements.size
  require figure_at(editions, contract.links_for(date), date) > 0
  claim contract.level(editions, links, date) > 0

  if links > contract.links_for(date) {
    linking_loses_no_figure(contract, editions, links - 1, date)
  } else {
    the_last_link_keeps_its_figures(contract, editions, links, date)
  }
}

proof fn the_last_link_keeps_its_figures(
  contract: Contract,
  editions: [List<Edition>],
  links: Int,
  date: Date,
) {
  require contract.has_overlaps_in_order(), contract.has_overlaps(editions, links)
  require 0 <= links <= contract.replacements.size, figure_at(editions, links, date) > 0
  require links == 0 or date >= contract.replacements[links - 1].overlap
  claim contract.level(editions, links, date) > 0

  if links == 0 { return }
  the_last_link_keeps_its_figures(
    contract,
    editions,
    links - 1,
    contract.replacements[links - 1].overlap,
  )
}
