// Proves that rescaling a contract's indexes, each by its own factor, changes none of its prices.
// None of this code runs.
import time { Date }
import ./contracts { Contract, figure_at, last_averaged }
import ./editions { Edition }
import ./prices { Reset }
import ./rescaling { Rescaling, same_prefix }
import ./schedule { Fixing, fixings_are_unique }
import ./series { Series }

pub spec data Factor { times: Int, over: Int }

// Whether `after` is `before` times this factor.
pub spec fn Factor.takes(self, before: Int, after: Int) -> Bool {
  @times > 0 and @over > 0 and after * @over == before * @times
}

pub spec fn Factor.and_then(self, next: Factor) -> Factor {
  Factor { times: @times * next.times, over: @over * next.over }
}

// Two versions of the editions that count for a contract. Each has a list for each link.
pub spec data Rebasing { contract: Contract, before: [List<Edition>], after: [List<Edition>] }

// Whether all the figures of each index have been multiplied by one factor.
pub spec fn Rebasing.holds(self) -> Bool {
  every link in 0..=@contract.replacements.size {
    any factor: Factor { @scales_figures(link, factor) }
  }
}

pub spec fn Rebasing.scales_figures(self, link: Int, factor: Factor) -> Bool {
  factor.times > 0 and factor.over > 0 and every date: Date {
    factor.takes(figure_at(@before, link, date), figure_at(@after, link, date))
  }
}

spec fn Rebasing.scales_levels(self, links: Int, factor: Factor) -> Bool {
  factor.times > 0 and factor.over > 0 and every date: Date {
    factor.takes(@contract.level(@before, links, date), @contract.level(@after, links, date))
  }
}

// It's undone by the reciprocal of each factor.
pub proof fn rebasing_can_be_undone(change: Rebasing) {
  require change.holds()

  spec back = Rebasing { contract: change.contract, before: change.after, after: change.before }
  claim back.holds()

  prove every link: Int, factor: Factor {
    if change.scales_figures(link, factor) {
      back.scales_figures(link, Factor { times: factor.over, over: factor.times })
    }
  }
}

pub proof fn rebasing_keeps_the_path(change: Rebasing, a: [Reset], b: [Reset]) {
  require change.holds()
  require change.contract.is_path(change.before, a), change.contract.is_path(change.after, b)
  claim a == b

  spec contract = change.contract
  prove every a_fixings: List<Fixing>, a_series: Series, b_fixings: List<Fixing>, b_series: Series {
    if contract.is_path_on(change.before, a_fixings, a_series, a)
        and contract.is_path_on(change.after, b_fixings, b_series, b) {
      a == b
    }
  } by {
    fixings_are_unique(
      contract.formula.schedule,
      contract.formula.start,
      contract.last_day(),
      a_fixings,
      b_fixings,
    )
    if a.size > 1 {
      bases_are_rescaled(change, a_fixings, a_series, b_fixings, b_series)
    }

    prove every factor: Factor {
      if by_factor(a_series, b_series, factor).holds() { a == b }
    } by {
      same_prefix(by_factor(a_series, b_series, factor), contract.formula, a_fixings, a, b, a.size)
    }
  }
}

pub spec fn by_factor(before: Series, after: Series, factor: Factor) -> Rescaling {
  Rescaling { before, after, times: factor.times, over: factor.over }
}

// The formula is given the same days, and levels that differ by a single factor.
pub proof fn bases_are_rescaled(
  change: Rebasing,
  a_fixings: [Fixing],
  a: Series,
  b_fixings: [Fixing],
  b: Series,
) {
  require change.holds()
  require change.contract.is_basis(change.before, a_fixings, a)
  require change.contract.is_basis(change.after, b_fixings, b)
  claim a_fixings == b_fixings
  claim any factor: Factor { by_factor(a, b, factor).holds() }

  spec formula = change.contract.formula
  fixings_are_unique(
    formula.schedule,
    formula.start,
    change.contract.last_day(),
    a_fixings,
    b_fixings,
  )
  spec links = change.contract.links_for(last_averaged(a_fixings))
  levels_are_rescaled(change, links)
}

// The linked levels are multiplied by the product of the factors.
proof fn levels_are_rescaled(change: Rebasing, links: Int) {
  require change.holds(), 0 <= links <= change.contract.replacements.size
  claim any factor: Factor { change.scales_levels(links, factor) }

  if links == 0 {
    prove every factor: Factor {
      if change.scales_figures(0, factor) { change.scales_levels(0, factor) }
    }

    return
  }

  levels_are_rescaled(change, links - 1)
  prove every so_far: Factor, next: Factor {
    if change.scales_levels(links - 1, so_far) and change.scales_figures(links, next) {
      change.scales_levels(links, so_far.and_then(next))
    }
  }
}
