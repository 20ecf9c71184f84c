// Shows that any change that keeps each reset's ratio and closing day keeps its price.
import time { Date }
import ../contracts { Anchor, anchor_at }
import ../prices { Reset }
import ../schedule { Fixing }
import ../series { Fraction }
import ../specs/changes { Change }
import ./fractions { same_formula_price, same_growth }

// Whether both lists begin with the same `count` fixings.
pub spec fn begin_alike(a: [Fixing], b: [Fixing], count: Int) -> Bool {
  count <= min(a.size, b.size) and every at in 0..count { a[at] == b[at] }
}

pub proof fn same_prefix(
  change: Change,
  a_fixings: [Fixing],
  b_fixings: [Fixing],
  a: [Reset],
  b: [Reset],
  size: Int,
) {
  spec contract = change.contract
  spec formula = contract.formula

  require 0 <= size <= min(a.size, b.size), begin_alike(a_fixings, b_fixings, size)
  require every at in 0..size { change.keeps_ratio(a_fixings, b_fixings, at, a[at].closes) }
  require contract.begins_path(change.before, a_fixings, a)
  require contract.begins_path(change.after, b_fixings, b)

  claim every at in 0..size { a[at] == b[at] }
  claim formula.anchor(a, size) == formula.anchor(b, size)

  if size == 0 { return }
  at = size - 1
  same_prefix(change, a_fixings, b_fixings, a, b, at)
  if at > 0 {
    spec anchor = anchor_at(a, formula.anchor(a, at))
    same_step(change, a_fixings, b_fixings, at, anchor, a[at - 1], a[at], b[at])
  }
}

proof fn same_step(
  change: Change,
  a_fixings: [Fixing],
  b_fixings: [Fixing],
  at: Int,
  anchor: Anchor,
  last: Reset,
  a: Reset,
  b: Reset,
) {
  spec contract = change.contract

  require 0 < at, begin_alike(a_fixings, b_fixings, at + 1)
  require change.keeps_ratio(a_fixings, b_fixings, at, a.closes)
  require change.keeps_ratio(a_fixings, b_fixings, anchor.at, anchor.closes)
  require contract.is_reset(change.before, a_fixings, at, anchor, last, a)
  require contract.is_reset(change.after, b_fixings, at, anchor, last, b)

  claim a == b

  growth_is_kept(change, a_fixings, b_fixings, at, anchor, a.closes)
  prove every a_growth: Fraction, b_growth: Fraction {
    if contract.is_growth(change.before, a_fixings, at, anchor, a.closes, a_growth)
        and contract.is_growth(change.after, b_fixings, at, anchor, b.closes, b_growth)
        and contract.formula.is_reset(a_fixings[at], anchor.price, a_growth, last, a)
        and contract.formula.is_reset(a_fixings[at], anchor.price, b_growth, last, b) {
      a == b
    }
  } by {
    same_formula_price(anchor.price, a_growth, b_growth, a.formula_price, b.formula_price)
  }
}

pub proof fn growth_is_kept(
  change: Change,
  a_fixings: [Fixing],
  b_fixings: [Fixing],
  at: Int,
  anchor: Anchor,
  closes: Date?,
) {
  spec contract = change.contract

  require change.keeps_ratio(a_fixings, b_fixings, at, closes)
  require change.keeps_ratio(a_fixings, b_fixings, anchor.at, anchor.closes)

  claim every a: Fraction, other: Date?, b: Fraction {
    if contract.is_growth(change.before, a_fixings, at, anchor, closes, a)
        and contract.is_growth(change.after, b_fixings, at, anchor, other, b) {
      other == closes and a.equals(b)
    }
  } by {
    prove every a_from: Fraction, a_to: Fraction, b_from: Fraction, b_to: Fraction {
      if a.is_quotient(a_to, a_from)
          and b.is_quotient(b_to, b_from)
          and a_from.equals(b_from)
          and a_to.equals(b_to) {
        a.equals(b)
      }
    } by {
      same_growth(a, a_from, a_to, b, b_from, b_to)
    }
  }
}
