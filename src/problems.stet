// The reasons why a contract can't be repriced.
import time { Date }
import ./schedule { Period }

pub type Problem =
  | unknown_index(name: Text)
  | overlaps_out_of_order
  | no_overlap(from: Text, to: Text, overlap: Date)
  | before_year_zero
  | open_at_cutoff(reset: Date, period: Period)
  | no_figure(reset: Date, period: Period)
  | gap_too_long(index: Text, reset: Date, gap: Period)
  | price_out_of_range(reset: Date)
  | repeated_delivery(delivery: Text)
  | delivered_before_start(delivery: Text)
  | charge_too_large(delivery: Text)
  | opening_price_not_rounded
  | repeated_mark(index: Text, published: Date)

pub Problem is Shown {
  fn text(self) -> Text {
    match self {
      :unknown_index(name) => "there's no index called {name}"
      :overlaps_out_of_order => "the replacements aren't in the order of their overlap dates"
      :no_overlap(from, to, overlap) =>
        "to be linked, {from} and {to} each need a figure for {overlap}, published by the cutoff"
      :before_year_zero => "the first averaging period begins before the year 0"
      :open_at_cutoff(reset, period) =>
        "the price on {reset} averages the index up to {period.last}, which is after the cutoff"
      :no_figure(reset, period) =>
        "the price on {reset} needs an index figure for {period.first} to {period.last}, "
          + "and none was published by the cutoff"
      :gap_too_long(index, reset, gap) =>
        "the price on {reset} averages a longer gap in {index} than its max_gap allows: "
          + "no figure for {gap.first} to {gap.last} was published by the cutoff"
      :price_out_of_range(reset) => "the formula price on {reset} rounds to 0 or is too large"
      :repeated_delivery(id) => "delivery {id} is listed twice"
      :delivered_before_start(id) => "delivery {id} is dated before the formula's start"
      :charge_too_large(id) => "the amounts of delivery {id} are too large"
      :opening_price_not_rounded => "the opening price isn't a multiple of round_to"
      :repeated_mark(index, published) =>
        "{index} has two editions marked rebased that were published on {published}"
    }
  }
}
