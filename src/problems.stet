// The reasons why a contract can't be repriced.
import time { Date }
import ./schedule { Period }

pub type Problem = no_figure(reset: Date, period: Period) | price_out_of_range(reset: Date)

pub Problem is Shown {
  fn text(self) -> Text {
    match self {
      :no_figure(reset, period) =>
        "the price on {reset} needs an index figure for {period.first} to {period.last}, "
          + "and none was published by the cutoff"
      :price_out_of_range(reset) => "the formula price on {reset} rounds to 0 or is too large"
    }
  }
}
