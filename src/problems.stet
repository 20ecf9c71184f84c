// The reasons why a contract can't be repriced.
import time { Date }
import ./schedule { Period }

pub type Problem =
  | no_figure(reset: Date, period: Period)
  | price_out_of_range(reset: Date)
  | delivered_before_start(delivery: Text)
  | charge_too_large(delivery: Text)

pub Problem is Shown {
  fn text(self) -> Text {
    match self {
      :no_figure(reset, period) =>
        "the price on {reset} needs an index figure for {period.first} to {period.last}, "
          + "and none was published by the cutoff"
      :price_out_of_range(reset) => "the formula price on {reset} rounds to 0 or is too large"
      :delivered_before_start(id) => "delivery {id} is dated before the formula's start"
      :charge_too_large(id) => "the amounts of delivery {id} are too large"
    }
  }
}
