// How long an index may go without a figure, within the days that a reset averages.

// The most calendar days in a row that may have no figure.
pub type MaxGap = Int where it >= 0, "can't be negative"
