// The exact numbers that contracts, indexes and invoices are written in.

pub type Money = Decimal(2)
pub type Charge = Money where it >= 0, "can't be negative"

pub type Units = Decimal(3)
pub type Quantity = Units where it > 0, "must be above 0"

// Money for each unit of an ingredient, such as dollars a pound.
pub type PerUnit = Decimal(4)
pub type Price = PerUnit where it > 0, "must be above 0"

// A published figure of an index, in whatever unit its publisher uses.
pub type Points = Decimal(6)
pub type Level = Points where it > 0, "must be above 0"
