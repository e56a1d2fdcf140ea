// The exact numbers that a settlement is made of.

pub type Usd = Decimal(2)
pub type Amount = Usd where it >= 0, "can't be negative"
