// The exact numbers that a settlement is made of.
pub module

pub type Usd = Decimal(2)
pub type Amount = Usd where it >= 0, "can't be negative"
pub type Percent = Decimal(2) where 0 <= it <= 100, "must be a percentage from 0 to 100"

// Returns `part / whole` of an amount, to the nearest cent. Half a cent rounds up.
pub fn fraction(amount: Amount, part: Int, whole: Int) -> Amount {
  require 0 <= part <= whole and whole > 0
  claim result <= amount
  claim result.units == nearest(amount.units * part, whole)

  amount.mul_div(part, whole, :half_up) else never
}

// The whole number that's nearest to a quotient. A half rounds up.
pub spec fn nearest(numerator: Int, denominator: Int) -> Int {
  opaque

  if denominator <= 0 { 0 } else { (2 * numerator + denominator) / (2 * denominator) }
}
