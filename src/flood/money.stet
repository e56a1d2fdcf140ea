// The exact numbers that a settlement is made of.
pub module

pub type Usd = Decimal(2)
pub type Amount = Usd where it >= 0, "can't be negative"
pub type Percent = Decimal(2) where 0 <= it <= 100, "must be a percentage from 0 to 100"

// The largest total that can be counted, which is `Int.max_value()` cents. It's written out for the
// claims, so that they don't take this limit from the code that they judge.
pub const max_cents = 92_233_720_368_547_758_07

claim max_cents == Int.max_value()

// Returns `part / whole` of an amount, to the nearest cent. Half a cent rounds up.
pub fn fraction(amount: Amount, part: Int, whole: Int) -> Amount {
  require 0 <= part <= whole and whole > 0
  claim result <= amount
  claim result.units == nearest(amount.units * part, whole)

  amount.mul_div(part, whole, :half_up) else never
}

// The whole number that's nearest to a quotient. A half rounds up.
pub spec fn nearest(numerator: Int, denominator: Int) -> Int {
  opaque

  if denominator <= 0 { 0 } else { (2 * numerator + denominator) / (2 * denominator) }
}
