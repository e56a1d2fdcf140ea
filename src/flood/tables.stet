// The pool's tables, which are the same for every policy.
import json { Json }
import ./damage { Years }
import ./money { Amount, Percent, fraction }
import ./policy { Coverage }

// How much is allowed for an item that was in the basement. `up_to` is for each item.
pub type BasementRule = covered | up_to(Amount) | excluded

pub data Category {
  coverage: Coverage,
  wear_percent_per_year: Percent,
  max_wear_percent: Percent,
  in_basement: BasementRule,
}

pub data Tables is Json { categories: Map<Text, Category> }

// An unknown field is refused, since a misspelled rule would otherwise be ignored.
pub fn read_tables(source: [u8]) -> Tables { json.decode_strict<Tables>(source) }

// Wear grows evenly with age, until it reaches the category's maximum.
pub fn Category.wear(self, cost: Amount, age: Years) -> Amount {
  claim result <= cost

  // Hundredths of a year, times hundredths of a percent, are millionths.
  by_age = i128(age.units) * i128(@wear_percent_per_year.units)
  millionths = min(by_age, i128(@max_wear_percent.units) * 100)
  fraction(cost, Int(millionths), 1_000_000)
}
