// The pool's tables, which are the same for every policy.
import json { Json }
import ./damage { Years }
import ./money { Amount, Percent, fraction }
import ./policy { Coverage }

// How much is allowed for an item that was in the basement. `up_to` is for each item.
pub type BasementRule = covered | up_to(Amount) | excluded

pub data Category {
  coverage: Coverage,
  wear_percent_per_year: Percent,
  max_wear_percent: Percent,
  in_basement: BasementRule,
}

pub data Tables is Json {
  insurance_to_value_percent: Percent,  // How much of a building's value has to be insured.
  max_building_limit: Amount? = none,   // The most building insurance that the pool sells.
  categories: Map<Text, Category>,
}

// An unknown field is refused, since a misspelled rule would otherwise be ignored.
pub fn read_tables(source: [u8]) -> Tables { json.decode_strict<Tables>(source) }

// Wear grows evenly with age, until it reaches the category's maximum.
pub fn Category.wear(self, cost: Amount, age: Years) -> Amount {
  claim result <= cost

  // Hundredths of a year, times hundredths of a percent, are millionths.
  by_age = i128(age.units) * i128(@wear_percent_per_year.units)
  millionths = min(by_age, i128(@max_wear_percent.units) * 100)
  fraction(cost, Int(millionths), 1_000_000)
}

// A building whose limit is below this is underinsured. Nobody has to buy more than the pool sells.
pub fn Tables.required_insurance(self, building_value: Amount) -> Amount {
  by_value = fraction(building_value, @insurance_to_value_percent.units, 100_00)
  min(by_value, @max_building_limit else by_value)
}
