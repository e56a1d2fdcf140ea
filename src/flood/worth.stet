// What one item is worth before it shares a limit or a deductible with others. These definitions
// are only for claims. They call none of the library's rules, so a slip there can't change them.
// Amounts are in cents.
import ./damage { Item }
import ./line { Stage }
import ./money { nearest }
import ./policy { Policy }
import ./tables { Category, Tables }

pub spec fn lowest_estimate(item: Item) -> Int {
  match (item.repair_cost, item.replacement_cost) {
    (some(repair), some(replacement)) => min(repair.units, replacement.units)
    (some(only), none) | (none, some(only)) => only.units
    (none, none) => 0
  }
}

// Wear is only ever paid at replacement cost, and then only once the item is finished.
pub spec fn after_wear(item: Item, category: Category, policy: Policy, stage: Stage) -> Int {
  cost = lowest_estimate(item)
  terms = if category.coverage is :building { policy.building } else { policy.contents }
  if terms.basis is :replacement_cost and (item.is_finished or stage is :in_the_end) { return cost }

  by_age = item.age_years.units * category.wear_percent_per_year.units
  cost - nearest(cost * min(by_age, category.max_wear_percent.units * 100), 1_000_000)
}

pub spec fn after_basement(item: Item, category: Category, cents: Int) -> Int {
  if item.location is not :basement { return cents }
  match category.in_basement {
    :covered => cents
    :up_to(most) => min(cents, most.units)
    :excluded => 0
  }
}

pub spec fn insurance_needed(policy: Policy, tables: Tables) -> Int {
  by_value = nearest(policy.building_value.units * tables.insurance_to_value_percent.units, 100_00)
  if tables.max_building_limit is some(most) { min(by_value, most.units) } else { by_value }
}

// `needed` is the insurance that the building should have had.
pub spec fn worth(
  item: Item,
  category: Category,
  policy: Policy,
  needed: Int,
  stage: Stage,
) -> Int {
  restricted = after_basement(item, category, after_wear(item, category, policy, stage))
  insured = policy.building.limit.units
  if category.coverage is :contents or insured >= needed { return restricted }
  nearest(restricted * insured, needed)
}

pub proof fn worth_never_falls(item: Item, category: Category, policy: Policy, needed: Int) {
  claim worth(item, category, policy, needed, :now)
    <= worth(item, category, policy, needed, :in_the_end)

  now = after_basement(item, category, after_wear(item, category, policy, :now))
  in_the_end = after_basement(item, category, after_wear(item, category, policy, :in_the_end))
  prove now <= in_the_end
  prove now * policy.building.limit.units <= in_the_end * policy.building.limit.units
}
