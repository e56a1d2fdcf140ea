// What one item is worth before it shares a limit or a deductible with others. These definitions
// are only for claims. They call none of the library's rules, so a slip there can't change them.
// Amounts are in cents.
import ./damage { Item }
import ./line { Stage }
import ./money { nearest }
import ./policy { Policy }
import ./tables { Category, Tables }

pub spec fn lowest_estimate(item: Item) -> Int {
  match (item.repair_cost, item.replacement_cost) {
    (some(repair), some(replacement)) => min(repair.units, replacement.units)
    (some(only), none) | (none, some(only)) => only.units
    (none, none) => 0
  }
}

pub spec fn cash_value(item: Item, category: Category) -> Int {
  cost = lowest_estimate(item)
  by_age = item.age_years.units * category.wear_percent_per_year.units
  cost - nearest(cost * min(by_age, category.max_wear_percent.units * 100), 1_000_000)
}

pub spec fn has_small_wear(item: Item, category: Category, tables: Tables) -> Bool {
  lowest_estimate(item) - cash_value(item, category) <= tables.holdback_waived_up_to.units
}

// Wear is only ever paid at replacement cost, and then only if it's small or the item is finished.
pub spec fn after_wear(
  item: Item,
  category: Category,
  policy: Policy,
  tables: Tables,
  stage: Stage,
) -> Int {
  cost = lowest_estimate(item)
  terms = if category.coverage is :building { policy.building } else { policy.contents }
  is_due = has_small_wear(item, category, tables) or item.is_finished or stage is :in_the_end
  if terms.basis is :replacement_cost and is_due { return cost }
  cash_value(item, category)
}

// An item gets no more than was spent on it, except that it always keeps its cash value, and any
// wear that was paid at once.
pub spec fn after_spending(item: Item, category: Category, tables: Tables, cents: Int) -> Int {
  if has_small_wear(item, category, tables) { return cents }
  spent = item.spent else return cents
  min(cents, max(spent.units, cash_value(item, category)))
}

pub spec fn after_basement(item: Item, category: Category, cents: Int) -> Int {
  if item.location is not :basement { return cents }
  match category.in_basement {
    :covered => cents
    :up_to(most) => min(cents, most.units)
    :excluded => 0
  }
}

// The insurance that the building should have had.
pub spec fn insurance_needed(policy: Policy, tables: Tables) -> Int {
  by_value = nearest(policy.building_value.units * tables.insurance_to_value_percent.units, 100_00)
  if tables.max_building_limit is some(most) { min(by_value, most.units) } else { by_value }
}

pub spec fn worth(
  item: Item,
  category: Category,
  policy: Policy,
  tables: Tables,
  stage: Stage,
) -> Int {
  worn = after_wear(item, category, policy, tables, stage)
  restricted = after_basement(item, category, after_spending(item, category, tables, worn))
  insured = policy.building.limit.units
  needed = insurance_needed(policy, tables)
  if category.coverage is :contents or insured >= needed { return restricted }
  nearest(restricted * insured, needed)
}

// Whether `later` is an unfinished item that has since been finished, whatever was spent on it.
pub spec fn is_newly_finished(earlier: Item, later: Item) -> Bool {
  not earlier.is_finished and later == Item { ..earlier, is_finished: true, spent: later.spent }
}

pub spec fn cost_less_than_claimed(item: Item) -> Bool {
  item.spent is some(spent) and spent.units < lowest_estimate(item)
}

// A finished item is worth at least what it was paid before, and at most what it was promised.
pub proof fn finishing_keeps_worth(
  earlier: Item,
  later: Item,
  category: Category,
  policy: Policy,
  tables: Tables,
) {
  require is_newly_finished(earlier, later)

  spec promised = worth(earlier, category, policy, tables, :in_the_end)
  spec finished = worth(later, category, policy, tables, :in_the_end)
  claim worth(later, category, policy, tables, :now) == finished
  claim worth(earlier, category, policy, tables, :now) <= finished <= promised
  claim cost_less_than_claimed(later) or finished == promised
}

// The same tables, except that the waiver may be larger.
pub spec fn waives_more(strict: Tables, lenient: Tables) -> Bool {
  waiver = lenient.holdback_waived_up_to
  waiver >= strict.holdback_waived_up_to
    and identical(lenient, Tables { ..strict, holdback_waived_up_to: waiver })
}

// A larger waiver never lowers an item's worth. In the end, it only adds what wasn't spent.
pub proof fn waiving_keeps_worth(
  item: Item,
  category: Category,
  policy: Policy,
  strict: Tables,
  lenient: Tables,
) {
  require waives_more(strict, lenient)

  spec before = worth(item, category, policy, strict, :in_the_end)
  spec after = worth(item, category, policy, lenient, :in_the_end)
  claim worth(item, category, policy, strict, :now) <= worth(item, category, policy, lenient, :now)
  claim before <= after
  claim cost_less_than_claimed(item) or after == before
}
