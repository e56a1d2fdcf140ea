import ./damage { Years }
import ./policy { Terms }
import ./tables { BasementRule, Flaw, Limit }

const largest: Amount = 92_233_720_368_547_758.07

// Everything wears by 10% a year, so an item's age in years is its wear in tenths.
fn kind(coverage: Coverage, in_basement: BasementRule = :covered) -> Category {
  Category { coverage, wear_percent_per_year: 10, max_wear_percent: 100, in_basement }
}

fn pool() -> Tables {
  Tables {
    insurance_to_value_percent: 80,
    categories: Map.of_pairs([
      ("walls", kind(:building)),
      ("furniture", kind(:contents, :excluded)),
      ("rings", kind(:contents)),
      ("art", kind(:contents)),
      ("appliances", kind(:contents, :up_to(500))),
    ]),
  }
}

const ample = Terms { limit: largest, deductible: 0, basis: :replacement_cost }
const full_cover = Policy { building_value: 100_000, building: ample, contents: ample }

fn lost(category: Str, cost: Amount, age_years: Years = 0) -> Item {
  Item { description: "", category, location: :ground_floor, age_years, replacement_cost: cost }
}

// Describes each line as "PAID + HELD", followed by its cuts.
fn outcome(items: [Item], policy: Policy = full_cover, tables: Tables = pool()) -> List<Text> {
  settle(items, policy, tables).lines.map(line => {
    cuts = line.cuts.map(cut => ", {cut.reason} {cut.amount}").join("")
    "{line.paid} + {line.held}{cuts}"
  })
}

test "at replacement cost, wear is held until the work is finished" {
  wall = lost("walls", 1000, 3)
  expect outcome([wall, Item { ..wall, is_finished: true }])
    == ["700.00 + 300.00", "1000.00 + 0.00"]
}

test "at cash value, wear is disallowed even when the work is finished" {
  policy = Policy { ..full_cover, contents: Terms { ..ample, basis: :actual_cash_value } }
  sofa = Item { ..lost("furniture", 1000, 3), is_finished: each(false, true) }
  expect outcome([sofa, lost("walls", 1000, 3)], policy)
    == ["700.00 + 0.00, wear 300.00", "700.00 + 300.00"]
}

test "a repaired item claims, and wears on, the cost of its repair" {
  wall = Item { ..lost("walls", 1000, 3), repair_cost: 400 }
  line = settle([wall], full_cover, pool()).lines[0]
  expect (line.remedy, line.claimed, line.paid, line.held) == (:repair, 400, 280, 120)
}

fn waiving(amount: Amount) -> Tables { Tables { ..pool(), holdback_waived_up_to: amount } }

test "wear up to the waiver is paid at once, and with a cent more it's all held" {
  category = each("walls", "furniture")
  items = [lost(category, 200, 5), lost(category, 200.02, 5), lost(category, 1000, 1)]
  expect outcome(items, full_cover, waiving(100))
    == ["200.00 + 0.00", "100.01 + 100.01", "1000.00 + 0.00"]
}

test "wear is rounded to the cent before it's compared with the waiver" {
  expect outcome([lost("walls", 1000.04, 1), lost("walls", 1000.05, 1)], full_cover, waiving(100))
    == ["1000.04 + 0.00", "900.04 + 100.01"]
}

test "at cash value, no wear is waived" {
  policy = Policy { ..full_cover, contents: Terms { ..ample, basis: :actual_cash_value } }
  expect outcome([lost("furniture", 0.10, 1)], policy, waiving(largest))
    == ["0.09 + 0.00, wear 0.01"]
}

test "waived wear isn't taken back if the item is finished for less" {
  costs: List<Amount> = [200, 200.02]
  items = costs.map(cost => Item { ..lost("furniture", cost, 5), is_finished: true, spent: 120 })
  expect outcome(items, full_cover, waiving(100))
    == ["200.00 + 0.00", "120.00 + 0.00, not_spent 80.02"]
}

test "totals are by coverage, or for the whole claim" {
  policy = Policy { ..full_cover, contents: Terms { ..ample, basis: :actual_cash_value } }
  settlement = settle([lost("walls", 1000, 3), lost("furniture", 50, 1)], policy, pool())
  expect settlement.totals(:building)
    == Totals { claimed: 1000, paid: 700, held: 300, disallowed: 0 }
  expect settlement.totals(:contents) == Totals { claimed: 50, paid: 45, held: 0, disallowed: 5 }
  expect settlement.totals() == Totals { claimed: 1050, paid: 745, held: 300, disallowed: 5 }
}

test "an empty list settles for nothing" {
  expect settle([], full_cover, pool()).totals()
    == Totals { claimed: 0, paid: 0, held: 0, disallowed: 0 }
}

test "an unknown category is refused" {
  expect outcome([lost("walls", 1), lost("boats", 1)]) fails Refusal.unknown_category(2, "boats")
}

test "a claim is only refused as too large if its total can't be counted" {
  expect settle([lost("walls", largest, 5)], full_cover, pool()).totals().claimed == largest
  expect outcome([lost("walls", largest), lost("furniture", 0.01)]) fails Refusal.too_large
}

fn in_basement(item: Item) -> Item { Item { ..item, location: :basement } }

test "an excluded basement item gets nothing, now or later" {
  sofa = lost("furniture", 1000, 3)
  expect outcome([in_basement(sofa), sofa, in_basement(lost("walls", 1000, 3))])
    == ["0.00 + 0.00, basement 1000.00", "700.00 + 300.00", "700.00 + 300.00"]
}

test "a basement limit is for each item, and comes out of what's held first" {
  washers = [lost("appliances", 500, 3), lost("appliances", 600, 3), lost("appliances", 1000, 3)]
  expect outcome(washers.map(in_basement))
    == ["350.00 + 150.00", "420.00 + 80.00, basement 100.00", "500.00 + 0.00, basement 500.00"]
}

fn building_limit(limit: Amount) -> Policy {
  Policy { ..full_cover, building: Terms { ..ample, limit } }
}

test "an underinsured building is paid in proportion, and its contents in full" {
  expect outcome([lost("walls", 1000, 3), lost("furniture", 1000, 3)], building_limit(60_000))
    == ["525.00 + 225.00, underinsurance 250.00", "700.00 + 300.00"]
}

test "a building that's insured for exactly the required share isn't underinsured" {
  wall = lost("walls", 80_000)
  expect outcome([wall], building_limit(80_000)) == ["80000.00 + 0.00"]
  expect outcome([wall], building_limit(79_999.99)) == ["79999.99 + 0.00, underinsurance 0.01"]
}

test "nobody is underinsured who bought the most that the pool sells" {
  tables = Tables { ..pool(), max_building_limit: 50_000 }
  wall = lost("walls", 1000)
  expect outcome([wall], building_limit(50_000), tables) == ["1000.00 + 0.00"]
  expect outcome([wall], building_limit(40_000), tables) == ["800.00 + 0.00, underinsurance 200.00"]
}

test "a building limit above the most that the pool sells is refused, whatever the items are" {
  tables = Tables { ..pool(), max_building_limit: 50_000 }
  items: List<Item> = each([], [lost("walls", 1)], [lost("furniture", 1)])
  expect outcome(items, building_limit(50_000.01), tables) fails Refusal.building_limit_too_high(
    50_000.01,
    50_000,
  )
}

test "the contents limit isn't compared with the building's maximum" {
  tables = Tables { ..pool(), max_building_limit: 50_000 }
  expect outcome([lost("furniture", 60_000)], building_limit(50_000), tables) == ["60000.00 + 0.00"]
}

test "underinsurance rounds the final amount once" {
  // Half of each 0.05, rounded by itself, would add up to 0.06.
  expect outcome([lost("walls", 0.10, 5)], building_limit(40_000))
    == ["0.03 + 0.02, underinsurance 0.05"]
}

fn contents_terms(limit: Amount = largest, deductible: Amount = 0) -> Policy {
  Policy { ..full_cover, contents: Terms { ..ample, limit, deductible } }
}

test "each deductible is shared by its own coverage's items" {
  policy = Policy {
    ..contents_terms(deductible: 100),
    building: Terms { ..ample, deductible: 1000 },
  }

  expect outcome([lost("walls", 3000), lost("furniture", 500), lost("walls", 1000)], policy) == [
    "2250.00 + 0.00, deductible 750.00",
    "400.00 + 0.00, deductible 100.00",
    "750.00 + 0.00, deductible 250.00",
  ]
}

test "what's left of one deductible isn't taken from the other coverage" {
  expect outcome([lost("walls", 3000), lost("furniture", 50)], contents_terms(deductible: 100))
    == ["3000.00 + 0.00", "0.00 + 0.00, deductible 50.00"]
}

test "a deductible only reaches what's held once nothing is left to pay now" {
  sofa = lost("furniture", 1000, 3)
  expect outcome([sofa], contents_terms(deductible: 500)) == ["200.00 + 300.00, deductible 500.00"]
  expect outcome([sofa], contents_terms(deductible: 800)) == ["0.00 + 200.00, deductible 800.00"]
}

// What's held is a promise for the coverage's total, and not for each item.
test "finishing one item releases nothing while the deductible is unmet" {
  sofa = lost("furniture", 1000, 8)
  done = Item { ..sofa, is_finished: true }
  policy = contents_terms(deductible: 1200)
  expect outcome([sofa, sofa], policy)
    == ["0.00 + 400.00, deductible 600.00", "0.00 + 400.00, deductible 600.00"]
  expect outcome([done, sofa], policy)
    == ["0.00 + 0.00, deductible 1000.00", "0.00 + 800.00, deductible 200.00"]
  expect outcome([done, done], policy)
    == ["400.00 + 0.00, deductible 600.00", "400.00 + 0.00, deductible 600.00"]
}

test "a deductible's odd cent goes to the earlier item" {
  chair = lost("furniture", 50)
  expect outcome([chair, chair, chair], contents_terms(deductible: 100)) == [
    "16.66 + 0.00, deductible 33.34",
    "16.67 + 0.00, deductible 33.33",
    "16.67 + 0.00, deductible 33.33",
  ]
}

test "a large enough loss is paid the policy's whole limit, after its deductible" {
  sofa = lost("furniture", 1000, 3)
  expect outcome([sofa], contents_terms(limit: 800, deductible: 100))
    == ["600.00 + 200.00, deductible 100.00, policy_limit 100.00"]
  expect outcome([sofa], contents_terms(limit: 500, deductible: 100))
    == ["500.00 + 0.00, deductible 100.00, policy_limit 400.00"]
}

test "the largest amounts are shared without overflow" {
  items = [lost("furniture", largest - 1, 5), lost("furniture", 1, 5)]
  totals = settle(items, contents_terms(limit: 7, deductible: largest - 10), pool()).totals()
  expect totals == Totals { claimed: largest, paid: 0, held: 7, disallowed: largest - 7 }
}

fn limit_on(name: Str, amount: Amount, categories: List<Text>) -> Limit {
  Limit { name, amount, categories: Set.of(categories) }
}

test "an item under nested limits respects them all, in whatever order they're listed" {
  var limits: List<Limit> = [
    limit_on("jewelry", 1000, ["rings"]),
    limit_on("valuables", 2000, ["rings", "art"]),
  ]
  if each(false, true) { limits.reverse() }
  items = [lost("rings", 9000), lost("art", 3000), lost("furniture", 2000)]
  expect outcome(items, contents_terms(limit: 3000), Tables { ..pool(), limits }) == [
    "375.00 + 0.00, category_limit(\"jewelry\") 8000.00, category_limit(\"valuables\") 500.00, policy_limit 125.00",
    "1125.00 + 0.00, category_limit(\"valuables\") 1500.00, policy_limit 375.00",
    "1500.00 + 0.00, policy_limit 500.00",
  ]
}

test "what an inner limit disallows takes no room under the outer one" {
  limits: List<Limit> = [
    limit_on("valuables", 2000, ["rings", "art"]),
    limit_on("jewelry", 1000, ["rings"]),
  ]
  settlement =
    settle([lost("rings", 9000), lost("art", 1000)], full_cover, Tables { ..pool(), limits })
  expect settlement.lines.map(line => line.paid) == [1000, 1000]
}

test "a category limit counts what's held, and comes before the deductible" {
  tables = Tables { ..pool(), limits: [limit_on("art", 800, ["art"])] }
  expect outcome([lost("art", 1000, 3)], contents_terms(deductible: 50), tables)
    == ["650.00 + 100.00, category_limit(\"art\") 200.00, deductible 50.00"]
}

test "tables that were built by hand are checked too" {
  tables = Tables { ..pool(), limits: [limit_on("jewelry", 1000, ["ring"])] }
  expect outcome([lost("rings", 9000)], full_cover, tables) fails Flaw.unknown_category(
    "jewelry",
    "ring",
  )
}

test "the largest payment is set against the largest claim without overflow" {
  settlement = settle([lost("walls", largest, 5)], full_cover, pool())
  totals = settlement.totals()
  advance = Payment { reference: "1", coverage: :building, kind: :payment, amount: largest }
  expect settlement.balance(Ledger.new([advance]))
    == Balance { already_paid: largest, due_now: 0, still_held: 0, overpaid: 0 }
  expect settlement.balance(Ledger.new([Payment { ..advance, coverage: :contents }])) == Balance {
    already_paid: largest,
    due_now: totals.paid,
    still_held: totals.held,
    overpaid: largest,
  }
}
