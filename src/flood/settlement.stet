// Settles a claim. This is where a user of the library starts.
import ./damage { Item }
import ./group { Group }
import ./line { Line }
import ./money { Amount, Usd }
import ./policy { Coverage, Policy }
import ./tables { Category, Tables }

// There's a line for each item, in the items' order.
pub data Settlement { lines: List<Line> }
pub data Totals { claimed: Usd, paid: Usd, held: Usd, disallowed: Usd }

// Why a claim can't be settled. Items are numbered from 1.
pub type Refusal = unknown_category(item_number: Int, category: Text) | too_large

Refusal is Shown {
  fn text(self) -> Text {
    match self {
      :unknown_category(number, category) =>
        "item {number} has the category \"{category}\", which isn't in the tables"
      :too_large => "the items' costs add up to more than can be counted"
    }
  }
}

pub fn settle(items: [Item], policy: Policy, tables: Tables) -> Settlement {
  tables.check_limits()
  check_total(items)
  required_insurance = tables.required_insurance(policy.building_value)
  var lines = List<Line>()
  for at, item in items {
    category =
      tables.categories.get(item.category) else fail Refusal.unknown_category(at + 1, item.category)
    lines.push(assess(item, category, policy, required_insurance))
  }

  for limit in tables.limits_innermost_first() {
    Group.categories(limit.categories).cap(edit lines, :category_limit(limit.name), limit.amount)
  }

  for coverage in Coverage.all {
    terms = policy.terms(coverage)
    covered = Group.coverage(coverage)
    covered.deduct(edit lines, terms.deductible)
    covered.cap(edit lines, :policy_limit, terms.limit)
  }

  Settlement { lines }
}

// Every later sum is a part of this one, so none of them can overflow.
fn check_total(items: [Item]) {
  var total: Usd = 0
  for item in items {
    total = total.checked_add(item.cost()) else fail Refusal.too_large
  }
}

// Applies the rules that concern one item alone.
fn assess(item: Item, category: Category, policy: Policy, required_insurance: Amount) -> Line {
  var line = Line.new(item, category.coverage)
  wear = category.wear(line.claimed, item.age_years)
  match policy.terms(category.coverage).basis {
    :actual_cash_value => line.disallow(:wear, wear, 0)
    :replacement_cost => if not item.is_finished { line.hold(wear) }
  }

  if item.location is :basement {
    match category.in_basement {
      :covered => {}
      :up_to(limit) => line.cap(:basement, limit)
      :excluded => line.cap(:basement, 0)
    }
  }

  if category.coverage is :building and policy.building.limit < required_insurance {
    line.scale(:underinsurance, policy.building.limit, required_insurance)
  }

  line
}

// The totals for one coverage, or for the whole claim if none is given.
pub fn Settlement.totals(self, coverage: Coverage? = none) -> Totals {
  var totals = Totals { claimed: 0, paid: 0, held: 0, disallowed: 0 }
  for line in @lines {
    if coverage is not none and line.coverage != coverage { continue }
    totals.claimed += line.claimed
    totals.paid += line.paid
    totals.held += line.held
    totals.disallowed += line.disallowed()
  }

  totals
}
