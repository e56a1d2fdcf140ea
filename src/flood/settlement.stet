// Settles a claim. This is where a user of the library starts.
pub module

part balance, guarantees, laws, lemmas

import ./damage { Item }
import ./entitlement {
  Loss, after_terms, entitlement, fits_limits, is_at_most, losses_of, only, sum_of, within,
}
import ./group { Group, can_be_added }
import ./ledger { Ledger, Payment, net_paid }
import ./line { Line, Reason, Stage }
import ./money { Amount, Usd, max_cents, nearest }
import ./nesting { capping_first_limit, fitting_loses_nothing, more_leaves_more }
import ./policy { Coverage, Policy, Terms }
import ./tables { Category, Flaw, Limit, Tables, is_innermost_first }
import ./worth {
  after_basement, after_spending, after_wear, cash_value, insurance_needed, lowest_estimate, worth,
  cost_less_than_claimed, finishing_keeps_worth, is_newly_finished, waives_more,
  waiving_keeps_worth,
}

// There's a line for each item, in the items' order.
pub data Settlement { lines: List<Line> }
pub data Totals { claimed: Usd, paid: Usd, held: Usd, disallowed: Usd }

// Why a claim can't be settled. Items are numbered from 1.
pub type Refusal =
  | unknown_category(item_number: Int, category: Text)
  | too_large
  | building_limit_too_high(limit: Amount, maximum: Amount)

Refusal is Shown {
  fn text(self) -> Text {
    match self {
      :unknown_category(number, category) =>
        "item {number} has the category \"{category}\", which isn't in the tables"
      :too_large => "the items' costs add up to more than can be counted"
      :building_limit_too_high(limit, maximum) =>
        "the building limit of {limit.text().with_commas()} is above "
          + "{maximum.text().with_commas()}, which is the most that the pool sells"
    }
  }
}

// Takes each item through wear, what was spent, the basement rule and underinsurance. Then applies
// the category limits, and each coverage's deductible and limit.
pub fn settle(items: [Item], policy: Policy, tables: Tables) -> Settlement fails Refusal | Flaw {
  claim never panics
  claim succeeds == can_be_settled(items, policy, tables)
  claim if succeeds { accounts_for(result.lines, items, tables) }
  claim if succeeds { are_assessed(result.lines, policy, tables) }
  claim if succeeds {
    every limit in tables.limits { allowed_under(result.lines, limit) <= limit.amount.units }
  }

  // Whatever the policy says, a building never gets more than the most that the pool sells.
  claim if succeeds and tables.max_building_limit is some(most) {
    paid_by(result.lines, :building, :in_the_end) <= most.units
  }

  claim if succeeds { follows_terms(result.lines, :building, policy.building) }
  claim if succeeds { follows_terms(result.lines, :contents, policy.contents) }
  claim if succeeds {
    every coverage: Coverage, stage: Stage {
      paid_by(result.lines, coverage, stage) == entitlement(items, policy, tables, coverage, stage)
    }
  }

  tables.check_limits()
  check_building_limit(policy, tables)
  check_total(items)
  var lines = assess_all(items, policy, tables)
  prove lines.sum(line => line.allowed_cents()) <= items.sum(item => lowest_estimate(item))
  apply_limits(edit lines, tables.limits_innermost_first())
  apply_terms(edit lines, :building, policy.building)
  apply_terms(edit lines, :contents, policy.contents)

  Settlement { lines }
}

fn check_building_limit(policy: Policy, tables: Tables) {
  if tables.max_building_limit is some(maximum) and policy.building.limit > maximum {
    fail Refusal.building_limit_too_high(policy.building.limit, maximum)
  }
}

// Every later sum is a part of this one, so none of them can overflow.
fn check_total(items: [Item]) {
  claim succeeds == is_countable(items)

  var total: Usd = 0
  for item in items {
    total = total.checked_add(item.cost()) else fail Refusal.too_large
  }
}

fn assess_all(items: [Item], policy: Policy, tables: Tables) -> List<Line> {
  claim succeeds == every item in items { tables.categories.has(item.category) }
  claim if succeeds { accounts_for(result, items, tables) }
  claim if succeeds { are_assessed(result, policy, tables) }
  claim if succeeds {
    every line in result { is_before_terms(line) }
  }

  claim if succeeds {
    every coverage: Coverage, stage: Stage {
      losses_left(result, coverage, stage) == losses_of(items, policy, tables, coverage, stage)
    }
  }

  required_insurance = tables.required_insurance(policy.building_value)
  var lines = List<Line>()
  for at, item in items {
    category =
      tables.categories.get(item.category) else fail Refusal.unknown_category(at + 1, item.category)
    lines.push(assess(item, category, policy, tables, required_insurance))
  }

  lines
}

// Applies the rules that concern one item alone. The required insurance is the same for them all.
fn assess(
  item: Item,
  category: Category,
  policy: Policy,
  tables: Tables,
  required_insurance: Amount,
) -> Line {
  proved require required_insurance.units == insurance_needed(policy, tables)
  claim result.item == item and fits_category(result, category) and is_before_terms(result)
  claim is_assessed(result, category, policy, tables)
  claim result.paid.units == worth(item, category, policy, tables, :now)
  claim result.allowed_cents() == worth(item, category, policy, tables, :in_the_end)

  var line = Line.new(item, category.coverage)
  wear = category.wear(line.claimed, item.age_years)
  match policy.terms(category.coverage).basis {
    :actual_cash_value => line.disallow(:wear, wear, 0)
    :replacement_cost => apply_holdback(edit line, tables.holdback(wear))
  }

  if item.location is :basement {
    match category.in_basement {
      :covered => {}
      :up_to(limit) => line.cap(:basement, limit)
      :excluded => line.cap(:basement, 0)
    }
  }

  if category.coverage is :building and policy.building.limit < required_insurance {
    line.scale(:underinsurance, policy.building.limit, required_insurance)
  }

  line
}

// A holdback is held until the item is finished. Then it's paid, less whatever wasn't spent.
fn apply_holdback(edit line: Line, holdback: Amount) {
  if line.item.is_finished {
    line.disallow(:not_spent, min(line.item.shortfall(), holdback), 0)
  } else {
    line.hold(holdback)
  }
}

fn apply_limits(edit lines: [Line], limits: [Limit]) {
  proved require every line in lines { is_before_terms(line) }
  proved require can_be_added(lines)
  proved require is_innermost_first(limits)
  proved require every limit in limits { is_in_one_coverage(lines, limit) }
  claim never panics
  claim can_be_added(lines)
  claim is_reduced(old lines, lines)
  claim every line in lines { is_before_terms(line) }
  claim every limit in limits { allowed_under(lines, limit) <= limit.amount.units }
  claim every coverage: Coverage, stage: Stage {
    paid_by(lines, coverage, stage) == within(losses_left(old lines, coverage, stage), limits)
  }

  for at, limit in limits {
    invariant every done in limits[..at] { allowed_under(lines, done) <= done.amount.units }
    invariant every coverage: Coverage, stage: Stage {
      within(losses_left(lines, coverage, stage), limits[at..])
        == within(losses_left(old lines, coverage, stage), limits)
    }

    spec before = lines
    Group.categories(limit.categories).cap(edit lines, :category_limit(limit.name), limit.amount)
    prove allowed_under(lines, limit) == Group.categories(limit.categories).allowed(lines)
    prove every done in limits[..at] {
      allowed_under(lines, done) <= allowed_under(before, done)
    } by {
      reducing_keeps_limit(before, lines, done)
    }

    prove every coverage: Coverage, stage: Stage {
      within(losses_left(lines, coverage, stage), limits[at + 1..])
        == within(losses_left(before, coverage, stage), limits[at..])
    } by {
      applying_first_limit(before, lines, limits[at..], coverage, stage)
    }
  }
}

fn apply_terms(edit lines: [Line], coverage: Coverage, terms: Terms) {
  spec other = if coverage is :building { Coverage.contents } else { Coverage.building }
  proved require can_be_added(lines)
  proved require cut_from(lines, coverage, :deductible) == 0
  proved require cut_from(lines, coverage, :policy_limit) == 0
  claim never panics
  claim can_be_added(lines)
  claim is_reduced(old lines, lines)
  claim follows_terms(lines, coverage, terms)
  claim every stage: Stage {
    paid_by(lines, coverage, stage) == after_terms(paid_by(old lines, coverage, stage), terms)
  }

  claim every stage: Stage {
    paid_by(lines, other, stage) == paid_by(old lines, other, stage)
  }

  claim cut_from(lines, other, :deductible) == cut_from(old lines, other, :deductible)
  claim cut_from(lines, other, :policy_limit) == cut_from(old lines, other, :policy_limit)

  covered = Group.coverage(coverage)
  spec before = lines
  covered.deduct(edit lines, terms.deductible)
  proof cuts_add_up(before, lines, coverage, :deductible)
  spec deducted = lines
  covered.cap(edit lines, :policy_limit, terms.limit)
  proof cuts_add_up(deducted, lines, coverage, :policy_limit)
  proof stages_match_group(before, coverage)
  proof stages_match_group(deducted, coverage)
  proof stages_match_group(lines, coverage)
}

// Closes the claim, so that whatever is still held lapses.
pub fn Settlement.close(edit self) {
  claim never panics
  claim has_lapsed(old @lines, @lines)

  for edit line in @lines { line.disallow(:lapsed, 0, line.held) }
}

// The totals for one coverage, or for the whole claim if none is given.
pub fn Settlement.totals(self, coverage: Coverage? = none) -> Totals {
  claim result.claimed.units == total_claimed(@lines, coverage)
  claim result.paid.units == paid_by(@lines, coverage, :now)
  claim result.paid.units + result.held.units == paid_by(@lines, coverage, :in_the_end)
  claim result.paid + result.held + result.disallowed == result.claimed

  var totals = Totals { claimed: 0, paid: 0, held: 0, disallowed: 0 }
  for line in @lines {
    if coverage is not none and line.coverage != coverage { continue }
    totals.claimed += line.claimed
    totals.paid += line.paid
    totals.held += line.held
    totals.disallowed += line.disallowed()
  }

  totals
}
