// Compares each item's own amounts and reasons with a plain model, on generated pools, policies and
// items. The model follows README.md and NOTES.md, and calls none of the library's rules.
import random
import ./damage { Item, Location, Remedy, Years }
import ./line { Reason }
import ./money { Amount, Percent, Usd }
import ./policy { Basis, Coverage, Policy, Terms }
import ./settlement { settle }
import ./tables { BasementRule, Category, Limit, Tables }

type Case { items: List<Item>, policy: Policy, tables: Tables }

// Draws a claim whose items cost up to `most` cents each. Its other amounts are in proportion, so
// that every rule applies to some claims and not to others.
type Drawing { rng: random.Rng, most: Int }

fn drawn_case(seed: u64, most: Int) -> Case {
  var drawing = Drawing { rng: random.new(seed), most }
  var tables = drawing.tables()
  policy = Policy {
    building_value: drawing.amount(6),
    building: drawing.terms(),
    contents: drawing.terms(),
  }

  // A building limit above the maximum is refused, as model.tests checks, and has no accounts.
  if tables.max_building_limit is some(maximum) and maximum < policy.building.limit {
    tables.max_building_limit = policy.building.limit
  }

  var items = List<Item>()
  for _ in 0..drawing.rng.below(13) { items.push(drawing.item(tables.categories.keys())) }

  // Half of the pools have a waiver, which is low enough that some wear is still held.
  if drawing.is_heads() {
    tables.holdback_waived_up_to = Usd.units(drawing.up_to(most / 4))
  }

  Case { items, policy, tables }
}

// A number from 0 to `high`, which is quite often one of the two.
fn Drawing.up_to(edit self, high: Int) -> Int {
  match @rng.below(12) {
    0 => 0
    1 => high
    else => @rng.below(high + 1)
  }
}

fn Drawing.is_heads(edit self) -> Bool { @rng.below(2) == 0 }
fn Drawing.amount(edit self, times: Int = 1) -> Amount { Usd.units(@up_to(@most * times)) }

fn Drawing.terms(edit self) -> Terms {
  Terms {
    limit: @amount(4),
    deductible: @amount(),
    basis: if @rng.below(3) == 0 { :actual_cash_value } else { :replacement_cost },
  }
}

fn Drawing.category(edit self, coverage: Coverage) -> Category {
  Category {
    coverage,
    wear_percent_per_year: Percent.units(@up_to(10_00)),
    max_wear_percent: Percent.units(@up_to(100_00)),
    in_basement: match @rng.below(3) {
      0 => :covered
      1 => :up_to(@amount())
      else => :excluded
    },
  }
}

// Draws any tree of limits over some categories. Two limits may have the same categories.
fn Drawing.add_limits(edit self, edit limits: List<Limit>, names: [Text]) {
  for _ in 0..@rng.below(3) {
    limits.push(Limit {
      name: "limit {limits.size}",
      amount: @amount(names.size),
      categories: Set.of(names),
    })
  }

  if names.size < 2 { return }
  middle = 1 + @rng.below(names.size - 1)
  @add_limits(edit limits, names[..middle])
  @add_limits(edit limits, names[middle..])
}

fn Drawing.tables(edit self) -> Tables {
  var categories = Map<Text, Category>(), limits = List<Limit>()
  for coverage in Coverage.all {
    names: List<Text> = List.filled_by(@rng.below(4) + 1, at => "{coverage.name} {at}")
    for name in names { categories[name] = @category(coverage) }
    @add_limits(edit limits, names)
  }

  @rng.shuffle(edit limits)
  Tables {
    insurance_to_value_percent: Percent.units(@up_to(100_00)),
    max_building_limit: if @is_heads() { @amount(4) } else { none },
    categories,
    limits,
  }
}

fn Drawing.item(edit self, categories: [Text]) -> Item {
  estimates = @rng.below(3)
  is_finished = @rng.below(3) == 0
  Item {
    description: "",
    category: categories[@rng.below(categories.size)],
    location: Location.all[@rng.below(3)],
    age_years: Years.units(@up_to(20_00)),
    repair_cost: if estimates == 0 { none } else { @amount() },
    replacement_cost: if estimates == 1 { none } else { @amount() },
    is_finished,
    spent: if is_finished and @is_heads() { @amount() } else { none },
  }
}

// One item's account, in cents.
type Account {
  category: Text,
  coverage: Coverage,
  remedy: Remedy,
  claimed: i128,
  paid: i128,
  held: i128 = 0,
  cuts: List<(Reason, i128)> = [],
}

fn Account.lower_to(edit self, reason: Reason, paid: i128, held: i128) {
  lost = @paid + @held - paid - held
  if lost != 0 { @cuts.push((reason, lost)) }
  @paid = paid
  @held = held
}

fn cents(amount: Usd) -> i128 { i128(amount.units) }

fn rounded(numerator: i128, denominator: i128) -> i128 {
  numerator / denominator + if numerator % denominator * 2 >= denominator { 1 } else { 0 }
}

fn Case.terms(self, coverage: Coverage) -> Terms {
  if coverage is :building { @policy.building } else { @policy.contents }
}

// An item's account before it shares anything with the others.
fn Case.alone(self, item: Item) -> Account {
  category = @tables.categories[item.category]
  estimates = [item.repair_cost, item.replacement_cost].filter_map(cost => cost)
  cheapest = estimates.min() else panic("an item has an estimate")
  cost = cents(cheapest)
  var account = Account {
    category: item.category,
    coverage: category.coverage,
    remedy: if item.repair_cost == cheapest { :repair } else { :replace },
    claimed: cost,
    paid: cost,
  }

  wear = min(
    rounded(cost * item.age_years.units * category.wear_percent_per_year.units, 1_000_000),
    rounded(cost * category.max_wear_percent.units, 10_000),
  )
  holdback = if wear > cents(@tables.holdback_waived_up_to) { wear } else { 0 }
  if @terms(category.coverage).basis is :actual_cash_value {
    account.lower_to(:wear, cost - wear, 0)
  } else if not item.is_finished {
    account.lower_to(:wear, cost - holdback, holdback)
  } else if item.spent is some(spent) {
    account.lower_to(:not_spent, cents(spent).clamp(cost - holdback, cost), 0)
  }

  if item.location is :basement and category.in_basement is not :covered {
    most = if category.in_basement is :up_to(amount) { cents(amount) } else { 0 }
    paid = min(account.paid, most)
    account.lower_to(:basement, paid, min(account.held, most - paid))
  }

  insured = cents(@policy.building.limit)
  var required =
    rounded(cents(@policy.building_value) * @tables.insurance_to_value_percent.units, 10_000)
  if @tables.max_building_limit is some(most) { required = min(required, cents(most)) }
  if category.coverage is :building and insured < required {
    paid = rounded(account.paid * insured, required)
    whole = rounded((account.paid + account.held) * insured, required)
    account.lower_to(:underinsurance, paid, whole - paid)
  }

  account
}

// Takes from some balances in proportion, until they add up to `total`. Odd cents come from the
// largest remainders, and then from the earlier balance.
fn lowered(balances: [i128], total: i128) -> List<i128> {
  whole = balances.sum()
  if total == whole { return copy balances }
  cut = whole - total
  var left = balances.map(balance => balance - cut * balance / whole)
  var remainders = balances.map(balance => cut * balance % whole)
  while left.sum() > total {
    at = remainders.find_where(r => remainders.all(other => other <= r)) else panic("not empty")
    left[at] -= 1
    remainders[at] = -1
  }

  left
}

// `rule` says what's left of a total. It's applied to what the members are paid now, and to what
// they come to in the end, and the difference is what's held.
fn share_out(
  edit accounts: [Account],
  reason: Reason,
  is_member: fn(Account) -> Bool,
  rule: fn(i128) -> i128,
) {
  members = List.filled_by(accounts.size, at => at).filter(at => is_member(accounts[at]))
  paid = members.map(at => accounts[at].paid)
  held = members.map(at => accounts[at].held)
  paid_left = lowered(paid, rule(paid.sum()))
  held_left = lowered(held, rule(paid.sum() + held.sum()) - rule(paid.sum()))
  for index, at in members {
    accounts[at].lower_to(reason, paid_left[index], held_left[index])
  }
}

fn is_strictly_inside(inner: Limit, outer: Limit) -> Bool {
  outer.categories.has_all(inner.categories) and outer.categories != inner.categories
}

fn Case.modeled(self) -> List<Account> {
  var accounts = @items.map(item => @alone(item)), waiting = copy @tables.limits
  while waiting.find_where(limit => not waiting.any(other => is_strictly_inside(other, limit)))
      is some(at) {
    limit = waiting.remove(at)
    share_out(
      edit accounts,
      :category_limit(limit.name),
      account => limit.categories.has(account.category),
      total => min(total, cents(limit.amount)),
    )
  }

  for coverage in Coverage.all {
    terms = @terms(coverage)
    share_out(
      edit accounts,
      :deductible,
      account => account.coverage == coverage,
      total => max(total - cents(terms.deductible), 0),
    )
    share_out(
      edit accounts,
      :policy_limit,
      account => account.coverage == coverage,
      total => min(total, cents(terms.limit)),
    )
  }

  accounts
}

fn Case.settled(self, closings: Int = 0) -> List<Account> {
  var settlement = settle(@items, @policy, @tables)
  for _ in 0..closings { settlement.close() }
  settlement.lines.map(line => Account {
    category: line.item.category,
    coverage: line.coverage,
    remedy: line.remedy,
    claimed: cents(line.claimed),
    paid: cents(line.paid),
    held: cents(line.held),
    cuts: line.cuts.map(cut => (cut.reason, cents(cut.amount))),
  })
}

// A few cents make ties and half cents common. Twelve of the largest nearly fill an Int.
const sizes = [9, 5_000_00, 750_000_000_000_000_000]

test "each item's amounts and reasons match the model" (seed: u64) {
  case = drawn_case(seed, each(sizes))
  expect case.settled() == case.modeled()
}

test "closing, once or twice, lapses what each item has held after every other rule" (seed: u64) {
  case = drawn_case(seed, each(sizes))
  var accounts = case.modeled()
  for edit account in accounts { account.lower_to(:lapsed, account.paid, 0) }
  expect case.settled(closings: each(1, 2)) == accounts
}

// The names of an account's reasons, in order, such as "basement, limit, limit".
fn Account.story(self) -> Text {
  @cuts
    .map(((reason, _)) => if reason is :category_limit(_) { "limit" } else { "{reason}" })
    .join(", ")
}

test "a fixed run of claims matches the model, and reaches the cases that are hard to draw" {
  most = each(sizes)
  var seen = List<Account>()
  for seed in 0..500 {
    case = drawn_case(u64(seed), most)
    accounts = case.settled()
    expect accounts == case.modeled()
    seen.append(accounts)
  }

  parts: List<Text> = [
    "wear, basement",
    "not_spent, basement",
    "not_spent, underinsurance",
    "basement, underinsurance",
    "underinsurance, limit",
    "limit, limit, limit",
    "limit, deductible",
    "deductible, policy_limit",
  ]
  for part in parts { expect seen.any(account => account.story().contains(part)) }
  expect seen.any(account => account.held > 0 and account.story().contains("limit, limit"))
  expect seen.any(account => account.held > 0 and account.story().contains("policy_limit"))
}
