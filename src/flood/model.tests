// Compares generated claims with a plain model. The model works on totals in cents, shares nothing
// out, and calls none of the library's rules.
import ./damage { Item, Location, Years }
import ./ledger { Ledger, Payment }
import ./money { Amount, Percent, Usd }
import ./policy { Basis, Coverage, Policy, Terms }
import ./settlement { Balance, Refusal, Settlement, settle }
import ./tables { BasementRule, Category, Limit, Tables }

type Cents = Int where 0 <= it <= 3000
type LargeCents = Int where 0 <= it <= 12_000
type Tenths = Int where 0 <= it <= 150

table Kind | coverage: Coverage | wear_per_year: Int | max_wear: Int {
  walls    | :building          | 3                  | 40
  furnace  | :building          | 7                  | 100
  rings    | :contents          | 0                  | 0
  furs     | :contents          | 9                  | 75
  art      | :contents          | 1                  | 10
  sofas    | :contents          | 11                 | 100
}

type Loss {
  kind: Kind,
  location: Location,
  age: Tenths,
  repair: Cents?,
  replacement: Cents,
  is_finished: Bool,
  spent: Cents?,  // Only known once it's finished.
}

type Cover { limit: LargeCents, deductible: Cents, basis: Basis }

type World {
  building_value: LargeCents,
  most_sold: LargeCents?,
  waiver: Cents?,
  building: Cover,
  contents: Cover,
  basement_furnace: Cents,
  furnace_limit: Cents,
  rings_limit: Cents,
  worn_limit: Cents,
  valuables_limit: LargeCents,
}

fn usd(cents: Size) -> Amount { Usd.units(cents) }

fn Cover.terms(self) -> Terms {
  Terms { limit: usd(@limit), deductible: usd(@deductible), basis: @basis }
}

fn limit_on(kinds: [Kind], cents: Size) -> Limit {
  names: List<Text> = kinds.map(kind => Text(kind.name))
  Limit { name: names.join("+"), amount: usd(cents), categories: Set.of(names) }
}

fn World.tables(self) -> Tables {
  var categories = Map<Text, Category>()
  for kind in Kind.all {
    in_basement: BasementRule = match kind {
      :furnace => :up_to(usd(@basement_furnace))
      :sofas | :art => :excluded
      else => :covered
    }

    categories[kind.name] = Category {
      coverage: kind.coverage,
      wear_percent_per_year: Percent(kind.wear_per_year),
      max_wear_percent: Percent(kind.max_wear),
      in_basement,
    }
  }

  Tables {
    insurance_to_value_percent: 80,
    max_building_limit: @most_sold.map(cents => usd(cents)),
    holdback_waived_up_to: usd(@waiver else 0),
    categories,
    limits: [
      limit_on([:rings, :furs], @worn_limit),
      limit_on([:rings, :furs, :art], @valuables_limit),
      limit_on([:furnace], @furnace_limit),
      limit_on([:rings], @rings_limit),
    ],
  }
}

fn World.settled(self, losses: [Loss]) -> Settlement {
  items = losses.map(loss => Item {
    description: "",
    category: loss.kind.name,
    location: loss.location,
    age_years: Years.units(loss.age * 10),
    repair_cost: loss.repair.map(cents => usd(cents)),
    replacement_cost: usd(loss.replacement),
    is_finished: loss.is_finished,
    spent: if loss.is_finished { loss.spent.map(cents => usd(cents)) } else { none },
  })

  policy = Policy {
    building_value: usd(@building_value),
    building: @building.terms(),
    contents: @contents.terms(),
  }

  settle(items, policy, @tables())
}

// A building limit above the pool's maximum is refused. Raising the maximum to meet it gives every
// drawn world some amounts to compare.
fn World.with_limit_on_sale(self) -> World {
  World { ..self, most_sold: @most_sold.map(most => max(most, @building.limit)) }
}

fn rounded(numerator: Int, denominator: Int) -> Int {
  (2 * numerator + denominator) / (2 * denominator)
}

fn Loss.claimed(self) -> Int { min(@repair else @replacement, @replacement) }

fn Loss.shortfall(self) -> Int {
  if @spent is some(spent) { max(@claimed() - spent, 0) } else { 0 }
}

// What one loss is worth before anything is shared.
fn World.worth(self, loss: Loss) -> Int {
  is_building = loss.kind.coverage is :building
  var cents = loss.claimed()
  wear = rounded(cents * min(loss.age * loss.kind.wear_per_year, loss.kind.max_wear * 10), 1000)
  basis = if is_building { @building.basis } else { @contents.basis }
  is_waived = basis is :replacement_cost and @waiver is some(most) and wear <= most
  withheld = if is_waived { 0 } else { wear }
  if basis is :actual_cash_value or not loss.is_finished {
    cents -= withheld
  } else {
    cents -= min(loss.shortfall(), withheld)
  }

  if loss.location is :basement {
    if loss.kind is :furnace { cents = min(cents, @basement_furnace) }
    if loss.kind is :sofas | :art { cents = 0 }
  }

  var required = rounded(@building_value * 4, 5)
  if @most_sold is some(most) and most < required { required = most }
  if is_building and @building.limit < required {
    cents = rounded(cents * @building.limit, required)
  }

  cents
}

fn World.worth_of(self, losses: [Loss], kind: Kind) -> Int {
  losses.filter(loss => loss.kind == kind).sum(loss => @worth(loss))
}

fn World.payable(self, losses: [Loss], coverage: Coverage) -> Int {
  furnaces = min(@worth_of(losses, :furnace), @furnace_limit)
  rings = min(@worth_of(losses, :rings), @rings_limit)
  worn = min(rings + @worth_of(losses, :furs), @worn_limit)
  valuables = min(worn + @worth_of(losses, :art), @valuables_limit)
  (total, cover) = match coverage {
    :building => (furnaces + @worth_of(losses, :walls), @building)
    :contents => (valuables + @worth_of(losses, :sofas), @contents)
  }

  min(max(total - cover.deductible, 0), cover.limit)
}

// What's held supposes that the remaining repairs will cost what was claimed.
fn all_finished(losses: [Loss]) -> List<Loss> {
  losses.map(loss => if loss.is_finished {
    loss
  } else {
    Loss { ..loss, is_finished: true, spent: none }
  })
}

test "a claim is refused just if its building limit is above the pool's maximum" (
  world: World,
  losses: List<Loss>,
) {
  if world.most_sold is some(most) and world.building.limit > most {
    expect world.settled(losses) fails Refusal.building_limit_too_high(_, _)
  } else {
    expect world.settled(losses).lines.size == losses.size
  }
}

test "what's paid and held under each coverage matches the model" (
  drawn: World,
  losses: List<Loss>,
) {
  world = drawn.with_limit_on_sale()
  settlement = world.settled(losses)
  for coverage in Coverage.all {
    totals = settlement.totals(coverage)
    now = world.payable(losses, coverage)
    expect totals.paid.units == now
    expect totals.held.units == world.payable(all_finished(losses), coverage) - now
    expect totals.paid + totals.held + totals.disallowed == totals.claimed
  }
}

test "each finished repair moves money from held to paid, until none is held" (
  drawn: World,
  losses: List<Loss>,
) {
  world = drawn.with_limit_on_sale()
  coverage = each(Coverage.all)
  var progress = copy losses, before = world.settled(losses).totals(coverage)
  for at in 0..progress.size {
    is_as_promised = progress[at].is_finished or progress[at].shortfall() == 0
    progress[at].is_finished = true
    after = world.settled(progress).totals(coverage)
    expect after.paid >= before.paid
    if is_as_promised {
      expect after.paid + after.held == before.paid + before.held
    } else {
      expect after.paid + after.held <= before.paid + before.held
    }

    before = after
  }

  expect before.held == 0
}

test "the order of the items doesn't change the totals" (drawn: World, losses: List<Loss>) {
  world = drawn.with_limit_on_sale()
  coverage = each(Coverage.all)
  expect world.settled(losses.reversed()).totals(coverage) == world.settled(losses).totals(coverage)
}

// One check for both coverages. It has no row for one that it pays nothing.
fn check(reference: Str, building: Usd, contents: Usd) -> List<Payment> {
  var rows = List<Payment>()
  for (coverage, amount) in [(Coverage.building, building), (Coverage.contents, contents)] {
    if amount > 0 {
      rows.push(Payment { reference, coverage, kind: :payment, amount })
    }
  }

  rows
}

// Hands out an advance a cent at a time.
fn balance_after(advance: Int, payable: Int, held: Int) -> [Int; 4] {
  var due = payable, still_held = held, overpaid = 0
  for _ in 0..advance {
    if due > 0 { due -= 1 } else if still_held > 0 { still_held -= 1 } else { overpaid += 1 }
  }

  [advance, due, still_held, overpaid]
}

fn in_cents(balance: Balance) -> [Int; 4] {
  [
    balance.already_paid.units,
    balance.due_now.units,
    balance.still_held.units,
    balance.overpaid.units,
  ]
}

test "each coverage's balance matches the model, and the whole claim's adds them up" (
  drawn: World,
  losses: List<Loss>,
  for_building: Cents,
  for_contents: Cents,
) {
  world = drawn.with_limit_on_sale()
  var settlement = world.settled(losses), whole = [0; 4]
  is_closed = each(false, true)
  if is_closed { settlement.close() }
  ledger = Ledger.new(check("1", usd(for_building), usd(for_contents)))
  for (coverage, advance) in [
    (Coverage.building, for_building),
    (Coverage.contents, for_contents),
  ] {
    now = world.payable(losses, coverage)
    held = if is_closed { 0 } else { world.payable(all_finished(losses), coverage) - now }
    expected = balance_after(advance, now, held)
    expect in_cents(settlement.balance(ledger, coverage)) == expected
    for at in 0..4 { whole[at] += expected[at] }
  }

  expect in_cents(settlement.balance(ledger)) == whole
}

test "a claim that's paid what's due after each repair, and at closing, is paid just once" (
  drawn: World,
  losses: List<Loss>,
) {
  world = drawn.with_limit_on_sale()
  var progress = copy losses, payments = List<Payment>()
  for at in 0..=losses.size {
    var settlement = world.settled(progress)
    if at == losses.size { settlement.close() } else { progress[at].is_finished = true }
    ledger = Ledger.new(payments)
    building = settlement.balance(ledger, :building).due_now
    contents = settlement.balance(ledger, :contents).due_now
    payments.append(check("{at}", building, contents))

    totals = settlement.totals()
    expect settlement.balance(Ledger.new(payments))
      == Balance { already_paid: totals.paid, due_now: 0, still_held: totals.held, overpaid: 0 }
  }
}
