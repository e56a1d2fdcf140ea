// Laws that a homeowner can rely on when a claim is settled, settled again, closed, or set against
// earlier payments. They follow from `settle`, `close`, `totals`, `balance` and `Ledger.new`.
part of settlement

// "Payable now" is what the two coverages owe now, and "Held until repairs are finished" is the
// rest of what they owe in the end.
pub proof fn totals_are_what_is_owed(items: [Item], policy: Policy, tables: Tables) {
  claim if settle(items, policy, tables) returns settlement and settlement.totals() returns totals {
    totals.paid.units == owed(items, policy, tables, :now)
      and totals.paid.units + totals.held.units == owed(items, policy, tables, :in_the_end)
  }

  if settle(items, policy, tables) returns settlement { coverages_add_up(settlement.lines) }
}

pub spec fn owed(items: [Item], policy: Policy, tables: Tables, stage: Stage) -> Int {
  entitlement(items, policy, tables, :building, stage)
    + entitlement(items, policy, tables, :contents, stage)
}

// The same items, of which some more may be finished, for any amounts.
pub spec fn has_progressed(earlier: [Item], later: [Item]) -> Bool {
  later.size == earlier.size and every at in 0..earlier.size {
    later[at] == earlier[at] or is_newly_finished(earlier[at], later[at])
  }
}

// No newly finished item cost less than was claimed.
pub spec fn spent_in_full(earlier: [Item], later: [Item]) -> Bool {
  later.size == earlier.size and every at in 0..earlier.size {
    earlier[at].is_finished or not cost_less_than_claimed(later[at])
  }
}

// Whatever was spent, finishing repairs never lowers what's payable now, and pays at most what was
// held. If none cost less than was claimed, finishing them all pays exactly that. This holds for
// each coverage, and for the whole claim.
pub proof fn finishing_pays_what_was_held(
  earlier: [Item],
  later: [Item],
  policy: Policy,
  tables: Tables,
  coverage: Coverage?,
) {
  require has_progressed(earlier, later)
  claim can_be_settled(later, policy, tables) == can_be_settled(earlier, policy, tables)
  claim if settle(earlier, policy, tables) returns first
      and settle(later, policy, tables) returns second
      and first.totals(coverage) returns before
      and second.totals(coverage) returns after {
    after.paid >= before.paid
      and after.paid + after.held <= before.paid + before.held
      and (after.paid + after.held == before.paid + before.held
        or not spent_in_full(earlier, later))
      and (after.held == 0 or any item in later { not item.is_finished })
  }

  prove later.sum(item => lowest_estimate(item)) == earlier.sum(item => lowest_estimate(item))

  settling_again_keeps_entitlement(earlier, later, policy, tables, tables, :building)
  settling_again_keeps_entitlement(earlier, later, policy, tables, tables, :contents)
  if settle(earlier, policy, tables) returns first
      and settle(later, policy, tables) returns second {
    coverages_add_up(first.lines)
    coverages_add_up(second.lines)
    prove if every item in later { item.is_finished } {
      paid_by(second.lines, coverage, :now) == paid_by(second.lines, coverage, :in_the_end)
    } by {
      prove every line in second.lines { line.held == 0 }
    }
  }
}

// Closing changes nothing that's payable now, and leaves nothing held.
pub proof fn closing_keeps_what_is_payable(
  open: Settlement,
  closed: Settlement,
  coverage: Coverage?,
) {
  require has_lapsed(open.lines, closed.lines)
  claim if open.totals(coverage) returns before and closed.totals(coverage) returns after {
    after.paid == before.paid
      and after.held == 0
      and after.disallowed == before.disallowed + before.held
  }
}

// The limits never cost a homeowner more than they have to. However else the money were shared
// among the items, no more would be paid, now or in the end. This doesn't depend on the order in
// which limits are applied.
internal proof fn no_other_sharing_pays_more(
  items: [Item],
  policy: Policy,
  tables: Tables,
  coverage: Coverage,
  stage: Stage,
  offer: [Loss],
) {
  spec worths = losses_of(items, policy, tables, coverage, stage)

  require is_at_most(offer, worths) and fits_limits(offer, tables.limits)

  claim if settle(items, policy, tables) returns settlement {
    paid_by(settlement.lines, coverage, stage) >= after_terms(sum_of(offer), policy.terms(coverage))
  }

  fitting_loses_nothing(offer, tables.limits_innermost_first())
  more_leaves_more(offer, worths, tables.limits_innermost_first())
}

// Nothing is disallowed without a cause: a new item has no wear, an item above the basement has no
// basement cut, and a building that's insured for its whole value isn't underinsured.
pub proof fn no_cut_without_cause(items: [Item], policy: Policy, tables: Tables, at: Int) {
  require 0 <= at < items.size
  claim if settle(items, policy, tables) returns settlement {
    line = settlement.lines[at]
    (items[at].age_years > 0 or (line.cut_for(:wear) == 0 and line.held == 0))
      and (items[at].location is :basement or line.cut_for(:basement) == 0)
      and ((line.coverage is :building and policy.building.limit < policy.building_value)
        or line.cut_for(:underinsurance) == 0)
  }
}

// Spending less than was claimed costs no more than the shortfall, and never an item's cash value.
// Spending in full costs nothing, and nor does any spending on an item that's insured at cash
// value.
pub proof fn thrift_keeps_cash_value(items: [Item], policy: Policy, tables: Tables, at: Int) {
  require 0 <= at < items.size
  claim if settle(items, policy, tables) returns settlement
      and tables.categories.get(items[at].category) is some(category) {
    line = settlement.lines[at]
    cut = line.cut_for(:not_spent)
    cut <= max(line.claimed.units - (items[at].spent else line.claimed).units, 0)
      and line.claimed.units - cut >= cash_value(items[at], category)
      and (policy.terms(line.coverage).basis is :replacement_cost or cut == 0)
  }
}

// Nothing is held for an item whose wear is within the pool's waiver, and none of it is disallowed
// as not spent. At cash value, it's disallowed as wear all the same.
pub proof fn small_wear_is_never_held(items: [Item], policy: Policy, tables: Tables, at: Int) {
  require 0 <= at < items.size
  claim if settle(items, policy, tables) returns settlement
      and tables.categories.get(items[at].category) is some(category) {
    line = settlement.lines[at]
    wear = line.claimed.units - cash_value(items[at], category)
    is_at_cash_value = policy.terms(line.coverage).basis is :actual_cash_value
    (wear > tables.holdback_waived_up_to.units
        or (line.held == 0 and line.cut_for(:not_spent) == 0))
      and line.cut_for(:wear) == if is_at_cash_value { wear } else { 0 }
  }
}

// A waiver, or a larger one, never lowers what's payable now or in the end. It only pays sooner,
// and no more, unless an item cost less than was claimed. This holds for each coverage, and for the
// whole claim.
pub proof fn waiving_never_lowers_what_is_payable(
  items: [Item],
  policy: Policy,
  strict: Tables,
  lenient: Tables,
  coverage: Coverage?,
) {
  require waives_more(strict, lenient)
  claim can_be_settled(items, policy, lenient) == can_be_settled(items, policy, strict)
  claim if settle(items, policy, strict) returns first
      and settle(items, policy, lenient) returns second
      and first.totals(coverage) returns before
      and second.totals(coverage) returns after {
    after.paid >= before.paid
      and after.paid + after.held >= before.paid + before.held
      and (after.paid + after.held == before.paid + before.held
        or any item in items { cost_less_than_claimed(item) })
  }

  settling_again_keeps_entitlement(items, items, policy, strict, lenient, :building)
  settling_again_keeps_entitlement(items, items, policy, strict, lenient, :contents)
  if settle(items, policy, strict) returns first and settle(items, policy, lenient) returns second {
    coverages_add_up(first.lines)
    coverages_add_up(second.lines)
  }
}

// The whole claim's balance is the two coverages' added up, so neither offsets the other.
pub proof fn coverages_never_offset(settlement: Settlement, ledger: Ledger) {
  claim if settlement.balance(ledger) returns whole
      and settlement.balance(ledger, :building) returns building
      and settlement.balance(ledger, :contents) returns contents {
    whole.already_paid == building.already_paid + contents.already_paid
      and whole.due_now == building.due_now + contents.due_now
      and whole.still_held == building.still_held + contents.still_held
      and whole.overpaid == building.overpaid + contents.overpaid
  }
}

// What I've been paid, what's due and what's still held, less what's overpaid, is exactly what my
// items are paid and held. I'm never told that I was overpaid while anything is still to come.
pub proof fn every_cent_is_in_the_balance(
  settlement: Settlement,
  ledger: Ledger,
  coverage: Coverage,
) {
  claim if settlement.totals(coverage) returns totals
      and settlement.balance(ledger, coverage) returns left {
    left.already_paid + left.due_now + left.still_held - left.overpaid == totals.paid + totals.held
      and left.due_now >= 0
      and left.still_held >= 0
      and left.overpaid >= 0
      and (left.overpaid == 0 or left.due_now == left.still_held == 0)
  }
}

// Nothing is due twice. Once more rows have paid what was due, nothing is, and what's still held
// and overpaid haven't changed.
pub proof fn paying_what_is_due_settles_it(
  settlement: Settlement,
  earlier: [Payment],
  checks: [Payment],
  later: [Payment],
  coverage: Coverage,
) {
  require is_permutation(later, earlier + checks)
  claim if Ledger.new(earlier) returns first
      and Ledger.new(later) returns second
      and settlement.balance(first, coverage) returns before
      and settlement.balance(second, coverage) returns after
      and net_paid(checks, coverage) == before.due_now.units {
    after.due_now == 0
      and after.still_held == before.still_held
      and after.overpaid == before.overpaid
  }
}
