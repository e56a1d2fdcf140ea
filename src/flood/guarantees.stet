// The definitions that the claims of `settle`, `close`, `totals` and `balance` use. Amounts are in
// cents.
part of settlement

// The only reasons to refuse a claim are unsound limits, a building limit above the most that the
// pool sells, an unknown category and a total that's too large to count.
pub spec fn can_be_settled(items: [Item], policy: Policy, tables: Tables) -> Bool {
  tables.has_sound_limits()
    and policy.building.limit <= (tables.max_building_limit else policy.building.limit)
    and is_countable(items)
    and every item in items { tables.categories.has(item.category) }
}

pub spec fn is_countable(items: [Item]) -> Bool {
  items.sum(item => lowest_estimate(item)) <= max_cents
}

// What's paid or held for the items that a limit lists.
pub spec fn allowed_under(lines: [Line], limit: Limit) -> Int {
  lines.sum(line => if limit.categories.has(line.item.category) { line.allowed_cents() } else { 0 })
}

// These two add up one coverage, or the whole claim if none is given.
pub spec fn total_claimed(lines: [Line], coverage: Coverage?) -> Int {
  lines.sum(line => if coverage is none or line.coverage == coverage {
    line.claimed.units
  } else {
    0
  })
}

// What has been paid by a stage. In the end, that includes all that's held now.
pub spec fn paid_by(lines: [Line], coverage: Coverage?, stage: Stage) -> Int {
  lines.sum(line => if coverage is none or line.coverage == coverage {
    line.cents(stage)
  } else {
    0
  })
}

pub spec fn cut_from(lines: [Line], coverage: Coverage, reason: Reason) -> Int {
  lines.sum(line => if line.coverage == coverage { line.cut_for(reason) } else { 0 })
}

// The loss is what's left after the category limits. The deductible is taken from it just once, and
// the rest is allowed, up to the policy's limit.
pub spec fn follows_terms(lines: [Line], coverage: Coverage, terms: Terms) -> Bool {
  deducted = cut_from(lines, coverage, :deductible)
  allowed = paid_by(lines, coverage, :in_the_end)
  loss = allowed + deducted + cut_from(lines, coverage, :policy_limit)
  deducted == min(terms.deductible.units, loss)
    and allowed == min(terms.limit.units, loss - deducted)
}

// Each item has its own line, under its category's coverage, and gets no more than the basement
// rule allows.
pub spec fn accounts_for(lines: [Line], items: [Item], tables: Tables) -> Bool {
  lines.size == items.size and every at in 0..items.size {
    lines[at].item == items[at]
      and tables.categories.get(items[at].category) is some(category)
      and fits_category(lines[at], category)
  }
}

// Wear, what wasn't spent, the basement rule and underinsurance each take exactly their amount.
// Whatever else the item shares in can only lower what those leave it to be paid, and to be held.
pub spec fn is_assessed(line: Line, category: Category, policy: Policy, tables: Tables) -> Bool {
  worn = after_wear(line.item, category, policy, tables, :in_the_end)
  incurred = after_spending(line.item, category, tables, worn)
  restricted = after_basement(line.item, category, incurred)
  in_the_end = worth(line.item, category, policy, tables, :in_the_end)
  now = worth(line.item, category, policy, tables, :now)
  line.cut_for(:wear) == lowest_estimate(line.item) - worn
    and line.cut_for(:not_spent) == worn - incurred
    and line.cut_for(:basement) == incurred - restricted
    and line.cut_for(:underinsurance) == restricted - in_the_end
    and line.paid.units <= now
    and line.held.units <= in_the_end - now
}

pub spec fn are_assessed(lines: [Line], policy: Policy, tables: Tables) -> Bool {
  every line in lines {
    tables.categories.get(line.item.category) is some(category)
      and is_assessed(line, category, policy, tables)
  }
}

pub spec fn fits_category(line: Line, category: Category) -> Bool {
  line.coverage == category.coverage
    and (line.item.location is not :basement or match category.in_basement {
      :covered => true
      :up_to(limit) => line.allowed_cents() <= limit.units
      :excluded => line.allowed_cents() == 0
    })
}

// All that each item had held is disallowed as lapsed, and it's paid the same.
pub spec fn has_lapsed(open: [Line], closed: [Line]) -> Bool {
  closed.size == open.size and every at in 0..open.size {
    closed[at].is_cut_from(open[at], :lapsed)
      and closed[at].paid == open[at].paid
      and closed[at].held == 0
  }
}

// Each of a coverage's four amounts, from what its items are paid now and come to in the end.
pub spec fn is_balance(
  balance: Balance,
  lines: [Line],
  ledger: Ledger,
  coverage: Coverage,
) -> Bool {
  already = ledger.already_paid(coverage).units
  now = paid_by(lines, coverage, :now)
  in_the_end = paid_by(lines, coverage, :in_the_end)
  balance.already_paid.units == already
    and balance.due_now.units == max(now - already, 0)
    and balance.still_held.units == max(in_the_end - max(now, already), 0)
    and balance.overpaid.units == max(already - in_the_end, 0)
}
