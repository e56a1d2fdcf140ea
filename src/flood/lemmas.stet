// The facts that carry `settle`'s guarantees from one step to the next.
part of settlement

spec fn is_before_terms(line: Line) -> Bool {
  line.cut_for(:deductible) == 0 and line.cut_for(:policy_limit) == 0
}

// Every step after the first only takes money away, so it keeps every limit that has been met.
spec fn is_reduced(before: [Line], after: [Line]) -> Bool {
  after.size == before.size and every at in 0..before.size {
    after[at].item == before[at].item
      and after[at].coverage == before[at].coverage
      and after[at].paid <= before[at].paid
      and after[at].held <= before[at].held
      and after[at].cut_for(:wear) == before[at].cut_for(:wear)
      and after[at].cut_for(:not_spent) == before[at].cut_for(:not_spent)
      and after[at].cut_for(:basement) == before[at].cut_for(:basement)
      and after[at].cut_for(:underinsurance) == before[at].cut_for(:underinsurance)
  }
}

proof fn reducing_keeps_limit(before: [Line], after: [Line], limit: Limit) {
  require is_reduced(before, after)
  claim allowed_under(after, limit) <= allowed_under(before, limit)
}

// What a coverage loses shows up as cuts with the step's reason, and the other coverage loses
// nothing.
proof fn one_cut_adds_up(
  before: [Line],
  after: [Line],
  cut: Coverage,
  reason: Reason,
  coverage: Coverage,
  other: Reason,
) {
  require Group.coverage(cut).only_cuts(before, after, reason)

  spec lost = paid_by(before, coverage, :in_the_end) - paid_by(after, coverage, :in_the_end)
  claim cut_from(after, coverage, other)
    == cut_from(before, coverage, other) + if other == reason { lost } else { 0 }
  claim coverage == cut or lost == 0
}

// The same for every coverage and reason at once.
proof fn cuts_add_up(before: [Line], after: [Line], cut: Coverage, reason: Reason) {
  require Group.coverage(cut).only_cuts(before, after, reason)
  claim paid_by(before, cut, :in_the_end) >= 0
  claim every coverage: Coverage {
    coverage == cut
      or paid_by(before, coverage, :in_the_end) == paid_by(after, coverage, :in_the_end)
  }

  claim every coverage: Coverage, other: Reason {
    cut_from(after, coverage, other)
      == cut_from(before, coverage, other)
        + if other == reason {
          paid_by(before, coverage, :in_the_end) - paid_by(after, coverage, :in_the_end)
        } else {
          0
        }
  } by {
    one_cut_adds_up(before, after, cut, reason, coverage, other)
  }
}

// What each line has so far. That's 0 for a line under the other coverage.
spec fn balances(lines: [Line], coverage: Coverage, stage: Stage) -> [Loss] {
  lines.map(line => Loss {
    category: line.item.category,
    cents: if line.coverage == coverage { line.cents(stage) } else { 0 },
  })
}

spec fn is_in_one_coverage(lines: [Line], limit: Limit) -> Bool {
  any coverage: Coverage {
    every line in lines {
      line.coverage == coverage or not limit.categories.has(line.item.category)
    }
  }
}

// Applying the innermost limit doesn't change what will be left after them all.
proof fn applying_first_limit(
  before: [Line],
  after: [Line],
  limits: [Limit],
  coverage: Coverage,
  stage: Stage,
) {
  require limits.size > 0 and is_innermost_first(limits)

  spec limit = limits[0]
  spec group = Group.categories(limit.categories)

  require is_in_one_coverage(before, limit)
  require group.only_cuts(before, after, :category_limit(limit.name))
  require group.allowed(after) == min(group.allowed(before), limit.amount.units)
  require group.paid(after) == min(group.paid(before), limit.amount.units)

  claim within(balances(after, coverage, stage), limits[1..])
    == within(balances(before, coverage, stage), limits)

  under_before = sum_of(only(balances(before, coverage, stage), limit, true))
  under_after = sum_of(only(balances(after, coverage, stage), limit, true))
  if every line in before { line.coverage == coverage or not group.has(line) } {
    if stage is :now {
      prove under_before == group.paid(before)
      prove under_after == group.paid(after)
    } else {
      prove under_before == group.allowed(before)
      prove under_after == group.allowed(after)
    }
  } else {
    prove every line in before { line.coverage != coverage or not group.has(line) }
    prove under_before == 0
    prove under_after == 0
  }

  capping_first_limit(balances(before, coverage, stage), balances(after, coverage, stage), limits)
}

proof fn stages_match_group(lines: [Line], coverage: Coverage) {
  claim paid_by(lines, coverage, :now) == Group.coverage(coverage).paid(lines)
  claim paid_by(lines, coverage, :in_the_end) == Group.coverage(coverage).allowed(lines)
}

proof fn coverages_add_up(lines: [Line]) {
  claim every stage: Stage {
    paid_by(lines, none, stage)
      == paid_by(lines, :building, stage) + paid_by(lines, :contents, stage)
  }
}

proof fn finishing_keeps_entitlement(
  earlier: [Item],
  later: [Item],
  policy: Policy,
  tables: Tables,
  coverage: Coverage,
) {
  require has_progressed(earlier, later)

  spec promised = entitlement(earlier, policy, tables, coverage, :in_the_end)
  claim entitlement(later, policy, tables, coverage, :in_the_end) <= promised
  claim if spent_in_full(earlier, later) {
    entitlement(later, policy, tables, coverage, :in_the_end) == promised
  }

  claim entitlement(later, policy, tables, coverage, :now)
    >= entitlement(earlier, policy, tables, coverage, :now)

  now_before = losses_of(earlier, policy, tables, coverage, :now)
  now_after = losses_of(later, policy, tables, coverage, :now)
  end_before = losses_of(earlier, policy, tables, coverage, :in_the_end)
  end_after = losses_of(later, policy, tables, coverage, :in_the_end)
  prove every at in 0..earlier.size {
    now_before[at].cents <= now_after[at].cents
      and end_after[at].cents <= end_before[at].cents
      and (end_after[at] == end_before[at] or not spent_in_full(earlier, later))
  } by {
    if later[at] != earlier[at] and tables.categories.get(earlier[at].category) is some(category) {
      needed = insurance_needed(policy, tables)
      waiver = tables.holdback_waived_up_to.units
      finishing_keeps_worth(earlier[at], later[at], category, policy, needed, waiver)
    }
  }

  more_leaves_more(now_before, now_after, tables.limits_innermost_first())
  more_leaves_more(end_after, end_before, tables.limits_innermost_first())
}

proof fn waiving_keeps_entitlement(
  items: [Item],
  policy: Policy,
  strict: Tables,
  lenient: Tables,
  coverage: Coverage,
) {
  require waives_more(strict, lenient)

  spec is_spent_in_full = every item in items { not cost_less_than_claimed(item) }
  spec promised = entitlement(items, policy, strict, coverage, :in_the_end)
  claim entitlement(items, policy, lenient, coverage, :in_the_end) >= promised
  claim if is_spent_in_full {
    entitlement(items, policy, lenient, coverage, :in_the_end) == promised
  }

  claim entitlement(items, policy, lenient, coverage, :now)
    >= entitlement(items, policy, strict, coverage, :now)

  now_before = losses_of(items, policy, strict, coverage, :now)
  now_after = losses_of(items, policy, lenient, coverage, :now)
  end_before = losses_of(items, policy, strict, coverage, :in_the_end)
  end_after = losses_of(items, policy, lenient, coverage, :in_the_end)
  prove every at in 0..items.size {
    now_before[at].cents <= now_after[at].cents
      and end_before[at].cents <= end_after[at].cents
      and (end_after[at] == end_before[at] or not is_spent_in_full)
  } by {
    if strict.categories.get(items[at].category) is some(category) {
      needed = insurance_needed(policy, strict)
      smaller = strict.holdback_waived_up_to.units
      larger = lenient.holdback_waived_up_to.units
      waiving_keeps_worth(items[at], category, policy, needed, smaller, larger)
    }
  }

  more_leaves_more(now_before, now_after, strict.limits_innermost_first())
  more_leaves_more(end_before, end_after, strict.limits_innermost_first())
}
