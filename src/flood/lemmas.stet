// The facts that carry `settle`'s guarantees from one step to the next.
part of settlement

spec fn is_before_terms(line: Line) -> Bool {
  line.cut_for(:deductible) == 0 and line.cut_for(:policy_limit) == 0
}

// Every step after the first only takes money away, so it keeps every limit that has been met.
spec fn is_reduced(before: [Line], after: [Line]) -> Bool {
  after.size == before.size and every at in 0..before.size {
    after[at].item == before[at].item
      and after[at].coverage == before[at].coverage
      and after[at].paid <= before[at].paid
      and after[at].held <= before[at].held
      and after[at].cut_for(:wear) == before[at].cut_for(:wear)
      and after[at].cut_for(:not_spent) == before[at].cut_for(:not_spent)
      and after[at].cut_for(:basement) == before[at].cut_for(:basement)
      and after[at].cut_for(:underinsurance) == before[at].cut_for(:underinsurance)
  }
}

proof fn reducing_keeps_limit(before: [Line], after: [Line], limit: Limit) {
  require is_reduced(before, after)
  claim allowed_under(after, limit) <= allowed_under(before, limit)
}

// What a coverage loses shows up as cuts with the step's reason, and the other coverage loses
// nothing.
proof fn one_cut_adds_up(
  before: [Line],
  after: [Line],
  cut: Coverage,
  reason: Reason,
  coverage: Coverage,
  other: Reason,
) {
  require Group.coverage(cut).only_cuts(before, after, reason)

  spec lost = paid_by(before, coverage, :in_the_end) - paid_by(after, coverage, :in_the_end)
  claim cut_from(after, coverage, other)
    == cut_from(before, coverage, other) + if other == reason { lost } else { 0 }
  claim coverage == cut or lost == 0
}

// The same for every coverage and reason at once.
proof fn cuts_add_up(before: [Line], after: [Line], cut: Coverage, reason: Reason) {
  require Group.coverage(cut).only_cuts(before, after, reason)
  claim paid_by(before, cut, :in_the_end) >= 0
  claim every coverage: Coverage {
    coverage == cut
      or paid_by(before, coverage, :in_the_end) == paid_by(after, coverage, :in_the_end)
  }

  claim every coverage: Coverage, other: Reason {
    cut_from(after, coverage, other)
      == cut_from(before, coverage, other)
        + if other == reason {
          paid_by(before, coverage, :in_the_end) - paid_by(after, coverage, :in_the_end)
        } else {
          0
        }
  } by {
    one_cut_adds_up(before, after, cut, reason, coverage, other)
  }
}

// What each line has left after the cuts so far. That's 0 for a line under the other coverage.
spec fn losses_left(lines: [Line], coverage: Coverage, stage: Stage) -> [Loss] {
  lines.map(line => Loss {
    category: line.item.category,
    cents: if line.coverage == coverage { line.cents(stage) } else { 0 },
  })
}

spec fn is_in_one_coverage(lines: [Line], limit: Limit) -> Bool {
  any coverage: Coverage {
    every line in lines {
      line.coverage == coverage or not limit.categories.has(line.item.category)
    }
  }
}

// Applying the innermost limit doesn't change what will be left after them all.
proof fn applying_first_limit(
  before: [Line],
  after: [Line],
  limits: [Limit],
  coverage: Coverage,
  stage: Stage,
) {
  require limits.size > 0 and is_innermost_first(limits)

  spec limit = limits[0]
  spec group = Group.categories(limit.categories)

  require is_in_one_coverage(before, limit)
  require group.only_cuts(before, after, :category_limit(limit.name))
  require group.allowed(after) == min(group.allowed(before), limit.amount.units)
  require group.paid(after) == min(group.paid(before), limit.amount.units)

  claim within(losses_left(after, coverage, stage), limits[1..])
    == within(losses_left(before, coverage, stage), limits)

  under_before = sum_of(only(losses_left(before, coverage, stage), limit, true))
  under_after = sum_of(only(losses_left(after, coverage, stage), limit, true))
  if every line in before { line.coverage == coverage or not group.has(line) } {
    if stage is :now {
      prove under_before == group.paid(before)
      prove under_after == group.paid(after)
    } else {
      prove under_before == group.allowed(before)
      prove under_after == group.allowed(after)
    }
  } else {
    prove every line in before { line.coverage != coverage or not group.has(line) }
    prove under_before == 0
    prove under_after == 0
  }

  capping_first_limit(
    losses_left(before, coverage, stage),
    losses_left(after, coverage, stage),
    limits,
  )
}

proof fn stages_match_group(lines: [Line], coverage: Coverage) {
  claim paid_by(lines, coverage, :now) == Group.coverage(coverage).paid(lines)
  claim paid_by(lines, coverage, :in_the_end) == Group.coverage(coverage).allowed(lines)
}

proof fn coverages_add_up(lines: [Line]) {
  claim every stage: Stage {
    paid_by(lines, none, stage)
      == paid_by(lines, :building, stage) + paid_by(lines, :contents, stage)
  }
}

// What a coverage owes when a claim is settled again, with more repairs finished, a larger waiver,
// or both. Only spending less than was claimed can change what it owes in the end: finishing for
// less may lower that, and waiving may give the shortfall back.
proof fn settling_again_keeps_entitlement(
  earlier: [Item],
  later: [Item],
  policy: Policy,
  strict: Tables,
  lenient: Tables,
  coverage: Coverage,
) {
  require has_progressed(earlier, later) and waives_more(strict, lenient)

  spec cant_fall = spent_in_full(earlier, later)
  spec cant_rise = lenient.holdback_waived_up_to == strict.holdback_waived_up_to
    or every item in later { not cost_less_than_claimed(item) }
  spec promised = entitlement(earlier, policy, strict, coverage, :in_the_end)
  claim if cant_fall {
    entitlement(later, policy, lenient, coverage, :in_the_end) >= promised
  }

  claim if cant_rise {
    entitlement(later, policy, lenient, coverage, :in_the_end) <= promised
  }

  claim entitlement(later, policy, lenient, coverage, :now)
    >= entitlement(earlier, policy, strict, coverage, :now)

  now_before = losses_of(earlier, policy, strict, coverage, :now)
  now_after = losses_of(later, policy, lenient, coverage, :now)
  end_before = losses_of(earlier, policy, strict, coverage, :in_the_end)
  end_after = losses_of(later, policy, lenient, coverage, :in_the_end)
  prove every at in 0..earlier.size {
    now_after[at].cents >= now_before[at].cents
      and (end_after[at].cents >= end_before[at].cents or not cant_fall)
      and (end_after[at].cents <= end_before[at].cents or not cant_rise)
  } by {
    if strict.categories.get(earlier[at].category) is some(category) {
      if later[at] != earlier[at] {
        finishing_keeps_worth(earlier[at], later[at], category, policy, strict)
      }

      waiving_keeps_worth(later[at], category, policy, strict, lenient)
    }
  }

  limits = strict.limits_innermost_first()
  more_leaves_more(now_before, now_after, limits)
  if cant_fall { more_leaves_more(end_before, end_after, limits) }
  if cant_rise { more_leaves_more(end_after, end_before, limits) }
}
