// The facts that carry `settle`'s guarantees from one step to the next.
part of settlement

spec fn is_before_terms(line: Line) -> Bool {
  line.cut_for(:deductible) == 0 and line.cut_for(:policy_limit) == 0
}

// Every step after the first only takes money away, so it keeps every limit that has been met.
spec fn is_reduced(before: [Line], after: [Line]) -> Bool {
  after.size == before.size and every at in 0..before.size {
    after[at].item == before[at].item
      and after[at].coverage == before[at].coverage
      and after[at].paid <= before[at].paid
      and after[at].held <= before[at].held
      and after[at].cut_for(:wear) == before[at].cut_for(:wear)
      and after[at].cut_for(:basement) == before[at].cut_for(:basement)
      and after[at].cut_for(:underinsurance) == before[at].cut_for(:underinsurance)
  }
}

proof fn reducing_keeps_limit(before: [Line], after: [Line], limit: Limit) {
  require is_reduced(before, after)
  claim allowed_under(after, limit) <= allowed_under(before, limit)
}

// What a coverage loses shows up as cuts with the step's reason, and the other coverage loses
// nothing.
proof fn one_cut_adds_up(
  before: [Line],
  after: [Line],
  cut: Coverage,
  reason: Reason,
  coverage: Coverage,
  other: Reason,
) {
  require Group.coverage(cut).only_cuts(before, after, reason)

  spec lost = allowed_for(before, coverage) - allowed_for(after, coverage)
  claim cut_from(after, coverage, other)
    == cut_from(before, coverage, other) + if other == reason { lost } else { 0 }
  claim coverage == cut or lost == 0
}

// The same for every coverage and reason at once, along with what ties a Group to these sums.
proof fn cuts_add_up(before: [Line], after: [Line], cut: Coverage, reason: Reason) {
  require Group.coverage(cut).only_cuts(before, after, reason)
  claim Group.coverage(cut).allowed(before) == allowed_for(before, cut)
  claim Group.coverage(cut).allowed(after) == allowed_for(after, cut)
  claim allowed_for(before, cut) >= 0
  claim every coverage: Coverage {
    coverage == cut or allowed_for(before, coverage) == allowed_for(after, coverage)
  }

  claim every coverage: Coverage, other: Reason {
    cut_from(after, coverage, other)
      == cut_from(before, coverage, other)
        + if other == reason {
          allowed_for(before, coverage) - allowed_for(after, coverage)
        } else {
          0
        }
  } by {
    one_cut_adds_up(before, after, cut, reason, coverage, other)
  }
}
