// Lemmas about `within`, which says what's left under nested limits.
import ./entitlement { Loss, fits_limits, is_at_most, only, sum_of, within }
import ./tables { Limit }

// `after` is `before` with no more than a limit left under it, and nothing else changed.
pub spec fn is_capped(before: [Loss], after: [Loss], limit: Limit) -> Bool {
  after.size == before.size
    and sum_of(only(after, limit, true))
      == min(sum_of(only(before, limit, true)), limit.amount.units)
    and every at in 0..before.size {
      after[at].category == before[at].category
        and (limit.categories.has(before[at].category) or after[at].cents == before[at].cents)
    }
}

pub proof fn capping_first_limit(before: [Loss], after: [Loss], limits: [Limit]) {
  require limits.size > 0 and is_capped(before, after, limits[0])
  require every other in limits { limits[0].is_inside(other) or limits[0].is_apart_from(other) }
  claim within(after, limits[1..]) == within(before, limits)
  decreases limits.size

  first = limits[0]
  outer = limits[limits.size - 1]
  others = limits[..limits.size - 1]
  if limits.size == 1 {
    prove only(after, first, false) == only(before, first, false)
    prove sum_of(after) == sum_of(only(after, first, true)) + sum_of(only(after, first, false))
  } else {
    // The first limit is wholly on one side of the outer one, and the other side is unchanged.
    side_is_capped(before, after, first, outer, true)
    side_is_capped(before, after, first, outer, false)
    capping_first_limit(only(before, outer, true), only(after, outer, true), others)
    capping_first_limit(only(before, outer, false), only(after, outer, false), others)
  }
}

proof fn side_is_capped(
  before: [Loss],
  after: [Loss],
  limit: Limit,
  outer: Limit,
  is_listed: Bool,
) {
  require is_capped(before, after, limit)
  require limit.is_inside(outer) or limit.is_apart_from(outer)
  claim is_capped(only(before, outer, is_listed), only(after, outer, is_listed), limit)

  if (if is_listed { limit.is_inside(outer) } else { limit.is_apart_from(outer) }) {
    prove only(only(before, outer, is_listed), limit, true) == only(before, limit, true)
    prove only(only(after, outer, is_listed), limit, true) == only(after, limit, true)
  } else {
    prove sum_of(only(only(before, outer, is_listed), limit, true)) == 0
    prove sum_of(only(only(after, outer, is_listed), limit, true)) == 0
  }
}

pub proof fn more_leaves_more(smaller: [Loss], larger: [Loss], limits: [Limit]) {
  require is_at_most(smaller, larger)
  claim within(smaller, limits) <= within(larger, limits)
  decreases limits.size

  if limits.last() is some(outer) {
    others = limits[..limits.size - 1]
    more_leaves_more(only(smaller, outer, true), only(larger, outer, true), others)
    more_leaves_more(only(smaller, outer, false), only(larger, outer, false), others)
  }
}

pub proof fn fitting_loses_nothing(losses: [Loss], limits: [Limit]) {
  require fits_limits(losses, limits)
  claim within(losses, limits) == sum_of(losses)
  decreases limits.size

  if limits.last() is some(outer) {
    others = limits[..limits.size - 1]
    prove every limit in others, is_listed: Bool {
      sum_of(only(only(losses, outer, is_listed), limit, true)) <= sum_of(only(losses, limit, true))
    }

    fitting_loses_nothing(only(losses, outer, true), others)
    fitting_loses_nothing(only(losses, outer, false), others)
  }
}
