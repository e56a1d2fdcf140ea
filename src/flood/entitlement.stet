// What a whole coverage has to pay, worked out from the items alone. These definitions are only for
// claims. Amounts are in cents.
import ./damage { Item }
import ./line { Stage }
import ./policy { Coverage, Policy, Terms }
import ./tables { Limit, Tables }
import ./worth { worth }

// An amount for one item.
pub spec data Loss { category: Text, cents: Int }

// What the items are worth, within the category limits, less one deductible, up to the policy's
// limit.
pub spec fn entitlement(
  items: [Item],
  policy: Policy,
  tables: Tables,
  coverage: Coverage,
  stage: Stage,
) -> Int {
  loss = within(losses_of(items, policy, tables, coverage, stage), tables.limits_innermost_first())
  after_terms(loss, if coverage is :building { policy.building } else { policy.contents })
}

pub spec fn after_terms(loss: Int, terms: Terms) -> Int {
  min(max(loss - terms.deductible.units, 0), terms.limit.units)
}

// What each item is worth by itself. That's 0 for an item under the other coverage.
pub spec fn losses_of(
  items: [Item],
  policy: Policy,
  tables: Tables,
  coverage: Coverage,
  stage: Stage,
) -> [Loss] {
  items.map(item => Loss {
    category: item.category,
    cents: if tables.categories.get(item.category) is some(category)
        and category.coverage == coverage {
      worth(item, category, policy, tables, stage)
    } else {
      0
    },
  })
}

pub spec fn sum_of(losses: [Loss]) -> Int { losses.sum(loss => loss.cents) }

// Keeps the losses that a limit lists, or else those that it doesn't. The others become 0.
pub spec fn only(losses: [Loss], limit: Limit, is_listed: Bool) -> [Loss] {
  losses.map(loss => Loss {
    category: loss.category,
    cents: if limit.categories.has(loss.category) == is_listed { loss.cents } else { 0 },
  })
}

// What's left of some losses under limits that are listed innermost first.
pub spec fn within(losses: [Loss], limits: [Limit]) -> Int {
  outer = limits.last() else return sum_of(losses)
  others = limits[..limits.size - 1]
  min(within(only(losses, outer, true), others), outer.amount.units)
    + within(only(losses, outer, false), others)
}

pub spec fn is_at_most(smaller: [Loss], larger: [Loss]) -> Bool {
  smaller.size == larger.size and every at in 0..smaller.size {
    smaller[at].category == larger[at].category and smaller[at].cents <= larger[at].cents
  }
}

// No amount is negative, and no limit is exceeded.
pub spec fn fits_limits(losses: [Loss], limits: [Limit]) -> Bool {
  losses.all(loss => loss.cents >= 0)
    and every limit in limits { sum_of(only(losses, limit, true)) <= limit.amount.units }
}
