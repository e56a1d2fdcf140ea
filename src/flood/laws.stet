// What a homeowner can rely on, in terms of the totals that the statement shows.
part of settlement

// The same items, of which some more may be finished.
pub spec fn has_progressed(earlier: [Item], later: [Item]) -> Bool {
  later.size == earlier.size and every at in 0..earlier.size {
    later[at] == earlier[at] or later[at] == Item { ..earlier[at], is_finished: true }
  }
}

// Finishing repairs only moves money from held to paid, and finishing them all pays exactly what
// was held. This holds for each coverage, and for the whole claim.
pub proof fn finishing_pays_what_was_held(
  earlier: [Item],
  later: [Item],
  policy: Policy,
  tables: Tables,
  coverage: Coverage?,
) {
  require has_progressed(earlier, later)
  claim can_be_settled(later, tables) == can_be_settled(earlier, tables)
  claim if settle(earlier, policy, tables) returns first
      and settle(later, policy, tables) returns second {
    before = first.totals(coverage)
    after = second.totals(coverage)
    after.paid >= before.paid
      and after.paid + after.held == before.paid + before.held
      and (after.held == 0 or any item in later { not item.is_finished })
  }

  prove later.sum(item => lowest_estimate(item)) == earlier.sum(item => lowest_estimate(item))

  finishing_keeps_entitlement(earlier, later, policy, tables, :building)
  finishing_keeps_entitlement(earlier, later, policy, tables, :contents)
  if settle(earlier, policy, tables) returns first
      and settle(later, policy, tables) returns second {
    totals_match_stages(first.lines, coverage)
    totals_match_stages(second.lines, coverage)
    prove if every item in later { item.is_finished } {
      total_held(second.lines, coverage) == 0
    } by {
      prove every line in second.lines { line.held == 0 }
    }
  }
}
