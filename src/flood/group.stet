// Limits and deductibles that several items share.
import decimal
import ./line { Line, Reason }
import ./money { Amount, Usd }
import ./policy { Coverage }

internal type Group = coverage(Coverage) | categories(Set<Text>)

internal fn Group.has(self, line: Line) -> Bool {
  match self {
    :coverage(coverage) => line.coverage == coverage
    :categories(names) => names.has(line.item.category)
  }
}

// What's paid or held for the group's items, in cents.
internal spec fn Group.allowed(self, lines: [Line]) -> Int {
  lines.sum(line => if @has(line) { line.allowed_cents() } else { 0 })
}

internal spec fn Group.paid(self, lines: [Line]) -> Int {
  lines.sum(line => if @has(line) { line.paid.units } else { 0 })
}

// Whether all that's paid and held fits in an Int, so that no group's sum can overflow.
internal spec fn can_be_added(lines: [Line]) -> Bool {
  lines.sum(line => line.allowed_cents()) <= Int.max_value()
}

// Whether the only changes are cuts to the group's items, for this reason.
internal spec fn Group.only_cuts(self, before: [Line], after: [Line], reason: Reason) -> Bool {
  after.size == before.size and every at in 0..before.size {
    after[at].is_cut_from(before[at], reason)
      and (@has(before[at]) or after[at].allowed_cents() == before[at].allowed_cents())
  }
}

// Disallows whatever the group has over a limit. As for one line, what's held goes first.
internal fn Group.cap(self, edit lines: [Line], reason: Reason, limit: Amount) {
  proved require can_be_added(lines)
  claim never panics
  claim can_be_added(lines)
  claim @only_cuts(old lines, lines, reason)
  claim @allowed(lines) == min(@allowed(old lines), limit.units)
  claim @paid(lines) == min(@paid(old lines), limit.units)

  paid = @paid_cents(lines)
  held = @held_cents(lines)
  prove paid.sum() + held.sum() == @allowed(lines)
  prove @allowed(lines) <= Int.max_value()
  excess = max(paid.sum() + held.sum() - limit.units, 0)
  from_held = min(excess, held.sum())
  @disallow_each(edit lines, reason, share(excess - from_held, paid), share(from_held, held))
}

// Takes a deductible from what's paid now. Only what that can't meet comes out of what's held.
internal fn Group.deduct(self, edit lines: [Line], deductible: Amount) {
  proved require can_be_added(lines)
  claim never panics
  claim can_be_added(lines)
  claim @only_cuts(old lines, lines, :deductible)
  claim @allowed(lines) == max(@allowed(old lines) - deductible.units, 0)
  claim @paid(lines) == max(@paid(old lines) - deductible.units, 0)

  paid = @paid_cents(lines)
  held = @held_cents(lines)
  prove paid.sum() + held.sum() == @allowed(lines)
  prove @allowed(lines) <= Int.max_value()
  from_paid = min(deductible.units, paid.sum())
  from_held = min(deductible.units - from_paid, held.sum())
  @disallow_each(edit lines, :deductible, share(from_paid, paid), share(from_held, held))
}

// These have a number for every line, which is 0 for a line outside the group.
fn Group.paid_cents(self, lines: [Line]) -> List<Int> {
  lines.map(line => if @has(line) { line.paid.units } else { 0 })
}

fn Group.held_cents(self, lines: [Line]) -> List<Int> {
  lines.map(line => if @has(line) { line.held.units } else { 0 })
}

// Shares a cut in proportion to the amounts that it comes out of, to the exact cent.
fn share(cut: Int, amounts: [Int]) -> List<Int> {
  proved require amounts.all(amount => amount >= 0) and 0 <= cut <= amounts.sum()
  claim never panics
  claim result.size == amounts.size and result.sum() == cut
  claim every at in 0..amounts.size { 0 <= result[at] <= amounts[at] }

  // Each share is less than a cent away from its exact proportion.
  claim every at in 0..amounts.size {
    cut == 0 or (result[at] * amounts.sum() - cut * amounts[at]).abs() < amounts.sum()
  }

  if cut == 0 { return List.filled(amounts.size, 0) }
  decimal.split_by_weights(cut, amounts) else panic("a cut is never more than the amounts")
}

fn Group.disallow_each(
  self,
  edit lines: [Line],
  reason: Reason,
  from_paid: [Int],
  from_held: [Int],
) {
  proved require from_paid.size == lines.size and from_held.size == lines.size
  proved require every at in 0..lines.size {
    @has(lines[at]) or from_paid[at] == from_held[at] == 0
  }

  proved require every at in 0..lines.size {
    0 <= from_paid[at] <= lines[at].paid.units and 0 <= from_held[at] <= lines[at].held.units
  }

  claim never panics
  claim @only_cuts(old lines, lines, reason)
  claim @allowed(lines) == @allowed(old lines) - from_paid.sum() - from_held.sum()
  claim @paid(lines) == @paid(old lines) - from_paid.sum()
  claim if can_be_added(old lines) { can_be_added(lines) }

  for at in 0..lines.size {
    invariant @allowed(lines) == @allowed(old lines) - from_paid[..at].sum() - from_held[..at].sum()
    invariant @paid(lines) == @paid(old lines) - from_paid[..at].sum()

    lines[at].disallow(reason, Usd.units(from_paid[at]), Usd.units(from_held[at]))
  }
}
