// Limits and deductibles that several items share.
import decimal
import ./line { Line, Reason }
import ./money { Amount, Usd }
import ./policy { Coverage }

internal type Group = coverage(Coverage) | categories(Set<Text>)

internal fn Group.has(self, line: Line) -> Bool {
  match self {
    :coverage(coverage) => line.coverage == coverage
    :categories(names) => names.has(line.item.category)
  }
}

// Disallows whatever the group has over a limit. As for one line, what's held goes first.
internal fn Group.cap(self, edit lines: [Line], reason: Reason, limit: Amount) {
  paid = @paid_cents(lines)
  held = @held_cents(lines)
  excess = max(paid.sum() + held.sum() - limit.units, 0)
  from_held = min(excess, held.sum())
  disallow_each(edit lines, reason, share(excess - from_held, paid), share(from_held, held))
}

// Takes a deductible from what's paid now. Only what that can't meet comes out of what's held.
internal fn Group.deduct(self, edit lines: [Line], deductible: Amount) {
  paid = @paid_cents(lines)
  held = @held_cents(lines)
  from_paid = min(deductible.units, paid.sum())
  from_held = min(deductible.units - from_paid, held.sum())
  disallow_each(edit lines, :deductible, share(from_paid, paid), share(from_held, held))
}

// These have a number for every line, which is 0 for a line outside the group.
fn Group.paid_cents(self, lines: [Line]) -> List<Int> {
  lines.map(line => if @has(line) { line.paid.units } else { 0 })
}

fn Group.held_cents(self, lines: [Line]) -> List<Int> {
  lines.map(line => if @has(line) { line.held.units } else { 0 })
}

// Shares a cut in proportion to the balances that it comes out of, to the exact cent.
fn share(cut: Int, balances: [Int]) -> List<Int> {
  if cut == 0 { return List.filled(balances.size, 0) }
  decimal.split_by_weights(cut, balances) else panic("a cut is never more than the balances")
}

fn disallow_each(edit lines: [Line], reason: Reason, from_paid: [Int], from_held: [Int]) {
  for at in 0..lines.size {
    lines[at].disallow(reason, Usd.units(from_paid[at]), Usd.units(from_held[at]))
  }
}
