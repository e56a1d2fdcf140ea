// What's left to pay, once the earlier payments are counted.
part of settlement

pub data Balance { already_paid: Usd, due_now: Usd, still_held: Usd, overpaid: Usd }

// The balance for one coverage, or the two added up if none is given. They never offset each other,
// since a building check also goes to the lender.
pub fn Settlement.balance(self, ledger: Ledger, coverage: Coverage? = none) -> Balance {
  claim if coverage is some(one) { is_balance(result, @lines, ledger, one) }

  if coverage is some(one) { return @totals(one).less(ledger.already_paid(one)) }
  building = @totals(:building).less(ledger.building)
  contents = @totals(:contents).less(ledger.contents)
  Balance {
    already_paid: building.already_paid + contents.already_paid,
    due_now: building.due_now + contents.due_now,
    still_held: building.still_held + contents.still_held,
    overpaid: building.overpaid + contents.overpaid,
  }
}

// An earlier payment counts against what's payable now, and then against what's held.
fn Totals.less(self, already_paid: Amount) -> Balance {
  ahead = max(already_paid - @paid, 0)
  Balance {
    already_paid,
    due_now: max(@paid - already_paid, 0),
    still_held: max(@held - ahead, 0),
    overpaid: max(ahead - @held, 0),
  }
}
