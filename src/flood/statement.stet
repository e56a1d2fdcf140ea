// A settlement, laid out for people to read.
pub module

import unicode
import ./ledger { Ledger }
import ./line { Line, Reason }
import ./money { Usd }
import ./settlement { Balance, Settlement, Totals }

// With a ledger, it ends with what's left to pay after those earlier payments.
pub fn statement(settlement: Settlement, ledger: Ledger? = none) -> Text {
  var rows: List<List<Text>> = [
    ["#", "Item", "Remedy", "Claimed", "Paid", "Held", "Disallowed", "Why"],
  ]

  for at, line in settlement.lines { rows.push(item_row(at + 1, line)) }
  whole = settlement.totals()
  rows.push([])
  rows.push(totals_row("Building", settlement.totals(:building)))
  rows.push(totals_row("Contents", settlement.totals(:contents)))
  rows.push(totals_row("Total", whole))

  ending = if ledger is some(earlier) {
    whats_due(settlement, earlier)
  } else {
    whats_payable(whole)
  }

  unicode.format_table(rows, [:right, :left, :left, :right, :right, :right, :right, :left])
    + "\n{ending}"
}

fn whats_payable(whole: Totals) -> Text {
  "Payable now: {dollars(whole.paid)}\nHeld until repairs are finished: {dollars(whole.held)}\n"
}

fn whats_due(settlement: Settlement, ledger: Ledger) -> Text {
  whole = settlement.balance(ledger)
  rows: List<List<Text>> = [
    ["", "Already paid", "Due now", "Still held", "Overpaid"],
    balance_row("Building", settlement.balance(ledger, :building)),
    balance_row("Contents", settlement.balance(ledger, :contents)),
    balance_row("Total", whole),
  ]

  unicode.format_table(rows, [:left, :right, :right, :right, :right])
    + "\nDue now: {dollars(whole.due_now)}\n"
}

fn item_row(number: Int, line: Line) -> List<Text> {
  [
    "{number}",
    line.item.description,
    line.remedy.name,
    dollars(line.claimed),
    dollars(line.paid),
    dollars(line.held),
    dollars(line.disallowed()),
    line.cuts.map(cut => "{describe(cut.reason)} {dollars(cut.amount)}").join("; "),
  ]
}

fn totals_row(title: Str, totals: Totals) -> List<Text> {
  [
    "",
    title,
    "",
    dollars(totals.claimed),
    dollars(totals.paid),
    dollars(totals.held),
    dollars(totals.disallowed),
  ]
}

fn balance_row(title: Str, balance: Balance) -> List<Text> {
  [
    title,
    dollars(balance.already_paid),
    dollars(balance.due_now),
    dollars(balance.still_held),
    dollars(balance.overpaid),
  ]
}

fn describe(reason: Reason) -> Text {
  match reason {
    :wear => "wear"
    :not_spent => "not spent"
    :basement => "basement"
    :underinsurance => "underinsurance"
    :category_limit(name) => "{name} limit"
    :deductible => "deductible"
    :policy_limit => "policy limit"
    :lapsed => "lapsed"
  }
}

fn dollars(amount: Usd) -> Text { amount.text().with_commas() }
