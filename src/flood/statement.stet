// A settlement, laid out for people to read.
pub module

import unicode
import ./line { Line, Reason }
import ./money { Usd }
import ./settlement { Settlement, Totals }

pub fn statement(settlement: Settlement) -> Text {
  var rows: List<List<Text>> = [
    ["#", "Item", "Remedy", "Claimed", "Paid", "Held", "Disallowed", "Why"],
  ]

  for at, line in settlement.lines { rows.push(item_row(at + 1, line)) }
  whole = settlement.totals()
  rows.push([])
  rows.push(totals_row("Building", settlement.totals(:building)))
  rows.push(totals_row("Contents", settlement.totals(:contents)))
  rows.push(totals_row("Total", whole))

  unicode.format_table(rows, [:right, :left, :left, :right, :right, :right, :right, :left])
    + "\nPayable now: {dollars(whole.paid)}\n"
    + "Held until repairs are finished: {dollars(whole.held)}\n"
}

fn item_row(number: Int, line: Line) -> List<Text> {
  [
    "{number}",
    line.item.description,
    line.remedy.name,
    dollars(line.claimed),
    dollars(line.paid),
    dollars(line.held),
    dollars(line.disallowed()),
    line.cuts.map(cut => "{describe(cut.reason)} {dollars(cut.amount)}").join("; "),
  ]
}

fn totals_row(title: Str, totals: Totals) -> List<Text> {
  [
    "",
    title,
    "",
    dollars(totals.claimed),
    dollars(totals.paid),
    dollars(totals.held),
    dollars(totals.disallowed),
  ]
}

fn describe(reason: Reason) -> Text {
  match reason {
    :wear => "wear"
    :not_spent => "not spent"
    :basement => "basement"
    :underinsurance => "underinsurance"
    :category_limit(name) => "{name} limit"
    :deductible => "deductible"
    :policy_limit => "policy limit"
    :lapsed => "lapsed"
  }
}

fn dollars(amount: Usd) -> Text { amount.text().with_commas() }
