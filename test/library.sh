#!/bin/sh
# Adds the library to a new project, as README.md says to, and uses it from there. A name,
# a field or a message that's hidden from other projects fails here, and in no other test.
set -eu

project=$(cd "$(dirname "$0")/.." && pwd)
stet new caller tool empty > /dev/null
cd caller
stet add "$project/src/flood" pool/settlement > added.txt 2>&1 || { cat added.txt; exit 1; }

# A new user isn't given any of the library's lines to read.
if grep 'to read:' added.txt; then exit 1; fi
rm added.txt
cp "$project"/example/* src/

cat > src/main.stet <<'END'
import pool/settlement { Balance, Refusal, Totals, settle }
import pool/settlement/damage { Item, read_items }
import pool/settlement/ledger { Discrepancy, Ledger, Payment, read_payments }
import pool/settlement/line { Cut }
import pool/settlement/money { Amount }
import pool/settlement/policy { Policy, Terms, read_policy }
import pool/settlement/slip { Slip }
import pool/settlement/statement { statement }
import pool/settlement/tables { Category, Flaw, Limit, Tables, read_tables }

const items_csv: Str = embed "items.csv"
const payments_csv: Str = embed "payments.csv"
const policy_json: Str = embed "policy.json"
const tables_json: Str = embed "tables.json"
const expected_statement: Str = embed "statement.txt"

fn main() {}

test "the example is settled" {
  settled = settle(read_items(items_csv), read_policy(policy_json), read_tables(tables_json))
  expect (settled.totals().paid, settled.totals().held) == (10_500, 4_500)
  expect statement(settled) == expected_statement
}

const rings = Category {
  coverage: :contents,
  wear_percent_per_year: 10,
  max_wear_percent: 50,
  in_basement: :up_to(900),
}

const terms = Terms { limit: 5000, deductible: 100, basis: :replacement_cost }
const cover = Policy { building_value: 5000, building: terms, contents: terms }

fn limit_on(category: Str) -> Tables {
  Tables {
    insurance_to_value_percent: 80,
    categories: Map.of_pairs([("rings", rings)]),
    limits: [Limit { name: "jewelry", amount: 800, categories: Set.of([Text(category)]) }],
  }
}

fn lost(category: Str, cost: Amount = 1000) -> Item {
  Item { description: "Ring", category, location: :basement, age_years: 3, replacement_cost: cost }
}

test "records can be built by hand, and each line can be read" {
  settled = settle([lost("rings")], cover, limit_on("rings"))
  ring = settled.lines[0]
  expect (ring.remedy, ring.claimed, ring.paid, ring.held) == (:replace, 1000, 600, 100)
  expect ring.cuts == [
    Cut { reason: :basement, amount: 100 },
    Cut { reason: :category_limit("jewelry"), amount: 100 },
    Cut { reason: :deductible, amount: 100 },
  ]
  expect settled.totals(:contents) == Totals { claimed: 1000, paid: 600, held: 100, disallowed: 300 }
}

test "a claim is carried from its advance to closing" {
  var settled = settle(read_items(items_csv), read_policy(policy_json), read_tables(tables_json))
  ledger = read_payments(payments_csv)
  expect settled.balance(ledger)
    == Balance { already_paid: 7000, due_now: 4000, still_held: 4500, overpaid: 500 }
  expect statement(settled, ledger).ends_with("\nDue now: 4,000.00\n")
  settled.close()
  expect settled.balance(ledger, :building).still_held == 0
  expect settled.lines[1].cuts.last() == Cut { reason: :lapsed, amount: 1500 }
}

test "spending and payments can be built by hand" {
  ring = Item { ..lost("rings"), is_finished: true, spent: 750 }
  settled = settle([ring], cover, limit_on("rings"))
  expect settled.lines[0].cuts[0] == Cut { reason: :not_spent, amount: 250 }

  advance = Payment { reference: "1001", coverage: :contents, kind: :payment, amount: 600 }
  expect settled.balance(Ledger.new([advance])).due_now == 50
  expect Ledger.new([advance, advance]) fails Discrepancy.repeated(2)
  expect "{Discrepancy.repeated(2)}"
    == "payment 2 has the same reference, coverage and kind as an earlier one"
}

test "a waiver can be set by hand" {
  pool = Tables { ..limit_on("rings"), holdback_waived_up_to: 300 }
  ring = settle([lost("rings")], cover, pool).lines[0]
  expect (ring.paid, ring.held) == (700, 0)
}

test "values that a file can't give are settled if they're built by hand" {
  ring = Item { ..lost("rings"), age_years: 2022 }
  pool = Tables { ..limit_on("rings"), limits: [Limit { name: "art", amount: 1, categories: Set() }] }
  settled = settle([ring, Item { ..ring, is_finished: true }], Policy { ..cover, building_value: 0 }, pool)
  expect (settled.totals().paid, settled.totals().held) == (1300, 400)
  expect read_tables(tables_json.replace(`["jewelry"]`, "[]")) fails Flaw.no_categories("jewelry")
}

test "a check that's built by hand is a repeat however its reference is written" {
  check = Payment { reference: "EFT-7", coverage: :contents, kind: :payment, amount: 600 }
  again = Payment { ..check, reference: "0eft-7\u{a0}" }
  expect Ledger.new([check, again]) fails Discrepancy.repeated(2)
}

fn refusal(item: Item, pool: Tables) -> Text {
  _ = settle([item], cover, pool) catch e { return "{e}" }
  "settled"
}

test "a refusal can be told apart, and shown" {
  expect settle([lost("boats")], cover, limit_on("rings")) fails Refusal.unknown_category(1, "boats")
  expect settle([], cover, limit_on("ring")) fails Flaw.unknown_category("jewelry", "ring")
  expect refusal(lost("boats"), limit_on("rings"))
    == `item 1 has the category "boats", which isn't in the tables`
  expect refusal(lost("rings"), limit_on("ring"))
    == `the limit "jewelry" lists "ring", which isn't a category`
}

test "a slip in a list can be told apart, and shown" {
  slip = Slip { line: 4, kind: :repeated_payment }
  expect read_payments("{payments_csv}1001,building,payment,5\n")
    fails Slip { line: 4, kind: :repeated_payment }
  expect "{slip}" == "an earlier row has the same reference, coverage and kind, on line 4"
}
END

stet test
