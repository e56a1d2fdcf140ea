#!/bin/sh
# Adds the library to a new project, as README.md says to, and settles the example from there.
set -eu

project=$(cd "$(dirname "$0")/.." && pwd)
stet new caller tool empty > /dev/null
cd caller
stet add "$project/src/flood" pool/settlement
cp "$project"/example/* src/

cat > src/main.stet <<'END'
import pool/settlement { settle }
import pool/settlement/damage { read_items }
import pool/settlement/policy { read_policy }
import pool/settlement/tables { read_tables }

const items_csv: Str = embed "items.csv"
const policy_json: Str = embed "policy.json"
const tables_json: Str = embed "tables.json"

fn main() {}

test "the example is settled" {
  settled = settle(read_items(items_csv), read_policy(policy_json), read_tables(tables_json))
  expect (settled.totals().paid, settled.totals().held) == (10_500, 4_500)
}
END

stet test
