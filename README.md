# Flood claim settlement

This is a library, with a small command that drives it, for the adjusters of a flood insurance pool. It reads a flooded home's damaged items, the policy and the pool's tables. It works out what's payable now, what's held until repairs are finished, and what's disallowed and why.

## Running it

    stet build
    tmp/main example/tables.json example/policy.json example/items.csv

That prints:

    #  Item         Remedy     Claimed       Paid      Held  Disallowed  Why
    1  Pumping out  repair    2,000.00   1,200.00      0.00      800.00  underinsurance 500.00; deductible 300.00
    2  Furnace      replace   4,000.00   1,200.00  1,500.00    1,300.00  underinsurance 1,000.00; deductible 300.00
    3  Hall walls   repair   10,000.00   3,600.00  3,000.00    3,400.00  underinsurance 2,500.00; deductible 900.00
    4  Den walls    replace   3,000.00       0.00      0.00    3,000.00  basement 3,000.00
    5  Washer       replace     900.00     450.00      0.00      450.00  wear 180.00; basement 220.00; deductible 50.00
    6  Sofa         replace   4,000.00   1,800.00      0.00    2,200.00  wear 2,000.00; deductible 200.00
    7  Ring         replace   1,800.00     562.50      0.00    1,237.50  jewelry limit 800.00; valuables limit 375.00; deductible 62.50
    8  Painting     repair    3,000.00   1,687.50      0.00    1,312.50  valuables limit 1,125.00; deductible 187.50

       Building              19,000.00   6,000.00  4,500.00    8,500.00
       Contents               9,700.00   4,500.00      0.00    5,200.00
       Total                 28,700.00  10,500.00  4,500.00   13,700.00

    Payable now: 10,500.00
    Held until repairs are finished: 4,500.00

When repairs are done, mark those items finished and run it again. "Payable now" is for the whole claim so far, so list the checks that were already written to see what's due:

    tmp/main example/tables.json example/policy.json example/items.csv --payments example/payments.csv

The statement's last two lines then give way to:

              Already paid   Due now  Still held  Overpaid
    Building      2,000.00  4,000.00    4,500.00      0.00
    Contents      5,000.00      0.00        0.00    500.00
    Total         7,000.00  4,000.00    4,500.00    500.00

    Due now: 4,000.00

Add `--close` to close the claim, so that whatever is still held lapses.

The command exits with 1 if it refuses what a file says, and one bad row refuses the whole claim. It exits with 2 for a wrong command line, or a file that can't be read or isn't UTF-8, and with 3 if the statement can't be written in full.

## How a claim is settled

1. An item is **repaired** if that's possible and costs no more than replacing it. Otherwise it's **replaced**. That cost is the amount claimed.
2. **Wear** is a percentage of that cost: the item's age times its category's yearly rate, up to the category's maximum. At actual cash value it's disallowed. At replacement cost it's held until the item is finished. If less was then spent than was claimed, the shortfall is disallowed as `not spent`, but never more than the wear.
3. The pool may have a **waiver**. At replacement cost, an item whose own wear is at most that amount has none of it held, and none disallowed as `not spent`. With a cent more, none of it is waived.
4. An item in the **basement** is covered, covered up to an amount, or excluded, as its category says.
5. If the building is **underinsured**, each building item is reduced by the ratio of the building's limit to the required insurance. That's a percentage of the building's value, or the most that the pool sells if that's less.
6. The **category limits** are applied, innermost first.
7. The **deductible**, and then the **policy's limit**, are applied to the building and to the contents separately.
8. If the claim is **closed**, whatever is still held is disallowed as `lapsed`.

A coverage's earlier payments, less its refunds, count against what's payable now and then against what's held. Anything beyond both is overpaid. The coverages never offset each other, since a building check also goes to the lender. NOTES.md has the finer rules, such as rounding.

## The files

There's one of each in example/. They have to be in UTF-8, and may begin with a byte order mark. Amounts are dollars, with no $ or commas. Amounts, ages and percentages may have two decimal places, and can't be negative. A percentage can't be above 100.

### The tables (JSON)

| Field | Meaning |
|-|-|
| `insurance_to_value_percent` | How much of a building's value has to be insured |
| `max_building_limit` | Optional. The most building insurance that the pool sells |
| `holdback_waived_up_to` | Optional. The waiver, which is 0 if it's left out |
| `categories` | By name, each with a `coverage` (`building` or `contents`), `wear_percent_per_year`, `max_wear_percent` and `in_basement` (`"covered"`, `{"up_to": 500}` for each item, or `"excluded"`) |
| `limits` | Optional. Each has a `name`, an `amount` and the `categories` that share it. To nest one in another, list all of its categories in the other too |

The tables are refused if they have an unknown field, or if two limits overlap without nesting. They're also refused if a limit has no categories, an unknown one, or some from each coverage.

### The policy (JSON)

| Field | Meaning |
|-|-|
| `building_value` | What it would cost to rebuild |
| `building`, `contents` | Each has a `limit`, a `deductible` and a `basis` (`replacement_cost` or `actual_cash_value`). For a coverage that wasn't bought, write a limit of 0 |

The policy is refused if it has an unknown field, or if the building's limit is above the most that the pool sells. A `building_value` of 0 is refused, unless the building's limit is 0 too.

### Both lists (CSV)

The items and the payments each begin with a row of headings, and their lines may end in LF or CR LF. The columns may be in any order, and others are ignored. Either list is refused if:
- A needed column is missing, or a column that's read is there twice.
- A row has more or fewer cells than the header.
- An amount or an age has more than two digits after its point, even zeros, since `2.000` may mean two thousand.
- Any cell or heading has a line break, and at least as many commas as there are between the header's columns. That's how two rows look once stray quotes, such as ditto marks, have joined them. Reword a real note of that shape.

### The items

| Column | Meaning |
|-|-|
| `description`, `category`, `age_years` | What the item is, its category in the tables, and its age |
| `location` | `basement`, `ground_floor` or `upper_floor` |
| `repair_cost`, `replacement_cost` | Leave one empty if that can't be done |
| `finished` | `yes`, `y`, `true` or `1` once the work is done, and otherwise `no`, `n`, `false` or `0`, in any capitals |
| `spent` | Optional. What a finished item really cost, or empty if that's as claimed |

The items are refused if:
- An item's category isn't in the tables, or its age is above 1000, as a year would be.
- An item has neither cost, or has a zero beside a real cost. A zero beside an empty cell or another zero is a free item.
- An unfinished item has any amount under `spent`, even zero.
- A heading has the letters `spent` in it, in any capitals, and isn't just `spent`.
- A finished row and an unfinished row have the same description, category, location, age and costs, as when a row is copied to mark it finished. Delete the old row, or tell the two apart in the description.
- The costs add up to more than can be counted.

### The payments

| Column | Meaning |
|-|-|
| `reference` | The check's number, or some other name for it |
| `coverage` | `building` or `contents`. A check that covers both has a row for each |
| `kind` | `payment`, which includes an advance, or `refund` |
| `amount` | How much was paid or refunded |

The list may have no rows. The payments are refused if:
- A reference is empty or only spaces, or an amount isn't above zero.
- Two rows have the same reference, coverage and kind. References are the same if they differ only in spaces of any kind around them, in leading zeros, or in the capitals A to Z. So `001001` repeats `1001`, and `eft-7` repeats `EFT-7`.
- A coverage had more refunded than paid, or the payments add up to more than can be counted.

## Known limits

**Nothing records a closing, or the tables that a claim was settled under, so keep each claim with its first tables.** Pay the example's 10,500.00 and close it, and a later waiver of 2000 makes 1,500.00 due. A repair that's marked finished after closing is paid too, up to what had lapsed.

Each of these mistakes gives a wrong statement with no warning:
- A value that's allowed is taken as written, such as `0.8` for 80%, an age of 22 for 2022, or a limit that leaves out a category. So is a `2.000` that a spreadsheet has shortened to `2`. In the tables and the policy, `2.000` itself is 2.
- What was spent is ignored under a heading such as `spnet` or `invoice`.
- A copied item is paid twice if both rows are marked the same, or if they differ even by a capital in the description.
- A check counts twice if its references differ in any other way than those above, as `A01` and `A1`, `#1001` and `1001`, or `É1` and `é1` do.
- A file that's cut short in its last amount is read as whole, so `5000` may be read as `50`.
- A thousands comma gets through in a row that's also short of a cell. Under `reference,coverage,kind,amount,note`, the row `1001,building,payment,2,000` is a check for 2.00.
- A list whose lines end in U+0085 or U+2028 is read as a header with no rows, if its last column is an ignored one.
- Stray quotes can still lose rows in three ways:
    - The first row is also short of cells. Under `…,room,notes`, a row that ends `no,"` swallows one that ends `no,",wet`.
    - A second pair of quotes hides a comma. Under `…,room,owner,notes`, a row that ends `no,",","` swallows one that ends `no,Den,",wet`.
    - A quote opens in the header, and closes in an earlier column of the last row, which swallows every row. A header that ends `,"room` does that if the last row begins `TV 55",`.

## Using the library

The library is src/flood/, and it reads no files itself. Add it to your own project, where DIR is this one:

    stet add DIR/src/flood pool/settlement

Then build the `Item`, `Policy` and `Tables` records yourself, or read them from text:

```stet
import pool/settlement { settle }
import pool/settlement/damage { read_items }
import pool/settlement/policy { read_policy }
import pool/settlement/tables { read_tables }

pub fn summary(items_csv: Str, policy_json: Str, tables_json: Str) -> Text {
  settlement = settle(read_items(items_csv), read_policy(policy_json), read_tables(tables_json))
  totals = settlement.totals()
  "{totals.paid} now, and {totals.held} after repairs"
}
```

`settlement.lines` has each item's `remedy`, `claimed`, `paid`, `held` and `cuts`, and each cut has a reason and an amount. `settlement.totals(:building)` adds up one coverage. `settlement.close()` closes a settlement that's in a `var`.

For earlier payments, pool/settlement/ledger has `read_payments(text)`, and `Ledger.new(payments)` for `Payment` records that you build yourself. Both return a `Ledger`, or refuse the list. `settlement.balance(ledger)` has `already_paid`, `due_now`, `still_held` and `overpaid`, and `settlement.balance(ledger, :building)` has them for one coverage. `statement(settlement, ledger)`, in pool/settlement/statement, lays it all out.

Every refusal is a failure that prints its reason. When one row of a list is at fault, the reader fails with a `csv.ParseError`, a `csv.RecordError` or a `Slip`, from pool/settlement/slip, and each of those has its `line`. A record of your own that breaks its type's rules, as a negative amount or an item with no cost does, is a panic and not a refusal.

## What's proved, and what's only tested

The proofs cover the arithmetic, from the `Item`, `Policy`, `Tables` and `Payment` records to the numbers that the library gives. `stet prove --list-claims` lists them all. These are proved for every claim:
- Each item's amounts paid, held and disallowed add up to the amount claimed, and none is negative. Repair is chosen exactly when it's possible and costs no more.
- Wear, what wasn't spent, the basement rule and underinsurance each disallow exactly what's described above. Nothing is held for an item that's finished, or whose wear is waived.
- Every limit is respected, however the limits nest, and each deductible is taken once. Each coverage's total, now and in the end, is exactly what those rules leave, and no other way of sharing the limits would pay more.
- While a claim is open, finishing repairs or raising the waiver never lowers a coverage's total that's payable now. Finishing every repair releases exactly what was held, unless one cost less than was claimed. Closing lapses all that's held, and changes no amount paid.
- What's due, still held and overpaid are exactly as described above, and once what's due is paid and listed, nothing is due.
- `settle` and `Ledger.new` refuse only for causes that are listed above. They and `close` never panic, unless memory runs out.

It's also proved that the readers never return a zero beside a real cost, an age above 1000, a copied row, an insured building with no value or a limit with no categories. Those rules are checked whenever a file is read, and not for records that you build yourself.

The rest is only tested. That includes reading the files as they were written, their other refusals, which references count as the same, the messages, the command and the printed statement. It also includes each item's own share of a limit or a deductible, and the order of its cuts, which are compared with a plain model on generated claims. That `totals` and `balance` don't overflow is checked as they run.

`stet prove` checks the proofs, and `stet test --scripts` runs the tests.
