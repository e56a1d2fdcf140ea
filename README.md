# Flood claim settlement

A library that takes a flooded home's damaged items, the policy and the pool's tables, and works out what's payable now, what's held until repairs are finished, and what's disallowed and why. A small command drives it.

## Running it

    stet build
    tmp/main example/tables.json example/policy.json example/items.csv

That prints:

    #  Item         Remedy     Claimed       Paid      Held  Disallowed  Why
    1  Pumping out  repair    2,000.00   1,200.00      0.00      800.00  underinsurance 500.00; deductible 300.00
    2  Furnace      replace   4,000.00   1,200.00  1,500.00    1,300.00  underinsurance 1,000.00; deductible 300.00
    3  Hall walls   repair   10,000.00   3,600.00  3,000.00    3,400.00  underinsurance 2,500.00; deductible 900.00
    4  Den walls    replace   3,000.00       0.00      0.00    3,000.00  basement 3,000.00
    5  Washer       replace     900.00     450.00      0.00      450.00  wear 180.00; basement 220.00; deductible 50.00
    6  Sofa         replace   4,000.00   1,800.00      0.00    2,200.00  wear 2,000.00; deductible 200.00
    7  Ring         replace   1,800.00     562.50      0.00    1,237.50  jewelry limit 800.00; valuables limit 375.00; deductible 62.50
    8  Painting     repair    3,000.00   1,687.50      0.00    1,312.50  valuables limit 1,125.00; deductible 187.50

       Building              19,000.00   6,000.00  4,500.00    8,500.00
       Contents               9,700.00   4,500.00      0.00    5,200.00
       Total                 28,700.00  10,500.00  4,500.00   13,700.00

    Payable now: 10,500.00
    Held until repairs are finished: 4,500.00

Two options carry a claim on from there, alone or together. `--close` closes it, so that whatever is still held lapses. `--payments FILE` counts the checks that were already written. With `--payments example/payments.csv`, the last two lines give way to:

              Already paid   Due now  Still held  Overpaid
    Building      2,000.00  4,000.00    4,500.00      0.00
    Contents      5,000.00      0.00        0.00    500.00
    Total         7,000.00  4,000.00    4,500.00    500.00

    Due now: 4,000.00

It exits with 1 if it refuses what a file says, with 2 for a wrong command line or a file that can't be read, and with 3 if the statement can't be written in full.

## How a claim is settled

1. **Remedy.** An item is repaired if that's possible and costs no more than replacing it. That cost is the amount claimed.
2. **Wear** is the item's age times its category's yearly rate, up to the category's maximum. At replacement cost it's held until the item is finished. At actual cash value it's disallowed. If a finished item at replacement cost had less spent on it than was claimed, the shortfall is disallowed as `not spent`, but never more than the wear. The pool may waive small amounts: at replacement cost, an item whose wear is at most `holdback_waived_up_to` has none of it held, and none taken back as `not spent`.
3. **Basement.** An item there is covered, covered up to an amount, or excluded, as its category says.
4. **Underinsurance.** If the building's limit is below the required insurance, each building item is reduced in that proportion. The required insurance is a percentage of the building's value, or the most that the pool sells if that's less.
5. **Category limits** are applied, innermost first.
6. **The deductible, and then the policy's limit,** are applied to the building and to the contents separately.
7. **Closing.** With `--close`, whatever is still held for each item is disallowed as `lapsed`. No amount paid changes.

When repairs are done, mark those items finished and settle again. "Payable now" is for the whole claim so far, so list the earlier payments to see what's due. They change no item's line. For each coverage:
- **Already paid** is its payments less its refunds.
- **Due now** is what's payable now less that, or zero if that's negative.
- **Still held** is what's held, less whatever was paid beyond what's payable now, down to zero.
- **Overpaid** is whatever was paid beyond payable and held together.

The coverages never offset each other, since a building check also goes to the lender. NOTES.md has the finer rules, and the open questions.

**Keep each claim with the tables that it was first settled under.** Nothing records those tables, or a closing. So a waiver that's added or raised later makes money due on a closed claim, if it's run again with the new tables. Pay the example's 10,500.00 and close it, and a waiver of 2000 then makes 1,500.00 due.

## The files

example/ has one of each. They have to be in UTF-8. Amounts are dollars, with no $ or commas. Amounts, ages and percentages may have two decimal places.

| File | Field | Meaning |
|-|-|-|
| Tables (JSON) | `insurance_to_value_percent` | How much of a building's value has to be insured |
| | `max_building_limit` | Optional. The most building insurance that the pool sells. A policy whose building limit is above it is refused. The contents limit isn't compared with it |
| | `holdback_waived_up_to` | Optional, and 0 if it's left out. An item at replacement cost whose wear is at most this amount has that wear payable now, finished or not. With a cent more, all of it is held. Each item is judged alone, before the basement rule or any later cut |
| | `categories` | By name, each with a `coverage` (`building` or `contents`), `wear_percent_per_year`, `max_wear_percent` and `in_basement` (`"covered"`, `{"up_to": 500}` for each item, or `"excluded"`) |
| | `limits` | Optional. Each has a `name`, an `amount` and the `categories` that share it. To nest one in another, list all of its categories in the other too |
| Policy (JSON) | `building_value` | What it would cost to rebuild |
| | `building`, `contents` | Each has a `limit`, a `deductible` and a `basis` (`replacement_cost` or `actual_cash_value`) |
| Items (CSV) | `description`, `category`, `age_years` | The category has to be in the tables |
| | `location` | `basement`, `ground_floor` or `upper_floor` |
| | `repair_cost`, `replacement_cost` | Leave one empty if that can't be done. A zero is refused if the other cost is above zero. Beside an empty cell or another zero, it's a free item |
| | `finished` | `yes` once the repair or replacement is done, and otherwise `no` |
| | `spent` | Optional, and refused if it's there twice. What a finished item really cost, or empty for as claimed. An unfinished item with any amount here, even zero, is refused |
| Payments (CSV) | `reference` | Such as a check's number. It can't be empty, or only spaces of any kind |
| | `coverage` | `building` or `contents`. A check that covers both has a row for each |
| | `kind` | `payment`, which includes an advance, or `refund` |
| | `amount` | Above zero |

The payments may have no rows, and their order doesn't matter. They're refused if two rows have the same reference, coverage and kind, if a coverage had more refunded than paid, or if their total is too large to count.

Two stray quotes, such as ditto marks, can join two rows of either CSV into one. So a cell is refused if it has a line break and also at least as many commas as there are between the header's columns. That holds in every column, ignored ones too, and in the header. A real note of that shape has to be reworded, with fewer commas or on one line.

### Slips that are refused

Each of these would give a tidy statement with the wrong amount. The first four are refused when a file's text is read, and not in records that you build yourself. The last is refused in your own `Payment` records too.

- **A heading that's almost `spent`.** The items are refused if a heading has the letters `spent` in it, in any capitals, unless it's just `spent`, with or without plain spaces or tabs around it. Head the column `spent`, or avoid that word. A column that's headed `spnet` or `invoice` is still ignored, and so is `Spent` in the payments.
- **A row that's copied to mark it finished.** The items are refused if a finished row and an unfinished row have the same description, category, location, age and both costs. Descriptions are compared exactly, as they're read, and numbers by value. What was spent, and ignored columns, don't count. Delete the old row, or if they really are two items, tell them apart in the description. Alike rows that are all finished, or all unfinished, are separate items. So an item is still paid twice if its copy is marked the same, or if any of those six cells was changed, even by a capital.
- **Values that can't be meant.** A `building_value` of 0 is refused, unless the building's limit is 0 too. So is a limit with no `categories`, and an age above 1000: give the age, and not the year. Any other value that's allowed is taken as written, such as a `building_value` of 1, a limit that leaves out one of its categories, an age of 22 for 2022, or `0.8` for 80%.
- **A point that's written for thousands.** In the items and the payments, an amount or an age is refused if it has more than two digits after its point, even zeros, as in `2.000`. If a spreadsheet has already shortened that to `2` or `2.00`, it's read as two dollars. The tables' and the policy's numbers are read by their value, so there `2.000` is 2.
- **A repeated check whose reference is written differently.** References are the same if they differ only in spaces of any kind around them, no-break ones too, in leading zeros, or in the capitals A to Z. So `001001` repeats `1001`, and `eft-7` repeats `EFT-7`. A check still counts twice if there's any other difference, as between `A01` and `A1`, `#1001` and `1001`, or `É1` and `é1`.

## Using the library

The library is src/flood/, and it reads no files itself. Add it to your own project, where DIR is this one:

    stet add DIR/src/flood pool/settlement

Then build the `Item`, `Policy` and `Tables` records yourself, or read them from text:

```stet
import pool/settlement { settle }
import pool/settlement/damage { read_items }
import pool/settlement/policy { read_policy }
import pool/settlement/tables { read_tables }

pub fn summary(items_csv: Str, policy_json: Str, tables_json: Str) -> Text {
  settlement = settle(read_items(items_csv), read_policy(policy_json), read_tables(tables_json))
  totals = settlement.totals()
  "{totals.paid} now, and {totals.held} after repairs"
}
```

`settlement.lines` has each item's `remedy`, `claimed`, `paid`, `held` and `cuts`, and each cut has a reason and an amount. `settlement.totals(:building)` adds up one coverage. `settlement.close()` closes a settlement that's in a `var`.

For earlier payments, pool/settlement/ledger has `read_payments(text)`, and `Ledger.new(payments)` for `Payment` records that you build yourself. Both return a `Ledger`, or refuse the list. `settlement.balance(ledger)` has `already_paid`, `due_now`, `still_held` and `overpaid`, and `settlement.balance(ledger, :building)` has them for one coverage. `statement(settlement, ledger)`, in pool/settlement/statement, lays it all out.

## What's proved, and what's tested

The proofs are about the library's arithmetic. They start at the `Item`, `Policy`, `Tables` and `Payment` records, and stop at the numbers that `settle`, `close`, `totals` and `balance` give. Apart from a few rules on what the readers return, reading your files, following the command's options and printing the statement are only tested. So a statement can be wrong if a row or a column wasn't read as you meant it, as when `spent` is headed `invoice`.

The claims are on those four functions, on `read_items`, `read_policy` and `read_tables`, on `Line` and `Ledger.new`, and in src/flood/laws.stet. The amounts that they compare with are defined in worth.stet, entitlement.stet, guarantees.stet and ledger.stet, and a copied row in damage.stet.

Proved, for every call of `settle`:
- It refuses a claim exactly if the tables' limits are unsound, the building's limit is above the most that the pool sells, an item's category isn't in the tables, or the total cost is too large to count. Limits are unsound if they overlap without nesting, mix the coverages or list an unknown category.
- It never panics, unless memory runs out. So none of its arithmetic overflows, and no cut is more than an item has left.

Proved, for each item of a settlement, before it's closed:
- It has its own line. The amounts paid, held and disallowed add up to the amount claimed, and none is negative.
- Repair is chosen exactly when it's possible and costs no more than replacement, and the amount claimed is the chosen remedy's cost.
- Wear, what wasn't spent, the basement rule and underinsurance each disallow exactly what steps 2 to 4 above say, to the cent. Limits and deductibles never raise what it's paid, or what's held for it.
- A new item has no wear, an item above the basement has no basement cut, and nothing is disallowed for underinsurance if the building is insured for its whole value.
- `not spent` is never more than the shortfall, and never takes any of the item's cash value. At actual cash value there's no such cut.
- A basement item gets nothing if its category is excluded there, and no more than its basement limit if it has one.
- Nothing is held for it if it's finished.
- If its wear is no more than the pool's waiver, nothing is held for it, and it has no `not spent` cut. At actual cash value, all of its wear is disallowed, whatever the waiver is.

Proved, for each coverage of a settlement, before it's closed:
- What's paid and held together is within every category limit, however they nest, and within the coverage's limit. For the building, it's never more than the most that the pool sells.
- The items' shares of the deductible add up to exactly one deductible, or to the whole remaining loss if that's smaller.
- What's paid and held together is exactly what steps 2 to 4 leave of the items, within the category limits, less the deductible, up to the policy's limit.
- What's payable now is worked out in just the same way, but counts each unfinished item at its cash value, unless its wear is waived.
- No other way of sharing the category limits among the items would pay more, now or in the end.
- The totals add up the lines, for one coverage or for both. So the whole claim's totals, paid and held, are exactly the two coverages' amounts together.

Proved, when an open claim is settled again with just one of these changes:
- Adding or raising a waiver never lowers what's payable now, or what's paid and held together. It pays sooner, but no more in the end, unless a finished item cost less than was claimed.
- Finishing some repairs never lowers what's payable now, whatever was spent, and releases at most what was held. If none of them cost less than was claimed, what's paid and held together doesn't change, so finishing every repair releases exactly what was held.

Both hold for each coverage's total, and not for each item, whose share of a deductible or a limit can shift. So either change can lower what another item is paid, and finishing one item may release less than was held for it, or nothing.

Proved, for closing:
- All that's held for each item is disallowed as lapsed. No amount paid changes, and nor does the amount disallowed for any other reason. It never panics.

Proved, for earlier payments:
- `Ledger.new` refuses them exactly if two rows have the same reference, coverage and kind, a coverage had more refunded than paid, or their total is too large to count. It never panics. Which references count as the same, whatever their spaces, zeros and capitals, is only tested.
- Each coverage's already paid, due now, still held and overpaid are exactly as defined above, whether the claim is open or closed. The whole claim's are the two coverages' added up.
- For each coverage, already paid, due now and still held, less overpaid, is exactly what its items are paid and held. None is negative, and nothing is overpaid while anything is due or still held.
- Once what's due is paid and listed, and that list isn't refused, nothing is due for the same settlement. What's still held and overpaid don't change.

Proved, for what the readers return. Each rule is checked whenever a file is read, and not for records that you build yourself:
- An item that has a cost above zero isn't claimed at zero, and no item's age is above 1000.
- No finished item has the same description, category, location, age and costs as an unfinished one.
- A building whose limit is above zero has a value above zero, and every limit in the tables has a category.

That other files are accepted, and read as they were written, is only tested. So are the rules on a heading that's almost `spent` and on a third digit after a point, by examples and with generated headings and numbers.

Only tested, by examples and against a plain model of each item's account:
- Each item's own share of a limit or a deductible, who gets the odd cents, the limit's name on a cut, and the order of the cuts. The generated claims have any tree of limits over up to four categories in each coverage, and up to twelve items.

Only tested, with two stray quotes at every pair of places in three whole rows: the list is refused, or keeps all its items or payments. Rows can still be lost with no warning if a quote opens in the header, which can swallow several, or if a row is also short of cells or there's a second pair of quotes. NOTES.md has those cases.

Only tested, mostly by examples: which reason a refusal gives and which file and line it names, reading the files, the command's options, the printed statement, the exit codes and using the library from another project.

Checked at run time: that `totals` and `balance` don't overflow, and that a record that you build yourself has no negative amount, no percentage above 100, no item without a cost, no amount spent on an unfinished item, and no payment of zero or with an empty reference. A failed check is a panic, and not a refusal that you can catch.
