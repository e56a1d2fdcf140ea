# Reviews

## 2027-01-07, after the waiver was added
No wrong amount, lost item or panic was found, beyond the gaps that the notes already name. There's one small bug.

### What was tried
- 6,000 generated claims through the built command, against a separate model written from README.md and NOTES.md. They had nested and equal limits, waivers, spending, closing and payments, and amounts from a few cents to near the largest. Every item's line and every balance matched, to the cent.
- Odd numbers, headers, encodings and line endings; blank, short and repeated rows; repeated and unknown JSON fields; a file given twice over, or as the wrong operand; and two stray quotes at every pair of cell edges in a header and three rows.
- Links, pipes, a file cut short, a full disk, odd command lines, and the library from another project.
- A million tied items (4 s, 736 MB), a million payments (1 s), and 10,000 items under 500 nested limits (2 s).

### Bugs
1. **`--close` is accepted twice.** This changes no amount.
   - Input: `tmp/main example/tables.json example/policy.json example/items.csv --close --close`
   - Right answer: exit 2 and no statement, since NOTES.md says "An option that's given twice is a wrong command line."
   - What it did: it printed the closed claim's statement, and exited with 0.

### For the owner to decide
Each of these prints a statement with no warning. They use the example's files unless they say otherwise. README.md or NOTES.md names the first five.

1. **A column headed `Spent` is ignored, so the pool overpays.** `Hall walls,drywall,ground_floor,20,10000,14000,yes,7000` is paid 3,750.00 under `spent`. It's paid 6,000.00 under `Spent`, `SPENT`, or `spent` with a no-break space after it. The same slip in any other column's name is refused. Should this one be?
2. **A waiver also lets off what wasn't spent, on items that never had wear held or paid.** This is NOTES.md's open question. The ticket speaks only of unfinished items. With the contents at `replacement_cost`, 50 rows of `Lamp,furniture,ground_floor,5,,200,yes,0` are paid 4,500.00 without a waiver, and 9,500.00 with a waiver of 100. Rule 13 can't be kept otherwise, as long as each run stands alone.
3. **A slip in a reference counts a check twice, or undoes it.** `001001,building,payment,2000` and then `1001,building,payment,2000`, as when a spreadsheet drops the zeros, leave 2,000.00 due for the building in place of 4,000.00. And `9999,building,refund,4500` is taken off the building's payments though no check 9999 was written, so 4,500.00 is due again.
4. **A quote that opens in the header can swallow more than the one item in rule 11's example.** These payments are read as none, so all 10,500.00 is due again. Two items are lost in the same way. The owner accepted this case for "an only row". Rule 11's other two cases each lose a row, as it says.

       reference,coverage,kind,amount,"note
       1001,building,payment,6000,x
       1002",contents,payment,4500,x

5. **A closed claim can be paid again,** as the owner has already accepted. Pay the example's 10,500.00 and close it. Then mark the Hall walls finished, and 3,000.00 is due, even with `--close`.
6. **A file that's cut short in its last amount is read as whole.** If example/payments.csv ends at `1001,contents,payment,50`, then 8,450.00 is due in place of 4,000.00. Only the missing line break shows it, and CSV needn't end with one.
7. **Some unlikely numbers are taken as written.** An `insurance_to_value_percent` of `0.8`, meant as 80%, ends the underinsurance, and 13,000.00 is payable in place of 10,500.00. A repair cost of `1.500` is read as 1.50, though it has three decimal places, so a 4,000.00 sofa is "repaired" for that.

## 2027-01-07, a second look
No new bug was found. `--close --close` is still accepted.

### What was tried
- 600 generated claims, each carried from its first check to its last: one item finished at a time, for any amount spent, with every check listed and the waiver sometimes raised on the way. In some 5,300 runs nothing was overpaid, and nothing was due twice, even with the items reordered. The release build printed the same statements.
- About 60 odd JSON values: each way of miswriting `in_basement`, nulls, quoted numbers, huge exponents and names repeated through an escape. Each was refused, or read as written. So were words such as `N/A` in a cost or in `finished`, and 20 more command lines. A closed output exits with 3.
- Two stray quotes among cells that are properly quoted, with the columns in any order. Of 1.4 million placings, about 4,200 were valid CSV with a row missing. All of those that README.md's rule doesn't catch were run, with a fifth of the rest. Two lost a payment. Both needed a cell of just `","`, which is rule 11's second case.
- Who gets the odd cents among up to 200,000 tied items, and the order of the cuts under up to 3,000 limits on the same categories. Both are as NOTES.md says.
- Spreadsheets with 16,384 columns (under 3 s) or a million blank rows, 10,000 categories that each have a limit (4 s), and descriptions with line breaks or wide letters. Every line is padded to the longest description, so one of 5,000 letters among 100,000 items makes a statement of 512 MB (2 s, 1 GB of memory).
- From another project: README.md's example, records written as JSON or CSV and read back, closing twice, and the largest cost, age and payment together. A caller can't change a line's amounts, or build a `Ledger` unchecked.

### For the owner to decide
These are beside the seven above. Each gives an answer with no warning, and uses the example's files unless it says otherwise. README.md or NOTES.md names the gaps behind the first four.

1. **Adding a waiver makes money due on claims that are already closed.** Pay the example's 10,500.00 and close it. Add a waiver of 2000 to the tables, and run it again with `--close`: 1,500.00 of the Furnace's lapsed wear is due. The case that was accepted needs someone to mark a repair finished. This one needs no change to the claim's own files, and every policy shares the tables. Should an old claim keep the tables that it was settled under?
2. **An item's Held isn't what finishing it pays.** With the contents at `replacement_cost`, take `Sofa,furniture,ground_floor,8,,500,no` and `Bed,furniture,ground_floor,8,,1000,no`. The statement holds 333.33 for the Sofa, but finishing it makes only 200.00 payable, and the rest moves to the Bed. The totals are right, but the homeowner's statement doesn't say that only they are promised.
3. **A repair cost of 0 in an `Item` that a caller builds wipes out the item.** With that for the 4,000.00 Sofa, it's "repaired" for 0.00, and 8,500.00 is payable in place of 10,500.00. The command refuses the same row.
4. **A no-break space hides a repeated check.** `1001,building,payment,2000`, and the same row with a no-break space after `1001`, look alike but both count. So 6,500.00 is due in place of 8,500.00. With a plain space, the list is refused.
5. **An item that's listed twice is paid twice.** If the Hall walls' row is copied to mark it `yes`, and the old row is left in, 18,000.00 is payable in place of 13,500.00, and its 3,000.00 is still held too. Two alike items are a fair claim, so a warning may suit better than a refusal.
6. **A thousands comma gets through if the row also leaves off its last cell.** Under `reference,coverage,kind,amount,note`, the row `1001,building,payment,2,000` is a check for 2.00, so 10,498.00 is due in place of 8,500.00. Either slip alone is refused.
7. **Three more unlikely values are taken as written.** A year for an age, as in the Sofa's `2022`, takes the most wear, and 9,300.00 is payable in place of 10,500.00. A `building_value` of 0 ends the underinsurance (13,000.00). A limit whose `categories` are `[]` limits nothing (12,000.00, for the valuables).
8. **A file whose lines end in U+0085 or U+2028 is all header,** if its last column is an ignored one. Payments of that kind are read as none, so all 10,500.00 is due again. Few programs write such files, and lines that end in a lone CR are refused.
