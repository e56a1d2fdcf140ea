# Reviews

## 2027-01-07, after the waiver was added
No wrong amount, lost item or panic was found, beyond the gaps that the notes already name. There's one small bug.

### What was tried
- 6,000 generated claims through the built command, against a separate model written from README.md and NOTES.md. They had nested and equal limits, waivers, spending, closing and payments, and amounts from a few cents to near the largest. Every item's line and every balance matched, to the cent.
- Odd numbers, headers, encodings and line endings; blank, short and repeated rows; repeated and unknown JSON fields; a file given twice over, or as the wrong operand; and two stray quotes at every pair of cell edges in a header and three rows.
- Links, pipes, a file cut short, a full disk, odd command lines, and the library from another project.
- A million tied items (4 s, 736 MB), a million payments (1 s), and 10,000 items under 500 nested limits (2 s).

### Bugs
1. **`--close` is accepted twice.** This changes no amount.
   - Input: `tmp/main example/tables.json example/policy.json example/items.csv --close --close`
   - Right answer: exit 2 and no statement, since NOTES.md says "An option that's given twice is a wrong command line."
   - What it did: it printed the closed claim's statement, and exited with 0.

### For the owner to decide
Each of these prints a statement with no warning. They use the example's files unless they say otherwise. README.md or NOTES.md names the first five.

1. **A column headed `Spent` is ignored, so the pool overpays.** `Hall walls,drywall,ground_floor,20,10000,14000,yes,7000` is paid 3,750.00 under `spent`. It's paid 6,000.00 under `Spent`, `SPENT`, or `spent` with a no-break space after it. The same slip in any other column's name is refused. Should this one be?
2. **A waiver also lets off what wasn't spent, on items that never had wear held or paid.** This is NOTES.md's open question. The ticket speaks only of unfinished items. With the contents at `replacement_cost`, 50 rows of `Lamp,furniture,ground_floor,5,,200,yes,0` are paid 4,500.00 without a waiver, and 9,500.00 with a waiver of 100. Rule 13 can't be kept otherwise, as long as each run stands alone.
3. **A slip in a reference counts a check twice, or undoes it.** `001001,building,payment,2000` and then `1001,building,payment,2000`, as when a spreadsheet drops the zeros, leave 2,000.00 due for the building in place of 4,000.00. And `9999,building,refund,4500` is taken off the building's payments though no check 9999 was written, so 4,500.00 is due again.
4. **A quote that opens in the header can swallow more than the one item in rule 11's example.** These payments are read as none, so all 10,500.00 is due again. Two items are lost in the same way. The owner accepted this case for "an only row". Rule 11's other two cases each lose a row, as it says.

       reference,coverage,kind,amount,"note
       1001,building,payment,6000,x
       1002",contents,payment,4500,x

5. **A closed claim can be paid again,** as the owner has already accepted. Pay the example's 10,500.00 and close it. Then mark the Hall walls finished, and 3,000.00 is due, even with `--close`.
6. **A file that's cut short in its last amount is read as whole.** If example/payments.csv ends at `1001,contents,payment,50`, then 8,450.00 is due in place of 4,000.00. Only the missing line break shows it, and CSV needn't end with one.
7. **Some unlikely numbers are taken as written.** An `insurance_to_value_percent` of `0.8`, meant as 80%, ends the underinsurance, and 13,000.00 is payable in place of 10,500.00. A repair cost of `1.500` is read as 1.50, though it has three decimal places, so a 4,000.00 sofa is "repaired" for that.
