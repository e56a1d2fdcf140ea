# Notes

There are no open questions.

## Rules that must always hold
1. Every cent that I claim for an item is paid, held back or disallowed, and none of those is negative.
2. An item under several nested limits respects them all, and the policy's limit too. What's paid and held for my building is never more than the most that the pool sells.
3. My item is repaired whenever that's possible and costs no more than replacing it.
4. Each deductible is taken once, and only from its own coverage.
5. Nothing is paid or held for a basement item that the pool excludes.
6. Wear, the basement rule, underinsurance and the limits take no more from me than they have to.
7. Spending less than I claimed costs me no more than the shortfall, and never an item's cash value. Spending more adds nothing.
8. Finishing a repair never lowers what's payable now, whatever I spent. When all my repairs are finished, I get exactly what was held back, if my claim is open and no newly finished item cost less than was claimed. Otherwise I get at most that. This is a promise for each coverage's total. Items' shares of a deductible or a limit can shift, so finishing one item may release nothing.
9. Closing my claim disallows all that's held, and changes no amount paid, so it never lowers what's payable now.
10. Nothing is held, or disallowed as `not spent`, for an item whose wear is no more than the pool's waiver. That goes for one that's finished when it's first listed, too. A waiver never lowers what's payable now under either coverage, though waived wear shares in a deductible or a limit, and so can lower what another item is paid.
11. For each coverage, what I've already been paid, what's due now and what's still held, less what's overpaid, is exactly what my items are paid and held. Once what's due is paid and listed, settling the same items again leaves nothing due, and no more overpaid than before.
12. A payment changes no item's line, and nothing under the other coverage. The payments' order doesn't matter.
13. Once its files are read, my claim is settled unless the tables are unsound, my building limit is above the most that the pool sells, an item's category is unknown or the total is too large to count. What I spent, and my earlier payments, are checked as they're read, and refused only for the causes in README.md.
14. A row of my list that has a cost above zero is never claimed at zero.
15. One pair of stray quotes, in rows that have all their cells, never joins two of my items or payments into one. The owner has accepted the three ways to lose a row that are in README.md's known limits.
16. What I spent is never ignored because of capitals or extra words in its heading.
17. No item of my list is settled as both finished and unfinished. Two rows are one item if they're alike by README.md's rule.
18. No check counts twice because of capitals, leading zeros or spaces around its reference.

## Other rules
- Wear, the required insurance and each item's underinsurance are rounded to the nearest cent, with half a cent rounding up. Wear is rounded before it's compared with the waiver.
- A limit comes out of what's held first, and a deductible out of what's paid now first. So a coverage's payment now is what it would be if unfinished items were insured at cash value, apart from those whose wear is waived.
- Items share a limit's cut or a deductible in proportion to the amounts that it comes out of, and each share counts as disallowed. Odd cents go to the largest remainders, and then to the earlier item.
- Two limits on the same categories are applied in the order that the tables list them.
- The most that can be counted is $92,233,720,368,547,758.07. For the payments, that limits the `payment` rows of both coverages, with refunds neither added nor taken off. It applies even to a check that was due.
- A refund needn't have the reference of a payment. It's only compared with its coverage's total.
- Plain spaces and tabs around a cell or a heading are left out. Headings are then matched exactly, so `Category` is an ignored column, and ignored columns may share a name. A column's name with a line break beside it isn't read, but does count as a repeat of that column.
- In README.md's rule on stray quotes, a line break is an LF or a CR, even one by itself. The header's ignored and unnamed columns count towards its commas.
- In README.md's rule on a copied row, descriptions are compared exactly, and numbers by value. What was spent, and ignored columns, don't count.
- The spaces around a reference are Unicode's white space, which includes line breaks and no-break spaces, and the zero-width spaces U+200B and U+FEFF. Other invisible characters tell two references apart. The spaces come off before the leading zeros do, so `0 1` isn't `1`.
- A second `--payments` is a wrong command line, so all of a claim's payments have to be in one file. `--close` may be given twice.
