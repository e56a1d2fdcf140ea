# Notes

## Open questions
SPEC.md is a brief, so these are decided here until the owner says otherwise.
- **Is a zero-width space one of the "spaces of any kind" around a reference?** Taken as yes, for U+200B and U+FEFF, though Unicode doesn't call them white space. Nobody can see one, so a check would count twice with nothing to show why. Other invisible characters still tell two references apart.

## Rules that must always hold
1. Every cent that I claim for an item is paid, held back or disallowed, and none of those is negative.
2. An item under several nested limits respects them all, and the policy's limit too.
3. My item is repaired whenever that's possible and costs no more than replacing it.
4. Each deductible is taken once, and only from its own coverage.
5. Nothing is paid or held for a basement item that the pool excludes.
6. When all my repairs are finished, I get exactly what was held back, if my claim is open and no newly finished item cost less than was claimed. Otherwise I get at most that.
7. Wear, the basement rule, underinsurance and the limits take no more from me than they have to.
8. Once its files are read, my claim is settled unless the tables are unsound, my building limit is above the most that the pool sells, an item's category is unknown or the total is too large to count. What I spent, and my earlier payments, are checked as they're read, and refused only for the causes in README.md.
9. What's paid and held for my building is never more than the most that the pool sells.
10. A row of my list that has a cost above zero is never claimed at zero.
11. One pair of stray quotes, in rows that have all their cells, never joins two of my items or payments into one. A row can still be lost with no warning in these three cases, which the owner has accepted.
    - The first row is also short of cells. Under `…,room,notes`, a row that ends `no,"` swallows one that ends `no,",wet`.
    - A second pair of quotes hides a comma. Under `…,room,owner,notes`, a row that ends `no,",","` swallows one that ends `no,Den,",wet`.
    - A quote opens in the header, and closes in an earlier column of the last row. That swallows every row, so it can lose several. A header that ends `,"room` swallows an only row that begins `TV 55",`, and the claim is settled with no items.
12. Spending less than I claimed costs me no more than the shortfall, and never an item's cash value. Spending more adds nothing.
13. Finishing a repair, whatever I spent, or closing my claim never lowers what's payable now.
14. Closing my claim disallows all that's held, and changes no amount paid.
15. For each coverage, what I've already been paid, what's due now and what's still held, less what's overpaid, is exactly what my items are paid and held.
16. Once what's due is paid and listed, settling the same items again leaves nothing due, and no more overpaid than before.
17. A payment changes no item's line, and nothing under the other coverage. The payments' order doesn't matter.
18. Nothing is held for an item whose wear is no more than the pool's waiver.
19. Under either coverage, what's payable now with a waiver is never less than it is without one.
20. What I spent is never ignored because of capitals or extra words in its heading.
21. No item of my list is settled as both finished and unfinished. Two rows are one item if they're alike by README.md's rule.
22. No check counts twice because of capitals, leading zeros or spaces around its reference.

## Other rules
- Underinsurance reduces building items only.
- An item's amount claimed is the cost of the remedy that's chosen. Its share of a deductible counts as disallowed.
- A deductible comes after the category limits and before the policy's limit. So a large enough loss is paid the policy's whole limit, but a claim for one category alone is paid at most that category's limit less the deductible.
- Repairs wear as replacements do, and what's held is the wear. Where the policy covers actual cash value, wear is disallowed and nothing is held.
- The waiver is compared with each item's own wear, rounded to the cent, before the basement rule or any later cut. A cent more, and all of that wear is held. Wear at actual cash value is never waived.
- Nothing is `not spent` on a finished item whose wear is within the waiver, since that cut would lower what was payable before it was finished, against rule 13. With a waiver of 100, a lamp that's claimed at 200, with 100 of wear, keeps all 200 even if it cost 120. That goes for an item that's finished when it's first listed, too.
- A limit comes out of what's held first, and a deductible out of what's paid now first. So a coverage's payment now is what it would be if unfinished items were insured at cash value, apart from those whose wear is waived.
- Items share a limit's cut or a deductible in proportion to the amounts that it comes out of. Odd cents go to the largest remainders, and then to the earlier item.
- Two limits on the same categories are applied in the order that the tables list them.
- What's held is a promise for each coverage's total, as in rule 6, and not for each item. Finishing one item can shift the items' shares of a deductible or a limit, so it may release nothing, but it never lowers the total that's payable now.
- Waived wear shares in a deductible or a limit like any money that's payable now. So a waiver can lower what another item is paid now, though never its coverage's total.
- Nothing records a closing. A repair that's marked finished afterwards is paid on the next run, up to what had lapsed.
- Wear, the required insurance and each item's underinsurance are rounded to the nearest cent, with half a cent rounding up.
- A policy has to list both coverages. For one that wasn't bought, write a limit of 0.
- The tables are refused if two limits overlap without nesting, if a limit has both building and contents categories, or if it lists a category that doesn't exist.
- A zero beside a real cost is only refused when a list is read. In an `Item` that a caller builds, it's a free remedy, since `none` says that it can't be done.
- One bad item refuses the whole claim, and so does a total cost above $92,233,720,368,547,758.07. The same goes for one bad payment, and for the payments' total.
- The payments' total is of the `payment` rows of both coverages, and refunds are neither added to it nor taken off. If listing a check takes it over the limit, the list is refused, even though that check was due.
- In README.md's rule on stray quotes, a line break is an LF or a CR, even one by itself. The header's ignored and unnamed columns count towards its commas.
- An unknown JSON field is refused. The items need each of their seven columns once, and the payments each of their four, in any order. Other columns are ignored, even if they share a name.
- A refund needn't have the reference of a payment. It's only compared with its coverage's total.
- The spaces around a reference are Unicode's white space, which includes line breaks, and the zero-width spaces U+200B and U+FEFF. They come off before the leading zeros do, so `0 1` isn't `1`. Around any other cell, only plain spaces and tabs are left out.
- A second `--payments` is a wrong command line, so all of a claim's payments have to be in one file. `--close` may be given twice.
