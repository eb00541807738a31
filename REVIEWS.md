# Reviews

## 2027-01-09, at a06d89a (the cap on a sale's extra claim)
**No bug found.**

### What I tried
- 4,000 random sets of books against a separate model in exact fractions, comparing the JSON, the
  table, `--year` and `--purchase`. They mixed caps, notes, late invoices, unsorted changes of use,
  ties, years without sales, and the years 0 and 9999. All 190,626 lines agreed, 1,949 of them capped.
- Over 100 odd inputs and options: exponents, extra decimals, the largest amounts, nulls, repeated
  and misspelled names, and ids with control, wide or right-to-left characters. Also books that were
  cut short, doubled, linked, piped or not UTF-8, the program's own output as input, and lost output.
- A caller in a new project. Books and returns survive a trip through JSON, and a saved return whose
  totals were altered is refused.
- Large books. A million purchases took up to 4 s, 500,000 notes on one purchase 1 s, and three assets
  with 9,999 changes of use each 0.5 s. A million 20-year assets took up to 17 s and 8 GB.

### For the owner to decide
Each starts from examples/wholesaler.json. None breaks SPEC.md, but each could hurt a user.

1. **A cap can hold money back with nothing to show it** (NOTES.md, question 1). Give the forklift
   `"booked": 2027` and `"tax_charged": 0`. Its only line is "late invoice, 0% to 79%, 4,020.00", though
   79% of 6,000 is 4,740.00. Neither the table nor the JSON mentions the cap anywhere. Likewise, with 720
   charged and a debit note of 1,000 in 2027, the note is "0% to 79%, 670.00", and no line is marked as
   capped. The amounts are right, but can't be checked from the report. Should such lines show the cap?
2. **A note that's listed ahead of another of the same year changes that one's line.** With 500 charged,
   the forklift's CN-1 (2027, -1,000) is for -670.00. Add CN-0 (2027, -2,000) before it, and CN-1 is for
   -790.00, with no warning. The year's total is the same in either order. That matters only if single
   lines are posted before the year ends. Is it enough to list new notes last?
3. **A point that's meant to separate thousands is read as a decimal point,** if the last digit is 0.
   `"tax_charged": "1.000"`, even in quotes, caps the sale at 1.00, and `"tax": "1.250"` is 1.25.
   `1250.505` and `"1,250.50"` are refused. Should a third decimal place always be refused?

The owner has already accepted these, and they still behave as NOTES.md and README.md say:
- Moving the forklift's sale back to 2025 restates that year from "repay 180.00" to "claim 900.00 more",
  and a threshold of 15 restates it to nothing, both with no warning.
- A second "audit " with a stray space is claimed again, and its rows look the same as the first's.
- With no sales in 2025 and an estimate of 100, the forklift claims 360.00 more for that year.
- With only the audit, and a credit note of 1,000 on it in 2026, that year is headed "nothing to repay
  or claim", though 700.00 is owed for the note.

## 2027-01-09, at afb65eb (a second review, of what the first left out)
**No bug found.**

### What I tried
- Old books on old builds. 1,500 random sets without `tax_charged` print byte for byte as they did before
  the cap (c4c2e12), in five forms of output. Another 1,500, without notes or late invoices, print as they
  did before those (ec897fe), but for `amendments` in JSON.
- Changing one thing, on 4,346 taxable sales, with caps at, a cent beside and far from the sale's amount.
  Every total was the lesser of the uncapped one, and the one for a cap of zero plus the cap. No note's line
  had the wrong sign or was for more than its tax. Shuffling or removing other purchases changed no line.
- About 100 odd inputs: a use or a sale in the wrong shape, names repeated through escapes, a repeated kind
  of asset, numbers that would wrap at 16, 32 or 64 bits, a byte-order mark, UTF-16 and very deep nesting.
- The command's surroundings: a reader or a writer that stalls for 130 s, non-blocking and named pipes,
  closed streams, a file size limit, signals, odd file names, and ids that look like options.
- Books of over 2 GiB were read, and reports of 4.7 GB had every line, as tables and as JSON.
- A caller in a new project, on large books. `stet prove deps` passes there.

### For the owner to decide
None breaks SPEC.md, but each could hurt a user. The first review's three questions are still open.

1. **Calling `history_of` for every purchase takes minutes on large books.** With ids from
   "INV-2024-0000000" up, a caller that looks each one up took 2 s for 50,000 purchases, 53 s for 200,000
   and 377 s for 400,000. Settling those 400,000 and going through `report.histories` gave the same sum in
   0.4 s. So I don't count it as a bug, but README.md speaks of a million purchases, and gives no warning.
   Should the lookup be fast, or is a warning enough?
2. **A caller that reads books with `json.decode` loses a misspelled field, with no warning.** Give the
   example's forklift `"tax_charge": 500`, and its sale claims 720.00 in place of 500.00. Write `"sale"` for
   `"sold"`, and it's never sold. The command refuses unknown names, as NOTES.md says, but only because it uses
   `json.decode_strict`, which nothing tells a caller to do. Should README.md say so?
3. **Zeros that stand in for sales not yet known close the year.** Give the example's 2027
   `"sales": {"taxable": 0, "exempt": 0}`, as a blank row of a spreadsheet might. "2027: still open" becomes
   "2027: repay 6,000.00", with "The true share is 78%", which is only the estimate. That follows the accepted
   rule for a year with no sales. Should such a return say that it had none?
4. **A repeated option drops the earlier one, with no warning.** `--year 2025 --year 2026` prints only
   2026, and exits with 0. `--purchase` does the same. Should that be refused, as two files are?
