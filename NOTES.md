# Notes

## Open questions
None.

## Rules that must always hold
1. After every line, we've reclaimed between zero and the purchase's tax, after its notes so far.
2. Once a year's sales are final, its purchases are reclaimed at the true share, whatever we estimated.
   A late invoice gets that in the year in which it's booked.
3. An asset is adjusted only within its adjustment period. A note or a late invoice isn't an
   adjustment, here or in rules 4 and 5.
4. An asset is adjusted only when the change passes the threshold, and then by that year's part of it,
   unless rule 9 lowers that.
5. A sale settles all of an asset's remaining years once, and nothing is adjusted after it.
6. A year's provisional claims, amendments and correction are each exactly the sum of their own lines,
   and each line names a purchase.
7. Entering a later year, a note or a late invoice never changes an earlier year's return. Closing a
   year never changes its provisional claims, or the lines of its notes and late invoices.
8. A purchase's last total is, to the cent, what it would be had the corrected tax been entered on time.
9. A sale never brings an extra claim of more than the tax charged on it, if that's given. That holds
   for its own line, and for a note or a late invoice that comes after it.
10. The command, and a caller who follows README.md, accept the same books.
11. A line's `uncapped`, or its amount if it has none, is what the line would be for without the cap.
    It has `uncapped` only if that differs from its amount.

## Other rules
- The threshold applies to a sale too. One that doesn't pass it closes the remaining years, for nothing.
- The year of a sale goes by the asset's use, like any other, and the sale settles the years after it.
- The threshold is measured from the share that was settled for the year of purchase.
- The year of purchase counts as a whole year of the adjustment period, even for a late invoice.
- Tax rates aren't asked for, since each purchase gives the tax on its invoice.
- In a year with no sales at all, the estimate stands as the true share, and assets are adjusted by it.
  Only that year's return says so. An open year doesn't have `no_sales`.
- Ids, kinds and notes' references are compared exactly, so "van", "Van" and "van " are three purchases.
- One set of rules covers all the books' years, so changing the threshold, the rounding or a period
  restates the settled ones, with no warning. A new period can be given as a new kind of asset.
- A year's heading gives only its correction. Its amendments are apart from that, so a year that's
  headed "nothing to repay or claim" may still have some.
- A purchase's heading gives its tax after all its notes.
- A purchase's running total is rounded to the nearest cent, with a half going up, and a line is the
  gap between two totals. So two years with the same change can differ by a cent.
- A change that passes the threshold is adjusted in full, and not just by the part above it.
- A use holds for a whole year. For a change partway through one, give a measured share for that year.
- A change of use in the year of purchase corrects the intended use: the provisional claim goes by the
  intended one, and the settlement by the real one. No threshold applies to a settlement.
- An open year has only provisional claims, notes and late invoices. Its sales of assets and changes of
  use wait until it closes.
- A sale or a change of use after an asset's period is accepted, and has no effect.
- A taxable sale's line is for its usual amount, or for its `tax_charged` if that's less. The threshold
  goes first, and the yearly use of the sale's own year isn't capped. Without `tax_charged` there's no cap.
- A line that the cap didn't change has no `uncapped`, even if it's exactly at the cap, or if its total is
  lower for an earlier line's cap.
- A note after a sale works the cap out again on the corrected tax. So a credit note can bring the sale's
  claim under the cap, and a debit note can bring it up to the cap, but not past it.
- A late invoice that's booked after its sale's year counts the sale at its capped amount.
- The cap does nothing while the sale's year is open, or if the period has no years left after it.
- `tax_charged` may be zero, and no total or limit counts it. It's refused if it's negative, and on any
  exempt sale, even one that has no line.
- A year's sales are taken as given, so leave out any that your country excludes, such as sales of assets.
- Every purchase, change of use and sale has to be in one of the books' years. So the books go back to
  the oldest asset that's still followed.
- These are refused too: a repeated or blank id, a kind of asset with no period, a sale or a change of
  use before the purchase, a change of use after the sale, two changes in one year, a sale or a later
  change of something that isn't an asset, and a JSON name that isn't known. Only the first mistake
  is reported, and nothing is settled.
- So are a booked year before the purchase or outside the books; a note before the purchase or its
  booked year, or outside the books; a note of zero, or one that takes the tax so far below zero; and a
  reference that's blank, or repeated within one purchase.
- In a table, a note's tax and reference come after the last column, and are never cut short.
- In a table, an id of over 100 bytes is cut short in its column, and given in full at the row's end.
  Only "capped from" comes after it.
- An invoice's tax and a year's sales can't be negative.
- The limit of two digits after the point holds wherever the library's amounts and percentages are read
  from JSON, as in a return that a caller saved. An exponent's own digits don't count.
- Years run from 0 to 9999. All the purchases' tax and debit notes together can be at most
  92,233,720,368,547,758.07, and credit notes make no room under that.
