# Notes

## Open questions
None.

## Rules that must always hold
1. After every line, we've reclaimed between zero and the purchase's tax, after its notes so far.
2. Once a year's sales are final, its purchases are reclaimed at the true share, whatever we estimated.
   A late invoice gets that in the year in which it's booked.
3. An asset is adjusted only within its adjustment period. A note or a late invoice isn't an
   adjustment, here or in rules 4 and 5.
4. An asset is adjusted only when the change passes the threshold, and then by that year's part of it,
   unless rule 9 lowers that.
5. A sale settles all of an asset's remaining years once, and nothing is adjusted after it.
6. A year's provisional claims, amendments and correction are each exactly the sum of their own lines,
   and each line names a purchase.
7. Entering a later year, a note or a late invoice never changes an earlier year's return. Closing a
   year never changes its provisional claims, or the lines of its notes and late invoices.
8. A purchase's last total is, to the cent, what it would be had the corrected tax been entered on time.
9. A sale never brings an extra claim of more than the tax charged on it, if that's given. That holds
   for its own line, and for a note or a late invoice that comes after it.
10. The command, and a caller who follows README.md, accept the same books.
11. A line's `uncapped`, or its amount if it has none, is what the line would be for without the cap.
    It has `uncapped` only if that differs from its amount.

## Other rules
- **One set of rules** covers all the books' years, so changing the threshold, the rounding or a period
  restates the settled ones, with no warning. A new period can be given as a new kind of asset.
- **A year's sales** are taken as given, so leave out any that your country excludes, such as sales of
  assets. If there were none at all, assets are adjusted by the estimate that stands in for the share.
- **Years count whole.** The year of purchase is a whole year of the period, even for a late invoice, and
  the year of a sale goes by the asset's use, like any other. For a change of use partway through a
  year, give a measured share for that year.
- **A change of use in the year of purchase** corrects the intended use: the provisional claim goes by
  the intended one, and the settlement by the real one. No threshold applies to a settlement.
- **An open year** has only provisional claims, notes and late invoices. Its changes of use and its sales
  of assets, with their caps, wait until it closes.
- **A sale** that doesn't pass the threshold closes the remaining years, for nothing. A sale or a change
  of use after an asset's period is accepted, and has no effect.
- **The cap** does nothing if the period has no years left after the sale. A later credit note can bring
  the sale's claim under the cap, and a debit note can bring it up to the cap. No total or limit counts
  `tax_charged` itself.
- **Rounding.** A purchase's running total is rounded to the nearest cent, with a half going up, and a
  line is the gap between two totals. So two years with the same change can differ by a cent.
- **Ids, kinds and notes' references** are compared exactly, so "van", "Van" and "van " are three purchases.
- **Headings.** A year's gives only its correction, so one that's headed "nothing to repay or claim" may
  still have amendments. A purchase's gives its tax after all its notes.
- **A table's row** may go on after its last column, with a note's tax and reference, then the whole of
  an id of over 100 bytes, and then "capped from". Only that id's own column is ever cut short.
- **The limit of two digits after the point** holds wherever the library's amounts and percentages are
  read from JSON, as in a return that a caller saved. An exponent's own digits don't count.
- **Refusals.** Only the first mistake is reported, and nothing is settled. Besides what README.md rules
  out, these are refused:
  - a year outside 0 to 9999, or a negative figure for an invoice's tax, a year's sales or `tax_charged`;
  - tax and debit notes that together come to more than 92,233,720,368,547,758.07, under which credit
    notes make no room;
  - a purchase, change of use, sale, booking or note that's dated outside the books' years, which
    therefore go back to the oldest asset that's still followed;
  - a change of use, sale, booking or note that's dated before its purchase;
  - a kind of asset with no period, and a sale or a later change of use of something that isn't an asset;
  - a change of use after the sale, and two changes in one year;
  - `tax_charged` on an exempt sale, even one that has no line;
  - a note that's dated before the booked year, is for zero, takes the tax so far below zero, or repeats
    a reference within its purchase.
