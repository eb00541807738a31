# Notes

## Open questions
SPEC.md doesn't settle these, and countries answer most of them differently. Each says what the
program does.

1. **Does the threshold apply to a sale?** Yes. SPEC.md says that an asset is adjusted *only* when
   the change passes it. A sale that doesn't pass it still closes the remaining years, for nothing.
2. **Is the year of a sale one of the "remaining years"?** No. That year goes by the asset's use,
   like any other, and the sale settles the years after it.
3. **What does the threshold measure?** Percentage points between a year's share and the share that
   was settled for the year of purchase. A change of exactly the threshold doesn't pass it.
4. **When does an adjustment period begin?** With the year of purchase, which counts as a whole year.
5. **Which are the "country's percentages"?** The threshold and the rounding of the true share. Tax
   rates aren't asked for, since each purchase gives the tax on its invoice.
6. **What's the true share of a year with no sales at all?** The estimate stands, and assets are
   adjusted by it. So an estimate of 100% for an idle year claims more on every mixed-use asset. The
   alternative is to keep the last true share, or to refuse the year.
7. **Are ids that look alike the same purchase?** No. Ids and kinds are compared exactly, so "van",
   "Van" and "van " are three purchases. An invoice entered again with a stray space is claimed twice,
   and the table shows both rows alike. The alternative is to refuse ids that differ only in case,
   outer spaces or invisible characters, which would also refuse real ids such as "a1" and "A1".
8. **What if the country changes its rules?** One set covers all the books' years, so changing the
   threshold, the rounding or a period restates the settled ones, with no warning. The alternative is
   to give rules by year. For now, a new period can be given as a new kind of asset.
9. **Where does a late entry go?** A purchase, a change of use or a sale that's dated in a settled year
   restates the returns from that year on, with no warning, and no line shows the difference from
   what was filed. The alternative is to take the filed returns too, and correct them in the open year.

## Rules that must always hold
1. We never reclaim more on a purchase than the tax that we paid on it, and never repay more than we
   reclaimed.
2. Once a year's sales are final, its purchases are reclaimed at the true share, whatever we estimated.
3. An asset is adjusted only within its adjustment period.
4. An asset is adjusted only when the change passes the threshold, and then by that year's part of it.
5. A sale settles all of an asset's remaining years once, and nothing is adjusted after it.
6. A year's repayment or extra claim is exactly the sum of its lines, and each line names a purchase.
7. Entering a later year never changes a year that we've already settled, and closing a year never
   changes the provisional claims that we made during it.

## Other rules
- A purchase's running total is rounded to the nearest cent, with a half going up, and a line is the
  gap between two totals. So two years with the same change can differ by a cent.
- A change that passes the threshold is adjusted in full, and not just by the part above it.
- A use holds for a whole year. For a change partway through one, give a measured share for that year.
- A change of use in the year of purchase corrects the intended use: the provisional claim goes by the
  intended one, and the settlement by the real one. No threshold applies to a settlement.
- An open year has only provisional claims. Its sales of assets and changes of use wait until it closes.
- A sale or a change of use after an asset's period is accepted, and has no effect.
- A taxable sale's extra claim isn't capped at the tax charged on that sale, as it is in some countries.
- A year's sales are taken as given, so leave out any that your country excludes, such as sales of assets.
- Every purchase, change of use and sale has to be in one of the books' years. So the books go back to
  the oldest asset that's still followed.
- These are refused too: a repeated or blank id, a kind of asset with no period, a sale or a change of
  use before the purchase, a change of use after the sale, two changes in one year, a sale or a later
  change of something that isn't an asset, and a JSON name that isn't known. Only the first mistake
  is reported, and nothing is settled.
- In a table, an id of over 100 bytes is cut short in its column, and given in full at the row's end.
- Tax and sales can't be negative. Enter a credit note by lowering the purchase's tax, which restates
  its earlier years.
- Years run from 0 to 9999, and all the purchases' tax together can be at most 92,233,720,368,547,758.07.
