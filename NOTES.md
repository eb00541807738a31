# Notes

## Open questions
SPEC.md names no country, and countries answer these differently. Each says what the program does.

1. **Does the threshold apply to a sale?** Yes. SPEC.md says that an asset is adjusted *only* when
   the change passes it. A sale that doesn't pass it still closes the remaining years, for nothing.
2. **Is the year of a sale one of the "remaining years"?** No. That year goes by the asset's use,
   like any other, and the sale settles the years after it.
3. **What does the threshold measure?** Percentage points between a year's share and the share that
   was settled for the year of purchase. A change of exactly the threshold doesn't pass it.
4. **When does an adjustment period begin?** With the year of purchase, which counts as a whole year.
5. **Which are the "country's percentages"?** The threshold and the rounding of the true share. Tax
   rates aren't asked for, since each purchase gives the tax on its invoice.
6. **What's the true share of a year with no sales at all?** The estimate stands.

## Rules that must always hold
1. We never reclaim more on a purchase than the tax that we paid on it, and never repay more than we
   reclaimed.
2. Once a year's sales are final, its purchases are reclaimed at the true share, whatever we estimated.
3. An asset is adjusted only within its adjustment period.
4. An asset is adjusted only when the change passes the threshold, and then by that year's part of it.
5. A sale settles all of an asset's remaining years once, and nothing is adjusted after it.
6. A year's repayment or extra claim is exactly the sum of its lines, and each line names a purchase.
7. Entering a later year never changes a year that we've already settled.
