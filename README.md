# Reclaimed Tax Revisited
A business with both taxable and exempt sales may reclaim only part of the value-added tax on its
purchases, and has to estimate that part during the year. This library settles each year's true
share, and then follows buildings and equipment through years of changing use and their sale. It
returns each year's repayment or extra claim, traced to purchases. A small command drives it.

## The command
    stet build src/reclaim/main.stet -o tmp/reclaim
    tmp/reclaim examples/wholesaler.json                      # every year's return
    tmp/reclaim examples/wholesaler.json --purchase forklift  # one purchase's history
    tmp/reclaim examples/wholesaler.json --year 2026          # one year's return

The last of those prints:

    2026: repay 5,280.00
    Claimed 0.00 during the year, on an estimate of 55%. The true share is 78%.
    year  purchase   reason              from    to     amount       total
    2026  forklift   yearly use           70%   78%       0.00    4,020.00
    2026  forklift   sale, 2 years left   70%  100%     720.00    4,740.00
    2026  warehouse  yearly use           90%   60%  -6,000.00  174,000.00

An amount is reclaimed if it's positive and repaid if it's negative, and `total` is all that's been
reclaimed on that purchase so far. The forklift's 8 points don't pass the threshold of 10, so its
line is for nothing. Add `--json` to print JSON, and give `-` to read standard input. The exit code
is 1 if the books are refused or lack what you asked for, 2 for a wrong option or a file that can't
be read, and 3 if output was lost. If its reader stops early, as `head` does, SIGPIPE ends it (141).

## The books
[examples/wholesaler.json](examples/wholesaler.json) has every field. Amounts and percentages have up
to two decimal places.

| Field | Meaning |
|-|-|
| `rules.rounding` | How the true share is rounded: to 0, 1 or 2 `places`, in the `direction` `up`, `nearest` or `down` |
| `rules.threshold` | The percentage points by which an asset's share has to change. Exactly that many isn't enough |
| `rules.periods` | The adjustment period for each kind of asset, in years, counting the year of purchase |
| `years[].year` | The tax years, in order and with no gaps |
| `years[].estimate` | The share used during the year. After the first year, it defaults to the last true share |
| `years[].sales` | The final `taxable` and `exempt` sales. Leave it out while the last year is still open |
| `purchases[]` | A unique `id`, the `year`, the `tax` paid and the `use` |
| `….use` | `"taxable"` (100%), `"exempt"` (0%), `"mixed"` (the year's share) or `{"measured": 60}` |
| `….asset` | Its kind, if it's a long-lived asset |
| `….use_changes` | Each `year` in which its `use` changed |
| `….sold` | The `year` of an asset's sale, and its `treatment`, `taxable` or `exempt` |

## How it's worked out
1. **Provisional.** A purchase reclaims its use's share of its tax, with the estimate for mixed use.
2. **Settlement.** The true share is taxable sales ÷ all sales. The claim is corrected to that.
3. **Yearly use.** In each later year of an asset's period, its share is compared with the settled
   one. If the change passes the threshold, the adjustment is tax × change ÷ period.
4. **Sale.** The years after the sale count as 100% if it was taxable and 0% if it was exempt. They
   are adjusted in the same way, all at once, in the year of the sale.

Countries differ in the details, so check the choices in [NOTES.md](NOTES.md) against yours.

## The library
In your own Stet project, run `stet add THIS_FOLDER acme/reclaim`, with any scope in place of `acme`,
and write `import acme/reclaim`. [reclaim.stet](reclaim.stet) has all that it offers.

`reclaim.settle(books)` takes a `Books` and returns a `Report`, or fails with a `Problem`. The report
has a return for each year and a history for each purchase. The library reads no files and keeps no
state. [examples/van.stet](examples/van.stet) is a short program that calls it.

## What's proved
**Which books are accepted** (src/validity.stet has the exact statement):
- `settle` returns a report for all good books, and refuses all others. Good books have their years
  in order, with a first estimate and only the last one open, and none of the mistaken purchases that
  NOTES.md lists. Their tax adds up to no more than an amount can hold.
- It always ends and never panics, so no total overflows.

**Every report** (src/guarantees.stet):
- A purchase's lines are in date order, and after each one, the total reclaimed is between zero and
  the tax paid on it.
- Each true share is the ratio of that year's sales, rounded by the supplied rule. Each purchase is
  claimed on the estimate and, once its year is closed, settled at the true share, to the nearest cent.
- No line is dated outside its purchase's adjustment period, or after its sale.
- Each later closed year of the period, up to any sale, has one line. An adjustment is for nothing
  unless the change passes the threshold, and then it's less than a cent from the formula above.
- Once its year is closed, a sale has exactly one line for all the period's remaining years, if there
  are any. That's the asset's last line.
- Every line shows the right purchase, year, reason, old and new shares, and years covered.
- Rounding never drifts. Each running total is the exact sum of the formula over the purchase's lines
  so far, to the nearest cent.
- Each year's return has exactly that year's lines, and its totals are their sums. `return_for` and
  `history_of` find the one that's asked for, if it's there.

**From one run to the next** (src/stability.stet), if both sets of books are accepted:
- Entering later years, purchases, changes of use and sales leaves every earlier return as it was.
- Closing a year keeps each of its provisional lines, even if late invoices are added with its sales.

Those two take it that you leave the country's rules and the earlier entries as they were. The library
keeps no state, so it can't tell if you don't.

The proofs stop at the library's edge, from a `Books` to a `Report`. They assume that memory doesn't
run out, and they say that the program follows NOTES.md, not that NOTES.md suits your country.

**Only tested:** which mistake a refusal names, and its words; reading and writing JSON; and all that
the command prints, with its options and exit codes. Generated books are also compared with a plain
model, field by field, and a script checks the JSON for 100,000 purchases and for the longest period.
Another adds the library to a new project, and calls it from there.

**Checked at run time:** the ranges of numbers, and that no purchase's id or kind is blank, as they're
read or as a caller builds them.

A million purchases over 30 years took under 3 seconds, and up to 1.4 GB of memory.
