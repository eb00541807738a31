# Reclaimed Tax Revisited
A business with both taxable and exempt sales may reclaim only part of the value-added tax on its
purchases, and has to estimate that part during the year. This library settles each year's true
share, and then follows buildings and equipment through years of changing use and their sale. Credit
notes, debit notes and late invoices count in the year that they arrive. It returns each year's
repayment or extra claim, traced to purchases. A small command drives it.

## The command
    stet build src/reclaim/main.stet -o tmp/reclaim
    tmp/reclaim examples/wholesaler.json                      # every year's return
    tmp/reclaim examples/wholesaler.json --purchase forklift  # one purchase's history
    tmp/reclaim examples/wholesaler.json --year 2026          # one year's return

The last of those prints:

    2026: repay 5,280.00
    Claimed 0.00 during the year, on an estimate of 55%. The true share is 78%.
    year  purchase   reason              from    to     amount       total
    2026  forklift   yearly use           70%   78%       0.00    4,020.00
    2026  forklift   sale, 2 years left   70%  100%     720.00    4,740.00
    2026  warehouse  yearly use           90%   60%  -6,000.00  174,000.00

An amount is reclaimed if it's positive and repaid if it's negative, and `total` is all that's been
reclaimed on that purchase so far. The forklift's 8 points don't pass the threshold of 10, so its
line is for nothing. Add `--json` to print JSON, and give `-` to read standard input. The exit code
is 1 if the books are refused or lack what you asked for, 2 for a wrong option or a file that can't
be read, and 3 if output was lost. If its reader stops early, as `head` does, SIGPIPE ends it (141).
A repeated option takes its last value, so `--year 2025 --year 2026` prints only 2026.

## The books
[examples/wholesaler.json](examples/wholesaler.json) has every field but the last three. Amounts and
percentages may be written with at most two digits after the point. More are refused, even zeros, and
even in quotes or with an exponent, so `6.000` is never read as six. Write six thousand as `6000`.

| Field | Meaning |
|-|-|
| `rules.rounding` | How the true share is rounded: to 0, 1 or 2 `places`, in the `direction` `up`, `nearest` or `down` |
| `rules.threshold` | The percentage points by which an asset's share has to change. Exactly that many isn't enough |
| `rules.periods` | The adjustment period for each kind of asset, in years, counting the year of purchase |
| `years[].year` | The tax years, in order and with no gaps |
| `years[].estimate` | The share used during the year. After the first year, it defaults to the last true share |
| `years[].sales` | The final `taxable` and `exempt` sales. Leave it out while the last year is still open |
| `purchases[]` | A unique `id`, the `year`, the `tax` paid and the `use` |
| `….use` | `"taxable"` (100%), `"exempt"` (0%), `"mixed"` (the year's share) or `{"measured": 60}` |
| `….asset` | Its kind, if it's a long-lived asset |
| `….use_changes` | Each `year` in which its `use` changed |
| `….sold` | The `year` of an asset's sale, and its `treatment`, `taxable` or `exempt` |
| `….booked` | The year in which its invoice reached the books. If that's after its `year`, it's a late invoice |
| `….tax_notes` | Each note's `ref`, `year` and `tax`, which is negative for a credit note and positive for a debit note |
| `….sold.tax_charged` | The tax charged to the buyer, which caps the sale's extra claim. It may be zero, and is refused on an exempt sale |

## How it's worked out
1. **Provisional.** A purchase reclaims its use's share of its tax, with the estimate for mixed use.
2. **Settlement.** The true share is taxable sales ÷ all sales. The claim is corrected to that.
   If the sales are 0 and 0, the year still closes, and its estimate stands as the true share. Its
   return says so, and has `no_sales`, which is true. Other years' JSON lacks that field.
3. **Yearly use.** In each later year of an asset's period, its share is compared with the settled
   one. If the change passes the threshold, the adjustment is tax × change ÷ period.
4. **Sale.** The years after the sale count as 100% if it was taxable and 0% if it was exempt. They
   are adjusted in the same way, all at once, in the year of the sale. If `tax_charged` is given, the
   sale claims no more than that.

Countries differ in the details, so check the choices in [NOTES.md](NOTES.md) against yours.

## Notes and late invoices
Give the example's forklift `"tax_notes": [{"ref": "CN-1", "year": 2026, "tax": -1000}]`, and 2024 and
2025 stay as they were, while 2026 becomes:

    2026: repay 5,400.00
    Claimed 0.00 during the year, on an estimate of 55%. The true share is 78%.
    Notes and late invoices: -670.00.
    year  purchase   reason              from    to     amount       total
    2026  forklift   credit note           0%   67%    -670.00    3,350.00  tax -1,000.00, ref CN-1
    2026  forklift   yearly use           70%   78%       0.00    3,350.00
    2026  forklift   sale, 2 years left   70%  100%     600.00    3,950.00
    2026  warehouse  yearly use           90%   60%  -6,000.00  174,000.00

The -670.00 is the return's third total, `amendments`. It's owed on top of the heading's 5,400.00.

- **The standing share** is the mean of the shares at which the years of a purchase's period stand so
  far. Here those are 70, 55, 70, 70 and 70. A running total is the tax, after the notes so far,
  times that exact share, unless a sale's cap lowers it. The share is printed to the nearest hundredth.
- **A note** has one line, even if it's for 0.00. It changes the tax and no share, so later lines use
  the changed tax. No threshold applies, and it counts after the period and after a sale. Notes apply
  by year, and then as listed. In JSON, only their lines have a `ref` and a `tax`.
- **List new notes last.** One that's listed ahead of another of the same year can change that one's line.
- **A late invoice** has no line before its booked year. There, one line claims all that would have
  stood reclaimed at the end of the year before, and it then goes on as usual.
- Within a year, a purchase's lines run: provisional or late invoice, notes, settlement or yearly use,
  sale. Notes and late invoices have their lines in an open year too.

**A backdated change of use or sale still restates returns, and so does a backdated purchase without
`booked`.** There's no warning, since the library can't tell which returns you've filed. For the same
reason, date a note or a booking in the year that it reached you, since it changes that year's return.

## Capping a sale
Add `"tax_charged": 500` to the sale of the example's forklift, and 2026 becomes:

    2026: repay 5,500.00
    Claimed 0.00 during the year, on an estimate of 55%. The true share is 78%.
    year  purchase   reason              from    to     amount       total
    2026  forklift   yearly use           70%   78%       0.00    4,020.00
    2026  forklift   sale, 2 years left   70%  100%     500.00    4,520.00  capped from 720.00
    2026  warehouse  yearly use           90%   60%  -6,000.00  174,000.00

- **The sale's line** is for its usual amount, or for `tax_charged` if that's less. The threshold goes
  first, and the yearly use of that year isn't capped.
- **A note or a late invoice after the sale** keeps to the cap too, on the tax as it then stands. A
  credit note of 1,000 in 2027 would leave 3,350.00 from before the sale, plus 500.00 in place of 600.00.
  Such a line still shows the standing share, here 79%.
- **Any line whose amount the cap changed** has `uncapped`, for callers and in JSON. That's its amount,
  with its sign, in the same books without `tax_charged`. The credit note above is for -670.00, and its
  row ends "capped from -790.00".
- Adding or changing `tax_charged` on a sale that you've filed restates its year, and any later notes.

## The library
In your own Stet project, run `stet add THIS_FOLDER acme/reclaim`, with any scope in place of `acme`,
and write `import acme/reclaim`. [reclaim.stet](reclaim.stet) has all that it offers.

`reclaim.settle(books)` takes a `Books` and returns a `Report`, or fails with a `Problem`. The report
has a return for each year and a history for each purchase. The library reads no files and keeps no
state. [examples/van.stet](examples/van.stet) is a short program that calls it.

**To look up a purchase,** settle the books once, and ask the report:

    if report.history_of("forklift") is some(history) { Console.print("{history.reclaimed()}") }

The report keeps an index of ids, so a lookup is as quick in large books as in small ones, in any order.
`report.histories` lists them all, in the order of the purchases. A report is read-only, so that its
index stays right. To sort or change its lists, copy them.

**To read books from JSON,** use `read_books`, as [examples/corrections.stet](examples/corrections.stet) does:

    report = reclaim.settle(reclaim.read_books(source))

The command runs that same line, so it accepts and refuses just the same books. `source` is text or
bytes. `read_books` fails with a `json.Error` that says where and why, if a name is unknown or a value
is malformed. `settle` refuses the other mistakes, such as a repeated id, so books have to pass both.

**Don't read books with `json.decode`, `json.try_decode`, or a Node's or a RawJson's `decode`,** even as
part of a type of your own. They skip a name that they don't know, so with `"tax_charge"` in place of
`"tax_charged"`, a sale loses its cap with no warning. If the books are inside a larger document, keep
them as a `json.RawJson`, and give its `text()` to `read_books`.

## What's proved
**Which books are accepted** (src/validity.stet has the exact statement):
- `settle` returns a report for all good books, and refuses all others. Good books have their years
  in order, with a first estimate and only the last one open, and none of the mistaken purchases,
  sales or notes that NOTES.md lists. Their tax and debit notes add up to no more than an amount can hold.
- It always ends and never panics, so no total overflows.

**Every report** (src/guarantees.stet):
- A purchase's lines are in date order, and in the order above within a year. After each one, the
  total reclaimed is between zero and the tax after the notes so far.
- A year's true share is its taxable sales ÷ all its sales, rounded by the supplied rule. If it had no
  sales at all, its estimate stands, and just then it has `no_sales`.
- A purchase that's booked on time is claimed by its intended use and, once its year is closed, settled
  by its real use. Mixed use is claimed on the estimate, and settled at the true share.
- No line is dated before its purchase's booked year. None but a note's or a late invoice's is dated
  outside its adjustment period, or after its sale.
- Each later closed year of the period, from the booked year up to any sale, has one line for its use.
- An adjustment is for nothing unless the change passes the threshold. If it does, the amount before
  any cap is less than a cent from tax × change × years ÷ period, on the tax after the notes so far.
- Once its year is closed, a sale has exactly one line for the period's remaining years, if there are
  any. Only notes can follow it. A sale before the booked year counts in the late invoice's line instead.
- A sale's line is never for more than its `tax_charged`. It has `uncapped` just when it was lowered,
  and then it's for exactly the tax charged.
- Any line has `uncapped` just when its amount differs from that line's in the same books without
  `tax_charged`, and then it gives that other amount. That compares two runs, so it's in src/stability.stet.
- A later note or late invoice can't get round the cap. The sale's part of the running total, worked
  out again on the corrected tax, is never more than `tax_charged`.
- Each note has exactly one line, with its reference and tax, by year and then as listed. A late
  invoice has one line for all that came before its booked year.
- Every line shows the right purchase, year, reason, old and new shares, and years covered. The shares
  that it shows take no account of a cap.
- Rounding never drifts. Each running total is the tax after the notes so far, times the exact standing
  share, to the nearest cent, or else the limit that a sale's `tax_charged` sets, if that's less.
- Each year's return has exactly that year's lines, and its three totals are their sums. `return_for`
  and `history_of` find the one that's asked for, if it's there.

**From one run to the next** (src/stability.stet), if both sets of books are accepted:
- A closed year's return stays as it was when you add anything that's dated after that year: years,
  purchases, changes of use, sales or notes. A late invoice goes by its booked year.
- Closing a year keeps each of its provisional lines, even if more invoices are added with its sales.
- Closing a year also keeps the line of each note and late invoice. That's proved only if the purchases
  already booked get no more notes for that year. Listing a new note ahead of an old one can change the
  old one's line.
- A purchase's last total is what it would be, had the corrected tax been entered on time.

Those take it that you backdate nothing, and leave the country's rules and the earlier entries as they
were, in the same order. The library keeps no state, so it can't tell if you don't.

The proofs stop at the library's edge, from a `Books` to a `Report`. They assume that memory doesn't
run out, and they say that the program follows NOTES.md, not that NOTES.md suits your country.

**Only tested:** which mistake a refusal names, and its words; reading and writing JSON, with the limit
of two digits after the point; how quick a lookup is; and all that the command prints, with its options
and exit codes. Generated books are also compared with a plain model, field by field, and a script
checks the JSON for 100,000 purchases, for the longest period and for 200,000 notes on one purchase,
with and without a cap. Two more add the library to a new project, and call it from there. One of those
checks that the caller accepts the same books as the command. A last script times looking up each of
400,000 purchases.

**Checked at run time:** the ranges of numbers, and that no purchase's id or kind and no note's
reference is blank, as they're read or as a caller builds them.

A million purchases over 30 years took 2 to 4 seconds, and up to 1.7 GB of memory. With notes on a
third of them and caps on their sales, they took under 6 seconds and up to 2 GB.
