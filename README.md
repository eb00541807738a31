# Reclaimed Tax Revisited
A business with both taxable and exempt sales may reclaim only part of the value-added tax on its
purchases, and has to estimate that part during the year. This library is for its accountants. They
give it their books: the purchases, their uses, each year's sales and their country's rules. It settles
each year's true share, follows buildings and equipment through years of changing use and their sale,
and returns each year's repayment or extra claim, traced to purchases. A small command drives it.

## Running the command
From this folder, build the command, and ask it for one year of a wholesaler's books:

    stet build src/reclaim/main.stet -o tmp/reclaim
    tmp/reclaim examples/wholesaler.json --year 2026

It prints that year's return:

    2026: repay 5,280.00
    Claimed 0.00 during the year, on an estimate of 55%. The true share is 78%.
    year  purchase   reason              from    to     amount       total
    2026  forklift   yearly use           70%   78%       0.00    4,020.00
    2026  forklift   sale, 2 years left   70%  100%     720.00    4,740.00
    2026  warehouse  yearly use           90%   60%  -6,000.00  174,000.00

An amount is reclaimed if it's positive and repaid if it's negative, and `total` is all that's been
reclaimed on that purchase so far. The forklift's 8 points don't pass the threshold of 10, so its
first line is for nothing.

Leave out `--year` to print every year's return, or give `--purchase forklift` in its place to print
one purchase's history. Add `--json` to print JSON, and give `-` as the file to read standard input. A
repeated option takes its last value, so `--year 2025 --year 2026` prints only 2026.

The exit code is 1 if the books are refused or lack what you asked for, 2 for a wrong option or a file
that can't be read, and 3 if output was lost. If its reader stops early, as `head` does, SIGPIPE ends
the command (141).

## Writing the books
The books are one JSON file. Start from [examples/wholesaler.json](examples/wholesaler.json).

| Field | Meaning |
|-|-|
| `rules.rounding` | How the true share is rounded: to 0, 1 or 2 `places`, in the `direction` `up`, `nearest` or `down` |
| `rules.threshold` | The percentage points by which an asset's share has to change. Exactly that many isn't enough |
| `rules.periods` | The adjustment period for each kind of asset, in years, counting the year of purchase |
| `years[].year` | The tax years, in order and with no gaps |
| `years[].estimate` | The share used during the year. The first year needs one, and later ones default to the last true share |
| `years[].sales` | The final `taxable` and `exempt` sales. Leave it out while the last year is still open |

Each of the `purchases` needs the first four of these fields, and may have the others.

| Field | Meaning |
|-|-|
| `id` | A name that no other purchase has |
| `year` | The year of purchase |
| `tax` | The tax paid, from its invoice, so no tax rate is asked for |
| `use` | `"taxable"` (100%), `"exempt"` (0%), `"mixed"` (the year's share) or `{"measured": 60}` |
| `asset` | Its kind, if it's a long-lived asset |
| `use_changes` | Each `year` in which its `use` changed |
| `sold` | The `year` of an asset's sale, and its `treatment`, `taxable` or `exempt`. A taxable sale may give the `tax_charged` to the buyer, which may be zero |
| `booked` | The year in which its invoice reached the books. If that's after its `year`, it's a late invoice |
| `tax_notes` | Each note's `ref`, `year` and `tax`, which is negative for a credit note and positive for a debit note |

Amounts and percentages may be written with at most two digits after the point. More are refused, even
zeros, and even in quotes or with an exponent, so `6.000` is never read as six. Write six thousand as
`6000`. An unknown field is refused too, and so is a blank id, kind or reference.

**A backdated change of use or sale restates earlier returns, and so does a backdated purchase without
`booked`.** Adding or changing `tax_charged` on a sale that you've filed restates its year, and any later
notes. There's no warning, since the library can't tell which returns you've filed. For the same reason,
date a note or a booking in the year that it reached you, since it changes that year's return.

**List new notes last.** One that's listed ahead of another of the same year can change that one's line.

## How it's worked out
1. **Provisional.** A purchase reclaims its use's share of its tax, with the estimate for mixed use.
2. **Settlement.** The true share is taxable sales ÷ all sales, and the claim is corrected to that.
   If the sales are 0 and 0, the year still closes, and its estimate stands as the true share. Its
   return says so, and has `no_sales`, which is true. Other years' JSON lacks that field.
3. **Yearly use.** In each later year of an asset's period, its share is compared with the settled
   one. If the change passes the threshold, all of it counts, and the adjustment is tax × change ÷ period.
4. **Sale.** The years after the sale count as 100% if it was taxable and 0% if it was exempt. They are
   adjusted in the same way and with the same threshold, all at once, in the year of the sale.

Within a year, a purchase's lines run: provisional or late invoice, notes, settlement or yearly use,
sale. Countries differ in the details, so check the choices in [NOTES.md](NOTES.md) against yours.

### Notes and late invoices
Credit notes, debit notes and late invoices count in the year that they arrive, even if it's still open.
Give the example's forklift `"tax_notes": [{"ref": "CN-1", "year": 2026, "tax": -1000}]`, and 2024 and
2025 stay as they were, while 2026 becomes:

    2026: repay 5,400.00
    Claimed 0.00 during the year, on an estimate of 55%. The true share is 78%.
    Notes and late invoices: -670.00.
    year  purchase   reason              from    to     amount       total
    2026  forklift   credit note           0%   67%    -670.00    3,350.00  tax -1,000.00, ref CN-1
    2026  forklift   yearly use           70%   78%       0.00    3,350.00
    2026  forklift   sale, 2 years left   70%  100%     600.00    3,950.00
    2026  warehouse  yearly use           90%   60%  -6,000.00  174,000.00

The -670.00 is the return's `amendments`, and is owed on top of the heading's 5,400.00. The 67% is the
forklift's *standing share*, which is the mean of the shares at which the years of its period stand so
far. Here those are 70, 55, 70, 70 and 70. A running total is the tax, after the notes so far, times that
exact share, though the share is printed to the nearest hundredth.

A note has one line, even if it's for 0.00. It changes the tax and no share, so later lines use the
changed tax. No threshold applies, and it counts after the period and after a sale. Notes apply by year,
and then as listed. In JSON, only their lines have a `ref` and a `tax`.

A late invoice has no line before its booked year. There, one line claims all that would have stood
reclaimed at the end of the year before, and the purchase then goes on as usual.

### The cap on a sale
If a sale has `tax_charged`, it claims no more than that. Add `"tax_charged": 500` to the sale of the
example's forklift, and 2026 becomes:

    2026: repay 5,500.00
    Claimed 0.00 during the year, on an estimate of 55%. The true share is 78%.
    year  purchase   reason              from    to     amount       total
    2026  forklift   yearly use           70%   78%       0.00    4,020.00
    2026  forklift   sale, 2 years left   70%  100%     500.00    4,520.00  capped from 720.00
    2026  warehouse  yearly use           90%   60%  -6,000.00  174,000.00

The threshold goes first, and the yearly use of that year isn't capped. A note or a late invoice after
the sale keeps to the cap too, on the tax as it then stands. A credit note of 1,000 in 2027 would leave
3,350.00 from before the sale, plus 500.00 in place of 600.00. Its line would still show the standing
share, here 79%.

A line has `uncapped`, for callers and in JSON, just when the cap changed its amount. That's its amount,
with its sign, in the same books without `tax_charged`. The credit note of 2027 is for -670.00, and its
row ends "capped from -790.00".

## Calling the library
In your own Stet project, run `stet add THIS_FOLDER acme/reclaim`, with any scope in place of `acme`,
and write `import acme/reclaim`. [reclaim.stet](reclaim.stet) lists all that it offers.

`reclaim.settle(books)` takes a `Books` and returns a `Report`, or fails with a `Problem`. The library
reads no files and keeps no state. [examples/van.stet](examples/van.stet) builds its books in code, and
[examples/corrections.stet](examples/corrections.stet) reads them from JSON, as the command does:

    report = reclaim.settle(reclaim.read_books(source))
    if report.history_of("forklift") is some(history) { Console.print("{history.reclaimed()}") }

`source` is text or bytes. `read_books` fails with a `json.Error` that says where and why, if a name is
unknown or a value is malformed. `settle` refuses the other mistakes, such as a repeated id, so books
have to pass both.

**Don't read books with `json.decode`, `json.try_decode`, or a Node's or a RawJson's `decode`,** even as
part of a type of your own. They skip a name that they don't know, so with `"tax_charge"` in place of
`"tax_charged"`, a sale loses its cap with no warning. If the books are inside a larger document, keep
them as a `json.RawJson`, and give its `text()` to `read_books`.

A report has a return for each year in `years`, and a history for each purchase in `histories`, in the
order of the purchases. `return_for` and `history_of` find one. The report keeps an index of ids, so
`history_of` is as quick in large books as in small ones, in any order. It's read-only, so that the index
stays right. To sort or change its lists, copy them.

## What's proved
These hold for all books. The linked files have the exact statements, and `stet prove` checks them.

- **Good books are settled, and all others are refused** ([src/validity.stet](src/validity.stet)). Good
  books have their years in order, with a first estimate and only the last one open. They have no
  repeated id, and none of the mistakes that NOTES.md lists. `settle` always ends and never panics, so no
  total overflows.
- **Every line is the one that the rules above call for** ([src/guarantees.stet](src/guarantees.stet)).
  That covers each year's estimate and true share, which lines a purchase has, their order, and every
  field of each. Rounding never drifts, since each running total is exact to the nearest cent.
- **Nothing is reclaimed or adjusted that shouldn't be.** After every line, a purchase's total is between
  zero and its tax after the notes so far. Apart from notes and late invoices, an asset is adjusted only
  within its period, and only when the change passes the threshold. A sale settles the remaining years
  once, and never adds more than its `tax_charged`, even through a later note or late invoice.
- **Every return adds up.** It has exactly its year's lines, and its three totals are their sums.
  `return_for` and `history_of` find the one that's asked for, if it's there.
- **A closed year's return stays as it was** ([src/stability.stet](src/stability.stet)) when you add
  anything that's dated after that year, where a late invoice goes by its booked year. Closing a year
  keeps its provisional lines, even if more invoices are added. It also keeps the lines of its notes and
  late invoices, which is proved only if the purchases already booked get no more notes for that year.
- **Lateness and caps hide nothing** (in the same file). A purchase's last total is what it would be, had
  the corrected tax been entered on time. A line has `uncapped` just when its amount differs in the same
  books without `tax_charged`, and then it gives that other amount.

The last two compare two sets of books that are both accepted. They take it that you backdate nothing,
and leave the country's rules and the earlier entries as they were, in the same order. The library can't
tell if you don't. All the proofs stop at its edge, from a `Books` to a `Report`. They assume that memory
doesn't run out, and they say that the program follows these rules, not that the rules suit your country.

## What's only tested
Nothing is proved about which mistake a refusal names or its words, about reading and writing JSON and
its limit of two digits, or about speed. Nor is anything proved about what the command prints, its
options or its exit codes. The ranges of numbers, and that no id, kind or reference is blank, are checked
at run time, as they're read or as a caller builds them.

`stet test --scripts` runs the tests. They also compare generated books, field by field, with a plain
model in src/model.tests, and they include these scripts:

| Script | What it checks |
|-|-|
| test/run.sh | The built command prints the example's report, and fails on bad books or lost output |
| test/large.py | The JSON keeps the rules for 100,000 purchases, for the longest period, and for 200,000 notes on one purchase, with and without a cap |
| test/caller.py | A new project can add the library and call it, and accepts the same books as the command |
| test/lookups.stet | Settling 400,000 purchases and looking each one up takes under 10 seconds |

## How large the books can be
A million purchases over 30 years took 2 to 4 seconds, and up to 1.7 GB of memory. With notes on a third
of them and caps on their sales, they took under 6 seconds and up to 2 GB. A million assets with 20-year
periods have many more lines, and took up to 23 seconds and 12 GB. NOTES.md has the limits on years and
amounts.
