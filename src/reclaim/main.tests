// These tests run the real main on a simulated machine.
import tasks
import server/scenarios { CommandResult, run_command }
import ./tests/example { replace_once, wholesaler, wholesaler_report }

fn with_tool(scene: fn()) {
  scenarios.run(main, autostart: false, files: [("books.json", wholesaler().text)], scene)
}

fn refusal(message: Str, exit_code: u8 = 1) -> CommandResult {
  CommandResult { exit_code, stderr: "reclaim: {message}\n" }
}

test "books are read from a file or from standard input" with scenarios {
  printed = CommandResult { stdout: wholesaler_report() }
  with_tool(() => {
    expect run_command("books.json") == printed
    expect run_command("-", input: wholesaler().text) == printed
    expect run_command("x") == refusal(`"x": no such file or folder`, exit_code: 2)
  })
}

test "--json prints the returns for another program" with scenarios {
  totals = `"true_share":70.00,"provisional":227800.40,"correction":-725.05`
  with_tool(() => {
    expect run_command("books.json --json").stdout.contains(totals)
  })
}

// The example's table is compared in full, but it doesn't show every field.
test "the JSON has each line's whole trace" {
  expect wholesaler().answer(:json, year: 2025)
    == [
      `{"year":2025,"estimate":70.00,"true_share":55.00,"provisional":0.00,"correction":-180.00,"amendments":0.00,"lines":[`,
      `{"purchase":"forklift","year":2025,"reason":"yearly_use","old_share":70.00,"new_share":55.00,"years":1,"amount":-180.00,"total":4020.00},`,
      `{"purchase":"warehouse","year":2025,"reason":"yearly_use","old_share":90.00,"new_share":90.00,"years":1,"amount":0.00,"total":180000.00}]}`,
      "\n",
    ].join("")
  expect wholesaler().answer(:json, purchase: "forklift")
    == [
      `[{"purchase":"forklift","year":2024,"reason":"provisional","old_share":0.00,"new_share":80.00,"years":5,"amount":4800.00,"total":4800.00},`,
      `{"purchase":"forklift","year":2024,"reason":"settlement","old_share":80.00,"new_share":70.00,"years":5,"amount":-600.00,"total":4200.00},`,
      `{"purchase":"forklift","year":2025,"reason":"yearly_use","old_share":70.00,"new_share":55.00,"years":1,"amount":-180.00,"total":4020.00},`,
      `{"purchase":"forklift","year":2026,"reason":"yearly_use","old_share":70.00,"new_share":78.00,"years":1,"amount":0.00,"total":4020.00},`,
      `{"purchase":"forklift","year":2026,"reason":"sale","old_share":70.00,"new_share":100.00,"years":2,"amount":720.00,"total":4740.00}]`,
      "\n",
    ].join("")
}

test "a year with no lines prints no table" {
  input = wholesaler().replacing(`"software", "year": 2027`, `"software", "year": 2026`)
  expect input.answer(:text, year: 2027)
    == "2027: still open\nClaimed 0.00 during the year, on an estimate of 78%.\n"
}

test "an id can't forge a row, or send a terminal its codes" {
  input = wholesaler().replacing("software", `a\nb\u001b[2J`)
  for printed in [input.answer(:text, year: 2027), input.answer(:text, purchase: "a\nb\u{1b}[2J")] {
    expect printed.contains("a\u{fffd}b\u{fffd}[2J")
    expect not printed.contains("a\nb") and not printed.contains("\u{1b}")
  }
}

test "one very long id doesn't stretch the other purchases' rows" {
  input = wholesaler().replacing("audit", "x".repeat(20_000))
  rows = input.answer(:text, year: 2024)
  expect rows.lines().filter(row => row.contains("stock") and row.size < 200).size == 2
}

test "a share is printed with the places that it has" {
  input = wholesaler().replacing(`"places": 0`, `"places": 2`).replacing(": 80,", ": 80.25,")
  expect input.answer(:text, year: 2024).contains("of 80.25%. The true share is 69.5%.")
}

test "a sale may have just one year left" {
  input = wholesaler().replacing(`"equipment": 5`, `"equipment": 4`)
  expect input.answer(:text, year: 2026).contains("sale, 1 year left")
}

test "a year may end in an extra claim, or in nothing" {
  heading = each(("60", "2024: claim 725.05 more\n"), ("70", "2024: nothing to repay or claim\n"))
  input = wholesaler().replacing(`"estimate": 80`, `"estimate": ` + heading.0)
  expect input.answer(:text).starts_with(heading.1)
}

test "--year prints one return" with scenarios {
  with_tool(() => {
    expect run_command("books.json --year 2027").stdout == """
      2027: still open
      Claimed 702.00 during the year, on an estimate of 78%.
      year  purchase  reason       from   to  amount   total
      2027  software  provisional    0%  78%  702.00  702.00

      """
    expect run_command("books.json --year 2025 --json").stdout.starts_with(`{"year":2025,`)
    expect run_command("books.json --year 2030") == refusal("the books have no year 2030")
  })
}

test "a repeated option takes its last value" with scenarios {
  with_tool(() => {
    expect run_command("books.json --year 2025 --year 2026")
      == run_command("books.json --year 2026")
    expect run_command("books.json --purchase audit --purchase stock")
      == run_command("books.json --purchase stock")
  })
}

test "--purchase prints one history" with scenarios {
  with_tool(() => {
    expect run_command("books.json --purchase forklift").stdout == """
      forklift: reclaimed 4,740.00 of 6,000.00
      year  purchase  reason              from    to    amount     total
      2024  forklift  provisional           0%   80%  4,800.00  4,800.00
      2024  forklift  settlement           80%   70%   -600.00  4,200.00
      2025  forklift  yearly use           70%   55%   -180.00  4,020.00
      2026  forklift  yearly use           70%   78%      0.00  4,020.00
      2026  forklift  sale, 2 years left   70%  100%    720.00  4,740.00

      """
    expect run_command("books.json --purchase audit --json").stdout
      .starts_with(`[{"purchase":"audit","year":2024,`)
    expect run_command("books.json --purchase boat") == refusal(`the books have no purchase "boat"`)
    expect run_command("books.json --purchase audit --year 2024").exit_code == 2
  })
}

// Each of these is one slip in the example.
table Slip       | right: Str                 | wrong: Str                       | message: Str {
  misspelled     | `"sold"`                   | `"sould"`                        | `"purchases[2]": line 17: sould isn't allowed here. Did you mean sold?`
  negative       | "1250.50"                  | "-1"                             | `"purchases[1].tax": must be at least 0`
  part_of_a_cent | "1250.50"                  | "1.505"                          | `"purchases[1].tax": must have at most 2 digits after the point`
  over_all       | ": 90}"                    | ": 101}"                         | `"purchases[3].use.measured": must be 0 to 100`
  no_period      | ": 5,"                     | ": 0,"                           | `"rules.periods.*, line 5": must be 1 to 9999`
  too_fine       | `"places": 0`              | `"places": 3`                    | `"rules.rounding.places": must be 0 to 2`
  threshold_sign | `"threshold": 10`          | `"threshold": -10`               | `"rules.threshold": must be 0 to 100`
  negative_sales | "305000"                   | "-305000"                        | `"years[0].sales.exempt": must be at least 0`
  blank_id       | "audit"                    | " "                              | `"purchases[1].id": can't be blank`
  repeated_id    | "audit"                    | "stock"                          | `purchase "stock": another purchase has the same id`
  no_estimate    | `"estimate": 80,`          | ""                               | "year 2024 needs an estimate, since it's the first"
  skipped_year   | `{"year": 2025`            | `{"year": 2026`                  | "year 2026 comes after 2024, but the years must be in order, with no gaps"
  left_open      | `{"year": 2027}`           | `{"year": 2027}, {"year": 2028}` | "year 2027 needs its final sales, since a later year follows it"
  too_much_tax   | "42000"                    | "92233720368547758"              | "the purchases' tax adds up to more than an amount can hold"
  tax_twice      | `"tax": 900`               | `"tax": 900, "tax": 1`           | `"purchases[4].tax": appears twice`
  period_twice   | ": 5,"                     | `: 5, "equipment": 7,`           | `"rules.periods.*, line 5": appears twice`
  unknown_kind   | `"building",`              | `"boat",`                        | `purchase "warehouse": the rules have no period for an asset of the kind "boat"`
  unknown_year   | `2026, "treatment"`        | `2062, "treatment"`              | `purchase "forklift": 2062 isn't one of the books' years`
  sold_early     | `"forklift", "year": 2024` | `"forklift", "year": 2027`       | `purchase "forklift": it's sold or changes use in 2026, before it was bought`
  used_late      | `"use_changes"`            | `"sold": {"year": 2025, "treatment": "exempt"}, "use_changes"` | `purchase "warehouse": it changes use in 2026, after it was sold`
  two_uses       | `"use_changes": [`         | `"use_changes": [{"year": 2026, "use": "mixed"}, ` | `purchase "warehouse": it has two changes of use in 2026`
  not_an_asset   | `"asset": "equipment",`    | ""                               | `purchase "forklift": only an asset can be sold, or change use in a later year`
  booked_early   | `"tax": 900`               | `"tax": 900, "booked": 2026`     | `purchase "software": it's booked in 2026, before it was bought`
  blank_ref      | `"tax": 900`               | `"tax": 900, "tax_notes": [{"ref": " ", "year": 2027, "tax": 1}]` | `"purchases[4].tax_notes[0].ref": can't be blank`
  zero_note      | `"tax": 900`               | `"tax": 900, "tax_notes": [{"ref": "N", "year": 2027, "tax": 0}]` | `purchase "software": note "N": its tax is zero`
  early_note     | `"tax": 900`               | `"tax": 900, "tax_notes": [{"ref": "N", "year": 2026, "tax": 1}]` | `purchase "software": note "N": it's dated 2026, before the purchase`
  future_note    | `"tax": 900`               | `"tax": 900, "tax_notes": [{"ref": "N", "year": 2028, "tax": 1}]` | `purchase "software": note "N": 2028 isn't one of the books' years`
  repeated_ref   | `"tax": 900`               | `"tax": 900, "tax_notes": [{"ref": "N", "year": 2027, "tax": 1}, {"ref": "N", "year": 2027, "tax": 2}]` | `purchase "software": note "N": another of its notes has the same reference`
}

test "wrong books are refused with the reason, and nothing is printed" with scenarios {
  with_tool(() => {
    for slip in Slip.all {
      input = wholesaler().replacing(slip.right, slip.wrong)
      expect run_command("-", input: input.text) == refusal(slip.message)
    }
  })
}

// A default for any of these would give a wrong return that looks right.
test "a figure that's left out is refused, and never guessed" {
  (left_out, path) = each(
    (`"rounding": {"places": 0, "direction": "up"},`, "rules.rounding"),
    (`"places": 0,`, "rules.rounding.places"),
    (`, "direction": "up"`, "rules.rounding.direction"),
    (`"threshold": 10,`, "rules.threshold"),
    (`"taxable": 695000,`, "years[0].sales.taxable"),
    (`, "exempt": 305000`, "years[0].sales.exempt"),
    (`"year": 2024, "tax": 42000,`, "purchases[0].year"),
    (`"tax": 42000,`, "purchases[0].tax"),
    (`, "use": "taxable"`, "purchases[0].use"),
    (`, "treatment": "taxable"`, "purchases[2].sold.treatment"),
    (`, "use": {"measured": 60}`, "purchases[3].use_changes[0].use"),
  )

  expect wholesaler().replacing(left_out, "").refusal() == "\"{path}\": is needed"
}

test "damaged books never crash or hang the program" (position: u16, new_byte: u8?) {
  var input = copy wholesaler().text.bytes
  index = Int(position) % input.size
  if new_byte is some(byte) { input[index] = byte } else { input.truncate(index) }
  _ = tasks.isolated(limits: tasks.Limits { cpu: :total(1s), memory: 1 << 28 }, () => {
    _ = answer(input, :text) catch _ { "" }
  })
}

test "a late invoice after a sale has one line, for all that would have stood" {
  input = wholesaler().with_purchase(
    `"id": "van", "year": 2024, "tax": 3000, "use": "mixed", "asset": "equipment", "booked": 2027, "sold": {"year": 2025, "treatment": "exempt"}`
  )

  expect input.changed_years() == [2027]
  expect input.answer(:text, year: 2027) == """
    2027: still open
    Claimed 702.00 during the year, on an estimate of 78%.
    Notes and late invoices: 750.00.
    year  purchase  reason        from   to  amount   total
    2027  software  provisional     0%  78%  702.00  702.00
    2027  van       late invoice    0%  25%  750.00  750.00

    """
  expect input.answer(:json, purchase: "van")
    == `[{"purchase":"van","year":2027,"reason":"late_invoice","old_share":0.00,"new_share":25.00,"years":5,"amount":750.00,"total":750.00}]`
      + "\n"

  expect input.replacing(`"booked": 2027`, `"booked": 2028`).refusal()
    == `purchase "van": 2028 isn't one of the books' years`
}

test "a credit note lowers the tax for the rest of its year, and is the same while that's open" {
  input = wholesaler().with_notes("forklift", `{"ref": "CN-1", "year": 2026, "tax": -1000}`)
  expect input.changed_years() == [2026]
  expect input.answer(:text, year: 2026) == """
    2026: repay 5,400.00
    Claimed 0.00 during the year, on an estimate of 55%. The true share is 78%.
    Notes and late invoices: -670.00.
    year  purchase   reason              from    to     amount       total
    2026  forklift   credit note           0%   67%    -670.00    3,350.00  tax -1,000.00, ref CN-1
    2026  forklift   yearly use           70%   78%       0.00    3,350.00
    2026  forklift   sale, 2 years left   70%  100%     600.00    3,950.00
    2026  warehouse  yearly use           90%   60%  -6,000.00  174,000.00

    """
  expect input.answer(:text, purchase: "forklift")
    .starts_with("forklift: reclaimed 3,950.00 of 5,000.00\n")

  line = `{"purchase":"forklift","year":2026,"reason":"credit_note","old_share":0.00,"new_share":67.00,"years":5,"amount":-670.00,"total":3350.00,"ref":"CN-1","tax":-1000.00}`
  expect input.answer(:json, year: 2026).contains(`"amendments":-670.00,"lines":[` + line)

  open = input
    .replacing(`, "sales": {"taxable": 780000, "exempt": 220000}`, "")
    .replacing(",\n    " + `{"year": 2027}`, "")
    .replacing(",\n    " + `{"id": "software", "year": 2027, "tax": 900, "use": "mixed"}`, "")
  expect open.answer(:json, year: 2026).ends_with(`"lines":[` + line + "]}\n")
}

test "a credit note counts after a sale, and in an open year" {
  input = wholesaler().with_notes("forklift", `{"ref": "CN-2", "year": 2027, "tax": -6000}`)
  expect input.changed_years() == [2027]
  expect input.answer(:json, year: 2027)
    .contains(`"provisional":702.00,"correction":0.00,"amendments":-4740.00`)
  expect input.rows_of("forklift")[5..]
    == ["2027 forklift credit note 0% 79% -4,740.00 0.00 tax -6,000.00, ref CN-2"]
}

test "a credit note in the year of purchase comes before the settlement" {
  input = wholesaler().with_notes("audit", `{"ref": "CN-3", "year": 2024, "tax": -250.50}`)
  expect input.changed_years() == [2024]
  expect input.answer(:json, year: 2024)
    .contains(`"provisional":227800.40,"correction":-700.00,"amendments":-200.40`)
  expect input.rows_of("audit") == [
    "2024 audit provisional 0% 80% 1,000.40 1,000.40",
    "2024 audit credit note 0% 80% -200.40 800.00 tax -250.50, ref CN-3",
    "2024 audit settlement 80% 70% -100.00 700.00",
  ]
}

test "a year's notes apply as they're listed" with scenarios {
  debit = `{"ref": "DN-1", "year": 2026, "tax": 100}`
  credit = `{"ref": "CN-4", "year": 2026, "tax": -1350.50}`
  input = wholesaler().with_notes("audit", "{debit}, {credit}")
  expect input.changed_years() == [2026]
  expect input.answer(:json, year: 2026).contains(`"correction":-5280.00,"amendments":-875.35`)
  expect input.rows_of("audit")[2..] == [
    "2026 audit debit note 0% 70% 70.00 945.35 tax 100.00, ref DN-1",
    "2026 audit credit note 0% 70% -945.35 0.00 tax -1,350.50, ref CN-4",
  ]

  with_tool(() => {
    expect run_command("-", input: wholesaler().with_notes("audit", "{credit}, {debit}").text)
      == refusal(`purchase "audit": note "CN-4": it takes the tax so far below zero`)
  })
}

test "a late invoice comes before its year's notes and yearly use" {
  input = wholesaler().with_purchase(
    `"id": "racking", "year": 2024, "tax": 3000, "use": "mixed", "asset": "equipment", "booked": 2025, "tax_notes": [{"ref": "CN-5", "year": 2025, "tax": -500}]`
  )

  expect input.changed_years() == [2025, 2026]
  expect input.answer(:json, year: 2025).contains(`"correction":-255.00,"amendments":1750.00`)
  expect input.rows_of("racking") == [
    "2025 racking late invoice 0% 70% 2,100.00 2,100.00",
    "2025 racking credit note 0% 70% -350.00 1,750.00 tax -500.00, ref CN-5",
    "2025 racking yearly use 70% 55% -75.00 1,675.00",
    "2026 racking yearly use 70% 78% 0.00 1,675.00",
  ]

  expect input.replacing(`"CN-5", "year": 2025`, `"CN-5", "year": 2024`).refusal()
    == `purchase "racking": note "CN-5": it's dated 2024, before the invoice was booked`
}

test "a note goes by the exact standing share, and not the printed one" {
  input = wholesaler()
    .with_purchase(
      `"id": "press", "year": 2024, "tax": 100000, "use": {"measured": 50}, "asset": "plant", "use_changes": [{"year": 2025, "use": "taxable"}], "tax_notes": [{"ref": "CN-6", "year": 2026, "tax": -10000}]`
    )
    .replacing(`"building": 10`, `"building": 10, "plant": 3`)

  expect input.changed_years() == [2024, 2025, 2026]
  expect input.rows_of("press") == [
    "2024 press provisional 0% 50% 50,000.00 50,000.00",
    "2024 press settlement 50% 50% 0.00 50,000.00",
    "2025 press yearly use 50% 100% 16,666.67 66,666.67",
    "2026 press credit note 0% 66.67% -6,666.67 60,000.00 tax -10,000.00, ref CN-6",
    "2026 press yearly use 50% 100% 15,000.00 75,000.00",
  ]
}

test "notes that cancel out still get their sentence" {
  notes = `{"ref": "A", "year": 2025, "tax": 10}, {"ref": "B", "year": 2025, "tax": -10}`
  expect wholesaler().with_notes("stock", notes).answer(:text, year: 2025).lines()[2]
    == "Notes and late invoices: 0.00."
}

test "a note's figure that's left out is refused, and never guessed" {
  (note, name) = each(
    (`{"year": 2025, "tax": 1}`, "ref"),
    (`{"ref": "A", "tax": 1}`, "year"),
    (`{"ref": "A", "year": 2025}`, "tax"),
  )

  expect wholesaler().with_notes("stock", note).refusal()
    == "\"purchases[0].tax_notes[0].{name}\": is needed"
}

test "tax charged is refused on an exempt sale, and below zero" with scenarios {
  exempt = refusal(`purchase "forklift": its sale is exempt, so it can't have tax charged`)
  sold_exempt = wholesaler().replacing(`"treatment": "taxable"`, `"treatment": "exempt"`)
  with_tool(() => {
    expect run_command("-", input: sold_exempt.with_tax_charged("500").text) == exempt
    expect run_command("-", input: sold_exempt.with_tax_charged("0").text) == exempt
    expect run_command("-", input: wholesaler().with_tax_charged("-1").text)
      == refusal(`"purchases[2].sold.tax_charged": must be at least 0`)
  })
}

test "a capped sale's line says what it would have been" {
  input = wholesaler().with_tax_charged("500")
  expect input.changed_years() == [2026]
  expect input.answer(:text, year: 2026) == """
    2026: repay 5,500.00
    Claimed 0.00 during the year, on an estimate of 55%. The true share is 78%.
    year  purchase   reason              from    to     amount       total
    2026  forklift   yearly use           70%   78%       0.00    4,020.00
    2026  forklift   sale, 2 years left   70%  100%     500.00    4,520.00  capped from 720.00
    2026  warehouse  yearly use           90%   60%  -6,000.00  174,000.00

    """
  expect input.answer(:text, purchase: "forklift")
    .starts_with("forklift: reclaimed 4,520.00 of 6,000.00\n")

  with_new_line = replace_once(
    wholesaler().answer(:json),
    `"amount":720.00,"total":4740.00`,
    `"amount":500.00,"total":4520.00,"uncapped":720.00`,
  )
  expect input.answer(:json)
    == replace_once(with_new_line, `"correction":-5280.00`, `"correction":-5500.00`)
}

test "a sale that's at or under its cap prints as if it had none" {
  format = each(Format.all)
  expect wholesaler().with_tax_charged(each("720", "2000")).answer(format)
    == wholesaler().answer(format)
}

test "a cap may lower a sale by a cent, or to nothing" {
  (charged, heading, figures) = each(
    ("719.99", "2026: repay 5,280.01\n", "719.99 4,739.99"),
    ("0", "2026: repay 6,000.00\n", "0.00 4,020.00"),
  )

  input = wholesaler().with_tax_charged(charged)
  expect input.answer(:text, year: 2026).starts_with(heading)
  expect input.rows_of("forklift")[4..]
    == ["2026 forklift sale, 2 years left 70% 100% {figures} capped from 720.00"]
}

test "a cap leaves the yearly use of the sale's year alone" {
  input = wholesaler()
    .with_tax_charged("100")
    .with_fields("forklift", `"use_changes": [{"year": 2026, "use": "taxable"}]`)
  expect input.answer(:text, year: 2026).starts_with("2026: repay 5,540.00\n")
  expect input.rows_of("forklift")[3..] == [
    "2026 forklift yearly use 70% 100% 360.00 4,380.00",
    "2026 forklift sale, 2 years left 70% 100% 100.00 4,480.00 capped from 720.00",
  ]
}

test "a sale that doesn't pass the threshold isn't capped" {
  format = each(Format.all)
  uncapped = wholesaler().replacing(`"threshold": 10`, `"threshold": 30`)
  input = uncapped.with_tax_charged("500")
  expect input.answer(format) == uncapped.answer(format)
  expect input.rows_of("forklift")[4..]
    == ["2026 forklift sale, 2 years left 70% 100% 0.00 4,200.00"]
}

test "a cap waits until the sale's year is closed" {
  open = wholesaler().with_tax_charged("100").replacing(`2026, "treatment"`, `2027, "treatment"`)
  expect open.rows_of("forklift")[3..] == ["2026 forklift yearly use 70% 78% 0.00 4,020.00"]

  closed = open.with_last_sales(780_000, 220_000)
  expect closed.answer(:text, year: 2027).starts_with("2027: repay 5,900.00\n")
  expect closed.rows_of("forklift")[4..] == [
    "2027 forklift yearly use 70% 78% 0.00 4,020.00",
    "2027 forklift sale, 1 year left 70% 100% 100.00 4,120.00 capped from 360.00",
  ]
}

test "a late invoice says what it would have been, if the cap lowered it" {
  late = wholesaler().with_fields("forklift", `"booked": 2027`)
  lowered = late.with_tax_charged("0")
  expect lowered.rows_of("forklift")
    == ["2027 forklift late invoice 0% 79% 4,020.00 4,020.00 capped from 4,740.00"]
  expect lowered.answer(:json, year: 2027).contains(`"total":4020.00,"uncapped":4740.00}`)

  expect late.with_tax_charged("720").rows_of("forklift")
    == ["2027 forklift late invoice 0% 79% 4,740.00 4,740.00"]

  before_sale = wholesaler().with_fields("forklift", `"booked": 2026`)
  expect before_sale.with_tax_charged("500").rows_of("forklift") == [
    "2026 forklift late invoice 0% 67% 4,020.00 4,020.00",
    "2026 forklift yearly use 70% 78% 0.00 4,020.00",
    "2026 forklift sale, 2 years left 70% 100% 500.00 4,520.00 capped from 720.00",
  ]
}

test "a debit note says what it would have been, if it ran into the cap" {
  noted = wholesaler().with_notes("forklift", `{"ref": "DN-1", "year": 2027, "tax": 1000}`)
  sale = "2026 forklift sale, 2 years left 70% 100% 720.00 4,740.00"
  expect noted.with_tax_charged("720").rows_of("forklift")[4..] == [
    sale,
    "2027 forklift debit note 0% 79% 670.00 5,410.00 tax 1,000.00, ref DN-1 capped from 790.00",
  ]
  expect noted.with_tax_charged("720")
    .answer(:text)
    .contains("tax 1,000.00, ref DN-1  capped from 790.00\n")
  expect noted.with_tax_charged("840").rows_of("forklift")[4..]
    == [sale, "2027 forklift debit note 0% 79% 790.00 5,530.00 tax 1,000.00, ref DN-1"]
}

test "a credit note after a capped sale keeps to the cap, and says so while that changes it" {
  small = `{"ref": "CN-1", "year": 2027, "tax": -1000}`
  capped = wholesaler().with_tax_charged("500")
  input = capped.with_notes("forklift", small)
  expect input.rows_of("forklift")[4..] == [
    "2026 forklift sale, 2 years left 70% 100% 500.00 4,520.00 capped from 720.00",
    "2027 forklift credit note 0% 79% -670.00 3,850.00 tax -1,000.00, ref CN-1 capped from -790.00",
  ]
  expect input.answer(:json, year: 2027).contains(`"tax":-1000.00,"uncapped":-790.00}`)

  large = `{"ref": "CN-0", "year": 2027, "tax": -2000}`
  expect capped.with_notes("forklift", "{large}, {small}").rows_of("forklift")[5..] == [
    "2027 forklift credit note 0% 79% -1,360.00 3,160.00 tax -2,000.00, ref CN-0 capped from -1,580.00",
    "2027 forklift credit note 0% 79% -790.00 2,370.00 tax -1,000.00, ref CN-1",
  ]
}

test "a capped row ends with that, even after a long id" {
  id = "x".repeat(101)
  expect wholesaler()
    .with_tax_charged("500")
    .replacing("forklift", id)
    .answer(:text, purchase: id)
    .ends_with("500.00  4,520.00  {id}  capped from 720.00\n")

  noted = wholesaler()
    .with_tax_charged("720")
    .with_notes("forklift", `{"ref": "DN-1", "year": 2027, "tax": 1000}`)
  expect noted.replacing("forklift", id)
    .answer(:text, purchase: id)
    .ends_with("5,410.00  tax 1,000.00, ref DN-1  {id}  capped from 790.00\n")
}

test "a point that separates thousands is refused, and never read as a decimal point"
    with scenarios {
  (input, path) = each(
    (wholesaler().replacing("6000", "6.000"), "purchases[2].tax"),
    (wholesaler().replacing("6000", `"6.000"`), "purchases[2].tax"),
    (wholesaler().replacing("6000", "6000.0000"), "purchases[2].tax"),
    (wholesaler().replacing("6000", "6.000e3"), "purchases[2].tax"),
    (wholesaler().replacing("6000", "1.2345e2"), "purchases[2].tax"),
    (wholesaler().with_tax_charged(`"1.000"`), "purchases[2].sold.tax_charged"),
    (
      wholesaler().with_notes("forklift", `{"ref": "CN-1", "year": 2026, "tax": -1.000}`),
      "purchases[2].tax_notes[0].tax",
    ),
    (wholesaler().replacing("695000", "695.000"), "years[0].sales.taxable"),
    (wholesaler().replacing(`"threshold": 10`, `"threshold": 10.000`), "rules.threshold"),
  )

  with_tool(() => {
    expect run_command("-", input: input.text)
      == refusal("\"{path}\": must have at most 2 digits after the point")
  })
}

test "an amount may have up to two digits after its point, and quotes or an exponent" {
  written = each("6000.0", "6000.00", `"6000.00"`, "6e3", "6.00e003", "6000000e-3")
  expect wholesaler().replacing("6000", written).answer(:text) == wholesaler_report()
}

test "an id, a kind or a reference may look like a number with three places" {
  input = wholesaler()
    .with_notes("forklift", `{"ref": "2.000", "year": 2026, "tax": -1000}`)
    .replacing("forklift", "1.000")
    .replacing(`"equipment": 5`, `"3.000": 5`)
    .replacing(`"asset": "equipment"`, `"asset": "3.000"`)
  expect input.answer(:text, purchase: "1.000")
    .starts_with("1.000: reclaimed 3,950.00 of 5,000.00\n")
}

test "a year without sales closes on its estimate, and says so" {
  input = wholesaler().with_last_sales(0, 0)
  expect input.answer(:text, year: 2027).lines()[..2] == [
    "2027: repay 6,000.00",
    "Claimed 702.00 during the year, on an estimate of 78%. There were no sales, so the estimate stands as the true share.",
  ]
  expect input.answer(:json, year: 2027).contains(`"true_share":78.00,"no_sales":true,`)
  expect input.answer(:json).count("no_sales") == 1
}

test "a year with only exempt sales has a measured share of nothing" {
  input = wholesaler().with_last_sales(0, 100)
  expect input.answer(:text, year: 2027).lines()[..2] == [
    "2027: repay 6,702.00",
    "Claimed 702.00 during the year, on an estimate of 78%. The true share is 0%.",
  ]
  expect not input.answer(:json).contains("no_sales")
}
