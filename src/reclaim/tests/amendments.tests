// Credit notes, debit notes and late invoices. Those that meet a cap are in caps.tests.
import server/scenarios { run_command }
import ../main { stopped_with, with_command }
import ./example { Example, wholesaler }

test "a credit note lowers the tax for the rest of its year, and is the same while that's open" {
  input = wholesaler().with_notes("forklift", `{"ref": "CN-1", "year": 2026, "tax": -1000}`)
  expect input.changed_years() == [2026]
  expect input.answer(:text, year: 2026) == """
    2026: repay 5,400.00
    Claimed 0.00 during the year, on an estimate of 55%. The true share is 78%.
    Notes and late invoices: -670.00.
    year  purchase   reason              from    to     amount       total
    2026  forklift   credit note           0%   67%    -670.00    3,350.00  tax -1,000.00, ref CN-1
    2026  forklift   yearly use           70%   78%       0.00    3,350.00
    2026  forklift   sale, 2 years left   70%  100%     600.00    3,950.00
    2026  warehouse  yearly use           90%   60%  -6,000.00  174,000.00

    """
  expect input.answer(:text, purchase: "forklift")
    .starts_with("forklift: reclaimed 3,950.00 of 5,000.00\n")

  line = `{"purchase":"forklift","year":2026,"reason":"credit_note","old_share":0.00,"new_share":67.00,"years":5,"amount":-670.00,"total":3350.00,"ref":"CN-1","tax":-1000.00}`
  expect input.answer(:json, year: 2026).contains(`"amendments":-670.00,"lines":[` + line)

  open = input
    .replacing(`, "sales": {"taxable": 780000, "exempt": 220000}`, "")
    .replacing(",\n    " + `{"year": 2027}`, "")
    .replacing(",\n    " + `{"id": "software", "year": 2027, "tax": 900, "use": "mixed"}`, "")
  expect open.answer(:json, year: 2026).ends_with(`"lines":[` + line + "]}\n")
}

test "a credit note counts after a sale, and in an open year" {
  input = wholesaler().with_notes("forklift", `{"ref": "CN-2", "year": 2027, "tax": -6000}`)
  expect input.changed_years() == [2027]
  expect input.answer(:json, year: 2027)
    .contains(`"provisional":702.00,"correction":0.00,"amendments":-4740.00`)
  expect input.rows_of("forklift")[5..]
    == ["2027 forklift credit note 0% 79% -4,740.00 0.00 tax -6,000.00, ref CN-2"]
}

test "a credit note in the year of purchase comes before the settlement" {
  input = wholesaler().with_notes("audit", `{"ref": "CN-3", "year": 2024, "tax": -250.50}`)
  expect input.changed_years() == [2024]
  expect input.answer(:json, year: 2024)
    .contains(`"provisional":227800.40,"correction":-700.00,"amendments":-200.40`)
  expect input.rows_of("audit") == [
    "2024 audit provisional 0% 80% 1,000.40 1,000.40",
    "2024 audit credit note 0% 80% -200.40 800.00 tax -250.50, ref CN-3",
    "2024 audit settlement 80% 70% -100.00 700.00",
  ]
}

test "a year's notes apply as they're listed" with scenarios {
  debit = `{"ref": "DN-1", "year": 2026, "tax": 100}`
  credit = `{"ref": "CN-4", "year": 2026, "tax": -1350.50}`
  input = wholesaler().with_notes("audit", "{debit}, {credit}")
  expect input.changed_years() == [2026]
  expect input.answer(:json, year: 2026).contains(`"correction":-5280.00,"amendments":-875.35`)
  expect input.rows_of("audit")[2..] == [
    "2026 audit debit note 0% 70% 70.00 945.35 tax 100.00, ref DN-1",
    "2026 audit credit note 0% 70% -945.35 0.00 tax -1,350.50, ref CN-4",
  ]

  with_command(() => {
    expect run_command("-", input: wholesaler().with_notes("audit", "{credit}, {debit}").text)
      == stopped_with(`purchase "audit": note "CN-4": it takes the tax so far below zero`)
  })
}

test "a note goes by the exact standing share, and not the printed one" {
  input = wholesaler()
    .with_purchase(
      `"id": "press", "year": 2024, "tax": 100000, "use": {"measured": 50}, "asset": "plant", "use_changes": [{"year": 2025, "use": "taxable"}], "tax_notes": [{"ref": "CN-6", "year": 2026, "tax": -10000}]`
    )
    .replacing(`"building": 10`, `"building": 10, "plant": 3`)

  expect input.changed_years() == [2024, 2025, 2026]
  expect input.rows_of("press") == [
    "2024 press provisional 0% 50% 50,000.00 50,000.00",
    "2024 press settlement 50% 50% 0.00 50,000.00",
    "2025 press yearly use 50% 100% 16,666.67 66,666.67",
    "2026 press credit note 0% 66.67% -6,666.67 60,000.00 tax -10,000.00, ref CN-6",
    "2026 press yearly use 50% 100% 15,000.00 75,000.00",
  ]
}

test "notes that cancel out still get their sentence" {
  notes = `{"ref": "A", "year": 2025, "tax": 10}, {"ref": "B", "year": 2025, "tax": -10}`
  expect wholesaler().with_notes("stock", notes).answer(:text, year: 2025).lines()[2]
    == "Notes and late invoices: 0.00."
}

test "a late invoice after a sale has one line, for all that would have stood" {
  input = wholesaler().with_purchase(
    `"id": "van", "year": 2024, "tax": 3000, "use": "mixed", "asset": "equipment", "booked": 2027, "sold": {"year": 2025, "treatment": "exempt"}`
  )

  expect input.changed_years() == [2027]
  expect input.answer(:text, year: 2027) == """
    2027: still open
    Claimed 702.00 during the year, on an estimate of 78%.
    Notes and late invoices: 750.00.
    year  purchase  reason        from   to  amount   total
    2027  software  provisional     0%  78%  702.00  702.00
    2027  van       late invoice    0%  25%  750.00  750.00

    """
  expect input.answer(:json, purchase: "van")
    == `[{"purchase":"van","year":2027,"reason":"late_invoice","old_share":0.00,"new_share":25.00,"years":5,"amount":750.00,"total":750.00}]`
      + "\n"

  expect input.replacing(`"booked": 2027`, `"booked": 2028`).refusal()
    == `purchase "van": 2028 isn't one of the books' years`
}

test "a late invoice comes before its year's notes and yearly use" {
  input = wholesaler().with_purchase(
    `"id": "racking", "year": 2024, "tax": 3000, "use": "mixed", "asset": "equipment", "booked": 2025, "tax_notes": [{"ref": "CN-5", "year": 2025, "tax": -500}]`
  )

  expect input.changed_years() == [2025, 2026]
  expect input.answer(:json, year: 2025).contains(`"correction":-255.00,"amendments":1750.00`)
  expect input.rows_of("racking") == [
    "2025 racking late invoice 0% 70% 2,100.00 2,100.00",
    "2025 racking credit note 0% 70% -350.00 1,750.00 tax -500.00, ref CN-5",
    "2025 racking yearly use 70% 55% -75.00 1,675.00",
    "2026 racking yearly use 70% 78% 0.00 1,675.00",
  ]

  expect input.replacing(`"CN-5", "year": 2025`, `"CN-5", "year": 2024`).refusal()
    == `purchase "racking": note "CN-5": it's dated 2024, before the invoice was booked`
}

test "a late invoice goes by the real use, and its year's heading leaves it out" {
  (before_purchases, _) = wholesaler().text.cut_text(`"purchases"`)
  audit = `{"id": "audit", "year": 2024, "tax": 1250.50, "use": "mixed"}`
  input = Example { text: "{before_purchases}\"purchases\": [{audit}]}" }.with_fields(
    "audit",
    `"booked": 2025, "use_changes": [{"year": 2024, "use": {"measured": 25}}]`,
  )

  expect input.rows_of("audit") == ["2025 audit late invoice 0% 25% 312.63 312.63"]
  printed = input.answer(:text, year: 2025).lines()
  expect printed[0] == "2025: nothing to repay or claim"
  expect printed[2] == "Notes and late invoices: 312.63."
}
