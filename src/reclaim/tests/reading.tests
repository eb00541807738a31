// Which books the command reads, and the words in which it refuses the others.
import tasks
import server/scenarios { run_command }
import ../main { answer, stopped_with, with_command }
import ./example { wholesaler, wholesaler_report }

// Each of these is one slip in the example.
table Slip       | right: Str                 | wrong: Str                       | message: Str {
  misspelled     | `"sold"`                   | `"sould"`                        | `"purchases[2]": line 17: sould isn't allowed here. Did you mean sold?`
  negative       | "1250.50"                  | "-1"                             | `"purchases[1].tax": must be at least 0`
  part_of_a_cent | "1250.50"                  | "1.505"                          | `"purchases[1].tax": must have at most 2 digits after the point`
  over_all       | ": 90}"                    | ": 101}"                         | `"purchases[3].use.measured": must be 0 to 100`
  no_period      | ": 5,"                     | ": 0,"                           | `"rules.periods.*, line 5": must be 1 to 9999`
  too_fine       | `"places": 0`              | `"places": 3`                    | `"rules.rounding.places": must be 0 to 2`
  threshold_sign | `"threshold": 10`          | `"threshold": -10`               | `"rules.threshold": must be 0 to 100`
  negative_sales | "305000"                   | "-305000"                        | `"years[0].sales.exempt": must be at least 0`
  blank_id       | "audit"                    | " "                              | `"purchases[1].id": can't be blank`
  repeated_id    | "audit"                    | "stock"                          | `purchase "stock": another purchase has the same id`
  no_estimate    | `"estimate": 80,`          | ""                               | "year 2024 needs an estimate, since it's the first"
  skipped_year   | `{"year": 2025`            | `{"year": 2026`                  | "year 2026 comes after 2024, but the years must be in order, with no gaps"
  left_open      | `{"year": 2027}`           | `{"year": 2027}, {"year": 2028}` | "year 2027 needs its final sales, since a later year follows it"
  too_much_tax   | "42000"                    | "92233720368547758"              | "the purchases' tax adds up to more than an amount can hold"
  tax_twice      | `"tax": 900`               | `"tax": 900, "tax": 1`           | `"purchases[4].tax": appears twice`
  period_twice   | ": 5,"                     | `: 5, "equipment": 7,`           | `"rules.periods.*, line 5": appears twice`
  unknown_kind   | `"building",`              | `"boat",`                        | `purchase "warehouse": the rules have no period for an asset of the kind "boat"`
  unknown_year   | `2026, "treatment"`        | `2062, "treatment"`              | `purchase "forklift": 2062 isn't one of the books' years`
  sold_early     | `"forklift", "year": 2024` | `"forklift", "year": 2027`       | `purchase "forklift": it's sold or changes use in 2026, before it was bought`
  used_late      | `"use_changes"`            | `"sold": {"year": 2025, "treatment": "exempt"}, "use_changes"` | `purchase "warehouse": it changes use in 2026, after it was sold`
  two_uses       | `"use_changes": [`         | `"use_changes": [{"year": 2026, "use": "mixed"}, ` | `purchase "warehouse": it has two changes of use in 2026`
  not_an_asset   | `"asset": "equipment",`    | ""                               | `purchase "forklift": only an asset can be sold, or change use in a later year`
  booked_early   | `"tax": 900`               | `"tax": 900, "booked": 2026`     | `purchase "software": it's booked in 2026, before it was bought`
  blank_ref      | `"tax": 900`               | `"tax": 900, "tax_notes": [{"ref": " ", "year": 2027, "tax": 1}]` | `"purchases[4].tax_notes[0].ref": can't be blank`
  zero_note      | `"tax": 900`               | `"tax": 900, "tax_notes": [{"ref": "N", "year": 2027, "tax": 0}]` | `purchase "software": note "N": its tax is zero`
  early_note     | `"tax": 900`               | `"tax": 900, "tax_notes": [{"ref": "N", "year": 2026, "tax": 1}]` | `purchase "software": note "N": it's dated 2026, before the purchase`
  future_note    | `"tax": 900`               | `"tax": 900, "tax_notes": [{"ref": "N", "year": 2028, "tax": 1}]` | `purchase "software": note "N": 2028 isn't one of the books' years`
  repeated_ref   | `"tax": 900`               | `"tax": 900, "tax_notes": [{"ref": "N", "year": 2027, "tax": 1}, {"ref": "N", "year": 2027, "tax": 2}]` | `purchase "software": note "N": another of its notes has the same reference`
}

test "wrong books are refused with the reason, and nothing is printed" with scenarios {
  with_command(() => {
    for slip in Slip.all {
      input = wholesaler().replacing(slip.right, slip.wrong)
      expect run_command("-", input: input.text) == stopped_with(slip.message)
    }
  })
}

test "of a purchase's several mistakes, only the first is named" {
  changes = `"use_changes": [{"year": 2023, "use": "mixed"}]`
  var input = wholesaler()
    .with_notes("forklift", `{"ref": "N", "year": 2026, "tax": 0}`)
    .with_fields("forklift", `"booked": 2022, ` + changes)
    .replacing(`2026, "treatment"`, `2062, "treatment"`)
    .replacing(`"asset": "equipment"`, `"asset": "boat"`)
    .replacing(`"forklift",`, `"audit" ,`)
  expect input.refusal() == `purchase "audit": another purchase has the same id`

  // Each mends one mistake, and gives the refusal that then comes to light.
  for (wrong, right, next) in [
    (`"audit" ,`, `"forklift",`, `the rules have no period for an asset of the kind "boat"`),
    ("boat", "equipment", "it's sold or changes use in 2023, before it was bought"),
    ("2023", "2025", "2062 isn't one of the books' years"),
    ("2062", "2026", "it's booked in 2022, before it was bought"),
    ("2022", "2024", `note "N": its tax is zero`),
  ] {
    input = input.replacing(wrong, right)
    expect input.refusal() == "purchase \"forklift\": {next}"
  }

  expect input.replacing(`"tax": 0}`, `"tax": 1}`).refusal() is none
}

// A default for any of these would give a wrong return that looks right.
test "a figure that's left out is refused, and never guessed" {
  (left_out, path) = each(
    (`"rounding": {"places": 0, "direction": "up"},`, "rules.rounding"),
    (`"places": 0,`, "rules.rounding.places"),
    (`, "direction": "up"`, "rules.rounding.direction"),
    (`"threshold": 10,`, "rules.threshold"),
    (`"taxable": 695000,`, "years[0].sales.taxable"),
    (`, "exempt": 305000`, "years[0].sales.exempt"),
    (`"year": 2024, "tax": 42000,`, "purchases[0].year"),
    (`"tax": 42000,`, "purchases[0].tax"),
    (`, "use": "taxable"`, "purchases[0].use"),
    (`, "treatment": "taxable"`, "purchases[2].sold.treatment"),
    (`, "use": {"measured": 60}`, "purchases[3].use_changes[0].use"),
  )

  expect wholesaler().replacing(left_out, "").refusal() == "\"{path}\": is needed"
}

test "a note's figure that's left out is refused, and never guessed" {
  (note, name) = each(
    (`{"year": 2025, "tax": 1}`, "ref"),
    (`{"ref": "A", "tax": 1}`, "year"),
    (`{"ref": "A", "year": 2025}`, "tax"),
  )

  expect wholesaler().with_notes("stock", note).refusal()
    == "\"purchases[0].tax_notes[0].{name}\": is needed"
}

test "tax charged is refused on an exempt sale, and below zero" with scenarios {
  exempt = stopped_with(`purchase "forklift": its sale is exempt, so it can't have tax charged`)
  sold_exempt = wholesaler().replacing(`"treatment": "taxable"`, `"treatment": "exempt"`)
  with_command(() => {
    expect run_command("-", input: sold_exempt.with_tax_charged("500").text) == exempt
    expect run_command("-", input: sold_exempt.with_tax_charged("0").text) == exempt
    expect run_command("-", input: wholesaler().with_tax_charged("-1").text)
      == stopped_with(`"purchases[2].sold.tax_charged": must be at least 0`)
  })
}

test "a point that separates thousands is refused, and never read as a decimal point"
    with scenarios {
  (input, path) = each(
    (wholesaler().replacing("6000", "6.000"), "purchases[2].tax"),
    (wholesaler().replacing("6000", `"6.000"`), "purchases[2].tax"),
    (wholesaler().replacing("6000", "6000.0000"), "purchases[2].tax"),
    (wholesaler().replacing("6000", "6.000e3"), "purchases[2].tax"),
    (wholesaler().replacing("6000", "1.2345e2"), "purchases[2].tax"),
    (wholesaler().with_tax_charged(`"1.000"`), "purchases[2].sold.tax_charged"),
    (
      wholesaler().with_notes("forklift", `{"ref": "CN-1", "year": 2026, "tax": -1.000}`),
      "purchases[2].tax_notes[0].tax",
    ),
    (wholesaler().replacing("695000", "695.000"), "years[0].sales.taxable"),
    (wholesaler().replacing(`"threshold": 10`, `"threshold": 10.000`), "rules.threshold"),
  )

  with_command(() => {
    expect run_command("-", input: input.text)
      == stopped_with("\"{path}\": must have at most 2 digits after the point")
  })
}

test "an amount may have up to two digits after its point, and quotes or an exponent" {
  written = each("6000.0", "6000.00", `"6000.00"`, "6e3", "6.00e003", "6000000e-3")
  expect wholesaler().replacing("6000", written).answer(:text) == wholesaler_report()
}

test "an id, a kind or a reference may look like a number with three places" {
  input = wholesaler()
    .with_notes("forklift", `{"ref": "2.000", "year": 2026, "tax": -1000}`)
    .replacing("forklift", "1.000")
    .replacing(`"equipment": 5`, `"3.000": 5`)
    .replacing(`"asset": "equipment"`, `"asset": "3.000"`)
  expect input.answer(:text, purchase: "1.000")
    .starts_with("1.000: reclaimed 3,950.00 of 5,000.00\n")
}

test "ids that differ in case or by a space are different purchases" with scenarios {
  input = wholesaler()
    .with_purchase(`"id": "Audit", "year": 2024, "tax": 100, "use": "mixed"`)
    .with_purchase(`"id": "audit ", "year": 2024, "tax": 200, "use": "mixed"`)
  expect input.answer(:text, year: 2024).starts_with("2024: repay 755.05\n")
  for (id, reclaimed) in [("audit", "875.35"), ("Audit", "70.00"), ("audit ", "140.00")] {
    expect input.answer(:text, purchase: id).starts_with("{id}: reclaimed {reclaimed} of")
  }

  with_command(() => {
    expect run_command("- --purchase AUDIT", input: input.text)
      == stopped_with(`the books have no purchase "AUDIT"`)
  })
}

test "damaged books never crash or hang the program" (position: u16, new_byte: u8?) {
  var input = copy wholesaler().text.bytes
  index = Int(position) % input.size
  if new_byte is some(byte) { input[index] = byte } else { input.truncate(index) }
  _ = tasks.isolated(limits: tasks.Limits { cpu: :total(1s), memory: 1 << 28 }, () => {
    _ = answer(input, :text) catch _ { "" }
  })
}
