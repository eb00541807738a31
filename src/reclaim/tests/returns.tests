// How a year's return is printed, as a table and as JSON.
import json
import reclaim { YearReturn }
import ./example { replace_once, wholesaler }

// The example's table is compared in full, but it doesn't show every field.
test "the JSON has each line's whole trace" {
  expect wholesaler().answer(:json, year: 2025)
    == [
      `{"year":2025,"estimate":70.00,"true_share":55.00,"provisional":0.00,"correction":-180.00,"amendments":0.00,"lines":[`,
      `{"purchase":"forklift","year":2025,"reason":"yearly_use","old_share":70.00,"new_share":55.00,"years":1,"amount":-180.00,"total":4020.00},`,
      `{"purchase":"warehouse","year":2025,"reason":"yearly_use","old_share":90.00,"new_share":90.00,"years":1,"amount":0.00,"total":180000.00}]}`,
      "\n",
    ].join("")
  expect wholesaler().answer(:json, purchase: "forklift")
    == [
      `[{"purchase":"forklift","year":2024,"reason":"provisional","old_share":0.00,"new_share":80.00,"years":5,"amount":4800.00,"total":4800.00},`,
      `{"purchase":"forklift","year":2024,"reason":"settlement","old_share":80.00,"new_share":70.00,"years":5,"amount":-600.00,"total":4200.00},`,
      `{"purchase":"forklift","year":2025,"reason":"yearly_use","old_share":70.00,"new_share":55.00,"years":1,"amount":-180.00,"total":4020.00},`,
      `{"purchase":"forklift","year":2026,"reason":"yearly_use","old_share":70.00,"new_share":78.00,"years":1,"amount":0.00,"total":4020.00},`,
      `{"purchase":"forklift","year":2026,"reason":"sale","old_share":70.00,"new_share":100.00,"years":2,"amount":720.00,"total":4740.00}]`,
      "\n",
    ].join("")
}

test "a year may end in an extra claim, or in nothing" {
  heading = each(("60", "2024: claim 725.05 more\n"), ("70", "2024: nothing to repay or claim\n"))
  input = wholesaler().replacing(`"estimate": 80`, `"estimate": ` + heading.0)
  expect input.answer(:text).starts_with(heading.1)
}

test "a year with no lines prints no table" {
  input = wholesaler().replacing(`"software", "year": 2027`, `"software", "year": 2026`)
  expect input.answer(:text, year: 2027)
    == "2027: still open\nClaimed 0.00 during the year, on an estimate of 78%.\n"
}

test "a year without sales closes on its estimate, and says so" {
  input = wholesaler().with_last_sales(0, 0)
  expect input.answer(:text, year: 2027).lines()[..2] == [
    "2027: repay 6,000.00",
    "Claimed 702.00 during the year, on an estimate of 78%. There were no sales, so the estimate stands as the true share.",
  ]
  expect input.answer(:json, year: 2027).contains(`"true_share":78.00,"no_sales":true,`)
  expect input.answer(:json).count("no_sales") == 1
}

test "a year with only exempt sales has a measured share of nothing" {
  input = wholesaler().with_last_sales(0, 100)
  expect input.answer(:text, year: 2027).lines()[..2] == [
    "2027: repay 6,702.00",
    "Claimed 702.00 during the year, on an estimate of 78%. The true share is 0%.",
  ]
  expect not input.answer(:json).contains("no_sales")
}

test "a share is printed with the places that it has" {
  input = wholesaler().replacing(`"places": 0`, `"places": 2`).replacing(": 80,", ": 80.25,")
  expect input.answer(:text, year: 2024).contains("of 80.25%. The true share is 69.5%.")
}

test "a sale may have just one year left" {
  input = wholesaler().replacing(`"equipment": 5`, `"equipment": 4`)
  expect input.answer(:text, year: 2026).contains("sale, 1 year left")
}

test "an id can't forge a row, or send a terminal its codes" {
  input = wholesaler().replacing("software", `a\nb\u001b[2J`)
  for printed in [input.answer(:text, year: 2027), input.answer(:text, purchase: "a\nb\u{1b}[2J")] {
    expect printed.contains("a\u{fffd}b\u{fffd}[2J")
    expect not printed.contains("a\nb") and not printed.contains("\u{1b}")
  }
}

test "one very long id doesn't stretch the other purchases' rows" {
  input = wholesaler().replacing("audit", "x".repeat(20_000))
  rows = input.answer(:text, year: 2024)
  expect rows.lines().filter(row => row.contains("stock") and row.size < 200).size == 2
}

test "a share that's rounded down is what every later year goes by" {
  input = wholesaler().replacing(`"direction": "up"`, `"direction": "down"`)
  expect input.answer(:text, year: 2024).starts_with("2024: repay 797.55\n")
  expect input.answer(:text, year: 2024).contains("The true share is 69%.")
  expect input.rows_of("audit")[1] == "2024 audit settlement 80% 69% -137.55 862.85"
  expect input.answer(:text, year: 2025)
    .starts_with("2025: repay 168.00\nClaimed 0.00 during the year, on an estimate of 69%.")
  expect input.rows_of("forklift")[4] == "2026 forklift sale, 2 years left 69% 100% 744.00 4,716.00"
  expect input.answer(:text, year: 2026).starts_with("2026: repay 5,256.00\n")
}

test "a year without sales adjusts assets by its estimate, and passes that on to the next" {
  input = wholesaler().replacing(
    `"sales": {"taxable": 550000, "exempt": 450000}`,
    `"estimate": 100, "sales": {"taxable": 0, "exempt": 0}`,
  )

  expect input.answer(:text, year: 2025).starts_with("2025: claim 360.00 more\n")
  expect input.answer(:text, year: 2025).contains("There were no sales")
  expect input.rows_of("forklift")[2] == "2025 forklift yearly use 70% 100% 360.00 4,560.00"
  expect input.answer(:text, year: 2026).lines()[1]
    == "Claimed 0.00 during the year, on an estimate of 100%. The true share is 78%."
  expect input.answer(:text, purchase: "forklift").starts_with("forklift: reclaimed 5,280.00 of")
}

test "a caller reads a return back, unless its correction is altered or has three places" {
  saved = wholesaler().answer(:json, year: 2026)
  read_back = json.decode<YearReturn>(saved)
  expect read_back.lines.size == 3 and read_back.correction == -5280

  altered = replace_once(saved, "-5280.00", each("-5281.00", "-5280.000"))
  expect json.decode<YearReturn>(altered) fails json.Error { .. }
}
