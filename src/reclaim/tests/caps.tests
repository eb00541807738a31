// The cap that a sale's tax charged sets, on its own line and on those that follow it.
import ../main { Format }
import ./example { replace_once, wholesaler }

test "a capped sale's line says what it would have been" {
  input = wholesaler().with_tax_charged("500")
  expect input.changed_years() == [2026]
  expect input.answer(:text, year: 2026) == """
    2026: repay 5,500.00
    Claimed 0.00 during the year, on an estimate of 55%. The true share is 78%.
    year  purchase   reason              from    to     amount       total
    2026  forklift   yearly use           70%   78%       0.00    4,020.00
    2026  forklift   sale, 2 years left   70%  100%     500.00    4,520.00  capped from 720.00
    2026  warehouse  yearly use           90%   60%  -6,000.00  174,000.00

    """
  expect input.answer(:text, purchase: "forklift")
    .starts_with("forklift: reclaimed 4,520.00 of 6,000.00\n")

  with_new_line = replace_once(
    wholesaler().answer(:json),
    `"amount":720.00,"total":4740.00`,
    `"amount":500.00,"total":4520.00,"uncapped":720.00`,
  )
  expect input.answer(:json)
    == replace_once(with_new_line, `"correction":-5280.00`, `"correction":-5500.00`)
}

test "a sale that's at or under its cap prints as if it had none" {
  format = each(Format.all)
  expect wholesaler().with_tax_charged(each("720", "2000")).answer(format)
    == wholesaler().answer(format)
}

test "a cap may lower a sale by a cent, or to nothing" {
  (charged, heading, figures) = each(
    ("719.99", "2026: repay 5,280.01\n", "719.99 4,739.99"),
    ("0", "2026: repay 6,000.00\n", "0.00 4,020.00"),
  )

  input = wholesaler().with_tax_charged(charged)
  expect input.answer(:text, year: 2026).starts_with(heading)
  expect input.rows_of("forklift")[4..]
    == ["2026 forklift sale, 2 years left 70% 100% {figures} capped from 720.00"]
}

test "a cap leaves the yearly use of the sale's year alone" {
  input = wholesaler()
    .with_tax_charged("100")
    .with_fields("forklift", `"use_changes": [{"year": 2026, "use": "taxable"}]`)
  expect input.answer(:text, year: 2026).starts_with("2026: repay 5,540.00\n")
  expect input.rows_of("forklift")[3..] == [
    "2026 forklift yearly use 70% 100% 360.00 4,380.00",
    "2026 forklift sale, 2 years left 70% 100% 100.00 4,480.00 capped from 720.00",
  ]
}

test "a sale that doesn't pass the threshold isn't capped" {
  format = each(Format.all)
  uncapped = wholesaler().replacing(`"threshold": 10`, `"threshold": 30`)
  input = uncapped.with_tax_charged("500")
  expect input.answer(format) == uncapped.answer(format)
  expect input.rows_of("forklift")[4..]
    == ["2026 forklift sale, 2 years left 70% 100% 0.00 4,200.00"]
}

test "a cap waits until the sale's year is closed" {
  open = wholesaler().with_tax_charged("100").replacing(`2026, "treatment"`, `2027, "treatment"`)
  expect open.rows_of("forklift")[3..] == ["2026 forklift yearly use 70% 78% 0.00 4,020.00"]

  closed = open.with_last_sales(780_000, 220_000)
  expect closed.answer(:text, year: 2027).starts_with("2027: repay 5,900.00\n")
  expect closed.rows_of("forklift")[4..] == [
    "2027 forklift yearly use 70% 78% 0.00 4,020.00",
    "2027 forklift sale, 1 year left 70% 100% 100.00 4,120.00 capped from 360.00",
  ]
}

test "a late invoice says what it would have been, if the cap lowered it" {
  late = wholesaler().with_fields("forklift", `"booked": 2027`)
  lowered = late.with_tax_charged("0")
  expect lowered.rows_of("forklift")
    == ["2027 forklift late invoice 0% 79% 4,020.00 4,020.00 capped from 4,740.00"]
  expect lowered.answer(:json, year: 2027).contains(`"total":4020.00,"uncapped":4740.00}`)

  expect late.with_tax_charged("720").rows_of("forklift")
    == ["2027 forklift late invoice 0% 79% 4,740.00 4,740.00"]

  before_sale = wholesaler().with_fields("forklift", `"booked": 2026`)
  expect before_sale.with_tax_charged("500").rows_of("forklift") == [
    "2026 forklift late invoice 0% 67% 4,020.00 4,020.00",
    "2026 forklift yearly use 70% 78% 0.00 4,020.00",
    "2026 forklift sale, 2 years left 70% 100% 500.00 4,520.00 capped from 720.00",
  ]
}

test "a debit note says what it would have been, if it ran into the cap" {
  noted = wholesaler().with_notes("forklift", `{"ref": "DN-1", "year": 2027, "tax": 1000}`)
  sale = "2026 forklift sale, 2 years left 70% 100% 720.00 4,740.00"
  expect noted.with_tax_charged("720").rows_of("forklift")[4..] == [
    sale,
    "2027 forklift debit note 0% 79% 670.00 5,410.00 tax 1,000.00, ref DN-1 capped from 790.00",
  ]
  expect noted.with_tax_charged("720")
    .answer(:text)
    .contains("tax 1,000.00, ref DN-1  capped from 790.00\n")
  expect noted.with_tax_charged("840").rows_of("forklift")[4..]
    == [sale, "2027 forklift debit note 0% 79% 790.00 5,530.00 tax 1,000.00, ref DN-1"]
}

test "a credit note after a capped sale keeps to the cap, and says so while that changes it" {
  small = `{"ref": "CN-1", "year": 2027, "tax": -1000}`
  capped = wholesaler().with_tax_charged("500")
  input = capped.with_notes("forklift", small)
  expect input.rows_of("forklift")[4..] == [
    "2026 forklift sale, 2 years left 70% 100% 500.00 4,520.00 capped from 720.00",
    "2027 forklift credit note 0% 79% -670.00 3,850.00 tax -1,000.00, ref CN-1 capped from -790.00",
  ]
  expect input.answer(:json, year: 2027).contains(`"tax":-1000.00,"uncapped":-790.00}`)

  large = `{"ref": "CN-0", "year": 2027, "tax": -2000}`
  expect capped.with_notes("forklift", "{large}, {small}").rows_of("forklift")[5..] == [
    "2027 forklift credit note 0% 79% -1,360.00 3,160.00 tax -2,000.00, ref CN-0 capped from -1,580.00",
    "2027 forklift credit note 0% 79% -790.00 2,370.00 tax -1,000.00, ref CN-1",
  ]
}

test "a capped row ends with that, even after a long id" {
  id = "x".repeat(101)
  expect wholesaler()
    .with_tax_charged("500")
    .replacing("forklift", id)
    .answer(:text, purchase: id)
    .ends_with("500.00  4,520.00  {id}  capped from 720.00\n")

  noted = wholesaler()
    .with_tax_charged("720")
    .with_notes("forklift", `{"ref": "DN-1", "year": 2027, "tax": 1000}`)
  expect noted.replacing("forklift", id)
    .answer(:text, purchase: id)
    .ends_with("5,410.00  tax 1,000.00, ref DN-1  {id}  capped from 790.00\n")
}

test "a cap and a change of use do nothing once the period is over" {
  input = wholesaler()
    .replacing(`"equipment": 5`, `"equipment": 2`)
    .with_tax_charged("0")
    .with_fields("forklift", `"use_changes": [{"year": 2026, "use": "exempt"}]`)
  expect input.rows_of("forklift")[2..] == ["2025 forklift yearly use 70% 55% -450.00 3,750.00"]
  expect not input.answer(:json).contains("uncapped")
  expect input.answer(:text, year: 2026).starts_with("2026: repay 6,000.00\n")
}

test "a cap's rounding may move a small note by a cent, either way" {
  first = `{"ref": "CN-1", "year": 2027, "tax": -0.02}`
  second = `{"ref": "CN-2", "year": 2027, "tax": -0.01}`
  input = wholesaler().with_tax_charged("0").with_notes("forklift", "{first}, {second}")
  expect input.rows_of("forklift")[5..] == [
    "2027 forklift credit note 0% 79% -0.01 4,019.99 tax -0.02, ref CN-1 capped from -0.02",
    "2027 forklift credit note 0% 79% -0.01 4,019.98 tax -0.01, ref CN-2 capped from 0.00",
  ]
}
