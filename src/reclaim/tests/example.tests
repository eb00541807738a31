// The wholesaler's books as JSON, with ways to edit them and to see what the command makes of them.
import sim
import tasks
import time { Year }
import ../main { Format, answer }

const books_file: [u8] = embed "../../../examples/wholesaler.json"
const report_file: [u8] = embed "../../../examples/wholesaler.txt"

pub data Example { text: Text }

pub fn wholesaler() -> Example { Example { text: books_file.utf8() else panic("it's text") } }

pub fn wholesaler_report() -> Text { report_file.utf8() else panic("it's text") }

// Panics unless there's exactly one match, or a test could pass on text that was never edited.
pub fn replace_once(text: Str, from: Str, to: Str) -> Text {
  if text.count(from) != 1 { panic("{text.count(from)} matches for {from}") }
  text.replace(from, to)
}

pub fn Example.replacing(self, from: Str, to: Str) -> Example {
  Example { text: replace_once(@text, from, to) }
}

// `fields` are written as they would be between the purchase's braces.
pub fn Example.with_purchase(self, fields: Str) -> Example {
  @replacing("}\n  ]\n}", "},\n    \{{fields}}\n  ]\n}")
}

pub fn Example.with_fields(self, id: Str, fields: Str) -> Example {
  @replacing("\"id\": \"{id}\",", "\"id\": \"{id}\", {fields},")
}

pub fn Example.with_notes(self, id: Str, notes: Str) -> Example {
  @with_fields(id, "\"tax_notes\": [{notes}]")
}

// Only the forklift is sold.
pub fn Example.with_tax_charged(self, amount: Str) -> Example {
  @replacing(`"sold": {`, "\"sold\": \{\"tax_charged\": {amount}, ")
}

// 2027 is the year that's open.
pub fn Example.with_last_sales(self, taxable: Int, exempt: Int) -> Example {
  sales = "\"sales\": \{\"taxable\": {taxable}, \"exempt\": {exempt}}"
  @replacing(`{"year": 2027}`, "\{\"year\": 2027, {sales}}")
}

pub fn Example.answer(self, format: Format, year: Year? = none, purchase: Str? = none) -> Text {
  answer(@text, format, year, purchase)
}

// Why the books are refused, or none if they aren't.
pub fn Example.refusal(self) -> Text? {
  _ = @answer(:text) catch e { return "{e}" }
  none
}

// A purchase's rows, without their padding.
pub fn Example.rows_of(self, id: Str) -> List<Text> {
  @answer(:text, purchase: id).lines()[2..].map(row => row.words().list().join(" "))
}

// The years whose returns aren't the wholesaler's.
pub fn Example.changed_years(self) -> List<Int> {
  years: List<Year> = [2024, 2025, 2026, 2027]
  years
    .filter(year => @answer(:json, year) != wholesaler().answer(:json, year))
    .map(year => Int(year))
}

test "an edit has to match exactly once" {
  expect replace_once("a b", "a", "c") == "c b"

  sim.allow_panics(1)
  expect tasks.isolated(() => replace_once(each("b", "a a"), "a", "c")) fails _
}
