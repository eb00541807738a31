// The rules and purchases that several modules' tests start from.
import time { Year }
import ./amounts { Money }
import ./books { Rules }
import ./purchases { Purchase, TaxNote }
import ./shares { Rounding }

pub const rules = Rules {
  rounding: Rounding { places: 0, direction: :up },
  threshold: 10,
  periods: Map.of_pairs([("vehicle", 2), ("equipment", 5), ("building", 10)]),
}

pub const rent = Purchase { id: "rent", year: 2024, tax: 1000, use: :mixed }

// Gives it a note for each year and tax, with the references "N-0", "N-1" and so on.
pub fn with_notes(purchase: Purchase, notes: [(Year, Money)]) -> Purchase {
  tax_notes =
    List.filled_by(notes.size, i => TaxNote { ref: "N-{i}", year: notes[i].0, tax: notes[i].1 })
  Purchase { ..purchase, tax_notes }
}
