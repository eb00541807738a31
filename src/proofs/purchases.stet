// Why a stable sort by year gives the notes in the order in which they apply. That order is sorted
// and keeps ties too, and only one order is both.
part of purchases

proof fn sorting_applies(sorted: [TaxNote], notes: [TaxNote]) {
  require sorted.sorted((a, b) => a.year < b.year)
  require keeps_ties(sorted, notes, (a, b) => a.year < b.year)

  claim sorted == applied(notes)

  gathers_years(notes, 9999)
  keeps_ties_by_indexes(applied(notes), notes, places_until(notes, 9999), (a, b) => a.year < b.year)
  stable_sorts_agree(sorted, applied(notes), notes, (a, b) => a.year < b.year)
}

// Where a year's notes are listed.
spec fn places_of(notes: [TaxNote], year: Int) -> [Int] {
  claim result.size == of_year(notes, year).size
  claim every i in 0..result.size {
    0 <= result[i] < notes.size
      and of_year(notes, year)[i] == notes[result[i]]
      and notes[result[i]].year == year
  }

  claim every j in 0..result.size {
    every i in 0..j { result[i] < result[j] }
  }

  claim every at in 0..notes.size {
    result.count_of(at) == if notes[at].year == year { 1 } else { 0 }
  }

  last = notes.last() else return []
  earlier = places_of(notes[..notes.size - 1], year)
  if last.year == year { earlier + [notes.size - 1] } else { earlier }
}

spec fn places_until(notes: [TaxNote], last: Int) -> [Int] {
  decreases last + 1

  if last < 0 { [] } else { places_until(notes, last - 1) + places_of(notes, last) }
}

proof fn gathers_years(notes: [TaxNote], last: Int) {
  spec items = applied_until(notes, last)
  spec places = places_until(notes, last)

  claim items.size == notes.count(note => note.year <= last) and places.size == items.size
  claim every i in 0..items.size {
    0 <= places[i] < notes.size and items[i] == notes[places[i]] and items[i].year <= last
  }

  claim every j in 0..items.size {
    every i in 0..j {
      items[i].year < items[j].year or (items[i].year == items[j].year and places[i] < places[j])
    }
  }

  claim every at in 0..notes.size {
    places.count_of(at) == if notes[at].year <= last { 1 } else { 0 }
  }

  decreases last + 1

  if last >= 0 { gathers_years(notes, last - 1) }
}
