// Where each purchase is, by its id. One pass serves both to spot a repeated id and to look up
// histories later. On large books, that's quicker than filling the Map as they're followed.
import ./history { History }
import ./purchases { Purchase }

pub data Index {
  positions: Map<Text, Size>,  // of the purchases before any repeat
  first_repeat: Size?,         // the position of the first purchase that has an earlier one's id
}

pub fn Index.of(purchases: [Purchase]) -> Index {
  claim is_first_repeat(result.first_repeat, purchases)
  claim if result.first_repeat is none {
    purchases.all(purchase => result.positions.has(purchase.id))
      and every id, at in result.positions { at < purchases.size and purchases[at].id == id }
  }

  var positions = Map<Text, Size>()
  positions.reserve(purchases.size)
  for at, purchase in purchases {
    invariant every i in 0..at { positions.get(purchases[i].id) == i }
    invariant every id, i in positions { i < at and purchases[i].id == id }

    if positions.has(purchase.id) { return Index { positions, first_repeat: at } }
    positions[purchase.id] = at
  }

  Index { positions, first_repeat: none }
}

// The ids before `found` all differ, and the one there is among them. If it's none, all differ.
pub spec fn is_first_repeat(found: Size?, purchases: [Purchase]) -> Bool {
  end = found else purchases.size
  (if found is some(at) {
    at < purchases.size and any earlier in 0..at { purchases[earlier].id == purchases[at].id }
  })
    and every i in 0..end {
      every earlier in 0..i { purchases[earlier].id != purchases[i].id }
    }
}

// Each history's id has a position, and each position is that of a history with its id.
pub spec fn finds_every_history(positions: Map<Text, Size>, histories: [History]) -> Bool {
  histories.all(history => positions.has(history.purchase))
    and every id, at in positions { at < histories.size and histories[at].purchase == id }
}
