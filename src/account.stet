// What became of one part or subassembly: its lines in both revisions, and its moves and changes.
part proofs/account

import ./ledger { Move, moved_into }
import ./move_order
import ./places { Place, PlaceId }
import ./quantity { Quantity, multiplied }
import ./routes { Routes }

// A number that's bought in one revision and built in the other is two items.
pub type Item = part(Text) | assembly(PlaceId)

pub fn Item.old_number(self, places: [Place]) -> Text {
  match self {
    :part(number) => number
    :assembly(place) => places[place].before else panic("the old revision has the item")
  }
}

pub fn Item.new_number(self, places: [Place]) -> Text {
  match self {
    :part(number) => number
    :assembly(place) => places[place].after else panic("the new revision has the item")
  }
}

// A finished unit has `count` of some assembly, and `each` of an item goes into each of them.
pub data Usage { count: Quantity = Quantity.whole(0), each: Quantity = Quantity.whole(0) }

pub fn Usage.total(self) -> Quantity {
  claim result.value() == @value()

  @count.times(@each)
}

pub spec fn Usage.value(self) -> Int { multiplied(@count.value(), @each.value()) }

// An item's line in one assembly, across both revisions.
pub data Row { place: PlaceId, before: Usage = Usage {}, after: Usage = Usage {} }

pub fn Row.difference(self) -> Quantity {
  claim result.value() == @gain()

  @after.total().minus(@before.total())
}

pub spec fn Row.gain(self) -> Int { @after.value() - @before.value() }

// Whether the line itself changed, and not just the count of the assembly that it's in.
pub fn Row.is_edited(self) -> Bool { @before.each != @after.each }

// The losses and gains of the lines that were edited.
pub fn edits_of(rows: [Row]) -> List<ledger.Change> {
  rows
    .filter(row => row.is_edited())
    .map(row => ledger.Change { place: row.place, amount: row.difference() })
    .filter(change => not change.amount.is_zero())
}

// The share of a row's difference that isn't a move.
pub data Change { row: Row, amount: Quantity }

pub type Account {
  pub readonly item: Item,
  pub readonly rows: List<Row>,
  pub readonly old_total: Quantity,
  pub readonly new_total: Quantity,
  pub readonly moves: List<Move>,
  pub readonly changes: List<Change>,
}
  claim are_in_order(@rows)
  claim @old_total.value() == @rows.sum(row => row.before.value())
  claim @new_total.value() == @rows.sum(row => row.after.value())
  // The changes add up exactly to the new total minus the old.
  claim @changes.sum(change => change.amount.value()) == @new_total.value() - @old_total.value()
  // If the total is the same, there's nothing to buy or cancel, however the item has moved.
  claim if @new_total.value() == @old_total.value() { @changes.is_empty() }
  // Nobody is told to buy more of a part in one place and less of it in another.
  claim (every change in @changes { change.amount.value() > 0 })
    or (every change in @changes { change.amount.value() < 0 })
  // In each place, the moves and changes explain the whole difference.
  claim every row in @rows {
    moved_into(@moves, row.place) + changed_at(@changes, row.place) == row.gain()
  }
  // A change goes the way that its row did, and a move is from a loss to a gain.
  claim every change in @changes {
    @rows.has(change.row)
      and change.row.gain() != 0
      and (change.amount.value() < 0) == (change.row.gain() < 0)
  }
  claim every move in @moves {
    move.amount.value() > 0
      and (any row in @rows { row.place == move.source and row.gain() < 0 })
      and (any row in @rows { row.place == move.target and row.gain() > 0 })
  }

// Whether the rows are in order of their places, with at most one for each.
pub spec fn are_in_order(rows: [Row]) -> Bool {
  every later in 0..rows.size {
    every earlier in 0..later { rows[earlier].place < rows[later].place }
  }
}

spec fn changed_at(changes: [Change], place: Int) -> Int {
  changes.sum(change => if change.row.place == place { change.amount.value() } else { 0 })
}

pub fn settle(item: Item, rows: [Row], known: Routes, is_substituted: fn(Row) -> Bool) -> Account {
  proved require are_in_order(rows)
  claim result.item == item and result.rows == rows

  settle_in_order(item, rows, move_order.arrange(rows, known, is_substituted))
}

fn settle_in_order(item: Item, rows: [Row], ordered: [Row]) -> Account {
  proved require are_in_order(rows), is_permutation(ordered, rows)
  claim result.item == item and result.rows == rows

  uses = uses_of(ordered)
  proof same_amounts(rows, ordered, uses)
  settled = ledger.settle(uses)
  moves = in_place_order(settled.moves)
  changes = with_rows(settled.changes, rows)
  Account { item, rows, old_total: settled.old_total, new_total: settled.new_total, moves, changes }
}

fn uses_of(rows: [Row]) -> List<ledger.Use> {
  claim are_uses_of(rows, result)

  rows.map(row => ledger.Use {
    place: row.place,
    before: row.before.total(),
    after: row.after.total(),
  })
}

fn in_place_order(moves: [Move]) -> List<Move> {
  claim every place: Int { moved_into(result, place) == moved_into(moves, place) }
  claim every move in result { moves.has(move) }

  moves.sorted_by(move => (move.source, move.target))
}

// Gives each change its row, and puts them in order of their places.
fn with_rows(changes: [ledger.Change], rows: [Row]) -> List<Change> {
  proved require are_in_order(rows)
  proved require every change in changes {
    any row in rows { row.place == change.place }
  }

  claim result.size == changes.size
  claim result.sum(change => change.amount.value()) == changes.sum(change => change.amount.value())
  claim every place: Int {
    changed_at(result, place) == ledger.changed_at(changes, place)
  }

  claim every change in result {
    rows.has(change.row) and any settled in changes {
      settled.place == change.row.place and settled.amount == change.amount
    }
  }

  placed = changes.map(change => Change { row: row_at(rows, change.place), amount: change.amount })
  prove every at, change in placed {
    change.row.place == changes[at].place and rows.has(change.row)
  }

  prove every place: Int {
    changed_at(placed, place) == ledger.changed_at(changes, place)
  }

  placed.sorted_by(change => change.row.place)
}

fn row_at(rows: [Row], place: PlaceId) -> Row {
  claim rows.has(result)
  claim if are_in_order(rows) and any row in rows { row.place == place } { result.place == place }

  rows[rows.partition_point(row => row.place < place)]
}
