// What became of one part or subassembly: its lines in both revisions, and its moves and changes.
import ./ledger { Move }
import ./pairing { Place, PlaceId }
import ./quantity { Quantity }

// A number that's bought in one revision and built in the other is two items.
pub type Item = part(Text) | assembly(PlaceId)

pub fn Item.old_number(self, places: [Place]) -> Text {
  match self {
    :part(number) => number
    :assembly(place) => places[place].before else panic("the old revision has the item")
  }
}

pub fn Item.new_number(self, places: [Place]) -> Text {
  match self {
    :part(number) => number
    :assembly(place) => places[place].after else panic("the new revision has the item")
  }
}

// A finished unit has `count` of some assembly, and `each` of an item goes into each of them.
pub data Usage { count: Quantity = Quantity.whole(0), each: Quantity = Quantity.whole(0) }

pub fn Usage.total(self) -> Quantity { @count.times(@each) }

// An item's line in one assembly, across both revisions.
pub data Row { place: PlaceId, before: Usage = Usage {}, after: Usage = Usage {} }

pub fn Row.difference(self) -> Quantity { @after.total().minus(@before.total()) }

// Whether the line itself changed, and not just the count of the assembly that it's in.
pub fn Row.is_edited(self) -> Bool { @before.each != @after.each }

// The share of a row's difference that isn't a move.
pub data Change { row: Row, amount: Quantity }

pub data Account {
  item: Item,
  rows: List<Row>,
  old_total: Quantity,
  new_total: Quantity,
  moves: List<Move>,
  changes: List<Change>,
}

pub fn settle(item: Item, rows: [Row], is_substituted: fn(Row) -> Bool) -> Account {
  ordered =
    in_matching_order(rows.filter(row => not is_substituted(row))) + rows.filter(is_substituted)
  settled = ledger.settle(ordered.map(row => ledger.Use {
    place: row.place,
    before: row.before.total(),
    after: row.after.total(),
  }))

  changes = settled.changes.map(change => Change {
    row: rows[rows.partition_point(row => row.place < change.place)],
    amount: change.amount,
  })

  Account {
    item,
    rows,
    old_total: settled.old_total,
    new_total: settled.new_total,
    moves: settled.moves.sorted_by(move => (move.source, move.target)),
    changes: changes.sorted_by(change => change.row.place),
  }
}

// Identical parts can't be told apart, so this chooses the likeliest moves. Lines that were edited
// are matched first, and among those, a loss and a gain of the same size go side by side.
fn in_matching_order(rows: [Row]) -> List<Row> {
  var waiting = Map<(Bool, Quantity), List<Row>>(), ordered = List<Row>()
  for row in rows {
    difference = row.difference()
    opposite = Quantity.whole(0).minus(difference)
    if waiting.get_or_insert((row.is_edited(), opposite), []).pop() is some(twin) {
      ordered.extend([twin, row])
    } else {
      waiting.get_or_insert((row.is_edited(), difference), []).push(row)
    }
  }

  ordered.append(waiting.values().flat_map(unmatched => unmatched).sorted_by(row => row.place))
  ordered.sorted_by(row => not row.is_edited())
}
