// Compares two revisions, with an account of what became of each part and each subassembly.
import ./ledger
import ./pairing { Place, PlaceId }
import ./quantity { Quantity }
import ./revision { Revision }

// A number that's bought in one revision and built in the other is two items.
pub type Item = part(Text) | assembly(PlaceId)

// A finished unit has `count` of some assembly, and `each` of an item goes into each of them.
pub data Usage { count: Quantity = Quantity.whole(0), each: Quantity = Quantity.whole(0) }

pub fn Usage.total(self) -> Quantity { @count.times(@each) }

// An item's line in one assembly, across both revisions.
pub data Row { place: PlaceId, before: Usage = Usage {}, after: Usage = Usage {} }

pub fn Row.difference(self) -> Quantity { @after.total().minus(@before.total()) }

// Whether the line itself changed, and not just the count of the assembly that it's in.
pub fn Row.is_edited(self) -> Bool { @before.each != @after.each }

pub data Move { source: PlaceId, target: PlaceId, amount: Quantity }

// The share of a row's difference that isn't a move.
pub data Change { row: Row, amount: Quantity }

pub data Account {
  item: Item,
  rows: List<Row>,
  old_total: Quantity,
  new_total: Quantity,
  moves: List<Move>,
  changes: List<Change>,
}

pub data Comparison {
  before: Revision,
  after: Revision,
  places: List<Place>,
  accounts: List<Account>,  // Assemblies and then parts, each in order of their numbers.
}

pub fn compare(take before: Revision, take after: Revision) -> Comparison {
  places = pairing.pair_assemblies(before, after)
  var rows = Map<Item, Map<PlaceId, Row>>()
  for_each_usage(before, places.map(place => place.before), (item, place, usage) => {
    rows.get_or_insert(item, Map()).get_or_insert(place, Row { place }).before = usage
  })

  for_each_usage(after, places.map(place => place.after), (item, place, usage) => {
    rows.get_or_insert(item, Map()).get_or_insert(place, Row { place }).after = usage
  })

  var accounts = rows.map((item, by_place) => settle(item, by_place.values()))
  accounts.sort_by(account => match account.item {
    :assembly(place) => (place, "")
    :part(number) => (places.size, number[..])
  })

  Comparison { before, after, places, accounts }
}

// Visits each line that a finished unit uses. `numbers` has each place's number in this revision.
fn for_each_usage(revision: Revision, numbers: [Text?], visit: fn(Item, PlaceId, Usage)) {
  var place_of = Map<Text, PlaceId>()
  for place, number in numbers {
    if number is some(assembly) { place_of[assembly] = place }
  }

  for assembly, place in place_of {
    count = revision.total(assembly)
    for number, each in revision.assemblies[assembly] {
      if count.is_zero() or each.is_zero() { continue }
      item: Item = if place_of.get(number) is some(inner) {
        :assembly(inner)
      } else {
        :part(number)
      }

      visit(item, place, Usage { count: copy count, each })
    }
  }
}

fn settle(item: Item, take rows: List<Row>) -> Account {
  rows.sort_by(row => row.place)
  places = rows.map(row => max(row.before.total().places, row.after.total().places)).max()
    else panic("an item is used somewhere")
  settled = ledger.settle(in_matching_order(rows).map(row => ledger.Use {
    place: row.place,
    before: row.before.total().in_units(places),
    after: row.after.total().in_units(places),
  }))

  moves = settled.moves.map(move => Move {
    source: move.source,
    target: move.target,
    amount: Quantity.of_units(move.amount, places),
  })

  changes = settled.changes.map(change => Change {
    row: rows[rows.partition_point(row => row.place < change.place)],
    amount: Quantity.of_units(change.amount, places),
  })

  Account {
    item,
    rows,
    old_total: Quantity.of_units(settled.old_total, places),
    new_total: Quantity.of_units(settled.new_total, places),
    moves: moves.sorted_by(move => (move.source, move.target)),
    changes: changes.sorted_by(change => change.row.place),
  }
}

// Identical parts can't be told apart, so this chooses the likeliest moves. Lines that were edited
// are matched first, and among those, a loss and a gain of the same size go side by side.
fn in_matching_order(rows: [Row]) -> List<Row> {
  var waiting = Map<(Bool, Quantity), List<Row>>(), ordered = List<Row>()
  for row in rows {
    difference = row.difference()
    opposite = Quantity.whole(0).minus(difference)
    if waiting.get_or_insert((row.is_edited(), opposite), []).pop() is some(twin) {
      ordered.extend([twin, row])
    } else {
      waiting.get_or_insert((row.is_edited(), difference), []).push(row)
    }
  }

  ordered.append(waiting.values().flat_map(unmatched => unmatched).sorted_by(row => row.place))
  ordered.sorted_by(row => not row.is_edited())
}

// The parts that were bought for the old revision, and that the new one neither buys nor builds.
pub fn Comparison.no_longer_needed(self) -> List<Text> {
  @accounts.filter_map(account => {
    :part(number) = account.item else return none
    if @after.total(number).is_zero() { some(copy number) } else { none }
  })
}
