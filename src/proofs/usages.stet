// Terms for the claims of the helpers in usages.stet.
part of usages

spec fn are_different(place_of: Map<Text, PlaceId>) -> Bool {
  every a: Text {
    every b: Text {
      a == b or not place_of.has(a) or place_of.get(a) != place_of.get(b)
    }
  }
}

spec fn are_by_place(rows: Map<PlaceId, Row>) -> Bool {
  every place, row in rows { row.place == place }
}

spec fn amount_on(side: Side, row: Row) -> Int {
  if side == :before { row.before.value() } else { row.after.value() }
}

spec fn amount_in(rows: Map<PlaceId, Row>, side: Side, place: PlaceId) -> Int {
  if rows.get(place) is some(row) { amount_on(side, row) } else { 0 }
}

spec fn total_in(rows: Map<PlaceId, Row>, side: Side) -> Int {
  rows.values().sum(row => amount_on(side, row))
}

spec fn Rows.amount(self, side: Side, item: Item, place: PlaceId) -> Int {
  if @by_item.get(item) is some(rows) { amount_in(rows, side, place) } else { 0 }
}

spec fn Rows.total(self, side: Side, item: Item) -> Int {
  if @by_item.get(item) is some(rows) { total_in(rows, side) } else { 0 }
}

// Whether the two have the same amounts on every side but this one.
spec fn Rows.is_same_apart_from(self, side: Side, earlier: Rows) -> Bool {
  every other: Side {
    other == side or every item: Item {
      @total(other, item) == earlier.total(other, item) and every place: PlaceId {
        @amount(other, item, place) == earlier.amount(other, item, place)
      }
    }
  }
}
