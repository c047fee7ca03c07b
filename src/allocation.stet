// The books of a plan: what each number needs, and how that's met.
import ./quantity { Quantity }

pub type Row {
  pub readonly need: Quantity = Quantity.whole(0),
  pub readonly unmet: Quantity = Quantity.whole(0),  // What's still to be bought or built.
}

pub type Allocation { pub readonly rows: Map<Text, Row> }

// Has a row for each number, in that order, in which nothing is needed yet.
pub fn Allocation.of(numbers: [Text]) -> Allocation {
  var rows = Map<Text, Row>()
  for number in numbers { rows[number] = Row {} }
  Allocation { rows }
}

pub fn Allocation.unmet(self, number: Str) -> Quantity {
  if @rows.get(number) is some(row) { row.unmet } else { Quantity.whole(0) }
}

pub fn Allocation.add_need(edit self, number: Str, more: Quantity) {
  edit row = @rows[number]
  row.need = row.need.plus(more)
  row.unmet = row.unmet.plus(more)
}
