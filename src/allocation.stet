// The books of a plan: what each number needs, and how that's met.
import ./quantity { Quantity }
import ./stock { Stock }

// Stock on hand that one number takes from another.
pub data Gift { giver: Text, amount: Quantity }

pub type Row {
  pub readonly need: Quantity = Quantity.whole(0),
  pub readonly gifts: List<Gift> = [],  // What makes up `from_others`.
  pub readonly from_others: Quantity = Quantity.whole(0),
  pub readonly from_stock: Quantity = Quantity.whole(0),
  pub readonly from_orders: Quantity = Quantity.whole(0),
  pub readonly unmet: Quantity = Quantity.whole(0),  // What's still to be bought or built.
  pub readonly cancel: Quantity,                     // Its unused orders.
  pub readonly given: Quantity = Quantity.whole(0),
  pub readonly left: Quantity,  // Its unused stock.
}

pub type Allocation { pub readonly rows: Map<Text, Row> }

// Has a row for each number, in that order, in which nothing is needed yet.
pub fn Allocation.of(numbers: [Text], stock: Stock) -> Allocation {
  var rows = Map<Text, Row>()
  for number in numbers {
    rows[number] = Row { cancel: stock.on_order(number), left: stock.on_hand(number) }
  }

  Allocation { rows }
}

pub fn Allocation.unmet(self, number: Str) -> Quantity {
  if @rows.get(number) is some(row) { row.unmet } else { Quantity.whole(0) }
}

pub fn Allocation.add_need(edit self, number: Str, more: Quantity) {
  edit row = @rows[number]
  row.need = row.need.plus(more)
  row.unmet = row.unmet.plus(more)
}

// Meets what it can of the taker's need from the giver's stock on hand.
pub fn Allocation.give(edit self, giver: Str, taker: Str) {
  amount = @rows[giver].left.at_most(@rows[taker].unmet)
  if amount.is_zero() { return }

  edit source = @rows[giver]
  source.left = source.left.minus(amount)
  source.given = source.given.plus(amount)

  edit target = @rows[taker]
  target.unmet = target.unmet.minus(amount)
  target.from_others = target.from_others.plus(amount)
  target.gifts.push(Gift { giver, amount })
}

// Meets what it can of the number's need from its own stock, and then from its own orders.
pub fn Allocation.use_own(edit self, number: Str) {
  edit row = @rows[number]
  from_stock = row.unmet.at_most(row.left)
  from_orders = row.unmet.minus(from_stock).at_most(row.cancel)
  row.unmet = row.unmet.minus(from_stock).minus(from_orders)
  row.from_stock = row.from_stock.plus(from_stock)
  row.left = row.left.minus(from_stock)
  row.from_orders = row.from_orders.plus(from_orders)
  row.cancel = row.cancel.minus(from_orders)
}
