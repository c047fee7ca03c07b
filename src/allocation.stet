// The books of a plan: what each number needs, and how that's met.
import ./quantity { Quantity }
import ./stock { Stock }

// Stock on hand that one number takes from another.
pub data Gift { giver: Text, amount: Quantity }

pub type Row {
  pub readonly need: Quantity = Quantity.whole(0),
  pub readonly gifts: List<Gift> = [],  // What makes up `from_others`.
  pub readonly from_others: Quantity = Quantity.whole(0),
  pub readonly from_stock: Quantity = Quantity.whole(0),
  pub readonly from_orders: Quantity = Quantity.whole(0),
  pub readonly unmet: Quantity = Quantity.whole(0),  // What's still to be bought or built.
  pub readonly cancel: Quantity,                     // Its unused orders.
  pub readonly given: Quantity = Quantity.whole(0),
  pub readonly left: Quantity,  // Its unused stock.
}
  claim @need.value()
    == @from_others.value() + @from_stock.value() + @from_orders.value() + @unmet.value()
  claim @from_others.value() >= 0 and @from_stock.value() >= 0 and @from_orders.value() >= 0
  claim @unmet.value() >= 0 and @cancel.value() >= 0 and @given.value() >= 0 and @left.value() >= 0
  claim @from_others.value() == @gifts.sum(gift => gift.amount.value())
  claim every gift in @gifts { gift.amount.value() > 0 }

spec fn Row.taken_from(self, giver: Text) -> Int {
  @gifts.sum(gift => if gift.giver == giver { gift.amount.value() } else { 0 })
}

pub type Allocation { pub readonly rows: Map<Text, Row>, pub readonly stock: read Stock }
  // All that's on hand and on order is accounted for.
  claim every number, row in @rows { accounts_for(row, @stock, number) }
  // What's given is taken exactly once.
  claim every giver: Text {
    @rows.values().sum(row => row.taken_from(giver))
      == if @rows.get(giver) is some(row) { row.given.value() } else { 0 }
  }

spec fn accounts_for(row: Row, stock: Stock, number: Text) -> Bool {
  stock.on_hand(number).value() == row.from_stock.value() + row.given.value() + row.left.value()
    and stock.on_order(number).value() == row.from_orders.value() + row.cancel.value()
}

pub spec fn Allocation.needs(self, number: Text) -> Int {
  if @rows.get(number) is some(row) { row.need.value() } else { 0 }
}

pub spec fn Allocation.lacks(self, number: Text) -> Int {
  if @rows.get(number) is some(row) { row.unmet.value() } else { 0 }
}

// Whether both have rows for the same numbers, and account for the same stock.
pub spec fn Allocation.continues(self, earlier: Allocation) -> Bool {
  identical(@stock, earlier.stock)
    and every number: Text { @rows.has(number) == earlier.rows.has(number) }
}

// Whether more is to be got of a number whose own stock is left, or whose orders are cancelled.
pub spec fn Allocation.wastes(self, number: Text) -> Bool {
  @rows.get(number) is some(row)
    and row.unmet.value() > 0
    and row.left.value() + row.cancel.value() > 0
}

// Has a row for each number, in that order, in which nothing is needed yet.
pub fn Allocation.of(numbers: [Text], stock: Stock) -> Allocation {
  claim identical(result.stock, stock)
  claim every number: Text {
    result.rows.has(number) == numbers.has(number) and result.needs(number) == 0
  }

  var rows = Map<Text, Row>()
  for at, number in numbers {
    invariant every each: Text { rows.has(each) == numbers[..at].has(each) }
    invariant every each, row in rows {
      accounts_for(row, stock, each) and row.need.value() == 0 and row.given.value() == 0
    }

    invariant every row in rows.values() { row.gifts.is_empty() }

    rows[number] = Row { cancel: stock.on_order(number), left: stock.on_hand(number) }
  }

  Allocation { rows, stock }
}

pub fn Allocation.unmet(self, number: Str) -> Quantity {
  claim result.value() == @lacks(number)

  if @rows.get(number) is some(row) { row.unmet } else { Quantity.whole(0) }
}

pub fn Allocation.add_need(edit self, number: Str, more: Quantity) {
  require not more.is_negative()
  claim @continues(old self)
  claim every each: Text {
    added = if each == number { more.value() } else { 0 }
    @needs(each) == (old self).needs(each) + added
      and @lacks(each) == (old self).lacks(each) + added
  }

  edit row = @rows[number]
  row.need = row.need.plus(more)
  row.unmet = row.unmet.plus(more)
}

// Meets what it can of the taker's need from the giver's stock on hand.
pub fn Allocation.give(edit self, giver: Str, taker: Str) {
  claim @only_served(old self, taker)

  amount = @rows[giver].left.at_most(@rows[taker].unmet)
  if amount.is_zero() { return }
  @rows[giver].give(amount)
  @rows[taker].receive(Gift { giver, amount })
}

// Meets what it can of the number's need from its own stock, and then from its own orders.
pub fn Allocation.use_own(edit self, number: Str) {
  claim @only_served(old self, number)
  claim every each: Text {
    @wastes(each) == (each != number and (old self).wastes(each))
  }

  edit row = @rows[number]
  from_stock = row.unmet.at_most(row.left)
  from_orders = row.unmet.minus(from_stock).at_most(row.cancel)
  row.unmet = row.unmet.minus(from_stock).minus(from_orders)
  row.from_stock = row.from_stock.plus(from_stock)
  row.left = row.left.minus(from_stock)
  row.from_orders = row.from_orders.plus(from_orders)
  row.cancel = row.cancel.minus(from_orders)
}

// Whether every need is as it was, and only this number's has been met any further.
pub spec fn Allocation.only_served(self, earlier: Allocation, number: Text) -> Bool {
  @continues(earlier) and every each: Text {
    @needs(each) == earlier.needs(each) and (each == number or @lacks(each) == earlier.lacks(each))
  }
}

fn Row.give(edit self, amount: Quantity) {
  proved require 0 <= amount.value() <= @left.value()
  claim identical(self, Row { ..old self, left: @left, given: @given })
  claim @given.value() == old @given.value() + amount.value()
  claim @left.value() == old @left.value() - amount.value()

  @left = @left.minus(amount)
  @given = @given.plus(amount)
}

fn Row.receive(edit self, gift: Gift) {
  proved require 0 < gift.amount.value() <= @unmet.value()
  claim identical(self, Row { ..old self, unmet: @unmet, from_others: @from_others, gifts: @gifts })
  claim every giver: Text {
    @taken_from(giver)
      == (old self).taken_from(giver) + if giver == gift.giver { gift.amount.value() } else { 0 }
  }

  @unmet = @unmet.minus(gift.amount)
  @from_others = @from_others.plus(gift.amount)
  @gifts.push(gift)
}
