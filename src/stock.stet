// What's on hand and on order, as the stock file gives it.
import ./quantity { Quantity }
import ./revision { add_quantity, amount }
import ./sheet { Mistake, Sheet }
import ./units { Mention }

pub type Stock {
  hand_totals: Map<Text, Quantity> = Map(),
  order_totals: Map<Text, Quantity> = Map(),
  pub readonly mentions: List<Mention> = [],
}
  claim every number: Text {
    amount(@hand_totals, number) >= 0 and amount(@order_totals, number) >= 0
  }

pub fn Stock.new() -> Stock { Stock {} }

pub fn Stock.on_hand(self, number: Str) -> Quantity {
  @hand_totals.get(number) else Quantity.whole(0)
}

pub fn Stock.on_order(self, number: Str) -> Quantity {
  @order_totals.get(number) else Quantity.whole(0)
}

// `file` is the name that a conflict of units gives it.
pub fn parse(file: Str, text: Str) -> Stock {
  var rows = Sheet.open(text, ["part", "on_hand", "on_order", "unit"]), stock = Stock.new()
  if not rows.has_columns(["part", "on_hand"]) {
    fail Mistake { line: 1, message: "expected the columns part and on_hand" }
  }

  while rows.next() {
    number = rows.part_number("part")
    (on_hand, on_order) = (amount_in(rows, "on_hand"), amount_in(rows, "on_order"))
    if on_hand.is_zero() and on_order.is_zero() { continue }
    add_quantity(edit stock.hand_totals, number, on_hand)
    add_quantity(edit stock.order_totals, number, on_order)
    unit = rows.cell("unit")
    if not unit.is_empty() {
      stock.mentions.push(Mention { number, unit, file, line: rows.line() })
    }
  }

  stock
}

fn amount_in(rows: Sheet, column: Str) -> Quantity {
  claim if succeeds { result.value() >= 0 }

  if rows.cell(column).is_empty() { Quantity.whole(0) } else { rows.quantity(column) }
}
