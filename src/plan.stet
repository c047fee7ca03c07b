// What to buy, build and cancel for a batch of the new revision.
import csv
import ./allocation { Allocation }
import ./quantity { Quantity }
import ./revision { Revision }
import ./stock { Stock }
import ./units { Units }

// How many finished units to build.
pub type Batch { pub readonly count: Quantity }

pub Batch is Shown {
  fn text(self) -> Text { @count.text() }
}

pub Batch is FromText {
  misfit = "must be a whole number from 1 up"

  fn read(text: Str) -> Batch? {
    count = try Quantity.parse(text)
    if text.has('.') or count.is_zero() { return none }
    Batch { count }
  }
}

pub fn make(before: Revision, after: Revision, stock: Stock, batch: Batch) -> Allocation {
  numbers = Set.of(before.components() + after.components()).keys().sorted()
  var plan = Allocation.of(numbers, stock)

  // An assembly's need is complete once all those above it have been visited.
  for assembly in reverse after.bottom_up {
    if after.is_component(assembly) and not before.is_built(assembly) { plan.use_own(assembly) }
    count = if assembly == after.product { batch.count } else { plan.unmet(assembly) }
    if count.is_zero() { continue }
    for part, quantity in after.assemblies[assembly] { plan.add_need(part, count.times(quantity)) }
  }

  for number in numbers {
    if after.is_bought(number) { plan.use_own(number) }
  }

  plan
}

const columns: List<Text> = [
  "part", "unit", "need", "from_others", "from_stock", "from_orders", "buy", "build", "cancel",
  "given", "left", "note",
]

pub fn render(plan: Allocation, after: Revision, units: Units) -> Text {
  var out = csv.Writer.for_programs(',', line_ending: :lf)
  out.write_row(columns)
  for number, row in plan.rows {
    is_built = after.is_assembly(number)
    out.write_row([
      number,
      units.of(number),
      row.need.text(),
      "0",
      row.from_stock.text(),
      row.from_orders.text(),
      if is_built { "0" } else { row.unmet.text() },
      if is_built { row.unmet.text() } else { "0" },
      row.cancel.text(),
      "0",
      row.left.text(),
      "",
    ])
  }

  out.take_text()
}
