// What to buy, build and cancel for a batch of the new revision.
import csv
import ./allocation { Allocation }
import ./designs
import ./pairing
import ./quantity { Quantity }
import ./replacements { Replacements }
import ./revision { Revision }
import ./stock { Stock }
import ./units { Units }

// How many finished units to build.
pub type Batch { pub readonly count: Quantity }

pub Batch is Shown {
  fn text(self) -> Text { @count.text() }
}

pub Batch is FromText {
  misfit = "must be a whole number from 1 up"

  fn read(text: Str) -> Batch? {
    count = try Quantity.parse(text)
    if text.has('.') or count.is_zero() { return none }
    Batch { count }
  }
}

pub fn make(
  before: Revision,
  after: Revision,
  replacements: Replacements,
  units: Units,
  stock: Stock,
  batch: Batch,
) -> Allocation {
  numbers = Set.of(before.components() + after.components()).keys().sorted()
  var plan = Allocation.of(numbers, stock)
  places = pairing.pair_assemblies(before, after, replacements)
  unchanged = designs.unchanged(before, after, places, units)

  // An assembly's need is complete once all those above it have been visited.
  for assembly in reverse after.bottom_up {
    if after.is_component(assembly) {
      supply_subassembly(edit plan, before, after, assembly, unchanged.get(assembly))
    }

    count = if assembly == after.product { batch.count } else { plan.unmet(assembly) }
    if count.is_zero() { continue }
    for part, quantity in after.assemblies[assembly] { plan.add_need(part, count.times(quantity)) }
  }

  for giver in numbers {
    if before.is_bought(giver)
        and not after.is_component(giver)
        and not stock.on_hand(giver).is_zero() {
      for taker in replacements.takers(giver) {
        if after.is_bought(taker) and not units.differ(giver, taker) { plan.give(giver, taker) }
      }
    }
  }

  for number in numbers {
    if after.is_bought(number) { plan.use_own(number) }
  }

  plan
}

// `same_design` is the old subassembly that this one is paired with, if it's unchanged.
fn supply_subassembly(
  edit plan: Allocation,
  before: Revision,
  after: Revision,
  number: Text,
  same_design: Text?,
) {
  if same_design is some(giver) and giver != number and is_old_design(before, after, giver) {
    plan.give(giver, number)
  }

  if same_design == number or not is_old_design(before, after, number) { plan.use_own(number) }
}

// Whether the number's stock and orders were made to the old revision's list.
fn is_old_design(before: Revision, after: Revision, number: Str) -> Bool {
  before.is_built(number) and not after.is_bought(number)
}

const columns: List<Text> = [
  "part", "unit", "need", "from_others", "from_stock", "from_orders", "buy", "build", "cancel",
  "given", "left", "note",
]

pub fn render(plan: Allocation, after: Revision, units: Units) -> Text {
  var out = csv.Writer.for_programs(',', line_ending: :lf)
  out.write_row(columns)
  for number, row in plan.rows {
    is_built = after.is_assembly(number)
    out.write_row([
      number,
      units.of(number),
      row.need.text(),
      row.from_others.text(),
      row.from_stock.text(),
      row.from_orders.text(),
      if is_built { "0" } else { row.unmet.text() },
      if is_built { row.unmet.text() } else { "0" },
      row.cancel.text(),
      row.given.text(),
      row.left.text(),
      row.gifts.map(gift => "{gift.amount} {gift.giver}").join("; "),
    ])
  }

  out.take_text()
}
