// What to buy, build and cancel for a batch of the new revision.
import csv
import ./allocation { Allocation }
import ./designs
import ./pairing
import ./quantity { Quantity, multiplied }
import ./replacements { Replacements }
import ./revision { Contents, Revision, amount, held }
import ./stock { Stock }
import ./units { Units }

// How many finished units to build.
pub type Batch { pub readonly count: Quantity }

pub Batch is Shown {
  fn text(self) -> Text { @count.text() }
}

pub Batch is FromText {
  misfit = "must be a whole number from 1 up"

  fn read(text: Str) -> Batch? {
    count = try Quantity.parse(text)
    if text.has('.') or count.is_zero() { return none }
    Batch { count }
  }
}

pub fn make(
  before: Revision,
  after: Revision,
  replacements: Replacements,
  units: Units,
  stock: Stock,
  batch: Batch,
) -> Allocation {
  claim identical(result.stock, stock)
  claim every number: Text {
    result.rows.has(number) == (before.is_component(number) or after.is_component(number))
  }

  // Only the assemblies that are still to be built need their contents.
  claim every number: Text {
    result.needs(number) == needed_by(after.bottom_up, result, after, batch, number)
  }

  // Nobody is told to buy a part while its stock is left over or its orders are cancelled.
  claim every number: Text { not (after.is_bought(number) and result.wastes(number)) }

  // No stock serves a subassembly against the table's no.
  claim before Allocation.give(_, giver, taker) {
    not (after.is_assembly(taker) and replacements.forbids(giver, taker))
  }

  numbers = sorted_union(before.components(), after.components())
  places = pairing.pair_assemblies(before, after, replacements)
  var plan = Allocation.of(numbers, stock)
  unchanged = designs.unchanged(before, after, places, replacements, units)
  work_down(edit plan, before, after, unchanged, batch)
  spec worked = plan
  use_up(edit plan, numbers, before, after, replacements, units)
  supply_parts(edit plan, numbers, after)
  prove every user in after.bottom_up { plan.lacks(user) == worked.lacks(user) }

  plan
}

fn sorted_union(a: [Text], b: [Text]) -> List<Text> {
  claim every number: Text { result.has(number) == (a.has(number) or b.has(number)) }

  Set.of(a + b).keys().sorted()
}

// How much of a number goes directly into the `users` that are to be built.
spec fn needed_by(
  users: [Text],
  plan: Allocation,
  after: Revision,
  batch: Batch,
  number: Text,
) -> Int {
  users.sum(
    user => multiplied(
      if user == after.product { batch.count.value() } else { plan.lacks(user) },
      held(after.assemblies, user, number),
    )
  )
}

// Works out every need, and supplies the subassemblies. An assembly's need is complete once all
// those above it have been visited.
fn work_down(
  edit plan: Allocation,
  before: Revision,
  after: Revision,
  unchanged: Map<Text, Text>,
  batch: Batch,
) {
  proved require every number: Text { plan.needs(number) == 0 }
  claim plan.continues(old plan)
  claim every number: Text {
    plan.needs(number) == needed_by(after.bottom_up, plan, after, batch, number)
  }

  for at, assembly in reverse after.bottom_up {
    invariant plan.continues(old plan)
    invariant every number: Text {
      plan.needs(number) == needed_by(after.bottom_up[at..], plan, after, batch, number)
    }

    spec earlier = plan
    if after.is_component(assembly) {
      supply_subassembly(edit plan, before, after, assembly, unchanged.get(assembly))
    }

    count = if assembly == after.product { batch.count } else { plan.unmet(assembly) }
    add_needs(edit plan, after.assemblies[assembly], count)
    prove every user in after.bottom_up[at..] { held(after.assemblies, assembly, user) == 0 }
    prove every user in after.bottom_up[at + 1..] { plan.lacks(user) == earlier.lacks(user) }
    prove every number: Text {
      needed_by(after.bottom_up[at + 1..], plan, after, batch, number)
        == needed_by(after.bottom_up[at + 1..], earlier, after, batch, number)
    }
  }
}

fn add_needs(edit plan: Allocation, contents: Contents, count: Quantity) {
  claim plan.continues(old plan)
  claim every number: Text {
    added = multiplied(count.value(), amount(contents, number))
    plan.needs(number) == (old plan).needs(number) + added
      and plan.lacks(number) == (old plan).lacks(number) + added
  }

  for part, quantity in contents { plan.add_need(part, count.times(quantity)) }
}

// `same_design` is the old subassembly that this one is paired with, if it's unchanged.
fn supply_subassembly(
  edit plan: Allocation,
  before: Revision,
  after: Revision,
  number: Text,
  same_design: Text?,
) {
  claim plan.only_served(old plan, number)

  if same_design is some(giver) and giver != number and is_old_design(before, after, giver) {
    plan.give(giver, number)
  }

  if same_design == number or not is_old_design(before, after, number) { plan.use_own(number) }
}

// Whether the number's stock and orders were made to the old revision's list.
fn is_old_design(before: Revision, after: Revision, number: Str) -> Bool {
  before.is_assembly(number) and not after.is_bought(number)
}

// Gives the stock of the parts that are no longer needed to those that replace them.
fn use_up(
  edit plan: Allocation,
  numbers: [Text],
  before: Revision,
  after: Revision,
  replacements: Replacements,
  units: Units,
) {
  claim only_parts_served(plan, old plan, after)

  for giver in numbers {
    if not before.is_bought(giver) or after.is_component(giver) { continue }
    if plan.stock.on_hand(giver).is_zero() { continue }  // Its chain may be long.
    for taker in replacements.takers(giver) {
      if after.is_bought(taker) and not units.differ(giver, taker) { plan.give(giver, taker) }
    }
  }
}

fn supply_parts(edit plan: Allocation, numbers: [Text], after: Revision) {
  claim only_parts_served(plan, old plan, after)
  claim every number in numbers { not (after.is_bought(number) and plan.wastes(number)) }

  for number in numbers {
    if after.is_bought(number) { plan.use_own(number) }
  }
}

spec fn only_parts_served(plan: Allocation, earlier: Allocation, after: Revision) -> Bool {
  plan.continues(earlier) and every number: Text {
    plan.needs(number) == earlier.needs(number)
      and (not after.assemblies.has(number) or plan.lacks(number) == earlier.lacks(number))
  }
}

const columns: List<Text> = [
  "part", "unit", "need", "from_others", "from_stock", "from_orders", "buy", "build", "cancel",
  "given", "left", "note",
]

pub fn render(plan: Allocation, after: Revision, units: Units) -> Text {
  var out = csv.Writer.for_programs(',', line_ending: :lf)
  out.write_row(columns)
  for number, row in plan.rows {
    is_built = after.is_assembly(number)
    out.write_row([
      number,
      units.of(number),
      row.need.text(),
      row.from_others.text(),
      row.from_stock.text(),
      row.from_orders.text(),
      if is_built { "0" } else { row.unmet.text() },
      if is_built { row.unmet.text() } else { "0" },
      row.cancel.text(),
      row.given.text(),
      row.left.text(),
      row.gifts.map(gift => "{gift.amount} {gift.giver}").join("; "),
    ])
  }

  out.take_text()
}
