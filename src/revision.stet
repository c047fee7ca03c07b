// One revision of a product: what each assembly holds, and how much of everything one unit takes.
import graph
import ./quantity { Quantity }

// The quantity of each part or subassembly that goes directly into one assembly.
pub type Contents = Map<Text, Quantity>

pub data Line { assembly: Text, part: Text, quantity: Quantity }

pub type Revision {
  pub readonly product: Text,
  pub readonly assemblies: Map<Text, Contents>,
  pub readonly bottom_up: List<Text>,  // The assemblies, each after all those that it contains.
  totals: Map<Text, Quantity>,
}

pub type Refusal =
  | no_parts
  | contains_itself(List<Text>)  // Each contains the next, and the last is the first again.
  | several_products(List<Text>)

pub Refusal is Shown {
  fn text(self) -> Text {
    match self {
      :no_parts => "there are no parts in the list"
      :contains_itself(chain) => "assembly {chain[0]} contains itself: {chain.join(" -> ")}"
      :several_products(tops) =>
        "expected one finished product, but no assembly contains any of {tops.join(", ")}"
    }
  }
}

// Lines that repeat a part in one assembly are added together.
pub fn Revision.of(lines: [Line]) -> Revision {
  var assemblies = Map<Text, Contents>()
  for line in lines {
    edit contents = assemblies.get_or_insert(line.assembly, Map())
    add_quantity(edit contents, line.part, line.quantity)
  }

  bottom_up = order_bottom_up(assemblies)
  product = find_product(assemblies)
  totals = multiply_down(product, assemblies, bottom_up)
  Revision { product, assemblies, bottom_up, totals }
}

// How much of a part or an assembly one finished unit takes, wherever it's used.
pub fn Revision.total(self, number: Str) -> Quantity { @totals.get(number) else Quantity.whole(0) }

pub fn Revision.is_assembly(self, number: Str) -> Bool { @assemblies.has(number) }

pub fn add_quantity(edit quantities: Map<Text, Quantity>, number: Str, more: Quantity) {
  edit quantity = quantities.get_or_insert(number, Quantity.whole(0))
  quantity = quantity.plus(more)
}

fn order_bottom_up(assemblies: Map<Text, Contents>) -> List<Text> {
  contains = graph.Graph.filled_by(assemblies.size, (edges, at) => {
    for part, _ in assemblies.value_at(at) {
      if assemblies.position(part) is some(inner) { edges.add(inner) }
    }
  })

  order = contains.reverse_toposort() catch cycle {
    chain = cycle.nodes.map(node => copy assemblies.key_at(node))
    fail Refusal.contains_itself(chain + [chain[0]])
  }

  order.map(node => copy assemblies.key_at(node))
}

fn find_product(assemblies: Map<Text, Contents>) -> Text {
  var tops = Set.of(assemblies.keys())
  for _, contents in assemblies {
    for part, _ in contents { tops.swap_remove(part) }
  }

  if tops.size > 1 { fail Refusal.several_products(tops.keys().sorted()) }
  tops.keys().first() else fail Refusal.no_parts
}

// An assembly's total is complete before its contents are visited, so each line is visited once,
// however many routes lead to it.
fn multiply_down(
  product: Str,
  assemblies: Map<Text, Contents>,
  bottom_up: [Text],
) -> Map<Text, Quantity> {
  var totals = Map<Text, Quantity>()
  totals[product] = Quantity.whole(1)
  for _, assembly in reverse bottom_up {
    count = totals[assembly]
    for part, quantity in assemblies[assembly] {
      add_quantity(edit totals, part, quantity.times(count))
    }
  }

  totals
}
