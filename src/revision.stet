// One revision of a product: what each assembly holds, and how much of everything one unit takes.
part revision_terms, proofs/revision

import graph
import ./quantity { Quantity, multiplied, unit }

// The quantity of each part or subassembly that goes directly into one assembly.
pub type Contents = Map<Text, Quantity>

pub data Line { assembly: Text, part: Text, quantity: Quantity } where not quantity.is_negative()

pub type Revision {
  pub readonly product: Text,
  // The product, and the subassemblies that are built for it, without their lines of 0. One that's
  // bought, has no other lines or isn't used is left out, so it's a part if anything takes it.
  pub readonly assemblies: Map<Text, Contents>,
  pub readonly bottom_up: List<Text>,  // The assemblies, each after all those that it contains.
  totals: Map<Text, Quantity>,
}
  claim is_bottom_up(@assemblies, @bottom_up)
  claim @assemblies.has(@product)
  // Apart from the product, a thing is only built, and so not bought, if something goes into it.
  claim every number, contents in @assemblies { number == @product or has_something(contents) }
  // A total is what each assembly holds, times that assembly's own total. The product's is 1.
  // Since there's no loop, only one set of totals fits.
  claim every number: Text {
    amount(@totals, number)
      == (if number == @product { unit(0) } else { 0 })
        + taken_by(@bottom_up, @assemblies, @totals, number)
  }
  claim every assembly: Text {
    every part: Text { held(@assemblies, assembly, part) >= 0 }
  }
  claim every number: Text { amount(@totals, number) >= 0 }
  // It has no assembly that a finished unit doesn't use.
  claim every number: Text {
    if @assemblies.has(number) { amount(@totals, number) > 0 }
  }

pub type Refusal =
  | no_parts
  | contains_itself(List<Text>)  // Each contains the next, and the last is the first again.
  | several_products(List<Text>)

pub Refusal is Shown {
  fn text(self) -> Text {
    match self {
      :no_parts => "there are no parts in the list"
      :contains_itself(chain) => "assembly {chain[0]} contains itself: {chain.join(" -> ")}"
      :several_products(tops) =>
        "expected one finished product, but no assembly contains any of {tops.join(", ")}"
    }
  }
}

// Lines that repeat a part in one assembly are added together. Every line counts in finding a loop
// and the finished product, even one that `only_built` then leaves out.
pub fn Revision.of(lines: [Line], bought: Set<Text> = Set()) -> Revision {
  // A list with a loop is refused for that reason, and a loop that's shown is in the list.
  claim every chain: List<Text> {
    if is_loop(lines, chain) { fails Refusal.contains_itself(_) }
  }

  claim if fails Refusal.contains_itself(chain) { is_loop(lines, chain) }

  claim if succeeds { is_only_top(gather(lines), result.product) }

  // What's bought isn't an assembly, so it's never built, and no total counts its contents.
  claim if succeeds {
    every number in bought {
      number == result.product or not result.assemblies.has(number)
    }
  }

  // No quantity is made up, and whatever else a finished unit needs has all that's listed for it.
  claim if succeeds {
    every assembly: Text {
      if result.assemblies.has(assembly)
          or (result.needs(assembly) > 0 and not bought.has(assembly)) {
        every part: Text {
          held(result.assemblies, assembly, part) == listed(lines, assembly, part)
        }
      }
    }
  }

  // Any list with one finished product and no loop is accepted.
  claim every product: Text {
    if is_only_top(gather(lines), product) { succeeds or fails Refusal.contains_itself(_) }
  }

  written = gather(lines)
  order = order_bottom_up(written)
  prove every chain: List<Text> { not is_loop(lines, chain) } by {
    rules_out_loop(lines, written, order, chain)
  }

  product = find_product(written)
  assemblies = only_built(written, order, product, bought)
  bottom_up = order.filter(number => assemblies.has(number))
  totals = multiply_down(product, assemblies, bottom_up)
  Revision { product, assemblies, bottom_up, totals }
}

// How much of a part or an assembly one finished unit takes, wherever it's used.
pub fn Revision.total(self, number: Str) -> Quantity {
  claim result.value() == @needs(number)

  @totals.get(number) else Quantity.whole(0)
}

pub spec fn Revision.needs(self, number: Text) -> Int { amount(@totals, number) }

// How much of it has to be bought. An assembly is built.
pub spec fn Revision.buys(self, number: Text) -> Int {
  if @assemblies.has(number) { 0 } else { @needs(number) }
}

// How much of a part goes directly into all of a finished unit's `assembly`.
pub spec fn Revision.share(self, assembly: Text, part: Text) -> Int {
  multiplied(@needs(assembly), held(@assemblies, assembly, part))
}

pub fn Revision.is_assembly(self, number: Str) -> Bool { @assemblies.has(number) }

// Whether it's a part or a subassembly that the finished product takes some of.
pub fn Revision.is_component(self, number: Str) -> Bool {
  claim result == (number != @product and @needs(number) > 0)

  number != @product and @totals.get(number) is some(total) and not total.is_zero()
}

pub fn Revision.is_bought(self, number: Str) -> Bool {
  claim result == (@buys(number) > 0)

  not @is_assembly(number) and @is_component(number)
}

pub fn Revision.components(self) -> List<Text> {
  claim every number: Text { result.has(number) == @is_component(number) }

  @totals.keys().filter(number => @is_component(number))
}

pub fn add_quantity(edit quantities: Map<Text, Quantity>, number: Str, more: Quantity) {
  claim every other: Text {
    quantities.has(other) == ((old quantities).has(other) or other == number)
      and amount(quantities, other)
        == amount(old quantities, other) + if other == number { more.value() } else { 0 }
  }

  edit quantity = quantities.get_or_insert(number, Quantity.whole(0))
  quantity = quantity.plus(more)
}

fn gather(lines: [Line]) -> Map<Text, Contents> {
  claim are_lines_of(lines, result)
  claim every assembly: Text {
    every part: Text { held(result, assembly, part) >= 0 }
  }

  var assemblies = Map<Text, Contents>()
  for at, line in lines {
    invariant are_lines_of(lines[..at], assemblies)
    invariant every assembly: Text {
      every part: Text { held(assemblies, assembly, part) >= 0 }
    }

    edit contents = assemblies.get_or_insert(line.assembly, Map())
    add_quantity(edit contents, line.part, line.quantity)
  }

  assemblies
}

// Keeps what's built for the product, and is the only step that leaves anything out. It works from
// the top down, so it knows whether an assembly is used by the time that it gets there. One that
// isn't has to go altogether, or it could take a used one's partner.
fn only_built(
  take assemblies: Map<Text, Contents>,
  bottom_up: [Text],
  product: Text,
  bought: Set<Text>,
) -> Map<Text, Contents> {
  proved require is_bottom_up(assemblies, bottom_up), assemblies.has(product)
  proved require every assembly: Text {
    every part: Text { held(assemblies, assembly, part) >= 0 }
  }

  claim result.has(product) and are_all_used(result, product)
  claim every number, contents in result {
    is_kept_from(old assemblies, number, contents, product, bought)
  }

  claim every number: Text {
    if goes_into_any(result, number) and not result.has(number) {
      is_part(old assemblies, bought, number)
    }
  }

  var used = Set<Text>()  // Of the assemblies that are still to come, those that a kept one holds.
  for at, number in reverse bottom_up {
    invariant assemblies.has(product)
    invariant every each in bottom_up[..at] {
      assemblies.has(each) and identical(assemblies[each], (old assemblies)[each])
    }

    invariant every each, contents in assemblies {
      bottom_up[..at].has(each) or is_kept_from(old assemblies, each, contents, product, bought)
    }

    invariant every each in bottom_up[..at] {
      used.has(each) == goes_into(assemblies, bottom_up[at..], each)
    }

    invariant every each in bottom_up[at..] {
      if assemblies.has(each) {
        each == product or goes_into(assemblies, bottom_up[at..], each)
      } else {
        is_part(old assemblies, bought, each) or not goes_into(assemblies, bottom_up[at..], each)
      }
    }

    spec earlier = assemblies
    is_used = used.swap_remove(number)
    drop_zeros(edit assemblies[number])
    contents = assemblies[number]

    // What has nothing left in it is a part, such as a motor with only a drawing listed below it.
    if number == product or (is_used and not bought.has(number) and not contents.is_empty()) {
      add_subassemblies(edit used, contents, assemblies)
    } else {
      _ = assemblies.swap_remove(number)
    }

    prove every user in bottom_up[at + 1..] {
      every each: Text { held(assemblies, user, each) == held(earlier, user, each) }
    }

    prove every each: Text {
      goes_into(assemblies, bottom_up[at..], each)
        == (goes_into(earlier, bottom_up[at + 1..], each) or held(assemblies, number, each) > 0)
    }

    prove every each in bottom_up[at..] { held(assemblies, number, each) == 0 }
  }

  assemblies
}

fn add_subassemblies(edit used: Set<Text>, contents: Contents, assemblies: Map<Text, Contents>) {
  claim every number: Text {
    used.has(number)
      == ((old used).has(number) or (contents.has(number) and assemblies.has(number)))
  }

  for part, _ in contents {
    if assemblies.has(part) { used.add(part) }
  }
}

fn drop_zeros(edit contents: Contents) {
  proved require every part: Text { amount(contents, part) >= 0 }
  claim contents.is_empty() or has_something(contents)
  claim every part: Text {
    amount(contents, part) == amount(old contents, part)
      and contents.has(part) == (amount(old contents, part) > 0)
  }

  contents.retain((_, quantity) => not quantity.is_zero())
}

fn order_bottom_up(assemblies: Map<Text, Contents>) -> List<Text> {
  claim if succeeds { is_bottom_up(assemblies, result) }
  claim if fails Refusal.contains_itself(chain) { goes_round(assemblies, chain) }
  claim succeeds or fails Refusal.contains_itself(_)

  edges = containments(assemblies)
  contains = graph.Graph.from_edges(assemblies.size, edges) else panic("there are too many lines")
  order = contains.reverse_toposort() catch cycle {
    // The library proves its order, but not its cycle.
    numbers = cycle.nodes.map(node => copy assemblies.key_at(node))
    chain = numbers + [numbers[0]]
    if not goes_round(assemblies, chain) { panic("the cycle isn't in the list") }
    fail Refusal.contains_itself(chain)
  }

  // The library only says that the order has every node, and is as long as there are nodes.
  proof has_no_repeats(order)
  numbers = order.map(node => copy assemblies.key_at(node))
  prove every number: Text {
    if assemblies.position(number) is some(at) { order.has(u32(at)) }
  }

  numbers
}

// The positions of each assembly and a subassembly that it holds.
fn containments(assemblies: Map<Text, Contents>) -> List<(Int, Int)> {
  claim every outer in 0..assemblies.size { has_edges_from(assemblies, outer, result) }

  var edges = List<(Int, Int)>()
  for outer in 0..assemblies.size {
    contents = assemblies.value_at(outer)
    for part, _ in contents {
      invariant every done in 0..outer { has_edges_from(assemblies, done, edges) }
      invariant every inner in 0..assemblies.size {
        not contents.has(assemblies.key_at(inner))
          or _rest.has(assemblies.key_at(inner))
          or edges.has((outer, inner))
      }

      if assemblies.position(part) is some(inner) { edges.push((outer, inner)) }
    }
  }

  edges
}

fn goes_round(assemblies: Map<Text, Contents>, chain: [Text]) -> Bool {
  chain.size >= 2 and chain[0] == chain[chain.size - 1] and every at in 1..chain.size {
    assemblies.get(chain[at - 1]) is some(contents) and contents.has(chain[at])
  }
}

fn find_product(assemblies: Map<Text, Contents>) -> Text {
  claim if succeeds { is_only_top(assemblies, result) }
  claim if fails {
    every number: Text { not is_only_top(assemblies, number) }
  }

  claim never fails Refusal.contains_itself(_)

  var tops = Set.of(assemblies.keys())
  for _, contents in assemblies {
    invariant every number: Text {
      tops.has(number)
        == (assemblies.has(number) and every other, its_contents in assemblies {
          _rest.has(other) or not its_contents.has(number)
        })
    }

    spec earlier = tops
    for part, _ in contents {
      invariant every number: Text {
        tops.has(number)
          == (earlier.has(number) and (_rest.has(number) or not contents.has(number)))
      }

      tops.swap_remove(part)
    }
  }

  prove every number: Text { tops.has(number) == is_top(assemblies, number) }
  prove if tops.size > 1 {
    tops.keys()[0] != tops.keys()[1]
      and is_top(assemblies, tops.keys()[0])
      and is_top(assemblies, tops.keys()[1])
  }

  if tops.size > 1 { fail Refusal.several_products(tops.keys().sorted()) }
  tops.keys().first() else fail Refusal.no_parts
}

// An assembly's total is complete before its contents are visited, so each line is visited once,
// however many routes lead to it.
fn multiply_down(
  product: Str,
  assemblies: Map<Text, Contents>,
  bottom_up: [Text],
) -> Map<Text, Quantity> {
  proved require is_bottom_up(assemblies, bottom_up), are_all_used(assemblies, product)
  proved require every assembly: Text {
    every part: Text { held(assemblies, assembly, part) >= 0 }
  }

  claim every number: Text {
    amount(result, number)
      == (if number == product { unit(0) } else { 0 })
        + taken_by(bottom_up, assemblies, result, number)
  }

  claim every number: Text { amount(result, number) >= 0 }
  claim every number: Text {
    (amount(result, number) > 0) == (number == product or goes_into_any(assemblies, number))
  }

  var totals = Map<Text, Quantity>()
  totals[product] = Quantity.whole(1)
  for at, assembly in reverse bottom_up {
    invariant every number: Text {
      amount(totals, number)
        == (if number == product { unit(0) } else { 0 })
          + taken_by(bottom_up[at..], assemblies, totals, number)
    }

    invariant every number: Text { amount(totals, number) >= 0 }
    invariant amount(totals, product) > 0
    invariant every user in bottom_up[at..] {
      every number: Text {
        if held(assemblies, user, number) > 0 { amount(totals, number) > 0 }
      }
    }

    invariant every number: Text {
      if amount(totals, number) > 0 { number == product or goes_into_any(assemblies, number) }
    }

    spec earlier = totals
    count = copy totals[assembly]
    prove count.value() > 0
    add_multiple(edit totals, assemblies[assembly], count)
    prove every user in bottom_up[at..] { not holds(assemblies, assembly, user) }
    prove every user in bottom_up[at..] { amount(totals, user) == amount(earlier, user) }
    prove every number: Text {
      taken_by(bottom_up[at..], assemblies, totals, number)
        == taken_by(bottom_up[at..], assemblies, earlier, number)
    }
  }

  totals
}

fn add_multiple(edit totals: Map<Text, Quantity>, contents: Contents, count: Quantity) {
  claim every number: Text {
    amount(totals, number)
      == amount(old totals, number) + multiplied(count.value(), amount(contents, number))
  }

  claim every number: Text {
    if count.value() > 0 and amount(contents, number) > 0 {
      amount(totals, number) > amount(old totals, number)
    }
  }

  for part, quantity in contents { add_quantity(edit totals, part, count.times(quantity)) }
}
