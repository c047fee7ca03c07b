// The terms that the claims in revision.stet use. Amounts are values, as in `Quantity.value`.
part of revision

pub spec fn amount(quantities: Map<Text, Quantity>, number: Text) -> Int {
  if quantities.get(number) is some(quantity) { quantity.value() } else { 0 }
}

// How much of a part goes directly into one of an assembly.
pub spec fn held(assemblies: Map<Text, Contents>, assembly: Text, part: Text) -> Int {
  if assemblies.get(assembly) is some(contents) { amount(contents, part) } else { 0 }
}

spec fn has_something(contents: Contents) -> Bool {
  any _, quantity in contents { quantity.value() > 0 }
}

// How much of a part goes directly into all of a finished unit's `users`.
spec fn taken_by(
  users: [Text],
  assemblies: Map<Text, Contents>,
  totals: Map<Text, Quantity>,
  part: Text,
) -> Int {
  users.sum(user => multiplied(amount(totals, user), held(assemblies, user, part)))
}

// Whether `product` is the one assembly that no other contains.
spec fn is_only_top(assemblies: Map<Text, Contents>, product: Text) -> Bool {
  every number: Text { is_top(assemblies, number) == (number == product) }
}

spec fn is_top(assemblies: Map<Text, Contents>, number: Text) -> Bool {
  assemblies.has(number) and every _, contents in assemblies { not contents.has(number) }
}

spec fn listed(lines: [Line], assembly: Text, part: Text) -> Int {
  lines.sum(line => if line.assembly == assembly and line.part == part {
    line.quantity.value()
  } else {
    0
  })
}

spec fn holds(assemblies: Map<Text, Contents>, assembly: Text, part: Text) -> Bool {
  assemblies.get(assembly) is some(contents) and contents.has(part)
}

spec fn goes_into_any(assemblies: Map<Text, Contents>, number: Text) -> Bool {
  any user: Text { held(assemblies, user, number) > 0 }
}

spec fn are_all_used(assemblies: Map<Text, Contents>, product: Text) -> Bool {
  every number: Text {
    if assemblies.has(number) { number == product or goes_into_any(assemblies, number) }
  }
}

// Whether it's marked as bought, or has only lines of 0.
spec fn is_part(written: Map<Text, Contents>, bought: Set<Text>, number: Text) -> Bool {
  bought.has(number) or every part: Text { held(written, number, part) == 0 }
}

// Whether it's one to build, and its contents are all of its written lines but those of 0.
spec fn is_kept_from(
  written: Map<Text, Contents>,
  number: Text,
  contents: Contents,
  product: Text,
  bought: Set<Text>,
) -> Bool {
  written.has(number)
    and (number == product or (has_something(contents) and not bought.has(number)))
    and every part: Text {
      amount(contents, part) == held(written, number, part)
        and contents.has(part) == (held(written, number, part) > 0)
    }
}

spec fn goes_into(assemblies: Map<Text, Contents>, users: [Text], number: Text) -> Bool {
  any user in users { held(assemblies, user, number) > 0 }
}

// Whether `order` has each assembly once, after all those that it contains.
spec fn is_bottom_up(assemblies: Map<Text, Contents>, order: [Text]) -> Bool {
  (every number: Text { order.has(number) == assemblies.has(number) })
    and order.all_distinct(number => number)
    and every outer in 0..order.size {
      every inner in outer..order.size { not holds(assemblies, order[outer], order[inner]) }
    }
}

// Whether each number contains the next, and the last is the first again.
spec fn is_loop(lines: [Line], chain: [Text]) -> Bool {
  chain.size >= 2
    and chain[0] == chain[chain.size - 1]
    and every at in 1..chain.size { lists(lines, chain[at - 1], chain[at]) }
}

spec fn lists(lines: [Line], assembly: Text, part: Text) -> Bool {
  any line in lines { line.assembly == assembly and line.part == part }
}

// Whether the assemblies have these lines and no others.
spec fn are_lines_of(lines: [Line], assemblies: Map<Text, Contents>) -> Bool {
  (every number: Text {
    assemblies.has(number) == lines.any(line => line.assembly == number)
  })
    and every assembly: Text {
      every part: Text {
        holds(assemblies, assembly, part) == lists(lines, assembly, part)
          and held(assemblies, assembly, part) == listed(lines, assembly, part)
      }
    }
}
