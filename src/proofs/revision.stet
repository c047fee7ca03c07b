// Lemmas for the claims in revision.stet.
part of revision

// Each step of a chain goes to an earlier assembly, so it can't come back to where it began.
proof fn rules_out_loop(
  lines: [Line],
  assemblies: Map<Text, Contents>,
  order: [Text],
  chain: [Text],
) {
  require is_bottom_up(assemblies, order)
  require are_lines_of(lines, assemblies)
  claim not is_loop(lines, chain)

  if is_loop(lines, chain) { descends(assemblies, order, chain, chain.size - 1) }
}

proof fn descends(assemblies: Map<Text, Contents>, order: [Text], chain: [Text], steps: Int) {
  require is_bottom_up(assemblies, order), 1 <= steps < chain.size, assemblies.has(chain[steps])
  require every at in 1..chain.size { holds(assemblies, chain[at - 1], chain[at]) }
  claim (order.find(chain[steps]) else 0) < (order.find(chain[0]) else 0)

  if steps > 1 { descends(assemblies, order, chain, steps - 1) }
}

// A list of n items that has each of n numbers has none of them twice.
proof fn has_no_repeats(order: [u32]) {
  require order.size <= 1 << 32, every n in 0..order.size { order.has(u32(n)) }
  claim order.all_distinct(node => node)

  pigeonhole(range_list(0, order.size), n => n, order.map(node => Int(node)))
}

spec fn has_edges_from(assemblies: Map<Text, Contents>, outer: Int, edges: [(Int, Int)]) -> Bool {
  require 0 <= outer < assemblies.size

  every inner in 0..assemblies.size {
    if assemblies.value_at(outer).has(assemblies.key_at(inner)) { edges.has((outer, inner)) }
  }
}
