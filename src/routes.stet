// A screw that left two assemblies and arrived in two others could have gone either way. It most
// likely went along with the parts that had only one way to go.
import graph
import ./ledger { Change }
import ./places { PlaceId }
import ./quantity { Quantity }

// For each assembly, those that something clearly moved to from it.
pub type Routes { targets: Map<PlaceId, Set<PlaceId>> }

pub fn Routes.new() -> Routes { Routes { targets: Map() } }

// Takes note of one item's losses and gains.
pub fn Routes.learn(edit self, edits: [Change]) {
  [first, second] = edits else return
  (loss, gain) = if first.amount.is_negative() { (first, second) } else { (second, first) }
  if loss.amount.is_negative() and not gain.amount.is_negative() {
    @targets.get_or_insert(loss.place, Set()).add(gain.place)
  }
}

// Finds the groups of one item's losses and gains that routes join, and that cancel exactly.
// Gives each place that's in one a place of its group, which is the same throughout that group.
pub fn Routes.balanced_groups(self, edits: [Change]) -> Map<PlaceId, PlaceId> {
  positions = Map.of_pairs(List.filled_by(edits.size, at => (edits[at].place, at)))
  gainers = Set.of(edits.filter(each => not each.amount.is_negative()).map(gain => gain.place))
  var joined = graph.UnionFind.new()
  for at, loss in edits {
    if not loss.amount.is_negative() { continue }
    targets = @targets.get(loss.place) else continue
    for target in targets.intersection(gainers) { _ = joined.union(at, positions[target]) }
  }

  labels = joined.labels(edits.size)
  var sums = List.filled(edits.size, Quantity.whole(0))
  for at, label in labels { sums[label] = sums[label].plus(edits[at].amount) }
  balanced = positions.filter((_, at) => sums[labels[at]].is_zero())
  Map.of_pairs(balanced.map((place, at) => (place, edits[labels[at]].place)))
}
