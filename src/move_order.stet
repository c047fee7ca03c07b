// Identical parts can't be told apart, so the likeliest moves are chosen by the order in which the
// ledger is given an item's rows. It offsets each against the nearest earlier ones that are left.
import ./account { Row, edits_of }
import ./places { PlaceId }
import ./quantity { Quantity }
import ./routes { Routes }

// The rows are matched in this order. The first two kinds cancel exactly, so they leave nothing
// over for the rest.
type Turn =
  | twins           // A loss and a gain of the same size, as `find_twins` says.
  | balanced_group  // Edited lines that routes join.
  | edited          // The other edited lines.
  | count_alone     // Lines that only follow the count of their assembly.
  | substituted     // Lines that a substitution would explain.

// Gives each place in a set of rows the same one of its places, so that they can be kept together.
type Leaders = Map<PlaceId, PlaceId>

data Evidence { twins: Leaders, groups: Leaders, substituted: Set<PlaceId> }

fn Evidence.turn_of(self, row: Row) -> Turn {
  if @twins.has(row.place) { return :twins }
  if @groups.has(row.place) { return :balanced_group }
  if @substituted.has(row.place) { return :substituted }
  if row.is_edited() { :edited } else { :count_alone }
}

fn Evidence.leader_of(self, row: Row) -> PlaceId {
  @twins.get(row.place) else @groups.get(row.place) else row.place
}

// Within a turn, twins and groups stay together, and the rows go by their places.
pub fn arrange(rows: [Row], known: Routes, is_substituted: fn(Row) -> Bool) -> List<Row> {
  claim is_permutation(result, rows)

  substituted = Set.of(rows.filter(is_substituted).map(row => row.place))
  movable = rows.filter(row => not substituted.has(row.place))
  groups = known.balanced_groups(edits_of(movable))

  // A change of count alone finds its twin even if a substitution would explain it, but last.
  recounted = rows.filter(row => substituted.has(row.place) and not row.is_edited())
  evidence = Evidence { twins: find_twins(movable + recounted, groups), groups, substituted }
  rows.sorted_by(row => (Int(evidence.turn_of(row)), evidence.leader_of(row), row.place))
}

// Rows can only be twins if they're of one kind: both edited or neither, and in one group or none.
data Kind { is_edited: Bool, group: PlaceId? }

// Each row takes the nearest earlier one of its kind that cancels it, and has no twin yet.
fn find_twins(rows: [Row], groups: Leaders) -> Leaders {
  var waiting = Map<(Kind, Quantity), List<PlaceId>>(), twins = Leaders()
  for row in rows {
    difference = row.difference()
    if difference.is_zero() { continue }
    kind = Kind { is_edited: row.is_edited(), group: groups.get(row.place) }
    opposite = Quantity.whole(0).minus(difference)
    if waiting.get_or_insert((kind, opposite), []).pop() is some(twin) {
      twins[twin] = twin
      twins[row.place] = twin
    } else {
      waiting.get_or_insert((kind, difference), []).push(row.place)
    }
  }

  twins
}
