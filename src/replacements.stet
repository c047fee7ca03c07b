// Purchasing's table of part numbers that replace others.
import graph
import ./sheet { Mistake, Sheet }

pub type Replacements { replaced_by: Map<Text, List<Text>>, families: Map<Text, Text> }

// Each row is an old number and a new one. Either may be in several rows.
pub fn Replacements.of(rows: [(Text, Text)]) -> Replacements {
  var replaced_by = Map<Text, List<Text>>()
  var families = Map<Text, Text>(), related = graph.UnionFind.new()
  for (old_number, new_number) in rows {
    replaced_by.get_or_insert(old_number, []).push(new_number)
    _ = related.union(
      families.position_or_insert(old_number, ""),
      families.position_or_insert(new_number, ""),
    )
  }

  for at, first in related.labels(families.size) {
    families.value_at(at) = copy families.key_at(first)
  }

  Replacements { replaced_by, families }
}

pub fn parse(text: Str) -> Replacements {
  var sheet = Sheet.open(text, ["old", "new"]), rows = List<(Text, Text)>()
  if not sheet.has_columns(["old", "new"]) {
    fail Mistake { line: 1, message: "expected the columns old and new" }
  }

  while sheet.next() {
    rows.push((sheet.part_number("old"), sheet.part_number("new")))
  }

  Replacements.of(rows)
}

// The other numbers that replace this one, directly or through a chain of rows, in order.
pub fn Replacements.successors(self, number: Text) -> List<Text> {
  if not @replaced_by.has(number) { return [] }
  reached = graph.reachable([number], earlier => @replaced_by.get(earlier) else List<Text>())
  reached.keys().filter(later => later != number).sorted()
}

// A number that stands for all those that the table links to this one, in either direction.
pub fn Replacements.family(self, number: Text) -> Text { @families.get(number) else number }
