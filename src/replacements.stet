// Purchasing's table of part numbers that replace others.
import graph
import ./sheet { Mistake, Sheet }

pub type Replacements { replaced_by: Map<Text, List<Text>> }

// Each row is an old number and a new one. Either may be in several rows.
pub fn Replacements.of(rows: [(Text, Text)]) -> Replacements {
  var replaced_by = Map<Text, List<Text>>()
  for (old_number, new_number) in rows {
    replaced_by.get_or_insert(old_number, []).push(new_number)
  }

  Replacements { replaced_by }
}

pub fn parse(text: Str) -> Replacements {
  var sheet = Sheet.open(text), rows = List<(Text, Text)>()
  if not sheet.has_columns(["old", "new"]) {
    fail Mistake { line: 1, message: "expected the columns old and new" }
  }

  while sheet.next() {
    rows.push((sheet.part_number("old"), sheet.part_number("new")))
  }

  Replacements.of(rows)
}

// The other numbers that replace this one, directly or through a chain of rows, in order.
pub fn Replacements.successors(self, number: Text) -> List<Text> {
  if not @replaced_by.has(number) { return [] }
  reached = graph.reachable([number], earlier => @replaced_by.get(earlier) else List<Text>())
  reached.keys().filter(later => later != number).sorted()
}
