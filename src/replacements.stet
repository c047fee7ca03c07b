// Purchasing's table of part numbers that replace others.
import graph
import ./sheet { Mistake, Sheet }

// For each old number, the new ones in its rows.
type Links = Map<Text, List<Text>>

pub type Replacements {
  replaced_by: Links,
  used_up_by: Links = Map(),           // Just the rows whose `use_up` is yes.
  refused: Set<(Text, Text)> = Set(),  // The rows whose `use_up` is written as no.
  families: Map<Text, Text>,
}

// Each row is an old number and a new one. Either may be in several rows.
pub fn Replacements.of(rows: [(Text, Text)]) -> Replacements {
  var replaced_by = Links()
  var families = Map<Text, Text>(), related = graph.UnionFind.new()
  for (old_number, new_number) in rows {
    replaced_by.get_or_insert(old_number, []).push(new_number)
    _ = related.union(
      families.position_or_insert(old_number, ""),
      families.position_or_insert(new_number, ""),
    )
  }

  for at, first in related.labels(families.size) {
    families.value_at(at) = copy families.key_at(first)
  }

  Replacements { replaced_by, families }
}

// Only a plan reads `use_up`. A report ignores it, like any other column.
pub fn parse(text: Str, is_for_plan: Bool = false) -> Replacements {
  columns: List<Str> = if is_for_plan { ["old", "new", "use_up"] } else { ["old", "new"] }
  var sheet = Sheet.open(text, columns), rows = List<(Text, Text)>()
  var used_up_by = Links(), refused = Set<(Text, Text)>()
  if not sheet.has_columns(["old", "new"]) {
    fail Mistake { line: 1, message: "expected the columns old and new" }
  }

  while sheet.next() {
    (old_number, new_number) = (sheet.part_number("old"), sheet.part_number("new"))
    match use_up_in(sheet) {
      :yes => used_up_by.get_or_insert(old_number, []).push(new_number)
      :no => refused.add((old_number, new_number))
      :empty => {}
    }

    rows.push((old_number, new_number))
  }

  Replacements { ..Replacements.of(rows), used_up_by, refused }
}

type UseUp = yes | no | empty

fn use_up_in(sheet: Sheet) -> UseUp {
  written = sheet.cell("use_up")
  match written.lower_ascii() {
    "yes" => :yes
    "no" => :no
    "" => :empty
    else =>
      fail sheet.mistake("expected yes or no in the column \"use_up\", but found \"{written}\"")
  }
}

// The other numbers that replace this one, directly or through a chain of rows, in order.
pub fn Replacements.successors(self, number: Text) -> List<Text> { follow(@replaced_by, number) }

// Those of its successors that `yes` rows alone lead to, in order.
pub fn Replacements.takers(self, number: Text) -> List<Text> { follow(@used_up_by, number) }

// Whether a row straight from one number to another says no, and no such row says yes.
pub fn Replacements.forbids(self, old_number: Text, new_number: Text) -> Bool {
  old_number != new_number
    and @refused.has((old_number, new_number))
    and not (@used_up_by.get(old_number) is some(takers) and takers.has(new_number))
}

fn follow(links: Links, number: Text) -> List<Text> {
  if not links.has(number) { return [] }
  reached = graph.reachable([number], earlier => links.get(earlier) else List<Text>())
  reached.keys().filter(later => later != number).sorted()
}

// A number that stands for all those that the table links to this one, in either direction.
pub fn Replacements.family(self, number: Text) -> Text { @families.get(number) else number }
