// Purchasing's table of part numbers that replace others.
import graph
import ./sheet { Mistake, Sheet }

// What a row's `use_up` cell says.
pub type UseUp = yes | no | empty

// Either number may be in several rows.
pub data Row { old_number: Text, new_number: Text, use_up: UseUp = :empty }

// The new numbers in one old number's rows, by what each row's `use_up` says.
data NewNumbers { yes: List<Text> = [], no: List<Text> = [], empty: List<Text> = [] }

pub type Replacements {
  by_old_number: Map<Text, NewNumbers>,
  families: Map<Text, Text>,  // The answers of `family`, which are worked out once.
}

pub fn Replacements.of(rows: [Row]) -> Replacements {
  var by_old_number = Map<Text, NewNumbers>()
  for row in rows {
    edit listed = by_old_number.get_or_insert(row.old_number, NewNumbers {})
    match row.use_up {
      :yes => listed.yes.push(row.new_number)
      :no => listed.no.push(row.new_number)
      :empty => listed.empty.push(row.new_number)
    }
  }

  Replacements { by_old_number, families: families_of(rows) }
}

fn families_of(rows: [Row]) -> Map<Text, Text> {
  var families = Map<Text, Text>(), related = graph.UnionFind.new()
  for row in rows {
    _ = related.union(
      families.position_or_insert(row.old_number, ""),
      families.position_or_insert(row.new_number, ""),
    )
  }

  for at, first in related.labels(families.size) {
    families.value_at(at) = copy families.key_at(first)
  }

  families
}

// Only a plan reads `use_up`. A report ignores it, like any other column.
pub fn parse(text: Str, is_for_plan: Bool = false) -> Replacements {
  columns: List<Str> = if is_for_plan { ["old", "new", "use_up"] } else { ["old", "new"] }
  var sheet = Sheet.open(text, columns), rows = List<Row>()
  if not sheet.has_columns(["old", "new"]) {
    fail Mistake { line: 1, message: "expected the columns old and new" }
  }

  while sheet.next() {
    rows.push(Row {
      old_number: sheet.part_number("old"),
      new_number: sheet.part_number("new"),
      use_up: use_up_in(sheet),
    })
  }

  Replacements.of(rows)
}

fn use_up_in(sheet: Sheet) -> UseUp {
  written = sheet.cell("use_up")
  match written.lower_ascii() {
    "yes" => :yes
    "no" => :no
    "" => :empty
    else =>
      fail sheet.mistake("expected yes or no in the column \"use_up\", but found \"{written}\"")
  }
}

// The other numbers that replace this one, directly or through a chain of rows, in order.
pub fn Replacements.successors(self, number: Text) -> List<Text> {
  @follow(number, listed => listed.yes + listed.no + listed.empty)
}

// Those of its successors that `yes` rows alone lead to, in order.
pub fn Replacements.takers(self, number: Text) -> List<Text> {
  @follow(number, listed => listed.yes)
}

// Whether a row straight from one number to another says no, and no such row says yes. This only
// matters for a subassembly that's built, whose stock would otherwise serve its new number. What's
// bought goes by `takers` alone, so a chain of `yes` rows uses it up even past a `no`.
pub fn Replacements.forbids(self, old_number: Text, new_number: Text) -> Bool {
  old_number != new_number
    and @by_old_number.get(old_number) is some(listed)
    and listed.no.has(new_number)
    and not listed.yes.has(new_number)
}

fn Replacements.follow(self, number: Text, next: fn(NewNumbers) -> List<Text>) -> List<Text> {
  if not @by_old_number.has(number) { return [] }
  reached = graph.reachable([number], earlier => {
    if @by_old_number.get(earlier) is some(listed) { next(listed) } else { List<Text>() }
  })

  reached.keys().filter(later => later != number).sorted()
}

// A number that stands for all those that the table links to this one, in either direction.
pub fn Replacements.family(self, number: Text) -> Text { @families.get(number) else number }
