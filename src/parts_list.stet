// Reads a revision from a CSV file.
import ./revision { Line, Revision }
import ./sheet { Mistake, Sheet }

pub fn parse(text: Str) -> Revision {
  var rows = Sheet.open(text)
  if not rows.has_columns(["assembly", "part", "quantity"]) {
    fail Mistake { line: 1, message: "expected the columns assembly, part and quantity" }
  }

  var lines = List<Line>()
  while rows.next() {
    lines.push(Line {
      assembly: rows.part_number("assembly"),
      part: rows.part_number("part"),
      quantity: rows.quantity(),
    })
  }

  Revision.of(lines)
}
