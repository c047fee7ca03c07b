// The rows of a CSV file as a spreadsheet exports it, with its columns found by name.
import csv
import unicode
import ./quantity { Quantity }

pub data Mistake { line: Int, message: Text }

pub Mistake is Shown {
  fn text(self) -> Text { "line {@line}: {@message}" }
}

pub type Sheet { reader: csv.Reader, width: Size, positions: Map<Text, Size> }

// Finds those of `columns` that the header has. The rest of it is ignored, so names may repeat
// there.
pub fn Sheet.open(text: Str, columns: [Str]) -> Sheet {
  var reader = csv.reader(text, ','), positions = Map<Text, Size>()
  _ = reader.next() catch e { fail malformed(e.line, e.kind) }
  for at, heading in reader.row {
    written = bare(heading)
    name = columns.first_where(column => bare(column) == written) else continue
    if positions.has(name) { fail malformed(reader.line, :duplicate_column) }
    positions[name] = at
  }

  Sheet { width: reader.row.size, reader, positions }
}

// The form that headings are matched in, so that "On Order" is `on_order`.
fn bare(heading: Str) -> Text {
  var kept = ""
  for char in unicode.trim(heading).chars {
    if char is not ' ' | '\u{a0}' | '_' | '-' | '/' { kept.push_char(char.lower_ascii()) }
  }

  kept
}

fn malformed(line: Int, kind: csv.ErrorKind) -> Mistake {
  Mistake { line, message: "{kind.message()}" }
}

pub fn Sheet.has_columns(self, names: [Str]) -> Bool { names.all(name => @positions.has(name)) }

// Moves to the next row that isn't blank, or returns false at the end.
pub fn Sheet.next(edit self) -> Bool {
  loop {
    has_row = @reader.next() catch e { fail malformed(e.line, e.kind) }
    if not has_row { return false }
    if @reader.row.all(cell => unicode.trim(cell).is_empty()) { continue }
    if @reader.row.size != @width { fail malformed(@line(), :wrong_cell_count) }
    return true
  }
}

pub fn Sheet.line(self) -> Int { @reader.line }

pub fn Sheet.mistake(self, take message: Text) -> Mistake { Mistake { line: @line(), message } }

// The current row's cell, trimmed. It's empty if the sheet has no such column.
pub fn Sheet.cell(self, column: Str) -> Str {
  at = @positions.get(column) else return ""
  unicode.trim(@reader.row[at])
}

// The current row's cell in the form that numbers are compared in, without the characters that
// can't be seen. It may be empty.
pub fn Sheet.number_cell(self, column: Str) -> Text {
  written = @cell(column)
  if written.bytes.is_ascii() { return written }

  var seen = ""
  for char in written.chars {
    match char {
      '\u{ad}' | '\u{200b}' | '\u{200c}' | '\u{200d}' | '\u{2060}' | '\u{feff}' => {}
      '\u{a0}' => seen.push(' ')
      else => seen.push_char(char)
    }
  }

  unicode.trim(seen)
}

// A part number is printed as it is, so it can't hold what a terminal would act on.
pub fn Sheet.part_number(self, column: Str) -> Text {
  number = @number_cell(column)
  if number.is_empty() { fail @mistake("the column \"{column}\" is empty") }
  for char in number.chars {
    if char.is_unsafe_to_print() or char is '\n' | '\t' {
      fail @mistake("the column \"{column}\" has a control character")
    }
  }

  number
}

pub fn Sheet.quantity(self, column: Str = "quantity") -> Quantity {
  written = @cell(column)
  Quantity.parse(written)
    else fail @mistake("expected a quantity such as 4 or 0.25, but found \"{written}\"")
}
