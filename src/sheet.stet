// The rows of a CSV file as a spreadsheet exports it, with its columns found by name.
import csv
import unicode
import ./quantity { Quantity }

pub data Mistake { line: Int, message: Text }

pub Mistake is Shown {
  fn text(self) -> Text { "line {@line}: {@message}" }
}

pub type Sheet { reader: csv.Reader }

pub fn Sheet.open(text: Str) -> Sheet {
  {
    var reader = csv.named_reader(text, ',')
    reader.rename_columns(name => unicode.trim(name).lower_ascii())
    Sheet { reader }
  } catch e {
    fail malformed(e)
  }
}

fn malformed(e: csv.ParseError) -> Mistake {
  Mistake { line: e.line, message: "{e.kind.message()}" }
}

pub fn Sheet.has_columns(self, names: [Str]) -> Bool {
  names.all(name => @reader.names.any(heading => heading == name))
}

// Moves to the next row that isn't blank, or returns false at the end.
pub fn Sheet.next(edit self) -> Bool {
  loop {
    has_row = @reader.next() catch e { fail malformed(e) }
    if not has_row { return false }
    if @reader.row.any(cell => not unicode.trim(cell).is_empty()) { return true }
  }
}

pub fn Sheet.line(self) -> Int { @reader.line }

pub fn Sheet.mistake(self, take message: Text) -> Mistake { Mistake { line: @line(), message } }

// The current row's cell, trimmed. It's empty if the sheet has no such column.
pub fn Sheet.cell(self, column: Str) -> Str { unicode.trim(@reader.get(column) else "") }

// A part number is printed as it is, so it can't hold what a terminal would act on.
pub fn Sheet.part_number(self, column: Str) -> Text {
  number = @cell(column)
  if number.is_empty() { fail @mistake("the column \"{column}\" is empty") }
  for char in number.chars {
    if char.is_unsafe_to_print() or char is '\n' | '\t' {
      fail @mistake("the column \"{column}\" has a control character")
    }
  }

  number
}

pub fn Sheet.quantity(self) -> Quantity {
  written = @cell("quantity")
  Quantity.parse(written)
    else fail @mistake("expected a quantity such as 4 or 0.25, but found \"{written}\"")
}
