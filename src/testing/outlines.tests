// A short way for tests to write a parts list.
import ../comparison { Comparison, compare }
import ../quantity { Quantity }
import ../replacements { Replacements }
import ../revision { Line, Revision }

// Reads "BIKE: WHEEL*2 FRAME; WHEEL: SPOKE*32". A part with no quantity is used once.
pub fn lines_of(outline: Str) -> List<Line> {
  var lines = List<Line>()
  for section in outline.split(';') {
    (assembly, some(parts)) = section.cut(':') else panic("a section needs a colon")
    for word in parts.words() {
      (part, written) = word.cut('*')
      quantity = Quantity.parse(written else "1") else panic("not a quantity")
      lines.push(Line { assembly: assembly.trim(), part, quantity })
    }
  }

  lines
}

pub fn revision_of(outline: Str) -> Revision { Revision.of(lines_of(outline)) }

// The outline as a CSV file, by assembly.
pub fn outline_file(outline: Str) -> Text {
  "assembly,part,quantity\n"
    + lines_of(outline).map(line => "{line.assembly},{line.part},{line.quantity}\n").join("")
}

// Compares two outlines. `replaced` is a table such as "OLD>NEW P>Q".
pub fn compared(before: Str, after: Str, replaced: Str = "") -> Comparison {
  rows = replaced.words().map(word => {
    (old_number, some(new_number)) = word.cut('>') else panic("a replacement needs a >")
    replacements.Row { old_number, new_number }
  })

  compare(revision_of(before), revision_of(after), Replacements.of(rows))
}
