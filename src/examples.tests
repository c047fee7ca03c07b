// A short way for tests to write a parts list.
import ./quantity { Quantity }
import ./revision { Line, Revision }

// Reads "BIKE: WHEEL*2 FRAME; WHEEL: SPOKE*32". A part with no quantity is used once.
pub fn lines_of(outline: Str) -> List<Line> {
  var lines = List<Line>()
  for section in outline.split(';') {
    (assembly, some(parts)) = section.cut(':') else panic("a section needs a colon")
    for word in parts.words() {
      (part, written) = word.cut('*')
      quantity = Quantity.parse(written else "1") else panic("not a quantity")
      lines.push(Line { assembly: assembly.trim(), part, quantity })
    }
  }

  lines
}

pub fn revision_of(outline: Str) -> Revision { Revision.of(lines_of(outline)) }
