// Finds the subassemblies whose rows may be copies. Some exports by assembly give a shared one's
// rows again for each use, and adding those together would overstate its parts.
import ./revision

// The subassemblies in which every row is given more than once, in order of their numbers.
pub fn find(lines: [revision.Line], product: Text) -> List<Text> {
  claim every number: Text {
    result.has(number) == (number != product and is_all_repeats(lines, number))
  }

  counts = count_lines(lines)
  var with_rows = Set<Text>(), with_single_row = Set<Text>()
  for at, line in lines {
    invariant every number: Text {
      with_rows.has(number) == lines[..at].any(row => goes_into(row, number))
    }

    invariant every number: Text {
      with_single_row.has(number)
        == lines[..at].any(row => goes_into(row, number) and not is_repeated(lines, row))
    }

    if line.quantity.is_zero() { continue }
    with_rows.add(line.assembly)
    if counts[line] == 1 { with_single_row.add(line.assembly) }
  }

  with_rows.keys().filter(number => number != product and not with_single_row.has(number)).sorted()
}

fn count_lines(lines: [revision.Line]) -> Map<revision.Line, Int> {
  claim every line: revision.Line {
    (result.get(line) else 0) == lines.count(other => other == line)
  }

  var counts = Map<revision.Line, Int>()
  for line in lines { counts.increment(line) }

  counts
}

// Rows with a quantity of 0 are left out, and an assembly with no others passes.
spec fn is_all_repeats(lines: [revision.Line], assembly: Text) -> Bool {
  lines.any(line => goes_into(line, assembly)) and every line in lines {
    if goes_into(line, assembly) { is_repeated(lines, line) }
  }
}

spec fn is_repeated(lines: [revision.Line], line: revision.Line) -> Bool {
  lines.count(other => other == line) > 1
}

spec fn goes_into(line: revision.Line, assembly: Text) -> Bool {
  line.assembly == assembly and line.quantity.value() != 0
}
