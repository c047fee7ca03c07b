// Alters random lists in ways that shouldn't matter, and checks that the report is the same.
import random
import ./testing/random_lists { Line, Revisions, product_of, random_revisions, renumbered, used }
import ./testing/reports { report_of }

test "a revision has no changes from itself, whatever the table says" (seed: u32) {
  var rng = random.new(seed)
  for _ in 0..5 {
    lists = random_revisions(edit rng)
    printed = report_of(Revisions { ..lists, after: lists.before })
    expect printed.lines().filter(line => line.starts_with(" "))
      == ["  (none)", "  (none)", "  (none)"]
  }
}

test "the order of the rows makes no difference" (seed: u32) {
  var rng = random.new(seed)
  for _ in 0..10 {
    lists = random_revisions(edit rng)
    var shuffled = Revisions { ..lists, replaced: lists.replaced.reversed() }
    rng.shuffle(edit shuffled.before)
    rng.shuffle(edit shuffled.after)
    expect report_of(shuffled) == report_of(lists)
  }
}

// Lists some things with a quantity of 0, under assemblies and under parts alike.
fn with_unused_lines(edit rng: random.Rng, lines: [Line]) -> List<Line> {
  lines + List.filled_by(rng.below(8), _ => {
    line = lines[rng.below(lines.size)]
    Line {
      assembly: if rng.below(2) == 0 { line.assembly } else { line.part },
      part: "DRAWING-{rng.below(4)}",
      thousandths: 0,
    }
  })
}

test "more lines with a quantity of 0 make no difference" (seed: u32) {
  var rng = random.new(seed)
  for _ in 0..5 {
    lists = random_revisions(edit rng)
    before = with_unused_lines(edit rng, lists.before)
    after = with_unused_lines(edit rng, lists.after)
    expect report_of(Revisions { ..lists, before, after }) == report_of(lists)
  }
}

// Adds a copy of another list, as an option of which the product takes none. Its assemblies get
// numbers of their own, so each may be the exact copy of one in the other revision.
fn with_unused_option(lines: [Line], other: [Line]) -> List<Line> {
  // The other list may use this one's product, which would close a loop.
  numbers = other.map(line => line.assembly) + [product_of(lines)]
  option = renumbered(other, Map.of(numbers, number => (copy number, "{number}-ALT")))
  lines + option + [Line { assembly: product_of(lines), part: product_of(option), thousandths: 0 }]
}

fn only_used(lines: [Line]) -> List<Line> { lines.filter(line => used(lines, line.assembly) > 0) }

test "what only lines of 0 lead to makes no difference, at any depth" (seed: u32) {
  var rng = random.new(seed)
  for _ in 0..5 {
    lists = random_revisions(edit rng)
    before = with_unused_option(lists.before, lists.after)
    after = with_unused_option(lists.after, lists.before)
    expect report_of(Revisions { ..lists, before, after })
      == report_of(Revisions { ..lists, before: only_used(before), after: only_used(after) })
  }
}
