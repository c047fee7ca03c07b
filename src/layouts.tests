// Reads random lists in both layouts, with other columns, misplaced rows and loops.
import random
import ./comparison
import ./parts_list { refusal_of, revision_in }
import ./replacements
import ./report
import ./testing/random_lists {
  Line, by_assembly, indented, product_of, random_revisions, rows_with_assemblies,
  with_both_columns,
}
import ./testing/reports { report_from, report_of }

test "indented lists give the same report" (seed: u32) {
  var rng = random.new(seed)
  for _ in 0..5 {
    lists = random_revisions(edit rng)
    old_file = indented(edit rng, product_of(lists.before), lists.before)
    new_file = indented(edit rng, product_of(lists.after), lists.after)
    expect report_from(old_file, new_file, lists.replaced) == report_of(lists)
  }
}

// Puts a few more columns anywhere in the file. Their names and cells often repeat.
fn with_other_columns(edit rng: random.Rng, file: Str) -> Text {
  var rows = file.lines().map(row => row.split(',').map(cell => copy cell))
  for _ in 0..rng.below(5) {
    at = rng.below(rows[0].size + 1)
    for edit row in rows {
      row.insert(at, ["", "Name", " name", "part name", "7", "\"a,\nb\""][rng.below(6)])
    }
  }

  rows.map(row => row.join(",")).join("\n")
}

test "other columns make no difference, whatever they're called" (seed: u32) {
  var rng = random.new(seed)
  lists = random_revisions(edit rng)
  old_file = with_other_columns(edit rng, by_assembly(lists.before))
  new_file = with_other_columns(edit rng, indented(edit rng, product_of(lists.after), lists.after))
  rows = lists.replaced.map(row => "{row.0},{row.1}\n").join("")
  replaced = replacements.parse(with_other_columns(edit rng, "old,new\n{rows}"))
  found = comparison.compare(revision_in(old_file), revision_in(new_file), replaced)
  expect report.render(found) == report_of(lists)
}

test "however rows are moved or lost, a part is only counted where its row says" (seed: u32) {
  var rng = random.new(seed)
  lines = random_revisions(edit rng).before
  var rows = rows_with_assemblies(indented(edit rng, product_of(lines), lines))
  expect revision_in(with_both_columns(rows)).assemblies
    == revision_in(by_assembly(lines)).assemblies

  at = 1 + rng.below(rows.size - 1)
  match rng.below(3) {
    0 => rows.sort_by(row => row[0])
    1 => rows.swap(at, 1 + rng.below(rows.size - 1))
    else => _ = rows.remove(at)
  }

  read_back = revision_in(with_both_columns(rows)) catch _ { return }
  for assembly, contents in read_back.assemblies {
    for part, _ in contents {
      expect lines.any(line => line.assembly == assembly and line.part == part)
    }
  }
}

test "a loop in either layout is refused, and the message goes round it" (seed: u32) {
  var rng = random.new(seed)
  var lines = random_revisions(edit rng).before
  product = product_of(lines)

  // Put an assembly into one of its own parts, some levels down.
  outer = copy lines[rng.below(lines.size)].assembly
  var inner = copy outer
  for _ in 0..rng.below(5) {
    if rng.choice(lines.filter(line => line.assembly == inner)) is some(line) { inner = line.part }
  }

  lines.push(Line { assembly: inner, part: outer, thousandths: 1000 * rng.below(3) })
  for file in [by_assembly(lines), indented(edit rng, product, lines)] {
    (start, some(shown)) = refusal_of(file).cut_text(": ") else panic("no loop is shown")
    chain = shown.split_text(" -> ").map(number => copy number)
    expect start == "assembly {chain[0]} contains itself"
    expect chain.size >= 2 and chain.last() == chain[0] and Set.of(chain).size == chain.size - 1
    for at in 1..chain.size {
      expect lines.any(line => line.assembly == chain[at - 1] and line.part == chain[at])
    }
  }
}
