// Checks the printed report's totals against a slow model.
import random
import ./comparison
import ./parts_list { refusal_of, revision_in }
import ./replacements
import ./report
import ./testing/random_lists {
  Line, Revisions, amount_of, assemblies_of, bought, by_assembly, indented, product_of,
  random_numbering, random_revisions, renumbered, rows_with_assemblies, used, with_both_columns,
  with_marks, without_contents,
}
import ./testing/reports { report_from, report_of, section_of }

data Listed { net: i128, old_total: i128, new_total: i128, changes: List<i128> = [] }

fn net_changes_of(printed: Str) -> Map<Text, Listed> {
  var listed = Map<Text, Listed>(), part = ""
  for line in section_of(printed, "Net change per finished unit") {
    words = line.words().list()
    if line.starts_with(" ") {
      listed[part].changes.push(amount_of(words[0]))
      continue
    }

    part = words[0].trim_suffix(":")
    expect not listed.has(part)
    listed[part] = Listed {
      net: amount_of(words[1]),
      old_total: amount_of(words[2].trim_prefix("(")),
      new_total: amount_of(words[4].trim_suffix(")")),
    }
  }

  listed
}

fn check_totals(before: [Line], after: [Line], printed: Str) {
  listed = net_changes_of(printed)
  numbers = Set.of((before + after).map(line => line.part)).keys().sorted()
  expect listed.keys() == numbers.filter(number => bought(before, number) != bought(after, number))
  for number, entry in listed {
    expect entry.old_total == bought(before, number) and entry.new_total == bought(after, number)
    expect entry.net == entry.new_total - entry.old_total and entry.changes.sum() == entry.net
    expect entry.changes.all(change => change != 0 and (change < 0) == (entry.net < 0))
  }

  expect section_of(printed, "No longer needed").map(line => copy line.cut(' ').0)
    == numbers.filter(number => bought(before, number) > 0 and used(after, number) == 0)
}

test "what's printed adds up to the model's totals" (seed: u32) {
  var rng = random.new(seed)
  for _ in 0..10 {
    lists = random_revisions(edit rng)
    check_totals(lists.before, lists.after, report_of(lists))
  }
}

test "renumbering the assemblies changes nothing that's bought" (seed: u32) {
  var rng = random.new(seed)
  for _ in 0..10 {
    lists = random_revisions(edit rng)
    after = renumbered(lists.before, random_numbering(edit rng, lists.before))
    printed = report_of(Revisions { ..lists, after })
    expect net_changes_of(printed).is_empty() and section_of(printed, "No longer needed").is_empty()
  }
}

test "assemblies that were only renumbered are reported as just that" (seed: u32) {
  var rng = random.new(seed)
  for _ in 0..5 {
    // Identical assemblies can't always be told apart, so give each a label of its own.
    lines = random_revisions(edit rng).before
    before = lines + assemblies_of(lines)
      .map(number => Line { assembly: number, part: "LABEL-{number}", thousandths: 1000 })
    numbering = random_numbering(edit rng, before)
    printed = report_of(Revisions { before, after: renumbered(before, numbering), replaced: [] })
    expected = numbering
      .filter(
        (old_number, new_number) => old_number != new_number and old_number != product_of(before)
      )
      .map((old_number, new_number) => "renumbered  {old_number} is now {new_number}")
    expect section_of(printed, "Structural changes").sorted() == expected.sorted()
  }
}

test "a revision has no changes from itself, whatever the table says" (seed: u32) {
  var rng = random.new(seed)
  for _ in 0..5 {
    lists = random_revisions(edit rng)
    printed = report_of(Revisions { ..lists, after: lists.before })
    expect printed.lines().filter(line => line.starts_with(" "))
      == ["  (none)", "  (none)", "  (none)"]
  }
}

test "the order of the rows makes no difference" (seed: u32) {
  var rng = random.new(seed)
  for _ in 0..10 {
    lists = random_revisions(edit rng)
    var shuffled = Revisions { ..lists, replaced: lists.replaced.reversed() }
    rng.shuffle(edit shuffled.before)
    rng.shuffle(edit shuffled.after)
    expect report_of(shuffled) == report_of(lists)
  }
}

// Lists some things with a quantity of 0, under assemblies and under parts alike.
fn with_unused_lines(edit rng: random.Rng, lines: [Line]) -> List<Line> {
  lines + List.filled_by(rng.below(8), _ => {
    line = lines[rng.below(lines.size)]
    Line {
      assembly: if rng.below(2) == 0 { line.assembly } else { line.part },
      part: "DRAWING-{rng.below(4)}",
      thousandths: 0,
    }
  })
}

test "more lines with a quantity of 0 make no difference" (seed: u32) {
  var rng = random.new(seed)
  for _ in 0..5 {
    lists = random_revisions(edit rng)
    before = with_unused_lines(edit rng, lists.before)
    after = with_unused_lines(edit rng, lists.after)
    expect report_of(Revisions { ..lists, before, after }) == report_of(lists)
  }
}

// Adds a copy of another list, as an option of which the product takes none. Its assemblies get
// numbers of their own, so each may be the exact copy of one in the other revision.
fn with_unused_option(lines: [Line], other: [Line]) -> List<Line> {
  // The other list may use this one's product, which would close a loop.
  numbers = other.map(line => line.assembly) + [product_of(lines)]
  option = renumbered(other, Map.of(numbers, number => (copy number, "{number}-ALT")))
  lines + option + [Line { assembly: product_of(lines), part: product_of(option), thousandths: 0 }]
}

fn only_used(lines: [Line]) -> List<Line> { lines.filter(line => used(lines, line.assembly) > 0) }

test "what only lines of 0 lead to makes no difference, at any depth" (seed: u32) {
  var rng = random.new(seed)
  for _ in 0..5 {
    lists = random_revisions(edit rng)
    before = with_unused_option(lists.before, lists.after)
    after = with_unused_option(lists.after, lists.before)
    expect report_of(Revisions { ..lists, before, after })
      == report_of(Revisions { ..lists, before: only_used(before), after: only_used(after) })
  }
}

test "indented lists give the same report" (seed: u32) {
  var rng = random.new(seed)
  for _ in 0..5 {
    lists = random_revisions(edit rng)
    old_file = indented(edit rng, product_of(lists.before), lists.before)
    new_file = indented(edit rng, product_of(lists.after), lists.after)
    expect report_from(old_file, new_file, lists.replaced) == report_of(lists)
  }
}

test "a number that's marked buy is reported like a part with no contents" (seed: u32) {
  var rng = random.new(seed)
  for _ in 0..5 {
    lists = random_revisions(edit rng)
    by_level = indented(edit rng, product_of(lists.after), lists.after)
    (old_file, old_bought) = with_marks(edit rng, by_assembly(lists.before))
    (new_file, new_bought) = with_marks(edit rng, by_level)
    before = without_contents(lists.before, old_bought)
    after = without_contents(lists.after, new_bought)
    printed = report_from(old_file, new_file, lists.replaced)
    check_totals(before, after, printed)
    expect printed == report_of(Revisions { ..lists, before, after })
  }
}

// Puts a few more columns anywhere in the file. Their names and cells often repeat.
fn with_other_columns(edit rng: random.Rng, file: Str) -> Text {
  var rows = file.lines().map(row => row.split(',').map(cell => copy cell))
  for _ in 0..rng.below(5) {
    at = rng.below(rows[0].size + 1)
    for edit row in rows {
      row.insert(at, ["", "Name", " name", "part name", "7", "\"a,\nb\""][rng.below(6)])
    }
  }

  rows.map(row => row.join(",")).join("\n")
}

test "other columns make no difference, whatever they're called" (seed: u32) {
  var rng = random.new(seed)
  lists = random_revisions(edit rng)
  old_file = with_other_columns(edit rng, by_assembly(lists.before))
  new_file = with_other_columns(edit rng, indented(edit rng, product_of(lists.after), lists.after))
  rows = lists.replaced.map(row => "{row.0},{row.1}\n").join("")
  replaced = replacements.parse(with_other_columns(edit rng, "old,new\n{rows}"))
  found = comparison.compare(revision_in(old_file), revision_in(new_file), replaced)
  expect report.render(found) == report_of(lists)
}

test "however rows are moved or lost, a part is only counted where its row says" (seed: u32) {
  var rng = random.new(seed)
  lines = random_revisions(edit rng).before
  var rows = rows_with_assemblies(indented(edit rng, product_of(lines), lines))
  expect revision_in(with_both_columns(rows)).assemblies
    == revision_in(by_assembly(lines)).assemblies

  at = 1 + rng.below(rows.size - 1)
  match rng.below(3) {
    0 => rows.sort_by(row => row[0])
    1 => rows.swap(at, 1 + rng.below(rows.size - 1))
    else => _ = rows.remove(at)
  }

  read_back = revision_in(with_both_columns(rows)) catch _ { return }
  for assembly, contents in read_back.assemblies {
    for part, _ in contents {
      expect lines.any(line => line.assembly == assembly and line.part == part)
    }
  }
}

test "a loop in either layout is refused, and the message goes round it" (seed: u32) {
  var rng = random.new(seed)
  var lines = random_revisions(edit rng).before
  product = product_of(lines)

  // Put an assembly into one of its own parts, some levels down.
  outer = copy lines[rng.below(lines.size)].assembly
  var inner = copy outer
  for _ in 0..rng.below(5) {
    if rng.choice(lines.filter(line => line.assembly == inner)) is some(line) { inner = line.part }
  }

  lines.push(Line { assembly: inner, part: outer, thousandths: 1000 * rng.below(3) })
  for file in [by_assembly(lines), indented(edit rng, product, lines)] {
    (start, some(shown)) = refusal_of(file).cut_text(": ") else panic("no loop is shown")
    chain = shown.split_text(" -> ").map(number => copy number)
    expect start == "assembly {chain[0]} contains itself"
    expect chain.size >= 2 and chain.last() == chain[0] and Set.of(chain).size == chain.size - 1
    for at in 1..chain.size {
      expect lines.any(line => line.assembly == chain[at - 1] and line.part == chain[at])
    }
  }
}
