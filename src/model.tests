// Checks the printed report against a slow model, on small lists in which numbers often collide.
// The model shares no code with the program: it walks every route, and counts in 64ths.
import random
import ./comparison
import ./parts_list
import ./replacements { Replacements }
import ./report

data Line { assembly: Text, part: Text, halves: Int }

// Six levels of halves always come to a whole number of these.
const one = 64

// A number can only contain later ones, so there's no loop. The last four are always bought.
fn shuffled_numbers(edit rng: random.Rng) -> List<Text> {
  var inner: List<Text> = ["A", "B", "C", "D", "E"]
  if rng.below(2) == 0 { rng.shuffle(edit inner) }
  ["TOP"] + inner + ["P", "Q", "R", "S"]
}

fn with_random_lines(
  edit rng: random.Rng,
  numbers: [Text],
  take lines: List<Line>,
  count: Int,
) -> List<Line> {
  for _ in 0..count {
    at = rng.below(6)
    part = numbers[at + 1 + rng.below(numbers.size - at - 1)]
    lines.push(Line { assembly: numbers[at], part, halves: [0, 1, 2, 2, 2, 4, 4, 6][rng.below(8)] })
  }

  if not lines.any(line => line.assembly == "TOP") {
    lines.push(Line { assembly: "TOP", part: numbers[1], halves: 2 })
  }

  lines.filter(line => is_reached(lines, line.assembly))
}

fn is_reached(lines: [Line], number: Str) -> Bool {
  number == "TOP" or lines.any(line => line.part == number and is_reached(lines, line.assembly))
}

// Returns two revisions, which are either unrelated or a few edits apart.
fn random_revisions(edit rng: random.Rng) -> (List<Line>, List<Line>) {
  numbers = shuffled_numbers(edit rng)
  before = with_random_lines(edit rng, numbers, [], 16)
  if rng.below(3) == 0 {
    others = shuffled_numbers(edit rng)
    return (before, with_random_lines(edit rng, others, [], 16))
  }

  kept = before.filter(_ => rng.below(6) > 0)
  (before, with_random_lines(edit rng, numbers, kept, 3))
}

fn csv_of(lines: [Line]) -> Text {
  "assembly,part,quantity\n"
    + lines
      .map(line => "{line.assembly},{line.part},{line.halves / 2}.{line.halves % 2 * 5}\n")
      .join("")
}

// Any number may replace any other, so there are chains and loops.
fn random_replacements(edit rng: random.Rng) -> List<(Text, Text)> {
  numbers = shuffled_numbers(edit rng)
  List.filled_by(
    rng.below(8),
    _ => (numbers[rng.below(numbers.size)], numbers[rng.below(numbers.size)]),
  )
}

fn report_of(before: [Line], after: [Line], replaced: [(Text, Text)]) -> Text {
  old_revision = parts_list.parse(csv_of(before))
  new_revision = parts_list.parse(csv_of(after))
  report.render(comparison.compare(old_revision, new_revision, Replacements.of(replaced)))
}

fn used(lines: [Line], number: Str) -> Int {
  if number == "TOP" { return one }
  lines.sum(line => if line.part == number {
    used(lines, line.assembly) * line.halves / 2
  } else {
    0
  })
}

fn bought(lines: [Line], number: Str) -> Int {
  if lines.any(line => line.assembly == number) { 0 } else { used(lines, number) }
}

// A 64th is exact in a float.
fn amount_of(word: Str) -> Int {
  scaled = (word.trim_chars(ascii_set("()")).to_float() else panic("not a number")) * F64(one)
  expect scaled == scaled.round()
  scaled.to_int() else panic("too large")
}

fn section_of(printed: Str, heading: Str) -> List<Text> {
  (_, some(rest)) = printed.cut_text("\n{heading}\n") else panic("a section is missing")
  rest.cut_text("\n\n").0.lines().filter(line => line != "  (none)").map(line => copy line[2..])
}

data Listed { net: Int, old_total: Int, new_total: Int, changes: List<Int> = [] }

fn net_changes_of(printed: Str) -> Map<Text, Listed> {
  var listed = Map<Text, Listed>(), part = ""
  for line in section_of(printed, "Net change per finished unit") {
    words = line.words().list()
    if line.starts_with(" ") {
      listed[part].changes.push(amount_of(words[0]))
      continue
    }

    part = words[0].trim_suffix(":")
    expect not listed.has(part)
    listed[part] = Listed {
      net: amount_of(words[1]),
      old_total: amount_of(words[2]),
      new_total: amount_of(words[4]),
    }
  }

  listed
}

fn check_against_model(before: [Line], after: [Line], replaced: [(Text, Text)]) {
  printed = report_of(before, after, replaced)
  listed = net_changes_of(printed)
  numbers = Set.of((before + after).map(line => line.part)).keys().sorted()
  expect listed.keys() == numbers.filter(number => bought(before, number) != bought(after, number))
  for number, entry in listed {
    expect entry.old_total == bought(before, number) and entry.new_total == bought(after, number)
    expect entry.net == entry.new_total - entry.old_total and entry.changes.sum() == entry.net
    expect entry.changes.all(change => change.sign() == entry.net.sign())
  }

  expect section_of(printed, "No longer needed").map(line => copy line.cut(' ').0)
    == numbers.filter(number => bought(before, number) > 0 and used(after, number) == 0)
}

test "what's printed adds up to the model's totals" (seed: u32) {
  var rng = random.new(seed)
  for _ in 0..10 {
    (before, after) = random_revisions(edit rng)
    check_against_model(before, after, random_replacements(edit rng))
  }
}

test "renumbering the assemblies changes nothing that's bought" (seed: u32) {
  var rng = random.new(seed)
  for _ in 0..10 {
    (before, _) = random_revisions(edit rng)
    numbers = Set.of(before.map(line => line.assembly)).keys().filter(number => number != "TOP")
    var others = numbers + ["V", "W", "X"]
    rng.shuffle(edit others)
    renamed = Map.of_pairs(List.filled_by(numbers.size, at => (numbers[at], others[at])))
    after = before.map(line => Line {
      assembly: renamed.get(line.assembly) else line.assembly,
      part: renamed.get(line.part) else line.part,
      halves: line.halves,
    })

    printed = report_of(before, after, random_replacements(edit rng))
    expect net_changes_of(printed).is_empty() and section_of(printed, "No longer needed").is_empty()
  }
}

test "the order of the rows makes no difference" (seed: u32) {
  var rng = random.new(seed)
  for _ in 0..10 {
    (before, after) = random_revisions(edit rng)
    replaced = random_replacements(edit rng)
    var shuffled_before = copy before, shuffled_after = copy after
    rng.shuffle(edit shuffled_before)
    rng.shuffle(edit shuffled_after)
    expect report_of(shuffled_before, shuffled_after, replaced.reversed())
      == report_of(before, after, replaced)
  }
}
