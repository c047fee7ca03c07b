// Small random parts lists in which numbers often collide, and slow, plain answers about them.
// Nothing here shares code with the program: it walks every route, and counts in a fixed unit.
import random

pub data Line { assembly: Text, part: Text, thousandths: Int }

pub data Revisions { before: List<Line>, after: List<Line>, replaced: List<(Text, Text)> }

// Six levels of thousandths always come to a whole number of these.
pub const one: i128 = 1_000_000_000_000_000_000

const quantities = [0, 1, 100, 125, 500, 1000, 1000, 1000, 1000, 2000, 2000, 2750, 3000, 10_000]

// A number can only contain later ones, so there's no loop. The last four are always bought.
fn shuffled_numbers(edit rng: random.Rng) -> List<Text> {
  var inner: List<Text> = ["A", "B", "C", "D", "E"]
  if rng.below(2) == 0 { rng.shuffle(edit inner) }
  ["TOP"] + inner + ["P", "Q", "R", "S"]
}

fn with_random_lines(
  edit rng: random.Rng,
  numbers: [Text],
  take lines: List<Line>,
  count: Int,
) -> List<Line> {
  for _ in 0..count {
    at = rng.below(6)
    part = numbers[at + 1 + rng.below(numbers.size - at - 1)]
    thousandths = quantities[rng.below(quantities.size)]
    lines.push(Line { assembly: numbers[at], part, thousandths })
  }

  if not lines.any(line => line.assembly == "TOP") {
    lines.push(Line { assembly: "TOP", part: numbers[1], thousandths: 1000 })
  }

  lines.filter(line => is_reached(lines, line.assembly))
}

fn is_reached(lines: [Line], number: Str) -> Bool {
  number == "TOP" or lines.any(line => line.part == number and is_reached(lines, line.assembly))
}

// Returns two revisions, which are unrelated, a few edits apart, or reorganized.
pub fn random_revisions(edit rng: random.Rng) -> Revisions {
  numbers = shuffled_numbers(edit rng)
  before = with_random_lines(edit rng, numbers, [], 16)
  replaced = random_replacements(edit rng)
  if rng.below(4) == 0 {
    others = shuffled_numbers(edit rng)
    return Revisions { before, after: with_random_lines(edit rng, others, [], 16), replaced }
  }

  kept = before.filter(_ => rng.below(6) > 0)
  after = with_random_lines(edit rng, numbers, kept, 3)
  lists = Revisions { before, after, replaced }
  if rng.below(2) == 0 { lists } else { reorganized(edit rng, lists) }
}

fn reorganized(edit rng: random.Rng, take lists: Revisions) -> Revisions {
  for piece in ["M", "N"] { lists.after = with_piece(edit rng, lists.after, piece) }
  lists.replaced.extend([("P", "Y"), ("Q", "Y"), ("Q", "Z")])
  for edit line in lists.after {
    if line.part is "P" | "Q" and rng.below(3) == 0 { line.part = ["Y", "Z"][rng.below(2)] }
  }

  if rng.below(2) == 0 {
    lists.after = renumbered(lists.after, random_numbering(edit rng, lists.after))
  }

  if rng.below(2) == 0 { return lists }
  Revisions {
    before: lists.after,
    after: lists.before,
    replaced: lists.replaced.map(row => (copy row.1, copy row.0)),
  }
}

// Moves some of an assembly's lines to a new one, which goes beside it, inside it or both.
fn with_piece(edit rng: random.Rng, take lines: List<Line>, piece: Text) -> List<Line> {
  whole = copy lines[rng.below(lines.size)].assembly
  for edit line in lines {
    if line.assembly == whole and rng.below(2) == 0 { line.assembly = piece }
  }

  if not has_lines(lines, piece) { return lines }
  is_beside = whole != "TOP" and rng.below(3) > 0
  if is_beside {
    lines.append(lines.filter(line => line.part == whole).map(line => Line { ..line, part: piece }))
  }

  if not is_beside or rng.below(4) == 0 {
    lines.push(Line { assembly: whole, part: piece, thousandths: 1000 * rng.below(3) })
  }

  lines
}

// Any number may replace any other, so there are chains and loops.
fn random_replacements(edit rng: random.Rng) -> List<(Text, Text)> {
  numbers = shuffled_numbers(edit rng)
  List.filled_by(
    rng.below(8),
    _ => (numbers[rng.below(numbers.size)], numbers[rng.below(numbers.size)]),
  )
}

// Gives each assembly a random number, which may be another's old one.
pub fn random_numbering(edit rng: random.Rng, lines: [Line]) -> Map<Text, Text> {
  numbers = assemblies_of(lines)
  var others = Set.of(numbers + ["V", "W", "X"]).keys()
  rng.shuffle(edit others)
  Map.of_pairs(List.filled_by(numbers.size, at => (numbers[at], others[at])))
}

pub fn renumbered(lines: [Line], numbering: Map<Text, Text>) -> List<Line> {
  lines.map(line => Line {
    assembly: numbering.get(line.assembly) else line.assembly,
    part: numbering.get(line.part) else line.part,
    thousandths: line.thousandths,
  })
}

pub fn by_assembly(lines: [Line]) -> Text {
  "assembly,part,quantity\n"
    + lines.map(line => "{line.assembly},{line.part},{line.written()}\n").join("")
}

// A subassembly is spelled out where it's first used, and at random after that.
pub fn indented(edit rng: random.Rng, product: Text, lines: [Line]) -> Text {
  top = rng.below(2)
  var seen = Set<Text>()
  "level,part,quantity\n{top},{product},\n"
    + rows_below(edit rng, lines, [product], top + 1, edit seen)
}

fn rows_below(
  edit rng: random.Rng,
  lines: [Line],
  path: [Text],
  level: Int,
  edit seen: Set<Text>,
) -> Text {
  var rows = "", contents = lines.filter(line => line.assembly == path.last())
  rng.shuffle(edit contents)
  for line in contents {
    rows.add("{level},{line.part},{line.written()}\n")
    if path.has(line.part) or (seen.has(line.part) and rng.below(2) == 0) { continue }
    seen.add(line.part)
    rows.add(rows_below(edit rng, lines, path + [line.part], level + 1, edit seen))
  }

  rows
}

// The rows of an indented file, each with the number of the assembly that it's in at its end.
pub fn rows_with_assemblies(file: Str) -> List<Text> {
  var latest = Map<Int, Text>(), rows = List<Text>()
  for row in file.lines()[1..] {
    cells = row.split(',').list()
    level = cells[0].to_int() else panic("not a level")
    rows.push("{row},{latest.get(level - 1) else ""}")
    latest[level] = cells[1]
  }

  rows
}

pub fn with_both_columns(rows: [Text]) -> Text { "level,part,quantity,assembly\n{rows.join("\n")}" }

// Adds a make_buy column to a file in either layout, and returns the numbers that it marks as
// bought too. A number has the same mark wherever that counts, but many of its cells are empty.
pub fn with_marks(edit rng: random.Rng, file: Str) -> (Text, Set<Text>) {
  var rows: List<Text> = ["{file.lines()[0]},make_buy"]
  var usual = Map<Text, Bool>(), marked_buy = Set<Text>()
  for row in file.lines()[1..] {
    [_, number, quantity] = row.split(',').list() else panic("a row has three cells")
    is_ignored = quantity is "" | "0.000"
    drawn = rng.below(3) == 0
    is_buy = if is_ignored { drawn } else { usual.get_or_insert(number, drawn) }
    cell = if is_buy {
      ["", "buy", " BUY\t"][rng.below(3)]
    } else {
      [" ", "make", "Make"][rng.below(3)]
    }

    rows.push("{row},{cell}")
    if is_buy and not is_ignored and cell != "" { marked_buy.add(number) }
  }

  (rows.join("\n"), marked_buy)
}

// The list as it would be if engineering had listed nothing inside these numbers.
pub fn without_contents(lines: [Line], numbers: Set<Text>) -> List<Line> {
  lines.filter(line => is_opened(lines, numbers, line.assembly))
}

fn is_opened(lines: [Line], closed: Set<Text>, number: Str) -> Bool {
  if is_top(lines, number) { return true }
  not closed.has(number)
    and lines.any(line => line.part == number and is_opened(lines, closed, line.assembly))
}

fn Line.written(self) -> Text { "{@thousandths / 1000}.{(@thousandths % 1000).zero_pad(3)}" }

pub fn assemblies_of(lines: [Line]) -> List<Text> {
  Set.of(lines.map(line => line.assembly))
    .keys()
    .filter(number => is_assembly(lines, number))
    .sorted()
}

pub fn is_assembly(lines: [Line], number: Str) -> Bool {
  if is_top(lines, number) { return true }
  lines.any(line => line.assembly == number and line.thousandths > 0) and used(lines, number) > 0
}

fn has_lines(lines: [Line], number: Str) -> Bool { lines.any(line => line.assembly == number) }

fn is_top(lines: [Line], number: Str) -> Bool {
  has_lines(lines, number) and not lines.any(line => line.part == number)
}

pub fn product_of(lines: [Line]) -> Text {
  line = lines.first_where(line => is_top(lines, line.assembly)) else panic("there's no product")
  line.assembly
}

pub fn used(lines: [Line], number: Str) -> i128 {
  if is_top(lines, number) { return one }
  var total: i128 = 0
  for line in lines {
    if line.part == number {
      total += used(lines, line.assembly) * line.thousandths / 1000
    }
  }

  total
}

pub fn bought(lines: [Line], number: Str) -> i128 {
  if is_assembly(lines, number) { 0 } else { used(lines, number) }
}

// Reads a printed number, which may have a sign.
pub fn amount_of(word: Str) -> i128 {
  if word.strip_prefix("-") is some(rest) { return -amount_of(rest) }
  (whole, fraction) = word.trim_prefix("+").cut('.')
  units = (fraction else "").pad_end(18, '0')
  expect units.size == 18
  i128(whole.to_int() else panic("not a number")) * one
    + (units.to_int() else panic("not a number"))
}

// Writes a number as the report should, in its shortest form.
pub fn text_of(amount: i128) -> Text {
  if amount < 0 { return "-{text_of(-amount)}" }
  var text = "{amount / one}.{Int(amount % one).zero_pad(18)}"
  while text.ends_with("0") { _ = text.pop() }
  text.trim_suffix(".")
}
