// Makes known changes to random lists, and checks that the report tells of just those.
import random
import ./testing/random_lists {
  Line, Revisions, assemblies_of, product_of, random_numbering, random_revisions, renumbered,
}
import ./testing/reports { report_of, section_of }

fn line(assembly: Str, part: Str, count: Int = 1) -> Line {
  Line { assembly, part, thousandths: 1000 * count }
}

// Numbers whose order says nothing about what they're given to.
fn shuffled_numbers(edit rng: random.Rng, prefix: Str, count: Size) -> List<Text> {
  var numbers = List.filled_by(count, n => "{prefix}{n}")
  rng.shuffle(edit numbers)
  numbers
}

// An assembly gives each piece two parts of its own, and two fasteners that everything uses. With
// any less of its own, one piece would be like enough to another to be paired with it.
fn random_split(edit rng: random.Rng, whole: Text, pieces: [Text]) -> Revisions {
  var before: List<Line> = [line("TOP", whole)]
  for n in 0..4 { before.push(line(whole, "{whole}-PART-{n}")) }
  var after = copy before
  for piece in pieces {
    after.push(line("TOP", piece))
    for part in ["{piece}-BASE", "{piece}-CAP", "SCREW", "NUT"] {
      count = 2 + 2 * rng.below(2)
      before.push(line(whole, part, count))
      after.push(line(piece, part, count))
    }
  }

  Revisions { before, after, replaced: [] }
}

fn structure(lists: Revisions) -> List<Text> {
  section_of(report_of(lists), "Structural changes").sorted()
}

test "assemblies that were only renumbered are reported as just that" (seed: u32) {
  var rng = random.new(seed)
  for _ in 0..5 {
    // Identical assemblies can't always be told apart, so give each a label of its own.
    lines = random_revisions(edit rng).before
    before = lines + assemblies_of(lines)
      .map(number => Line { assembly: number, part: "LABEL-{number}", thousandths: 1000 })
    numbering = random_numbering(edit rng, before)
    printed = report_of(Revisions { before, after: renumbered(before, numbering), replaced: [] })
    expected = numbering
      .filter(
        (old_number, new_number) => old_number != new_number and old_number != product_of(before)
      )
      .map((old_number, new_number) => "renumbered  {old_number} is now {new_number}")
    expect section_of(printed, "Structural changes").sorted() == expected.sorted()
  }
}

test "splits and merges that are made together are reported as each is alone" (seed: u32) {
  var rng = random.new(seed), together = Revisions { before: [], after: [], replaced: [] }
  var expected = List<Text>()
  for numbers in shuffled_numbers(edit rng, "A", 12).chunks(3) {
    var alone = random_split(edit rng, numbers[0], numbers[1..2 + rng.below(2)])
    if rng.below(3) == 0 { swap(edit alone.before, edit alone.after) }
    expected.append(structure(alone))
    together.before.extend(alone.before)
    together.after.extend(alone.after)
  }

  expect expected.count(entry => entry.starts_with("split") or entry.starts_with("merged")) == 4
  expect structure(together) == expected.sorted()
}

fn cables(numbers: [Text], lengths: [Int]) -> List<Line> {
  var lines = List<Line>()
  for at, number in numbers {
    lines.extend([line("TOP", number), line(number, "PLUG"), line(number, "WIRE", lengths[at])])
  }

  lines
}

test "where only quantities change, nothing is renumbered except to its exact copy" (seed: u32) {
  var rng = random.new(seed)
  numbers = shuffled_numbers(edit rng, "A", 8)
  var old_lengths = List.filled_by(10, n => n + 1), new_lengths = copy old_lengths
  rng.shuffle(edit old_lengths)
  rng.shuffle(edit new_lengths)
  (before, after) = (cables(numbers, old_lengths), cables(numbers, new_lengths))
  for entry in structure(Revisions { before, after, replaced: [] }) {
    ["renumbered", old_number, "is", "now", new_number] = entry.words().list() else continue
    old_at = numbers.find(old_number) else panic("it's a cable")
    new_at = numbers.find(new_number) else panic("it's a cable")
    expect old_lengths[old_at] == new_lengths[new_at]
  }
}

test "lookalikes are followed to their new numbers, by a part or by the table" (seed: u32) {
  var rng = random.new(seed), lists = Revisions { before: [], after: [], replaced: [] }
  var expected = List<Text>()
  old_numbers = shuffled_numbers(edit rng, "A", 6)
  is_edited = rng.below(2) == 0
  for at, new_number in shuffled_numbers(edit rng, "B", 6) {
    old_number = old_numbers[at]

    // It has a part of its own, which the table links to the others', or else a row of its own.
    has_own_part = not is_edited and rng.below(2) == 0
    part = if has_own_part { "CLIP-{at}" } else { "CLIP" }
    lists.replaced.push(if has_own_part { (part, "CLIP") } else { (old_number, new_number) })
    lists.before.extend([line("TOP", old_number), line(old_number, part)])
    lists.after.extend([line("TOP", new_number), line(new_number, part, 1 + Int(is_edited))])
    expected.push("renumbered  {old_number} is now {new_number}")
  }

  expect structure(lists) == expected.sorted()
}

// A wheel's tyre tells whether another has the very same parts, or just replacements for them.
data Wheel { number: Text, tyre: Text }

fn random_wheels(edit rng: random.Rng, prefix: Str) -> List<Wheel> {
  shuffled_numbers(edit rng, prefix, 1 + rng.below(4))
    .map(number => Wheel { number, tyre: ["TYRE-A", "TYRE-B"][rng.below(2)] })
}

// Each holder has one wheel in each revision, and may be renumbered or have its label replaced.
fn holding(edit rng: random.Rng, seats: [(Wheel, Wheel)]) -> Revisions {
  var lists = Revisions { before: [], after: [], replaced: [("TYRE-A", "TYRE-B")] }
  for at, holder in shuffled_numbers(edit rng, "H", seats.size) {
    (old_wheel, new_wheel) = seats[at]
    (label, heir) = ("LABEL-{at}", holder + ["", "-2"][rng.below(2)])
    new_label = label + ["", "-2"][rng.below(2)]
    lists.replaced.push((label, new_label))
    lists.before.extend([line("TOP", holder), line(holder, label), line(holder, old_wheel.number)])
    lists.after.extend([line("TOP", heir), line(heir, new_label), line(heir, new_wheel.number)])
  }

  for wheel in Set.of(seats.map(seat => seat.0)) {
    lists.before.push(line(wheel.number, wheel.tyre))
  }

  for wheel in Set.of(seats.map(seat => seat.1)) {
    lists.after.push(line(wheel.number, wheel.tyre))
  }

  lists
}

// The reasons to pair two wheels, with the strongest first.
fn evidence(
  pair: (Wheel, Wheel),
  rows: [(Text, Text)],
  seats: [(Wheel, Wheel)],
) -> (Bool, Bool, Bool) {
  (pair.0.tyre == pair.1.tyre, rows.has((pair.0.number, pair.1.number)), seats.has(pair))
}

test "lookalikes go by their parts, then the table, then where they sit" (seed: u32) {
  var rng = random.new(seed)
  for _ in 0..5 {
    (olds, news) = (random_wheels(edit rng, "OLD"), random_wheels(edit rng, "NEW"))
    seats = List.filled_by(4, _ => (olds[rng.below(olds.size)], news[rng.below(news.size)]))
    possible = seats.flat_map(first => seats.map(second => (first.0, second.1)))
    var lists = holding(edit rng, seats)
    for (before, after) in possible {
      if rng.below(8) == 0 { lists.replaced.push((before.number, after.number)) }
    }

    // Two wheels are only kept apart if one of them has a partner that's at least as likely.
    entries = structure(lists)
    chosen =
      possible.filter(pair => entries.has("renumbered  {pair.0.number} is now {pair.1.number}"))
    for pair in possible {
      expect chosen.any(rival => {
        (rival.0 == pair.0 or rival.1 == pair.1)
          and evidence(rival, lists.replaced, seats) >= evidence(pair, lists.replaced, seats)
      })
    }
  }
}
