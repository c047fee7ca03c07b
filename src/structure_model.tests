// Checks every line of the printed report against a slow model of the rules in NOTES.md.
// Which assemblies are paired and which two a move joins are the program's to choose, so the model
// reads those from the report, checks that they're possible, and works out all the rest.
import random
import ./testing/random_lists {
  Line, Revisions, amount_of, assemblies_of, bought, is_assembly, one, product_of, random_revisions,
  text_of, used,
}
import ./testing/reports { report_of, section_of }

// Something with its number in each revision that has it, and its name in the report.
data Named { name: Text, before: Text?, after: Text? }

// A finished unit has `count` of an assembly, and `each` of an item goes into each of them.
data Usage { count: i128 = 0, each: i128 = 0, total: i128 = 0 }

// An item in one assembly. `moved` is how much the report moves into it, less what it moves out.
data Cell { item: Named, is_part: Bool, place: Named, before: Usage, after: Usage, moved: i128 = 0 }

fn Cell.difference(self) -> i128 { @after.total - @before.total }

fn Cell.change(self) -> i128 { @difference() - @moved }

fn Cell.is_edited(self) -> Bool { @before.each != @after.each }

// The number under which the item was lost or gained.
fn Cell.number(self) -> Text {
  (if @change() < 0 { @item.before } else { @item.after }) else panic("the item isn't there")
}

// The text of each structural change of this kind.
fn entries(printed: Str, kind: Str) -> List<Text> {
  section_of(printed, "Structural changes")
    .filter_map(line => copy (try line.strip_prefix(kind.pad_end(12))))
}

fn halves(text: Str, separator: Str) -> (Text, Text) {
  (first, some(second)) = text.cut_text(separator) else panic("no '{separator}' in '{text}'")
  (copy first, copy second)
}

// The product is first, and the rest are in order of their latest numbers.
fn places_of(lists: Revisions, printed: Str) -> List<Named> {
  (old_product, new_product) = (product_of(lists.before), product_of(lists.after))
  expect printed.starts_with("{old_product} -> {new_product}\n")
  var old_left = assemblies_of(lists.before).filter(number => number != old_product)
  var new_left = assemblies_of(lists.after).filter(number => number != new_product)
  var places = List<Named>()
  for entry in entries(printed, "renumbered") {
    (before, after) = halves(entry, " is now ")
    expect before != after and old_left.has(before) and new_left.has(after)
    old_left.retain(number => number != before)
    new_left.retain(number => number != after)
    places.push(Named { name: "{after} (was {before})", before, after })
  }

  for number in new_left {
    before: Text? = if old_left.has(number) { number } else { none }
    is_reused = before is none and is_assembly(lists.before, number)
    places.push(Named {
      name: if is_reused { "{number} (new)" } else { number },
      before,
      after: number,
    })
  }

  for number in old_left.filter(number => not new_left.has(number)) {
    name = if is_assembly(lists.after, number) { "{number} (old)" } else { copy number }
    places.push(Named { name, before: number, after: none })
  }

  places.sort_by(place => (place.after else place.before else "", place.after is none))
  [Named { name: new_product, before: old_product, after: new_product }] + places
}

fn usage_of(lines: [Line], assembly: Text?, number: Text?) -> Usage {
  thousandths = lines.sum(line => if line.assembly == assembly and line.part == number {
    line.thousandths
  } else {
    0
  })

  if thousandths == 0 { return Usage {} }
  count = used(lines, assembly else panic("it has a line"))
  if count == 0 { return Usage {} }
  Usage { count, each: one / 1000 * thousandths, total: count * thousandths / 1000 }
}

// Subassemblies come first, and then parts in order of their numbers.
fn cells_of(lists: Revisions, places: [Named]) -> List<Cell> {
  numbers = Set.of((lists.before + lists.after).map(line => line.part)).keys().sorted()
  parts = numbers.map(number => Named {
    name: number,
    before: if is_assembly(lists.before, number) { none } else { number },
    after: if is_assembly(lists.after, number) { none } else { number },
  })

  subassemblies = places.map(place => Named { ..place, name: "assembly {place.name}" })
  var cells = List<Cell>()
  for at, item in subassemblies + parts {
    for place in places {
      before = usage_of(lists.before, place.before, item.before)
      after = usage_of(lists.after, place.after, item.after)
      if before.total == 0 and after.total == 0 { continue }
      cells.push(Cell { item, is_part: at >= places.size, place, before, after })
    }
  }

  cells
}

// The ends are positions in the list of cells.
data Move { source: Size, target: Size, amount: i128 }

fn moves_of(printed: Str, cells: [Cell]) -> List<Move> {
  var moves = List<Move>()
  for entry in entries(printed, "moved") {
    (amount, rest) = halves(entry, " ")
    (item, ends) = halves(rest, " from ")
    (source, target) = halves(ends, " to ")
    expect not moves.any(move => move.source == position(cells, item, source))
    moves.push(move_of(cells, item, source, target, amount))
  }

  for entry in entries(printed, "divided") {
    (item, rest) = halves(entry, " from ")
    (source, shares) = halves(rest, ": ")
    expect shares.contains(", ")
      and not moves.any(move => move.source == position(cells, item, source))
    for share in shares.split_text(", ") {
      (amount, target) = halves(share, " to ")
      moves.push(move_of(cells, item, source, target, amount))
    }
  }

  moves
}

fn move_of(cells: [Cell], item: Str, source: Str, target: Str, amount: Str) -> Move {
  Move {
    source: position(cells, item, source),
    target: position(cells, item, target),
    amount: amount_of(amount),
  }
}

fn position(cells: [Cell], item: Str, place: Str) -> Size {
  cells.find_where(cell => cell.item.name == item and cell.place.name == place)
    else panic("neither revision has {item} in {place}")
}

// A move takes no more than was lost and gives no more than was gained, and no overlap is left.
fn apply_moves(edit cells: List<Cell>, moves: [Move]) {
  for move in moves {
    expect move.amount > 0
    cells[move.source].moved -= move.amount
    cells[move.target].moved += move.amount
    expect cells[move.source].change() <= 0 and cells[move.target].change() >= 0
  }

  for loss in cells.filter(cell => cell.change() < 0) {
    expect not cells.any(gain => gain.item == loss.item and gain.change() > 0)
  }
}

// Where changes of count alone give a loss and a gain of the same size, those are one move. If
// there are more of one than of the other, some are left over.
fn check_count_moves(cells: [Cell], moves: [Move]) {
  counted = cells.filter(cell => not cell.is_edited())
  for gain in counted.filter(cell => cell.difference() > 0) {
    size = gain.difference()
    gains = counted.filter(cell => cell.item == gain.item and cell.difference() == size)
    losses = counted.filter(cell => cell.item == gain.item and cell.difference() == -size)
    whole = moves.count(move => {
      move.amount == size and losses.has(cells[move.source]) and gains.has(cells[move.target])
    })

    expect whole == min(losses.size, gains.size)
  }
}

// Whether the table leads from one number to the other.
fn leads(replaced: [(Text, Text)], from: Str, to: Str) -> Bool {
  var reached = Set<Text>()
  for _ in replaced {
    for (old_number, new_number) in replaced {
      if old_number == from or reached.has(old_number) { reached.add(new_number) }
    }
  }

  from != to and reached.has(to)
}

// A loss and a gain that replaces it, as positions in the list of cells.
data Link { loss: Size, gain: Size }

fn Link.touches(self, at: Size) -> Bool { @loss == at or @gain == at }

fn links_of(cells: [Cell], replaced: [(Text, Text)]) -> List<Link> {
  var possible = List<Link>()
  for loss, lost in cells {
    for gain, gained in cells {
      if lost.change() >= 0 or gained.change() <= 0 { continue }
      if leads(replaced, lost.number(), gained.number()) { possible.push(Link { loss, gain }) }
    }
  }

  near = possible.filter(link => cells[link.loss].place == cells[link.gain].place)
  near
    + possible.filter(far => not near.any(link => link.touches(far.loss) or link.touches(far.gain)))
}

// The numbers at the other ends of a cell's links.
fn counterparts(cells: [Cell], links: [Link], at: Size) -> List<Text> {
  others = links.filter(link => link.touches(at)).map(link => link.loss + link.gain - at).sorted()
  numbers = Set.of(others.map(other => cells[other].number())).keys()
  if cells[at].change() < 0 { numbers.sorted() } else { numbers }
}

fn in_words(names: [Text]) -> Text {
  if names is [name] { return name }
  "{names[0]}{if names.size == 2 { " and " } else { ", " }}{in_words(names[1..])}"
}

fn signed(amount: i128) -> Text {
  if amount > 0 { "+{text_of(amount)}" } else { text_of(amount) }
}

fn Usage.figures(self) -> Text {
  if @total == 0 or @count == one { text_of(@each) } else { "{text_of(@count)} x {text_of(@each)}" }
}

fn Cell.figures(self) -> Text {
  "in {@place.name} ({@before.figures()} -> {@after.figures()})"
}

fn explained(cells: [Cell], links: [Link], at: Size) -> Text {
  cell = cells[at]
  var text = cell.figures()
  if cell.moved > 0 { text.add(", besides {text_of(cell.moved)} moved in") }
  if cell.moved < 0 { text.add(", besides {text_of(-cell.moved)} moved out") }
  others = counterparts(cells, links, at)
  if others.is_empty() { return text }
  "{text}, {if cell.change() < 0 { "replaced by" } else { "replacing" }} {in_words(others)}"
}

// Returns the lines of the net changes, and those of the parts that are no longer needed.
fn expected_purchases(lists: Revisions, cells: [Cell], links: [Link]) -> (List<Text>, List<Text>) {
  var net = List<Text>(), unneeded = List<Text>()
  positions = List.filled_by(cells.size, at => at).filter(at => cells[at].is_part)
  for number, its_cells in positions.group_by(at => copy cells[at].item.name) {
    (before, after) = (bought(lists.before, number), bought(lists.after, number))
    if before == after { continue }
    net.push("{number}: {signed(after - before)} ({text_of(before)} -> {text_of(after)})")
    for at in its_cells.filter(at => cells[at].change() != 0) {
      net.push("    {signed(cells[at].change())} {explained(cells, links, at)}")
    }

    if used(lists.after, number) > 0 { continue }
    successors = Set.of(its_cells.flat_map(at => counterparts(cells, links, at))).keys().sorted()
    unneeded.push(
      if successors.is_empty() { number } else { "{number} (replaced by {in_words(successors)})" }
    )
  }

  (net, unneeded)
}

// What's printed for one cell, apart from its moves and substitutions.
fn cell_entries(cells: [Cell], links: [Link], at: Size) -> List<(Text, Text)> {
  cell = cells[at]
  if not cell.is_edited() { return [] }
  if cell.difference() == 0 { return [("regrouped", "{cell.item.name} {cell.figures()}")] }
  if cell.is_part or cell.change() == 0 { return [] }
  kind = if cell.before.total == 0 {
    "added"
  } else if cell.after.total == 0 {
    "removed"
  } else {
    "quantity"
  }

  [(kind, "{signed(cell.change())} {cell.item.name} {explained(cells, links, at)}")]
}

// The parts that one revision buys and the other builds.
fn bought_and_built(buying: [Line], building: [Line]) -> List<Text> {
  assemblies_of(building)
    .filter(number => bought(buying, number) > 0 and used(building, number) > 0)
}

// Each group is the cells that are joined by links, directly or through each other.
fn substitutions_of(links: [Link]) -> List<List<Size>> {
  var groups = List<List<Size>>()
  for link in links {
    joined = groups.filter(group => group.any(at => link.touches(at))).flat_map(group => group)
    groups.retain(group => not group.any(at => link.touches(at)))
    groups.push(Set.of(joined + [link.loss, link.gain]).keys().sorted())
  }

  groups
}

fn substitution_text(group: [Cell]) -> Text {
  is_in_place = group.all(cell => cell.place == group[0].place)
  sides = [true, false].map(is_loss => {
    in_words(group.filter(cell => (cell.change() < 0) == is_loss).map(cell => {
      amount = "{text_of(max(cell.change(), -cell.change()))} {cell.number()}"
      if is_in_place { amount } else { "{amount} in {cell.place.name}" }
    }))
  })

  sides.join(" by ") + if is_in_place { " in {group[0].place.name}" } else { "" }
}

// Some of one cell has become some of another, by a move or a substitution.
data Transfer { source: Cell, target: Cell }

fn transfers_of(cells: [Cell], moves: [Move], groups: [List<Size>]) -> List<Transfer> {
  var transfers =
    moves.map(move => Transfer { source: cells[move.source], target: cells[move.target] })
  for group in groups {
    losses = group.filter(at => cells[at].change() < 0)
    gains = group.filter(at => cells[at].change() > 0)
    if losses.size > 1 and gains.size > 1 { continue }
    for loss in losses {
      for gain in gains {
        transfers.push(Transfer { source: cells[loss], target: cells[gain] })
      }
    }
  }

  transfers
}

fn is_inside(lines: [Line], inner: Str, outer: Str) -> Bool {
  lines.any(line => {
    line.assembly == outer
      and line.thousandths > 0
      and (line.part == inner or is_inside(lines, inner, line.part))
  })
}

// The pieces of an assembly, given its number in the other revision if it lives on, and the numbers
// that went from it to each assembly that's only there.
fn pieces_of(lines: [Line], heir: Text?, inherited: [(Text, Text)]) -> List<Text> {
  pieces = assemblies_of(lines).filter(piece => {
    parts = Set.of(
      lines.filter(line => line.assembly == piece and line.thousandths > 0).map(line => line.part)
    )
    2 * parts.count(part => inherited.has((piece, copy part))) > parts.size
  })

  if heir is some(number) and not pieces.any(piece => is_inside(lines, piece, number)) {
    return (pieces + [number]).sorted()
  }

  pieces
}

fn split_entries(lists: Revisions, place: Named, transfers: [Transfer]) -> List<(Text, Text)> {
  var found = List<(Text, Text)>()
  given = transfers
    .filter(each => each.source.place == place and each.target.place.before is none)
    .filter_map(each => (try each.target.place.after, try each.target.item.after))
  pieces = pieces_of(lists.after, place.after, given)
  if place.before is some(whole) and pieces.size >= 2 {
    found.push(("split", "{whole} into {in_words(pieces)}"))
  }

  taken = transfers
    .filter(each => each.target.place == place and each.source.place.after is none)
    .filter_map(each => (try each.source.place.before, try each.source.item.before))
  origins = pieces_of(lists.before, place.before, taken)
  if place.after is some(whole) and origins.size >= 2 {
    found.push(("merged", "{in_words(origins)} into {whole}"))
  }

  found
}

// The program chooses these, and the model works out the other kinds.
const chosen_kinds: List<Text> = ["renumbered", "moved", "divided"]

// Returns the kinds of structural change that the report has.
fn check_report(lists: Revisions) -> List<Text> {
  printed = report_of(lists)
  places = places_of(lists, printed)
  var cells = cells_of(lists, places)
  moves = moves_of(printed, cells)
  apply_moves(edit cells, moves)
  check_count_moves(cells, moves)
  links = links_of(cells, lists.replaced)
  (net, unneeded) = expected_purchases(lists, cells, links)
  expect section_of(printed, "Net change per finished unit") == net
  expect section_of(printed, "No longer needed") == unneeded

  var expected = List<(Text, Text)>()
  for at in 0..cells.size { expected.append(cell_entries(cells, links, at)) }
  for number in bought_and_built(lists.after, lists.before) {
    expected.push(("now bought", number))
  }

  for number in bought_and_built(lists.before, lists.after) { expected.push(("now built", number)) }
  groups = substitutions_of(links)
  for group in groups {
    expected.push(("replaced", substitution_text(group.map(at => cells[at]))))
  }

  transfers = transfers_of(cells, moves, groups)
  for place in places { expected.append(split_entries(lists, place, transfers)) }

  structure =
    section_of(printed, "Structural changes").map(line => (copy line[..12].trim(), copy line[12..]))
  expect structure.filter(entry => not chosen_kinds.has(entry.0)).sorted() == expected.sorted()
  structure.map(entry => entry.0)
}

test "every line of the report agrees with the model" (seed: u32) {
  var rng = random.new(seed)
  for _ in 0..5 { _ = check_report(random_revisions(edit rng)) }
}

// Assemblies that share a bolt, a nut that may replace it, and a subassembly. Their counts often
// change, and sometimes their lines do too.
fn random_recount(edit rng: random.Rng) -> Revisions {
  var before: List<Line> = [
    Line { assembly: "TOP", part: "CLAMP", thousandths: 1000 },
    Line { assembly: "CLAMP", part: "JAW", thousandths: 1000 },
  ]
  var after = copy before
  for assembly in ["A", "B", "C", "D", "E"] {
    label = Line { assembly, part: "LABEL-{assembly}", thousandths: 1000 }
    use = Line { assembly: "TOP", part: assembly, thousandths: 2000 }
    before.extend([label, use])
    after.extend([label, Line { ..use, thousandths: 1000 * (1 + rng.below(3)) }])
    for part in ["BOLT", "NUT", "CLAMP"] {
      line = Line { assembly, part, thousandths: 2000 * rng.below(3) }
      before.push(line)
      after.push(
        if rng.below(3) > 0 { line } else { Line { ..line, thousandths: 1000 * rng.below(6) } }
      )
    }
  }

  Revisions { before, after, replaced: [("BOLT", "NUT")] }
}

test "the report agrees with the model when counts and lines change together" (seed: u32) {
  var rng = random.new(seed)
  for _ in 0..5 { _ = check_report(random_recount(edit rng)) }
}

test "the random lists reach every kind of structural change" {
  var rng = random.new(1), kinds = Set<Text>()
  for _ in 0..300 { kinds.extend(check_report(random_revisions(edit rng))) }
  expect kinds.keys().sorted().join(", ")
    == "added, divided, merged, moved, now bought, now built, quantity, regrouped, removed, "
      + "renumbered, replaced, split"
}
