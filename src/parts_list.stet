// Reads a revision from a CSV file, in either of the two usual layouts.
import ./marks { Mark }
import ./quantity { Quantity }
import ./repeats
import ./revision { Contents, Line, Revision }
import ./sheet { Mistake, Sheet }
import ./units { Mention, Units }

// A list that has been read. Only `checked` gives out its revision.
pub type PartsList {
  revision: Revision,
  file: Text,
  mentions: List<Mention>,
  marked: List<Mark>,
  repeated: List<Text> = [],  // The subassemblies whose rows may be copies.
}

pub data RepeatedRows { file: Text, numbers: List<Text> }

pub RepeatedRows is Shown {
  fn text(self) -> Text {
    "{@file}: every row of {@numbers.join(", ")} is given more than once: "
      + "give a subassembly's rows once, or add the quantities into one row"
  }
}

// Refuses lists that could give wrong purchases. This waits until both have been read, so that it
// can't hide a loop in either. The stock's units only count for the numbers that a list uses.
pub fn checked(
  take before: PartsList,
  take after: PartsList,
  stocked: [Mention],
) -> (Revision, Revision, Units) {
  claim succeeds
    == (old before.repeated.is_empty()
      and old after.repeated.is_empty()
      and marks.agree(old before.marked)
      and marks.agree(old after.marked)
      and units.agree(
        old before.mentions
          + old after.mentions
          + in_use(stocked, old before.revision, old after.revision)
      ))

  check_repeats(before)
  check_repeats(after)
  marks.check(before.file, before.marked)
  marks.check(after.file, after.marked)
  agreed =
    units.check(before.mentions + after.mentions + in_use(stocked, before.revision, after.revision))
  (take before.revision, take after.revision, agreed)
}

fn in_use(mentions: [Mention], before: Revision, after: Revision) -> List<Mention> {
  mentions.filter(each => before.is_component(each.number) or after.is_component(each.number))
}

fn check_repeats(list: PartsList) {
  if not list.repeated.is_empty() {
    fail RepeatedRows { file: list.file, numbers: list.repeated }
  }
}

// `file` is the name that `checked` gives the list in its messages.
pub fn parse(file: Str, text: Str) -> PartsList {
  rows = Sheet.open(text, ["level", "assembly", "part", "quantity", "unit", "make_buy"])
  layout = layout_of(rows)
  var reader = Reader { file, rows }
  lines = match layout {
    :by_level => reader.lines_by_level()
    :by_assembly => reader.lines_by_assembly()
  }

  found = Revision.of(lines, marks.bought(reader.marked))
  PartsList {
    file,
    mentions: take reader.mentions,
    marked: take reader.marked,
    repeated: if layout == :by_assembly { repeats.find(lines, found.product) } else { [] },
    revision: found,
  }
}

type Layout = by_level | by_assembly

fn layout_of(rows: Sheet) -> Layout {
  // An indented export may name each row's assembly too. It repeats the rows of a shared
  // subassembly, so reading it by assembly would count them twice.
  if rows.has_columns(["level", "part", "quantity"]) { return :by_level }
  if rows.has_columns(["assembly", "part", "quantity"]) { return :by_assembly }
  fail Mistake { line: 1, message: "expected the columns part, quantity, and level or assembly" }
}

// A list that's being read, with the units and marks of its rows so far.
type Reader { file: Str, rows: Sheet, mentions: List<Mention> = [], marked: List<Mark> = [] }

// Reads what's the same in both layouts: the current row's quantity, unit and mark.
fn Reader.read_line(edit self, take assembly: Text, take part: Text) -> Line {
  quantity = @rows.quantity()
  (unit, choice) = (@rows.cell("unit"), marks.choice_in(@rows))

  // On a row of 0 the mark is checked, but ignored, and none of a part is the same in any unit.
  if not quantity.is_zero() {
    line = @rows.line()
    if not unit.is_empty() {
      @mentions.push(Mention { number: part, unit, file: @file, line })
    }

    if choice is some(chosen) { @marked.push(Mark { number: part, choice: chosen, line }) }
  }

  Line { assembly, part, quantity }
}

fn Reader.lines_by_assembly(edit self) -> List<Line> {
  var lines = List<Line>()
  while @rows.next() {
    lines.push(@read_line(@rows.part_number("assembly"), @rows.part_number("part")))
  }

  lines
}

// One row of an indented list, with the lines that are directly below it.
data Listing { number: Text, line_number: Int, lines: List<Line> = [] }

fn Reader.lines_by_level(edit self) -> List<Line> {
  listings = @read_listings().filter(listing => not listing.lines.is_empty())

  // A subassembly that's used in several places may be spelled out in each, but counts once.
  var firsts = Map<Text, Listing>()
  for listing in listings {
    first = firsts.get_or_insert(listing.number, listing)
    if contents_of(first) == contents_of(listing) { continue }

    // An assembly that's listed inside itself can't agree with itself, and the loop is the cause.
    _ = Revision.of(listings.flat_map(each => each.lines))
    fail Mistake {
      line: listing.line_number,
      message: "assembly {listing.number} has other contents on line {first.line_number}",
    }
  }

  firsts.values().flat_map(listing => listing.lines)
}

fn contents_of(listing: Listing) -> Contents {
  var contents = Contents()
  for line in listing.lines {
    revision.add_quantity(edit contents, line.part, line.quantity)
  }

  contents
}

fn Reader.read_listings(edit self) -> List<Listing> {
  if not @rows.next() { return [] }
  top_level = level_of(@rows)
  if not @rows.cell("quantity").is_empty() and @rows.quantity() != Quantity.whole(1) {
    fail @rows.mistake("the first row is the finished product, so its quantity must be 1 or empty")
  }

  _ = marks.choice_in(@rows)  // The product's mark is checked, but ignored.
  var listings: List<Listing> = [
    Listing { number: @rows.part_number("part"), line_number: @rows.line() },
  ]
  var path: List<Size> = [0]  // The listings from the product down to the latest row.
  while @rows.next() {
    depth = level_of(@rows) - top_level
    if depth < 1 {
      fail @rows.mistake("only the first row, the finished product, can be at the top level")
    }

    if depth > path.size {
      fail @rows.mistake("this row is more than one level below the one before")
    }

    path.truncate(depth)

    part = @rows.part_number("part")
    edit parent = listings[path[depth - 1]]
    check_assembly(@rows, parent.number)
    parent.lines.push(@read_line(parent.number, part))
    path.push(listings.size)
    listings.push(Listing { number: part, line_number: @rows.line() })
  }

  listings
}

// Levels only mean something in the order that they were exported in. If the rows name their
// assemblies too, that shows when they've been sorted or filtered since.
fn check_assembly(rows: Sheet, by_level: Str) {
  named = rows.number_cell("assembly")
  if named.is_empty() or named == by_level { return }
  fail rows.mistake(
    "the column \"assembly\" says {named}, but the levels put this row in {by_level}"
  )
}

fn level_of(rows: Sheet) -> Int {
  written = rows.cell("level")
  if written.to_int() is some(level) and level >= 0 { return level }
  fail rows.mistake("expected a level such as 0 or 2, but found \"{written}\"")
}
