// Writes a comparison out for people to read.
import ./comparison { Account, Change, Comparison, Item, Row, Usage }
import ./pairing { PlaceId }
import ./quantity { Quantity }
import ./revision { Revision }

pub fn render(comparison: Comparison) -> Text {
  title = "{comparison.before.product} -> {comparison.after.product}\n"
  title
    + section("Structural changes", structural_changes(comparison))
    + section("Net change per finished unit", net_changes(comparison))
    + section("No longer needed", comparison.no_longer_needed())
}

fn section(heading: Str, lines: [Text]) -> Text {
  var text = "\n{heading}\n"
  for line in lines { text.add("  {line}\n") }
  if lines.is_empty() { text.add("  (none)\n") }
  text
}

fn place_name(comparison: Comparison, place: PlaceId) -> Text { comparison.places[place].number() }

fn item_name(comparison: Comparison, item: Item) -> Text {
  match item {
    :part(number) => number
    :assembly(place) => "assembly {place_name(comparison, place)}"
  }
}

// The kinds of structural change, in the order that they're printed.
type Kind = now_bought | now_built | added | removed | quantity | moved | split_up | regrouped

data Entry { kind: Kind, text: Text }

fn structural_changes(comparison: Comparison) -> List<Text> {
  var entries = List<Entry>()
  for account in comparison.accounts {
    entries.append(move_entries(comparison, account))
    entries.append(regrouping_entries(comparison, account))
    entries.append(match account.item {
      :assembly(_) => assembly_entries(comparison, account)
      :part(number) => make_or_buy_entries(comparison, number)
    })
  }

  entries.sort_by(entry => Int(entry.kind))
  entries.map(entry => "{entry.kind.name.replace("_", " ").pad_end(10)}  {entry.text}")
}

fn move_entries(comparison: Comparison, account: Account) -> List<Entry> {
  item = item_name(comparison, account.item)
  account.moves.chunks_by(move => move.source).map(moves => {
    source = place_name(comparison, moves[0].source)
    if moves is [move] {
      target = place_name(comparison, move.target)
      return Entry { kind: :moved, text: "{move.amount} {item} from {source} to {target}" }
    }

    shares = moves.map(move => "{move.amount} to {place_name(comparison, move.target)}")
    Entry { kind: :split_up, text: "{item} from {source}: {shares.join(", ")}" }
  })
}

// Lines whose edit is exactly offset by their assembly's count, as when 2 x 4 becomes 4 x 2.
fn regrouping_entries(comparison: Comparison, account: Account) -> List<Entry> {
  account.rows.filter(row => row.is_edited() and row.difference().is_zero()).map(row => Entry {
    kind: :regrouped,
    text: "{item_name(comparison, account.item)} in {row_text(comparison, row)}",
  })
}

// Leaves out the subassemblies whose count only follows that of an assembly above them.
fn assembly_entries(comparison: Comparison, account: Account) -> List<Entry> {
  account.changes.filter(change => change.row.is_edited()).map(change => Entry {
    kind: if change.row.before.each.is_zero() {
      :added
    } else if change.row.after.each.is_zero() {
      :removed
    } else {
      :quantity
    },
    text: "{change.amount.signed()} {item_name(comparison, account.item)} "
      + explanation(comparison, change),
  })
}

fn make_or_buy_entries(comparison: Comparison, number: Str) -> List<Entry> {
  if is_built(comparison.before, number) { return [Entry { kind: :now_bought, text: number }] }
  if is_built(comparison.after, number) { return [Entry { kind: :now_built, text: number }] }
  []
}

fn is_built(revision: Revision, number: Str) -> Bool {
  revision.is_assembly(number) and not revision.total(number).is_zero()
}

fn net_changes(comparison: Comparison) -> List<Text> {
  var lines = List<Text>()
  for account in comparison.accounts {
    :part(number) = account.item else continue
    if account.changes.is_empty() { continue }
    net = account.new_total.minus(account.old_total)
    lines.push("{number}: {net.signed()} ({account.old_total} -> {account.new_total})")
    for change in account.changes {
      lines.push("    {change.amount.signed()} {explanation(comparison, change)}")
    }
  }

  lines
}

fn explanation(comparison: Comparison, change: Change) -> Text {
  var text = "in {row_text(comparison, change.row)}"
  moved = change.row.difference().minus(change.amount)
  if not moved.is_zero() {
    text.add(", besides {moved.abs()} moved {if moved.is_negative() { "out" } else { "in" }}")
  }

  text
}

fn row_text(comparison: Comparison, row: Row) -> Text {
  "{place_name(comparison, row.place)} ({usage_text(row.before)} -> {usage_text(row.after)})"
}

fn usage_text(usage: Usage) -> Text {
  if usage.each.is_zero() or usage.count == Quantity.whole(1) { return "{usage.each}" }
  "{usage.count} x {usage.each}"
}
