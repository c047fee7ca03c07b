// Writes a comparison out for people to read.
import ./account { Account, Change, Item, Row, Usage }
import ./comparison { Comparison }
import ./places { PlaceId }
import ./quantity { Quantity }
import ./splits
import ./substitutions { Difference, Substitution }

pub fn render(comparison: Comparison) -> Text {
  title = "{comparison.before.product} -> {comparison.after.product}\n"
  title
    + section("Structural changes", structural_changes(comparison))
    + section("Net change per finished unit", net_changes(comparison))
    + section("No longer needed", unneeded_parts(comparison))
}

fn section(heading: Str, lines: [Text]) -> Text {
  var text = "\n{heading}\n"
  for line in lines { text.add("  {line}\n") }
  if lines.is_empty() { text.add("  (none)\n") }
  text
}

// A number may mean one assembly in the old revision and another in the new, so say which.
fn place_name(comparison: Comparison, id: PlaceId) -> Text {
  place = comparison.places[id]
  match (place.before, place.after) {
    (some(before), some(after)) if before != after and id != places.product =>
      "{after} (was {before})"
    (some(before), none) if comparison.after.is_assembly(before) => "{before} (old)"
    (none, some(after)) if comparison.before.is_assembly(after) => "{after} (new)"
    else => place.number()
  }
}

fn item_name(comparison: Comparison, item: Item) -> Text {
  match item {
    :part(number) => number
    :assembly(place) => "assembly {place_name(comparison, place)}"
  }
}

// The kinds of structural change, in the order that they're printed.
type Kind =
  | renumbered
  | split
  | merged
  | now_bought
  | now_built
  | added
  | removed
  | quantity
  | moved
  | divided
  | regrouped
  | replaced

data Entry { kind: Kind, text: Text }

fn structural_changes(comparison: Comparison) -> List<Text> {
  var entries = renumbering_entries(comparison) + split_entries(comparison)
  for account in comparison.accounts {
    entries.append(move_entries(comparison, account))
    entries.append(regrouping_entries(comparison, account))
    entries.append(match account.item {
      :assembly(_) => assembly_entries(comparison, account)
      :part(number) => make_or_buy_entries(comparison, number)
    })
  }

  entries.append(comparison.substitutions.all.map(found => substitution_entry(comparison, found)))
  entries.sort_by(entry => Int(entry.kind))
  entries.map(entry => "{entry.kind.name.replace("_", " ").pad_end(10)}  {entry.text}")
}

// The title already has the product's numbers.
fn renumbering_entries(comparison: Comparison) -> List<Entry> {
  comparison.places[places.product + 1..].filter_map(place => {
    (before, after) = (try place.before, try place.after)
    if before == after {
      none
    } else {
      Entry { kind: :renumbered, text: "{before} is now {after}" }
    }
  })
}

fn split_entries(comparison: Comparison) -> List<Entry> {
  var entries = List<Entry>()
  for split in splits.find_splits(comparison) {
    entries.push(Entry { kind: :split, text: "{split.whole} into {in_words(split.pieces)}" })
  }

  for merge in splits.find_merges(comparison) {
    entries.push(Entry { kind: :merged, text: "{in_words(merge.pieces)} into {merge.whole}" })
  }

  entries
}

fn move_entries(comparison: Comparison, account: Account) -> List<Entry> {
  item = item_name(comparison, account.item)
  account.moves.chunks_by(move => move.source).map(moves => {
    source = place_name(comparison, moves[0].source)
    if moves is [move] {
      target = place_name(comparison, move.target)
      return Entry { kind: :moved, text: "{move.amount} {item} from {source} to {target}" }
    }

    shares = moves.map(move => "{move.amount} to {place_name(comparison, move.target)}")
    Entry { kind: :divided, text: "{item} from {source}: {shares.join(", ")}" }
  })
}

// Lines whose edit is exactly offset by their assembly's count, as when 2 x 4 becomes 4 x 2.
fn regrouping_entries(comparison: Comparison, account: Account) -> List<Entry> {
  account.rows.filter(row => row.is_edited() and row.difference().is_zero()).map(row => Entry {
    kind: :regrouped,
    text: "{item_name(comparison, account.item)} in {row_text(comparison, row)}",
  })
}

// Leaves out the subassemblies whose count only follows that of an assembly above them.
fn assembly_entries(comparison: Comparison, account: Account) -> List<Entry> {
  account.changes.filter(change => change.row.is_edited()).map(change => Entry {
    kind: if change.row.before.each.is_zero() {
      :added
    } else if change.row.after.each.is_zero() {
      :removed
    } else {
      :quantity
    },
    text: "{change.amount.signed()} {item_name(comparison, account.item)} "
      + explanation(comparison, account.item, change),
  })
}

fn substitution_entry(comparison: Comparison, found: Substitution) -> Entry {
  place = found.losses[0].place
  is_in_place = (found.losses + found.gains).all(difference => difference.place == place)
  losses = amounts_text(comparison, found.losses, names_places: not is_in_place)
  gains = amounts_text(comparison, found.gains, names_places: not is_in_place)
  location = if is_in_place { " in {place_name(comparison, place)}" } else { "" }
  Entry { kind: :replaced, text: "{losses} by {gains}{location}" }
}

fn amounts_text(comparison: Comparison, differences: [Difference], names_places: Bool) -> Text {
  in_words(differences.map(difference => {
    amount = "{difference.amount.abs()} {difference.number}"
    if names_places { "{amount} in {place_name(comparison, difference.place)}" } else { amount }
  }))
}

fn make_or_buy_entries(comparison: Comparison, number: Str) -> List<Entry> {
  if comparison.before.is_assembly(number) { return [Entry { kind: :now_bought, text: number }] }
  if comparison.after.is_assembly(number) { return [Entry { kind: :now_built, text: number }] }
  []
}

fn net_changes(comparison: Comparison) -> List<Text> {
  var lines = List<Text>()
  for account in comparison.purchase_changes() {
    number = item_name(comparison, account.item)
    net = account.new_total.minus(account.old_total)
    lines.push("{number}: {net.signed()} ({account.old_total} -> {account.new_total})")
    for change in account.changes {
      lines.push("    {change.amount.signed()} {explanation(comparison, account.item, change)}")
    }
  }

  lines
}

fn unneeded_parts(comparison: Comparison) -> List<Text> {
  comparison.no_longer_needed().map(account => {
    name = item_name(comparison, account.item)
    successors = account.changes.flat_map(change => comparison.counterparts(account.item, change))
    if successors.is_empty() { return name }
    "{name} (replaced by {in_words(Set.of(successors).keys().sorted())})"
  })
}

fn explanation(comparison: Comparison, item: Item, change: Change) -> Text {
  var text = "in {row_text(comparison, change.row)}"
  moved = change.row.difference().minus(change.amount)
  if not moved.is_zero() {
    text.add(", besides {moved.abs()} moved {if moved.is_negative() { "out" } else { "in" }}")
  }

  counterparts = comparison.counterparts(item, change)
  if not counterparts.is_empty() {
    relation = if change.amount.is_negative() { "replaced by" } else { "replacing" }
    text.add(", {relation} {in_words(counterparts)}")
  }

  text
}

fn row_text(comparison: Comparison, row: Row) -> Text {
  "{place_name(comparison, row.place)} ({usage_text(row.before)} -> {usage_text(row.after)})"
}

fn usage_text(usage: Usage) -> Text {
  if usage.each.is_zero() or usage.count == Quantity.whole(1) { return "{usage.each}" }
  "{usage.count} x {usage.each}"
}

// Joins names as in "A, B and C".
fn in_words(names: [Text]) -> Text {
  last = names.last() else panic("there's something to name")
  if names.size == 1 { last } else { "{names[..names.size - 1].join(", ")} and {last}" }
}
