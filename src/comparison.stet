// Compares two revisions, with an account of what became of each part and each subassembly.
import ./account { Account, Change, Item, Row, Usage, are_in_order }
import ./pairing { Place, PlaceId }
import ./quantity { Quantity }
import ./replacements { Replacements }
import ./revision { Revision }
import ./substitutions { Difference, Substitutions }

pub data Comparison {
  before: Revision,
  after: Revision,
  places: List<Place>,
  accounts: List<Account>,  // Assemblies and then parts, each in order of their numbers.
  substitutions: Substitutions,
}

pub fn compare(
  take before: Revision,
  take after: Revision,
  replacements: Replacements,
) -> Comparison {
  places = pairing.pair_assemblies(before, after, replacements)
  rows = rows_by_item(before, after, places)

  // Moves are settled before substitutions. So that a move doesn't take a line that a substitution
  // would explain, when another line would do, first see which lines those are.
  unsettled = rows.flat_map(
    ((item, its_rows)) => its_rows
      .filter(row => not row.difference().is_zero())
      .map(row => difference_of(places, item, row.place, row.difference()))
  )
  likely = substitutions.find_in_place(unsettled, replacements)
  accounts = rows.map(((item, its_rows)) => account.settle(item, its_rows, row => {
    if row.difference().is_zero() { return false }
    not likely.counterparts_of(difference_of(places, item, row.place, row.difference())).is_empty()
  }))

  settled = accounts.flat_map(account => account.changes.map(change => {
    difference_of(places, account.item, change.row.place, change.amount)
  }))

  Comparison {
    before,
    after,
    places,
    accounts,
    substitutions: substitutions.find(settled, replacements),
  }
}

// A renumbered assembly is lost under its old number, and gained under its new one.
fn difference_of(places: [Place], item: Item, place: PlaceId, amount: Quantity) -> Difference {
  number = if amount.is_negative() { item.old_number(places) } else { item.new_number(places) }
  Difference { number, place, amount }
}

// The numbers that replace the item in this change, or that it replaces.
pub fn Comparison.counterparts(self, item: Item, change: Change) -> List<Text> {
  @substitutions.counterparts_of(difference_of(@places, item, change.row.place, change.amount))
}

// The items are in the order of the accounts, and each one's rows are in order of their places.
fn rows_by_item(before: Revision, after: Revision, places: [Place]) -> List<(Item, List<Row>)> {
  claim every entry in result { are_in_order(entry.1) }

  var rows = Rows {}
  for_each_usage(before, places.map(place => place.before), (item, place, usage) => {
    rows.put(:before, item, place, usage)
  })

  for_each_usage(after, places.map(place => place.after), (item, place, usage) => {
    rows.put(:after, item, place, usage)
  })

  var items = rows.by_item.map((item, by_place) => (copy item, in_place_order(by_place)))
  items.sort_by(((item, _)) => match item {
    :assembly(place) => (place, "")
    :part(number) => (places.size, number[..])
  })

  items
}

type Side = before | after

type Rows { by_item: Map<Item, Map<PlaceId, Row>> = Map() }
  claim every _, by_place in @by_item { are_by_place(by_place) }

spec fn are_by_place(rows: Map<PlaceId, Row>) -> Bool {
  every place, row in rows { row.place == place }
}

fn Rows.put(edit self, side: Side, item: Item, place: PlaceId, take usage: Usage) {
  edit row = @by_item.get_or_insert(item, Map()).get_or_insert(place, Row { place })
  match side {
    :before => row.before = usage
    :after => row.after = usage
  }
}

fn in_place_order(rows: Map<PlaceId, Row>) -> List<Row> {
  claim if are_by_place(rows) { are_in_order(result) }

  sorted = rows.values().sorted_by(row => row.place)
  proof permutation_distinct(sorted, rows.values(), row => row.place)
  sorted
}

// Visits each line that a finished unit uses. `numbers` has each place's number in this revision.
fn for_each_usage(revision: Revision, numbers: [Text?], visit: fn(Item, PlaceId, Usage)) {
  var place_of = Map<Text, PlaceId>()
  for place, number in numbers {
    if number is some(assembly) { place_of[assembly] = place }
  }

  for assembly, place in place_of {
    count = revision.total(assembly)
    for number, each in revision.assemblies[assembly] {
      if count.is_zero() or each.is_zero() { continue }
      item: Item = if place_of.get(number) is some(inner) {
        :assembly(inner)
      } else {
        :part(number)
      }

      visit(item, place, Usage { count: copy count, each })
    }
  }
}

// The parts that were bought for the old revision, and that the new one neither buys nor builds.
pub fn Comparison.no_longer_needed(self) -> List<Account> {
  @accounts.filter(account => account.item is :part(number) and @after.total(number).is_zero())
}
