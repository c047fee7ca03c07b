// Compares two revisions, with an account of what became of each part and each subassembly.
import ./account { Account, Change, Item, Row }
import ./pairing
import ./places { Place, PlaceId }
import ./quantity { Quantity }
import ./replacements { Replacements }
import ./revision { Revision }
import ./routes { Routes }
import ./substitutions { Difference, Substitutions }
import ./usages

pub type Comparison {
  pub readonly before: Revision,
  pub readonly after: Revision,
  pub readonly places: List<Place>,
  // Assemblies and then parts, each in order of their numbers.
  pub readonly accounts: List<Account>,
  pub readonly substitutions: Substitutions,
}
  // Each part that either revision buys has one account, whose totals are what the revisions buy.
  // So neither the pairing nor the replacements can affect a net change.
  claim @accounts.all_distinct(account => account.item)
  claim every number: Text {
    if @before.buys(number) != 0 or @after.buys(number) != 0 {
      any account in @accounts { account.item == :part(number) }
    }
  }
  claim every account in @accounts {
    if account.item is :part(number) {
      account.old_total.value() == @before.buys(number)
        and account.new_total.value() == @after.buys(number)
    }
  }

pub fn compare(
  take before: Revision,
  take after: Revision,
  replacements: Replacements,
) -> Comparison {
  claim identical(result.before, old before) and identical(result.after, old after)

  places = pairing.pair_assemblies(before, after, replacements)
  rows = usages.rows_by_item(before, after, places)
  var known = Routes.new()
  for (_, its_rows) in rows { known.learn(account.edits_of(its_rows)) }

  // Moves are settled before substitutions. So that a move doesn't take a line that a substitution
  // would explain, when another line would do, first see which lines those are.
  unsettled = rows.flat_map(
    ((item, its_rows)) => its_rows
      .filter(row => not row.difference().is_zero())
      .map(row => difference_of(places, item, row.place, row.difference()))
  )
  likely = substitutions.find_in_place(unsettled, replacements)
  accounts = rows.map(((item, its_rows)) => account.settle(item, its_rows, known, row => {
    if row.difference().is_zero() { return false }
    not likely.counterparts_of(difference_of(places, item, row.place, row.difference())).is_empty()
  }))

  settled = accounts.flat_map(account => account.changes.map(change => {
    difference_of(places, account.item, change.row.place, change.amount)
  }))

  Comparison {
    before,
    after,
    places,
    accounts,
    substitutions: substitutions.find(settled, replacements),
  }
}

// A renumbered assembly is lost under its old number, and gained under its new one.
fn difference_of(places: [Place], item: Item, place: PlaceId, amount: Quantity) -> Difference {
  number = if amount.is_negative() { item.old_number(places) } else { item.new_number(places) }
  Difference { number, place, amount }
}

// The numbers that replace the item in this change, or that it replaces.
pub fn Comparison.counterparts(self, item: Item, change: Change) -> List<Text> {
  @substitutions.counterparts_of(difference_of(@places, item, change.row.place, change.amount))
}

// The parts of which more or less has to be bought. A part that only moved isn't among them.
pub fn Comparison.purchase_changes(self) -> List<Account> {
  claim result.all_distinct(account => account.item)
  claim every account in result { account.item is :part(_) and @accounts.has(account) }
  claim every number: Text {
    (any account in result { account.item == :part(number) })
      == (@before.buys(number) != @after.buys(number))
  }

  @accounts.filter(account => account.item is :part(_) and not account.changes.is_empty())
}

// The parts that were bought for the old revision, and that the new one neither buys nor builds.
pub fn Comparison.no_longer_needed(self) -> List<Account> {
  claim every account in result { account.item is :part(_) }
  claim every number: Text {
    (any account in result { account.item == :part(number) })
      == (@before.buys(number) > 0 and @after.needs(number) == 0)
  }

  @accounts.filter(account => {
    account.item is :part(number)
      and not account.old_total.is_zero()
      and @after.total(number).is_zero()
  })
}
