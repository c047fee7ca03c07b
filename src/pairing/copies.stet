// Pairs the assemblies that have the same shape under different numbers.
import ../replacements { Replacements }
import ./pairs { Pairs, Roster }
import ./shapes { Height }

// Assemblies that may be each other's copies, because of where they are.
data Scope { old_numbers: List<Text> = [], new_numbers: List<Text> = [] }

// Several assemblies may have one shape. Among those, exact copies go first, then the table
// decides, and then which pair they're inside. That's only known once their holders are paired, so
// this works from the top down.
pub fn add_pairs(edit pairs: Pairs, replacements: Replacements) {
  everywhere = by_height(pairs, pairs.before.free(), pairs.after.free())
  var inside_pairs = Map<Height, List<Scope>>(), opened = 0
  for height in reverse everywhere.keys().sorted() {
    // A holder is taller than all that's in it, so its turn is over by now. Each pair is opened
    // just once, and what's inside it waits for its own height.
    for (old_holder, new_holder) in pairs.made_after(opened) {
      old_numbers = free_inside(pairs.before, old_holder)
      new_numbers = free_inside(pairs.after, new_holder)
      for its_height, scope in by_height(pairs, old_numbers, new_numbers) {
        inside_pairs.get_or_insert(its_height, []).push(scope)
      }

      opened += 1
    }

    var scopes = inside_pairs.swap_remove(height) else List<Scope>()
    scopes.push(everywhere[height])
    for is_exact in [true, false] {
      for scope in scopes { add_listed_copies(edit pairs, scope, is_exact, replacements) }
      for scope in scopes { add_copies_in_order(edit pairs, scope, is_exact) }
    }
  }
}

fn free_inside(roster: Roster, assembly: Str) -> List<Text> {
  contents = roster.revision.assemblies[assembly]
  contents.keys()
    .filter(number => roster.is_free(number))
    .sorted_by(number => (contents[number].text(), copy number))
}

fn by_height(pairs: Pairs, old_numbers: [Text], new_numbers: [Text]) -> Map<Height, Scope> {
  var scopes = Map<Height, Scope>()
  for number in old_numbers {
    height = pairs.catalog.height(pairs.before.shapes[number])
    scopes.get_or_insert(height, Scope {}).old_numbers.push(number)
  }

  for number in new_numbers {
    height = pairs.catalog.height(pairs.after.shapes[number])
    scopes.get_or_insert(height, Scope {}).new_numbers.push(number)
  }

  scopes
}

// Pairs the copies that the table links.
fn add_listed_copies(edit pairs: Pairs, scope: Scope, is_exact: Bool, replacements: Replacements) {
  candidates = Set.of(scope.new_numbers)
  for number in scope.old_numbers {
    if not pairs.before.is_free(number) { continue }
    for successor in replacements.successors(number) {
      if candidates.has(successor)
          and pairs.after.shape(successor, is_exact) == pairs.before.shape(number, is_exact) {
        pairs.add_if_free(number, successor)
      }
    }
  }
}

fn add_copies_in_order(edit pairs: Pairs, scope: Scope, is_exact: Bool) {
  free = scope.new_numbers.filter(number => pairs.after.is_free(number))
  var waiting = free.reversed().group_by(number => pairs.after.shape(number, is_exact))
  for number in scope.old_numbers {
    if not pairs.before.is_free(number) { continue }
    edit candidates = waiting.get(pairs.before.shape(number, is_exact)) else continue
    if candidates.pop() is some(partner) { pairs.add_if_free(number, partner) }
  }
}
