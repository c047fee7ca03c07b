// Pairs the assemblies that were edited, but kept their numbers.
import ../replacements { Replacements }
import ./likeness { Profile }
import ./pairs { Pairs, Roster }
import ./shapes { Shape }

// An edited assembly keeps its number if its contents bear that out. They don't if each side has
// an exact copy that's free under another number, as when two numbers are swapped.
pub fn add_pairs(edit pairs: Pairs, replacements: Replacements) {
  var old_copies = free_by_shape(pairs.before), new_copies = free_by_shape(pairs.after)
  var undecided = pairs.before.free()
  while not undecided.is_empty() {
    kept = undecided.filter(number => {
      if not (pairs.before.is_free(number) and pairs.after.is_free(number)) { return false }
      is_swapped =
        new_copies.has(pairs.before.shapes[number]) and old_copies.has(pairs.after.shapes[number])
      not is_swapped and has_kept_contents(pairs, number, replacements)
    })

    // One that keeps its number may have been the last copy of others, so look at those again.
    var affected = Set<Text>()
    for number in kept {
      pairs.add_if_free(number, number)
      affected.extend(withdraw(edit old_copies, pairs.before.shapes[number], number, new_copies))
      affected.extend(withdraw(edit new_copies, pairs.after.shapes[number], number, old_copies))
    }

    undecided = affected.keys().sorted()
  }
}

// The free assemblies of each shape that has any.
type Copies = Map<Shape, Set<Text>>

fn free_by_shape(roster: Roster) -> Copies {
  var copies = Copies()
  for number in roster.free() {
    copies.get_or_insert(roster.shapes[number], Set()).add(number)
  }

  copies
}

// Removes a number, and returns those of the other revision that this leaves without a copy.
fn withdraw(edit copies: Copies, shape: Shape, number: Text, others: Copies) -> List<Text> {
  copies[shape].swap_remove(number)
  if not copies[shape].is_empty() { return [] }
  _ = copies.swap_remove(shape)
  if others.get(shape) is some(numbers) { numbers.keys() } else { [] }
}

fn has_kept_contents(pairs: Pairs, number: Text, replacements: Replacements) -> Bool {
  old_lines = Set.of(pairs.before.revision.assemblies[number].keys())
  new_lines = Set.of(pairs.after.revision.assemblies[number].keys())
  mostly_overlap(old_lines, new_lines)
    or mostly_overlap(
      Profile.of(pairs.before, number, replacements, is_old: true).members,
      Profile.of(pairs.after, number, replacements, is_old: false).members,
    )
}

// Whether more than half of the smaller set is in the larger.
fn mostly_overlap<T: Key + Copy>(a: Set<T>, b: Set<T>) -> Bool {
  2 * a.count(item => b.has(item)) > min(a.size, b.size)
}
