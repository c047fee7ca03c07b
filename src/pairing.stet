// Decides which assembly of the new revision continues which of the old. The pairing shapes how a
// change is described, but any pairing gives the same net change.
import graph
import ./pairing/likeness { Member, Profile }
import ./pairing/pairs { Pairs, Roster }
import ./pairing/shapes { Catalog, Height, Shape }
import ./places { Place }
import ./quantity { Quantity }
import ./replacements { Replacements }
import ./revision { Revision }

// Returns a place for each assembly of either revision. The first is the finished product, and the
// rest are in order of their numbers, so that the order of a file's rows makes no difference.
pub fn pair_assemblies(
  before: Revision,
  after: Revision,
  replacements: Replacements,
) -> List<Place> {
  // However the guesses go, no assembly is left out or paired twice.
  claim every number: Text {
    result.count(place => place.before == number) == Int(before.assemblies.has(number))
      and result.count(place => place.after == number) == Int(after.assemblies.has(number))
  }

  // Only the assemblies that their revisions use have a place, so no other is paired.
  claim every number: Text {
    (before.needs(number) > 0 or result.count(place => place.before == number) == 0)
      and (after.needs(number) > 0 or result.count(place => place.after == number) == 0)
  }

  var catalog = Catalog.new()
  var pairs = Pairs.of(before, after, replacements, edit catalog)

  // The strongest evidence comes first.
  pairs.add_if_free(before.product, after.product)
  add_unchanged(edit pairs)
  add_edited(edit pairs, replacements)
  add_renumbered_copies(edit pairs, catalog, replacements)
  add_alike(edit pairs, replacements)
  add_by_number_alone(edit pairs, replacements)

  var places = pairs.places()
  places.sort_by(place => (place.before != before.product, place.number(), place.after is none))
  places
}

fn free_inside(roster: Roster, assembly: Str) -> List<Text> {
  contents = roster.revision.assemblies[assembly]
  contents.keys()
    .filter(number => roster.is_free(number))
    .sorted_by(number => (contents[number].text(), copy number))
}

// What the assembly holds. A subassembly with a partner is one member, under its new number.
// Any other is looked through, since it may be only a regrouping.
fn profile(roster: Roster, assembly: Text, replacements: Replacements, is_old: Bool) -> Profile {
  var members = Set<Member>(), lines = Set<(Member, Quantity)>()
  opened = graph.reachable(
    [assembly],
    outer => roster.revision.assemblies[outer].keys().filter(number => roster.is_free(number)),
  )
  for outer in opened {
    for number, quantity in roster.revision.assemblies[outer] {
      if roster.is_free(number) { continue }
      member: Member = match roster.partners.get(number) {
        some(partner) => :assembly(if is_old { partner } else { number })
        none => :part(replacements.family(number))
      }

      if outer == assembly { lines.add((member, quantity)) }
      members.add(member)
    }
  }

  Profile { number: assembly, successors: replacements.successors(assembly), members, lines }
}

fn add_unchanged(edit pairs: Pairs) {
  for number in pairs.before.free() {
    if pairs.after.shapes.get(number) == pairs.before.shapes[number] {
      pairs.add_if_free(number, number)
    }
  }
}

// An edited assembly keeps its number if its contents bear that out. They don't if each side has
// an exact copy that's free under another number, as when two numbers are swapped.
fn add_edited(edit pairs: Pairs, replacements: Replacements) {
  var old_copies = free_by_shape(pairs.before), new_copies = free_by_shape(pairs.after)
  var undecided = pairs.before.free()
  while not undecided.is_empty() {
    kept = undecided.filter(number => {
      if not (pairs.before.is_free(number) and pairs.after.is_free(number)) { return false }
      is_swapped =
        new_copies.has(pairs.before.shapes[number]) and old_copies.has(pairs.after.shapes[number])
      not is_swapped and has_kept_contents(pairs, number, replacements)
    })

    // One that keeps its number may have been the last copy of others, so look at those again.
    var affected = Set<Text>()
    for number in kept {
      pairs.add_if_free(number, number)
      affected.extend(withdraw(edit old_copies, pairs.before.shapes[number], number, new_copies))
      affected.extend(withdraw(edit new_copies, pairs.after.shapes[number], number, old_copies))
    }

    undecided = affected.keys().sorted()
  }
}

// The free assemblies of each shape that has any.
type Copies = Map<Shape, Set<Text>>

fn free_by_shape(roster: Roster) -> Copies {
  var copies = Copies()
  for number in roster.free() {
    copies.get_or_insert(roster.shapes[number], Set()).add(number)
  }

  copies
}

// Removes a number, and returns those of the other revision that this leaves without a copy.
fn withdraw(edit copies: Copies, shape: Shape, number: Text, others: Copies) -> List<Text> {
  copies[shape].swap_remove(number)
  if not copies[shape].is_empty() { return [] }
  _ = copies.swap_remove(shape)
  if others.get(shape) is some(numbers) { numbers.keys() } else { [] }
}

fn has_kept_contents(pairs: Pairs, number: Text, replacements: Replacements) -> Bool {
  old_lines = Set.of(pairs.before.revision.assemblies[number].keys())
  new_lines = Set.of(pairs.after.revision.assemblies[number].keys())
  mostly_overlap(old_lines, new_lines)
    or mostly_overlap(
      profile(pairs.before, number, replacements, is_old: true).members,
      profile(pairs.after, number, replacements, is_old: false).members,
    )
}

// Whether more than half of the smaller set is in the larger.
fn mostly_overlap<T: Key + Copy>(a: Set<T>, b: Set<T>) -> Bool {
  2 * a.count(item => b.has(item)) > min(a.size, b.size)
}

// Assemblies that may be each other's copies, because of where they are.
data Scope { old_numbers: List<Text> = [], new_numbers: List<Text> = [] }

// Several assemblies may have one shape. Among those, exact copies go first, then the table
// decides, and then which pair they're inside. That's only known once their holders are paired, so
// this works from the top down.
fn add_renumbered_copies(edit pairs: Pairs, catalog: Catalog, replacements: Replacements) {
  everywhere = by_height(pairs, pairs.before.free(), pairs.after.free(), catalog)
  var inside_pairs = Map<Height, List<Scope>>(), done = 0
  for height in reverse everywhere.keys().sorted() {
    while done < pairs.before.partners.size {
      old_numbers = free_inside(pairs.before, pairs.before.partners.key_at(done))
      new_numbers = free_inside(pairs.after, pairs.before.partners.value_at(done))
      for its_height, scope in by_height(pairs, old_numbers, new_numbers, catalog) {
        inside_pairs.get_or_insert(its_height, []).push(scope)
      }

      done += 1
    }

    var scopes = inside_pairs.swap_remove(height) else List<Scope>()
    scopes.push(everywhere[height])
    for is_exact in [true, false] {
      for scope in scopes { add_listed_copies(edit pairs, scope, is_exact, replacements) }
      for scope in scopes { add_copies_in_order(edit pairs, scope, is_exact) }
    }
  }
}

fn by_height(
  pairs: Pairs,
  old_numbers: [Text],
  new_numbers: [Text],
  catalog: Catalog,
) -> Map<Height, Scope> {
  var scopes = Map<Height, Scope>()
  for number in old_numbers {
    scopes.get_or_insert(catalog.height(pairs.before.shapes[number]), Scope {}).old_numbers
      .push(number)
  }

  for number in new_numbers {
    scopes.get_or_insert(catalog.height(pairs.after.shapes[number]), Scope {}).new_numbers
      .push(number)
  }

  scopes
}

// Pairs the copies that the table links.
fn add_listed_copies(edit pairs: Pairs, scope: Scope, is_exact: Bool, replacements: Replacements) {
  candidates = Set.of(scope.new_numbers)
  for number in scope.old_numbers {
    if not pairs.before.is_free(number) { continue }
    for successor in replacements.successors(number) {
      if candidates.has(successor)
          and pairs.after.shape(successor, is_exact) == pairs.before.shape(number, is_exact) {
        pairs.add_if_free(number, successor)
      }
    }
  }
}

fn add_copies_in_order(edit pairs: Pairs, scope: Scope, is_exact: Bool) {
  free = scope.new_numbers.filter(number => pairs.after.is_free(number))
  var waiting = free.reversed().group_by(number => pairs.after.shape(number, is_exact))
  for number in scope.old_numbers {
    if not pairs.before.is_free(number) { continue }
    edit candidates = waiting.get(pairs.before.shape(number, is_exact)) else continue
    if candidates.pop() is some(partner) { pairs.add_if_free(number, partner) }
  }
}

fn add_alike(edit pairs: Pairs, replacements: Replacements) {
  (old_numbers, new_numbers) = (pairs.before.free(), pairs.after.free())
  matches = likeness.best_matches(
    old_numbers.map(number => profile(pairs.before, number, replacements, is_old: true)),
    new_numbers.map(number => profile(pairs.after, number, replacements, is_old: false)),
  )

  for (before, after) in matches { pairs.add_if_free(old_numbers[before], new_numbers[after]) }
}

fn add_by_number_alone(edit pairs: Pairs, replacements: Replacements) {
  for number in pairs.before.free() { pairs.add_if_free(number, number) }
  for number in pairs.before.free() {
    for successor in replacements.successors(number) { pairs.add_if_free(number, successor) }
  }
}
