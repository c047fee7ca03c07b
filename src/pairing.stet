// Decides which assembly of the new revision continues which of the old. The pairing shapes how a
// change is described, but any pairing gives the same net change.
import graph
import ./likeness { Member, Profile }
import ./quantity { Quantity }
import ./replacements { Replacements }
import ./revision { Revision }
import ./shapes { Catalog, Height, Shape }

// An assembly, with its number in each revision that has it.
pub data Place { before: Text?, after: Text? }

pub type PlaceId = Size  // A position in the list of places.

pub const product: PlaceId = 0

// The assembly's latest number.
pub fn Place.number(self) -> Str {
  @after else @before else panic("a place is in some revision")
}

// Returns a place for each assembly of either revision. The first is the finished product, and the
// rest are in order of their numbers, so that the order of a file's rows makes no difference.
pub fn pair_assemblies(
  before: Revision,
  after: Revision,
  replacements: Replacements,
) -> List<Place> {
  // However the guesses go, no assembly is left out or paired twice.
  claim every number: Text {
    result.count(place => place.before == number) == Int(before.assemblies.has(number))
      and result.count(place => place.after == number) == Int(after.assemblies.has(number))
  }

  // Only the assemblies that their revisions use have a place, so no other is paired.
  claim every number: Text {
    (before.needs(number) > 0 or result.count(place => place.before == number) == 0)
      and (after.needs(number) > 0 or result.count(place => place.after == number) == 0)
  }

  var catalog = Catalog.new()
  var pairs = Pairs {
    before: Roster.of(before, replacements, edit catalog),
    after: Roster.of(after, replacements, edit catalog),
  }

  // The strongest evidence comes first.
  pairs.add_if_free(before.product, after.product)
  pairs.add_unchanged()
  pairs.add_edited(replacements)
  pairs.add_renumbered_copies(catalog, replacements)
  pairs.add_alike(replacements)
  pairs.add_by_number_alone(replacements)

  var places = pairs.places()
  places.sort_by(place => (place.before != before.product, place.number(), place.after is none))
  places
}

// One revision's assemblies, and the partners that they have so far.
type Roster {
  revision: read Revision,
  shapes: Map<Text, Shape>,        // In these, a part and its replacement count as the same.
  exact_shapes: Map<Text, Shape>,  // In these, only the very same parts do.
  partners: Map<Text, Text> = Map(),
}
  claim every number: Text { @shapes.has(number) == @revision.assemblies.has(number) }

fn Roster.of(revision: Revision, replacements: Replacements, edit catalog: Catalog) -> Roster {
  claim identical(result.revision, revision) and result.partners.is_empty()

  Roster {
    revision,
    shapes: catalog.shapes_of(revision, part => replacements.family(part)),
    exact_shapes: catalog.shapes_of(revision, part => part),
  }
}

fn Roster.shape(self, number: Str, is_exact: Bool) -> Shape {
  if is_exact { @exact_shapes[number] } else { @shapes[number] }
}

fn Roster.is_free(self, number: Str) -> Bool { @shapes.has(number) and not @partners.has(number) }

fn Roster.free(self) -> List<Text> {
  claim every number: Text {
    result.count(each => each == number) == Int(@is_free(number))
  }

  numbers = @shapes.keys().filter(number => @is_free(number))
  prove every number: Text { numbers.has(number) == @is_free(number) }
  prove numbers.all_distinct(number => number)
  prove every number: Text {
    numbers.count(each => each == number) == Int(numbers.has(number))
  }

  numbers.sorted()
}

fn Roster.free_inside(self, assembly: Str) -> List<Text> {
  contents = @revision.assemblies[assembly]
  contents.keys()
    .filter(number => @is_free(number))
    .sorted_by(number => (contents[number].text(), copy number))
}

// What the assembly holds. A subassembly with a partner is one member, under its new number.
// Any other is looked through, since it may be only a regrouping.
fn Roster.profile(self, assembly: Text, replacements: Replacements, is_old: Bool) -> Profile {
  var members = Set<Member>(), lines = Set<(Member, Quantity)>()
  opened = graph.reachable(
    [assembly],
    outer => @revision.assemblies[outer].keys().filter(number => @is_free(number)),
  )
  for outer in opened {
    for number, quantity in @revision.assemblies[outer] {
      if @is_free(number) { continue }
      member: Member = match @partners.get(number) {
        some(partner) => :assembly(if is_old { partner } else { number })
        none => :part(replacements.family(number))
      }

      if outer == assembly { lines.add((member, quantity)) }
      members.add(member)
    }
  }

  Profile { number: assembly, successors: replacements.successors(assembly), members, lines }
}

type Pairs { before: Roster, after: Roster }
  claim every old_number: Text {
    every new_number: Text {
      (@before.partners.get(old_number) == new_number)
        == (@after.partners.get(new_number) == old_number)
    }
  }
  claim every number: Text {
    if @before.partners.has(number) { @before.shapes.has(number) }
  }
  claim every number: Text {
    if @after.partners.has(number) { @after.shapes.has(number) }
  }

fn Pairs.places(self) -> List<Place> {
  claim every number: Text {
    result.count(place => place.before == number) == Int(@before.shapes.has(number))
      and result.count(place => place.after == number) == Int(@after.shapes.has(number))
  }

  spec order = @before.revision.bottom_up
  prove every number: Text {
    order.count(each => each == number) == Int(order.has(number))
  } by {
    occurs_once(order, number)
  }

  continued = @before.revision.bottom_up.map(number => Place {
    before: number,
    after: @before.partners.get(number),
  })

  prove every number: Text {
    continued.count(place => place.before == number) == order.count(each => each == number)
  }

  prove every number: Text {
    if @after.partners.get(number) is some(partner) {
      continued.count(place => place.after == number) == order.count(each => each == partner)
    } else {
      continued.count(place => place.after == number) == 0
    }
  }

  free = @after.free()
  added = free.map(number => Place { before: none, after: number })
  prove every number: Text {
    added.count(place => place.after == number) == free.count(each => each == number)
  }

  prove every number: Text { added.count(place => place.before == number) == 0 }
  continued + added
}

proof fn occurs_once(numbers: [Text], number: Text) {
  require numbers.all_distinct(each => each)
  claim numbers.count(each => each == number) == Int(numbers.has(number))
}

// Does nothing unless both are assemblies without a partner.
fn Pairs.add_if_free(edit self, old_number: Str, new_number: Str) {
  if not (@before.is_free(old_number) and @after.is_free(new_number)) { return }
  @before.partners[old_number] = new_number
  @after.partners[new_number] = old_number
}

fn Pairs.add_unchanged(edit self) {
  for number in @before.free() {
    if @after.shapes.get(number) == @before.shapes[number] { @add_if_free(number, number) }
  }
}

// An edited assembly keeps its number if its contents bear that out. They don't if each side has
// an exact copy that's free under another number, as when two numbers are swapped.
fn Pairs.add_edited(edit self, replacements: Replacements) {
  var old_copies = @before.free_by_shape(), new_copies = @after.free_by_shape()
  var undecided = @before.free()
  while not undecided.is_empty() {
    kept = undecided.filter(number => {
      if not (@before.is_free(number) and @after.is_free(number)) { return false }
      is_swapped = new_copies.has(@before.shapes[number]) and old_copies.has(@after.shapes[number])
      not is_swapped and @has_kept_contents(number, replacements)
    })

    // One that keeps its number may have been the last copy of others, so look at those again.
    var affected = Set<Text>()
    for number in kept {
      @add_if_free(number, number)
      affected.extend(withdraw(edit old_copies, @before.shapes[number], number, new_copies))
      affected.extend(withdraw(edit new_copies, @after.shapes[number], number, old_copies))
    }

    undecided = affected.keys().sorted()
  }
}

// The free assemblies of each shape that has any.
type Copies = Map<Shape, Set<Text>>

fn Roster.free_by_shape(self) -> Copies {
  var copies = Copies()
  for number in @free() { copies.get_or_insert(@shapes[number], Set()).add(number) }
  copies
}

// Removes a number, and returns those of the other revision that this leaves without a copy.
fn withdraw(edit copies: Copies, shape: Shape, number: Text, others: Copies) -> List<Text> {
  copies[shape].swap_remove(number)
  if not copies[shape].is_empty() { return [] }
  _ = copies.swap_remove(shape)
  if others.get(shape) is some(numbers) { numbers.keys() } else { [] }
}

fn Pairs.has_kept_contents(self, number: Text, replacements: Replacements) -> Bool {
  old_lines = Set.of(@before.revision.assemblies[number].keys())
  new_lines = Set.of(@after.revision.assemblies[number].keys())
  mostly_overlap(old_lines, new_lines)
    or mostly_overlap(
      @before.profile(number, replacements, is_old: true).members,
      @after.profile(number, replacements, is_old: false).members,
    )
}

// Whether more than half of the smaller set is in the larger.
fn mostly_overlap<T: Key + Copy>(a: Set<T>, b: Set<T>) -> Bool {
  2 * a.count(item => b.has(item)) > min(a.size, b.size)
}

// Assemblies that may be each other's copies, because of where they are.
data Scope { old_numbers: List<Text> = [], new_numbers: List<Text> = [] }

// Several assemblies may have one shape. Among those, exact copies go first, then the table
// decides, and then which pair they're inside. That's only known once their holders are paired, so
// this works from the top down.
fn Pairs.add_renumbered_copies(edit self, catalog: Catalog, replacements: Replacements) {
  everywhere = @by_height(@before.free(), @after.free(), catalog)
  var inside_pairs = Map<Height, List<Scope>>(), done = 0
  for height in reverse everywhere.keys().sorted() {
    while done < @before.partners.size {
      old_numbers = @before.free_inside(@before.partners.key_at(done))
      new_numbers = @after.free_inside(@before.partners.value_at(done))
      for its_height, scope in @by_height(old_numbers, new_numbers, catalog) {
        inside_pairs.get_or_insert(its_height, []).push(scope)
      }

      done += 1
    }

    var scopes = inside_pairs.swap_remove(height) else List<Scope>()
    scopes.push(everywhere[height])
    for is_exact in [true, false] {
      for scope in scopes { @add_listed_copies(scope, is_exact, replacements) }
      for scope in scopes { @add_copies_in_order(scope, is_exact) }
    }
  }
}

fn Pairs.by_height(
  self,
  old_numbers: [Text],
  new_numbers: [Text],
  catalog: Catalog,
) -> Map<Height, Scope> {
  var scopes = Map<Height, Scope>()
  for number in old_numbers {
    scopes.get_or_insert(catalog.height(@before.shapes[number]), Scope {}).old_numbers.push(number)
  }

  for number in new_numbers {
    scopes.get_or_insert(catalog.height(@after.shapes[number]), Scope {}).new_numbers.push(number)
  }

  scopes
}

// Pairs the copies that the table links.
fn Pairs.add_listed_copies(edit self, scope: Scope, is_exact: Bool, replacements: Replacements) {
  candidates = Set.of(scope.new_numbers)
  for number in scope.old_numbers {
    if not @before.is_free(number) { continue }
    for successor in replacements.successors(number) {
      if candidates.has(successor)
          and @after.shape(successor, is_exact) == @before.shape(number, is_exact) {
        @add_if_free(number, successor)
      }
    }
  }
}

fn Pairs.add_copies_in_order(edit self, scope: Scope, is_exact: Bool) {
  free = scope.new_numbers.filter(number => @after.is_free(number))
  var waiting = free.reversed().group_by(number => @after.shape(number, is_exact))
  for number in scope.old_numbers {
    if not @before.is_free(number) { continue }
    edit candidates = waiting.get(@before.shape(number, is_exact)) else continue
    if candidates.pop() is some(partner) { @add_if_free(number, partner) }
  }
}

fn Pairs.add_alike(edit self, replacements: Replacements) {
  (old_numbers, new_numbers) = (@before.free(), @after.free())
  matches = likeness.best_matches(
    old_numbers.map(number => @before.profile(number, replacements, is_old: true)),
    new_numbers.map(number => @after.profile(number, replacements, is_old: false)),
  )

  for (before, after) in matches { @add_if_free(old_numbers[before], new_numbers[after]) }
}

fn Pairs.add_by_number_alone(edit self, replacements: Replacements) {
  for number in @before.free() { @add_if_free(number, number) }
  for number in @before.free() {
    for successor in replacements.successors(number) { @add_if_free(number, successor) }
  }
}
