// Decides which assembly of the new revision continues which of the old.
import ./revision { Revision }

// An assembly, with its number in each revision that has it.
pub data Place { before: Text?, after: Text? }

pub type PlaceId = Size  // A position in the list of places.

// The assemblies that are paired so far, by their old and by their new numbers.
type Pairs { forward: Map<Text, Text> = Map(), backward: Map<Text, Text> = Map() }

// Does nothing if either assembly is already paired.
fn Pairs.add_if_free(edit self, old_number: Str, new_number: Str) {
  if @forward.has(old_number) or @backward.has(new_number) { return }
  @forward[old_number] = new_number
  @backward[new_number] = old_number
}

// Returns a place for each assembly of either revision. The first is the finished product, and the
// rest are in order of their numbers, so that the order of a file's rows makes no difference.
pub fn pair_assemblies(before: Revision, after: Revision) -> List<Place> {
  var pairs = Pairs {}
  pairs.add_if_free(before.product, after.product)
  for number, _ in before.assemblies {
    if after.is_assembly(number) { pairs.add_if_free(number, number) }
  }

  var places =
    before.bottom_up.map(number => Place { before: number, after: pairs.forward.get(number) })
  for number in after.bottom_up {
    if not pairs.backward.has(number) { places.push(Place { before: none, after: number }) }
  }

  places.sort_by(place => (place.before != before.product, place.number(), place.after is none))
  places
}

// The assembly's latest number.
pub fn Place.number(self) -> Str {
  @after else @before else panic("a place is in some revision")
}
