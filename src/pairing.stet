// Decides which assembly of the new revision continues which of the old, by running the searches in
// pairing/. Any pairing gives the report the same net change, and only alters how it's described.
// But pairing decides what a plan buys and cancels, since an old subassembly's stock and orders
// only serve the one that it's paired with (designs.stet).
import ./pairing/copies
import ./pairing/kept_numbers
import ./pairing/likeness
import ./pairing/pairs { Pairs }
import ./places { Place }
import ./replacements { Replacements }
import ./revision { Revision }

// Returns a place for each assembly of either revision. The first is the finished product, and the
// rest are in order of their numbers, so that the order of a file's rows makes no difference.
pub fn pair_assemblies(
  before: Revision,
  after: Revision,
  replacements: Replacements,
) -> List<Place> {
  // However the guesses go, no assembly is left out or paired twice.
  claim every number: Text {
    result.count(place => place.before == number) == Int(before.assemblies.has(number))
      and result.count(place => place.after == number) == Int(after.assemblies.has(number))
  }

  // Only the assemblies that their revisions use have a place, so no other is paired.
  claim every number: Text {
    (before.needs(number) > 0 or result.count(place => place.before == number) == 0)
      and (after.needs(number) > 0 or result.count(place => place.after == number) == 0)
  }

  var pairs = Pairs.of(before, after, replacements)

  // The strongest evidence comes first.
  pairs.add_if_free(before.product, after.product)
  add_unchanged(edit pairs)
  kept_numbers.add_pairs(edit pairs, replacements)
  copies.add_pairs(edit pairs, replacements)
  likeness.add_pairs(edit pairs, replacements)
  add_by_number_alone(edit pairs, replacements)

  var places = pairs.places()
  places.sort_by(place => (place.before != before.product, place.number(), place.after is none))
  places
}

fn add_unchanged(edit pairs: Pairs) {
  for number in pairs.before.free() {
    if pairs.after.shapes.get(number) == pairs.before.shapes[number] {
      pairs.add_if_free(number, number)
    }
  }
}

fn add_by_number_alone(edit pairs: Pairs, replacements: Replacements) {
  for number in pairs.before.free() { pairs.add_if_free(number, number) }
  for number in pairs.before.free() {
    for successor in replacements.successors(number) { pairs.add_if_free(number, successor) }
  }
}
