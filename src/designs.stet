// Finds the subassemblies whose old design still does for the new revision.
import ./places { Place }
import ./replacements { Replacements }
import ./revision { Revision }
import ./units { Units }

// For each new subassembly that's paired and unchanged, gives its old number.
pub fn unchanged(
  before: Revision,
  after: Revision,
  places: [Place],
  replacements: Replacements,
  units: Units,
) -> Map<Text, Text> {
  claim every number, old_number in result { not replacements.forbids(old_number, number) }

  var partners = Map<Text, Text>(), found = Map<Text, Text>()
  for place in places {
    if place.before is some(old_number) and place.after is some(number) {
      partners[number] = old_number
    }
  }

  for number in after.bottom_up {
    old_number = partners.get(number) else continue
    if not replacements.forbids(old_number, number)
        and not units.differ(old_number, number)
        and has_same_contents(before, after, old_number, number, found) {
      found[number] = old_number
    }
  }

  found
}

// No two numbers stand for the same old one, so if the sizes agree then no old line is left over.
fn has_same_contents(
  before: Revision,
  after: Revision,
  old_assembly: Str,
  new_assembly: Str,
  old_numbers: Map<Text, Text>,
) -> Bool {
  old_contents = before.assemblies[old_assembly]
  new_contents = after.assemblies[new_assembly]
  old_contents.size == new_contents.size and new_contents.all((number, quantity) => {
    if after.is_assembly(number) {
      old_numbers.get(number) is some(old_number) and old_contents.get(old_number) == quantity
    } else {
      not before.is_assembly(number) and old_contents.get(number) == quantity
    }
  })
}
