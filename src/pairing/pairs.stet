// Keeps the pairs that the searches find. Whatever they propose, no assembly is paired twice, and
// no pair is undone.
import ../places { Place }
import ../replacements { Replacements }
import ../revision { Revision }
import ./shapes { Catalog, Shape }

// One revision's assemblies, and the partners that they have so far.
pub type Roster {
  pub readonly revision: read Revision,
  pub readonly shapes: Map<Text, Shape>,  // In these, a part and its replacement count as the same.
  exact_shapes: Map<Text, Shape>,         // In these, only the very same parts do.
  pub readonly partners: Map<Text, Text> = Map(),
}
  claim every number: Text { @shapes.has(number) == @revision.assemblies.has(number) }

fn Roster.of(revision: Revision, replacements: Replacements, edit catalog: Catalog) -> Roster {
  claim identical(result.revision, revision) and result.partners.is_empty()

  Roster {
    revision,
    shapes: catalog.shapes_of(revision, part => replacements.family(part)),
    exact_shapes: catalog.shapes_of(revision, part => part),
  }
}

pub fn Roster.shape(self, number: Str, is_exact: Bool) -> Shape {
  if is_exact { @exact_shapes[number] } else { @shapes[number] }
}

// Whether it's an assembly with no partner yet.
pub fn Roster.is_free(self, number: Str) -> Bool {
  @shapes.has(number) and not @partners.has(number)
}

pub fn Roster.free(self) -> List<Text> {
  claim every number: Text {
    result.count(each => each == number) == Int(@is_free(number))
  }

  numbers = @shapes.keys().filter(number => @is_free(number))
  prove every number: Text { numbers.has(number) == @is_free(number) }
  prove numbers.all_distinct(number => number)
  prove every number: Text {
    numbers.count(each => each == number) == Int(numbers.has(number))
  }

  numbers.sorted()
}

pub type Pairs {
  pub readonly before: Roster,
  pub readonly after: Roster,
  pub readonly catalog: Catalog,
}
  claim every old_number: Text {
    every new_number: Text {
      (@before.partners.get(old_number) == new_number)
        == (@after.partners.get(new_number) == old_number)
    }
  }
  claim every number: Text {
    if @before.partners.has(number) { @before.shapes.has(number) }
  }
  claim every number: Text {
    if @after.partners.has(number) { @after.shapes.has(number) }
  }

// Has no pairs yet.
pub fn Pairs.of(before: Revision, after: Revision, replacements: Replacements) -> Pairs {
  var catalog = Catalog.new()
  old_roster = Roster.of(before, replacements, edit catalog)
  new_roster = Roster.of(after, replacements, edit catalog)
  Pairs { before: old_roster, after: new_roster, catalog }
}

// The old and new numbers of all but the first `count` pairs that were made. A Map keeps its
// entries in the order that they were added, and no pair is ever removed, so those are its last
// entries.
pub fn Pairs.made_after(self, count: Int) -> List<(Text, Text)> {
  made = @before.partners
  List.filled_by(made.size - count, at => (made.key_at(count + at), made.value_at(count + at)))
}

pub fn Pairs.places(self) -> List<Place> {
  claim every number: Text {
    result.count(place => place.before == number) == Int(@before.shapes.has(number))
      and result.count(place => place.after == number) == Int(@after.shapes.has(number))
  }

  spec order = @before.revision.bottom_up
  prove every number: Text {
    order.count(each => each == number) == Int(order.has(number))
  } by {
    occurs_once(order, number)
  }

  continued = @before.revision.bottom_up.map(number => Place {
    before: number,
    after: @before.partners.get(number),
  })

  prove every number: Text {
    continued.count(place => place.before == number) == order.count(each => each == number)
  }

  prove every number: Text {
    if @after.partners.get(number) is some(partner) {
      continued.count(place => place.after == number) == order.count(each => each == partner)
    } else {
      continued.count(place => place.after == number) == 0
    }
  }

  free = @after.free()
  added = free.map(number => Place { before: none, after: number })
  prove every number: Text {
    added.count(place => place.after == number) == free.count(each => each == number)
  }

  prove every number: Text { added.count(place => place.before == number) == 0 }
  continued + added
}

proof fn occurs_once(numbers: [Text], number: Text) {
  require numbers.all_distinct(each => each)
  claim numbers.count(each => each == number) == Int(numbers.has(number))
}

// Does nothing unless both are assemblies without a partner.
pub fn Pairs.add_if_free(edit self, old_number: Str, new_number: Str) {
  if not (@before.is_free(old_number) and @after.is_free(new_number)) { return }
  @before.partners[old_number] = new_number
  @after.partners[new_number] = old_number
}
