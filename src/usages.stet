// Lays the two revisions side by side, with a row for each item in each assembly that uses it.
part proofs/usages

import ./account { Item, Row, Usage, are_in_order }
import ./places { Place, PlaceId }
import ./revision { Revision }

// Assemblies come before parts, and each are in order of their numbers.
pub fn rows_by_item(before: Revision, after: Revision, places: [Place]) -> List<(Item, List<Row>)> {
  claim every entry in result { are_in_order(entry.1) }

  // No line is dropped or counted twice, whichever assemblies are paired.
  claim result.all_distinct(entry => entry.0)
  claim every number: Text {
    if before.buys(number) != 0 or after.buys(number) != 0 {
      any entry in result { entry.0 == :part(number) }
    }
  }

  claim every entry in result {
    if entry.0 is :part(number) {
      entry.1.sum(row => row.before.value()) == before.buys(number)
        and entry.1.sum(row => row.after.value()) == after.buys(number)
    }
  }

  var rows = Rows {}
  rows.add_revision(:before, before, positions(places.map(place => place.before)))
  rows.add_revision(:after, after, positions(places.map(place => place.after)))
  var items = rows.listed()
  spec unsorted = items
  items.sort_by(((item, _)) => match item {
    :assembly(place) => (place, "")
    :part(number) => (places.size, number[..])
  })

  proof permutation_distinct(items, unsorted, entry => entry.0)
  proof permutation_has_same_items(items, unsorted)
  items
}

// Returns each assembly's place, given each place's number in one revision.
fn positions(numbers: [Text?]) -> Map<Text, PlaceId> {
  claim are_different(result)

  var place_of = Map<Text, PlaceId>()
  for place, number in numbers {
    invariant every assembly, its_place in place_of {
      numbers.get(its_place) is some(some(there)) and there == assembly
    }

    if number is some(assembly) { place_of[assembly] = place }
  }

  place_of
}

type Side = before | after

type Rows { by_item: Map<Item, Map<PlaceId, Row>> = Map() }
  claim every _, by_place in @by_item { are_by_place(by_place) }

fn Rows.add_revision(edit self, side: Side, revision: Revision, place_of: Map<Text, PlaceId>) {
  proved require are_different(place_of)
  proved require every number: Text {
    every place: PlaceId { @amount(side, :part(number), place) == 0 }
  }

  claim @is_same_apart_from(side, old self)
  claim every number: Text {
    @total(side, :part(number)) == (old self).total(side, :part(number)) + revision.buys(number)
  }

  for at, assembly in revision.bottom_up {
    invariant @is_same_apart_from(side, old self)
    invariant every later in at..revision.bottom_up.size {
      if place_of.get(revision.bottom_up[later]) is some(place) {
        every number: Text { @amount(side, :part(number), place) == 0 }
      }
    }

    invariant every number: Text {
      if not revision.assemblies.has(number) {
        @total(side, :part(number))
          == (old self).total(side, :part(number))
            + revision.bottom_up[..at].sum(user => revision.share(user, number))
      } else {
        @total(side, :part(number)) == (old self).total(side, :part(number))
      }
    }

    @add_assembly(side, revision, assembly, place_of)
  }
}

// Adds the lines of one assembly that a finished unit uses.
fn Rows.add_assembly(
  edit self,
  side: Side,
  revision: Revision,
  assembly: Text,
  place_of: Map<Text, PlaceId>,
) {
  proved require if place_of.get(assembly) is some(place) {
    every number: Text { @amount(side, :part(number), place) == 0 }
  }

  claim @is_same_apart_from(side, old self)
  claim every number: Text {
    every other: PlaceId {
      place_of.get(assembly) == some(other)
        or @amount(side, :part(number), other) == (old self).amount(side, :part(number), other)
    }
  }

  claim every number: Text {
    @total(side, :part(number))
      == (old self).total(side, :part(number))
        + if revision.assemblies.has(number) { 0 } else { revision.share(assembly, number) }
  }

  place = place_of[assembly]
  count = revision.total(assembly)
  contents = revision.assemblies[assembly]
  for number, each in contents {
    invariant @is_same_apart_from(side, old self)
    invariant every part: Text {
      every other: PlaceId {
        (other == place and not _rest.has(part))
          or @amount(side, :part(part), other) == (old self).amount(side, :part(part), other)
      }
    }

    invariant every part: Text {
      @total(side, :part(part))
        == (old self).total(side, :part(part))
          + if revision.assemblies.has(part) or _rest.has(part) {
            0
          } else {
            revision.share(assembly, part)
          }
    }

    item: Item = if revision.is_assembly(number) {
      :assembly(place_of[number])
    } else {
      :part(number)
    }

    @put(side, item, place, Usage { count: copy count, each })
  }
}

fn Rows.put(edit self, side: Side, item: Item, place: PlaceId, take usage: Usage) {
  claim @is_same_apart_from(side, old self)
  claim every other: Item {
    every elsewhere: PlaceId {
      (other == item and elsewhere == place)
        or @amount(side, other, elsewhere) == (old self).amount(side, other, elsewhere)
    }
  }

  claim every other: Item {
    @total(side, other)
      == (old self).total(side, other)
        + if other == item { (old usage).value() - (old self).amount(side, item, place) } else { 0 }
  }

  put_usage(edit @by_item.get_or_insert(item, Map()), side, place, usage)
}

fn put_usage(edit rows: Map<PlaceId, Row>, side: Side, place: PlaceId, take usage: Usage) {
  claim if are_by_place(old rows) { are_by_place(rows) }
  claim every its_side: Side {
    every its_place: PlaceId {
      (its_side == side and its_place == place)
        or amount_in(rows, its_side, its_place) == amount_in(old rows, its_side, its_place)
    }
  }

  claim every its_side: Side {
    total_in(rows, its_side)
      == total_in(old rows, its_side)
        + if its_side == side { (old usage).value() - amount_in(old rows, side, place) } else { 0 }
  }

  edit row = rows.get_or_insert(place, Row { place })
  match side {
    :before => row.before = usage
    :after => row.after = usage
  }
}

fn Rows.listed(self) -> List<(Item, List<Row>)> {
  claim result.all_distinct(entry => entry.0)
  claim every item: Item {
    if @by_item.has(item) {
      any entry in result { entry.0 == item }
    }
  }

  claim every entry in result {
    are_in_order(entry.1)
      and entry.1.sum(row => row.before.value()) == @total(:before, entry.0)
      and entry.1.sum(row => row.after.value()) == @total(:after, entry.0)
  }

  @by_item.map((item, by_place) => (copy item, in_place_order(by_place)))
}

fn in_place_order(rows: Map<PlaceId, Row>) -> List<Row> {
  claim if are_by_place(rows) { are_in_order(result) }
  claim result.sum(row => row.before.value()) == rows.values().sum(row => amount_on(:before, row))
  claim result.sum(row => row.after.value()) == rows.values().sum(row => amount_on(:after, row))

  sorted = rows.values().sorted_by(row => row.place)
  sorted
}
