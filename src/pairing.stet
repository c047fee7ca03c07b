// Decides which assembly of the new revision continues which of the old. The pairing shapes how a
// change is described, but any pairing gives the same net change.
import ./replacements { Replacements }
import ./revision { Revision }

// An assembly, with its number in each revision that has it.
pub data Place { before: Text?, after: Text? }

pub type PlaceId = Size  // A position in the list of places.

pub const product: PlaceId = 0

// The assembly's latest number.
pub fn Place.number(self) -> Str {
  @after else @before else panic("a place is in some revision")
}

// Returns a place for each assembly of either revision. The first is the finished product, and the
// rest are in order of their numbers, so that the order of a file's rows makes no difference.
pub fn pair_assemblies(
  before: Revision,
  after: Revision,
  replacements: Replacements,
) -> List<Place> {
  var shapes = Map<Outline, Shape>()
  var pairs = Pairs {
    before: Side.of(before, replacements, edit shapes),
    after: Side.of(after, replacements, edit shapes),
  }

  // The strongest evidence comes first.
  pairs.add_if_free(before.product, after.product)
  pairs.add_unchanged()
  pairs.add_renumbered_copies()
  pairs.add_by_number_alone(replacements)

  var places = before.bottom_up.map(number => Place {
    before: number,
    after: pairs.before.partners.get(number),
  })

  places.append(pairs.after.free().map(number => Place { before: none, after: number }))
  places.sort_by(place => (place.before != before.product, place.number(), place.after is none))
  places
}

// Two assemblies have the same shape if they hold the same quantities of the same parts at every
// level, whatever their subassemblies are numbered. A part and its replacement count as the same.
type Shape = Size

// An assembly's lines in order, each with a part's family or a subassembly's shape, and a quantity.
type Outline = List<(Text, Int, Text)>

// One revision's assemblies, and the partners that they have so far.
type Side { revision: read Revision, shapes: Map<Text, Shape>, partners: Map<Text, Text> = Map() }

fn Side.of(
  revision: Revision,
  replacements: Replacements,
  edit known: Map<Outline, Shape>,
) -> Side {
  var shapes = Map<Text, Shape>()
  for assembly in revision.bottom_up {
    outline = revision.assemblies[assembly].map((number, quantity) => {
      if shapes.get(number) is some(shape) { return ("", Int(shape), quantity.text()) }
      (replacements.family(number), -1, quantity.text())
    })

    shapes[assembly] = known.get_or_insert(outline.sorted(), known.size)
  }

  Side { revision, shapes }
}

fn Side.is_free(self, number: Str) -> Bool { @shapes.has(number) and not @partners.has(number) }

fn Side.free(self) -> List<Text> { @shapes.keys().filter(number => @is_free(number)).sorted() }

fn Side.free_inside(self, assembly: Str) -> List<Text> {
  contents = @revision.assemblies[assembly]
  contents.keys()
    .filter(number => @is_free(number))
    .sorted_by(number => (contents[number].text(), copy number))
}

type Pairs { before: Side, after: Side }

// Does nothing unless both are assemblies without a partner.
fn Pairs.add_if_free(edit self, old_number: Str, new_number: Str) {
  if not (@before.is_free(old_number) and @after.is_free(new_number)) { return }
  @before.partners[old_number] = new_number
  @after.partners[new_number] = old_number
}

fn Pairs.add_unchanged(edit self) {
  for number in @before.free() {
    if @after.shapes.get(number) == @before.shapes[number] { @add_if_free(number, number) }
  }
}

// Several assemblies may have one shape, so look inside the pairs that are known before looking
// across the product. Each new pair is looked inside in its turn.
fn Pairs.add_renumbered_copies(edit self) {
  var done = 0
  while done < @before.partners.size {
    @add_same_shapes(
      @before.free_inside(@before.partners.key_at(done)),
      @after.free_inside(@before.partners.value_at(done)),
    )
    done += 1
  }

  @add_same_shapes(@before.free(), @after.free())
}

fn Pairs.add_same_shapes(edit self, old_numbers: [Text], new_numbers: [Text]) {
  var waiting = new_numbers.reversed().group_by(number => @after.shapes[number])
  for number in old_numbers {
    edit candidates = waiting.get(@before.shapes[number]) else continue
    if candidates.pop() is some(partner) { @add_if_free(number, partner) }
  }
}

fn Pairs.add_by_number_alone(edit self, replacements: Replacements) {
  for number in @before.free() { @add_if_free(number, number) }
  for number in @before.free() {
    for successor in replacements.successors(number) { @add_if_free(number, successor) }
  }
}
