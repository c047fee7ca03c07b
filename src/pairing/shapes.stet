// Gives each assembly a shape, so that finding its copies takes only a comparison of two Shapes.
import ../revision { Revision }

// Two assemblies have the same shape if they hold the same quantities of the same parts at every
// level, whatever their subassemblies are numbered.
pub type Shape = Size

// How many levels of subassemblies there are below an assembly. It's the same for all its copies.
pub type Height = Int

data PartLine { number: Text, quantity: Text }
data SubassemblyLine { shape: Shape, quantity: Text }

PartLine is Ordered
SubassemblyLine is Ordered

// An assembly's lines. They're sorted, so that the order of its rows makes no difference.
data Outline { parts: List<PartLine> = [], subassemblies: List<SubassemblyLine> = [] }

// The shapes that have been seen, each of which is a position in the map. Shapes can only be
// compared if they came from one catalog.
pub type Catalog { heights: Map<Outline, Height> }

pub fn Catalog.new() -> Catalog { Catalog { heights: Map() } }

pub fn Catalog.height(self, shape: Shape) -> Height { @heights.value_at(shape) }

// Two parts count as the same if `counted_as` gives them one number.
pub fn Catalog.shapes_of(
  edit self,
  revision: Revision,
  counted_as: fn(Text) -> Text,
) -> Map<Text, Shape> {
  claim every number: Text { result.has(number) == revision.assemblies.has(number) }

  var shapes = Map<Text, Shape>()
  for at, assembly in revision.bottom_up {
    invariant every number: Text { shapes.has(number) == revision.bottom_up[..at].has(number) }

    var outline = Outline {}
    for number, quantity in revision.assemblies[assembly] {
      if shapes.get(number) is some(shape) {
        outline.subassemblies.push(SubassemblyLine { shape, quantity: quantity.text() })
      } else {
        outline.parts.push(PartLine { number: counted_as(number), quantity: quantity.text() })
      }
    }

    shapes[assembly] = @shape_of(outline)
  }

  shapes
}

fn Catalog.shape_of(edit self, take outline: Outline) -> Shape {
  outline.parts.sort()
  outline.subassemblies.sort()
  var height = 0
  for line in outline.subassemblies { height = max(height, @height(line.shape) + 1) }
  @heights.position_or_insert(outline, height)
}
