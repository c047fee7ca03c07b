// Names an assembly across both revisions, once they have been paired.

// An assembly, with its number in each revision that has it.
pub data Place { before: Text?, after: Text? }

pub type PlaceId = Size  // A position in the list of places.

pub const product: PlaceId = 0

// The assembly's latest number.
pub fn Place.number(self) -> Str {
  @after else @before else panic("a place is in some revision")
}
