// Nothing is converted, so a number's amounts are only added and compared if they're in one unit.

// The unit that a row gives its part or subassembly, as it's written there.
pub data Mention { number: Text, unit: Text, file: Text, line: Int }

pub data Conflict { first: Mention, second: Mention }

pub Conflict is Shown {
  fn text(self) -> Text {
    "{@second.file}: line {@second.line}: {@second.number} has the unit \"{@second.unit}\", "
      + "but \"{@first.unit}\" on line {@first.line} of {@first.file}"
  }
}

pub spec fn agree(mentions: [Mention]) -> Bool {
  every a in mentions {
    every b in mentions { not clash(a, b) }
  }
}

spec fn clash(a: Mention, b: Mention) -> Bool {
  a.number == b.number and a.unit.lower_ascii() != b.unit.lower_ascii()
}

// The one unit of each number that has any.
pub type Units { mentions: List<Mention>, firsts: Map<Text, Size> }

// The unit as it was first written. It's empty if the number has none.
pub fn Units.of(self, number: Str) -> Str {
  first = @firsts.get(number) else return ""
  @mentions[first].unit
}

// A number with no unit agrees with any other.
pub fn Units.differ(self, a: Str, b: Str) -> Bool {
  (first, second) = (@of(a), @of(b))
  not first.is_empty() and not second.is_empty() and first.lower_ascii() != second.lower_ascii()
}

pub fn check(take mentions: List<Mention>) -> Units {
  claim succeeds == agree(old mentions)
  claim if fails Conflict { first, second } {
    (old mentions).has(first) and (old mentions).has(second) and clash(first, second)
  }

  var firsts = Map<Text, Size>()
  for at, mention in mentions {
    invariant every number, first in firsts { first < at and mentions[first].number == number }
    invariant every done in mentions[..at] {
      firsts.get(done.number) is some(first) and not clash(mentions[first], done)
    }

    first = mentions[firsts.get_or_insert(mention.number, at)]
    if first.unit.lower_ascii() != mention.unit.lower_ascii() {
      fail Conflict { first, second: mention }
    }
  }

  Units { mentions, firsts }
}
