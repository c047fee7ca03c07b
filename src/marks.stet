// The `make_buy` column, by which a parts list says that a subassembly is bought whole.
import ./sheet { Sheet }

pub type Choice = make | buy

// What a row says of its part or subassembly. It holds for that number throughout the list.
pub data Mark { number: Text, choice: Choice, line: Int }

// The current row's choice, or none if its cell is empty.
pub fn choice_in(rows: Sheet) -> Choice? {
  written = rows.cell("make_buy")
  if written.is_empty() { return none }
  if Choice.from_name(written.lower_ascii()) is some(choice) { return choice }
  fail rows.mistake("expected make or buy in the column \"make_buy\", but found \"{written}\"")
}

pub fn bought(marks: [Mark]) -> Set<Text> {
  claim every number: Text {
    result.has(number) == marks.any(mark => mark.number == number and mark.choice == :buy)
  }

  var numbers = Set<Text>()
  for mark in marks {
    if mark.choice == :buy { numbers.add(mark.number) }
  }

  numbers
}

pub data Conflict { file: Text, first: Mark, second: Mark }

pub Conflict is Shown {
  fn text(self) -> Text {
    "{@file}: line {@second.line}: {@second.number} is marked {@second.choice.name}, "
      + "but {@first.choice.name} on line {@first.line}"
  }
}

pub spec fn agree(marks: [Mark]) -> Bool {
  every a in marks {
    every b in marks { not clash(a, b) }
  }
}

spec fn clash(a: Mark, b: Mark) -> Bool { a.number == b.number and a.choice != b.choice }

// Refuses a list that marks one number both ways.
pub fn check(file: Str, marks: [Mark]) {
  claim succeeds == agree(marks)
  claim if fails Conflict { first, second, .. } {
    marks.has(first) and marks.has(second) and clash(first, second)
  }

  var firsts = Map<Text, Size>()
  for at, mark in marks {
    invariant every number, first in firsts { first < at and marks[first].number == number }
    invariant every done in marks[..at] {
      firsts.get(done.number) is some(first) and not clash(marks[first], done)
    }

    first = marks[firsts.get_or_insert(mark.number, at)]
    if first.choice != mark.choice { fail Conflict { file, first, second: mark } }
  }
}
