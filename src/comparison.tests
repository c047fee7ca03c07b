import ./testing/outlines { compared }

fn unneeded(before: Str, after: Str) -> List<Item> {
  compared(before, after).no_longer_needed().map(account => account.item)
}

// Every move and change, as in "4 BOLT A>B" and "+2 BOLT A".
fn effects(before: Str, after: Str) -> List<Text> {
  comparison = compared(before, after)
  names = comparison.places.map(place => copy place.number())
  comparison.accounts.flat_map(account => {
    item = match account.item {
      :part(number) => number
      :assembly(place) => names[place]
    }

    account.moves.map(move => "{move.amount} {item} {names[move.source]}>{names[move.target]}")
      + account.changes.map(change => "{change.amount.signed()} {item} {names[change.row.place]}")
  })
}

test "a move is measured per finished unit" {
  expect effects("T: A*2 B; A: X P*2; B: Y", "T: A*2 B; A: X; B: Y P*4") == ["4 P A>B"]
  expect effects("T: A*2 B; A: X P*2; B: Y", "T: A*2 B; A: X; B: Y P*2") == ["2 P A>B", "-2 P A"]
  expect effects("T: A P*0.5; A: X", "T: A; A: X P*0.75") == ["0.5 P T>A", "+0.25 P A"]
}

test "a subassembly moves as a whole" {
  expect effects("T: A B; A: X S; B: Y; S: P Q", "T: A B; A: X; B: Y S; S: P Q") == ["1 S A>B"]
}

test "a loss goes to a gain of the same size" {
  expect effects(
    "T: A B C D; A: W P*4; B: X P*2; C: Y; D: Z",
    "T: A B C D; A: W; B: X; C: Y P*4; D: Z P*2",
  ) == ["4 P A>C", "2 P B>D"]
}

test "an edited line is a likelier move than one more of an assembly" {
  expect effects("T: A B C; A: P*4; B: X P*4; C: Y", "T: A*2 B C; A: P*4; B: X; C: Y P*4")
    == ["+1 A T", "4 P B>C", "+4 P A"]
}

test "a part that only moved, and an assembly, aren't purchase changes" {
  changed = compared("T: A P*2 Q; A: X", "T: A*2 Q*3; A: X*0.5 P").purchase_changes()
  expect changed.map(account => account.item) == [:part("Q")]
}

test "a part is no longer needed only if it's gone from everywhere" {
  expect unneeded("T: A P Q; A: P X", "T: A; A: P X") == [:part("Q")]
  expect unneeded("T: P Q*0", "T: P*0 X") == [:part("P")]
  expect unneeded("T: A; A: P", "T: P").is_empty()
}

test "a part that's now built is no longer bought, but is still needed" {
  expect effects("T: A", "T: A; A: P*2") == ["+1 A T", "-1 A T", "+2 P A"]
  expect unneeded("T: A", "T: A; A: P*2").is_empty()
}
