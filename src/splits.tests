import ./testing/outlines { compared }

fn described(splits: [Split]) -> Text {
  splits.map(split => "{split.whole}={split.pieces.join("+")}").join(" ")
}

// Also checks that the opposite change is the same merge.
fn splits(before: Str, after: Str) -> Text {
  found = find_splits(compared(before, after))
  expect find_merges(compared(after, before)) == found
  described(found)
}

test "an assembly is split into new ones" {
  expect splits("T: A; A: P Q R S", "T: B C; B: P Q; C: R S") == "A=B+C"
  expect splits("T: A; A: P Q R", "T: B C D; B: P; C: Q; D: R") == "A=B+C+D"
  expect splits("T: A; A: P Q R S", "T: A; A: B C; B: P Q; C: R S") == "A=B+C"
}

test "one piece may keep the number" {
  expect splits("T: A; A: P Q R S", "T: A B; A: P Q; B: R S") == "A=A+B"
}

test "a line with a quantity of 0 doesn't put a piece inside the whole" {
  expect splits("T: A; A: P Q R S", "T: A B; A: P Q B*0; B: R S") == "A=A+B"
}

test "two of an assembly become one each of two" {
  expect splits("T: W*2; W: P Q R", "T: F B; F: P Q R; B: P Q R COG") == "W=B+F"
}

test "a piece's parts may be replaced on the way" {
  expect described(find_splits(compared("T: A; A: P Q R S", "T: A B; A: P Q; B: R Z", "S>Z")))
    == "A=A+B"
}

test "two splits aren't mixed up by the fasteners that they share" {
  expect splits(
    "T: DOOR LID; DOOR: D1 D2 D3 LOCK SCREW*4 NUT*4; LID: L1 L2 L3 PIN SCREW*4 NUT*4",
    "T: DOOR LID X Y; DOOR: D1 D2 D3; X: LOCK SCREW*4 NUT*4; LID: L1 L2 L3; Y: PIN SCREW*4 NUT*4",
  ) == "DOOR=DOOR+X LID=LID+Y"
}

test "a move, a grouping or a borrowed screw isn't a split" {
  expect splits("T: A B; A: P Q; B: R", "T: A B; A: P; B: R Q") == ""
  expect splits("T: A; A: P Q R", "T: A; A: P B; B: C; C: Q R") == ""
  expect splits("T: A; A: P SCREW", "T: A B; A: P; B: MOTOR SCREW") == ""
}
