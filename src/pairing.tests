import ./examples { compared }

// The assemblies that don't keep their numbers, as in "OLD>NEW", "GONE>" and ">ADDED".
fn paired(before: Str, after: Str, replaced: Str = "") -> Text {
  compared(before, after, replaced).places
    .filter(place => place.before != place.after)
    .map(place => "{place.before else ""}>{place.after else ""}")
    .join(" ")
}

test "the products are paired, whatever they hold" { expect paired("T: P", "U: Q") == "T>U" }

test "assemblies are recognized under new numbers at every level" {
  expect paired("T: A B; A: S P; B: Q; S: R*2", "T: X Y; Y: Z P; X: Q; Z: R*2") == "B>X A>Y S>Z"
}

test "contents count for more than numbers" {
  expect paired("T: A B; A: P S1 S2; B: Q S1 S2", "T: A B; B: P S1 S2; A: Q S1 S2") == "B>A A>B"
}

test "quantities tell variants apart" {
  expect paired("T: A B; A: P*2; B: P*6", "T: X Y; X: P*6; Y: P*2") == "B>X A>Y"
}

test "identical assemblies are told apart by where they are" {
  expect paired("T: L R; L: A X; R: B Y; A: P; B: P", "T: L R; L: D X; R: C Y; C: P; D: P")
    == "B>C A>D"
}

test "a replaced part still identifies its assembly" {
  expect paired("T: A; A: P", "T: B; B: Q") == "A> >B"
  expect paired("T: A; A: P", "T: B; B: Q", "P>Q") == "A>B"
}

test "with nothing in common, the number or the table decides" {
  expect paired("T: A; A: P", "T: A; A: Q") == ""
  expect paired("T: A; A: P", "T: B; B: Q", "A>B") == "A>B"
}
