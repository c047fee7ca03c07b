import ./testing/outlines { compared }

// The assemblies that don't keep their numbers, as in "OLD>NEW", "GONE>" and ">ADDED".
fn paired(before: Str, after: Str, replaced: Str = "") -> Text {
  compared(before, after, replaced).places
    .filter(place => place.before != place.after)
    .map(place => "{place.before else ""}>{place.after else ""}")
    .join(" ")
}

test "the products are paired, whatever they hold" { expect paired("T: P", "U: Q") == "T>U" }

test "assemblies are recognized under new numbers at every level" {
  expect paired("T: A B; A: S P; B: Q; S: R*2", "T: X Y; Y: Z P; X: Q; Z: R*2") == "B>X A>Y S>Z"
}

test "contents count for more than numbers" {
  expect paired("T: A B; A: P S1 S2; B: Q S1 S2", "T: A B; B: P S1 S2; A: Q S1 S2") == "B>A A>B"
}

test "quantities tell variants apart" {
  expect paired("T: A B; A: P*2; B: P*6", "T: X Y; X: P*6; Y: P*2") == "B>X A>Y"
}

test "identical assemblies are told apart by where they are" {
  expect paired("T: L R; L: A X; R: B Y; A: P; B: P", "T: L R; L: D X; R: C Y; C: P; D: P")
    == "B>C A>D"
}

test "where they are still counts if their holders were renumbered, with a part replaced" {
  before = "T: L R; L: A X; R: B Y; A: P; B: P"
  after = "T: L2 R2; L2: D X2; R2: C Y2; C: P; D: P"
  expect paired(before, after, "X>X2 Y>Y2") == "B>C A>D L>L2 R>R2"
}

test "where they are decides between two rows of the table" {
  expect paired("T: L R; L: A X; R: B Y; A: P; B: P", "T: L R; L: X; R: C Y; C: P", "A>C B>C")
    == "A> B>C"
}

test "a replaced part still identifies its assembly" {
  expect paired("T: A; A: P", "T: B; B: Q") == "A> >B"
  expect paired("T: A; A: P", "T: B; B: Q", "P>Q") == "A>B"
}

test "with nothing in common, the number or the table decides" {
  expect paired("T: A; A: P", "T: A; A: Q") == ""
  expect paired("T: A; A: P", "T: B; B: Q", "A>B") == "A>B"
}

test "a renumbered assembly may be edited, if more than half of it is the same" {
  expect paired("T: A; A: P Q R", "T: B; B: P Q S") == "A>B"
  expect paired("T: A; A: P SCREW", "T: B; B: Q SCREW") == "A> >B"
}

test "the most alike are paired first, and the other takes its second choice" {
  expect paired("T: A B; A: P Q R S1; B: P Q R S2 S3", "T: X Y; X: P Q R S2 S3 S4; Y: P Q S1 Z1 Z2")
    == "B>X A>Y"
  expect paired("T: A B; A: P Q R S; B: P Q R S Z", "T: X Y; X: P Q R S Z Z1; Y: P Q S Z2 Z3")
    == "B>X A>Y"
}

test "an assembly isn't confused with its main subassembly" {
  expect paired("T: A; A: S X; S: P Q R", "T: B; B: C Y; C: P Q R X") == "A>B S>C"
}

test "an edited assembly keeps its number, even beside a copy of what it was" {
  expect paired("T: A; A: P Q R", "T: A B; A: P Q R S; B: P Q R") == ">B"
}

test "an assembly keeps its number when its contents are grouped or its bulk moves away" {
  expect paired("T: A; A: P Q R S", "T: A; A: B C; B: P Q R; C: S") == ">B >C"
  expect paired("T: A B; A: S X; B: Y; S: P Q R Z", "T: A B; A: X; B: S Y; S: P Q R Z") == ""
}

test "a reused number doesn't hold an edited assembly back" {
  expect paired("T: A; A: P Q R", "T: A B; A: X Y; B: P Q R S") == ">A A>B"
}

test "an assembly that absorbs another keeps its own number" {
  expect paired("T: A B; A: BAR CORK BOLT; B: LEVER CABLE", "T: A; A: BAR GRIP LEVER CABLE BELL")
    == "B>"
}

test "one shared screw doesn't tie a reused number to its old assembly" {
  expect paired("T: A; A: P Q R SCREW", "T: A B; A: X Y Z SCREW; B: P Q R S SCREW") == ">A A>B"
}

test "cables that each grow to the next one's old length keep their numbers" {
  expect paired(
    "T: A B C D; A: PLUG WIRE*1; B: PLUG WIRE*2; C: PLUG WIRE*3; D: PLUG WIRE*4",
    "T: A B C D; A: PLUG WIRE*2; B: PLUG WIRE*3; C: PLUG WIRE*4; D: PLUG WIRE*5",
  ) == ""
}

test "the table doesn't make two assemblies that were only renumbered look the same" {
  expect paired("T: A B; A: P; B: Q", "T: X Y; Y: P; X: Q", "P>Q") == "B>X A>Y"
}

test "the table decides between assemblies that their contents don't tell apart" {
  before = "T: A B; A: P Q R; B: P Q R"
  after = each("T: X Y; X: P Q R; Y: P Q R", "T: X Y; X: P Q R S; Y: P Q R S")
  expect paired(before, after, "A>Y B>X") == "B>X A>Y"
}
