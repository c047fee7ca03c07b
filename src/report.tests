import ./comparison { compare }
import ./examples { revision_of }

fn compared(before: Str, after: Str) -> Comparison {
  compare(revision_of(before), revision_of(after))
}

fn structure(before: Str, after: Str) -> List<Text> { structural_changes(compared(before, after)) }

test "identical revisions" {
  expect render(compared("T: A; A: P", "A: P; T: A")) == """
    T -> T

    Structural changes
      (none)

    Net change per finished unit
      (none)

    No longer needed
      (none)

    """
}

test "a move, and a part that's shared out among several assemblies" {
  expect structure("T: A B P*8 Q; A: X; B: Y", "T: A B; A: X P*5 Q; B: Y P*3")
    == ["moved       1 Q from T to A", "split up    P from T: 5 to A, 3 to B"]
}

test "assemblies that come, go and change in number" {
  expect structure("T: A B; A: S; S: P; B: Q", "T: A*3 C; A: S; S: P; C: R") == [
    "added       +1 assembly C in T (0 -> 1)",
    "removed     -1 assembly B in T (1 -> 0)",
    "quantity    +2 assembly A in T (1 -> 3)",
  ]
}

test "fewer parts in each of more assemblies" {
  expect structure("T: A*2; A: P*4", "T: A*4; A: P*2")
    == ["quantity    +2 assembly A in T (2 -> 4)", "regrouped   P in A (2 x 4 -> 4 x 2)"]
}

test "a change between buying and building" {
  expect structure("T: A B; A: P", "T: A B; B: Q")[..2] == ["now bought  A", "now built   B"]
}

test "each net change is explained place by place" {
  expect net_changes(compared("T: A*2 P*6 Q; A: X", "T: A*3 Q*2; A: X P Q")) == [
    "P: -3 (6 -> 3)",
    "    -3 in T (6 -> 0), besides 3 moved out",
    "Q: +4 (1 -> 5)",
    "    +1 in T (1 -> 2)",
    "    +3 in A (0 -> 3 x 1)",
    "X: +1 (2 -> 3)",
    "    +1 in A (2 x 1 -> 3 x 1)",
  ]
}
