import ./testing/outlines { compared }

fn structure(before: Str, after: Str, replaced: Str = "") -> List<Text> {
  structural_changes(compared(before, after, replaced))
}

test "identical revisions" {
  expect render(compared("T: A; A: P", "A: P; T: A")) == """
    T -> T

    Structural changes
      (none)

    Net change per finished unit
      (none)

    No longer needed
      (none)

    """
}

test "a move, and a part that's shared out among several assemblies" {
  expect structure("T: A B P*8 Q; A: X; B: Y", "T: A B; A: X P*5 Q; B: Y P*3")
    == ["moved       1 Q from T to A", "divided     P from T: 5 to A, 3 to B"]
}

test "assemblies that come, go and change in number" {
  expect structure("T: A B; A: S; S: P; B: Q", "T: A*3 C; A: S; S: P; C: R") == [
    "added       +1 assembly C in T (0 -> 1)",
    "removed     -1 assembly B in T (1 -> 0)",
    "quantity    +2 assembly A in T (1 -> 3)",
  ]
}

test "fewer parts in each of more assemblies" {
  expect structure("T: A*2; A: P*4", "T: A*4; A: P*2")
    == ["quantity    +2 assembly A in T (2 -> 4)", "regrouped   P in A (2 x 4 -> 4 x 2)"]
}

test "a change between buying and building" {
  expect structure("T: A B; A: P", "T: A B; B: Q")[..2] == ["now bought  A", "now built   B"]
}

test "an assembly that's listed but not used isn't built" {
  expect structure("T: A P", "T: A*0 P; A: X").is_empty()
  expect structure("T: A*0 P; A: X", "T: A P").is_empty()
  expect unneeded_parts(compared("T: A P", "T: A*0 P; A: X")) == ["A"]
}

test "a part is still bought if all that's listed under it has a quantity of 0" {
  expect net_changes(compared("T: MOTOR", "T: MOTOR; MOTOR: DRAWING*0")).is_empty()
  expect net_changes(compared("T: MOTOR; MOTOR: DRAWING*0", "T: MOTOR*2; MOTOR: DRAWING*0"))
    == ["MOTOR: +1 (1 -> 2)", "    +1 in T (1 -> 2)"]
}

test "lines with a quantity of 0 don't hide a renumbering" {
  expect structure("T: A; A: P Q", "T: B; B: P Q W*0 X*0 Y*0 Z*0") == ["renumbered  A is now B"]
}

test "an assembly that stays in the list at 0 is renumbered, and not split" {
  expect structure("T: A*2; A: P*32 Q", "T: A*0 B*2; A: P*32 Q; B: P*32 Q")
    == ["renumbered  A is now B"]
}

test "a copy inside an unused option isn't taken for the renumbered assembly" {
  expect render(
    compared(
      "BIKE: WHL-100*2; WHL-100: SPOKE*32 RIM HUB",
      "BIKE: WHL-200*2 OPTION*0; WHL-200: SPOKE*36 RIM HUB; OPTION: WHL-ALT*2; "
        + "WHL-ALT: SPOKE*32 RIM HUB",
    )
  ) == """
    BIKE -> BIKE

    Structural changes
      renumbered  WHL-100 is now WHL-200

    Net change per finished unit
      SPOKE: +8 (64 -> 72)
          +8 in WHL-200 (was WHL-100) (2 x 32 -> 2 x 36)

    No longer needed
      (none)

    """
}

test "each net change is explained place by place" {
  expect net_changes(compared("T: A*2 P*6 Q; A: X", "T: A*3 Q*2; A: X P Q")) == [
    "P: -3 (6 -> 3)",
    "    -3 in T (6 -> 0), besides 3 moved out",
    "Q: +4 (1 -> 5)",
    "    +1 in T (1 -> 2)",
    "    +3 in A (0 -> 3 x 1)",
    "X: +1 (2 -> 3)",
    "    +1 in A (2 x 1 -> 3 x 1)",
  ]
}

test "a real cut isn't shown as a move because two counts changed too" {
  shelf = each("SHELF", "BIN")
  inside = "{shelf}: BOLT*4 BOARD; DRAWER: BOLT*4 TRAY"
  expect render(
    compared(
      "RACK: {shelf}*2 DRAWER BASE; {inside}; BASE: BOLT*10",
      "RACK: {shelf} DRAWER*2 BASE; {inside}; BASE: BOLT*7",
    )
  )
      .lines()
      .filter(line => line.contains("BOLT") or line.contains("BASE"))
    == [
      "  moved       4 BOLT from {shelf} to DRAWER",
      "  BOLT: -3 (22 -> 19)",
      "      -3 in BASE (10 -> 7)",
    ]
}

test "a substitution is named in every section" {
  swapped = compared("T: P*4", "T: Q*2", "P>Q")
  expect structural_changes(swapped) == ["replaced    4 P by 2 Q in T"]
  expect net_changes(swapped) == [
    "P: -4 (4 -> 0)",
    "    -4 in T (4 -> 0), replaced by Q",
    "Q: +2 (0 -> 2)",
    "    +2 in T (0 -> 2), replacing P",
  ]
  expect unneeded_parts(swapped) == ["P (replaced by Q)"]
}

test "a part that's replaced in one assembly may still be needed in another" {
  swapped = compared("T: A P; A: X P", "T: A P; A: X Q", "P>Q")
  expect structural_changes(swapped) == ["replaced    1 P by 1 Q in A"]
  expect unneeded_parts(swapped).is_empty()
}

test "several parts can replace one, and one can replace several" {
  expect structure("T: P", "T: Q R*2", "P>Q P>R") == ["replaced    1 P by 1 Q and 2 R in T"]
  expect structure("T: P Q", "T: R", "P>R Q>R") == ["replaced    1 P and 1 Q by 1 R in T"]
  expect structure("T: P Q", "T: R S", "P>R Q>S")
    == ["replaced    1 P by 1 R in T", "replaced    1 Q by 1 S in T"]
}

test "a substitution may cross assemblies, skip a number, or replace a whole assembly" {
  expect structure("T: A P; A: X", "T: A; A: X R", "P>Q Q>R")
    == ["replaced    1 P in T by 1 R in A"]
  expect structure("T: A; A: X", "T: KIT", "A>KIT")
    == ["removed     -1 assembly A in T (1 -> 0), replaced by KIT", "replaced    1 A by 1 KIT in T"]
}

test "a row of the table that wasn't acted on isn't reported" {
  expect structure("T: P Q", "T: Q", "P>Q").is_empty()
  expect structure("T: Q", "T: P", "P>Q").is_empty()
}

test "a move leaves a substituted line alone if another line will do" {
  expect structure("T: A B C; A: X P; B: Y; C: Z P", "T: A B C; A: X Q; B: Y P; C: Z", "P>Q")
    == ["moved       1 P from C to B", "replaced    1 P by 1 Q in A"]
}

test "a renumbered assembly goes by both numbers" {
  expect structure("T: A B; A: P; B: Q", "U: B; B: Q C; C: P")
    == ["renumbered  A is now C", "moved       1 assembly C (was A) from U to B"]
}

test "a number that's reused says which assembly it means" {
  expect structure("T: A; A: P", "T: A B; A: Q; B: P")
    == ["renumbered  A is now B", "added       +1 assembly A (new) in T (0 -> 1)"]
}

test "a split and a merge" {
  whole = "T: A; A: P Q"
  pieces = "T: A B; A: P; B: Q"
  expect structure(whole, pieces) == [
    "split       A into A and B",
    "added       +1 assembly B in T (0 -> 1)",
    "moved       1 Q from A to B",
  ]
  expect structure(pieces, whole) == [
    "merged      A and B into A",
    "removed     -1 assembly B in T (1 -> 0)",
    "moved       1 Q from B to A",
  ]
}
