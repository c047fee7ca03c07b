// These tests run the real main on a simulated machine.
import server/scenarios { CommandResult, run_command, start_command }
import ./testing/files { csv_of }
import ./testing/outlines { outline_file }
import ./testing/runs { refused, run_on }

fn with_files(scene: fn()) {
  scenarios.run(
    main,
    autostart: false,
    files: [
      ("old.csv", "assembly,part,quantity\nCART,AXLE,2\nCART,PIN,4\nCART,FLAG,1\nAXLE,WHEEL,2\n"),
      ("new.csv", "assembly,part,quantity\nCART,AXLE,2\nAXLE,WHEEL,2\nAXLE,PIN,2\n"),
      ("loop.csv", "assembly,part,quantity\nCART,AXLE,2\nAXLE,HUB,2\nHUB,AXLE,1\n"),
      ("banner.csv", "assembly,part,quantity\nCART,AXLE,2\nCART,BANNER,1\nAXLE,WHEEL,2\n"),
      ("replaced.csv", "old,new\nFLAG,BANNER\n"),
      ("typo.csv", "assembly,part,quantity\nCART,AXLE,two\n"),
    ],
    scene,
  )
}

test "the report has the structure, the net change and the parts that are gone" with scenarios {
  expected = """
    CART -> CART

    Structural changes
      moved       4 PIN from CART to AXLE

    Net change per finished unit
      FLAG: -1 (1 -> 0)
          -1 in CART (1 -> 0)

    No longer needed
      FLAG

    """
  with_files(() => {
    expect run_command("old.csv new.csv") == CommandResult { stdout: expected }
  })
}

test "the third file is the replacements table" with scenarios {
  with_files(() => {
    expect run_command("old.csv banner.csv replaced.csv").stdout
      .ends_with("No longer needed\n  FLAG (replaced by BANNER)\n  PIN\n")
    expect run_command("old.csv banner.csv new.csv") == CommandResult {
      exit_code: 1,
      stderr: "bomdiff: new.csv: line 1: expected the columns old and new\n",
    }
  })
}

test "a loop in either revision is refused and shown" with scenarios {
  with_files(() => {
    expect run_command(each("old.csv loop.csv", "loop.csv new.csv")) == CommandResult {
      exit_code: 1,
      stderr: "bomdiff: loop.csv: assembly AXLE contains itself: AXLE -> HUB -> AXLE\n",
    }
  })
}

test "other mistakes" with scenarios {
  with_files(() => {
    expect run_command("old.csv typo.csv") == CommandResult {
      exit_code: 1,
      stderr: "bomdiff: typo.csv: line 2: expected a quantity such as 4 or 0.25, but found \"two\"\n",
    }

    expect run_command("old.csv x")
      == CommandResult { exit_code: 2, stderr: "bomdiff: x: no such file or folder\n" }
    expect run_command("old.csv").exit_code == 2
    expect run_command("--help").stdout.contains("usage")
  })
}

test "a reader that goes away ends the tool with 141" with scenarios {
  with_files(() => {
    process = start_command("old.csv new.csv")
    process.close_output()
    expect process.wait_for_exit(1m) == 141
  })
}

test "a split, with screws that are divided and one more to buy" with scenarios {
  before = "CAB: DOOR BOX SCREW*8; DOOR: PANEL GLASS SEAL LOCK KEY*2; BOX: SIDE*2"
  after = "CAB: DOOR LATCH BOX; DOOR: PANEL GLASS SEAL SCREW*3; "
    + "LATCH: LOCK KEY*2; BOX: SIDE*2 SCREW*6"
  expected = """
    CAB -> CAB

    Structural changes
      split       DOOR into DOOR and LATCH
      added       +1 assembly LATCH in CAB (0 -> 1)
      moved       2 KEY from DOOR to LATCH
      moved       1 LOCK from DOOR to LATCH
      divided     SCREW from CAB: 6 to BOX, 2 to DOOR

    Net change per finished unit
      SCREW: +1 (8 -> 9)
          +1 in DOOR (0 -> 3), besides 2 moved in

    No longer needed
      (none)

    """
  expect run_on(outline_file(before), outline_file(after)) == CommandResult { stdout: expected }
}

test "a merge, a regrouping and a part that's now built" with scenarios {
  before = "CART: FRONT REAR TRAY*2 HANDLE; FRONT: FORK PIN AXLE; REAR: BRAKE; TRAY: CLIP*4"
  after = "CART: FRONT TRAY*4 HANDLE; FRONT: FORK PIN AXLE BRAKE; TRAY: CLIP*2; HANDLE: TUBE*0.5"
  expected = """
    CART -> CART

    Structural changes
      merged      FRONT and REAR into FRONT
      now built   HANDLE
      added       +1 assembly HANDLE in CART (0 -> 1)
      removed     -1 assembly REAR in CART (1 -> 0)
      quantity    +2 assembly TRAY in CART (2 -> 4)
      moved       1 BRAKE from REAR to FRONT
      regrouped   CLIP in TRAY (2 x 4 -> 4 x 2)

    Net change per finished unit
      HANDLE: -1 (1 -> 0)
          -1 in CART (1 -> 0)
      TUBE: +0.5 (0 -> 0.5)
          +0.5 in HANDLE (0 -> 0.5)

    No longer needed
      (none)

    """
  expect run_on(outline_file(before), outline_file(after)) == CommandResult { stdout: expected }
}

test "a kit replaces two parts, one of them through a chain" with scenarios {
  before = "RACK: BOLT*2 NUT*2 FRAME"
  after = "RACK: KIT*2 FRAME"
  expected = """
    RACK -> RACK

    Structural changes
      replaced    2 BOLT and 2 NUT by 2 KIT in RACK

    Net change per finished unit
      BOLT: -2 (2 -> 0)
          -2 in RACK (2 -> 0), replaced by KIT
      KIT: +2 (0 -> 2)
          +2 in RACK (0 -> 2), replacing BOLT and NUT
      NUT: -2 (2 -> 0)
          -2 in RACK (2 -> 0), replaced by KIT

    No longer needed
      BOLT (replaced by KIT)
      NUT (replaced by KIT)

    """
  expect run_on(
    outline_file(before),
    outline_file(after),
    "old,new\nBOLT,BOLT-ZN\nBOLT-ZN,KIT\nNUT,KIT\n",
  ) == CommandResult { stdout: expected }
}

test "a list whose levels and assemblies disagree is refused" with scenarios {
  expect run_on(
    outline_file("BIKE: WHEEL*2 FRAME; WHEEL: SPOKE*32"),
    csv_of(
      "level,assembly,part,quantity",
      "0,,BIKE,1 1,BIKE,WHEEL,2 1,BIKE,FRAME,1 2,WHEEL,SPOKE,32",
    ),
  )
    == refused(
      `new.csv: line 5: the column "assembly" says WHEEL, but the levels put this row in FRAME`
    )
}
