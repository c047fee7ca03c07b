// These tests run the real main on a simulated machine.
import server/scenarios { CommandResult, run_command, start_command }

fn with_files(scene: fn()) {
  scenarios.run(
    main,
    autostart: false,
    files: [
      ("old.csv", "assembly,part,quantity\nCART,AXLE,2\nCART,PIN,4\nCART,FLAG,1\nAXLE,WHEEL,2\n"),
      ("new.csv", "assembly,part,quantity\nCART,AXLE,2\nAXLE,WHEEL,2\nAXLE,PIN,2\n"),
      ("loop.csv", "assembly,part,quantity\nCART,AXLE,2\nAXLE,HUB,2\nHUB,AXLE,1\n"),
      ("banner.csv", "assembly,part,quantity\nCART,AXLE,2\nCART,BANNER,1\nAXLE,WHEEL,2\n"),
      ("replaced.csv", "old,new\nFLAG,BANNER\n"),
      ("typo.csv", "assembly,part,quantity\nCART,AXLE,two\n"),
    ],
    scene,
  )
}

test "the report has the structure, the net change and the parts that are gone" with scenarios {
  expected = """
    CART -> CART

    Structural changes
      moved       4 PIN from CART to AXLE

    Net change per finished unit
      FLAG: -1 (1 -> 0)
          -1 in CART (1 -> 0)

    No longer needed
      FLAG

    """
  with_files(() => {
    expect run_command("old.csv new.csv") == CommandResult { stdout: expected }
  })
}

test "the third file is the replacements table" with scenarios {
  with_files(() => {
    expect run_command("old.csv banner.csv replaced.csv").stdout
      .ends_with("No longer needed\n  FLAG (replaced by BANNER)\n  PIN\n")
    expect run_command("old.csv banner.csv new.csv") == CommandResult {
      exit_code: 1,
      stderr: "bomdiff: new.csv: line 1: expected the columns old and new\n",
    }
  })
}

test "a loop in either revision is refused and shown" with scenarios {
  with_files(() => {
    expect run_command(each("old.csv loop.csv", "loop.csv new.csv")) == CommandResult {
      exit_code: 1,
      stderr: "bomdiff: loop.csv: assembly AXLE contains itself: AXLE -> HUB -> AXLE\n",
    }
  })
}

test "other mistakes" with scenarios {
  with_files(() => {
    expect run_command("old.csv typo.csv") == CommandResult {
      exit_code: 1,
      stderr: "bomdiff: typo.csv: line 2: expected a quantity such as 4 or 0.25, but found \"two\"\n",
    }

    expect run_command("old.csv x")
      == CommandResult { exit_code: 2, stderr: "bomdiff: x: no such file or folder\n" }
    expect run_command("old.csv").exit_code == 2
    expect run_command("--help").stdout.contains("usage")
  })
}

test "a reader that goes away ends the tool with 141" with scenarios {
  with_files(() => {
    process = start_command("old.csv new.csv")
    process.close_output()
    expect process.wait_for_exit(1m) == 141
  })
}
