import server/scenarios { CommandResult }
import ./testing/files { csv_of }
import ./testing/outlines { outline_file }
import ./testing/runs { planned, refused, run_on, run_plan }

const assembly_header = "assembly,part,quantity,make_buy"
const level_header = "level,part,quantity,make_buy"

fn conveyor(product: Str, motor: Str, gear: Str) -> Text {
  csv_of(
    level_header,
    "0,{product},1, 1,DRIVE,2,make 2,{motor},1,buy 3,STATOR,1, 3,{gear},1, 3,BOLT,6, "
      + "2,BOLT,4, 2,BRACKET,1, 1,BELT,6.5,",
  )
}

fn change_motor(options: Str) -> CommandResult {
  run_on(
    conveyor("CONV-A", "MOTOR-1", "GEAR-20"),
    conveyor("CONV-B", "MOTOR-2", "GEAR-30"),
    "old,new,use_up\nMOTOR-1,MOTOR-2,yes\n",
    options,
    "part,on_hand,on_order\nMOTOR-1,3,10\nMOTOR-2,0,5\nBOLT,30,\nSTATOR,7,\n",
  )
}

test "a bought subassembly is replaced like a part" with scenarios {
  expected = """
    CONV-A -> CONV-B

    Structural changes
      replaced    2 MOTOR-1 by 2 MOTOR-2 in DRIVE

    Net change per finished unit
      MOTOR-1: -2 (2 -> 0)
          -2 in DRIVE (2 x 1 -> 0), replaced by MOTOR-2
      MOTOR-2: +2 (0 -> 2)
          +2 in DRIVE (0 -> 2 x 1), replacing MOTOR-1

    No longer needed
      MOTOR-1 (replaced by MOTOR-2)

    """
  expect change_motor("") == CommandResult { stdout: expected }
}

test "a bought subassembly is used up, and its contents aren't planned" with scenarios {
  expected = """
    BELT,,65,0,0,0,65,0,0,0,0,
    BOLT,,80,0,30,0,50,0,0,0,0,
    BRACKET,,20,0,0,0,20,0,0,0,0,
    DRIVE,,20,0,0,0,0,20,0,0,0,
    MOTOR-1,,0,0,0,0,0,0,10,3,0,
    MOTOR-2,,20,3,0,5,12,0,0,0,0,3 MOTOR-1
    """
  expect change_motor("--build 10 --stock stock.csv") == planned(expected)
}

fn cart(frame: Str, leg: Str = "make") -> Text {
  """
    assembly,part,quantity,make_buy
    CART,FRAME,1,{frame}
    CART,BOLT,4,buy
    FRAME,TUBE,2.5,
    FRAME,LEG,4,{leg}
    LEG,FOOT,1,
    LEG,BOLT,2,
    """
}

test "parts that are left only inside a bought subassembly are no longer needed" with scenarios {
  expected = """
    CART -> CART

    Structural changes
      now bought  FRAME
      removed     -1 assembly FRAME in CART (1 -> 0)
      removed     -4 assembly LEG in FRAME (4 -> 0)

    Net change per finished unit
      BOLT: -8 (12 -> 4)
          -8 in LEG (4 x 2 -> 0)
      FOOT: -4 (4 -> 0)
          -4 in LEG (4 x 1 -> 0)
      FRAME: +1 (0 -> 1)
          +1 in CART (0 -> 1)
      TUBE: -2.5 (2.5 -> 0)
          -2.5 in FRAME (2.5 -> 0)

    No longer needed
      FOOT
      TUBE

    """
  expect run_on(cart("make"), cart(" BUY ")) == CommandResult { stdout: expected }
}

test "stock that was bought serves a subassembly that's now built" with scenarios {
  expected = """
    BOLT,,44,0,0,0,44,0,0,0,0,
    FOOT,,12,0,2,0,10,0,0,0,0,
    FRAME,,5,0,1,1,0,3,0,0,0,
    LEG,,12,0,0,0,0,12,0,0,0,
    TUBE,,7.5,0,0,0,7.5,0,0,0,0,
    """
  expect run_plan(cart(" BUY "), cart("make"), 5, "part,on_hand,on_order\nFRAME,1,1\nFOOT,2,\n")
    == planned(expected)
}

fn rig(first_mark: Str = "", seals: Str = "SEAL,2") -> Text {
  csv_of(
    assembly_header,
    "RIG,PUMP,1,{first_mark} RIG,SKID,2, SKID,PUMP,1,Buy SKID,PLATE,1, PUMP,{seals}, PUMP,ROTOR,1,",
  )
}

const same_rig = """
    RIG -> RIG

    Structural changes
      (none)

    Net change per finished unit
      (none)

    No longer needed
      (none)

    """

test "one mark holds for every use, and a change inside isn't reported" with scenarios {
  expect run_on(rig(), rig(seals: "SEAL-V,3")) == CommandResult { stdout: same_rig }
}

test "a supplier's subassemblies aren't paired" with scenarios {
  expect run_on(
    csv_of(assembly_header, "RIG,PUMP,1,buy PUMP,HEAD-1,1,make HEAD-1,SEAL,1,"),
    csv_of(assembly_header, "RIG,PUMP,1,buy PUMP,HEAD-2,1,make HEAD-2,SEAL,1,"),
  ) == CommandResult { stdout: same_rig }
}

test "marks on the product and on rows of 0 are ignored, and make builds no part" with scenarios {
  file = csv_of(
    level_header,
    "0,LAMP,1,buy 1,HEAD,2,make 2,BULB,3, 2,SHADE,1,make 1,BASE,1, 2,HEAD,0,buy 2,WEIGHT,1,",
  )
  expected = """
    BASE,,2,0,0,0,0,2,0,0,0,
    BULB,,12,0,0,0,12,0,0,0,0,
    HEAD,,4,0,0,0,0,4,0,0,0,
    SHADE,,4,0,0,0,4,0,0,0,0,
    WEIGHT,,2,0,0,0,2,0,0,0,0,
    """
  expect run_on(file, file, options: "--build 2") == planned(expected)
}

test "a mark holds from inside a bought subassembly, a second listing or an unused one"
    with scenarios {
  file = each(
    csv_of(assembly_header, "T,A,1,buy T,M,1, A,M,1,buy M,P,1,"),
    csv_of(level_header, "0,T,, 1,A,0.5, 2,M,1, 3,P,1, 1,A,0.5, 2,M,1,buy"),
    csv_of(assembly_header, "T,A,0, T,M,1, A,M,1,buy M,P,1,"),
  )
  expect run_on(file, file, options: "--build 1").stdout.ends_with("\nM,,1,0,0,0,1,0,0,0,0,\n")
}

test "a change inside a bought subassembly leaves what holds it unchanged" with scenarios {
  expect run_plan(
    csv_of(assembly_header, "T,DRIVE,1, DRIVE,M,1,buy M,P,1,"),
    csv_of(assembly_header, "T,DRIVE,1, DRIVE,M,1,buy M,Q,1,"),
    5,
    "part,on_hand\nDRIVE,2\nM,1\n",
  ) == planned("DRIVE,,5,0,2,0,0,3,0,0,0,\nM,,3,0,1,0,2,0,0,0,0,")
}

fn refused_cell(line: Int, cell: Str) -> CommandResult {
  refused(
    "new.csv: line {line}: expected make or buy in the column \"make_buy\", but found \"{cell}\""
  )
}

test "any other mark is refused, even on a row where it wouldn't count" with scenarios {
  expect run_on(cart("make"), cart("make", leg: "phantom")) == refused_cell(5, "phantom")
  expect run_on(rig(), cart("buy", leg: "b")) == refused_cell(5, "b")
  expect run_on(rig(), csv_of(level_header, "0,T,,Made 1,P,1,")) == refused_cell(2, "Made")
  expect run_on(rig(), csv_of(level_header, "0,T,, 1,P,0,no")) == refused_cell(3, "no")
  expect run_on(rig(), csv_of(assembly_header, "T,P,0,no")) == refused_cell(2, "no")
  expect run_on(rig(), "assembly,part,quantity,make_buy,Make_Buy\nT,P,1,,\n")
    == refused("new.csv: line 1: two columns have the same name")
}

test "the rows inside a bought subassembly are still checked" with scenarios {
  expect run_on(rig(), csv_of(level_header, "0,T,, 1,M,1,buy 2,A,1, 3,M,1,"))
    == refused("new.csv: assembly M contains itself: M -> A -> M")
  expect run_on(rig(), csv_of(level_header, "0,T,, 1,M,1,buy 2,P,1, 1,M,1, 2,P,2,"))
    == refused("new.csv: line 5: assembly M has other contents on line 3")
  expect run_on(rig(), csv_of(assembly_header, "T,M,1,buy M,P,1, M,P,1,"))
    == run_on(rig(), outline_file("T: M; M: P P"))
  expect run_on(rig(), "assembly,part,quantity,unit,make_buy\nT,M,1,,buy\nT,P,1,m,\nM,P,1,ft,\n")
    == refused(`new.csv: line 4: P has the unit "ft", but "m" on line 3 of new.csv`)
}

test "stock of a part that's only inside a bought subassembly is ignored" with scenarios {
  file = "assembly,part,quantity,unit,make_buy\nT,M,1,,buy\nM,P,1,m,\n"
  expect run_plan(file, file, 1, "part,on_hand,on_order,unit\nP,1,1,ft\n")
    == planned("M,,1,0,0,0,1,0,0,0,0,")
}

test "a number that's marked both ways is refused, with both lines" with scenarios {
  expect run_on(rig(), rig("make"), options: each("", "--build 1"))
    == refused("new.csv: line 4: PUMP is marked buy, but make on line 2")
  expect run_on(csv_of(level_header, "0,T,, 1,P,1, 1,P,1,buy 1,M,1,buy 2,P,1,MAKE"), rig("make"))
    == refused("old.csv: line 6: P is marked make, but buy on line 4")
}

test "marks don't hide a loop, in their own list or in the other" with scenarios {
  looped = each(
    csv_of(assembly_header, "T,A,1,buy A,B,1, B,A,1,make"),
    csv_of(level_header, "0,T,, 1,A,1,buy 2,B,1, 3,A,1,make"),
  )
  shown = "assembly A contains itself: A -> B -> A"
  expect run_on(looped, rig("make")) == refused("old.csv: {shown}")
  expect run_on(rig("make"), looped) == refused("new.csv: {shown}")
}

test "marks are checked after repeated rows, and before units" with scenarios {
  file = "assembly,part,quantity,unit,make_buy\nT,P,1,m,make\nT,P,1,ft,buy\n"
  expect run_on(file, outline_file("T: S; S: P P")).stderr.contains("new.csv: every row of S")
  expect run_on(file, file) == refused("old.csv: line 3: P is marked buy, but make on line 2")
}

test "contents that are written inside a bought subassembly hold elsewhere" with scenarios {
  file = csv_of(level_header, "0,CONV,1, 1,MOTOR,2,buy 2,BEARING,2, 3,BALL,8, 1,BEARING,4,")
  expected = """
    BALL,,320,0,0,0,320,0,0,0,0,
    BEARING,,40,0,0,0,0,40,0,0,0,
    MOTOR,,20,0,0,0,20,0,0,0,0,
    """
  expect run_on(file, file, options: "--build 10") == planned(expected)
}

test "a loop through a row of 0 in a bought subassembly comes before the other list's marks"
    with scenarios {
  expect run_on(
    csv_of(level_header, "0,CONV,1, 1,MOTOR,1,buy 1,MOTOR,1,make"),
    csv_of(level_header, "0,CONV,1, 1,MOTOR,2,buy 2,GEARBOX,1, 3,SHAFT,1, 4,GEARBOX,0,"),
  ) == refused("new.csv: assembly GEARBOX contains itself: GEARBOX -> SHAFT -> GEARBOX")
}
