import server/scenarios { CommandResult }
import ./testing/outlines { outline_file }
import ./testing/runs { planned, run_plan }

test "old subassemblies serve the ones they're paired with, if unchanged" with scenarios {
  cart = "CART: FRONT REAR; FRONT: WHL-1*2 TILLER PIVOT; REAR: WHL-1*2 AXLE BRAKE PIN*2; "
    + "WHL-1: RIM HUB; HUB: SHELL BEARING*2"
  revised = cart.replace("WHL-1", "WHL-2").replace("PIN*2", "PIN*3")
  stocked =
    "part,on_hand,on_order\nFRONT,3,1\nREAR,2,1\nWHL-1,5,4\nWHL-2,2,3\nHUB,7,\nBEARING,10,50\n"
  expected = """
    AXLE,,10,0,0,0,10,0,0,0,0,
    BEARING,,30,0,10,20,0,0,30,0,0,
    BRAKE,,10,0,0,0,10,0,0,0,0,
    FRONT,,10,0,3,1,0,6,0,0,0,
    HUB,,22,0,7,0,0,15,0,0,0,
    PIN,,30,0,0,0,30,0,0,0,0,
    PIVOT,,6,0,0,0,6,0,0,0,0,
    REAR,,10,0,0,0,0,10,1,0,2,
    RIM,,22,0,0,0,22,0,0,0,0,
    SHELL,,15,0,0,0,15,0,0,0,0,
    TILLER,,6,0,0,0,6,0,0,0,0,
    WHL-1,,0,0,0,0,0,0,4,5,0,
    WHL-2,,32,5,2,3,0,22,0,0,0,5 WHL-1
    """
  expect run_plan(outline_file(cart), outline_file(revised), 10, stocked) == planned(expected)
}

// The rows for A and B in a plan for 10. A has 3 on hand and 1 on order, and B has 4 and 2.
fn rows_for(before: Str, after: Str) -> List<Text> {
  run_plan(
    outline_file(before),
    outline_file(after),
    10,
    "part,on_hand,on_order\nA,3,1\nB,4,2\n",
  ).stdout
    .lines()
    .filter(row => row[0] is 'A' | 'B')
    .map(row => copy row)
}

test "when two numbers are swapped, stock follows the design and orders are cancelled"
    with scenarios {
  expect rows_for("T: A B; A: P Q; B: R S", "T: A B; B: P Q; A: R S")
    == ["A,,10,4,0,0,0,6,1,3,0,4 B", "B,,10,3,0,0,0,7,2,4,0,3 A"]
}

test "a number that's now bought keeps its stock, though its design goes on" with scenarios {
  expect rows_for("T: A; A: P Q", "T: A B; B: P Q")
    == ["A,,10,0,3,1,6,0,0,0,0,", "B,,10,0,4,2,0,4,0,0,0,"]
}

test "any difference in the contents is a change, in either direction" with scenarios {
  usual = "T: A; A: P Q S; S: R"
  other = "T: A; A: " + each(
    "P S; S: R",
    "P Q*2 S; S: R",
    "P X S; S: R",
    "P Q S*2; S: R",
    "P Q S; S: R*2",
    "P Q S",
    "P Q R",
  )
  expect rows_for(usual, other) == ["A,,10,0,0,0,0,10,1,0,3,"]
  expect rows_for(other, usual) == ["A,,10,0,0,0,0,10,1,0,3,"]
}

test "a finished product neither gives nor takes" with scenarios {
  expect rows_for("A: P", "T: A; A: P") == ["A,,10,0,0,0,0,10,1,0,3,"]
  expect rows_for("T: A; A: P", "A: P") == ["A,,0,0,0,0,0,0,1,0,3,"]
}

test "the old revision doesn't build what it lists with a quantity of 0" with scenarios {
  expect rows_for("T: A*0 R; A: P", "T: A R; A: Q") == ["A,,10,0,3,1,0,6,0,0,0,"]
  expect rows_for("T: A*0 R; A: P", "T: B R; B: P") == ["B,,10,0,4,2,0,4,0,0,0,"]
}

test "a wheel that stays in the list at 0 still serves its new number" with scenarios {
  (top, inside) = ("level,part,quantity\n0,BIKE,1\n", "2,SPOKE,32\n2,RIM,1\n")
  before = "{top}1,WHL-100,2\n{inside}"
  after = "{top}1,WHL-100,0\n{inside}1,WHL-200,2\n{inside}"
  expected = """
    RIM,,0,0,0,0,0,0,0,0,0,
    SPOKE,,0,0,0,0,0,0,0,0,0,
    WHL-100,,0,0,0,0,0,0,0,20,0,
    WHL-200,,20,20,0,0,0,0,0,0,0,20 WHL-100
    """
  expect run_plan(before, after, 10, "part,on_hand,on_order\nWHL-100,20,\n") == planned(expected)
}

test "a new unit changes a renumbered subassembly, and the one that it's in" with scenarios {
  before = "assembly,part,quantity,unit\nT,K,1,\nK,A,1,m\nA,P,1,\n"
  after = outline_file("T: K; K: B; B: P")
  stocked = "part,on_hand,unit\nK,2,\nA,3,\nB,1,"
  same = """
    A,m,0,0,0,0,0,0,0,3,0,
    B,M,8,3,1,0,0,4,0,0,0,3 A
    K,,10,0,2,0,0,8,0,0,0,
    P,,4,0,0,0,4,0,0,0,0,
    """
  changed = """
    A,m,0,0,0,0,0,0,0,0,3,
    B,ft,10,0,1,0,0,9,0,0,0,
    K,,10,0,0,0,0,10,0,0,2,
    P,,9,0,0,0,9,0,0,0,0,
    """
  expect run_plan(before, after, 10, "{stocked}M") == planned(same)
  expect run_plan(before, after, 10, stocked) == planned(same.replace("M", ""))
  expect run_plan(before, after, 10, "{stocked}ft") == planned(changed)
}

test "left doors don't serve as right ones if the table says no" with scenarios {
  before = "CAB: FRONT DRAWER-1*2; FRONT: DOOR-LEFT FRAME KNOB; DOOR-LEFT: PANEL HINGE*2; "
    + "DRAWER-1: BOX RAIL*2"
  after = before.replace("LEFT", "RIGHT").replace("DRAWER-1", "DRAWER-2")
  replaced = "old,new,use_up\nDOOR-LEFT,DOOR-RIGHT,no\nDRAWER-1,DRAWER-2,\n"
  stocked = "part,on_hand,on_order\nDOOR-LEFT,10,\nFRONT,3,2\nDRAWER-1,5,\n"
  expected = """
    BOX,,15,0,0,0,15,0,0,0,0,
    DOOR-LEFT,,0,0,0,0,0,0,0,0,10,
    DOOR-RIGHT,,10,0,0,0,0,10,0,0,0,
    DRAWER-1,,0,0,0,0,0,0,0,5,0,
    DRAWER-2,,20,5,0,0,0,15,0,0,0,5 DRAWER-1
    FRAME,,10,0,0,0,10,0,0,0,0,
    FRONT,,10,0,0,0,0,10,2,0,3,
    HINGE,,20,0,0,0,20,0,0,0,0,
    KNOB,,10,0,0,0,10,0,0,0,0,
    PANEL,,10,0,0,0,10,0,0,0,0,
    RAIL,,30,0,0,0,30,0,0,0,0,
    """
  expect run_plan(outline_file(before), outline_file(after), 10, stocked, replaced)
    == planned(expected)
}

// FRONT's WHL-1 and REAR's WHL-2 both become WHL-3, which is an exact copy of WHL-2.
fn plan_one_wheel(front_tyre: Str, tyre: Str, replaced: Str, on_hand: Int) -> CommandResult {
  top = "CART: FRONT REAR; FRONT: FORK WHL-1; REAR: AXLE WHL-2"
  run_plan(
    outline_file("{top}; WHL-1: RIM {front_tyre}; WHL-2: RIM {tyre}"),
    outline_file("CART: FRONT REAR; FRONT: FORK WHL-3; REAR: AXLE WHL-3; WHL-3: RIM {tyre}"),
    10,
    "part,on_hand,on_order\nWHL-2,{on_hand},\nREAR,,4\n",
    "old,new\n{replaced}\n",
  )
}

test "of two old wheels, the exact copy serves the new one" with scenarios {
  expected = """
    AXLE,,6,0,0,0,6,0,0,0,0,
    FORK,,10,0,0,0,10,0,0,0,0,
    FRONT,,10,0,0,0,0,10,0,0,0,
    REAR,,10,0,0,4,0,6,0,0,0,
    RIM,,0,0,0,0,0,0,0,0,0,
    TYRE-A,,0,0,0,0,0,0,0,0,0,
    TYRE-B,,0,0,0,0,0,0,0,0,0,
    WHL-1,,0,0,0,0,0,0,0,0,0,
    WHL-2,,0,0,0,0,0,0,0,16,4,
    WHL-3,,16,16,0,0,0,0,0,0,0,16 WHL-2
    """
  expect plan_one_wheel("TYRE-A", "TYRE-B", "TYRE-A,TYRE-B", 20) == planned(expected)
}

test "of two identical old wheels, the one in the table serves the new one" with scenarios {
  expected = """
    AXLE,,6,0,0,0,6,0,0,0,0,
    FORK,,10,0,0,0,10,0,0,0,0,
    FRONT,,10,0,0,0,0,10,0,0,0,
    REAR,,10,0,0,4,0,6,0,0,0,
    RIM,,4,0,0,0,4,0,0,0,0,
    TYRE,,4,0,0,0,4,0,0,0,0,
    WHL-1,,0,0,0,0,0,0,0,0,0,
    WHL-2,,0,0,0,0,0,0,0,12,0,
    WHL-3,,16,12,0,0,0,4,0,0,0,12 WHL-2
    """
  expect plan_one_wheel("TYRE", "TYRE", "WHL-2,WHL-3", 12) == planned(expected)
}

test "a yes row overrides a no, but only in the same direction" with scenarios {
  before = "CAB: DOOR-1 LID-1; DOOR-1: PANEL HINGE*2; LID-1: TOP PIN"
  after = "CAB: DOOR-2 LID-2; DOOR-2: PANEL HINGE*2; LID-2: TOP PIN"
  replaced =
    "old,new,use_up\nDOOR-1,DOOR-2,no\nDOOR-1,DOOR-2,yes\nLID-1,LID-2,no\nLID-2,LID-1,yes\n"
  stocked = "part,on_hand,on_order\nDOOR-1,4,3\nLID-1,6,\n"
  expected = """
    DOOR-1,,0,0,0,0,0,0,3,4,0,
    DOOR-2,,10,4,0,0,0,6,0,0,0,4 DOOR-1
    HINGE,,12,0,0,0,12,0,0,0,0,
    LID-1,,0,0,0,0,0,0,0,0,6,
    LID-2,,10,0,0,0,0,10,0,0,0,
    PANEL,,6,0,0,0,6,0,0,0,0,
    PIN,,10,0,0,0,10,0,0,0,0,
    TOP,,10,0,0,0,10,0,0,0,0,
    """
  expect run_plan(outline_file(before), outline_file(after), 10, stocked, replaced)
    == planned(expected)
}

test "two subassemblies that swap numbers need parts for just what their stock lacks"
    with scenarios {
  before = "RIG: SUB-1 SUB-2; SUB-1: PUMP HOSE*1.5; SUB-2: FAN GRILLE"
  after = "RIG: SUB-1 SUB-2; SUB-2: PUMP HOSE*1.5; SUB-1: FAN GRILLE"
  stocked = "part,on_hand,on_order\nSUB-1,3,1\nSUB-2,4,2\nHOSE,2,\n"
  expected = """
    FAN,,6,0,0,0,6,0,0,0,0,
    GRILLE,,6,0,0,0,6,0,0,0,0,
    HOSE,,10.5,0,2,0,8.5,0,0,0,0,
    PUMP,,7,0,0,0,7,0,0,0,0,
    SUB-1,,10,4,0,0,0,6,1,3,0,4 SUB-2
    SUB-2,,10,3,0,0,0,7,2,4,0,3 SUB-1
    """
  expect run_plan(outline_file(before), outline_file(after), 10, stocked) == planned(expected)
}
