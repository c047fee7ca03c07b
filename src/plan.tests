import server/scenarios { CommandResult }
import ./examples { lines_of }
import ./main { refused, run_on }

const header = "part,unit,need,from_others,from_stock,from_orders,buy,build,cancel,given,left,note"

// A run that prints a plan with these rows.
pub fn planned(rows: Str) -> CommandResult {
  CommandResult { stdout: if rows.is_empty() { "{header}\n" } else { "{header}\n{rows}\n" } }
}

// A list by assembly, from an outline such as "BIKE: WHEEL*2 FRAME; WHEEL: SPOKE*32".
pub fn file_of(outline: Str) -> Text {
  "assembly,part,quantity\n"
    + lines_of(outline).map(line => "{line.assembly},{line.part},{line.quantity}\n").join("")
}

pub fn run_plan(
  before: Str,
  after: Str,
  count: Int,
  stock_file: Str,
  table_file: Str = "old,new\n",
) -> CommandResult {
  run_on(before, after, table_file, "--build {count} --stock stock.csv", stock_file)
}

test "a plan has a row for each number that's used, with its first unit" with scenarios {
  before = """
    assembly,part,quantity,unit
    LAMP,"OIL,5W",0.125,L
    LAMP,HEAD,2,
    HEAD,CABLE,0.35,
    HEAD,CLIP,1,ea
    """
  after = """
    level,part,quantity,unit
    0,LAMP,1,ea
    1,"OIL,5W",0.125,l
    1,CABLE,1,m
    1,DRAWING,0,
    1,HEAD,2,
    2,CABLE,0.35,M
    """
  expected = """
    CABLE,m,5.1,0,0,0,5.1,0,0,0,0,
    CLIP,ea,0,0,0,0,0,0,0,0,0,
    HEAD,,6,0,0,0,0,6,0,0,0,
    "OIL,5W",L,0.375,0,0,0,0.375,0,0,0,0,
    """
  expect run_on(before, after, options: "--build 3") == planned(expected)
}

test "a batch is a whole number from 1 up" with scenarios {
  file = file_of("T: P")
  count = each("0", "00", "-1", "+1", "1.5", "2.0", "1e3", "two", "''", "")
  outcome = run_on(file, file, options: "--build {count}")
  expect outcome.exit_code == 2 and outcome.stdout.is_empty()
}

test "a batch may be of any size, and nothing is rounded" with scenarios {
  file = file_of("T: S*0.5; S: P*0.001")
  expected = """
    P,,50000000000000000.0005,0,0,0,50000000000000000.0005,0,0,0,0,
    S,,50000000000000000000.5,0,0,0,0,50000000000000000000.5,0,0,0,
    """
  expect run_on(file, file, options: "--build 100000000000000000001") == planned(expected)
}

test "what's only reached through a quantity of 0 has no row" with scenarios {
  file = file_of("T: S*0; S: P")
  expect run_on(file, file, options: "--build 1") == planned("")
}

test "a product has a row only as the other revision's subassembly" with scenarios {
  (bike, kit) = (file_of("BIKE: P"), file_of("KIT: BIKE; BIKE: P"))
  expect run_on(bike, kit, options: "--build 2")
    == planned("BIKE,,2,0,0,0,0,2,0,0,0,\nP,,2,0,0,0,2,0,0,0,0,")
  expect run_on(kit, bike, options: "--build 2")
    == planned("BIKE,,0,0,0,0,0,0,0,0,0,\nP,,2,0,0,0,2,0,0,0,0,")
}

test "a cell is quoted only where CSV needs it" with scenarios {
  cells = each(`"1/2"" PIPE","a,b"`, "=P; #1,sq m", "#P,-", "P,\"a\nb\"", "P,\"a\rb\"", "P,a\tb")
  file = "assembly,quantity,part,unit\nT,1,{cells}\n"
  expect run_on(file, file, options: "--build 1") == planned("{cells},1,0,0,0,1,0,0,0,0,")
}

test "lists that are refused for a report are refused for a plan" with scenarios {
  file = file_of("T: P")
  expect run_on(file, file_of("T: S; S: S"), options: "--build 1")
    == refused("new.csv: assembly S contains itself: S -> S")
  repeated = file_of("T: S; S: P P")
  expect run_on(repeated, file, options: "--build 1") == run_on(repeated, file)
}

test "stock serves a number that's now bought or now built, but not a changed design"
    with scenarios {
  top = "PUMP: HEAD MOTOR BASE; HEAD: VALVE*2 BODY"
  before = file_of("{top}; VALVE: SEAL-N BALL SEAT; MOTOR: ROTOR STATOR")
  after = file_of("{top}; VALVE: SEAL-V BALL SEAT; BASE: PLATE FOOT*4")
  stocked = "part,on_hand,on_order\nHEAD,2,\nVALVE,3,\nSEAL-N,20,\nMOTOR,1,2\nBASE,2,1\nROTOR,4,4\n"
  expected = """
    BALL,,10,0,0,0,10,0,0,0,0,
    BASE,,5,0,2,1,0,2,0,0,0,
    BODY,,5,0,0,0,5,0,0,0,0,
    FOOT,,8,0,0,0,8,0,0,0,0,
    HEAD,,5,0,0,0,0,5,0,0,2,
    MOTOR,,5,0,1,2,2,0,0,0,0,
    PLATE,,2,0,0,0,2,0,0,0,0,
    ROTOR,,0,0,0,0,0,0,4,0,4,
    SEAL-N,,0,0,0,0,0,0,0,0,20,
    SEAL-V,,10,0,0,0,10,0,0,0,0,
    SEAT,,10,0,0,0,10,0,0,0,0,
    STATOR,,0,0,0,0,0,0,0,0,0,
    VALVE,,10,0,0,0,0,10,0,0,3,
    """
  expect run_plan(before, after, 5, stocked, "old,new\nSEAL-N,SEAL-V\n") == planned(expected)
}
