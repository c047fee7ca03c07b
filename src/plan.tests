import server/scenarios { CommandResult }
import ./testing/outlines { outline_file }
import ./testing/runs { planned, refused, run_on, run_plan }

test "a plan has a row for each number that's used, with its first unit" with scenarios {
  before = """
    assembly,part,quantity,unit
    LAMP,"OIL,5W",0.125,L
    LAMP,HEAD,2,
    HEAD,CABLE,0.35,
    HEAD,CLIP,1,ea
    """
  after = """
    level,part,quantity,unit
    0,LAMP,1,ea
    1,"OIL,5W",0.125,l
    1,CABLE,1,m
    1,DRAWING,0,
    1,HEAD,2,
    2,CABLE,0.35,M
    """
  expected = """
    CABLE,m,5.1,0,0,0,5.1,0,0,0,0,
    CLIP,ea,0,0,0,0,0,0,0,0,0,
    HEAD,,6,0,0,0,0,6,0,0,0,
    "OIL,5W",L,0.375,0,0,0,0.375,0,0,0,0,
    """
  expect run_on(before, after, options: "--build 3") == planned(expected)
}

test "a batch is a whole number from 1 up" with scenarios {
  file = outline_file("T: P")
  count = each("0", "00", "-1", "+1", "1.5", "2.0", "1e3", "two", "''", "")
  outcome = run_on(file, file, options: "--build {count}")
  expect outcome.exit_code == 2 and outcome.stdout.is_empty()
}

test "a batch may be of any size, and nothing is rounded" with scenarios {
  file = outline_file("T: S*0.5; S: P*0.001")
  expected = """
    P,,50000000000000000.0005,0,0,0,50000000000000000.0005,0,0,0,0,
    S,,50000000000000000000.5,0,0,0,0,50000000000000000000.5,0,0,0,
    """
  expect run_on(file, file, options: "--build 100000000000000000001") == planned(expected)
}

test "what's only reached through a quantity of 0 has no row" with scenarios {
  file = outline_file("T: S*0; S: P")
  expect run_on(file, file, options: "--build 1") == planned("")
}

test "a product has a row only as the other revision's subassembly" with scenarios {
  (bike, kit) = (outline_file("BIKE: P"), outline_file("KIT: BIKE; BIKE: P"))
  expect run_on(bike, kit, options: "--build 2")
    == planned("BIKE,,2,0,0,0,0,2,0,0,0,\nP,,2,0,0,0,2,0,0,0,0,")
  expect run_on(kit, bike, options: "--build 2")
    == planned("BIKE,,0,0,0,0,0,0,0,0,0,\nP,,2,0,0,0,2,0,0,0,0,")
}

test "a cell is quoted only where CSV needs it" with scenarios {
  cells = each(`"1/2"" PIPE","a,b"`, "=P; #1,sq m", "#P,-", "P,\"a\nb\"", "P,\"a\rb\"", "P,a\tb")
  file = "assembly,quantity,part,unit\nT,1,{cells}\n"
  expect run_on(file, file, options: "--build 1") == planned("{cells},1,0,0,0,1,0,0,0,0,")
}

test "lists that are refused for a report are refused for a plan" with scenarios {
  file = outline_file("T: P")
  expect run_on(file, outline_file("T: S; S: S"), options: "--build 1")
    == refused("new.csv: assembly S contains itself: S -> S")
  repeated = outline_file("T: S; S: P P")
  expect run_on(repeated, file, options: "--build 1") == run_on(repeated, file)
}

test "stock serves a number that's now bought or now built, but not a changed design"
    with scenarios {
  top = "PUMP: HEAD MOTOR BASE; HEAD: VALVE*2 BODY"
  before = outline_file("{top}; VALVE: SEAL-N BALL SEAT; MOTOR: ROTOR STATOR")
  after = outline_file("{top}; VALVE: SEAL-V BALL SEAT; BASE: PLATE FOOT*4")
  stocked = "part,on_hand,on_order\nHEAD,2,\nVALVE,3,\nSEAL-N,20,\nMOTOR,1,2\nBASE,2,1\nROTOR,4,4\n"
  expected = """
    BALL,,10,0,0,0,10,0,0,0,0,
    BASE,,5,0,2,1,0,2,0,0,0,
    BODY,,5,0,0,0,5,0,0,0,0,
    FOOT,,8,0,0,0,8,0,0,0,0,
    HEAD,,5,0,0,0,0,5,0,0,2,
    MOTOR,,5,0,1,2,2,0,0,0,0,
    PLATE,,2,0,0,0,2,0,0,0,0,
    ROTOR,,0,0,0,0,0,0,4,0,4,
    SEAL-N,,0,0,0,0,0,0,0,0,20,
    SEAL-V,,10,0,0,0,10,0,0,0,0,
    SEAT,,10,0,0,0,10,0,0,0,0,
    STATOR,,0,0,0,0,0,0,0,0,0,
    VALVE,,10,0,0,0,0,10,0,0,3,
    """
  expect run_plan(before, after, 5, stocked, "old,new\nSEAL-N,SEAL-V\n") == planned(expected)
}

test "a bike's old grips are used up, and its old wheels aren't" with scenarios {
  before = """
    level,part,quantity
    0,BIKE-A,
    1,FRAME-SET,1
    2,FRAME,1
    2,FORK,1
    2,BOLT-M5,6
    2,REFLECTOR,1
    1,WHL-100,2
    2,RIM,1
    2,SPOKE,32
    2,HUB,1
    2,TAPE,1.9
    1,COCKPIT,1
    2,BAR,1
    2,GRIP,2
    2,LEVER,2
    2,CABLE,1.5
    2,BELL,1
    """
  after = """
    level,part,quantity
    0,BIKE-B,
    1,FRAME-SET,1
    2,FRAME,1
    2,FORK,1
    2,BOLT-M5,2
    1,WHL-200,2
    2,RIM,1
    2,SPOKE,36
    2,HUB,1
    2,TAPE,1.9
    2,REFLECTOR,1
    1,COCKPIT,1
    2,BAR,1
    2,GRIP-CORK,2
    2,BOLT-M5,4
    1,BRAKES,1
    2,LEVER,2
    2,CABLE,1.5
    """
  stocked = """
    part,on_hand,on_order
    GRIP,30,100
    GRIP-CORK,10,
    BELL,12,50
    SPOKE,1000,2000
    SPOKE,200,
    BOLT-M5,250,100
    WHL-100,6,
    TAPE,20.5,
    SADDLE,9,9
    BIKE-B,3,
    """
  expected = """
    BAR,,50,0,0,0,50,0,0,0,0,
    BELL,,0,0,0,0,0,0,50,0,12,
    BOLT-M5,,300,0,250,50,0,0,50,0,0,
    BRAKES,,50,0,0,0,0,50,0,0,0,
    CABLE,,75,0,0,0,75,0,0,0,0,
    COCKPIT,,50,0,0,0,0,50,0,0,0,
    FORK,,50,0,0,0,50,0,0,0,0,
    FRAME,,50,0,0,0,50,0,0,0,0,
    FRAME-SET,,50,0,0,0,0,50,0,0,0,
    GRIP,,0,0,0,0,0,0,100,30,0,
    GRIP-CORK,,100,30,10,0,60,0,0,0,0,30 GRIP
    HUB,,100,0,0,0,100,0,0,0,0,
    LEVER,,100,0,0,0,100,0,0,0,0,
    REFLECTOR,,100,0,0,0,100,0,0,0,0,
    RIM,,100,0,0,0,100,0,0,0,0,
    SPOKE,,3600,0,1200,2000,400,0,0,0,0,
    TAPE,,190,0,20.5,0,169.5,0,0,0,0,
    WHL-100,,0,0,0,0,0,0,0,0,6,
    WHL-200,,100,0,0,0,0,100,0,0,0,
    """
  expect run_plan(before, after, 50, stocked, "old,new,use_up\nGRIP,GRIP-CORK,yes\n")
    == planned(expected)
}

test "parts are used up in order, through yes rows alone, unless the units differ" with scenarios {
  before = """
    assembly,part,quantity,unit
    RACK,A,1,ea
    RACK,B,1,
    RACK,C,1,ea
    RACK,D,2,ea
    RACK,GLUE,5,g
    """
  after = """
    assembly,part,quantity,unit
    RACK,D,1,ea
    RACK,X,1,EA
    RACK,Y,3,ea
    RACK,TAPE,0.2,m
    """
  replaced = """
    old,new,use_up
    B,MID,yes
    MID,Y,Yes
    A,Y,yes
    A,X,YES
    C,MID,no
    D,Y,yes
    GLUE,TAPE,yes
    """
  stocked = "part,on_hand\nA,14\nB,6\nC,50\nD,25\nX,3\nY,5\nGLUE,400\n"
  expected = """
    A,ea,0,0,0,0,0,0,0,14,0,
    B,,0,0,0,0,0,0,0,6,0,
    C,ea,0,0,0,0,0,0,0,0,50,
    D,ea,10,0,10,0,0,0,0,0,15,
    GLUE,g,0,0,0,0,0,0,0,0,400,
    TAPE,m,2,0,0,0,2,0,0,0,0,
    X,EA,10,10,0,0,0,0,0,0,3,10 A
    Y,ea,30,10,5,0,15,0,0,0,0,4 A; 6 B
    """
  expect run_plan(before, after, 10, stocked, replaced) == planned(expected)
}

test "a subassembly isn't used up, and doesn't use a part up" with scenarios {
  expected = """
    A,,0,0,0,0,0,0,0,0,5,
    B,,1,0,0,0,0,1,0,0,0,
    P,,0,0,0,0,0,0,0,0,5,
    Q,,1,0,0,0,1,0,0,0,0,
    """
  expect run_plan(
    outline_file("T: A; A: P"),
    outline_file("T: B; B: Q"),
    1,
    "part,on_hand\nA,5\nP,5\n",
    "old,new,use_up\nA,Q,yes\nP,B,yes\n",
  ) == planned(expected)
}

test "a part is still used up if the new product takes its number" with scenarios {
  after = outline_file(each("T: Q", "P: Q"))
  expect run_plan(
    outline_file("T: P"),
    after,
    3,
    "part,on_hand\nP,2\n",
    "old,new,use_up\nP,Q,yes\n",
  ) == planned("P,,0,0,0,0,0,0,0,2,0,\nQ,,3,2,0,0,1,0,0,0,0,2 P")
}

test "only a plan reads use_up" with scenarios {
  file = outline_file("T: P")
  (unclear, twice) = ("old,new,use_up\nX,Y,y\n", "old,new,use_up,use_up\nX,Y,no,no\n")
  expect run_on(file, file, unclear, "--build 1")
    == refused(`replaced.csv: line 2: expected yes or no in the column "use_up", but found "y"`)
  expect run_on(file, file, twice, "--build 1")
    == refused("replaced.csv: line 1: two columns have the same name")
  expect run_on(file, file, unclear) == run_on(file, file)
  expect run_on(file, file, twice) == run_on(file, file)
}
