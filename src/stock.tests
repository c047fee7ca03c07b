import server/scenarios { CommandResult }
import ./testing/outlines { outline_file }
import ./testing/runs { planned, refused, run_on, run_plan }

const lamp = "assembly,part,quantity,unit\nLAMP,CABLE,2,m\nLAMP,BULB,1,ea\n"

fn ten_lamps(stock_file: Str) -> CommandResult { run_plan(lamp, lamp, 10, stock_file) }

test "a number's rows are added, and stock is used before orders" with scenarios {
  file = "\u{feff}On_Order,bin, Part ,on_hand\r\n5,A,BULB,3\r\n,,,\r\n4,B, BU\u{200b}LB,\r\n,C,CABLE,0.5\r\n"
  expect ten_lamps(file) == planned("BULB,ea,10,0,3,7,0,0,2,0,0,\nCABLE,m,20,0,0.5,0,19.5,0,0,0,0,")
}

test "--stock needs --build" with scenarios {
  outcome = run_on(lamp, lamp, options: "--stock stock.csv", stock_file: "part,on_hand\nCABLE,4\n")
  expect outcome.exit_code == 2 and outcome.stdout.is_empty()
  expect outcome.stderr.contains("--stock needs --build")
}

test "mistakes in the stock file are refused, even on a row that wouldn't count" with scenarios {
  expect ten_lamps("part,on_hand\nCABLE,4\nBULB,-2\n")
    == refused(`stock.csv: line 3: expected a quantity such as 4 or 0.25, but found "-2"`)
  expect ten_lamps("part,on_hand,on_order\nOTHER,4,soon\n")
    == refused(`stock.csv: line 2: expected a quantity such as 4 or 0.25, but found "soon"`)
  expect ten_lamps("part,on_hand\n,0\n") == refused(`stock.csv: line 2: the column "part" is empty`)
  expect ten_lamps(each("", "part,on_order\nBULB,1\n"))
    == refused("stock.csv: line 1: expected the columns part and on_hand")
  expect ten_lamps("part,on_hand,on_order,on_order\n")
    == refused("stock.csv: line 1: two columns have the same name")
  expect run_on(lamp, lamp, options: "--build 1 --stock x")
    == CommandResult { exit_code: 2, stderr: "bomdiff: x: no such file or folder\n" }
}

test "the stock file is read after the others, and before repeats are checked" with scenarios {
  expect run_plan(lamp, outline_file("T: T"), 1, "").stderr.contains("contains itself")
  expect run_plan(lamp, lamp, 1, "", table_file: "").stderr.contains("replaced.csv")
  expect run_plan(lamp, outline_file("T: S; S: P P"), 1, "").stderr.contains("stock.csv")
}

test "the stock's units join the check for two units" with scenarios {
  expect ten_lamps("part,on_hand,unit\nCABLE,100,ft\n")
    == refused(`stock.csv: line 2: CABLE has the unit "ft", but "m" on line 2 of old.csv`)
  expect run_plan(
    outline_file("T: P"),
    outline_file("T: Q"),
    1,
    "part,on_hand,on_order,unit\nP,1,,g\nP,,1,kg\n",
  ) == refused(`stock.csv: line 3: P has the unit "kg", but "g" on line 2 of stock.csv`)
}

test "a unit comes from the stock only if neither list has one" with scenarios {
  file = "assembly,part,quantity,unit\nT,P,1,\nT,Q,1,m\n"
  expect run_plan(file, file, 1, "part,on_hand,unit\nP,0,lb\nP,1, Kg\nP,1,KG\nQ,1,M\n")
    == planned("P,Kg,1,0,1,0,0,0,0,0,1,\nQ,m,1,0,1,0,0,0,0,0,0,")
}

test "rows of 0, and numbers that aren't in the plan, are ignored with their units" with scenarios {
  file = "part,on_hand,on_order,unit\nCABLE,0,,ft\nLAMP,1,1,ea\nLAMP,1,1,set\nX,1,,g\nX,1,,kg\n"
  expect ten_lamps(file) == planned("BULB,ea,10,0,0,0,10,0,0,0,0,\nCABLE,m,20,0,0,0,20,0,0,0,0,")
}
