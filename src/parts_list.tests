import tasks
import ./testing/files { csv_of }
import ./testing/outlines { revision_of }

// Reads a file's revision, without the checks that come before a comparison. The field is
// private, so this helper can't be in testing/.
pub fn revision_in(text: Str) -> Revision { parse("list.csv", text).revision }

pub fn refusal_of(text: Str) -> Text {
  _ = revision_in(text) catch e { return "{e}" }
  "accepted"
}

test "a spreadsheet's export is read as it is" {
  text =
    "\u{feff}Quantity, Part ,Assembly,Notes\r\n2, WHEEL ,BIKE,\r\n,,,\r\n0.5,\"OIL,5W\",WHEEL,x\r\n"
  expect revision_in(text).assemblies == revision_of("BIKE: WHEEL*2; WHEEL: OIL,5W*0.5").assemblies
}

test "part numbers that differ in case or in a leading zero are different parts" {
  parsed = revision_in("assembly,part,quantity\nT,m5,1\nT,M5,2\nT,07,3\nT,7,4\n")
  expect ["m5", "M5", "07", "7"].map(number => parsed.total(number).text()) == ["1", "2", "3", "4"]
}

test "a column can't be given twice" {
  expect refusal_of("assembly,part,quantity,Quantity\nT,P,1,5\n")
    == "line 1: two columns have the same name"
}

test "a column that isn't read may be given twice" {
  expect refusal_of("assembly,description,part,description,quantity\nT,Cart,P,Pin,1\n")
    == "accepted"
}

test "a row must be as wide as the header, unless it's blank" {
  expect refusal_of("assembly,part,quantity,notes\nT,P,1{each("", ",5,x")}\n")
    == "line 2: a row has a different number of cells than the header"
  expect refusal_of("assembly,part,quantity\nT,P,1\n \n,\n") == "accepted"
}

test "a mistake is reported with its line" {
  header = "assembly,part,quantity\n"
  expect refusal_of("{header}A,B,1\nA,C,-2\n")
    == "line 3: expected a quantity such as 4 or 0.25, but found \"-2\""
  expect refusal_of("{header}A,B,\n")
    == "line 2: expected a quantity such as 4 or 0.25, but found \"\""
  expect refusal_of("{header},B,1\n") == "line 2: the column \"assembly\" is empty"
  expect refusal_of("{header}A,\"B{each("\n", "\t", "\u{1b}")}C\",1\n")
    == "line 2: the column \"part\" has a control character"
  expect refusal_of("{header}A,\"B,1\n") == "line 2: a quote isn't closed"
  expect refusal_of("{header}A,B,1,5\n").starts_with("line 2: ")
}

test "a file that isn't a parts list is refused" {
  expect refusal_of(each("", "part,quantity\nA,1\n")).starts_with("line 1: expected the columns")
  expect refusal_of("assembly,part,quantity\n") == "there are no parts in the list"
}

const level_header = "level,part,quantity"

test "an indented list is the same revision as one by assembly" {
  expected = revision_of("T: A*2 P; A: S Q*3; S: R*0.5")
  expect revision_in(csv_of(level_header, "0,T, 1,A,2 2,S,1 3,R,0.5 2,Q,3 1,P,1")).assemblies
    == expected.assemblies
  expect revision_in(csv_of(level_header, "1,T,1 2,P,1 2,A,2 3,Q,3 3,S,1 4,R,0.5")).assemblies
    == expected.assemblies
}

test "a shared subassembly is spelled out once or every time" {
  rows = each(
    "0,T, 1,S,2 2,P,3 1,A,1 2,S,1",
    "0,T, 1,S,2 1,A,1 2,S,1 3,P,3",
    "0,T, 1,S,2 2,P,3 1,A,1 2,S,1 3,P,1 3,P,2.0",
  )
  expect revision_in(csv_of(level_header, rows)).total("P").text() == "9"
  expect revision_in("level,assembly,part,quantity\n0,,T,\n1,T,S,1\n2,S,P,3\n1,T,S,1\n2,S,P,3")
      .total("P")
      .text()
    == "6"
}

test "a row that names one assembly and is indented below another is refused" {
  sorted_by_level = "level,assembly,part,quantity\n0,,BIKE,\n1,BIKE,WHEEL,2\n1,BIKE,FRAME,1\n"
  expect refusal_of("{sorted_by_level}2,WHEEL,SPOKE,32\n2,FRAME,BOLT,4\n")
    == "line 5: the column \"assembly\" says WHEEL, but the levels put this row in FRAME"
}

test "an assembly that's indented below itself is a loop" {
  expect refusal_of(
    csv_of(level_header, each("0,T, 1,A,1 2,B,1 3,A,1", "0,T, 1,A,1 2,B,1 3,A,1 4,P,1"))
  ) == "assembly A contains itself: A -> B -> A"
}

test "mistakes in an indented list" {
  expect refusal_of(csv_of(level_header, "0,T, 1,S,1 2,P,3 1,S,1 2,P,4"))
    == "line 5: assembly S has other contents on line 3"
  expect refusal_of(csv_of(level_header, "0,T, 2,P,1"))
    .starts_with("line 3: this row is more than one level")
  expect refusal_of(csv_of(level_header, "1,A,1 2,P,1 1,B,1"))
    .starts_with("line 4: only the first row")
  expect refusal_of(csv_of(level_header, "0,T,2 1,P,1"))
    .starts_with("line 2: the first row is the finished")
  expect refusal_of(csv_of(level_header, "0,T, {each("-1", "1.1", "")},P,1"))
    .starts_with("line 3: expected a level")
  expect refusal_of(csv_of(level_header, each("", "0,T,"))) == "there are no parts in the list"
}

test "a damaged file is read or refused, without a panic or a hang" (position: u16, new_byte: u8?) {
  var input = csv_of(level_header, "0,T, 1,\"S\",2 2,P,0.5 1,A,1 2,S,1 3,P,0.5").into_bytes()
  at = Int(position) % input.size
  if new_byte is some(byte) { input[at] = byte } else { input.truncate(at) }
  _ = tasks.isolated(
    limits: tasks.Limits { cpu: :total(1s), memory: 1 << 28 },
    () => refusal_of(input.utf8_lossy()),
  )
}
