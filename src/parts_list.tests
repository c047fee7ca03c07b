import ./examples { revision_of }

fn refusal_of(text: Str) -> Text {
  _ = parse(text) catch e { return "{e}" }
  "accepted"
}

test "a spreadsheet's export is read as it is" {
  text =
    "\u{feff}Quantity, Part ,Assembly,Notes\r\n2, WHEEL ,BIKE,\r\n,,,\r\n0.5,\"OIL,5W\",WHEEL,x\r\n"
  expect parse(text).assemblies == revision_of("BIKE: WHEEL*2; WHEEL: OIL,5W*0.5").assemblies
}

test "a mistake is reported with its line" {
  header = "assembly,part,quantity\n"
  expect refusal_of("{header}A,B,1\nA,C,-2\n")
    == "line 3: expected a quantity such as 4 or 0.25, but found \"-2\""
  expect refusal_of("{header}A,B,\n")
    == "line 2: expected a quantity such as 4 or 0.25, but found \"\""
  expect refusal_of("{header},B,1\n") == "line 2: the column \"assembly\" is empty"
  expect refusal_of("{header}A,\"B{each("\n", "\t", "\u{1b}")}C\",1\n")
    == "line 2: the column \"part\" has a control character"
  expect refusal_of("{header}A,\"B,1\n") == "line 2: a quote isn't closed"
  expect refusal_of("{header}A,B,1,5\n").starts_with("line 2: ")
}

test "a file that isn't a parts list is refused" {
  expect refusal_of(each("", "part,quantity\nA,1\n")).starts_with("line 1: expected the columns")
  expect refusal_of("assembly,part,quantity\n") == "there are no parts in the list"
}
