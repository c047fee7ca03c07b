test "a chain of replacements is followed, forward only" {
  rows = parse("Old,New\nA,B\nB,D\nB,C\n")
  expect rows.successors("A") == ["B", "C", "D"]
  expect rows.successors("D").is_empty()
}

test "numbers that replace each other are interchangeable" {
  rows = parse("old,new\nA,B\nB,A\nC,C\n")
  expect rows.successors("A") == ["B"] and rows.successors("B") == ["A"]
  expect rows.successors("C").is_empty()
}

test "linked numbers are one family" {
  rows = parse("old,new\nA,B\nC,D\nC,B\nE,F\n")
  expect rows.family("A") == rows.family("D") and rows.family("A") != rows.family("F")
  expect rows.family("G") == "G"
}

test "takers are reached by yes rows alone, even round a circle" {
  rows =
    parse("old,new,Use_Up\nA,C, YES\nA,C,No\nC,B,yes\nB,A,yes\nC,D,\nD,E,yes\n", is_for_plan: true)
  expect rows.takers("A") == ["B", "C"] and rows.takers("D") == ["E"]
  expect rows.successors("A") == ["B", "C", "D", "E"]
}

test "only a written no forbids, for just its two numbers, unless a yes row has the same two" {
  rows = "A,B, NO\nB,A,yes\nB,C,no\nA,M,yes\nM,B,yes\nC,D,\nD,D,no\nE,F,no\nE,F,yes\nE,F,no\n"
  parsed = parse("old,new,use_up\n{rows}", is_for_plan: true)
  numbers: List<Text> = ["A", "B", "C", "D", "E", "F", "M"]
  (from, to) = (each(numbers), each(numbers))
  expect parsed.forbids(from, to) == ("{from}>{to}" is "A>B" | "B>C")
}

expect parse("from,to\nA,B\n") fails Mistake { line: 1, .. }
expect parse("old,new\nA,B\nC,\n") fails Mistake { line: 3, .. }
