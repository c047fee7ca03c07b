// A list by assembly that gives a subassembly's rows again, as some exports do for each use.
import random
import server/scenarios { CommandResult }
import ./testing/files { csv_of }
import ./testing/random_lists { Line, Revisions, by_assembly, product_of, random_revisions }
import ./testing/reports { report_of }
import ./testing/runs { refused, run_on }

const header = "assembly,part,quantity"

fn refused_for(file: Str, numbers: Str) -> CommandResult {
  refused(
    "{file}: every row of {numbers} is given more than once: "
      + "give a subassembly's rows once, or add the quantities into one row"
  )
}

fn bike(spokes: Int) -> Text {
  wheel = "WHEEL,RIM,1 WHEEL,SPOKE,{spokes}"
  csv_of(header, "BIKE,FRONT,1 FRONT,WHEEL,1 {wheel} BIKE,REAR,1 REAR,WHEEL,1 {wheel}")
}

test "a shared subassembly whose rows are given for each use is refused" with scenarios {
  expect run_on(bike(32), bike(36)) == refused_for("old.csv", "WHEEL")
}

test "repeats are found in any order, by value, and past rows of 0" with scenarios {
  expect run_on(
    csv_of(header, "CART,AXLE,2 AXLE,ROD,1 AXLE,NUT,2"),
    csv_of(header, "AXLE,NUT,2 AXLE,ROD,1 CART,AXLE,2 AXLE,DRAWING,0 AXLE,ROD,1 AXLE,NUT,2.0"),
  ) == refused_for("new.csv", "AXLE")
}

test "every such subassembly is named" with scenarios {
  file = csv_of(header, "T,C,1 T,B,1 T,A,1 C,P,1 C,P,1 C,P,1 B,P,1 A,P,2 A,P,2")
  expect run_on(file, file) == refused_for("old.csv", "A, C")
}

test "other repeated rows are added, and so are the finished product's" with scenarios {
  amp = "AMP,BOARD,1 AMP,BOARD,1 BOARD,PCB,1 BOARD,R10K,1 BOARD,R10K,1"
  expected = """
    AMP -> AMP

    Structural changes
      (none)

    Net change per finished unit
      R10K: +2 (4 -> 6)
          +2 in BOARD (2 x 2 -> 2 x 3)

    No longer needed
      (none)

    """
  expect run_on(csv_of(header, amp), csv_of(header, "{amp} BOARD,R10K,1"))
    == CommandResult { stdout: expected }
}

test "unequal quantities, rows of 0 and a list by level aren't repeats" with scenarios {
  file = each(
    csv_of(header, "T,A,1 A,P,1 A,P,2"),
    csv_of(header, "T,A,1 A,DRAWING,0 A,DRAWING,0"),
    "level,part,quantity\n0,T,\n1,A,1\n2,P,1\n2,P,1\n",
    "level,assembly,part,quantity\n0,,T,\n1,T,A,1\n2,A,P,1\n2,A,P,1\n",
  )
  expect run_on(file, file).exit_code == 0
}

test "repeated rows don't hide a loop, in their own list or in the other" with scenarios {
  looped = csv_of(header, "T,A,1 A,B,1 A,B,1 B,A,1 B,A,1")
  expect run_on(looped, bike(32)) == refused("old.csv: assembly A contains itself: A -> B -> A")
  expect run_on(bike(32), looped) == refused("new.csv: assembly A contains itself: A -> B -> A")
}

// What an export writes if it follows each use of a subassembly with that one's rows.
fn for_each_use(lines: [Line], assembly: Str) -> List<Line> {
  lines
    .filter(line => line.assembly == assembly)
    .flat_map(line => [copy line] + for_each_use(lines, line.part))
}

test "rows that are given for each use never make a wrong report" (seed: u32) with scenarios {
  var rng = random.new(seed)
  lists = Revisions { ..random_revisions(edit rng), replaced: [] }
  exported = by_assembly(for_each_use(lists.after, product_of(lists.after)))
  outcome = run_on(by_assembly(lists.before), exported)
  expect outcome.stdout == if outcome.exit_code == 0 { report_of(lists) } else { "" }
}

// Gives most of some assemblies' rows again, once or twice, and shuffles the list.
fn with_repeats(edit rng: random.Rng, lines: [Line]) -> List<Line> {
  var all = copy lines
  for _ in 0..rng.below(4) {
    assembly = lines[rng.below(lines.size)].assembly
    all.extend(lines.filter(line => line.assembly == assembly and rng.below(5) > 0))
  }

  rng.shuffle(edit all)
  all
}

fn is_all_repeats(lines: [Line], assembly: Str) -> Bool {
  rows = lines.filter(line => line.assembly == assembly and line.thousandths > 0)
  lines.any(line => line.part == assembly)
    and not rows.is_empty()
    and rows.all(row => rows.count(other => other == row) > 1)
}

test "a list is refused for just the subassemblies that are all repeats" (seed: u32)
    with scenarios {
  var rng = random.new(seed)
  lines = with_repeats(edit rng, random_revisions(edit rng).after)
  before: List<Line> = [Line { assembly: "TOP", part: "P", thousandths: 1000 }]
  numbers =
    Set.of(lines.map(line => line.assembly)).keys().filter(number => is_all_repeats(lines, number))
  outcome = run_on(by_assembly(before), by_assembly(lines))
  if numbers.is_empty() {
    expect outcome
      == CommandResult { stdout: report_of(Revisions { before, after: lines, replaced: [] }) }
  } else {
    expect outcome == refused_for("new.csv", numbers.sorted().join(", "))
  }
}
