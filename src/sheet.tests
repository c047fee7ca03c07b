// What all the files share: characters that can't be seen in numbers, and how headings are matched.
import random
import server/scenarios { CommandResult }
import ./testing/outlines { outline_file }
import ./testing/random_lists {
  by_assembly, indented, product_of, random_revisions, rows_with_assemblies, with_both_columns,
}
import ./testing/runs { planned, refused, run_on, run_plan }

const unseen: List<Text> = ["\u{ad}", "\u{200b}", "\u{200c}", "\u{200d}", "\u{2060}", "\u{feff}"]

const header = "assembly,part,quantity\n"

test "a character that can't be seen doesn't make another part" with scenarios {
  before = "{header}RACK,BOLT,8\nRACK,M5 NUT,8\nRACK,PIN,2\n"
  after = "{header}RACK,BOLT \u{200b},8\n\u{feff}RACK,M5\u{a0}NUT,10\nRACK,CL\u{ad}IP,2\n"
  expected = """
    RACK -> RACK

    Structural changes
      replaced    2 PIN by 2 CLIP in RACK

    Net change per finished unit
      CLIP: +2 (0 -> 2)
          +2 in RACK (0 -> 2), replacing PIN
      M5 NUT: +2 (8 -> 10)
          +2 in RACK (8 -> 10)
      PIN: -2 (2 -> 0)
          -2 in RACK (2 -> 0), replaced by CLIP

    No longer needed
      PIN (replaced by CLIP)

    """
  expect run_on(before, after, "old,new\nPIN\u{2060},CLIP\n") == CommandResult { stdout: expected }
}

test "a number with nothing else in it is refused as empty" with scenarios {
  file = "{header}T,P,1\n"
  number = "{each(unseen)}\u{a0}\u{200b}"
  expect run_on(file, "{header}T,{number},1\n")
    == refused(`new.csv: line 2: the column "part" is empty`)
  expect run_on(file, file, "old,new\nP,{number}\n")
    == refused(`replaced.csv: line 2: the column "new" is empty`)
}

test "control characters and direction marks are still refused" with scenarios {
  file = "{header}T,B\u{200b}{each("\t", "\u{1b}", "\u{200e}", "\u{202e}", "\u{2066}")}C,1\n"
  expect run_on(file, file) == refused(`old.csv: line 2: the column "part" has a control character`)
}

test "a character that can't be seen doesn't hide a loop, a repeat or a unit" with scenarios {
  file = "assembly,part,quantity,unit\nT,A,1,ea\nA,P,1,m\n"
  expect run_on(file, "{file}A,A\u{200b},1,ea\n")
    == refused("new.csv: assembly A contains itself: A -> A")
  expect run_on(file, "{file}A\u{200c},P\u{200d},1,m\n").stderr.contains("every row of A is")
  expect run_on(file, "{file}T,P\u{ad},1,ft\n").stderr.contains(`P has the unit "ft"`)
}

// Rewrites each cell of the columns that hold numbers.
fn with_numbers(file: Str, rewrite: fn(Str) -> Text) -> Text {
  var rows = file.lines().map(row => row.split(',').map(cell => copy cell))
  headings = copy rows[0]
  for edit row in rows[1..] {
    for at, heading in headings {
      if heading is "assembly" | "part" | "old" | "new" { row[at] = rewrite(row[at]) }
    }
  }

  rows.map(row => row.join(",")).join("\n")
}

// Gives a number a space, a letter outside ASCII, and padding that has to be trimmed.
fn padded(number: Str) -> Text {
  if number.is_empty() { " " } else { " {number} É\t" }
}

fn with_unseen(edit rng: random.Rng, number: Str) -> Text {
  var text = some_unseen(edit rng)
  for char in number.chars {
    text.push_char(if char == ' ' and rng.below(3) == 0 { '\u{a0}' } else { char })
    text.add(some_unseen(edit rng))
  }

  text
}

fn some_unseen(edit rng: random.Rng) -> Text {
  var text = ""
  while rng.below(5) == 0 { text.add(unseen[rng.below(unseen.size)]) }
  text
}

test "unseen characters make no difference, in any number of any file" (seed: u32) with scenarios {
  var rng = random.new(seed)
  lists = random_revisions(edit rng)
  by_level = indented(edit rng, product_of(lists.after), lists.after)
  files = [
    by_assembly(lists.before),
    if rng.below(2) == 0 { by_level } else { with_both_columns(rows_with_assemblies(by_level)) },
    "old,new\n" + lists.replaced.map(row => "{row.0},{row.1}\n").join(""),
  ].map(file => with_numbers(file, number => padded(number)))
  pasted = files.map(file => with_numbers(file, number => with_unseen(edit rng, number)))

  // A random list may be refused for its repeats, but for nothing else.
  plain = run_on(files[0], files[1], files[2])
  expect plain.exit_code == 0 or plain.stderr.contains("is given more than once")
  expect run_on(pasted[0], pasted[1], pasted[2]) == plain
}

test "On Order, Make/Buy and Use-Up are read" with scenarios {
  rows = "0,CONV,1,\n1,MOTOR,2,buy\n2,GEAR,1,\n1,BELT-"
  expected = """
    BELT-A,,0,0,0,0,0,0,6,4,0,
    BELT-B,,10,4,0,0,6,0,0,0,0,4 BELT-A
    MOTOR,,20,0,0,20,0,0,0,0,0,
    """
  expect run_plan(
    "Level,Part,Quantity,Make/Buy\n{rows}A,1,\n",
    "level,part,quantity,Make / Buy\n{rows}B,1,\n",
    10,
    "Part,OnHand,On Order,Unit $\nMOTOR,0,20,310\nBELT-A,4,6,12\n",
    "Old,New,Use-Up\nBELT-A,BELT-B,yes\n",
  ) == planned(expected)
}

test "on_order and On Order are one column, given twice" with scenarios {
  file = outline_file("CONV: MOTOR*2 BELT")
  expect run_plan(file, file, 10, "part,on_hand,on_order,On Order\nMOTOR,0,5,20\n")
    == refused("stock.csv: line 1: two columns have the same name")
}

// The old list, the new one, the stock and the table. They have every column that's ever read, and
// the plan depends on each.
const full_files: List<Text> = [
  "level,part,quantity,unit,make_buy\n0,T,1,,\n1,M,2,,buy\n2,G,1,,\n1,A,1,m,\n",
  "assembly,part,quantity,unit,make_buy\nT,M,2,ea,buy\nM,G,1,,\nT,B,1,,\n",
  "part,on_hand,on_order,unit\nM,1,5,\nA,4,,\nB,1,,M\n",
  "old,new,use_up\nA,B,yes\n",
]

const full_plan = """
  A,m,0,0,0,0,0,0,0,4,0,
  B,M,10,4,1,0,5,0,0,0,0,4 A
  M,ea,20,0,1,5,14,0,0,0,0,
  """

fn plan_from(files: [Text]) -> CommandResult {
  run_plan(files[0], files[1], 10, files[2], files[3])
}

// The heading's letters in any case, with any separators or none between and around them.
fn respelled(edit rng: random.Rng, heading: Str) -> Text {
  var text = ""
  for letter in heading.replace("_", "").chars {
    text.add(some_separators(edit rng))
    text.add(if rng.below(2) == 0 { "{letter}" } else { "{letter}".upper_ascii() })
  }

  text + some_separators(edit rng)
}

fn some_separators(edit rng: random.Rng) -> Text {
  var text = ""
  while rng.below(4) == 0 { text.add([" ", "\u{a0}", "_", "-", "/"][rng.below(5)]) }
  text
}

fn headings_of(file: Str) -> List<Text> { file.lines()[0].split(',').map(heading => copy heading) }

fn with_column(file: Str, heading: Str) -> Text {
  rows = file.lines()
  "{rows[0]},{heading}\n" + rows[1..].map(row => "{row},7\n").join("")
}

test "every column of every file is found, however it's spelled" (seed: u32) with scenarios {
  var rng = random.new(seed)
  files = full_files.map(file => {
    headings = headings_of(file).map(heading => respelled(edit rng, heading))
    "{headings.join(",")}\n{file.lines()[1..].join("\n")}"
  })

  expect plan_from(files) == planned(full_plan)
}

test "a second spelling of a column is refused, and any other heading is ignored" (seed: u32)
    with scenarios {
  var rng = random.new(seed), files = copy full_files
  at = rng.below(files.size)
  headings = headings_of(files[at])
  heading = respelled(edit rng, headings[rng.below(headings.size)])
  files[at] = with_column(full_files[at], heading)
  name = ["old", "new", "stock", "replaced"][at]
  expect plan_from(files) == refused("{name}.csv: line 1: two columns have the same name")

  files[at] = with_column(full_files[at], heading + ["s", ".", "$", "2", "\\"][rng.below(5)])
  expect plan_from(files) == planned(full_plan)
}
