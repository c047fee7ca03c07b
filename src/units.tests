import random
import server/scenarios { CommandResult }
import ./testing/files { csv_of }
import ./testing/random_lists { Line, by_assembly, indented, product_of, random_revisions }
import ./testing/runs { refused, run_on }

const assembly_header = "assembly,part,quantity,unit"
const level_header = "level,part,quantity,unit"

test "a part whose unit changes is refused" with scenarios {
  expect run_on(
    csv_of(assembly_header, "LAMP,BULB,1,ea LAMP,CABLE,2,m"),
    csv_of(level_header, "0,LAMP,1,ea 1,BULB,1,ea 1,CABLE,2,ft"),
  ) == refused(`new.csv: line 4: CABLE has the unit "ft", but "m" on line 3 of old.csv`)
}

test "a part with two units in one file is refused" with scenarios {
  expect run_on(
    "level,part,quantity\n0,LAMP,1\n1,CABLE,2\n",
    "assembly,part,quantity,Unit\nLAMP,CABLE,2,m\nLAMP,HEAD,1,ea\nHEAD,CABLE,300,mm\n",
  ) == refused(`new.csv: line 4: CABLE has the unit "mm", but "m" on line 2 of new.csv`)
}

test "a subassembly has a unit too, and so do the rows of its second listing" with scenarios {
  file = csv_of(level_header, "0,T,, 1,S,1,ea 2,P,2,m 1,S,1,ea 2,P,2,ft")
  expect run_on(file, file)
    == refused(`old.csv: line 6: P has the unit "ft", but "m" on line 4 of old.csv`)
  expect run_on(
    csv_of(assembly_header, "T,S,1,ea S,P,1,"),
    csv_of(assembly_header, "T,S,1,set S,P,1,"),
  ) == refused(`new.csv: line 2: S has the unit "set", but "ea" on line 2 of old.csv`)
}

test "only A to Z match in either case" with scenarios {
  expect run_on(csv_of(assembly_header, "T,WIRE,1,Ω"), csv_of(assembly_header, "T,WIRE,1,ω"))
    == refused(`new.csv: line 2: WIRE has the unit "ω", but "Ω" on line 2 of old.csv`)
}

test "empty cells, rows of 0, the product and replacements may have any unit" with scenarios {
  header = "level,part,quantity,unit\n"
  before =
    "0,LAMP,1,set\n1,BULB,1,EA\n1,CABLE,2,m\n1,GLUE,5,g\n1,HEAD,1,ea\n2,SHADE,1,ea\n2,CABLE,0,ft\n"
  after = "0,LAMP,1,ea\n1,BULB,1, ea\n1,CABLE,2.5,\n1,TAPE,0.2,m\n1,HEAD,1,ea\n2,SHADE,1,ea\n"
  expected = """
    LAMP -> LAMP

    Structural changes
      replaced    5 GLUE by 0.2 TAPE in LAMP

    Net change per finished unit
      CABLE: +0.5 (2 -> 2.5)
          +0.5 in LAMP (2 -> 2.5)
      GLUE: -5 (5 -> 0)
          -5 in LAMP (5 -> 0), replaced by TAPE
      TAPE: +0.2 (0 -> 0.2)
          +0.2 in LAMP (0 -> 0.2), replacing GLUE

    No longer needed
      GLUE (replaced by TAPE)

    """
  expect run_on(header + before, header + after, "old,new\nGLUE,TAPE\n")
    == CommandResult { stdout: expected }
}

test "a parts list can't have two unit columns, but the replacements may" with scenarios {
  file = csv_of(assembly_header, "T,P,1,m")
  expect run_on(file, "assembly,part,quantity,unit,Unit\nT,P,1,m,m\n")
    == refused("new.csv: line 1: two columns have the same name")
  expect run_on(file, file, "old,unit,new,unit\nP,m,Q,ft\n").exit_code == 0
}

test "units don't hide a loop, in their own list or in the other" with scenarios {
  looped = each(
    csv_of(assembly_header, "CART,AXLE,1,ea AXLE,HUB,1,ea AXLE,HUB,1,ea HUB,AXLE,1,set"),
    csv_of(level_header, "0,CART,, 1,AXLE,1,ea 2,HUB,1,ea 3,AXLE,1,set"),
  )
  other =
    each("assembly,part,quantity\nCART,AXLE,1\n", csv_of(assembly_header, "T,AXLE,1,m T,AXLE,1,ft"))
  shown = "assembly AXLE contains itself: AXLE -> HUB -> AXLE"
  expect run_on(looped, other) == refused("old.csv: {shown}")
  expect run_on(other, looped) == refused("new.csv: {shown}")
}

// A unit that was written on a row where it counts.
data Written { file: Text, line: Int, number: Text, unit: Text }

fn in_either_layout(edit rng: random.Rng, lines: [Line]) -> Text {
  if rng.below(2) == 0 { by_assembly(lines) } else { indented(edit rng, product_of(lines), lines) }
}

// Usually adds a unit column. Where a unit counts, it's seldom other than the number's usual one.
fn with_units(edit rng: random.Rng, file: Text, text: Str, edit written: List<Written>) -> Text {
  if rng.below(6) == 0 { return text }
  spellings = [["m", "M", " m ", ""], ["mm", "MM", "mM\t", " "], ["ea", "Ea", "EA ", ""]]
  var rows = List<Text>()
  for at, row in text.lines() {
    [_, number, quantity] = row.split(',').list() else panic("a row has three cells")
    is_ignored = quantity is "" | "0.000"
    kind = if is_ignored or rng.below(12) == 0 { rng.below(3) } else { Int(number[0]) % 3 }
    unit = if at == 0 { "unit" } else { spellings[kind][rng.below(4)] }
    rows.push("{row},{unit}")
    if at > 0 and not is_ignored and not unit.is_blank() {
      written.push(Written { file, line: at + 1, number, unit: unit.trim() })
    }
  }

  rows.join("\n")
}

// The refusal for each two rows that give one number different units.
fn possible_refusals(written: [Written]) -> List<CommandResult> {
  written.flat_map(
    a => written
      .filter(b => a.number == b.number and a.unit.upper_ascii() != b.unit.upper_ascii())
      .map(
        b => refused(
          "{a.file}: line {a.line}: {a.number} has the unit \"{a.unit}\", "
            + "but \"{b.unit}\" on line {b.line} of {b.file}"
        )
      )
  )
}

test "two units for a number are refused, and others change nothing" (seed: u32) with scenarios {
  var rng = random.new(seed), written = List<Written>()
  lists = random_revisions(edit rng)
  before = in_either_layout(edit rng, lists.before)
  after = in_either_layout(edit rng, lists.after)
  outcome = run_on(
    with_units(edit rng, "old.csv", before, edit written),
    with_units(edit rng, "new.csv", after, edit written),
  )

  // A list that's refused without its units is refused for the same reason with them.
  plain = run_on(before, after)
  refusals = possible_refusals(written)
  if plain.exit_code != 0 or refusals.is_empty() {
    expect outcome == plain
  } else {
    expect refusals.has(outcome)
  }
}
