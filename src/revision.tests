import ./testing/outlines { lines_of, revision_of }

test "quantities multiply down every level and add up over every place" {
  bike = revision_of("HUB: BALL*9 GREASE*0.25; BIKE: WHEEL*2 HUB BALL*4; WHEEL: HUB*2")
  expect bike.product == "BIKE"
  expect bike.total("HUB").text() == "5"
  expect bike.total("BALL").text() == "49"
  expect bike.total("GREASE").text() == "1.25"
  expect bike.total("BELL").is_zero()
}

expect revision_of("TOP: BOLT*2 NUT BOLT*3").total("BOLT").text() == "5"
expect revision_of("TOP: OPTION*0; OPTION: BOLT*3").total("BOLT").is_zero()

test "a bought subassembly is a part, and what's only inside it is left out" {
  lines = lines_of("T: MOTOR*2 BOLT; MOTOR: GEARBOX BOLT*6; GEARBOX: GEAR")
  found = Revision.of(lines, Set.of(["MOTOR"]))
  expect found.assemblies == revision_of("T: MOTOR*2 BOLT").assemblies
  expect found.is_bought("MOTOR")
  expect ["MOTOR", "BOLT", "GEAR"].map(number => found.total(number).text()) == ["2", "1", "0"]
}

test "a subassembly that's also used outside a bought one is built for those uses" {
  lines = lines_of("T: MOTOR*2 GEARBOX; MOTOR: GEARBOX; GEARBOX: GEAR*3")
  found = Revision.of(lines, Set.of(["MOTOR"]))
  expect found.is_assembly("GEARBOX") and found.total("GEAR").text() == "3"
}

test "a loop is refused inside a bought subassembly" {
  expect Revision.of(
    lines_of("T: M; M: A; A: B; B: A"),
    Set.of([each("M", "A")]),
  ) fails :contains_itself(["A", "B", "A"])
}

test "a list has exactly one product" {
  expect Revision.of([]) fails :no_parts
  expect revision_of("B: X; A: X") fails :several_products(["A", "B"])
  expect "{Refusal.several_products(["A", "B"])}"
    == "expected one finished product, but no assembly contains any of A, B"
}

test "a loop is refused, even if it's unused or out of the product's reach" {
  expect revision_of("A: A") fails :contains_itself(["A", "A"])
  expect revision_of("TOP: A; A: B; B: C; C: A*0") fails :contains_itself(["A", "B", "C", "A"])
  expect revision_of("TOP: X; A: B; B: A") fails :contains_itself(["A", "B", "A"])
}

test "a loop is the reason for a refusal, even if there are several products too" {
  expect revision_of("T: A; U: P; A: A") fails :contains_itself(["A", "A"])
}

test "the check of a loop rejects a chain that's open, broken or too short" {
  assemblies = gather(lines_of("T: A; A: B; B: A P"))
  expect goes_round(assemblies, ["A", "B", "A"])
  expect not goes_round(assemblies, ["T", "A", "B"])
  expect not goes_round(assemblies, ["T", "A", "B", "T"])
  expect not goes_round(assemblies, ["A"])
}

test "2^100 routes to a part take no longer than one" {
  levels = List.filled_by(100, n => "A{n}: L{n} R{n}; L{n}: A{n + 1}; R{n}: A{n + 1}")
  expect revision_of(levels.join(";")).total("A100").text() == "1267650600228229401496703205376"
}

// Whether a walk of `steps` lines can start at `start`.
fn can_descend(lines: [Line], start: Str, steps: Int) -> Bool {
  steps == 0
    or lines.any(line => line.assembly == start and can_descend(lines, line.part, steps - 1))
}

test "of all the lists of four assemblies, just those with a loop are refused, and it's real" {
  set_time_limit(120s)
  for chosen in 0..(1 << 16) {
    var lines =
      List.filled_by(4, n => Line { assembly: "TOP", part: "{n}", quantity: Quantity.whole(1) })
    for bit in 0..16 {
      if ((chosen >> bit) & 1) == 0 { continue }
      lines.push(Line { assembly: "{bit / 4}", part: "{bit % 4}", quantity: Quantity.whole(1) })
    }

    // A walk that's longer than there are assemblies has to visit one twice.
    has_loop = can_descend(lines, "TOP", 5)
    _ = Revision.of(lines) catch refusal {
      :contains_itself(chain) = refusal else panic("only a loop can be wrong here")
      expect has_loop and chain.size >= 2 and chain[0] == chain[chain.size - 1]
      for at in 1..chain.size {
        expect lines.any(line => line.assembly == chain[at - 1] and line.part == chain[at])
      }

      continue
    }

    expect not has_loop
  }
}
