// Checks printed plans against a slow model, and against the rules that must hold for any plan.
// Which assemblies are paired is the program's to choose, so the model asks it.
import random
import server/scenarios
import ./pairing
import ./places { Place }
import ./parts_list { revision_in }
import ./replacements { Replacements }
import ./testing/random_lists {
  Line, amount_of, assemblies_of, bought, by_assembly, indented, is_assembly, one, product_of,
  random_numbering, random_revisions, renumbered, text_of, used, with_marks, without_contents,
}
import ./testing/runs { planned, run_plan }

data Holding { number: Text, on_hand: i128, on_order: i128, unit: Text }
data Link { from: Text, to: Text, use_up: Text }

data Case {
  before: List<Line>,
  after: List<Line>,
  links: List<Link>,
  stock: List<Holding>,
  count: Int,
}

fn random_case(edit rng: random.Rng) -> Case {
  var lists = random_revisions(edit rng)

  // Few subassemblies survive those edits, and few parts go, so often make a gentler change.
  if rng.below(2) == 0 {
    pairs: List<(Text, Text)> = [("P", "Y"), ("Q", "Z")]
    swaps = Map.of_pairs(pairs.filter(_ => rng.below(3) > 0))
    numbering = random_numbering(edit rng, lists.before)
    lists.after = renumbered(renumbered(lists.before, swaps), numbering)
    lists.replaced.extend([("P", "Y"), ("Q", "Z"), ("Q", "P"), ("Y", "Z")])
    for old_number, new_number in numbering {
      for _ in 0..rng.below(3) { lists.replaced.push((old_number, new_number)) }
    }
  }

  numbers = Set.of((lists.before + lists.after).flat_map(line => [line.assembly, line.part])).keys()
  amounts: List<i128> = [0, 0, one / 2, one, 3 * one, 20 * one, 500 * one]
  stock = List.filled_by(rng.below(20), _ => {
    number = numbers[rng.below(numbers.size)]
    Holding {
      number,
      on_hand: amounts[rng.below(amounts.size)],
      on_order: amounts[rng.below(amounts.size)],
      unit: [["", "m", "M"], ["", "g", "G"]][Int(number[0]) % 2][rng.below(3)],
    }
  })

  links = lists.replaced.map(row => Link {
    from: row.0,
    to: row.1,
    use_up: ["yes", "YES", "Yes", "no", "No", ""][rng.below(6)],
  })

  Case { before: lists.before, after: lists.after, links, stock, count: 1 + rng.below(12) }
}

fn Case.stock_file(self) -> Text {
  rows = @stock.map(row => "{row.number},{text_of(row.on_hand)},{text_of(row.on_order)},{row.unit}")
  "part,on_hand,on_order,unit\n{rows.join("\n")}"
}

// By level, since a list by assembly may be refused for its repeats.
fn indented_file(edit rng: random.Rng, lines: [Line]) -> Text {
  indented(edit rng, product_of(lines), lines)
}

fn Case.printed(self, edit rng: random.Rng, new_file: Str) -> Text {
  @printed_from(indented_file(edit rng, @before), new_file)
}

fn Case.printed_from(self, old_file: Str, new_file: Str) -> Text {
  rows = @links.map(link => "{link.from},{link.to},{link.use_up}")
  table_file = "old,new,use_up\n{rows.join("\n")}"
  outcome = run_plan(old_file, new_file, @count, @stock_file(), table_file)
  expect outcome.exit_code == 0 and outcome.stderr == ""
  outcome.stdout
}

fn is_inside(lines: [Line], number: Str) -> Bool {
  number != product_of(lines) and used(lines, number) > 0
}

fn Case.numbers(self) -> List<Text> {
  all = Set.of((@before + @after).map(line => line.part)).keys().sorted()
  all.filter(number => is_inside(@before, number) or is_inside(@after, number))
}

fn Case.holding(self, number: Text) -> Holding {
  rows = @stock.filter(row => row.number == number and row.on_hand + row.on_order > 0)
  Holding {
    number,
    on_hand: rows.map(row => row.on_hand).sum(),
    on_order: rows.map(row => row.on_order).sum(),
    unit: rows.first_where(row => row.unit != "")?.unit else "",
  }
}

fn Case.units_match(self, a: Text, b: Text) -> Bool {
  both = [@holding(a).unit.upper_ascii(), @holding(b).unit.upper_ascii()]
  both.has("") or both[0] == both[1]
}

fn contents_of(lines: [Line], assembly: Str) -> Map<Text, Int> {
  var contents = Map<Text, Int>()
  for line in lines {
    if line.assembly == assembly and line.thousandths > 0 {
      contents.get_or_insert(line.part, 0) += line.thousandths
    }
  }

  contents
}

fn Case.says_no(self, from: Text, to: Text) -> Bool {
  cells = @links
    .filter(link => link.from == from and link.to == to)
    .map(link => link.use_up.upper_ascii())
  from != to and cells.has("NO") and not cells.has("YES")
}

// The new number of the very same thing, if the new revision has it.
fn Case.same_as(self, places: [Place], number: Text) -> Text? {
  if not is_assembly(@before, number) {
    return if is_assembly(@after, number) { none } else { number }
  }

  partner = try (try places.first_where(place => place.before == number)).after
  if @says_no(number, partner) { return none }
  var expected = Map<Text, Int>()
  for part, thousandths in contents_of(@before, number) {
    expected[try @same_as(places, part)] = thousandths
  }

  if expected == contents_of(@after, partner) and @units_match(number, partner) {
    partner
  } else {
    none
  }
}

fn Case.leads_to(self, from: Text, to: Text) -> Bool {
  var reached = Set.of([from])
  for _ in @links {
    for link in @links {
      if link.use_up.upper_ascii() == "YES" and reached.has(link.from) { reached.add(link.to) }
    }
  }

  reached.has(to)
}

fn Case.may_serve(self, places: [Place], giver: Text, taker: Text) -> Bool {
  if is_assembly(@before, giver) and used(@before, giver) > 0 and bought(@after, giver) == 0 {
    return @same_as(places, giver) == taker
  }

  giver == taker
    or (bought(@before, giver) > 0
      and not is_inside(@after, giver)
      and bought(@after, taker) > 0
      and @leads_to(giver, taker)
      and @units_match(giver, taker))
}

data Row {
  need: i128 = 0,
  from_others: i128 = 0,
  from_stock: i128 = 0,
  from_orders: i128 = 0,
  buy: i128 = 0,
  build: i128 = 0,
  cancel: i128,
  given: i128 = 0,
  left: i128,
  note: List<(i128, Text)> = [],
}

fn depth_of(lines: [Line], number: Str) -> Int {
  lines.filter(line => line.part == number).map(line => 1 + depth_of(lines, line.assembly)).max()
    else 0
}

// Serves one taker at a time: subassemblies from the top down, and then parts in order.
fn Case.modeled(self) -> Map<Text, Row> {
  places = pairing.pair_assemblies(
    revision_in(by_assembly(@before)),
    revision_in(by_assembly(@after)),
    Replacements.of(@links.map(link => replacements.Row {
      old_number: link.from,
      new_number: link.to,
    })),
  )
  numbers = @numbers()
  var rows = Map.of(
    numbers,
    number => (number, Row { cancel: @holding(number).on_order, left: @holding(number).on_hand }),
  )
  for taker in numbers.sorted_by(number => if is_assembly(@after, number) {
    depth_of(@after, number)
  } else {
    99
  }) {
    var rest: i128 = 0
    for line in @after.filter(line => line.part == taker) {
      built = if line.assembly == product_of(@after) {
        one * @count
      } else {
        rows.get(line.assembly)?.build else 0
      }

      rest += built * line.thousandths / 1000
    }

    rows[taker].need = rest
    for giver in numbers {
      amount = min(rest, rows[giver].left)
      if amount == 0 or giver == taker or not @may_serve(places, giver, taker) { continue }
      rows[giver].left -= amount
      rows[giver].given += amount
      rows[taker].from_others += amount
      rows[taker].note.push((amount, giver))
      rest -= amount
    }

    edit row = rows[taker]
    if @may_serve(places, taker, taker) {
      row.from_stock = min(rest, row.left)
      row.from_orders = min(rest - row.from_stock, row.cancel)
      row.left -= row.from_stock
      row.cancel -= row.from_orders
      rest -= row.from_stock + row.from_orders
    }

    if is_assembly(@after, taker) { row.build = rest } else { row.buy = rest }
  }

  rows
}

fn Row.cells(self) -> Text {
  amounts = [@need, @from_others, @from_stock, @from_orders, @buy, @build, @cancel, @given, @left]
  note = @note.map(gift => "{text_of(gift.0)} {gift.1}").join("; ")
  "{amounts.map(amount => text_of(amount)).join(",")},{note}"
}

fn Case.expected(self) -> Text {
  rows = @modeled().map((number, row) => "{number},{@holding(number).unit},{row.cells()}")
  planned(rows.join("\n")).stdout
}

test "the whole plan is the model's" (seed: u32) with scenarios {
  var rng = random.new(seed)
  case = random_case(edit rng)
  new_file = indented_file(edit rng, case.after)
  expect case.printed(edit rng, new_file) == case.expected()
}

test "a number that's marked buy is planned like a part with no contents" (seed: u32)
    with scenarios {
  var rng = random.new(seed)
  var case = random_case(edit rng)
  (old_plain, new_plain) =
    (indented_file(edit rng, case.before), indented_file(edit rng, case.after))
  (old_file, old_bought) = with_marks(edit rng, old_plain)
  (new_file, new_bought) = with_marks(edit rng, new_plain)
  case.before = without_contents(case.before, old_bought)
  case.after = without_contents(case.after, new_bought)
  printed = case.printed_from(old_file, new_file)
  expect printed == case.expected()
  expect rows_of(printed).all((number, row) => row.build == 0 or not new_bought.has(number))
}

fn rows_of(printed: Str) -> Map<Text, Row> {
  Map.of(printed.lines()[1..], line => {
    cells = line.split(',').list()
    [need, from_others, from_stock, from_orders, buy, build, cancel, given, left] =
      cells[2..11].map(cell => amount_of(cell)) else panic("a row has nine amounts")
    gifts = cells[11].split(';').filter(gift => gift != "").map(gift => gift.words().list())
    note = gifts.map(words => (amount_of(words[0]), copy words[1]))
    (
      copy cells[0],
      Row { need, from_others, from_stock, from_orders, buy, build, cancel, given, left, note },
    )
  })
}

// How much of a part is in that amount of an assembly, at any depth.
fn inside(lines: [Line], assembly: Str, amount: i128, part: Str) -> i128 {
  if assembly == part { return amount }
  below = lines.filter(line => line.assembly == assembly)
  below.map(line => inside(lines, line.part, amount * line.thousandths / 1000, part)).sum()
}

test "every row balances, and the batch gets exactly its parts" (seed: u32) with scenarios {
  var rng = random.new(seed)
  case = random_case(edit rng)
  new_file = indented_file(edit rng, case.after)
  printed = case.printed(edit rng, new_file)
  expect not printed.contains("-")
  rows = rows_of(printed)
  gifts = rows.values().flat_map(row => row.note)
  for number, row in rows {
    expect row.need == row.from_others + row.from_stock + row.from_orders + row.buy + row.build
    expect case.holding(number).on_hand == row.from_stock + row.given + row.left
    expect case.holding(number).on_order == row.from_orders + row.cancel
    expect row.from_others == row.note.map(gift => gift.0).sum()
    expect row.given == gifts.filter(gift => gift.1 == number).map(gift => gift.0).sum()
    if is_assembly(case.after, number) { continue }

    supplied = rows.filter((other, _) => other != number).map((other, its) => {
      inside(case.after, other, its.from_others + its.from_stock + its.from_orders, number)
    })

    expect row.need + supplied.sum() == bought(case.after, number) * case.count
  }
}

fn purchases_in(printed: Str) -> List<(Text, i128, i128)> {
  rows_of(printed)
    .filter((_, row) => row.buy + row.cancel > 0)
    .map((number, row) => (copy number, row.buy, row.cancel))
}

test "with only parts in stock, moves and renumbering change no purchase" (seed: u32)
    with scenarios {
  var rng = random.new(seed)
  var case = random_case(edit rng)
  numbering = random_numbering(edit rng, case.after)
  built = assemblies_of(case.before) + assemblies_of(case.after) + numbering.values()
  case.stock.retain(row => not built.has(row.number))

  // In this list, every part has moved into the product itself.
  flat = "assembly,part,quantity\nFLAT,DRAWING,0\n"
    + case.numbers().map(number => "FLAT,{number},{text_of(bought(case.after, number))}\n").join("")
  expected = purchases_in(case.printed(edit rng, flat))
  for lines in [case.after, renumbered(case.after, numbering)] {
    new_file = indented_file(edit rng, lines)
    expect purchases_in(case.printed(edit rng, new_file)) == expected
  }
}
