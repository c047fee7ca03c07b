# bomdiff

When engineering reorganizes a product's parts list, purchasing needs to know what that really
changes. bomdiff compares the old revision of the list with the new one, and separates the parts
that only moved between subassemblies from real changes in what must be bought. It can also plan
what to buy, build and cancel for a batch of the new revision.

## Comparing two revisions
A parts list is a CSV file. This is the start of examples/bike-a.csv:

```
level,part,quantity
0,BIKE-A,
1,FRAME-SET,1
2,FRAME,1
2,FORK,1
2,BOLT-M5,6
2,REFLECTOR,1
1,WHL-100,2
2,RIM,1
2,SPOKE,32
```

The first row is the finished product, and each other row goes into the nearest row above it that's
one level up. So this bike has two wheels, and each wheel takes 32 spokes.

You can also give a table of the part numbers that replace others, such as
examples/replacements.csv. Its `use_up` column is optional, and only matters to a plan.

```
old,new,use_up
GRIP,GRIP-CORK,yes
```

From the top of this project, build the program. Then give it the old revision, the new one and, if
you have one, the table:

    stet build
    tmp/main examples/bike-a.csv examples/bike-b.csv examples/replacements.csv

It prints this report:

```
BIKE-A -> BIKE-B

Structural changes
  renumbered  WHL-100 is now WHL-200
  split       COCKPIT into BRAKES and COCKPIT
  added       +1 assembly BRAKES in BIKE-B (0 -> 1)
  moved       4 BOLT-M5 from FRAME-SET to COCKPIT
  moved       1.5 CABLE from COCKPIT to BRAKES
  moved       2 LEVER from COCKPIT to BRAKES
  moved       1 REFLECTOR from FRAME-SET to WHL-200 (was WHL-100)
  replaced    2 GRIP by 2 GRIP-CORK in COCKPIT

Net change per finished unit
  BELL: -1 (1 -> 0)
      -1 in COCKPIT (1 -> 0)
  GRIP: -2 (2 -> 0)
      -2 in COCKPIT (2 -> 0), replaced by GRIP-CORK
  GRIP-CORK: +2 (0 -> 2)
      +2 in COCKPIT (0 -> 2), replacing GRIP
  REFLECTOR: +1 (1 -> 2)
      +1 in WHL-200 (was WHL-100) (0 -> 2 x 1), besides 1 moved in
  SPOKE: +8 (64 -> 72)
      +8 in WHL-200 (was WHL-100) (2 x 32 -> 2 x 36)

No longer needed
  BELL
  GRIP (replaced by GRIP-CORK)
```

Every amount is for one finished unit, and the report has three sections.
- **Structural changes** says how the list was reorganized. The program pairs each old assembly with
  a new one by their contents, so it can follow one whose number has changed.
- **Net change per finished unit** lists the parts of which you must buy more or less. The changes
  under each part add up exactly to its net change. `(2 x 32 -> 2 x 36)` means that there are two of
  that assembly, and that each took 32 and now takes 36. The bolts aren't here, since they only
  moved.
- **No longer needed** lists the parts that you bought before, and that the new revision doesn't use
  anywhere.

The exit code is 0 if there's a report or a plan, 1 if a file's contents are refused, 2 for a wrong
command line or a file that can't be read as UTF-8 text, and 3 if the output couldn't be written.

## Planning a batch
With `--build N`, the program prints a plan for building N of the new revision, in place of the
report. N is a whole number from 1 up. Add `--stock FILE` to say what's on hand and on order, as
examples/stock.csv does:

```
part,on_hand,on_order
GRIP,30,100
GRIP-CORK,10,
BELL,12,50
SPOKE,1200,2000
BOLT-M5,250,100
WHL-100,6,
TAPE,20.5,
```

This command plans 50 bikes:

    tmp/main examples/bike-a.csv examples/bike-b.csv examples/replacements.csv \
      --build 50 --stock examples/stock.csv

The plan is a CSV file, with a row for each part or subassembly that either revision uses:

```
part,unit,need,from_others,from_stock,from_orders,buy,build,cancel,given,left,note
BAR,,50,0,0,0,50,0,0,0,0,
BELL,,0,0,0,0,0,0,50,0,12,
BOLT-M5,,300,0,250,50,0,0,50,0,0,
BRAKES,,50,0,0,0,0,50,0,0,0,
CABLE,,75,0,0,0,75,0,0,0,0,
COCKPIT,,50,0,0,0,0,50,0,0,0,
FORK,,50,0,0,0,50,0,0,0,0,
FRAME,,50,0,0,0,50,0,0,0,0,
FRAME-SET,,50,0,0,0,0,50,0,0,0,
GRIP,,0,0,0,0,0,0,100,30,0,
GRIP-CORK,,100,30,10,0,60,0,0,0,0,30 GRIP
HUB,,100,0,0,0,100,0,0,0,0,
LEVER,,100,0,0,0,100,0,0,0,0,
REFLECTOR,,100,0,0,0,100,0,0,0,0,
RIM,,100,0,0,0,100,0,0,0,0,
SPOKE,,3600,0,1200,2000,400,0,0,0,0,
TAPE,,190,0,20.5,0,169.5,0,0,0,0,
WHL-100,,0,0,0,0,0,0,0,0,6,
WHL-200,,100,0,0,0,0,100,0,0,0,
```

A `need` is met first from other numbers' stock on hand (`from_others`, which `note` spells out),
then from the number's own stock, and then from its own orders. The rest is to `buy` or `build`, and
only the subassemblies that are still to be built need their contents. Here the 100 cork grips come
from 30 old grips, 10 in stock and 60 to buy.

`cancel` is the number's unused orders, `given` is its stock that others took, and `left` is its
unused stock. `unit` is the first unit that the old list, the new one or the stock gives it. Nothing
is rounded.

### Whose stock is used
Stock and orders serve their own number, with two exceptions.

**An old part can be used up.** A part that's no longer needed gives its stock on hand, one for one,
to the bought parts that replace it through rows whose `use_up` is `yes`. Chains of such rows count
too, but nothing is given if the two parts have different units. The old parts give in order of
their numbers, and each fills the parts that replace it in that order too.

**An old subassembly only serves the same design.** If the old revision builds a number and the new
one doesn't buy it, its stock and orders are of the old design. They serve only the subassembly that
it's paired with, and only if that is unchanged. It must have the same contents in the same
quantities, with each subassembly in it paired and unchanged too. The six WHL-100 above are left,
since WHL-200 has more spokes.

A replaced part or a different unit is a change. A new assembly number isn't, though orders never
serve another number. To say that a new number is a change, give the table a row straight from the
old number to the new with `use_up` written as `no`, as in `DOOR-LEFT,DOOR-RIGHT,no`. That changes
whatever holds it too, but doesn't affect the report. An empty cell doesn't do this, and a `yes` row
for the same two numbers wins.

## The files in detail
Every file is comma-separated CSV with a header row. Columns are found by name, ignoring case,
spaces, underscores, hyphens and slashes, so `On Order` is `on_order` and `Make/Buy` is `make_buy`.
A file is refused if it has two headings for a column that's read. Other columns are ignored.

### Parts lists
A parts list has either of two layouts.

| Columns | What a row means |
|-|-|
| `level,part,quantity` | The row goes into the nearest row above it that's one level up, and the first row is the finished product. A subassembly that's used again may list its contents again, or leave them out. |
| `assembly,part,quantity` | The row puts a part or a subassembly into an assembly, and the rows may be in any order. The finished product is the one assembly that nothing contains. |

A file with both `level` and `assembly` is read by level, and is refused if the two disagree.

A quantity is for one of the assembly that it goes into, and may be a decimal such as 0.25. A
negative one is refused, and so is an empty one, except on the finished product's row. A quantity of
0 means that the part isn't used there. A subassembly that the product reaches only through rows of
0 isn't in that revision, though its rows are still checked, and their marks and units still count.

An assembly that contains itself is refused, and the message shows the loop:

    bomdiff: loop.csv: assembly AXLE contains itself: AXLE -> HUB -> AXLE

### Repeated rows
Repeated rows are added together, so in a list by assembly, give a shared subassembly's rows just
once. Such a list is refused if it has a subassembly in which every row is given more than once,
with the same part and an equal quantity, in any order:

    bomdiff: old.csv: every row of WHEEL is given more than once: give a subassembly's rows once, or add the quantities into one row

Rows with a quantity of 0 are left out of that test, and a subassembly with no others passes it. The
test doesn't apply to the finished product, or to a list by level.

### Units
Either layout may have a `unit` column, which gives the unit of that row's part or subassembly.
Units are trimmed, and A to Z match a to z. If one number has two different units, within a file or
between the two, the comparison is refused. The message gives the first such case:

    bomdiff: new.csv: line 4: CABLE has the unit "ft", but "m" on line 3 of old.csv

Units are ignored on rows with a quantity of 0, and on the finished product's row. An empty cell or
a missing column agrees with any unit. Nothing is converted, so `m` and `meter` differ, and the
report prints no units. Different numbers may have different units, even a part and its replacement,
or a subassembly and its new number.

### Subassemblies that are bought whole
Either layout may have a `make_buy` column, which marks that row's part or subassembly. A cell is
`make`, `buy` or empty, trimmed and in any case. Anything else is refused, on any row.

```
level,part,quantity,make_buy
0,CONVEYOR,1,
1,MOTOR,2,buy
2,STATOR,1,
2,BOLT,6,
1,BOLT,4,
```

This conveyor takes 2 motors, 4 bolts and no stators. A number that's marked `buy` is a part with no
contents, to both the report and the plan. So it can be replaced, used up, `now bought` or
`now built`, and a part that's left only inside it is no longer needed. The rows inside it are still
checked like any others, and a fault in them refuses the list. `make` changes nothing else, so a
number with no contents is still bought.

A mark holds for its number throughout that list, and an empty cell agrees with either mark. Marks
are ignored on rows with a quantity of 0, and on the finished product's row. The two revisions may
mark a number differently, but one list can't mark it both ways:

    bomdiff: new.csv: line 4: PUMP is marked buy, but make on line 2

### The table of replacements
The table has the columns `old,new`. A number may be in several rows, and chains are followed. A
plan also reads an optional `use_up` column, whose cells are `yes`, `no` or empty, in any case. It
refuses anything else there. For a part, an empty cell is the same as `no`.

### The stock file
The stock file has the columns `part,on_hand`, and may have `on_order` and `unit`. An empty amount
is 0, and a number's rows are added. A valid row is ignored if both amounts are 0, or if its number
isn't in the plan. The other rows' units join the check for two units.

### Part numbers
Characters that can't be seen don't make another part. In every part and assembly number, in all the
files, U+00AD, U+200B, U+200C, U+200D, U+2060 and U+FEFF are dropped, and U+00A0 is read as a plain
space. The number is then trimmed, and is compared and printed in that form. One that's left empty
is refused, and so is one with a control character or a direction mark in it.

Any other difference still makes another part, such as case, a second space, another kind of space
or a lookalike letter. None of those six characters is dropped from a unit, a quantity or a heading.

## Limits
**Some mistakes in the input give no warning.**
- Only the last `--stock` or `--build` counts, so put all of your stock in one file.
- A heading that isn't known, such as `Units`, is ignored with its column. So is a stock row whose
  number is mistyped.
- Two ditto marks (`"`) in a column of notes can swallow a row, since CSV reads all that's between
  them as one cell.
- A change of unit is missed unless both units are written.
- A file can't say which rows are copies. If a subassembly's rows are given twice but differ, so
  that some row is given only once, they're all added. And a subassembly that really takes two of
  everything, in a row for each, is refused in a list by assembly.

**Pairs and moves are guesses.** They never alter a net change in the report.
- Where several subassemblies have the same contents, a tie may go by their numbers, which can show
  a wrong renumbering or move. A row in the table, from the old subassembly to the new, settles it.
- A shared fastener may be shown moving the wrong way, and so make up a split.
- In a plan, a wrong pairing can leave old subassemblies unused, cancel their orders and buy parts
  to build them again. The report shows which assemblies were taken to be renumbered.
- Without a `no` row, mirror images pass for one design. If DOOR-RIGHT takes the place of DOOR-LEFT
  with the same parts, the left doors on hand serve as right ones.

**What's inside a bought subassembly is mostly unseen.**
- A change inside a bought subassembly isn't reported, at any depth, and its stock and orders still
  serve it. For such a change to show, give the subassembly a new number.
- The exception is that contents and marks which are written inside a bought or unused subassembly
  hold for that number elsewhere. If a bought motor lists the balls in its BEARING, and the product
  uses BEARING too, then the plan builds those bearings and buys their balls. Marking BEARING `buy`
  prevents that.

**A plan only knows about this batch.**
- There are no dates, so an order counts however late it will arrive.
- All of the stock is taken to be for this batch. An order that another batch or product needs may
  be shown under `cancel`.
- Parts that a kit replaces are each used up as a whole kit, so their `use_up` shouldn't be `yes`.
  If it is, 5 bolts and 5 nuts meet the need for 10 kits.

**Some very large lists are slow.** Two lists of 100,000 lines usually take a second or two, for a
report or a plan. Pairing is slower when many thousands of assemblies are both renumbered and
edited, and slowest if they also share subassemblies at every level. Then 10,000 of them, in 100,000
lines, take about a minute.

## What's proved and what's tested
The proofs cover the arithmetic and the checks. **Reading the files, guessing which assemblies are
the same, and printing are only tested,** and so is passing each step's answer on to the next. So
each rule below is about the rows, marks, units and stock as they were read, and the figures before
they're printed. The proofs cover the runs that finish, and rely on the claims of Stet's `big` and
`graph` libraries.

**These rules are proved of a parts list:**
- Quantities are read from digits, added, subtracted, multiplied and written exactly, at any size
  (src/quantity.stet).
- A part's total is multiplied down every level from one finished product, and added over every
  place that uses it. Repeated rows are added together (src/revision.stet).
- Whatever the product needs is bought exactly when it's marked `buy` or has no contents. Rows with
  a quantity of 0 aren't contents (src/revision.stet).
- A subassembly that's marked `buy` needs no parts. Every other one that's needed takes just what's
  listed for it, even if that's only listed inside a bought one (src/revision.stet).
- A revision has no subassembly that a finished unit doesn't use, such as one that's only reached
  through rows of 0 (src/revision.stet).
- A list with a loop is refused. The loop is the reason that's given, unless a mistake was found
  while reading (src/revision.stet).
- Two lists that each have one finished product and no loop are accepted, unless they have one of
  three faults. With any of these, they're always refused (src/revision.stet, src/parts_list.stet):
  - A subassembly in which every row is repeated, by the rule above. All of them are found, and no
    others (src/repeats.stet).
  - A number that one list marks both ways. The two marks that are reported do conflict
    (src/marks.stet).
  - A number with two units, counting the stock's for the numbers in the plan. The two units that
    are reported do conflict (src/units.stet).

**These are proved of a report:**
- A part has a net change exactly when the two revisions buy different amounts of it. It has just
  one, from the old amount to the new. So a move alone is never a purchase, and neither the pairing
  of assemblies nor the replacements can alter a net change (src/comparison.stet).
- A part's changes add up exactly to its new total minus its old, and all go the same way. In each
  assembly, its moves and changes explain the whole difference. A move always goes from an assembly
  that needs less of it to one that needs more (src/account.stet).
- A part is no longer needed exactly when it was bought and the new revision uses it nowhere. Being
  inside a bought subassembly isn't a use (src/comparison.stet).
- Every assembly that a revision uses is either paired once or left unpaired, and no other is paired
  (src/pairing.stet).

**These are proved of a plan:**
- Every row balances exactly, with nothing negative. Its need is what comes from others, from stock
  and from orders, plus what's still to buy or build. All of its stock is used, given or left, and
  all of its orders are used or cancelled. What it gives is exactly what other rows take from it
  (src/allocation.stet).
- There's a row for just the parts and subassemblies that either revision uses. Each one's need is
  what goes directly into the N products and the subassemblies that are still to be built
  (src/plan.stet).
- No part is bought while its own stock is left or its own orders are cancelled (src/plan.stet).
  This doesn't cover subassemblies that are built.
- A subassembly that's built never takes another number's stock if the table forbids it
  (src/plan.stet). Which rows forbid it, and that this changes what holds it, are only tested. So is
  all else about which of a subassembly's stock is used.

**Loops are checked at run time.** Each loop is compared with the list before it's shown. If it
weren't real, the program would stop with a panic.

**The rest is only tested.** A "model" here is a slow, separate version of the rules, which is
compared with the program on random lists.
- Random lists give the same report in both layouts and in any order, whatever other columns they
  have, and a loop in either layout is shown correctly (src/layouts.tests, src/no_difference.tests).
  Mistakes in a file are tested by examples, and headings by random spellings (src/sheet.tests).
- The check for repeated rows sees every row of a list by assembly. Random lists, written with their
  rows repeated for each use, are refused or give the true report (src/repeats.tests).
- Units are read from the right rows, and units that agree never alter the report (src/units.tests).
- Marks are read from the right rows. Random marked lists give the same report and plan as if the
  numbers marked `buy` had no contents (src/totals_model.tests, src/plan_model.tests). Which cells
  are refused is tested by examples (src/marks.tests).
- The characters that can't be seen never change the result, wherever they're put in a number
  (src/sheet.tests).
- The report names the right assembly for each figure, and has the right counts of subassemblies,
  splits, merges and substitutions. Every printed line is compared with a model, which also checks
  that an equal loss and gain from changes of count alone are one move (src/structure_model.tests).
- Renumbering assemblies never shows as a purchase, and shows as nothing but a renumbering if their
  contents tell them apart. Where old numbers are reused, a part and its replacement don't tell them
  apart.
- The guesses at which assemblies are paired, and which two a move joins, are tested by examples and
  by making known changes (src/known_changes.tests).
- The rest of a plan is compared with a model (src/plan_model.tests). That covers reading the stock
  and `use_up`, whose stock serves whom and in what order, and whether an amount is printed under
  `buy` or `build`. It includes the rules that an old design never serves a changed subassembly, and
  that stock isn't used up in another unit.
- A bought part's need, plus what's inside the subassemblies taken from stock or orders, is N times
  its new total. With only parts in stock or on order, moves and renumbering never change what's
  bought or cancelled (src/plan_model.tests).

## Working on the program
NOTES.md has the rules that must always hold, and the finer ones that this page leaves out. Start
reading at src/main.stet. The tests are beside the code, and their shared helpers are in
src/testing/. To check a change, run `stet prove --thorough` and then
`stet test --thorough --scripts`.
