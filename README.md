# bomdiff

Compares two revisions of a nested parts list, and separates the parts that only moved between
subassemblies from real changes in what must be bought. It can also plan what to buy and cancel for a
batch of the new revision.

    stet build    # writes the program to tmp/main
    tmp/main examples/bike-a.csv examples/bike-b.csv examples/replacements.csv

The arguments are the old revision, the new one and, if you have one, a table of replacements.

```
BIKE-A -> BIKE-B

Structural changes
  renumbered  WHL-100 is now WHL-200
  split       COCKPIT into BRAKES and COCKPIT
  added       +1 assembly BRAKES in BIKE-B (0 -> 1)
  moved       4 BOLT-M5 from FRAME-SET to COCKPIT
  moved       1.5 CABLE from COCKPIT to BRAKES
  moved       2 LEVER from COCKPIT to BRAKES
  moved       1 REFLECTOR from FRAME-SET to WHL-200 (was WHL-100)
  replaced    2 GRIP by 2 GRIP-CORK in COCKPIT

Net change per finished unit
  BELL: -1 (1 -> 0)
      -1 in COCKPIT (1 -> 0)
  GRIP: -2 (2 -> 0)
      -2 in COCKPIT (2 -> 0), replaced by GRIP-CORK
  GRIP-CORK: +2 (0 -> 2)
      +2 in COCKPIT (0 -> 2), replacing GRIP
  REFLECTOR: +1 (1 -> 2)
      +1 in WHL-200 (was WHL-100) (0 -> 2 x 1), besides 1 moved in
  SPOKE: +8 (64 -> 72)
      +8 in WHL-200 (was WHL-100) (2 x 32 -> 2 x 36)

No longer needed
  BELL
  GRIP (replaced by GRIP-CORK)
```

Every amount is per finished unit. Under each part are the changes that add up to its net change.
`(2 x 32 -> 2 x 36)` means that there are two of that assembly, and each took 32 and now takes 36.

Where several subassemblies have the same contents, one with the very same parts is paired before
one with replaced parts. Then the table decides, and then where each sits. **Ties that remain may go
by number,** which can show a wrong renumbering or move. A row in the table, from the old
subassembly to the new, settles them.

The exit code is 0 if there's a report or a plan, 1 if a file's contents are refused, 2 for a wrong
command line or a file that can't be read as UTF-8 text, and 3 if the output couldn't be written.

## Planning a batch
`--build N` prints a CSV plan for building N of the new revision, in place of the report. N is a
whole number from 1 up. Add `--stock FILE` to say what's on hand and on order.

    tmp/main examples/bike-a.csv examples/bike-b.csv examples/replacements.csv \
      --build 50 --stock examples/stock.csv

There's a row for each part or subassembly that either revision uses. These are some of
examples/plan.csv:

```
part,unit,need,from_others,from_stock,from_orders,buy,build,cancel,given,left,note
BELL,,0,0,0,0,0,0,50,0,12,
BOLT-M5,,300,0,250,50,0,0,50,0,0,
GRIP,,0,0,0,0,0,0,100,30,0,
GRIP-CORK,,100,30,10,0,60,0,0,0,0,30 GRIP
SPOKE,,3600,0,1200,2000,400,0,0,0,0,
WHL-100,,0,0,0,0,0,0,0,0,6,
WHL-200,,100,0,0,0,0,100,0,0,0,
```

A `need` is met from other numbers' stock on hand (`from_others`, which `note` spells out), then
from its own stock, and then from its own orders. The rest is to `buy` or `build`, and only the
subassemblies that are still to be built need their contents. `cancel` is the number's unused
orders, `given` is its stock that others took, and `left` is its unused stock. `unit` is the first
that the old list, the new one or the stock gives it. Nothing is rounded.

Stock and orders serve their own number, with two exceptions:
- **Old subassemblies.** If the old revision builds a number and the new doesn't buy it, its stock
  and orders are of the old design. They serve only the subassembly that it's paired with, and only
  if that has the same contents in the same quantities, with each subassembly in it paired and
  unchanged too. A replaced part or a different unit is a change. A new assembly number isn't, but
  orders never serve another number. The six WHL-100 above are left, since WHL-200 has more spokes.
  To say that a new number is a change, give a row straight from the old one to it with `use_up`
  written as `no`, as in `DOOR-LEFT,DOOR-RIGHT,no`. That changes whatever holds it too. An empty
  cell doesn't do this, and a `yes` row for the same two numbers wins. The report is unaffected.
- **Using up.** A part that's no longer needed gives its stock on hand, one for one, to the bought
  parts that replace it through rows whose `use_up` is `yes`, chains included, unless the two have
  different units. Givers go in order of their numbers, and each fills its takers in that order too.

A plan has four limits:
- There are no dates, so an order counts however late it will arrive.
- All of the stock is taken to be for this batch. An order that another batch or product needs may
  be shown under `cancel`.
- Pairing is a guess. A wrong one can leave old subassemblies unused, cancel their orders and buy
  parts to build them again. The report shows which assemblies were taken to be renumbered.
- **Without a `no` row, mirror images pass for one design.** If DOOR-RIGHT takes the place of
  DOOR-LEFT with the same parts, the left doors on hand serve as right ones.

## The files
All are comma-separated CSV with a header row. Columns are found by name, ignoring case, spaces,
underscores, hyphens and slashes, so `On Order` is `on_order` and `Make/Buy` is `make_buy`. Two
headings for one column that's read are refused. **Any other heading, such as `Units`, is ignored,**
with no warning.

A parts list has either of two layouts:

| Columns | Each row |
|-|-|
| `level,part,quantity` | goes into the nearest row above it that's one level up. The first row is the finished product. A subassembly that's used again may list its contents again, or leave them out. |
| `assembly,part,quantity` | puts a part or a subassembly into an assembly, in any order. The finished product is the one assembly that nothing contains. |

A file with both `level` and `assembly` is read by level, and refused if the two disagree.

A quantity is for one of the assembly that it goes into, and may be a decimal such as 0.25. A
subassembly that the product reaches only through rows of 0 isn't in that revision, though its rows
are still checked, and their marks and units still count.

**Repeated rows** are added together, so in a list by assembly, give a shared subassembly's rows
just once. Such a list is refused if it has a subassembly in which every row is given more than
once, with the same part and an equal quantity, in any order:

    bomdiff: old.csv: every row of WHEEL is given more than once: give a subassembly's rows once, or add the quantities into one row

Rows with a quantity of 0 are left out of that test, and a subassembly with no others passes it. It
doesn't apply to the finished product, or to a list by level. The file can't say which rows are
copies, so the rule has two limits. A subassembly that really takes two of everything, in a row for
each, is refused. And if the copies differ, so that some row is given only once, they're all added
with no warning.

**Units** go in an optional `unit` column, in either layout, which gives the unit of that row's part
or subassembly. They're trimmed, and A to Z match a to z. If one number has two different units,
within a file or between the two, the comparison is refused. The message gives the first such case:

    bomdiff: new.csv: line 4: CABLE has the unit "ft", but "m" on line 3 of old.csv

Units are ignored on rows with a quantity of 0, and on the finished product's row. An empty cell or
a missing column agrees with any unit, so a change of unit is missed unless both units are written.
Nothing is converted, so `m` and `meter` differ, and the report prints no units. Different numbers
may have different units, even a part and its replacement, or a subassembly and its new number.

**Subassemblies that are bought whole** are marked in an optional `make_buy` column, in either
layout. A cell marks that row's part or subassembly, and is `make`, `buy` or empty, trimmed and in
any case. Anything else is refused, on any row.

```
level,part,quantity,make_buy
0,CONVEYOR,1,
1,MOTOR,2,buy
2,STATOR,1,
2,BOLT,6,
1,BOLT,4,
```

This conveyor takes 2 motors, 4 bolts and no stators. A number that's marked `buy` is a part with no
contents, to both the report and the plan. So it can be replaced, used up, `now bought` or
`now built`, and a part that's left only inside it is no longer needed. `make` changes nothing else,
so a number with no contents is still bought.

A mark holds for its number throughout that list, and an empty cell agrees with either mark. Marks
are ignored on rows with a quantity of 0, and on the finished product's row. The two revisions may
mark a number differently, but one list can't mark it both ways:

    bomdiff: new.csv: line 4: PUMP is marked buy, but make on line 2

The column has a limit: **a change inside a bought subassembly isn't reported,** at any depth, and
its stock and orders still serve it. For such a change to show, give the subassembly a new number.
The rows inside it are still checked like any others, for loops, repeats, marks and units.

**Characters that can't be seen** don't make another part. In every part and assembly number, in all
the files, U+00AD, U+200B, U+200C, U+200D, U+2060 and U+FEFF are dropped, and U+00A0 is read as a
plain space. The number is then trimmed, and is compared and printed in that form. One that's left
empty is refused, and so is one with a control character or a direction mark in it. Any other
difference still makes another part, such as case, a second space, another kind of space or a
lookalike letter. None of those six is dropped from a unit, a quantity or a heading.

The replacements have the columns `old,new`. A number may be in several rows, and chains are
followed. A plan also reads an optional `use_up` column: `yes`, `no` or empty, in any case. It
refuses anything else there. For a part, empty is the same as `no`.

**The stock file** has the columns `part,on_hand`, and optionally `on_order` and `unit`. An empty
amount is 0, and a number's rows are added. A valid row is ignored if both amounts are 0, or if its
number isn't in the plan, so a mistyped number gives no warning. The other rows' units join the
check for two units.

An assembly that contains itself is refused:

    bomdiff: loop.csv: assembly AXLE contains itself: AXLE -> HUB -> AXLE

## What's proved and what's tested
The proofs cover the arithmetic and the checks. **Reading the files, guessing which assemblies are
the same, and printing are only tested,** and so is passing each step's answer on to the next. So
each rule below is about the rows, marks, units and stock as they were read, and the figures before
they're printed. The proofs cover the runs that finish, and rely on the claims of Stet's `big` and
`graph` libraries.

**Proved of a parts list:**
- Quantities are read from digits, added, subtracted, multiplied and written exactly, at any size
  (src/quantity.stet).
- A part's total is multiplied down every level from one finished product, and added over every
  place that uses it. Repeated rows are added together (src/revision.stet).
- Whatever the product needs is bought exactly when it's marked `buy` or has no contents. Rows with
  a quantity of 0 aren't contents (src/revision.stet).
- A subassembly that's marked `buy` needs no parts. Every other one that's needed takes just what's
  listed for it, even if that's only listed inside a bought one (src/revision.stet).
- A revision has no subassembly that a finished unit doesn't use, such as one that's only reached
  through rows of 0 (src/revision.stet).
- A list with a loop is refused. The loop is the reason that's given, unless a mistake was found
  while reading (src/revision.stet).
- Two lists that each have one finished product and no loop are accepted, unless they have one of
  three faults. With any of these, they're always refused (src/revision.stet, src/parts_list.stet):
  - A subassembly in which every row is repeated, by the rule above. All of them are found, and no
    others (src/repeats.stet).
  - A number that one list marks both ways. The two marks that are reported do conflict
    (src/marks.stet).
  - A number with two units, counting the stock's for the numbers in the plan. The two units that
    are reported do conflict (src/units.stet).

**Proved of a report:**
- A part has a net change exactly when the two revisions buy different amounts of it. It has just
  one, from the old amount to the new. So a move alone is never a purchase, and neither the pairing
  of assemblies nor the replacements can alter a net change (src/comparison.stet).
- A part's changes add up exactly to its new total minus its old, and all go the same way. In each
  assembly, its moves and changes explain the whole difference. A move always goes from an assembly
  that needs less of it to one that needs more (src/account.stet).
- A part is no longer needed exactly when it was bought and the new revision uses it nowhere. Being
  inside a bought subassembly isn't a use (src/comparison.stet).
- Every assembly that a revision uses is either paired once or left unpaired, and no other is paired
  (src/pairing.stet).

**Proved of a plan:**
- Every row balances exactly, with nothing negative. Its need is what comes from others, from stock
  and from orders, plus what's still to buy or build. All of its stock is used, given or left, and
  all of its orders are used or cancelled. What it gives is exactly what other rows take from it
  (src/allocation.stet).
- There's a row for just the parts and subassemblies that either revision uses. Each one's need is
  what goes directly into the N products and the subassemblies that are still to be built
  (src/plan.stet).
- No part is bought while its own stock is left or its own orders are cancelled (src/plan.stet).
  This doesn't cover subassemblies that are built.
- A subassembly that's built never takes another number's stock if the table forbids it
  (src/plan.stet). Which rows forbid it, and that this changes what holds it, are only tested. So is
  all else about which of a subassembly's stock is used.

**Checked at run time:** each loop is compared with the list before it's shown. If it weren't real,
the program would stop with a panic.

**Only tested.** A "model" here is a slow, separate version of the rules, which is compared with the
program on random lists.
- Reading a CSV file. Random lists give the same report in both layouts and in any order, whatever
  other columns they have, and a loop in either layout is shown correctly. Mistakes in a file are
  tested by examples, and headings by random spellings (src/sheet.tests).
- That the check for repeated rows sees every row of a list by assembly. Random lists, written with
  their rows repeated for each use, are refused or give the true report (src/repeats.tests).
- Reading the units from the right rows, and that units which agree never alter the report, against
  a model (src/units.tests).
- Reading the marks from the right rows. Random marked lists give the same report and plan as if the
  numbers marked `buy` had no contents (src/totals_model.tests, src/plan_model.tests). Which cells are
  refused is tested by examples (src/marks.tests).
- That the characters that can't be seen never change the result, wherever they're put in a number
  (src/sheet.tests).
- That the report names the right assembly for each figure, and its counts of subassemblies, splits,
  merges and substitutions. Every printed line is compared with a model
  (src/structure_model.tests). So is the rule that an equal loss and gain from changes of count
  alone are one move.
- That renumbering assemblies never shows as a purchase, and shows as nothing but a renumbering if
  their contents tell them apart. Where old numbers are reused, a part and its replacement don't
  tell them apart.
- Which assemblies are paired, and which two a move joins. These are best guesses, tested by
  examples and by making known changes (src/known_changes.tests). A wrong guess can show a
  renumbering, a move or a split that didn't happen. It can't alter a net change, but it can alter
  what a plan buys and cancels.
- The rest of a plan, against a model (src/plan_model.tests): reading the stock and `use_up`, whose
  stock serves whom and in what order, and whether an amount is printed under `buy` or `build`. That
  includes the rules that an old design never serves a changed subassembly, and that stock isn't
  used up in another unit.
- That a bought part's need, plus what's inside the subassemblies taken from stock or orders, is N
  times its new total. And that with only parts in stock or on order, moves and renumbering never
  change what's bought or cancelled (src/plan_model.tests).

Two lists of 100,000 lines usually take a second or two, for a report or a plan. Pairing is slower
when many thousands of assemblies are both renumbered and edited, and slowest if they also share
subassemblies at every level: 10,000 of those, in 100,000 lines, take about a minute.
