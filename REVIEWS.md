# Reviews

## 2027-01-07, at 8b0b101
One bug was found. It can make a plan buy too much, but it never altered a net change.

**What was tried,** all through the built program:
- 20,000 random pairs of lists against a separate model, in both layouts, with marks, rows of 0,
  swapped numbers, replacements and stock. Net changes, their sums, what's no longer needed and
  rules 9, 10 and 12 of NOTES.md always held. Files with bytes damaged at random never gave a panic.
- Marks that meet shared subassemblies and rows of 0, and a change from `make` to `buy` and back.
- A byte-order mark, CR LF, quoted cells, empty files, a file cut short, rows pasted twice, one
  product inside another, a plan piped back in as the stock, repeated options and a full disk.
- Reports on lists of 50,000 to 133,000 lines that were regrouped, flattened, renumbered or wholly
  replaced. The slowest took about 2 seconds.

### Bug: a subassembly that's only listed with a quantity of 0 alters the report and the plan
WHL-100 is renumbered as WHL-200, and engineering leaves the old wheel in the list with a quantity
of 0.

```
old.csv                 new.csv                 stock.csv
level,part,quantity     level,part,quantity     part,on_hand
0,BIKE,1                0,BIKE,1                WHL-100,20
1,WHL-100,2             1,WHL-100,0
2,SPOKE,32              2,SPOKE,32
2,RIM,1                 2,RIM,1
                        1,WHL-200,2
                        2,SPOKE,32
                        2,RIM,1
```

**The right answer.** The report says just `renumbered  WHL-100 is now WHL-200`. With
`--build 10 --stock stock.csv`, the 20 wheels on hand serve WHL-200, and nothing is bought or built.
NOTES.md says that a quantity of 0 means "isn't used there", and that apart from three checks on the
file, such a line "has no other effect". The program gives this answer if the row `1,WHL-100,0` is
deleted with the two below it, or if just those two are.

**What it did.** The plan leaves all 20 wheels unused, and buys their parts again, with exit code 0:

```
part,unit,need,from_others,from_stock,from_orders,buy,build,cancel,given,left,note
RIM,,20,0,0,0,20,0,0,0,0,
SPOKE,,640,0,0,0,640,0,0,0,0,
WHL-100,,0,0,0,0,0,0,0,0,20,
WHL-200,,20,0,0,0,0,20,0,0,0,
```

The report has no renumbering, and splits the wheel into a piece that the bike doesn't have:

```
  split       WHL-100 into WHL-100 and WHL-200
  added       +2 assembly WHL-200 in BIKE (0 -> 2)
  removed     -2 assembly WHL-100 in BIKE (2 -> 0)
  moved       2 RIM from WHL-100 to WHL-200
  moved       64 SPOKE from WHL-100 to WHL-200
```

**An unused alternative does it too.** The old BIKE has 2 WHL-100, of 32 SPOKE, 1 RIM and 1 HUB. The
new one has 2 WHL-200, which differ by having 36 SPOKE, and 0 WHL-ALT, with the old contents. The
report should say that WHL-100 is now WHL-200, with 8 more spokes. It says `WHL-100 is now WHL-ALT`
and `split WHL-100 into WHL-200 and WHL-ALT`, and shows every part as moved.

### For the owner to decide
Each of these was seen, and could be what's wanted. All but the last come with no warning.

1. **Rows that are only written inside a bought subassembly can make us build something.** Here the
   plan for 10 builds 40 bearings and buys 320 balls. Without the BALL row, it buys 40 bearings.
   Adding that row is reported as `now built BEARING` and `BALL: +32`.

       level,part,quantity,make_buy
       0,CONV,1,
       1,MOTOR,2,buy
       2,BEARING,2,
       3,BALL,8,
       1,BEARING,4,

   Two rules meet. A subassembly that's used again may leave its contents out, so our own bearings
   take them from the motor's. But README.md also says that a change inside a bought subassembly
   isn't reported, at any depth. Which should win? Marking BEARING `buy` avoids it.
2. **A mark inside a bought subassembly holds outside it.** If the motor's rows mark CLAMP `buy`,
   then our own unmarked clamps are bought too, and their contents leave the plan.
3. **A second `--stock` silently replaces the first.** With `--stock a.csv --stock b.csv`, the 5
   motors in a.csv were ignored, and all 20 were bought. Should it be refused, or the two be added?
4. **A heading that's nearly right is ignored.** Under `Make/Buy`, a bought motor is `now built`.
   Under `On Order`, 20 motors on order are bought again. Stock of `motor` doesn't serve MOTOR.
5. **A wrong pairing can use the wrong stock.** If DOOR-RIGHT takes the place of DOOR-LEFT, with the
   same parts, the left doors on hand serve as right ones and none is built. A row whose `use_up` is
   `no` doesn't stop that. README.md only warns that a wrong pairing can leave stock unused.
6. **Stock of an old design serves a number that either revision marks `buy`.** 20 motors that were
   bought with GEAR-20 meet the whole need for motors that are now built with GEAR-30. It's the same
   from `make` to `buy`, and from `buy` to `buy`.
7. **Orders for a part that's only inside bought subassemblies aren't shown.** If both revisions have
   GEAR-20 only there, or the new one drops it, an order for 50 isn't under `cancel`.
8. **A product that becomes a subassembly can't use its stock.** With the unchanged BIKE put into a
   KIT, the plan for 10 leaves 6 bikes on hand, cancels 4 on order and builds 10.
9. **Some copied rows are added.** A flat list that's pasted twice doubles every part. A wheel that's
   given with 32 spokes and again with 36 has 68, and two rims.
10. **A missing unit agrees with anything.** 2 m of CABLE against 2000 with no unit shows `+1998`, and
    4 g of A and 6 m of B are used up as 10 of Y.
11. **A number that begins with `=` is written as it is** in a plan, which a spreadsheet may run.
12. **A fault inside a bought subassembly refuses the list,** such as two rows of 1 BOLT as its only
    contents. This is NOTES.md's open question.

## 2027-01-07, second review, at beff5e3
Three more bugs were found. In each, the program breaks one of NOTES.md's rules for its guesses, and
exits with 0. The first can make a plan buy too much and cancel good orders. None alters a net
change. The code is as it was in the review above, so that bug is still open too.

**What was tried,** all through the built program. The review above checked the amounts, so this one
looked at the guesses, the replacements table and the command line:
- NOTES.md's rules for pairing and for moves, by hand, where two kinds of evidence disagree. The
  cases were run again under other assembly numbers, or without the table, to compare the answers.
- Using up stock where several parts replace several others, through chains, and for subassemblies.
- Files reached through links and pipes, odd file names, a folder, UTF-16, semicolons, CR alone,
  escape codes in a refused cell, huge levels and batches, and a closed output. All were read
  correctly or refused.
- A table of 400,000 rows in chains (under 1 second), 8,000 variants that were all renumbered and
  edited (7 seconds), and 3,000 splits above one shared subassembly (6 seconds). The slowest took 12
  seconds, with 1,000 parts that are each replaced by 1,000 others, in 60,000 lines.

### Bug 1: where a subassembly sits outranks an exact copy and the table, so good stock is left
Two wheels become one. WHL-3 is an exact copy of WHL-2, while WHL-1 had the old tyre.

```
old.csv                 new.csv                 replacements.csv
level,part,quantity     level,part,quantity     old,new
0,CART,1                0,CART,1                TYRE-A,TYRE-B
1,FRONT,1               1,FRONT,1
2,FORK,1                2,FORK,1
2,WHL-1,1               2,WHL-3,1               stock.csv
3,RIM,1                 3,RIM,1                 part,on_hand
3,TYRE-A,1              3,TYRE-B,1              WHL-2,20
1,REAR,1                1,REAR,1
2,AXLE,1                2,AXLE,1
2,WHL-2,1               2,WHL-3,1
3,RIM,1
3,TYRE-B,1
```

**The right answer.** The report says `WHL-2 is now WHL-3`. With `--build 10 --stock stock.csv`, the
20 WHL-2 on hand serve WHL-3, and no rim or tyre is bought. NOTES.md says that "among identical
contents, the very same parts count for more than replacements", and that only a tie goes to the
table, then to where the assembly is, and then to the order of the numbers. The program gives this
answer if the table is left out, or if FRONT is called STEER in both lists.

**What it did.** The report says `WHL-1 is now WHL-3`. The plan leaves all 20 wheels, and buys their
parts again:

```
part,unit,need,from_others,from_stock,from_orders,buy,build,cancel,given,left,note
RIM,,20,0,0,0,20,0,0,0,0,
TYRE-B,,20,0,0,0,20,0,0,0,0,
WHL-2,,0,0,0,0,0,0,0,0,20,
WHL-3,,20,0,0,0,0,20,0,0,0,
```

REAR is taken to have changed too, so an order for 10 of it is cancelled and 10 are built. Adding
the row `WHL-2,WHL-3` to the table mends nothing. That row also loses if the two old wheels are
identical, where the table should decide the tie.

**Ties that should go by where an assembly is can go by its number.** NOTES.md gives the opposite
order.
- FRAME holds CLAMP-1 and CLAMP-2, which are identical, and SEAT holds just CLAMP-1. They become
  CLAMP-9 and CLAMP-8, in that order, and nothing else changes. The report should have just those
  two renumberings. It says `CLAMP-1 is now CLAMP-8`, and that SEAT's clamp was removed and another
  added. A plan for 10 leaves 6 SEAT on hand, cancels 4 on order and builds 10.
- FRONT-1 holds BRK-1, and REAR-1 holds the identical BRK-2. Each has three other parts, gains a
  fourth and is renumbered, and both are paired correctly. The brakes become BRK-9 and BRK-8, and
  stay where they are. The report says that they moved, from front to rear and from rear to front.

### Bug 2: shared fasteners don't follow the other parts, and the report makes up a split
The product holds one of each of these. Quantities are 1 unless they're given.

| Assembly | Old | New |
|-|-|-|
| DOOR | PANEL, GLASS, SEAL, TRIM, LOCK, HINGE, 6 SCREW, 6 NUT | PANEL, GLASS, SEAL, TRIM |
| LID | TOP, RIB, FOAM, PIN, 4 SCREW, 4 NUT | TOP, RIB, FOAM |
| LATCH | | LOCK, 4 SCREW, 4 NUT |
| PIVOT | | HINGE, PIN, 6 SCREW, 6 NUT |

**The right answer.** NOTES.md says that a part that could have moved more than one way "follows the
parts that had only one way to go, if its amounts then balance exactly". The lock went from DOOR to
LATCH, the hinge from DOOR to PIVOT, and the pin from LID to PIVOT. The screws and nuts balance along
those three in just one way: 4 from DOOR to LATCH, 2 from DOOR to PIVOT, and 4 from LID to PIVOT. So
LATCH is a piece of DOOR, and has nothing from LID.

**What it did.** It sends them from LID to LATCH, which no other part did, and so calls LATCH a piece
of the wrong assembly:

```
  split       DOOR into DOOR and PIVOT
  split       LID into LATCH and LID
  moved       1 LOCK from DOOR to LATCH
  moved       4 NUT from LID to LATCH
  moved       4 SCREW from LID to LATCH
```

### Bug 3: a real cut in a part is shown as a move, and put down to another assembly
A rack has one shelf less and one drawer more, and each of those takes 4 bolts. Its base is edited
to take 7 bolts in place of 10.

```
old.csv                   new.csv
assembly,part,quantity    assembly,part,quantity
RACK,SHELF,2              RACK,SHELF,1
RACK,DRAWER,1             RACK,DRAWER,2
RACK,BASE,1               RACK,BASE,1
SHELF,BOLT,4              SHELF,BOLT,4
SHELF,BOARD,1             SHELF,BOARD,1
DRAWER,BOLT,4             DRAWER,BOLT,4
DRAWER,TRAY,1             DRAWER,TRAY,1
BASE,BOLT,10              BASE,BOLT,7
```

**The right answer** is `moved 4 BOLT from SHELF to DRAWER`, with the net change explained as
`-3 in BASE (10 -> 7)`. NOTES.md says that "a loss goes to a gain of the same size, if any". The
program gives this answer if SHELF is called BIN in both lists.

**What it did.** The only edited line of bolts isn't under the net change at all:

```
  moved       3 BOLT from BASE to DRAWER
  moved       1 BOLT from SHELF to DRAWER

  BOLT: -3 (22 -> 19)
      -3 in SHELF (2 x 4 -> 4), besides 1 moved out
```

### More for the owner to decide
Each of these was seen, comes with no warning, and could be what's wanted.

13. **Parts that a kit replaces are each used up as a whole kit.** With `BOLT,KIT,yes` and
    `NUT,KIT,yes`, 5 bolts and 5 nuts meet the need for 10 kits, and none is bought. That's README.md's
    "one for one", but the batch would be 5 kits short.
14. **Using up can buy what the stock would cover.** A may serve X or Y, and B only X. There are 10
    each of A and B, and 10 each of X and Y are needed. A fills X, so 10 B are left and 10 Y bought.
15. **Stock from before the old revision isn't used up.** With `A,B,yes` and `B,C,yes`, comparing B's
    revision with C's ignores 10 A on hand, and doesn't show A's orders under `cancel`.
16. **`use_up` does nothing for a subassembly that's built.** If W2 has more spokes than W1, then
    `W1,W2,yes` is accepted, but the 10 W1 on hand are left and 10 W2 are built.
17. **Ditto marks can hide a row.** If two rows running have just `"` in a column of notes, CSV makes
    one cell of them. The second row is lost, and its part is reported as no longer needed.
18. **A mark inside an unused option holds outside it.** If OPT has a quantity of 0 and marks its CLAMP
    `buy`, then our own unmarked clamps are bought too, and their contents leave the plan.
