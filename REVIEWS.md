# Reviews

## 2027-01-07, at 8b0b101
One bug was found. It can make a plan buy too much, but it never altered a net change.

**What was tried,** all through the built program:
- 20,000 random pairs of lists against a separate model, in both layouts, with marks, rows of 0,
  swapped numbers, replacements and stock. Net changes, their sums, what's no longer needed and
  rules 9, 10 and 12 of NOTES.md always held. Files with bytes damaged at random never gave a panic.
- Marks that meet shared subassemblies and rows of 0, and a change from `make` to `buy` and back.
- A byte-order mark, CR LF, quoted cells, empty files, a file cut short, rows pasted twice, one
  product inside another, a plan piped back in as the stock, repeated options and a full disk.
- Reports on lists of 50,000 to 133,000 lines that were regrouped, flattened, renumbered or wholly
  replaced. The slowest took about 2 seconds.

### Bug: a subassembly that's only listed with a quantity of 0 alters the report and the plan
WHL-100 is renumbered as WHL-200, and engineering leaves the old wheel in the list with a quantity
of 0.

```
old.csv                 new.csv                 stock.csv
level,part,quantity     level,part,quantity     part,on_hand
0,BIKE,1                0,BIKE,1                WHL-100,20
1,WHL-100,2             1,WHL-100,0
2,SPOKE,32              2,SPOKE,32
2,RIM,1                 2,RIM,1
                        1,WHL-200,2
                        2,SPOKE,32
                        2,RIM,1
```

**The right answer.** The report says just `renumbered  WHL-100 is now WHL-200`. With
`--build 10 --stock stock.csv`, the 20 wheels on hand serve WHL-200, and nothing is bought or built.
NOTES.md says that a quantity of 0 means "isn't used there", and that apart from three checks on the
file, such a line "has no other effect". The program gives this answer if the row `1,WHL-100,0` is
deleted with the two below it, or if just those two are.

**What it did.** The plan leaves all 20 wheels unused, and buys their parts again, with exit code 0:

```
part,unit,need,from_others,from_stock,from_orders,buy,build,cancel,given,left,note
RIM,,20,0,0,0,20,0,0,0,0,
SPOKE,,640,0,0,0,640,0,0,0,0,
WHL-100,,0,0,0,0,0,0,0,0,20,
WHL-200,,20,0,0,0,0,20,0,0,0,
```

The report has no renumbering, and splits the wheel into a piece that the bike doesn't have:

```
  split       WHL-100 into WHL-100 and WHL-200
  added       +2 assembly WHL-200 in BIKE (0 -> 2)
  removed     -2 assembly WHL-100 in BIKE (2 -> 0)
  moved       2 RIM from WHL-100 to WHL-200
  moved       64 SPOKE from WHL-100 to WHL-200
```

**An unused alternative does it too.** The old BIKE has 2 WHL-100, of 32 SPOKE, 1 RIM and 1 HUB. The
new one has 2 WHL-200, which differ by having 36 SPOKE, and 0 WHL-ALT, with the old contents. The
report should say that WHL-100 is now WHL-200, with 8 more spokes. It says `WHL-100 is now WHL-ALT`
and `split WHL-100 into WHL-200 and WHL-ALT`, and shows every part as moved.

### For the owner to decide
Each of these was seen, and could be what's wanted. All but the last come with no warning.

1. **Rows that are only written inside a bought subassembly can make us build something.** Here the
   plan for 10 builds 40 bearings and buys 320 balls. Without the BALL row, it buys 40 bearings.
   Adding that row is reported as `now built BEARING` and `BALL: +32`.

       level,part,quantity,make_buy
       0,CONV,1,
       1,MOTOR,2,buy
       2,BEARING,2,
       3,BALL,8,
       1,BEARING,4,

   Two rules meet. A subassembly that's used again may leave its contents out, so our own bearings
   take them from the motor's. But README.md also says that a change inside a bought subassembly
   isn't reported, at any depth. Which should win? Marking BEARING `buy` avoids it.
2. **A mark inside a bought subassembly holds outside it.** If the motor's rows mark CLAMP `buy`,
   then our own unmarked clamps are bought too, and their contents leave the plan.
3. **A second `--stock` silently replaces the first.** With `--stock a.csv --stock b.csv`, the 5
   motors in a.csv were ignored, and all 20 were bought. Should it be refused, or the two be added?
4. **A heading that's nearly right is ignored.** Under `Make/Buy`, a bought motor is `now built`.
   Under `On Order`, 20 motors on order are bought again. Stock of `motor` doesn't serve MOTOR.
5. **A wrong pairing can use the wrong stock.** If DOOR-RIGHT takes the place of DOOR-LEFT, with the
   same parts, the left doors on hand serve as right ones and none is built. A row whose `use_up` is
   `no` doesn't stop that. README.md only warns that a wrong pairing can leave stock unused.
6. **Stock of an old design serves a number that either revision marks `buy`.** 20 motors that were
   bought with GEAR-20 meet the whole need for motors that are now built with GEAR-30. It's the same
   from `make` to `buy`, and from `buy` to `buy`.
7. **Orders for a part that's only inside bought subassemblies aren't shown.** If both revisions have
   GEAR-20 only there, or the new one drops it, an order for 50 isn't under `cancel`.
8. **A product that becomes a subassembly can't use its stock.** With the unchanged BIKE put into a
   KIT, the plan for 10 leaves 6 bikes on hand, cancels 4 on order and builds 10.
9. **Some copied rows are added.** A flat list that's pasted twice doubles every part. A wheel that's
   given with 32 spokes and again with 36 has 68, and two rims.
10. **A missing unit agrees with anything.** 2 m of CABLE against 2000 with no unit shows `+1998`, and
    4 g of A and 6 m of B are used up as 10 of Y.
11. **A number that begins with `=` is written as it is** in a plan, which a spreadsheet may run.
12. **A fault inside a bought subassembly refuses the list,** such as two rows of 1 BOLT as its only
    contents. This is NOTES.md's open question.
