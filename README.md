# bomdiff

Compares two revisions of a nested parts list, and separates the parts that only moved between
subassemblies from real changes in what must be bought.

    stet build    # writes the program to tmp/main
    tmp/main examples/bike-a.csv examples/bike-b.csv examples/replacements.csv

The arguments are the old revision, the new one and, if you have one, a table of replacements.

```
BIKE-A -> BIKE-B

Structural changes
  renumbered  WHL-100 is now WHL-200
  split       COCKPIT into BRAKES and COCKPIT
  added       +1 assembly BRAKES in BIKE-B (0 -> 1)
  moved       4 BOLT-M5 from FRAME-SET to COCKPIT
  moved       1.5 CABLE from COCKPIT to BRAKES
  moved       2 LEVER from COCKPIT to BRAKES
  moved       1 REFLECTOR from FRAME-SET to WHL-200 (was WHL-100)
  replaced    2 GRIP by 2 GRIP-CORK in COCKPIT

Net change per finished unit
  BELL: -1 (1 -> 0)
      -1 in COCKPIT (1 -> 0)
  GRIP: -2 (2 -> 0)
      -2 in COCKPIT (2 -> 0), replaced by GRIP-CORK
  GRIP-CORK: +2 (0 -> 2)
      +2 in COCKPIT (0 -> 2), replacing GRIP
  REFLECTOR: +1 (1 -> 2)
      +1 in WHL-200 (was WHL-100) (0 -> 2 x 1), besides 1 moved in
  SPOKE: +8 (64 -> 72)
      +8 in WHL-200 (was WHL-100) (2 x 32 -> 2 x 36)

No longer needed
  BELL
  GRIP (replaced by GRIP-CORK)
```

Every amount is per finished unit. Under each part are the changes that add up to its net change.
`(2 x 32 -> 2 x 36)` means that there are two of that assembly, and each took 32 and now takes 36.

The exit code is 0 if there's a report, 1 if a file's contents are refused, 2 for a wrong command
line or a file that can't be read as UTF-8 text, and 3 if the report couldn't be written.

## The files
All three are comma-separated CSV with a header row. Columns are found by name, and others are
ignored. A parts list has either of two layouts:

| Columns | Each row |
|-|-|
| `level,part,quantity` | goes into the nearest row above it that's one level up. The first row is the finished product. A subassembly that's used again may list its contents again, or leave them out. |
| `assembly,part,quantity` | puts a part or a subassembly into an assembly, in any order. The finished product is the one assembly that nothing contains. |

A quantity is for one of the assembly that it goes into, and may be a decimal such as 0.25. Count
each part in the same unit throughout both files, since units aren't read.

The replacements have the columns `old,new`. A number may be in several rows, and chains are followed.

An assembly that contains itself is refused:

    bomdiff: loop.csv: assembly AXLE contains itself: AXLE -> HUB -> AXLE

## What's proved and what's tested
**Proved,** for the step that takes one part's amount in each assembly, before and after, and divides
the differences into moves and changes (src/ledger.stet):
- The changes add up exactly to the new total minus the old.
- If the total is the same, there are no changes, however the part has moved. Otherwise the changes
  all go the same way as the total.
- In each assembly, the moves and the changes account for the whole difference.

Working out those amounts, and printing the answer, are only tested.

**Tested:**
- The printed totals, changes and parts that are no longer needed agree with a slow model, on random
  lists and replacements. Renumbering assemblies never shows as a purchase.
- Of all the ways that four assemblies can contain each other, just those with a loop are refused,
  and the loop that's shown is real.
- Pairing, splits, merges, substitutions and reading the files are tested by examples. Which
  assemblies are paired, and which two a move joins, is a best guess that can't affect a net change.

Two lists of 100,000 lines take about a second. Pairing is slower when many thousands of assemblies
are both renumbered and edited: a million such lines take about half a minute.
