# Notes

## Open questions about the spec
There are none.

## Rules that must always hold
1. A part's total per finished unit is exact: quantities are multiplied down every level and added
   over every place, and nothing is rounded.
2. For every part, the listed changes add up exactly to the new total minus the old.
3. The report shows a purchase change only where a part's total changes. Moving a part, renumbering
   assemblies or giving a replacements table never makes one or alters one.
4. An assembly that contains itself is refused, with the loop shown, whatever repeated rows, units
   or marks the lists have, and even inside a bought subassembly.
5. A part is listed as no longer needed exactly when we bought it before and the new revision uses
   it nowhere.
6. A subassembly marked `buy` is never built, and being inside it isn't a use, so it adds nothing to
   what's bought or built.
7. Only subassemblies that their revisions use are paired.
8. Amounts that the files give in different units are never added or compared as the same part.
9. U+00AD, U+200B, U+200C, U+200D, U+2060 and U+FEFF, wherever they're added to a number, never
   change the report or the plan. Nor does U+00A0 in place of a space.
10. Every row of a plan balances exactly, with nothing negative: need is `from_others + from_stock +
    from_orders + buy + build`, on hand is `from_stock + given + left`, and on order is
    `from_orders + cancel`. What's given is taken exactly once.
11. In a plan for N, a bought part's need, plus what's inside the subassemblies taken from stock or
    orders, is exactly N times its new total.
12. With no subassemblies in stock or on order, moving parts or renumbering assemblies never changes
    what a plan buys or cancels.
13. A plan never uses stock or orders of an old design for a subassembly that has changed. A new
    number is a change if the table has a written `no` for it that no `yes` overrides. Orders never
    serve another number.

## Other rules that a user would notice
Reading:
- Headings that aren't read may repeat. In a heading, U+00A0 counts as a space, but a tab or a line
  break inside one makes it another heading.
- A tab at either end of a number is trimmed, even if an unseen character was beyond it.
- A mistake in a list's header or cells, such as a second `unit` column, a bad quantity or a bad
  `make_buy`, is reported before any loop in that list.
- Repeated rows, numbers marked both ways and units are only checked once all the files have been
  read, so any other mistake comes first, even one in the stock file. They're checked in that order,
  each in the old list before the new, and only the first refusal is shown.
- A line with a quantity of 0 can still close a loop, keeps what it names from being a second top
  assembly, and counts when two listings of an assembly are compared. It has no other effect.
- A list with several top assemblies is refused, and so is an indented one that gives a subassembly
  different contents in two places, even inside a bought one.
- Where a list has both a `level` and an `assembly` column, the first row's `assembly` isn't
  checked. Nor is one that's empty, or has only unseen characters.
- Numbers that replace each other in a circle are interchangeable, and aren't refused.

What's bought:
- A number whose lines all have a quantity of 0 has no contents. So a subassembly that's emptied but
  still used is shown as `now bought`.
- What the product only reaches through bought subassemblies or rows of 0, at any depth, is never
  renumbered, split or merged in that revision. Unless the other revision uses it, it has no row in
  a plan, so its orders aren't shown under `cancel`.
- Assemblies that are built have no net change, and are never listed as no longer needed.
- A replacement has no ratio, since the amounts come from the two revisions.

Pairing assemblies, in which a part and its replacement count as the same:
- The two finished products are always paired.
- An assembly keeps its number if more than half of the smaller version is in the larger, unless
  each version has an exact copy under another number, which doesn't keep its own.
- The rest are paired by identical contents, and then by likeness, best first. That takes more than
  half of their contents in common, or the same number and anything in common.
- Among identical contents, across the whole product, the very same parts count for more than
  replacements. Then the table decides, and only then which paired assembly an unedited one is in.
- Where one sits only counts if its holder is paired as above, by keeping its number or by identical
  contents. If it has several holders, or a holder has several lookalikes, no more is worked out.
- Between edited assemblies that are equally alike, the table decides, and then the order of the
  numbers.
- Contents outrank the table. So two small assemblies that are mostly the same fasteners are taken
  for one that was renumbered, whatever it says.
- Any that are left are paired by their number, and then by the replacements table.
- Units don't count. So if 2 m of a subassembly become 2000 mm under a new number, and the two are
  paired, the report shows its count as +1998.

Describing changes:
- Wherever one assembly needs less of a part and another needs more, the overlap is a move.
- A change in the count of assemblies can be a move or a substitution. With one less A and one more
  B, a part in both is `moved`, and one that the table links is `replaced`, though neither assembly
  was edited.
- Where changes of count alone give a loss and a gain of the same size, those are one move.
- A count that goes to or from 0 isn't a change of count alone, since that assembly is added or
  removed. So if a rack loses its only shelf and gains a second drawer, their bolts may not be one
  move, and a cut elsewhere may be put down to the shelf.
- The other moves are guesses. Assemblies are grouped by where the parts with only one way to go
  went. If a part's edited lines balance exactly within a group, its moves stay in that group. They
  needn't follow those parts there.
- Within such a group, and then among the other edited lines, a loss goes to a gain of the same
  size, if any. What's left goes by the order of the numbers, with edited lines before changes of
  count. So an edited line and a change of count may not be one move, even if they're the same size.
- Moves are found before substitutions. So a part that's replaced in one assembly and newly used in
  another is shown as moved, and its replacement as a plain increase. If P becomes Q in one assembly
  while Q becomes R in another, Q is shown as moved and P as replaced by R.
- A substitution is a loss together with a gain in a number that replaces it, in the same assembly
  if possible. It shows both amounts in full, and they needn't be equal.
- `divided` is a part that moved from one assembly to several. `regrouped` is a line whose quantity
  changed while its assembly's count made up for it exactly.
- An assembly is `split` if it has two or more pieces. A piece is a new assembly with more than half
  of its lines from it, or the assembly itself if it doesn't use those. `merged` is the reverse.
- A part that's `now built` has a net change down to 0, but isn't listed as no longer needed.
- A subassembly whose count only follows that of an assembly above it gets no line of its own,
  unless the assembly that it's in was added or removed.

Planning a batch:
- N is written in digits alone, and may be of any size. So `+5`, `5.0` and `1e3` are refused.
- A finished product's number has a row only if the other revision uses it as a part or a
  subassembly. The N products are never in that row, and never come from stock.
- The old product is paired with the new one. So if it becomes a subassembly, its stock and orders
  serve nothing.
- An old part whose number the new finished product takes can still be used up, for rule 12's sake,
  though the report doesn't list it as no longer needed.
- A part that's now built, or a subassembly that's now bought, is a change to whatever holds it. Its
  own stock and orders still serve it.
- Two numbers' units differ only if both have one. A unit that only the stock file gives counts too.
- A part with no unit may use up parts whose units differ from each other. So 4 g of A and 6 m of B
  can stand in for 10 of Y. Writing Y's unit anywhere prevents it.
- The old revision doesn't build a subassembly that it only lists with a quantity of 0, or inside a
  bought one. So that number's stock serves it in the new revision, whatever its old contents were.
- A chain of `yes` rows may pass through any number, even one that's still used, and a `no` row
  doesn't undo a `yes` row. That holds for a subassembly marked `buy` too, since it's a part.
- For a subassembly that's built, a `no` isn't overridden by a `yes` in the other direction, or by a
  chain.
- A plan's cells aren't altered for a spreadsheet or a terminal. A number may begin with `=`, and a
  unit is only trimmed.
