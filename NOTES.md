# Notes

## Open questions about the spec
- **Should units count in pairing?** We assume not, since the rule on units is about one number.
  So if 2 m of a subassembly become 2000 mm under a new number, and the two are paired, its count
  is shown as +1998. Nor do units tell a part from its replacement there. No net change is affected.

## Rules that must always hold
1. A part's total per finished unit is exact: quantities are multiplied down every level and added
   over every place, and nothing is rounded.
2. For every part, the listed changes add up exactly to the new total minus the old.
3. Moving a part between assemblies never shows as a purchase change unless its total changes.
4. An assembly that contains itself is refused, with the loop shown, whatever repeated rows or
   units the lists have.
5. A part is listed as no longer needed exactly when we bought it before and the new revision uses
   it nowhere.
6. Renumbering assemblies, or giving a replacements table, never changes what must be bought.
7. Amounts that the files give in different units are never added or compared as the same part.
8. U+00AD, U+200B, U+200C, U+200D, U+2060 and U+FEFF, wherever they're added to a number, never
   change the report. Nor does U+00A0 in place of a space.

## Other rules that a user would notice
Reading:
- The files are CSV, as README.md describes.
- A column that's read can't be given twice. Other headings may repeat. A second `unit` in a parts
  list is a mistake in its header, and so is reported before any loop in it.
- Once they're cleaned and trimmed, numbers are compared exactly, so `BOLT` and `bolt` are two
  parts. A tab at either end is trimmed, even if an unseen character was beyond it.
- Repeated rows and units are only checked once all three files have been read, so any other mistake
  comes first. The order is the old list's repeats, the new list's and then the units, and only the
  first refusal is shown.
- A quantity of 0 means that the part isn't used there. A negative or empty one is refused.
- A line with a quantity of 0 can still close a loop, keeps what it names from being a second top
  assembly, and counts when two listings of an assembly are compared. It has no other effect.
- A list with several top assemblies is refused, and so is an indented one that gives a subassembly
  different contents in two places.
- A file with both a `level` and an `assembly` column is read by level. It's refused if a row below
  the first names an assembly other than the one that the levels put it in. An `assembly` cell
  there that's empty, or has only unseen characters, names none.
- Numbers that replace each other in a circle are interchangeable, and aren't refused.

What's bought:
- Anything that has no contents of its own in that revision, or only lines with a quantity of 0. So
  a subassembly that's emptied but still used is shown as `now bought`.
- Assemblies are built, so they have no net change and are never listed as no longer needed.
- A replacement has no ratio. The amounts come from the two revisions, so the table can explain a
  change but never alters a number.

Pairing assemblies, in which a part and its replacement count as the same:
- The two finished products are always paired.
- An assembly keeps its number if more than half of the smaller version is in the larger, unless
  each version has an exact copy under another number, which doesn't keep its own.
- The rest are paired by identical contents, and then by likeness, best first. That takes more than
  half of their contents in common, or the same number and anything in common.
- Among identical contents, the very same parts count for more than replacements. Where contents
  give a tie, the table decides, then which paired assembly an unedited one is in, and then the
  order of the numbers.
- Contents outrank the table. So two small assemblies that are mostly the same fasteners are taken
  for one that was renumbered, whatever it says.
- Any that are left are paired by their number, and then by the replacements table.

Describing changes:
- Wherever one assembly needs less of a part and another needs more, the overlap is a move.
- A change in the count of assemblies can be a move or a substitution. With one less A and one more
  B, a part in both is `moved`, and one that the table links is `replaced`, though neither assembly
  was edited.
- A part that could have moved more than one way follows the parts that had only one way to go, if
  its amounts then balance exactly. Otherwise a loss goes to a gain of the same size, if any.
- Moves are found before substitutions. So a part that's replaced in one assembly and newly used in
  another is shown as moved, and its replacement as a plain increase. If P becomes Q in one assembly
  while Q becomes R in another, Q is shown as moved and P as replaced by R.
- A substitution is a loss together with a gain in a number that replaces it, in the same assembly
  if possible. It shows both amounts in full, and they needn't be equal.
- `divided` is a part that moved from one assembly to several. `regrouped` is a line whose quantity
  changed while its assembly's count made up for it exactly.
- An assembly is `split` if it has two or more pieces. A piece is a new assembly with more than half
  of its lines from it, or the assembly itself if it doesn't use those. `merged` is the reverse.
- A part that's `now built` has a net change down to 0, but isn't listed as no longer needed.
- A subassembly whose count only follows that of an assembly above it gets no line of its own,
  unless the assembly that it's in was added or removed.
