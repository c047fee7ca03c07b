# Notes

## Open questions about the spec
- **What do the files look like?** The spec gives no format. They are CSV, as README.md describes.
- **Does a replacement come with a ratio?** We assume not. The amounts come from the two revisions,
  so the table can explain a change but never alters a number.
- **What is bought?** Anything that has no contents of its own in that revision. Assemblies are
  built, so they have no net change and are never listed as no longer needed.

## Rules that must always hold
1. A part's total per finished unit is exact: quantities are multiplied down every level and added
   over every place, and nothing is rounded.
2. For every part, the listed changes add up exactly to the new total minus the old.
3. Moving a part between assemblies never shows as a purchase change unless its total changes.
4. An assembly that contains itself is refused, with the loop shown.
5. A part is listed as no longer needed exactly when we bought it before and the new revision uses
   it nowhere.
6. Renumbering assemblies, or giving a replacements table, never changes what must be bought.
