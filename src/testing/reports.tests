// Prints reports without running the command, and reads them back.
import ../comparison
import ../parts_list { revision_in }
import ../replacements { Replacements }
import ../report
import ./random_lists { Revisions, by_assembly }

pub fn report_from(old_file: Str, new_file: Str, replaced: [(Text, Text)]) -> Text {
  old_revision = revision_in(old_file)
  new_revision = revision_in(new_file)
  rows = replaced.map(row => replacements.Row { old_number: row.0, new_number: row.1 })
  report.render(comparison.compare(old_revision, new_revision, Replacements.of(rows)))
}

pub fn report_of(lists: Revisions) -> Text {
  report_from(by_assembly(lists.before), by_assembly(lists.after), lists.replaced)
}

// The lines under a heading, without their indent.
pub fn section_of(printed: Str, heading: Str) -> List<Text> {
  (_, some(rest)) = printed.cut_text("\n{heading}\n") else panic("a section is missing")
  rest.cut_text("\n\n").0.lines().filter(line => line != "  (none)").map(line => copy line[2..])
}
