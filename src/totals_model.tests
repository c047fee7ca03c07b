// Checks the printed report's totals against a slow model.
import random
import ./testing/random_lists {
  Line, Revisions, amount_of, bought, by_assembly, indented, product_of, random_numbering,
  random_revisions, renumbered, used, with_marks, without_contents,
}
import ./testing/reports { report_from, report_of, section_of }

data Listed { net: i128, old_total: i128, new_total: i128, changes: List<i128> = [] }

fn net_changes_of(printed: Str) -> Map<Text, Listed> {
  var listed = Map<Text, Listed>(), part = ""
  for line in section_of(printed, "Net change per finished unit") {
    words = line.words().list()
    if line.starts_with(" ") {
      listed[part].changes.push(amount_of(words[0]))
      continue
    }

    part = words[0].trim_suffix(":")
    expect not listed.has(part)
    listed[part] = Listed {
      net: amount_of(words[1]),
      old_total: amount_of(words[2].trim_prefix("(")),
      new_total: amount_of(words[4].trim_suffix(")")),
    }
  }

  listed
}

fn check_totals(before: [Line], after: [Line], printed: Str) {
  listed = net_changes_of(printed)
  numbers = Set.of((before + after).map(line => line.part)).keys().sorted()
  expect listed.keys() == numbers.filter(number => bought(before, number) != bought(after, number))
  for number, entry in listed {
    expect entry.old_total == bought(before, number) and entry.new_total == bought(after, number)
    expect entry.net == entry.new_total - entry.old_total and entry.changes.sum() == entry.net
    expect entry.changes.all(change => change != 0 and (change < 0) == (entry.net < 0))
  }

  expect section_of(printed, "No longer needed").map(line => copy line.cut(' ').0)
    == numbers.filter(number => bought(before, number) > 0 and used(after, number) == 0)
}

test "what's printed adds up to the model's totals" (seed: u32) {
  var rng = random.new(seed)
  for _ in 0..10 {
    lists = random_revisions(edit rng)
    check_totals(lists.before, lists.after, report_of(lists))
  }
}

test "renumbering the assemblies changes nothing that's bought" (seed: u32) {
  var rng = random.new(seed)
  for _ in 0..10 {
    lists = random_revisions(edit rng)
    after = renumbered(lists.before, random_numbering(edit rng, lists.before))
    printed = report_of(Revisions { ..lists, after })
    expect net_changes_of(printed).is_empty() and section_of(printed, "No longer needed").is_empty()
  }
}

test "a number that's marked buy is reported like a part with no contents" (seed: u32) {
  var rng = random.new(seed)
  for _ in 0..5 {
    lists = random_revisions(edit rng)
    by_level = indented(edit rng, product_of(lists.after), lists.after)
    (old_file, old_bought) = with_marks(edit rng, by_assembly(lists.before))
    (new_file, new_bought) = with_marks(edit rng, by_level)
    before = without_contents(lists.before, old_bought)
    after = without_contents(lists.after, new_bought)
    printed = report_from(old_file, new_file, lists.replaced)
    check_totals(before, after, printed)
    expect printed == report_of(Revisions { ..lists, before, after })
  }
}
