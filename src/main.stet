// The bomdiff command: reads the files, and prints the report, a plan or a refusal.
import cli
import io
import system
import ./comparison
import ./parts_list
import ./plan { Batch }
import ./replacements { Replacements }
import ./report
import ./stock { Stock }

// Compares two revisions of a parts list, and tells moves from changes in what must be bought.
// A parts list is a CSV file with the columns part, quantity, and level or assembly.
data Options {
  before: cli.File,  // the old revision
  after: cli.File,  // the new revision
  replaced: cli.File?,  // the part numbers that replace others, with the columns old and new
  build: Batch?,  // in place of the report, print a CSV plan for N of the new revision
  stock: cli.File?,  // what the plan can use, with the columns part, on_hand and perhaps on_order
} where stock is none or build is not none, "--stock needs --build"

Options is cli.Cli {
  before as "OLD",
  after as "NEW",
  replaced as "REPLACEMENTS",
  build as "--build N",
  stock as "--stock FILE"
}

data Failure { exit_code: u8, message: Text }

fn load<T: Owned, E: Shown>(file: cli.File, parse: fn(Str) -> T fails E) -> T {
  text = io.read_text(file.path()) catch e { fail Failure { exit_code: 2, message: e.unquoted() } }
  parse(text) catch e { fail Failure { exit_code: 1, message: "{file.text()}: {e}" } }
}

fn run(options: Options) {
  old_list = load(options.before, text => parts_list.parse(options.before.text(), text))
  new_list = load(options.after, text => parts_list.parse(options.after.text(), text))
  replaced = if options.replaced is some(file) {
    load(file, text => replacements.parse(text, is_for_plan: options.build is not none))
  } else {
    Replacements.of([])
  }

  stocked = if options.stock is some(file) {
    load(file, text => stock.parse(file.text(), text))
  } else {
    Stock.new()
  }

  (before, after, units) = parts_list.checked(old_list, new_list, stocked.mentions) catch e {
    fail Failure { exit_code: 1, message: "{e}" }
  }

  output = if options.build is some(batch) {
    plan.render(plan.make(before, after, replaced, units, stocked, batch), after, units)
  } else {
    report.render(comparison.compare(before, after, replaced))
  }

  io.with_stdout(add => add(output)) catch e {
    fail Failure { exit_code: 3, message: "the output is incomplete: {e.text()}" }
  }
}

fn main() -> u8 {
  options = cli.read<Options>("bomdiff") catch e { return cli.report(e) }
  run(options) catch failure {
    return io.report(failure.exit_code, "bomdiff: {system.unquoted_line(failure.message)}")
  }

  0
}
