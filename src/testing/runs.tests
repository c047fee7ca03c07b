// Runs the real main on a simulated machine, and gives the outcomes that tests expect of it.
import server/scenarios { CommandResult, run_command }
import ../main

// Runs the command on files with these contents.
pub fn run_on(
  old_file: Str,
  new_file: Str,
  table_file: Str = "old,new\n",
  options: Str = "",
  stock_file: Str = "",
) -> CommandResult {
  var outcome = CommandResult {}
  scenarios.run(
    main.main,
    autostart: false,
    files: [
      ("old.csv", old_file),
      ("new.csv", new_file),
      ("replaced.csv", table_file),
      ("stock.csv", stock_file),
    ],
    () => {
      outcome = run_command("old.csv new.csv replaced.csv {options}")
    },
  )

  outcome
}

// Runs the command for a plan of `count` finished units.
pub fn run_plan(
  before: Str,
  after: Str,
  count: Int,
  stock_file: Str,
  table_file: Str = "old,new\n",
) -> CommandResult {
  run_on(before, after, table_file, "--build {count} --stock stock.csv", stock_file)
}

// A run that refuses a file with this message.
pub fn refused(message: Str) -> CommandResult {
  CommandResult { exit_code: 1, stderr: "bomdiff: {message}\n" }
}

const header = "part,unit,need,from_others,from_stock,from_orders,buy,build,cancel,given,left,note"

// A run that prints a plan with these rows.
pub fn planned(rows: Str) -> CommandResult {
  CommandResult { stdout: if rows.is_empty() { "{header}\n" } else { "{header}\n{rows}\n" } }
}
