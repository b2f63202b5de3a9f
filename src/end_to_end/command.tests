// The tests in this folder run the real main on a simulated machine, with a file for each subject.
// These are their helpers.
import server/scenarios { CommandResult, run_command }
import ../main

// Runs the scene on a machine whose file `in` holds the text, and whose file `chart` the chart.
pub fn with_files(text: Str = "", chart: Str = "", scene: fn()) {
  scenarios.run(main.main, autostart: false, files: [("in", text), ("chart", chart)], scene)
}

pub fn expect_run(arguments: Str, text: Str, expected: CommandResult, chart: Str = "") {
  with_files(text, chart, () => { expect run_command(arguments) == expected })
}

pub fn refused(message: Str) -> CommandResult {
  CommandResult { exit_code: 2, stderr: "once: {message}\n" }
}

// A region's list of departments, as it's printed.
pub data PrintedList { names: List<Text>, is_every_department_but: Bool }

// Expands the file `in`, whose only line is `line L = 1 in ...`, and takes its region's list apart.
pub fn printed_list() -> PrintedList {
  printed = run_command("expand in").stdout.trim_prefix("L\n  +1 account 1 in ").trim_suffix("\n")
  names = printed.trim_prefix("every department but ")
  PrintedList {
    names: names.split_text(", ").map(name => name),
    is_every_department_but: names != printed,
  }
}
