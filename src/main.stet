// The `once` command. Only this module reads files and prints.
import cli
import io
import printf
import system
import ./chart { Chart }
import ./findings
import ./formulas { WeightOverflow }
import ./meaning
import ./report { Report }
import ./statement { Line, Statement }
import ./syntax { spelled }

const byte_order_mark = "\u{FEFF}"

// Checks that a financial statement's definitions count every account once.
//
// The list after `in` or `not in`, or in a group, may mix departments, groups and ranges:
//
//     departments 100, 110, 200, 210, Online, HQ
//     group Plants = 100..199
//     group Operations = Plants, 200..299, Online
//     line Admin = 6000..6999 not in Operations
//
// A range takes the declared departments whose numbers lie in it, ends included, and has to take
// one. Groups may overlap, nest and be defined anywhere, but can't contain themselves. A group's
// name can't be a number, a department's or another group's. In a region, reports put groups in
// place of their departments, largest first. Then a run of three or more numbered departments that
// were declared one straight after another, in rising order, is printed as a range such as
// 100..120, if that takes no other department. A `kept out` row gives a list as it's written.
//
type Command =
  // prove the file's checks, or show the accounts that differ
  | check(file: cli.File, CheckOptions)
  | expand(file: cli.File, lines: List<Text>)  // show the weights of some lines, or of all
  | groups(file: cli.File)  // show each group's departments, and those in no group

data CheckOptions {
  chart: cli.File?,  // name accounts from a CSV file with the columns account and name
}

Command is cli.Cli
CheckOptions is cli.Cli

table Exit    | code: u8 {
  success     | 0
  not_equal   | 1
  bad_input   | 2
  output_lost | 3
}

// Why the command couldn't give an answer.
type Failure { exit: Exit = :bad_input, message: Text } where exit is :bad_input | :output_lost

// This is the whole text of the file, apart from a byte-order mark.
spec fn is_text_of(file: cli.File, text: Str) -> Bool {
  any io.read_text(path, _) returned whole {
    path == file.path() and text == whole.trim_prefix(byte_order_mark)
  }
}

spec fn is_statement_in(file: cli.File, loaded: Statement) -> Bool {
  any statement.read(text) returned found { is_text_of(file, text) and found == loaded }
}

// The file has checks, and passes just when all of them hold, as they're written.
spec fn is_verdict_on(file: cli.File, passes: Bool) -> Bool {
  any syntax.parse(text) returned written {
    all_hold = every equation in written.equations { meaning.holds(equation, written) }
    is_text_of(file, text) and written.equations.size > 0 and passes == all_hold
  }
}

fn main() -> u8 {
  // `check` exits with 0 or 1 only as its verdict on the file that it was given.
  claim after cli.read<Command>(_) returned :check(file, _) {
    if result <= 1 { is_verdict_on(file, result == 0) }
  }

  // A failure never looks like a verdict.
  claim if run_checks called {
    (result == 0) == (run_checks returned :success)
      and (result == 1) == (run_checks returned :not_equal)
  }

  // The library's own printing would exit with 101 if the help was lost.
  command = cli.read<Command>("once", prints_help: false) catch e {
    if e.reason is not :help { return cli.report(e) }

    print(e.help.map(row => "{row}\n").join("")) catch failure { return failure.report() }
    return Exit.success.code
  }

  exit = run(command) catch failure { return failure.report() }
  exit.code
}

fn Failure.report(self) -> u8 {
  io.report(@exit.code, "once: {system.unquoted_line(@message)}")
}

fn run(command: Command) -> Exit {
  match command {
    :check(file, options) => run_checks(file, options)
    :expand(file, names) => expand_lines(file, names)
    :groups(file) => list_groups(file)
  }
}

fn run_checks(file: cli.File, options: CheckOptions) -> Exit {
  claim if succeeds {
    result is :success | :not_equal and is_verdict_on(file, result == :success)
  }

  claim if succeeds {
    any Report.of_checks(used, _) returned text {
      is_statement_in(file, used.statement) and io.printed() == text.bytes
    }
  }

  loaded = read_statement(file)
  if loaded.checks.is_empty() {
    fail Failure { message: "{shown(file)}: there's no `check` in it" }
  }

  known = options.chart.map(named => read_chart(named))
  differences = loaded.differences() catch e { fail overflow(file, loaded, e) }
  explained = findings.explain(loaded, differences) catch e { fail overflow(file, loaded, e) }
  print(Report { file_name: shown(file), statement: loaded, chart: known }.of_checks(explained))
  if differences.all(found => found.is_empty()) { :success } else { :not_equal }
}

fn expand_lines(file: cli.File, names: [Text]) -> Exit {
  claim if succeeds {
    any Report.of_lines(used, _, _) returned text {
      is_statement_in(file, used.statement) and io.printed() == text.bytes
    }
  }

  loaded = read_statement(file)
  named: List<Line> = names.map(name => {
    loaded.lines.first_where(line => line.name == name)
      else fail Failure { message: "{shown(file)}: there's no line named {spelled(name)}" }
  })

  lines = if names.is_empty() { loaded.lines } else { named }
  regions = loaded.regions(lines) catch e { fail overflow(file, loaded, e) }
  print(Report { file_name: shown(file), statement: loaded }.of_lines(lines, regions))
  :success
}

fn list_groups(file: cli.File) -> Exit {
  claim if succeeds {
    any Report.of_groups(used) returned text {
      is_statement_in(file, used.statement) and io.printed() == text.bytes
    }
  }

  print(Report { file_name: shown(file), statement: read_statement(file) }.of_groups())
  :success
}

fn read_statement(file: cli.File) -> Statement {
  text = read_text(file)
  statement.read(text.trim_prefix(byte_order_mark)) catch e {
    fail Failure { message: "{shown(file)}:{e.line}:{e.column}: {e.message}" }
  }
}

fn read_chart(file: cli.File) -> Chart {
  text = read_text(file)
  chart.read(text) catch e {
    fail Failure { message: "{shown(file)}:{e.line_number}: {e.message}" }
  }
}

fn read_text(file: cli.File) -> Text {
  io.read_text(file.path()) catch e { fail Failure { message: "{e.unquoted()}" } }
}

fn overflow(file: cli.File, loaded: Statement, cause: WeightOverflow) -> Failure {
  line_number = loaded.origins[cause.node].line_number
  Failure { message: "{shown(file)}:{line_number}: a weight here doesn't fit in 64 bits" }
}

fn shown(file: cli.File) -> Text { printf.replace_control_chars(file.text()) }

fn print(text: Str) {
  io.with_stdout(add => add(text)) catch e {
    fail Failure { exit: :output_lost, message: "the output is incomplete: {e}" }
  }
}
