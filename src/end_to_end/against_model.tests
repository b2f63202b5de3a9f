// All three commands on random statements, compared with the plain model.
import server/scenarios { CommandResult, run_command, write_file }
import ../model { Sample }
import ../model_report
import ./command { with_files }

fn expect_as_modeled(sample: Sample) {
  with_files(sample.text, () => {
    var arguments = "check in"
    if sample.chart is some(accounts) {
      write_file("chart", "account,name\n" + accounts.map(n => "{n},A{n}\n").join(""))
      arguments.add(" --chart chart")
    }

    checked = run_command(arguments)
    expect checked.stdout == model_report.checked(sample).join("\n") + "\n"
    expect checked.exit_code == if model_report.all_checks_hold(sample) { 0 } else { 1 }
    expect checked.stderr == ""

    stdout = model_report.expanded(sample).join("\n") + "\n"
    expect run_command("expand in") == CommandResult { stdout }

    rows = model_report.grouped(sample).map(row => "{row}\n")
    expect run_command("groups in") == CommandResult { stdout: rows.join("") }
  })
}

test "the output and exit code match the model's on 300 random statements" with scenarios {
  expect_as_modeled(Sample.new(each(0..300)))
}

test "the output and exit code match the model's where departments make runs" with scenarios {
  expect_as_modeled(Sample.new(each(0..100), with_runs: true))
}

// `stet test --for` only tries new statements if the seed is a parameter.
test "the output and exit code match the model's for any seed" (seed: u32) with scenarios {
  expect_as_modeled(Sample.new(seed, with_runs: each(false, true)))
}

// A change to the generator could otherwise empty the tests that use it, and they'd still pass.
test "the random statements reach every kind of result" {
  samples = List.filled_by(300, seed => Sample.new(seed))
  expect samples.count(sample => model_report.all_checks_hold(sample)) >= 20
  expect samples.count(sample => sample.declared_departments == 0) >= 20

  reports = samples.map(sample => model_report.checked(sample).join("\n"))
  wanted: List<Text> = [
    "1 equal, 2 not equal",
    "2 equal, 1 not equal",
    "Omission",
    "Double counting",
    "Opposite signs",
    "every department but",
    "kept out: the right side",
    "nearest below",
    "nearest above",
    "account 999999999999999999",
    ": \"P&L\" adds",
    "subtracts \"P&L\"",
    "only in \"R&D\"",
    "only in 009..",
    "only in \"P&L\"",
    "not in group",
    "not in the chart yet",
    "in the chart: 50 A50",
  ]
  expect wanted.filter(words => reports.count(text => text.contains(words)) < 5) == []

  for lead in ["account 0 in", "every department but"] {
    shortened = List.filled_by(samples.size, at => {
      samples[at].groups.any(group => reports[at].contains("{lead} {group.name}"))
    })

    expect shortened.count(is_shortened => is_shortened) >= 5
  }
}

test "the random statements with runs reach whole ones and broken ones" {
  reports = List.filled_by(100, seed => {
    model_report.checked(Sample.new(seed, with_runs: true)).join("\n")
  })

  wanted: List<Text> = ["20..80", "20..50, 60..80", "030..50", "40..", "20, 030, "]
  expect wanted.filter(words => reports.count(text => text.contains(words)) < 3) == []
}
