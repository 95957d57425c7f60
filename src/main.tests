// The tests of the options, and the helpers that run the real main on a simulated machine. The
// command's other tests are in command/, with a file for each subject.
import cli
import server/scenarios { run_command }
import ./node { Settings }

pub fn with_tool(scene: fn()) { scenarios.run(main, autostart: false, scene) }

// Returns the lines below the headings, with single spaces between their words.
pub fn report_of(arguments: Str) -> List<Text> {
  result = run_command(arguments)
  expect result.exit_code == 0 and result.stderr == ""
  result.stdout.lines()[2..].map(line => line.words().list().join(" "))
}

// Runs the command and checks all of those lines. One that's indented continues the line above.
pub fn expect_report(arguments: Str, expected: Str) {
  with_tool(() => {
    expect report_of(arguments).join("\n") == expected.replace("\n  ", " ")
  })
}

test "a seed repeats its report, however often rows are printed" with scenarios {
  with_tool(() => {
    steps = "--contacts 6 loss:10% join:30 run:10 fail:30% split:50% run:5 heal run:5"
    first = report_of("--seed 7 {steps}")
    expect report_of("--seed 7 {steps}") == first
    expect report_of("--seed 8 {steps}") != first
    detailed = report_of("--seed 7 --every 1 {steps}")
    expect first.all(line => detailed.has(line))
  })
}

fn settings_for(arguments: Str) -> Settings {
  cli.parse<Options>("shuffle", arguments.words().list()).settings()
}

test "each option reaches its setting, and two defaults follow --contacts" {
  expect settings_for("--contacts 9 --swap 2 --max-age 7 --memory 5 --min-repeats 4 --delay 6")
    == Settings {
      list_limit: 9,
      swap_size: 2,
      max_age_rounds: 7,
      memory_rounds: 5,
      min_repeats: 4,
      max_delay_ticks: 6,
    }

  expect settings_for("--contacts 10") is Settings { swap_size: 4, max_age_rounds: 20, .. }
  expect settings_for("--keep-contacts join:5").keeps_contacts
}
