// A mistake in the steps or the options is refused with exit code 2.
import server/scenarios { CommandResult, run_command }
import ../main { with_tool }

fn refused(message: Str) -> CommandResult {
  CommandResult { exit_code: 2, stderr: "shuffle: {message}\n" }
}

test "a mistake is refused before anything runs" with scenarios {
  with_tool(() => {
    expect run_command("join:5 run:5 heal") == refused("step 3, heal: the cluster isn't split")
    expect run_command("join:10 split:50% run:1 split:50%")
      == refused(`step 4, "split:50%": the cluster is already split`)
    expect run_command("--max-age 1 --delay 11 join:5")
      == refused("with this --delay, every address would arrive at or past --max-age (see --help)")
    expect run_command("--contacts 1000000000 join:5")
      == refused("with this many --contacts, give --max-age too (see --help)")
    expect run_command("--contacts 0 join:5").exit_code == 2
  })
}

test "a bad rate, or a node that churn won't have brought in, is refused" with scenarios {
  with_tool(() => {
    expect run_command("join:1 churn:25% run:3 churn:25% run:7 show:2")
      == refused("step 6, show:2: no node with that number has joined by then")
    expect run_command("join:10 churn:0.125% churn:0.0625% run:1") == refused(
      `step 3, "churn:0.0625%": expected a percentage from 0% to 100%, `
        + "with up to three digits after a point"
    )
  })
}

test "a delay has to be under the age limit" with scenarios {
  with_tool(() => {
    expect run_command("--max-age 1 --delay 9 join:2 run:1").exit_code == 0
    expect run_command("--max-age 1 --delay 10 join:2 run:1")
      == run_command("--max-age 1 --delay 11 join:2 run:1")
  })
}

test "the help and the refusal of an unknown step name every step" with scenarios {
  with_tool(() => {
    for name in [
      "join:", "run:", "fail:", "revive:", "churn:", "split:", "heal", "loss:", "show:",
    ] {
      expect run_command("--help").stdout.contains(name)
      expect run_command("restart:5%").stderr.contains(name)
    }
  })
}
