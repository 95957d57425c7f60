// These tests run the real main on a simulated machine.
import cli
import server/scenarios { CommandResult, run_command }
import ./node { Settings }

fn with_tool(scene: fn()) { scenarios.run(main, autostart: false, scene) }

// Returns the lines below the headings, with single spaces between their words.
fn report_of(arguments: Str) -> List<Text> {
  result = run_command(arguments)
  expect result.exit_code == 0 and result.stderr == ""
  result.stdout.lines()[2..].map(line => line.words().list().join(" "))
}

fn refused(message: Str) -> CommandResult {
  CommandResult { exit_code: 2, stderr: "shuffle: {message}\n" }
}

test "nodes that can't reach each other, and then all fail" with scenarios {
  with_tool(() => {
    expect report_of(
      "--every 2 loss:100% join:4 run:3 show:0 split:25% run:1 heal fail:100% run:1 show:0"
    )
      == [
        "-- the network now loses 100% of messages",
        "-- 4 nodes joined",
        "2 all 4 4 0 0.0 0 0.0 - - 0% - - -",
        "3 all 4 4 0 0.0 0 0.0 - - 0% - - -",
        "-- node 0 has no estimate yet (0 of 10 repeats), and knows nobody",
        "-- the network split, with 1 node on side B",
        "4 A 3 3 0 0.0 0 0.0 - - 0% - - -",
        "4 B 1 1 0 0.0 0 0.0 - - 0% - - -",
        "-- the split healed",
        "-- 4 nodes failed",
        "5 all 0 0 - - - - - - - - - -",
        "-- node 0 is dead",
        "",
        "Addresses of 4 nodes that failed at round 4: half gone after 0 rounds, "
          + "90% gone after 0 rounds, all gone after 0 rounds",
        // The first node has no introducer, so only three start a swap in each of four rounds.
        "Swaps: 12 started, 0 answered, 0 answered late, 12 lost outbound, 0 lost halfway, 0 under way",
      ]
  })
}

test "a small cluster learns its exact size, unless more repeats are asked for" with scenarios {
  with_tool(() => {
    expect report_of("--every 50 join:6 run:50 show:2")[2]
      .starts_with("-- node 2 estimates 6 nodes, and knows ")
    expect report_of("--every 50 --min-repeats 9999 join:6 run:50")[1].ends_with(" 0% - - -")
  })
}

test "a seed repeats its report, however often rows are printed" with scenarios {
  with_tool(() => {
    steps = "--contacts 6 loss:10% join:30 run:10 fail:30% split:50% run:5 heal run:5"
    first = report_of("--seed 7 {steps}")
    expect report_of("--seed 7 {steps}") == first
    expect report_of("--seed 8 {steps}") != first
    detailed = report_of("--seed 7 --every 1 {steps}")
    expect first.all(line => detailed.has(line))
  })
}

fn settings_for(arguments: Str) -> Settings {
  cli.parse<Options>("shuffle", arguments.words().list()).settings()
}

test "each option reaches its setting, and two defaults follow --contacts" {
  expect settings_for("--contacts 9 --swap 2 --max-age 7 --memory 5 --min-repeats 4 --delay 6")
    == Settings {
      list_limit: 9,
      swap_size: 2,
      max_age_rounds: 7,
      memory_rounds: 5,
      min_repeats: 4,
      max_delay_ticks: 6,
    }

  expect settings_for("--contacts 10") is Settings { swap_size: 4, max_age_rounds: 20, .. }
  expect settings_for("--keep-contacts join:5").keeps_contacts
}

test "a failure that rounds down to nobody has no addresses to follow" with scenarios {
  with_tool(() => {
    expect report_of("join:9 fail:10%")[1..3] == ["-- 0 nodes failed", ""]
    expect not run_command("join:9 fail:10%").stdout.contains("Addresses")
  })
}

test "a mistake is refused before anything runs" with scenarios {
  with_tool(() => {
    expect run_command("join:5 run:5 heal") == refused("step 3, heal: the cluster isn't split")
    expect run_command("join:10 split:50% run:1 split:50%")
      == refused(`step 4, "split:50%": the cluster is already split`)
    expect run_command("--max-age 1 --delay 11 join:5")
      == refused("with this --delay, every address would arrive at or past --max-age (see --help)")
    expect run_command("--contacts 1000000000 join:5")
      == refused("with this many --contacts, give --max-age too (see --help)")
    expect run_command("--contacts 0 join:5").exit_code == 2
  })
}

test "an address is gone as soon as a second failure takes its last holder" with scenarios {
  with_tool(() => {
    gone_at_once = "Addresses of 5 nodes that failed at round 11: half gone after 0 rounds, "
      + "90% gone after 0 rounds, all gone after 0 rounds"
    lines =
      report_of("join:10 run:10 loss:100% run:1 fail:50% fail:100% {each("", "run:1")}".trim())
    expect lines.count(line => line == gone_at_once) == 2
  })
}

test "a pair finds each other after an outage" with scenarios {
  with_tool(() => {
    expect report_of("--delay 1 join:2 run:10 loss:100% run:10 loss:0% run:10") == [
      "-- 2 nodes joined",
      "10 all 2 1 1 1.0 1 0.0 0% 0% 0% - - -",
      "-- the network now loses 100% of messages",
      "20 all 2 2 0 0.0 0 0.0 - - 0% - - -",
      "-- the network now loses 0% of messages",
      "30 all 2 1 1 1.0 1 0.0 0% 0% 0% - - -",
      "",
      "Swaps: 59 started, 39 answered, 0 answered late, 20 lost outbound, "
        + "0 lost halfway, 0 under way",
    ]
  })
}

test "a pair finds each other after a split" with scenarios {
  with_tool(() => {
    expect report_of("--delay 1 join:2 run:10 split:50% run:10 heal run:10") == [
      "-- 2 nodes joined",
      "10 all 2 1 1 1.0 1 0.0 0% 0% 0% - - -",
      "-- the network split, with 1 node on side B",
      "20 A 1 1 0 0.0 0 0.0 - - 0% - - -",
      "20 B 1 1 0 0.0 0 0.0 - - 0% - - -",
      "-- the split healed",
      "30 all 2 1 1 1.0 1 0.0 0% 0% 0% - - -",
      "",
      "Swaps: 59 started, 39 answered, 0 answered late, 20 lost outbound, "
        + "0 lost halfway, 0 under way",
    ]
  })
}

test "a survivor keeps asking its dead former contact, whose address doesn't linger for that"
    with scenarios {
  with_tool(() => {
    expect report_of("--seed 2 --delay 1 join:2 run:10 fail:50% run:10") == [
      "-- 2 nodes joined",
      "10 all 2 1 1 1.0 1 0.0 0% 0% 0% - - -",
      "-- 1 node failed",
      "20 all 1 1 0 0.0 0 0.0 - - 0% - - -",
      "",
      "Addresses of 1 node that failed at round 10: half gone after 2 rounds, "
        + "90% gone after 2 rounds, all gone after 2 rounds",
      "Swaps: 29 started, 18 answered, 0 answered late, 10 lost outbound, "
        + "1 lost halfway, 0 under way",
    ]
  })
}

test "nodes that hear nothing keep asking their introducers" with scenarios {
  with_tool(() => {
    expect report_of("loss:100% join:5 run:10") == [
      "-- the network now loses 100% of messages",
      "-- 5 nodes joined",
      "10 all 5 5 0 0.0 0 0.0 - - 0% - - -",
      "",
      "Swaps: 40 started, 0 answered, 0 answered late, 40 lost outbound, "
        + "0 lost halfway, 0 under way",
    ]
  })
}

test "churn replaces a lone node in every fourth round" with scenarios {
  with_tool(() => {
    expect report_of("join:1 churn:25% run:10 show:1 show:2") == [
      "-- 1 node joined",
      "-- churn now replaces 25% of nodes each round",
      "10 all 1 0 0 0.0 0 0.0 - - 0% - - -",
      "-- node 1 is dead",
      "-- node 2 has no estimate yet (0 of 10 repeats), and knows nobody",
      "",
      "Addresses of 2 nodes that churn replaced from round 0: half gone after 0 rounds, "
        + "90% gone after 0 rounds, all gone after 0 rounds",
      "Swaps: 0 started, 0 answered, 0 answered late, 0 lost outbound, 0 lost halfway, 0 under way",
    ]
  })
}

test "nodes that churn brought in are islands once they've run ten rounds" with scenarios {
  with_tool(() => {
    expect report_of("loss:100% join:2 churn:100.0% run:1 churn:0% run:8 run:1") == [
      "-- the network now loses 100% of messages",
      "-- 2 nodes joined",
      "-- churn now replaces 100% of nodes each round",
      "1 all 2 0 0 0.0 0 0.0 - - 0% - - -",
      "-- churn now replaces 0% of nodes each round",
      "9 all 2 0 0 0.0 0 0.0 - - 0% - - -",
      "10 all 2 2 0 0.0 0 0.0 - - 0% - - -",
      "",
      "Addresses of 2 nodes that churn replaced from round 0: half gone after 0 rounds, "
        + "90% gone after 0 rounds, all gone after 0 rounds",
      "Swaps: 10 started, 0 answered, 0 answered late, 10 lost outbound, "
        + "0 lost halfway, 0 under way",
    ]
  })
}

test "a bad rate, or a node that churn won't have brought in, is refused" with scenarios {
  with_tool(() => {
    expect run_command("join:1 churn:25% run:3 churn:25% run:7 show:2")
      == refused("step 6, show:2: no node with that number has joined by then")
    expect run_command("join:10 churn:0.125% churn:0.0625% run:1") == refused(
      `step 3, "churn:0.0625%": expected a percentage from 0% to 100%, `
        + "with up to three digits after a point"
    )
  })
}

test "the help and the refusal of an unknown step name every step" with scenarios {
  with_tool(() => {
    for name in [
      "join:", "run:", "fail:", "revive:", "churn:", "split:", "heal", "loss:", "show:",
    ] {
      expect run_command("--help").stdout.contains(name)
      expect run_command("restart:5%").stderr.contains(name)
    }
  })
}

test "a node that comes back after its address has gone leaves the lingering line as it was"
    with scenarios {
  with_tool(() => {
    expect report_of("--delay 1 join:2 run:10 fail:50% run:10 revive:100% run:10") == [
      "-- 2 nodes joined",
      "10 all 2 1 1 1.0 1 0.0 0% 0% 0% - - -",
      "-- 1 node failed",
      "20 all 1 1 0 0.0 0 0.0 - - 0% - - -",
      "-- 1 node came back",
      "30 all 2 1 1 1.0 1 0.0 0% 0% 0% - - -",
      "",
      "Addresses of 1 node that failed at round 10: half gone after 2 rounds, "
        + "90% gone after 2 rounds, all gone after 2 rounds",
      "Swaps: 49 started, 39 answered, 0 answered late, 10 lost outbound, "
        + "0 lost halfway, 0 under way",
    ]
  })
}

test "replies to the swaps that a pair began before it failed are late, however short the delay"
    with scenarios {
  with_tool(() => {
    expect report_of("--seed 2 --delay 1 join:2 run:10 fail:100% revive:100% show:0 run:10") == [
      "-- 2 nodes joined",
      "10 all 2 1 1 1.0 1 0.0 0% 0% 0% - - -",
      "-- 2 nodes failed",
      "-- 2 nodes came back",
      "-- node 0 has no estimate yet (0 of 10 repeats), and knows nobody",
      "20 all 2 1 1 1.0 1 0.0 0% 0% 0% - - -",
      "",
      "Addresses of 2 nodes that failed at round 10: 2 back in use",
      "Swaps: 39 started, 35 answered, 2 answered late, 0 lost outbound, "
        + "0 lost halfway, 2 under way",
    ]
  })
}

test "a revival is rounded down, and a node that fails again is timed afresh" with scenarios {
  with_tool(() => {
    expect report_of(
      "--delay 1 join:2 run:10 fail:50% revive:50% revive:100% run:10 fail:100% run:10"
    )
      == [
        "-- 2 nodes joined",
        "10 all 2 1 1 1.0 1 0.0 0% 0% 0% - - -",
        "-- 1 node failed",
        "-- 0 nodes came back",
        "-- 1 node came back",
        "20 all 2 1 1 1.0 1 0.0 0% 0% 0% - - -",
        "-- 2 nodes failed",
        "30 all 0 0 - - - - - - - - - -",
        "",
        "Addresses of 1 node that failed at round 10: 1 back in use",
        "Addresses of 2 nodes that failed at round 20: half gone after 0 rounds, "
          + "90% gone after 0 rounds, all gone after 0 rounds",
        "Swaps: 39 started, 39 answered, 0 answered late, 0 lost outbound, "
          + "0 lost halfway, 0 under way",
      ]
  })
}

test "nodes that come back during a split keep their sides, and find each other once it heals"
    with scenarios {
  with_tool(() => {
    expect report_of("--delay 1 join:2 run:10 split:50% fail:100% revive:100% run:10 heal run:10")
      == [
        "-- 2 nodes joined",
        "10 all 2 1 1 1.0 1 0.0 0% 0% 0% - - -",
        "-- the network split, with 1 node on side B",
        "-- 2 nodes failed",
        "-- 2 nodes came back",
        "20 A 1 1 0 0.0 0 0.0 - - 0% - - -",
        "20 B 1 1 0 0.0 0 0.0 - - 0% - - -",
        "-- the split healed",
        "30 all 2 1 1 1.0 1 0.0 0% 0% 0% - - -",
        "",
        "Addresses of 2 nodes that failed at round 10: half gone after 0 rounds, "
          + "90% gone after 0 rounds, all gone after 0 rounds",
        "Swaps: 48 started, 38 answered, 0 answered late, 10 lost outbound, "
          + "0 lost halfway, 0 under way",
      ]
  })
}

test "with --keep-contacts, a node that comes back at once has the list that it had"
    with scenarios {
  with_tool(() => {
    steps = "--keep-contacts --contacts 4 --every 20 join:12 run:20 show:1 "
      + "fail:50% show:1 revive:100% show:1 show:2"
    expect report_of(steps) == [
      "-- 12 nodes joined",
      "20 all 12 1 2 4.0 6 1.2 0% 0% 100% 13 8.3% 25.0%",
      "-- node 1 estimates 12 nodes, and knows 4 (0.6), 10 (1.0), 3 (2.7), 2 (3.4)",
      "-- 6 nodes failed",
      "-- node 1 is dead",
      "-- 6 nodes came back",
      "-- node 1 has no estimate yet (0 of 10 repeats), and knows 4 (0.6), 10 (1.0), "
        + "3 (2.7), 2 (3.4)",
      "-- node 2 estimates 13 nodes, and knows 10 (1.9), 1 (2.6), 5 (2.9), 4 (3.8)",
      "",
      "Addresses of 6 nodes that failed at round 20: 6 back in use",
      "Swaps: 239 started, 235 answered, 0 answered late, 0 lost outbound, 0 lost halfway, "
        + "4 under way",
    ]
  })
}

test "without --keep-contacts, a node that comes back knows nobody" with scenarios {
  with_tool(() => {
    steps = "--contacts 4 --every 20 join:12 run:20 fail:50% revive:100% show:1"
    expect report_of(steps) == [
      "-- 12 nodes joined",
      "20 all 12 1 2 4.0 6 1.2 0% 0% 100% 13 8.3% 25.0%",
      "-- 6 nodes failed",
      "-- 6 nodes came back",
      "-- node 1 has no estimate yet (0 of 10 repeats), and knows nobody",
      "",
      "Addresses of 6 nodes that failed at round 20: 6 back in use",
      "Swaps: 239 started, 235 answered, 0 answered late, 0 lost outbound, 0 lost halfway, "
        + "4 under way",
    ]
  })
}

test "a pair that reloads its lists still takes the replies to its earlier swaps as late"
    with scenarios {
  with_tool(() => {
    steps = "--keep-contacts --seed 2 --delay 1 join:2 run:10 show:0 fail:100% "
      + "revive:100% show:0 run:1 run:9"
    expect report_of(steps) == [
      "-- 2 nodes joined",
      "10 all 2 1 1 1.0 1 0.0 0% 0% 0% - - -",
      "-- node 0 has no estimate yet (0 of 10 repeats), and knows 1 (0.1)",
      "-- 2 nodes failed",
      "-- 2 nodes came back",
      "-- node 0 has no estimate yet (0 of 10 repeats), and knows 1 (0.1)",
      "11 all 2 1 1 1.0 1 0.0 0% 0% 0% - - -",
      "20 all 2 1 1 1.0 1 0.0 0% 0% 0% - - -",
      "",
      "Addresses of 2 nodes that failed at round 10: 2 back in use",
      "Swaps: 39 started, 35 answered, 2 answered late, 0 lost outbound, 0 lost halfway, "
        + "2 under way",
    ]
  })
}

test "a node reloads the list from its last failure, even after one with an empty list"
    with scenarios {
  with_tool(() => {
    steps = "--keep-contacts --seed 2 --delay 1 join:2 fail:100% revive:100% "
      + "show:1 run:10 fail:100% revive:100% show:1"
    expect report_of(steps) == [
      "-- 2 nodes joined",
      "-- 2 nodes failed",
      "-- 2 nodes came back",
      "-- node 1 has no estimate yet (0 of 10 repeats), and knows nobody",
      "10 all 2 1 1 1.0 1 0.0 0% 0% 0% - - -",
      "-- 2 nodes failed",
      "-- 2 nodes came back",
      "-- node 1 has no estimate yet (0 of 10 repeats), and knows 0 (0.1)",
      "",
      "Addresses of 2 nodes that failed at round 0: half gone after 0 rounds, "
        + "90% gone after 0 rounds, all gone after 0 rounds",
      "Addresses of 2 nodes that failed at round 10: 2 back in use",
      "Swaps: 19 started, 17 answered, 0 answered late, 0 lost outbound, 0 lost halfway, "
        + "2 under way",
    ]
  })
}

test "a reloaded contact that's out of reach is retired like any other" with scenarios {
  with_tool(() => {
    steps = "--keep-contacts --seed 2 --delay 1 join:2 run:10 loss:100% split:50% "
      + "fail:100% revive:100% run:1 run:1 run:8"
    expect report_of(steps) == [
      "-- 2 nodes joined",
      "10 all 2 1 1 1.0 1 0.0 0% 0% 0% - - -",
      "-- the network now loses 100% of messages",
      "-- the network split, with 1 node on side B",
      "-- 2 nodes failed",
      "-- 2 nodes came back",
      "11 A 1 1 0 0.0 0 0.0 0% 100% 0% - - -",
      "11 B 1 1 0 0.0 0 0.0 0% 100% 0% - - -",
      "12 A 1 1 0 0.0 0 0.0 - - 0% - - -",
      "12 B 1 1 0 0.0 0 0.0 - - 0% - - -",
      "20 A 1 1 0 0.0 0 0.0 - - 0% - - -",
      "20 B 1 1 0 0.0 0 0.0 - - 0% - - -",
      "",
      "Addresses of 2 nodes that failed at round 10: 2 back in use",
      "Swaps: 39 started, 17 answered, 0 answered late, 20 lost outbound, 2 lost halfway, "
        + "0 under way",
    ]
  })
}

test "a lone node has no list to reload" with scenarios {
  with_tool(() => {
    steps = "--keep-contacts loss:100% join:1 run:5 fail:100% run:5 revive:100% show:0 run:10"
    expect report_of(steps) == [
      "-- the network now loses 100% of messages",
      "-- 1 node joined",
      "5 all 1 1 0 0.0 0 0.0 - - 0% - - -",
      "-- 1 node failed",
      "10 all 0 0 - - - - - - - - - -",
      "-- 1 node came back",
      "-- node 0 has no estimate yet (0 of 10 repeats), and knows nobody",
      "20 all 1 1 0 0.0 0 0.0 - - 0% - - -",
      "",
      "Addresses of 1 node that failed at round 5: half gone after 0 rounds, "
        + "90% gone after 0 rounds, all gone after 0 rounds",
      "Swaps: 0 started, 0 answered, 0 answered late, 0 lost outbound, 0 lost halfway, "
        + "0 under way",
    ]
  })
}

test "a saved list ages while its node is down, and loses what reaches the age limit"
    with scenarios {
  with_tool(() => {
    // When it fails, node 1 knows 4 (0.6), 10 (1.0), 3 (2.7) and 2 (3.4). The limit is 8 rounds.
    (rounds, known) = each(
      (1, "4 (1.6), 10 (2.0), 3 (3.7), 2 (4.4)"),
      (5, "4 (5.6), 10 (6.0), 3 (7.7)"),
      (7, "4 (7.6)"),
      (8, "nobody"),
    )
    steps = "--keep-contacts --contacts 4 join:12 run:20 fail:50% run:{rounds} revive:100% show:1"
    expect report_of(steps)
      .has("-- node 1 has no estimate yet (0 of 10 repeats), and knows {known}")
  })
}

test "until a node comes back, --keep-contacts changes no line but those on lingering"
    with scenarios {
  with_tool(() => {
    steps = "--every 1 --contacts 6 join:30 run:12 churn:5% fail:40% split:30% run:15 show:3"
    kept = report_of("--keep-contacts {steps}")
    expect kept.filter(line => not line.starts_with("Addresses"))
      == report_of(steps).filter(line => not line.starts_with("Addresses"))
    expect run_command("--help").stdout.contains("--keep-contacts")
  })
}

test "a dead address is gone when the age limit runs out, and not a round later" with scenarios {
  with_tool(() => {
    expect report_of("--every 100 --max-age 10 join:1000 run:40 fail:50% run:10") == [
      "-- 1,000 nodes joined",
      "40 all 1000 1 8 18.8 36 4.8 0% 0% 100% 999 7.3% 19.4%",
      "-- 500 nodes failed",
      "50 all 500 1 2 16.4 42 7.5 0% 0% 100% 997 99.3% 136.2%",
      "",
      "Addresses of 500 nodes that failed at round 40: half gone after 9 rounds, "
        + "90% gone after 10 rounds, all gone after 10 rounds",
      "Swaps: 44999 started, 42204 answered, 0 answered late, 2456 lost outbound, "
        + "156 lost halfway, 183 under way",
    ]
  })
}

test "a delay has to be under the age limit" with scenarios {
  with_tool(() => {
    expect run_command("--max-age 1 --delay 9 join:2 run:1").exit_code == 0
    expect run_command("--max-age 1 --delay 10 join:2 run:1")
      == run_command("--max-age 1 --delay 11 join:2 run:1")
  })
}

test "a lingering line times the addresses that aren't back in use" with scenarios {
  with_tool(() => {
    expect report_of("--every 100 join:300 run:40 fail:50% run:1 revive:60% run:59") == [
      "-- 300 nodes joined",
      "40 all 300 1 11 20.0 32 3.3 0% 0% 100% 306 4.3% 11.0%",
      "-- 150 nodes failed",
      "41 all 150 1 4 9.7 16 2.6 51.5% 0% 100% 305 103.3% 120.0%",
      "-- 90 nodes came back",
      "100 all 240 1 11 20.0 34 4.0 0% 0% 100% 244 4.2% 9.6%",
      "",
      "Addresses of 150 nodes that failed at round 40: 90 back in use; of the other 60, "
        + "half gone after 23 rounds, 90% gone after 25 rounds, all gone after 28 rounds",
      "Swaps: 26309 started, 24737 answered, 0 answered late, 1446 lost outbound, "
        + "38 lost halfway, 88 under way",
    ]
  })
}

test "of a pair that failed, one is back in use and the other still lingers" with scenarios {
  with_tool(() => {
    steps = "--keep-contacts --seed 50 --delay 1 join:2 run:10 fail:100% revive:50%"
    expect report_of(steps) == [
      "-- 2 nodes joined",
      "10 all 2 1 1 1.0 1 0.0 0% 0% 0% - - -",
      "-- 2 nodes failed",
      "-- 1 node came back",
      "",
      "Addresses of 2 nodes that failed at round 10: 1 back in use; of the other 1, "
        + "1 still lingering at the end",
      "Swaps: 19 started, 17 answered, 0 answered late, 0 lost outbound, 0 lost halfway, "
        + "2 under way",
    ]
  })
}

test "of a pair that comes back, one is too late for the other's saved list" with scenarios {
  with_tool(() => {
    steps = "--keep-contacts --seed 50 --delay 1 --max-age 3 join:2 run:10 show:0 "
      + "fail:100% run:2 revive:100% show:0"
    expect report_of(steps) == [
      "-- 2 nodes joined",
      "10 all 2 1 1 1.0 1 0.0 0% 0% 0% - - -",
      "-- node 0 has no estimate yet (0 of 10 repeats), and knows 1 (1.0)",
      "-- 2 nodes failed",
      "12 all 0 0 - - - - - - - - - -",
      "-- 2 nodes came back",
      "-- node 0 has no estimate yet (0 of 10 repeats), and knows nobody",
      "",
      "Addresses of 2 nodes that failed at round 10: 1 back in use; of the other 1, "
        + "half gone after 2 rounds, 90% gone after 2 rounds, all gone after 2 rounds",
      "Swaps: 19 started, 17 answered, 0 answered late, 1 lost outbound, 1 lost halfway, "
        + "0 under way",
    ]
  })
}

test "a node counts no sightings for nine rounds after a six-round outage" with scenarios {
  with_tool(() => {
    steps = "--every 100 --memory 100 --min-repeats 1000 join:50 run:20 loss:100% run:6 loss:0% "
      + "show:0 run:9 show:0 run:1 show:0"
    expect report_of(steps) == [
      "-- 50 nodes joined",
      "20 all 50 1 11 20.0 30 4.1 0% 0% 0% - - -",
      "-- the network now loses 100% of messages",
      "26 all 50 1 8 14.9 25 3.9 0% 0% 0% - - -",
      "-- the network now loses 0% of messages",
      "-- node 0 has no estimate yet (118 of 1000 repeats), and knows 18 (7.2), 1 (7.6), "
        + "3 (7.9), 17 (8.3), 43 (9.0), 11 (10.4), 19 (11.5), 32 (11.6), 10 (14.0), 36 (15.0), "
        + "6 (15.0), 14 (15.5), 46 (17.9), 49 (18.8), 37 (19.7)",
      "35 all 50 1 9 20.0 34 4.3 0% 0% 0% - - -",
      "-- node 0 has no estimate yet (118 of 1000 repeats), and knows 5 (0.4), 6 (1.4), "
        + "12 (1.7), 7 (2.4), 3 (2.5), 31 (5.2), 41 (5.3), 24 (6.2), 49 (7.0), 35 (7.7), "
        + "43 (9.0), 38 (9.1), 33 (15.7), 40 (16.3), 32 (17.7), 11 (19.8), 26 (20.2), 4 (20.3), "
        + "1 (21.4), 19 (22.3)",
      "36 all 50 1 10 20.0 27 3.9 0% 0% 0% - - -",
      "-- node 0 has no estimate yet (131 of 1000 repeats), and knows 24 (0.8), 6 (2.4), "
        + "22 (3.9), 45 (5.1), 2 (5.2), 41 (6.3), 29 (7.7), 49 (8.0), 43 (10.0), 38 (10.1), "
        + "33 (16.7), 40 (17.3), 8 (17.4), 32 (18.7), 46 (19.9), 28 (19.9), 10 (20.5), "
        + "34 (20.6), 26 (21.2), 27 (22.5)",
      "",
      "Swaps: 1799 started, 1466 answered, 0 answered late, 300 lost outbound, "
        + "14 lost halfway, 19 under way",
    ]
  })
}

test "a three-round outage holds no sightings back" with scenarios {
  with_tool(() => {
    steps = "--every 100 --memory 100 --min-repeats 1000 join:50 run:20 loss:100% run:3 loss:0% "
      + "run:8 show:0"
    expect report_of(steps) == [
      "-- 50 nodes joined",
      "20 all 50 1 11 20.0 30 4.1 0% 0% 0% - - -",
      "-- the network now loses 100% of messages",
      "23 all 50 1 9 17.8 27 3.9 0% 0% 0% - - -",
      "-- the network now loses 0% of messages",
      "31 all 50 1 10 20.0 31 4.4 0% 0% 0% - - -",
      "-- node 0 has no estimate yet (216 of 1000 repeats), and knows 26 (1.3), 1 (2.5), "
        + "29 (5.0), 32 (5.1), 37 (5.5), 3 (5.6), 8 (7.3), 18 (12.5), 34 (12.7), 43 (13.3), "
        + "28 (13.5), 49 (13.8), 9 (14.6), 19 (15.5), 16 (16.5), 7 (18.3), 38 (19.1), 22 (19.4), "
        + "31 (19.5), 23 (21.1)",
      "",
      "Swaps: 1549 started, 1365 answered, 0 answered late, 150 lost outbound, "
        + "14 lost halfway, 20 under way",
    ]
  })
}
