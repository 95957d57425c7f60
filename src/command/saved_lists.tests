// With --keep-contacts, a node that comes back reloads its list.
import server/scenarios { run_command }
import ../main { expect_report, report_of, with_tool }

test "with --keep-contacts, a node that comes back at once has the list that it had"
    with scenarios {
  steps = "--keep-contacts --contacts 4 --every 20 join:12 run:20 show:1 "
    + "fail:50% show:1 revive:100% show:1 show:2"
  expect_report(steps, """
    -- 12 nodes joined
    20 all 12 1 2 4.0 6 1.2 0% 0% 100% 13 8.3% 25.0%
    -- node 1 estimates 12 nodes, and knows 4 (0.6), 10 (1.0), 3 (2.7), 2 (3.4)
    -- 6 nodes failed
    -- node 1 is dead
    -- 6 nodes came back
    -- node 1 has no estimate yet (0 of 10 repeats), and knows 4 (0.6), 10 (1.0), 3 (2.7), 2 (3.4)
    -- node 2 estimates 13 nodes, and knows 10 (1.9), 1 (2.6), 5 (2.9), 4 (3.8)

    Addresses of 6 nodes that failed at round 20: 6 back in use
    Swaps: 239 started, 235 answered, 0 answered late, 0 lost outbound, 0 lost halfway, 4 under way
    """)
}

test "a saved list ages while its node is down, and loses what reaches the age limit"
    with scenarios {
  with_tool(() => {
    // When it fails, node 1 knows 4 (0.6), 10 (1.0), 3 (2.7) and 2 (3.4). The limit is 8 rounds.
    (rounds, known) = each(
      (1, "4 (1.6), 10 (2.0), 3 (3.7), 2 (4.4)"),
      (5, "4 (5.6), 10 (6.0), 3 (7.7)"),
      (7, "4 (7.6)"),
      (8, "nobody"),
    )
    steps = "--keep-contacts --contacts 4 join:12 run:20 fail:50% run:{rounds} revive:100% show:1"
    expect report_of(steps)
      .has("-- node 1 has no estimate yet (0 of 10 repeats), and knows {known}")
  })
}

test "a node reloads the list from its last failure, even after one with an empty list"
    with scenarios {
  steps = "--keep-contacts --seed 2 --delay 1 join:2 fail:100% revive:100% "
    + "show:1 run:10 fail:100% revive:100% show:1"
  expect_report(steps, """
    -- 2 nodes joined
    -- 2 nodes failed
    -- 2 nodes came back
    -- node 1 has no estimate yet (0 of 10 repeats), and knows nobody
    10 all 2 1 1 1.0 1 0.0 0% 0% 0% - - -
    -- 2 nodes failed
    -- 2 nodes came back
    -- node 1 has no estimate yet (0 of 10 repeats), and knows 0 (0.1)

    Addresses of 2 nodes that failed at round 0: half gone after 0 rounds, 90% gone after 0 rounds,
      all gone after 0 rounds
    Addresses of 2 nodes that failed at round 10: 2 back in use
    Swaps: 19 started, 17 answered, 0 answered late, 0 lost outbound, 0 lost halfway, 2 under way
    """)
}

test "a lone node has no list to reload" with scenarios {
  steps = "--keep-contacts loss:100% join:1 run:5 fail:100% run:5 revive:100% show:0 run:10"
  expect_report(steps, """
    -- the network now loses 100% of messages
    -- 1 node joined
    5 all 1 1 0 0.0 0 0.0 - - 0% - - -
    -- 1 node failed
    10 all 0 0 - - - - - - - - - -
    -- 1 node came back
    -- node 0 has no estimate yet (0 of 10 repeats), and knows nobody
    20 all 1 1 0 0.0 0 0.0 - - 0% - - -

    Addresses of 1 node that failed at round 5: half gone after 0 rounds, 90% gone after 0 rounds,
      all gone after 0 rounds
    Swaps: 0 started, 0 answered, 0 answered late, 0 lost outbound, 0 lost halfway, 0 under way
    """)
}

test "a reloaded contact that's out of reach is retired like any other" with scenarios {
  steps = "--keep-contacts --seed 2 --delay 1 join:2 run:10 loss:100% split:50% "
    + "fail:100% revive:100% run:1 run:1 run:8"
  expect_report(steps, """
    -- 2 nodes joined
    10 all 2 1 1 1.0 1 0.0 0% 0% 0% - - -
    -- the network now loses 100% of messages
    -- the network split, with 1 node on side B
    -- 2 nodes failed
    -- 2 nodes came back
    11 A 1 1 0 0.0 0 0.0 0% 100% 0% - - -
    11 B 1 1 0 0.0 0 0.0 0% 100% 0% - - -
    12 A 1 1 0 0.0 0 0.0 - - 0% - - -
    12 B 1 1 0 0.0 0 0.0 - - 0% - - -
    20 A 1 1 0 0.0 0 0.0 - - 0% - - -
    20 B 1 1 0 0.0 0 0.0 - - 0% - - -

    Addresses of 2 nodes that failed at round 10: 2 back in use
    Swaps: 39 started, 17 answered, 0 answered late, 20 lost outbound, 2 lost halfway, 0 under way
    """)
}

test "a pair that reloads its lists still takes the replies to its earlier swaps as late"
    with scenarios {
  steps = "--keep-contacts --seed 2 --delay 1 join:2 run:10 show:0 fail:100% "
    + "revive:100% show:0 run:1 run:9"
  expect_report(steps, """
    -- 2 nodes joined
    10 all 2 1 1 1.0 1 0.0 0% 0% 0% - - -
    -- node 0 has no estimate yet (0 of 10 repeats), and knows 1 (0.1)
    -- 2 nodes failed
    -- 2 nodes came back
    -- node 0 has no estimate yet (0 of 10 repeats), and knows 1 (0.1)
    11 all 2 1 1 1.0 1 0.0 0% 0% 0% - - -
    20 all 2 1 1 1.0 1 0.0 0% 0% 0% - - -

    Addresses of 2 nodes that failed at round 10: 2 back in use
    Swaps: 39 started, 35 answered, 2 answered late, 0 lost outbound, 0 lost halfway, 2 under way
    """)
}

test "until a node comes back, --keep-contacts changes no line but those on lingering"
    with scenarios {
  with_tool(() => {
    steps = "--every 1 --contacts 6 join:30 run:12 churn:5% fail:40% split:30% run:15 show:3"
    kept = report_of("--keep-contacts {steps}")
    expect kept.filter(line => not line.starts_with("Addresses"))
      == report_of(steps).filter(line => not line.starts_with("Addresses"))
    expect run_command("--help").stdout.contains("--keep-contacts")
  })
}
