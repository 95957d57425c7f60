// How long dead addresses linger, and what the lines on them say.
import server/scenarios { run_command }
import ../main { expect_report, report_of, with_tool }

test "a failure that rounds down to nobody has no addresses to follow" with scenarios {
  with_tool(() => {
    expect report_of("join:9 fail:10%")[1..3] == ["-- 0 nodes failed", ""]
    expect not run_command("join:9 fail:10%").stdout.contains("Addresses")
  })
}

test "an address is gone as soon as a second failure takes its last holder" with scenarios {
  with_tool(() => {
    gone_at_once = "Addresses of 5 nodes that failed at round 11: half gone after 0 rounds, "
      + "90% gone after 0 rounds, all gone after 0 rounds"
    lines =
      report_of("join:10 run:10 loss:100% run:1 fail:50% fail:100% {each("", "run:1")}".trim())
    expect lines.count(line => line == gone_at_once) == 2
  })
}

test "a dead address is gone when the age limit runs out, and not a round later" with scenarios {
  steps = "--every 100 --max-age 10 join:1000 run:40 fail:50% run:10"
  expect_report(steps, """
    -- 1,000 nodes joined
    40 all 1000 1 8 18.8 36 4.8 0% 0% 100% 999 7.3% 19.4%
    -- 500 nodes failed
    50 all 500 1 2 16.4 42 7.5 0% 0% 100% 997 99.3% 136.2%

    Addresses of 500 nodes that failed at round 40: half gone after 9 rounds,
      90% gone after 10 rounds, all gone after 10 rounds
    Swaps: 44999 started, 42204 answered, 0 answered late, 2456 lost outbound, 156 lost halfway,
      183 under way
    """)
}

test "a survivor keeps asking its dead former contact, whose address doesn't linger for that"
    with scenarios {
  steps = "--seed 2 --delay 1 join:2 run:10 fail:50% run:10"
  expect_report(steps, """
    -- 2 nodes joined
    10 all 2 1 1 1.0 1 0.0 0% 0% 0% - - -
    -- 1 node failed
    20 all 1 1 0 0.0 0 0.0 - - 0% - - -

    Addresses of 1 node that failed at round 10: half gone after 2 rounds, 90% gone after 2 rounds,
      all gone after 2 rounds
    Swaps: 29 started, 18 answered, 0 answered late, 10 lost outbound, 1 lost halfway, 0 under way
    """)
}

test "a node that comes back after its address has gone leaves the lingering line as it was"
    with scenarios {
  steps = "--delay 1 join:2 run:10 fail:50% run:10 revive:100% run:10"
  expect_report(steps, """
    -- 2 nodes joined
    10 all 2 1 1 1.0 1 0.0 0% 0% 0% - - -
    -- 1 node failed
    20 all 1 1 0 0.0 0 0.0 - - 0% - - -
    -- 1 node came back
    30 all 2 1 1 1.0 1 0.0 0% 0% 0% - - -

    Addresses of 1 node that failed at round 10: half gone after 2 rounds, 90% gone after 2 rounds,
      all gone after 2 rounds
    Swaps: 49 started, 39 answered, 0 answered late, 10 lost outbound, 0 lost halfway, 0 under way
    """)
}

test "a lingering line times the addresses that aren't back in use" with scenarios {
  steps = "--every 100 join:300 run:40 fail:50% run:1 revive:60% run:59"
  expect_report(steps, """
    -- 300 nodes joined
    40 all 300 1 11 20.0 32 3.3 0% 0% 100% 306 4.3% 11.0%
    -- 150 nodes failed
    41 all 150 1 4 9.7 16 2.6 51.5% 0% 100% 305 103.3% 120.0%
    -- 90 nodes came back
    100 all 240 1 11 20.0 34 4.0 0% 0% 100% 244 4.2% 9.6%

    Addresses of 150 nodes that failed at round 40: 90 back in use; of the other 60,
      half gone after 23 rounds, 90% gone after 25 rounds, all gone after 28 rounds
    Swaps: 26309 started, 24737 answered, 0 answered late, 1446 lost outbound, 38 lost halfway,
      88 under way
    """)
}

test "of a pair that failed, one is back in use and the other still lingers" with scenarios {
  steps = "--keep-contacts --seed 50 --delay 1 join:2 run:10 fail:100% revive:50%"
  expect_report(steps, """
    -- 2 nodes joined
    10 all 2 1 1 1.0 1 0.0 0% 0% 0% - - -
    -- 2 nodes failed
    -- 1 node came back

    Addresses of 2 nodes that failed at round 10: 1 back in use; of the other 1,
      1 still lingering at the end
    Swaps: 19 started, 17 answered, 0 answered late, 0 lost outbound, 0 lost halfway, 2 under way
    """)
}

test "of a pair that comes back, one is too late for the other's saved list" with scenarios {
  steps = "--keep-contacts --seed 50 --delay 1 --max-age 3 join:2 run:10 show:0 "
    + "fail:100% run:2 revive:100% show:0"
  expect_report(steps, """
    -- 2 nodes joined
    10 all 2 1 1 1.0 1 0.0 0% 0% 0% - - -
    -- node 0 has no estimate yet (0 of 10 repeats), and knows 1 (1.0)
    -- 2 nodes failed
    12 all 0 0 - - - - - - - - - -
    -- 2 nodes came back
    -- node 0 has no estimate yet (0 of 10 repeats), and knows nobody

    Addresses of 2 nodes that failed at round 10: 1 back in use; of the other 1,
      half gone after 2 rounds, 90% gone after 2 rounds, all gone after 2 rounds
    Swaps: 19 started, 17 answered, 0 answered late, 1 lost outbound, 1 lost halfway, 0 under way
    """)
}
