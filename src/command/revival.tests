// Nodes come back, without --keep-contacts.
import server/scenarios
import ../main { expect_report }

test "without --keep-contacts, a node that comes back knows nobody" with scenarios {
  steps = "--contacts 4 --every 20 join:12 run:20 fail:50% revive:100% show:1"
  expect_report(steps, """
    -- 12 nodes joined
    20 all 12 1 2 4.0 6 1.2 0% 0% 100% 13 8.3% 25.0%
    -- 6 nodes failed
    -- 6 nodes came back
    -- node 1 has no estimate yet (0 of 10 repeats), and knows nobody

    Addresses of 6 nodes that failed at round 20: 6 back in use
    Swaps: 239 started, 235 answered, 0 answered late, 0 lost outbound, 0 lost halfway, 4 under way
    """)
}

test "a revival is rounded down, and a node that fails again is timed afresh" with scenarios {
  steps = "--delay 1 join:2 run:10 fail:50% revive:50% revive:100% run:10 fail:100% run:10"
  expect_report(steps, """
    -- 2 nodes joined
    10 all 2 1 1 1.0 1 0.0 0% 0% 0% - - -
    -- 1 node failed
    -- 0 nodes came back
    -- 1 node came back
    20 all 2 1 1 1.0 1 0.0 0% 0% 0% - - -
    -- 2 nodes failed
    30 all 0 0 - - - - - - - - - -

    Addresses of 1 node that failed at round 10: 1 back in use
    Addresses of 2 nodes that failed at round 20: half gone after 0 rounds, 90% gone after 0 rounds,
      all gone after 0 rounds
    Swaps: 39 started, 39 answered, 0 answered late, 0 lost outbound, 0 lost halfway, 0 under way
    """)
}

test "replies to the swaps that a pair began before it failed are late, however short the delay"
    with scenarios {
  steps = "--seed 2 --delay 1 join:2 run:10 fail:100% revive:100% show:0 run:10"
  expect_report(steps, """
    -- 2 nodes joined
    10 all 2 1 1 1.0 1 0.0 0% 0% 0% - - -
    -- 2 nodes failed
    -- 2 nodes came back
    -- node 0 has no estimate yet (0 of 10 repeats), and knows nobody
    20 all 2 1 1 1.0 1 0.0 0% 0% 0% - - -

    Addresses of 2 nodes that failed at round 10: 2 back in use
    Swaps: 39 started, 35 answered, 2 answered late, 0 lost outbound, 0 lost halfway, 2 under way
    """)
}

test "nodes that come back during a split keep their sides, and find each other once it heals"
    with scenarios {
  steps = "--delay 1 join:2 run:10 split:50% fail:100% revive:100% run:10 heal run:10"
  expect_report(steps, """
    -- 2 nodes joined
    10 all 2 1 1 1.0 1 0.0 0% 0% 0% - - -
    -- the network split, with 1 node on side B
    -- 2 nodes failed
    -- 2 nodes came back
    20 A 1 1 0 0.0 0 0.0 - - 0% - - -
    20 B 1 1 0 0.0 0 0.0 - - 0% - - -
    -- the split healed
    30 all 2 1 1 1.0 1 0.0 0% 0% 0% - - -

    Addresses of 2 nodes that failed at round 10: half gone after 0 rounds, 90% gone after 0 rounds,
      all gone after 0 rounds
    Swaps: 48 started, 38 answered, 0 answered late, 10 lost outbound, 0 lost halfway, 0 under way
    """)
}
