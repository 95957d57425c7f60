// Nodes find each other again after an outage or a split.
import server/scenarios
import ../main { expect_report }

test "nodes that can't reach each other, and then all fail" with scenarios {
  // The first node has no introducer, so only three start a swap in each of four rounds.
  steps = "--every 2 loss:100% join:4 run:3 show:0 split:25% run:1 heal fail:100% run:1 show:0"
  expect_report(steps, """
    -- the network now loses 100% of messages
    -- 4 nodes joined
    2 all 4 4 0 0.0 0 0.0 - - 0% - - -
    3 all 4 4 0 0.0 0 0.0 - - 0% - - -
    -- node 0 has no estimate yet (0 of 10 repeats), and knows nobody
    -- the network split, with 1 node on side B
    4 A 3 3 0 0.0 0 0.0 - - 0% - - -
    4 B 1 1 0 0.0 0 0.0 - - 0% - - -
    -- the split healed
    -- 4 nodes failed
    5 all 0 0 - - - - - - - - - -
    -- node 0 is dead

    Addresses of 4 nodes that failed at round 4: half gone after 0 rounds, 90% gone after 0 rounds,
      all gone after 0 rounds
    Swaps: 12 started, 0 answered, 0 answered late, 12 lost outbound, 0 lost halfway, 0 under way
    """)
}

test "nodes that hear nothing keep asking their introducers" with scenarios {
  steps = "loss:100% join:5 run:10"
  expect_report(steps, """
    -- the network now loses 100% of messages
    -- 5 nodes joined
    10 all 5 5 0 0.0 0 0.0 - - 0% - - -

    Swaps: 40 started, 0 answered, 0 answered late, 40 lost outbound, 0 lost halfway, 0 under way
    """)
}

test "a pair finds each other after an outage" with scenarios {
  steps = "--delay 1 join:2 run:10 loss:100% run:10 loss:0% run:10"
  expect_report(steps, """
    -- 2 nodes joined
    10 all 2 1 1 1.0 1 0.0 0% 0% 0% - - -
    -- the network now loses 100% of messages
    20 all 2 2 0 0.0 0 0.0 - - 0% - - -
    -- the network now loses 0% of messages
    30 all 2 1 1 1.0 1 0.0 0% 0% 0% - - -

    Swaps: 59 started, 39 answered, 0 answered late, 20 lost outbound, 0 lost halfway, 0 under way
    """)
}

test "a pair finds each other after a split" with scenarios {
  steps = "--delay 1 join:2 run:10 split:50% run:10 heal run:10"
  expect_report(steps, """
    -- 2 nodes joined
    10 all 2 1 1 1.0 1 0.0 0% 0% 0% - - -
    -- the network split, with 1 node on side B
    20 A 1 1 0 0.0 0 0.0 - - 0% - - -
    20 B 1 1 0 0.0 0 0.0 - - 0% - - -
    -- the split healed
    30 all 2 1 1 1.0 1 0.0 0% 0% 0% - - -

    Swaps: 59 started, 39 answered, 0 answered late, 20 lost outbound, 0 lost halfway, 0 under way
    """)
}
