// Churn replaces nodes, and its newcomers aren't islands at first.
import server/scenarios
import ../main { expect_report }

test "churn replaces a lone node in every fourth round" with scenarios {
  steps = "join:1 churn:25% run:10 show:1 show:2"
  expect_report(steps, """
    -- 1 node joined
    -- churn now replaces 25% of nodes each round
    10 all 1 0 0 0.0 0 0.0 - - 0% - - -
    -- node 1 is dead
    -- node 2 has no estimate yet (0 of 10 repeats), and knows nobody

    Addresses of 2 nodes that churn replaced from round 0: half gone after 0 rounds,
      90% gone after 0 rounds, all gone after 0 rounds
    Swaps: 0 started, 0 answered, 0 answered late, 0 lost outbound, 0 lost halfway, 0 under way
    """)
}

test "nodes that churn brought in are islands once they've run ten rounds" with scenarios {
  steps = "loss:100% join:2 churn:100.0% run:1 churn:0% run:8 run:1"
  expect_report(steps, """
    -- the network now loses 100% of messages
    -- 2 nodes joined
    -- churn now replaces 100% of nodes each round
    1 all 2 0 0 0.0 0 0.0 - - 0% - - -
    -- churn now replaces 0% of nodes each round
    9 all 2 0 0 0.0 0 0.0 - - 0% - - -
    10 all 2 2 0 0.0 0 0.0 - - 0% - - -

    Addresses of 2 nodes that churn replaced from round 0: half gone after 0 rounds,
      90% gone after 0 rounds, all gone after 0 rounds
    Swaps: 10 started, 0 answered, 0 answered late, 10 lost outbound, 0 lost halfway, 0 under way
    """)
}
