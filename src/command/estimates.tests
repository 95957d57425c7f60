// When nodes count sightings, and what they estimate from them.
import server/scenarios
import ../main { expect_report, report_of, with_tool }

test "a small cluster learns its exact size, unless more repeats are asked for" with scenarios {
  with_tool(() => {
    expect report_of("--every 50 join:6 run:50 show:2")[2]
      .starts_with("-- node 2 estimates 6 nodes, and knows ")
    expect report_of("--every 50 --min-repeats 9999 join:6 run:50")[1].ends_with(" 0% - - -")
  })
}

test "a node counts no sightings for nine rounds after a six-round outage" with scenarios {
  steps = "--every 100 --memory 100 --min-repeats 1000 join:50 run:20 loss:100% run:6 loss:0% "
    + "show:0 run:9 show:0 run:1 show:0"
  expect_report(steps, """
    -- 50 nodes joined
    20 all 50 1 11 20.0 30 4.1 0% 0% 0% - - -
    -- the network now loses 100% of messages
    26 all 50 1 8 14.9 25 3.9 0% 0% 0% - - -
    -- the network now loses 0% of messages
    -- node 0 has no estimate yet (118 of 1000 repeats), and knows 18 (7.2), 1 (7.6), 3 (7.9),
      17 (8.3), 43 (9.0), 11 (10.4), 19 (11.5), 32 (11.6), 10 (14.0), 36 (15.0), 6 (15.0),
      14 (15.5), 46 (17.9), 49 (18.8), 37 (19.7)
    35 all 50 1 9 20.0 34 4.3 0% 0% 0% - - -
    -- node 0 has no estimate yet (118 of 1000 repeats), and knows 5 (0.4), 6 (1.4), 12 (1.7),
      7 (2.4), 3 (2.5), 31 (5.2), 41 (5.3), 24 (6.2), 49 (7.0), 35 (7.7), 43 (9.0), 38 (9.1),
      33 (15.7), 40 (16.3), 32 (17.7), 11 (19.8), 26 (20.2), 4 (20.3), 1 (21.4), 19 (22.3)
    36 all 50 1 10 20.0 27 3.9 0% 0% 0% - - -
    -- node 0 has no estimate yet (131 of 1000 repeats), and knows 24 (0.8), 6 (2.4), 22 (3.9),
      45 (5.1), 2 (5.2), 41 (6.3), 29 (7.7), 49 (8.0), 43 (10.0), 38 (10.1), 33 (16.7), 40 (17.3),
      8 (17.4), 32 (18.7), 46 (19.9), 28 (19.9), 10 (20.5), 34 (20.6), 26 (21.2), 27 (22.5)

    Swaps: 1799 started, 1466 answered, 0 answered late, 300 lost outbound, 14 lost halfway,
      19 under way
    """)
}

test "a three-round outage holds no sightings back" with scenarios {
  steps = "--every 100 --memory 100 --min-repeats 1000 join:50 run:20 loss:100% run:3 loss:0% "
    + "run:8 show:0"
  expect_report(steps, """
    -- 50 nodes joined
    20 all 50 1 11 20.0 30 4.1 0% 0% 0% - - -
    -- the network now loses 100% of messages
    23 all 50 1 9 17.8 27 3.9 0% 0% 0% - - -
    -- the network now loses 0% of messages
    31 all 50 1 10 20.0 31 4.4 0% 0% 0% - - -
    -- node 0 has no estimate yet (216 of 1000 repeats), and knows 26 (1.3), 1 (2.5), 29 (5.0),
      32 (5.1), 37 (5.5), 3 (5.6), 8 (7.3), 18 (12.5), 34 (12.7), 43 (13.3), 28 (13.5), 49 (13.8),
      9 (14.6), 19 (15.5), 16 (16.5), 7 (18.3), 38 (19.1), 22 (19.4), 31 (19.5), 23 (21.1)

    Swaps: 1549 started, 1365 answered, 0 answered late, 150 lost outbound, 14 lost halfway,
      20 under way
    """)
}
