import ./cluster { SwapCounts }
import ./lingering { Outcome }
import ./survey { Accuracy, KnownBy, Survey }

test share {
  0, 0       => "-"
  0, 5000    => "0%"
  1, 5000    => "<0.1%"
  5, 5000    => "0.1%"
  1, 3       => "33.3%"
  4999, 5000 => ">99.9%"
  5000, 5000 => "100%"
}

test "each measurement is under its own heading" {
  found = Survey {
    live: 40,
    islands: 2,
    known_by: KnownBy { least: 3, mean: 4.5, most: 9, deviation: 1.26 },
    contacts: 200,
    dead_contacts: 12,
    cut_off_contacts: 8,
    estimating: 30,
    accuracy: Accuracy { median: 44.0, median_miss: 0.125, ninetieth_miss: 0.5 },
  }

  expect headings()
    == "round side    live islands  least  mean most    sd    dead cut-off    have  median    miss  miss90"
  expect row(7, "A", found)
    == "    7    A      40       2      3   4.5    9   1.3    6.0%    4.0%   75.0%      44   12.5%   50.0%"
}

test "addresses that are still about aren't reported as gone" {
  expect linger_line(Outcome { round: 3, failed: 4, lasted: [0, 1, 5] })
    == "Addresses of 4 nodes that failed at round 3: half gone after 1 round, 1 still lingering at the end"
  expect linger_line(Outcome { round: 3, failed: 10, lasted: [1, 2, 3, 4, 5, 6, 7, 8, 9, 10] })
    .ends_with("half gone after 5 rounds, 90% gone after 9 rounds, all gone after 10 rounds")
}

expect swaps_line(SwapCounts { started: 10, answered: 4, lost_outbound: 3, lost_halfway: 2 })
  == "Swaps: 10 started, 4 answered, 3 lost outbound, 2 lost halfway, 1 under way"
