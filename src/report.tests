import ./helpers { lists_of, run_rounds }
import ./lingering { Outcome }
import ./node { Settings }
import ./survey { Accuracy, KnownBy, Survey }
import ./swap_counts { SwapCounts }

test share {
  0, 0       => "-"
  0, 5000    => "0%"
  1, 5000    => "<0.1%"
  5, 5000    => "0.1%"
  1, 3       => "33.3%"
  4999, 5000 => ">99.9%"
  5000, 5000 => "100%"
}

test "each measurement is under its own heading" {
  found = Survey {
    live: 40,
    islands: 2,
    known_by: KnownBy { least: 3, mean: 4.5, most: 9, deviation: 1.26 },
    contacts: 200,
    dead_contacts: 12,
    contacts_across: 8,
    estimating: 30,
    accuracy: Accuracy { median: 44.0, median_miss: 0.125, ninetieth_miss: 0.5 },
  }

  expect headings()
    == "round side    live islands  least  mean most    sd    dead cut-off    have  median    miss  miss90"
  expect row(7, "A", found)
    == "    7    A      40       2      3   4.5    9   1.3    6.0%    4.0%   75.0%      44   12.5%   50.0%"
}

test "addresses that are still about aren't reported as gone" {
  expect linger_line(Outcome { round: 3, failed: 4, lasted: [0, 1, 5] })
    == "Addresses of 4 nodes that failed at round 3: half gone after 1 round, 1 still lingering at the end"
  expect linger_line(Outcome { round: 3, failed: 10, lasted: [1, 2, 3, 4, 5, 6, 7, 8, 9, 10] })
    .ends_with("half gone after 5 rounds, 90% gone after 9 rounds, all gone after 10 rounds")
}

test "addresses that are back in use are neither gone nor lingering" {
  expect linger_line(Outcome { round: 3, failed: 10, lasted: [1, 2, 3, 4, 5, 6], back_in_use: 3 })
    .ends_with(
      ": 3 back in use; of the other 7, half gone after 4 rounds, 1 still lingering at the end"
    )
  expect linger_line(Outcome { round: 3, failed: 4, lasted: [1], back_in_use: 3 }).ends_with(
    ": 3 back in use; of the other 1, half gone after 1 round, 90% gone after 1 round, "
      + "all gone after 1 round"
  )
  expect linger_line(Outcome { round: 3, failed: 4, back_in_use: 4 }).ends_with(": 4 back in use")
}

type Few = Int where 0 <= it <= 30
type Times = List<Few> where it.size <= 30

// Returns what a lingering line says after its colon.
fn fates_in(outcome: Outcome) -> Text {
  linger_line(outcome).cut_text(": ").1 else panic("no colon")
}

test "a line says as much of the addresses that stayed dead, however many others came back" (
  times: Times,
  lingering: Few,
  back_in_use: Few,
) {
  dead = times.size + lingering
  if dead == 0 { return }
  alone = Outcome { round: 3, failed: dead, lasted: times.sorted() }
  beside = fates_in(Outcome { ..alone, failed: dead + back_in_use, back_in_use })
  opening = if back_in_use > 0 { "{back_in_use} back in use; of the other {dead}, " } else { "" }
  expect beside == opening + fates_in(alone)

  // No address goes unmentioned.
  expect if lingering > 0 {
    beside.ends_with("{lingering} still lingering at the end")
  } else {
    times.max() is some(longest) and beside.contains("all gone after {longest} round")
  }
}

expect linger_line(Outcome { cause: :churn, round: 7, failed: 1 })
  == "Addresses of 1 node that churn replaced from round 7: 1 still lingering at the end"

expect swaps_line(SwapCounts {
  started: 15,
  answered: 5,
  answered_late: 4,
  lost_outbound: 3,
  lost_halfway: 2,
}) == "Swaps: 15 started, 5 answered, 4 answered late, 3 lost outbound, 2 lost halfway, 1 under way"

test "a node is shown with its own estimate and contacts, youngest first and aged in rounds" {
  var whole = Cluster(Settings { ..lists_of(4), min_repeats: 4 }, 1)
  whole.join(12)
  run_rounds(edit whole, each(8, 14))
  for address, member in whole.members {
    running = member.node else panic("no node has failed")
    (belief, some(listed)) =
      node_line(whole, address).cut_text(", and knows ") else panic("no contacts")
    expect belief == match running.estimate() {
      :not_yet(repeats) => "node {address} has no estimate yet ({repeats} of 4 repeats)"
      :about(count) => "node {address} estimates {count} nodes"
    }

    var expected = List<Text>()
    for age in 0..=80 {
      for contact in running.list.contacts {
        if contact.age == age { expected.push("{contact.address} ({age / 10}.{age % 10})") }
      }
    }

    expect listed == expected.join(", ")
  }
}
