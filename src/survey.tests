import ./cluster { Cluster }
import ./node { Settings }

test "a survey matches one that was worked out by hand" {
  // Node 8 is dead, and node 9 is on the other side.
  nodes = [
    Beliefs { address: 1, known: [2, 8], estimate: :about(2) },
    Beliefs { address: 2, known: [1, 9], estimate: :about(5) },
    Beliefs { address: 4, known: [2, 1], estimate: :about(8) },
    Beliefs { address: 6, known: [8], estimate: :not_yet(3) },
  ]
  expect measure(nodes, address => address != 8) == Survey {
    live: 4,
    islands: 2,
    known_by: KnownBy { least: 0, mean: 1.0, most: 2, deviation: 1.0 },
    contacts: 7,
    dead_contacts: 2,
    cut_off_contacts: 1,
    estimating: 3,
    accuracy: Accuracy { median: 5.0, median_miss: 0.5, ninetieth_miss: 0.9 },
  }
}

test "with nobody live, there's nothing to measure" {
  expect measure([], _ => false)
    is Survey { live: 0, islands: 0, known_by: none, accuracy: none, .. }
}

const settings = Settings {
  list_limit: 12,
  swap_size: 4,
  max_age_rounds: 24,
  memory_rounds: 20,
  min_repeats: 10,
  max_delay_ticks: 3,
}

fn expect_healthy(found: Survey, live: Int) {
  expect found.live == live and found.islands == 1
  expect found.dead_contacts == 0 and found.cut_off_contacts == 0

  // Lists that were drawn at random would give a deviation near the square root of the mean.
  expect found.known_by is some(known) and known.least > 0 and known.deviation < known.mean.sqrt()
  expect found.estimating == live
  expect found.accuracy is some(judged) and judged.median_miss < 0.15
}

fn run(edit whole: Cluster, rounds: Int) {
  for _ in 0..rounds { whole.run_round() }
}

test "evenness and estimates recover from a mass failure, a split and its healing" {
  var whole = Cluster(settings, 1)
  whole.join(200)
  run(edit whole, 50)
  expect_healthy(of_side(whole, :main), 200)

  _ = whole.fail_nodes(40)
  run(edit whole, 50)
  expect_healthy(of_side(whole, :main), 120)

  _ = whole.split(40)
  run(edit whole, 50)
  expect_healthy(of_side(whole, :main), 72)
  expect_healthy(of_side(whole, :cut_off), 48)

  whole.heal()
  run(edit whole, 60)
  expect_healthy(of_side(whole, :main), 120)
}
