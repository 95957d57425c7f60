import ./cluster { Cluster }
import ./contacts { Address }
import ./helpers { Event, Few, carry_out, lists_of, run_rounds }
import ./node { Settings }

test "a survey matches one that was worked out by hand" {
  // Node 8 is dead, and node 9 is on the other side.
  nodes = [
    Beliefs { address: 1, known: [2, 8], estimate: :about(2) },
    Beliefs { address: 2, known: [1, 9], estimate: :about(5) },
    Beliefs { address: 4, known: [2, 1], estimate: :about(8) },
    Beliefs { address: 6, known: [8], estimate: :not_yet(3) },
  ]
  expect measure(nodes, address => address != 8) == Survey {
    live: 4,
    islands: 2,
    known_by: KnownBy { least: 0, mean: 1.0, most: 2, deviation: 1.0 },
    contacts: 7,
    dead_contacts: 2,
    contacts_across: 1,
    estimating: 3,
    accuracy: Accuracy { median: 5.0, median_miss: 0.5, ninetieth_miss: 0.9 },
  }
}

test "a group of newcomers alone is no island, but they count in all else" {
  // Newcomer 2 is the only link between 1 and 3, and newcomer 4 is on an island with 5.
  nodes = [
    Beliefs { address: 1, known: [], estimate: :not_yet(0) },
    Beliefs { address: 2, known: [1, 3], estimate: :not_yet(0), is_newcomer: true },
    Beliefs { address: 3, known: [], estimate: :not_yet(0) },
    Beliefs { address: 4, known: [], estimate: :not_yet(0), is_newcomer: true },
    Beliefs { address: 5, known: [4], estimate: :not_yet(0) },
    Beliefs { address: 6, known: [7], estimate: :about(5), is_newcomer: true },
    Beliefs { address: 7, known: [9], estimate: :not_yet(0), is_newcomer: true },
    Beliefs { address: 8, known: [], estimate: :not_yet(0), is_newcomer: true },
  ]
  as_usual =
    measure(nodes.map(one => Beliefs { ..one, is_newcomer: false }), address => address != 9)
  expect as_usual.islands == 4
  expect measure(nodes, address => address != 9) == Survey { ..as_usual, islands: 2 }
}

test "with nobody live, there's nothing to measure" {
  expect measure([], _ => false)
    is Survey { live: 0, islands: 0, known_by: none, accuracy: none, .. }
}

const settings = Settings { ..lists_of(12), memory_rounds: 20, min_repeats: 10 }

fn expect_healthy(found: Survey, live: Int) {
  expect found.live == live and found.islands == 1
  expect found.dead_contacts == 0 and found.contacts_across == 0

  // Lists that were drawn at random would give a deviation near the square root of the mean.
  expect found.known_by is some(known) and known.least > 0 and known.deviation < known.mean.sqrt()
  expect found.estimating == live
  expect found.accuracy is some(judged) and judged.median_miss < 0.15
}

test "evenness and estimates recover from a mass failure, a split and its healing" {
  var whole = Cluster(settings, 1)
  whole.join(200)
  run_rounds(edit whole, 50)
  expect_healthy(of_side(whole, :a), 200)

  _ = whole.fail_nodes(40)
  run_rounds(edit whole, 50)
  expect_healthy(of_side(whole, :a), 120)

  _ = whole.split(40)
  run_rounds(edit whole, 50)
  expect_healthy(of_side(whole, :a), 72)
  expect_healthy(of_side(whole, :b), 48)

  whole.heal()
  run_rounds(edit whole, 60)
  expect_healthy(of_side(whole, :a), 120)
}

type Survivors = Int where 2 <= it <= 16
type Break = outage | split
type BreakRounds = Int where 1 <= it <= 40

test "a break of any kind and length leaves no lasting island, though most introducers are dead" (
  seed: u32,
  survivors: Survivors,
  kind: Break,
  rounds: BreakRounds,
) {
  var whole = Cluster(settings, seed)
  whole.join(4 * survivors)
  run_rounds(edit whole, 15)
  _ = whole.fail_nodes(75)
  run_rounds(edit whole, 30)
  before = of_side(whole, :a).islands

  match kind {
    :outage => whole.set_loss(100)
    :split => { _ = whole.split(50) }
  }

  run_rounds(edit whole, rounds)
  whole.set_loss(0)
  whole.heal()

  // A check-in may go to a dead node, so a small island can need many of them.
  for _ in 0..50 {
    run_rounds(edit whole, 20)
    if of_side(whole, :a).islands <= before { break }
  }

  expect of_side(whole, :a).islands <= before
}

type Share = Int where 20 <= it <= 80
type Most = Int where 50 <= it <= 100
type Restarts = List<Most> where it.size <= 4

test "restarts during a split leave no lasting island" (
  seed: u32,
  share_on_b: Share,
  restarts: Restarts,
) {
  var whole = Cluster(Settings { ..settings, keeps_contacts: each(false, true) }, seed)
  whole.join(20)
  run_rounds(edit whole, 10)
  _ = whole.split(share_on_b)
  for share in restarts {
    run_rounds(edit whole, settings.max_age_rounds)
    _ = whole.fail_nodes(share)
    _ = whole.revive(100)
  }

  run_rounds(edit whole, 10)
  whole.heal()
  for _ in 0..50 {
    run_rounds(edit whole, 20)
    if of_side(whole, :a).islands == 1 { break }
  }

  expect of_side(whole, :a).islands == 1
}

// The rest of this file recounts a running cluster in the plainest way. It shares no code with the
// survey, and must stay so.
fn known_to(whole: Cluster, holder: Address) -> List<Address> {
  running = whole.members[holder].node else panic("the holder is dead")
  running.list.contacts.map(contact => contact.address)
}

fn count_islands(whole: Cluster, ours: [Address]) -> Int {
  var unreached = copy ours, islands = 0
  while unreached.pop() is some(first) {
    var frontier: List<Address> = [first], has_only_newcomers = true
    while frontier.pop() is some(one) {
      member = whole.members[one]
      has_run_ten_rounds = member.node is some(running) and running.round() >= 10
      if has_run_ten_rounds or not member.is_from_churn { has_only_newcomers = false }
      linked = unreached.filter(
        other => known_to(whole, one).has(other) or known_to(whole, other).has(one)
      )
      unreached.retain(other => not linked.has(other))
      frontier += linked
    }

    if not has_only_newcomers { islands += 1 }
  }

  islands
}

// Interpolates between the two nearest values.
fn percentile(values: [F64], percent: Int) -> F64 {
  ordered = values.sorted_by(value => value)
  place = (ordered.size - 1) * percent
  (below, above) = (ordered[place / 100], ordered[place.ceil_div(100)])
  below + (above - below) * F64(place % 100) / 100.0
}

fn is_close(a: F64, b: F64) -> Bool { (a - b).abs() < 1e-9 }

fn expect_recount(whole: Cluster, side: Side) {
  var ours = List<Address>(), theirs = List<Address>(), dead = List<Address>()
  var guesses = List<F64>()
  for address, member in whole.members {
    match member.node {
      none => dead.push(address)
      some(_) if member.side != side => theirs.push(address)
      some(running) => {
        ours.push(address)
        if running.estimate() is :about(nodes) { guesses.push(F64(nodes)) }
      }
    }
  }

  found = of_side(whole, side)
  held = ours.flat_map(holder => known_to(whole, holder))
  expect found.live == ours.size
  expect found.islands == count_islands(whole, ours)
  expect found.contacts == held.size
  expect found.dead_contacts == held.count(address => dead.has(address))
  expect found.contacts_across == held.count(address => theirs.has(address))
  expect found.estimating == guesses.size

  expect (found.known_by is none) == ours.is_empty()
  live = F64(ours.size)
  if found.known_by is some(known) {
    holders = ours.map(address => held.count(other => other == address))
    expect known.least == holders.min() and known.most == holders.max()
    expect is_close(known.mean, F64(holders.sum()) / live)
    scaled_variance = ours.size * holders.sum(count => count * count) - holders.sum().pow(2)
    expect is_close(known.deviation, F64(scaled_variance).sqrt() / live)
  }

  expect (found.accuracy is none) == guesses.is_empty()
  if found.accuracy is some(judged) {
    misses = guesses.map(guess => (guess / live - 1.0).abs())
    expect is_close(judged.median, percentile(guesses, 50))
    expect is_close(judged.median_miss, percentile(misses, 50))
    expect is_close(judged.ninetieth_miss, percentile(misses, 90))
  }
}

type Events = List<Event> where it.size <= 12

test "each side's survey matches a plain recount of its nodes" (
  seed: u32,
  list_limit: Few,
  events: Events,
) {
  keeps_contacts = each(false, true)
  var whole =
    Cluster(Settings { ..settings, list_limit, swap_size: 2, min_repeats: 2, keeps_contacts }, seed)
  whole.join(20)
  run_rounds(edit whole, 10)

  // Every plan passes through a split in which both sides hold dead contacts, and live ones across
  // it.
  start: List<Event> = [:run(3), :split(40), :fail_nodes(20), :join(3), :run(2)]
  for event in start + events {
    _ = carry_out(edit whole, event)
    for side in Side.all { expect_recount(whole, side) }
  }
}
