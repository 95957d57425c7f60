import ./cluster { Cluster }
import ./contacts { Address }
import ./network { Percent }
import ./node { Settings }

type Rounds = Int where 0 <= it <= 12
type Event = join | fail_nodes(Percent) | loss(Percent) | run
type Events = List<Event> where it.size <= 24

const settings = Settings {
  list_limit: 5,
  swap_size: 2,
  max_age_rounds: 10,
  memory_rounds: 5,
  min_repeats: 5,
  max_delay_ticks: 8,
}

fn is_anywhere(address: Address, whole: Cluster) -> Bool {
  var found = whole.members.any(member => member.node is some(live) and live.list.has(address))
  whole.network.each_in_flight(message => {
    if message.from == address or message.contacts.any(contact => contact.address == address) {
      found = true
    }
  })

  found
}

test "each address lasts until the first round in which it's nowhere" (
  seed: u32,
  before: Rounds,
  after: Rounds,
) {
  var whole = Cluster(settings, seed), lingering = Lingering()
  whole.join(20)
  for _ in 0..before { whole.run_round() }
  var remaining = whole.fail_nodes(50), lasted = List<Int>()
  lingering.follow(remaining, whole)
  for rounds in 0..=after {
    if rounds > 0 {
      whole.run_round()
      lingering.observe(whole)
    }

    for address in remaining {
      if not is_anywhere(address, whole) { lasted.push(rounds) }
    }

    remaining.retain(address => is_anywhere(address, whole))
    expect lingering.outcomes() == [Outcome { round: before, failed: 10, lasted }]
  }

  if after > settings.max_age_rounds { expect remaining.is_empty() }
}

test "failures that overlap are each followed until their addresses are nowhere" (
  seed: u32,
  events: Events,
) {
  var whole = Cluster(settings, seed), lingering = Lingering()
  var expected = List<Outcome>(), failures = List<List<Address>>()
  start: List<Event> = [:join, :join, :run, :run, :run, :fail_nodes(50)]
  for event in start + events {
    match event {
      :join => whole.join(8)
      :loss(share) => whole.set_loss(share)
      :run => {
        whole.run_round()
        lingering.observe(whole)
      }
      :fail_nodes(share) => {
        failed = whole.fail_nodes(share)
        lingering.follow(failed, whole)
        if not failed.is_empty() {
          expected.push(Outcome { round: whole.round, failed: failed.size, lasted: [] })
          failures.push(failed)
        }
      }
    }

    for at, addresses in failures {
      gone = addresses.count(address => not is_anywhere(address, whole))
      expect gone >= expected[at].lasted.size  // An address that's gone never comes back.
      expected[at].lasted.grow_to(gone, whole.round - expected[at].round)
    }

    expect lingering.outcomes() == expected
  }
}

test "a share has gone only once that many addresses have" {
  outcome = Outcome { round: 0, failed: 5, lasted: [1, 2, 4, 7] }
  expect outcome.gone_after(50) == 4
  expect outcome.gone_after(80) == 7
  expect outcome.gone_after(90) is none
}
