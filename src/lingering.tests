import ./cluster { Cluster }
import ./contacts { Address }
import ./node { Settings }

type Rounds = Int where 0 <= it <= 12

const settings = Settings {
  list_limit: 5,
  swap_size: 2,
  max_age_rounds: 10,
  memory_rounds: 5,
  min_repeats: 5,
  max_delay_ticks: 8,
}

fn is_anywhere(address: Address, whole: Cluster) -> Bool {
  var found = whole.members.any(member => member.node is some(live) and live.list.has(address))
  whole.network.each_in_flight(message => {
    if message.from == address or message.contacts.any(contact => contact.address == address) {
      found = true
    }
  })

  found
}

test "each address lasts until the first round in which it's nowhere" (
  seed: u32,
  before: Rounds,
  after: Rounds,
) {
  var whole = Cluster(settings, seed), lingering = Lingering()
  whole.join(20)
  for _ in 0..before { whole.run_round() }
  var remaining = whole.fail_nodes(50), lasted = List<Int>()
  lingering.follow(remaining, whole)
  for rounds in 0..=after {
    if rounds > 0 {
      whole.run_round()
      lingering.observe(whole)
    }

    for address in remaining {
      if not is_anywhere(address, whole) { lasted.push(rounds) }
    }

    remaining.retain(address => is_anywhere(address, whole))
    expect lingering.outcomes(whole.round) == [Outcome { round: before, failed: 10, lasted }]
  }

  if after > settings.max_age_rounds { expect remaining.is_empty() }
}

test "a share has gone only once that many addresses have" {
  outcome = Outcome { round: 0, failed: 5, lasted: [1, 2, 4, 7] }
  expect outcome.gone_after(50) == 4
  expect outcome.gone_after(80) == 7
  expect outcome.gone_after(90) is none
}
