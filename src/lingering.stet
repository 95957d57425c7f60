// Follows the addresses of failed nodes until the last copy of each is gone.
import ./cluster { Cluster }
import ./contacts { Address }

data Failure { round: Int, addresses: List<Address> }

pub type Lingering {
  failures: List<Failure>,
  remaining: Set<Address>,     // the dead addresses that were still about at the last look
  gone_in: Map<Address, Int>,  // for each of the others, the round in which it was first missing
}

// What became of one failure's addresses. `lasted` has the number of rounds that each one took to
// go, shortest first, and leaves out those that are still about.
pub data Outcome { round: Int, failed: Int, lasted: List<Int> }

pub fn Lingering.new() -> Lingering { Lingering { failures: [], remaining: Set(), gone_in: Map() } }

pub fn Lingering.follow(edit self, take addresses: List<Address>, whole: Cluster) {
  if addresses.is_empty() { return }
  @remaining.extend(addresses)
  @failures.push(Failure { round: whole.round, addresses })
  @observe(whole)
}

// Call this after each round. A copy in a message counts, since it may yet land in a list.
pub fn Lingering.observe(edit self, whole: Cluster) {
  if @remaining.is_empty() { return }
  var is_held = List.filled(whole.members.size, false)
  for holder in whole.live {
    for contact in whole.live_node(holder).list.contacts { is_held[contact.address] = true }
  }

  whole.network.each_in_flight(message => {
    is_held[message.from] = true
    for contact in message.contacts { is_held[contact.address] = true }
  })

  for address in @remaining {
    if not is_held[address] { @gone_in[address] = whole.round }
  }

  @remaining.retain(address => is_held[address])
}

pub fn Lingering.outcomes(self) -> List<Outcome> {
  @failures.map(failure => Outcome {
    round: failure.round,
    failed: failure.addresses.size,
    lasted: failure.addresses
      .filter_map(address => @gone_in.get(address).map(round => round - failure.round))
      .sorted(),
  })
}

// Returns the rounds that it took for at least this share of the addresses to go, if they have.
pub fn Outcome.gone_after(self, percent: Int) -> Int? {
  @lasted.get((@failed * percent).ceil_div(100) - 1)
}
