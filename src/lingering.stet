// Follows the addresses of failed nodes until the last copy of each is gone.
import ./cluster { Cluster }
import ./contacts { Address }

data Failure { round: Int, addresses: List<Address> }

pub type Lingering {
  failures: List<Failure>,
  last_held: Map<Address, Int>,  // the last round at whose end a dead address was found
}

// What became of one failure's addresses. `lasted` has the number of rounds that each one took to
// go, shortest first, and leaves out those that are still about.
pub data Outcome { round: Int, failed: Int, lasted: List<Int> }

pub fn Lingering.new() -> Lingering { Lingering { failures: [], last_held: Map() } }

pub fn Lingering.follow(edit self, take addresses: List<Address>, whole: Cluster) {
  if addresses.is_empty() { return }
  @failures.push(Failure { round: whole.round, addresses })
  @observe(whole)
}

// Call this after each round. A copy in a message counts, since it may yet land in a list.
pub fn Lingering.observe(edit self, whole: Cluster) {
  if @failures.is_empty() { return }
  for member in whole.members {
    running = member.node else continue
    for contact in running.list.contacts { @note(contact.address, whole) }
  }

  whole.network.each_in_flight(message => {
    @note(message.from, whole)
    for contact in message.contacts { @note(contact.address, whole) }
  })
}

fn Lingering.note(edit self, address: Address, whole: Cluster) {
  if not whole.is_live(address) { @last_held[address] = whole.round }
}

// Returns none if the address is still about in round `now`.
fn Lingering.rounds_lasted(self, address: Address, failed_in: Int, now: Int) -> Int? {
  last = @last_held.get(address) else return 0
  if last == now { none } else { last + 1 - failed_in }
}

pub fn Lingering.outcomes(self, now: Int) -> List<Outcome> {
  @failures.map(failure => Outcome {
    round: failure.round,
    failed: failure.addresses.size,
    lasted: failure.addresses
      .filter_map(address => @rounds_lasted(address, failure.round, now))
      .sorted(),
  })
}

// Returns the rounds that it took for at least this share of the addresses to go, if they have.
pub fn Outcome.gone_after(self, percent: Int) -> Int? {
  @lasted.get((@failed * percent).ceil_div(100) - 1)
}
