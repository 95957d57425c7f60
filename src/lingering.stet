// Follows the addresses of failed nodes until the last copy of each is gone.
import ./cluster { Cluster }
import ./contacts { Address }

pub type Cause = failure | churn

// What became of one step's addresses. `lasted` has the number of rounds that each one took to go,
// shortest first, and leaves out those that are still about, or whose nodes came back before they
// went.
pub data Outcome {
  cause: Cause = :failure,
  round: Int,
  failed: Int = 0,
  lasted: List<Int> = [],
  back_in_use: Int = 0,
}

// When an address's node failed, and which of the outcomes counts it.
data Death { round: Int, outcome: Int }

pub type Lingering {
  so_far: List<Outcome>,           // in step order, with `lasted` not yet sorted
  churn_outcome: Int?,             // the place there of the latest churn step
  remaining: Map<Address, Death>,  // the dead addresses that were still about at the last look
  is_held: List<Bool>,             // by address, and only up to date for those that remain
}

pub fn Lingering.new() -> Lingering {
  Lingering { so_far: [], churn_outcome: none, remaining: Map(), is_held: [] }
}

// Follows the addresses of a fail step.
pub fn Lingering.follow(edit self, addresses: [Address], whole: Cluster) {
  @so_far.push(Outcome { round: whole.round })
  @add_deaths(addresses, @so_far.size - 1, whole)
}

// A churn step takes its place at once, since a later step may stop nodes before it replaces any.
pub fn Lingering.begin_churn(edit self, whole: Cluster) {
  @churn_outcome = @so_far.size
  @so_far.push(Outcome { cause: :churn, round: whole.round })
}

pub fn Lingering.follow_replaced(edit self, addresses: [Address], whole: Cluster) {
  @add_deaths(addresses, @churn_outcome else panic("only churn replaces nodes"), whole)
}

fn Lingering.add_deaths(edit self, addresses: [Address], outcome: Int, whole: Cluster) {
  if addresses.is_empty() { return }
  @so_far[outcome].failed += addresses.size
  for address in addresses { @remaining[address] = Death { round: whole.round, outcome } }
  @observe(whole)
}

// Stops following the addresses of nodes that came back. One that had already gone stays counted
// so.
pub fn Lingering.note_revived(edit self, addresses: [Address]) {
  for address in addresses {
    if @remaining.swap_remove(address) is some(death) { @so_far[death.outcome].back_in_use += 1 }
  }
}

spec fn Lingering.holds_no_long_dead(self, whole: Cluster) -> Bool {
  every address, _ in @remaining {
    address < @is_held.size and not (@is_held[address] and whole.is_long_dead(address))
  }
}

// Call this after each round. A copy in a message or a saved list counts while it may yet land in
// a live node's list.
pub fn Lingering.observe(edit self, whole: Cluster) {
  // No address still lingers once its node has been dead for the age limit.
  claim every address, _ in @remaining { not whole.is_long_dead(address) }

  if @remaining.is_empty() { return }

  // Clearing every mark would take longer with each node that has ever joined.
  @is_held.grow_to(whole.members.size, false)
  for address, _ in @remaining { @is_held[address] = false }
  for holder in whole.live {
    invariant @holds_no_long_dead(whole)

    for contact in whole.live_node(holder).list.contacts { @is_held[contact.address] = true }
  }

  for _, saved in whole.saved.by_owner {
    invariant @holds_no_long_dead(whole)

    for contact in saved.as_of(whole.network.now).contacts { @is_held[contact.address] = true }
  }

  whole.network.each_in_flight(message => {
    invariant @holds_no_long_dead(whole)

    if whole.settings.sender_survives_trip() { @is_held[message.from] = true }
    for contact in message.contacts {
      if whole.settings.survives_trip(contact.age) { @is_held[contact.address] = true }
    }
  })

  for address, death in @remaining {
    if not @is_held[address] {
      @so_far[death.outcome].lasted.push(whole.round - death.round)
    }
  }

  @remaining.retain((address, _) => @is_held[address])
}

// Leaves out the steps that stopped nobody.
pub fn Lingering.outcomes(self) -> List<Outcome> {
  @so_far
    .filter(outcome => outcome.failed > 0)
    .map(outcome => Outcome { ..outcome, lasted: outcome.lasted.sorted() })
}

pub fn Outcome.not_back_in_use(self) -> Int { @failed - @back_in_use }

// Of the addresses that aren't back in use, returns the rounds that it took for at least this share
// to go, if they have.
pub fn Outcome.gone_after(self, percent: Int) -> Int? {
  @lasted.get((@not_back_in_use() * percent).ceil_div(100) - 1)
}
