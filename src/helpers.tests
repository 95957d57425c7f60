// What the tests of several modules use to set a scene. A model or a recount doesn't belong here,
// but beside the test that it serves.
import ./cluster { Cluster }
import ./contacts { Address, Contact }
import ./node { Settings }
import ./numbers { Percent, Positive }

// The settings of a small cluster, in the command's default proportions.
pub fn lists_of(list_limit: Positive) -> Settings {
  Settings {
    list_limit,
    swap_size: list_limit.ceil_div(3),
    max_age_rounds: 2 * list_limit,
    memory_rounds: 10,
    min_repeats: 5,
    max_delay_ticks: 3,
  }
}

pub fn contact(address: Address, age: Size) -> Contact { Contact { address, age } }

// A Contact has a field that only proofs can see, so tests compare the other two.
pub fn with_ages(listed: [Contact]) -> List<(Int, Int)> {
  listed.map(one => (Int(one.address), Int(one.age)))
}

pub fn run_rounds(edit whole: Cluster, rounds: Int) {
  for _ in 0..rounds { whole.run_round() }
}

pub type Few = Int where 1 <= it <= 6

// Something that a generated test does to a cluster.
pub type Event =
  | join(Few)
  | fail_nodes(Percent)
  | replace(Percent)
  | revive(Percent)
  | split(Percent)
  | heal
  | loss(Percent)
  | run(Few)

// Returns the nodes that the event stopped or brought back.
pub fn carry_out(edit whole: Cluster, event: Event) -> List<Address> {
  match event {
    :fail_nodes(share) => return whole.fail_nodes(share)
    :replace(share) => return whole.replace(whole.live.size * share / 100)
    :revive(share) => return whole.revive(share)
    :join(count) => whole.join(count)
    :split(share) => { _ = whole.split(share) }
    :heal => whole.heal()
    :loss(share) => whole.set_loss(share)
    :run(rounds) => run_rounds(edit whole, rounds)
  }

  []
}
