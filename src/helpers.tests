// What the tests of several modules use to set a scene. A model or a recount doesn't belong here,
// but beside the test that it serves.
import ./cluster { Cluster }
import ./contacts { Address, Contact, Positive }
import ./node { Settings }

// The settings of a small cluster, in the command's default proportions.
pub fn lists_of(list_limit: Positive) -> Settings {
  Settings {
    list_limit,
    swap_size: list_limit.ceil_div(3),
    max_age_rounds: 2 * list_limit,
    memory_rounds: 10,
    min_repeats: 5,
    max_delay_ticks: 3,
  }
}

pub fn contact(address: Address, age: Size) -> Contact { Contact { address, age } }

// A Contact has a field that only proofs can see, so tests compare the other two.
pub fn with_ages(listed: [Contact]) -> List<(Int, Int)> {
  listed.map(one => (Int(one.address), Int(one.age)))
}

pub fn run_rounds(edit whole: Cluster, rounds: Int) {
  for _ in 0..rounds { whole.run_round() }
}
