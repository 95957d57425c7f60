// Estimates how many nodes there are from how often the same address turns up.
//
// If addresses are drawn evenly from n nodes, one pair of sightings in n is a match. So the number
// of pairs divided by the number of matches estimates n.
import ./contacts { Address }
import ./numbers { Positive }

// `repeats` counts the sightings of an address that had been sighted before.
pub type Estimate = not_yet(repeats: Int) | about(nodes: Int)

pub data Sighting { address: Address, round: Int }

pub type Sightings { pub readonly seen: Deque<Sighting> }
  // The oldest are at the front.
  claim every later in 0..@seen.size {
    every earlier in 0..later { @seen.items()[earlier].round <= @seen.items()[later].round }
  }

pub fn Sightings.new() -> Sightings { Sightings { seen: Deque() } }

pub fn Sightings.record(edit self, address: Address, round: Int) {
  proved require every sighting in @seen.items() { sighting.round <= round }

  @seen.push_back(Sighting { address, round })
}

// Old sightings have to go, or the estimate would still count nodes that failed long ago.
pub fn Sightings.forget_before(edit self, round: Int) {
  claim @seen.items() == (old @seen.items()).filter(sighting => sighting.round >= round)

  while @seen.first() is some(oldest) and oldest.round < round { @seen.pop_front() }
}

pub fn Sightings.addresses(self) -> List<Address> {
  claim result.size == @seen.size
    and every at, sighting in @seen.items() { result[at] == sighting.address }

  @seen.map(sighting => sighting.address)
}

pub spec fn repeats_in(addresses: [Address]) -> Int {
  last = addresses.last() else return 0
  earlier = addresses[..addresses.size - 1]
  repeats_in(earlier) + if earlier.has(last) { 1 } else { 0 }
}

// Counts the pairs of sightings that are of the same address.
spec fn matches_in(addresses: [Address]) -> Int {
  last = addresses.last() else return 0
  earlier = addresses[..addresses.size - 1]
  matches_in(earlier) + earlier.count_of(last)
}

// Says that `others` is the whole number nearest to pairs / matches, where a half rounds up, or is
// the number of different addresses if that's more.
pub spec fn is_best_guess(others: Int, addresses: [Address]) -> Bool {
  different = addresses.size - repeats_in(addresses)
  twice_pairs = addresses.size * (addresses.size - 1)
  matches = matches_in(addresses)
  others >= different
    and twice_pairs < (2 * others + 1) * matches
    and (others == different or twice_pairs >= (2 * others - 1) * matches)
}

spec fn is_group_among(group: [Address], addresses: [Address]) -> Bool {
  group.all_distinct(address => address) and every address in group { addresses.has(address) }
}

// Says that a count has room for the node itself, beside any different nodes that it has sighted.
pub spec fn is_above_sighted(nodes: Int, addresses: [Address]) -> Bool {
  every group: List<Address> {
    if is_group_among(group, addresses) { nodes > group.size }
  }
}

// Estimates the size of the cluster from a node's sightings of others.
pub fn estimate(addresses: [Address], min_repeats: Positive) -> Estimate {
  claim (result is :not_yet(_)) == (repeats_in(addresses) < min_repeats)
  claim if result is :not_yet(repeats) { repeats == repeats_in(addresses) }

  // However the sightings fall, there's never an estimate from addresses that all differ.
  claim if addresses.all_distinct(address => address) { result is :not_yet(_) }

  claim if result is :about(nodes) { is_best_guess(nodes - 1, addresses) }
  claim if result is :about(nodes) { is_above_sighted(nodes, addresses) }

  var times_seen = Map<Address, Size>(), repeats = 0, matches = 0
  for at, address in addresses {
    invariant every other: Address { times_seen.has(other) == addresses[..at].has(other) }
    invariant repeats == repeats_in(addresses[..at])
    invariant every other: Address {
      (times_seen.get(other) else 0) == addresses[..at].count_of(other)
    }

    invariant matches == matches_in(addresses[..at]) and matches >= repeats
    invariant times_seen.size == at - repeats

    earlier = times_seen.get(address) else 0
    if earlier > 0 { repeats += 1 }
    matches += earlier
    times_seen[address] = earlier + 1
  }

  if repeats < min_repeats { return :not_yet(repeats) }

  prove every group: List<Address> {
    if is_group_among(group, addresses) { group.size <= times_seen.size }
  } by {
    pigeonhole(group, address => address, times_seen.entry_list().map(entry => entry.key))
  }

  // A few addresses that keep turning up can take the ratio below the number that were seen.
  pairs = addresses.size * (addresses.size - 1) / 2
  others = max((pairs + matches / 2) / matches, times_seen.size)
  :about(others + 1)
}
