// The terms that the cluster's claims use, and a lemma. None of this runs, and it restates what the
// code works out on purpose, so that one slip can't change both.
part of cluster

// This is 0, except during a tick, for the swaps whose messages are about to be sent or delivered.
spec fn Cluster.uncounted_swaps(self) -> Int {
  ended = @swaps.answered + @swaps.answered_late + @swaps.lost_outbound + @swaps.lost_halfway
  @swaps.started - ended - @network.in_flight()
}

spec fn Cluster.list_of(self, address: Address) -> ContactList? {
  @members.get(address)?.node?.list
}

spec fn Cluster.introducers_of(self, address: Address) -> [Address] {
  @members.get(address)?.node?.introducers else []
}

// An empty list needn't be saved.
spec fn Cluster.has_saved(self, had: ContactList?, address: Address) -> Bool {
  had is some(list) and (list.contacts.is_empty() or @saved.by_owner.get(address)?.list == list)
}

spec fn Cluster.starts_from(self, kept: SavedList?, address: Address) -> Bool {
  list = @list_of(address) else return false
  saved = kept else return list.contacts.is_empty()
  is_left_after(list.contacts, saved.list, @network.now - saved.saved_at)
}

spec fn Cluster.is_dead_for_good(self, address: Address) -> Bool {
  address < @members.size and @members[address].node is none and not @down.has(address)
}

// Says that a node has been dead for the age limit, or longer.
pub spec fn Cluster.is_long_dead(self, address: Address) -> Bool {
  @failed_at.get(address) is some(tick)
    and @network.now - tick >= @settings.max_age_rounds * ticks_per_round
}

// Returns the node that began a message's swap.
spec fn asker_of(message: Message) -> Address {
  if message.kind == :request { message.from } else { message.to }
}

// Says that a message names its asker's present life or an earlier one.
spec fn names_known_life(message: Message, members: [Member]) -> Bool {
  members.get(asker_of(message)) is some(asker) and message.life <= asker.life
}

// Says that a node hadn't failed before this tick.
spec fn was_live(address: Address, tick: Int, failed_at: FailureTicks) -> Bool {
  if failed_at.get(address) is some(failed) { tick <= failed } else { true }
}

// Says that each address was given out while its owner was live, and that at tick `now` its age
// covers all the time since.
spec fn are_truthful(listed: [Contact], now: Int, failed_at: FailureTicks) -> Bool {
  every contact in listed {
    0 <= now - contact.given_at <= contact.age
      and was_live(contact.address, contact.given_at, failed_at)
  }
}

spec fn is_truthful(message: Message, sent_at: Int, failed_at: FailureTicks) -> Bool {
  was_live(message.from, sent_at, failed_at) and are_truthful(message.contacts, sent_at, failed_at)
}

proof fn removal_takes_as_many(addresses: [Address], removed: [Address]) {
  require addresses.all_distinct(address => address) and removed.all_distinct(address => address)
  require every address in removed { addresses.has(address) }
  claim addresses.filter(address => not removed.has(address)).size == addresses.size - removed.size

  found = addresses.filter(address => removed.has(address))
  pigeonhole(found, address => address, removed)
  pigeonhole(removed, address => address, found)
}
