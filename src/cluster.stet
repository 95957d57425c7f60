// Runs many nodes on the simulated network. This module sees the truth, and the nodes never do.
// This file has the state and the claims that every change keeps, and the parts make the changes.
part cluster/membership, cluster/revival, cluster/splits, cluster/rounds, cluster/specs

import random
import ./contacts { Address, Contact, ContactList }
import ./introducers { covers_sides, is_with_introducer }
import ./member { Member, Side }
import ./network { Network }
import ./node { Message, Node, Settings, ticks_per_round }
import ./numbers { Percent, share_of }
import ./saved_lists { SavedList, SavedLists, is_left_after }
import ./swap_counts { SwapCounts }

type FailureTicks = SpecMap<Address, Int>

pub type Cluster {
  pub readonly settings: Settings,
  pub readonly members: List<Member>,  // An address is an index here, and never goes to another.
  pub readonly live: List<Address>,  // Loop over these, since in a long run most members are dead.
  down: List<Address>,  // the dead that can come back, since churn didn't replace them
  pub readonly saved: SavedLists,  // the lists of those
  side_b: List<Address>,  // the members on that side, live or dead
  pub readonly network: Network,
  pub readonly round: Size,
  pub readonly swaps: SwapCounts,
  rng: random.Rng,
  failed_at: ProofOnly<FailureTicks>,
}
  // No address in any list or message looks younger than it truly is.
  claim every member in @members {
    if member.node is some(running) {
      are_truthful(running.list.contacts, @network.now, @failed_at)
    }
  }
  claim every message: Message {
    if @network.holds(message) { is_truthful(message, message.sent_at, @failed_at) }
  }
  claim every _, saved in @saved.by_owner {
    are_truthful(saved.list.contacts, saved.saved_at, @failed_at)
  }
  // A node that has been dead for the age limit is in no list.
  claim every member in @members {
    if member.node is some(running) {
      every contact in running.list.contacts { not @is_long_dead(contact.address) }
    }
  }
  // Exactly the dead have a tick of failure. It's in the past, and only coming back changes it.
  claim every address: Address {
    @failed_at.has(address) == (address < @members.size and @members[address].node is none)
  }
  claim every _, tick in @failed_at { tick <= @network.now }
  claim every method {
    @settings == old @settings and every address, tick in old @failed_at {
      @failed_at.get(address) == tick or (old @down).has(address) and not @failed_at.has(address)
    }
  }
  // A node that's dead for good, and not just down, stays so.
  claim every method {
    every address in 0..old @members.size {
      if (old self).is_dead_for_good(address) { @is_dead_for_good(address) }
    }
  }
  // Only a dead node has a saved list. It's the one that it had when it last failed, unchanged.
  claim @settings.keeps_contacts or @saved.by_owner.is_empty()
  claim every address, saved in @saved.by_owner { @failed_at.get(address) == saved.saved_at }
  claim every _, saved in @saved.by_owner {
    saved.list.max_age == @settings.max_age_rounds * ticks_per_round
  }
  claim every method {
    every address, saved in @saved.by_owner {
      (old @saved.by_owner).get(address) == saved or (old self).list_of(address) == saved.list
    }
  }
  // A saved list is kept until its node comes back, or nothing is left of it.
  claim every method {
    every address, saved in old @saved.by_owner {
      @saved.by_owner.get(address) == saved
        or @live.has(address)
        or is_left_after([], saved.list, @network.now - saved.saved_at)
    }
  }
  // No life is used twice, so no swap of a node's earlier self can pass for one of its own.
  claim every message: Message {
    if @network.holds(message) { names_known_life(message, @members) }
  }
  claim every method {
    @members.size >= old @members.size and every address, before in old @members {
      @members[address].life >= before.life
        and (@members[address].life > before.life
          or before.node is not none
          or @members[address].node is none)
    }
  }
  // The nodes know their own addresses and lives, and the network's real longest delay.
  claim every address, member in @members {
    if member.node is some(running) {
      running.list.owner == address
        and running.life == member.life
        and running.settings == @settings
    }
  }
  claim @network.max_delay_ticks == @settings.max_delay_ticks
  // The lists of addresses agree with the members.
  claim every address: Address {
    @live.has(address) == (address < @members.size and @members[address].node is not none)
  }
  claim @live.all_distinct(address => address)
  claim every address in @down { address < @members.size and @members[address].node is none }
  claim @down.all_distinct(address => address)
  claim every address: Address {
    @side_b.has(address) == (address < @members.size and @members[address].side == :b)
  }
  // Each swap is counted exactly once: it has one outcome, or one message on its way.
  claim every pub method { @uncounted_swaps() == old @uncounted_swaps() }

pub fn Cluster.new(settings: Settings, seed: Int) -> Cluster {
  claim result.uncounted_swaps() == 0

  Cluster {
    settings,
    members: [],
    live: [],
    down: [],
    saved: SavedLists(),
    side_b: [],
    network: Network(settings.max_delay_ticks),
    round: 0,
    swaps: SwapCounts {},
    rng: random.new(seed),
    failed_at: proof_only(SpecMap()),
  }
}

pub fn Cluster.is_live(self, address: Address) -> Bool { @members[address].node is not none }

pub fn Cluster.live_node(self, address: Address) -> read Node {
  @members[address].node else panic("only a live node is looked up")
}

// Chooses live nodes at random.
fn Cluster.choose(edit self, count: Size) -> List<Address> {
  claim every address in result { address < @members.size and @is_live(address) }
  claim result.size == min(count, @live.size) and result.all_distinct(address => address)
  claim identical(self, Cluster { ..old self, rng: @rng })

  @rng.sample(@live, count)
}
