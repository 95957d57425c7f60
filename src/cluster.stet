// Runs many nodes on the simulated network. This module sees the truth, and the nodes never do.
import random
import ./contacts { Address, Contact, ContactList }
import ./introducers { covers_sides, is_with_introducer }
import ./member { Member, Side }
import ./network { Network, Percent }
import ./node { Message, Node, Settings, ticks_per_round }
import ./saved_lists { SavedList, SavedLists, is_left_after }
import ./swap_counts { SwapCounts }

// A node that churn brought in is a newcomer until it has run this many rounds.
const newcomer_rounds = 10

type FailureTicks = SpecMap<Address, Int>

pub type Cluster {
  pub readonly settings: Settings,
  pub readonly members: List<Member>,  // An address is an index here, and never goes to another.
  pub readonly live: List<Address>,  // Loop over these, since in a long run most members are dead.
  down: List<Address>,  // the dead that can come back, since churn didn't replace them
  pub readonly saved: SavedLists,  // the lists of those
  side_b: List<Address>,  // the members on that side, live or dead
  pub readonly network: Network,
  pub readonly round: Size,
  pub readonly swaps: SwapCounts,
  rng: random.Rng,
  failed_at: ProofOnly<FailureTicks>,
}
  // No address in any list or message looks younger than it truly is.
  claim every member in @members {
    if member.node is some(running) {
      are_truthful(running.list.contacts, @network.now, @failed_at)
    }
  }
  claim every message: Message {
    if @network.holds(message) { is_truthful(message, message.sent_at, @failed_at) }
  }
  claim every _, saved in @saved.by_owner {
    are_truthful(saved.list.contacts, saved.saved_at, @failed_at)
  }
  // A node that has been dead for the age limit is in no list.
  claim every member in @members {
    if member.node is some(running) {
      every contact in running.list.contacts { not @is_long_dead(contact.address) }
    }
  }
  // Exactly the dead have a tick of failure. It's in the past, and only coming back changes it.
  claim every address: Address {
    @failed_at.has(address) == (address < @members.size and @members[address].node is none)
  }
  claim every _, tick in @failed_at { tick <= @network.now }
  claim every method {
    @settings == old @settings and every address, tick in old @failed_at {
      @failed_at.get(address) == tick or (old @down).has(address) and not @failed_at.has(address)
    }
  }
  // A node that's dead for good, and not just down, stays so.
  claim every method {
    every address in 0..old @members.size {
      if (old self).is_dead_for_good(address) { @is_dead_for_good(address) }
    }
  }
  // Only a dead node has a saved list. It's the one that it had when it last failed, unchanged.
  claim @settings.keeps_contacts or @saved.by_owner.is_empty()
  claim every address, saved in @saved.by_owner { @failed_at.get(address) == saved.saved_at }
  claim every _, saved in @saved.by_owner {
    saved.list.max_age == @settings.max_age_rounds * ticks_per_round
  }
  claim every method {
    every address, saved in @saved.by_owner {
      (old @saved.by_owner).get(address) == saved or (old self).list_of(address) == saved.list
    }
  }
  // A saved list is kept until its node comes back, or nothing is left of it.
  claim every method {
    every address, saved in old @saved.by_owner {
      @saved.by_owner.get(address) == saved
        or @live.has(address)
        or is_left_after([], saved.list, @network.now - saved.saved_at)
    }
  }
  // No life is used twice, so no swap of a node's earlier self can pass for one of its own.
  claim every message: Message {
    if @network.holds(message) { names_known_life(message, @members) }
  }
  claim every method {
    @members.size >= old @members.size and every address, before in old @members {
      @members[address].life >= before.life
        and (@members[address].life > before.life
          or before.node is not none
          or @members[address].node is none)
    }
  }
  // The nodes know their own addresses and lives, and the network's real longest delay.
  claim every address, member in @members {
    if member.node is some(running) {
      running.list.owner == address
        and running.life == member.life
        and running.settings == @settings
    }
  }
  claim @network.max_delay_ticks == @settings.max_delay_ticks
  // The lists of addresses agree with the members.
  claim every address: Address {
    @live.has(address) == (address < @members.size and @members[address].node is not none)
  }
  claim @live.all_distinct(address => address)
  claim every address in @down { address < @members.size and @members[address].node is none }
  claim @down.all_distinct(address => address)
  claim every address: Address {
    @side_b.has(address) == (address < @members.size and @members[address].side == :b)
  }
  // Each swap is counted exactly once: it has one outcome, or one message on its way.
  claim every pub method { @uncounted_swaps() == old @uncounted_swaps() }

// This is 0, except during a tick, for the swaps whose messages are about to be sent or delivered.
spec fn Cluster.uncounted_swaps(self) -> Int {
  ended = @swaps.answered + @swaps.answered_late + @swaps.lost_outbound + @swaps.lost_halfway
  @swaps.started - ended - @network.in_flight()
}

spec fn Cluster.list_of(self, address: Address) -> ContactList? {
  @members.get(address)?.node?.list
}

// An empty list needn't be saved.
spec fn Cluster.has_saved(self, had: ContactList?, address: Address) -> Bool {
  had is some(list) and (list.contacts.is_empty() or @saved.by_owner.get(address)?.list == list)
}

spec fn Cluster.starts_from(self, kept: SavedList?, address: Address) -> Bool {
  list = @list_of(address) else return false
  saved = kept else return list.contacts.is_empty()
  is_left_after(list.contacts, saved.list, @network.now - saved.saved_at)
}

spec fn Cluster.is_dead_for_good(self, address: Address) -> Bool {
  address < @members.size and @members[address].node is none and not @down.has(address)
}

// Says that a node has been dead for the age limit, or longer.
pub spec fn Cluster.is_long_dead(self, address: Address) -> Bool {
  @failed_at.get(address) is some(tick)
    and @network.now - tick >= @settings.max_age_rounds * ticks_per_round
}

// Returns the node that began a message's swap.
spec fn asker_of(message: Message) -> Address {
  if message.kind == :request { message.from } else { message.to }
}

// Says that a message names its asker's present life or an earlier one.
spec fn names_known_life(message: Message, members: [Member]) -> Bool {
  members.get(asker_of(message)) is some(asker) and message.life <= asker.life
}

// Says that a node hadn't failed before this tick.
spec fn was_live(address: Address, tick: Int, failed_at: FailureTicks) -> Bool {
  if failed_at.get(address) is some(failed) { tick <= failed } else { true }
}

// Says that each address was given out while its owner was live, and that at tick `now` its age
// covers all the time since.
spec fn are_truthful(listed: [Contact], now: Int, failed_at: FailureTicks) -> Bool {
  every contact in listed {
    0 <= now - contact.given_at <= contact.age
      and was_live(contact.address, contact.given_at, failed_at)
  }
}

spec fn is_truthful(message: Message, sent_at: Int, failed_at: FailureTicks) -> Bool {
  was_live(message.from, sent_at, failed_at) and are_truthful(message.contacts, sent_at, failed_at)
}

pub fn Cluster.new(settings: Settings, seed: Int) -> Cluster {
  claim result.uncounted_swaps() == 0

  Cluster {
    settings,
    members: [],
    live: [],
    down: [],
    saved: SavedLists(),
    side_b: [],
    network: Network(settings.max_delay_ticks),
    round: 0,
    swaps: SwapCounts {},
    rng: random.new(seed),
    failed_at: proof_only(SpecMap()),
  }
}

pub fn Cluster.is_live(self, address: Address) -> Bool { @members[address].node is not none }

pub fn Cluster.is_same_side(self, a: Address, b: Address) -> Bool {
  @members[a].side == @members[b].side
}

pub fn Cluster.is_split(self) -> Bool { not @side_b.is_empty() }

pub fn Cluster.live_node(self, address: Address) -> read Node {
  @members[address].node else panic("only a live node is looked up")
}

pub fn Cluster.is_newcomer(self, address: Address) -> Bool {
  @members[address].is_from_churn and @live_node(address).round() < newcomer_rounds
}

// Each new node is introduced to live nodes that came before it, and starts on the first one's
// side.
pub fn Cluster.join(edit self, count: Size, is_from_churn: Bool = false) {
  claim @members.size == old @members.size + count and @live.size == old @live.size + count
  claim every address in old @members.size..@members.size { is_with_introducer(@members, address) }

  for _ in 0..count {
    drawn = introducers.for_new_node(@live, edit @rng)
    side = if drawn.first() is some(first) { @members[first].side } else { Side.a }
    address = @members.size
    phase = @rng.below(ticks_per_round)
    @members.push(Member {
      node: Node(address, @settings, drawn, phase),
      side,
      phase,
      is_from_churn,
    })

    @live.push(address)
    if side == :b { @side_b.push(address) }
  }
}

// Returns a share of the number of live nodes, rounded down.
fn Cluster.share_of_live(self, share: Percent) -> Size { @live.size * share / 100 }

// Chooses live nodes at random.
fn Cluster.choose(edit self, count: Size) -> List<Address> {
  claim every address in result { address < @members.size and @is_live(address) }
  claim result.size == min(count, @live.size) and result.all_distinct(address => address)
  claim identical(self, Cluster { ..old self, rng: @rng })

  @rng.sample(@live, count)
}

// Stops a share of the live nodes without warning, and returns their addresses.
pub fn Cluster.fail_nodes(edit self, share: Percent) -> List<Address> {
  claim every address in result { @failed_at.get(address) == @network.now }
  claim @down == old @down + result
  claim if @settings.keeps_contacts {
    every address in result { @has_saved((old self).list_of(address), address) }
  }

  failed = @stop(@share_of_live(share), saves_lists: @settings.keeps_contacts)
  @down.extend(failed)
  failed
}

// Stops this many live nodes for good, lets as many join, and returns the addresses that stopped.
pub fn Cluster.replace(edit self, count: Size) -> List<Address> {
  require count <= @live.size
  claim @live.size == old @live.size
  claim result.size == count and @members.size == old @members.size + count
  claim every address in result {
    (old @live).has(address)
      and @is_dead_for_good(address)
      and @failed_at.get(address) == @network.now
  }

  replaced = @stop(count, saves_lists: false)
  @join(count, is_from_churn: true)
  replaced
}

fn Cluster.stop(edit self, count: Size, saves_lists: Bool) -> List<Address> {
  proved require @settings.keeps_contacts or not saves_lists
  claim every address in result { @failed_at.get(address) == @network.now }
  claim result.size == min(count, old @live.size) and @live.size == old @live.size - result.size
  claim result.all_distinct(address => address)
    and every address in result { (old @live).has(address) }
  claim if saves_lists {
    every address in result { @has_saved((old self).list_of(address), address) }
  }

  failed = @choose(count)
  for at, address in failed {
    // No time passes, and the earlier failures keep their ticks.
    invariant @settings == old @settings and @network.now == old @network.now
    invariant every other, tick in old @failed_at { @failed_at.get(other) == tick }
    invariant every other in @live { (@members[other].node is none) == failed[..at].has(other) }

    // The lists that were saved before stay. This makes the proof much quicker.
    invariant every other, saved in old @saved.by_owner { @saved.by_owner.get(other) == saved }

    // Each list is saved as it was, at the tick of its node's failure.
    invariant every other in failed[at..] { @list_of(other) == (old self).list_of(other) }
    invariant every other, saved in @saved.by_owner {
      @failed_at.get(other) == saved.saved_at
        and are_truthful(saved.list.contacts, saved.saved_at, @failed_at)
    }

    invariant every other, saved in @saved.by_owner {
      (old @saved.by_owner).get(other) == saved or (old self).list_of(other) == saved.list
    }

    invariant if saves_lists {
      every other in failed[..at] { @has_saved((old self).list_of(other), other) }
    }

    if saves_lists and @members[address].node is some(running) {
      @saved.save(running.list, @network.now)
    }

    @members[address].node = none
    @failed_at = proof_only(@failed_at.with_entry(address, @network.now))
  }

  proof removal_takes_as_many(@live, failed)
  prove every address in @live { (@members[address].node is none) == failed.has(address) }
  prove @live.filter(address => @members[address].node is not none)
    == @live.filter(address => not failed.has(address))
  @live.retain(address => @members[address].node is not none)
  failed
}

proof fn removal_takes_as_many(addresses: [Address], removed: [Address]) {
  require addresses.all_distinct(address => address) and removed.all_distinct(address => address)
  require every address in removed { addresses.has(address) }
  claim addresses.filter(address => not removed.has(address)).size == addresses.size - removed.size

  found = addresses.filter(address => removed.has(address))
  pigeonhole(found, address => address, removed)
  pigeonhole(removed, address => address, found)
}

spec fn Cluster.introducers_of(self, address: Address) -> [Address] {
  @members.get(address)?.node?.introducers else []
}

// Brings back a share of the nodes that are down, rounded down, and returns their addresses.
pub fn Cluster.revive(edit self, share: Percent) -> List<Address> {
  claim result.size == old @down.size * share / 100 and result.all_distinct(address => address)
  claim every address in result { (old @down).has(address) and @live.has(address) }

  // Every swap of theirs that's under way is from an earlier life, and so will get no answer.
  claim every message: Message {
    if @network.holds(message) and result.has(asker_of(message)) {
      @members[asker_of(message)].node is some(asker) and message.life < asker.life
    }
  }

  // Each starts from what's left of its saved list, or with nobody, and no other node changes.
  claim every address in result { @starts_from((old @saved.by_owner).get(address), address) }
  claim every address in 0..old @members.size {
    result.has(address)
      or identical(@members[address], (old @members)[address])
        and @saved.by_owner.get(address) == (old @saved.by_owner).get(address)
  }

  // Each has an introducer on every side that had a live node when it came back.
  claim every at, address in result {
    covers_sides(@introducers_of(address), old @live, result[..at], old @members)
  }

  returning = @rng.sample(@down, @down.size * share / 100).sorted()
  if returning.is_empty() { return [] }

  drawn = introducers.for_returning_nodes(returning, @live, @members, edit @rng)
  prove every at, address in returning { not drawn[at].has(address) }
  for at, address in returning {
    // Each node that's back has used up its saved list, and the rest are as they were.
    invariant every other in 0..old @members.size {
      returning[..at].has(other)
        or identical(@members[other], (old @members)[other])
          and @saved.by_owner.get(other) == (old @saved.by_owner).get(other)
    }

    invariant every other in returning[..at] {
      @starts_from((old @saved.by_owner).get(other), other)
    }

    invariant every other, tick in @failed_at { (old @failed_at).get(other) == tick }
    invariant every _, saved in @saved.by_owner {
      are_truthful(saved.list.contacts, saved.saved_at, @failed_at)
    }

    invariant every member in @members {
      if member.node is some(running) {
        are_truthful(running.list.contacts, @network.now, @failed_at)
      }
    }

    invariant every place, other in returning[..at] { @introducers_of(other) == drawn[place] }

    edit member = @members[address]
    member.life += 1
    member.is_from_churn = false
    var restarted = Node(address, @settings, drawn[at], member.phase, member.life)
    if @saved.withdraw(address, @network.now) is some(list) { restarted.reload(list) }
    prove restarted.introducers == drawn[at]
    member.node = restarted
    @live.push(address)
    @failed_at = proof_only(@failed_at.without(address))
  }

  @down.retain(address => @members[address].node is none)
  returning
}

// Moves a share of the live nodes to side B, and returns how many that is.
pub fn Cluster.split(edit self, share: Percent) -> Size {
  chosen = @choose(@share_of_live(share))
  for address in chosen { @members[address].side = :b }
  @side_b.extend(chosen)
  chosen.size
}

pub fn Cluster.heal(edit self) {
  claim every member in @members { member.side == :a }

  for at, address in @side_b {
    invariant every other, member in @members {
      if member.side == :b { @side_b[at..].has(other) }
    }

    @members[address].side = :a
  }

  @side_b.clear()
}

pub fn Cluster.set_loss(edit self, loss: Percent) { @network.loss = loss }

pub fn Cluster.run_round(edit self) {
  claim @network.now == old @network.now + ticks_per_round
  claim @live == old @live

  for _ in 0..ticks_per_round { @tick() }
  @round += 1
  @saved.drop_expired(@network.now)
}

fn Cluster.tick(edit self) {
  claim @network.now == old @network.now + 1
  claim @uncounted_swaps() == old @uncounted_swaps()

  arriving = @network.tick(edit @rng)
  var requests = List<Message>()
  for at, address in @live {
    // The nodes that haven't had their turn are still a tick behind the network.
    invariant every place, other in @live {
      if @members[other].node is some(holder) {
        are_truthful(
          holder.list.contacts,
          if place < at { @network.now } else { @network.now - 1 },
          @failed_at,
        )
      }
    }

    invariant every request in requests { is_truthful(request, @network.now, @failed_at) }
    invariant every request in requests { names_known_life(request, @members) }

    edit running = @members[address].node else panic("a live address has a node")
    if running.tick(edit @rng) is some(request) { requests.push(request) }
  }

  @swaps.started += requests.size
  spec before_sending = @uncounted_swaps()
  for at, request in take requests {
    invariant @uncounted_swaps() == before_sending - at

    @send(request)
  }

  for at, message in arriving {
    invariant @uncounted_swaps() == old @uncounted_swaps() + arriving.size - at

    @deliver(message)
  }
}

fn Cluster.send(edit self, take message: Message) {
  proved require is_truthful(message, @network.now, @failed_at)
  proved require names_known_life(message, @members)
  claim @uncounted_swaps() == old @uncounted_swaps() - 1

  kind = message.kind
  if not @network.send(message, edit @rng) { @swaps.count_lost(kind) }
}

fn Cluster.deliver(edit self, message: Message) {
  proved require 0 <= @network.now - message.sent_at <= @settings.max_delay_ticks
  proved require is_truthful(message, message.sent_at, @failed_at)
  proved require names_known_life(message, @members)
  claim @uncounted_swaps() == old @uncounted_swaps() - 1

  // A message of either kind that meets a split or a dead node changes no node, and isn't answered.
  claim if (old @members)[message.from].side != (old @members)[message.to].side
      or (old @members)[message.to].node is none {
    identical(@members, old @members) and identical(@network, old @network)
  }

  // A reply that reaches its node is late if that has come back or begun a later round since, and
  // is else the answer.
  spec is_reply_heard = message.kind == :reply
    and (old @members)[message.from].side == (old @members)[message.to].side
    and (old @members)[message.to].node is not none
  spec is_late = (old @members)[message.to].node is some(asker)
    and (asker.life != message.life or asker.round() > message.round)
  claim @swaps.answered == old @swaps.answered + if is_reply_heard and not is_late { 1 } else { 0 }
  claim @swaps.answered_late
    == old @swaps.answered_late + if is_reply_heard and is_late { 1 } else { 0 }

  if @is_same_side(message.from, message.to) and edit @members[message.to].node is some(recipient) {
    if message.kind == :reply { @swaps.count_reply(message, recipient) }
    if recipient.receive(message, edit @rng) is some(reply) { @send(reply) }
  } else {
    @swaps.count_lost(message.kind)
  }
}
