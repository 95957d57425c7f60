import ./contacts { Address, Contact, Positive }
import ./helpers { Event, Few, carry_out, lists_of, run_rounds, with_ages }
import ./network { Percent }
import ./node { Kind, Message, Settings, ticks_per_round }

type Delay = Int where 1 <= it <= 25
type Events = List<Event> where it.size <= 16

const modest = lists_of(8)

fn Cluster.contacts_of(self, address: Address) -> List<Contact> {
  if @members[address].node is some(running) { running.list.contacts } else { [] }
}

// Counts the contacts, in all lists, for which `matches(holder, address)` is true.
fn Cluster.count_links(self, matches: fn(Address, Address) -> Bool) -> Int {
  @live.sum(holder => @contacts_of(holder).count(held => matches(holder, held.address)))
}

fn settled(size: Positive, seed: Int) -> Cluster {
  var cluster = Cluster(modest, seed)
  cluster.join(size)
  run_rounds(edit cluster, 25)
  cluster
}

// Checks each list against the truth. `failed_at` has the tick at which each dead node failed.
fn Cluster.expect_rules(self, now: Int, failed_at: Map<Address, Int>) {
  for holder in @live {
    held = @contacts_of(holder)
    expect held.size <= @settings.list_limit
    expect Set.of(held.map(contact => contact.address) + [holder]).size == held.size + 1
    for contact in held {
      expect contact.age < @settings.max_age_rounds * ticks_per_round
      if failed_at.get(contact.address) is some(tick) { expect contact.age >= now - tick }
    }
  }

  var in_flight = 0
  @network.each_in_flight(_ => { in_flight += 1 })
  ended = @swaps.answered + @swaps.answered_late + @swaps.lost_outbound + @swaps.lost_halfway
  expect @swaps.started == ended + in_flight
}

test "whatever happens, lists keep their rules and a dead node looks as old as it is" (
  seed: u32,
  list_limit: Few,
  swap_size: Few,
  max_age_rounds: Few,
  max_delay_ticks: Delay,
  events: Events,
) {
  keeps_contacts = each(false, true)
  settings = Settings {
    ..modest,
    list_limit,
    swap_size,
    max_age_rounds,
    max_delay_ticks,
    keeps_contacts,
  }

  var cluster = Cluster(settings, seed), now = 0, failed_at = Map<Address, Int>()
  start: List<Event> = [:join(6), :join(6), :run(6), :fail_nodes(25)]
  for event in start + events + [:run(6)] {
    match event {
      // Rounds go a tick at a time, so that the rules are checked in the middle of each too.
      :run(rounds) => for _ in 0..rounds * ticks_per_round {
        cluster.tick()
        now += 1
        cluster.expect_rules(now, failed_at)
      }
      :revive(_) => for address in carry_out(edit cluster, event) {
        _ = failed_at.swap_remove(address)
      }
      else => for address in carry_out(edit cluster, event) { failed_at[address] = now }
    }
  }
}

// Names each swap whose message of this kind is on its way, by the node and round that began it.
fn Cluster.swaps_with(self, kind: Kind) -> List<(Address, Int)> {
  var swaps = List<(Address, Int)>()
  @network.each_in_flight(message => {
    asker = if kind == :request { message.from } else { message.to }
    if message.kind == kind { swaps.push((asker, message.round)) }
  })

  swaps
}

// This watches the network, and times each swap by the true clock.
test "a swap is answered only if its reply arrives less than a round after its request left" (
  seed: u32,
  max_delay_ticks: Delay,
) {
  var cluster = Cluster(Settings { ..modest, max_delay_ticks }, seed)
  var began_at = Map<(Address, Int), Int>(), times_taken = List<Int>()
  cluster.join(8)
  for now in 1..=120 {
    replying = cluster.swaps_with(:reply)
    cluster.tick()
    for asked in cluster.swaps_with(:request) { _ = began_at.get_or_insert(asked, now) }
    still_replying = cluster.swaps_with(:reply)
    for ended in replying.filter(one => not still_replying.has(one)) {
      times_taken.push(now - (began_at.get(ended) else panic("a reply had no request")))
    }

    expect cluster.swaps.answered == times_taken.count(ticks => ticks < ticks_per_round)
    expect cluster.swaps.answered_late == times_taken.count(ticks => ticks >= ticks_per_round)
  }
}

test "lists fill up, and stay nearly full when many swaps are lost halfway" {
  var cluster = settled(60, 1)
  expect cluster.count_links((_, _) => true) >= 60 * 7
  expect cluster.swaps.lost_outbound == 0 and cluster.swaps.lost_halfway == 0

  cluster.set_loss(30)
  run_rounds(edit cluster, 40)
  expect cluster.count_links((_, _) => true) >= 60 * 7
  expect 400 < cluster.swaps.lost_halfway < 600  // It should be near 60 * 40 * 0.7 * 0.3.
}

test "the dead are gone from every list by the age limit" {
  var cluster = settled(60, 2)
  expect cluster.fail_nodes(75).size == 45
  expect cluster.count_links((_, address) => not cluster.is_live(address)) > 0
  run_rounds(edit cluster, modest.max_age_rounds)
  expect cluster.count_links((_, address) => not cluster.is_live(address)) == 0
}

test "the sides of a split forget each other, and mix again once it heals" {
  var cluster = settled(60, 3)
  expect cluster.split(50) == 30
  cluster.join(10)
  run_rounds(edit cluster, modest.max_age_rounds + 1)
  sides = cluster.members.map(member => member.side)
  expect cluster.count_links((holder, address) => sides[holder] != sides[address]) == 0

  cluster.heal()
  run_rounds(edit cluster, 40)
  expect cluster.count_links((holder, address) => sides[holder] != sides[address]) > 70 * 3
}

test "a message arrives only if its recipient is live, and by then on its sender's side" {
  kind = each(Kind.all)
  sides = [each(Side.all), each(Side.all)]
  is_sender_live = each(true, false)
  is_recipient_live = each(true, false)

  // The two start out together or apart, and only move to their sides once the message is sent.
  var cluster = Cluster(Settings { ..modest, max_delay_ticks: 1 }, 1)
  cluster.join(3)
  cluster.members[1].side = each(Side.all)
  cluster.send(Message {
    kind,
    from: 0,
    to: 1,
    life: 0,
    round: 0,
    contacts: [Contact { address: 2, age: 5 }],
  })

  for address, side in sides { cluster.members[address].side = side }
  if not is_sender_live { cluster.members[0].node = none }
  if not is_recipient_live { cluster.members[1].node = none }
  cluster.live = cluster.live.filter(address => cluster.is_live(address))
  cluster.tick()

  arrives = sides[0] == sides[1] and is_recipient_live
  learned = cluster.contacts_of(1).map(contact => contact.address).sorted()
  expect if arrives { learned == [0, 2] } else { learned.is_empty() }
  expect (cluster.swaps.answered, cluster.swaps.lost_outbound, cluster.swaps.lost_halfway)
    == match (kind, arrives) {
      (:request, true) => (0, 0, 0)
      (:reply, true) => (1, 0, 0)
      (:request, false) => (0, 1, 0)
      (:reply, false) => (0, 0, 1)
    }
}

test "a new node gets three live introducers if there are that many, and the first one's side" (
  seed: u32,
  founders: Few,
  share_on_b: Percent,
  failing: Percent,
) {
  var cluster = Cluster(modest, seed)
  cluster.join(founders)
  _ = cluster.split(share_on_b)
  _ = cluster.fail_nodes(failing)
  cluster.join(8)
  expect cluster.members.size == founders + 8
  for address in founders..founders + 8 {
    joined = cluster.members[address].node else panic("a new node is dead")
    earlier = cluster.live.filter(other => other < address)
    expect joined.introducers.size == min(3, earlier.size)
    expect Set.of(joined.introducers).size == joined.introducers.size
    expect joined.introducers.all(introducer => earlier.has(introducer))
    expect cluster.members[address].side
      == (joined.introducers.first().map(first => cluster.members[first].side) else Side.a)
  }
}

test "nodes that join during a split land on both sides" {
  var cluster = Cluster(modest, 4)
  cluster.join(200)
  _ = cluster.split(30)
  cluster.join(100)
  expect 15 < cluster.members[200..].count(member => member.side == :b) < 45
}

test "nodes start their rounds at different ticks" {
  var cluster = Cluster(modest, 5)
  cluster.join(1000)
  for _ in 0..ticks_per_round {
    before = cluster.swaps.started
    cluster.tick()
    expect 60 < cluster.swaps.started - before < 140
  }

  // The first node has no introducer, and may have had nobody to ask.
  expect 999 <= cluster.swaps.started <= 1000
}

test "old and new nodes are as likely to fail, to be put on side B and to be introducers" {
  var cluster = Cluster(modest, 6)
  cluster.join(1000)
  _ = cluster.split(40)
  expect 160 < cluster.members[..500].count(member => member.side == :b) < 240
  expect 160 < cluster.fail_nodes(40).count(address => address < 500) < 240

  cluster.join(100)
  introducers = cluster.members[1000..].flat_map(member => member.node?.introducers else [])
  expect 100 < introducers.count(address => address < 500) < 180
}

test "replaced nodes all fail before as many new ones join, even during a split" (
  seed: u32,
  share: Percent,
) {
  var cluster = settled(12, seed)
  _ = cluster.split(50)
  count = 12 * share / 100
  replaced = cluster.replace(count)
  expect replaced.size == count
  expect cluster.live.size == 12 and cluster.members.size == 12 + count
  for address in 0..12 { expect cluster.is_live(address) != replaced.has(address) }
  for address in 12..12 + count {
    introducers = cluster.live_node(address).introducers
    expect introducers.size == min(3, address - count)
    expect introducers.all(introducer => cluster.is_live(introducer))
    expect cluster.members[address].side
      == (introducers.first().map(first => cluster.members[first].side) else Side.a)
  }
}

test "old and new nodes are as likely to be replaced" {
  var cluster = Cluster(modest, 7)
  cluster.join(1000)
  _ = cluster.replace(500)
  expect 160 < cluster.replace(400).count(address => address < 1000) < 240
}

test "a node that churn brought in is a newcomer for ten rounds, and one that joined never is" {
  var cluster = settled(20, 8)
  _ = cluster.replace(15)
  cluster.join(5)
  for rounds_run in 0..=12 {
    for address in cluster.live {
      expect cluster.is_newcomer(address) == (20 <= address < 35 and rounds_run < 10)
    }

    cluster.run_round()
  }
}

test "a share of the nodes that are down comes back, and none that was replaced" (
  seed: u32,
  shares: [Percent; 3],
) {
  var cluster = Cluster(modest, seed), down = List<Address>(), replaced = List<Address>()
  cluster.join(20)
  for share in shares {
    down += cluster.fail_nodes(50)
    replaced += cluster.replace(cluster.live.size / 3)
    revived = cluster.revive(share)
    expect revived.size == down.size * share / 100 and revived.is_sorted()
    expect revived.all(address => down.has(address) and not cluster.is_newcomer(address))
    down.retain(address => not revived.has(address))
    for address in 0..cluster.members.size {
      is_dead = down.has(address) or replaced.has(address)
      expect cluster.is_live(address) != is_dead
      expect cluster.live.count(other => other == address) == if is_dead { 0 } else { 1 }
    }
  }
}

test "nodes that failed early and late are as likely to come back" {
  var cluster = Cluster(modest, 9)
  cluster.join(1000)
  early = Set.of(cluster.fail_nodes(50))
  _ = cluster.fail_nodes(100)
  revived = cluster.revive(40)
  expect 160 < revived.count(address => early.has(address)) < 240
  expect 160 < revived.count(address => address < 500) < 240
}

test "a node that comes back keeps its side, and is introduced to each side that has live nodes" (
  seed: u32,
  share_on_b: Percent,
  failing: Percent,
) {
  var cluster = Cluster(modest, seed)
  cluster.join(10)
  _ = cluster.split(50)
  down_before = cluster.fail_nodes(20)
  cluster.heal()
  _ = cluster.split(share_on_b)
  _ = cluster.fail_nodes(failing)
  sides = cluster.members.map(member => member.side)
  var earlier = copy cluster.live
  for address in cluster.revive(100) {
    expect cluster.members[address].side
      == if down_before.has(address) { :a } else { sides[address] }
    neighbors = earlier.filter(other => sides[other] == sides[address])
    across = earlier.filter(other => sides[other] != sides[address])
    introducers = cluster.live_node(address).introducers
    expect introducers.count(introducer => neighbors.has(introducer)) == min(3, neighbors.size)
    expect introducers.count(introducer => across.has(introducer))
      == min(if neighbors.is_empty() { 3 } else { 1 }, across.size)
    expect Set.of(introducers).size == introducers.size
    expect introducers.all(introducer => earlier.has(introducer))
    earlier.push(address)
  }
}

test "the introducer across a split is drawn evenly, even from those that have just come back" {
  var cluster = Cluster(modest, 12)
  cluster.join(3000)
  for address in 0..4 {
    cluster.members[address].side = :b
    cluster.side_b.push(address)
  }

  // Of the four on side B, some fail and some don't. They all come back before side A's nodes.
  failed = cluster.fail_nodes(50)
  expect 0 < failed.count(address => address < 4) < 4
  revived = cluster.revive(100).filter(address => address >= 4)
  for across in 0..4 {
    chosen = revived.count(address => cluster.live_node(address).introducers.has(across))
    expect 320 < chosen < 430
  }
}

// Lists each node's round after each tick of one round.
fn Cluster.clocks_through_round(edit self) -> List<List<Int>> {
  var clocks = List<List<Int>>()
  for _ in 0..ticks_per_round {
    @tick()
    clocks.push(List.filled_by(@members.size, address => @live_node(Size(address)).round()))
  }

  clocks
}

test "a node that comes back knows nothing, and begins its first round at the same tick as before" {
  var cluster = Cluster(modest, 10)
  cluster.join(30)
  first_clocks = cluster.clocks_through_round()
  run_rounds(edit cluster, 25)
  _ = cluster.fail_nodes(100)
  run_rounds(edit cluster, 2)
  for address in cluster.revive(100) {
    expect cluster.contacts_of(address).is_empty()
    expect cluster.live_node(address).estimate() == :not_yet(0)
  }

  expect cluster.clocks_through_round() == first_clocks
}

// The nodes restart in their first rounds, so old and new swaps share partners and round numbers.
test "a reply is late if its swap began before its node failed, however quickly it comes" (
  seed: u32,
  max_delay_ticks: Delay,
  restarts: Few,
) {
  var cluster = Cluster(Settings { ..modest, max_delay_ticks }, seed)
  cluster.join(6)
  for _ in 0..restarts {
    cluster.run_round()
    _ = cluster.fail_nodes(100)
    _ = cluster.revive(100)
  }

  // Every message that's now on its way belongs to an earlier self. Nothing is lost.
  before = cluster.swaps
  earlier_swaps = cluster.swaps_with(:request).size + cluster.swaps_with(:reply).size
  run_rounds(edit cluster, 6)
  expect cluster.swaps.lost_outbound == 0 and cluster.swaps.lost_halfway == 0
  late = cluster.swaps.answered_late - before.answered_late
  expect if max_delay_ticks <= 4 { late == earlier_swaps } else { late >= earlier_swaps }
}

fn Cluster.all_lists(self) -> List<List<(Int, Int)>> {
  List.filled_by(@members.size, holder => with_ages(@contacts_of(Size(holder))))
}

// This notes each list as its node fails, and ages the notes by itself.
test "a revival restores what's left of each node's last list, and changes no other" (
  seed: u32,
  max_age_rounds: Few,
  events: Events,
) {
  keeps_contacts = each(false, true)
  var cluster = Cluster(Settings { ..modest, max_age_rounds, keeps_contacts }, seed)
  var noted = Map<Address, List<(Int, Int)>>()
  start: List<Event> = [:join(6), :join(6), :run(6), :fail_nodes(50), :run(1), :revive(50)]
  for event in start + events + [:revive(100)] {
    before = cluster.all_lists()
    affected = carry_out(edit cluster, event)
    match event {
      :fail_nodes(_) => for address in affected {
        noted[address] = if keeps_contacts { before[address] } else { [] }
      }
      :revive(_) => for address, list in cluster.all_lists() {
        expect list == if affected.has(address) { noted[address] } else { before[address] }
      }
      :run(rounds) => for address in noted.keys() {
        noted[address] = noted[address]
          .map(((contact, age)) => (contact, age + rounds * 10))
          .filter(((_, age)) => age < max_age_rounds * 10)
      }
      else => {}
    }

    // Those that have just joined know nobody, and only a node that's down has a saved list.
    expect cluster.all_lists()[before.size..].all(list => list.is_empty())
    expect cluster.saved.by_owner.all((address, _) => cluster.down.has(address))
  }
}

test "a node that comes back with no contacts left is just as it would be if none were kept" {
  (rounds_up, rounds_down) = each((0, 0), (25, modest.max_age_rounds))
  var clusters =
    [false, true].map(keeps_contacts => Cluster(Settings { ..modest, keeps_contacts }, 11))
  for edit cluster in clusters {
    cluster.join(30)
    run_rounds(edit cluster, rounds_up)
    _ = cluster.fail_nodes(50)
    run_rounds(edit cluster, rounds_down)
    expect cluster.saved.by_owner.is_empty()
    _ = cluster.revive(100)
    run_rounds(edit cluster, 15)
  }

  expect clusters[0].all_lists() == clusters[1].all_lists()
  expect clusters[0].swaps == clusters[1].swaps
}
