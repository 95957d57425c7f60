import ../helpers { Event, Few, carry_out, run_rounds, with_ages }

test "a share of the nodes that are down comes back, and none that was replaced" (
  seed: u32,
  shares: [Percent; 3],
) {
  var cluster = Cluster(modest, seed), down = List<Address>(), replaced = List<Address>()
  cluster.join(20)
  for share in shares {
    down += cluster.fail_nodes(50)
    replaced += cluster.replace(cluster.live.size / 3)
    revived = cluster.revive(share)
    expect revived.size == down.size * share / 100 and revived.is_sorted()
    expect revived.all(address => down.has(address) and not cluster.is_newcomer(address))
    down.retain(address => not revived.has(address))
    for address in 0..cluster.members.size {
      is_dead = down.has(address) or replaced.has(address)
      expect cluster.is_live(address) != is_dead
      expect cluster.live.count(other => other == address) == if is_dead { 0 } else { 1 }
    }
  }
}

test "nodes that failed early and late are as likely to come back" {
  var cluster = Cluster(modest, 9)
  cluster.join(1000)
  early = Set.of(cluster.fail_nodes(50))
  _ = cluster.fail_nodes(100)
  revived = cluster.revive(40)
  expect 160 < revived.count(address => early.has(address)) < 240
  expect 160 < revived.count(address => address < 500) < 240
}

test "a node that comes back keeps its side, and is introduced to each side that has live nodes" (
  seed: u32,
  share_on_b: Percent,
  failing: Percent,
) {
  var cluster = Cluster(modest, seed)
  cluster.join(10)
  _ = cluster.split(50)
  down_before = cluster.fail_nodes(20)
  cluster.heal()
  _ = cluster.split(share_on_b)
  _ = cluster.fail_nodes(failing)
  sides = cluster.members.map(member => member.side)
  var earlier = copy cluster.live
  for address in cluster.revive(100) {
    expect cluster.members[address].side
      == if down_before.has(address) { :a } else { sides[address] }
    neighbors = earlier.filter(other => sides[other] == sides[address])
    across = earlier.filter(other => sides[other] != sides[address])
    introducers = cluster.live_node(address).introducers
    expect introducers.count(introducer => neighbors.has(introducer)) == min(3, neighbors.size)
    expect introducers.count(introducer => across.has(introducer))
      == min(if neighbors.is_empty() { 3 } else { 1 }, across.size)
    expect Set.of(introducers).size == introducers.size
    expect introducers.all(introducer => earlier.has(introducer))
    earlier.push(address)
  }
}

test "the introducer across a split is drawn evenly, even from those that have just come back" {
  var cluster = Cluster(modest, 12)
  cluster.join(3000)
  for address in 0..4 {
    cluster.members[address].side = :b
    cluster.side_b.push(address)
  }

  // Of the four on side B, some fail and some don't. They all come back before side A's nodes.
  failed = cluster.fail_nodes(50)
  expect 0 < failed.count(address => address < 4) < 4
  revived = cluster.revive(100).filter(address => address >= 4)
  for across in 0..4 {
    chosen = revived.count(address => cluster.live_node(address).introducers.has(across))
    expect 320 < chosen < 430
  }
}

// Lists each node's round after each tick of one round.
fn Cluster.clocks_through_round(edit self) -> List<List<Int>> {
  var clocks = List<List<Int>>()
  for _ in 0..ticks_per_round {
    @tick()
    clocks.push(List.filled_by(@members.size, address => @live_node(Size(address)).round()))
  }

  clocks
}

test "a node that comes back knows nothing, and begins its first round at the same tick as before" {
  var cluster = Cluster(modest, 10)
  cluster.join(30)
  first_clocks = cluster.clocks_through_round()
  run_rounds(edit cluster, 25)
  _ = cluster.fail_nodes(100)
  run_rounds(edit cluster, 2)
  for address in cluster.revive(100) {
    expect cluster.contacts_of(address).is_empty()
    expect cluster.live_node(address).estimate() == :not_yet(0)
  }

  expect cluster.clocks_through_round() == first_clocks
}

// The nodes restart in their first rounds, so old and new swaps share partners and round numbers.
test "a reply is late if its swap began before its node failed, however quickly it comes" (
  seed: u32,
  max_delay_ticks: Delay,
  restarts: Few,
) {
  var cluster = Cluster(Settings { ..modest, max_delay_ticks }, seed)
  cluster.join(6)
  for _ in 0..restarts {
    cluster.run_round()
    _ = cluster.fail_nodes(100)
    _ = cluster.revive(100)
  }

  // Every message that's now on its way belongs to an earlier self. Nothing is lost.
  before = cluster.swaps
  earlier_swaps = cluster.swaps_with(:request).size + cluster.swaps_with(:reply).size
  run_rounds(edit cluster, 6)
  expect cluster.swaps.lost_outbound == 0 and cluster.swaps.lost_halfway == 0
  late = cluster.swaps.answered_late - before.answered_late
  expect if max_delay_ticks <= 4 { late == earlier_swaps } else { late >= earlier_swaps }
}

fn Cluster.all_lists(self) -> List<List<(Int, Int)>> {
  List.filled_by(@members.size, holder => with_ages(@contacts_of(Size(holder))))
}

// This notes each list as its node fails, and ages the notes by itself.
test "a revival restores what's left of each node's last list, and changes no other" (
  seed: u32,
  max_age_rounds: Few,
  events: Events,
) {
  keeps_contacts = each(false, true)
  var cluster = Cluster(Settings { ..modest, max_age_rounds, keeps_contacts }, seed)
  var noted = Map<Address, List<(Int, Int)>>()
  start: List<Event> = [:join(6), :join(6), :run(6), :fail_nodes(50), :run(1), :revive(50)]
  for event in start + events + [:revive(100)] {
    before = cluster.all_lists()
    affected = carry_out(edit cluster, event)
    match event {
      :fail_nodes(_) => for address in affected {
        noted[address] = if keeps_contacts { before[address] } else { [] }
      }
      :revive(_) => for address, list in cluster.all_lists() {
        expect list == if affected.has(address) { noted[address] } else { before[address] }
      }
      :run(rounds) => for address in noted.keys() {
        noted[address] = noted[address]
          .map(((contact, age)) => (contact, age + rounds * 10))
          .filter(((_, age)) => age < max_age_rounds * 10)
      }
      else => {}
    }

    // Those that have just joined know nobody, and only a node that's down has a saved list.
    expect cluster.all_lists()[before.size..].all(list => list.is_empty())
    expect cluster.saved.by_owner.all((address, _) => cluster.down.has(address))
  }
}

test "a node that comes back with no contacts left is just as it would be if none were kept" {
  (rounds_up, rounds_down) = each((0, 0), (25, modest.max_age_rounds))
  var clusters =
    [false, true].map(keeps_contacts => Cluster(Settings { ..modest, keeps_contacts }, 11))
  for edit cluster in clusters {
    cluster.join(30)
    run_rounds(edit cluster, rounds_up)
    _ = cluster.fail_nodes(50)
    run_rounds(edit cluster, rounds_down)
    expect cluster.saved.by_owner.is_empty()
    _ = cluster.revive(100)
    run_rounds(edit cluster, 15)
  }

  expect clusters[0].all_lists() == clusters[1].all_lists()
  expect clusters[0].swaps == clusters[1].swaps
}
