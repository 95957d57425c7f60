import ../helpers { Few, run_rounds }

test "the dead are gone from every list by the age limit" {
  var cluster = settled(60, 2)
  expect cluster.fail_nodes(75).size == 45
  expect cluster.count_links((_, address) => not cluster.is_live(address)) > 0
  run_rounds(edit cluster, modest.max_age_rounds)
  expect cluster.count_links((_, address) => not cluster.is_live(address)) == 0
}

test "a new node gets three live introducers if there are that many, and the first one's side" (
  seed: u32,
  founders: Few,
  share_on_b: Percent,
  failing: Percent,
) {
  var cluster = Cluster(modest, seed)
  cluster.join(founders)
  _ = cluster.split(share_on_b)
  _ = cluster.fail_nodes(failing)
  cluster.join(8)
  expect cluster.members.size == founders + 8
  for address in founders..founders + 8 {
    joined = cluster.members[address].node else panic("a new node is dead")
    earlier = cluster.live.filter(other => other < address)
    expect joined.introducers.size == min(3, earlier.size)
    expect Set.of(joined.introducers).size == joined.introducers.size
    expect joined.introducers.all(introducer => earlier.has(introducer))
    expect cluster.members[address].side
      == (joined.introducers.first().map(first => cluster.members[first].side) else Side.a)
  }
}

test "old and new nodes are as likely to fail, to be put on side B and to be introducers" {
  var cluster = Cluster(modest, 6)
  cluster.join(1000)
  _ = cluster.split(40)
  expect 160 < cluster.members[..500].count(member => member.side == :b) < 240
  expect 160 < cluster.fail_nodes(40).count(address => address < 500) < 240

  cluster.join(100)
  introducers = cluster.members[1000..].flat_map(member => member.node?.introducers else [])
  expect 100 < introducers.count(address => address < 500) < 180
}

test "replaced nodes all fail before as many new ones join, even during a split" (
  seed: u32,
  share: Percent,
) {
  var cluster = settled(12, seed)
  _ = cluster.split(50)
  count = 12 * share / 100
  replaced = cluster.replace(count)
  expect replaced.size == count
  expect cluster.live.size == 12 and cluster.members.size == 12 + count
  for address in 0..12 { expect cluster.is_live(address) != replaced.has(address) }
  for address in 12..12 + count {
    introducers = cluster.live_node(address).introducers
    expect introducers.size == min(3, address - count)
    expect introducers.all(introducer => cluster.is_live(introducer))
    expect cluster.members[address].side
      == (introducers.first().map(first => cluster.members[first].side) else Side.a)
  }
}

test "old and new nodes are as likely to be replaced" {
  var cluster = Cluster(modest, 7)
  cluster.join(1000)
  _ = cluster.replace(500)
  expect 160 < cluster.replace(400).count(address => address < 1000) < 240
}

test "a node that churn brought in is a newcomer for ten rounds, and one that joined never is" {
  var cluster = settled(20, 8)
  _ = cluster.replace(15)
  cluster.join(5)
  for rounds_run in 0..=12 {
    for address in cluster.live {
      expect cluster.is_newcomer(address) == (20 <= address < 35 and rounds_run < 10)
    }

    cluster.run_round()
  }
}
