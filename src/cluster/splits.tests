import ../helpers { run_rounds }

test "the sides of a split forget each other, and mix again once it heals" {
  var cluster = settled(60, 3)
  expect cluster.split(50) == 30
  cluster.join(10)
  run_rounds(edit cluster, modest.max_age_rounds + 1)
  sides = cluster.members.map(member => member.side)
  expect cluster.count_links((holder, address) => sides[holder] != sides[address]) == 0

  cluster.heal()
  run_rounds(edit cluster, 40)
  expect cluster.count_links((holder, address) => sides[holder] != sides[address]) > 70 * 3
}

test "nodes that join during a split land on both sides" {
  var cluster = Cluster(modest, 4)
  cluster.join(200)
  _ = cluster.split(30)
  cluster.join(100)
  expect 15 < cluster.members[200..].count(member => member.side == :b) < 45
}
