import ../helpers { run_rounds }
import ../node { Kind }

// This watches the network, and times each swap by the true clock.
test "a swap is answered only if its reply arrives less than a round after its request left" (
  seed: u32,
  max_delay_ticks: Delay,
) {
  var cluster = Cluster(Settings { ..modest, max_delay_ticks }, seed)
  var began_at = Map<(Address, Int), Int>(), times_taken = List<Int>()
  cluster.join(8)
  for now in 1..=120 {
    replying = cluster.swaps_with(:reply)
    cluster.tick()
    for asked in cluster.swaps_with(:request) { _ = began_at.get_or_insert(asked, now) }
    still_replying = cluster.swaps_with(:reply)
    for ended in replying.filter(one => not still_replying.has(one)) {
      times_taken.push(now - (began_at.get(ended) else panic("a reply had no request")))
    }

    expect cluster.swaps.answered == times_taken.count(ticks => ticks < ticks_per_round)
    expect cluster.swaps.answered_late == times_taken.count(ticks => ticks >= ticks_per_round)
  }
}

test "lists fill up, and stay nearly full when many swaps are lost halfway" {
  var cluster = settled(60, 1)
  expect cluster.count_links((_, _) => true) >= 60 * 7
  expect cluster.swaps.lost_outbound == 0 and cluster.swaps.lost_halfway == 0

  cluster.set_loss(30)
  run_rounds(edit cluster, 40)
  expect cluster.count_links((_, _) => true) >= 60 * 7
  expect 400 < cluster.swaps.lost_halfway < 600  // It should be near 60 * 40 * 0.7 * 0.3.
}

test "a message arrives only if its recipient is live, and by then on its sender's side" {
  kind = each(Kind.all)
  sides = [each(Side.all), each(Side.all)]
  is_sender_live = each(true, false)
  is_recipient_live = each(true, false)

  // The two start out together or apart, and only move to their sides once the message is sent.
  var cluster = Cluster(Settings { ..modest, max_delay_ticks: 1 }, 1)
  cluster.join(3)
  cluster.members[1].side = each(Side.all)
  cluster.send(Message {
    kind,
    from: 0,
    to: 1,
    life: 0,
    round: 0,
    contacts: [Contact { address: 2, age: 5 }],
  })

  for address, side in sides { cluster.members[address].side = side }
  if not is_sender_live { cluster.members[0].node = none }
  if not is_recipient_live { cluster.members[1].node = none }
  cluster.live = cluster.live.filter(address => cluster.is_live(address))
  cluster.tick()

  arrives = sides[0] == sides[1] and is_recipient_live
  learned = cluster.contacts_of(1).map(contact => contact.address).sorted()
  expect if arrives { learned == [0, 2] } else { learned.is_empty() }
  expect (cluster.swaps.answered, cluster.swaps.lost_outbound, cluster.swaps.lost_halfway)
    == match (kind, arrives) {
      (:request, true) => (0, 0, 0)
      (:reply, true) => (1, 0, 0)
      (:request, false) => (0, 1, 0)
      (:reply, false) => (0, 0, 1)
    }
}

test "nodes start their rounds at different ticks" {
  var cluster = Cluster(modest, 5)
  cluster.join(1000)
  for _ in 0..ticks_per_round {
    before = cluster.swaps.started
    cluster.tick()
    expect 60 < cluster.swaps.started - before < 140
  }

  // The first node has no introducer, and may have had nobody to ask.
  expect 999 <= cluster.swaps.started <= 1000
}
