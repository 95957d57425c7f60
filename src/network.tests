import random
import ./node { Message }

type Delay = Int where 1 <= it <= 30

fn sent_at(tick: Int) -> Message {
  Message { kind: :request, from: 0, to: 1, life: 0, round: tick, contacts: [] }
}

test "a message that isn't lost arrives once, within the longest delay" (
  seed: u32,
  max_delay: Delay,
  loss: Percent,
) {
  var rng = random.new(seed), network = Network(max_delay)
  var accepted = List<Int>(), arrived = List<Int>()
  network.loss = loss
  for now in 0..50 + max_delay {
    if now < 50 and network.send(sent_at(now), edit rng) { accepted.push(now) }
    for message in network.tick(edit rng) {
      expect 1 <= now + 1 - message.round <= max_delay
      arrived.push(message.round)
    }

    var in_flight = 0
    network.each_in_flight(_ => { in_flight += 1 })
    expect in_flight == accepted.size - arrived.size
  }

  expect arrived.sorted() == accepted
}

fn lost_of_10_000(loss: Percent) -> Int {
  var rng = random.new(1), network = Network(3)
  network.loss = loss
  List.filled_by(10_000, _ => network.send(sent_at(0), edit rng)).count(is_sent => not is_sent)
}

test "the share that's lost is the one that was set" {
  expect lost_of_10_000(0) == 0
  expect 1900 < lost_of_10_000(20) < 2100
  expect lost_of_10_000(100) == 10_000
}

test "each delay is as likely, and messages that arrive together are reordered" {
  var rng = random.new(1), network = Network(3)
  for number in 0..3000 {
    _ = network.send(Message { ..sent_at(0), to: number }, edit rng)
  }

  for _ in 0..3 {
    arrived = network.tick(edit rng).map(message => message.to)
    expect 900 < arrived.size < 1100
    expect not arrived.is_sorted()
  }
}
