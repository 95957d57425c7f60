import random
import ./contacts { Address, Contact }
import ./helpers { contact, lists_of, with_ages }

const small = Settings {
  ..lists_of(3),
  swap_size: 2,
  max_age_rounds: 10,
  memory_rounds: 2,
  min_repeats: 2,
}

fn message(kind: Kind, from: Address, passed: List<Contact>, round: Int = 0) -> Message {
  Message { kind, from, to: 0, life: 0, round, contacts: passed }
}

fn Node.known(self) -> List<Address> { addresses_of(@list.contacts).sorted() }

// Runs the node to the start of its next round.
fn Node.next_request(edit self, edit rng: random.Rng) -> Message? {
  for _ in 1..ticks_per_round { expect @tick(edit rng) is none }
  @tick(edit rng)
}

// Node 0, which knows 1, 2 and 3, of which 2 is the oldest.
fn full_node(edit rng: random.Rng) -> Node {
  var node = Node(0, small, [], 0)
  _ = node.receive(message(:request, 1, [contact(2, 20), contact(3, 5)]), edit rng)
  expect with_ages(node.list.contacts) == [(1, 3), (2, 23), (3, 8)]
  node
}

test "a swap trades the oldest contact and what was offered for what comes back" (seed: u32) {
  var rng = random.new(seed), node = full_node(edit rng)
  request = node.next_request(edit rng) else panic("no request")
  expect request.to == 2
  expect with_ages(request.contacts) == [(1, 13)] or with_ages(request.contacts) == [(3, 18)]

  reply = message(:reply, 2, [contact(7, 1), contact(8, 2)], request.round)
  expect node.receive(reply, edit rng) is none
  kept = if request.contacts[0].address == 1 { 3 } else { 1 }
  expect node.known() == [kept, 7, 8]
}

test "a request is answered from the list as it was, and replaces what's given" (seed: u32) {
  var rng = random.new(seed), node = full_node(edit rng)
  reply = node.receive(message(:request, 7, [contact(8, 4)], 5), edit rng) else panic("no reply")
  expect reply is Message { kind: :reply, from: 0, to: 7, round: 5, .. }
  expect reply.contacts.size == 2
  expect (node.known() + addresses_of(reply.contacts)).sorted() == [1, 2, 3, 7, 8]
  expect with_ages(node.list.contacts).has((7, 3)) and with_ages(node.list.contacts).has((8, 7))
}

test "a lost swap costs only the partner, and its late reply replaces nothing" (seed: u32) {
  var rng = random.new(seed), node = full_node(edit rng)
  node.is_introduced = true  // Or else it would check in with the partner that it had retired.
  lost = node.next_request(edit rng) else panic("no request")
  expect node.next_request(edit rng)?.to == 3
  expect node.known() == [1, 3]

  passed: List<Contact> = [contact(7, 0), contact(8, 0), contact(9, 0)]
  _ = node.receive(message(:reply, 2, passed, lost.round), edit rng)
  expect node.known() == [1, 3, 7]
}

test "swaps that overlap neither copy an address nor lose one" (seed: u32) {
  var rng = random.new(seed), node = full_node(edit rng)
  request = node.next_request(edit rng) else panic("no request")
  reply = node.receive(message(:request, 7, []), edit rng) else panic("no reply")
  _ = node.receive(message(:reply, 2, [contact(8, 0), contact(9, 0)], request.round), edit rng)
  expect addresses_of(request.contacts + reply.contacts).sorted() == [1, 3]
  expect node.known() == [7, 8, 9]
}

test "a partner that answers is kept if there's room" {
  var rng = random.new(0), node = Node(0, small, [5], 0)
  request = node.next_request(edit rng) else panic("no request")
  _ = node.receive(message(:reply, 5, [], request.round), edit rng)
  expect with_ages(node.list.contacts) == [(5, 3)]
}

test "only an address's owner can renew it" {
  var rng = random.new(0), node = full_node(edit rng)
  _ = node.receive(message(:reply, 1, [contact(2, 0)]), edit rng)
  expect with_ages(node.list.contacts).has((2, 23))
  _ = node.receive(message(:reply, 2, []), edit rng)
  expect with_ages(node.list.contacts).has((2, 3))
}

test "an address that reaches the age limit on its way is dropped" {
  var rng = random.new(0), node = Node(0, small, [], 0)
  _ = node.receive(
    message(:reply, 1, [contact(2, 97), contact(3, 96), contact(4, 1 << 56)]),
    edit rng,
  )
  expect node.known() == [1, 3]
}

test "a node asks its introducer until it answers, at each check-in, and when it knows nobody" {
  var rng = random.new(0), node = Node(0, small, [0, 9], 0), asked_in = List<Int>()
  for round in 1..=42 {
    if round == 4 {
      _ = node.receive(message(each(Kind.all), 9, [], 3), edit rng)
    }

    _ = node.receive(message(:reply, 1, []), edit rng)
    if round == 30 { node.list.remove(1) }
    if node.next_request(edit rng)?.to == 9 { asked_in.push(round) }
  }

  // In round 4 the introducer has just answered, and is asked as the oldest contact.
  // In round 30 it starts over, and this time gets no answer.
  expect asked_in == [1, 2, 3, 4, 20, 30, 31, 32, 33, 34, 35, 36, 37, 38, 40]
}

test "a new node gives up on an introducer that never answers" {
  var rng = random.new(0), node = Node(0, small, [9], 0)
  for round in 1..=12 {
    _ = node.receive(message(:reply, 1, []), edit rng)
    expect node.next_request(edit rng)?.to == if round < 10 { 9 } else { 1 }
  }
}

test "a node has an estimate only once it has warmed up, and while it remembers enough repeats" {
  var rng = random.new(0), node = Node(0, small, [], 0)
  for _ in 0..=pause_rounds {
    _ = node.receive(message(:reply, 1, [contact(2, 0)]), edit rng)
    _ = node.receive(message(:reply, 1, [contact(2, 0)]), edit rng)
    expect node.estimate() == :not_yet(0)
    _ = node.next_request(edit rng)
  }

  // Neither the sender nor the node itself is a sighting.
  for _ in 0..2 {
    _ = node.receive(message(:reply, 1, [contact(0, 0), contact(2, 0)]), edit rng)
  }

  expect node.estimate() == :not_yet(1)
  _ = node.receive(message(:reply, 1, [contact(2, 0)]), edit rng)
  for _ in 0..2 { _ = node.next_request(edit rng) }
  expect node.estimate() == :about(2)
  _ = node.next_request(edit rng)
  expect node.estimate() == :not_yet(0)
}

test "samples are drawn evenly from the list" {
  var rng = random.new(0), node = full_node(edit rng)
  expect Node(0, small, [9], 0).sample(edit rng) is none
  samples = List.filled_by(3000, _ => node.sample(edit rng))
  for address in 1..=3 {
    expect 900 < samples.count(sample => sample == address) < 1100
  }
}

test "a late reply doesn't cost its sender the place that it has" (seed: u32) {
  var rng = random.new(seed), node = full_node(edit rng)
  late = node.next_request(edit rng) else panic("no request")

  // The partner calls, which keeps it in the list when its swap is given up.
  _ = node.receive(message(:request, 2, []), edit rng)
  _ = node.next_request(edit rng)
  _ = node.receive(message(:reply, 2, [contact(7, 0)], late.round), edit rng)
  expect node.known() == [1, 2, 3]
  expect with_ages(node.list.contacts).has((2, 3))
}

test "a late reply isn't taken for the answer to a newer swap with the same partner" (seed: u32) {
  // A new node asks its introducer in each round, until it answers.
  var rng = random.new(seed), node = Node(0, small, [9], 0)
  _ = node.receive(message(:request, 1, [contact(2, 20), contact(3, 5)]), edit rng)
  first = node.next_request(edit rng) else panic("no request")
  second = node.next_request(edit rng) else panic("no request")
  expect first.to == 9 and second.to == 9

  _ = node.receive(message(:reply, 9, [contact(7, 0)], first.round), edit rng)
  expect node.known() == [1, 2, 3]

  // The newer swap still stands, but only for its partner, and only once.
  _ = node.receive(message(:reply, 5, [contact(7, 0)], second.round), edit rng)
  expect node.known() == [1, 2, 3]
  _ = node.receive(message(:reply, 9, [contact(8, 0)], second.round), edit rng)
  traded = [1, 2, 3, 8].filter(address => address != second.contacts[0].address)
  expect node.known() == traded
  expect node.pending is none
}

test "a reply to an earlier life isn't taken for an answer, though its partner and round match" (
  seed: u32,
) {
  var rng = random.new(seed), node = Node(0, small, [9], 0, life: 1)
  _ = node.receive(message(:request, 1, [contact(2, 20), contact(3, 5)]), edit rng)
  request = node.next_request(edit rng) else panic("no request")
  expect request is Message { to: 9, life: 1, round: 1, .. }

  reply = message(:reply, 9, [contact(7, 0)], request.round)
  _ = node.receive(reply, edit rng)
  expect node.known() == [1, 2, 3] and node.pending is not none

  _ = node.receive(Message { ..reply, life: 1 }, edit rng)
  expect node.known().has(7) and node.pending is none
}

test "a reply names the life of the node that asked, and not of the one that answers" {
  var rng = random.new(0), node = Node(0, small, [], 0, life: 1)
  request = Message { ..message(:request, 7, []), life: 4 }
  expect node.receive(request, edit rng)?.life == 4
}

test "a partner that has been heard from isn't retired, though its reply is lost" {
  var rng = random.new(0), node = full_node(edit rng)
  request = node.next_request(edit rng) else panic("no request")
  expect request.to == 2

  // The message is for round 0, so as a reply it doesn't answer this swap.
  caller = each(1, 2)
  _ = node.receive(message(each(Kind.all), caller, []), edit rng)
  _ = node.next_request(edit rng)
  expect node.known() == if caller == 2 { [1, 2, 3] } else { [1, 3] }
}

test "nodes that joined together each check in once in 20 rounds, and at different times" {
  var rng = random.new(0), checked_in = List<Int>()
  for address in 100..120 {
    var node = Node(address, small, [9], 0), asked_in = List<Int>()
    for round in 1..50 {
      _ = node.receive(message(:reply, 1, []), edit rng)
      if node.next_request(edit rng)?.to == 9 and round >= 10 { asked_in.push(round) }
    }

    expect asked_in is [first, second] and second == first + 20
    checked_in.push(asked_in[0])
  }

  expect Set.of(checked_in).size == 20
}

test "an address that reaches the age limit on its way is no sighting, but one that doesn't fit is" {
  var rng = random.new(0), node = Node(0, small, [], 0)
  for _ in 0..=pause_rounds {
    _ = node.receive(message(:reply, 1, []), edit rng)
    _ = node.next_request(edit rng)
  }

  passed: List<Contact> = [
    contact(2, 97),
    contact(3, 96),
    contact(4, 0),
    contact(5, 0),
    contact(6, 0),
  ]
  _ = node.receive(message(each(Kind.all), 1, passed), edit rng)
  expect node.sightings.addresses() == [3, 4, 5, 6]
}

test "a node that's checking in, or knows nobody, asks each of its introducers as often" {
  var rng = random.new(0), node = Node(0, small, [7, 8, 9], 0)
  is_alone = each(true, false)
  var asked = List<Address?>()
  for round in 1..=6000 {
    if not is_alone { _ = node.receive(message(:reply, 1, []), edit rng) }
    request = node.next_request(edit rng)
    if (round % 20 == 0) != is_alone { asked.push(request?.to) }
  }

  for introducer in 7..=9 {
    expect asked.size / 4 < asked.count(address => address == introducer) < asked.size * 5 / 12
  }
}

// Lets a swap with a listed partner end in silence, and leaves no other swap waiting.
fn Node.lose_contact(edit self, partner: Address, edit rng: random.Rng) {
  _ = @receive(message(:reply, partner, []), edit rng)
  @pending = Swap { partner, round: @round(), given: [] }
  _ = @next_request(edit rng)
  @pending = none
}

test "a node remembers the last three that it retired for silence, other than introducers" {
  var rng = random.new(0), node = Node(0, small, [9], 0)
  steps: List<(Address, List<Address>)> = [
    (1, [1]),
    (9, [1]),
    (2, [1, 2]),
    (3, [1, 2, 3]),
    (2, [1, 3, 2]),
    (2, [1, 3, 2]),
    (4, [3, 2, 4]),
    (3, [2, 4, 3]),
  ]
  for (partner, remembered) in steps {
    node.lose_contact(partner, edit rng)
    expect node.former_contacts == remembered and node.known().is_empty()
  }

  // Check-ins that get no answer take nobody off the list, and an answer forgets nobody.
  for _ in 0..30 {
    expect node.next_request(edit rng) is some(request) and request.contacts.is_empty()
    expect node.former_contacts == [2, 4, 3] and node.known().is_empty()
  }

  _ = node.receive(message(each(Kind.all), 2, []), edit rng)
  expect node.former_contacts == [2, 4, 3] and node.known() == [2]
}

test "a silent partner that reaches the age limit first isn't a former contact" {
  // At an age of 77 it reaches the limit of 100 just as its swap is given up.
  age: Size = each(76, 77)
  var rng = random.new(0), node = Node(0, small, [], 0)
  _ = node.receive(message(:reply, 1, [contact(2, age)]), edit rng)
  expect node.next_request(edit rng)?.to == 2
  _ = node.next_request(edit rng)
  expect node.known() == [1]
  expect node.former_contacts.has(2) == (age == 76)
}

test "a node draws evenly from its introducers, if it has any, and its former contacts" {
  introducers: List<Address> = if each(true, false) { [8, 9] } else { [] }
  is_alone = each(true, false)
  var rng = random.new(0), node = Node(0, small, introducers, 0), asked = List<Address?>()
  for partner in 2..=4 { node.lose_contact(partner, edit rng) }
  for round in 4..=20_000 {
    if not is_alone { _ = node.receive(message(:reply, 1, []), edit rng) }
    request = node.next_request(edit rng)
    if is_alone or round % 20 == 0 { asked.push(request?.to) }
  }

  known = introducers + [2, 3, 4]
  expect asked.all(address => address is some(one) and known.has(one))
  for one in known {
    expect 80 < asked.count(address => address == one) * known.size * 100 / asked.size < 120
  }
}

test "hearing from a former contact ends the early check-ins" {
  var rng = random.new(0), node = full_node(edit rng)
  expect node.next_request(edit rng)?.to == 2
  for _ in 0..3 { expect node.next_request(edit rng)?.to == 2 }
  expect node.known() == [1, 3]

  _ = node.receive(message(each(Kind.all), 2, []), edit rng)
  expect node.next_request(edit rng)?.to == 3
}

test "a node that starts over checks in until it hears from an introducer or a former contact" {
  var rng = random.new(0), node = Node(0, small, [9], 0)
  for _ in 1..=24 {
    _ = node.receive(message(:reply, 9, []), edit rng)
    _ = node.next_request(edit rng)
  }

  // Its last contact is retired as round 25 begins. Then node 1 calls, but that isn't enough.
  node.list.remove(9)
  node.lose_contact(2, edit rng)
  heard: Address = each(2, 9)
  for round in 26..=33 {
    if round == 29 { _ = node.receive(message(:request, heard, []), edit rng) }
    _ = node.receive(message(:reply, 1, []), edit rng)
    node.list.remove(heard)  // So only a check-in can go to it.
    expect (node.next_request(edit rng)?.to == 1) == (round >= 29)
  }
}

test "a node starts over if its last contact reaches the age limit just as the round begins" {
  age: Size = each(89, 90)
  var rng = random.new(0), node = Node(0, small, [], 0)
  for _ in 0..12 {
    _ = node.receive(message(:reply, 1, []), edit rng)
    _ = node.next_request(edit rng)
  }

  node.list.remove(1)
  node.list.merge([contact(2, age)], [])
  _ = node.next_request(edit rng)
  _ = node.receive(message(:request, 1, [contact(3, 0)]), edit rng)
  expect node.sightings.addresses().is_empty() == (age == 90)
}

type Rounds = Int where 1 <= it <= 14
type Spell = silent(Rounds) | called(Rounds)
type Spells = List<Spell> where it.size <= 8

test "a node sights all that it's passed, except for nine rounds from an empty list or a silence" (
  seed: u32,
  memory_rounds: Rounds,
  spells: Spells,
) {
  var rng = random.new(seed), node = Node(0, Settings { ..small, memory_rounds }, [9], 0)
  var round = 0, paused_in = 1, last_called = 0, sighted = List<Sighting>()
  for spell in spells + [:called(12)] {
    :silent(rounds) | :called(rounds) = spell
    for _ in 0..rounds {
      _ = node.next_request(edit rng)
      round += 1
      if node.known().is_empty() or last_called < round - 5 { paused_in = round }
      if spell is :called(_) {
        last_called = round
        address = rng.between(2, 5)
        _ = node.receive(message(:request, 1, [contact(address, 0)]), edit rng)
        if round > paused_in + 8 { sighted.push(Sighting { address, round }) }
      }

      sighted.retain(sighting => sighting.round >= round - memory_rounds)
      expect node.sightings.seen.map(sighting => sighting) == sighted
    }
  }
}

type Phase = Int where 0 <= it <= 9
type Gap = Int where 1 <= it <= 90
type Gaps = List<Gap> where it.size <= 12

// Its list is too long to run out, so it never starts over.
fn well_connected(introducers: [Address], phase: Phase) -> Node {
  roomy = Settings { ..small, list_limit: 200, max_age_rounds: 1000, memory_rounds: 1000 }
  var node = Node(0, roomy, introducers, phase)
  node.list.merge(List.filled_by(150, at => contact(Size(100 + at), 0)), [])
  node
}

// This notes the tick of each message, and looks back over the notes as each round begins.
test "a node sights all that it's passed, except in the nine rounds after five without a message" (
  seed: u32,
  phase: Phase,
  gaps: Gaps,
) {
  var rng = random.new(seed), node = well_connected([9], phase)
  var now: Int = phase, heard_at = List<Int>(), counts_from = 10, sighted = List<Sighting>()
  for gap in gaps + List.filled(12, Gap(10)) {
    for _ in 0..gap {
      _ = node.tick(edit rng)
      now += 1

      // Its first whole round begins at tick 10.
      if now % 10 == 0 and now >= 60 and not heard_at.any(tick => now - 50 <= tick < now) {
        counts_from = now / 10 + 9
      }
    }

    // A reply to round 0 is late, and a message counts even if it passes nothing.
    passed = List.filled(rng.below(3), contact(2, 0))
    _ = node.receive(message(Kind.all[rng.below(2)], 1, passed), edit rng)
    heard_at.push(now)
    if now / 10 >= counts_from {
      sighted += passed.map(one => Sighting { address: one.address, round: now / 10 })
    }

    expect node.sightings.seen.map(sighting => sighting) == sighted
  }
}

test "a silence doesn't bring back the early check-ins" {
  var rng = random.new(0), node = well_connected([9], 0), asked_in = List<Int>()
  for round in 1..=45 {
    // Neither its introducer nor its former contacts are on its list.
    request = node.next_request(edit rng) else panic("no request")
    if not node.list.has(request.to) { asked_in.push(round) }
  }

  expect asked_in == [1, 2, 3, 4, 5, 6, 7, 8, 9, 20, 40]
}

test "a node swaps from a list that it reloaded, but still checks in early and warms up" (
  seed: u32,
) {
  var rng = random.new(seed), node = Node(0, small, [9], 0, life: 1)
  node.reload(full_node(edit rng).list)
  expect with_ages(node.list.contacts) == [(1, 3), (2, 23), (3, 8)]

  check_in = node.next_request(edit rng) else panic("no request")
  expect check_in.to == 9 and check_in.contacts is [offered] and node.list.has(offered.address)
  _ = node.receive(Message { ..message(:reply, 9, [], check_in.round), life: 1 }, edit rng)
  expect node.next_request(edit rng)?.to == 2

  for round in 2..=10 {
    _ = node.receive(message(:reply, 1, [contact(5, 0)]), edit rng)
    expect node.sightings.addresses().is_empty() == (round < 10)
    _ = node.next_request(edit rng)
  }
}
