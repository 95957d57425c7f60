// The rules that each node follows. A node reacts to two things, a tick of its own clock and a
// message, and answers each with at most one message. It never needs to know another node's time.
import random
import ./contacts { Address, Contact, ContactList }
import ./numbers { Positive }
import ./sightings { Estimate, Sighting, Sightings }

// A node starts one swap in each round.
pub const ticks_per_round = 10

// Once in this many rounds, a node swaps with an introducer or a former contact in place of its
// oldest contact. Nothing else would bring two sides together once they had retired each other's
// addresses.
pub const check_in_rounds = 20

// A contact that fell silent may only be out of reach, and by the time that it's back the node's
// introducers may all have failed. So a node remembers the last few.
const max_former_contacts = 3

// A node that's new, or has started over, checks in for up to this many rounds, until it's
// answered.
const early_check_in_rounds = 9

// While lists fill up they hold copies of their neighbors', and those would pass for the repeats of
// a tiny cluster. So a node that's new, or has started over, counts no sightings for this long.
const pause_rounds = 9

// An outage drains lists long before it empties them. So a node that has heard nothing for this
// many whole rounds pauses its sightings too, though it doesn't start over.
const max_silent_rounds = 5

// The claims below have a bare 3 for the most former contacts, 5 for the rounds of silence, and 8
// for the rounds of a pause that follow its first. They take those from NOTES.md and not from these
// constants, so that a slip in a constant fails a proof.

pub data Settings {
  list_limit: Positive,
  swap_size: Positive,
  max_age_rounds: Positive,
  memory_rounds: Positive,
  min_repeats: Positive,
  max_delay_ticks: Positive,     // The network delivers a message within this time, or not at all.
  keeps_contacts: Bool = false,  // whether a node that comes back reloads its list
}

fn Settings.max_age_ticks(self) -> Size { @max_age_rounds * ticks_per_round }

// Says whether an address that's sent at this age is still under the age limit when it arrives.
pub fn Settings.survives_trip(self, age: Size) -> Bool { age < @max_age_ticks() - @max_delay_ticks }

// A sender's own address goes at age 0, so if that doesn't survive the trip, no address does.
pub fn Settings.sender_survives_trip(self) -> Bool { @survives_trip(0) }

pub type Kind = request | reply

// A message also stands for its sender's own address, at age 0. `round` is the round in which the
// swap began, by the clock of the node that began it, and `life` is the life that it was in.
pub data Message {
  kind: Kind,
  from: Address,
  to: Address,
  life: Size,
  round: Int,
  contacts: List<Contact>,
  sent_at: ProofOnly<Int> = proof_only(0),  // The network sets this to the true tick.
}

// A swap that's waiting for its reply.
data Swap { partner: Address, round: Int, given: List<Address>, is_partner_silent: Bool = true }

pub type Node {
  pub readonly settings: Settings,
  pub readonly life: Size,  // how many times it has come back, counting its rounds afresh each time
  pub readonly list: ContactList,
  pub readonly introducers: List<Address>,
  former_contacts: List<Address>,  // those retired for silence, with the latest last
  fresh_start_round: Size,  // 1, or the last round in which it started over
  is_introduced: Bool,  // whether it has heard from an introducer or former contact since
  last_heard_round: Size,  // 0, or the round in which the latest message came
  pause_round: Size,  // the round that began the latest pause in sightings, whatever caused it
  sightings: Sightings,
  ticks: Size,
  pending: Swap?,
}
  claim @list.limit == @settings.list_limit
  claim @list.max_age == @settings.max_age_rounds * ticks_per_round
  claim every sighting in @sightings.seen.items() { sighting.address != @list.owner }
  claim every sighting in @sightings.seen.items() { sighting.round <= @ticks / ticks_per_round }
  // It has no sighting from the round that began its latest pause, or from the eight after it.
  claim every sighting in @sightings.seen.items() {
    sighting.round < @pause_round or sighting.round > @pause_round + 8
  }
  // A new pause never cuts an earlier one short, and each fresh start has had one.
  claim @fresh_start_round <= @pause_round <= max(@ticks / ticks_per_round, 1)
  claim @former_contacts.size <= 3 and @former_contacts.all_distinct(address => address)
  claim every former in @former_contacts { former != @list.owner and not @introducers.has(former) }
  claim every method {
    @list.owner == old @list.owner
      and @settings == old @settings
      and @life == old @life
      and @introducers == old @introducers
  }

// Says that `contact` is one of `originals`, made older by exactly `ticks`.
spec fn is_aged_copy(contact: Contact, originals: [Contact], ticks: Int) -> Bool {
  any original in originals {
    contact.address == original.address
      and contact.age == original.age + ticks
      and contact.given_at == original.given_at
  }
}

spec fn is_at_least(listed: [Contact], address: Address, age: Int) -> Bool {
  every contact in listed {
    if contact.address == address { contact.age >= age }
  }
}

spec fn answers(message: Message, pending: Swap?, life: Size) -> Bool {
  message.kind == :reply
    and message.life == life
    and pending is some(swap)
    and swap.partner == message.from
    and swap.round == message.round
}

spec fn silent_partner(pending: Swap?) -> Address? {
  if pending is some(swap) and swap.is_partner_silent { swap.partner } else { none }
}

spec fn sightings_in(
  passed: [Address],
  owner: Address,
  round: Int,
  pause_round: Int,
) -> [Sighting] {
  if round <= pause_round + 8 { return [] }
  passed.filter(address => address != owner).map(address => Sighting { address, round })
}

// `phase` is how far the node's clock is into its first round.
pub fn Node.new(
  address: Address,
  settings: Settings,
  introducers: [Address],
  phase: Size,
  life: Size = 0,
) -> Node {
  require phase < ticks_per_round
  claim result.list.owner == address and result.list.contacts.is_empty()
  claim result.settings == settings and result.sightings.seen.is_empty()
  claim result.former_contacts.is_empty()
    and result.fresh_start_round == 1
    and not result.is_introduced
  claim result.life == life and result.ticks == phase and result.pending is none
  claim if not introducers.has(address) { result.introducers == introducers }
  claim result.last_heard_round == 0 and result.pause_round == 1

  Node {
    settings,
    life,
    list: ContactList(address, settings.list_limit, settings.max_age_ticks()),
    introducers: introducers.filter(introducer => introducer != address),
    former_contacts: [],
    fresh_start_round: 1,
    is_introduced: false,
    last_heard_round: 0,
    pause_round: 1,
    sightings: Sightings(),
    ticks: phase,
    pending: none,
  }
}

// Gives a node that has just come back the list that it saved, and nothing else.
pub fn Node.reload(edit self, take list: ContactList) {
  require list.owner == @list.owner and list.limit == @list.limit and list.max_age == @list.max_age
  claim identical(self, Node { ..old self, list: old list })

  @list = list
}

// Returns a random partner for a gossip protocol, or none if the node knows nobody.
pub fn Node.sample(self, edit rng: random.Rng) -> Address? { rng.choice(@list.contacts)?.address }

pub fn Node.estimate(self) -> Estimate {
  claim (result is :not_yet(_))
    == (sightings.repeats_in(@sightings.addresses()) < @settings.min_repeats)
  claim if result is :about(nodes) {
    sightings.is_best_guess(nodes - 1, @sightings.addresses())
      and sightings.is_above_sighted(nodes, @sightings.addresses())
  }

  sightings.estimate(@sightings.addresses(), @settings.min_repeats)
}

pub fn Node.round(self) -> Int {
  claim result * ticks_per_round <= @ticks < (result + 1) * ticks_per_round

  @ticks / ticks_per_round
}

fn Node.is_paused(self) -> Bool { @round() < @pause_round + pause_rounds }

fn Node.is_check_in_due(self) -> Bool {
  // A node that settled for whoever called it first might be on an island of others that started
  // with it. But it can't insist for ever, since those that it asks may have failed.
  if not @is_introduced and @round() < @fresh_start_round + early_check_in_rounds { return true }

  // Adding the address keeps nodes that joined together from checking in together.
  (@round() + @list.owner) % check_in_rounds == 0
}

// A node that knows nobody has just started over, so its check-in is due.
fn Node.choose_partner(self, edit rng: random.Rng) -> Address? {
  if @is_check_in_due() {
    return rng.choice(@introducers + @former_contacts) else @list.oldest()
  }

  @list.oldest()
}

// Lets one tick pass, and returns a request if a new round begins.
pub fn Node.tick(edit self, edit rng: random.Rng) -> Message? {
  // Every address that's kept or sent is one tick older.
  claim every contact in @list.contacts { is_aged_copy(contact, old @list.contacts, 1) }
  claim if result is some(request) {
    request.from == @list.owner
      and every contact in request.contacts { is_aged_copy(contact, old @list.contacts, 1) }
  }

  // A node that knows anyone starts a swap in each round. Unless it's checking in, no contact is
  // older than its partner.
  claim if @ticks % ticks_per_round == 0 and not @list.contacts.is_empty() { result is not none }
  claim if result is some(request)
      and ((@introducers + @former_contacts).is_empty() or not @is_check_in_due()) {
    every contact in @list.contacts {
      any partner in @list.contacts { partner.address == request.to and partner.age >= contact.age }
    }
  }

  // If it has introducers or former contacts, it asks one when it's checking in or knows nobody,
  // and else a contact.
  claim if @ticks % ticks_per_round == 0 and not (@introducers + @former_contacts).is_empty() {
    result is some(request)
      and if @is_check_in_due() or @list.contacts.is_empty() {
        (@introducers + @former_contacts).has(request.to)
      } else {
        @list.has(request.to)
      }
  }

  // Only stale contacts leave the list, and a partner that's still silent when the round ends.
  spec retired = if (old @ticks + 1) % ticks_per_round == 0 {
    silent_partner(old @pending)
  } else {
    none
  }

  claim every before in old @list.contacts {
    @list.has(before.address) == (before.age + 1 < @list.max_age and retired != before.address)
  }

  // A contact that leaves for its silence alone becomes the latest former contact, unless it's an
  // introducer. Nothing else changes them.
  claim if retired is some(partner)
      and not @introducers.has(partner)
      and (old @list.contacts).any(
        before => before.address == partner and before.age + 1 < @list.max_age
      ) {
    @former_contacts
      == (old @former_contacts).filter(former => former != partner).last_items(2) + [partner]
  } else {
    @former_contacts == old @former_contacts
  }

  // It starts over just when a round begins with nobody left on its list.
  claim if @ticks % ticks_per_round == 0 and @list.contacts.is_empty() {
    @fresh_start_round == @ticks / ticks_per_round and not @is_introduced
  } else {
    @fresh_start_round == old @fresh_start_round and @is_introduced == old @is_introduced
  }

  // A pause begins just when it starts over, or begins a round after five without a message.
  claim @last_heard_round == old @last_heard_round
  claim if @ticks % ticks_per_round == 0
      and (@list.contacts.is_empty() or @last_heard_round < @ticks / ticks_per_round - 5) {
    @pause_round == @ticks / ticks_per_round
  } else {
    @pause_round == old @pause_round
  }

  // A swap lasts for one round.
  claim @ticks == old @ticks + 1
  claim if @ticks % ticks_per_round != 0 { result is none and @pending == old @pending }
  claim if @ticks % ticks_per_round == 0 and result is none { @pending is none }
  claim if result is some(request) {
    request.kind == :request
      and request.life == @life
      and request.round == @ticks / ticks_per_round
      and @pending?.round == request.round
      and @pending?.given == request.contacts.map(contact => contact.address)
      and silent_partner(@pending) == request.to
  }

  // A round's sightings are forgotten once it's further back than the node's memory, and no sooner.
  claim @sightings.seen.items()
    == if @ticks % ticks_per_round == 0 {
      (old @sightings.seen.items()).filter(
        sighting => sighting.round >= @ticks / ticks_per_round - @settings.memory_rounds
      )
    } else {
      old @sightings.seen.items()
    }

  @list.grow_older()
  @ticks += 1
  if @ticks % ticks_per_round != 0 { return none }

  @sightings.forget_before(@round() - @settings.memory_rounds)
  if @pending.take() is some(swap) and swap.is_partner_silent { @retire(swap.partner) }

  is_alone = @list.contacts.is_empty()
  if is_alone or @round() - @last_heard_round > max_silent_rounds { @pause_round = @round() }

  // With nobody left on its list, it starts over as if it were new.
  if is_alone {
    @fresh_start_round = @round()
    @is_introduced = false
  }

  @start_swap(edit rng)
}

// Takes a silent partner off the list, and remembers it. One that isn't on the list, as after most
// check-ins, is neither remembered nor made the latest.
fn Node.retire(edit self, partner: Address) {
  if not @list.has(partner) { return }
  @list.remove(partner)
  if @introducers.has(partner) { return }

  others = @former_contacts.filter(former => former != partner)
  @former_contacts = others.last_items(max_former_contacts - 1) + [partner]
}

// Nothing leaves the list until the reply replaces it, so a swap that's lost costs only the
// partner, who is retired when the next round begins unless it has been heard from.
fn Node.start_swap(edit self, edit rng: random.Rng) -> Message? {
  partner = try @choose_partner(edit rng)

  // The node's own address takes the last place in the swap.
  offered = @list.pick(@settings.swap_size - 1, [partner], edit rng)
  @pending = Swap { partner, round: @round(), given: addresses_of(offered) }
  Message {
    kind: :request,
    from: @list.owner,
    to: partner,
    life: @life,
    round: @round(),
    contacts: offered,
  }
}

// Takes in a message, and returns the reply if it's a request.
pub fn Node.receive(edit self, message: Message, edit rng: random.Rng) -> Message? {
  // No message can make the node skip a round, put one off or move its fresh start.
  claim @ticks == old @ticks and @fresh_start_round == old @fresh_start_round

  // Any message ends a silence, but not a pause in sightings.
  claim @last_heard_round == @round() and @pause_round == old @pause_round

  // A contact is unchanged, or is the sender, or was passed and has been charged for the trip.
  claim every contact in @list.contacts {
    (old @list.contacts).has(contact)
      or contact.address == message.from
        and contact.age == @settings.max_delay_ticks
        and contact.given_at == message.sent_at
      or is_aged_copy(contact, message.contacts, @settings.max_delay_ticks)
  }

  // Nobody can make another's address look younger than this node already knew it to be.
  claim every before in old @list.contacts {
    before.address == message.from or is_at_least(@list.contacts, before.address, before.age)
  }

  // A reply that's late or repeated costs the node no contact, and ends no swap. (If the longest
  // delay reached the age limit, which the command refuses, any message would retire its sender.)
  spec is_late = message.kind == :reply and not answers(message, old @pending, old @life)
  claim if is_late and @settings.max_delay_ticks < @list.max_age {
    every before in old @list.contacts { @list.has(before.address) }
  }

  claim (@pending is none) == (old @pending is none or answers(message, old @pending, @life))
  claim if @pending is some(swap) {
    old @pending is some(before)
      and swap.partner == before.partner
      and swap.round == before.round
      and swap.given == before.given
  }

  // Apart from the sender, a contact only leaves if this swap sent it to the other node, and then
  // another takes its place.
  spec traded = if result is some(reply) {
    reply.contacts.map(contact => contact.address)
  } else {
    (old @pending)?.given else []
  }

  claim every before in old @list.contacts {
    before.address == message.from or traded.has(before.address) or @list.contacts.has(before)
  }

  claim if @settings.max_delay_ticks < @list.max_age {
    @list.contacts.size >= old @list.contacts.size
  }

  // Any message from the partner, and none from another node, saves it from being retired.
  spec silent = silent_partner(old @pending)
  claim silent_partner(@pending) == if silent == message.from { none } else { silent }

  // Hearing from an introducer or a former contact ends the early check-ins, and forgets neither.
  claim @is_introduced
    == (old @is_introduced or (@introducers + @former_contacts).has(message.from))
  claim @former_contacts == old @former_contacts

  // Outside a pause, it sights each address that's passed to it, unless that's its own or has
  // reached the age limit when it arrives.
  claim @sightings.seen.items()
    == old @sightings.seen.items() + sightings_in(
      message.contacts
        .filter(contact => contact.age < @list.max_age - @settings.max_delay_ticks)
        .map(contact => contact.address),
      @list.owner,
      @round(),
      @pause_round,
    )

  // Each request is answered, with contacts at the age that they had here.
  claim (result is not none) == (message.kind == :request)
  claim if result is some(reply) {
    reply.kind == :reply
      and reply.life == message.life
      and reply.round == message.round
      and reply.from == @list.owner
      and reply.to == message.from
      and every contact in reply.contacts { (old @list.contacts).has(contact) }
  }

  passed = after_transit(message.contacts, @settings)

  @last_heard_round = @round()
  @record_sightings(passed)
  if @introducers.has(message.from) or @former_contacts.has(message.from) { @is_introduced = true }
  if edit @pending is some(swap) and swap.partner == message.from { swap.is_partner_silent = false }

  // Hearing from a node directly is the only thing that renews its address.
  sender = Contact {
    address: message.from,
    age: @settings.max_delay_ticks,
    given_at: message.sent_at,
  }

  if message.kind == :reply {
    match @finish_swap(message) {
      some(given) => take_answer(edit @list, sender, passed, given)
      none => take_late_reply(edit @list, sender, passed)
    }

    return none
  }

  // The caller has the first right to a place, and isn't offered its own address.
  @list.remove(sender.address)
  offered = @list.pick(@settings.swap_size, @promised(), edit rng)
  @list.merge([sender] + passed, addresses_of(offered))
  Message {
    kind: :reply,
    from: @list.owner,
    to: message.from,
    life: message.life,
    round: message.round,
    contacts: offered,
  }
}

// The partner gives up its place, as do the contacts that were given to it. It gets one back only
// if one is still free once what it passed is in.
fn take_answer(edit list: ContactList, partner: Contact, passed: [Contact], given: [Address]) {
  list.remove(partner.address)
  list.merge(passed, given)
  list.merge([partner], [])
}

// Nobody gives up a place to a reply that answers no swap. So a sender that's listed keeps one by
// going first, and any other waits for what it passed.
fn take_late_reply(edit list: ContactList, sender: Contact, passed: [Contact]) {
  in_turn = if list.has(sender.address) { [sender] + passed } else { passed + [sender] }
  list.remove(sender.address)
  list.merge(in_turn, [])
}

// A message's sender is no sighting. It chose this node, so it isn't a random draw.
fn Node.record_sightings(edit self, passed: [Contact]) {
  claim @sightings.seen.items()
    == old @sightings.seen.items()
      + sightings_in(passed.map(contact => contact.address), @list.owner, @round(), @pause_round)
  claim identical(self, Node { ..old self, sightings: @sightings })

  if @is_paused() { return }
  for contact in passed {
    if contact.address != @list.owner { @sightings.record(contact.address, @round()) }
  }
}

// Returns the addresses that are part of this node's own swap. Giving one to a second node
// meanwhile would copy it and crowd out another, and so nodes would be known less evenly.
fn Node.promised(self) -> List<Address> {
  if @pending is some(swap) { swap.given + [swap.partner] } else { [] }
}

// Returns the addresses that a reply may replace, or none if it's late or repeated, and so may only
// fill free places.
fn Node.finish_swap(edit self, reply: Message) -> List<Address>? {
  swap = try @pending
  if reply.life != @life or swap.partner != reply.from or swap.round != reply.round { return none }
  @pending = none
  swap.given
}

// A node can't tell how long a message took, so it assumes the longest. Otherwise an address that
// kept moving would age more slowly than one that stayed put.
fn after_transit(sent: [Contact], settings: Settings) -> List<Contact> {
  claim result.map(contact => contact.address)
    == sent.filter(contact => settings.survives_trip(contact.age)).map(contact => contact.address)

  sent
    .filter(contact => settings.survives_trip(contact.age))
    .map(contact => Contact { ..contact, age: contact.age + settings.max_delay_ticks })
}

fn addresses_of(offered: [Contact]) -> List<Address> { offered.map(contact => contact.address) }
