// The test of the rules that every change keeps, and the helpers that the parts' tests share.
import ./contacts { Address, Contact }
import ./helpers { Event, Few, carry_out, lists_of, run_rounds }
import ./node { Kind, Settings, ticks_per_round }
import ./numbers { Positive }

type Delay = Int where 1 <= it <= 25
type Events = List<Event> where it.size <= 16

const modest = lists_of(8)

fn Cluster.contacts_of(self, address: Address) -> List<Contact> {
  if @members[address].node is some(running) { running.list.contacts } else { [] }
}

// Counts the contacts, in all lists, for which `matches(holder, address)` is true.
fn Cluster.count_links(self, matches: fn(Address, Address) -> Bool) -> Int {
  @live.sum(holder => @contacts_of(holder).count(held => matches(holder, held.address)))
}

// Names each swap whose message of this kind is on its way, by the node and round that began it.
fn Cluster.swaps_with(self, kind: Kind) -> List<(Address, Int)> {
  var swaps = List<(Address, Int)>()
  @network.each_in_flight(message => {
    asker = if kind == :request { message.from } else { message.to }
    if message.kind == kind { swaps.push((asker, message.round)) }
  })

  swaps
}

fn settled(size: Positive, seed: Int) -> Cluster {
  var cluster = Cluster(modest, seed)
  cluster.join(size)
  run_rounds(edit cluster, 25)
  cluster
}

// Checks each list against the truth. `failed_at` has the tick at which each dead node failed.
fn Cluster.expect_rules(self, now: Int, failed_at: Map<Address, Int>) {
  for holder in @live {
    held = @contacts_of(holder)
    expect held.size <= @settings.list_limit
    expect Set.of(held.map(contact => contact.address) + [holder]).size == held.size + 1
    for contact in held {
      expect contact.age < @settings.max_age_rounds * ticks_per_round
      if failed_at.get(contact.address) is some(tick) { expect contact.age >= now - tick }
    }
  }

  var in_flight = 0
  @network.each_in_flight(_ => { in_flight += 1 })
  ended = @swaps.answered + @swaps.answered_late + @swaps.lost_outbound + @swaps.lost_halfway
  expect @swaps.started == ended + in_flight
}

test "whatever happens, lists keep their rules and a dead node looks as old as it is" (
  seed: u32,
  list_limit: Few,
  swap_size: Few,
  max_age_rounds: Few,
  max_delay_ticks: Delay,
  events: Events,
) {
  keeps_contacts = each(false, true)
  settings = Settings {
    ..modest,
    list_limit,
    swap_size,
    max_age_rounds,
    max_delay_ticks,
    keeps_contacts,
  }

  var cluster = Cluster(settings, seed), now = 0, failed_at = Map<Address, Int>()
  start: List<Event> = [:join(6), :join(6), :run(6), :fail_nodes(25)]
  for event in start + events + [:run(6)] {
    match event {
      // Rounds go a tick at a time, so that the rules are checked in the middle of each too.
      :run(rounds) => for _ in 0..rounds * ticks_per_round {
        cluster.tick()
        now += 1
        cluster.expect_rules(now, failed_at)
      }
      :revive(_) => for address in carry_out(edit cluster, event) {
        _ = failed_at.swap_remove(address)
      }
      else => for address in carry_out(edit cluster, event) { failed_at[address] = now }
    }
  }
}
