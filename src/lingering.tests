import ./cluster { Cluster }
import ./contacts { Address }
import ./helpers { Event, carry_out, contact, lists_of, run_rounds }
import ./node { Settings }
import ./numbers { Percent, Positive }

type Rounds = Int where 0 <= it <= 12
type AgeLimit = Int where 1 <= it <= 4
type Delay = Int where 1 <= it <= 45
type Events = List<Event> where it.size <= 24
type Place = Int where 1 <= it <= 24
type Places = List<Place> where it.size <= 6

const settings = Settings { ..lists_of(5), memory_rounds: 5, max_delay_ticks: 8 }

fn is_anywhere(address: Address, whole: Cluster) -> Bool {
  var found = whole.members.any(member => member.node is some(live) and live.list.has(address))
  whole.network.each_in_flight(message => {
    // The sender's own address goes at age 0, and each is charged the longest delay as it arrives.
    for sent in message.contacts + [contact(message.from, 0)] {
      arrival_age = sent.age + whole.settings.max_delay_ticks
      if sent.address == address and arrival_age < whole.settings.max_age_rounds * 10 {
        found = true
      }
    }
  })

  found
}

test "each address lasts until the first round in which it's nowhere" (
  seed: u32,
  before: Rounds,
  after: Rounds,
) {
  var whole = Cluster(settings, seed), lingering = Lingering()
  whole.join(20)
  run_rounds(edit whole, before)
  var remaining = whole.fail_nodes(50), lasted = List<Int>()
  lingering.follow(remaining, whole)
  for rounds in 0..=after {
    if rounds > 0 {
      whole.run_round()
      lingering.observe(whole)
    }

    for address in remaining {
      if not is_anywhere(address, whole) { lasted.push(rounds) }
    }

    remaining.retain(address => is_anywhere(address, whole))
    expect lingering.outcomes() == [Outcome { round: before, failed: 10, lasted }]
  }

  if after >= settings.max_age_rounds { expect remaining.is_empty() }
}

// A plain record of one step, with each address that it stopped and the round in which it did.
data Followed { cause: Cause, round: Int, stopped: List<Stopped> = [] }
data Stopped { address: Address, round: Int, gone_in: Int? = none, is_back: Bool = false }

fn stopped_now(addresses: [Address], whole: Cluster) -> List<Stopped> {
  addresses.map(address => Stopped { address, round: whole.round })
}

fn Followed.search(edit self, whole: Cluster) {
  // A saved copy counts if it would be in a list, were every node that's down to come back now.
  var restarted = copy whole
  _ = restarted.revive(100)
  for edit one in @stopped {
    if whole.is_live(one.address) { one.is_back = true }
    if one.is_back { continue }
    if is_anywhere(one.address, restarted) {
      expect one.gone_in is none  // An address that's gone never comes back while its node is dead.
    } else if one.gone_in is none {
      one.gone_in = whole.round
    }
  }
}

fn Followed.outcome(self) -> Outcome {
  lasted = @stopped.filter_map(one => one.gone_in.map(round => round - one.round)).sorted()
  back_in_use = @stopped.count(one => one.is_back and one.gone_in is none)
  Outcome { cause: @cause, round: @round, failed: @stopped.size, lasted, back_in_use }
}

// A churn step begins at the start, and again before the event at each of the `churn_places`.
test "failures and churn that overlap are each followed until their addresses are nowhere or back" (
  seed: u32,
  events: Events,
  churn_places: Places,
) {
  max_age_rounds: Positive = each(2, 10)
  keeps_contacts = each(false, true)
  var whole = Cluster(Settings { ..settings, max_age_rounds, keeps_contacts }, seed)
  var lingering = Lingering(), steps = List<Followed>()
  whole.join(16)
  whole.run_round()
  start: List<Event> = [:run(2), :fail_nodes(50)]
  for place, event in round_by_round(start + events) {
    if place == 0 or churn_places.any(chosen => chosen == place) {
      lingering.begin_churn(whole)
      steps.push(Followed { cause: :churn, round: whole.round })
    }

    affected = carry_out(edit whole, event)
    match event {
      :run(_) => lingering.observe(whole)
      :revive(_) => lingering.note_revived(affected)
      :fail_nodes(_) => {
        lingering.follow(affected, whole)
        stopped = stopped_now(affected, whole)
        steps.push(Followed { cause: :failure, round: whole.round, stopped })
      }
      :replace(_) => {
        lingering.follow_replaced(affected, whole)
        edit latest = steps.last_where(step => step.cause == :churn) else panic("no churn")
        latest.stopped += stopped_now(affected, whole)
      }
      else => {}
    }

    for edit step in steps { step.search(whole) }
    expect lingering.outcomes()
      == steps.filter(step => not step.stopped.is_empty()).map(step => step.outcome())
  }
}

fn round_by_round(events: [Event]) -> List<Event> {
  events.flat_map(event => if event is :run(rounds) {
    List.filled(rounds, Event.run(1))
  } else {
    [event]
  })
}

test "a share has gone only once that many addresses have" {
  outcome = Outcome { round: 0, failed: 5, lasted: [1, 2, 4, 7] }
  expect outcome.gone_after(50) == 4
  expect outcome.gone_after(80) == 7
  expect outcome.gone_after(90) is none
}

test "an address that only saved lists hold lingers until no node could reload it" (seed: u32) {
  var whole = Cluster(Settings { ..settings, keeps_contacts: true }, seed), lingering = Lingering()
  whole.join(20)
  run_rounds(edit whole, 12)
  failed = whole.fail_nodes(100)
  lingering.follow(failed, whole)

  var step = Followed { cause: :failure, round: 12, stopped: stopped_now(failed, whole) }
  step.search(whole)
  for _ in 0..settings.max_age_rounds {
    whole.run_round()
    lingering.observe(whole)
    step.search(whole)
    expect lingering.outcomes() == [step.outcome()]
  }

  // The last messages arrive within a round, so the saved lists alone held these addresses.
  expect step.outcome().gone_after(50) is some(half) and half > 1
  expect step.outcome().gone_after(100) is not none
}

test "no address lingers for more rounds than the age limit, whatever the delay" (
  seed: u32,
  max_age_rounds: AgeLimit,
  max_delay_ticks: Delay,
  failing: [Percent; 6],
) {
  keeps_contacts = each(false, true)
  var whole =
    Cluster(Settings { ..settings, max_age_rounds, max_delay_ticks, keeps_contacts }, seed)
  var lingering = Lingering()
  whole.join(30)
  lingering.begin_churn(whole)
  for share in failing {
    whole.run_round()
    lingering.observe(whole)
    lingering.note_revived(whole.revive(50))
    lingering.follow(whole.fail_nodes(share), whole)
    lingering.follow_replaced(whole.replace(whole.live.size / 10), whole)
  }

  for _ in 0..max_age_rounds {
    whole.run_round()
    lingering.observe(whole)
  }

  for outcome in lingering.outcomes() {
    expect outcome.lasted.all(rounds => rounds <= max_age_rounds)
    expect outcome.lasted.size + outcome.back_in_use == outcome.failed
  }
}
