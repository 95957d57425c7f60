// A simulated network, which delays, reorders and loses messages.
import random
import ./node { Message }
import ./numbers { Percent, Positive }

pub type Network {
  pub readonly max_delay_ticks: Positive,
  pub loss: Percent,
  pub readonly now: Size,
  by_due_tick: Map<Int, List<Message>>,
}
  // No message is overdue, or is due later than the longest delay allows.
  claim every due, messages in @by_due_tick {
    every message in messages {
      message.sent_at <= @now < due <= message.sent_at + @max_delay_ticks
    }
  }
  claim every method { @max_delay_ticks == old @max_delay_ticks }

pub spec fn Network.holds(self, message: Message) -> Bool {
  any _, messages in @by_due_tick { messages.has(message) }
}

pub spec fn Network.in_flight(self) -> Int { @by_due_tick.values().sum(messages => messages.size) }

pub fn Network.new(max_delay_ticks: Positive) -> Network {
  claim result.max_delay_ticks == max_delay_ticks and result.now == 0
  claim every message: Message { not result.holds(message) }
  claim result.in_flight() == 0

  Network { max_delay_ticks, loss: 0, now: 0, by_due_tick: Map() }
}

// Returns false if the message is lost. That's for the report, and the sender isn't told.
pub fn Network.send(edit self, take message: Message, edit rng: random.Rng) -> Bool {
  claim @now == old @now
  claim every held: Message {
    @holds(held)
      == ((old self).holds(held)
        or result and held == Message { ..old message, sent_at: proof_only(@now) })
  }

  claim @in_flight() == old @in_flight() + if result { 1 } else { 0 }
  claim if @loss == 0 { result }

  message.sent_at = proof_only(@now)
  if rng.below(100) < @loss { return false }
  due = @now + rng.between(1, @max_delay_ticks)
  @by_due_tick.get_or_insert(due, []).push(message)
  true
}

// Lets one tick pass, and returns the messages that arrive.
pub fn Network.tick(edit self, edit rng: random.Rng) -> List<Message> {
  claim @now == old @now + 1

  // A message takes at least one tick, and at most the longest delay.
  claim every message in result { 1 <= @now - message.sent_at <= @max_delay_ticks }

  // None is made up, changed or dropped.
  claim every message: Message {
    (old self).holds(message) == (@holds(message) or result.has(message))
  }

  claim @in_flight() + result.size == old @in_flight()

  @now += 1
  var arriving = @by_due_tick.swap_remove(@now) else return []
  rng.shuffle(edit arriving)
  arriving
}

pub fn Network.each_in_flight(self, visit: fn(Message)) {
  for _, messages in @by_due_tick {
    for message in messages { visit(message) }
  }
}
