// A simulated network, which delays, reorders and loses messages.
import random
import ./contacts { Positive }
import ./node { Message }

pub type Percent = Int where 0 <= it <= 100

pub type Network {
  max_delay_ticks: Positive,
  pub loss: Percent,
  now: Size,
  by_due_tick: Map<Int, List<Message>>,
}

pub fn Network.new(max_delay_ticks: Positive) -> Network {
  Network { max_delay_ticks, loss: 0, now: 0, by_due_tick: Map() }
}

// Returns false if the message is lost. That's for the report, and the sender isn't told.
pub fn Network.send(edit self, take message: Message, edit rng: random.Rng) -> Bool {
  if rng.below(100) < @loss { return false }
  due = @now + rng.between(1, @max_delay_ticks)
  @by_due_tick.get_or_insert(due, []).push(message)
  true
}

// Lets one tick pass, and returns the messages that arrive.
pub fn Network.tick(edit self, edit rng: random.Rng) -> List<Message> {
  @now += 1
  var arriving = @by_due_tick.swap_remove(@now) else return []
  rng.shuffle(edit arriving)
  arriving
}

pub fn Network.each_in_flight(self, visit: fn(Message)) {
  for _, messages in @by_due_tick {
    for message in messages { visit(message) }
  }
}
