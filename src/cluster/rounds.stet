// Time passes, and messages are sent and delivered.
part of cluster

pub fn Cluster.set_loss(edit self, loss: Percent) { @network.loss = loss }

pub fn Cluster.run_round(edit self) {
  claim @network.now == old @network.now + ticks_per_round
  claim @live == old @live

  for _ in 0..ticks_per_round { @tick() }
  @round += 1
  @saved.drop_expired(@network.now)
}

fn Cluster.tick(edit self) {
  claim @network.now == old @network.now + 1
  claim @uncounted_swaps() == old @uncounted_swaps()

  arriving = @network.tick(edit @rng)
  var requests = List<Message>()
  for at, address in @live {
    // The nodes that haven't had their turn are still a tick behind the network.
    invariant every place, other in @live {
      if @members[other].node is some(holder) {
        are_truthful(
          holder.list.contacts,
          if place < at { @network.now } else { @network.now - 1 },
          @failed_at,
        )
      }
    }

    invariant every request in requests { is_truthful(request, @network.now, @failed_at) }
    invariant every request in requests { names_known_life(request, @members) }

    edit running = @members[address].node else panic("a live address has a node")
    if running.tick(edit @rng) is some(request) { requests.push(request) }
  }

  @swaps.started += requests.size
  spec before_sending = @uncounted_swaps()
  for at, request in take requests {
    invariant @uncounted_swaps() == before_sending - at

    @send(request)
  }

  for at, message in arriving {
    invariant @uncounted_swaps() == old @uncounted_swaps() + arriving.size - at

    @deliver(message)
  }
}

fn Cluster.send(edit self, take message: Message) {
  proved require is_truthful(message, @network.now, @failed_at)
  proved require names_known_life(message, @members)
  claim @uncounted_swaps() == old @uncounted_swaps() - 1

  kind = message.kind
  if not @network.send(message, edit @rng) { @swaps.count_lost(kind) }
}

fn Cluster.deliver(edit self, message: Message) {
  proved require 0 <= @network.now - message.sent_at <= @settings.max_delay_ticks
  proved require is_truthful(message, message.sent_at, @failed_at)
  proved require names_known_life(message, @members)
  claim @uncounted_swaps() == old @uncounted_swaps() - 1

  // A message of either kind that meets a split or a dead node changes no node, and isn't answered.
  claim if (old @members)[message.from].side != (old @members)[message.to].side
      or (old @members)[message.to].node is none {
    identical(@members, old @members) and identical(@network, old @network)
  }

  // A reply that reaches its node is late if that has come back or begun a later round since, and
  // is else the answer.
  spec is_reply_heard = message.kind == :reply
    and (old @members)[message.from].side == (old @members)[message.to].side
    and (old @members)[message.to].node is not none
  spec is_late = (old @members)[message.to].node is some(asker)
    and (asker.life != message.life or asker.round() > message.round)
  claim @swaps.answered == old @swaps.answered + if is_reply_heard and not is_late { 1 } else { 0 }
  claim @swaps.answered_late
    == old @swaps.answered_late + if is_reply_heard and is_late { 1 } else { 0 }

  if @is_same_side(message.from, message.to) and edit @members[message.to].node is some(recipient) {
    if message.kind == :reply { @swaps.count_reply(message, recipient) }
    if recipient.receive(message, edit @rng) is some(reply) { @send(reply) }
  } else {
    @swaps.count_lost(message.kind)
  }
}
