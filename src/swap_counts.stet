// Counts the swaps that were started, and how each one ended.
import ./node { Kind, Message, Node }

// A swap is lost halfway if its partner has acted on the request and the reply never arrives. It's
// answered late if the reply reaches a node that has begun a later round or life, and so has given
// it up.
pub data SwapCounts {
  started: Size = 0,
  answered: Size = 0,
  answered_late: Size = 0,
  lost_outbound: Size = 0,
  lost_halfway: Size = 0,
}

pub fn SwapCounts.count_lost(edit self, kind: Kind) {
  match kind {
    :request => @lost_outbound += 1
    :reply => @lost_halfway += 1
  }
}

// Counts a reply that has reached the node that asked for it.
pub fn SwapCounts.count_reply(edit self, reply: Message, asker: Node) {
  if reply.life != asker.life or reply.round < asker.round() {
    @answered_late += 1
  } else {
    @answered += 1
  }
}

pub fn SwapCounts.under_way(self) -> Int {
  @started - (@answered + @answered_late + @lost_outbound + @lost_halfway)
}
