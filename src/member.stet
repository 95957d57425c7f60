// What the simulator knows of one address, whether or not its node is live.
import ./node { Node }

// Every node is on side A unless there's a split.
pub type Side = a | b

pub table Side.other(self) -> Side {
  :a => :b
  :b => :a
}

// `node` is none while it's dead. Its side still decides where its last messages can go, and it
// keeps that side and its phase if it comes back. That begins a new life, which isn't from churn.
pub data Member { node: Node?, side: Side, phase: Size, life: Size = 0, is_from_churn: Bool }
