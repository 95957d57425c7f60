// Chooses the nodes through which a new node, or one that comes back, gets into the cluster.
import random
import ./contacts { Address }
import ./member { Member, Side }

// A new node has more than one introducer, so that it can still get back in when some have failed.
const introducer_count = 3

pub fn for_new_node(live: [Address], edit rng: random.Rng) -> List<Address> {
  rng.sample(live, introducer_count)
}

// Draws the introducers of each node that comes back, in turn. It has forgotten its former
// contacts, so without one across a split, the sides might never rejoin.
pub fn for_returning_nodes(
  returning: [Address],
  live: [Address],
  members: [Member],
  edit rng: random.Rng,
) -> List<List<Address>> {
  claim result.size == returning.size
  claim every at, drawn in result { covers_sides(drawn, live, returning[..at], members) }
  claim every at, drawn in result {
    every introducer in drawn { live.has(introducer) or returning[..at].has(introducer) }
  }

  var by_side = Side.all.map(side => live.filter(address => members[address].side == side))
  var introducers = List<List<Address>>()
  for at, address in returning {
    invariant by_side.size == 2 and introducers.size == at
    invariant every side: Side, other: Address {
      by_side[Int(side)].has(other)
        == ((live.has(other) or returning[..at].has(other)) and members.get(other)?.side == side)
    }

    invariant every place, drawn in introducers {
      covers_sides(drawn, live, returning[..place], members)
    }

    own = members[address].side
    (neighbors, across) = (by_side[Int(own)][..], by_side[Int(own.other())][..])
    introducers.push(
      if neighbors.is_empty() {
        rng.sample(across, introducer_count)
      } else {
        rng.sample(neighbors, introducer_count) + rng.sample(across, 1)
      }
    )

    by_side[Int(own)].push(address)
  }

  introducers
}

// Says that a node is live, and on its first introducer's side, or side A if it has none.
pub spec fn is_with_introducer(members: [Member], address: Int) -> Bool {
  member = members.get(address) else return false
  running = member.node else return false
  first = running.introducers.first() else return member.side == :a
  first < address and members[first].side == member.side
}

spec fn is_any_on(side: Side, addresses: [Address], members: [Member]) -> Bool {
  any address in addresses { members.get(address)?.side == side }
}

// Says that there's an introducer on each side that has a node that's `live`, or already `back`.
pub spec fn covers_sides(
  introducers: [Address],
  live: [Address],
  back: [Address],
  members: [Member],
) -> Bool {
  every side: Side {
    if is_any_on(side, live, members) or is_any_on(side, back, members) {
      is_any_on(side, introducers, members)
    }
  }
}
