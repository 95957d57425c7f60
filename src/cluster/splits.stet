// The network splits into two sides, and heals.
part of cluster

pub fn Cluster.is_same_side(self, a: Address, b: Address) -> Bool {
  @members[a].side == @members[b].side
}

pub fn Cluster.is_split(self) -> Bool { not @side_b.is_empty() }

// Moves a share of the live nodes to side B, and returns how many that is.
pub fn Cluster.split(edit self, share: Percent) -> Size {
  chosen = @choose(share_of(@live.size, share))
  for address in chosen { @members[address].side = :b }
  @side_b.extend(chosen)
  chosen.size
}

pub fn Cluster.heal(edit self) {
  claim every member in @members { member.side == :a }

  for at, address in @side_b {
    invariant every other, member in @members {
      if member.side == :b { @side_b[at..].has(other) }
    }

    @members[address].side = :a
  }

  @side_b.clear()
}
