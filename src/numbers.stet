// The kinds of number that settings and steps are given in.

// The limit keeps the arithmetic on ticks in range.
pub type Positive = Int where 1 <= it <= 1_000_000_000

pub type Percent = Int where 0 <= it <= 100

// Returns a share of some nodes, rounded down. A plan tells which nodes `show` may name by working
// out the same shares as the cluster will, so both have to use this.
pub fn share_of(nodes: Size, share: Percent) -> Size {
  claim result * 100 <= nodes * share < (result + 1) * 100

  nodes * share / 100
}
