// Nodes join, fail and are replaced.
part of cluster

// A node that churn brought in is a newcomer until it has run this many rounds.
const newcomer_rounds = 10

pub fn Cluster.is_newcomer(self, address: Address) -> Bool {
  @members[address].is_from_churn and @live_node(address).round() < newcomer_rounds
}

// Each new node is introduced to live nodes that came before it, and starts on the first one's
// side.
pub fn Cluster.join(edit self, count: Size, is_from_churn: Bool = false) {
  claim @members.size == old @members.size + count and @live.size == old @live.size + count
  claim every address in old @members.size..@members.size { is_with_introducer(@members, address) }

  for _ in 0..count {
    drawn = introducers.for_new_node(@live, edit @rng)
    side = if drawn.first() is some(first) { @members[first].side } else { Side.a }
    address = @members.size
    phase = @rng.below(ticks_per_round)
    @members.push(Member {
      node: Node(address, @settings, drawn, phase),
      side,
      phase,
      is_from_churn,
    })

    @live.push(address)
    if side == :b { @side_b.push(address) }
  }
}

// Stops a share of the live nodes without warning, and returns their addresses.
pub fn Cluster.fail_nodes(edit self, share: Percent) -> List<Address> {
  claim every address in result { @failed_at.get(address) == @network.now }
  claim @down == old @down + result
  claim if @settings.keeps_contacts {
    every address in result { @has_saved((old self).list_of(address), address) }
  }

  failed = @stop(share_of(@live.size, share), saves_lists: @settings.keeps_contacts)
  @down.extend(failed)
  failed
}

// Stops this many live nodes for good, lets as many join, and returns the addresses that stopped.
pub fn Cluster.replace(edit self, count: Size) -> List<Address> {
  require count <= @live.size
  claim @live.size == old @live.size
  claim result.size == count and @members.size == old @members.size + count
  claim every address in result {
    (old @live).has(address)
      and @is_dead_for_good(address)
      and @failed_at.get(address) == @network.now
  }

  replaced = @stop(count, saves_lists: false)
  @join(count, is_from_churn: true)
  replaced
}

fn Cluster.stop(edit self, count: Size, saves_lists: Bool) -> List<Address> {
  proved require @settings.keeps_contacts or not saves_lists
  claim every address in result { @failed_at.get(address) == @network.now }
  claim result.size == min(count, old @live.size) and @live.size == old @live.size - result.size
  claim result.all_distinct(address => address)
    and every address in result { (old @live).has(address) }
  claim if saves_lists {
    every address in result { @has_saved((old self).list_of(address), address) }
  }

  failed = @choose(count)
  for at, address in failed {
    // No time passes, and the earlier failures keep their ticks.
    invariant @settings == old @settings and @network.now == old @network.now
    invariant every other, tick in old @failed_at { @failed_at.get(other) == tick }
    invariant every other in @live { (@members[other].node is none) == failed[..at].has(other) }

    // The lists that were saved before stay. This makes the proof much quicker.
    invariant every other, saved in old @saved.by_owner { @saved.by_owner.get(other) == saved }

    // Each list is saved as it was, at the tick of its node's failure.
    invariant every other in failed[at..] { @list_of(other) == (old self).list_of(other) }
    invariant every other, saved in @saved.by_owner {
      @failed_at.get(other) == saved.saved_at
        and are_truthful(saved.list.contacts, saved.saved_at, @failed_at)
    }

    invariant every other, saved in @saved.by_owner {
      (old @saved.by_owner).get(other) == saved or (old self).list_of(other) == saved.list
    }

    invariant if saves_lists {
      every other in failed[..at] { @has_saved((old self).list_of(other), other) }
    }

    if saves_lists and @members[address].node is some(running) {
      @saved.save(running.list, @network.now)
    }

    @members[address].node = none
    @failed_at = proof_only(@failed_at.with_entry(address, @network.now))
  }

  proof removal_takes_as_many(@live, failed)
  prove every address in @live { (@members[address].node is none) == failed.has(address) }
  prove @live.filter(address => @members[address].node is not none)
    == @live.filter(address => not failed.has(address))
  @live.retain(address => @members[address].node is not none)
  failed
}
