// Nodes that failed come back.
part of cluster

// Brings back a share of the nodes that are down, rounded down, and returns their addresses.
pub fn Cluster.revive(edit self, share: Percent) -> List<Address> {
  claim result.size == old @down.size * share / 100 and result.all_distinct(address => address)
  claim every address in result { (old @down).has(address) and @live.has(address) }

  // Every swap of theirs that's under way is from an earlier life, and so will get no answer.
  claim every message: Message {
    if @network.holds(message) and result.has(asker_of(message)) {
      @members[asker_of(message)].node is some(asker) and message.life < asker.life
    }
  }

  // Each starts from what's left of its saved list, or with nobody, and no other node changes.
  claim every address in result { @starts_from((old @saved.by_owner).get(address), address) }
  claim every address in 0..old @members.size {
    result.has(address)
      or identical(@members[address], (old @members)[address])
        and @saved.by_owner.get(address) == (old @saved.by_owner).get(address)
  }

  // Each has an introducer on every side that had a live node when it came back.
  claim every at, address in result {
    covers_sides(@introducers_of(address), old @live, result[..at], old @members)
  }

  returning = @rng.sample(@down, share_of(@down.size, share)).sorted()
  if returning.is_empty() { return [] }

  drawn = introducers.for_returning_nodes(returning, @live, @members, edit @rng)
  prove every at, address in returning { not drawn[at].has(address) }
  for at, address in returning {
    // Each node that's back has used up its saved list, and the rest are as they were.
    invariant every other in 0..old @members.size {
      returning[..at].has(other)
        or identical(@members[other], (old @members)[other])
          and @saved.by_owner.get(other) == (old @saved.by_owner).get(other)
    }

    invariant every other in returning[..at] {
      @starts_from((old @saved.by_owner).get(other), other)
    }

    invariant every other, tick in @failed_at { (old @failed_at).get(other) == tick }
    invariant every _, saved in @saved.by_owner {
      are_truthful(saved.list.contacts, saved.saved_at, @failed_at)
    }

    invariant every member in @members {
      if member.node is some(running) {
        are_truthful(running.list.contacts, @network.now, @failed_at)
      }
    }

    invariant every place, other in returning[..at] { @introducers_of(other) == drawn[place] }

    edit member = @members[address]
    member.life += 1
    member.is_from_churn = false
    var restarted = Node(address, @settings, drawn[at], member.phase, member.life)
    if @saved.withdraw(address, @network.now) is some(list) { restarted.reload(list) }
    prove restarted.introducers == drawn[at]
    member.node = restarted
    @live.push(address)
    @failed_at = proof_only(@failed_at.without(address))
  }

  @down.retain(address => @members[address].node is none)
  returning
}
