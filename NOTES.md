# Notes

## Open questions about the spec
- **If a node is passed an address that it already holds, which age stands?** Taking the younger
  one could be read as passing making it look younger, so the node keeps the age that it has. Only
  a message from that address itself renews it.
- **How few repeated sightings are too few?** Fewer than 10, unless `--min-repeats` says otherwise.
- **What should a node estimate during a split?** It's judged against the live nodes on its own
  side, since it can't sight the others.
- **Should the sides find each other when a split ends?** The spec doesn't say, and by then each
  side may have retired every address of the other. Here they do, through their introducers.
- **Is an address that arrives past the age limit a sighting?** Here it isn't, since it's retired
  on arrival and is likely to be dead.

## Rules that must always hold
1. My contact list never exceeds its limit, and never holds me or anyone twice.
2. Passing an address along never makes it look younger.
3. A node with too few repeated sightings says that it has no estimate yet.
4. A node swaps with its oldest contact, and a swap that's lost costs it no other contact.
5. A dead node's address doesn't stay in anyone's list past the age limit.
6. The same command gives the same report, and the report says what really happened.

## Other rules
- A round is 10 ticks. Nodes start their rounds at different ticks, and share no clock.
- A new node is given up to three random live nodes as introducers. It keeps them for good, apart
  from its list, so they're never passed on and don't count as lingering.
- A node checks in with a random introducer in each of its first nine rounds until it hears from
  one, once in every 20 rounds, and whenever its list is empty.
- A survivor whose contacts and introducers have all failed stays alone until someone calls it.
- A node that joins during a split is on its first introducer's side.
- A message is dropped if its two nodes are on different sides when it would arrive.
- A swap is given up when the next round begins. A reply that comes later only fills free places, so
  a `--delay` of 5 or more makes nodes less evenly known. The report still counts it as answered.
- A sighting is an address that's passed to a node, other than its own or one that arrives past the
  age limit. The sender isn't one, so the nodes of a cluster of two never have an estimate.
- A node counts no sightings before its tenth round. It remembers those of the current round and of
  the `--memory` rounds before it, so it can lose its estimate again.
- A repeat is any sighting of an address after the first that the node remembers.
- An estimate includes the node itself, and is above the number of nodes that it remembers sighting.
- The shares in `fail` and `split` are rounded down to whole nodes. A failed node never returns.
- A row is printed every `--every` rounds, and at the end of each `run`.
- Counts and settings go up to a billion, which keeps the arithmetic on ticks in range.
