# Notes

## Open questions about the spec
- **If a node is passed an address that it already holds, which age stands?** Taking the younger
  one could be read as passing making it look younger, so the node keeps the age that it has. Only
  a message from that address itself renews it.
- **How few repeated sightings are too few?** Fewer than 10, unless `--min-repeats` says otherwise.
- **What should a node estimate during a split?** It's judged against the live nodes on its own
  side, since it can't sight the others.
- **Should the sides find each other when a split ends?** The spec doesn't say, and by then each
  side may have retired every address of the other. Here they do, through their introducers.

## Rules that must always hold
1. My contact list never exceeds its limit, and never holds me or anyone twice.
2. Passing an address along never makes it look younger.
3. A node with too few repeated sightings says that it has no estimate yet.
4. A node swaps with its oldest contact, and a swap that's lost costs it no other contact.
5. A dead node's address doesn't stay in anyone's list past the age limit.
6. The same command gives the same report, and the report says what really happened.
