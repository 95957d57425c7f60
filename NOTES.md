# Notes

## Open questions about the spec
None.

## Rules that must always hold
1. A node's list never exceeds its limit, and never holds its owner or anyone twice.
2. Passing an address along never makes it look younger.
3. A node with too few repeated sightings says that it has no estimate yet.
4. Unless it's checking in, a node swaps with its oldest contact. A swap that's lost costs it no
   contact but its partner.
5. Each time that a node dies, its address leaves every list within the age limit, unless it comes
   back first. No address lingers for more rounds than `--max-age`.
6. The same command gives the same report, and the report says what really happened.
7. Every swap is counted exactly once, and as answered only if its reply came in time. A node that
   comes back never takes a reply to its earlier self for an answer.
8. A node never remembers more than three former contacts, nor itself, and remembering one never
   gets it listed or passed on.
9. A node that begins a round with an empty list, or after five whole rounds without a message,
   counts no sighting in that round or the next eight.
10. Churn never changes the number of live nodes, and a node that it replaced never comes back.
11. A `revive` step changes only the lists of the nodes that come back, and gives none of them a
    contact that it didn't have when it last failed.
12. A node that comes back while both sides have live nodes has an introducer on each.

## Other rules

### Swaps
- Nodes start their rounds at different ticks, and share no clock.
- An address that reaches the age limit on its way is dropped on arrival. A swap may still send it.
- A node that's passed an address that it already holds keeps the age that it has.
- A swap is given up when the next round begins. A reply that comes later only fills free places, so
  a `--delay` of 5 or more makes nodes less evenly known.

### Check-ins
- A new node is given up to three random live nodes as introducers, and keeps them until it fails.
- A former contact that's retired again becomes the latest. Only a later one pushes one out, and
  hearing from it doesn't. A silent partner doesn't become one, or the latest, if it wasn't on the
  list or has reached the age limit by the tick that ends its swap.
- Introducers and former contacts are kept apart from the list. Being one never gets an address
  passed on, sighted, shown, counted in a row or counted as lingering.
- To check in, a node swaps with one that's drawn evenly from its introducers and former contacts
  together. It does so once in every 20 rounds. It also makes *early check-ins*, in each of its first
  nine rounds until it hears from any of them.
- Whether a node starts over is judged after it has retired that round's stale and silent contacts.
  That round counts as its first again for the early check-ins, but its check-in of every 20 rounds
  stays where it was. Five rounds without a message change no check-in.

### Sightings and estimates
- A node's own address is no sighting, and nor is one that's dropped on arrival. Nor is a message's
  sender, so a cluster of one or two has no estimate.
- Any request or reply ends a silence, even a late one. One that arrives at the very tick that a
  round begins belongs to that round. The ticks before a node's first round aren't a whole round.
- A node remembers the sightings of the current round and of the `--memory` rounds before it, so it
  can lose its estimate again. A pause in its sightings doesn't erase the earlier ones.
- A repeat is any sighting of an address after the first that the node remembers. An estimate
  needs 10 repeats, unless `--min-repeats` says otherwise.

### Failures, churn and revival
- The shares in `fail`, `split` and `revive` are rounded down to whole nodes, which are drawn evenly.
- Each `churn` step drops any fraction that the last one carried over. The nodes that are due in a
  round are drawn evenly and all fail, and then as many join, as by `join`. Neither prints a line.
- Nodes come back in order of number, and each keeps the ticks at which its rounds begin. One that
  was down when a split began is on side A. It counts its rounds from the first again, and is no
  newcomer.
- A node that comes back gets up to three introducers from the live nodes on its side, or from the
  other side if there are none. If both sides have live nodes, it gets one more from the other side.
  Each draw is even, and includes the nodes that came back before it, but not itself.
- Copies of the address of a node that comes back keep their ages, and count as live again.

### The command and its report
- A `churn` percentage with a point has digits on both sides of it, and zeros count toward the three
  after it. So `.5%`, `5.%` and `0.2500%` are refused.
- Counts and settings go up to a billion, which keeps the arithmetic on ticks in range. Nothing checks
  that the nodes will fit in memory, at about 12 KB each while live.
- Settings that defeat the protocol still run, and the report shows the result. `--contacts 1` or
  `--max-age 1` breaks the cluster into islands, `--swap 1` gives next to no estimates, and a
  `--swap` as large as `--contacts` makes them about a quarter too low.
- A row is printed every `--every` rounds, and at the end of each `run`.
- A newcomer still links other nodes into one island. With only newcomers live, `islands` is 0.
- A `churn` step that replaced anyone gets one lingering line, in step order among those of failures.
  Each address is timed from its own failure.
- A node that comes back after its address has gone leaves its failure's lingering line unchanged. If
  it dies again, it's timed afresh in the line of the step that stopped it.
