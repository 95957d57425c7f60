# Notes

## Open questions about the spec
None.

## Rules that must always hold
1. My contact list never exceeds its limit, and never holds me or anyone twice.
2. Passing an address along never makes it look younger.
3. A node with too few repeated sightings says that it has no estimate yet.
4. Unless it's checking in, a node swaps with its oldest contact. A swap that's lost costs it no
   contact but its partner.
5. Each time that a node dies, its address leaves every list within the age limit, unless it comes
   back first. No address lingers for more rounds than `--max-age`.
6. The same command gives the same report, and the report says what really happened.
7. Every swap is counted exactly once, and as answered only if its reply came in time.
8. A node never remembers more than three former contacts, nor itself, and remembering one never
   gets it listed or passed on.
9. A node counts no sighting in a round that it began with an empty list, or in the eight after it.
10. Churn never changes the number of live nodes, and a node that it replaced never comes back.
11. A node that comes back never takes a reply to its earlier self for an answer.
12. A node never comes back with a contact that it didn't have when it last failed.
13. A `revive` step changes no list but those of the nodes that come back.
14. Without `--keep-contacts`, no list is saved, so nothing in a report depends on one.
15. After five whole rounds without a message, a node counts no sighting in the next nine.
16. A node that comes back while both sides have live nodes has an introducer on each.

## Other rules
- A round is 10 ticks. Nodes start their rounds at different ticks, and share no clock.
- An address is dropped on reaching the age limit: in a list, in a saved list and on arrival, where
  it's charged the whole of `--delay`. So a `--delay` as long as the limit is refused. A swap may
  still send a contact that will be dropped on arrival, and that copy doesn't count as lingering.
- A new node is given up to three random live nodes as introducers. It keeps them until it fails,
  apart from its list, so they're never passed on and don't count as lingering.
- A node's former contacts are the last three different nodes, other than its introducers, that it
  took off its list for staying silent in a swap. One that's retired again becomes the latest. Only
  a later one pushes one out, and hearing from it doesn't. They too are kept apart from the list, so
  being one never gets an address sighted, shown, counted in a row or counted as lingering.
- A silent partner isn't taken off the list if it wasn't on it, or if it has reached the age limit by
  the tick that ends its swap. So it doesn't become a former contact, or the latest.
- To check in, a node swaps with one that's drawn evenly from its introducers and former contacts
  together. It does so in each of its first nine rounds until it hears from any of them, and once in
  every 20 rounds. The first node has only former contacts to ask.
- A node starts over whenever it begins a round with an empty list, judged after it has retired that
  round's stale and silent contacts. That round counts as its first again for the early check-ins
  and for sightings. It keeps its earlier sightings, and its check-in of every 20 rounds stays where
  it was.
- A node that begins a round having received no message in the five whole rounds before it counts no
  sightings in that round or the next eight. Any request or reply counts, even a late one, and one
  that arrives at the very tick that a round begins belongs to that round. The ticks before a node's
  first round aren't a whole round. This isn't starting over, so it changes no check-in, contact or
  earlier sighting.
- A cluster is usually one island again within 40 rounds of an outage's end, but that isn't promised.
  A small island only rejoins when a check-in happens to draw a live node outside it. After
  `join:1000 run:40 fail:50% run:60 loss:100% run:25 loss:0%` it takes 12 rounds on the default seed,
  and at most 40 on seeds 1 to 200, except for 76 (41) and 143 (42).
- A node that joins during a split is on its first introducer's side.
- A message is dropped if its two nodes are on different sides when it would arrive.
- A swap is given up when the next round begins. A reply that comes later only fills free places, so
  a `--delay` of 5 or more makes nodes less evenly known.
- A node that's passed an address that it already holds keeps the age that it has. Only a message
  from that address itself renews it.
- A sighting is an address that's passed to a node, other than its own or one that's dropped for its
  age on arrival. The sender isn't one.
- A node counts no sightings before its tenth round. It remembers those of the current round and of
  the `--memory` rounds before it, so it can lose its estimate again.
- A repeat is any sighting of an address after the first that the node remembers. An estimate
  needs 10 repeats, unless `--min-repeats` says otherwise.
- A cluster of one or two has no estimate, since a message's sender isn't a sighting.
- An estimate includes the node itself, and is above the number of nodes that it remembers sighting.
- During a split, an estimate is judged against the live nodes on its own side.
- The shares in `fail`, `split` and `revive` are rounded down to whole nodes.
- Each `churn` step sets a tally to 0. Before each round, exactly its share of the number of live
  nodes is added, and the whole part is taken off. That many live nodes, drawn evenly, fail for good,
  and then as many join, as by `join`. Neither prints a line.
- A `churn` percentage with a point has digits on both sides of it, and at most three after it, even
  if they're zeros. So `.5%`, `5.%` and `0.2500%` are refused.
- `show` accepts just the numbers that will have joined by then, counting churn's.
- A `churn` step that replaced anyone gets one lingering line, in step order among those of failures.
  Each address is timed from its own failure.
- A node that churn brought in is a newcomer until it has run ten rounds. `islands` leaves out a group
  that has only newcomers, so it can be 0 while nodes are live. A newcomer still links other nodes.
- A round doesn't slow down as replaced nodes pile up.
- `revive` draws evenly from the nodes that `fail` stopped and that are still down. They come back in
  order of number. Each keeps its number, its side of any split and the ticks at which its rounds
  begin. One that was down when a split began is on side A.
- With `--keep-contacts`, `fail` saves each node's list, and churn saves none. A node comes back with
  the list from its last failure, in the same order. Each contact is older by the time that the node
  was down, and those that this takes to the age limit are left out. So one that's down for the
  whole age limit comes back knowing nobody.
- While a node is down, its saved list isn't shown and counts in no column of a row. A copy in it
  counts as lingering until it reaches the age limit, since it may yet be reloaded. So
  `--keep-contacts` lengthens the lingering times even in a plan with no `revive`.
- In all else a node that comes back is like one that has just joined. It remembers nothing else,
  counts its rounds from the first again, and is no newcomer. So even with a list it makes its early
  check-ins, and counts no sightings before its tenth round. Its introducers are drawn from the live
  nodes on its side, including those that came back before it, or from the other side if there are
  none. If both sides have live nodes, not counting itself, it gets one more. That's drawn evenly from
  those on the other side, including any that came back before it, and is treated like the rest.
- Copies of its address keep their ages, and count as live again. It answers requests as usual. A
  reply to a swap that it began before it failed is late, whatever the delay.
- If its address was already gone, its failure's lingering line is unchanged. Otherwise that line
  counts it as `back in use`, and never as gone, and the line's shares are of the others. If it
  dies again, it's timed afresh in the line of the step that stopped it.
- A row is printed every `--every` rounds, and at the end of each `run`.
- Settings that defeat the protocol still run, and the report shows the result. `--contacts 1` or
  `--max-age 1` breaks the cluster into islands, `--swap 1` gives next to no estimates, and a
  `--swap` as large as `--contacts` makes them about a quarter too low.
- Counts and settings go up to a billion, which keeps the arithmetic on ticks in range. Nothing checks
  that the nodes will fit in memory, at about 12 KB each while live, and 300 bytes once dead.
