# Shuffled Address Books

A peer sampling service, and a simulator that drives it. Each node keeps a short list of contacts.
Once a round it swaps a few of them with its oldest contact, and retires that contact if no answer
comes. It estimates the cluster's size from how often the addresses that it's passed repeat.

To find its way back after an outage or a split, a node now and then checks in with one of the
introducers that it joined through, or one of its *former contacts*, the last three that it retired
for silence. A survivor that remembers only dead nodes, and that nobody calls, stays alone. A node
that begins a round with an empty list *starts over*: like a new one, it counts no sightings for
nine rounds, while its list fills up. One that has had no message for five whole rounds also counts
none for the next nine, since an outage drains lists long before it empties them.

## Running it

    stet build -o tmp/shuffle
    tmp/shuffle           # a tour of joins, a mass failure and a split
    tmp/shuffle --help    # the settings, such as the list's limit and the seed

To make your own plan, give these steps in the order that they happen. A mistake in one is refused
with exit code 2 before anything runs.

| Step | What happens |
|-|-|
| `join:N` | N nodes join. Nodes are numbered from 0 |
| `run:N` | N rounds pass |
| `fail:P%` | That share of the live nodes stops without warning |
| `revive:P%` | That share of the nodes that `fail` stopped, and that are still down, comes back |
| `churn:P%` | Until the next `churn`, new nodes replace that share of the live ones before each round |
| `split:P%` | That share, side B, is cut off from the rest, side A |
| `heal` | The split ends |
| `loss:P%` | From now on, the network loses that share of messages |
| `show:NODE` | Prints a node's estimate, and its contacts with their ages in rounds |

A percentage is whole, except that `churn`'s may have up to three digits after a point.

```
$ tmp/shuffle --every 20 join:1000 run:40 fail:50% run:60 split:30% run:60 heal run:60
                           ------- known by ------ --- contacts -- ---------- estimates ----------
round side    live islands  least  mean most    sd    dead cut-off    have  median    miss  miss90
-- 1,000 nodes joined
   20  all    1000       1     10  20.0   38   3.7      0%      0%   38.0%     919   16.5%   41.0%
   40  all    1000       1     13  20.0   29   2.6      0%      0%    100%    1021    8.1%   20.9%
-- 500 nodes failed
   60  all     500       1      5  15.5   29   4.3   20.8%      0%   99.4%    1013  102.6%  162.7%
   80  all     500       1      9  20.0   32   3.7      0%      0%   99.4%     602   20.4%   43.7%
  100  all     500       1     13  20.0   29   2.8      0%      0%    100%     510    6.0%   15.2%
-- the network split, with 150 nodes on side B
  120    A     350       1      7  18.2   29   4.0      0%    8.3%    100%     502   43.4%   64.9%
  120    B     150       1      3  10.2   21   3.6      0%   44.4%    100%     497  231.3%  322.1%
  140    A     350       1     12  20.0   34   3.5      0%      0%    100%     387   10.9%   26.6%
  140    B     150       1      7  19.9   41   5.6      0%      0%   68.7%     209   39.3%  105.7%
  160    A     350       1     11  20.0   32   3.4      0%      0%    100%     355    4.7%   11.7%
  160    B     150       1     10  20.0   30   4.1      0%      0%    100%     152    4.0%   10.7%
-- the split healed
  180  all     500       1     12  20.0   29   2.9      0%      0%    100%     447   11.2%   35.0%
  200  all     500       1     13  20.0   32   2.9      0%      0%    100%     516    5.6%   13.8%
  220  all     500       1     11  20.0   30   3.0      0%      0%    100%     511    5.6%   13.4%

Addresses of 500 nodes that failed at round 40: half gone after 28 rounds, 90% gone after 31 rounds, all gone after 35 rounds
Swaps: 129999 started, 113662 answered, 0 answered late, 15963 lost outbound, 187 lost halfway, 187 under way
```

- **islands** counts the groups of nodes that have no contact between them. It leaves out a group
  made only of *newcomers*, the nodes that churn brought in and that haven't yet run ten rounds.
- **known by** is how many lists on its side hold each live node. A smaller standard deviation,
  `sd`, is more even. Lists of 20 that were drawn at random would give about 4.5.
- **contacts** gives the shares of all contacts that are dead, or live but across the split.
- **estimates** gives the share of nodes that have one, and their median. `miss` is the median
  distance from `live`, and `miss90` the 90th percentile. All three interpolate between neighbors.
- A dead address is **gone** when no list, even a saved one, holds it, and no message holds a copy
  that will arrive under the age limit. That takes `--max-age` rounds at most. If its node comes back
  first, it's **back in use**, and never counts as gone. "Half", "90%" and "all" are shares of
  the addresses that aren't back in use.
- A swap is **lost halfway** when the partner acted on it and the reply never arrived. It's
  **answered late** when the reply reaches a node that has begun a later round, even at that very
  tick, or has failed and come back. It's **answered** when the reply comes sooner. Unless nodes come
  back, no reply is late with a `--delay` of 4 or less.

An estimate rests on the last `--memory` rounds, so it trails a join by that long. It trails a
failure or a split by up to `--max-age` rounds more, since the lost addresses are still passed on. On
the small side of a split, many nodes go five rounds without a message, and lose theirs for a while.

With the other defaults, a memory of 30 suits up to about 5,000 nodes. At 10,000, most nodes have no
estimate, and those that do were lucky in their repeats and guess low, so raise it. Each row recounts
every sighting, so with a memory in the thousands, raise `--every` too. A run of 100,000 nodes for
100 rounds takes about 50 seconds and 1.2 GB.

### Nodes that come and go

Churn carries fractions of a node over to the next round, so 0.25% of 1,000 is two and three in turn.
A node that it replaces never returns. One that `revive` brings back keeps its number and its side of
any split, and remembers nothing, unless you give `--keep-contacts`. During a split it's also given an
introducer on the other side, so that the sides can find each other after the heal.

```
$ tmp/shuffle --every 20 join:1000 run:40 churn:0.25% run:60 fail:20% run:20 revive:25% run:60
                           ------- known by ------ --- contacts -- ---------- estimates ----------
round side    live islands  least  mean most    sd    dead cut-off    have  median    miss  miss90
-- 1,000 nodes joined
   20  all    1000       1     10  20.0   38   3.7      0%      0%   38.0%     919   16.5%   41.0%
   40  all    1000       1     13  20.0   29   2.6      0%      0%    100%    1021    8.1%   20.9%
-- churn now replaces 0.25% of nodes each round
   60  all    1000       1      1  19.4   30   3.8    2.6%      0%   95.3%    1031    8.1%   20.9%
   80  all    1000       1      0  19.3   28   3.8    2.8%      0%   93.5%    1058    9.3%   23.8%
  100  all    1000       1      0  19.3   31   3.9    2.9%      0%   93.4%    1048    8.9%   24.5%
-- 200 nodes failed
  120  all     800       1      0  18.4   35   4.5    7.0%      0%   92.8%    1043   30.4%   57.7%
-- 50 nodes came back
  140  all     850       1      0  19.4   33   4.1    2.7%      0%   88.4%     905    9.8%   26.8%
  160  all     850       1      1  19.4   36   3.9    2.7%      0%   93.9%     905    9.1%   23.4%
  180  all     850       1      1  19.4   29   3.9    2.8%      0%   93.9%     892    8.4%   25.1%

Addresses of 317 nodes that churn replaced from round 40: half gone after 23 rounds, 46 still lingering at the end
Addresses of 200 nodes that failed at round 100: 49 back in use; of the other 151, half gone after 25 rounds, 90% gone after 27 rounds, all gone after 29 rounds
Swaps: 166999 started, 154629 answered, 0 answered late, 11868 lost outbound, 176 lost halfway, 326 under way
```

Rounds don't slow down as replaced nodes pile up, but each of those keeps about 300 bytes.

### Keeping contacts through a restart

With `--keep-contacts`, a node that `revive` brings back starts from the list that it had when it last
failed. It keeps nothing else, so it still makes its early check-ins, and counts no sightings before
its tenth round. Without the option, this plan ends with one node in 69 lists, and an `sd` of 8.9.

```
$ tmp/shuffle --keep-contacts --every 40 join:1000 run:40 fail:100% revive:100% run:5
                           ------- known by ------ --- contacts -- ---------- estimates ----------
round side    live islands  least  mean most    sd    dead cut-off    have  median    miss  miss90
-- 1,000 nodes joined
   40  all    1000       1     13  20.0   29   2.6      0%      0%    100%    1021    8.1%   20.9%
-- 1,000 nodes failed
-- 1,000 nodes came back
   45  all    1000       1     11  20.0   30   3.2      0%      0%      0%       -       -       -

Addresses of 1,000 nodes that failed at round 40: 1000 back in use
Swaps: 44999 started, 44234 answered, 393 answered late, 0 lost outbound, 0 lost halfway, 372 under way
```

A saved list ages while its node is down, and loses the contacts that reach `--max-age`. So a node
that's down for that long comes back knowing nobody.

A saved list counts in no column of a row. But an address in it may yet be reloaded, and so isn't
gone. While many nodes stay down, dead addresses therefore linger for nearly all of `--max-age`, even
once the `dead` column is at 0%. Until then each round also searches the saved lists, which costs far
less than running their nodes did.

### Where estimates go wrong

These figures are from the last row of each plan, on the default seed.

| Plan | islands | have | median |
|-|-:|-:|-:|
| `join:1000 run:40 churn:0.25% run:100` | 1 | 93.4% | 1053 |
| `join:1000 run:40 churn:1% run:100` | 1 | 74.4% | 1143 |
| `join:1000 run:40 churn:2% run:100` | 1 | 50.3% | 1216 |
| `join:1000 run:40 churn:5% run:100` | 2 | 9.9% | 1074 |
| `join:1000 run:40 churn:10% run:100` | 33 | 6.8% | 70 |
| `--max-age 2 join:1000 run:200` | 3 | 100% | 89 |
| `--delay 10 join:5000 run:200` | 1 | 93.4% | 3451 |
| `--contacts 5 join:1000 run:100` | 1 | 0.5% | 390 |

**The defaults suit churn of up to about 1% a round,** as measured on 1,000 nodes and seeds 1 to 20.
Lists then always hold some dead addresses, so estimates run up to 15% high. At 2% only half the nodes
have one, and from 3% islands begin to form. At 10% estimates are far too low, and on every one of
those seeds there are still islands 300 rounds after the churn stops.

A short age limit, a long delay or short lists also make estimates far too low. With the first two,
nearly every node has one, so `have` is no warning.

## The code

A node's rules are in src/node.stet, which uses src/contacts.stet and src/sightings.stet and knows
nothing of the simulator. A gossip protocol would call its `sample` for a random partner. NOTES.md
has the choices that the spec left open.

## What's proved

The proofs are about the nodes and the simulated cluster. That the command hands them your options
and steps, and prints what they did, is only tested. Below, a *tick* is a tenth of a round, and a
*sighting* is an address that's passed to a node, which it counts toward its estimate.

Of one node, whatever messages it gets:

- Its list never exceeds its limit, and never holds its owner, a duplicate or a contact that has
  reached the age limit.
- Passing an address along never makes it look younger. The sender gives its age as listed, the
  receiver adds the longest that the trip can take, and each tick adds one. While a node holds an
  address, only a message from that address makes it younger.
- If it knows anyone it starts a swap in each round, with its oldest contact unless a check-in is
  due. When one is due, or it knows nobody, it asks an introducer or a former contact if it has
  any. When a check-in is due is only tested.
- Its former contacts are the last three different nodes, other than its introducers, that it took
  off its list for silence, and never include itself. Remembering one never gets it listed, passed
  on or sighted.
- As time passes it loses just the contacts that reach the age limit, and a partner that's still
  silent when the round ends. Any message from the partner, even a request, ends that silence.
- In a swap it gives up only its partner and the contacts that it sent. It never takes a reply for
  the answer to another swap, even one that's late, repeated or asked for before it last failed.
- No message makes its list shorter, and a late or repeated reply costs it no contact. Both need a
  delay under the age limit, and the command refuses any other.
- It counts no sighting in a round that it began with an empty list, or in the eight after it.
- After five whole rounds without a message, it counts no sighting in the next nine.
- It records and forgets exactly the sightings that NOTES.md describes, and says that it has no
  estimate exactly when those have too few repeats.
- If one in N pairs of its sightings are of the same address, it estimates N other nodes, to the
  nearest whole number, and adds one for itself. It never estimates fewer others than it remembers
  sighting.

Of the simulated cluster, through any joins, failures, revivals, churn, splits and losses:

- A message is either lost as it's sent, or arrives within the longest delay. At `loss:0%` none is
  lost that way. The network never makes one up or changes one. That other settings of `loss` lose
  the right share, and that no message arrives twice, are only tested.
- Every address in every list is at least as old as the true time since its owner gave that copy
  out. For one in a message or a saved list, that holds as of when it was sent or saved.
- A node that has been dead for the age limit is in no live node's list, even one that was reloaded,
  and a search for lingering addresses counts it as gone. That there's a search after every round,
  and the number of rounds that it reports, are only tested.
- Replacing nodes never changes how many are live, and a node that was replaced never comes back.
  Churn works out exactly how many are due, fractions included, and never more than are live. That
  this many are replaced before each round is only tested.
- A revival brings back the right share of the nodes that the cluster has on record as down, and no
  others. `fail` puts each node that it stops on that record. That it stays there until it comes
  back, so that `revive:100%` misses nobody, is only tested.
- A node that comes back has an introducer on each side that has a live node, counting those
  that came back before it.
- No swap that a node began before it failed can pass for one that it begins after it comes back.
- With `--keep-contacts`, a node comes back with just the contacts that it had when it last failed,
  each older by the time that it was down, less those that this takes to the age limit. Without
  it, no list is saved, and a node comes back knowing nobody. A revival changes no other node, and no
  other saved list.
- A message that arrives across a split, or for a dead node, changes no node and isn't answered.
  That every other message reaches its node is only tested.
- After every round, the swaps that were started equal those that were answered, answered late or
  lost, plus the messages on their way. A reply that reaches its node is counted as late if the node
  has come back or begun a later round, and otherwise as answered. Which kind of loss a swap had is
  only tested.
- A node that joins is on its first introducer's side, and healing puts every node on one side.

The true times are kept in fields that only proofs can see, so no node can use them and they cost
nothing. The proofs don't rule out a crash, and say nothing of a step that doesn't finish.

## What's only tested

- Which contacts a swap sends, how many, and that they're taken in, including when swaps overlap.
- That a new node gets three different live introducers, and that failures and splits take the
  right share of the nodes.
- That a node that comes back keeps its side and its ticks, starts afresh in all but its list and
  gets the right number of live introducers, and which nodes are newcomers.
- That a reloaded list keeps its order, that churn saves no list, and that saved lists count as
  lingering but in no row.
- That what's meant to be random is spread evenly, that nodes are known evenly, that estimates come
  close, and that both recover from failures and splits. These are tested on fixed seeds, and
  "Where estimates go wrong" and NOTES.md have cases where they don't hold.
- That a cluster is one island again after an outage or a split, though most introducers are dead.
  Small ones are tested on generated breaks, and the usual 40 rounds on one plan and seed. Restarts
  during a split are tested on generated small clusters, and on one large plan with 40 seeds. It
  doesn't always hold: the sides may stay apart if nearly all nodes fail during the split, or if churn
  replaces them many times over.
- The report. On generated plans, each side's figures are compared with a plain recount of its
  nodes, lingering with a plain search, and the printed lines with a second run of the plan. Late
  replies are compared with a timing of each swap by the true clock.
- That the sample runs and the table of estimates above are what the program prints.
- The reading of plans and options, that `show` accepts just the nodes that will have joined, and
  that a seed repeats its report.
- That a stopped run has written its lines so far, and that past failures, replaced nodes and a long
  memory don't slow a round down, once any saved lists have reached the age limit.

Indexes and arithmetic that aren't proved safe are checked at run time.
