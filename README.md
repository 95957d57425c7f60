# Shuffled Address Books

This program simulates a peer sampling service, so that you can see how well one would work before
you rely on it. Gossip protocols need random partners, but a large cluster can't give every node a
list of all the others. So each node here keeps a short list of contacts, keeps trading them with
other nodes, and estimates the cluster's size from how often it sees the same address.

You give the program a plan of joins, failures and network splits. It reports how evenly the nodes
are known, how long the addresses of dead nodes linger, and how far the estimates miss.

## Running it

Build the program from the top of this project:

    stet build -o tmp/shuffle

In this plan, 1,000 nodes join and half of them fail. The network then splits in two, and heals.

```
$ tmp/shuffle --every 20 join:1000 run:40 fail:50% run:60 split:30% run:60 heal run:60
                           ------- known by ------ --- contacts -- ---------- estimates ----------
round side    live islands  least  mean most    sd    dead cut-off    have  median    miss  miss90
-- 1,000 nodes joined
   20  all    1000       1     10  20.0   38   3.7      0%      0%   38.0%     919   16.5%   41.0%
   40  all    1000       1     13  20.0   29   2.6      0%      0%    100%    1021    8.1%   20.9%
-- 500 nodes failed
   60  all     500       1      5  15.5   29   4.3   20.8%      0%   99.4%    1013  102.6%  162.7%
   80  all     500       1      9  20.0   32   3.7      0%      0%   99.4%     602   20.4%   43.7%
  100  all     500       1     13  20.0   29   2.8      0%      0%    100%     510    6.0%   15.2%
-- the network split, with 150 nodes on side B
  120    A     350       1      7  18.2   29   4.0      0%    8.3%    100%     502   43.4%   64.9%
  120    B     150       1      3  10.2   21   3.6      0%   44.4%    100%     497  231.3%  322.1%
  140    A     350       1     12  20.0   34   3.5      0%      0%    100%     387   10.9%   26.6%
  140    B     150       1      7  19.9   41   5.6      0%      0%   68.7%     209   39.3%  105.7%
  160    A     350       1     11  20.0   32   3.4      0%      0%    100%     355    4.7%   11.7%
  160    B     150       1     10  20.0   30   4.1      0%      0%    100%     152    4.0%   10.7%
-- the split healed
  180  all     500       1     12  20.0   29   2.9      0%      0%    100%     447   11.2%   35.0%
  200  all     500       1     13  20.0   32   2.9      0%      0%    100%     516    5.6%   13.8%
  220  all     500       1     11  20.0   30   3.0      0%      0%    100%     511    5.6%   13.4%

Addresses of 500 nodes that failed at round 40: half gone after 28 rounds, 90% gone after 31 rounds, all gone after 35 rounds
Swaps: 129999 started, 113662 answered, 0 answered late, 15963 lost outbound, 187 lost halfway, 187 under way
```

With no steps, `tmp/shuffle` runs a longer tour. `tmp/shuffle --help` lists the options, such as the
length of a list and the seed. The same command always prints the same report.

To make your own plan, give these steps in the order that they happen. A mistake in one is refused
with exit code 2 before anything runs.

| Step | What happens |
|-|-|
| `join:N` | N nodes join. Nodes are numbered from 0 |
| `run:N` | N rounds pass |
| `fail:P%` | That share of the live nodes stops without warning |
| `revive:P%` | That share of the nodes that `fail` stopped, and that are still down, comes back |
| `churn:P%` | Until the next `churn`, new nodes replace that share of the live ones before each round |
| `split:P%` | That share of the live nodes becomes side B, and can't reach the rest, side A |
| `heal` | The split ends |
| `loss:P%` | From now on, the network loses that share of messages |
| `show:NODE` | Prints a node's estimate, and its contacts with their ages in rounds. It must have joined by then, by `join` or by churn |

A percentage is whole, except that `churn`'s may have up to three digits after a point.

## Reading a report

A line that begins with `--` is a step. Each row describes the live nodes after a round, and during
a split each side has a row of its own. The last lines say how long dead addresses lingered, and how
the swaps ended.

- **islands** counts the groups of nodes that have no contact between them. It leaves out a group
  made only of *newcomers*, the nodes that churn brought in and that haven't yet run ten rounds.
- **known by** is how many lists on its side hold each live node. A smaller standard deviation,
  `sd`, is more even. Lists of 20 that were drawn at random would give about 4.5.
- **contacts** gives the shares of all contacts that are `dead`, and that are `cut-off`, which means
  live but on the other side of a split.
- **estimates** gives the share of nodes that have one, and their median. `miss` is the median
  distance from `live`, and `miss90` the 90th percentile. All three interpolate between neighbors.
- A dead address is **gone** when no list, even a saved one, holds it, and no message holds a copy
  that will arrive under the age limit. That takes `--max-age` rounds at most. If its node comes back
  first, it's **back in use**, and never counts as gone. "Half", "90%" and "all" are shares of
  the addresses that aren't back in use.
- A swap is **lost halfway** when the partner acted on it and the reply never arrived. It's
  **answered late** when the reply reaches a node that has begun a later round, even at that very
  tick, or has failed and come back. It's **answered** when the reply comes sooner. Unless nodes come
  back, no reply is late with a `--delay` of 4 or less.

## How a node works

Once a round, which is ten *ticks*, a node swaps a few contacts with its oldest one. It retires that
contact if no answer comes, and drops any contact that reaches the age limit, `--max-age`. Each
address that it's passed is a *sighting*, and the more of those repeat, the smaller its estimate is.

To find its way back after an outage or a split, a node now and then *checks in*. It asks one of the
*introducers* that it joined through, or one of its *former contacts*, the last three that it retired
for silence. A survivor that remembers only dead nodes, and that nobody calls, stays alone.

Lists that are filling up hold copies of each other, which would pass for the repeats of a tiny
cluster. So a new node counts no sightings before its tenth round. A node that begins a round with an
empty list *starts over*, and pauses its sightings for nine rounds. One that has had no message for
five whole rounds pauses them too, since an outage drains lists long before it empties them.

### Nodes that come and go

Churn carries fractions of a node over to the next round, so 0.25% of 1,000 is two and three in turn.
A node that it replaces never returns. One that `revive` brings back keeps its number and its side of
any split, and remembers nothing, unless you give `--keep-contacts`. During a split it's also given an
introducer on the other side, so that the sides can find each other after the heal.

```
$ tmp/shuffle --every 20 join:1000 run:40 churn:0.25% run:60 fail:20% run:20 revive:25% run:60
                           ------- known by ------ --- contacts -- ---------- estimates ----------
round side    live islands  least  mean most    sd    dead cut-off    have  median    miss  miss90
-- 1,000 nodes joined
   20  all    1000       1     10  20.0   38   3.7      0%      0%   38.0%     919   16.5%   41.0%
   40  all    1000       1     13  20.0   29   2.6      0%      0%    100%    1021    8.1%   20.9%
-- churn now replaces 0.25% of nodes each round
   60  all    1000       1      1  19.4   30   3.8    2.6%      0%   95.3%    1031    8.1%   20.9%
   80  all    1000       1      0  19.3   28   3.8    2.8%      0%   93.5%    1058    9.3%   23.8%
  100  all    1000       1      0  19.3   31   3.9    2.9%      0%   93.4%    1048    8.9%   24.5%
-- 200 nodes failed
  120  all     800       1      0  18.4   35   4.5    7.0%      0%   92.8%    1043   30.4%   57.7%
-- 50 nodes came back
  140  all     850       1      0  19.4   33   4.1    2.7%      0%   88.4%     905    9.8%   26.8%
  160  all     850       1      1  19.4   36   3.9    2.7%      0%   93.9%     905    9.1%   23.4%
  180  all     850       1      1  19.4   29   3.9    2.8%      0%   93.9%     892    8.4%   25.1%

Addresses of 317 nodes that churn replaced from round 40: half gone after 23 rounds, 46 still lingering at the end
Addresses of 200 nodes that failed at round 100: 49 back in use; of the other 151, half gone after 25 rounds, 90% gone after 27 rounds, all gone after 29 rounds
Swaps: 166999 started, 154629 answered, 0 answered late, 11868 lost outbound, 176 lost halfway, 326 under way
```

Rounds don't slow down as replaced nodes pile up, but each of those keeps about 300 bytes.

### Keeping contacts through a restart

With `--keep-contacts`, a node that `revive` brings back starts from the list that it had when it last
failed, in the same order. It keeps nothing else, so it still checks in as a new node does, and counts
no sightings before its tenth round. Churn saves no lists. Without the option, this plan ends with one
node in 69 lists, and an `sd` of 8.9.

```
$ tmp/shuffle --keep-contacts --every 40 join:1000 run:40 fail:100% revive:100% run:5
                           ------- known by ------ --- contacts -- ---------- estimates ----------
round side    live islands  least  mean most    sd    dead cut-off    have  median    miss  miss90
-- 1,000 nodes joined
   40  all    1000       1     13  20.0   29   2.6      0%      0%    100%    1021    8.1%   20.9%
-- 1,000 nodes failed
-- 1,000 nodes came back
   45  all    1000       1     11  20.0   30   3.2      0%      0%      0%       -       -       -

Addresses of 1,000 nodes that failed at round 40: 1000 back in use
Swaps: 44999 started, 44234 answered, 393 answered late, 0 lost outbound, 0 lost halfway, 372 under way
```

A saved list ages while its node is down, and loses the contacts that reach `--max-age`. So a node
that's down for that long comes back knowing nobody.

A saved list isn't shown, and counts in no column of a row. But an address in it may yet be reloaded,
and so isn't gone. While many nodes stay down, dead addresses therefore linger for nearly all of
`--max-age`, even once the `dead` column is at 0%, and even if the plan has no `revive`. Until then
each round also searches the saved lists, which costs far less than running their nodes did.

## Where estimates go wrong

An estimate rests on the last `--memory` rounds, so it trails a join by that long. It trails a
failure or a split by up to `--max-age` rounds more, since the lost addresses are still passed on. On
the small side of a split, many nodes go five rounds without a message, and lose theirs for a while.

With the other defaults, a memory of 30 suits up to about 5,000 nodes. At 10,000, most nodes have no
estimate, and those that do were lucky in their repeats and guess low, so raise it.

Each row recounts every sighting, so with a memory in the thousands, raise `--every` too. A run of
100,000 nodes for 100 rounds takes about 50 seconds and 1.2 GB.

These figures are from the last row of each plan, on the default seed.

| Plan | islands | have | median |
|-|-:|-:|-:|
| `join:1000 run:40 churn:0.25% run:100` | 1 | 93.4% | 1053 |
| `join:1000 run:40 churn:1% run:100` | 1 | 74.4% | 1143 |
| `join:1000 run:40 churn:2% run:100` | 1 | 50.3% | 1216 |
| `join:1000 run:40 churn:5% run:100` | 2 | 9.9% | 1074 |
| `join:1000 run:40 churn:10% run:100` | 33 | 6.8% | 70 |
| `--max-age 2 join:1000 run:200` | 3 | 100% | 89 |
| `--delay 10 join:5000 run:200` | 1 | 93.4% | 3451 |
| `--contacts 5 join:1000 run:100` | 1 | 0.5% | 390 |

**The defaults suit churn of up to about 1% a round,** as measured on 1,000 nodes and seeds 1 to 20.
Lists then always hold some dead addresses, so estimates run up to 15% high. At 2% only half the nodes
have one, and from 3% islands begin to form. At 10% estimates are far too low, and on every one of
those seeds there are still islands 300 rounds after the churn stops.

A short age limit, a long delay or short lists also make estimates far too low. With the first two,
nearly every node has one, so `have` is no warning.

## How soon islands rejoin

A cluster is usually one island again within 40 rounds of an outage's end, but that isn't promised.
A small island only rejoins when a check-in happens to draw a live node outside it. After
`join:1000 run:40 fail:50% run:60 loss:100% run:25 loss:0%` it takes 12 rounds on the default seed,
and at most 40 on seeds 1 to 200, except for seed 76, which takes 41, and seed 143, which takes 42.

The sides of a split may stay apart after it heals, if nearly all nodes failed during it, or if churn
replaced them many times over.

## What's proved

The proofs are about the nodes and the simulated cluster. They don't rule out a crash, and say
nothing of a step that doesn't finish.

These hold for one node, whatever messages it gets:

- Its list never exceeds its limit, and never holds its owner, a duplicate or a contact that has
  reached the age limit.
- Passing an address along never makes it look younger. The sender gives its age as listed, the
  receiver adds the longest that the trip can take, and each tick adds one. While a node holds an
  address, only a message from that address makes it younger.
- If it knows anyone, it starts a swap in each round, with its oldest contact unless it's checking
  in. When it's checking in, or knows nobody, it asks an introducer or a former contact if it has any.
- Its former contacts are the last three different nodes, other than its introducers, that it took
  off its list for silence, and never include itself. Remembering one never gets it listed, passed
  on or sighted.
- As time passes it loses just the contacts that reach the age limit, and a partner that's still
  silent when the round ends. Any message from the partner, even a request, ends that silence.
- In a swap it gives up only its partner and the contacts that it sent. It never takes a reply for
  the answer to another swap, even one that's late, repeated or asked for before it last failed.
- So long as the longest delay is under the age limit, no message makes its list shorter, and a late
  or repeated reply costs it no contact.
- If it begins a round with an empty list, or after five whole rounds without a message, it counts no
  sighting in that round or the next eight. Nor does it count any before its tenth round.
- Outside those pauses it records every sighting, as NOTES.md defines one, and it forgets just those
  that are older than its memory. It says that it has no estimate exactly when the rest have too few
  repeats.
- If one in N pairs of its sightings are of the same address, it estimates N other nodes, to the
  nearest whole number, and adds one for itself. It never estimates fewer others than it remembers
  sighting.

These hold for the simulated cluster, through any joins, failures, revivals, churn, splits and losses:

- A message is either lost as it's sent, or arrives within the longest delay. At `loss:0%` none is
  lost that way. The network never makes one up or changes one.
- A message that arrives across a split, or for a dead node, changes no node and isn't answered.
- Every address in every list is at least as old as the true time since its owner gave that copy
  out. For one in a message or a saved list, that holds as of when it was sent or saved.
- A node that has been dead for the age limit is in no live node's list, even one that was reloaded,
  and any search for lingering addresses counts it as gone.
- Replacing nodes never changes how many are live, and a node that was replaced never comes back.
  Churn works out exactly how many are due, fractions included, and never more than are live.
- `fail` records each node that it stops as down. A revival brings back the right share of the nodes
  that are on that record, and no others.
- A node that comes back has an introducer on each side that has a live node, counting those that
  came back before it.
- No swap that a node began before it failed can pass for one that it begins after it comes back.
- With `--keep-contacts`, a node comes back with just the contacts that it had when it last failed,
  each older by the time that it was down, less those that this takes to the age limit. Without
  it, no list is saved, and a node comes back knowing nobody. A revival changes no other node, and no
  other saved list.
- After every round, the swaps that were started equal those that were answered, answered late or
  lost, plus the messages on their way. A reply that reaches its node is counted as late if the node
  has come back or begun a later round, and otherwise as answered.
- A node that joins is on its first introducer's side, and healing puts every node on one side.

## What's only tested

The command itself isn't proved, so only tests cover these:

- It reads plans and options, hands them to the cluster, and refuses a `--delay` that isn't under the
  age limit. `show` accepts just the nodes that will have joined, and a seed repeats its report.
- It replaces the nodes that are due before each round, and searches for lingering addresses after it.
- The report says what happened. On generated plans, each side's figures are compared with a plain
  recount of its nodes, the rounds that addresses linger with a plain search, and the printed lines
  with a second run of the plan. Late replies are compared with a timing of each swap by the true clock.
- A stopped run has written its lines so far. Past failures, replaced nodes and a long memory don't
  slow a round down, once any saved lists have reached the age limit.
- The sample runs and the table of estimates on this page are what the program prints.

The proofs also leave these parts of the nodes and the cluster to tests:

- A node checks in at the right times. A swap sends the right contacts, and they're taken in, even
  when swaps overlap.
- The network loses the share of messages that `loss` sets, and delivers none twice. Every message
  that isn't lost, and doesn't meet a split or a dead node, reaches its node. A lost swap is counted
  under the right kind of loss.
- A new node gets three different live introducers, and just the right nodes are newcomers. Failures
  and splits take the right share of the nodes.
- A failed node stays on record as down until it comes back, so `revive:100%` misses nobody. It keeps
  its side and its ticks, starts afresh in all but its list, and gets the right number of live
  introducers.
- A reloaded list keeps its order, churn saves no list, and saved lists count as lingering but in no
  row.

How well the protocol works is only tested too, and the sections above give cases where it fails:

- What's meant to be random is spread evenly. Nodes are known evenly, estimates come close, and both
  recover from failures and splits. These are tested on fixed seeds.
- A cluster is one island again after an outage or a split, though most introducers are dead. Small
  clusters are tested on generated outages, splits and restarts. The usual 40 rounds are tested on one
  plan and seed for an outage, and on one plan with 40 seeds for restarts during a split.

Indexes and arithmetic that aren't proved safe are checked at run time.

## The code

To check a change, run `stet prove --thorough` and then `stet test --thorough --scripts`. NOTES.md has
the rules that must always hold, and the finer ones that this page leaves out.

- A node's rules are in src/node.stet, which uses src/contacts.stet and src/sightings.stet and knows
  nothing of the simulator. A gossip protocol would call its `sample` for a random partner.
- src/cluster.stet has the state of the simulated cluster and the claims about it, and the files in
  src/cluster/ change it. The true times are kept in fields that only proofs can see, so no node can
  use them and they cost nothing.
- src/plan.stet reads a plan, and src/simulation.stet carries it out. src/survey.stet and
  src/lingering.stet measure the cluster, and src/report.stet words the result.
- A module's tests are beside it, and share src/helpers.tests. Those of the whole command are in
  src/command/, by subject. The scripts in test/ run the built program at larger sizes, and
  test/reports/ has whole reports that it must print byte for byte.
