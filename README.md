# Shuffled Address Books

A peer sampling service, and a simulator that drives it. Each node keeps a short list of contacts.
Once a round it swaps a few of them with its oldest contact, and retires that contact if no answer
comes. It estimates the cluster's size from how often the addresses that it's passed repeat.

## Running it

    stet build -o tmp/shuffle
    tmp/shuffle           # a tour of joins, a mass failure and a split
    tmp/shuffle --help    # the settings, such as the list's limit and the seed

To make your own plan, give these steps in the order that they happen. A mistake in one is refused
with exit code 2 before anything runs.

| Step | What happens |
|-|-|
| `join:N` | N nodes join. Nodes are numbered from 0 |
| `run:N` | N rounds pass |
| `fail:P%` | That share of the live nodes stops without warning |
| `split:P%` | That share, side B, is cut off from the rest, side A |
| `heal` | The split ends |
| `loss:P%` | From now on, the network loses that share of messages |
| `show:NODE` | Prints a node's estimate, and its contacts with their ages in rounds |

```
$ tmp/shuffle --every 20 join:1000 run:40 fail:50% run:60 split:30% run:60 heal run:60
                           ------- known by ------ --- contacts -- ---------- estimates ----------
round side    live islands  least  mean most    sd    dead cut-off    have  median    miss  miss90
-- 1,000 nodes joined
   20  all    1000       1     10  20.0   38   3.7      0%      0%   38.0%     919   16.5%   41.0%
   40  all    1000       1     13  20.0   29   2.6      0%      0%    100%    1021    8.1%   20.9%
-- 500 nodes failed
   60  all     500       1      4  15.6   32   4.2   20.5%      0%   99.8%     997   99.4%  152.0%
   80  all     500       1     11  20.0   33   3.8      0%      0%    100%     594   18.8%   43.8%
  100  all     500       1     12  20.0   30   2.9      0%      0%    100%     507    5.8%   14.0%
-- the network split, with 150 nodes on side B
  120    A     350       1      8  18.2   32   4.1      0%    8.3%    100%     506   44.6%   67.7%
  120    B     150       1      3  10.7   21   4.0      0%   42.9%    100%     500  233.0%  299.6%
  140    A     350       1     10  20.0   34   3.7      0%      0%    100%     386   10.9%   23.7%
  140    B     150       1      9  20.0   31   5.1      0%      0%   98.7%     231   54.0%  104.3%
  160    A     350       1     12  20.0   30   3.2      0%      0%    100%     354    4.9%   12.0%
  160    B     150       1     10  20.0   32   4.0      0%      0%    100%     154    4.0%   10.1%
-- the split healed
  180  all     500       1     11  20.0   32   3.1      0%      0%    100%     433   13.4%   41.6%
  200  all     500       1     12  20.0   29   3.0      0%      0%    100%     512    6.0%   14.6%
  220  all     500       1     11  20.0   30   3.0      0%      0%    100%     510    5.2%   13.8%

Addresses of 500 nodes that failed at round 40: half gone after 28 rounds, 90% gone after 31 rounds, all gone after 34 rounds
Swaps: 129999 started, 113952 answered, 15691 lost outbound, 172 lost halfway, 184 under way
```

- **islands** counts the groups of nodes that have no contact between them.
- **known by** is how many lists on its side hold each live node. A smaller standard deviation,
  `sd`, is more even. Lists of 20 that were drawn at random would give about 4.5.
- **contacts** gives the shares of all contacts that are dead, or live but across the split.
- **estimates** gives the share of nodes that have one, and their median. `miss` is the median
  distance from `live`, and `miss90` the distance that nine in ten are within.
- A dead address is **gone** when no list and no message holds it.
- A swap is **lost halfway** when the partner acted on it and the reply never arrived.

An estimate rests on the last `--memory` rounds, so it trails a change by that long. The default of
30 suits up to about 5,000 nodes. At 10,000, most nodes have no estimate, and those that do were
lucky in their repeats and guess low, so raise it. A run of 100,000 nodes for 100 rounds takes about
50 seconds and 1.1 GB.

## The code

A node's rules are in src/node.stet, which uses src/contacts.stet and src/sightings.stet and knows
nothing of the simulator. A gossip protocol would call its `sample` for a random partner. NOTES.md
has the choices that the spec left open.

## What's proved

- A contact list never exceeds its limit, and never holds its owner, a duplicate or a contact past
  the age limit.
- Passing an address along never makes it look younger. A node sends it at the age that it has
  there, the receiver adds the longest that the trip can take, and each tick adds one. An address
  that a node holds only gets younger by a message from its owner.
- A node says that it has no estimate exactly when the sightings that it remembers have too few
  repeats. Which sightings it records and forgets is only tested.
- A node that knows anyone starts a swap in each round, with its oldest contact unless a check-in
  with an introducer is due. When one is due is only tested.
- While a node hears nothing, it loses no contact but its swap's partner and those past the age limit.

## What's only tested

- That the network keeps to its longest delay, and so a dead node's address never looks younger than
  its death and is in no list past the age limit. This is checked at each tick of generated plans.
- Which contacts a swap trades, including when swaps overlap or a reply is late.
- That nodes are known evenly, that estimates come close, and that both recover from failures and
  splits. These are statistical, and are tested on fixed seeds.
- The report's figures, the reading of plans and options, and that a seed repeats its report.

Indexes and arithmetic that aren't proved safe are checked at run time.
