# Reviews

## 2027-01-07, at 852e602

No bug found.

### For the owner to decide

Each of these follows from a rule or a gap that README.md or NOTES.md states. The worst is first.

1. **A healed split can stay split for good, if the nodes restarted during it.**

       --keep-contacts join:1000 run:40 split:30% run:60 fail:100% revive:100% run:60 fail:20% run:60 heal run:3000

   This ends with `islands` 2 and a median estimate of 541 for 800 live nodes, 3,000 rounds after the
   heal, with no loss. On seeds 1 to 40, 300 rounds after the heal, 9 are still split, and 11 without
   `--keep-contacts`. With `fail:50%` in place of `fail:20%`, it's 24 and 31. With `fail:50%` and no
   restart, or the restart and no later failure, it's none. A node that comes back forgets its former
   contacts, and is introduced to its own side if anyone there is live, as NOTES.md says. But the
   warnings speak only of a lone survivor or a small island, and these are the two whole sides.
   Should a node that comes back keep some way to reach the other side?
2. **A survivor that knows only dead nodes never rejoins.** `join:1000 run:40 fail:95% run:300` ends
   with its 50 live nodes in 8 islands, and none of seeds 1 to 40 ends with one. Is that acceptable
   after so large a failure?
3. **Where few nodes have an estimate, those that do are far too low.** `join:20000 run:100` gives a
   median of 8038, from 0.6% of the nodes. README.md warns of that for large clusters, but short lists
   do it too: `--contacts 5 join:1000 run:100` gives 365, from 0.8%. A row shows this in `have`, but a
   node can't tell that its estimate is one of the lucky ones. Should it need more evidence?
4. **`--keep-contacts` changes what the lingering lines measure** (an open question in NOTES.md). After
   `join:1000 run:40 fail:100% run:40`, all are gone after 1 round without it, and after 40 with it,
   though no node is live in either. The ticket wants to compare one plan both ways, and these lines
   can't be compared. Should they count only live lists and messages?
5. **Nothing checks that a plan fits in memory.** `join:100000 run:100` takes 1.2 GB, and `join` accepts
   10,000 times as many. I didn't run one that wouldn't fit. Should such a plan be refused at the start?

### What I tried

- The 20 given cases and README.md's three sample runs match byte for byte. NOTES.md's figures for
  rejoining after an outage hold on seeds 1 to 200.
- 4,000 random small plans with every kind of step, half or so with `--keep-contacts`, showing every
  node after every step. A separate script checked the lists' rules, that a dead address is never
  younger than its death, each reloaded list and its ages, that `revive` changes no other list, the rows
  outside a split (but not `islands` under churn), that no failure is "all gone" while a list holds one
  of its addresses, and which nodes `show` accepts. Showing nodes or cutting a `run` up changed nothing.
- Odd steps and options: signs, leading zeros, huge numbers, bad UTF-8, control characters, repeated
  options, nearly every setting at a billion, a delay at and past the age limit, and a full disk for output.
- Clusters of 3 to 20,000, lists of 3 to 500, 50% loss, long delays, and churn through a split and an
  outage.
- Speed: 100,000 nodes for 100 rounds (54 s), a full restart of 100,000 during a split (15 s), 2,000
  cycles of failure and revival (6 s), and two million nodes replaced (2 s).
- Two slips, in a scratch copy, left all 171 claims proved: `revive` forgetting the nodes that it
  leaves down, and the network losing every message at any `loss` above 0%. The program has neither, and
  has tests for both.
