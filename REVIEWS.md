# Reviews

## 2027-01-07, at 852e602

No bug found.

### For the owner to decide

Each of these follows from a rule or a gap that README.md or NOTES.md states. The worst is first.

1. **A healed split can stay split for good, if the nodes restarted during it.**

       --keep-contacts join:1000 run:40 split:30% run:60 fail:100% revive:100% run:60 fail:20% run:60 heal run:3000

   This ends with `islands` 2 and a median estimate of 541 for 800 live nodes, 3,000 rounds after the
   heal, with no loss. On seeds 1 to 40, 300 rounds after the heal, 9 are still split, and 11 without
   `--keep-contacts`. With `fail:50%` in place of `fail:20%`, it's 24 and 31. With `fail:50%` and no
   restart, or the restart and no later failure, it's none. A node that comes back forgets its former
   contacts, and is introduced to its own side if anyone there is live, as NOTES.md says. But the
   warnings speak only of a lone survivor or a small island, and these are the two whole sides.
   Should a node that comes back keep some way to reach the other side?
2. **A survivor that knows only dead nodes never rejoins.** `join:1000 run:40 fail:95% run:300` ends
   with its 50 live nodes in 8 islands, and none of seeds 1 to 40 ends with one. Is that acceptable
   after so large a failure?
3. **Where few nodes have an estimate, those that do are far too low.** `join:20000 run:100` gives a
   median of 8038, from 0.6% of the nodes. README.md warns of that for large clusters, but short lists
   do it too: `--contacts 5 join:1000 run:100` gives 365, from 0.8%. A row shows this in `have`, but a
   node can't tell that its estimate is one of the lucky ones. Should it need more evidence?
4. **`--keep-contacts` changes what the lingering lines measure** (an open question in NOTES.md). After
   `join:1000 run:40 fail:100% run:40`, all are gone after 1 round without it, and after 40 with it,
   though no node is live in either. The ticket wants to compare one plan both ways, and these lines
   can't be compared. Should they count only live lists and messages?
5. **Nothing checks that a plan fits in memory.** `join:100000 run:100` takes 1.2 GB, and `join` accepts
   10,000 times as many. I didn't run one that wouldn't fit. Should such a plan be refused at the start?

### What I tried

- The 20 given cases and README.md's three sample runs match byte for byte. NOTES.md's figures for
  rejoining after an outage hold on seeds 1 to 200.
- 4,000 random small plans with every kind of step, half or so with `--keep-contacts`, showing every
  node after every step. A separate script checked the lists' rules, that a dead address is never
  younger than its death, each reloaded list and its ages, that `revive` changes no other list, the rows
  outside a split (but not `islands` under churn), that no failure is "all gone" while a list holds one
  of its addresses, and which nodes `show` accepts. Showing nodes or cutting a `run` up changed nothing.
- Odd steps and options: signs, leading zeros, huge numbers, bad UTF-8, control characters, repeated
  options, nearly every setting at a billion, a delay at and past the age limit, and a full disk for output.
- Clusters of 3 to 20,000, lists of 3 to 500, 50% loss, long delays, and churn through a split and an
  outage.
- Speed: 100,000 nodes for 100 rounds (54 s), a full restart of 100,000 during a split (15 s), 2,000
  cycles of failure and revival (6 s), and two million nodes replaced (2 s).
- Two slips, in a scratch copy, left all 171 claims proved: `revive` forgetting the nodes that it
  leaves down, and the network losing every message at any `loss` above 0%. The program has neither, and
  has tests for both.

## 2027-01-07, at 33358d1

One small bug. This review looked where the one above didn't, and that one's five gaps still stand.

### Bug: a dead address is still listed when the age limit has run out

    --max-age 10 join:1000 run:40 fail:50% run:10 show:93 show:178 run:1

- **The right answer.** Rule 5 of NOTES.md says that a dead node's address leaves every list within
  the age limit. So no list should hold one at round 50, and all should be gone after 10 rounds.
- **What it did.** At round 50, node 93 is dead, and live node 178 still knows `93 (10.0)`. The row has
  `<0.1%` under `dead`, and the lingering line says `all gone after 11 rounds`.

It says 11 on all of seeds 1 to 40, and with `--max-age 20` it says 21 on 14 of them. I didn't see it at
the default limit of 40. The address stays just one tick too long, which the report shows as a round.
`--help` and README.md's proved rule allow that tick, and the test of rule 5 waits a round more than
the limit, so the owner may prefer to reword the rule.

### For the owner to decide

The program follows NOTES.md in each of these. The worst is first.

1. **An outage of 20 rounds still gives wild estimates.** `join:10000 run:40 loss:100% run:20 loss:0% run:8`
   ends with 73.6% of the nodes having an estimate, and their median is 143. That's the harm that
   starting over was added to prevent. With 1,000 nodes it's 81.0% and 132. At both sizes, on all of seeds
   1 to 20, most nodes have an estimate and the median is under a fifth of the truth. It lasts for over
   30 rounds. The outage leaves lists nearly empty, and a node starts over only if its list is quite empty:
   after an outage of 25 rounds, none of the 10,000 has an estimate. Should a nearly empty list count too?
2. **Restarts alone can make a split permanent.** README.md warns of it "if every node restarts during a
   split and some then fail", but no node has to stay down.

       join:1000 run:40 split:30% run:60 fail:99% revive:100% run:30 fail:99% revive:100% run:30 heal run:3000

   This ends with all 1,000 live, in 2 islands. On seeds 1 to 40, 300 rounds after the heal, 35 are still
   split, and 38 with `--keep-contacts`. Restarting half at a time does it too: with 12 turns of
   `fail:50% run:5 revive:100% run:5` during the split it's 34, and with 16 turns all 40. This widens the
   first gap of the review above, and asks the same question.
3. **Heavy churn makes estimates far too low, though README.md says that under churn they "run a little
   high".** `join:1000 run:40 churn:10% run:100` gives a median of 80, from 8.6% of the nodes, and it's under
   250 on all of seeds 1 to 40. Once that churn stops, all 40 still have more than one island 300 rounds
   later. At 2%, estimates are about a fifth too high, and all 40 end as one island. Should README.md say
   how much churn the defaults suit?
4. **A short age limit or a long delay gives nearly every node a low estimate,** so `have` is no warning.
   `--max-age 2 join:1000 run:200` gives one island and a median of 94, from 100% of the nodes.
   `--delay 10 join:5000 run:200` gives 3451, from 93.4%. NOTES.md warns only of `--max-age 1`, and says only
   that long delays make nodes less evenly known. Should it name these too?

### What I tried

- 6,100 random small plans, with every step and option, against a model in Python that draws the same
  random numbers. Every figure agreed, including those that the last review's script left out: both sides'
  rows in a split, `islands` under churn, estimates, each lingering time and each outcome of a swap. No
  address came back once it was gone, unless its node did. The model's report follows README.md, but
  its swaps follow the code, so it could share a mistake in those.
- 1,000 random plans without `--keep-contacts` print the same bytes as the build from before that option.
- Estimates after outages of 7 to 30 rounds, under churn of 1% to 50%, after a join of 200 times the
  cluster, and with lists that expire just after they're reloaded. Churn through a split of 1,000 rounds.
- Speed: 100,000 rounds of 10 nodes under churn take about a second, even after 200,000 nodes have failed
  and saved their lists. Lists of 1,000 on 2,000 nodes take half a second a round.
