# Audience counts by gossip

An advertising exchange has several bidding nodes, and each of them wants to know roughly how many
different viewers a campaign has reached lately. No node sees every view, and lists of viewers would be
too large to pass around. This program has the rules by which the nodes find out anyway, and a command
that tries those rules on a simulated network. The command plays made-up views, or a log of your own,
and compares each node's estimate with the exact count while packets are lost, the network is split, and
nodes restart or retire.

In place of a list, each node keeps a small summary called a *sketch*. It scrambles each viewer's
number, and remembers only the rarest bit patterns and when it last saw them. The more viewers there
are, the rarer those patterns get, so they give an estimate for any recent stretch of time, which is
called a *window*. The method is known as a sliding HyperLogLog. The nodes *gossip*, which means that
each keeps asking the others for the changes to their sketches. Their packets hold patterns and times
but no viewers, and hearing the same thing twice never raises a count.

Sometimes a node's news of another is too old to cover the window, so its count may be too low. The
estimate then *names* that other node, and says which time is missing.

## Running it
Build the program with `stet build`, which writes it to tmp/main. This command runs three nodes for a
minute, cuts node 0 off for a while, and later crashes node 2:

    tmp/main --nodes 3 --duration 1m --every 20s --window 20s --loss 20 --split 0@10s..25s --crash 2@45s..50s

It prints an introduction, a report every 20 seconds, and a summary:

    3 nodes, with sketches of 1,024 registers and a standard error of 3.3%.
    They gossip every 100ms, in packets of up to 1,200 bytes.
    The network loses 20% of packets, repeats 5%, and takes up to 40ms.
    From 10s to 25s, node 0 is split from the rest.
    From 45s to 50s, node 2 is down, and it restarts with an empty memory.

    At 20s               viewers   error  missing news
      last 20s  exact     45,707
                central   45,835   +0.3%
                node 0    27,601  -39.6%  node 1 since 9.109s, node 2 since 8.522s
                node 1    36,368  -20.4%  node 0 since 9.77s
                node 2    36,146  -20.9%  node 0 since 9.77s

    At 40s               viewers  error  missing news
      last 20s  exact     55,171
                central   53,725  -2.6%
                node 0    51,377  -6.9%
                node 1    52,138  -5.5%
                node 2    52,787  -4.3%

    At 1m                viewers   error  missing news
      last 20s  exact     53,732
                central   50,047   -6.9%
                node 0    48,763   -9.2%  node 2 from 44.37s to 50s
                node 1    48,240  -10.2%  node 2 from 44.37s to 50s
                node 2    48,846   -9.1%  node 2 from 44.37s to 50s

    Estimates              count  mean error  worst error
      by a central sketch      3        3.3%         6.9%
      that name nobody         3        5.6%         6.9%
      that name a node         6       18.3%        39.6%

    163,186 views, 2,917 packets: 605 lost, 106 repeated, 256 stopped by a split.
    The packets had 1,131,446 bytes in all, and the largest had 1,200.

In each report, `exact` is the true number of different viewers. `central` is the estimate of one sketch
that was given every view, so its error is the sketch's own, and the rest of a node's error is from
gossip. The last column has the nodes that each estimate names.

At 20s the network is split, so each side's count is far too low, and names the other side. By 40s the
nodes have caught up. At 1m node 2 has restarted with an empty memory. It got its sketch back from the
others, but the views that it hadn't passed on are gone. So it's named, even by itself, until the window
has slid past that hole.

News is always a little late, so the last moments of a window are excused. This *grace* is 3 seconds
(`--grace`), or a tenth of the window if that's less. An estimate that names nobody can still miss the
views in the grace.

News takes a second or so to get around with the default settings. It takes longer with more nodes,
more traffic, a larger sketch or smaller packets, and once it's later than the grace, the estimates
name those nodes. To catch up, raise `--budget`, which is the most bytes in a packet, or lower
`--interval`, which is the time between a node's rounds of gossip. Changes come from a peer at one
packet for each round trip, so on a slow network it's the budget that helps most.

Here are some other runs to try:

    tmp/main                                   # five nodes for three minutes, with a split and a crash
    tmp/main --calm --nodes 32 --budget 9000   # more nodes, with no split and no crash
    tmp/main --help                            # every option, and its default

## Retiring a node
`--retire` takes nodes out of service for good, at any time from `0s` to the end of the run. It can be
repeated, and a node that's given twice retires at the earlier time. At least one node has to stay. The
run still has the default split and crash, unless you choose your own or give `--calm`.

    tmp/main --calm --window 1m --retire 3,4@1m

Once it has retired, a node takes no views, sends nothing and never restarts, and the others stop
asking it. Made-up views go to the nodes that are up. A logged view at a retired node goes to the next
higher node that hasn't retired, wrapping round to 0, even if that one is down.

Every node knows the plan, so no estimate names a node for the time since it retired. But the views
that it hadn't passed on are gone, so it's named for those last moments until the window has slid past
them, which here is at 2m. This is the third of the six reports that the command above prints:

    At 1m30s            viewers  error  missing news
      last 1m  exact    127,207
               central  119,257  -6.2%
               node 0   118,681  -6.7%  node 3 from 59.639s to 1m, node 4 from 59.093s to 1m
               node 1   118,690  -6.7%  node 3 from 59.639s to 1m, node 4 from 59.093s to 1m
               node 2   118,790  -6.6%  node 3 from 59.639s to 1m, node 4 from 59.093s to 1m
               node 3   retired
               node 4   retired

## Replaying a log
`--log` replays a file's views in place of made-up ones, so it can't go with `--rate` or `--audience`.
These commands write a small log, and replay it:

    cat > views.csv <<'END'
    time,node,campaign,viewer
    1500,0,shoes,90417
    2000,1,shoes,512
    2500,2,hats,90417
    10000,2,hats,77
    END
    tmp/main --log views.csv                                   # every campaign, in byte order
    tmp/main --log views.csv --reach shoes --reach shoes+hats  # just these, in this order

`--reach shoes+hats` counts a *combination*: the viewers who saw either campaign, each of them once.

In a log, the time is in milliseconds since the run began, below 86,400,000, and the node is below
`--nodes`. A campaign is 1 to 32 ASCII letters, digits, hyphens or underscores, case matters, and a log
may have 64 of them. The viewer is below 2^64, and is the same person in every campaign. Numbers are
plain digits. Lines may come in any order and end in CRLF, the header is optional, and empty lines are
skipped. A log with a bad line is refused, with that line's number.

The run ends on the first whole second after the latest view. If `--duration` ends it sooner, the
views from then on are left out. It still has a split and a crash, unless you choose your own or give
`--calm`.

**Counts can be trusted only if viewers can't choose their own numbers.** A sketch can't tell a few
numbers that were chosen for their rare patterns from a huge audience, so such viewers can inflate a
count at will, and nobody is named for it. An estimate above 9,223,372,036,854,775,807 is given as that
number, in the tables and the CSV, and its error is worked out from that.

### Counts to plot
`--csv` prints only the counts, one on each line, with times in milliseconds. It works without a log
too. Here it's used on the log above:

    tmp/main --log views.csv --nodes 3 --crash 2@9s..15s --duration 12s --window 20s --reach shoes+hats --csv

`missing` lists the nodes that an estimate names, and a node that's down or retired has no `viewers`.
Viewer 77 came to node 2 while it was down, so the other nodes count one too few, and name it:

    at,window,campaigns,source,viewers,missing
    12000,20000,shoes+hats,exact,3,
    12000,20000,shoes+hats,central,3,
    12000,20000,shoes+hats,0,2,2
    12000,20000,shoes+hats,1,2,2
    12000,20000,shoes+hats,2,,

### How long a log takes
A million lines of 64 campaigns take about 2 seconds if they span three minutes, 10 if they span an
hour and 30 if they span a whole day, since every round of gossip is simulated. More nodes take
longer: those three minutes take about 90 seconds with 256.

A combination adds nothing to the gossip, but each one adds time, since its exact count goes through the
whole log. A million views of 64 campaigns by ten viewers take under a second, and about five times as
long with 63 pairs as `--reach` options. A few combinations are about as quick to plot as their
campaigns are. This takes about 4 seconds and 130 MB, with or without `--reach`:

    awk 'BEGIN { for (i = 0; i < 1000000; i++)
      print int(i * 3.6) "," i % 5 "," (i % 2 ? "shoes" : "hats") "," i }' > views.csv
    tmp/main --log views.csv --calm --window 1h --every 1s --csv --reach shoes+hats

### What more campaigns cost
Campaigns share the gossip, so more of them take no more packets, but they need larger ones. Each has
its own sketch, and a node fetches the changes to all of them at one packet in each round, at most. So
**the budgets that the campaigns need add up.** A campaign with no views sends nothing, and nor
does a combination, since it's worked out from its campaigns' sketches.

Say that each campaign has 100 new viewers a second, over the default five nodes. Each then needs about
150 bytes of `--budget`, so 16 of them need 16 × 150 = 2,400:

    awk -v n=16 'BEGIN { for (i = 0; i < 18000 * n; i++)
      print int(i * 10 / n) "," i % 5 ",c" i % n "," i }' > views.csv
    tmp/main --log views.csv --calm --budget 2400

| Campaigns | `--budget` | Packets | Bytes in all | Estimates that name a node | Mean error |
|-:|-:|-:|-:|-:|-:|
| 1 | 1,200 | 17,461 | 1.2 MB | none | 1.5% |
| 4 | 1,200 | 17,461 | 3.0 MB | none | 2.1% |
| 16 | 1,200 | 17,461 | 8.9 MB | over half | 6.3% |
| 16 | 2,400 | 17,461 | 10.0 MB | none | 2.3% |
| 64 | 1,200 | 17,461 | 10.4 MB | all | 73.5% |
| 64 | 9,600 | 17,461 | 38.1 MB | none | 2.2% |

If the budget is too small, the news of every campaign is late, even a quiet one's, and the estimates
name the late nodes. A lower `--precision` makes busy campaigns cheaper, and their counts rougher.

## How it works
**The sketch.** A viewer's scrambled number chooses one of the sketch's *registers*, and has a *rank*,
which says how rare its pattern is. A register, a rank and a time make an *entry*. A register *prunes*
an entry once another is at least as rare and as new, or once it's older than the longest window. A
count is worked out from a window's ranks, which are the highest that each register has in that window.
Each campaign has its own registers, and a combination takes the highest rank in any of its campaigns.

**News.** Beside its sketch, a node keeps the spans of time for which it has all of each node's views,
in every campaign. An estimate names the nodes whose spans don't cover it. No news is expected or asked
for from after a node has retired.

**Gossip.** In each round, a node sends one peer an *ask*, which lists the spans that it lacks, oldest
first. The peer makes a *bulletin* of all that it knows from the first of those that it can fill. The
node fetches that a packet at a time, and merges it into its sketch once it's whole. It stays with the
peers that are answering, and waits longer if the network turns out to be slow or lossy.

| Part | Modules in src |
|-|-|
| Basic types | times, ids |
| The sketch | register, sketch, index, estimator |
| News | coverage, knowledge, retirements, estimate |
| Gossip | wire, transfer, turns, node |
| The simulation | network, cluster, traffic, exact_counts, tallies, comparison, simulation |
| The command | options, view_log, report, main |

The program never runs anything in src/proofs, which has the lemmas and most of the terms that claims
use. A module's tests are beside it, those of the whole command are in src/command, and the scripts in
test run the built program at full size. To check a change, run `stet prove --thorough`, and then
`stet test --thorough --scripts`. NOTES.md has the rules that must always hold, and the finer rules and
limits that this page leaves out.

## What's proved
The compiler proves these statements for every input, for each campaign and for each combination.

**The sketch**
- Merging the same entries into a sketch in any order, any number of times and in any batches gives
  an identical sketch.
- Pruning never changes a window's ranks, whether it drops entries from before the window, or one
  that's no rarer and no newer than another. A running node forgets nothing inside its longest
  window, and refuses just the windows that are longer.
- Some campaigns together have exactly the ranks of one campaign that had all their views. The views
  of other campaigns change nothing.

**An estimate**
- Its count is worked out from the node's ranks over the campaigns and the window that were asked for.
- It names just the nodes whose news is missing for some of the window, not counting the grace or the
  time since a node retired. It names each once, with the exact start and end of the first stretch
  that's missing. A node only names itself for a time before it started.
- No view from before the grace is left out silently, whatever is lost, repeated, delayed, split,
  restarted or retired. Either the ranks take it into account, or its node is named for a stretch
  that began no later than the view. That includes a view at a node that was down, or has since retired.
- Gossip never inflates a rank. None is higher than a real view of those campaigns in the window gives.

**Gossip**
- No packet that a node sends is larger than the budget.
- A node keeps nothing of a view but a campaign, a register, a rank and a time, so no packet can tell
  apart two views that share those. That isn't anonymity: a rare pattern may belong to just one viewer
  (see NOTES.md).
- Bulletins and their packets read back as they were written. So does an ask, though the end of its
  list may be left out. No bytes can make decoding panic.
- At any budget, each ask covers all the news that its node lacks in the longest window, and nothing
  from before the earliest of that. The time since a node retired doesn't count as lacking.
- The packets of two bulletins are never mixed up, even across a restart. A node takes no bulletin
  from before it started.
- The changes that are worked out for an ask have all the wanted news that the node has, with the
  entries behind it, and nothing from before the earliest of that. That a node answers with those
  changes is only tested.
- A node's patience with a peer is bounded by what it has really waited, whoever has retired. No peer
  is ever due more than three further asks, or twice the most that the node has sent in a row without
  getting any further with a bulletin.

**A retirement**
- No estimate names a node for the time since it retired. It can still be named for the time before.
- From that millisecond on, the node is never up, has no views and sends nothing, and no node asks it.
  A view that's meant for it goes to the next higher node that hasn't retired, wrapping round.
- Playing a view adds the same to the total, to its campaign's exact count and to the central counts,
  whoever has retired. That a whole log then gives the same counts is only tested.

**The simulation**
- Forgetting old viewers drops none from the longest window of a campaign's exact count.
- A combination's exact count has each viewer that the log has for those campaigns in the window once,
  and nobody else. That a report asks for the right campaigns and window is only tested.
- Sorting a log's lines gives one order, however they were shuffled. That shuffling them never changes
  the output is only tested.

### Where the proofs stop
- They end at the ranks. Turning a viewer into a register and a rank, and ranks into a count, are
  only tested. So it's only tested that a viewer who comes back is counted once.
- They don't say that a count is close, even if it names nobody. A burst of views in the grace can
  leave it far too low. Viewer numbers that were chosen for their rare patterns can make it far too
  high.
- They don't say that news ever arrives. Nodes that ignored each other, and so always named each
  other, would meet them.
- They begin with the views that the nodes are shown. That each line of a log is played, at its time
  and its node, is only tested.
- The proofs about the whole cluster rest on the simulation's world: one clock, packets that aren't
  changed or forged, and a restart that takes at least a millisecond.
- Apart from decoding, and rounding an estimate for a report, they cover the calls that return, and
  don't rule out a panic.

## What's only tested
- After generated losses, repeats, delays, splits and crashes, the nodes hold identical sketches,
  also while they prune. It's the central sketch if there was no crash, or once the longest window
  has slid past the faults.
- After generated retirements among those faults, the nodes that are left hold identical sketches.
  Once the longest window has slid past them, retired nodes take up no room in the others' packets.
- When up to 100 nodes retire with their packets still on the way, and another then crashes or is cut
  off, the rest go on getting each other's news, even at the smallest budget.
- Up to 48 nodes agree in the time that twenty transfers of a sketch take, with up to 70% loss and
  with round trips far longer than the interval.
- A node that's up to date isn't sent its sketch again, even at the smallest budget and with a few
  nodes down.
- The counts are unbiased and about as close as HyperLogLog's standard error says, down to the
  smallest sketch. At the rates that are tested, those that name nobody stay close. NOTES.md has a
  case where they don't.
- The exact and central counts agree with a list of every view, for each window and each combination
  at each millisecond. No node has a view that came to one that was down.
- Whatever a sketch's ranks, its count is reported, up to the limit. Generated logs, retirement plans
  and delays don't make the command panic.
- Plotting a few combinations takes at most twice the time of a run without `--reach`.
- More campaigns take no more packets, and the budgets in the worked example are enough.
- The simulated faults happen as planned. The options (including the plan that `--retire` gives) and a
  log are read correctly, `--reach` finds the campaigns that it names, and the reports print as they should.

## What's checked as it runs
Each packet is checked as it arrives, and refused if it's malformed, names a node or a register that
isn't there, or is dated in the future. Nodes trust each other apart from that. The simulation
panics if a node refuses a peer's packet, or if a node's clock goes backward.
