# Audience counts by gossip

Bidding nodes estimate how many different viewers a campaign reached in any recent window. Each keeps
a sliding HyperLogLog sketch, and gossips its changes in small packets, which hold bit patterns and
times but no viewers. The command runs several nodes on a simulated network, and compares their
estimates with exact counts through losses, splits and restarts.

## Running it
`stet build` writes the program to tmp/main.

    tmp/main          # five nodes for three minutes, with one split and one crash
    tmp/main --help   # every option, and its default
    tmp/main --calm --nodes 32 --budget 9000
    tmp/main --nodes 3 --duration 1m --every 20s --window 20s --loss 20 --split 0@10s..25s --crash 2@45s..50s

The last of those reports a split, its recovery, and the hole that a restart leaves:

    At 20s               viewers   error  missing news
      last 20s  exact     45,707
                central   45,835   +0.3%
                node 0    27,601  -39.6%  node 1 since 9.109s, node 2 since 8.522s
                node 1    36,368  -20.4%  node 0 since 9.77s
                node 2    36,146  -20.9%  node 0 since 9.77s

    At 40s               viewers  error  missing news
      last 20s  exact     55,171
                central   53,725  -2.6%
                node 0    51,377  -6.9%
                node 1    52,138  -5.5%
                node 2    52,787  -4.3%

    At 1m                viewers   error  missing news
      last 20s  exact     53,732
                central   50,047   -6.9%
                node 0    48,763   -9.2%  node 2 from 44.37s to 50s
                node 1    48,240  -10.2%  node 2 from 44.37s to 50s
                node 2    48,846   -9.1%  node 2 from 44.37s to 50s

`central` is one sketch that was given every view, so its error is the sketch's own, and the rest of
a node's error is from gossip. An estimate that names nobody can still miss the last 3 seconds of its
window (`--grace`), or the last tenth if that's less.

News takes a second or so to get around with the default settings. It takes longer with more nodes,
more traffic, a larger sketch or a smaller budget, and once it's later than the grace, the estimates
name those nodes. Raise `--budget` or lower `--interval` to catch up. Changes come from a peer at one
packet for each round trip, so on a slow network it's the budget that helps most.

## How it works
- **The sketch** (register, sketch, estimator). A viewer's number is scrambled into a register and a
  rank. A register drops an entry once another is at least as rare and as new, or once it's older
  than the longest window.
- **News** (coverage, knowledge, estimate). Beside its sketch, a node keeps the spans of time for
  which it has all of each node's views. An estimate names the nodes whose spans don't cover it.
- **Gossip** (wire, transfer, turns, node). In each round, a node tells one peer which spans it
  lacks, oldest first. The peer makes a *bulletin* of all that it knows from the first of those that
  it can fill. The node fetches that a packet at a time, and merges it once it's whole. It stays
  with the peers that are answering, and waits longer if the network turns out to be slow or lossy.
- **The simulation** (network, cluster, simulation) and **the command** (options, report, main).
- **Only proofs use** history, which lists every view and bulletin, and proofs/wire.

## What's proved
**The sketch**
- Merging the same entries into a sketch in any order, any number of times and in any batches gives
  an identical sketch.
- Discarding an entry that another outdoes never changes a window's ranks, from which its count is
  worked out. Nor does forgetting the entries from before the window. Whatever a running node does,
  it forgets nothing inside its longest window, and it refuses just the windows that are longer.

**An estimate**
- Its count is worked out from the node's ranks over the window that was asked for.
- It names each node whose news, as this node has it, doesn't cover the window up to the grace, and
  no other. It names each once, with the exact start and end of the first stretch that's missing. A
  node only names itself for a time before it started.
- In every run of the cluster, whatever is lost, repeated, delayed, split or restarted, those ranks
  allow for each view in the window from before the grace, unless its node is named for a gap that
  began by then. And no rank is higher than that of a real view since the window began, so gossip
  never inflates one.

**Gossip**
- No packet that a node sends is larger than the budget.
- A node keeps nothing of a viewer but a register, a rank and a time. Two viewers with the same ones
  leave it in the same state, so no packet can tell them apart. That isn't anonymity: a rare pattern
  may belong to just one viewer (see NOTES.md).
- Parts and bulletins read back as they were written. So does an ask, though the end of its list may
  be left out. No bytes can make decoding panic.
- At any budget, a node asks for all the news of the longest window that it lacks, and for nothing
  from before the first of that.
- Two bulletins for one peer never share a stamp, even across a restart, so they're never spliced.
  A node takes no bulletin from before it started.
- The changes that are worked out for an ask have all the news it asks for that the node has, with
  the entries that back that news, and nothing from before the first of it. That a node answers
  with those changes is only tested.

**The exact counts**
- Forgetting old viewers drops none from the longest window.

### Where the proofs stop
- They end at the ranks. Turning a viewer into a register and a rank, and ranks into a count, are
  only tested.
- They don't say that news ever arrives. Nodes that ignored each other, and so always named each
  other, would meet them.
- The proofs about the whole cluster rest on the simulation's world: one clock, packets that aren't
  changed or forged, and a restart that takes at least a millisecond.
- Apart from decoding, they cover the calls that return, and don't rule out a panic.

## What's only tested
- After generated losses, repeats, delays, splits and crashes, the nodes hold identical sketches,
  also while they prune. It's the central sketch if there was no crash, or once the longest window
  has slid past the faults.
- Up to 48 nodes agree in the time that twenty transfers of a sketch take, with up to 70% loss and
  with round trips far longer than the interval.
- A node that's up to date isn't sent its sketch again, even at the smallest budget and with a few
  nodes down.
- The counts are unbiased and about as close as HyperLogLog's standard error says, down to the
  smallest sketch. At the rates that are tested, those that name nobody stay close. NOTES.md has a
  case where they don't.
- The exact and central counts agree with a list of every view, for each window at each millisecond.
- That the simulated faults happen as planned, the options, and the printed report.

## What's checked as it runs
Each packet is checked as it arrives, and refused if it's malformed, names a node or a register that
isn't there, or is dated in the future. Nodes trust each other apart from that. The simulation
panics if a node refuses a peer's packet, or if a node's clock goes backward.
