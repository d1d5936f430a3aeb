# Notes

## Open questions
None.

## What must always hold
Each rule holds for every campaign, and for every combination of them.

1. Merging the same entries in any order, any number of times, gives an identical sketch. So a
   repeated message never inflates a count.
2. Pruning never changes the answer for a supported window.
3. Every estimate names the nodes whose news is too old to cover it, even one that has never shown
   those campaigns. It names no others, and no node for the time since it retired.
4. If a node isn't named, every view that it had in the window before the grace is in the count, even
   if it has since retired. So an estimate that names nobody has only the sketch's own error, and lacks
   only views from the grace.
5. A combined count has each viewer once, and no view of any other campaign. From the same views, it
   equals the count of one campaign that had them all. An exact one has every viewer in the window, and
   nobody else.
6. No packet is larger than the budget, and none has a viewer's number in it.
7. However many campaigns there are, a node sends one ask in each round, and at most one answer to
   each ask.
8. Nodes that can reach each other get each other's news, and come to hold the same sketches, as long
   as the budget can carry every campaign's sketch in less time than the longest window. Retirements
   never prevent that once the longest window has slid past them.
9. From the millisecond that it retires, a node takes no views, sends nothing and never restarts, and
   nobody asks it.
10. The order of a valid log's views never changes the output, and retiring nodes never changes its
    total, or its exact and central counts.
11. No valid log, retirement plan or delay makes the command panic.

## Other rules
**Windows and estimates**
- The supported windows are those that end now and are no longer than the longest `--window`. A
  window has its first millisecond but not the current one, and is cut short at the start of the run.
- A window that's too short for the gossip to keep up with names every other node, as `--grace 0s` does.
- A named node is shown with the first stretch that's missing from the window. It may have others.
- A node that's down is named too, since its peers can't tell that it has no viewers.

**The network**
- The smallest budget is 64 bytes, which has room for any header. There are at most 256 nodes, since a
  packet has one byte for an id.
- A split stops the packets that would arrive while it lasts. Splits and crashes may overlap.

**Retirements**
- Packets that a node sent before it retired still arrive, and an ask among them is answered.
- A node that retires while it's down is shown as `down` until then, and as `retired` from then on.
- The introduction judges each node's crash alone, whether it's given or the default. It leaves the
  crash out if the node retires at or before its start. Otherwise, if the node retires at or before its
  end, it says `From 1m39s, node 4 is down until it retires.`
- A time after the end of the run is refused, even if the node is also given an earlier one. Retiring
  every node is refused, whatever the times.

**Made-up traffic**
- It's all of one campaign. Each view is of a viewer drawn evenly from the audience, and goes to any
  node that's up, even during a split. While every node is down there are no views.
- It swings between half and one and a half times `--rate`, over 150 seconds.

**A log**
- Only line 1 can be the header. A line of spaces isn't empty, and a CR only ends a line before an LF.
- A byte-order mark at the start is ignored, since spreadsheets write one.
- A number may have leading zeros, so `007` and `7` are the same viewer. A line that's repeated is two
  views of one viewer.
- A campaign is in the log even if all its views are after the run's end. It's reported, may be named
  in `--reach`, and counts toward the 64.
- If a log has a bad line and also too many campaigns, it's the bad line that's reported.
- A view at a node that's down is in the total and in the exact and central counts, but no node ever
  has it. That node is the one that's named for it, even if the view was passed on from a retired one.
- Nodes gossip every campaign in the log, whichever ones `--reach` asks for.

**The command**
- The last report is at the end of the run. A window with no viewers has no error, and is left out of
  the summary.
- It exits with 2 for a mistake in its options or its log, and with 1 if it can't write its output. A
  closed pipe ends it quietly, with 141.

**Limits**
- Rule 4 puts no bound on the error. With steady traffic the grace has at most about a tenth of the
  window's views, but with a handful of viewers it can have far more: `--rate 1 --window 5s --every 1s`
  has estimates that are 33% off and name nobody. If a window's only view is in the grace, the
  estimate can be 0. A large burst in the grace can be missed in the same way: 100,000 viewers in a
  window's last two seconds leave every node about 60% low, and nobody is named. A log's run ends
  within a second of its last view by default, so its last report is open to that.
- Packets aren't anonymous, since the scrambling has no secret key. Someone who reads them and can
  list the audience's numbers can match a rare pattern to one viewer, and so learn when they were seen
  and in which campaigns. With the defaults, 1,476 of the 500,000 viewers have a pattern of their own.
  It's 94,502 of them at `--precision 16`, and 739 of an audience of 1,000 by default.
- There's no target for how fast news travels. A bulletin moves at one packet for each round trip,
  and news needs several transfers in a row to reach every node. So
  `--calm --nodes 16 --window 1m --loss 0 --delay 500ms` is 21% low on average, and names the late nodes.
- An ask has room for about eight missing stretches at the smallest budget, and about 170 at the
  default. If more nodes than that are out of reach, each answer has all the entries since they were
  lost, so the rest of the news is slower. A retired node's hole takes up room too, until the longest
  window has slid past it. So retiring many nodes can slow the rest for a whole window. They then have
  to catch up, which can take a few more windows if the budget can barely carry a sketch in one.
- The CSV's `missing` has no times. So until the window has slid past a retirement, a node that's named
  for its last moments looks there just like one that's down.
- Each node takes 24 bytes for each register of each campaign, even an empty one. With 64 campaigns
  that's 1.6 MB by default, and 100 MB at `--precision 16`.
- The nodes' clocks agree to the millisecond. Skew isn't simulated.
