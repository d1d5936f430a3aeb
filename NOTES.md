# Notes

## Open questions
None.

## What must always hold
Each rule holds for every campaign, and for every combination of them.

1. Merging the same entries in any order, any number of times, gives an identical sketch. So a
   repeated message never inflates a count.
2. Pruning never changes the answer for a supported window.
3. Every estimate names the nodes whose news is too old to cover it, and no others, even if a node
   has never shown those campaigns. If a node isn't named, every view that it had in the window, up
   to the grace, is in the count. News from before a node retired counts like any other.
4. No packet is larger than the budget, and none has a viewer's number in it.
5. Once packets get through again, the nodes come to hold the same sketches, as long as the budget
   can carry every campaign's sketch in less time than the longest window.
6. An estimate that names nobody has only the sketch's own error, and lacks only views from the grace.
7. A combined count has each viewer once, and no view of any other campaign. From the same views, it
   equals the count of one campaign that had them all.
8. The order of a valid log's views never changes the output.
9. However many campaigns there are, a node sends one ask in each round, and at most one answer to
   each ask.
10. From the millisecond that it retires, a node takes no views, sends nothing and never restarts, and
    nobody asks it.
11. No estimate names a node for the time since it retired.
12. Retiring nodes never changes a log's total, or its exact and central counts.
13. Once the longest window has slid past the retirements, they never keep nodes that can reach each
    other from getting each other's news.
14. No valid log, retirement plan or delay makes the command panic.
15. A combined exact count has each viewer in the window once, and nobody else.

## Other rules
**Windows and estimates**
- The supported windows are those that end now and are no longer than the longest `--window`. A
  window has its first millisecond but not the current one, and is cut short at the start of the run.
- News of another node is always a little late, so an estimate may miss the last moments of its window
  without naming anybody. That grace is a setting, and is never more than a tenth of the window. So a
  window that's too short for the gossip to keep up with names every other node, as `--grace 0s` does.
- A named node is shown with the first stretch that's missing from the window. It may have others.
- A node that's down is named too, since its peers can't tell that it has no viewers.
- A restart keeps nothing. The node gets its sketches back from its peers, and the views that it hadn't
  passed on are gone. So it's named, even by itself, until the window has slid past the hole.

**Packets**
- The budget is the most bytes that one packet may have. The smallest is 64, which has room for any
  header. There are at most 256 nodes, since a packet has one byte for an id.
- Campaigns share the gossip, so a budget that's enough for each alone may be too small for them all.
  A quiet campaign's news is then as late as a busy one's, and the estimates name the late nodes.
- A split stops the packets that would arrive while it lasts. Splits and crashes may overlap.

**Retirements**
- Packets that a node sent before it retired still arrive. An ask among them is still answered.
- The others still ask each other for its news from before it retired, but for none from after.
- A retired node is named for the time before it retired, as rules 3 and 6 need. The views that it
  hadn't passed on are gone, so most retirements leave a short hole, as in `node 3 from 59.8s to 1m`.
- A node that retires while it's down is shown as `down` until then, and as `retired` from then on.
- The introduction judges each node's crash alone, whether it's given or the default. It leaves the
  crash out if the node retires at or before its start. Otherwise, if the node retires at or before its
  end, it says `From 1m39s, node 4 is down until it retires.`
- A logged view that's passed to a node that's down is that node's view, so it's the one that's named.
- A node may retire at the very end of the run. A later time is refused, even if the node is also
  given an earlier one. Retiring every node is refused, whatever the times.

**Made-up traffic**
- It's all of one campaign. Each view is of a viewer drawn evenly from the audience, and goes to any
  node that's up, even during a split. While every node is down there are no views.
- It swings between half and one and a half times `--rate`, over 150 seconds.

**A log**
- Only line 1 can be the header. A line of spaces isn't empty, and a CR only ends a line before an LF.
- A byte-order mark at the start is ignored, since spreadsheets write one.
- A number may have leading zeros, so `007` and `7` are the same viewer. A line that's repeated is two
  views of one viewer.
- A campaign is in the log even if all its views are after the run's end. It's reported, may be named
  in `--reach`, and counts toward the 64.
- If a log has a bad line and also too many campaigns, it's the bad line that's reported.
- A view at a node that's down is in the total and in the exact and central counts. No node ever has
  it, and its node is named for it as in rule 3.
- Nodes gossip every campaign in the log, whichever ones `--reach` asks for.

**The command**
- The last report is at the end of the run. A window with no viewers has no error, and is left out of
  the summary.
- It exits with 2 for a mistake in its options or its log, and with 1 if it can't write its output. A
  closed pipe ends it quietly, with 141.

**Stated limits**
- Rule 6 puts no bound on the error. With steady traffic the grace has at most about a tenth of the
  window's views, but with a handful of viewers it can have far more: `--rate 1 --window 5s --every 1s`
  has estimates that are 33% off and name nobody. If a window's only view is in the grace, the
  estimate can be 0. A large burst in the grace can be missed in the same way: 100,000 viewers in a
  window's last two seconds leave every node about 60% low, and nobody is named. A log's run ends
  within a second of its last view by default, so its last report is open to that.
- Viewers who choose their own numbers can inflate a count at will, and nobody is named for it.
- Packets aren't anonymous, since the scrambling has no secret key. Someone who reads them and can
  list the audience's numbers can match a rare pattern to one viewer, and so learn when they were seen
  and in which campaigns. With the defaults, 1,476 of the 500,000 viewers have a pattern of their own.
  It's 94,502 of them at `--precision 16`, and 739 of an audience of 1,000 by default.
- There's no target for how fast news travels. A bulletin moves at one packet for each round trip,
  and news needs several transfers in a row to reach every node. So
  `--calm --nodes 16 --window 1m --loss 0 --delay 500ms` is 21% low on average, and names the late nodes.
- An ask has room for about eight missing stretches at the smallest budget, and about 170 at the
  default. If more nodes than that are out of reach, each answer has all the entries since they were
  lost, so the rest of the news is slower. A retired node's hole takes up room too, until the longest
  window has slid past it. So retiring many nodes can slow the rest for a whole window. They then have
  to catch up, which can take a few more windows if the budget can barely carry a sketch in one.
- The CSV's `missing` has no times. So until the window has slid past a retirement, a node that's named
  for its last moments looks there just like one that's down.
- Each node takes 24 bytes for each register of each campaign, even an empty one. With 64 campaigns
  that's 1.6 MB by default, and 100 MB at `--precision 16`.
- The nodes' clocks agree to the millisecond. Skew isn't simulated.
