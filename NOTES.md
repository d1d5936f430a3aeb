# Notes

## Open questions
The ticket for logs and campaigns leaves these open. Each has the answer that the program gives today.

- **How much must the budget carry for rule 5?** Every campaign's sketch, since they share the gossip.
  A budget that's enough for each campaign alone may be too small for them all, and then a quiet
  campaign's news is as late as a busy one's. The estimates name the late nodes.
- **May a log begin with a byte-order mark?** Yes, since spreadsheets write one. It's ignored.

## What must always hold
Each rule holds for every campaign, and for every combination of them.

1. Merging the same entries in any order, any number of times, gives an identical sketch. So a
   repeated message never inflates a count.
2. Pruning never changes the answer for a supported window.
3. Every estimate names the nodes whose news is too old to cover it, and no others, even if a node
   has never shown those campaigns. If a node isn't named, every view that it had in the window, up
   to the grace, is in the count.
4. No packet is larger than the budget, and none has a viewer's number in it.
5. Once packets get through again, the nodes come to hold the same sketches, as long as the budget
   can carry them all in less time than the longest window.
6. An estimate that names nobody has only the sketch's own error, and lacks only views from the grace.
7. A combined count has each viewer once, and no view of any other campaign. From the same views, it
   equals the count of one campaign that had them all.
8. The order of a valid log's views never changes the output.
9. However many campaigns there are, a node sends one ask in each round, and at most one answer to
   each ask.

## Other rules
**Windows and estimates**
- The supported windows are those that end now and are no longer than the longest `--window`. A
  window has its first millisecond but not the current one, and is cut short at the start of the run.
- News of another node is always a little late, so an estimate may miss the last moments of its window
  without naming anybody. That grace is a setting, and is never more than a tenth of the window. So a
  window that's too short for the gossip to keep up with names every other node, as `--grace 0s` does.
- A named node is shown with the first stretch that's missing from the window. It may have others.
- A node that's down is named too, since its peers can't tell that it has no viewers.
- A restart keeps nothing. The node gets its sketches back from its peers, and the views that it hadn't
  passed on are gone. So it's named, even by itself, until the window has slid past the hole.

**Packets**
- The budget is the most bytes that one packet may have. The smallest is 64, which has room for any
  header. There are at most 256 nodes, since a packet has one byte for an id.
- A split stops the packets that would arrive while it lasts. Splits and crashes may overlap.

**Made-up traffic**
- It's all of one campaign. Each view is of a viewer drawn evenly from the audience, and goes to any
  node that's up, even during a split. While every node is down there are no views.
- It swings between half and one and a half times `--rate`, over 150 seconds.

**A log**
- Only line 1 can be the header. A line of spaces isn't empty, and a CR only ends a line before an LF.
- A number may have leading zeros, so `007` and `7` are the same viewer. A line that's repeated is two
  views of one viewer.
- A campaign is in the log even if all its views are after the run's end. It's reported, may be named
  in `--reach`, and counts toward the 64.
- If a log has a bad line and also too many campaigns, it's the bad line that's reported.
- A view at a node that's down is in the total and in the exact and central counts. No node ever has
  it, and its node is named for it as in rule 3.
- Nodes gossip every campaign in the log, whichever ones `--reach` asks for.

**The command**
- The last report is at the end of the run. A window with no viewers has no error, and is left out of
  the summary.
- It exits with 2 for a mistake in its options or its log, and with 1 if it can't write its output. A
  closed pipe ends it quietly, with 141.

**Stated limits**
- Rule 6 puts no bound on the error. With steady traffic the grace has at most about a tenth of the
  window's views, but with a handful of viewers it can have far more: `--rate 1 --window 5s --every 1s`
  has estimates that are 33% off and name nobody. If a window's only view is in the grace, the
  estimate can be 0.
- Packets aren't anonymous, since the scrambling has no secret key. Someone who reads them and can
  list the audience's numbers can match a rare pattern to one viewer, and so learn when they were seen
  and in which campaigns. With the defaults, 1,476 of the 500,000 viewers have a pattern of their own.
- There's no target for how fast news travels. A bulletin moves at one packet for each round trip,
  and news needs several transfers in a row to reach every node. So
  `--calm --nodes 16 --window 1m --loss 0 --delay 500ms` is 21% low on average, and names the late nodes.
- An ask has room for about eight missing stretches at the smallest budget, and about 170 at the
  default. If more nodes than that are out of reach, each answer has all the entries since they were
  lost, so the rest of the news is slower.
- Each node takes 24 bytes for each register of each campaign, even an empty one. With 64 campaigns
  that's 1.6 MB by default, and 100 MB at `--precision 16`.
- The nodes' clocks agree to the millisecond. Skew isn't simulated.
