# Notes

## Open questions
SPEC.md leaves these open. Each has the answer that the program gives today.

- **How old is "too old"?** News of another node is always a little late, so a strict reading would
  name every other node in every estimate. An estimate may miss the last moments of its window
  without naming anybody. That grace is a setting, and is never more than a tenth of the window.
  So a window that's too short for the gossip to keep up with names every other node.
- **How close is "close" in rule 6?** There's no fixed bound. An estimate that names nobody has the
  sketch's own error, and may also lack the views from the grace. With steady traffic those are at
  most about a tenth of the window's, but with a handful of viewers they can be far more:
  `--rate 1 --window 5s --every 1s` has estimates that are 33% off and name nobody. If a window's
  only view is in the grace, the estimate can be 0. With `--grace 0s` nothing is missed silently,
  but every estimate names every other node.
- **Must a packet hide who the viewers were?** It has no viewer's number, but the scrambling has no
  secret key. Someone who reads packets and can list the audience's numbers can match a rare pattern
  to one viewer, and so learn when they were seen. With the defaults, 1,476 of the 500,000 viewers
  have a pattern of their own. A key that only the nodes share would hide that from outsiders.
- **How fast must news travel?** There's no target. A bulletin moves at one packet for each round
  trip, and news needs several transfers in a row to reach every node. So
  `--calm --nodes 16 --window 1m --loss 0 --delay 500ms` is 21% low on average, and names the late
  nodes. Having several packets of a bulletin on their way at once would be faster.
- **What does a restart keep?** Nothing. The node gets its sketch back from its peers, and the views
  that it hadn't passed on are gone. So it's named, even by itself, until the window has slid past
  the hole, however fresh its latest news is.
- **What is the packet budget?** The most bytes that one packet may have. A node sends one ask in
  each round, and at most one answer to each ask.
- **Do the nodes' clocks agree?** Yes, to the millisecond. Skew isn't simulated.
- **How many campaigns?** One. A second would have its own sketches and its own gossip.

## What must always hold
1. Merging the same entries in any order, any number of times, gives an identical sketch. So a
   repeated message never inflates a count.
2. Pruning never changes the answer for a supported window.
3. Every estimate names the nodes whose news is too old to cover it, and no others. If a node isn't
   named, every view that it had in the window, up to the grace, is in the count.
4. No packet is larger than the budget, and none has a viewer's number in it.
5. Once packets get through again, the nodes come to hold the same sketch, as long as the budget can
   carry one in less time than the longest window.
6. An estimate that names nobody is close to the exact count.

## Other rules
- The supported windows are those that end now and are no longer than the longest `--window`. A
  window has its first millisecond but not the current one, and is cut short at the start of the run.
- A named node is shown with the first stretch that's missing from the window. It may have others.
- A node that's down is named too, since its peers can't tell that it has no viewers.
- There are at most 256 nodes, since a packet has one byte for an id. The smallest budget is 64 bytes,
  which has room for any header.
- An ask has room for about eight missing stretches at the smallest budget, and about 170 at the
  default. If more nodes than that are out of reach, each answer has all the entries since they were
  lost, so the rest of the news is slower.
- Each view is of a viewer drawn evenly from the audience, and goes to any node that's up, even during
  a split. While every node is down there are no views.
- Traffic swings between half and one and a half times `--rate`, over 150 seconds.
- A split stops the packets that would arrive while it lasts. Splits and crashes may overlap.
- The last report is at the end of the run. A window with no viewers has no error, and is left out of
  the summary.
- The command exits with 2 for a mistake in its options, and with 1 if it can't write its output. A
  closed pipe ends it quietly, with 141.
