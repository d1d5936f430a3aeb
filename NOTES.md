# Notes

## Open questions
SPEC.md leaves these open. Each has the answer that the program gives today.

- **How old is "too old"?** News of another node is always a little late, so a strict reading would
  name every other node in every estimate. An estimate may miss the last moments of its window
  without naming anybody. That grace is a setting, and is never more than a tenth of the window.
  So a window that's too short for the gossip to keep up with names every other node.
- **What does a restart keep?** Nothing. The node gets its sketch back from its peers, and the views
  that it hadn't passed on are gone. So it's named, even by itself, until the window has slid past
  the hole, however fresh its latest news is.
- **What is the packet budget?** The most bytes that one packet may have. A node sends one ask in
  each round, and at most one answer to each ask.
- **Do the nodes' clocks agree?** Yes, to the millisecond. Skew isn't simulated.
- **How many campaigns?** One. A second would have its own sketches and its own gossip.

## What must always hold
1. Merging the same entries in any order, any number of times, gives an identical sketch. So a
   repeated message never inflates a count.
2. Pruning never changes the answer for a supported window.
3. Every estimate names the nodes whose news is too old to cover it, and no others. If a node isn't
   named, every view that it had in the window, up to the grace, is in the count.
4. No packet is larger than the budget, and none has a viewer's number in it.
5. Once packets get through again, the nodes come to hold the same sketch, however small the budget.
6. An estimate that names nobody is close to the exact count.
