# Notes

## Open questions about the spec
- **Is a capacity a hard limit?** Taken as no. Every reachable cell must have an owner, so a load may be above its capacity. Capacities only set each recipient's share.
- **What are "least loaded" and "nearest"?** Taken as the lowest load relative to capacity, and the fewest steps from the base through the territory's own cells.
- **May a trade move a cell that others hang on?** Taken as yes, if the cells behind it go along, so that nothing is broken apart.
- **Which passages "block further balancing"?** Taken as the border cells that keep a less loaded neighbor from work that it has room for. A base or a single heavy doorway can be one. An empty list doesn't mean that the loads are the best possible. Should these two kinds be listed as well? Each would need a new kind of `Passage`.
  - Cells that only block together. Two heavy cells side by side in a doorway can leave loads of 240 and 150 with no passage, where one such cell would be listed.
  - Cells that only block a longer chain. A street whose loads rise 1, 2, 3 and so on to 20, with each base on the border that work would have to cross, has no passage, since no neighbor has room.
- **Does shape ever come before even loads?** Taken as yes in one case. A trade doesn't go around heavy cells through cells without work when it has room for less than the giver's average working cell. That can leave loads of 10 and 5 where 9 and 6 are possible. Without the rule, on grids that are mostly without work, the highest load is up to 2% lower on average, but borders are up to five times as long.
- **How many recipients must be handled, and how fast?** The spec doesn't say. Taken as up to about a thousand in seconds. Many more, on a map with much to trade, would need another search that gives different plans.

## Rules that must always hold
1. I can get from my base to any of my cells without leaving my territory.
2. My base is in my own territory.
3. Every cell that can be reached from a base has exactly one owner, and every other cell is listed as unreachable.
4. The load that I'm told is the sum of my cells' workloads.
5. No trade raises the highest load relative to capacity. A chain counts as one trade.
6. A passage that's reported really is in the way of a trade.
7. If my input is valid, I get a plan.

## Other rules
- When loads tie during growth, the territory with fewer cells goes first, and then the earlier recipient. When cells are equally near, the one that the territory came to first is claimed, and then the lower number.
- The same input always gives the same plan. The order and direction of the pairs make no difference, and nor do repeated pairs or a cell paired with itself.
- With no recipients, every cell is unreachable.
- A trade never leaves another territory as loaded as the relieved one was, unless it already was and gains no work.
- Cells without work change hands only in a trade that moves some work.
- To save time, a chain isn't tried if it asks a border for as much as that border has just failed to carry. With more than 100 recipients, nor is one whose ground another recipient has just searched in vain. So a useful chain can be missed.
- In finding passages, cells without work that the owner could spare don't count as being in the way, so a passage may lie at the far end of them.
- A passage's `room` stops where the neighbor's load would be the largest Int, which is all the work that a map can have.
- Every cell of a blocking strip that's one cell wide may be listed, and a cell is listed once for each neighbor that it blocks.
- Territories are kept compact where that's easy, but even loads come first, so one may have a long thin arm.
