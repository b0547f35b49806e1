# Notes

## Open questions about the spec
- **Is a capacity a hard limit?** Taken as no. Every reachable cell must have an owner, so a load may be above its capacity. Capacities only set each recipient's share.
- **What are "least loaded" and "nearest"?** Taken as the lowest load relative to capacity, and the fewest steps from the base through the territory's own cells.
- **May a trade move a cell that others hang on?** Taken as yes, if the cells behind it go along, so that nothing is broken apart.
- **Which passages "block further balancing"?** Taken as the border cells that keep a less loaded neighbor from work that it has room for. A base or a single heavy doorway can be one. A cell that would only matter to a longer chain isn't listed, so an empty list doesn't mean that the loads are the best possible.

## Rules that must always hold
1. I can get from my base to any of my cells without leaving my territory.
2. My base is in my own territory.
3. Every cell that can be reached from a base has exactly one owner, and every other cell is listed as unreachable.
4. The load that I'm told is the sum of my cells' workloads.
5. No trade raises the highest load relative to capacity. A chain counts as one trade.
6. A passage that's reported really is in the way of a trade.
7. If my input is valid, I get a plan.

## Other rules
- When loads tie during growth, the territory with fewer cells goes first, and then the earlier recipient. When cells are equally near, the one that the territory came to first is claimed, and then the lower number.
- The same input always gives the same plan. The order and direction of the pairs make no difference, and nor do repeated pairs or a cell paired with itself.
- With no recipients, every cell is unreachable.
- A trade never leaves another territory as loaded as the relieved one was, unless it already was and gains no work.
- Cells without work change hands only in a trade that moves some work. A trade doesn't go around heavy cells through them when it has room for less than the giver's average working cell, since that would leave the giver in threads.
- In finding passages, cells without work that the owner could spare don't count as being in the way, so a passage may lie at the far end of them.
- A passage's `room` stops where the neighbor's load would be the largest Int, which is all the work that a map can have.
- Every cell of a blocking strip that's one cell wide may be listed, and a cell is listed once for each neighbor that it blocks.
- Territories are kept compact where that's easy, but even loads come first, so one may have a long thin arm.
