# Notes

## Open questions about the spec
- Is up to about a minute acceptable for heavy stops or a town among 50 to 100 crews, on a million cells? The aim is about 20 s. README.md names those maps as still slow.

## Rules that must always hold
1. I can get from my base to any of my cells without leaving my territory.
2. My base is in my own territory.
3. Every cell that can be reached from a base has exactly one owner, and every other cell is listed as unreachable.
4. The load that I'm told is the sum of my cells' workloads.
5. No trade raises the highest load relative to capacity. A chain counts as one trade.
6. A passage that's reported really is in the way of a trade.
7. If my input is valid, I get a plan.
8. Whatever previous owners I give, a replan keeps rules 1 to 7.
9. I never get more traded cells than my limit, and the changes that I'm told are exactly those that were made.
10. If nothing has changed since a fresh plan, or since a replan that wasn't held back, replanning moves no cell.
11. A cell that I pin is never traded.
12. A large map is planned in seconds, even with unequal capacities, uneven work, or a limit after a crew leaves. README.md names the maps that still fall short.
13. My limit isn't spent on a lightly loaded crew while the most loaded one could be relieved with it.
14. Maps that were quick stay about as quick, and about as even.

## Other rules
- A capacity only sets a recipient's share. Every reachable cell must have an owner, so a load may be above it.
- "Least loaded" means the lowest load relative to capacity. "Nearest" means the fewest steps from the base through the territory's own cells.
- A trade may move a cell that others hang on, and those go along with it.
- A passage is one border cell that keeps a less loaded neighbor from work that it has room for. Cells that only block together, or only block a longer chain, aren't listed.
- A trade doesn't go around heavy cells through cells without work when it has room for less than the giver's average working cell. That can leave loads of 10 and 5 where 9 and 6 are possible, but it keeps borders short.
- About a thousand recipients in seconds is fast enough.
- When loads tie during growth, the territory with fewer cells goes first, and then the earlier recipient. When cells are equally near, the one that the territory came to first is claimed, and then the lower number.
- The same input always gives the same plan. The order and direction of the pairs make no difference, and nor do repeated pairs or a cell paired with itself.
- With no recipients, every cell is unreachable.
- A trade never leaves another territory as loaded as the relieved one was, unless it already was and gains no work.
- Cells without work change hands only in a trade that moves some work.
- To save time, a chain isn't tried if it asks a border for as much as that border has failed to carry. With more than 100 recipients, nor is one whose ground another recipient has just searched in vain. So a useful chain can be missed.
- In the last round, and once trading has searched the map many times over, a chain takes only single border cells from a territory of 256 cells or more. So a chain that needs a branch of one can be missed.
- A crew with no work may be given a wide road of cells without work, along with the work at its end.
- In finding passages, cells without work that the owner could spare don't count as being in the way, so a passage may lie at the far end of them.
- A passage's `room` stops where the neighbor's load would be the largest Int, which is all the work that a map can have.
- Every cell of a blocking strip that's one cell wide may be listed, and a cell is listed once for each neighbor that it blocks.
- Territories are kept compact where that's easy, but even loads come first, so one may have a long thin arm.

### Replanning
- Each base goes to its recipient. A recipient keeps each of its previous cells that it can reach from today's base through cells that it keeps.
- Growth goes on from the kept territories and their loads, with the same ties. Kept cells count among a territory's cells. It comes to cells in the order of a breadth-first walk from today's base, lower numbers first, through kept and newly claimed cells alike. Having had a cell before gives no right to it unless it's kept.
- A traded cell is a kept cell that ends with another owner. Every other change is forced, even that of a cell which wasn't kept and then moved in a trade.
- At the end, no border cell could usefully move with its branch, within the limit and the pins. A cell that goes back to the recipient that kept it makes room for another, even in the same branch.
- If the replan with no limit has no more traded cells than the limit, that's the answer.
- A tighter limit is spent a little at a time, on whoever is then the most loaded and can be relieved. So if the highest load can't come down, the limit goes to the next.
- A recipient that couldn't be relieved is asked again when it or a neighbor has traded, or when some of the limit is freed. After any other trade, the first eight that were passed over look for a chain.
- Under such a limit, a recipient tries free trades first, and then those that add about the fewest traded cells. When it pays for a single cell, that's the one on the chosen border that does the most good, whatever the shape. Of equally good cells, a large territory gives the farthest from its base first.
- A replan can be held back with some of its limit unspent, but only if replanning from it, with no limit and the pins that held, would take the two together over that limit.
- A replan is held back exactly when replanning from it, with the same pins and no limit, would move a cell.
- With every previous owner none, the plan is the fresh one, whatever the limit.

### Pins
- Pins don't change what's kept, or growth. A pin holds if those leave its cell with the previous owner, even if the cell wasn't kept. Any other pin is loose, and its cell moves like the rest.
- A cell that a held one hangs on stays too. Its crew's way to a pin may change, and may end up one cell wide.
- Adding pins to a plan that a replan without pins would leave alone moves no cell.
- A loose pin will hold in the next replan, so it counts in deciding whether this one is held back.
- Rarely, beside pins that hold, holding a loose one would steer the search to a chain that it had missed. That chain is made at once, so that a replan with no limit is never held back. In no other way does a loose pin change the plan.
- Passages are found from the owners alone. So a pinned cell is listed just when it would be in the way without its pin.
