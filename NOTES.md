# Notes

## Open questions about the spec
- May heavy stops leave a crew with slightly more than one stop's work above the mean? Seeds 1 and 6 in slow/hard_kinds.stet do, by 0.3% and 0.003% of the load. Their loads had never been checked, and mending them would change answers, so the script holds each to the exact peak that it has.

## Rules that must always hold
1. I can get from my base to any of my cells without leaving my territory.
2. My base is in my own territory.
3. Every cell that can be reached from a base has exactly one owner, and every other cell is listed as unreachable.
4. The load that I'm told is the sum of my cells' workloads.
5. No trade raises the highest load relative to capacity. A chain counts as one trade.
6. A passage that's reported really is in the way of a trade.
7. If my input is valid, I get a plan.
8. Whatever previous owners I give, a replan keeps rules 1 to 7.
9. I never get more traded cells than my limit, and the changes that I'm told are exactly those that were made.
10. If nothing has changed since a fresh plan, or since a replan that wasn't held back, replanning moves no cell.
11. A cell that I pin is never traded.
12. A large map is planned in seconds, even with about a thousand crews, unequal capacities, uneven work, or a limit after a crew leaves. README.md names the maps that fall short. The owner accepts the times for heavy stops, and for a town among many crews, so long as it gives them truly.
13. A tight limit goes to whoever is then the most loaded and can be relieved. It isn't spent on a lightly loaded crew while the most loaded one could be relieved with it.

## Other rules
These are the ones that neither SPEC.md nor README.md gives.

### Growth
- "Nearest" means the fewest steps from the base through the territory's own cells. Of equally near cells, a territory claims the one that it came to first, and then the lower number.
- When loads tie, the territory with fewer cells goes first, and then the earlier recipient.
- In a replan, growth goes on from the kept cells, which count toward a territory's load and its cells. It comes to cells in the order of a breadth-first walk from today's base, lower numbers first, through kept and newly claimed cells alike. Having had a cell before gives no right to it unless it's kept.
- With no recipients, every cell is unreachable.

### Trades
- Cells without work change hands only in a trade that moves some work. A crew with no work may be given a wide road of them, along with the work at its end.
- A trade doesn't go around heavy cells through cells without work when it has room for less than the giver's average working cell. That can leave loads of 10 and 5 where 9 and 6 are possible, but it keeps borders short.
- To save time, the search can miss a useful chain in three ways:
  - A chain isn't tried if it asks a border for as much as that border has failed to carry.
  - With more than 100 recipients, nor is one whose ground another recipient has just searched in vain.
  - In the last round, and once trading has searched the map many times over, a chain takes only single border cells, and no branch, from a large territory, which is one of 256 cells or more.

### Passages
- Cells without work that the owner could spare don't count as being in the way, so a passage may lie at the far end of them.
- Every cell of a blocking strip that's one cell wide may be listed, and a cell is listed once for each neighbor that it blocks. A cell that only blocks a longer chain isn't listed.
- A passage's `room` stops where the neighbor's load would be the largest Int, which is all the work that a map can have.

### Limits
- If the replan with no limit has no more traded cells than the limit, that's the answer. Any lower limit is tight.
- In spending a tight limit, a crew tries free trades first, and then those that add about the fewest traded cells. When it pays for a single cell, that's the one on the chosen border that does the most good, whatever the shape, and of equally good cells a large territory gives the farthest from its base. A crew that couldn't be relieved is asked again when it or a neighbor has traded, or when some of the limit is freed. After any other trade, the first eight such crews look for a chain.
- A cell that goes back to the recipient that kept it makes room in the limit for another, even in the same branch.
- A replan can be held back with some of its limit unspent, but only if replanning from it, with no limit and the pins that held, would take the two together over that limit.

### Pins
- Pins don't change what's kept, or growth. A pin holds if those leave its cell with the previous owner, even if the cell wasn't kept. Any other pin is loose, and its cell moves like the rest.
- A cell that a held one hangs on stays too. Its crew's way to a pin may change, and may end up one cell wide.
- Adding pins to a plan that a replan without pins would leave alone moves no cell.
- A loose pin will hold in the next replan, so it counts in deciding whether this one is held back. Rarely, beside pins that hold, holding it would steer the search to a chain that it had missed. That chain is made at once, so that a replan with no limit is never held back. In no other way does a loose pin change the plan.
