# Notes

## Open questions about the spec
- **Is a capacity a hard limit?** Taken as no. Every reachable cell must have an owner, so a load may be above its capacity. Capacities only set each recipient's share.
- **What are "least loaded" and "nearest"?** Taken as the lowest load relative to capacity, and the fewest steps from the base through the territory's own cells.
- **May a trade move a cell that others hang on?** Taken as yes, if the cells behind it go along, so that nothing is broken apart.
- **Which passages "block further balancing"?** Taken as the border cells that keep a less loaded neighbor from work that it has room for. A base can be one. A cell that would only matter to a longer chain isn't listed.

## Rules that must always hold
1. I can get from my base to any of my cells without leaving my territory.
2. My base is in my own territory.
3. Every cell that can be reached from a base has exactly one owner, and every other cell is listed as unreachable.
4. The load that I'm told is the sum of my cells' workloads.
5. Trading never raises the highest load relative to capacity.
6. A passage that's reported really is in the way of a trade.
