# Reviews

## 2027-01-08, of f2401f5
I found two bugs, and both are slow runs. No answer broke a rule that must always hold.

### What I tried
- 300,000 small random maps, each divided and replanned, with ties, idle cells, the largest numbers, moved bases, limits and pins. A separate model agreed on the loads that growth leaves, on the passages, and that no useful border cell was left. "Held back" was right each time, and replanning a finished plan moved nothing.
- 100,000 rows of equal cells against the lowest possible peak. It was always reached, with pins too, except four times under a limit.
- 200,000 replans with pins that hold nothing, or that the answer without pins respects. A few refusals.
- Up to 40,000 cells in lanes, rings, aisles, roads and hubs, and up to a million in grids, changing one argument at a time. A year of daily replans, with and without pins, stayed even.

### Bugs
The times are from `stet build`.

**1. After a crew leaves, a replan with a limit can take over seven minutes.**
- Input: with the helpers in test/replans.stet, `NextDay.new(7, side: 1000, crews: 10).without_last_crew().replan(30_000)`. That's a plain grid with workloads of 1 to 9, and no pins.
- Right: about 10 s. The fresh plan takes 2.0 s, and README.md says that a tight limit after a crew leaves takes "up to about five times as long as a fresh plan". The ticket on pins accepted that time as it's documented.
- Seen: 454 s, over 200 times the fresh plan. With no limit it takes 2.4 s. Seed 2 takes 58 s, and the rest of seeds 1 to 12 take 4 to 11 times a fresh plan.

**2. A fresh plan takes minutes when the work is in a town in the middle of the map.**
- Input: `divide` on a 1000 by 1000 grid, in which cell `1000 * y + x` touches its four neighbors. Its workload is `1 + cell % 9` if x and y are both from 400 to 599, and otherwise 0. There are 100 crews of capacity 1, row by row, where x and y are each one of 50, 150, ... 950.
- Right: seconds. README.md says that on a grid, "a million cells among 100 take about 7 s". With such workloads in every cell, this call takes 1.3 s.
- Seen: 121 s. With 64 crews, at 62, 187, ... 937, it takes 167 s. With random bases and work in every cell, 50 to 150 in the town and 1 outside it, it takes 69 s.

### For the owner to decide
These are allowed as the documents stand, but could hurt a user.
- **Should a replan with no limit try to move few cells?** Take bug 2's map at 300 by 300, with the town from 120 to 179 and 25 crews at 30, 90, ... 270. After a fresh plan, change the workload w to 10 - w in each town cell whose number is a multiple of 19. The replan trades 15,243 cells, of which 79 have work, to bring the peak from 752 to 721. A limit of 20 brings it to 723.
- **Should a pinned cell stay when a new cell could join it to its crew?** On a street of 6 with bases 0 and 5, previous owners [0,0,0,none,0,1] and pins [4], cell 4 is forced to crew 1. Giving cell 3 to crew 0 would keep the pin and every rule. This is the first question in NOTES.md.
- **May a pin on a cell with no previous owner change the plan?** The ticket says that it does nothing. This is the second question in NOTES.md, and I saw it twice in 200,000 replans. Take a grid 6 wide and 5 high, with workloads of 1, bases 23, 10 and 11, a limit of 3, and previous owners [2,none,none,1,1,2,2,1,1,2,2,2,2,2,2,2,2,0,0,2,1,2,0,none,2,2,2,2,2,2]. Pins [13,14,22] give loads of 10, 10 and 10. Pinning cells 1, 2 and 23 as well makes them worse: 11, 10 and 9.
- **Are the loads even enough where borders have to move far?** In bug 2, 11 of the 100 crews end with no work, and the peak is 15% above the mean. When a third of a million cells double their work among 100 crews, a hundredth pinned leaves the peak 17% above the mean, much as README.md warns.
- **Should a tight limit compare borders?** Take workloads [1,1,50,100,0,1], pairs (3,0), (3,1), (3,2), (1,4) and (2,5), bases 3, 4 and 5, previous owners [0,0,0,0,1,2] and a limit of 1. Cell 1 is traded, which brings the peak from 152 to 151. Cell 2 would bring it to 102.
- **Must a limit buy the lowest peak on any street?** README.md said so of separate streets of equal cells, but the test has just a crew at each end of each. On a street of 44 with bases 0, 14, 20 and 42, whose crews had 1, 16, 16 and 11 cells, a limit of 11 gives loads of 8, 11, 12 and 13. The same limit would pay for 8, 12, 12 and 12. The ticket didn't ask for the best, so I take the README's sentence to be at fault.

## 2027-01-08, second review, of c52ff26
I looked where the review above didn't, and found three more bugs: two slow runs, and a limit that goes to the wrong crew. No answer broke a rule that must always hold. The code hasn't changed, so bugs 1 and 2 are still open.

### What I tried
- The package from another project, by `stet add`, and the three demos.
- 90,000 cells with unequal capacities, other units of work, a few very heavy cells, and bases side by side. The slow kinds again at a million cells.
- 16 shapes of map, such as mazes, rooms, floors with stairs, cubes, strips and hexagons, each divided and then replanned with other capacities, swapped bases or pins. On grids, replans after half days, closed roads, a new district or reordered crews, with up to 1,000 crews.
- 3,000 maps with 101 to 300 crews, where the search takes shortcuts. No useful border cell was left, "held back" was right, replanning a fresh plan moved nothing, and the unit of capacity made no difference. On 3,000 rows of equal cells with 100 to 400 crews, the peak was always the lowest possible.
- 40,000 small maps under rising limits, alone and beside a copy of themselves, and others beside a quiet street. With no limit, each copy always got the loads that it got alone.

### Bugs
The times are from `stet build`, one call at a time. Bugs 3 and 4 use a 1000 by 1000 grid, in which cell `1000 * y + x` touches its four neighbors. There are 25 crews, row by row, where x and y are each one of 100, 300, ... 900. With workloads and capacities of 1, `divide` takes 0.7 s.

**3. A plan takes minutes when one crew has a much larger capacity than the rest.**
- Input: `divide` on that grid, with workloads of 1. Crew 0 has a capacity of 50 and the others 1, like a truck among bicycles.
- Right: seconds. README.md says that "a million cells among 100 take about 7 s", and makes no exception for capacities.
- Seen: 456 s, though the loads end even. A capacity of 20 takes 52 s, and 10 takes 10 s. At 300 by 300, with bases at 30, 90, ... 270, a capacity of 50 takes 12 s, where README.md says about 0.2 s.
- Replans have it too. Make the plan with equal capacities, raise crew 0's to 20, and replan with a limit of 0. That takes 68 s, and changes no cell.

**4. A plan takes minutes when a few cells are far heavier than the rest.**
- Input: `divide` on that grid, with capacities of 1. A cell's workload is 100,000 if its number is a multiple of 997, and otherwise 1, as when stops have real work and roads have a token amount.
- Right: seconds, as for bug 3.
- Seen: 113 s. With 10,000 in place of 100,000, it takes 4 s. Unlike in bug 2, the work is spread over the whole map, and no cell is idle.

**5. A tight limit can go to a lightly loaded crew while the most loaded could be relieved.**
- Input: cells 0 to 8 are a 3 by 3 grid, and cells 9 to 12 are a separate street. The workloads are [10,70,80,80,40,70,60,20,80,1,1,1,1], the bases are 1, 4, 7, 8, 9 and 12, and the capacities are 1. Replan from [0,0,0,1,1,1,2,2,3,4,4,4,5] with a limit of 2.
- Right: cell 5 goes to crew 3 and cell 0 to crew 1, for loads of 150, 130, 80, 150, 3 and 1. The grid gets that answer without the street. README.md and NOTES.md say that the limit is spent "on whoever is then the most loaded and can be relieved".
- Seen: cells 5 and 11 are traded, for loads of 160, 120, 80, 150, 2 and 2. A crew with a load of 3 is relieved, and crew 0 stays at 160, though one cell would have relieved it too.
- It's rare. In 100,000 replans of small grids beside a quiet street, 71 traded on the street though one more cell in the grid would have lowered the peak, at worst from 260 to 190.

### For the owner to decide
These are allowed as the documents stand, but could hurt a user.
- **Should docks side by side get even shares?** Take a 100 by 100 grid with workloads of `1 + cell % 7`, and ten bases along a wall, at cells 0 to 9. Crew 2 is boxed in with a load of 286, and the rest have 4,412 each. All can have 3,999 or 4,000, as replanning from the plan for workloads of 1 shows. With random workloads of 1 to 9, 90 of 200 such floors left a crew with under a tenth of its share, and the peak was up to 43% above the mean.
- **May allowing trades give a higher peak than a limit of 0?** Take a 6 by 6 grid with workloads of 1 and bases 9, 12, 15, 19, 27 and 29. The previous owners of cells 0 to 17 are [1,1,0,0,0,0,1,1,2,0,0,2,1,3,2,2,2,2], and the rest have none. With a limit of 0, every load is 6. With a limit of 1, or none, a cell is traded and the loads are 6, 6, 6, 7, 6 and 5. On a 100 by 100 grid that was half new, I saw a limit of 10 leave the peak 4% higher than a limit of 0 did.
