# Reviews

## 2027-01-08, of f2401f5
I found two bugs, and both are slow runs. No answer broke a rule that must always hold.

### What I tried
- 300,000 small random maps, each divided and replanned, with ties, idle cells, the largest numbers, moved bases, limits and pins. A separate model agreed on the loads that growth leaves, on the passages, and that no useful border cell was left. "Held back" was right each time, and replanning a finished plan moved nothing.
- 100,000 rows of equal cells against the lowest possible peak. It was always reached, with pins too, except four times under a limit.
- 200,000 replans with pins that hold nothing, or that the answer without pins respects. A few refusals.
- Up to 40,000 cells in lanes, rings, aisles, roads and hubs, and up to a million in grids, changing one argument at a time. A year of daily replans, with and without pins, stayed even.

### Bugs
The times are from `stet build`.

**1. After a crew leaves, a replan with a limit can take over seven minutes.**
- Input: with the helpers in test/replans.stet, `NextDay.new(7, side: 1000, crews: 10).without_last_crew().replan(30_000)`. That's a plain grid with workloads of 1 to 9, and no pins.
- Right: about 10 s. The fresh plan takes 2.0 s, and README.md says that a tight limit after a crew leaves takes "up to about five times as long as a fresh plan". The ticket on pins accepted that time as it's documented.
- Seen: 454 s, over 200 times the fresh plan. With no limit it takes 2.4 s. Seed 2 takes 58 s, and the rest of seeds 1 to 12 take 4 to 11 times a fresh plan.

**2. A fresh plan takes minutes when the work is in a town in the middle of the map.**
- Input: `divide` on a 1000 by 1000 grid, in which cell `1000 * y + x` touches its four neighbors. Its workload is `1 + cell % 9` if x and y are both from 400 to 599, and otherwise 0. There are 100 crews of capacity 1, row by row, where x and y are each one of 50, 150, ... 950.
- Right: seconds. README.md says that on a grid, "a million cells among 100 take about 7 s". With such workloads in every cell, this call takes 1.3 s.
- Seen: 121 s. With 64 crews, at 62, 187, ... 937, it takes 167 s. With random bases and work in every cell, 50 to 150 in the town and 1 outside it, it takes 69 s.

### For the owner to decide
These are allowed as the documents stand, but could hurt a user.
- **Should a replan with no limit try to move few cells?** Take bug 2's map at 300 by 300, with the town from 120 to 179 and 25 crews at 30, 90, ... 270. After a fresh plan, change the workload w to 10 - w in each town cell whose number is a multiple of 19. The replan trades 15,243 cells, of which 79 have work, to bring the peak from 752 to 721. A limit of 20 brings it to 723.
- **Should a pinned cell stay when a new cell could join it to its crew?** On a street of 6 with bases 0 and 5, previous owners [0,0,0,none,0,1] and pins [4], cell 4 is forced to crew 1. Giving cell 3 to crew 0 would keep the pin and every rule. This is the first question in NOTES.md.
- **May a pin on a cell with no previous owner change the plan?** The ticket says that it does nothing. This is the second question in NOTES.md, and I saw it twice in 200,000 replans. Take a grid 6 wide and 5 high, with workloads of 1, bases 23, 10 and 11, a limit of 3, and previous owners [2,none,none,1,1,2,2,1,1,2,2,2,2,2,2,2,2,0,0,2,1,2,0,none,2,2,2,2,2,2]. Pins [13,14,22] give loads of 10, 10 and 10. Pinning cells 1, 2 and 23 as well makes them worse: 11, 10 and 9.
- **Are the loads even enough where borders have to move far?** In bug 2, 11 of the 100 crews end with no work, and the peak is 15% above the mean. When a third of a million cells double their work among 100 crews, a hundredth pinned leaves the peak 17% above the mean, much as README.md warns.
- **Should a tight limit compare borders?** Take workloads [1,1,50,100,0,1], pairs (3,0), (3,1), (3,2), (1,4) and (2,5), bases 3, 4 and 5, previous owners [0,0,0,0,1,2] and a limit of 1. Cell 1 is traded, which brings the peak from 152 to 151. Cell 2 would bring it to 102.
- **Must a limit buy the lowest peak on any street?** README.md said so of separate streets of equal cells, but the test has just a crew at each end of each. On a street of 44 with bases 0, 14, 20 and 42, whose crews had 1, 16, 16 and 11 cells, a limit of 11 gives loads of 8, 11, 12 and 13. The same limit would pay for 8, 12, 12 and 12. The ticket didn't ask for the best, so I take the README's sentence to be at fault.
