# territories
This Stet package divides a map among delivery crews or cleaning robots. Each crew gets one connected territory around its base, so that it can cover its area without crossing anyone else's, and the workloads are as even as the package can make them. When the work or the crews change, it can replan from the territories that they already know.

## Dividing a map
Add the package to your project with `stet add DIR local/territories`, where DIR is this folder. Then give `divide` three lists:
- `workloads` has the work in each cell of the map, which may be 0. A cell's number is its position in this list.
- `touching` has the pairs of cells that touch. A pair joins its cells both ways.
- `recipients` has each crew's base and capacity. A capacity only sets a crew's share, so its load may be higher. On this page, "loaded" always means relative to capacity.

```stet
import local/territories { Recipient }

fn main() {
  // Cells 0 to 4 lie along a street, and cell 5 is an island.
  workloads = [2, 1, 3, 2, 4, 7]
  touching = [(0, 1), (1, 2), (2, 3), (3, 4)]
  crews = [Recipient { base: 0, capacity: 1 }, Recipient { base: 4, capacity: 3 }]

  plan = territories.divide(workloads, touching, crews)
  for crew, territory in plan.territories {
    Console.print("crew {crew} has cells {territory.cells} and a load of {territory.load}")
  }

  Console.print("out of reach: {plan.unreachable}")
}
```
```text
crew 0 has cells [0, 1] and a load of 3
crew 1 has cells [2, 3, 4] and a load of 9
out of reach: [5]
```
In this folder, `stet run demo/street.stet` runs that example, and `stet run demo/main.stet` divides a floor plan and draws it.

The territories first grow: the least loaded one claims its nearest free cell, until none is left. Then they trade border cells, along chains of neighbors where that's needed. A cell that's traded takes along its branch, which is all the cells that can only get to their base through it.

| In a `Plan` | What it holds |
|-|-|
| `territories` | For each recipient, its `cells`, its `load` and its `load_before_trades` |
| `owners` | For each cell, its recipient's position, or none |
| `unreachable` | The cells that no base can reach |
| `passages` | The narrow places that block further balancing |

A `Passage` is a `cell` that keeps a less loaded `neighbor` from relieving its `owner`. The neighbor has `room` for the cell's own work, or for a cell that it could only get to through this one. The `obstacle` says why the cell can't change hands: it's the owner's `base`, it's `too_heavy`, or it `holds_a_branch` that's too heavy to go with it. Only cells that block by themselves are listed, so loads can be uneven with no passage to show for it, as when two heavy cells share a doorway.

`divide` fails with a `Problem` if a workload is negative, the total work doesn't fit in an Int, a pair or a base names a cell that isn't there, two recipients share a base, a capacity is below 1, or there are more than 2^30 cells or 2^29 pairs.

**A better division may exist,** since trading is a local search, and a crew far from the work may get none.

**Even loads come before shape,** so a territory may have a long thin arm. With bases placed at random on a grid, the borders are about two to three times as long as those of equal squares, and they can be longer if the work is uneven.

**Many bases side by side can box a crew in,** and leave it with far less than its share. It helps to leave a cell between bases. Or divide the map with equal workloads first, and replan from that with the real ones.

## Replanning
Crews learn their areas, so `replan` goes on from yesterday's territories. Each recipient gets its base, and keeps the previous cells that it can still get to from there through cells that it keeps. The other cells are claimed as usual, and then come the trades.

```stet
import local/territories { Recipient }

fn main() {
  workloads = List.filled(12, 1)
  touching = List.filled_by(11, cell => (cell, cell + 1))
  crews = [1, 4, 7, 10].map(base => Recipient { base, capacity: 1 })
  yesterday = territories.divide(workloads, touching, crews)

  // The crew at cell 4 leaves. An owner is a position among today's crews, so the later ones move
  // up, and the cells of the one that left have none.
  staying = crews.filter(crew => crew.base != 4)
  previous = yesterday.owners.map(owner => staying.find(crews[try owner]))

  today = territories.replan(workloads, touching, staying, previous, limit: 1)
  for change in today.changes {
    Console.print(
      "cell {change.cell} is {change.cause} from {name(change.from)} to {name(change.to)}"
    )
  }

  Console.print("loads: {today.plan.territories.map(territory => territory.load)}")
  Console.print("held back by the limit: {today.is_held_back}")
}

fn name(owner: Int?) -> Text {
  if owner is some(crew) { "crew {crew}" } else { "nobody" }
}
```
```text
cell 3 is forced from nobody to crew 0
cell 4 is forced from nobody to crew 1
cell 5 is forced from nobody to crew 1
cell 8 is traded from crew 1 to crew 2
loads: [4, 4, 4]
held back by the limit: false
```
`stet run demo/crew_leaves.stet` runs that example.

| In a `Replan` | What it holds |
|-|-|
| `plan` | The usual `Plan`. A cell that only the limit or a pin holds back isn't a passage |
| `changes` | Each `cell` whose owner differs, in rising order, with the owners that it went `from` and `to`, and its `cause` |
| `is_held_back` | Whether replanning from this plan, with the same pins and no limit, would move a cell |

A change is `traded` if the cell was kept. Any other is `forced`, even if the cell then moved in a trade. When a twentieth of the workloads are redrawn on a 100 by 100 grid with 20 crews, about 50 to 100 cells change hands.

`replan` refuses what `divide` does. After that it refuses previous owners that aren't one for each cell, then an owner who isn't a recipient, then a negative limit, and then the first pin that isn't on the map.

### Limiting the changes
The `limit` is the most traded cells that you'll accept, and you can leave it out. Cells without work count, as do those in a branch or along a chain. Forced changes are free, so even a limit of 0 may change many owners. A tight limit is spent a little at a time, on whoever is then the most loaded and can be relieved. Some of it may be left over, if the next trade needs more.

**With no limit, a replan needn't move the fewest cells.** On a mostly idle map, a small change in the work can move a great many. A limit prevents that.

**Allowing trades may end with a higher peak than a limit of 0,** since the search is local. The peak is the highest load.

### Pinning a cell
To keep a cell with the crew that had it, list it in a replan's `pins`. It's never traded, and the other cells are traded around it.

```stet
import local/territories { Recipient }

fn main() {
  workloads = List.filled(6, 1)
  touching = List.filled_by(5, cell => (cell, cell + 1))
  crews = [0, 5].map(base => Recipient { base, capacity: 1 })
  previous: List<Int?> = [0, 0, 0, 0, 0, 1]

  // Crew 0 has the key to cell 3. Without the pin, that cell would go to crew 1.
  today = territories.replan(workloads, touching, crews, previous, pins: [3])
  for crew, territory in today.plan.territories {
    Console.print("crew {crew} has cells {territory.cells}")
  }
}
```
```text
crew 0 has cells [0, 1, 2, 3]
crew 1 has cells [4, 5]
```
`stet run demo/pinned_cell.stet` runs that example.

Give the pins to each replan, since a plan doesn't remember them. Their order and repeats make no difference, they use none of the limit, and a pin on a cell with no previous owner doesn't hold it. A pinned cell is a passage just when it would be one without its pin.

**A pin doesn't stop a forced change.** If its cell is now another crew's base, or its crew can't keep a way to it, the cell may go to another crew or to none. To find out, look for your pins in `changes`.

**Pins can block trades when borders have to move far,** since a crew needs a thin way to each pin that a border passes. On a million cells among 100 crews, when a third of the map doubled its work, pinning a hundredth of the cells left the highest load 15% above the mean. Without pins, the loads were even.

## How long it takes
These times were measured on square grids, with `stet build`, on one core. The machine's own speed varied by up to a factor of two from run to run.

| Cells | Crews | The day | Time |
|-|-|-|-|
| 90,000 | 30 | Workloads of 1 to 9 | 0.3 s |
| 90,000 | 1,000 | The same | 10 to 15 s |
| A million | 100 | The same | 4 s |
| A million | 25 | One crew has 20 or 50 times the others' capacity | 2 to 4 s |
| A million | 100 | One has 100 times their capacity | 6 s |
| A million | 25 | One cell in 997 has 100,000 times the others' work | 12 to 17 s |
| A million | 100 | All the work is in a town of 200 by 200 | 17 to 22 s |
| A million | 100 | A replan, after a twentieth of the workloads are redrawn | 2 s |
| A million | 25 | A replan with a limit of 0, after one capacity rises to 20 | 3 to 4 s |
| A million | 10 | A replan with a limit of 30,000, after a crew leaves | 6 to 13 s |

Pinning a hundredth of the cells made little difference to a replan after a twentieth of the workloads were redrawn. When a crew left, or a third of the map doubled its work, it took up to two and a half times as long.

These kinds of map are slow:
- **Heavy stops can take minutes.** On these maps, about one cell in a thousand has hundreds of thousands of times the work of the rest. A million cells took 28 to 40 s among only 25 crews, and most days among 36 to 100 crews took 20 to 60 s. One day among 100 crews took 100 to 140 s.
- **A town among many crews can take a minute,** if there's light work all around it. A million cells took 40 to 65 s among 100 crews, against 11 to 21 s among 64 and 4 s among 36.
- **Thousands of crews can take minutes.** Where there's much to trade, the time grows with about the square of their number, and 40,000 cells among 4,000 took about 50 s. Even among 1,000, a replan of 90,000 cells took a minute after a third of them doubled their work, and its highest load ended 29% above the mean.

## What's proved
The compiler proves the following for every input.

**You get a plan.** `divide` and `replan` refuse exactly the input that's listed for them above, and return a plan for all the rest. They always end, and never panic.

**Each crew can cover its territory.** Every territory holds its base, and has a route from there to each of its cells that stays inside it. Each cell that a base can reach has exactly one owner, and the others are listed as unreachable.

**The loads that you're told are true.** The lists of cells agree with `owners`, each `load` is the sum of its cells' workloads, and each `load_before_trades` is the load that growth left.

**Trading never raises the peak.** Relative to capacity, the highest `load` is no higher than the highest `load_before_trades`. Nor does any single trade raise it, or break a territory. Each one takes work from a crew, and leaves whoever gains work less loaded than that crew was. A chain counts as one trade, and an attempt that fails changes no cell's owner.

**Each passage that's reported is in the way,** and its `obstacle` and `room` are right. The neighbor touches its cell, or can get there over cells that have no work. It has room for that cell's work, or for that of another of the owner's cells, to which it has no other way within their two territories.

**A replan keeps to your limit and your pins.** Its plan has all of the guarantees above, whatever the previous owners, the limit and the pins. Before its trades, each recipient keeps just the cells described under "Replanning", and growth takes none of them away. `changes` lists exactly the cells whose owner differs, in rising order, with the right owners and cause, and no more of them are traded than the limit. No pinned cell is traded, though one can be forced to move. If it's with its previous owner when growth ends, it stays there.

**A finished replan stays as it is.** If nothing has changed since a replan that wasn't held back, replanning with the same pins moves no cell, whatever its limit.

The proofs don't say how even the loads get, or that any trade is made or any passage is found. They set no bound on time or memory, or on how many cells a replan with no limit moves. They rely on Stet's own libraries, such as its heaps, sets and graphs, doing what they claim.

The claims are on `divide` and `replan`, on `shed` in src/trading.stet for single trades, on `keep` in src/keeping.stet, and in proved.stet for replanning twice. Most of their terms are defined in src/rules.stet, src/ownership.stet, src/changes.stet and src/passages.stet.

**Every call also checks its own plan.** It checks that `owners` gives connected territories that cover the reachable cells, and that the highest `load` hasn't risen. That check is proved to pass. If a later change to growth or trading broke one of those rules and skipped the proofs, neither call would return a plan. The check takes the lists of cells and the loads on trust, and doesn't look at passages or changes, so only the proofs and tests cover those.

## What's only tested
Most tests compare the package with plain versions, on small random grids, hubs, dense maps, long chains and trees, with workloads and capacities up to the largest Int.

**The loads get even.** Growth goes in the order described, from bases or from kept territories. At the end, no border cell, with its branch, could carry work to a neighbor and leave that neighbor less loaded than its owner was, unless that would go over a replan's limit or take a pinned cell from its crew. Chains even out loads that two neighbors alone can't. Along a row of equal cells, with equal capacities, the highest load is the lowest that's possible, even beside recipients that can't be helped. test/large.stet checks the loads and the length of the borders on a few maps of up to a million cells.

**You're told what's in the way.** No passage of the kind described above is left out, and a `Problem` says what's wrong and where. If a replan is held back, replanning from it with the same pins and no limit does move a cell. With no limit, it's never held back.

**The answers are repeatable.** The same input gives the same plan, and 2,000 small replans give their recorded answers. The order, direction and repeats of the pairs make no difference, and nor do a cell that's paired with itself or the order and repeats of pins. With every previous owner none, a replan is the fresh plan, and if nothing has changed since a fresh plan, replanning moves no cell. Both of those hold whatever the limit and the pins.

**A tight limit goes where it's needed.** It's shared among the most loaded crews, and only goes to lightly loaded ones if the others can't use it. On separate streets of equal cells, each with just a crew at either end, it buys the lowest peak that it can. On other maps, a better use of it may exist.

**A small change makes for a small replan.** test/replans.stet checks how few cells move on the 100 by 100 grid above, and that a replan is no slower than a fresh plan on a million cells among 20 crews. On that map, pinning a hundredth of the cells leaves the highest load within 1% of the mean and at most doubles the time, even if a crew leaves.

**Large maps are planned in good time.** On maps that need few trades, such as even streets and fields, islands and hubs, the time grows in proportion to the cells and recipients (test/scaling.stet). Days with unequal capacities, a town, heavy stops, or a limit after a crew leaves have bounds on their time and their highest load (test/hard_days.stet and test/hard_kinds.stet).

## Running the checks
`stet prove --thorough` runs the proofs, and `stet test --thorough --scripts` runs the tests and the scripts in test/. The longer scripts in slow/ are run by hand, as in `stet build slow/town.stet -o tmp/town && tmp/town`. slow/hard_kinds.stet plans 32 days on a million cells, which takes 10 to 15 minutes, and lists the slow days that have looser bounds.
