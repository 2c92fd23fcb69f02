# Notes

## Open questions
- **Does a goal catch its marble?** SPEC.md doesn't say. Here a goal is only a mark on the floor, so
  every marble has to be on its own goal at the same time, with the board level.
- **What is the board like?** SPEC.md gives no sizes or materials. Here it's a grid of square cells,
  and a shallow dimple in each cell gives a marble a place to rest. The figures are plausible, but
  weren't measured on a real board.

## Rules that must always hold
1. Every marble feels the same board angle on every tick.
2. No marble passes through a wall.
3. A solution is announced only after a complete simulated run of the printed motor commands has put
   every marble in its goal, without losing one.
4. The motors never turn faster than their speed, and the controller never sees a marble sooner than
   the sensors' delay allows.
5. A maze is called unsolvable only if no sequence of tilts solves it on the grid.
6. The visited set never forgets or invents an arrangement, and takes only a few bytes for each.
