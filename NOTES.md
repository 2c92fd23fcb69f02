# Notes

## Open questions
- Should mazes/gears.txt print the same size as before? The ticket asks for the same report, but
  lets a search of over 4 MB print other figures. For now its last line has 2,758,194 bytes in place
  of 8,059,554, since the search can't yet know that enough can be reached to keep so much.

## Rules that must always hold
1. Every marble feels the same board angle on every tick.
2. No marble passes through a wall.
3. A solution is announced only after a complete simulated run of the printed motor commands has put
   every marble in its goal, without losing one.
4. The motors never turn faster than their speed, and the controller never sees a marble sooner than
   the sensors' delay allows.
5. A maze is called unsolvable only if no sequence of tilts solves it on the grid, and never because
   memory ran short.
6. The visited set never forgets or invents an arrangement. It takes at most eight bytes for each
   that can be reached, with 4 MB to spare. Testing that size is enough.
7. The same maze and options always give the same output. Whether a search gives up never depends on
   the machine, its cores or its free memory.
8. The whole program never takes more memory than `--max-memory` allows. A maze that takes under a
   third of that gets its answer.
9. A lap is said to last forever only if its printed commands, repeated any number of times after
   the solution's, never go wrong.
10. "No loop" is printed only if no tilts lead from the goals back to a point of the solution. A
    limit never makes a lap go back to a later point than the earliest that can be reached.
11. `--loop` never changes the solution that's printed.
12. Every printed command lasts a whole number of `--step`'s steps.
13. Without `--step`, or with `--step 1`, no command is lengthened. A maze that isn't solved then
    gets just the same answer with any step.
14. A solution that rounding takes off its plan is never printed without the warning.

## Other rules
- A row of a drawing ends at LF, CR LF or a lone CR.
- A goal is only a mark on the floor, and doesn't catch its marble. Every marble has to be on its
  own goal at the same time, with the board level.
- The board's figures, which README.md gives, stay as they are.
- Any shortest plan will do, if it's always the same one. In a large maze the two searches may pick
  different ones, so `--max-arrangements` can change the plan, but not its length.
- "Unsolvable" is about whole tilts along one axis, held until the marbles stop. A diagonal or a
  timed flick might still solve such a maze.
- A marble is lost as soon as its center is inside a hole's rim, however fast it's going.
- A move counts only if the marbles would stay in their cells were the board leveled after it.
- A move that fails in every style is banned from that arrangement for the rest of the search for a
  solution. If it's a plan's first, the other first moves are tried too, and those that fail are
  banned and listed. A lap's way back ignores those bans, and adds none.
- A move that fails on the board is worth the slow search. Only the compact search can go around
  one, so a large maze may then take minutes.
- A move fails if one command is held for five simulated minutes and the marbles haven't stopped.
- The marbles count as stopped once the sensors, which read to 0.1 mm, show none moving more than
  0.2 mm in 200 ms.
- A marble escapes from every hole in the eight cells around it, even if it's parked. The five
  narrowest escapes are listed, one for each marble and hole, and gaps are rounded down.
- "parked" means that a marble ended a tilt in the cell where it began.
- Hopeless goals are refused after bad input is, and whatever the options are. Any other unsolvable
  maze is searched, and "The search kept" counts every arrangement that can be reached. For a solved
  one it counts what the search stored, which for the search by shapes is shapes and orders of them.
- The search by shapes is given up past 4,096 shapes if walls and holes allow the marbles fewer than
  six orders. Past 65,536, if they stand for fewer than six arrangements each, it takes turns with
  the compact search, and each turn goes four times as far. That's checked again whenever the shapes
  outgrow rule 6 for the arrangements counted so far. An answer by shapes that would break rule 6 is
  left to the compact search too. The count and the bytes that are printed are those of the last
  turn.
- The bytes in "The search kept" are what it held at its end. They leave out layers that it forgot,
  and working space. A search that keeps under 4 MB forgets nothing.
- The search looks at `--max-arrangements` between batches, so it may visit more than that. If it
  has passed that limit, and the next batch wouldn't fit in memory either, it names that limit.
- `--max-memory` limits resident memory, and not address space. A value that doesn't fit in a signed
  64-bit number is bad input.
- Each search by shapes leaves less of `--max-memory` for later searches: a quarter of what it held,
  up to the size of the largest search in all. So a lap may run out though each search would fit.
- The memory limit never changes an answer. A search that runs out doesn't hand over to the other.
- A plan that's too long to fly and print within the limit, at over a kilobyte a tilt, gets the same
  message as a search that ran out. So does a lap.
- The solution is printed before the search for a lap begins.
- If no tilt could stop every marble in its start, a lap doesn't search for the start, so ruling it
  out never runs into a limit. Each other point that's tried gets a search of its own.
- A lap's planned cells are checked on the board itself, and not through the sensors, on the last
  tick of each tilt. Of its levelings, only the last has to end at rest.
- The board is "exactly as it was" if every marble is in the same place, to the nanometer.
- A lap's pauses, and what `--step` adds, don't count toward the five minutes that a command may be
  held.
- The time to fly and report a plan grows in step with its ticks.
- With `--step`, the cells, gaps and escapes that are printed come from a run of the rounded
  commands. That run has to fit in `--max-memory` too. A solution may stray from its plan in it, so
  long as it loses no marble and ends at rest in the goals. A lap may not.
- The warning is only about where tilts end. A leveling may end with a marble in another cell.
- A lap's commands are chosen on the board that the unrounded solution leaves. Once they're rounded,
  they're checked on the board that the printed solution leaves.
- A solution that rounding spoils is refused, with the reason and exit 3. It gets no extra steps,
  even if its last leveling only ends too soon, and no other plan is tried.
- A lap is judged by its rounded commands alone, so one that goes wrong without `--step` may be
  printed with it.
