# Notes

## Rules that must always hold
1. Every marble feels the same board angle on every tick.
2. No marble passes through a wall.
3. A solution is announced only after a complete simulated run of the printed motor commands has put
   every marble in its goal, without losing one.
4. The motors never turn faster than their speed, and the controller never sees a marble sooner than
   the sensors' delay allows.
5. A maze is called unsolvable only if no sequence of tilts solves it on the grid, and never because
   memory ran short.
6. The visited set never forgets or invents an arrangement. Either search keeps at most eight bytes
   for each that can be reached, with 4 MB to spare. Testing that size is enough.
7. The same maze and options always give the same output, whatever the machine, its cores or its
   free memory. So a maze with several shortest plans always gets the same one.
8. The whole program never takes more memory than `--max-memory` allows. That limit only decides
   whether there's an answer, and never which. A maze that takes under a third of it gets its
   answer.
9. A lap is said to last forever only if its printed commands, repeated any number of times after
   the solution's, never go wrong.
10. "No loop" is printed only if no tilts lead from the goals back to a point of the solution. A
    limit never makes a lap go back to a later point than the earliest that can be reached.
11. `--loop` never changes the solution that's printed, and `--step` never changes the answer for a
    maze that isn't solved without it.
12. Every printed command is lengthened to a whole number of `--step`'s steps, and no further. A
    solution that this takes off its plan is never printed without the warning.

## Other rules

### Input
- A row of a drawing ends at LF, CR LF or a lone CR.
- A `--max-memory` that doesn't fit in a signed 64-bit number is bad input.
- Hopeless goals are refused after bad input is, and whatever the options are.

### The board
- A goal is only a mark on the floor, and doesn't catch its marble. Every marble has to be on its
  own goal at the same time, with the board level.
- A marble is lost as soon as its center is inside a hole's rim, however fast it's going.
- The marbles count as stopped once the sensors, which read to 0.1 mm, show none moving more than
  0.2 mm in 200 ms.
- A move fails if the marbles wouldn't stay in their cells were the board leveled after it, or if
  one command is held for five simulated minutes and they haven't stopped. A lap's pauses, and what
  `--step` adds, don't count toward those minutes.
- If swinging straight to the next tilt fails, the controller levels the board first, and then tries
  a gentler slope. Those are a move's three styles.
- A move that fails in every style is banned from that arrangement for the rest of the search for a
  solution, even if the compact search then takes minutes to go around it. If it's a plan's first,
  the other first moves are tried too, and those that fail are banned and listed. A lap's way back
  ignores those bans, and adds none.
- A marble escapes from every hole in the eight cells around it, even if it's parked. The five
  narrowest escapes are listed, one for each marble and hole, and gaps are rounded down.
- The time to fly and report a plan grows in step with its ticks.

### The searches
- In a large maze the two searches may pick different plans, so `--max-arrangements` can change the
  plan, but not its length.
- The search by shapes is given up past 4,096 shapes if walls and holes allow the marbles fewer than
  six orders. Past 65,536, if they stand for fewer than six arrangements each, it takes turns with
  the compact search, and each turn goes four times as far. That's checked again whenever the shapes
  outgrow rule 6 for the arrangements counted so far. An answer by shapes that would break rule 6 is
  left to the compact search too.
- The figures in "The search kept" are those of the last turn of the last search, at its end. The
  bytes leave out any layers that it forgot. A search that keeps under 4 MB forgets nothing.

### The limits
- The search looks at `--max-arrangements` between batches, so it may visit more than that. The
  message names the first limit that's reached, or this one if it has been passed and the next
  batch wouldn't fit in memory either.
- `--max-memory` limits resident memory, and not address space. The program uses at most one core
  for each 25 MB of it.
- A search that runs out of memory doesn't hand over to the other. A plan or a lap that's too long
  to fly, round and print, at over a kilobyte a tilt, gets the same message as a search that ran
  out.
- Each search by shapes leaves less of `--max-memory` for later searches: a quarter of what it held,
  up to the size of the largest search in all. So a lap may run out though each search would fit.

### Laps
- The solution is printed before the search for a lap begins.
- If no tilt could stop every marble in its start, a lap doesn't search for the start, so ruling it
  out never runs into a limit. Each other point that's tried gets a search of its own.
- A lap's planned cells are checked on the board itself, and not through the sensors, on the last
  tick of each tilt. Of its levelings, only the last has to end at rest.
- A lap repeats the board only if every marble is in the same place, to the nanometer.

### Steps
- The warning is only about where tilts end. A leveling may end with a marble in another cell.
- A solution that rounding spoils gets no extra steps, even if its last leveling only ends too soon,
  and no other plan is tried.
- A lap's commands are chosen on the board that the unrounded solution leaves. Once they're rounded,
  they're checked on the board that the printed solution leaves, and a lap may not stray from its
  plan there. Only that check counts, so a lap that goes wrong without `--step` may be printed with
  it.
