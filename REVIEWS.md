# Reviews

## 2027-01-09, at 8446c2d
One bug was found, in the size of the visited set. No wrong plan, wrong verdict, panic or broken
memory limit was seen.

### What was tried
- Over 4,000 drawn mazes of up to 255 by 255, with random options, against a separate plain search
  and a separate simulation that ran the printed commands. Verdicts, counts, plan lengths, cells,
  gaps, escapes, ways back, "forever" and `--step`'s times all agreed.
- About 100,000 crowded mazes, with the steepest and the gentlest tilts, in search of a panic.
- About 1,300 mazes of three to eight marbles, with both searches. They agreed.
- About 1,000 large mazes with `--max-memory` from 100 to 500. The peak was at most 86% of the limit,
  and no run gave up below 45% of it.
- Odd values of `--step`, a byte-order mark, CR LF, a drawing cut short or given twice, a link, a
  folder, closed input, a full disk, and the program's output as its input.

### Bug 1: a search keeps 19 bytes an arrangement, where rule 6 allows 8
**Input.** Run `tilt` with no options on what this Python prints. A first tilt north sends all three
marbles into one room, and a first tilt east sends each into a room of its own.

```python
import random
r = random.Random(9)
G = [["#"] * 66 for _ in range(155)]
def room(top, left, side):
    for i in range(side):
        G[top + i][left:left + side] = ["#" if r.random() < .2 else "." for _ in range(side)]
room(0, 0, 30)
for k in range(3):
    y, x = 31 + 41 * k, 1 + 2 * k
    for i in range(27, y): G[i][x] = "."
    G[y][x - 1:9] = ["O", "abc"[k]] + ["."] * (7 - x) + ["BAC"[k]]
    G[y + 1][x] = "O"
    room(y, 26, 40)
    for z in range(16): G[y + z + 1][8 + z:10 + z] = ".."
    G[y + 16][25:28] = "..."
for row in G: print(*row)
```

**Right answer.** "Unsolvable", with 4,265,011 arrangements in at most 38,120,088 bytes. Rule 6 in
NOTES.md allows eight bytes each and 4 MB, and SPEC.md says that the visited set must stay compact.

**What it did.** The verdict and the count are right, but it prints:

    The search kept 4,265,011 arrangements in 82,834,644 bytes.

That can cost the answer. With `--max-memory 100` it prints "Not solved: the search reached its
memory limit", with exit 3. Add `--max-arrangements 1000000000`, and it answers within the same
limit, in 13,203,548 bytes and a peak of 27 MB.

This is the gap that README.md named, with "none has been found". The maze was built for it. Of 150
like it, 32 broke the rule, and of 667 randomly drawn ones that ended with exit 1, none did.

### For the owner to decide
README.md or NOTES.md allows each of these. In the mazes below, `/` ends a row.

1. **`--step` loses solutions far more often than the "one in 500" that README.md gave.** These had
   the default options, and goals that were picked by random tilts. Each is solved without `--step`,
   and "Not solved" with it:

   | Mazes | `--step 10` | `--step 100` | `--step 1000` |
   |-|-|-|-|
   | 9,736 of up to 8 by 8, with 2 to 8 marbles | 1.1% | 1.4% | 4.1% |
   | 1,393 like the drafts: 16 by 16, with 6 to 8 | 0.9% | 1.4% | 3.2% |

   One is `. B cE / C bD # / # d A / e a #`, with `--step 100`. Of 2,273 small mazes with a lap, a
   further 1.9% said "Not looped" with `--step 100`, and 3.9% with `--step 1000`. Should it try
   another style or a longer hold before it gives up? The first column also means that about one
   printed solution in 100 fails if its commands are held up to 9 ms too long, with no warning.
2. **Some of those refusals only need a longer last leveling.**
   `# a . c A C / . . # . eD E / O d . . b B` with `--step 100` is refused because "the marbles
   hadn't come to rest". If the board is left level, they all settle in their goals.
3. **A rounded solution that strays is printed with no warning.** In
   `. d bC / c . D / . eB # / . # . / aE A #` with `--step 100`, tilt 5, east, takes marble a from
   4,1 to 3,2, and then tilt 6 moves nothing. The marbles reach their goals by luck. That was about
   one maze in 700.
4. **A lap that "ran 100 times" exits with 0, but may fail within hours.** The lap of
   `a c h / H eG gD / C bE dF / # A fB`, with `--loop`, went wrong by its 200th run in
   the separate simulation. Two of 99 such laps did within 300 runs.
5. **Time grows with the square of a very long plan's length.** With `--motor-speed 1000
   --sensor-delay 0`, goals 18,750 tilts away on the board of mazes/gears.txt took 2 s, 75,000 took
   15 s, 150,000 took 65 s, and 300,000 were stopped after 330 s. It isn't listed as a bug, since no
   wooden maze is likely to need such a plan.
