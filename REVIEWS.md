# Reviews

## 2027-01-09, at 8446c2d
One bug was found, in the size of the visited set. No wrong plan, wrong verdict, panic or broken
memory limit was seen.

### What was tried
- Over 4,000 drawn mazes of up to 255 by 255, with random options, against a separate plain search
  and a separate simulation that ran the printed commands. Verdicts, counts, plan lengths, cells,
  gaps, escapes, ways back, "forever" and `--step`'s times all agreed.
- About 100,000 crowded mazes, with the steepest and the gentlest tilts, in search of a panic.
- About 1,300 mazes of three to eight marbles, with both searches. They agreed.
- About 1,000 large mazes with `--max-memory` from 100 to 500. The peak was at most 86% of the limit,
  and no run gave up below 45% of it.
- Odd values of `--step`, a byte-order mark, CR LF, a drawing cut short or given twice, a link, a
  folder, closed input, a full disk, and the program's output as its input.

### Bug 1: a search keeps 19 bytes an arrangement, where rule 6 allows 8
**Input.** Run `tilt` with no options on what this Python prints. A first tilt north sends all three
marbles into one room, and a first tilt east sends each into a room of its own.

```python
import random
r = random.Random(9)
G = [["#"] * 66 for _ in range(155)]
def room(top, left, side):
    for i in range(side):
        G[top + i][left:left + side] = ["#" if r.random() < .2 else "." for _ in range(side)]
room(0, 0, 30)
for k in range(3):
    y, x = 31 + 41 * k, 1 + 2 * k
    for i in range(27, y): G[i][x] = "."
    G[y][x - 1:9] = ["O", "abc"[k]] + ["."] * (7 - x) + ["BAC"[k]]
    G[y + 1][x] = "O"
    room(y, 26, 40)
    for z in range(16): G[y + z + 1][8 + z:10 + z] = ".."
    G[y + 16][25:28] = "..."
for row in G: print(*row)
```

**Right answer.** "Unsolvable", with 4,265,011 arrangements in at most 38,120,088 bytes. Rule 6 in
NOTES.md allows eight bytes each and 4 MB, and SPEC.md says that the visited set must stay compact.

**What it did.** The verdict and the count are right, but it prints:

    The search kept 4,265,011 arrangements in 82,834,644 bytes.

That can cost the answer. With `--max-memory 100` it prints "Not solved: the search reached its
memory limit", with exit 3. Add `--max-arrangements 1000000000`, and it answers within the same
limit, in 13,203,548 bytes and a peak of 27 MB.

This is the gap that README.md named, with "none has been found". The maze was built for it. Of 150
like it, 32 broke the rule, and of 667 randomly drawn ones that ended with exit 1, none did.

### For the owner to decide
README.md or NOTES.md allows each of these. In the mazes below, `/` ends a row.

1. **`--step` loses solutions far more often than the "one in 500" that README.md gave.** These had
   the default options, and goals that were picked by random tilts. Each is solved without `--step`,
   and "Not solved" with it:

   | Mazes | `--step 10` | `--step 100` | `--step 1000` |
   |-|-|-|-|
   | 9,736 of up to 8 by 8, with 2 to 8 marbles | 1.1% | 1.4% | 4.1% |
   | 1,393 like the drafts: 16 by 16, with 6 to 8 | 0.9% | 1.4% | 3.2% |

   One is `. B cE / C bD # / # d A / e a #`, with `--step 100`. Of 2,273 small mazes with a lap, a
   further 1.9% said "Not looped" with `--step 100`, and 3.9% with `--step 1000`. Should it try
   another style or a longer hold before it gives up? The first column also means that about one
   printed solution in 100 fails if its commands are held up to 9 ms too long, with no warning.
2. **Some of those refusals only need a longer last leveling.**
   `# a . c A C / . . # . eD E / O d . . b B` with `--step 100` is refused because "the marbles
   hadn't come to rest". If the board is left level, they all settle in their goals.
3. **A rounded solution that strays is printed with no warning.** In
   `. d bC / c . D / . eB # / . # . / aE A #` with `--step 100`, tilt 5, east, takes marble a from
   4,1 to 3,2, and then tilt 6 moves nothing. The marbles reach their goals by luck. That was about
   one maze in 700.
4. **A lap that "ran 100 times" exits with 0, but may fail within hours.** The lap of
   `a c h / H eG gD / C bE dF / # A fB`, with `--loop`, went wrong by its 200th run in
   the separate simulation. Two of 99 such laps did within 300 runs.
5. **Time grows with the square of a very long plan's length.** With `--motor-speed 1000
   --sensor-delay 0`, goals 18,750 tilts away on the board of mazes/gears.txt took 2 s, 75,000 took
   15 s, 150,000 took 65 s, and 300,000 were stopped after 330 s. It isn't listed as a bug, since no
   wooden maze is likely to need such a plan.

## 2027-01-09, second review, at 362f423
Two bugs were found: `--loop` can take more memory than `--max-memory` allows, and the compact search
can break rule 6. No wrong plan, wrong verdict or panic was seen. The code is as it was for the
first review, so bug 1 is still open.

### What was tried
- About 4,500 large mazes with `--loop` and `--max-memory` from 100 to 300, with their peaks measured.
  Some were run again on one core, or with three times their peak, and printed the same.
- About 11,000 mazes of three to eight marbles, with both searches: rooms, corridors, tiled and
  symmetric boards, many holes, and just as much floor as is allowed. In the 9,966 that both
  finished, the verdicts, plan lengths and unsolvable counts agreed.
- 66,000 mazes, many with long lanes and rows of up to eight marbles, at tilts from 3 to 15, in search
  of a move that fails in every style. There was none, so going around one wasn't seen.
- 2,000 mazes like the drafts, with `--loop`. None reached a limit, and the slowest took 18 s.
- Very deep searches, odd and repeated options, UTF-16, input that comes a byte at a time, and a
  slow output pipe that doesn't block.

### Bug 2: `--loop` takes 145 MB with `--max-memory 120`
**Input.** Run `/usr/bin/time -v tilt --loop --max-memory 120` on what this Python prints. It's a
randomly drawn maze with three marbles.

```python
import random
r = random.Random(1579)
r.getrandbits(352)
G = [["#" if r.random() < .3 else "." for _ in range(149)] for _ in range(149)]
cells = [(128, 37), (99, 140), (105, 106), (123, 40), (81, 145), (106, 103)]
for letter, (y, x) in zip("abcABC", cells): G[y][x] = letter
for row in G: print(*row)
```

**Right answer.** A peak of at most 120,000,000 bytes, whether it finishes or says "Not looped: the
search reached its memory limit". Rule 8 says that the whole program never takes more, and README.md
says that the limit covers the whole run with `--loop`.

**What it did.** It printed the solution and "No loop", with exit 1 and no warning, after about 21 s.
Its peak resident memory was 141 to 147 MB in four runs on four cores, and 137 MB on one core. With
`--max-memory 130` it took 145 MB, and without `--loop` it takes 8 MB.

One of the 4,500 drawn mazes went over: five marbles on 58 by 58, which took 104 MB of 100. On that
board and six others that came close, 14 of 144 other starts and goals went over, by up to 21%. The
maze above is the worst of those. No run without `--loop` was seen to go over.

### Bug 3: the compact search keeps up to 50 bytes an arrangement, where rule 6 allows 8
Unlike bug 1, this is in the search that visits one arrangement at a time, so `--max-arrangements`
is no way around it. Both mazes are already in mazes/.

**Input.**

    tr BC CB < mazes/gears.txt | tilt
    tilt --max-arrangements 1000000000 mazes/drafts/16-8-unsolvable-68m.txt

**Right answer.** "Unsolvable", in at most eight bytes an arrangement and 4 MB, by rule 6. That's
43,207,168 bytes for the first, and 548,361,056 for the second.

**What it did.** Both are called unsolvable, but it prints:

    The search kept 4,900,896 arrangements in 247,775,063 bytes.
    The search kept 68,045,132 arrangements in 554,078,534 bytes.

The first peaks at 466 MB, and with `--max-memory 700` it gives up, with exit 3. The second is only 1%
over, but it's one of the owner's drafts. A drawn maze of 28 by 28 with seven marbles also broke the
rule with `--max-arrangements`, at 11 bytes each. README.md names only bug 1's kind of maze as an
exception, and says that this search takes "about 5 bytes each".

### For the owner to decide
6. **Boards smaller than 24 by 24 can run into the default memory limit.** README.md warns only of
   those "beyond about 24 by 24". Of four drawn boards of 20 by 20 with eight marbles and 256 cells of
   floor, picked for reaching a limit of 1000 MB, two also gave up at 4000 MB, after about 30 s.
