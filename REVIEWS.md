# Reviews

## 2027-01-07, at f392332
One bug was found, and there are five things for the owner to decide.

### What was tried
- The timer's cases 1 to 6, bad steps in the form and in a file, and undoing a step.
- 1,200 random fields, with nested valves, mixed tubes, falls and steps, against a separate solver.
  The printed flows agreed, and each time and interval was on a step. Each page was then followed
  minute by minute, with the flows solved at 13 depths and not just two.
- Tables with a byte-order mark, CRLF, extra columns, repeated rows, one row, or flat, steep, tiny
  and huge flows. Each was read or refused with a reason, and none caused a panic.
- In a terminal: drawing from nothing, sizes from 1 by 1 to 200 by 60, Ctrl-C just after a change,
  and a file that's behind a link, replaced while open, cut short or in a missing folder.
- Up to 200 valves, and a hectare with a valve on each row. The slowest printed in 2.7 s.

### Bug: a longer timer step adds a valve to a working turn, which then has no water
Run this with `--print`. It's level ground and a 200 L tank with a fall of 0.3 m. Row 1 is behind
valve A, row 2 behind B, and row 3 behind both B and C.

```json
{"corners":[],"heights":[],"tank":{"x":0,"y":0},
 "settings":{"water_depth":1.2,"fall":0.3,"tank_litres":200,"timer_step":15},
 "runs":[{"tube":"25mm pipe","from":{"x":0,"y":0},"toward":"south","metres":5},
  {"tube":"25mm pipe","from":{"x":0,"y":1},"toward":"east","metres":1},
  {"tube":"16mm drip/30","from":{"x":1,"y":1},"toward":"east","metres":30},
  {"tube":"16mm drip/30","from":{"x":0,"y":3},"toward":"east","metres":50},
  {"tube":"8mm drip/30","from":{"x":0,"y":5},"toward":"east","metres":40}],
 "valves":[{"x":1,"y":1},{"x":0,"y":2},{"x":0,"y":4}]}
```

**The right answer.** With a step of 1 or 5, turn 1 is A alone, which passes at 98%, and rows 1 and 2
get enough. The ticket says that a step takes a turn's time up and "changes no flow, verdict or
color". So with 15, A should run for 45 min, with a pause at 30, and row 1 should get enough. That's
what's printed if rows 2 and 3 are erased. The tank can't last a step of B + C, so NOTES.md gives B
a passing turn too, "so its rows run in both". With row 2 alone, that takes 45 min as well. No group
has to be split for either.

**What it did.** Turn 1 became A + B, which the tank can't last a step of, so nothing is watered all
day. Row 2 gains nothing from its extra turn, and row 1 loses all its water. The report does name
the rows, but it blames the tank.

```
- Too little water: rows 1-3.
- The tank can't last one timer step (15 min) of turn 1.
- The tank can't last one timer step (15 min) of turn 2.

Turn      Time  Water  Depth   Each outlet    Evenness       Open
   1  no water    0 L  1.20 m  0.88-0.93 L/h  PASSES at 94%  A + B
   2  no water    0 L  1.20 m  0.36-0.92 L/h  FAILS at 39%   B + C
 Day     0 min    0 L
```

### For the owner to decide
"The small tank" is README.md's example with 200 L, 1.2 m of water, a fall of 1 m and 2 L per outlet.

1. **A turn that passes can get no water because of the timer** (open in NOTES.md). With the small
   tank and a step of 60, all three turns have "no water", even at 0.5 L per outlet, where each needs
   about half an hour. The report says why. The panel doesn't: with a step of 45 it shows
   "✓ 3. no water: C", with a tick and no warning.
2. **The interval between refills goes down, where the ticket says to the nearest step** (open in
   NOTES.md). With the small tank and a step of 15, turn 3's 41 min becomes 30 and not 45, so it
   pauses three times and not twice. Going up would take the water below low.
3. **A step can change which turns there are, with no fall too.** NOTES.md allows it, but the ticket
   says that a step changes no flow or verdict. The turns differed from those at a step of 1 in 15
   of the 1,200 fields. In one, a step of 5 turned "A + B" at 94% into "A" at 98%.
4. **The water can go well below low when the stand is short** (settled as "slightly faster"). With
   the flows solved at each depth, the worst was 6.5 cm below a low of 10 cm, with no stand and a
   fall of 1.4 m. If she pours in the printed litres and doesn't fill to the top, the error carries
   over: the worst was then 9 cm, which left 1 cm in the tank, and one row that was called "enough"
   got 99.4% of its water. The report doesn't say to fill the tank to the top.
5. **A corner can't be moved without crossing the outline.** Mark a 10 m square, delete its second
   corner, and press b a metre further out. The new corner goes last, so the map shows a bow tie,
   the title says 5 m² for a plot of 105, and rows inside it are reported as "Outside the plot".
