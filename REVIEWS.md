# Reviews

## 2027-01-07, at f392332
One bug was found, and there are five things for the owner to decide.

### What was tried
- The timer's cases 1 to 6, bad steps in the form and in a file, and undoing a step.
- 1,200 random fields, with nested valves, mixed tubes, falls and steps, against a separate solver.
  The printed flows agreed, and each time and interval was on a step. Each page was then followed
  minute by minute, with the flows solved at 13 depths and not just two.
- Tables with a byte-order mark, CRLF, extra columns, repeated rows, one row, or flat, steep, tiny
  and huge flows. Each was read or refused with a reason, and none caused a panic.
- In a terminal: drawing from nothing, sizes from 1 by 1 to 200 by 60, Ctrl-C just after a change,
  and a file that's behind a link, replaced while open, cut short or in a missing folder.
- Up to 200 valves, and a hectare with a valve on each row. The slowest printed in 2.7 s.

### Bug: a longer timer step adds a valve to a working turn, which then has no water
Run this with `--print`. It's level ground and a 200 L tank with a fall of 0.3 m. Row 1 is behind
valve A, row 2 behind B, and row 3 behind both B and C.

```json
{"corners":[],"heights":[],"tank":{"x":0,"y":0},
 "settings":{"water_depth":1.2,"fall":0.3,"tank_litres":200,"timer_step":15},
 "runs":[{"tube":"25mm pipe","from":{"x":0,"y":0},"toward":"south","metres":5},
  {"tube":"25mm pipe","from":{"x":0,"y":1},"toward":"east","metres":1},
  {"tube":"16mm drip/30","from":{"x":1,"y":1},"toward":"east","metres":30},
  {"tube":"16mm drip/30","from":{"x":0,"y":3},"toward":"east","metres":50},
  {"tube":"8mm drip/30","from":{"x":0,"y":5},"toward":"east","metres":40}],
 "valves":[{"x":1,"y":1},{"x":0,"y":2},{"x":0,"y":4}]}
```

**The right answer.** With a step of 1 or 5, turn 1 is A alone, which passes at 98%, and rows 1 and 2
get enough. The ticket says that a step takes a turn's time up and "changes no flow, verdict or
color". So with 15, A should run for 45 min, with a pause at 30, and row 1 should get enough. That's
what's printed if rows 2 and 3 are erased. The tank can't last a step of B + C, so NOTES.md gives B
a passing turn too, "so its rows run in both". With row 2 alone, that takes 45 min as well. No group
has to be split for either.

**What it did.** Turn 1 became A + B, which the tank can't last a step of, so nothing is watered all
day. Row 2 gains nothing from its extra turn, and row 1 loses all its water. The report does name
the rows, but it blames the tank.

```
- Too little water: rows 1-3.
- The tank can't last one timer step (15 min) of turn 1.
- The tank can't last one timer step (15 min) of turn 2.

Turn      Time  Water  Depth   Each outlet    Evenness       Open
   1  no water    0 L  1.20 m  0.88-0.93 L/h  PASSES at 94%  A + B
   2  no water    0 L  1.20 m  0.36-0.92 L/h  FAILS at 39%   B + C
 Day     0 min    0 L
```

### For the owner to decide
"The small tank" is README.md's example with 200 L, 1.2 m of water, a fall of 1 m and 2 L per outlet.

1. **A turn that passes can get no water because of the timer** (open in NOTES.md). With the small
   tank and a step of 60, all three turns have "no water", even at 0.5 L per outlet, where each needs
   about half an hour. The report says why. The panel doesn't: with a step of 45 it shows
   "✓ 3. no water: C", with a tick and no warning.
2. **The interval between refills goes down, where the ticket says to the nearest step** (open in
   NOTES.md). With the small tank and a step of 15, turn 3's 41 min becomes 30 and not 45, so it
   pauses three times and not twice. Going up would take the water below low.
3. **A step can change which turns there are, with no fall too.** NOTES.md allows it, but the ticket
   says that a step changes no flow or verdict. The turns differed from those at a step of 1 in 15
   of the 1,200 fields. In one, a step of 5 turned "A + B" at 94% into "A" at 98%.
4. **The water can go well below low when the stand is short** (settled as "slightly faster"). With
   the flows solved at each depth, the worst was 6.5 cm below a low of 10 cm, with no stand and a
   fall of 1.4 m. If she pours in the printed litres and doesn't fill to the top, the error carries
   over: the worst was then 9 cm, which left 1 cm in the tank, and one row that was called "enough"
   got 99.4% of its water. The report doesn't say to fill the tank to the top.
5. **A corner can't be moved without crossing the outline.** Mark a 10 m square, delete its second
   corner, and press b a metre further out. The new corner goes last, so the map shows a bow tie,
   the title says 5 m² for a plot of 105, and rows inside it are reported as "Outside the plot".

## 2027-01-07, at 706ff99
A second review of the same code, which looked where the first didn't. One more bug was found, and
there are five more things for the owner to decide. The bug above is still open.

### What was tried
- The ground: narrow beds that face each way, heights near a line, a terrace, and a bank.
- 500 random fields with no valves, each also turned, mirrored, moved 9 km, and given two other
  datums. The kit, the times, the refills and the kinds of warning stayed the same.
- 30 random editing sessions in a terminal. Each printed the same from the editor as from its file,
  and the same after undoing and redoing everything.
- Odd numbers in the forms, pasted text, keys typed ahead, and long lines on the kit page.
- SIGTERM, SIGHUP and SIGQUIT just after a change, SIGKILL during a run of keys, and Ctrl-Z and `fg`.
  No work was lost. Files with unknown or repeated fields were refused with a reason.
- Rows of up to 500 m, uphill and down, with pressure-compensating outlets and ones that open at a
  set head. All 160 fields settled, each within 3 s.

### Bug: a 2 m wide bed that runs north to south can lose its slope, and pass when it should fail
Run this with `--print`. The bed is 2 m by 10 m, with a height at each corner. Its west edge is at
10 m and its east edge at 9.5 m, and there's a row along each.

```json
{"corners":[],"tank":{"x":1,"y":1},"settings":{"stand":0.5},"valves":[],
 "heights":[{"at":{"x":0,"y":0},"height":10},{"at":{"x":2,"y":0},"height":9.5},
  {"at":{"x":0,"y":10},"height":10},{"at":{"x":2,"y":10},"height":9.5}],
 "runs":[{"tube":"25mm pipe","from":{"x":0,"y":1},"toward":"east","metres":2},
  {"tube":"16mm drip/30","from":{"x":0,"y":1},"toward":"south","metres":8},
  {"tube":"16mm drip/30","from":{"x":2,"y":1},"toward":"south","metres":8}]}
```

**The right answer.** NOTES.md says that heights are in a line if they're "under 1 m" from it. These
are exactly 1 m from it, so they aren't, and the ground is the plane through all four. The turn
fails at 76%, with "Too little water: row 1". That's what's printed for the same bed turned to run
west to east, and for this one with its far heights at 9 or 11 m south in place of 10.

**What it did.** It passed the turn, and called row 1 "enough". The status line gives the ground at
(0, 5) as 9.77 m, where it's 10. There's a warning, but it says that the heights are in a line.

```
- The heights are nearly in a line, so the ground is taken to be level across it. Enter one to the side.

   1  56 min   31 L  0.54-0.64 L/h  PASSES at 84%  tank tap only
```

Of the 2 m beds from 3 to 100 m long, 22 are taken for a line when they run north to south (10, 17,
18, 24, 25, 31 m and so on), and none when they run west to east. A bed of 1 m by 5 m, which is
exactly at the rule's "fifth", differs in the same way.

It can also show water at outlets that should be dry. Take a 25 m bed with its west edge at 10 and
its east edge at 10.6, a drip line down its middle, and the tank at (-3, 12) on a 0.5 m stand, piped
east to the line. It passes at 99%. Turned, it's "On or beyond ground as high as the water".

### For the owner to decide
Places are (east, south).

1. **Heights just off a line give a steep slope, with no warning.** Enter 10 at (0, 0) and (50, 0),
   and 9.7 at (25, 3), as along a path with a dip. That's 1.4 m from a line, so the dip is read as a
   slope of 10% to the south. With the tank at (0, 0) on a 1 m stand, a row 20 m south passes, and is
   timed at 28 min. With the dip at (25, 2), it's 41 min, and there's a warning.
2. **A height beyond a level terrace tilts the terrace.** Enter 10 at the corners of a plot of 20 m
   by 10 m. A row along its middle passes at 99%, on a 0.5 m stand. Add 7 at (25, 0) and (25, 10), at
   the foot of a bank. The ground at (20, 5), between two heights of 10, is now 9.11 m, and the row
   fails at 72%. That's the estimate that NOTES.md describes, but nothing tells her to enter more.
3. **A wrong height is hard to find and correct.** One that's entered among rows a metre apart, as at
   (10, 3) in the example, isn't drawn until she zooms in, and the report lists no heights. A ▲ may
   also be drawn a metre from its point, as the example's ▲10 is. On that ▲, Delete says that there's
   no height, and `h` adds a second one and keeps the first.
4. **A valve on each drip line can make every turn fail.** A valve can't be at the branch, so the
   three outlets before it run in every turn. Twelve 15 m rows on a fall of 2 m then get twelve turns
   that fail at 73% or 74%, and all are "Watered in several turns, for want of a valve", though each
   has one. With pipe for each row's first metre, two turns pass. Nothing suggests that.
5. **A file that's deleted or replaced after her last change isn't noticed.** `q` then exits with 0
   and prints nothing, so the drawing that was on the screen is gone. NOTES.md says that the title
   shows NOT SAVED if "another program has changed the file", but that takes a further change.
