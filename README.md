# Drip Kit Field Designer
This is a terminal program for a field agent who sells drip irrigation kits to smallholders. She
sketches a sloping plot, places a raised tank, and lays pipes, valves and drip lines from it. The
program colors each outlet by its estimated flow, so that she can see which rows will get too little.
It then suggests which valves to open together, and prints a kit list and watering times.

```
 Drip kit designer · 285 m² · sample tables
     ▲10                                           Open: A
     +.■.....................................▲9.6  PASSES at 86%, needs 85%
     . ┣━A━◉◉◉◉◉◉◉◉◉◉◉◉◉◉◉◉◉◉◉◉◉◉◉◉◉◉◉◉◉◉◉ 1 .     0.88-1.02 L/h each
     . ┃   ◉◉◉◉◉◉◉◉◉◉◉◉◉◉◉◉◉◉◉●●●●●●●●●●●● 2.      190 L/h in all
     . ┃   ◉◉◉◉●●●●●●●●●●●●●●●●●●●●●●●●●●● 3.
     . ┃   ●●●●●●●●●●●●●●●●●●●●●●●●●●●●●●● 4.      ∘ valve closed           400
     . ┃       ·         ·         ·        .·     ● full   ≥ 0.94 L/h      114
     . ┣━B━∘∘∘∘∘∘∘∘∘∘∘∘∘∘∘∘∘∘∘∘∘∘∘∘∘∘∘∘∘∘∘ 5       ◉ enough ≥ 0.87 L/h       86
     . ┃   ∘∘∘∘∘∘∘∘∘∘∘∘∘∘∘∘∘∘∘∘∘∘∘∘∘∘∘∘∘∘∘ 6       ◐ low    ≥ 0.65 L/h        0
     . ┃   ∘∘∘∘∘∘∘∘∘∘∘∘∘∘∘∘∘∘∘∘∘∘∘∘∘∘∘∘∘∘∘ 7       ○ very low                 0
     . ┃   ∘∘∘∘∘∘∘∘∘∘∘∘∘∘∘∘∘∘∘∘∘∘∘∘∘∘∘∘∘∘∘ 8       × dry                      0
     . ┃       ·         ·         ·      .  ·
     . ┣━C━∘∘∘∘∘∘∘∘∘∘∘∘∘∘∘∘∘∘∘∘∘∘∘∘∘∘∘∘∘∘∘.9       Suggested turns: 3
     . ┃   ∘∘∘∘∘∘∘∘∘∘∘∘∘∘∘∘∘∘∘∘∘∘∘∘∘∘∘∘∘∘∘.10      ✓ 1. 34 min: A
     . ┃   ∘∘∘∘∘∘∘∘∘∘∘∘∘∘∘∘∘∘∘∘∘∘∘∘∘∘∘∘∘∘∘.11      ✓ 2. 30 min: B
     . ╹   ∘∘∘∘∘∘∘∘∘∘∘∘∘∘∘∘∘∘∘∘∘∘∘∘∘∘∘∘∘∘∘ 12      ✓ 3. 28 min: C
     ▲8..................................▲7.4·
```

A group of valves *passes* if its weakest outlet gives a chosen share of its strongest. A *turn* is
the time for which the farmer opens one group, and the turns run one after another.

## An example
Build the program with `stet build`, which writes tmp/main. This prints the report for the design
that's shown above:

```
$ tmp/main examples/shamba.json --print
WARNINGS
- These figures come from the sample tables, and not a supplier's.

KIT LIST
    1  Tank of 1,000 L, on a 1.50 m stand
 29 m  25mm pipe
180 m  16mm drip/30
    1  Tank outlet with tap: 25mm pipe
    3  Valve: 25mm pipe x 25mm pipe
    3  Tee: 25mm pipe x 25mm pipe, branch 25mm pipe
    6  Tee: 25mm pipe x 25mm pipe, branch 16mm drip/30
    3  Tee: 25mm pipe x 16mm drip/30, branch 25mm pipe
    3  Elbow: 25mm pipe x 16mm drip/30
    1  End cap: 25mm pipe
   12  End cap: 16mm drip/30

WATERING TIMES
Turn        Time  Water  Each outlet    Evenness       Open
   1      34 min  108 L  0.88-1.02 L/h  PASSES at 86%  A
   2      30 min  108 L  1.01-1.14 L/h  PASSES at 88%  B
   3      28 min  110 L  1.11-1.24 L/h  PASSES at 89%  C
 Day  1 h 32 min  325 L
Run the turns one after another, with every other valve closed.
They're timed for 0.50 L per outlet per day, with 0.50 m of water in the tank.
A turn passes if its weakest outlet gives 85% of its strongest.

VALVES
tap  (1, 0)
  A  (2, 1)
  B  (2, 6)
  C  (2, 11)
Places are in metres east and south, as on the screen. The tap is on the tank.

ROWS
Row  Length  Outlets  From     To        Tube          Water
  1    15 m       50  (3, 1)   (18, 1)   16mm drip/30  enough
  2    15 m       50  (3, 2)   (18, 2)   16mm drip/30  enough
  3    15 m       50  (3, 3)   (18, 3)   16mm drip/30  enough
  4    15 m       50  (3, 4)   (18, 4)   16mm drip/30  enough
  5    15 m       50  (3, 6)   (18, 6)   16mm drip/30  enough
  6    15 m       50  (3, 7)   (18, 7)   16mm drip/30  enough
  7    15 m       50  (3, 8)   (18, 8)   16mm drip/30  enough
  8    15 m       50  (3, 9)   (18, 9)   16mm drip/30  enough
  9    15 m       50  (3, 11)  (18, 11)  16mm drip/30  enough
 10    15 m       50  (3, 12)  (18, 12)  16mm drip/30  enough
 11    15 m       50  (3, 13)  (18, 13)  16mm drip/30  enough
 12    15 m       50  (3, 14)  (18, 14)  16mm drip/30  enough
```

A turn can pass though it depends on a siphon, or on a guess beyond the tables, so read the warnings
before you sell the kit.

## Drawing a design
Run `tmp/main my-plot.json` in a terminal of at least 80 by 24. The design is saved in that file as
you draw. The panel says what to do next, and `?` explains the keys.

1. Move with the arrows (5 m with Shift), and press `b` at each corner of the plot. To move a
   corner, press Delete on it, and then `b` at its new place, before you change anything else.
   If the outline crosses itself, the title gives no area, and the report says why.
2. Press `h` to enter a few ground heights that aren't in a line, `t` to place the tank, and `s` for
   its stand and size, the share that passes, and the litres that each outlet needs in a day.
3. Press `p` for a main pipe or `d` for a drip line, trace it with the arrows, and press Enter.
   `r` lays the last one again, `v` adds a valve, `x` erases and `u` undoes.
4. Press `g` to step through the suggested turns, and `k` for the report. There, `p` quits and
   prints it.

### A tank that drains
A new design has a tank that's kept topped up. If the farmer's drains as she waters, press `s` and
set "Fall before a refill". The tank is *full* at the depth that you entered, and *low* once the
water has dropped by the fall. A group has to pass at both. The map shows it low, and `w` switches.

The day starts with a full tank, and each turn starts where the last left off. The report says when
to refill, as in "Before turn 2, refill 102 L" or "In turn 3, close the tap every 41 min and refill
165 L (2 times)". It also gives the flows when the tank is low, and the depth on her dipstick at each
turn's end.

### A wind-up timer
If the farmer's timer is marked every 5 or 15 minutes, press `s` and set "Timer step". Each turn's
time goes up to a whole number of steps, so with 5 the example's turns take 35, 30 and 30 min. The
litres, depths and warnings follow the times as printed.

The interval between refills goes down to a step, so "every 41 min" becomes "every 40 min". It never
goes up, since the water would fall below low. If a full tank can't last one step of a turn, the
interval is the most whole minutes that it does last, and the report says to time that turn's pauses
by a clock. The turn's own time is still a whole number of steps.

### Tables
The built-in tables are samples that describe no real product. For a real kit, give your supplier's,
in the same form as those in tables/:

    tmp/main examples/shamba.json --friction tables/friction.csv --outlets tables/outlets.csv

The friction table has the columns `tube,flow_lph,loss_m_per_100m`, and the outlet table has
`tube,spacing_cm,head_m,flow_lph`. Each tube's rows go in rising order. Every tube is in the friction
table. One that's in the outlet table too is a drip line, and the rest are main pipes.
An outlet table should start below the tank's head, or the flows are a guess.

## What's proved and what's tested
`stet prove` checks the proofs, and `stet test --scripts` runs the tests. The proofs are about the
program's estimate and not a real field, and they say nothing of a call that panics or never ends.
With a fall, they read the flows by a straight line between full and low, and take each refill to
fill the tank to the top.

These rules are proved:
- **Dry outlets.** An outlet above the water is rated dry, and has a × on the map if it's in view.
  Estimating the ground, finding the outlets, and the ×'s place and color on the screen are only
  tested. A form or a page can cover the map.
- **Passing.** A group passes exactly when it has outlets, they all give water, and the weakest
  reaches the chosen share of the strongest, both full and low. Working out the flows, finding which
  valves feed an outlet, and showing the verdict are only tested.
- **Fittings.** The kit has one fitting of the right kind for each joint, and no others. Turning keys
  into pipework, the lengths of tube and printing the list are only tested.
- **The day's water.** Every outlet that's joined to the tank is in a turn. A turn that passes gives
  each of its outlets the day's water, unless a full tank can't last a minute of it. If the turn has
  pauses, that's checked on every call. A row counts as short exactly when the turns together leave
  one of its outlets short, counting nothing from a turn in which it's dry when low. The choice of
  turns and the length of a failing one are only tested.
- **The timer.** Every turn lasts a whole number of steps. So does the interval between its refills,
  if a full tank lasts a step. Adding up a turn's time from its parts is only tested.
- **Refills.** The planned water never falls below low. A turn pauses only when it has to, and never
  at its very end. The litres, the depths and the need for a refill before a turn are only tested.
- **Warnings.** A row counts as fed through a siphon exactly when one was found on the way to it, in
  any turn. If a head or a flow was found to be beyond the tables, the report's warnings say so.
  Finding either is only tested, and so are the other warnings.
- **Heights in a line.** A quarter turn or a mirror about (0, 0) never changes whether the heights
  are in a line. Where the limit lies is only tested.
- **The file.** Every change makes a save due, and there's no save unless the file was opened as a
  design or was missing. When the editor ends, a changed design is found in the file, saved there or
  sent to be printed. It's only tested that saves come soon, open as they were left, spare another
  program's changes, and survive power cuts and failing disks.
- **Fresh figures.** The editor's outlets, flows and turns always come from the present design.

The keys, the forms, the panel, the exit codes, reading the tables and all printing are only tested.
Some tests follow the printed page as a farmer would. Others compare generated fields with the slow
versions in src/paper.tests and src/paper_tank.tests, which borrow the program's ground and flows.
The flows are tested against the tables, but never against a real field.

As it runs, the program checks each design, table and typed number that it reads. It also checks that
its flows balance, and that no other program has changed the file before a save.

## Limits
- Heights that are just off a line can give a steep slope across it, with no warning.
- Heights at the foot of a bank tilt a level terrace, unless more are entered along its edge.
- A height among the rows may not be drawn until you zoom in, and its ▲ can be a metre off. The
  report lists no heights.
- Each refill must fill the tank to the top. The plan leaves no margin for the bend in the tables,
  so with no stand and a large fall, the water can still sink several centimetres below low.
- Valves are grouped whatever the tank's size. So a very small tank can leave a turn of two valves
  with "no water", though it would last a minute of one alone. The report warns of that turn.

NOTES.md has the rules that must always hold, and the finer ones that this page leaves out.
