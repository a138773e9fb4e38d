# Drip Kit Field Designer
This is a terminal program for a field agent who sells drip irrigation kits to smallholders. She
sketches a sloping plot, places a raised tank, and lays pipes, valves and drip lines from it. The
program colors each outlet by its estimated flow, so that she can see which rows will get too little.
It then suggests which valves to open together, and prints a kit list and watering times.

```
 Drip kit designer · 285 m² · sample tables
     ▲10                                           Open: A
     +.■.....................................▲9.6  PASSES at 86%, needs 85%
     . ┣━A━◉◉◉◉◉◉◉◉◉◉◉◉◉◉◉◉◉◉◉◉◉◉◉◉◉◉◉◉◉◉◉ 1 .     0.88-1.02 L/h each
     . ┃   ◉◉◉◉◉◉◉◉◉◉◉◉◉◉◉◉◉◉◉●●●●●●●●●●●● 2.      190 L/h in all
     . ┃   ◉◉◉◉●●●●●●●●●●●●●●●●●●●●●●●●●●● 3.
     . ┃   ●●●●●●●●●●●●●●●●●●●●●●●●●●●●●●● 4.      ∘ valve closed           400
     . ┃       ·         ·         ·        .·     ● full   ≥ 0.94 L/h      114
     . ┣━B━∘∘∘∘∘∘∘∘∘∘∘∘∘∘∘∘∘∘∘∘∘∘∘∘∘∘∘∘∘∘∘ 5       ◉ enough ≥ 0.87 L/h       86
     . ┃   ∘∘∘∘∘∘∘∘∘∘∘∘∘∘∘∘∘∘∘∘∘∘∘∘∘∘∘∘∘∘∘ 6       ◐ low    ≥ 0.65 L/h        0
     . ┃   ∘∘∘∘∘∘∘∘∘∘∘∘∘∘∘∘∘∘∘∘∘∘∘∘∘∘∘∘∘∘∘ 7       ○ very low                 0
     . ┃   ∘∘∘∘∘∘∘∘∘∘∘∘∘∘∘∘∘∘∘∘∘∘∘∘∘∘∘∘∘∘∘ 8       × dry                      0
     . ┃       ·         ·         ·      .  ·
     . ┣━C━∘∘∘∘∘∘∘∘∘∘∘∘∘∘∘∘∘∘∘∘∘∘∘∘∘∘∘∘∘∘∘.9       Suggested turns: 3
     . ┃   ∘∘∘∘∘∘∘∘∘∘∘∘∘∘∘∘∘∘∘∘∘∘∘∘∘∘∘∘∘∘∘.10      ✓ 1. 34 min: A
     . ┃   ∘∘∘∘∘∘∘∘∘∘∘∘∘∘∘∘∘∘∘∘∘∘∘∘∘∘∘∘∘∘∘.11      ✓ 2. 30 min: B
     . ╹   ∘∘∘∘∘∘∘∘∘∘∘∘∘∘∘∘∘∘∘∘∘∘∘∘∘∘∘∘∘∘∘ 12      ✓ 3. 28 min: C
     ▲8..................................▲7.4·
```

A group of valves *passes* if its weakest outlet gives a chosen share of its strongest. A *turn* is
the time for which the farmer opens one group, and the turns run one after another.

## An example
Build the program with `stet build`, which writes tmp/main. This prints the report for the design
that's shown above:

```
$ tmp/main examples/shamba.json --print
WARNINGS
- These figures come from the sample tables, and not a supplier's.

KIT LIST
    1  Tank of 1,000 L, on a 1.50 m stand
 29 m  25mm pipe
180 m  16mm drip/30
    1  Tank outlet with tap: 25mm pipe
    3  Valve: 25mm pipe x 25mm pipe
    3  Tee: 25mm pipe x 25mm pipe, branch 25mm pipe
    6  Tee: 25mm pipe x 25mm pipe, branch 16mm drip/30
    3  Tee: 25mm pipe x 16mm drip/30, branch 25mm pipe
    3  Elbow: 25mm pipe x 16mm drip/30
    1  End cap: 25mm pipe
   12  End cap: 16mm drip/30

WATERING TIMES
Turn        Time  Water  Each outlet    Evenness       Open
   1      34 min  108 L  0.88-1.02 L/h  PASSES at 86%  A
   2      30 min  108 L  1.01-1.14 L/h  PASSES at 88%  B
   3      28 min  110 L  1.11-1.24 L/h  PASSES at 89%  C
 Day  1 h 32 min  325 L
Run the turns one after another, with every other valve closed.
They're timed for 0.50 L per outlet per day, with 0.50 m of water in the tank.
A turn passes if its weakest outlet gives 85% of its strongest.

VALVES
tap  (1, 0)
  A  (2, 1)
  B  (2, 6)
  C  (2, 11)
Places are in metres east and south, as on the screen. The tap is on the tank.

ROWS
Row  Length  Outlets  From     To        Tube          Water
  1    15 m       50  (3, 1)   (18, 1)   16mm drip/30  enough
  2    15 m       50  (3, 2)   (18, 2)   16mm drip/30  enough
  3    15 m       50  (3, 3)   (18, 3)   16mm drip/30  enough
  4    15 m       50  (3, 4)   (18, 4)   16mm drip/30  enough
  5    15 m       50  (3, 6)   (18, 6)   16mm drip/30  enough
  6    15 m       50  (3, 7)   (18, 7)   16mm drip/30  enough
  7    15 m       50  (3, 8)   (18, 8)   16mm drip/30  enough
  8    15 m       50  (3, 9)   (18, 9)   16mm drip/30  enough
  9    15 m       50  (3, 11)  (18, 11)  16mm drip/30  enough
 10    15 m       50  (3, 12)  (18, 12)  16mm drip/30  enough
 11    15 m       50  (3, 13)  (18, 13)  16mm drip/30  enough
 12    15 m       50  (3, 14)  (18, 14)  16mm drip/30  enough
```

A turn can pass on a guess, so read the warnings before you sell the kit.

## Drawing a design
Run `tmp/main my-plot.json` in a terminal of at least 80 by 24. The design is saved in that file as
you draw. The panel says what to do next, and `?` explains the keys.

1. Move with the arrows (5 m with Shift), and press `b` at each corner of the plot. To move a
   corner, press Delete on it, and then `b` at its new place, before you change anything else.
   If the outline crosses itself, the title gives no area, and the report says why.
2. Press `h` to enter a few ground heights that aren't in a line, `t` to place the tank, and `s` for
   its stand and size, the share that passes, and the litres that each outlet needs in a day.
3. Press `p` for a main pipe or `d` for a drip line, trace it with the arrows, and press Enter.
   `r` lays the last one again, `v` adds a valve, `x` erases and `u` undoes.
4. Press `g` to step through the suggested turns, and `k` for the report. There, `p` quits and
   prints it.

### A tank that drains
A new design has a tank that's kept topped up. If the farmer's drains as she waters, press `s` and
set "Fall before a refill". The tank is *full* at the depth that you entered, and *low* once the
water has dropped by the fall. A group has to pass at both. The map shows it low, and `w` switches.

The day starts with a full tank, and each turn starts where the last left off. The report says when
to refill, as in "Before turn 2, refill 102 L" or "In turn 3, close the tap every 41 min and refill
165 L (2 times)". It also gives the flows when the tank is low, and the depth on her dipstick at each
turn's end.

### A wind-up timer
If the farmer's timer is marked every 5 or 15 minutes, press `s` and set "Timer step". Each turn's
time goes up to a whole number of steps, so with 5 the example's turns take 35, 30 and 30 min. The
litres, depths and warnings follow the times as printed.

The interval between refills goes down to a step, so "every 41 min" becomes "every 40 min". It never
goes up, since the water would fall below low. If a full tank can't last one step of a turn, the
interval is the most whole minutes that it does last, and the report says to time that turn's pauses
by a clock. The turn's own time is still a whole number of steps.

### Tables
The built-in tables are samples that describe no real product. For a real kit, give your supplier's,
in the same form as those in tables/:

    tmp/main examples/shamba.json --friction tables/friction.csv --outlets tables/outlets.csv

The friction table has the columns `tube,flow_lph,loss_m_per_100m`, and the outlet table has
`tube,spacing_cm,head_m,flow_lph`. Each tube's rows go in rising order. Every tube is in the friction
table. One that's in the outlet table too is a drip line, and the rest are main pipes.
An outlet table should start below the tank's head, or the flows are a guess.

## What's proved
The numbers are those of the rules in NOTES.md. Each proof is about the program's estimate, and not
a real field, and says nothing of a call that panics or never ends. With a fall, the proofs of 4,
8 and 10 read the flows by a straight line between full and low, and take each refill to fill the tank
to the top. A real tank can drain faster, and end up below low.

1. **Dry outlets.** The water level is the estimated ground at the tank, plus the stand and the
   depth that were entered, less the fall when the map shows the tank low.
   Each outlet that's found lies on a drawn drip line, and has the height of
   the estimated ground there. One that's above the water is rated dry, with its valve open or
   closed, and if it's in view, the finished map has a × for it, whatever else is drawn there.
   *Only tested:* estimating the ground, finding every outlet at its spacing, which character a place
   falls in, the ×'s color, and copying the map to the screen. A form or a page can cover the map.
2. **Passing.** A group is the outlets that are joined to the tank with every valve on their way
   open. It passes exactly when it has outlets, all of them give water, and the weakest reaches the
   chosen share of the strongest, both full and low. No group passes with an outlet above the water
   at either level.
   *Only tested:* finding which valves are on an outlet's way, which valves the keys open, the
   flows, and the words and colors of a verdict, including the valves that it names.
3. **Fittings.** The kit has one fitting for each joint in the pipework and no others. Each is of
   the kind that suits its joint, and has an opening for every tube that meets there.
   *Only tested:* turning keys into pipework, the lengths of tube, and printing the list, which is
   read back and compared with the drawing.
4. **Watering times.**
   - Every outlet that's joined to the tank is in a suggested turn. Each turn is judged by the chosen
     share, on just the outlets that its valves feed.
   - Every turn's time is a whole number of timer steps. So is every interval between its refills,
     if a full tank lasts a step of it.
   - Every outlet is in a row, and a row is counted as short exactly when the turns together leave
     one of its outlets short. An outlet that gives nothing when low gets nothing from that turn.

   *Only tested:* adding up a turn's time from the stretches between its pauses, how long a failing
   turn lasts, that with a fall no turn is longer than it need be, and printing the times, the valves
   and the short rows. A test follows the printed page as a farmer would.
   The choice of turns is only tested too: that they're few, that a valve gets an extra turn only if
   the rows on its way would go short, and that an outlet gets enough if opening just the valves on
   its way would pass. That last one holds only if a full tank lasts a minute of every turn.
5. **The file.** Every change to the design in the editor, including an undo or a redo, makes a
   save due, and it stays due until a save of that design has succeeded. Nothing else writes a file,
   and there's no save unless the file was read as a design or was missing. If the design was
   changed, then after the editor ends it's found in the file, saved there or sent to be printed.
   *Only tested:* that a save that's due is made soon, that it opens as it was left, that another
   program's changes are left alone, the exit code, and that it copes with power cuts, a failing
   disk, a closed terminal and a second editor.
6. **Siphons.** A row is counted as fed through a siphon exactly when one was found on the way to
   one of its outlets, in any turn, full or low.
   *Only tested:* finding the siphons and the worst place, and printing the warning.
7. **Beyond the tables.** If any turn was found to be beyond the tables, the report's list of warnings
   says so, whatever else is in it. It also says where the table starts, for each tube that was
   found to be below it in any turn. Both hold for the tank full and low.
   *Only tested:* finding those heads and flows, the first row's head, that there's no warning
   without cause, and printing the list.
8. **Refills.** The planned day starts full, and each turn starts where the last left off or with a
   refill. The tank loses what all the open outlets give, and at no minute of the plan is the water
   below low. A turn pauses only when one more timer step would take the water below low, or one more
   minute if a full tank can't last a step. It never pauses at its very end.
   *Only tested:* that a refill before a turn is needed, working out the litres and the dipstick's
   depths, and printing them, the times and the warning about a clock. A test waters and refills
   from the printed page, minute by minute.
9. **Heights in a line.** Giving the plot a quarter turn about (0, 0), or mirroring it, never changes
   whether its heights are in a line.
   *Only tested:* that the limits are 1 m and a fifth, and that moving the plot changes nothing.
10. **A turn that passes** gives each of its outlets the day's water, whatever the timer's step, unless
    a full tank can't last a minute of it. Then it gives none. If the turn has pauses, this is checked
    on every call: the program would stop rather than plan too short a turn.

It's also proved that the outlets, the flows and the suggested turns that the editor holds are never
out of date: they're always worked out from the present design and the valves that are closed now.
Matching those valves to the ones that the estimate closes is only tested.

## What's only tested
Besides what's named above:
- The flows are checked against the tables on generated layouts, but not against a real field.
- The outlets, their valves and the joints are compared with a slow version in src/paper.tests, on
  generated fields that face every way. It shares the program's estimate of the ground.
- So are the warnings of siphons and of the tables, in the report and the panel, with generated
  tables too. It works out the heads from the program's flows.
- The times, litres and refills of a tank that drains are compared with a slow version in
  src/paper_tank.tests. It shares the program's flows at the two levels.
- Whether a row that's watered in several turns wants a valve, or has outlets before its own, is
  compared with the valves on each outlet's way on paper.
- Where a new corner goes in the order. Whether the outline crosses itself is compared with a slow
  version in src/paper.tests.
- The warning that the heights are in a line is given just when they'd miss an even slope.
- Reading the tables, the forms, the panel and the report's other warnings.

## What's checked as it runs
- A design that's opened is held to the editor's rules, and a table or a typed number to its range.
- Each save first checks that no other program has changed the file.
- The solver checks that its flows balance. If they don't, outlets are shown dry, with a warning.

## Limits
- Valves are grouped whatever the tank's size. So a very small tank can leave a turn of two valves
  with "no water", though it would last a minute of one alone. The report warns of that turn.
