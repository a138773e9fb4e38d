# Drip Kit Field Designer
Lay pipes and drip lines from a raised tank across a sloping plot, and see which rows will get too
little. It colors each outlet by its estimated flow, suggests which valves to open together, and
prints a kit list and watering times.

```
 Drip kit designer · 285 m² · sample tables
     ▲10                                           Open: A
     +.■.....................................▲9.6  PASSES at 86%, needs 85%
     . ┣━A━◉◉◉◉◉◉◉◉◉◉◉◉◉◉◉◉◉◉◉◉◉◉◉◉◉◉◉◉◉◉◉ 1 .     0.88-1.02 L/h each
     . ┃   ◉◉◉◉◉◉◉◉◉◉◉◉◉◉◉◉◉◉◉●●●●●●●●●●●● 2.      190 L/h in all
     . ┃   ◉◉◉◉●●●●●●●●●●●●●●●●●●●●●●●●●●● 3.
     . ┃   ●●●●●●●●●●●●●●●●●●●●●●●●●●●●●●● 4.      ∘ valve closed           400
     . ┃       ·         ·         ·        .·     ● full   ≥ 0.94 L/h      114
     . ┣━B━∘∘∘∘∘∘∘∘∘∘∘∘∘∘∘∘∘∘∘∘∘∘∘∘∘∘∘∘∘∘∘ 5       ◉ enough ≥ 0.87 L/h       86
     . ┃   ∘∘∘∘∘∘∘∘∘∘∘∘∘∘∘∘∘∘∘∘∘∘∘∘∘∘∘∘∘∘∘ 6       ◐ low    ≥ 0.65 L/h        0
     . ┃   ∘∘∘∘∘∘∘∘∘∘∘∘∘∘∘∘∘∘∘∘∘∘∘∘∘∘∘∘∘∘∘ 7       ○ very low                 0
     . ┃   ∘∘∘∘∘∘∘∘∘∘∘∘∘∘∘∘∘∘∘∘∘∘∘∘∘∘∘∘∘∘∘ 8       × dry                      0
     . ┃       ·         ·         ·      .  ·
     . ┣━C━∘∘∘∘∘∘∘∘∘∘∘∘∘∘∘∘∘∘∘∘∘∘∘∘∘∘∘∘∘∘∘.9       Suggested turns: 3
     . ┃   ∘∘∘∘∘∘∘∘∘∘∘∘∘∘∘∘∘∘∘∘∘∘∘∘∘∘∘∘∘∘∘.10      ✓ 1. 34 min: A
     . ┃   ∘∘∘∘∘∘∘∘∘∘∘∘∘∘∘∘∘∘∘∘∘∘∘∘∘∘∘∘∘∘∘.11      ✓ 2. 30 min: B
     . ╹   ∘∘∘∘∘∘∘∘∘∘∘∘∘∘∘∘∘∘∘∘∘∘∘∘∘∘∘∘∘∘∘ 12      ✓ 3. 28 min: C
     ▲8..................................▲7.4·
```

## Running it
Build it with `stet build`. It wants a terminal of at least 80 by 24.

    tmp/main examples/shamba.json            # look at a finished design, and press g
    tmp/main my-plot.json                    # start a new one
    tmp/main examples/shamba.json --print    # print the kit list and watering times

The design is saved as you draw. The panel says what to do next, and `?` explains the keys.

1. Move with the arrows (5 m with Shift), and press `b` at each corner of the plot. To move a
   corner, press Delete on it, and then `b` at its new place, before you change anything else.
   If the outline crosses itself, the title gives no area, and the report says why.
2. Press `h` to enter a few ground heights that aren't in a line, `t` to place the tank, and `s` for
   its stand, its size, how far its water falls before a refill, and the step of the farmer's timer.
3. Press `p` for a main pipe or `d` for a drip line, trace it with the arrows, and press Enter.
   `r` lays the last one again, `v` adds a valve, `x` erases and `u` undoes.
4. Press `g` to step through the suggested groups of valves, and `k` for the kit list and times.

A turn can pass on a guess, so read the warnings before you sell the kit. They say if rows are fed
through a siphon, if a head or a flow is beyond the tables, and if the heights are in a line.

## A tank that drains
A new design has a tank that's kept topped up. If the farmer's drains as she waters, press `s` and
set "Fall before a refill". The tank is *full* at the depth that you entered, and *low* once the
water has dropped by the fall. A group has to pass at both. The map shows it low, and `w` switches.

The report then says when to refill. This is the design above with a 200 L tank, 1.2 m of water, a
fall of 1 m and 2 L per outlet:

```
Turn        Time    Water  Depth   Each outlet    Evenness       Open
   1  2 h 10 min    430 L  0.59 m  0.82-0.96 L/h  PASSES at 85%  A
   2  1 h 55 min    425 L  0.63 m  0.95-1.09 L/h  PASSES at 87%  B
   3  1 h 45 min    425 L  0.63 m  1.07-1.20 L/h  PASSES at 88%  C
 Day  5 h 50 min  1,280 L
Start the day with a full tank, 1.20 m deep.
In turn 1, close the tap every 50 min and refill 164 L (2 times).
Before turn 2, refill 102 L.
In turn 2, close the tap every 45 min and refill 166 L (2 times).
Before turn 3, refill 95 L.
In turn 3, close the tap every 41 min and refill 165 L (2 times).
```

"Depth" is for her dipstick at each turn's end, and "Each outlet" gives the flows when it's low.
The plan reads the flows between full and low by a straight line, and leaves no margin for the bend
in the tables, so a real tank may drain slightly faster.

## A wind-up timer
If the farmer's timer is marked every 5 or 15 minutes, press `s` and set "Timer step". Each turn's
time goes up to a whole number of steps, so with 5 the turns at the top of this page take 35, 30 and
30 min. The litres, depths and warnings follow the times as printed.

The interval between refills goes down to a step, so "every 41 min" above becomes "every 40 min".
It never goes up, even to a nearer step, since the water would fall below low. If a full tank can't
last one step of a turn, the interval is the most whole minutes that it does last, and the report
says to time that turn's pauses by a clock. The turn's own time is still a whole number of steps.

## Tables
The built-in tables are samples that describe no real product. For a real kit, give your supplier's,
in the same form as those in tables/:

    tmp/main examples/shamba.json --friction tables/friction.csv --outlets tables/outlets.csv

The friction table has the columns `tube,flow_lph,loss_m_per_100m`, and the outlet table has
`tube,spacing_cm,head_m,flow_lph`. Each tube's rows go in rising order. Every tube is in the friction
table. One that's in the outlet table too is a drip line, and the rest are main pipes.
An outlet table should start below the tank's head, or the flows are a guess.

## What's proved
The numbers are those of the rules in NOTES.md. Each proof is about the program's estimate, and not
a real field, and says nothing of a call that panics or never ends. With a fall, the proofs of 4,
8 and 10 read the flows by a straight line between full and low, and take each refill to fill the tank
to the top. A real tank can drain faster, and end up below low.

1. **Dry outlets.** The water level is the estimated ground at the tank, plus the stand and the
   depth that were entered, less the fall when the map shows the tank low.
   Each outlet that's found lies on a drawn drip line, and has the height of
   the estimated ground there. One that's above the water is rated dry, with its valve open or
   closed, and if it's in view, the finished map has a × for it, whatever else is drawn there.
   *Only tested:* estimating the ground, finding every outlet at its spacing, which character a place
   falls in, the ×'s color, and copying the map to the screen. A form or a page can cover the map.
2. **Passing.** A group is the outlets that are joined to the tank with every valve on their way
   open. It passes exactly when it has outlets, all of them give water, and the weakest reaches the
   chosen share of the strongest, both full and low. No group passes with an outlet above the water
   at either level.
   *Only tested:* finding which valves are on an outlet's way, which valves the keys open, the
   flows, and the words and colors of a verdict, including the valves that it names.
3. **Fittings.** The kit has one fitting for each joint in the pipework and no others. Each is of
   the kind that suits its joint, and has an opening for every tube that meets there.
   *Only tested:* turning keys into pipework, the lengths of tube, and printing the list, which is
   read back and compared with the drawing.
4. **Watering times.**
   - Every outlet that's joined to the tank is in a suggested turn. Each turn is judged by the chosen
     share, on just the outlets that its valves feed.
   - Every turn's time is a whole number of timer steps. So is every interval between its refills,
     if a full tank lasts a step of it.
   - Every outlet is in a row, and a row is counted as short exactly when the turns together leave
     one of its outlets short. An outlet that gives nothing when low gets nothing from that turn.

   *Only tested:* adding up a turn's time from the stretches between its pauses, how long a failing
   turn lasts, that with a fall no turn is longer than it need be, and printing the times, the valves
   and the short rows. A test follows the printed page as a farmer would.
   The choice of turns is only tested too: that they're few, that a valve gets an extra turn only if
   the rows on its way would go short, and that an outlet gets enough if opening just the valves on
   its way would pass. That last one holds only if a full tank lasts a minute of every turn.
5. **The file.** Every change to the design in the editor, including an undo or a redo, makes a
   save due, and it stays due until a save of that design has succeeded. Nothing else writes a file,
   and there's no save unless the file was read as a design or was missing. If the design was
   changed, then after the editor ends it's found in the file, saved there or sent to be printed.
   *Only tested:* that a save that's due is made soon, that it opens as it was left, that another
   program's changes are left alone, the exit code, and that it copes with power cuts, a failing
   disk, a closed terminal and a second editor.
6. **Siphons.** A row is counted as fed through a siphon exactly when one was found on the way to
   one of its outlets, in any turn, full or low.
   *Only tested:* finding the siphons and the worst place, and printing the warning.
7. **Beyond the tables.** If any turn was found to be beyond the tables, the report's list of warnings
   says so, whatever else is in it. It also says where the table starts, for each tube that was
   found to be below it in any turn. Both hold for the tank full and low.
   *Only tested:* finding those heads and flows, the first row's head, that there's no warning
   without cause, and printing the list.
8. **Refills.** The planned day starts full, and each turn starts where the last left off or with a
   refill. The tank loses what all the open outlets give, and at no minute of the plan is the water
   below low. A turn pauses only when one more timer step would take the water below low, or one more
   minute if a full tank can't last a step. It never pauses at its very end.
   *Only tested:* that a refill before a turn is needed, working out the litres and the dipstick's
   depths, and printing them, the times and the warning about a clock. A test waters and refills
   from the printed page, minute by minute.
9. **Heights in a line.** Giving the plot a quarter turn about (0, 0), or mirroring it, never changes
   whether its heights are in a line.
   *Only tested:* that the limits are 1 m and a fifth, and that moving the plot changes nothing.
10. **A turn that passes** gives each of its outlets the day's water, whatever the timer's step, unless
    a full tank can't last a minute of it. Then it gives none. If the turn has pauses, this is checked
    on every call: the program would stop rather than plan too short a turn.

It's also proved that the outlets, the flows and the suggested turns that the editor holds are never
out of date: they're always worked out from the present design and the valves that are closed now.
Matching those valves to the ones that the estimate closes is only tested.

## What's only tested
Besides what's named above:
- The flows are checked against the tables on generated layouts, but not against a real field.
- The outlets, their valves and the joints are compared with a slow version in src/paper.tests, on
  generated fields that face every way. It shares the program's estimate of the ground.
- So are the warnings of siphons and of the tables, in the report and the panel, with generated
  tables too. It works out the heads from the program's flows.
- The times, litres and refills of a tank that drains are compared with a slow version in
  src/paper_tank.tests. It shares the program's flows at the two levels.
- Whether a row that's watered in several turns wants a valve, or has outlets before its own, is
  compared with the valves on each outlet's way on paper.
- Where a new corner goes in the order. Whether the outline crosses itself is compared with a slow
  version in src/paper.tests.
- The warning that the heights are in a line is given just when they'd miss an even slope.
- Reading the tables, the forms, the panel and the report's other warnings.

## What's checked as it runs
- A design that's opened is held to the editor's rules, and a table or a typed number to its range.
- Each save first checks that no other program has changed the file.
- The solver checks that its flows balance. If they don't, outlets are shown dry, with a warning.

## Limits
- Valves are grouped whatever the tank's size. So a very small tank can leave a turn of two valves
  with "no water", though it would last a minute of one alone. The report warns of that turn.
