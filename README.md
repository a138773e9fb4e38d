# Drip Kit Field Designer
Lay pipes and drip lines from a raised tank across a sloping plot, and see which rows will get too
little. It colors each outlet by its estimated flow, suggests which valves to open together, and
prints a kit list and watering times.

```
 Drip kit designer · 285 m² · sample tables
     ▲10                                           Open: A
     +.■.....................................▲9.6  PASSES at 86%, needs 85%
     . ┣━A━◉◉◉◉◉◉◉◉◉◉◉◉◉◉◉◉◉◉◉◉◉◉◉◉◉◉◉◉◉◉◉ 1 .     0.88-1.02 L/h each
     . ┃   ◉◉◉◉◉◉◉◉◉◉◉◉◉◉◉◉◉◉◉●●●●●●●●●●●● 2.      190 L/h in all
     . ┃   ◉◉◉◉●●●●●●●●●●●●●●●●●●●●●●●●●●● 3.
     . ┃   ●●●●●●●●●●●●●●●●●●●●●●●●●●●●●●● 4.      ∘ valve closed           400
     . ┃       ·         ·         ·        .·     ● full   ≥ 0.94 L/h      114
     . ┣━B━∘∘∘∘∘∘∘∘∘∘∘∘∘∘∘∘∘∘∘∘∘∘∘∘∘∘∘∘∘∘∘ 5       ◉ enough ≥ 0.87 L/h       86
     . ┃   ∘∘∘∘∘∘∘∘∘∘∘∘∘∘∘∘∘∘∘∘∘∘∘∘∘∘∘∘∘∘∘ 6       ◐ low    ≥ 0.65 L/h        0
     . ┃   ∘∘∘∘∘∘∘∘∘∘∘∘∘∘∘∘∘∘∘∘∘∘∘∘∘∘∘∘∘∘∘ 7       ○ very low                 0
     . ┃   ∘∘∘∘∘∘∘∘∘∘∘∘∘∘∘∘∘∘∘∘∘∘∘∘∘∘∘∘∘∘∘ 8       × dry                      0
     . ┃       ·         ·         ·      .  ·
     . ┣━C━∘∘∘∘∘∘∘∘∘∘∘∘∘∘∘∘∘∘∘∘∘∘∘∘∘∘∘∘∘∘∘.9       Suggested turns: 3
     . ┃   ∘∘∘∘∘∘∘∘∘∘∘∘∘∘∘∘∘∘∘∘∘∘∘∘∘∘∘∘∘∘∘.10      1. 34 min: A
     . ┃   ∘∘∘∘∘∘∘∘∘∘∘∘∘∘∘∘∘∘∘∘∘∘∘∘∘∘∘∘∘∘∘.11      2. 30 min: B
     . ╹   ∘∘∘∘∘∘∘∘∘∘∘∘∘∘∘∘∘∘∘∘∘∘∘∘∘∘∘∘∘∘∘ 12      3. 28 min: C
     ▲8..................................▲7.4·
```

## Running it
Build it with `stet build`. It wants a terminal of at least 80 by 24.

    tmp/main examples/shamba.json            # look at a finished design, and press g
    tmp/main my-plot.json                    # start a new one
    tmp/main examples/shamba.json --print    # print the kit list and watering times

The design is saved as you draw. The panel says what to do next, and `?` lists every key.

1. Move with the arrows (5 m with Shift), and press `b` at each corner of the plot.
2. Press `h` to enter a few ground heights, `t` to place the tank, and `s` for its stand and size.
3. Press `p` for a main pipe or `d` for a drip line, trace it with the arrows, and press Enter.
   `r` lays the last one again, `v` adds a valve, `x` erases and `u` undoes.
4. Press `g` to step through the suggested groups of valves, and `k` for the kit list and times.

## Tables
The built-in tables are samples that describe no real product. For a real kit, give your supplier's,
in the same form as those in tables/:

    tmp/main examples/shamba.json --friction tables/friction.csv --outlets tables/outlets.csv

The friction table has the columns `tube,flow_lph,loss_m_per_100m`, and the outlet table has
`tube,spacing_cm,head_m,flow_lph`. Each tube's rows go in rising order. Every tube is in the friction
table. One that's in the outlet table too is a drip line, and the rest are main pipes.

## What's proved
- An outlet whose estimated height is above the water level is rated dry, with its valve open or closed.
- A group of valves passes exactly when it has outlets, all of them give water, and the weakest
  reaches the chosen share of the strongest. No group passes with an outlet above the water.
- The kit has one fitting for each joint in the pipework and no others, and each fitting has an
  opening for every tube that meets there.
- In a group that passes, the watering time is long enough for every outlet's daily water, at its
  estimated flow.

## What's only tested
- Estimating the ground's height and the water level, and finding the outlets and which valves feed them.
- The flows, which are checked against the tables on generated layouts, but not against a real field.
- Which valves are suggested together, each fitting's kind, and the lengths of tube.
- Turning keys into pipework, and showing the results on the map and in the report.
- Reading the tables, and saving, including through power cuts, a failing disk and a second editor.

NOTES.md has the open questions, and what the estimate leaves out.
