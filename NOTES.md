# Notes

## Rules that must always hold
1. An outlet above the tank's water level is always shown dry. That's the level on show, low or full.
2. A group of valves passes only if its weakest outlet reaches the chosen share of its strongest,
   with the tank both full and low. So a group with a dry outlet never passes.
3. The kit list has exactly one fitting for every drawn joint.
4. If I water and refill as printed, every outlet gets its day's water, or its row is named.
5. My drawing is never lost: it opens as I left it, and a file that can't be read is left alone.
   If I changed it, then when I leave it's in the file or it's printed.
6. If a row's water depends on a siphon in any suggested turn, full or low, the report names the row.
7. If any turn reads an outlet's flow from outside its table, full or low, the report says so,
   whatever else it warns of.
8. If I water and refill as printed, the water never falls below low.
9. Turning or mirroring my plot never changes whether its heights are in a line.
10. A turn that passes gives each of its outlets the day's water if a full tank lasts a minute of it,
    whatever the timer's step.

## Other rules
Drawing
- The sheet is a grid of whole metres, 9,999 m each way from the start. Tubes follow the grid.
- Tubes join wherever they meet, so one can't cross over another. A loop is refused.
- Drawing over a tube replaces it. A valve can't be at a branch or under the tank, which has its own tap.
- A row is a drip line up to a branch or a change of tube. Its first outlet is half a spacing along.
- Valves are lettered and rows numbered in reading order, so adding one can rename others.
- A new corner goes last in the order, unless it's being moved. An undo, a redo or opening the file
  again ends a move, even a redo of that corner's deletion.
- Pipes may leave the plot. Outlets outside it get a warning in the report.
- The outline crosses itself if two sides that aren't neighbors meet, even if they only touch. No row
  is then called outside.

The ground and the water
- The ground is the best plane through the heights, bent to pass through each. Heights that are in
  a line give no slope across it, and with one or none the ground is level.
- Two or more heights are in a line if their distance from the best line through them is under 1 m,
  and under a fifth of their distance along it from their middle, both as a root mean square. So two
  always are, and those exactly at either limit aren't. The report and the title bar say if they are.
- The water level is the ground at the tank, plus the stand, plus the depth of water.
- An outlet is also dry if it's exactly at the water level, beyond ground that high, or not joined
  to the tank. One that isn't joined is in no group.
- Tubes lie on the ground and run full. Fittings, filters and air in the pipes cost no head.

Siphons and the tables
- A point's head is the water level, less the ground there and the friction on the way. A whole
  metre of tube or an outlet siphons if its head is below zero while an outlet beyond it gives water.
- The report gives the siphoning point of least head, in any turn and at either level, to the nearest
  metre. Heads are compared to a micrometre. A tie between two heads, or between two nearest metres,
  goes to the first in reading order.
- Tables are read by straight lines between rows, from zero. Past the last row, friction grows as
  the square of the flow, and an outlet's last line carries on.
- A head or a flow past a table's last row is beyond the tables. So is an outlet that gives any water
  at a head below its table's first row, not counting a row of zeros, and the report then says where
  that tube's table starts. A flow below a friction table's first row isn't.
- An outlet table that has only a row of zeros for a tube is refused.
- If tables are so irregular that the flows don't settle, outlets are shown dry, with a warning.
- The report gives every warning that holds in any turn, at either level. The panel gives those about
  siphons and the tables for the valves that are open now, with the siphon first.

The screen
- Colors, dry marks, the legend, the panel's flows and short rows, and the status line follow the
  level on show. The verdict, warnings, turns and report don't, and a group's percentage is the lesser
  of full and low. With no fall, the title names no level, and w only says how to set one.
- The verdict leaves out an open valve that's behind a closed one, or isn't joined to the tank.
- The panel cuts a long list of rows that get too little, and ends it with an ellipsis. With a fall,
  it counts the refills.
- Colors are relative to the strongest open outlet. Where a character covers several, the worst shows.
- Nothing on the map hides a dry outlet. Its × is reversed if a valve, the tank or the pen is there
  too, and the valve's letter or the tank moves beside it if there's room. Over any other outlet
  that gets too little, a letter or the tank takes that outlet's color.
- On the help page, p does nothing.

The kit and the times
- A joint is a point where a tube ends, turns, branches or changes, or that has a valve or the tank.
  Lengths are exact, with nothing for offcuts.
- A valve that fails by itself gets a turn of its own. If the times as printed then leave the rows of
  a valve on its way short, and that valve passes by itself, it gets a passing turn too, so its rows
  run in both. The turns are few, but may not be the fewest.
- A turn lasts the fewest steps that give the day's water. One that fails is timed for an outlet that
  gives, at each level, the chosen share of the strongest.
- A turn has the time "no water", and uses none, if it gives nothing when low, if its flows don't
  settle at one of the levels, or if its first minute would take a full tank below low, even though
  it passes. The report blames the tank only if that's the sole cause.
- With a step above 1, the report gives it, in minutes, just before "Run the turns one after another".
- A row with no valve of its own runs in every turn that passes through it. The report names a row
  that has a flow in several turns at the same level, even if their time is "no water". If it has a
  valve with its own outlets on both sides, it's named in the next warning, which says to use pipe
  as far as the valve. An outlet right at a valve is before it.

Refills
- The tank has straight sides, and holds its size when it's full. Each minute runs at the flows for
  the depth at its start, and the tank loses what they give.
- If a turn would take the water below low, there's a refill before it, unless the tank is full. If
  it still would, it pauses too. Times leave out the pauses, and there's no refill after the last
  turn.
- Refills are rounded up to whole litres. An interval of an hour or more is written like any other
  time, as in "every 1 h 18 min".
- With no fall, the report gives no depths or refills, and only warns if the day takes more than the
  tank holds.

The file
- A new design has a 1,000 L tank on a 1.5 m stand with 0.5 m of water, a share of 80%, and 0.5 L per
  outlet per day. Its file is made at the first change.
- The fall is from 0 to the depth, and the timer's step is a whole number of minutes from 1 to 60.
  Anything else is refused, in the form or a file. A new design, or a file that leaves them out, has
  a fall of 0, which means that the tank is kept topped up, and a step of 1.
- Which valves are closed isn't saved, and nor is the level on show, the undo history or the choice
  of tables.
- A design that names a tube that isn't in the tables isn't opened.
- If a save fails, or finds that another program has changed the file, the file is left alone. While
  drawing, the title then says NOT SAVED. On leaving, the design is printed, and the exit code is 1.
  Leaving looks at the file again if the design was changed since it was opened, even if that was
  undone, and writes a missing one again.
