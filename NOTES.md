# Notes

## Open questions
- The spec speaks of supplied friction and outlet tables, but none came with it. The program reads
  them from two CSV files, and falls back on sample tables that describe no real product.
- The spec doesn't say how much water a crop needs. The agent chooses litres per outlet per day.
- The water level falls as the tank drains. Every estimate uses the one depth that the agent enters.

## Rules that must always hold
1. An outlet above the tank's water level is always shown dry.
2. A group of valves passes only if its weakest outlet reaches the chosen share of its strongest.
   So a group with a dry outlet never passes.
3. The kit list has exactly one fitting for every drawn joint.
4. If I water for the printed times, every outlet gets its day's water, or I'm told that its row won't.
5. My drawing is never lost: it opens as I left it, and a file that can't be read is left alone.
