#!/usr/bin/env python3
"""Prints the report for a sloping hectare, far more than a smallholder drips, and checks its sums."""
import json
import os
import re
import subprocess
import sys
import time

# Pass another number to time a larger field.
side = int(sys.argv[1]) if len(sys.argv) > 1 else 100
rows_per_valve = 4


def at(x, y):
    return {"x": x, "y": y}


def run(tube, x, y, toward, metres):
    return {"tube": tube, "from": at(x, y), "toward": toward, "metres": metres}


tops = range(1, side + 1, rows_per_valve)
runs = [run("50mm pipe", 0, 0, "south", tops[-1])]
for top in tops:
    runs += [run("32mm pipe", 0, top, "east", 2), run("32mm pipe", 2, top, "south", rows_per_valve - 1)]
    runs += [run("16mm drip/30", 2, top + row, "east", side) for row in range(rows_per_valve)]


def checked_report(**settings):
    with open("field.json", "w") as file:
        json.dump({
            "corners": [at(0, 0), at(side + 2, 0), at(side + 2, side), at(0, side)],
            "heights": [{"at": at(0, 0), "height": 6}, {"at": at(side, 0), "height": 5.5},
                        {"at": at(0, side), "height": 0}],
            "tank": at(0, 0),
            "settings": {"tank_litres": 10000, "share": 70, **settings},
            "runs": runs,
            "valves": [at(1, top) for top in tops],
        }, file)

    started = time.monotonic()
    report = subprocess.run([os.environ["PROGRAM"], "field.json", "--print"],
                            check=True, capture_output=True, text=True, timeout=side / 5).stdout
    assert f"{side * side:,} m  16mm drip/30" in report, report
    assert f" {side:,}  End cap: 16mm drip/30" in report, report

    turns = re.findall(r"(?:PASSES|FAILS) at \d+% +(.*)", report)
    opened = [valve for turn in turns for valve in turn.split(" + ")]
    assert len(opened) == len(set(opened)) == len(tops), report
    print(f"{len(turns)} turns in {time.monotonic() - started:.2f} s")
    return report


checked_report()
for daily_litres, timer_step in [(0.5, 1), (1000, 1), (1000, 60)]:
    report = checked_report(water_depth=1.2, fall=1, daily_litres=daily_litres, timer_step=timer_step)
    assert all(int(minutes) % timer_step == 0 for minutes in re.findall(r"(\d+) min", report)), report

    # The refills put back all that the day takes, but for what's gone at its end. There are
    # 8,334 L above low, and each refill is rounded up by less than a litre.
    found = re.findall(r"refill ([\d,]+) L(?: \((\d+) times\))?", report)
    refills = [int(litres.replace(",", "")) for litres, times in found for _ in range(int(times or 1))]
    day = int(re.search(r"Day .* ([\d,]+) L", report)[1].replace(",", ""))
    assert max(refills) <= 8334 and -len(refills) <= day - sum(refills) <= 8334, report

# A tank that lasts some minutes of each turn, but not a step, still runs them all.
report = checked_report(water_depth=1.2, fall=1, daily_litres=1000, timer_step=60, tank_litres=1000)
times = re.findall(r"\d+ h (\d+) min +[\d,]+ L .*(?:PASSES|FAILS)", report)
assert "no water" not in report and set(times) == {"00"}, report
assert report.count("so time its pauses by a clock") == len(times), report
