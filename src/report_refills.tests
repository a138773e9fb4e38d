// The watering times for a tank that drains: its depths, refills and pauses.
import ./catalog { Catalog }
import ./design { Design, Level, TimerStep }
import ./estimate { Estimate }
import ./network { Network }
import ./paper
import ./paper_tank { Barrel, Dripper }
import ./printout {
  clock_warning, column, line_after, minutes, number, printed, refill_lines, rows_warned_of,
  section, warned,
}
import ./samples {
  Doodle, Drain, Ridges, at, climbing_to, draining, drip, example, lay, pipe, terraces,
  thirsty_example, with_timer,
}

// Depths and refills

test "a tank that lasts the day starts full, and has a depth after each turn" {
  page = printed(draining(example()))
  expect column(page, "Time") == ["30 min", "28 min", "26 min"]
  expect column(page, "Depth") == ["1.07 m", "0.94 m", "0.82 m"]
  expect column(page, "Each outlet")[0] == "0.82-0.96 L/h"
  expect page.contains("\nStart the day with a full tank, 1.20 m deep.\n")
  expect page.contains("the flows when the tank is low") and not page.contains("water in the tank")
  expect refill_lines(page).is_empty()
}

test "a turn that would take the water below low has a refill before it" {
  page = printed(thirsty_example(1.6, 1000))
  expect column(page, "Time") == ["1 h 39 min", "1 h 35 min", "1 h 22 min"]
  expect column(page, "Water") == ["342 L", "343 L", "342 L"]
  expect column(page, "Depth") == ["0.79 m", "0.38 m", "0.79 m"]
  expect refill_lines(page) == ["Before turn 3, refill 685 L."]
  expect not page.contains("more than the tank holds")
}

test "a turn that outlasts a full tank pauses for refills" {
  page = printed(thirsty_example(2, 200))
  expect column(page, "Time") == ["2 h 10 min", "1 h 55 min", "1 h 45 min"]
  expect column(page, "Depth") == ["0.59 m", "0.63 m", "0.63 m"]
  expect refill_lines(page) == [
    "In turn 1, close the tap every 50 min and refill 164 L (2 times).",
    "Before turn 2, refill 102 L.",
    "In turn 2, close the tap every 45 min and refill 166 L (2 times).",
    "Before turn 3, refill 95 L.",
    "In turn 3, close the tap every 41 min and refill 165 L (2 times).",
  ]
  expect refill_lines(printed(thirsty_example(1, 200)))[0]
    == "In turn 1, close the tap every 50 min and refill 164 L (once)."
}

// With a timer's steps

test "the whole of the watering times, for a small tank and a timer" {
  expect printed(with_timer(thirsty_example(2, 200), 5)).contains("""

    WATERING TIMES
    Turn        Time    Water  Depth   Each outlet    Evenness       Open
       1  2 h 10 min    430 L  0.59 m  0.82-0.96 L/h  PASSES at 85%  A
       2  1 h 55 min    425 L  0.63 m  0.95-1.09 L/h  PASSES at 87%  B
       3  1 h 45 min    426 L  0.58 m  1.07-1.20 L/h  PASSES at 88%  C
     Day  5 h 50 min  1,280 L
    Start the day with a full tank, 1.20 m deep.
    In turn 1, close the tap every 50 min and refill 164 L (2 times).
    Before turn 2, refill 102 L.
    In turn 2, close the tap every 45 min and refill 166 L (2 times).
    Before turn 3, refill 95 L.
    In turn 3, close the tap every 40 min and refill 162 L (2 times).
    Times are set for a timer with steps of 5 min.
    Run the turns one after another, with every other valve closed.
    They're timed for 2.00 L per outlet per day, not counting pauses to refill.
    "Each outlet" gives the flows when the tank is low, 0.20 m deep.
    "Depth" is what a dipstick shows at the turn's end.
    A turn passes if its weakest outlet gives 85% of its strongest.

    VALVES
    """)
}

test "with a fall, each turn starts where the last one's whole steps left the water" {
  page = printed(with_timer(draining(example()), 5))
  expect column(page, "Time") == ["30 min", "30 min", "30 min"]
  expect column(page, "Water") == ["107 L", "115 L", "124 L"]

  // The second is 0.93498 m, so it only just rounds down.
  expect column(page, "Depth") == ["1.07 m", "0.93 m", "0.79 m"]
}

test "a refill before a turn puts back what the whole steps took" {
  page = printed(with_timer(thirsty_example(1.6, 1000), 15))
  expect column(page, "Time") == ["1 h 45 min", "1 h 45 min", "1 h 30 min"]
  expect column(page, "Depth") == ["0.77 m", "0.31 m", "0.75 m"]
  expect refill_lines(page) == ["Before turn 3, refill 739 L."]
}

test "an interval that's on a step stays, and another goes to one" {
  (plain, page) =
    (printed(thirsty_example(2, 200)), printed(with_timer(thirsty_example(2, 200), 5)))
  expect section(page, "WATERING TIMES")[..3] == section(plain, "WATERING TIMES")[..3]
  expect column(page, "Time")[2] == "1 h 45 min" and column(page, "Depth")[2] == "0.58 m"
  expect refill_lines(page)
    == refill_lines(plain)[..4]
      + ["In turn 3, close the tap every 40 min and refill 162 L (2 times)."]
}

test "half a step goes down, and the turn is timed with its pauses at that interval" {
  page = printed(with_timer(thirsty_example(2, 200), 10))
  expect column(page, "Time") == ["2 h 10 min", "2 h 00 min", "1 h 50 min"]
  expect column(page, "Depth") == ["0.59 m", "0.31 m", "0.46 m"]
  expect refill_lines(page) == [
    "In turn 1, close the tap every 50 min and refill 164 L (2 times).",
    "Before turn 2, refill 102 L.",
    "In turn 2, close the tap every 40 min and refill 148 L (2 times).",
    "Before turn 3, refill 148 L.",
    "In turn 3, close the tap every 40 min and refill 162 L (2 times).",
  ]
}

test "an interval doesn't go up to a nearer step, which would take the water below low" {
  // The tank lasts 41 min of turn 3, and the nearest step is 45.
  design = with_timer(thirsty_example(2, 200), 15)
  expect printed(design).contains("In turn 3, close the tap every 30 min")
  expect_tank_lasts_as_printed(design)
}

// Pauses that are timed by a clock

test "a turn that the tank can't last a step of still runs, with pauses that are timed by a clock" {
  page = printed(with_timer(thirsty_example(0.5, 200), 60))
  expect column(page, "Time") == List.filled(3, "1 h 00 min")
  expect column(page, "Depth") == ["0.99 m", "0.85 m", "0.73 m"]
  expect warned(page, "can't last") == [1, 2, 3].map(turn => clock_warning(60, turn))
  expect refill_lines(page) == [
    "In turn 1, close the tap every 50 min and refill 164 L (once).",
    "Before turn 2, refill 36 L.",
    "In turn 2, close the tap every 45 min and refill 166 L (once).",
    "Before turn 3, refill 58 L.",
    "In turn 3, close the tap every 41 min and refill 165 L (once).",
  ]
  expect warned(page, "Too little").is_empty()
}

test "only the turn that the tank can't last a step of is timed by a clock" {
  // The tank lasts 50, 45 and 41 min of the turns.
  page = printed(with_timer(thirsty_example(2, 200), 45))
  expect column(page, "Time") == List.filled(3, "2 h 15 min")
  expect column(page, "Evenness")[2] == "PASSES at 88%"
  expect warned(page, "can't last") == [clock_warning(45, 3)]
  expect refill_lines(page).filter(line => line.starts_with("In turn")) == [
    "In turn 1, close the tap every 45 min and refill 149 L (2 times).",
    "In turn 2, close the tap every 45 min and refill 166 L (2 times).",
    "In turn 3, close the tap every 41 min and refill 165 L (3 times).",
  ]
  expect column(page, "Depth")[2] == "0.90 m" and warned(page, "Too little").is_empty()
}

// On level ground, A and B each feed a row, and C, beyond B, feeds one that's too thin to pass.
fn thin_row_beyond(tank_litres: Int) -> Design {
  var design = draining(Design { tank: at(0, 0) }, 0.3)
  design.settings.tank_litres = tank_litres
  lay(edit design.pipework, at(0, 0), :south, 5, pipe)
  lay(edit design.pipework, at(0, 1), :east, 1, pipe)
  lay(edit design.pipework, at(1, 1), :east, 30, drip)
  lay(edit design.pipework, at(0, 3), :east, 50, drip)
  lay(edit design.pipework, at(0, 5), :east, 40, samples.thin_drip)
  for valve in [at(1, 1), at(0, 2), at(0, 4)] { design.add_valve(valve) }
  design
}

test "a failing turn that the tank can't last a step of runs too, and spoils no other" {
  page = printed(with_timer(thin_row_beyond(200), 15))
  expect column(page, "Open") == ["A", "B + C"] and column(page, "Time") == ["45 min", "45 min"]
  expect column(page, "Evenness") == ["PASSES at 98%", "FAILS at 39%"]
  expect line_after(page, "In turn 1, close the tap every 30 min") is some(first)
    and first.ends_with("(once).")
  expect line_after(page, "In turn 2, close the tap every 14 min") is some(second)
    and second.ends_with("(3 times).")
  expect warned(page, "can't last") == [clock_warning(15, 2)]
  expect warned(page, "Too little") == ["- Too little water: row 3."]
}

// Turns with no water

test "a turn that the tank can't last a minute of has no water, though it passes" {
  page = printed(thirsty_example(2, 3))
  expect column(page, "Time") == ["no water", "no water", "no water"]
  expect column(page, "Evenness").all(cell => cell.starts_with("PASSES"))
  expect warned(page, "minute") == [1, 2, 3].map(n => "- The tank can't last a minute of turn {n}.")
  expect refill_lines(page).is_empty() and page.contains("Too little water: rows 1-12.")
}

test "the step isn't blamed if the tank can't last a minute" {
  page = printed(with_timer(thirsty_example(2, 3), each(5, 45, 60)))
  expect column(page, "Time") == List.filled(3, "no water")
  expect warned(page, "can't last")
    == [1, 2, 3].map(n => "- The tank can't last a minute of turn {n}.")
}

test "valves are grouped whatever the tank's size, even if it can't last a minute of them" {
  page = printed(thin_row_beyond(12))
  expect column(page, "Open") == ["A + B", "B + C"]
  expect column(page, "Evenness") == ["PASSES at 94%", "FAILS at 39%"]
  expect column(page, "Time") == ["no water", "no water"]
  expect warned(page, "can't last")
    == [1, 2].map(n => "- The tank can't last a minute of turn {n}.")
  expect warned(page, "Too little") == ["- Too little water: rows 1-3."]
}

test "a turn that gives nothing when low has no water, and the tank's size isn't blamed" {
  var design = draining(climbing_to(10, 0), 1.2)

  // A larger tank wouldn't help, even if this one can't last a minute.
  if each(false, true) {
    design.settings.tank_litres = 1
    lay(edit design.pipework, at(0, 0), :west, 30, drip)
  }

  page = printed(design)
  expect section(page, "WATERING TIMES")[1]
    is ["1", "no water", "0 L", "1.20 m", _, "FAILS at 0%", _]
  expect not page.contains("can't last")
}

// Following the page, minute by minute

// She's told the litres that it takes to fill the tank.
fn refill(edit barrel: Barrel, told: Str) {
  expect number(told.cut_text(" L").0) == paper_tank.whole_litres(barrel.gone)
  barrel.gone = 0.0
}

// Returns the flows with these valves open, from a tank that's held at each level.
fn drippers(design: Design, open: Str) -> List<Dripper> {
  estimates = Level.all.map(level => {
    network = Network(paper.held_at(design, level), Catalog.sample())
    is_open =
      network.valves.map(valve => valve.name == "tap" or open.split_text(" + ").has(valve.name))
    Estimate(network, Catalog.sample(), is_open, design.settings.share, :full)
  })

  paper_tank.drippers(estimates[0], estimates[1])
}

// Does as the farmer would, who has only the page: waters and refills as it says, and watches the
// dipstick and each outlet, minute by minute.
fn expect_tank_lasts_as_printed(design: Design) {
  (page, network) = (printed(design), Network(design, Catalog.sample()))
  var barrel = Barrel { settings: design.settings }, got = List.filled(network.outlets.size, 0.0)
  for cells in section(page, "WATERING TIMES") {
    [turn, time, _, depth, _, verdict, open] = cells else continue
    if turn == "Turn" { continue }
    outlets = drippers(design, open)
    if line_after(page, "Before turn {turn}, refill ") is some(told) { refill(edit barrel, told) }
    pause = line_after(page, "In turn {turn}, close the tap every ") else ""
    (interval, litres) = pause.cut_text(" and refill ")
    step = design.settings.timer_step
    runs = outlets.any(outlet => outlet.low > 0.0) and barrel.lasts_from_full(outlets, 1)
    needs_clock = runs and not barrel.lasts_from_full(outlets, step)
    expect (time != "no water") == runs and minutes(time) % step == 0
    expect page.contains(clock_warning(step, number(turn))) == needs_clock
    expect litres is none or needs_clock or minutes(interval) % step == 0
    var pauses = 0, given = List.filled(outlets.size, 0.0)
    for minute in 0..minutes(time) {
      if litres is some(told) and minute > 0 and minute % minutes(interval) == 0 {
        refill(edit barrel, told)
        pauses += 1
      }

      for i, outlet in outlets {
        if outlet.low > 0.0 { given[i] += barrel.gives(outlet) }
      }

      barrel = barrel.a_minute_later(outlets)
      expect not barrel.is_below_low()
    }

    for i, outlet in outlets {
      if runs and verdict.starts_with("PASSES") and outlet.low > 0.0 {
        expect not barrel.is_short(given[i])
      }

      got[i] += given[i]
    }

    expect pause.is_empty()
      or pause.ends_with(if pauses == 1 { "(once)." } else { "({pauses} times)." })
    expect depth.trim_suffix(" m").to_float() is some(metres)
      and (metres - barrel.depth()).abs() < 0.00501
  }

  named = rows_warned_of(page, "Too little water")
  for index, row in network.rows {
    expect named.has(index + 1) == got[row.first..row.end].any(litres => barrel.is_short(litres))
  }
}

test "refilling as printed keeps the water above low, and waters every row that isn't named" (
  doodle: Doodle,
  ridges: Ridges,
  drain: Drain,
) {
  expect_tank_lasts_as_printed(drain.fitted_to(doodle.design()))
  expect_tank_lasts_as_printed(drain.fitted_to(ridges.design()))
}

test "refilling as printed works with failing turns, a dry one between others, and long pauses" {
  var design = draining(terraces(4, 10, 1.5))
  design.survey[at(1, 4)] = each(-3, 2)
  lay(edit design.pipework, at(11, 6), :east, 150, drip)
  design.settings.daily_litres = 3
  design.settings.tank_litres = each(2, 70, 300)
  expect_tank_lasts_as_printed(design)
}

test "with any step, the timer can be set as printed, and the water stays above low" (
  doodle: Doodle,
  ridges: Ridges,
  drain: Drain,
  step: TimerStep,
) {
  expect_tank_lasts_as_printed(with_timer(drain.fitted_to(doodle.design()), step))
  expect_tank_lasts_as_printed(with_timer(drain.fitted_to(ridges.design()), step))
}
