import ./design { TimerStep }
import ./estimate { Estimate }
import ./grid { Direction }
import ./paper
import ./printout { column, minutes, number, printed, rows_warned_of, section }
import ./samples {
  Doodle, at, climbing_to, draining, drip, example, lay, one_row, pipe, terraces, thirsty_example,
  two_steps, wide_pipe, with_timer,
}

test "the whole report for three terraces" {
  // The heads are 3, 4 and 5 m, for which the outlet table gives 1.04, 1.19 and 1.34 L/h.
  expect printed(terraces(3, 10, 1)) == """
    WARNINGS
    - These figures come from the sample tables, and not a supplier's.
    - The heights are nearly in a line, so the ground is taken to be level across it. Enter one to the side.

    KIT LIST
       1  Tank of 1,000 L, on a 1.50 m stand
     9 m  25mm pipe
    30 m  16mm drip/30
       1  Tank outlet with tap: 25mm pipe
       3  Valve: 25mm pipe x 16mm drip/30
       2  Tee: 25mm pipe x 25mm pipe, branch 25mm pipe
       1  Elbow: 25mm pipe x 25mm pipe
       3  End cap: 16mm drip/30

    WATERING TIMES
    Turn    Time  Water  Each outlet    Evenness       Open
       1  29 min   36 L  1.04-1.19 L/h  PASSES at 87%  A + B
       2  23 min   17 L  1.34-1.34 L/h  PASSES at 99%  C
     Day  52 min   53 L
    Run the turns one after another, with every other valve closed.
    They're timed for 0.50 L per outlet per day, with 0.50 m of water in the tank.
    A turn passes if its weakest outlet gives 80% of its strongest.

    VALVES
    tap  (0, 0)
      A  (1, 2)
      B  (1, 4)
      C  (1, 6)
    Places are in metres east and south, as on the screen. The tap is on the tank.

    ROWS
    Row  Length  Outlets  From    To       Tube          Water
      1    10 m       33  (1, 2)  (11, 2)  16mm drip/30  enough
      2    10 m       33  (1, 4)  (11, 4)  16mm drip/30  enough
      3    10 m       33  (1, 6)  (11, 6)  16mm drip/30  enough

    """
}

test "the printed kit list has every fitting that was counted" (doodle: Doodle) {
  design = doodle.design()
  var listed = 0
  for line in printed(design).lines() {
    (count, some(item)) = line.trim().cut_text("  ") else continue
    if kit.Kind.all.any(kind => item.starts_with("{kind.title}: ")) {
      listed += count.to_int() else panic("no count")
    }
  }

  expect listed == kit.fittings(design.pipework, design.tank).values().sum()
}

// Reads the kit list as a packer would, and compares what's packed with the drawing.
fn expect_kit_fits(design: Design) {
  var packed = List<(Text, List<Text>)>(), metres = Map<Text, Int>()
  for cells in section(printed(design), "KIT LIST") {
    if cells[0].strip_suffix(" m") is some(length) {
      metres.get_or_insert(cells[1], 0) += number(length)
    }

    (title, some(openings)) = cells[1].cut_text(": ") else continue
    names = openings.replace(", branch ", " x ").split_text(" x ").map(name => copy name).sorted()
    for _ in 0..number(cells[0]) { packed.push((title, names)) }
  }

  expect packed.sorted() == paper.joints(design).sorted()
  for id, tube in Catalog.sample().tubes {
    ends =
      design.pipework.nodes.values().sum(node => Direction.all.count(way => node.arm(way) == id))
    expect (metres.get(tube.name) else 0) * 2 == ends
  }
}

test "the printed kit has the fitting for each joint on paper, and no other" (doodle: Doodle) {
  expect_kit_fits(doodle.design())
}

test "every shape of joint is printed with all its openings" {
  var design = Design {}
  for direction in Direction.all {
    if each(none, pipe, drip) is some(tube) {
      lay(edit design.pipework, at(0, 0), direction, 1, tube)
    }
  }

  expect_kit_fits(design)
  expect_kit_fits(Design { ..design, tank: at(0, 0) })
  design.add_valve(at(0, 0)) catch _ { return }
  expect_kit_fits(design)
}

test "a tee or a cross is printed with its straight run first" {
  var design = Design {}
  lay(edit design.pipework, at(0, 0), :west, 1, drip)
  lay(edit design.pipework, at(0, 0), :east, 1, wide_pipe)
  lay(edit design.pipework, at(0, 0), :south, 1, pipe)
  expect printed(design).contains("1  Tee: 32mm pipe x 16mm drip/30, branch 25mm pipe\n")
  lay(edit design.pipework, at(0, 0), :north, 1, drip)
  expect printed(design)
    .contains("1  Cross: 25mm pipe x 16mm drip/30, branch 32mm pipe x 16mm drip/30\n")
}

// Does as the farmer would, who has only the page: finds each turn's valves by their places, opens
// them for the printed time, and sees what each outlet gives.
fn expect_page_waters_or_names(design: Design) {
  (page, network) = (printed(design), Network(design, Catalog.sample()))
  places = section(page, "VALVES").filter(cells => cells.size == 2)
  var ml_minutes = List.filled(network.outlets.size, 0)
  for cells in section(page, "WATERING TIMES") {
    [turn, time, _, _, verdict, open] = cells else continue
    if turn == "Turn" { continue }
    names = open.split_text(" + ").map(name => copy name) + ["tap"]
    is_open = network.valves.map(valve => {
      valve.at is some(point)
        and places.any(line => names.has(line[0]) and line[1] == "({point.x}, {point.y})")
    })

    flows = Estimate(network, Catalog.sample(), is_open, design.settings.share, :full).flows
    for i, flow in flows { ml_minutes[i] += (flow else 0) * minutes(time) }
    running = flows.filter_map(flow => flow)
    (weakest, strongest) = (running.min() else 0, running.max() else 0)
    is_even = weakest > 0 and weakest * 100 >= strongest * design.settings.share
    expect verdict.starts_with(if is_even { "PASSES" } else { "FAILS" })
  }

  (named, lines) = (rows_warned_of(page, "Too little water"), section(page, "ROWS"))
  for index, row in network.rows {
    is_short =
      ml_minutes[row.first..row.end].any(got => got < design.settings.daily_litres.units * 600)
    expect named.has(index + 1) == is_short

    // The number leads her to the right row.
    [row_number, _, _, from, _, _, water] = lines[index + 1] else panic("a row has seven cells")
    expect row_number == "{index + 1}" and from == "({row.start.from.x}, {row.start.from.y})"
    expect (water == "TOO LITTLE") == is_short
  }
}

test "following the page waters every row that it doesn't name" (doodle: Doodle) {
  expect_page_waters_or_names(doodle.design())
}

test "the page can be followed with valves in series, failing turns, and times over an hour" {
  var design = terraces(5, 10, each(1, -0.6))
  design.add_valve(at(0, 5))
  lay(edit design.pipework, at(0, 8), :west, 4, drip)
  lay(edit design.pipework, at(11, 2), :east, 150, drip)
  design.settings.daily_litres = each(0.5, 3)
  expect_page_waters_or_names(design)
}

test "the page can be followed with more valves than letters" {
  expect_page_waters_or_names(terraces(28, 1, 0.3))
}

test "a row that's too short for an outlet isn't said to get enough" {
  tables = paper.Tables { friction: "pipe,1,1\ndrip,100,1", outlets: "drip,500,5,2" }
  expect section(printed(one_row(2, 0, 1), tables.catalog()), "ROWS")[1].last() == "no outlets"
}

test "a turn's percentage is the lesser of full and low" {
  expect column(printed(draining(example())), "Evenness")
    == ["PASSES at 85%", "PASSES at 87%", "PASSES at 88%"]
  topped_up = printed(draining(example(), 0))
  expect column(topped_up, "Evenness").all(cell => cell == "PASSES at 90%")
  expect column(topped_up, "Time") == ["30 min", "27 min", "25 min"]
}

test "valves that only pass together when the tank is full get a turn each" {
  topped_up = printed(draining(two_steps(), 0))
  expect column(topped_up, "Open") == ["A + B"] and topped_up.contains("PASSES at 83%")
  page = printed(draining(two_steps()))
  expect column(page, "Open") == ["A", "B"]
  expect column(page, "Evenness") == ["PASSES at 99%", "PASSES at 99%"]
}

test "a row that passes when full may fail when low" {
  expect printed(draining(climbing_to(10.6, 1), 0)).contains("PASSES at 84%")
  expect printed(draining(climbing_to(10.6, 1))).contains("FAILS at 70%")
}

test "each time goes up to a step, and the litres follow" {
  expect column(printed(example()), "Time") == ["34 min", "30 min", "28 min"]
  page = printed(with_timer(example(), 5))
  expect column(page, "Time") == ["35 min", "30 min", "30 min"]
  expect column(page, "Water") == ["111 L", "108 L", "118 L"]
  expect section(page, "WATERING TIMES")[4] == ["Day", "1 h 35 min", "336 L"]
  expect column(page, "Evenness") == ["PASSES at 86%", "PASSES at 88%", "PASSES at 89%"]
  expect column(printed(with_timer(example(), 60)), "Time") == List.filled(3, "1 h 00 min")
}

test "a turn that fails goes up to a step too, which may give its row enough" {
  (step, time, is_short) = each((1, "52 min", true), (5, "55 min", true), (15, "1 h 00 min", false))
  page = printed(with_timer(climbing_to(10.7, 1), step))
  expect column(page, "Time") == [time] and column(page, "Evenness") == ["FAILS at 72%"]
  expect page.contains("Too little water: row 1.") == is_short
  expect page.contains("TOO LITTLE") == is_short
}

test "no water stays no water, whatever the step" {
  expect column(printed(with_timer(terraces(1, 10, -3), 15)), "Time") == ["no water"]
}

test "with any step, following the page waters every row that it doesn't name" (
  doodle: Doodle,
  step: TimerStep,
) {
  expect_page_waters_or_names(with_timer(doodle.design(), step))
}

test "a step above 1 is given just before the turns are said to run in order" {
  (design, step) = (each(example(), thirsty_example(2, 200)), each(2, 5, 60))
  expect not printed(design).contains("timer")
  expect printed(with_timer(design, step))
    .contains("\nTimes are set for a timer with steps of {step} min.\nRun the turns one after")
}
