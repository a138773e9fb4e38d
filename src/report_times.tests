// The printed turns, with their verdicts and times. Refills are tested in report_refills.tests.
import ./catalog { Catalog }
import ./design { Design, TimerStep }
import ./estimate { Estimate }
import ./network { Network }
import ./printout { column, minutes, printed, rows_warned_of, section }
import ./samples {
  Doodle, at, climbing_to, draining, drip, example, lay, terraces, thirsty_example, two_steps,
  with_timer,
}

// Verdicts with the tank full and low

test "a turn's percentage is the lesser of full and low" {
  expect column(printed(draining(example())), "Evenness")
    == ["PASSES at 85%", "PASSES at 87%", "PASSES at 88%"]
  topped_up = printed(draining(example(), 0))
  expect column(topped_up, "Evenness").all(cell => cell == "PASSES at 90%")
  expect column(topped_up, "Time") == ["30 min", "27 min", "25 min"]
}

test "valves that only pass together when the tank is full get a turn each" {
  topped_up = printed(draining(two_steps(), 0))
  expect column(topped_up, "Open") == ["A + B"] and topped_up.contains("PASSES at 83%")
  page = printed(draining(two_steps()))
  expect column(page, "Open") == ["A", "B"]
  expect column(page, "Evenness") == ["PASSES at 99%", "PASSES at 99%"]
}

test "a row that passes when full may fail when low" {
  expect printed(draining(climbing_to(10.6, 1), 0)).contains("PASSES at 84%")
  expect printed(draining(climbing_to(10.6, 1))).contains("FAILS at 70%")
}

// The timer's step

test "each time goes up to a step, and the litres follow" {
  expect column(printed(example()), "Time") == ["34 min", "30 min", "28 min"]
  page = printed(with_timer(example(), 5))
  expect column(page, "Time") == ["35 min", "30 min", "30 min"]
  expect column(page, "Water") == ["111 L", "108 L", "118 L"]
  expect section(page, "WATERING TIMES")[4] == ["Day", "1 h 35 min", "336 L"]
  expect column(page, "Evenness") == ["PASSES at 86%", "PASSES at 88%", "PASSES at 89%"]
  expect column(printed(with_timer(example(), 60)), "Time") == List.filled(3, "1 h 00 min")
}

test "a turn that fails goes up to a step too, which may give its row enough" {
  (step, time, is_short) = each((1, "52 min", true), (5, "55 min", true), (15, "1 h 00 min", false))
  page = printed(with_timer(climbing_to(10.7, 1), step))
  expect column(page, "Time") == [time] and column(page, "Evenness") == ["FAILS at 72%"]
  expect page.contains("Too little water: row 1.") == is_short
  expect page.contains("TOO LITTLE") == is_short
}

test "no water stays no water, whatever the step" {
  expect column(printed(with_timer(terraces(1, 10, -3), 15)), "Time") == ["no water"]
}

test "a step above 1 is given just before the turns are said to run in order" {
  (design, step) = (each(example(), thirsty_example(2, 200)), each(2, 5, 60))
  expect not printed(design).contains("timer")
  expect printed(with_timer(design, step))
    .contains("\nTimes are set for a timer with steps of {step} min.\nRun the turns one after")
}

// Following the page

// Does as the farmer would, who has only the page: finds each turn's valves by their places, opens
// them for the printed time, and sees what each outlet gives.
fn expect_page_waters_or_names(design: Design) {
  (page, network) = (printed(design), Network(design, Catalog.sample()))
  places = section(page, "VALVES").filter(cells => cells.size == 2)
  var ml_minutes = List.filled(network.outlets.size, 0)
  for cells in section(page, "WATERING TIMES") {
    [turn, time, _, _, verdict, open] = cells else continue
    if turn == "Turn" { continue }
    names = open.split_text(" + ").map(name => copy name) + ["tap"]
    is_open = network.valves.map(valve => {
      valve.at is some(point)
        and places.any(line => names.has(line[0]) and line[1] == "({point.x}, {point.y})")
    })

    flows = Estimate(network, Catalog.sample(), is_open, design.settings.share, :full).flows
    for i, flow in flows { ml_minutes[i] += (flow else 0) * minutes(time) }
    running = flows.filter_map(flow => flow)
    (weakest, strongest) = (running.min() else 0, running.max() else 0)
    is_even = weakest > 0 and weakest * 100 >= strongest * design.settings.share
    expect verdict.starts_with(if is_even { "PASSES" } else { "FAILS" })
  }

  (named, lines) = (rows_warned_of(page, "Too little water"), section(page, "ROWS"))
  for index, row in network.rows {
    is_short =
      ml_minutes[row.first..row.end].any(got => got < design.settings.daily_litres.units * 600)
    expect named.has(index + 1) == is_short

    // The number leads her to the right row.
    [row_number, _, _, from, _, _, water] = lines[index + 1] else panic("a row has seven cells")
    expect row_number == "{index + 1}" and from == "({row.start.from.x}, {row.start.from.y})"
    expect (water == "TOO LITTLE") == is_short
  }
}

test "following the page waters every row that it doesn't name" (doodle: Doodle) {
  expect_page_waters_or_names(doodle.design())
}

test "the page can be followed with valves in series, failing turns, and times over an hour" {
  var design = terraces(5, 10, each(1, -0.6))
  design.add_valve(at(0, 5))
  lay(edit design.pipework, at(0, 8), :west, 4, drip)
  lay(edit design.pipework, at(11, 2), :east, 150, drip)
  design.settings.daily_litres = each(0.5, 3)
  expect_page_waters_or_names(design)
}

test "the page can be followed with more valves than letters" {
  expect_page_waters_or_names(terraces(28, 1, 0.3))
}

test "with any step, following the page waters every row that it doesn't name" (
  doodle: Doodle,
  step: TimerStep,
) {
  expect_page_waters_or_names(with_timer(doodle.design(), step))
}
