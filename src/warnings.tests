// The warnings about siphons and tables are tested in warnings_guesses.tests, and those about a
// tank that drains in report_refills.tests.
import ./estimate { Estimate }
import ./grid { Direction, Point }
import ./ground { Height }
import ./paper
import ./printout {
  beyond_warning, clock_warning, column, line_warning, printed, refill_lines, rows_warned_of,
  section, warned,
}
import ./report { report }
import ./samples {
  Doodle, Ridges, Supplier, at, climbing_to, draining, drip, elbow, example, facing, heights, lay,
  one_row, pipe, terraces, with_timer,
}

// The whole list

test "an empty design says what's missing" {
  expect printed(Design {}).contains("\n- There's no tank yet.\n- There are no outlets yet.\n")
}

// A plot with every kind of problem that a row can have.
fn troubled_plot() -> Design {
  var design = Design {
    plot: Plot { corners: [at(0, 0), at(10, 0), at(10, 20), at(0, 20)] },
    survey: heights([(0, 0, 10), (0, 12, 8)]),
    tank: at(0, 0),
    settings: Settings { daily_litres: 20 },
  }

  lay(edit design.pipework, at(0, 0), :south, 12, pipe)
  lay(edit design.pipework, at(0, 0), :north, 20, drip)
  for y in [2, 6, 12] { lay(edit design.pipework, at(0, y), :east, 15, drip) }
  lay(edit design.pipework, at(0, 15), :east, 5, drip)
  for y in [2, 12] { design.add_valve(at(1, y)) }
  design
}

// The troubled plot's warnings, with these about its tank.
fn troubles(about_tank: [Text]) -> List<Text> {
  before: List<Text> = [
    "- These figures come from the sample tables, and not a supplier's.",
    line_warning,
    "- Too little water: rows 1-2, 5.",
    "- Not joined to the tank: row 5.",
    "- On or beyond ground as high as the water: row 1.",
    "- Watered in several turns, for want of a valve: rows 1, 3.",
    "- Watered in several turns, before the row's own valve: rows 2, 4. Use pipe as far as the valve.",
    "- Outside the plot: rows 1-4.",
  ]
  after: List<Text> = [
    "- The turns take more than a day.",
    beyond_warning,
    "- The outlet table for 16mm drip/30 starts at 0.25 m of head.",
  ]
  before + about_tank + after
}

test "the warnings come in order: the survey, the rows, the tank, the day and the tables" {
  expect warned(printed(troubled_plot()), "")
    == troubles(["- A day's watering takes more than the tank holds, so it needs refilling."])
}

test "with a fall, the warnings about a clock take the place of the one about refilling" {
  var design = with_timer(draining(troubled_plot()), 60)
  design.settings.tank_litres = 100
  page = printed(design)
  expect warned(page, "") == troubles([clock_warning(60, 1), clock_warning(60, 2)])
  expect column(page, "Time") == ["21 h 00 min", "21 h 00 min"]
  expect refill_lines(page) == [
    "In turn 1, close the tap every 38 min and refill 83 L (33 times).",
    "Before turn 2, refill 15 L.",
    "In turn 2, close the tap every 35 min and refill 84 L (35 times).",
  ]
}

test "the warnings are the same whichever turn comes first" (ridges: Ridges, supplier: Supplier) {
  var design = ridges.design()
  design.settings.tank_litres = 15
  catalog = supplier.tables().catalog()
  network = Network(design, catalog)
  plan = schedule.suggest(network, catalog, design.settings)
  for first in 1..plan.turns.size {
    rotated = Schedule { turns: plan.turns[first..] + plan.turns[..first] }
    expect warnings(design, catalog, network, rotated) == warnings(design, catalog, network, plan)
  }
}

// The survey

test "one height isn't a line" {
  expect warned(printed(elbow([(0, 0, 10)])), "heights")
    == ["- With fewer than two heights, the ground is taken to be level."]
}

test "heights that are only along the main are said to be in a line" {
  var design = elbow([(0, 0, 10), (0, 20, 9)])
  if each(at(0, 10), at(1, 10), none) is some(middle) { design.survey[middle] = 9.5 }
  page = printed(design)
  expect page.contains("PASSES at 99%") and warned(page, "heights") == [line_warning]
}

test "a height to the side shows that the row climbs out of the water, and doesn't siphon" {
  page = printed(elbow([(0, 0, 10), (0, 10, 9.5), (0, 20, 9), (20, 10, 12.5)]))
  expect page.contains("FAILS at 0%") and page.contains("as high as the water: row 1.")
  expect warned(page, "heights").is_empty() and not page.contains("siphon")
}

// A bed that's 2 m wide, with a height at each corner. Its west edge is at 10.
fn bed(metres: Size, east_edge: Height, tank: Point) -> Design {
  Design {
    tank,
    survey: heights([(0, 0, 10), (0, metres, 10), (2, 0, east_edge), (2, metres, east_edge)]),
    settings: Settings { stand: 0.5 },
  }
}

test "a narrow bed keeps its slope across, whichever way it faces" {
  var design = bed(10, 9.5, at(1, 1))
  lay(edit design.pipework, at(0, 1), :east, 2, pipe)
  for x in [0, 2] { lay(edit design.pipework, at(x, 1), :south, 8, drip) }
  page = printed(facing(design, each(Direction.all)))
  expect column(page, "Evenness") == ["FAILS at 76%"] and column(page, "Time") == ["57 min"]
  expect warned(page, "heights").is_empty()
  expect warned(printed(design), "Too little") == ["- Too little water: row 1."]
  expect Ground(design.survey).height_mm(at(0, 5).place()) == 10_000
}

test "a narrow bed that's above the water is dry, whichever way it faces" {
  var design = bed(25, 10.6, at(-3, 12))
  lay(edit design.pipework, at(1, 0), :south, 25, drip)
  lay(edit design.pipework, at(-3, 12), :east, 4, pipe)
  design = facing(design, each(Direction.all))
  expect printed(design).contains("On or beyond ground as high as the water: rows 1-2.")
  estimate = Estimate(Network(design, Catalog.sample()), Catalog.sample(), [true], 80, :full)
  expect estimate.shades.all(shade => shade == :dry)
}

// Rows that are too high, loose or outside

test "a row that climbs too high is named, with the reason" {
  page = printed(one_row(10, 4))
  expect page.contains("Too little water: row 1.") and page.contains("as high as the water: row 1.")
  expect page.contains("FAILS at 0%") and page.contains("TOO LITTLE")
}

test "ground that's as high as the water only when it's low is warned of" {
  page = printed(draining(climbing_to(10.9, 0.5)))
  expect page.contains("FAILS at 0%") and page.contains("Too little water: row 1.")
  expect page.contains("as high as the water: row 1.")
}

test "a row that's loose, or outside the plot, is named" {
  var design = one_row(10, 0)
  lay(edit design.pipework, at(0, 3), :east, 5, drip)
  design.plot = Plot { corners: [at(0, 0), at(8, 0), at(8, 4), at(0, 4)] }
  page = printed(design)
  expect page.contains("Not joined to the tank: row 2.")
    and page.contains("Too little water: row 2.")
  expect page.contains("Outside the plot: row 1.")
}

// Rows that run in several turns

const no_valve = "Watered in several turns, for want of a valve"

const own_valve = "Watered in several turns, before the row's own valve"

// Twelve drip lines leave a main that runs downhill, and each has a valve 1 m along it.
fn valves_on_the_lines() -> Design {
  var design = Design {
    tank: at(0, 0),
    survey: heights([(0, 0, 10), (15, 0, 10), (0, 12, 8)]),
    settings: Settings { stand: 1 },
  }

  lay(edit design.pipework, at(0, 0), :south, 12, pipe)
  for y in 1..=12 {
    lay(edit design.pipework, at(0, y), :east, 15, drip)
    design.add_valve(at(1, y))
  }

  design
}

test "a row with outlets before its own valve isn't said to want one" {
  page = printed(valves_on_the_lines())
  expect column(page, "Time") == List.filled(12, "34 min") and not page.contains("PASSES")
  expect warned(page, "several turns")
    == ["- {own_valve}: rows 1-12. Use pipe as far as the valve."]
}

test "a row that does want a valve is named first" {
  var design = valves_on_the_lines()
  design.pipework.remove_valve(at(1, 12))
  expect printed(design)
    .contains("- {no_valve}: row 12.\n- {own_valve}: rows 1-11. Use pipe as far as the valve.\n")
}

test "outlets before a valve do no harm if there's only one turn" {
  page = printed(Design { ..valves_on_the_lines(), survey: Map() })
  expect column(page, "Evenness") is [only] and only.starts_with("PASSES")
  expect warned(page, "several turns").is_empty()
}

// A row that runs in several turns is named once, and is blamed on its own valve just if there's
// one that's on the way to some of its outlets on paper, and not to others.
fn expect_true_reason_for_repeats(design: Design) {
  network = Network(design, Catalog.sample())
  plan = schedule.suggest(network, Catalog.sample(), design.settings)
  ways = Map.of(paper.emitters(design), emitter => (emitter.place, emitter.valves else []))
  var wanting = List<Int>(), having = List<Int>()
  for index in plan.repeated_rows(network) {
    outlets = network.outlets[network.rows[index].first..network.rows[index].end]
    has_valve = design.pipework.valves().any(valve => {
      0 < outlets.count(outlet => ways[outlet.place].has(valve)) < outlets.size
    })

    if has_valve { having.push(index + 1) } else { wanting.push(index + 1) }
  }

  page = report(design, Catalog.sample(), network, plan)
  expect rows_warned_of(page, no_valve) == wanting and rows_warned_of(page, own_valve) == having
}

test "a row that runs in several turns is given the true reason, on any field" (doodle: Doodle) {
  expect_true_reason_for_repeats(doodle.design())
}

test "a row that runs in several turns is given the true reason, wherever its valves are" {
  // The middle row runs 4 m from (1, 4), and its terrace is too far below the others to join them.
  var design = terraces(3, 4, 3)
  design.pipework.remove_valve(at(1, 4))
  lay(edit design.pipework, at(1, 4), :east, each(0, 2, 4), samples.sparse_drip)
  for x in 1..=5 {
    if each(false, true) { design.add_valve(at(x, 4)) }
  }

  expect_true_reason_for_repeats(facing(design, each(Direction.east, Direction.west)))
}

// The length of the day, and its water

test "the report warns of a turn that outlasts the tank, the day or the tables" {
  var design = one_row(10, 0)
  design.settings.daily_litres = 40
  expect printed(design).contains("more than the tank holds")
    and printed(design).contains("more than a day")
  expect printed(one_row(10, -9)).contains("beyond the tables")
}

test "the report warns if the turns together empty the tank, though each one fits" {
  var design = terraces(3, 10, 1)
  design.settings.tank_litres = 52
  expect printed(design).contains("more than the tank holds")
  design.settings.tank_litres = 53
  expect not printed(design).contains("more than the tank holds")
}

test "a longer step can make the day take more than the tank holds" {
  var design = example()
  design.settings.tank_litres = 340
  expect not printed(with_timer(design, 5)).contains("more than the tank holds")
  page = printed(with_timer(design, 15))
  expect column(page, "Time") == ["45 min", "30 min", "30 min"]
  expect section(page, "WATERING TIMES")[4][2] == "368 L"
  expect page.contains("more than the tank holds")
}
