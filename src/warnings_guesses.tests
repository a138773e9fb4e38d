// The warnings that a turn rests on a guess: a siphon, or a head or a flow beyond the tables.
import ./design { Design }
import ./estimate { Assessment }
import ./grid { Direction }
import ./network { Network }
import ./paper
import ./printout { beyond_warning, column, printed, section, warned }
import ./report { report }
import ./samples {
  Doodle, Drain, Ridges, Supplier, at, draining, drip, facing, heights, high_tables, lay, one_row,
  over_a_crest, pipe, widest_pipe,
}
import ./schedule
import ./wording

// Siphons

const crest_warning =
  "- Fed through a siphon, which air would break: rows 1-4. The worst place is (0, 9).\n"

test "rows beyond a crest still pass, but are said to be fed through a siphon" {
  page = printed(over_a_crest())
  expect section(page, "WATERING TIMES")[1] is ["1", "33 min", _, _, "PASSES at 89%", _]
  expect page.contains(crest_warning)
}

test "a wider main or a taller stand needs no siphon" {
  expect not printed(over_a_crest(widest_pipe)).contains("siphon")
  var taller = over_a_crest()
  taller.settings.stand = 1
  expect not printed(taller).contains("siphon")
}

test "a siphon that only appears as the tank drains is warned of" {
  page = printed(draining(over_a_crest(), 0.7))
  expect page.contains("PASSES at 89%") and page.contains(crest_warning)
  topped_up = printed(draining(over_a_crest(), 0))
  expect topped_up.contains("PASSES at 92%") and not topped_up.contains("siphon")
}

// The tables

const start_warning = "- The outlet table for 16mm drip/30 starts at 10 m of head."

test "a head below the outlet table's first row is beyond the tables" {
  design = Design { ..one_row(15, 0), survey: Map() }
  page = printed(design, high_tables(each("", "16mm drip/30,30,0,0\n")))
  expect section(page, "WATERING TIMES")[1] is ["1", "1 h 20 min", _, _, "PASSES at 99%", _]
  expect warned(page, "table") == [beyond_warning, start_warning]

  usual = printed(design)
  expect section(usual, "WATERING TIMES")[1][1] == "36 min"
  expect not usual.contains("beyond the tables") and not usual.contains("starts at")
}

test "an outlet that's shut below its table's first row isn't a guess" {
  // The row climbs through every head from 2 m down, and gives nothing below 0.5 m.
  tables = paper.Tables { friction: "pipe,1,1\ndrip,500,1", outlets: "drip,30,0.5,0\ndrip,30,3,2" }
  expect_guesses_are_named(one_row(10, 4, 1), tables)
  expect warned(printed(one_row(10, 4, 1), tables.catalog()), "table").is_empty()
}

test "a turn that's beyond the tables is warned of, though the first one isn't" {
  var design = Design { tank: at(0, 0), survey: heights([(0, 0, 20), (15, 0, 20), (0, 50, 10)]) }
  lay(edit design.pipework, at(0, 0), :south, 50, pipe)
  for y in [2, 50] {
    lay(edit design.pipework, at(0, y), :east, 1, pipe)
    lay(edit design.pipework, at(1, y), :east, 15, drip)
    design.add_valve(at(1, y))
  }

  page = printed(design)
  expect section(page, "WATERING TIMES")[1..3]
    is [["1", "33 min", _, _, _, "A"], ["2", "15 min", _, _, _, "B"]]
  expect warned(page, "the tables") == [beyond_warning] and not page.contains("starts at")
}

test "a siphon doesn't hide the warnings about the tables" {
  page = printed(over_a_crest(), high_tables())
  expect section(page, "WATERING TIMES")[1] is ["1", "1 h 01 min", _, _, "PASSES at 82%", _]
  expect warned(page, "Fed through a siphon, which air would break: rows 1-4.").size == 1
  expect warned(page, "table") == [beyond_warning, start_warning]
}

test "flows that only settle when the tank is low give a warning, and no water" {
  // A crest cuts off the cliff when the tank is low, which leaves a short row to the north.
  var (design, catalog) = samples.absurd()
  design.settings.fall = 0.5
  design.survey[at(0, 1)] = 1.8
  design.survey[at(0, -1)] = 0
  lay(edit design.pipework, at(0, 0), :north, 1, 1)
  assessment = Assessment(Network(design, catalog), catalog, [true], design.settings.share)
  expect assessment.full.doubts.caveat == :unsolved and assessment.low.strongest > 0
  page = printed(design, catalog)
  expect page.contains("can't be worked out") and column(page, "Time") == ["no water"]
}

// Both, compared with a field on paper

// A half goes to the west or the north.
fn nearest_metre(cm: Int) -> Int {
  below = cm.floor_div(100)
  if cm - below * 100 > 50 { below + 1 } else { below }
}

// Works out each suggested turn on paper, and compares what it finds with the page's warnings.
fn expect_guesses_are_named(design: Design, tables: paper.Tables) {
  catalog = tables.catalog()
  network = Network(design, catalog)
  plan = schedule.suggest(network, catalog, design.settings)
  var feeds = List<paper.Feed>()
  for turn in plan.turns {
    open = turn.valves.filter_map(id => network.valves[id].at)
    closed = design.pipework.valves().filter(valve => not open.has(valve))
    feeds.append(paper.feeds(design, tables, closed) else panic("the flows didn't settle"))
  }

  page = report(design, catalog, network, plan)
  siphoned = feeds.filter(feed => not feed.siphons().is_empty()).map(feed => feed.emitter.place)
  rows = wording.rows(network.rows_where(i => siphoned.has(network.outlets[i].place)))
  var expected = List<Text>()
  if feeds.flat_map(feed => feed.siphons()).min() is some((_, y, x)) {
    worst = "({nearest_metre(x)}, {nearest_metre(y)})"
    expected.push(
      "- Fed through a siphon, which air would break: {rows}. The worst place is {worst}."
    )
  }

  expect warned(page, "siphon") == expected

  var lines = List<Text>()
  if feeds.any(feed => feed.is_beyond_tables) { lines.push(beyond_warning) }
  for id, tube in catalog.tubes {
    if feeds.filter(feed => feed.tube() == id).filter_map(feed => feed.starts_at) is [head, ..] {
      lines.push("- The outlet table for {tube.name} starts at {head} m of head.")
    }
  }

  expect warned(page, "table") == lines
}

test "the page names each guess that a turn rests on, on any field" (
  doodle: Doodle,
  supplier: Supplier,
) {
  expect_guesses_are_named(doodle.design(), supplier.tables())
}

test "the page names each guess that a turn rests on beyond ridges, whichever turn it's in" (
  ridges: Ridges,
  supplier: Supplier,
) {
  expect_guesses_are_named(ridges.design(), supplier.tables())
}

test "with a fall, the page names each guess at either level" (
  ridges: Ridges,
  drain: Drain,
  supplier: Supplier,
) {
  expect_guesses_are_named(drain.fitted_to(ridges.design()), supplier.tables())
}

test "the worst place is to the nearest metre, and the first in reading order on a tie" {
  // Two rows run opposite ways from the tank, over like crests. The outlets are at half metres.
  var design = Design {
    tank: at(0, 0),
    survey: heights([
      (-9, 0, -3),
      (-4, 0, 1.9),
      (-3, 0, 1.9),
      (0, 0, 0),
      (3, 0, 1.9),
      (4, 0, 1.9),
      (9, 0, -3),
    ]),
  }

  lay(edit design.pipework, at(-9, 0), :east, 18, 1)
  spacing = each(30, 100)
  tables = paper.Tables {
    friction: "pipe,1,1\ndrip,100,{each(30, 100, 300)}",
    outlets: "drip,{spacing},0.001,0.001\ndrip,{spacing},10,10",
  }

  expect_guesses_are_named(facing(design, each(Direction.all)), tables)
}
