// The page for the farmer: a kit list, watering times, warnings, and where everything goes.
import unicode
import ./catalog { Catalog, Tube }
import ./design { Design, Level, Settings }
import ./estimate { Caveat }
import ./grid { Point }
import ./ground { Ground }
import ./kit
import ./network { Network }
import ./schedule { Schedule }
import ./units
import ./wording

const minutes_in_a_day = 24 * 60

pub fn report(design: Design, catalog: Catalog, network: Network, schedule: Schedule) -> Text {
  sections = [
    (
      "WARNINGS",
      warnings(design, catalog, network, schedule).map(warning => "- {warning}\n").join(""),
    ),
    ("KIT LIST", kit_list(design, catalog)),
    ("WATERING TIMES", watering_times(design, network, schedule)),
    ("VALVES", valve_list(network)),
    ("ROWS", row_list(design, catalog, network, schedule)),
  ]
  filled = sections.filter(((_, body)) => not body.is_empty())
  filled.map(((title, body)) => "{title}\n{body}").join("\n")
}

fn warnings(design: Design, catalog: Catalog, network: Network, schedule: Schedule) -> List<Text> {
  // What holds of any turn's tables, at either level, is said, whatever else is.
  claim every turn in schedule.turns {
    every level: Level {
      if turn.estimates.at(level).doubts.caveat is some(caveat) { result.has(caveat.message) }
    }
  }

  claim every id, tube in catalog.tubes {
    if any turn in schedule.turns {
      any level: Level { turn.estimates.at(level).doubts.below_table.has(id) }
    } {
      result.has(table_start(tube))
    }
  }

  var found = List<Text>()
  if catalog.is_sample {
    found.push("These figures come from the sample tables, and not a supplier's.")
  }

  if design.tank is none { found.push("There's no tank yet.") }
  if network.outlets.is_empty() { found.push("There are no outlets yet.") }
  if design.survey.size < 2 {
    found.push("With fewer than two heights, the ground is taken to be level.")
  }

  if Ground(design.survey).is_from_line() {
    found.push(
      "The heights are nearly in a line, so the ground is taken to be level across it. Enter one to the side."
    )
  }

  (outlets, plot) = (network.outlets, design.plot)
  (repeated, has_outside) = (schedule.repeated_rows(network), plot.is_simple())
  if plot.crosses_itself() { found.push("The plot's outline crosses itself.") }
  for (problem, rows, advice) in [
    ("Too little water", schedule.short_rows(network, design.settings.daily_litres), ""),
    ("Not joined to the tank", network.rows_where(i => outlets[i].valve is none), ""),
    (
      "On or beyond ground as high as the water",
      network.rows_where(
        i => outlets[i].valve is not none and network.is_too_high(outlets[i], :low)
      ),
      "",
    ),
    (
      "Watered in several turns, for want of a valve",
      repeated.filter(row => not network.is_split_by_valve(row)),
      "",
    ),
    (
      "Watered in several turns, before the row's own valve",
      repeated.filter(row => network.is_split_by_valve(row)),
      " Use pipe as far as the valve.",
    ),
    (
      "Outside the plot",
      network.rows_where(i => has_outside and not plot.contains(outlets[i].place)),
      "",
    ),
  ] {
    if not rows.is_empty() { found.push("{problem}: {wording.rows(rows)}.{advice}") }
  }

  if not design.settings.has_fall()
      and total_millilitres(schedule) > design.settings.tank_litres * 1000 {
    found.push("A day's watering takes more than the tank holds, so it needs refilling.")
  }

  step = design.settings.timer_step
  for index, turn in schedule.turns {
    if turn.timing is :tank_too_small {
      found.push("The tank can't last a minute of turn {index + 1}.")
    } else if turn.timing is :draining(run) and run.needs_clock {
      found.push(
        "The tank can't last one timer step ({step} min) of turn {index + 1}, so time its pauses by a clock."
      )
    }
  }

  if total_minutes(schedule) > minutes_in_a_day { found.push("The turns take more than a day.") }
  if schedule.worst_suction() is some(worst) {
    (rows, place) =
      (wording.rows(schedule.siphoned_rows(network)), position(worst.place.nearest_point()))
    found.push("Fed through a siphon, which air would break: {rows}. The worst place is {place}.")
  }

  for caveat in Caveat.all {
    if schedule.turns.any(turn => turn.estimates.has_caveat(caveat)) { found.push(caveat.message) }
  }

  for id, tube in catalog.tubes {
    if schedule.turns.any(turn => turn.estimates.is_below_table(id)) {
      found.push(table_start(tube))
    }
  }

  found
}

fn table_start(tube: Tube) -> Text {
  outlets = tube.outlets else panic("only a drip line has heads below its table")
  "The outlet table for {tube.name} starts at {outlets.flow.first_x()} m of head."
}

fn kit_list(design: Design, catalog: Catalog) -> Text {
  var lines = List<List<Text>>()
  if design.tank is not none {
    settings = design.settings
    lines.push([
      "1",
      "Tank of {settings.tank_litres.with_commas()} L, on a {settings.stand} m stand",
    ])
  }

  for entry in kit.lengths(design.pipework).entry_list().sorted_by(entry => entry.key) {
    lines.push(["{entry.value.with_commas()} m", catalog.tubes[entry.key].name])
  }

  fittings = kit.fittings(design.pipework, design.tank).entry_list()
  for entry in fittings.sorted_by(entry => (Int(entry.key.kind), entry.key.tubes[..])) {
    lines.push([entry.value.with_commas(), describe(entry.key, catalog)])
  }

  unicode.format_table(lines, [:right])
}

fn describe(fitting: kit.Fitting, catalog: Catalog) -> Text {
  names = fitting.tubes.map(tube => catalog.tubes[tube].name)
  openings = if names.size > 2 and fitting.kind is :tee | :cross {
    "{names[..2].join(" x ")}, branch {names[2..].join(" x ")}"
  } else {
    names.join(" x ")
  }

  "{fitting.kind.title}: {openings}"
}

fn watering_times(design: Design, network: Network, schedule: Schedule) -> Text {
  if schedule.turns.is_empty() { return "" }
  settings = design.settings
  dose = "They're timed for {settings.daily_litres} L per outlet per day"
  basis = if settings.has_fall() {
    "{dose}, not counting pauses to refill.\n"
      + "\"Each outlet\" gives the flows when the tank is low, {settings.depth(:low)} m deep.\n"
      + "\"Depth\" is what a dipstick shows at the turn's end.\n"
  } else {
    "{dose}, with {settings.water_depth} m of water in the tank.\n"
  }

  turn_table(settings, network, schedule)
    + refill_list(settings, schedule)
    + timer_line(settings)
    + "Run the turns one after another, with every other valve closed.\n"
    + basis
    + "A turn passes if its weakest outlet gives {settings.share}% of its strongest.\n"
}

fn turn_table(settings: Settings, network: Network, schedule: Schedule) -> Text {
  depth_column = 3
  var lines: List<List<Text>> = [["Turn", "Time", "Water", "Each outlet", "Evenness", "Open"]]
  if settings.has_fall() { lines[0].insert(depth_column, "Depth") }
  for index, turn in schedule.turns {
    var cells: List<Text> = [
      "{index + 1}",
      wording.time(turn.minutes()),
      units.litres(turn.millilitres()),
      units.flow_range(turn.estimates.low.weakest, turn.estimates.low.strongest),
      wording.verdict(turn.estimates),
      wording.valves(network, turn.valves),
    ]
    if turn.tank is some(tank) {
      cells.insert(depth_column, units.metres(tank.depth_mm(settings)))
    }

    lines.push(cells)
  }

  water = units.litres(total_millilitres(schedule))
  lines.push(["Day", wording.time(total_minutes(schedule)), water])
  unicode.format_table(lines, [:right, :right, :right])
}

fn refill_list(settings: Settings, schedule: Schedule) -> Text {
  if not settings.has_fall() { return "" }
  var text = "Start the day with a full tank, {settings.water_depth} m deep.\n"
  for index, turn in schedule.turns {
    :draining(run) = turn.timing else continue
    if run.starts_with_refill() {
      text.add(
        "Before turn {index + 1}, refill {units.litres(run.before.millilitres_to_fill())}.\n"
      )
    }

    if run.pauses > 0 {
      interval = wording.time(run.cycle.minutes)
      water = units.litres(run.cycle.end.millilitres_to_fill())
      count = wording.repeats(run.pauses)
      text.add(
        "In turn {index + 1}, close the tap every {interval} and refill {water} ({count}).\n"
      )
    }
  }

  text
}

fn timer_line(settings: Settings) -> Text {
  if settings.timer_step == 1 { return "" }
  "Times are set for a timer with steps of {settings.timer_step} min.\n"
}

fn total_millilitres(schedule: Schedule) -> Int { schedule.turns.sum(turn => turn.millilitres()) }

fn total_minutes(schedule: Schedule) -> Int { schedule.turns.sum(turn => turn.minutes() else 0) }

fn valve_list(network: Network) -> Text {
  lines = network.valves.filter_map(valve => {
    cells: List<Text> = [valve.name, position(try valve.at)]
    cells
  })

  if lines.is_empty() { return "" }
  unicode.format_table(lines, [:right])
    + "Places are in metres east and south, as on the screen. The tap is on the tank.\n"
}

fn row_list(design: Design, catalog: Catalog, network: Network, schedule: Schedule) -> Text {
  if network.rows.is_empty() { return "" }
  short = Set.of(schedule.short_rows(network, design.settings.daily_litres))
  var lines: List<List<Text>> = [["Row", "Length", "Outlets", "From", "To", "Tube", "Water"]]
  for index, row in network.rows {
    lines.push([
      "{index + 1}",
      "{row.metres} m",
      "{row.end - row.first}",
      position(row.start.from),
      position(row.last.to()),
      catalog.tubes[row.tube].name,
      if row.first == row.end {
        "no outlets"
      } else if short.has(index) {
        "TOO LITTLE"
      } else {
        "enough"
      },
    ])
  }

  unicode.format_table(lines, [:right, :right, :right])
}

fn position(point: Point) -> Text { "({point.x}, {point.y})" }
