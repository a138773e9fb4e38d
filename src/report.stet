// The page for the farmer: a kit list, watering times, warnings, and where everything goes.
import unicode
import ./catalog { Catalog }
import ./design { Design, Settings }
import ./kit
import ./network { Network }
import ./schedule { Schedule, Turn }
import ./units
import ./warnings { warnings }
import ./wording

pub fn report(design: Design, catalog: Catalog, network: Network, schedule: Schedule) -> Text {
  sections = [
    (
      "WARNINGS",
      warnings(design, catalog, network, schedule).map(warning => "- {warning}\n").join(""),
    ),
    ("KIT LIST", kit_list(design, catalog)),
    ("WATERING TIMES", watering_times(design, network, schedule)),
    ("VALVES", valve_list(network)),
    ("ROWS", row_list(design, catalog, network, schedule)),
  ]
  filled = sections.filter(((_, body)) => not body.is_empty())
  filled.map(((title, body)) => "{title}\n{body}").join("\n")
}

fn kit_list(design: Design, catalog: Catalog) -> Text {
  var lines = List<List<Text>>()
  if design.tank is not none {
    settings = design.settings
    lines.push([
      "1",
      "Tank of {settings.tank_litres.with_commas()} L, on a {settings.stand} m stand",
    ])
  }

  for entry in kit.lengths(design.pipework).entry_list().sorted_by(entry => entry.key) {
    lines.push(["{entry.value.with_commas()} m", catalog.tubes[entry.key].name])
  }

  fittings = kit.fittings(design.pipework, design.tank).entry_list()
  for entry in fittings.sorted_by(entry => (Int(entry.key.kind), entry.key.tubes[..])) {
    lines.push([entry.value.with_commas(), describe(entry.key, catalog)])
  }

  unicode.format_table(lines, [:right])
}

fn describe(fitting: kit.Fitting, catalog: Catalog) -> Text {
  names = fitting.tubes.map(tube => catalog.tubes[tube].name)
  openings = if names.size > 2 and fitting.kind is :tee | :cross {
    "{names[..2].join(" x ")}, branch {names[2..].join(" x ")}"
  } else {
    names.join(" x ")
  }

  "{fitting.kind.title}: {openings}"
}

fn watering_times(design: Design, network: Network, schedule: Schedule) -> Text {
  if schedule.turns.is_empty() { return "" }
  settings = design.settings
  dose = "They're timed for {settings.daily_litres} L per outlet per day"
  basis = if settings.has_fall() {
    "{dose}, not counting pauses to refill.\n"
      + "\"Each outlet\" gives the flows when the tank is low, {settings.depth(:low)} m deep.\n"
      + "\"Depth\" is what a dipstick shows at the turn's end.\n"
  } else {
    "{dose}, with {settings.water_depth} m of water in the tank.\n"
  }

  turn_table(settings, network, schedule)
    + refill_list(settings, schedule)
    + timer_line(settings)
    + "Run the turns one after another, with every other valve closed.\n"
    + basis
    + "A turn passes if its weakest outlet gives {settings.share}% of its strongest.\n"
}

table Column  | heading: Str {
  turn        | "Turn"
  time        | "Time"
  water       | "Water"
  depth       | "Depth"
  each_outlet | "Each outlet"
  evenness    | "Evenness"
  open        | "Open"
}

fn turn_table(settings: Settings, network: Network, schedule: Schedule) -> Text {
  columns = Column.all.filter(column => column != :depth or settings.has_fall())
  var lines: List<List<Text>> = [columns.map(column => copy column.heading)]
  for index, turn in schedule.turns {
    lines.push(columns.map(column => turn_cell(column, index, turn, settings, network)))
  }

  lines.push(["Day", wording.time(schedule.minutes()), units.litres(schedule.millilitres())])
  unicode.format_table(lines, [:right, :right, :right])
}

fn turn_cell(
  column: Column,
  index: Size,
  turn: Turn,
  settings: Settings,
  network: Network,
) -> Text {
  match column {
    :turn => "{index + 1}"
    :time => wording.time(turn.minutes())
    :water => units.litres(turn.millilitres())
    :depth => {
      tank = turn.tank else panic("with a fall, every turn has a tank")
      units.metres(tank.depth_mm(settings))
    }
    :each_outlet => units.flow_range(turn.assessment.low.weakest, turn.assessment.low.strongest)
    :evenness => wording.verdict(turn.assessment)
    :open => wording.valves(network, turn.valves)
  }
}

fn refill_list(settings: Settings, schedule: Schedule) -> Text {
  if not settings.has_fall() { return "" }
  var text = "Start the day with a full tank, {settings.water_depth} m deep.\n"
  for index, turn in schedule.turns {
    :draining(run) = turn.timing else continue
    if run.starts_with_refill() {
      text.add(
        "Before turn {index + 1}, refill {units.litres(run.before.millilitres_to_fill())}.\n"
      )
    }

    if run.pauses > 0 {
      interval = wording.time(run.cycle.minutes)
      water = units.litres(run.cycle.end.millilitres_to_fill())
      count = wording.repeats(run.pauses)
      text.add(
        "In turn {index + 1}, close the tap every {interval} and refill {water} ({count}).\n"
      )
    }
  }

  text
}

fn timer_line(settings: Settings) -> Text {
  if settings.timer_step == 1 { return "" }
  "Times are set for a timer with steps of {settings.timer_step} min.\n"
}

fn valve_list(network: Network) -> Text {
  lines = network.valves.filter_map(valve => {
    cells: List<Text> = [valve.name, wording.position(try valve.at)]
    cells
  })

  if lines.is_empty() { return "" }
  unicode.format_table(lines, [:right])
    + "Places are in metres east and south, as on the screen. The tap is on the tank.\n"
}

fn row_list(design: Design, catalog: Catalog, network: Network, schedule: Schedule) -> Text {
  if network.rows.is_empty() { return "" }
  short = Set.of(schedule.short_rows(network, design.settings.daily_litres))
  var lines: List<List<Text>> = [["Row", "Length", "Outlets", "From", "To", "Tube", "Water"]]
  for index, row in network.rows {
    lines.push([
      "{index + 1}",
      "{row.metres} m",
      "{row.end - row.first}",
      wording.position(row.start.from),
      wording.position(row.last.to()),
      catalog.tubes[row.tube].name,
      if row.first == row.end {
        "no outlets"
      } else if short.has(index) {
        "TOO LITTLE"
      } else {
        "enough"
      },
    ])
  }

  unicode.format_table(lines, [:right, :right, :right])
}
