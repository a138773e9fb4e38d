// What the agent should know before she sells the kit.
import ./catalog { Catalog, Tube }
import ./design { Design, Level, Settings }
import ./flow { Caveat }
import ./ground { Ground, Survey }
import ./network { Network }
import ./plot { Plot }
import ./schedule { Schedule }
import ./wording

const minutes_in_a_day = 24 * 60

// Returns the warnings in the order that they're printed.
pub fn warnings(
  design: Design,
  catalog: Catalog,
  network: Network,
  schedule: Schedule,
) -> List<Text> {
  // What holds of any turn's tables, at either level, is said, whatever else is.
  claim every turn in schedule.turns {
    every level: Level {
      if turn.assessment.at(level).doubts.caveat is some(caveat) { result.has(caveat.message) }
    }
  }

  claim every id, tube in catalog.tubes {
    if any turn in schedule.turns {
      any level: Level { turn.assessment.at(level).doubts.below_table.has(id) }
    } {
      result.has(table_start(tube))
    }
  }

  about_missing_parts(design, catalog, network)
    + about_survey(design.survey)
    + about_outline(design.plot)
    + about_short_rows(design.settings, network, schedule)
    + about_repeated_rows(network, schedule)
    + about_rows_outside(design.plot, network)
    + about_tank(design.settings, schedule)
    + about_time(schedule)
    + about_siphons(network, schedule)
    + about_tables(catalog, schedule)
}

// Says what the agent has yet to give: her supplier's tables, a tank or a drip line.
fn about_missing_parts(design: Design, catalog: Catalog, network: Network) -> List<Text> {
  var found = List<Text>()
  if catalog.is_sample {
    found.push("These figures come from the sample tables, and not a supplier's.")
  }

  if design.tank is none { found.push("There's no tank yet.") }
  if network.outlets.is_empty() { found.push("There are no outlets yet.") }
  found
}

fn about_survey(survey: Survey) -> List<Text> {
  if survey.size < 2 {
    return ["With fewer than two heights, the ground is taken to be level."]
  }

  if not Ground(survey).is_from_line() { return [] }
  [
    "The heights are nearly in a line, so the ground is taken to be level across it. Enter one to the side.",
  ]
}

fn about_outline(plot: Plot) -> List<Text> {
  if plot.crosses_itself() { ["The plot's outline crosses itself."] } else { [] }
}

// Returns a warning that names these rows, or nothing if there are none.
fn naming(problem: Str, rows: [Size]) -> List<Text> {
  if rows.is_empty() { [] } else { ["{problem}: {wording.rows(rows)}."] }
}

// Names the rows that get too little, and then those for which the drawing shows why.
fn about_short_rows(settings: Settings, network: Network, schedule: Schedule) -> List<Text> {
  outlets = network.outlets
  loose = network.rows_where(i => outlets[i].valve is none)
  too_high =
    network.rows_where(i => outlets[i].valve is not none and network.is_too_high(outlets[i], :low))
  naming("Too little water", schedule.short_rows(network, settings.daily_litres))
    + naming("Not joined to the tank", loose)
    + naming("On or beyond ground as high as the water", too_high)
}

fn about_repeated_rows(network: Network, schedule: Schedule) -> List<Text> {
  repeated = schedule.repeated_rows(network)
  without_valve = repeated.filter(row => not network.is_split_by_valve(row))
  with_valve = repeated.filter(row => network.is_split_by_valve(row))
  naming("Watered in several turns, for want of a valve", without_valve)
    + naming("Watered in several turns, before the row's own valve", with_valve)
      .map(warning => "{warning} Use pipe as far as the valve.")
}

// An outline that's unfinished or crosses itself has no outside.
fn about_rows_outside(plot: Plot, network: Network) -> List<Text> {
  if not plot.is_simple() { return [] }
  naming("Outside the plot", network.rows_where(i => not plot.contains(network.outlets[i].place)))
}

fn about_tank(settings: Settings, schedule: Schedule) -> List<Text> {
  var found = List<Text>()
  if not settings.has_fall() and schedule.millilitres() > settings.tank_litres * 1000 {
    found.push("A day's watering takes more than the tank holds, so it needs refilling.")
  }

  step = settings.timer_step
  for index, turn in schedule.turns {
    if turn.timing is :tank_too_small {
      found.push("The tank can't last a minute of turn {index + 1}.")
    } else if turn.timing is :draining(run) and run.needs_clock {
      found.push(
        "The tank can't last one timer step ({step} min) of turn {index + 1}, so time its pauses by a clock."
      )
    }
  }

  found
}

fn about_time(schedule: Schedule) -> List<Text> {
  if schedule.minutes() > minutes_in_a_day { ["The turns take more than a day."] } else { [] }
}

fn about_siphons(network: Network, schedule: Schedule) -> List<Text> {
  worst = schedule.worst_suction() else return []
  rows = wording.rows(schedule.siphoned_rows(network))
  place = wording.position(worst.place.nearest_point())
  ["Fed through a siphon, which air would break: {rows}. The worst place is {place}."]
}

fn about_tables(catalog: Catalog, schedule: Schedule) -> List<Text> {
  claim every id, tube in catalog.tubes {
    if any turn in schedule.turns {
      any level: Level { turn.assessment.at(level).doubts.below_table.has(id) }
    } {
      result.has(table_start(tube))
    }
  }

  var found = List<Text>()
  for caveat in Caveat.all {
    if schedule.turns.any(turn => turn.assessment.has_caveat(caveat)) { found.push(caveat.message) }
  }

  for id, tube in catalog.tubes {
    if schedule.turns.any(turn => turn.assessment.is_below_table(id)) {
      found.push(table_start(tube))
    }
  }

  found
}

fn table_start(tube: Tube) -> Text {
  outlets = tube.outlets else panic("only a drip line has heads below its table")
  "The outlet table for {tube.name} starts at {outlets.flow.first_x()} m of head."
}
