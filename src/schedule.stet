// Suggests which valves to open together, and for how long.
import ./catalog { Catalog }
import ./design { Dose, Settings }
import ./estimate { Estimate }
import ./network { Network, ValveId }

// `valves` has every valve to open, in order, including the tap and those on the way. `minutes` is
// none if no outlet gets any water.
pub data Turn { valves: List<ValveId>, estimate: Estimate, minutes: Int? }

pub data Schedule { turns: List<Turn> }

// Tries everything at once. If that fails, each valve joins the first turn that still passes with
// it, or else gets a turn of its own, which may fail. That gives few turns, if not the fewest.
pub fn suggest(network: Network, catalog: Catalog, settings: Settings) -> Schedule {
  routes = routes_to_outlets(network)
  if routes.is_empty() { return Schedule { turns: [] } }
  everything = Turn(network, catalog, settings, routes.flat_map(route => route))
  if everything.estimate.passes { return Schedule { turns: [everything] } }

  var turns = List<Turn>()
  for route in routes {
    if turns.any(turn => turn.valves.has(route[0])) { continue }
    if not join(edit turns, route, valves => Turn(network, catalog, settings, valves)) {
      turns.push(Turn(network, catalog, settings, route))
    }
  }

  Schedule { turns: turns.sorted_by(turn => turn.valves[..]) }
}

// Returns the route of each valve that has outlets of its own. The longest come first, since a
// valve on the way to another is open in that one's turn, and needs no turn of its own.
fn routes_to_outlets(network: Network) -> List<List<ValveId>> {
  valves = Set.of(network.outlets.filter_map(outlet => outlet.valve)).keys()
  valves.map(valve => network.route(valve)).sorted_by(route => (-route.size, route[0]))
}

// Returns false if no turn passes with these valves added.
fn join(edit turns: List<Turn>, route: [ValveId], make_turn: fn([ValveId]) -> Turn) -> Bool {
  for edit turn in turns {
    if not turn.estimate.passes { continue }
    joined = make_turn(turn.valves + route)
    if joined.estimate.passes {
      turn = joined
      return true
    }
  }

  false
}

fn Turn.new(network: Network, catalog: Catalog, settings: Settings, valves: [ValveId]) -> Turn {
  is_open = List.filled_by(network.valves.size, valve => valves.has(valve))
  estimate = Estimate(network, catalog, is_open, settings.share)
  minutes = watering_minutes(estimate, settings.daily_litres)
  Turn { valves: Set.of(valves).keys().sorted(), estimate, minutes }
}

// In a group that fails, waiting for the weakest outlet could take days and flood the rest. So the
// time is for the outlets that do reach the share.
fn watering_minutes(estimate: Estimate, daily: Dose) -> Int? {
  // In a group that passes, every outlet delivers its day's water.
  claim if estimate.passes {
    result is some(minutes) and every flow in estimate.flows {
      if flow is some(ml_per_hour) { ml_per_hour * minutes >= daily.units * 10 * 60 }
    }
  }

  // No water is wasted: in any group, a minute less would leave an outlet at the share short.
  claim if result is some(minutes) {
    every flow in estimate.flows {
      if flow is some(ml_per_hour) {
        ml_per_hour * estimate.share * (minutes - 1) < daily.units * 10 * 60 * 100
      }
    }
  }

  if estimate.strongest == 0 { return none }
  (daily.units * 10 * 60).ceil_div(max(estimate.weakest, estimate.least_flow(:enough)))
}

pub fn Turn.millilitres(self) -> Int { (@estimate.total_flow() * (@minutes else 0)).ceil_div(60) }

// Returns the rows with an outlet that doesn't get its day's water from all the turns together.
pub fn Schedule.short_rows(self, network: Network, daily: Dose) -> List<Size> {
  network.rows_where(outlet => {
    @turns.sum(turn => (turn.estimate.flows[outlet] else 0) * (turn.minutes else 0))
      < daily.units * 10 * 60
  })
}

// Returns the rows that run in several turns, as one does that has no valve of its own.
pub fn Schedule.repeated_rows(self, network: Network) -> List<Size> {
  network.rows_where(outlet => @turns.count(turn => (turn.estimate.flows[outlet] else 0) > 0) > 1)
}
