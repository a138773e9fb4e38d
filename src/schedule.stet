// Suggests which valves to open together, and for how long.
import ./catalog { Catalog }
import ./design { Dose, Level, Settings }
import ./estimate { Estimate, Estimates }
import ./flow { Suction }
import ./network { Network, Outlet, Valve, ValveId, has_rows_for_all, is_route }

// `valves` has every valve to open, in order, including the tap and those on the way. `minutes` is
// none if no outlet gets any water.
pub data Turn { valves: List<ValveId>, estimates: Estimates, minutes: Size? }

pub data Schedule { turns: List<Turn> }

// Whether the outlet is joined to the tank, and these include every valve on the way to it.
spec fn is_fed_by(valves: [ValveId], outlet: Outlet, network: Network) -> Bool {
  outlet.valve is some(valve) and every id in network.route(valve) { valves.has(id) }
}

// Whether the turn was judged by the chosen share, on just the outlets that its valves feed.
spec fn is_judged_fairly(turn: Turn, network: Network, settings: Settings) -> Bool {
  is_fair(turn.estimates.full, turn.valves, network, settings)
    and is_fair(turn.estimates.low, turn.valves, network, settings)
}

spec fn is_fair(
  estimate: Estimate,
  valves: [ValveId],
  network: Network,
  settings: Settings,
) -> Bool {
  estimate.share == settings.share
    and estimate.flows.size == network.outlets.size
    and every i, outlet in network.outlets {
      (estimate.flows[i] is not none) == is_fed_by(valves, outlet, network)
    }
}

// Whether the turn, if it passes, gives each of its outlets the day's water.
spec fn is_long_enough(turn: Turn, daily: Dose) -> Bool {
  if turn.estimates.passes() {
    turn.minutes is some(minutes) and every flow in turn.estimates.low.flows {
      if flow is some(ml_per_hour) { ml_per_hour * minutes >= daily.units * 10 * 60 }
    }
  }
}

// Tries everything at once. If that fails, each valve joins the first turn that still passes with
// it, or else gets a turn of its own, which may fail. That gives few turns, if not the fewest.
pub fn suggest(network: Network, catalog: Catalog, settings: Settings) -> Schedule {
  claim every turn in result.turns { is_judged_fairly(turn, network, settings) }
  claim every turn in result.turns { is_long_enough(turn, settings.daily_litres) }

  // No outlet that's joined to the tank is left out of the day.
  claim every outlet in network.outlets {
    if outlet.valve is not none {
      any turn in result.turns { is_fed_by(turn.valves, outlet, network) }
    }
  }

  routes = routes_to_outlets(network)
  if routes.is_empty() { return Schedule { turns: [] } }
  everything = Turn(network, catalog, settings, routes.flat_map(route => route))
  prove every route in routes {
    every id in route { everything.valves.has(id) }
  }

  if everything.estimates.passes() { return Schedule { turns: [everything] } }

  var turns = List<Turn>()
  for done, route in routes {
    invariant every turn in turns { has_whole_routes(turn.valves, network.valves) }
    invariant every earlier in routes[..done] { opens(turns, earlier[0]) }
    invariant every turn in turns { is_judged_fairly(turn, network, settings) }
    invariant every turn in turns { is_long_enough(turn, settings.daily_litres) }

    if turns.any(turn => turn.valves.has(route[0])) { continue }
    if not join(edit turns, route, network, catalog, settings) {
      turns.push(Turn(network, catalog, settings, route))
    }
  }

  // A valve on the way to one that fails may only be in turns that are too short for its rows.
  for route in routes {
    invariant every turn in turns { has_whole_routes(turn.valves, network.valves) }
    invariant every other in routes { opens(turns, other[0]) }
    invariant every turn in turns { is_judged_fairly(turn, network, settings) }
    invariant every turn in turns { is_long_enough(turn, settings.daily_litres) }

    if not leaves_short(turns, route, network, settings.daily_litres) { continue }
    alone = Turn(network, catalog, settings, route)
    prove has_whole_routes(alone.valves, network.valves)
    if alone.estimates.passes() and not join(edit turns, route, network, catalog, settings) {
      turns.push(alone)
    }
  }

  // Each outlet's own valve is in a turn, and with it the rest of its route.
  prove every outlet in network.outlets {
    if outlet.valve is some(valve) { opens(turns, valve) }
  }

  Schedule { turns: turns.sorted_by(turn => turn.valves[..]) }
}

// Whether an outlet that the route feeds gets less than its day's water from these turns.
fn leaves_short(turns: [Turn], route: [ValveId], network: Network, daily: Dose) -> Bool {
  claim result == any i, outlet in network.outlets {
    (any id in route { outlet.valve == id }) and not is_watered(i, turns, daily)
  }

  for i, outlet in network.outlets {
    if outlet.valve is some(valve) and route.has(valve) and not waters(turns, i, daily) {
      return true
    }
  }

  false
}

// With each valve, these include the one upstream of it.
spec fn has_whole_routes(ids: [ValveId], valves: [Valve]) -> Bool {
  every id in ids {
    if valves.get(id)?.upstream is some(before) { ids.has(before) }
  }
}

spec fn opens(turns: [Turn], valve: ValveId) -> Bool {
  any turn in turns { turn.valves.has(valve) }
}

// So a turn that opens a valve lets water reach it.
proof fn opens_the_route(ids: [ValveId], route: [ValveId], valves: [Valve]) {
  about has_whole_routes(ids, valves), is_route(route, valves)
  claim if has_whole_routes(ids, valves) and is_route(route, valves) and ids.has(route[0]) {
    every i in 0..route.size { ids.has(route[i]) }
  }
}

// Returns the route of each valve that has outlets of its own. The longest come first, since a
// valve on the way to another is open in that one's turn, and seldom needs a turn of its own.
fn routes_to_outlets(network: Network) -> List<List<ValveId>> {
  claim every route in result { route.size > 0 and has_whole_routes(route, network.valves) }
  claim every outlet in network.outlets {
    if outlet.valve is some(valve) {
      any route in result { route == network.route(valve) }
    }
  }

  valves = Set.of(network.outlets.filter_map(outlet => outlet.valve)).keys()
  valves.map(valve => network.route(valve)).sorted_by(route => (-route.size, route[0]))
}

// Returns false if no turn passes with these valves added.
fn join(
  edit turns: List<Turn>,
  route: [ValveId],
  network: Network,
  catalog: Catalog,
  settings: Settings,
) -> Bool {
  claim if result {
    every id in route { opens(turns, id) }
  }

  claim every id: ValveId {
    if opens(old turns, id) { opens(turns, id) }
  }

  claim if has_whole_routes(route, network.valves)
      and every turn in old turns { has_whole_routes(turn.valves, network.valves) } {
    every turn in turns { has_whole_routes(turn.valves, network.valves) }
  }

  claim if every turn in old turns { is_judged_fairly(turn, network, settings) } {
    every turn in turns { is_judged_fairly(turn, network, settings) }
  }

  claim if every turn in old turns { is_long_enough(turn, settings.daily_litres) } {
    every turn in turns { is_long_enough(turn, settings.daily_litres) }
  }

  for edit turn in turns {
    if not turn.estimates.passes() { continue }
    joined = Turn(network, catalog, settings, turn.valves + route)
    if joined.estimates.passes() {
      turn = joined
      return true
    }
  }

  false
}

fn Turn.new(network: Network, catalog: Catalog, settings: Settings, valves: [ValveId]) -> Turn {
  claim is_judged_fairly(result, network, settings)
  claim is_long_enough(result, settings.daily_litres)
  claim every id: ValveId { result.valves.has(id) == valves.has(id) }

  is_open = List.filled_by(network.valves.size, valve => valves.has(valve))
  estimates = Estimates(network, catalog, is_open, settings.share)
  minutes = watering_minutes(estimates.low, settings.daily_litres)
  Turn { valves: Set.of(valves).keys().sorted(), estimates, minutes }
}

// In a group that fails, waiting for the weakest outlet could take days and flood the rest. So the
// time is for the outlets that do reach the share.
fn watering_minutes(estimate: Estimate, daily: Dose) -> Size? {
  // In a group that passes, every outlet delivers its day's water.
  claim if estimate.passes {
    result is some(minutes) and every flow in estimate.flows {
      if flow is some(ml_per_hour) { ml_per_hour * minutes >= daily.units * 10 * 60 }
    }
  }

  // In a group that passes, a minute less would leave the weakest outlet short.
  claim if estimate.passes and result is some(minutes) {
    estimate.weakest * (minutes - 1) < daily.units * 10 * 60
  }

  // In any group, a minute less would leave an outlet at the share short.
  claim if result is some(minutes) {
    every flow in estimate.flows {
      if flow is some(ml_per_hour) {
        ml_per_hour * estimate.share * (minutes - 1) < daily.units * 10 * 60 * 100
      }
    }
  }

  if estimate.strongest == 0 { return none }
  (daily.units * 10 * 60).ceil_div(max(estimate.weakest, estimate.least_flow(:enough)))
}

pub fn Turn.millilitres(self) -> Int {
  (@estimates.low.total_flow() * (@minutes else 0)).ceil_div(60)
}

// Whether the turns together give the outlet at this position its day's water.
pub spec fn is_watered(outlet: Int, turns: [Turn], daily: Dose) -> Bool {
  ml_minutes = turns.sum(turn => if turn.estimates.low.flows.get(outlet) is some(some(flow)) {
    flow * (turn.minutes else 0)
  } else {
    0
  })

  ml_minutes >= daily.units * 10 * 60
}

// Returns the rows with an outlet that doesn't get its day's water from all the turns together.
pub fn Schedule.short_rows(self, network: Network, daily: Dose) -> List<Size> {
  claim every index, row in network.rows {
    result.has(index) == any outlet in row.first..row.end { not is_watered(outlet, @turns, daily) }
  }

  // Every outlet gets its day's water, or its row is named. `Network.new` proves the condition.
  claim if has_rows_for_all(network) {
    every outlet in 0..network.outlets.size {
      is_watered(outlet, @turns, daily)
        or any index, row in network.rows { row.first <= outlet < row.end and result.has(index) }
    }
  }

  network.rows_where(outlet => not waters(@turns, outlet, daily))
}

fn waters(turns: [Turn], outlet: Size, daily: Dose) -> Bool {
  claim result == is_watered(outlet, turns, daily)

  var ml_minutes = 0
  for turn in turns {
    ml_minutes += (turn.estimates.low.flows[outlet] else 0) * (turn.minutes else 0)
  }

  ml_minutes >= daily.units * 10 * 60
}

// Returns the rows that run in several turns, as one does that has no valve of its own.
pub fn Schedule.repeated_rows(self, network: Network) -> List<Size> {
  network.rows_where(outlet => Level.all.any(level => {
    @turns.count(turn => (turn.estimates.at(level).flows[outlet] else 0) > 0) > 1
  }))
}

spec fn is_siphoned(outlet: Int, turns: [Turn]) -> Bool {
  any turn in turns {
    (any siphon in turn.estimates.full.doubts.siphons { siphon.outlet == outlet })
      or any siphon in turn.estimates.low.doubts.siphons { siphon.outlet == outlet }
  }
}

// Returns the rows with an outlet that's fed through a siphon in any turn.
pub fn Schedule.siphoned_rows(self, network: Network) -> List<Size> {
  claim every index, row in network.rows {
    result.has(index) == any outlet in row.first..row.end { is_siphoned(outlet, @turns) }
  }

  outlets = siphoned_outlets(@turns)
  network.rows_where(outlet => outlets.has(outlet))
}

fn siphoned_outlets(turns: [Turn]) -> Set<Size> {
  claim every outlet: Size { result.has(outlet) == is_siphoned(outlet, turns) }

  Set.of(turns.flat_map(turn => turn.estimates.siphons().map(siphon => siphon.outlet)))
}

// Returns the worst place in any turn's siphons.
pub fn Schedule.worst_suction(self) -> Suction? {
  suctions = @turns.flat_map(turn => turn.estimates.siphons().map(siphon => siphon.worst))
  suctions.min_by(suction => suction.rank())
}

// If every turn passes, no outlet that's joined to the tank goes short.
pub proof fn passing_turns_water_all(
  network: Network,
  catalog: Catalog,
  settings: Settings,
  outlet: Size,
) {
  require network.outlets.get(outlet)?.valve is not none
  claim if suggest(network, catalog, settings) returns plan
      and every turn in plan.turns { turn.estimates.passes() } {
    is_watered(outlet, plan.turns, settings.daily_litres)
  }
}
