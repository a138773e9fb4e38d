// Suggests which valves to open together, and for how long.
import ./catalog { Catalog }
import ./design { Dose, Level, Settings, days_water, ml_minutes_needed }
import ./estimate { Assessment, Estimate }
import ./flow { Suction }
import ./network { Network, Outlet, Valve, ValveId, has_rows_for_all, is_route }
import ./tank { Tank, at_dawn }
import ./timing { Timing }

// `valves` has every valve to open, in order, including the tap and those on the way.
data Group { valves: List<ValveId>, assessment: Assessment }

// A group in its place in the day. `tank` is as the turn leaves it, or none if it's kept topped up.
pub data Turn { valves: List<ValveId>, assessment: Assessment, timing: Timing, tank: Tank? }

pub data Schedule { turns: List<Turn> }

// Whether the outlet is joined to the tank, and these include every valve on the way to it.
spec fn is_fed_by(valves: [ValveId], outlet: Outlet, network: Network) -> Bool {
  outlet.valve is some(valve) and every id in network.route(valve) { valves.has(id) }
}

spec fn Turn.group(self) -> Group { Group { valves: @valves, assessment: @assessment } }

// Whether the group was judged by the chosen share, on just the outlets that its valves feed.
spec fn is_judged_fairly(group: Group, network: Network, settings: Settings) -> Bool {
  is_fair(group.assessment.full, group.valves, network, settings)
    and is_fair(group.assessment.low, group.valves, network, settings)
}

spec fn is_fair(
  estimate: Estimate,
  valves: [ValveId],
  network: Network,
  settings: Settings,
) -> Bool {
  estimate.share == settings.share
    and estimate.flows.size == network.outlets.size
    and every i, outlet in network.outlets {
      (estimate.flows[i] is not none) == is_fed_by(valves, outlet, network)
    }
}

// Whether the turn draws on the tank as it finds it, and leaves it as its last minute does.
spec fn follows(turn: Turn, found: Tank?, step: Int) -> Bool {
  turn.timing.draws_on(found, turn.assessment, step)
    and if turn.timing is :draining(run) { turn.tank == run.last.end } else { turn.tank == found }
}

// Whether the day starts full, and each turn starts where the last left off. Within a turn, the
// claims of `Run` and `Stretch` keep the water from falling below low.
spec fn is_one_day(turns: [Turn], dawn: Tank?, step: Int) -> Bool {
  every i, turn in turns {
    follows(turn, if i == 0 { dawn } else { turns[i - 1].tank }, step)
  }
}

pub fn suggest(network: Network, catalog: Catalog, settings: Settings) -> Schedule {
  claim every turn in result.turns { is_judged_fairly(turn.group(), network, settings) }
  claim every turn in result.turns {
    turn.timing.is_long_enough(turn.assessment, settings.daily_litres)
  }

  claim every turn in result.turns { turn.timing.suits_timer(settings.timer_step) }
  claim is_one_day(result.turns, at_dawn(settings), settings.timer_step)

  // No outlet that's joined to the tank is left out of the day.
  claim every outlet in network.outlets {
    if outlet.valve is not none {
      any turn in result.turns { is_fed_by(turn.valves, outlet, network) }
    }
  }

  Schedule { turns: timed(choose_groups(network, catalog, settings), settings) }
}

// Opens everything at once if that passes, and otherwise shares the valves out.
fn choose_groups(network: Network, catalog: Catalog, settings: Settings) -> List<Group> {
  claim every group in result { is_judged_fairly(group, network, settings) }
  claim every outlet in network.outlets {
    if outlet.valve is not none {
      any group in result { is_fed_by(group.valves, outlet, network) }
    }
  }

  routes = routes_to_outlets(network)
  if routes.is_empty() { return [] }
  everything = Group(network, catalog, settings, routes.flat_map(route => route))
  prove every route in routes {
    every id in route { everything.valves.has(id) }
  }

  if everything.assessment.passes() { return [everything] }

  var groups = group_valves(routes, network, catalog, settings)
  add_extra_turns(edit groups, routes, network, catalog, settings)

  // Each outlet's own valve is in a group, and with it the rest of its route.
  prove every outlet in network.outlets {
    if outlet.valve is some(valve) { opens(groups, valve) }
  }

  groups
}

// Whether each group opens whole routes, and was judged fairly.
spec fn are_sound(groups: [Group], network: Network, settings: Settings) -> Bool {
  every group in groups {
    has_whole_routes(group.valves, network.valves) and is_judged_fairly(group, network, settings)
  }
}

// Each valve joins the first group that still passes with it, or else gets a group of its own,
// which may fail. That gives few turns, if not the fewest.
fn group_valves(
  routes: [List<ValveId>],
  network: Network,
  catalog: Catalog,
  settings: Settings,
) -> List<Group> {
  proved require every route in routes {
    route.size > 0 and has_whole_routes(route, network.valves)
  }

  claim are_sound(result, network, settings)
  claim every route in routes { opens(result, route[0]) }

  var groups = List<Group>()
  for done, route in routes {
    invariant are_sound(groups, network, settings)
    invariant every earlier in routes[..done] { opens(groups, earlier[0]) }

    if groups.any(group => group.valves.has(route[0])) { continue }
    if not join(edit groups, route, network, catalog, settings) {
      groups.push(Group(network, catalog, settings, route))
    }
  }

  groups
}

// A valve on the way to one that fails may only be in turns that are too short for its rows. This
// gives it a turn that passes too, if it passes by itself.
fn add_extra_turns(
  edit groups: List<Group>,
  routes: [List<ValveId>],
  network: Network,
  catalog: Catalog,
  settings: Settings,
) {
  proved require every route in routes {
    route.size > 0 and has_whole_routes(route, network.valves)
  }

  proved require are_sound(groups, network, settings)
  claim are_sound(groups, network, settings)
  claim every id: ValveId {
    if opens(old groups, id) { opens(groups, id) }
  }

  var turns = timed(groups, settings), untried = copy routes
  while untried.find_where(route => needs_extra_turn(route, turns, network, settings.daily_litres))
      is some(at) {
    invariant every other in untried { has_whole_routes(other, network.valves) }
    invariant are_sound(groups, network, settings)

    // An extra turn changes the depth in later ones, so the routes that were passed over go to the
    // back, for another look.
    untried.rotate_left(at)
    route = untried.remove(0)
    alone = Group(network, catalog, settings, route)
    prove has_whole_routes(alone.valves, network.valves)
    if not alone.assessment.passes() { continue }
    if not join(edit groups, route, network, catalog, settings) { groups.push(alone) }
    turns = timed(groups, settings)
  }
}

// Puts the groups in order. The day starts full, and each turn starts where the last left off.
fn timed(groups: [Group], settings: Settings) -> List<Turn> {
  claim every turn in result {
    any group in groups { identical(turn.group(), group) }
  }

  claim every group in groups {
    any turn in result { identical(turn.group(), group) }
  }

  claim every turn in result {
    turn.timing.is_long_enough(turn.assessment, settings.daily_litres)
  }

  claim every turn in result { turn.timing.suits_timer(settings.timer_step) }
  claim is_one_day(result, at_dawn(settings), settings.timer_step)

  ordered = groups.sorted_by(group => group.valves[..])
  var turns = List<Turn>(), tank = at_dawn(settings)
  for done, group in ordered {
    invariant turns.size == done and every i, turn in turns { identical(turn.group(), ordered[i]) }
    invariant tank == if done == 0 { at_dawn(settings) } else { turns[done - 1].tank }

    timing = Timing(group.assessment, tank, settings.daily_litres, settings.timer_step)
    if timing is :draining(run) { tank = run.last.end }
    turns.push(Turn { valves: group.valves, assessment: group.assessment, timing, tank })
  }

  turns
}

fn needs_extra_turn(route: [ValveId], turns: [Turn], network: Network, daily: Dose) -> Bool {
  has_passing_turn = turns.any(turn => turn.assessment.passes() and turn.valves.has(route[0]))
  not has_passing_turn and leaves_short(turns, route, network, daily)
}

// Whether an outlet that the route feeds gets less than its day's water from these turns.
fn leaves_short(turns: [Turn], route: [ValveId], network: Network, daily: Dose) -> Bool {
  claim result == any i, outlet in network.outlets {
    (any id in route { outlet.valve == id }) and not is_watered(i, turns, daily)
  }

  for i, outlet in network.outlets {
    if outlet.valve is some(valve) and route.has(valve) and not waters(turns, i, daily) {
      return true
    }
  }

  false
}

// With each valve, these include the one upstream of it.
spec fn has_whole_routes(ids: [ValveId], valves: [Valve]) -> Bool {
  every id in ids {
    if valves.get(id)?.upstream is some(before) { ids.has(before) }
  }
}

spec fn opens(groups: [Group], valve: ValveId) -> Bool {
  any group in groups { group.valves.has(valve) }
}

// So a group that opens a valve lets water reach it.
proof fn opens_the_route(ids: [ValveId], route: [ValveId], valves: [Valve]) {
  about has_whole_routes(ids, valves), is_route(route, valves)
  claim if has_whole_routes(ids, valves) and is_route(route, valves) and ids.has(route[0]) {
    every i in 0..route.size { ids.has(route[i]) }
  }
}

// Returns the route of each valve that has outlets of its own. The longest come first, since a
// valve on the way to another is open in that one's turn, and seldom needs a turn of its own.
fn routes_to_outlets(network: Network) -> List<List<ValveId>> {
  claim every route in result { route.size > 0 and has_whole_routes(route, network.valves) }
  claim every outlet in network.outlets {
    if outlet.valve is some(valve) {
      any route in result { route == network.route(valve) }
    }
  }

  valves = Set.of(network.outlets.filter_map(outlet => outlet.valve)).keys()
  valves.map(valve => network.route(valve)).sorted_by(route => (-route.size, route[0]))
}

// Returns false if no group passes with these valves added.
fn join(
  edit groups: List<Group>,
  route: [ValveId],
  network: Network,
  catalog: Catalog,
  settings: Settings,
) -> Bool {
  claim if result {
    every id in route { opens(groups, id) }
  }

  claim every id: ValveId {
    if opens(old groups, id) { opens(groups, id) }
  }

  claim if has_whole_routes(route, network.valves)
      and every group in old groups { has_whole_routes(group.valves, network.valves) } {
    every group in groups { has_whole_routes(group.valves, network.valves) }
  }

  claim if every group in old groups { is_judged_fairly(group, network, settings) } {
    every group in groups { is_judged_fairly(group, network, settings) }
  }

  for edit group in groups {
    if not group.assessment.passes() { continue }
    joined = Group(network, catalog, settings, group.valves + route)
    if joined.assessment.passes() {
      group = joined
      return true
    }
  }

  false
}

fn Group.new(network: Network, catalog: Catalog, settings: Settings, valves: [ValveId]) -> Group {
  claim is_judged_fairly(result, network, settings)
  claim every id: ValveId { result.valves.has(id) == valves.has(id) }

  is_open = List.filled_by(network.valves.size, valve => valves.has(valve))
  assessment = Assessment(network, catalog, is_open, settings.share)
  Group { valves: Set.of(valves).keys().sorted(), assessment }
}

pub fn Turn.minutes(self) -> Size? { @timing.minutes() }

pub fn Turn.millilitres(self) -> Int { @timing.millilitres(@assessment) }

fn Turn.ml_minutes(self, outlet: Size) -> Int { @timing.ml_minutes(@assessment, outlet) }

pub fn Schedule.minutes(self) -> Int { @turns.sum(turn => turn.minutes() else 0) }

pub fn Schedule.millilitres(self) -> Int { @turns.sum(turn => turn.millilitres()) }

pub fn Schedule.refills(self) -> Int {
  @turns.sum(turn => if turn.timing is :draining(run) { run.refills() } else { 0 })
}

// Whether the turns together give the outlet at this position its day's water.
pub spec fn is_watered(outlet: Int, turns: [Turn], daily: Dose) -> Bool {
  turns.sum(turn => turn.timing.given(turn.assessment, outlet)) >= days_water(daily)
}

// Returns the rows with an outlet that doesn't get its day's water from all the turns together.
pub fn Schedule.short_rows(self, network: Network, daily: Dose) -> List<Size> {
  claim every index, row in network.rows {
    result.has(index) == any outlet in row.first..row.end { not is_watered(outlet, @turns, daily) }
  }

  // Every outlet gets its day's water, or its row is named. `Network.new` proves the condition.
  claim if has_rows_for_all(network) {
    every outlet in 0..network.outlets.size {
      is_watered(outlet, @turns, daily)
        or any index, row in network.rows { row.first <= outlet < row.end and result.has(index) }
    }
  }

  network.rows_where(outlet => not waters(@turns, outlet, daily))
}

fn waters(turns: [Turn], outlet: Size, daily: Dose) -> Bool {
  claim result == is_watered(outlet, turns, daily)

  var ml_minutes = 0
  for turn in turns { ml_minutes += turn.ml_minutes(outlet) }

  ml_minutes >= ml_minutes_needed(daily)
}

// Returns the rows that run in several turns, as one does that has no valve of its own.
pub fn Schedule.repeated_rows(self, network: Network) -> List<Size> {
  network.rows_where(outlet => Level.all.any(level => {
    @turns.count(turn => (turn.assessment.at(level).flows[outlet] else 0) > 0) > 1
  }))
}

spec fn is_siphoned(outlet: Int, turns: [Turn]) -> Bool {
  any turn in turns {
    (any siphon in turn.assessment.full.doubts.siphons { siphon.outlet == outlet })
      or any siphon in turn.assessment.low.doubts.siphons { siphon.outlet == outlet }
  }
}

// Returns the rows with an outlet that's fed through a siphon in any turn.
pub fn Schedule.siphoned_rows(self, network: Network) -> List<Size> {
  claim every index, row in network.rows {
    result.has(index) == any outlet in row.first..row.end { is_siphoned(outlet, @turns) }
  }

  outlets = siphoned_outlets(@turns)
  network.rows_where(outlet => outlets.has(outlet))
}

fn siphoned_outlets(turns: [Turn]) -> Set<Size> {
  claim every outlet: Size { result.has(outlet) == is_siphoned(outlet, turns) }

  Set.of(turns.flat_map(turn => turn.assessment.siphons().map(siphon => siphon.outlet)))
}

// Returns the worst place in any turn's siphons.
pub fn Schedule.worst_suction(self) -> Suction? {
  suctions = @turns.flat_map(turn => turn.assessment.siphons().map(siphon => siphon.worst))
  suctions.min_by(suction => suction.rank())
}

// If every turn passes, and the tank can last a minute of each, no outlet that's joined to the tank
// goes short.
pub proof fn passing_turns_water_all(
  network: Network,
  catalog: Catalog,
  settings: Settings,
  outlet: Size,
) {
  require network.outlets.get(outlet)?.valve is not none
  claim if suggest(network, catalog, settings) returns plan and every turn in plan.turns {
    turn.assessment.passes() and turn.timing is not :tank_too_small
  } {
    is_watered(outlet, plan.turns, settings.daily_litres)
  }
}
