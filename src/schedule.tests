import ./design { Design, TimerStep }
import ./paper_tank { Barrel }
import ./samples {
  Doodle, Drain, Ridges, at, climbing_to, draining, example, two_steps, drip, heights, lay, one_row,
  pipe, terraces, with_timer,
}

fn planned(design: Design) -> (Network, Schedule) {
  network = Network(design, Catalog.sample())
  (network, suggest(network, Catalog.sample(), design.settings))
}

fn groups(design: Design) -> List<Text> {
  (network, schedule) = planned(design)
  schedule.turns.map(turn => turn.valves.map(id => network.valves[id].name).join(" "))
}

test "valves on level ground open together" {
  expect groups(terraces(3, 10, 0)) == ["tap A B C"]
  expect groups(one_row(10, 0)) == ["tap"] and groups(Design {}).is_empty()
}

test "on a slope, valves at like heights are grouped" {
  // The heads are 3, 4, 5, 6 and 7 m, and 80% of a flow takes 64% of the head.
  expect groups(terraces(5, 10, 1)) == ["tap A B", "tap C D E"]
}

test "on level ground, friction limits how many can open" {
  (_, schedule) = planned(terraces(16, 40, 0))
  expect schedule.turns.size == 2 and schedule.turns.all(turn => turn.assessment.passes())
}

test "the time is what the weakest outlet needs, rounded up" {
  // At 2 m of head the table gives 0.85 L/h, so half a litre takes 35.3 minutes.
  turn = copy planned(one_row(3, 0)).1.turns[0]
  expect turn.minutes() == 36 and turn.millilitres() == 5100
}

test "a valve that fails by itself spoils no other turn, and its row is named" {
  var design = terraces(3, 10, 0)
  lay(edit design.pipework, at(11, 4), :east, 200, drip)
  (network, schedule) = planned(design)
  expect groups(design) == ["tap A C", "tap B"]
  expect schedule.turns.map(turn => turn.assessment.passes()) == [true, false]
  expect schedule.short_rows(network, 0.5) == [1]
}

test "a valve that gets no water has no time" {
  (network, schedule) = planned(terraces(1, 10, -3))
  expect schedule.turns.map(turn => turn.minutes()) == [none]
    and schedule.short_rows(network, 0.5) == [0]
}

test "a row with no valve runs in every turn, and is named" {
  var design = terraces(3, 10, 2)
  design.pipework.remove_valve(at(1, 4))
  (network, schedule) = planned(design)
  expect groups(design) == ["tap A", "tap B"] and schedule.repeated_rows(network) == [1]
}

test "following the schedule waters every row that it doesn't warn of" (doodle: Doodle) {
  design = doodle.design()
  (network, schedule) = planned(design)
  var litres = List.filled(network.outlets.size, 0.0), was_open = Set<Size>()
  for turn in schedule.turns {
    // Open just the valves that the turn lists, and measure again.
    is_open = List.filled_by(network.valves.size, valve => turn.valves.has(valve))
    measured = Estimate(network, Catalog.sample(), is_open, doodle.share, :full)
    expect measured.passes == turn.assessment.passes()
    for i, flow in measured.flows {
      if flow is not none { was_open.add(i) }
      litres[i] += F64(flow else 0) / 1000.0 * F64(turn.minutes() else 0) / 60.0
    }
  }

  short = schedule.short_rows(network, design.settings.daily_litres)
  needed = F64(design.settings.daily_litres.units) / 100.0 - 0.000_000_1
  for index, row in network.rows {
    expect short.has(index) == litres[row.first..row.end].any(got => got < needed)
  }

  for i, outlet in network.outlets { expect was_open.has(i) == (outlet.valve is not none) }
}

test "a valve that passes by itself isn't left short by a failing one beyond it" {
  // A feeds a row, and then B, whose row is 4 m lower and takes far more.
  var design = terraces(2, 10, 4)
  design.pipework.remove_valve(at(1, 2))
  design.add_valve(at(0, 1))
  (network, schedule) = planned(design)
  expect groups(design) == ["tap A", "tap A B"]
  expect schedule.turns.map(turn => turn.assessment.passes()) == [true, false]
  expect not schedule.short_rows(network, 0.5).has(0)
}

// What a draining tank gives is checked by following the page, in report.tests.
fn Turn.given(self, outlet: Size) -> Int {
  if @tank is not none { return @ml_minutes(outlet) }
  (@assessment.full.flows[outlet] else 0) * (@minutes() else 0)
}

fn expect_none_needlessly_short(design: Design) {
  (network, schedule) = planned(design)
  for valve in 0..network.valves.size {
    is_open = List.filled_by(network.valves.size, id => network.route(valve).has(id))
    alone = Assessment(network, Catalog.sample(), is_open, design.settings.share)
    if not alone.passes() { continue }
    for i, flow in alone.low.flows {
      ml_minutes = schedule.turns.sum(turn => turn.given(i))
      if flow is not none {
        expect ml_minutes >= design.settings.daily_litres.units * 600
      }
    }
  }
}

test "no outlet goes short if opening just the valves on its way would pass" (doodle: Doodle) {
  expect_none_needlessly_short(doodle.design())
}

test "no outlet on a slope goes short if its own route would pass, wherever the valves are" {
  expect_none_needlessly_short(each_slope())
}

fn each_slope() -> Design {
  var design = terraces(3, 3, each(-0.5, 0.5, 2, 4))
  design.settings.share = each(80, 95)
  for y in [2, 4, 6] {
    if each(true, false) { design.pipework.remove_valve(at(1, y)) }
    if each(true, false) { design.add_valve(at(0, y - 1)) }
  }

  design
}

test "a valve gets no extra turn for a short row that's beyond it" {
  var design = Design { tank: at(0, 0), survey: heights([(0, 0, 10), (15, 0, 10), (0, 10, 11.5)]) }
  lay(edit design.pipework, at(0, 0), :south, 10, pipe)
  for y in [1, 9] {
    design.add_valve(at(0, y))
    lay(edit design.pipework, at(0, y + 1), :east, 15, drip)
  }

  (network, schedule) = planned(design)
  expect groups(design) == ["tap A B"] and schedule.short_rows(network, 0.5) == [1]
  turn = schedule.turns[0]
  expect not turn.assessment.passes() and turn.assessment.percent() == 53 and turn.minutes() == 49
}

// A turn is opened for a valve if that has outlets, and none beyond it is open. A valve that's on
// the way to another needs no such turn, unless the turns that fail leave its route short.
fn expect_no_needless_turn(design: Design) {
  (network, schedule) = planned(design)
  feeding = Set.of(network.outlets.filter_map(outlet => outlet.valve)).keys()
  failing = schedule.turns.filter(turn => not turn.assessment.passes())
  for valve in feeding {
    beyond = feeding.filter(other => network.route(other)[1..].has(valve))
    opening = schedule.turns.filter(turn => turn.valves.has(valve))
    if beyond.is_empty() { expect opening.size == 1 }
    if beyond.is_empty() or opening.all(turn => beyond.any(id => turn.valves.has(id))) { continue }

    // Its extra turn passes, and is the only one of its turns that does.
    passing = opening.filter(turn => turn.assessment.passes())
    expect passing is [extra] and not beyond.any(id => extra.valves.has(id))
    expect opening.count(turn => not beyond.any(id => turn.valves.has(id))) == 1
    var is_needed = false
    for i, outlet in network.outlets {
      ml_minutes = failing.sum(turn => turn.given(i))
      is_on_route = outlet.valve is some(own) and network.route(valve).has(own)
      if is_on_route and ml_minutes < design.settings.daily_litres.units * 600 { is_needed = true }
    }

    expect is_needed
  }
}

test "a valve gets an extra turn only if its own route would go short" (doodle: Doodle) {
  expect_no_needless_turn(doodle.design())
}

test "a valve on a slope gets an extra turn only if it needs one, wherever the valves are" {
  expect_no_needless_turn(each_slope())
}

fn times(design: Design) -> List<Size?> { planned(design).1.turns.map(turn => turn.minutes()) }

fn short(design: Design) -> List<Size> {
  (network, schedule) = planned(design)
  schedule.short_rows(network, design.settings.daily_litres)
}

test "each turn is timed from where the last one left the water" {
  expect times(draining(example())) == [30, 28, 26] and times(draining(two_steps())) == [33, 28]
}

test "a row that fails when low gets enough, if the water hardly falls" {
  design = draining(climbing_to(10.6, 1))
  expect times(design) == [43] and short(design).is_empty()
}

test "an outlet that's dry when low counts as getting nothing, however long it runs" {
  var design = draining(climbing_to(10.9, 0.5))
  expect times(design) == [49] and short(design) == [0]
  design.settings.share = 10
  expect short(design) == [0]
}

test "a turn that the tank can't last a minute of isn't suggested twice" {
  var design = draining(example())
  design.settings.tank_litres = 3
  expect groups(design) == ["tap A", "tap B", "tap C"] and times(design) == [none, none, none]
}

test "the day goes as it does on paper" (doodle: Doodle, ridges: Ridges, drain: Drain) {
  for field in [doodle.design(), ridges.design()] { expect_day_as_on_paper(drain.fitted_to(field)) }
}

test "the day goes as it does on paper, with any step" (
  ridges: Ridges,
  drain: Drain,
  step: TimerStep,
) {
  expect_day_as_on_paper(with_timer(drain.fitted_to(ridges.design()), step))
}

fn expect_day_as_on_paper(design: Design) {
  var barrel = Barrel { settings: design.settings }
  for turn in planned(design).1.turns {
    diary = barrel.take_turn(turn.assessment.full, turn.assessment.low)
    expect turn.minutes() == diary?.minutes
    expect turn.millilitres().ceil_div(1000) == (diary?.litres else 0)
    if turn.timing is :draining(run) { expect run.refills() == diary?.refills.size }
  }
}

test "with a fall, a valve gets an extra turn just if it needs one and passes by itself" {
  var design = draining(each_slope())
  design.settings.tank_litres = each(8, 40)
  expect_none_needlessly_short(design)
  expect_no_needless_turn(design)
}

test "a row that goes short because an earlier valve got an extra turn gets one too" {
  // Each branch has a valve and a row, and then another valve and a lower row. The valve on the
  // main makes the second branch's route the longer, so that's looked at first.
  var design = draining(Design { tank: at(0, 0), survey: heights([(0, 0, 0), (0, 2, -1)]) })
  design.settings = Settings { ..design.settings, share: 93, tank_litres: 50 }
  lay(edit design.pipework, at(0, 0), :south, 8, pipe)
  design.add_valve(at(0, 5))
  for y in [2, 6] {
    lay(edit design.pipework, at(0, y), :east, 2, pipe)
    lay(edit design.pipework, at(2, y), :south, 2, pipe)
    for row in [y, y + 2] { lay(edit design.pipework, at(2, row), :east, 3, drip) }
    for valve in [at(1, y), at(2, y + 1)] { design.add_valve(valve) }
  }

  expect groups(design) == ["tap A", "tap A B", "tap C D", "tap C D E"] and short(design).is_empty()
}

test "a row with no valve is named as running in every turn, though it's dry when low" {
  var design = draining(terraces(3, 10, 2))
  design.survey = heights([(0, 0, 0), (0, 2, -2), (0, -1, 2), (10, -1, 2)])
  lay(edit design.pipework, at(0, 0), :north, 1, pipe)
  lay(edit design.pipework, at(0, -1), :east, 1, drip)
  (network, schedule) = planned(design)
  expect schedule.repeated_rows(network) == [0] and short(design).has(0)
}

test "a step takes each time up to the next mark, and leaves its group's estimates alone" (
  doodle: Doodle,
  step: TimerStep,
) {
  plain = planned(doodle.design()).1.turns
  for turn in planned(with_timer(doodle.design(), step)).1.turns {
    same = plain.first_where(other => other.valves == turn.valves) else continue
    expect turn.assessment == same.assessment
    expect turn.minutes() == same.minutes().map(minutes => (minutes + step - 1) / step * step)
  }
}

test "a valve needs no extra turn if the step makes a failing one long enough for its row" {
  var design = terraces(2, 10, 4)
  design.pipework.remove_valve(at(1, 2))
  design.add_valve(at(0, 1))
  expect groups(with_timer(design, 2)) == ["tap A", "tap A B"]
  expect groups(with_timer(design, 30)) == ["tap A B"] and short(with_timer(design, 30)).is_empty()
}

test "with a step, a valve gets an extra turn just if the times as printed leave it short" {
  var design = with_timer(each_slope(), 15)
  if each(false, true) {
    design = draining(design)
    design.settings.tank_litres = 40
  }

  expect_none_needlessly_short(design)
  expect_no_needless_turn(design)
}
