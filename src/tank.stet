// How a tank with a fall drains during a turn, minute by minute, and when it's refilled.
//
// What an outlet gives is its flow in each minute, added up. The code calls that `ml_minutes`, and
// the claims call it `given`. An amount that's `scaled` is multiplied by the tank's `usable`, which
// keeps it exact.
import ./design { Dose, Settings, TimerStep, days_water, ml_minutes_needed }

// Water is counted in drops, of which a millilitre per hour gives a million in a minute. They're so
// small that it does no harm to round each minute's loss up.
const drops_per_ml_minute = 1_000_000
const drops_per_ml = 60 * drops_per_ml_minute

// A flow in millilitres per hour, with the tank full and with it low.
pub data Rate { full: Int, low: Int } where full >= 0 and low >= 0

// `spare` is the water above low, in drops, and `usable` is what a full tank has spare.
pub data Tank { usable: Int, spare: Int } where usable > 0 and 0 <= spare <= usable

// Returns a full tank, or none if it's kept topped up.
pub fn at_dawn(settings: Settings) -> Tank? {
  claim (result is none) == (settings.fall == 0)

  // With straight sides, the fall holds its share of the tank's size, to within a drop.
  claim if result is some(tank) {
    held = settings.tank_litres * 1000 * drops_per_ml * settings.fall.units
    depth = settings.water_depth.units
    tank.spare == tank.usable and tank.usable * depth <= held < (tank.usable + 1) * depth
  }

  if not settings.has_fall() { return none }
  capacity = i128(settings.tank_litres) * 1000 * drops_per_ml
  usable = Int(capacity * settings.fall.units / settings.water_depth.units)
  Tank { usable, spare: usable }
}

pub fn Tank.refilled(self) -> Tank { Tank { usable: @usable, spare: @usable } }

pub fn Tank.millilitres_to_fill(self) -> Int { (@usable - @spare).ceil_div(drops_per_ml) }

pub fn Tank.depth_mm(self, settings: Settings) -> Int {
  above_low = Int(i128(@spare) * settings.fall.units * 10 / @usable)
  settings.depth(:low).units * 10 + above_low
}

// A flow, read by a straight line between low and full.
spec fn scaled_flow(rate: Rate, usable: Int, spare: Int) -> Int {
  rate.full * spare + rate.low * (usable - spare)
}

// Each minute runs at the flow for the depth at its start, and the tank loses what that gives.
spec fn spare_after(start: Tank, outflow: Rate, minutes: Int) -> Int {
  if minutes <= 0 { return start.spare }
  spare = spare_after(start, outflow, minutes - 1)
  spare - (scaled_flow(outflow, start.usable, spare) * drops_per_ml_minute).ceil_div(start.usable)
}

spec fn scaled_given_after(outlet: Rate, start: Tank, outflow: Rate, minutes: Int) -> Int {
  if minutes <= 0 { return 0 }
  scaled_given_after(outlet, start, outflow, minutes - 1)
    + scaled_flow(outlet, start.usable, spare_after(start, outflow, minutes - 1))
}

// Whether a minute at this many millilitres per hour leaves a full tank at low or above.
pub spec fn Tank.lasts_a_minute(self, flow: Int) -> Bool { flow * drops_per_ml_minute <= @usable }

// Whether the water stays at low or above for all of these minutes, with no refill.
pub spec fn Tank.lasts(self, outflow: Rate, minutes: Int) -> Bool {
  every minute in 0..=minutes { spare_after(self, outflow, minute) >= 0 }
}

fn Tank.lasts_from_full(self, outflow: Rate, minutes: TimerStep) -> Bool {
  claim result == @refilled().lasts(outflow, minutes)
  claim if minutes == 1 { result == @lasts_a_minute(outflow.full) }

  prove (spare_after(@refilled(), outflow, 1) >= 0) == @lasts_a_minute(outflow.full)

  // This comes first, since a vast flow would overflow the sums for a minute.
  if outflow.full > @usable / drops_per_ml_minute { return false }
  var from_full = Stretch(@refilled(), outflow)
  from_full.add_step(minutes)
}

// Some minutes with the tap open and no refill. `outflow` is what the open outlets give together.
pub type Stretch {
  pub readonly outflow: Rate,
  pub readonly start: Tank,
  pub readonly end: Tank,
  pub readonly minutes: Size = 0,
  // The spare water at the start of each minute, added up. Flows are straight lines in depth, so
  // this is all that it takes to say what any outlet has given.
  total_spare: i128 = 0,
}
  // The water never falls below low.
  claim every minute in 0..=@minutes { spare_after(@start, @outflow, minute) >= 0 }
  claim @end.usable == @start.usable and @end.spare == spare_after(@start, @outflow, @minutes)
  claim every outlet: Rate {
    scaled_given_after(outlet, @start, @outflow, @minutes)
      == scaled_flow(outlet, @start.usable * @minutes, @total_spare)
  }
  claim 0 <= @total_spare <= @start.usable * @minutes

spec fn Stretch.scaled_given(self, outlet: Rate) -> Int {
  scaled_given_after(outlet, @start, @outflow, @minutes)
}

// Whether one more step would take the water below low.
spec fn Stretch.is_spent(self, step: Int) -> Bool { not @start.lasts(@outflow, @minutes + step) }

fn Stretch.new(start: Tank, outflow: Rate) -> Stretch { Stretch { outflow, start, end: start } }

// Adds a minute, or returns false if that would take the water below low.
fn Stretch.add_minute(edit self) -> Bool {
  claim result == not (old self).is_spent(1)
  claim @start == old @start and @outflow == old @outflow
  claim @minutes == old @minutes + if result { 1 } else { 0 }
  claim every outlet: Rate { @scaled_given(outlet) >= (old self).scaled_given(outlet) }

  Tank { usable, spare } = @end
  flow = i128(@outflow.low) * usable + i128(@outflow.full - @outflow.low) * spare
  loss = (flow * drops_per_ml_minute + usable - 1) / usable
  if loss > spare { return false }
  @end = Tank { usable, spare: spare - Int(loss) }
  @minutes += 1
  @total_spare += spare
  true
}

// Adds a whole step, or nothing if any of it would take the water below low. So the interval
// between refills is never rounded up, even where that step is the nearer.
fn Stretch.add_step(edit self, step: TimerStep) -> Bool {
  claim result == not (old self).is_spent(step)
  claim @start == old @start and @outflow == old @outflow
  claim @minutes == old @minutes + if result { step } else { 0 }
  claim every outlet: Rate { @scaled_given(outlet) >= (old self).scaled_given(outlet) }

  var longer = self
  for _ in 0..step {
    if not longer.add_minute() { return false }
  }

  self = longer
  true
}

fn Stretch.scaled_ml_minutes(self, outlet: Rate) -> i128 {
  claim result == @scaled_given(outlet) and result >= 0

  i128(outlet.low) * @start.usable * @minutes + i128(outlet.full - outlet.low) * @total_spare
}

// A turn's watering, which finds the tank as it is in `before`. It runs for a `cycle` and is
// refilled, once for each of its `pauses`, and then runs for the `last` stretch.
pub type Run {
  pub readonly before: Tank,
  // A full tank can't last a step, so the pauses fall on any minute, and not on the timer's marks.
  pub readonly needs_clock: Bool,
  pub readonly pauses: Size,
  pub readonly cycle: Stretch,
  pub readonly last: Stretch,
}
  // Each stretch starts from a refill, unless the turn fits in what's there.
  claim @cycle.start == @before.refilled() and @cycle.outflow == @last.outflow
  claim @last.start == @before.refilled() or (@pauses == 0 and @last.start == @before)

spec fn Run.scaled_given(self, outlet: Rate) -> Int {
  @cycle.scaled_given(outlet) * @pauses + @last.scaled_given(outlet)
}

// What the outlet gives in the whole turn, rounded down.
pub spec fn Run.given(self, outlet: Rate) -> Int {
  claim result >= 0
  claim every need: Int {
    (result >= need) == (@scaled_given(outlet) >= need * @before.usable)
  }

  @scaled_given(outlet) / @before.usable
}

pub spec fn Run.lasts_a_step(self, step: Int) -> Bool {
  @before.refilled().lasts(@last.outflow, step)
}

// Whether a timer with these steps can be set to the turn's time, and to each stretch of it if a
// full tank lasts a step. A clock is called for just if it doesn't.
pub spec fn Run.suits_timer(self, step: TimerStep) -> Bool {
  (@pauses * @cycle.minutes + @last.minutes) % step == 0
    and @needs_clock == not @lasts_a_step(step)
    and if @lasts_a_step(step) { @cycle.minutes % step == 0 and @last.minutes % step == 0 }
}

// Whether no pause comes sooner than it has to, or at the turn's very end.
pub spec fn Run.needs_its_pauses(self, step: Int) -> Bool {
  if @pauses > 0 {
    @last.minutes > 0
      and if @lasts_a_step(step) { @cycle.is_spent(step) } else { @cycle.is_spent(1) }
  }
}

// Runs for whole steps, until each of these outlets has given the day's water. Returns none if a
// full tank can't last a minute.
pub fn Tank.run(self, outflow: Rate, outlets: [Rate], daily: Dose, step: TimerStep) -> Run? {
  require every outlet in outlets { outlet.full > 0 and outlet.low > 0 }
  claim (result is not none) == @lasts_a_minute(outflow.full)
  claim if result is some(run) { run.before == self and run.last.outflow == outflow }
  claim if result is some(run) {
    every outlet in outlets { run.given(outlet) >= days_water(daily) }
  }

  claim if result is some(run) { run.suits_timer(step) and run.needs_its_pauses(step) }

  if not @lasts_from_full(outflow, 1) { return none }
  needs_clock = not @lasts_from_full(outflow, step)
  scaled_need = i128(ml_minutes_needed(daily)) * @usable
  prove scaled_need == days_water(daily) * @usable  // The code and the claims agree on the amount.
  from_full = Stretch(@refilled(), outflow)

  // Each refill is work for the farmer, so this takes the first of three plans that will do. The
  // first has no refill, and uses the water that's there. It never does for a turn that needs a
  // clock, since that runs for at least a step, which is more than even a full tank lasts.
  var run = Run {
    before: self,
    needs_clock,
    pauses: 0,
    cycle: from_full,
    last: Stretch(self, outflow),
  }

  if run.finish(outlets, scaled_need, step) { return run }

  // The second refills before the turn, which may save a pause in the middle of it.
  run.last = from_full
  if run.finish(outlets, scaled_need, step) { return run }

  // The third pauses each time that the tank runs low, and the second has found when that is.
  run.finish_with_pauses(outlets, scaled_need, step)
  run
}

// The minutes from one time at which the turn may pause to the next.
spec fn Run.stride(self, step: TimerStep) -> Int {
  if @needs_clock { 1 } else { step }
}

// Whether any of these outlets has to stay open, for its water or until the timer's next mark.
spec fn Run.must_go_on(self, outlets: [Rate], scaled_need: Int, step: TimerStep) -> Bool {
  any outlet in outlets {
    (@pauses * @cycle.minutes + @last.minutes) % step != 0 or @scaled_given(outlet) < scaled_need
  }
}

// Takes a run whose only stretch has spent a full tank, and repeats that stretch as its cycle.
fn Run.finish_with_pauses(edit self, outlets: [Rate], scaled_need: i128, step: TimerStep) {
  proved require @last.start == @before.refilled() and scaled_need > 0
  proved require @last.is_spent(@stride(step)) and @last.minutes % @stride(step) == 0
  claim @before == old @before and @needs_clock == old @needs_clock and identical(@cycle, old @last)
  claim not @must_go_on(outlets, scaled_need, step) and @last.minutes % @stride(step) == 0
  claim if @pauses > 0 { @last.minutes > 0 }

  // Every stretch from a full tank is the same, so the whole ones are counted and not run.
  cycle = @last
  from_full = Stretch(cycle.start, cycle.outflow)
  cycles = outlets.map(outlet => Size((scaled_need - 1) / cycle.scaled_ml_minutes(outlet)))
  self = Run { ..self, pauses: cycles.max() else 0, cycle, last: from_full }

  // One more cycle gives every outlet enough, but by a clock the timer's next mark can be later.
  while not @finish(outlets, scaled_need, step) {
    invariant @before == old @before and @needs_clock == old @needs_clock
    invariant identical(@cycle, cycle) and identical(@last, from_full)
    invariant if @pauses > 0 { @must_go_on(outlets, scaled_need, step) }

    // The last stretch has become one more whole cycle, so the pause changes no time or water.
    prove @last.minutes == cycle.minutes
    self = Run { ..self, pauses: @pauses + 1, last: from_full }
  }
}

// Extends the last stretch until every outlet has had enough and the timer is at a mark. Returns
// false if the water runs low first.
fn Run.finish(edit self, outlets: [Rate], scaled_need: i128, step: TimerStep) -> Bool {
  claim @before == old @before and @pauses == old @pauses and identical(@cycle, old @cycle)
  claim @needs_clock == old @needs_clock and @last.start == old @last.start
  claim if (old @last.minutes) % @stride(step) == 0 { @last.minutes % @stride(step) == 0 }
  claim result == not @must_go_on(outlets, scaled_need, step)
  claim result or @last.is_spent(@stride(step))

  stride = if @needs_clock { 1 } else { step }
  for outlet in outlets {
    while @scaled_ml_minutes(outlet) < scaled_need or @minutes() % step != 0 {
      if not @last.add_step(stride) { return false }
    }
  }

  true
}

fn Run.scaled_ml_minutes(self, outlet: Rate) -> i128 {
  @cycle.scaled_ml_minutes(outlet) * @pauses + @last.scaled_ml_minutes(outlet)
}

pub fn Run.ml_minutes(self, outlet: Rate) -> Int {
  claim result == @given(outlet)

  Int(@scaled_ml_minutes(outlet) / @before.usable)
}

pub fn Run.minutes(self) -> Size { @pauses * @cycle.minutes + @last.minutes }

pub fn Run.starts_with_refill(self) -> Bool { @last.start != @before }

pub fn Run.refills(self) -> Int {
  @pauses + if @starts_with_refill() { 1 } else { 0 }
}

pub fn Run.millilitres(self) -> Int {
  drops = i128(@cycle.drops()) * @pauses + @last.drops()
  Int((drops + drops_per_ml - 1) / drops_per_ml)
}

fn Stretch.drops(self) -> Int { @start.spare - @end.spare }
