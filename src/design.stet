// Everything that the agent has drawn or entered.
import ./grid { Point }
import ./ground { Ground, Metres, Survey }
import ./pipework { Pipework, Refusal }
import ./plot { Plot }

pub type Rise = Metres where 0 <= it <= 100
pub type Capacity = Int where 1 <= it <= 1_000_000
pub type Percent = Int where 1 <= it <= 100
pub type Litres = Decimal(2)
pub type Dose = Litres where 0 < it <= 1000
pub type TimerStep = Int where 1 <= it <= 60

const ml_per_hundredth_litre = 10
const minutes_per_hour = 60

// Returns the day's water in the unit that a turn is timed by: a flow in millilitres per hour,
// times the minutes that it runs.
pub fn ml_minutes_needed(daily: Dose) -> Int {
  daily.units * ml_per_hundredth_litre * minutes_per_hour
}

// The claims' own account of that amount. It's kept apart, so that one slip can't change both.
pub spec fn days_water(daily: Dose) -> Int { daily.units * 10 * 60 }

pub data Settings {
  // From the ground to the bottom of the tank.
  stand: Rise = 1.5,
  // From the bottom of the tank to the surface of the water, when it's full.
  water_depth: Rise = 0.5,
  tank_litres: Capacity = 1000,
  // The share of a group's strongest outlet that its weakest has to reach.
  share: Percent = 80,
  // What each outlet has to deliver in a day.
  daily_litres: Dose = 0.5,
  // How far the water drops before a refill. It's 0 for a tank that's kept topped up.
  fall: Rise = 0,
  // The minutes between the marks on the farmer's timer.
  timer_step: TimerStep = 1,
} where fall <= water_depth, "the fall can't be more than the depth of water"

pub fn Settings.has_fall(self) -> Bool { @fall > 0 }

// How much water is in the tank. It's low once the water has dropped by the fall.
pub type Level = full | low

pub fn Settings.depth(self, level: Level) -> Metres {
  match level {
    :full => @water_depth
    :low => @water_depth - @fall
  }
}

pub data Design {
  plot: Plot = Plot {},
  survey: Survey = Map(),
  pipework: Pipework = Pipework(),
  tank: Point? = none,
  settings: Settings = Settings {},
}

// The tank has a tap of its own, so it can't share a point with a valve.
pub fn Design.place_tank(edit self, at: Point) {
  if @pipework.has_valve(at) { fail Refusal.valve_at_tank }
  @tank = at
}

pub fn Design.add_valve(edit self, at: Point) {
  if @tank == at { fail Refusal.valve_at_tank }
  @pipework.add_valve(at)
}

// Returns the height of the water's surface, on the survey's datum.
pub fn Design.water_level_mm(self, level: Level) -> Int? {
  claim (result is none) == (@tank is none)

  // The surface is above the ground at the tank by the stand and the depth that were entered,
  // less the fall when it's low.
  claim if (@tank, result) is (some(tank), some(surface)) {
    fallen = if level == :low { @settings.fall.units * 10 } else { 0 }
    surface - Ground(@survey).height_mm(tank.place())
      == @settings.stand.units * 10 + @settings.water_depth.units * 10 - fallen
  }

  base = Ground(@survey).height_mm((try @tank).place())
  base + (@settings.stand.units + @settings.depth(level).units) * 10
}

test "the water level is the ground at the tank, plus the stand and the water's depth" {
  var design = Design {
    survey: Map.of_pairs([(Point { x: 0, y: 0 }, 10.0), (Point { x: 10, y: 0 }, 9.0)]),
  }

  expect design.water_level_mm(:full) is none
  design.place_tank(Point { x: 5, y: 0 })
  expect design.water_level_mm(:full) == 11_500
  design.settings = Settings { stand: 0.75, water_depth: 1.2, fall: 1 }
  expect design.water_level_mm(:full) == 11_450 and design.water_level_mm(:low) == 10_450
}
