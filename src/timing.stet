// How long a group of valves stays open, and what its outlets give in that time.
//
// In a group that fails, waiting for the weakest outlet could take days and flood the rest. So the
// time is for the outlets that do reach the share.
import ./design { Dose, TimerStep, days_water, ml_minutes_needed }
import ./estimate { Assessment, Estimate }
import ./tank { Rate, Run, Tank }

pub type Timing =
  | no_flow
  | tank_too_small  // A full tank can't last a minute.
  | topped_up(minutes: Size)
  | draining(Run)

// The outlet's flow in each minute, added up. One that gives nothing when low counts for nothing,
// since there's no telling when it stops.
pub spec fn Timing.given(self, assessment: Assessment, outlet: Int) -> Int {
  claim result >= 0

  some(some(low)) = assessment.low.flows.get(outlet) else return 0
  full = if assessment.full.flows.get(outlet) is some(some(flow)) { flow } else { 0 }
  match self {
    :topped_up(minutes) => low * minutes
    :draining(run) if low > 0 => run.given(Rate { full, low })
    else => 0
  }
}

spec fn all_flows(estimate: Estimate) -> Int { estimate.flows.sum(flow => Int(flow else 0)) }

spec fn is_outflow(outflow: Rate, assessment: Assessment) -> Bool {
  outflow.full == all_flows(assessment.full) and outflow.low == all_flows(assessment.low)
}

// Whether the time was worked out for this tank, as it loses what all the group's outlets give.
pub spec fn Timing.draws_on(self, tank: Tank?, assessment: Assessment, step: Int) -> Bool {
  match self {
    :no_flow => assessment.full.strongest == 0 or assessment.low.strongest == 0
    :tank_too_small => tank is some(small) and not small.lasts_a_minute(all_flows(assessment.full))
    :topped_up(_) => tank is none
    :draining(run) =>
      tank == run.before and is_outflow(run.last.outflow, assessment) and run.needs_its_pauses(step)
  }
}

// Whether a group that passes gives each of its outlets the day's water, if the tank lasts a
// minute.
pub spec fn Timing.is_long_enough(self, assessment: Assessment, daily: Dose) -> Bool {
  if assessment.passes() and self is not :tank_too_small {
    every i, flow in assessment.low.flows {
      if flow is not none { @given(assessment, i) >= days_water(daily) }
    }
  }
}

// Whether the turn's time is a whole number of steps, and so is any interval between its refills
// if a full tank lasts a step.
pub spec fn Timing.suits_timer(self, step: TimerStep) -> Bool {
  match self {
    :no_flow | :tank_too_small => true
    :topped_up(minutes) => minutes % step == 0
    :draining(run) => run.suits_timer(step)
  }
}

// `tank` is none if it's kept topped up.
pub fn Timing.new(assessment: Assessment, tank: Tank?, daily: Dose, step: TimerStep) -> Timing {
  claim result.draws_on(tank, assessment, step)
  claim result.is_long_enough(assessment, daily)
  claim result.suits_timer(step)

  (full, low) = (assessment.full, assessment.low)
  start = tank else return :topped_up(watering_minutes(low, daily, step) else return :no_flow)
  if full.strongest == 0 or low.strongest == 0 { return :no_flow }
  outlets: List<Rate> = if assessment.passes() {
    running_outlets(assessment)
  } else {
    [Rate { full: full.least_flow(:enough), low: low.least_flow(:enough) }]
  }

  outflow = Rate { full: full.total_flow(), low: low.total_flow() }
  :draining(start.run(outflow, outlets, daily, step) else return :tank_too_small)
}

fn running_outlets(assessment: Assessment) -> List<Rate> {
  claim every i, flow in assessment.low.flows {
    if flow is some(low) {
      result.has(Rate { full: assessment.full.flows[i] else 0, low })
    }
  }

  var rates = List<Rate>()
  for i, flow in assessment.low.flows {
    if flow is some(low) {
      rates.push(Rate { full: assessment.full.flows[i] else 0, low })
    }
  }

  rates
}

// Returns the time for flows that never change.
fn watering_minutes(estimate: Estimate, daily: Dose, step: TimerStep) -> Size? {
  // In a group that passes, every outlet delivers its day's water.
  claim if estimate.passes {
    result is some(minutes) and every flow in estimate.flows {
      if flow is some(ml_per_hour) { ml_per_hour * minutes >= days_water(daily) }
    }
  }

  // In a group that passes, a step less would leave the weakest outlet short.
  claim if estimate.passes and result is some(minutes) {
    estimate.weakest * (minutes - step) < days_water(daily)
  }

  // In any group, a step less would leave an outlet at the share short.
  claim if result is some(minutes) {
    every flow in estimate.flows {
      if flow is some(ml_per_hour) {
        ml_per_hour * estimate.share * (minutes - step) < days_water(daily) * 100
      }
    }
  }

  if estimate.strongest == 0 { return none }
  slowest = max(estimate.weakest, estimate.least_flow(:enough))
  minutes = ml_minutes_needed(daily).ceil_div(slowest).round_up(step)
  prove minutes >= step and slowest * (minutes - step) < days_water(daily)
  prove estimate.strongest * estimate.share <= slowest * 100
  minutes
}

pub fn Timing.minutes(self) -> Size? {
  claim every step: TimerStep {
    if @suits_timer(step) and result is some(minutes) { minutes % step == 0 }
  }

  match self {
    :no_flow | :tank_too_small => none
    :topped_up(minutes) => minutes
    :draining(run) => run.minutes()
  }
}

pub fn Timing.millilitres(self, assessment: Assessment) -> Int {
  match self {
    :no_flow | :tank_too_small => 0
    :topped_up(minutes) => (assessment.low.total_flow() * minutes).ceil_div(60)
    :draining(run) => run.millilitres()
  }
}

pub fn Timing.ml_minutes(self, assessment: Assessment, outlet: Size) -> Int {
  claim result == @given(assessment, outlet)

  low = assessment.low.flows[outlet] else 0
  if low == 0 { return 0 }
  match self {
    :no_flow | :tank_too_small => 0
    :topped_up(minutes) => low * minutes
    :draining(run) => run.ml_minutes(Rate { full: assessment.full.flows[outlet] else 0, low })
  }
}
