// What each outlet gives while a group of valves is open, and whether that's even enough.
import ./catalog { Catalog, TubeId }
import ./design { Level, Percent }
import ./flow { Caveat, Doubts, Siphon }
import ./network { Network, Outlet, ValveId }

// Millilitres per hour. The limit is a thousand times the most that a table can list.
pub type Flow = Int where 0 <= it <= 1_000_000_000_000

// How an outlet is shown, from worst to best. `off` is behind a closed valve. The legend calls
// an ample outlet "full" and a weak one "low", but in the code those words are the tank's levels.
pub table Shade | is_short: Bool {
  dry           | true
  very_weak     | true
  weak          | true
  enough        | false
  ample         | false
  off           | false
}

// One group of valves, with the tank at one level. The lists have an entry for each of the
// network's outlets. A flow is none if the outlet isn't in the group.
pub type Estimate {
  pub readonly flows: List<Flow?>,
  pub readonly shades: List<Shade>,
  pub readonly weakest: Flow,
  pub readonly strongest: Flow,
  pub readonly share: Percent,
  pub readonly passes: Bool,
  pub readonly doubts: Doubts,
}
  claim @passes == is_even(@flows, @share)
  claim every flow in @flows {
    if flow is some(running) { @weakest <= running <= @strongest }
  }
  claim if @passes { @weakest > 0 and @weakest * 100 >= @strongest * @share }

pub spec fn is_above_water(outlet: Outlet, network: Network, level: Level) -> Bool {
  network.water_level_mm(level) is some(surface) and outlet.ground_mm > surface
}

// Some outlet runs, and every outlet gives water, and at least the share of every other.
pub spec fn is_even(flows: [Flow?], share: Percent) -> Bool {
  (any flow in flows { flow is not none }) and every one in flows {
    every other in flows {
      if one is some(weak) and other is some(strong) { weak > 0 and weak * 100 >= strong * share }
    }
  }
}

// Whether the outlet is joined to the tank, and every valve on the way to it is open.
pub spec fn is_fed(outlet: Outlet, network: Network, is_open: [Bool]) -> Bool {
  outlet.valve is some(valve) and every id in network.route(valve) { is_open.get(id) == true }
}

// `is_open` has an entry for each of the network's valves.
pub fn Estimate.new(
  network: Network,
  catalog: Catalog,
  is_open: [Bool],
  share: Percent,
  level: Level,
) -> Estimate {
  claim result.share == share
  claim result.shades.size == network.outlets.size and every i, outlet in network.outlets {
    if is_above_water(outlet, network, level) { result.shades[i] == :dry }
  }

  // The group is every outlet that the open valves feed, and no other.
  claim result.flows.size == network.outlets.size and every i, outlet in network.outlets {
    (result.flows[i] is not none) == is_fed(outlet, network, is_open)
  }

  // No outlet above the water is counted on for any, and none in the group lets it pass.
  claim every i, outlet in network.outlets {
    if is_above_water(outlet, network, level) and result.flows[i] is some(flow) {
      flow == 0 and not result.passes
    }
  }

  // No outlet in a group that passes is shown as getting too little.
  claim if result.passes {
    every i, flow in result.flows {
      if flow is not none { not result.shades[i].is_short }
    }
  }

  is_supplied =
    List.filled_by(network.valves.size, valve => network.route(valve).all(id => is_open[id]))
  (solved, doubts) = solve(network, catalog, is_supplied, level)
  judge(network, is_supplied, solved, share, level, doubts)
}

fn solve(
  network: Network,
  catalog: Catalog,
  is_supplied: [Bool],
  level: Level,
) -> (List<Flow>, Doubts) {
  if flow.solve(network, catalog, is_supplied, level) is some(solution) {
    rounded = solution.flows.filter_map(litres => Flow.of(try (litres * 1000.0).round().to_int()))
    if rounded.size == solution.flows.size { return (rounded, solution.doubts) }
  }

  (List.filled(network.outlets.size, 0), Doubts { caveat: :unsolved })
}

// The rules are applied here, so they hold whatever the solver answers.
fn judge(
  network: Network,
  is_supplied: [Bool],
  solved: [Flow],
  share: Percent,
  level: Level,
  take doubts: Doubts,
) -> Estimate {
  claim result.flows.size == network.outlets.size and result.shades.size == network.outlets.size

  // An outlet above the water is shown dry, whether its valve is open or closed.
  claim every i, outlet in network.outlets {
    if is_above_water(outlet, network, level) {
      result.shades[i] == :dry and (result.flows[i] else 0) == 0
    }
  }

  // No outlet that the open valves lead to is left out of the group, and no other is put in.
  claim every i, outlet in network.outlets {
    (result.flows[i] is not none) == (outlet.valve is some(valve) and is_supplied[valve])
  }

  claim result.share == share

  // In a group that passes, no outlet is above the water or is shown as getting too little.
  claim if result.passes {
    every i, outlet in network.outlets {
      if result.flows[i] is not none {
        not is_above_water(outlet, network, level) and not result.shades[i].is_short
      }
    }
  }

  var flows = List<Flow?>()
  for i, outlet in network.outlets {
    is_running = outlet.valve is some(valve) and is_supplied[valve]
    flows.push(
      if not is_running {
        none
      } else if can_get_water(outlet, network, level) {
        solved[i]
      } else {
        0
      }
    )
  }

  (weakest, strongest) = range(flows)
  shades = List.filled_by(flows.size, i => {
    if can_get_water(network.outlets[i], network, level) {
      shade(flows[i], strongest, share)
    } else {
      Shade.dry
    }
  })

  Estimate {
    flows,
    shades,
    weakest,
    strongest,
    share,
    passes: weakest > 0 and weakest * 100 >= strongest * share,
    doubts,
  }
}

fn can_get_water(outlet: Outlet, network: Network, level: Level) -> Bool {
  outlet.valve is not none and not network.is_too_high(outlet, level)
}

// Returns the weakest and the strongest flow, which are 0 if there's none.
fn range(flows: [Flow?]) -> (Flow, Flow) {
  running = flows.filter_map(flow => flow)
  (running.min() else 0, running.max() else 0)
}

// `ample` is the upper half of what's enough, and `weak` is down to three quarters of enough.
fn least_flow(shade: Shade, strongest: Flow, share: Percent) -> Int {
  match shade {
    :ample => (strongest * (100 + share)).ceil_div(200)
    :enough => (strongest * share).ceil_div(100)
    :weak => (strongest * share * 3).ceil_div(400)
    :very_weak => 1
    :dry | :off => 0
  }
}

fn shade(flow: Flow?, strongest: Flow, share: Percent) -> Shade {
  running = flow else return :off
  if running == 0 { return :dry }
  if running >= least_flow(:ample, strongest, share) { return :ample }
  if running >= least_flow(:enough, strongest, share) { return :enough }
  if running >= least_flow(:weak, strongest, share) { :weak } else { :very_weak }
}

pub fn Estimate.least_flow(self, shade: Shade) -> Int { least_flow(shade, @strongest, @share) }

// Rounds down, so a group that fails never seems to have reached its share.
pub fn Estimate.percent(self) -> Int {
  if @strongest == 0 { 0 } else { @weakest * 100 / @strongest }
}

pub fn Estimate.total_flow(self) -> Int { @flows.sum(flow => Int(flow else 0)) }

// A group's two estimates, with the tank full and with it low. Its verdict takes both.
pub type Assessment { pub readonly full: Frozen<Estimate>, pub readonly low: Frozen<Estimate> }
  claim @full.flows.size == @low.flows.size
    and every i, flow in @low.flows { (flow is none) == (@full.flows[i] is none) }

pub fn Assessment.new(
  network: Network,
  catalog: Catalog,
  is_open: [Bool],
  share: Percent,
) -> Assessment {
  // No group passes with an outlet that's above the water at either level.
  claim every outlet in network.outlets {
    if result.passes() and is_fed(outlet, network, is_open) {
      not is_above_water(outlet, network, :full) and not is_above_water(outlet, network, :low)
    }
  }

  full = Frozen.of(Estimate(network, catalog, is_open, share, :full))
  if network.low_level_mm == network.full_level_mm { return Assessment { full, low: full } }
  Assessment { full, low: Frozen.of(Estimate(network, catalog, is_open, share, :low)) }
}

pub fn Assessment.at(self, level: Level) -> read Estimate {
  match level {
    :full => @full.value
    :low => @low.value
  }
}

pub fn Assessment.passes(self) -> Bool {
  claim result == (is_even(@full.flows, @full.share) and is_even(@low.flows, @low.share))

  @full.passes and @low.passes
}

pub fn Assessment.percent(self) -> Int { min(@full.percent(), @low.percent()) }

pub fn Assessment.has_caveat(self, caveat: Caveat) -> Bool {
  @full.doubts.caveat == caveat or @low.doubts.caveat == caveat
}

pub fn Assessment.is_below_table(self, tube: TubeId) -> Bool {
  @full.doubts.below_table.has(tube) or @low.doubts.below_table.has(tube)
}

// An outlet that's fed through a siphon at both levels is listed twice.
pub fn Assessment.siphons(self) -> List<Siphon> { @full.doubts.siphons + @low.doubts.siphons }

pub fn Assessment.has_siphon(self) -> Bool {
  not (@full.doubts.siphons.is_empty() and @low.doubts.siphons.is_empty())
}
