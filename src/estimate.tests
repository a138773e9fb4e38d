import ./design { Design }
import ./ground { Ground }
import ./paper
import ./samples { Doodle, Drain, Ridges, absurd, at, one_row, terraces }

fn estimated(
  design: Design,
  closed: [ValveId] = [],
  catalog: Catalog = Catalog.sample(),
  level: Level = :full,
) -> Estimate {
  network = Network(design, catalog)
  is_open = List.filled_by(network.valves.size, valve => not closed.has(valve))
  Estimate(network, catalog, is_open, design.settings.share, level)
}

fn judged(solved: [Flow], share: Percent) -> Estimate {
  judge(Network(one_row(1, 0), Catalog.sample()), [true], solved, share, :full, Doubts {})
}

test "a group passes at exactly its share, and not a millilitre below" {
  expect judged([1000, 800, 900], 80).passes and judged([700, 700, 700], 100).passes
  just_under = judged([1000, 799, 900], 80)
  expect not just_under.passes and just_under.percent() == 79 and just_under.total_flow() == 2699
}

test "a group with no water doesn't pass, though its outlets are all alike" {
  expect not judged([0, 0, 0], 1).passes
  expect not estimated(Design {}).passes
}

test "the shades divide the flows at 60, 80 and 90 percent" {
  shades = [0, 1, 599, 600, 799, 800, 899, 900].map(flow => shade(flow, 1000, 80))
  expect shades == [:dry, :very_weak, :very_weak, :weak, :weak, :enough, :enough, :ample]
}

test "a row that climbs above the water is dry from there, even with its tap closed" {
  // The water is 2 m up, which the ground reaches halfway along the 33 outlets.
  open = estimated(one_row(10, 4))
  expect open.shades.find(:dry) == 17
    and open.shades[17..].all(shade => shade == :dry)
    and not open.passes
  closed = estimated(one_row(10, 4), [0])
  expect closed.shades[..17].all(shade => shade == :off)
    and closed.shades[17..] == open.shades[17..]
}

test "terraces that fail together pass one at a time" {
  // Heads of 4.5 m and 7 m give flows that differ by a fifth.
  var design = terraces(2, 10, 2.5)
  design.settings.share = 90
  expect not estimated(design).passes and estimated(design, [each(1, 2)]).passes
}

test "a valve gives nothing if one before it is closed" {
  var design = terraces(2, 3, 0)
  design.add_valve(at(0, 3))
  expect estimated(design, [2]).shades.count(shade => shade == :off) == 10
}

test "flows that don't settle are reported, and don't pass" {
  (design, catalog) = absurd()
  estimate = estimated(design, [], catalog)
  expect estimate.doubts.caveat == :unsolved and not estimate.passes
}

test "whatever is drawn, an outlet on ground above the water is dry" (
  doodle: Doodle,
  closed: List<samples.Near>,
) {
  design = doodle.design()
  estimate = estimated(design, closed.map(valve => Size(valve)))
  (ground, level) =
    (Ground(design.survey), design.water_level_mm(:full) else panic("it has a tank"))
  for i, outlet in Network(design, Catalog.sample()).outlets {
    if ground.height_mm(outlet.place) > level { expect estimate.shades[i] == :dry }
  }

  expect estimate.doubts.caveat != :unsolved
}

test "the group is the outlets that the open valves feed on paper" (doodle: Doodle, closed: u8) {
  design = doodle.design()
  network = Network(design, Catalog.sample())

  // The tap stays open, and each bit closes some of the other valves.
  is_open = List.filled_by(network.valves.size, id => id == 0 or ((closed >> (id % 8)) & 1) == 0)
  estimate = Estimate(network, Catalog.sample(), is_open, doodle.share, :full)
  var group = List<Flow>()
  for emitter in paper.emitters(design) {
    i = network.outlets.find_where(outlet => outlet.place == emitter.place) else panic("it's lost")
    is_running = emitter.valves is some(valves)
      and valves.all(
        point => network.valves.find_where(valve => valve.at == point) is some(id) and is_open[id]
      )
    expect (estimate.flows[i] is not none) == is_running
    if is_running { group.push(estimate.flows[i] else 0) }
    if emitter.is_cut_off {
      expect estimate.shades[i] == :dry and (estimate.flows[i] else 0) == 0
    }

    if not emitter.is_cut_off and not is_running { expect estimate.shades[i] == :off }
  }

  (weakest, strongest) = (group.min() else 0, group.max() else 0)
  expect (estimate.weakest, estimate.strongest) == (weakest, strongest)
  expect estimate.passes == (weakest > 0 and weakest * 100 >= strongest * doodle.share)
}

test "each level is estimated like a tank that's kept at that depth" (
  doodle: Doodle,
  ridges: Ridges,
  drain: Drain,
) {
  for design in [doodle.design(), ridges.design()].map(field => drain.fitted_to(field)) {
    for level in Level.all {
      expect estimated(design, level: level) == estimated(paper.held_at(design, level))
    }
  }
}
