import ./paper
import ./samples { Doodle, at, drip, facing, lay, one_row, pipe, sparse_drip, terraces }

fn traced(design: Design) -> Network { Network(design, Catalog.sample()) }

test "outlets are evenly spaced, even around a corner" {
  var design = one_row(1, 0)
  lay(edit design.pipework, at(1, 0), :south, 1, drip)
  network = traced(design)
  expect network.rows.map(row => row.metres) == [2]
  expect network.outlets.map(outlet => (outlet.place.x, outlet.place.y))
    == [(15, 0), (45, 0), (75, 0), (100, 5), (100, 35), (100, 65), (100, 95)]
}

test "no outlet is lost or doubled where two metres meet" (spacing: u8) {
  gap = Int(spacing) + 1
  var found = List<Int>()
  for metre in 0..10 {
    found.append(outlet_offsets(metre, gap).map(offset => metre * 100 + offset))
  }

  expect found == List.filled_by(1000, i => (gap + 1) / 2 + i * gap).filter(cm => cm <= 1000)
}

test "a branch or another tube starts a new row, and rows are in reading order" {
  var design = one_row(6, 0)
  lay(edit design.pipework, at(2, 0), :north, 3, drip)
  lay(edit design.pipework, at(6, 0), :east, 5, sparse_drip)
  expect traced(design).rows.map(row => (row.metres, row.end - row.first))
    == [(3, 10), (2, 7), (4, 13), (5, 10)]
}

test "an outlet belongs to the last valve before it" {
  var design = terraces(2, 3, 0)
  design.add_valve(at(0, 3))
  network = traced(design)
  expect network.valves.map(valve => valve.name) == ["tap", "A", "B", "C"]
  expect network.rows.map(row => network.outlets[row.first].valve) == [1, 3]
  expect network.route(1) == [1, tap] and network.route(3) == [3, 2, tap]
}

test "a line that isn't joined to the tank has outlets, but no water" {
  network = traced(Design { ..one_row(3, 0), tank: each(none, at(0, 1)) })
  expect network.outlets.size == 10 and network.outlets.all(outlet => outlet.valve is none)
  expect network.spans.is_empty()
}

test "water doesn't cross a rise above its level" {
  var design = one_row(10, 0)
  design.survey[at(5, 0)] = 2.5
  outlets = traced(design).outlets
  expect outlets[0].crest_mm < 2000 and outlets[32].crest_mm >= 2000 and outlets[32].ground_mm < 100
}

test "the rows cover every metre of drip line, and every outlet once" (doodle: Doodle) {
  (design, catalog) = (doodle.design(), Catalog.sample())
  network = traced(design)
  var ends = 0
  for _, node in design.pipework.nodes {
    ends += node.directions()
      .count(way => node.arm(way) is some(tube) and catalog.role(tube) == :drip)
  }

  expect network.rows.sum(row => row.metres) * 2 == ends
  for i in 0..network.outlets.size {
    expect network.rows.count(row => row.first <= i < row.end) == 1
  }
}

test "a row's outlets are on it, and at its height, whichever way it runs" {
  (direction, places) = each(
    (Direction.north, [(0, -25), (0, -75)]),
    (Direction.east, [(25, 0), (75, 0)]),
    (Direction.south, [(0, 25), (0, 75)]),
    (Direction.west, [(-25, 0), (-75, 0)]),
  )
  outlets = traced(facing(one_row(1, 4, sparse_drip), direction)).outlets
  expect outlets.map(outlet => (outlet.place.x, outlet.place.y)) == places
  expect outlets.map(outlet => outlet.ground_mm) == [1000, 3000]
}

test "the outlets, their heights and their valves are those found on paper" (doodle: Doodle) {
  design = doodle.design()
  (network, emitters) = (traced(design), paper.emitters(design))
  expect network.full_level_mm == paper.water_level_mm(design)
  expect network.outlets.size == emitters.size
  for emitter in emitters {
    outlet = network.outlets.first_where(outlet => outlet.place == emitter.place)
      else panic("there's no outlet at {emitter.place}")
    expect outlet.ground_mm == emitter.ground_mm
    expect (outlet.valve is none or network.is_too_high(outlet, :full)) == emitter.is_cut_off
    if emitter.valves is some(valves) {
      route = network.route(outlet.valve else panic("it's joined to the tank")).reversed()
      expect route[0] == tap and route[1..].filter_map(id => network.valves[id].at) == valves
    } else {
      expect outlet.valve is none
    }
  }
}
