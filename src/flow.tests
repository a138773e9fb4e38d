import ./design { Design }
import ./ground
import ./paper { Tables, loss_at }
import ./samples { Doodle, absurd, one_row, terraces, thin_drip }

fn all_open(network: Network) -> List<Bool> { List.filled(network.valves.size, true) }

fn solved(design: Design, catalog: Catalog = Catalog.sample()) -> Solution {
  network = Network(design, catalog)
  solve(network, catalog, all_open(network), :full) else panic("the flows didn't settle")
}

// Checks an answer by hand: add up the flows, take off the friction, and look up each outlet again.
// The flows have only one answer that passes this.
fn expect_consistent(design: Design, catalog: Catalog) {
  network = Network(design, catalog)
  flows = solved(design, catalog).flows
  var through = network.spans.map(span => if span.outlet is some(at) { flows[at] } else { 0.0 })
  for i, span in reverse network.spans {
    if span.parent is some(parent) { through[parent] += through[i] }
  }

  var lost = List<F64>(), expected = List.filled(flows.size, 0.0)
  for i, span in network.spans {
    tube = catalog.tubes[span.tube]
    before = if span.parent is some(parent) { lost[parent] } else { 0.0 }
    lost.push(before + loss_at(tube, through[i]) * F64(span.length_cm) / 10_000.0)
    if span.outlet is some(at)
        and tube.outlets is some(outlets)
        and network.full_level_mm is some(level) {
      head = F64(level - network.outlets[at].ground_mm) / 1000.0 - lost[i]
      expected[at] = outlets.flow.at(max(head, 0.0)).value
    }
  }

  for at, flow in flows { expect (flow - expected[at]).abs() < 0.0005 }
}

const ten_per_metre = "drip,2000,0.1,1\ndrip,2000,5,50"

test "one outlet matches the sum done on paper" {
  // The outlet is 10 m along. With q = 10 h and a loss of 0.1 q, 2 m of head gives 10 L/h.
  catalog = Tables { friction: "pipe,1,1\ndrip,100,100", outlets: ten_per_metre }.catalog()
  solution = solved(one_row(10, 0, 1), catalog)
  expect solution.flows.size == 1 and (solution.flows[0] - 10.0).abs() < 0.000_01
  expect solution.doubts.caveat is none
}

test "flow falls along a level row, and grows down a slope" {
  level = solved(one_row(40, 0)).flows
  expect level.reversed().is_sorted() and level[0] > level[level.size - 1] > 0.8
  expect solved(one_row(20, -2)).flows.is_sorted()
}

test "closing a valve stops its row, and gives the others more" {
  (design, catalog) = (terraces(2, 30, 0), Catalog.sample())
  flows = solve(Network(design, catalog), catalog, [true, false, true], :full)?.flows
    else panic("unsettled")
  network = Network(design, catalog)
  both = solved(design).flows
  for at, outlet in network.outlets {
    expect if outlet.valve == 1 { flows[at] == 0.0 } else { flows[at] > both[at] }
  }
}

test "a head or a flow past the end of its table is reported" {
  expect solved(one_row(10, -9)).doubts.caveat == :beyond_tables
  expect solved(one_row(10, -7)).doubts.caveat is none
  narrow = Tables { friction: "pipe,1,1\ndrip,5,5", outlets: ten_per_metre }
  expect solved(one_row(10, 0, 1), narrow.catalog()).doubts.caveat == :beyond_tables
}

test "a row that's far too long settles, uphill or down" {
  expect_consistent(one_row(300, each(-20, -1, 0, 1.5, 5), thin_drip), Catalog.sample())
}

test "the flows agree with the tables on any layout" (doodle: Doodle) {
  expect_consistent(doodle.design(), Catalog.sample())
}

type Rise = Int where 1 <= it <= 200

// Steep steps and flat stretches are what make Newton's method go round in circles.
test "the flows agree with tables of any shape" (
  friction: [(Rise, Rise); 3],
  outlets: [(Rise, u8); 3],
  rise: i8,
) {
  var friction_rows = "pipe,1,1\n", outlet_rows = "", sums = [0; 4]
  for i in 0..3 {
    sums = [
      sums[0] + friction[i].0,
      sums[1] + friction[i].1,
      sums[2] + outlets[i].0,
      sums[3] + outlets[i].1,
    ]
    friction_rows.add("drip,{sums[0]},{F64(sums[1]) / 10.0}\n")
    outlet_rows.add("drip,50,{F64(sums[2]) / 100.0},{F64(sums[3]) / 50.0}\n")
  }

  expect_consistent(
    one_row(30, ground.Metres.units(Int(rise) * 3), 1),
    Tables { friction: friction_rows, outlets: outlet_rows }.catalog(),
  )
}

test "a pressure-compensating outlet settles on a long row" {
  tables = Tables {
    friction: "pipe,1,1\ndrip,50,0.17\ndrip,200,2.3\ndrip,1000,38",
    outlets: "drip,30,0.5,0\ndrip,30,0.6,2\ndrip,30,10,2",
  }

  expect_consistent(one_row(200, each(-2, 0, 1), 1), tables.catalog())
}

test "the solver gives up on tables that no tube could have" {
  (design, catalog) = absurd()
  expect solve(Network(design, catalog), catalog, [true], :full) is none
}

test "a very steep outlet table is still met closely" {
  tables = Tables {
    friction: "pipe,1,1\ndrip,1,1.1\ndrip,2,1.8\ndrip,3,3.9",
    outlets: "drip,50,0.01,3.64\ndrip,50,0.03,3.64",
  }

  expect_consistent(one_row(30, 0, 1), tables.catalog())
}

test "of two equal suctions, the northern is the worse, though it's further east" {
  north = Suction { head: -0.1, place: Place { x: 500, y: 0 } }
  south = Suction { head: -0.1, place: Place { x: 0, y: 500 } }
  expect north.rank() < south.rank() and Suction { ..south, head: -0.2 }.rank() < north.rank()
}
