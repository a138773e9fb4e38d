import ./grid { Direction }
import ./samples { Near, Step, apply, at, drip, lay, pipe, wide_pipe }

test "each kind of joint gets its own fitting" {
  var work = Pipework()
  lay(edit work, at(0, 0), :east, 4, wide_pipe)
  lay(edit work, at(4, 0), :south, 2, wide_pipe)
  lay(edit work, at(4, 2), :south, 4, pipe)
  lay(edit work, at(4, 3), :east, 5, drip)
  lay(edit work, at(1, 4), :east, 8, drip)
  lay(edit work, at(4, 5), :west, 3, drip)
  work.add_valve(at(2, 0))
  work.add_valve(at(4, 6))
  expect fittings(work, at(0, 0)) == Map.of_pairs([
    (Fitting { kind: :tank_outlet, tubes: [wide_pipe] }, 1),
    (Fitting { kind: :valve, tubes: [wide_pipe, wide_pipe] }, 1),
    (Fitting { kind: :elbow, tubes: [wide_pipe, wide_pipe] }, 1),
    (Fitting { kind: :adapter, tubes: [pipe, wide_pipe] }, 1),
    (Fitting { kind: :tee, tubes: [pipe, pipe, drip] }, 2),
    (Fitting { kind: :cross, tubes: [pipe, pipe, drip, drip] }, 1),
    (Fitting { kind: :end_cap, tubes: [drip] }, 4),
    (Fitting { kind: :end_valve, tubes: [pipe] }, 1),
  ])
  expect lengths(work) == Map.of_pairs([(wide_pipe, 6), (pipe, 4), (drip, 16)])
}

test "a valve at a corner is one fitting" {
  corner = Node { north: pipe, east: drip, has_valve: true }
  expect fitting(corner, false) == Fitting { kind: :angle_valve, tubes: [pipe, drip] }
}

test "turning or mirroring a joint doesn't change its fitting" (node: Node) {
  turned = Node { ..node, north: node.west, east: node.north, south: node.east, west: node.south }
  expect fitting(turned, false) == fitting(node, false)
  expect fitting(Node { ..node, east: node.west, west: node.east }, false) == fitting(node, false)
}

// The model draws on squared paper, with two squares to the metre, and then looks at each point.
test "the kit matches a count of the joints on paper" (steps: List<Step>, tank: (Near, Near)) {
  var work = Pipework(), paper = Map<(Int, Int), Int>(), valves = Set<(Int, Int)>()
  for step in steps {
    if not apply(edit work, step) { continue }
    match step {
      :lay(x, y, way, metres, tube) => for i in 0..metres { paper[square(x, y, way, i)] = tube }
      :erase(x, y, way, metres) => for i in 0..metres {
        _ = paper.swap_remove(square(x, y, way, i))
      }
      :valve(x, y) => valves.add((x, y))
    }

    valves.retain(((x, y)) => Direction.all.any(way => paper.has(square(x, y, way, 0))))
  }

  var joints = 0
  for x in -5..=10 {
    for y in -5..=10 {
      around = Direction.all.map(way => paper.get(square(x, y, way, 0)))
      drawn = around.count(tube => tube is not none)
      is_plain = drawn == 2 and around[0] == around[2] and around[1] == around[3]
      if drawn > 0 and (not is_plain or valves.has((x, y)) or tank == (x, y)) { joints += 1 }
    }
  }

  expect fittings(work, at(tank.0, tank.1)).values().sum() == joints
  expect lengths(work).values().sum() == paper.size
}

fn square(x: Int, y: Int, way: Direction, metre: Int) -> (Int, Int) {
  (2 * x + way.dx * (2 * metre + 1), 2 * y + way.dy * (2 * metre + 1))
}
