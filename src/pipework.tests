import ./samples { Step, apply, at, drip, lay, links, pipe }

test "a tube that would close a loop is refused whole" {
  var work = Pipework()
  lay(edit work, at(0, 0), :south, 2, pipe)
  for y in [0, 2] { lay(edit work, at(0, y), :east, 5, drip) }
  before = copy work
  expect lay(edit work, at(3, -4), :south, 9, pipe) fails :closes_loop
  expect work == before
}

test "drawing over a tube replaces it" {
  var work = Pipework()
  lay(edit work, at(0, 0), :east, 3, pipe)
  lay(edit work, at(3, 0), :west, 2, drip)
  expect work.nodes[at(1, 0)] == Node { west: pipe, east: drip }
}

test "a valve needs a pipe that doesn't branch there, and goes when the pipe does" {
  var work = Pipework()
  expect work.add_valve(at(0, 0)) fails :valve_off_pipe
  lay(edit work, at(0, 0), :south, 3, pipe)
  lay(edit work, at(0, 2), :east, 3, drip)
  expect work.add_valve(at(0, 2)) fails :valve_at_branch
  work.add_valve(at(0, 1))
  expect lay(edit work, at(0, 1), :east, 3, drip) fails :valve_at_branch
  work.erase(links(at(0, 0), :south, 2))
  expect work.valves().is_empty()
}

expect [0, 25, 26, 701, 702].map(i => valve_name(i)) == ["A", "Z", "AA", "ZZ", "AAA"]

test "both ends of a link always agree, and a refusal changes nothing" (steps: List<Step>) {
  var work = Pipework()
  for step in steps {
    before = copy work
    if not apply(edit work, step) { expect work == before }
  }

  for point, node in work.nodes {
    expect 1 <= node.directions().size <= if node.has_valve { 2 } else { 4 }
    for direction in node.directions() {
      neighbor = work.nodes[Link { from: point, direction }.to()]
      expect neighbor.arm(direction.opposite()) == node.arm(direction)
    }
  }
}
