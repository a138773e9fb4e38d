// The pipes, drip lines and valves that have been drawn. Tubes that meet at a point are joined
// there.
import ./catalog { TubeId }
import ./grid { Direction, Link, Point }

// A point on the pipework, with the tube that leaves it in each direction.
pub data Node {
  north: TubeId? = none,
  east: TubeId? = none,
  south: TubeId? = none,
  west: TubeId? = none,
  has_valve: Bool = false,
}

pub fn Node.arm(self, direction: Direction) -> TubeId? {
  match direction {
    :north => @north
    :east => @east
    :south => @south
    :west => @west
  }
}

pub fn Node.directions(self) -> List<Direction> {
  Direction.all.filter(direction => @arm(direction) is not none)
}

fn Node.set_arm(edit self, direction: Direction, tube: TubeId?) {
  match direction {
    :north => @north = tube
    :east => @east = tube
    :south => @south = tube
    :west => @west = tube
  }
}

// Each metre of tube is an arm of the nodes at both its ends, and every node has an arm. There are
// no loops, so water has only one way to reach an outlet.
pub type Pipework { pub readonly nodes: Map<Point, Node> = Map() }

pub table Refusal | message: Str {
  closes_loop     | "That would close a loop. Tubes join wherever they meet."
  valve_at_branch | "A valve can't be where pipes branch."
  valve_off_pipe  | "A valve has to be on a pipe."
  valve_at_tank   | "A valve can't be under the tank, which has its own tap."
}

pub fn Pipework.new() -> Pipework { Pipework {} }

// Replaces any tube that's already on these links. Nothing changes if it's refused.
pub fn Pipework.lay(edit self, lengths: [(Link, TubeId)]) {
  var changed = copy self
  for (link, tube) in lengths { changed.set_link(link, tube) }
  if changed.has_loop() { fail Refusal.closes_loop }
  if changed.nodes.any((_, node) => node.has_valve and node.directions().size > 2) {
    fail Refusal.valve_at_branch
  }

  self = changed
}

// A valve goes with the last tube that it was on.
pub fn Pipework.erase(edit self, links: [Link]) {
  for link in links { @set_link(link, none) }
  @nodes.retain((_, node) => not node.directions().is_empty())
}

pub fn Pipework.add_valve(edit self, at: Point) {
  edit node = @nodes.get(at) else fail Refusal.valve_off_pipe
  if node.directions().size > 2 { fail Refusal.valve_at_branch }
  node.has_valve = true
}

pub fn Pipework.remove_valve(edit self, at: Point) {
  if edit @nodes.get(at) is some(node) { node.has_valve = false }
}

pub fn Pipework.has_valve(self, at: Point) -> Bool {
  @nodes.get(at) is some(node) and node.has_valve
}

// Returns the valves in reading order, which gives them their letters.
pub fn Pipework.valves(self) -> List<Point> {
  valves = @nodes.filter_map((point, node) => if node.has_valve { point } else { none })
  valves.sorted_by(point => (point.y, point.x))
}

// Returns A to Z, then AA, AB and so on.
pub fn valve_name(index: Size) -> Text {
  letter = Char(u8(65 + index % 26))
  if index < 26 { "{letter}" } else { "{valve_name(index / 26 - 1)}{letter}" }
}

fn Pipework.set_link(edit self, link: Link, tube: TubeId?) {
  @nodes.get_or_insert(link.from, Node {}).set_arm(link.direction, tube)
  @nodes.get_or_insert(link.to(), Node {}).set_arm(link.direction.opposite(), tube)
}

// Walks each connected piece without turning back. Only a loop leads to a point a second time.
fn Pipework.has_loop(self) -> Bool {
  var seen = Set<Point>()
  for start, _ in @nodes {
    if seen.has(start) { continue }
    var pending: List<(Point, Direction?)> = [(start, none)]
    while pending.pop() is some((point, back)) {
      if seen.has(point) { return true }
      seen.add(point)
      for direction in @nodes[point].directions() {
        if direction != back {
          pending.push((Link { from: point, direction }.to(), direction.opposite()))
        }
      }
    }
  }

  false
}
