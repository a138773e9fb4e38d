// A field worked out slowly on paper, from the rules in NOTES.md, for other tests to compare with.
// Of the program's own arithmetic, it borrows only the height of the ground.
import ./catalog { Catalog, TubeId }
import ./design { Design }
import ./grid { Place, Point }
import ./ground { Ground }

// An outlet. `valves` has those between it and the tank, and is none if it isn't joined to the
// tank.
pub data Emitter {
  place: Place,
  ground_mm: Int,
  valves: List<Point>?,
  is_above_water: Bool,
  is_cut_off: Bool,
}

// A walk along the tubes, and what it has passed. `row_cm` is how far it is along a row of `tube`.
data Trail { points: List<Point>, is_joined: Bool, is_cut_off: Bool, tube: TubeId?, row_cm: Int }

pub fn water_level_mm(design: Design) -> Int? {
  tank = try design.tank
  Ground(design.survey).height_mm(Place { x: tank.x * 100, y: tank.y * 100 })
    + design.settings.stand.units * 10
    + design.settings.water_depth.units * 10
}

// Walks out from the tank, and along each loose piece from its first end in reading order.
pub fn emitters(design: Design, catalog: Catalog = Catalog.sample()) -> List<Emitter> {
  var found = List<Emitter>(), visited = Set<Point>()
  points = design.pipework.nodes.keys().sorted_by(point => (point.y, point.x))
  ends = points.filter(point => neighbors(design, point).size == 1)
  for start in points.filter(point => design.tank == point) + ends {
    if visited.has(start) { continue }
    is_joined = design.tank == start
    var trails: List<Trail> = [
      Trail { points: [start], is_joined, is_cut_off: false, tube: none, row_cm: 0 },
    ]
    while trails.pop() is some(trail) {
      here = trail.points[trail.points.size - 1]
      visited.add(here)
      onward = neighbors(design, here).filter(((next, _)) => not trail.points.has(next))
      for (next, tube) in onward {
        var longer = copy trail
        if onward.size > 1 or trail.tube != tube { (longer.tube, longer.row_cm) = (tube, 0) }
        found.append(longer.walk_to(next, design, catalog.tubes[tube].outlets?.spacing_cm))
        trails.push(longer)
      }
    }
  }

  found
}

fn neighbors(design: Design, point: Point) -> List<(Point, TubeId)> {
  (node, x, y) = (design.pipework.nodes[point], point.x, point.y)
  arms = [
    (node.north, x, y - 1),
    (node.east, x + 1, y),
    (node.south, x, y + 1),
    (node.west, x - 1, y),
  ]
  arms.filter_map(((tube, to_x, to_y)) => (Point { x: to_x, y: to_y }, try tube))
}

// Goes a centimetre at a time, and returns the outlets that it passes.
fn Trail.walk_to(edit self, next: Point, design: Design, spacing_cm: Int?) -> List<Emitter> {
  (terrain, level) = (Ground(design.survey), water_level_mm(design) else Int.max_value())
  here = @points[@points.size - 1]
  valves = @points.filter(point => design.pipework.nodes[point].has_valve)
  var passed = List<Emitter>()
  for cm in 1..=100 {
    @row_cm += 1
    has_outlet = spacing_cm is some(gap) and @row_cm % gap == (gap + 1) / 2 % gap
    if not has_outlet and cm < 100 { continue }
    place = Place { x: here.x * (100 - cm) + next.x * cm, y: here.y * (100 - cm) + next.y * cm }
    ground_mm = terrain.height_mm(place)
    if ground_mm >= level { @is_cut_off = true }
    if has_outlet {
      passed.push(Emitter {
        place,
        ground_mm,
        valves: if @is_joined { valves } else { none },
        is_above_water: ground_mm > level,
        is_cut_off: @is_cut_off or not @is_joined,
      })
    }
  }

  @points.push(next)
  passed
}

// Returns the title of each joint's fitting, and the names of the tubes that meet there, in order.
pub fn joints(design: Design, catalog: Catalog = Catalog.sample()) -> List<(Text, List<Text>)> {
  design.pipework.nodes.filter_map((point, node) => {
    arms = neighbors(design, point)
    names = arms.map(((_, tube)) => catalog.tubes[tube].name).sorted()
    is_straight = arms is [(a, _), (b, _)] and (a.x == b.x or a.y == b.y)
    title: Text = match (arms.size, is_straight, node.has_valve) {
      _ if design.tank == point => "Tank outlet with tap"
      (1, _, true) => "End valve"
      (1, _, false) => "End cap"
      (2, true, true) => "Valve"
      (2, true, false) => if names[0] == names[1] { return none } else { "Adapter" }
      (2, false, true) => "Angle valve"
      (2, false, false) => "Elbow"
      (3, _, _) => "Tee"
      else => "Cross"
    }

    (title, names)
  })
}

// Returns the open valves that water can get to from the tank, in reading order.
pub fn fed_valves(design: Design, closed: [Point]) -> List<Point> {
  var reached = design.pipework.nodes.keys().filter(point => design.tank == point), done = 0
  while done < reached.size {
    for (next, _) in neighbors(design, reached[done]) {
      if not closed.has(next) { reached.push_unique(next) }
    }

    done += 1
  }

  design.pipework.valves().filter(valve => reached.has(valve))
}
