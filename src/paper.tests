// A field worked out slowly on paper, from the rules in README.md and NOTES.md, for other tests to
// compare with. Of the program's own arithmetic, it borrows only the height of the ground, and each
// outlet's flow.
import ./catalog { Catalog, Tube, TubeId }
import ./design { Design, Level, Settings }
import ./flow
import ./grid { Place, Point }
import ./ground { Ground }
import ./network { Network }

// A whole metre or an outlet, and the tube that leads to it from the stop before.
pub data Stop { place: Place, ground_mm: Int, tube: TubeId, length_cm: Int }

// An outlet. `valves` has those between it and the tank, and is none if it isn't joined to the
// tank. `way` has the stops from where the walk began, and ends with the outlet's own.
pub data Emitter {
  place: Place,
  ground_mm: Int,
  valves: List<Point>?,
  is_above_water: Bool,
  is_cut_off: Bool,
  way: List<Stop>,
}

// A walk along the tubes, and what it has passed. `row_cm` is how far it is along a row of `tube`.
data Trail {
  points: List<Point>,
  is_joined: Bool,
  is_cut_off: Bool,
  tube: TubeId?,
  row_cm: Int,
  way: List<Stop> = [],
}

pub fn water_level_mm(design: Design) -> Int? {
  tank = try design.tank
  Ground(design.survey).height_mm(Place { x: tank.x * 100, y: tank.y * 100 })
    + design.settings.stand.units * 10
    + design.settings.water_depth.units * 10
}

// Returns the same field, with a tank that's kept topped up to this level.
pub fn held_at(design: Design, level: Level) -> Design {
  settings = design.settings
  water_depth = if level == :low {
    settings.water_depth - settings.fall
  } else {
    settings.water_depth
  }

  Design { ..design, settings: Settings { ..settings, water_depth, fall: 0 } }
}

// Walks out from the tank, and along each loose piece from its first end in reading order.
pub fn emitters(design: Design, catalog: Catalog = Catalog.sample()) -> List<Emitter> {
  var found = List<Emitter>(), visited = Set<Point>()
  points = design.pipework.nodes.keys().sorted_by(point => (point.y, point.x))
  ends = points.filter(point => neighbors(design, point).size == 1)
  for start in points.filter(point => design.tank == point) + ends {
    if visited.has(start) { continue }
    is_joined = design.tank == start
    var trails: List<Trail> = [
      Trail { points: [start], is_joined, is_cut_off: false, tube: none, row_cm: 0 },
    ]
    while trails.pop() is some(trail) {
      here = trail.points[trail.points.size - 1]
      visited.add(here)
      onward = neighbors(design, here).filter(((next, _)) => not trail.points.has(next))
      for (next, tube) in onward {
        var longer = copy trail
        if onward.size > 1 or trail.tube != tube { (longer.tube, longer.row_cm) = (tube, 0) }
        found.append(longer.walk_to(next, design, catalog.tubes[tube].outlets?.spacing_cm))
        trails.push(longer)
      }
    }
  }

  found
}

fn neighbors(design: Design, point: Point) -> List<(Point, TubeId)> {
  (node, x, y) = (design.pipework.nodes[point], point.x, point.y)
  arms = [
    (node.north, x, y - 1),
    (node.east, x + 1, y),
    (node.south, x, y + 1),
    (node.west, x - 1, y),
  ]
  arms.filter_map(((tube, to_x, to_y)) => (Point { x: to_x, y: to_y }, try tube))
}

// Goes a centimetre at a time, and returns the outlets that it passes.
fn Trail.walk_to(edit self, next: Point, design: Design, spacing_cm: Int?) -> List<Emitter> {
  (terrain, level) = (Ground(design.survey), water_level_mm(design) else Int.max_value())
  here = @points[@points.size - 1]
  valves = @points.filter(point => design.pipework.nodes[point].has_valve)
  var passed = List<Emitter>()
  for cm in 1..=100 {
    @row_cm += 1
    has_outlet = spacing_cm is some(gap) and @row_cm % gap == (gap + 1) / 2 % gap
    if not has_outlet and cm < 100 { continue }
    place = Place { x: here.x * (100 - cm) + next.x * cm, y: here.y * (100 - cm) + next.y * cm }
    ground_mm = terrain.height_mm(place)
    if ground_mm >= level { @is_cut_off = true }
    length_cm = place.steps_to(@way.last()?.place else here.place())
    @way.push(Stop { place, ground_mm, tube: @tube else panic("it's on a tube"), length_cm })
    if has_outlet {
      passed.push(Emitter {
        place,
        ground_mm,
        valves: if @is_joined { valves } else { none },
        is_above_water: ground_mm > level,
        is_cut_off: @is_cut_off or not @is_joined,
        way: @way,
      })
    }
  }

  @points.push(next)
  passed
}

// Returns the title of each joint's fitting, and the names of the tubes that meet there, in order.
pub fn joints(design: Design, catalog: Catalog = Catalog.sample()) -> List<(Text, List<Text>)> {
  design.pipework.nodes.filter_map((point, node) => {
    arms = neighbors(design, point)
    names = arms.map(((_, tube)) => catalog.tubes[tube].name).sorted()
    is_straight = arms is [(a, _), (b, _)] and (a.x == b.x or a.y == b.y)
    title: Text = match (arms.size, is_straight, node.has_valve) {
      _ if design.tank == point => "Tank outlet with tap"
      (1, _, true) => "End valve"
      (1, _, false) => "End cap"
      (2, true, true) => "Valve"
      (2, true, false) => if names[0] == names[1] { return none } else { "Adapter" }
      (2, false, true) => "Angle valve"
      (2, false, false) => "Elbow"
      (3, _, _) => "Tee"
      else => "Cross"
    }

    (title, names)
  })
}

// Returns the open valves that water can get to from the tank, in reading order.
pub fn fed_valves(design: Design, closed: [Point]) -> List<Point> {
  var reached = design.pipework.nodes.keys().filter(point => design.tank == point), done = 0
  while done < reached.size {
    for (next, _) in neighbors(design, reached[done]) {
      if not closed.has(next) { reached.push_unique(next) }
    }

    done += 1
  }

  design.pipework.valves().filter(valve => reached.has(valve))
}

// Reads the friction table forward, as a person would: the loss per 100 m at this flow.
pub fn loss_at(tube: Tube, flow: F64) -> F64 {
  (top_loss, top_flow) = (tube.capacity.last_x(), tube.capacity.last_y())
  if flow > top_flow { return top_loss * (flow / top_flow).powi(2) }
  var low = 0.0, high = top_loss
  for _ in 0..60 {
    middle = (low + high) / 2.0
    if tube.capacity.at(middle).value < flow { low = middle } else { high = middle }
  }

  low
}

// The rows of a supplier's two files.
pub data Tables { friction: Text, outlets: Text }

pub fn Tables.catalog(self) -> Catalog {
  Catalog.parse(
    "tube,flow_lph,loss_m_per_100m\n{@friction}",
    "tube,spacing_cm,head_m,flow_lph\n{@outlets}",
  )
}

// Returns the numbers in each of a tube's rows, apart from a row of zeros.
pub fn rows(csv: Str, tube: Str) -> List<List<F64>> {
  lines = csv.lines().filter(line => line.starts_with("{tube},") and not line.ends_with(",0,0"))
  lines.map(line => line.split(',').filter_map(cell => cell.to_float()))
}

// An outlet that gives water, and the head at each stop on its way, in metres. `starts_at` has its
// tube's first head in the outlet table, if its own is below that.
pub data Feed { emitter: Emitter, heads: List<F64>, starts_at: F64?, is_beyond_tables: Bool }

pub fn Feed.tube(self) -> TubeId { @emitter.way[@emitter.way.size - 1].tube }

// Returns the outlets that give water with these valves closed, once for each level at which they
// do, or none if the flows don't settle.
pub fn feeds(design: Design, tables: Tables, closed: [Point]) -> List<Feed>? {
  full = try feeds_when_full(design, tables, closed)
  if design.settings.fall == 0 { return full }
  full + try feeds_when_full(held_at(design, :low), tables, closed)
}

fn feeds_when_full(design: Design, tables: Tables, closed: [Point]) -> List<Feed>? {
  catalog = tables.catalog()
  level = water_level_mm(design) else return []
  network = Network(design, catalog)
  is_supplied = List.filled_by(network.valves.size, valve => {
    not network.route(valve).any(id => network.valves[id].at is some(at) and closed.has(at))
  })

  flows = (try flow.solve(network, catalog, is_supplied, :full)).flows
  given = Map.of(List.filled_by(flows.size, i => i), i => (network.outlets[i].place, flows[i]))
  wet = emitters(design, catalog).filter(emitter => given[emitter.place] > 0.0)
  var through = Map<Stop, F64>()
  for emitter in wet {
    for stop in emitter.way { through.get_or_insert(stop, 0.0) += given[emitter.place] }
  }

  losses = Map.of_pairs(through.map((stop, litres) => {
    (stop, loss_at(catalog.tubes[stop.tube], litres) * F64(stop.length_cm) / 10_000.0)
  }))

  listed_flows = catalog.tubes.map(tube => rows(tables.friction, tube.name).map(row => row[0]))
  listed_heads = catalog.tubes.map(tube => rows(tables.outlets, tube.name).map(row => row[1]))
  wet.map(emitter => {
    var lost = 0.0, heads = List<F64>()
    for stop in emitter.way {
      lost += losses[stop]
      heads.push(F64(level - stop.ground_mm) / 1000.0 - lost)
    }

    (head, listed) = (heads[heads.size - 1], listed_heads[emitter.way[heads.size - 1].tube])
    is_below = listed.all(row => head < row)
    is_beyond_tables = is_below
      or listed.all(row => head > row)
      or emitter.way.any(stop => listed_flows[stop.tube].all(row => through[stop] > row))
    Feed { emitter, heads, starts_at: if is_below { listed[0] } else { none }, is_beyond_tables }
  })
}

// Returns the head in micrometres, and how far south and east it is, for each stop that siphons.
pub fn Feed.siphons(self) -> List<(Int, Int, Int)> {
  var found = List<(Int, Int, Int)>()
  for i, stop in @emitter.way {
    head = (@heads[i] * 1e6).round().to_int() else panic("heads are bounded")
    if head < 0 { found.push((head, stop.place.y, stop.place.x)) }
  }

  found
}

// Whether two sides that share no corner of the outline have a place in common.
pub fn is_tangled(corners: [Point]) -> Bool {
  count = corners.size
  for i in 0..count {
    for j in 0..count {
      ends = [i, (i + 1) % count, j, (j + 1) % count]
      if Set.of(ends).size < 4 { continue }
      if share_a_place(corners[ends[0]], corners[ends[1]], corners[ends[2]], corners[ends[3]]) {
        return true
      }
    }
  }

  false
}

// Finds how far along a to b, and c to d, their lines meet. Parallel sides can only overlap at a
// point of the grid.
fn share_a_place(a: Point, b: Point, c: Point, d: Point) -> Bool {
  whole = (b.x - a.x) * (d.y - c.y) - (b.y - a.y) * (d.x - c.x)
  if whole == 0 {
    return grid_points(a, b).any(point => grid_points(c, d).has(point))
  }

  first = (c.x - a.x) * (d.y - c.y) - (c.y - a.y) * (d.x - c.x)
  second = (c.x - a.x) * (b.y - a.y) - (c.y - a.y) * (b.x - a.x)
  [first, second].all(part => 0.0 <= F64(part) / F64(whole) <= 1.0)
}

fn grid_points(a: Point, b: Point) -> List<Point> {
  if a == b { return [a] }
  hops = Int(b.x - a.x).gcd(b.y - a.y)
  List.filled_by(hops + 1, i => Point {
    x: a.x + (b.x - a.x) / hops * i,
    y: a.y + (b.y - a.y) / hops * i,
  })
}
