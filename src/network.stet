// Follows the pipework from the tank, to find the rows, their outlets, and what feeds each one.
import ./catalog { Catalog, Spacing, TubeId }
import ./design { Design, Level }
import ./grid { Direction, Link, Place, Point }
import ./ground { Ground }
import ./pipework { valve_name }

// A position in `Network.valves`. The tank's own tap counts as the first valve.
pub type ValveId = Size
pub const tap: ValveId = 0

// `upstream` is the valve before this one. The tap has none, and nor has a valve that isn't joined
// to the tank.
pub data Valve { name: Text, at: Point?, upstream: ValveId? = none }

pub data Outlet {
  place: Place,
  ground_mm: Int,
  // The last valve on the way here, or none if the outlet isn't joined to the tank.
  valve: ValveId?,
  // The highest ground on the way here. Water passes any crest that's below its level.
  crest_mm: Int,
}

// A stretch of drip line with no branch. Its outlets are `first..end` of `Network.outlets`.
pub data Row { start: Link, last: Link, tube: TubeId, metres: Int, first: Size, end: Size }

// A piece of tube that a full tank's water can reach, which ends at a point of the grid or at an
// outlet. It comes after its `parent`, which is none if it starts at the tank. `place` and
// `ground_mm` are its end's, and `crest_mm` is the highest ground as far as that.
pub data Span {
  parent: Size?,
  tube: TubeId,
  length_cm: Int,
  valve: ValveId,
  outlet: Size?,
  place: Place,
  ground_mm: Int,
  crest_mm: Int,
}

pub data Network {
  full_level_mm: Int?,
  low_level_mm: Int?,
  valves: List<Valve>,
  outlets: List<Outlet> = [],
  // In reading order, which gives them their numbers.
  rows: List<Row> = [],
  spans: List<Span> = [],
}

// Where a walk has got to, and what it has passed.
data Front {
  at: Point,
  came_by: Direction? = none,
  valve: ValveId? = none,
  span: Size? = none,
  crest_mm: Int = Int.min_value(),
  // The row that ends here, if one does.
  row: Size? = none,
}

type Walk {
  design: read Design,
  catalog: read Catalog,
  ground: Ground,
  network: Network,
  seen: Set<Point>,
}
  claim every outlet in @network.outlets { is_on_drip_line(outlet.place, @design, @catalog) }
  claim every outlet in @network.outlets { outlet.ground_mm == @ground.height_mm(outlet.place) }
  claim every row in @network.rows { row.first <= row.end <= @network.outlets.size }

// Whether the place is on this metre of the grid, including its ends.
spec fn is_on(place: Place, link: Link) -> Bool {
  (east, south) = (place.x - link.from.x * 100, place.y - link.from.y * 100)
  match link.direction {
    :north => east == 0 and -100 <= south <= 0
    :east => south == 0 and 0 <= east <= 100
    :south => east == 0 and 0 <= south <= 100
    :west => south == 0 and -100 <= east <= 0
  }
}

spec fn has_drip_line(link: Link, design: Design, catalog: Catalog) -> Bool {
  design.pipework.nodes.get(link.from) is some(node)
    and node.arm(link.direction) is some(id)
    and catalog.tubes.get(id) is some(tube)
    and tube.outlets is not none
}

spec fn is_on_drip_line(place: Place, design: Design, catalog: Catalog) -> Bool {
  any link: Link { has_drip_line(link, design, catalog) and is_on(place, link) }
}

pub spec fn has_rows_for_all(network: Network) -> Bool {
  every outlet in 0..network.outlets.size {
    any row in network.rows { row.first <= outlet < row.end }
  }
}

pub fn Network.new(design: Design, catalog: Catalog) -> Network {
  claim every level: Level { result.water_level_mm(level) == design.water_level_mm(level) }

  // Every outlet is on a drip line that was drawn, at the height of the ground there.
  claim every outlet in result.outlets { is_on_drip_line(outlet.place, design, catalog) }
  claim every outlet in result.outlets {
    outlet.ground_mm == Ground(design.survey).height_mm(outlet.place)
  }

  // Every outlet is in a row, by which it can be named.
  claim has_rows_for_all(result)

  var valves: List<Valve> = [Valve { name: "tap", at: design.tank }]
  for index, at in design.pipework.valves() { valves.push(Valve { name: valve_name(index), at }) }
  network = Network {
    full_level_mm: design.water_level_mm(:full),
    low_level_mm: design.water_level_mm(:low),
    valves,
  }

  var walk = Walk { design, catalog, ground: Ground(design.survey), network, seen: Set() }
  if design.tank is some(at) and design.pipework.nodes.has(at) {
    walk.spread(Front { at, valve: tap })
  }

  // Lines that aren't joined to the tank have outlets too, which will stay dry.
  ends = design.pipework.nodes.filter_map((at, node) => if node.directions().size == 1 {
    at
  } else {
    none
  })

  for at in ends.sorted_by(at => (at.y, at.x)) {
    if not walk.seen.has(at) { walk.spread(Front { at }) }
  }

  walk.network.rows.sort_by(row => (row.start.to().y, row.start.to().x))
  take walk.network
}

// Each valve is followed by the one upstream of it, as far as one that has none.
pub spec fn is_route(ids: [ValveId], valves: [Valve]) -> Bool {
  ids.size > 0 and every i, id in ids {
    valves.get(id) is some(valve) and valve.upstream == ids.get(i + 1)
  }
}

// Returns the valve and all those between it and the tank.
pub fn Network.route(self, valve: ValveId) -> List<ValveId> {
  claim is_route(result, @valves) and result[0] == valve

  var route: List<ValveId> = [valve], current = valve
  while @valves[current].upstream is some(before) {
    invariant route.size > 0 and route[0] == valve and route[route.size - 1] == current

    route.push(before)
    current = before
  }

  route
}

pub fn Network.water_level_mm(self, level: Level) -> Int? {
  match level {
    :full => @full_level_mm
    :low => @low_level_mm
  }
}

// Whether the outlet, or the tube on the way to it, is at or above the water level.
pub fn Network.is_too_high(self, outlet: Outlet, level: Level) -> Bool {
  @water_level_mm(level) is some(surface) and max(outlet.crest_mm, outlet.ground_mm) >= surface
}

// Whether the row has a valve with its own outlets on both sides.
pub fn Network.is_split_by_valve(self, row: Size) -> Bool {
  outlets = @outlets[@rows[row].first..@rows[row].end]
  outlets.any(outlet => outlet.valve != outlets[0].valve)
}

// Returns the positions of the rows that have such an outlet.
pub fn Network.rows_where(self, is_wanted: fn(Size) -> Bool) -> List<Size> {
  claim every index, row in @rows {
    result.has(index) == any outlet in row.first..row.end { is_wanted(outlet) }
  }

  var found = List<Size>()
  for index, row in @rows {
    for outlet in row.first..row.end {
      if is_wanted(outlet) {
        found.push(index)
        break
      }
    }
  }

  found
}

// Goes depth first, which keeps each row's outlets together.
fn Walk.spread(edit self, start: Front) {
  claim if has_rows_for_all(old @network) { has_rows_for_all(@network) }

  var pending = @leave(start)
  while pending.pop() is some((from, direction)) { pending.append(@leave(@cross(from, direction))) }
}

// Returns the ways on from a point.
fn Walk.leave(edit self, arrival: Front) -> List<(Front, Direction)> {
  @seen.add(arrival.at)
  node = @design.pipework.nodes[arrival.at]
  var front = arrival
  if node.has_valve and front.valve is not none {
    id = @network.valves.find_where(valve => valve.at == front.at)
      else panic("all valves are listed")
    @network.valves[id].upstream = front.valve
    front.valve = id
  }

  ways = node.directions().filter(direction => direction.opposite() != front.came_by)
  if ways.size > 1 { front.row = none }
  ways.map(direction => (front, direction))
}

// Follows a metre of tube, past any outlets on it.
fn Walk.cross(edit self, from: Front, direction: Direction) -> Front {
  claim if has_rows_for_all(old @network) { has_rows_for_all(@network) }

  link = Link { from: from.at, direction }
  tube = @design.pipework.nodes[from.at].arm(direction) else panic("it's one of the node's arms")
  var front = Front { ..from, at: link.to(), came_by: direction, row: none }, done_cm = 0
  if @catalog.tubes[tube].outlets is some(outlets) {
    index = @row_for(from, link, tube)
    for offset in outlet_offsets(@network.rows[index].metres, outlets.spacing_cm) {
      @advance(edit front, link, tube, (done_cm, offset), has_outlet: true)
      done_cm = offset
    }

    edit row = @network.rows[index]
    row = Row { ..row, last: link, metres: row.metres + 1, end: @network.outlets.size }
    front.row = index
  }

  if done_cm < 100 {
    @advance(edit front, link, tube, (done_cm, 100), has_outlet: false)
  }

  front
}

fn Walk.row_for(edit self, from: Front, link: Link, tube: TubeId) -> Size {
  if from.row is some(index) and @network.rows[index].tube == tube { return index }
  first = @network.outlets.size
  @network.rows.push(Row { start: link, last: link, tube, metres: 0, first, end: first })
  @network.rows.size - 1
}

// Returns how far into this metre of a row its outlets are, from 1 to 100 cm. A row's first outlet
// is half a spacing from its start.
fn outlet_offsets(metre: Int, spacing_cm: Spacing) -> List<Int> {
  claim every offset in result { 1 <= offset <= 100 }

  first = (spacing_cm.ceil_div(2) - metre * 100 - 1).floor_mod(spacing_cm) + 1
  var offsets = List<Int>()
  for offset in first..=100 by spacing_cm { offsets.push(offset) }
  offsets
}

fn Walk.advance(
  edit self,
  edit front: Front,
  link: Link,
  tube: TubeId,
  stretch_cm: (Int, Int),
  has_outlet: Bool,
) {
  proved require if has_outlet {
    has_drip_line(link, @design, @catalog) and 0 <= stretch_cm.1 <= 100
  }

  (from_cm, to_cm) = stretch_cm
  place = Place {
    x: link.from.x * 100 + link.direction.dx * to_cm,
    y: link.from.y * 100 + link.direction.dy * to_cm,
  }

  ground_mm = @ground.height_mm(place)
  outlet: Size? = if has_outlet { @network.outlets.size } else { none }
  if has_outlet {
    @network.outlets.push(Outlet { place, ground_mm, valve: front.valve, crest_mm: front.crest_mm })
  }

  front.crest_mm = max(front.crest_mm, ground_mm)
  if front.valve is some(valve)
      and @network.full_level_mm is some(surface)
      and front.crest_mm < surface {
    @network.spans.push(Span {
      parent: front.span,
      tube,
      length_cm: to_cm - from_cm,
      valve,
      outlet,
      place,
      ground_mm,
      crest_mm: front.crest_mm,
    })

    front.span = @network.spans.size - 1
  }
}
