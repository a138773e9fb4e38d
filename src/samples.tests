// Drawings for the other tests to use.
import ./catalog { Catalog, TubeId }
import ./design { Design, Litres, Percent, Settings, TimerStep }
import ./grid { Direction, Link, Point }
import ./ground { Height, Metres, Survey }
import ./paper { Tables }
import ./pipework { Pipework }
import ./saved

// Tubes in the sample tables.
pub const pipe: TubeId = 0
pub const wide_pipe: TubeId = 1
pub const widest_pipe: TubeId = 2
pub const thin_pipe: TubeId = 3
pub const drip: TubeId = 4
pub const sparse_drip: TubeId = 5
pub const thin_drip: TubeId = 6

pub fn at(x: Int, y: Int) -> Point { Point { x, y } }

pub fn links(from: Point, direction: Direction, metres: Size) -> List<Link> {
  List.filled_by(metres, i => Link {
    from: at(from.x + direction.dx * i, from.y + direction.dy * i),
    direction,
  })
}

pub fn lay(edit work: Pipework, from: Point, direction: Direction, metres: Size, tube: TubeId) {
  work.lay(links(from, direction, metres).map(link => (link, tube)))
}

// The sheet is small, so that steps often meet.
pub type Near = Int where 0 <= it <= 5
pub type SampleTube = Int where 0 <= it <= 6

pub type Step =
  | lay(Near, Near, Direction, Near, SampleTube)
  | erase(Near, Near, Direction, Near)
  | valve(Near, Near)

// Returns false if the step was refused.
pub fn apply(edit work: Pipework, step: Step) -> Bool {
  match step {
    :lay(x, y, direction, metres, tube) => lay(
      edit work,
      at(x, y),
      direction,
      metres,
      tube,
    ) catch _ {
      return false
    }
    :erase(x, y, direction, metres) => work.erase(links(at(x, y), direction, metres))
    :valve(x, y) => work.add_valve(at(x, y)) catch _ { return false }
  }

  true
}

// A tank at (0, 0), with one row that runs east from it. The ground rises evenly to the row's end.
pub fn one_row(metres: Size, rise: Height, tube: TubeId = drip) -> Design {
  var design = Design {
    tank: at(0, 0),
    survey: Map.of_pairs([(at(0, 0), 0), (at(metres, 0), rise)]),
  }

  lay(edit design.pipework, at(0, 0), :east, metres, tube)
  design
}

// A main runs south from a tank at (0, 0). Every 2 m, a valve at x = 1 feeds a row that runs east.
pub fn terraces(count: Size, metres: Size, drop_each: Height) -> Design {
  var design = Design {
    tank: at(0, 0),
    survey: Map.of_pairs([(at(0, 0), 0), (at(0, 2), -drop_each)]),
  }

  lay(edit design.pipework, at(0, 0), :south, 2 * count, pipe)
  for terrace in 1..=count {
    lay(edit design.pipework, at(0, 2 * terrace), :east, 1, pipe)
    lay(edit design.pipework, at(1, 2 * terrace), :east, metres, drip)
    design.add_valve(at(1, 2 * terrace))
  }

  design
}

pub fn heights(spots: [(Int, Int, Height)]) -> Survey {
  Map.of(spots, ((x, y, height)) => (at(x, y), height))
}

// A main runs south over a crest that's 10 cm under the water level, and down to four rows.
pub fn over_a_crest(main: TubeId = thin_pipe) -> Design {
  var design = Design {
    tank: at(0, 0),
    survey: heights([(0, 0, 10), (0, 10, 10.9), (0, 20, 8), (20, 20, 8)]),
    settings: Settings { stand: 0.5 },
  }

  lay(edit design.pipework, at(0, 0), :south, 23, main)
  for y in 20..=23 { lay(edit design.pipework, at(0, y), :east, 20, drip) }
  design
}

// A main runs 10 m south, to a row that runs 20 m east.
pub fn elbow(spots: [(Int, Int, Height)]) -> Design {
  var design = Design { tank: at(0, 0), survey: heights(spots) }
  lay(edit design.pipework, at(0, 0), :south, 10, pipe)
  lay(edit design.pipework, at(0, 10), :east, 20, drip)
  design
}

// A random search found that the flows don't settle with these tables, on this cliff.
pub fn absurd() -> (Design, Catalog) {
  friction = """
    tube,flow_lph,loss_m_per_100m
    pipe,0.00115,0.000132
    pipe,0.0811,838.72047
    pipe,100000,838.72053
    pipe,100000.9,4621.385
    drip,100000,0.0000016
    drip,103664,7.78
    """
  outlets = "tube,spacing_cm,head_m,flow_lph\ndrip,30,0.000043,174.7\ndrip,30,82045,194.8"
  var design = Design { tank: at(0, 0) }
  design.survey = Map.of_pairs([
    (at(13, 0), -3759.06),
    (at(14, 0), -4115.71),
    (at(9, 0), -4524.53),
    (at(0, 0), 0),
  ])
  lay(edit design.pipework, at(0, 0), :south, 1, 0)
  lay(edit design.pipework, at(0, 1), :east, 16, 1)
  (design, Catalog.parse(friction, outlets))
}

pub type Bump = Metres where -3 <= it <= 3

// Returns the same field, turned a quarter clockwise about (0, 0).
fn quarter_turned(design: Design) -> Design {
  var turned = Design {
    survey: Map.of_pairs(design.survey.map((point, height) => (at(-point.y, point.x), height))),
    tank: design.tank.map(tank => at(-tank.y, tank.x)),
    settings: design.settings,
  }

  var lengths = List<(Link, TubeId)>()
  for point, node in design.pipework.nodes {
    from = at(-point.y, point.x)
    if node.east is some(tube) { lengths.push((Link { from, direction: :south }, tube)) }
    if node.south is some(tube) { lengths.push((Link { from, direction: :west }, tube)) }
  }

  turned.pipework.lay(lengths)
  for valve in design.pipework.valves() { turned.add_valve(at(-valve.y, valve.x)) }
  turned
}

// Turns a field with no outline, so that what ran east runs this way.
pub fn facing(take design: Design, direction: Direction) -> Design {
  for _ in 0..(Int(direction) + 3) % 4 { design = quarter_turned(design) }
  design
}

// A generated design: some terraces on rough ground, with further steps drawn over them.
pub data Doodle {
  count: Near,
  steps: List<Step>,
  heights: List<(Near, Near, Bump)>,
  tank: (Near, Near),
  stand: Near,
  depth: Near,
  share: Percent,
  daily: Near,
  facing: Direction,
}

pub fn Doodle.design(self) -> Design {
  var design = terraces(@count, 6, 0)
  for step in @steps { _ = apply(edit design.pipework, step) }
  design.survey = Map.of(@heights, ((x, y, height)) => (at(x, y), height))

  // The tank stays on the main, so that most outlets are joined to it.
  design.tank = at(@tank.0 / 5, @tank.1)
  design.pipework.remove_valve(at(@tank.0 / 5, @tank.1))
  design.settings = Settings {
    stand: Metres.units(@stand * 50),
    water_depth: Metres.units((@depth + 2) % 6 * 25),
    share: @share,
    daily_litres: Litres.units(50 + @daily * 77),
  }

  facing(design, @facing)
}

// Gives the tank 1.2 m of water, and a fall.
pub fn draining(take design: Design, fall: Metres = 1) -> Design {
  design.settings = Settings { ..design.settings, water_depth: 1.2, fall }
  design
}

pub fn with_timer(take design: Design, step: TimerStep) -> Design {
  design.settings.timer_step = step
  design
}

const example_file: [u8] = embed "../examples/shamba.json"

// The design that README.md shows.
pub fn example() -> Design { saved.decode(example_file, Catalog.sample()) }

// The example, with a fall of 1 m.
pub fn thirsty_example(daily_litres: Litres, tank_litres: Int) -> Design {
  var design = draining(example())
  design.settings = Settings { ..design.settings, daily_litres, tank_litres }
  design
}

// Valves A and B each feed a row, and B's is a metre lower. The stand is 1 m.
pub fn two_steps() -> Design {
  var design = Design {
    tank: at(0, 0),
    survey: heights([(0, 0, 10), (15, 0, 10), (0, 10, 9)]),
    settings: Settings { stand: 1 },
  }

  lay(edit design.pipework, at(0, 0), :south, 12, pipe)
  for y in [2, 12] {
    lay(edit design.pipework, at(0, y), :east, 1, pipe)
    lay(edit design.pipework, at(1, y), :east, 15, drip)
    design.add_valve(at(1, y))
  }

  design
}

// One row of 15 m starts at the tank, where the ground's height is 10.
pub fn climbing_to(height: Height, stand: Metres) -> Design {
  Design {
    ..one_row(15, 0),
    survey: heights([(0, 0, 10), (0, 10, 10), (15, 0, height)]),
    settings: Settings { stand },
  }
}

// A generated tank with a fall. The smallest can't last a minute, and the largest lasts the day.
pub data Drain { fall: Near, size: Near }

pub fn Drain.fitted_to(self, take design: Design) -> Design {
  design.settings.water_depth += 0.3
  design.settings.fall = Metres.units(design.settings.water_depth.units * (@fall + 1) / 6)
  design.settings.tank_litres = [30, 1, 4, 12, 100, 1000][@size]
  design
}

const sample_friction: Str = embed "../tables/friction.csv"
const sample_outlets: Str = embed "../tables/outlets.csv"

// Generated tables for the sample tubes. A small field needs far more friction to make a siphon.
// Each drip line's outlet table loses some rows from its start, and some from its end.
pub data Supplier { friction: Near, friction_rows: Near, cuts: [(Near, Near); 3], has_zeros: Bool }

pub fn Supplier.tables(self) -> Tables {
  var tables = Tables { friction: "", outlets: "" }
  for id, tube in Catalog.sample().tubes {
    for row in paper.rows(sample_friction, tube.name).first_items(@friction_rows + 1) {
      tables.friction.add("{tube.name},{row[0]},{row[1] * F64(6.pow(@friction))}\n")
    }

    if id < drip { continue }
    (rows, (start, end)) = (paper.rows(sample_outlets, tube.name), @cuts[id - drip])
    if @has_zeros { tables.outlets.add("{tube.name},{rows[0][0]},0,0\n") }
    for row in rows[start..max(rows.size - end, start + 1)] {
      tables.outlets.add("{tube.name},{row[0]},{row[1]},{row[2]}\n")
    }
  }

  tables
}

// A main runs south from the tank, with a valve and a row to the east every 4 m. The ground between
// them may rise to just under the water level, and the rows may be high or low.
pub data Ridges { ridges: [(Near, Near); 3], has_valves: [Bool; 3], facing: Direction }

pub fn Ridges.design(self) -> Design {
  var design = Design { tank: at(0, 0), survey: heights([(0, 0, 0), (8, 0, 0)]) }
  lay(edit design.pipework, at(0, 0), :south, 12, thin_pipe)
  for i, (rise, drop) in @ridges {
    y = 4 * i + 4
    design.survey[at(0, y - 2)] = Metres.units(198 - rise * rise * 8)
    design.survey[at(0, y)] = Metres.units(-drop * drop * 50)
    lay(edit design.pipework, at(0, y), :east, 1, thin_pipe)
    lay(edit design.pipework, at(1, y), :east, 4, drip + i)
    if @has_valves[i] { design.add_valve(at(1, y)) }
  }

  facing(design, @facing)
}

// The outlet table starts at 10 m of head, after any rows that are given.
pub fn high_tables(first_rows: Str = "") -> Catalog {
  Catalog.parse(
    sample_friction,
    "tube,spacing_cm,head_m,flow_lph\n{first_rows}16mm drip/30,30,10,1.90\n16mm drip/30,30,15,2.33",
  )
}

// These give the same flows as the sample tables, but `drip` is listed from a millimetre of head.
pub fn low_tables() -> Catalog {
  Catalog.parse(
    sample_friction,
    sample_outlets.replace("flow_lph\n", "flow_lph\n16mm drip/30,30,0.001,0.0012\n"),
  )
}
