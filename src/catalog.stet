// The tubes that can be laid, as the friction and outlet tables describe them.
import csv
import ./curve { Curve }

const sample_friction: Str = embed "../tables/friction.csv"
const sample_outlets: Str = embed "../tables/outlets.csv"

// A tube's position in the catalog.
pub type TubeId = Size

pub type Spacing = Int where 1 <= it <= 10_000

// `flow` gives an outlet's litres per hour from its head in metres.
pub data Outlets { spacing_cm: Spacing, flow: Curve }

// `capacity` gives the litres per hour that pass for a loss of head, in metres per 100 m. That's
// the friction table read backward. A main pipe is a tube with no outlets.
pub data Tube { name: Text, capacity: Curve, outlets: Outlets? = none }

pub type Catalog { pub readonly tubes: List<Tube>, pub readonly is_sample: Bool = false }

pub table Role | noun: Str {
  main         | "main pipe"
  drip         | "drip line"
}

pub table Table {
  friction
  outlet
}

pub data BadTable { source: Table, problem: Text }

type Amount = F64
  where it == 0.0 or 0.000001 <= it <= 1_000_000.0, "must be 0, or 0.000001 to 1000000"

type Name = Text where not it.is_empty(), "can't be blank"

data FrictionRow { tube: Name, flow_lph: Amount, loss_m_per_100m: Amount }
data OutletRow { tube: Name, spacing_cm: Spacing, head_m: Amount, flow_lph: Amount }

FrictionRow is csv.Csv
OutletRow is csv.Csv

pub fn Catalog.parse(friction: Str, outlets: Str) -> Catalog {
  var catalog = Catalog { tubes: [] }
  for row in rows<FrictionRow>(friction, :friction) { catalog.add_friction(row) }
  outlet_rows = rows<OutletRow>(outlets, :outlet)
  for row in outlet_rows { catalog.add_outlet(row) }
  for row in outlet_rows {
    if catalog.find(row.tube) is some(id) and catalog.role(id) == :main {
      row.refuse("a drip line needs a row with some head")
    }
  }

  if catalog.with_role(:main).is_empty() {
    fail BadTable {
      source: :friction,
      problem: "it has no main pipe, which is a tube with no outlets",
    }
  }

  if catalog.with_role(:drip).is_empty() {
    fail BadTable { source: :outlet, problem: "it has no drip line" }
  }

  catalog
}

pub fn Catalog.sample() -> Catalog {
  parsed = Catalog.parse(sample_friction, sample_outlets) catch _ {
    panic("the sample tables are valid")
  }

  Catalog { ..parsed, is_sample: true }
}

pub fn Catalog.find(self, name: Str) -> TubeId? { @tubes.find_where(tube => tube.name == name) }

pub fn Catalog.role(self, id: TubeId) -> Role {
  if @tubes[id].outlets is none { :main } else { :drip }
}

pub fn Catalog.with_role(self, role: Role) -> List<TubeId> {
  var found = List<TubeId>()
  for id in 0..@tubes.size {
    if @role(id) == role { found.push(id) }
  }

  found
}

fn rows<T: csv.Csv + Owned>(text: Str, source: Table) -> List<T> {
  csv.decode<T>(text, ',', csv.RecordOptions { trim_cells: true }) catch e {
    fail BadTable { source, problem: "{e}" }
  }
}

fn Catalog.add_friction(edit self, row: FrictionRow) {
  if row.flow_lph == 0.0 and row.loss_m_per_100m == 0.0 { return }
  if @find(row.tube) is none { @tubes.push(Tube { name: row.tube, capacity: Curve() }) }
  edit tube = @tubes[@find(row.tube) else panic("it was just added")]
  if row.flow_lph <= tube.capacity.last_y()
      or not tube.capacity.add(row.loss_m_per_100m, row.flow_lph) {
    problem =
      "{row.tube} at {row.flow_lph} L/h: flow and loss must both rise from row to row, from 0"
    fail BadTable { source: :friction, problem }
  }
}

fn Catalog.add_outlet(edit self, row: OutletRow) {
  if row.head_m == 0.0 and row.flow_lph == 0.0 { return }
  id = @find(row.tube) else row.refuse("the friction table has no such tube")
  var outlets = @tubes[id].outlets else Outlets { spacing_cm: row.spacing_cm, flow: Curve() }
  if outlets.spacing_cm != row.spacing_cm { row.refuse("a tube can have only one spacing") }
  if not outlets.flow.add(row.head_m, row.flow_lph) {
    row.refuse("head must rise from row to row, from 0, and flow can't fall")
  }

  @tubes[id].outlets = outlets
}

fn OutletRow.refuse(self, reason: Str) -> never {
  fail BadTable { source: :outlet, problem: "{@tube} at {@head_m} m: {reason}" }
}
