// Works out how much water leaves each outlet.
//
// An outlet's flow depends on its head, which depends on the friction upstream, which depends on
// every outlet's flow. So this guesses the head that each span loses, and corrects the guesses by
// Newton's method until the water entering each span is the water that leaves it. The pipework is
// a tree, so a correction takes one pass toward the tank and one away from it.
//
// Flows are in litres per hour, and heads in metres.
import ./catalog { Catalog, Tube, TubeId }
import ./curve { Tangent }
import ./design { Level }
import ./grid { Place }
import ./network { Network }

// Real tables need a few dozen at most. One whose slope jumps a millionfold may never settle.
const max_corrections = 1000

// A place on a tube where the head is below zero.
pub data Suction { head: F64, place: Place }

// The worst comes first: the least head, and then the first in reading order.
pub fn Suction.rank(self) -> (F64, Int, Int) { (@head, @place.y, @place.x) }

// An outlet that gives water, and the worst of the suctions on its way.
pub data Siphon { outlet: Size, worst: Suction }

pub table Caveat | message: Str {
  beyond_tables  | "Some heads or flows are beyond the tables, so they're a guess."
  unsolved       | "The flows can't be worked out from these tables, so outlets are shown dry."
}

// Why a verdict may not hold in the field. None of these changes it. `below_table` has each tube
// with an outlet that gives water at a head below its table's first row.
pub data Doubts {
  caveat: Caveat? = none,
  below_table: List<TubeId> = [],
  siphons: List<Siphon> = [],
}

// `flows` has an entry for each of the network's outlets.
pub data Solution { flows: List<F64>, doubts: Doubts }

// A span that has water in it. The first piece stands for the tank. `head` is the head at the
// piece's end, which is at `place`, when nothing flows.
data Piece { parent: Size, tube: TubeId, per_100m: F64, outlet: Size?, head: F64, place: Place }

// A guess at one piece, and what follows from it. `shortfall` is how much more water leaves the
// piece than enters it.
data State { loss: F64, total_loss: F64, carried: Tangent, emitted: Tangent, shortfall: F64 }

const nothing = Tangent { value: 0.0, slope: 0.0 }

// `is_supplied` says, for each valve, whether it and all those before it are open. Returns none
// if the flows don't settle.
pub fn solve(network: Network, catalog: Catalog, is_supplied: [Bool], level: Level) -> Solution? {
  pieces = filled_pieces(network, is_supplied, level)
  var states = evaluate(pieces, catalog, _ => 0.0), corrections = 0
  while not is_balanced(states) {
    if corrections == max_corrections { return none }
    states = corrected(pieces, catalog, states)
    corrections += 1
  }

  var flows = List.filled(network.outlets.size, 0.0)
  var doubts = Doubts { siphons: siphons(pieces, states) }
  for i in 1..pieces.size {
    (piece, state) = (pieces[i], states[i])
    tube = catalog.tubes[piece.tube]
    if state.carried.value > tube.capacity.last_y() { doubts.caveat = :beyond_tables }
    if piece.outlet is some(outlet) and tube.outlets is some(outlets) {
      flows[outlet] = state.emitted.value
      head = piece.head - state.total_loss
      is_below = state.emitted.value > 0.0 and head < outlets.flow.first_x()
      if is_below { doubts.below_table.push_unique(piece.tube) }
      if is_below or head > outlets.flow.last_x() { doubts.caveat = :beyond_tables }
    }
  }

  Solution { flows, doubts }
}

fn siphons(pieces: [Piece], states: [State]) -> List<Siphon> {
  var found = List<Siphon>(), worst_so_far: List<Suction?> = List.filled(pieces.size, none)
  for i in 1..pieces.size {
    (piece, state) = (pieces[i], states[i])

    // Heads are compared in micrometres, so that rounding errors don't decide a tie.
    here = Suction {
      head: ((piece.head - state.total_loss) * 1e6).round() / 1e6,
      place: piece.place,
    }

    before = worst_so_far[piece.parent]
    is_worse = if before is some(other) { here.rank() < other.rank() } else { here.head < 0.0 }
    worst_so_far[i] = if is_worse { here } else { before }
    if state.emitted.value > 0.0 and piece.outlet is some(outlet) and before is some(worst) {
      found.push(Siphon { outlet, worst })
    }
  }

  found
}

fn filled_pieces(network: Network, is_supplied: [Bool], level: Level) -> List<Piece> {
  var pieces: List<Piece> = [
    Piece {
      parent: 0,
      tube: 0,
      per_100m: 0.0,
      outlet: none,
      head: 0.0,
      place: Place { x: 0, y: 0 },
    },
  ]
  surface = network.water_level_mm(level) else return pieces
  var positions: List<Size> = List.filled(network.spans.size, 0)
  for i, span in network.spans {
    if not is_supplied[span.valve] or span.crest_mm >= surface { continue }
    positions[i] = pieces.size
    pieces.push(Piece {
      parent: if span.parent is some(parent) { positions[parent] } else { 0 },
      tube: span.tube,
      per_100m: 10_000.0 / F64(span.length_cm),
      outlet: span.outlet,
      head: F64(surface - span.ground_mm) / 1000.0,
      place: span.place,
    })
  }

  pieces
}

// Past the end of the table, the loss grows as the square of the flow.
fn carried(tube: Tube, loss_per_100m: F64) -> Tangent {
  if loss_per_100m <= tube.capacity.last_x() { return tube.capacity.at(loss_per_100m) }
  value = tube.capacity.last_y() * (loss_per_100m / tube.capacity.last_x()).sqrt()
  Tangent { value, slope: value / (2.0 * loss_per_100m) }
}

fn evaluate(pieces: [Piece], catalog: Catalog, loss_of: fn(Size) -> F64) -> List<State> {
  var states = List<State>()
  states.reserve(pieces.size)
  states.push(State {
    loss: 0.0,
    total_loss: 0.0,
    carried: nothing,
    emitted: nothing,
    shortfall: 0.0,
  })

  for i in 1..pieces.size {
    piece = pieces[i]
    tube = catalog.tubes[piece.tube]
    loss = loss_of(i)
    total_loss = states[piece.parent].total_loss + loss
    Tangent { value, slope } = carried(tube, loss * piece.per_100m)
    emitted = if piece.outlet is not none
        and piece.head > total_loss
        and tube.outlets is some(outlets) {
      outlets.flow.at(piece.head - total_loss)
    } else {
      nothing
    }

    states[piece.parent].shortfall += value
    states.push(State {
      loss,
      total_loss,
      carried: Tangent { value, slope: slope * piece.per_100m },
      emitted,
      shortfall: emitted.value - value,
    })
  }

  states
}

// No outlet's flow is wrong by more than the sum of the shortfalls. Steep tables turn a tiny error
// in flow into a large one in head, so this allows little more than rounding can account for.
fn is_balanced(states: [State]) -> Bool {
  var error = 0.0, size = 0.0
  for state in states[1..] {
    error += state.shortfall.abs()
    size += state.carried.value.abs()
  }

  error <= 1e-9 + 1e-12 * size
}

// A whole Newton step can overshoot where outlets dry up, and go back and forth forever. The
// balanced state is the lowest point of a convex energy, so a step that's still heading downhill
// where it ends is always an improvement. This shortens the step until that's so.
fn corrected(pieces: [Piece], catalog: Catalog, states: [State]) -> List<State> {
  changes = newton_step(pieces, states)
  at_start = descent(states, changes)
  var share = 1.0
  loop {
    tried = evaluate(pieces, catalog, i => states[i].loss + share * changes[i].loss)
    at_end = descent(tried, changes)
    if at_end >= 0.0 or is_balanced(tried) or share < F64.epsilon() { return tried }
    share *= if share == 1.0 { (at_start / (at_start - at_end)).clamp(0.5, 0.999) } else { 0.5 }
  }
}

data Change { loss: F64, total_loss: F64 }

fn descent(states: [State], changes: [Change]) -> F64 {
  var total = 0.0
  for i in 1..states.size { total += states[i].shortfall * changes[i].total_loss }
  total
}

// Returns the changes that would balance every piece if the tables were straight lines.
fn newton_step(pieces: [Piece], states: [State]) -> List<Change> {
  // Toward the tank: sum up all that's beyond each piece as one shortfall, and the rate at which
  // that shrinks as head is lost.
  var beyond = states.map(state => Tangent { value: state.shortfall, slope: state.emitted.slope })
  for i in reverse 1..pieces.size {
    Tangent { value, slope } = beyond[i]
    passed = states[i].carried.slope / (states[i].carried.slope + slope)
    beyond[pieces[i].parent].value += value * passed
    beyond[pieces[i].parent].slope += slope * passed
  }

  var changes = List.filled(pieces.size, Change { loss: 0.0, total_loss: 0.0 })
  for i in 1..pieces.size {
    upstream = changes[pieces[i].parent].total_loss
    loss =
      (beyond[i].value - beyond[i].slope * upstream) / (states[i].carried.slope + beyond[i].slope)
    changes[i] = Change { loss, total_loss: upstream + loss }
  }

  changes
}
