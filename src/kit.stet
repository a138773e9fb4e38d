// What to pack: a fitting for each joint, and the length of each tube.
import ./catalog { TubeId }
import ./grid { Point }
import ./pipework { Node, Pipework }

pub table Kind | title: Str {
  tank_outlet  | "Tank outlet with tap"
  valve        | "Valve"
  angle_valve  | "Angle valve"
  end_valve    | "End valve"
  cross        | "Cross"
  tee          | "Tee"
  elbow        | "Elbow"
  adapter      | "Adapter"
  end_cap      | "End cap"
}

// `tubes` has one tube for each opening, and is the same however the fitting is turned. A tee or a
// cross lists the two ends of a straight run first.
pub data Fitting { kind: Kind, tubes: List<TubeId> }

// A point on the pipework is a joint unless one tube just passes straight through it.
spec fn is_joint(node: Node, has_tank: Bool) -> Bool {
  runs_north = node.north == node.south and node.east is none and node.west is none
  runs_east = node.east == node.west and node.north is none and node.south is none
  has_tank or node.has_valve or not (runs_north or runs_east)
}

// Whether a fitting of this kind can go at the joint.
spec fn suits(kind: Kind, node: Node, has_tank: Bool) -> Bool {
  arms = [node.north, node.east, node.south, node.west].count(arm => arm is not none)
  is_bent = (node.north is not none or node.south is not none)
    and (node.east is not none or node.west is not none)
  (has_valve, is_bare) = (node.has_valve and not has_tank, not node.has_valve and not has_tank)
  match kind {
    :tank_outlet => has_tank
    :valve => has_valve and arms != 1 and not is_bent
    :angle_valve => has_valve and is_bent
    :end_valve => has_valve and arms == 1
    :cross => is_bare and arms == 4
    :tee => is_bare and arms == 3
    :elbow => is_bare and arms == 2 and is_bent
    :adapter => is_bare and arms == 2 and not is_bent
    :end_cap => is_bare and arms == 1
  }
}

pub fn fitting(node: Node, has_tank: Bool) -> Fitting? {
  claim (result is not none) == is_joint(node, has_tank)
  claim if result is some(chosen) { suits(chosen.kind, node, has_tank) }

  // A fitting has an opening for each tube that meets there, and no others.
  claim if result is some(chosen) {
    every tube: TubeId {
      chosen.tubes.count(opening => opening == tube)
        == [node.north, node.east, node.south, node.west].count(arm => arm == tube)
    }
  }

  (first, second) = (run(node.north, node.south), run(node.east, node.west))
  tubes = if (-first.size, first) <= (-second.size, second) {
    first + second
  } else {
    second + first
  }

  is_bent = not first.is_empty() and not second.is_empty()
  kind: Kind = match tubes.size {
    _ if has_tank => :tank_outlet
    1 if node.has_valve => :end_valve
    _ if node.has_valve => if is_bent { :angle_valve } else { :valve }
    1 => :end_cap
    2 if is_bent => :elbow
    2 if tubes[0] != tubes[1] => :adapter
    3 => :tee
    4 => :cross
    else => return none
  }

  Fitting { kind, tubes }
}

// Returns the tubes on two opposite arms, in order.
fn run(one: TubeId?, other: TubeId?) -> List<TubeId> {
  match (one, other) {
    (some(a), some(b)) => [min(a, b), max(a, b)]
    (some(a), none) | (none, some(a)) => [a]
    (none, none) => []
  }
}

// Returns how many of each fitting the pipework needs.
pub fn fittings(work: Pipework, tank: Point?) -> Map<Fitting, Int> {
  // There are as many fittings as joints.
  claim result.values().sum()
    == work.nodes.entry_list().count(entry => is_joint(entry.value, tank == entry.key))

  // Each fitting is listed once for each joint that it fits.
  claim every wanted: Fitting {
    (result.get(wanted) else 0)
      == work.nodes.entry_list().count(entry => fitting(entry.value, tank == entry.key) == wanted)
  }

  var counts = Map<Fitting, Int>()
  for entry in work.nodes.entry_list() {
    if fitting(entry.value, tank == entry.key) is some(needed) { counts.increment(needed) }
  }

  counts
}

// Returns the metres of each tube.
pub fn lengths(work: Pipework) -> Map<TubeId, Int> {
  var metres = Map<TubeId, Int>()
  for _, node in work.nodes {
    if node.east is some(tube) { metres.increment(tube) }
    if node.south is some(tube) { metres.increment(tube) }
  }

  metres
}
