// Drawings for the other tests to use.
import ./catalog { TubeId }
import ./grid { Direction, Link, Point }
import ./pipework { Pipework }

// Tubes in the sample tables.
pub const pipe: TubeId = 0
pub const wide_pipe: TubeId = 1
pub const drip: TubeId = 4
pub const sparse_drip: TubeId = 5
pub const thin_drip: TubeId = 6

pub fn at(x: Int, y: Int) -> Point { Point { x, y } }

pub fn links(from: Point, direction: Direction, metres: Size) -> List<Link> {
  List.filled_by(metres, i => Link {
    from: at(from.x + direction.dx * i, from.y + direction.dy * i),
    direction,
  })
}

pub fn lay(edit work: Pipework, from: Point, direction: Direction, metres: Size, tube: TubeId) {
  work.lay(links(from, direction, metres).map(link => (link, tube)))
}

// The sheet is small, so that steps often meet.
pub type Near = Int where 0 <= it <= 5
pub type SampleTube = Int where 0 <= it <= 6

pub type Step =
  | lay(Near, Near, Direction, Near, SampleTube)
  | erase(Near, Near, Direction, Near)
  | valve(Near, Near)

// Returns false if the step was refused.
pub fn apply(edit work: Pipework, step: Step) -> Bool {
  match step {
    :lay(x, y, direction, metres, tube) => lay(
      edit work,
      at(x, y),
      direction,
      metres,
      tube,
    ) catch _ {
      return false
    }
    :erase(x, y, direction, metres) => work.erase(links(at(x, y), direction, metres))
    :valve(x, y) => work.add_valve(at(x, y)) catch _ { return false }
  }

  true
}
