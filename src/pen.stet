// A path that's being traced with the cursor, before it's laid or erased.
import ./catalog { TubeId }
import ./grid { Link, Point }
import ./pipework { Pipework }

pub type Tool = tube(TubeId) | eraser

pub data Pen { tool: Tool, links: List<Link> = [] }

// Stepping back takes the last metre off again.
pub fn Pen.trace(edit self, link: Link) {
  if @links.last() is some(last) and last.direction == link.direction.opposite() {
    _ = @links.pop()
  } else {
    @links.push(link)
  }
}

// Returns the same shape from another start, or none if it would leave the sheet.
pub fn Pen.moved_to(self, start: Point) -> Pen? {
  var moved = Pen { tool: @tool }, from = start
  for link in @links {
    to = try from.step(link.direction)
    moved.links.push(Link { from, direction: link.direction })
    from = to
  }

  moved
}

pub fn Pen.apply(self, edit work: Pipework) {
  match @tool {
    :tube(tube) => work.lay(@links.map(link => (link, tube)))
    :eraser => work.erase(@links)
  }
}
