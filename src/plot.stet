// The outline of the plot.
import ./grid { Place, Point }

// The corners are in the order that the agent walked them, and the last joins the first.
pub data Plot { corners: List<Point> = [] }

pub fn Plot.is_enclosed(self) -> Bool { @corners.size >= 3 }

pub fn Plot.sides(self) -> List<(Point, Point)> {
  List.filled_by(@corners.size, i => (@corners[i], @corners[(i + 1) % @corners.size]))
}

// Whether two sides that aren't neighbors meet, even if they only touch.
pub fn Plot.crosses_itself(self) -> Bool {
  sides = @sides()
  for i, side in sides {
    // The last side is a neighbor of the first.
    end = if i == 0 { sides.size - 1 } else { sides.size }
    for other in i + 2..end {
      if meet(side, sides[other]) { return true }
    }
  }

  false
}

// Whether it has an area, and an outside.
pub fn Plot.is_simple(self) -> Bool { @is_enclosed() and not @crosses_itself() }

// Sides that are in one line reach each other's line wherever they are, so their extents count too.
fn meet(first: (Point, Point), second: (Point, Point)) -> Bool {
  ((a, b), (c, d)) = (first, second)
  overlap((a.x, b.x), (c.x, d.x))
    and overlap((a.y, b.y), (c.y, d.y))
    and side_of(a, b, c) * side_of(a, b, d) <= 0
    and side_of(c, d, a) * side_of(c, d, b) <= 0
}

fn overlap(first: (Int, Int), second: (Int, Int)) -> Bool {
  min(first.0, first.1) <= max(second.0, second.1)
    and min(second.0, second.1) <= max(first.0, first.1)
}

// Returns 1 or -1 for the two sides of the line through a and b, or 0 for a point that's on it.
fn side_of(a: Point, b: Point, point: Point) -> Int {
  ((b.x - a.x) * (point.y - a.y) - (b.y - a.y) * (point.x - a.x)).sign()
}

// Returns the area in whole square metres. It means little if the outline crosses itself.
pub fn Plot.area(self) -> Int { @sides().sum(((a, b)) => a.x * b.y - b.x * a.y).abs() / 2 }

// A place on the boundary counts as inside.
pub fn Plot.contains(self, place: Place) -> Bool {
  var is_inside = false
  for i, corner in @corners {
    (a, b) = (corner.place(), @corners[(i + 1) % @corners.size].place())
    turn = (b.x - a.x) * (place.y - a.y) - (b.y - a.y) * (place.x - a.x)
    is_beside =
      min(a.x, b.x) <= place.x <= max(a.x, b.x) and min(a.y, b.y) <= place.y <= max(a.y, b.y)
    if turn == 0 and is_beside { return true }

    // Count the sides that a ray to the east would cross.
    if (a.y > place.y) != (b.y > place.y) and (turn > 0) == (b.y > a.y) {
      is_inside = not is_inside
    }
  }

  is_inside
}
