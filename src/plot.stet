// The outline of the plot.
import ./grid { Place, Point }

// The corners are in the order that the agent walked them, and the last joins the first.
pub data Plot { corners: List<Point> = [] }

pub fn Plot.is_enclosed(self) -> Bool { @corners.size >= 3 }

pub fn Plot.sides(self) -> List<(Point, Point)> {
  List.filled_by(@corners.size, i => (@corners[i], @corners[(i + 1) % @corners.size]))
}

// Returns the area in whole square metres. It means little if the outline crosses itself.
pub fn Plot.area(self) -> Int { @sides().sum(((a, b)) => a.x * b.y - b.x * a.y).abs() / 2 }

// A place on the boundary counts as inside.
pub fn Plot.contains(self, place: Place) -> Bool {
  var is_inside = false
  for i, corner in @corners {
    (a, b) = (corner.place(), @corners[(i + 1) % @corners.size].place())
    turn = (b.x - a.x) * (place.y - a.y) - (b.y - a.y) * (place.x - a.x)
    is_beside =
      min(a.x, b.x) <= place.x <= max(a.x, b.x) and min(a.y, b.y) <= place.y <= max(a.y, b.y)
    if turn == 0 and is_beside { return true }

    // Count the sides that a ray to the east would cross.
    if (a.y > place.y) != (b.y > place.y) and (turn > 0) == (b.y > a.y) {
      is_inside = not is_inside
    }
  }

  is_inside
}
