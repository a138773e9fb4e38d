// Places on the sheet, which is a grid of whole metres. x grows to the east, and y to the south.

pub const max_coordinate = 9999

pub type Coordinate = Int where -max_coordinate <= it <= max_coordinate

pub data Point { x: Coordinate, y: Coordinate }

pub table Direction | dx: Int | dy: Int {
  north             | 0       | -1
  east              | 1       | 0
  south             | 0       | 1
  west              | -1      | 0
}

pub table Direction.opposite(self) -> Direction {
  :north => :south
  :east  => :west
  :south => :north
  :west  => :east
}

// Returns the point a metre away, or none at the edge of the sheet.
pub fn Point.step(self, direction: Direction) -> Point? {
  Point { x: try Coordinate.of(@x + direction.dx), y: try Coordinate.of(@y + direction.dy) }
}

// A metre of the grid, from a point to its neighbor.
pub data Link { from: Point, direction: Direction } where from.step(direction) is not none

pub fn Link.to(self) -> Point {
  @from.step(@direction) else panic("a link ends on the sheet")
}

// A place in centimetres, for things that lie between the grid's points.
pub data Place { x: Int, y: Int }

// Returns the distance in centimetres, going along the grid.
pub fn Place.steps_to(self, other: Place) -> Int { (@x - other.x).abs() + (@y - other.y).abs() }

// Of two points that are equally near, returns the first in reading order.
pub fn Place.nearest_point(self) -> Point {
  Point { x: (@x + 49).floor_div(100), y: (@y + 49).floor_div(100) }
}

pub fn Point.place(self) -> Place { Place { x: @x * 100, y: @y * 100 } }

expect Point { x: 2, y: 3 }.step(:north) == Point { x: 2, y: 2 }
expect Point { x: max_coordinate, y: 0 }.step(:east) is none
expect Place { x: 251, y: -250 }.nearest_point() == Point { x: 3, y: -3 }
expect Place { x: 250, y: -249 }.nearest_point() == Point { x: 2, y: -2 }
