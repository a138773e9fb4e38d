// Which part of the sheet the map shows, and how large.
import ./grid { Place, Point }

// A character is about twice as tall as it's wide, so a row covers twice a column's distance.
pub table Zoom | column_cm: Int {
  outlets      | 10
  near         | 25
  usual        | 50
  far          | 100
  farther      | 200
  farthest     | 500
}

// A character's column and row.
pub type Cell = (Int, Int)

// `origin` is the cell of the whole sheet that's at the map's top left.
pub data Camera { zoom: Zoom = :usual, origin: Cell = (0, 0) }

// Puts the point near the top left.
pub fn Camera.starting_at(point: Point) -> Camera {
  (column, row) = Camera {}.cell(point.place())
  Camera { origin: (column - 6, row - 3) }
}

pub fn Camera.row_cm(self) -> Int { @zoom.column_cm * 2 }

pub fn Camera.cell(self, place: Place) -> Cell {
  (nearest(place.x, @zoom.column_cm) - @origin.0, nearest(place.y, @row_cm()) - @origin.1)
}

pub fn Camera.place(self, cell: Cell) -> Place {
  Place { x: (cell.0 + @origin.0) * @zoom.column_cm, y: (cell.1 + @origin.1) * @row_cm() }
}

// Scrolls as little as it can to keep the cursor clear of the edges of a map of this size.
pub fn Camera.follow(edit self, cursor: Point, size: Cell) {
  (column, row) = @cell(cursor.place())
  @origin = (@origin.0 + overshoot(column, size.0, 4), @origin.1 + overshoot(row, size.1, 2))
}

// Zooms out by this many steps, or in if it's negative. The cursor keeps its place on the screen.
pub fn Camera.zoom_out(edit self, steps: Int, cursor: Point) {
  before = @cell(cursor.place())
  @zoom = Zoom.all.get(Int(@zoom) + steps) else return
  after = @cell(cursor.place())
  @origin = (@origin.0 + after.0 - before.0, @origin.1 + after.1 - before.1)
}

fn nearest(cm: Int, cell_cm: Int) -> Int { (cm + cell_cm / 2).floor_div(cell_cm) }

fn overshoot(position: Int, size: Int, wanted_margin: Int) -> Int {
  last = max(size - 1, 0)
  margin = min(wanted_margin, last / 2)
  position - position.clamp(margin, last - margin)
}

test "the cursor is always on the map" (cursor: Point, zoom: Zoom, columns: u8, rows: u8) {
  var camera = Camera { zoom }
  camera.follow(cursor, (Int(columns) + 1, Int(rows) + 1))
  (column, row) = camera.cell(cursor.place())
  expect 0 <= column <= columns and 0 <= row <= rows
}

test "zooming leaves the cursor where it is" (cursor: Point, zoom: Zoom) {
  var camera = Camera { zoom }
  camera.zoom_out(each(-1, 1), cursor)
  expect camera.cell(cursor.place()) == Camera { zoom }.cell(cursor.place())
}
