// Draws the design as characters, one layer over another.
import extra/tui { Color, Frame, Style }
import ./camera { Camera, Cell }
import ./design { Design }
import ./grid { Place, Point }

// The map has a background of its own, so its colors read the same on light and dark terminals.
const paper: Color = :numbered(232)
const soil: Color = :numbered(236)
const faint: Color = :numbered(240)
const fence: Color = :numbered(137)

const grid_cm = 500

data Tile { glyph: Char = ' ', style: Style = Style { background: paper } }

pub type Picture { camera: Camera, columns: Size, rows: Size, tiles: List<Tile> }

pub fn Picture.new(camera: Camera, columns: Size, rows: Size) -> Picture {
  Picture { camera, columns, rows, tiles: List.filled(columns * rows, Tile {}) }
}

pub fn Picture.draw_design(edit self, design: Design) {
  @draw_ground(design)
  for (from, to) in design.plot.sides() { @draw_side(from, to) }
  for corner in design.plot.corners { @put(@cell(corner), '+', fence) }
}

pub fn Picture.draw_cursor(edit self, cursor: Point) {
  edit tile = @tiles[@index(@cell(cursor)) else return]
  tile.style = Style { color: tile.style.color, background: paper, reverse: true, bold: true }
  if tile.glyph is ' ' | '·' { tile.style.color = :numbered(231) }
}

pub fn Picture.frame(self) -> Frame {
  var frame = Frame.new((@columns, @rows))
  for at, tile in @tiles {
    frame.put(at % @columns, at / @columns, "{tile.glyph}", tile.style)
  }

  frame
}

fn Picture.cell(self, point: Point) -> Cell { @camera.cell(point.place()) }

fn Picture.index(self, cell: Cell) -> Int? {
  if 0 <= cell.0 < @columns and 0 <= cell.1 < @rows { cell.1 * @columns + cell.0 } else { none }
}

// Keeps the ground's color behind the glyph.
fn Picture.put(edit self, cell: Cell, glyph: Char, color: Color) {
  edit tile = @tiles[@index(cell) else return]
  tile = Tile { glyph, style: Style { color, background: tile.style.background } }
}

fn Picture.draw_ground(edit self, design: Design) {
  for at in 0..@tiles.size {
    cell = (at % @columns, at / @columns)
    place = @camera.place(cell)
    if design.plot.contains(place) { @tiles[at].style.background = soil }
    if place.x % grid_cm == 0 and place.y % grid_cm == 0 { @put(cell, '·', faint) }
  }
}

fn Picture.draw_side(edit self, from: Point, to: Point) {
  (a, b) = (@cell(from), @cell(to))
  steps = max((b.0 - a.0).abs(), (b.1 - a.1).abs())
  for step in 1..steps {
    along = (a.0 + share(b.0 - a.0, step, steps), a.1 + share(b.1 - a.1, step, steps))
    @put(along, '.', fence)
  }
}

fn share(distance: Int, step: Int, steps: Int) -> Int {
  (2 * distance * step + steps).floor_div(2 * steps)
}
