// Draws the design as characters, one layer over another.
import extra/tui { Color, Frame, Style }
import ./camera { Camera, Cell }
import ./catalog { Catalog, Role }
import ./design { Design }
import ./estimate { Shade }
import ./grid { Direction, Link, Place, Point }
import ./ground { Ground }
import ./network { Network }
import ./pen { Pen }
import ./pipework { Pipework, valve_name }

// The map has a background of its own, so its colors read the same on light and dark terminals.
const paper: Color = :numbered(232)
const faint: Color = :numbered(243)
const survey_ink: Color = :numbered(180)
const fence: Color = :numbered(137)
const main_ink: Color = :numbered(75)
const drip_ink: Color = :numbered(250)
const valve_ink: Color = :numbered(219)
const tank_ink: Color = :numbered(51)
const cursor_ink: Color = :numbered(231)
const pen_ink: Color = :numbered(226)
const eraser_ink: Color = :numbered(203)

// Higher ground is lighter, in this many shades of grey.
const lowest_soil = 234
const soil_shades = 6

const grid_cm = 500

// Indexed by the directions in which a line leaves a cell: north is 1, east 2, south 4 and west 8.
const heavy_lines = " ╹╺┗╻┃┏┣╸┛━┻┓┫┳╋".char_list()
const light_lines = " ╵╶└╷│┌├╴┘─┴┐┤┬┼".char_list()

data Tile {
  glyph: Char = ' ',
  style: Style = Style { background: paper },
  arms: u8 = 0,
  shade: Shade? = none,
}

// The glyphs differ too, for a screen with no color or in bright sun.
pub table look(shade: Shade) -> (Char, Color) {
  :dry       => ('×', :numbered(196))
  :very_weak => ('○', :numbered(208))
  :weak      => ('◐', :numbered(220))
  :enough    => ('◉', :numbered(112))
  :ample     => ('●', :numbered(42))
  :off       => ('∘', faint)
}

pub type Picture {
  pub readonly camera: Camera,
  pub readonly columns: Size,
  pub readonly rows: Size,
  tiles: List<Tile>,
}

// Whether the place has a ×, or else is off the picture.
pub spec fn Picture.shows_dry(self, place: Place) -> Bool {
  (column, row) = @camera.cell(place)
  if 0 <= column < @columns and 0 <= row < @rows {
    @tiles.get(row * @columns + column)?.glyph == '×'
  }
}

pub fn Picture.new(camera: Camera, columns: Size, rows: Size) -> Picture {
  Picture { camera, columns, rows, tiles: List.filled(columns * rows, Tile {}) }
}

pub fn Picture.draw_design(edit self, design: Design, catalog: Catalog) {
  @draw_ground(design)
  for (from, to) in design.plot.sides() { @draw_side(from, to) }
  for corner in design.plot.corners { @put(@cell(corner), '+', fence) }

  // Where the two meet, the main pipe's look wins.
  for role in [Role.drip, Role.main] { @draw_tubes(design.pipework, catalog, role) }
}

// Where a character covers several outlets it shows the worst, so zooming out hides no dry one.
pub fn Picture.draw_outlets(edit self, network: Network, shades: [Shade]) {
  for i, outlet in network.outlets {
    cell = @camera.cell(outlet.place)
    at = @index(cell) else continue
    if @tiles[at].shade is some(shown) and Int(shown) <= Int(shades[i]) { continue }
    (glyph, color) = look(shades[i])
    @put(cell, glyph, color)
    @tiles[at].shade = shades[i]
  }
}

// Labels never cover the drawing, so one that has no room is left out.
pub fn Picture.draw_labels(edit self, design: Design, network: Network) {
  for index, row in network.rows {
    number = "{index + 1}"
    (column, line) = @cell(row.last.to())
    start = match row.last.direction {
      :east => (column + 2, line)
      :west => (column - 1 - number.size, line)
      :north | :south => (column, line + row.last.direction.dy)
    }

    if @is_clear((start.0 - 1, start.1), number.size + 2) { @write(start, number, drip_ink) }
  }

  for point, height in design.survey {
    label = "▲{height.text().without_trailing_zeros()}"
    (column, line) = @cell(point)
    starts = [(column, line), (column + 1, line), (column, line - 1), (column, line + 1)]
    if starts.first_where(start => @is_clear(start, label.char_count())) is some(start) {
      @write(start, label, survey_ink)
    }
  }
}

fn Picture.is_clear(self, cell: Cell, columns: Int) -> Bool {
  for offset in 0..columns {
    if @index((cell.0 + offset, cell.1)) is some(at)
        and @tiles[at].glyph is not ' ' | '·' | '.' | '+' {
      return false
    }
  }

  true
}

// Whatever has been drawn over a dry outlet, it shows again, in reverse to say that something's
// there.
pub fn Picture.uncover_dry(edit self, network: Network, shades: [Shade]) {
  claim every i, outlet in network.outlets {
    if shades.get(i) == :dry { @shows_dry(outlet.place) }
  }

  (glyph, color) = look(:dry)
  for i, outlet in network.outlets {
    if shades[i] != :dry { continue }
    edit tile = @tiles[@index(@camera.cell(outlet.place)) else continue]
    if tile.glyph != glyph {
      tile = Tile { glyph, style: Style { color, background: paper, reverse: true }, shade: :dry }
    }
  }
}

// An open valve is a solid badge, and a closed one is just its letter.
pub fn Picture.draw_controls(edit self, design: Design, closed: Set<Point>) {
  for index, valve in design.pipework.valves() {
    @badge(@cell(valve), valve_name(index), Style {
      color: valve_ink,
      background: paper,
      reverse: not closed.has(valve),
      bold: true,
    })
  }

  if design.tank is some(tank) {
    @badge(@cell(tank), "■", Style { color: tank_ink, background: paper, bold: true })
  }
}

pub fn Picture.draw_pen(edit self, pen: Pen) {
  for link in pen.links {
    @draw_link(link, heavy_lines, if pen.tool is :eraser { eraser_ink } else { pen_ink })
  }
}

pub fn Picture.draw_cursor(edit self, cursor: Point) {
  edit tile = @tiles[@index(@cell(cursor)) else return]
  tile.style = Style {
    color: cursor_ink,
    background: paper,
    bold: true,
    underline: true,
    reverse: true,
  }
}

pub fn Picture.frame(self) -> Frame {
  var frame = Frame.new((@columns, @rows))
  for at, tile in @tiles {
    frame.put(at % @columns, at / @columns, "{tile.glyph}", tile.style)
  }

  frame
}

fn Picture.cell(self, point: Point) -> Cell { @camera.cell(point.place()) }

fn Picture.index(self, cell: Cell) -> Int? {
  if 0 <= cell.0 < @columns and 0 <= cell.1 < @rows { cell.1 * @columns + cell.0 } else { none }
}

// Keeps the ground's color behind the glyph.
fn Picture.put(edit self, cell: Cell, glyph: Char, color: Color) {
  edit tile = @tiles[@index(cell) else return]
  tile.glyph = glyph
  tile.style = Style { color, background: tile.style.background }
}

// A badge gives way to a dry outlet: it marks its own cell, and moves beside it if there's room.
fn Picture.badge(edit self, cell: Cell, text: Str, style: Style) {
  (column, line) = cell
  if not @has_dry(cell, text.char_count()) { return @stamp(cell, text, style) }
  if @index(cell) is some(at) { @tiles[at].style.reverse = true }
  starts = [
    (column, line - 1),
    (column, line + 1),
    (column + 1, line),
    (column - text.char_count(), line),
  ]
  if starts.first_where(start => @is_clear(start, text.char_count())) is some(start) {
    @stamp(start, text, style)
  }
}

fn Picture.has_dry(self, cell: Cell, columns: Int) -> Bool {
  for offset in 0..columns {
    if @index((cell.0 + offset, cell.1)) is some(at) and @tiles[at].shade == :dry { return true }
  }

  false
}

// Over an outlet that gets too little, the text takes that outlet's color.
fn Picture.stamp(edit self, cell: Cell, text: Str, style: Style) {
  for offset, glyph in text.char_list() {
    edit tile = @tiles[@index((cell.0 + offset, cell.1)) else continue]
    tile = Tile { glyph, style, shade: tile.shade }
    if tile.shade is some(shade) and shade.is_short { tile.style.color = look(shade).1 }
  }
}

fn Picture.write(edit self, cell: Cell, text: Str, color: Color) {
  for offset, glyph in text.char_list() { @put((cell.0 + offset, cell.1), glyph, color) }
}

fn Picture.draw_ground(edit self, design: Design) {
  terrain = Ground(design.survey)
  heights =
    (design.plot.corners + design.survey.keys()).map(point => terrain.height_mm(point.place()))
  (lowest, highest) = (heights.min() else 0, heights.max() else 0)
  for at in 0..@tiles.size {
    cell = (at % @columns, at / @columns)
    place = @camera.place(cell)
    if design.plot.contains(place) {
      shade = (terrain.height_mm(place) - lowest) * soil_shades / (highest - lowest + 1)
      @tiles[at].style.background = :numbered(u8(lowest_soil + shade.clamp(0, soil_shades - 1)))
    }

    if place.x % grid_cm == 0 and place.y % grid_cm == 0 { @put(cell, '·', faint) }
  }
}

fn Picture.draw_tubes(edit self, work: Pipework, catalog: Catalog, role: Role) {
  for from, node in work.nodes {
    for direction in [Direction.east, Direction.south] {
      if node.arm(direction) is some(tube) and catalog.role(tube) == role {
        link = Link { from, direction }
        match role {
          :main => @draw_link(link, heavy_lines, main_ink)
          :drip => @draw_link(link, light_lines, drip_ink)
        }
      }
    }
  }
}

fn Picture.draw_link(edit self, link: Link, lines: [Char], color: Color) {
  var cell = @cell(link.from)
  end = @cell(link.to())
  while cell != end {
    @add_arm(cell, link.direction, lines, color)
    cell = (cell.0 + link.direction.dx, cell.1 + link.direction.dy)
    @add_arm(cell, link.direction.opposite(), lines, color)
  }
}

fn Picture.add_arm(edit self, cell: Cell, direction: Direction, lines: [Char], color: Color) {
  at = @index(cell) else return
  @tiles[at].arms |= u8(1 << Int(direction))
  @put(cell, lines[@tiles[at].arms], color)
}

fn Picture.draw_side(edit self, from: Point, to: Point) {
  (a, b) = (@cell(from), @cell(to))
  steps = max((b.0 - a.0).abs(), (b.1 - a.1).abs())
  for step in 1..steps {
    along = (a.0 + share(b.0 - a.0, step, steps), a.1 + share(b.1 - a.1, step, steps))
    @put(along, '.', fence)
  }
}

fn share(distance: Int, step: Int, steps: Int) -> Int {
  (2 * distance * step + steps).floor_div(2 * steps)
}
