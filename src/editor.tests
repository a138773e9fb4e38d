// Runs the view with no terminal and reads its screen, for the other tests to use.
import extra/term_ui as ui
import extra/tui { Style }
import ./app { App }
import ./catalog { Catalog }
import ./design { Design }
import ./grid { Point }
import ./view { show }

// Keys to type

pub const escape = "\x1b"
pub const delete = "\x1b[3~"

pub fn north(metres: Size) -> Text { "\x1b[A".repeat(metres) }
pub fn south(metres: Size) -> Text { "\x1b[B".repeat(metres) }
pub fn east(metres: Size) -> Text { "\x1b[C".repeat(metres) }
pub fn west(metres: Size) -> Text { "\x1b[D".repeat(metres) }

// Opens the settings, and answers just the depth and the fall.
pub fn set_fall(fall: Str, depth: Str = "") -> Text { "s\t{depth}\t\t\t\t{fall}\r" }

// Opens the settings, and answers just the last field.
pub fn set_step(step: Str) -> Text { "s\t\t\t\t\t\t{step}\r" }

pub fn outline() -> Text { "b{east(10)}b{south(6)}b{west(10)}b{north(6)}" }

// Two rows of 10 m, behind valves A and B. The second is 3 m lower, and the cursor ends on B.
pub fn two_terraces() -> Text {
  row = "p{east(1)}\rvd{east(10)}\r{west(11)}"
  "h0\rtp{south(2)}\r{row}p{south(2)}\rh-6\r{row}{east(1)}"
}

// Driving the editor

pub data Editor { app: App, session: ui.Session }

pub fn Editor.new(size: (Int, Int) = (80, 24)) -> Editor {
  Editor { app: App(Design {}, Catalog.sample()), session: ui.Session.new(size) }
}

pub fn Editor.showing(design: Design, catalog: Catalog = Catalog.sample()) -> Editor {
  Editor { app: App(design, catalog), session: ui.Session.new((80, 24)) }
}

// Returns the text on the screen after these keys are typed.
pub fn Editor.press(edit self, typed: Str) -> Text { @render(typed).text() }

pub fn Editor.render(edit self, typed: Str) -> tui.Frame {
  @session.send_keys(typed, uses_alt: false)
  @session.render((edit provider) => with ui.View = edit provider { show(edit @app) })
}

pub fn Editor.go_to(edit self, point: Point) {
  (dx, dy) = (point.x - @app.cursor.x, point.y - @app.cursor.y)
  @app.move(if dx < 0 { :west } else { :east }, dx.abs())
  @app.move(if dy < 0 { :north } else { :south }, dy.abs())
}

pub fn Editor.press_at(edit self, point: Point, typed: Str) -> Text {
  @go_to(point)
  @press(typed)
}

pub fn Editor.close(edit self, valves: [Point]) {
  for valve in valves {
    @go_to(valve)
    @app.turn_valve()
  }
}

// Each bit chooses some of the design's valves.
pub fn chosen_valves(design: Design, bits: u8) -> List<Point> {
  var valves = List<Point>()
  for i, valve in design.pipework.valves() {
    if ((bits >> (i % 8)) & 1) == 1 { valves.push(valve) }
  }

  valves
}

// Reading the screen

pub fn screen_after(typed: Str) -> Text {
  var editor = Editor()
  editor.press(typed)
}

// Returns each character on the screen and its style, by column and row of the map.
pub fn Editor.cells(edit self, typed: Str) -> Map<(Int, Int), (Char, Style)> {
  var cells = Map<(Int, Int), (Char, Style)>()
  for row, runs in @render(typed).runs() {
    for column, cell in runs.flat_map(
      run => run.text.char_list().map(glyph => (glyph, run.style))
    ) {
      cells[(column, row - 1)] = cell
    }
  }

  cells
}

pub fn cells_after(typed: Str) -> Map<(Int, Int), (Char, Style)> {
  var editor = Editor()
  editor.cells(typed)
}

// Returns the style of the first place on the screen that has this glyph.
pub fn style_after(typed: Str, glyph: Str) -> Style {
  var editor = Editor()
  runs = editor.render(typed).runs().flat_map(row => row)
  runs.first_where(run => run.text.contains(glyph))?.style else panic("there's no {glyph}")
}

// Returns the color of the first place on the screen that has this text.
pub fn Editor.color_of(edit self, text: Str) -> tui.Color {
  runs = @render("").runs().flat_map(row => row)
  runs.first_where(run => run.text.contains(text))?.style.color else panic("there's no {text}")
}
