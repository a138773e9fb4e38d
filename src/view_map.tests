// What the map shows.
import extra/tui
import ./camera { Camera, Zoom }
import ./design { Design }
import ./editor {
  Editor, cells_after, chosen_valves, east, escape, screen_after, set_fall, south, style_after,
  west,
}
import ./grid { Direction, Point }
import ./paper
import ./samples { Doodle, Drain, at, climbing_to, draining, facing, terraces, two_steps }

test "the map scrolls after the cursor, and stays put when it turns back" {
  var editor = Editor()
  _ = editor.press(east(60))
  scrolled = editor.app.camera
  _ = editor.press(west(3))
  expect editor.app.camera == scrolled and scrolled.origin.0 > 0
}

test "heights are marked, and the ground between them is estimated" {
  screen = screen_after("h2.5\r{east(10)}h-1\r{west(4)}")
  expect screen.contains("▲2.5") and screen.contains("▲-1") and screen.contains("ground 0.40 m")
}

test "at the closest zoom, each outlet has a character of its own" {
  expect screen_after("td{east(2)}\r{west(2)}++").contains("●──●──●──●──●──●──●")
}

test "a valve has the same letters on the map as on the page, even past Z" {
  var editor = Editor.showing(terraces(28, 3, 0))
  expect editor.app.report().contains(" AB  (1, 56)\n")
  editor.go_to(at(0, 56))
  expect editor.press("").contains("┗━AB")
}

test "an open valve, a closed one and the cursor look different, even with no color" {
  valve = "p{east(2)}\r{west(1)}v"
  looks = ["{valve}{south(1)}", "{valve}o{south(1)}", valve].map(typed => style_after(typed, "A"))
  expect Set.of(looks.map(style => (style.reverse, style.underline))).size == 3
}

// Outlets that get too little

test "a row that climbs fades and then is dry, at every zoom" {
  climb = "h0\rtd{east(10)}\rh4\r"
  screen = screen_after(climb)
  expect screen.contains("■●◉◉◐◐◐○○○○×××××××××× 1") and screen.contains("FAILS at 0%, needs 80%")
  expect screen.contains("Too little: row 1") and screen.contains("row 1: dry")
  expect screen_after("{climb}---").contains("■××")
}

test "full outlets are green, and dry ones are red" {
  climb = "h0\rtd{east(10)}\rh4\r"
  expect style_after(climb, "●").color == :numbered(42)
    and style_after(climb, "×").color == :numbered(196)
}

// Two rows behind valves A and B, whose far ends are above the water.
fn hillside() -> Design {
  Design { ..terraces(2, 8, 0), survey: Map.of_pairs([(at(0, 0), 0), (at(10, 0), 4)]) }
}

test "behind a closed valve, the legend and the status line say dry too" {
  var editor = Editor.showing(hillside())
  screen = editor.press("{south(2)}{east(1)}o{south(2)}o{east(7)}")
  expect screen.contains("A∘∘∘∘∘∘∘××××××××× 1") and screen.contains("row 2: dry")
  expect screen.contains("∘ valve closed            26\n")
    and screen.contains("× dry                     28\n")
  expect screen.contains("No outlet is running") and screen.contains("Too little: rows 1-2")
  expect editor.press(west(5)).contains("row 2: off")
  expect editor.cells("")[(20, 5)] is ('×', style) and not style.reverse
}

// Nothing hides a dry outlet

// The last outlet, at 10.75 m, is the only one above the water. The cursor ends at (11, 0).
fn dry_at_the_end() -> Text { "h0\rt{east(10)}h1.9\r{west(10)}d\t{east(11)}\r" }

const red: tui.Color = :numbered(196)

test "a valve's letter moves aside for a dry outlet" {
  cells = cells_after("{dry_at_the_end()}v{each("", "o")}{south(2)}")
  (glyph, style) = cells[(28, 3)]
  expect glyph == '×' and style.color == red and style.reverse and cells[(28, 2)].0 == 'A'
}

test "the tank moves aside for a dry outlet" {
  cells = cells_after("h0\rt{east(1)}h9\r{west(1)}d{east(1)}\r{west(1)}---{south(20)}")
  expect cells[(6, 3)].0 == '×' and cells[(6, 2)].0 == '■'
}

test "a dry outlet shows through the pen, which can still be seen" {
  cells = cells_after("{dry_at_the_end()}{each("x", "p")}{west(3)}")
  (glyph, style) = cells[(28, 3)]
  expect glyph == '×' and style.color == red and style.reverse and cells[(27, 3)].0 == '━'
}

test "a letter takes the color of an outlet under it that gets too little" {
  (glyph, style) = cells_after("{dry_at_the_end()}{west(2)}v{south(1)}")[(24, 3)]
  expect glyph == 'A' and style.color == :numbered(208)
}

// The tank low and full

test "the map shows the tank low, and w switches that but not the verdict" {
  var editor = Editor.showing(draining(climbing_to(10.9, 0.5)))
  low = editor.press("")
  for part in [
    "· tank low",
    "0.70 m below the water",
    "× dry                     11\n",
    "××",
    "0.00-",
  ] {
    expect low.contains(part)
  }

  full = editor.press("w")
  for part in ["· tank full", "1.70 m below the water", "× dry                      0\n"] {
    expect full.contains(part)
  }

  expect not full.contains("××") and not full.contains("0.00-")
  expect low.contains("FAILS at 0%") and full.contains("FAILS at 0%")
  expect editor.press("w") == low and editor.app.revision == 0
  expect editor.press(east(15)).contains("row 1: dry")
  expect editor.press("w").contains("row 1: 0.53 L/h")
}

test "with no fall, w only says how to set one" {
  var editor = Editor.showing(two_steps())
  before = editor.press("")
  expect not before.contains("· tank") and editor.press("w").contains("Press s to set a fall")
  expect editor.press(escape) == before and editor.press(set_fall("0.3")).contains("· tank low")
}

// Compared with the outlets on paper

// Closes these valves, types the keys, and compares the map with the outlets on paper.
fn expect_true_map(design: Design, closed: [Point], zoom: Zoom, typed: Str) {
  var editor = Editor.showing(design)
  editor.close(closed)

  // The map is 50 columns by 20 rows, and this puts (0, 0) in the middle.
  editor.go_to(at(0, 0))
  editor.app.camera = Camera { zoom, origin: (-25, -10) }
  cells = editor.cells(typed)
  origin = editor.app.camera.origin
  var under = Map<(Int, Int), List<paper.Emitter>>()
  for emitter in paper.emitters(paper.held_at(design, if typed == "w" { :full } else { :low })) {
    column = (emitter.place.x * 2 + zoom.column_cm).floor_div(zoom.column_cm * 2) - origin.0
    row = (emitter.place.y + zoom.column_cm).floor_div(zoom.column_cm * 2) - origin.1
    if 0 <= column < 50 and 0 <= row < 20 { under.get_or_insert((column, row), []).push(emitter) }
  }

  for cell, emitters in under {
    (glyph, style) = cells[cell]
    is_closed = emitters.all(
      emitter => emitter.valves is some(valves) and valves.any(valve => closed.has(valve))
    )
    if emitters.any(emitter => emitter.is_cut_off) {
      expect glyph == '×' and (style.color == red or style.underline)  // The cursor is underlined.
    } else if "×○◐◉●∘".char_list().has(glyph) {
      expect (glyph == '∘') == is_closed
    }
  }
}

test "the map marks every outlet that water can't reach, whatever is closed or drawn over it" (
  doodle: Doodle,
  closed: u8,
  zoom: Zoom,
  has_pen: Bool,
) {
  design = doodle.design()
  valves = chosen_valves(design, closed)
  expect_true_map(design, valves, zoom, if has_pen { "x{south(2)}{east(3)}" } else { "" })
}

test "the map marks every outlet that water can't reach at the level on show" (
  doodle: Doodle,
  drain: Drain,
  closed: u8,
  zoom: Zoom,
  is_full: Bool,
) {
  design = drain.fitted_to(doodle.design())
  expect_true_map(design, chosen_valves(design, closed), zoom, if is_full { "w" } else { "" })
}

test "outlets above the water stay dry behind a closed valve, facing any way, at any zoom" {
  design = facing(hillside(), each(Direction.all))
  expect_true_map(design, design.pipework.valves()[..each(1, 2)], each(Zoom.all), "")
}
