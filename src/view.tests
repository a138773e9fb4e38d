import ./camera { Camera, Zoom }
import ./catalog { Catalog }
import ./design { Design }
import ./editor {
  Editor, cells_after, chosen_valves, delete, east, escape, outline, screen_after, set_fall, south,
  style_after, two_terraces, west,
}
import ./grid { Direction, Point }
import ./ground { Metres, Survey }
import ./paper
import ./samples {
  Doodle, Drain, Near, at, climbing_to, draining, drip, elbow, facing, lay, terraces, two_steps,
}
import ./saved

test "the corners are joined up, and the area is shown" {
  screen = screen_after(outline())
  expect screen.contains("60 m²") and screen.contains("+...................+")
  expect screen_after("{outline()}-").contains("+.........+")
}

test "a corner can be removed, and that can be undone and redone" {
  expect screen_after("{outline()}{delete}").contains("30 m²")
  expect screen_after("{outline()}{delete}u").contains("60 m²")
  expect screen_after("{outline()}{delete}uU").contains("30 m²")
  expect screen_after("{outline()}u{east(1)}bU").contains("nothing to redo")
}

test "the map scrolls after the cursor, and stays put when it turns back" {
  var editor = Editor()
  _ = editor.press(east(60))
  scrolled = editor.app.camera
  _ = editor.press(west(3))
  expect editor.app.camera == scrolled and scrolled.origin.0 > 0
}

test "a screen of any size can be drawn" (columns: u8, rows: u8) {
  var editor = Editor((Int(columns % 100), Int(rows % 30)))
  _ = editor.press("b{east(1)}b")
}

test "heights are marked, and the ground between them is estimated" {
  screen = screen_after("h2.5\r{east(10)}h-1\r{west(4)}")
  expect screen.contains("▲2.5") and screen.contains("▲-1") and screen.contains("ground 0.40 m")
}

test "the cursor's place is compared with the water level" {
  hill = "h0\rt{east(10)}h3\r"
  expect screen_after("{hill}{west(5)}").contains("0.50 m below the water")
  expect screen_after(hill).contains("1.00 m above the water")
  expect screen_after("{hill}s2.75\r").contains("0.25 m below the water")
  expect screen_after("{hill}s\t0.1\r").contains("1.40 m above the water")
}

test "a row that climbs fades and then is dry, at every zoom" {
  climb = "h0\rtd{east(10)}\rh4\r"
  screen = screen_after(climb)
  expect screen.contains("■●◉◉◐◐◐○○○○×××××××××× 1") and screen.contains("FAILS at 0%, needs 80%")
  expect screen.contains("Too little: row 1") and screen.contains("row 1: dry")
  expect screen_after("{climb}---").contains("■××")
}

test "at the closest zoom, each outlet has a character of its own" {
  expect screen_after("td{east(2)}\r{west(2)}++").contains("●──●──●──●──●──●──●")
}

test "k shows the report, which scrolls, and Esc goes back" {
  page = screen_after("{two_terraces()}k")
  expect page.contains("KIT LIST") and not page.contains("ROWS")
  expect screen_after("{two_terraces()}k\x1b[F").contains("ROWS")
  expect screen_after("{two_terraces()}k{escape}").contains("All valves open")
}

test "? lists the keys" { expect screen_after("?").contains("Undo, redo") }

test "full outlets are green, and dry ones are red" {
  climb = "h0\rtd{east(10)}\rh4\r"
  expect style_after(climb, "●").color == :numbered(42)
    and style_after(climb, "×").color == :numbered(196)
}

test "an open valve, a closed one and the cursor look different, even with no color" {
  valve = "p{east(2)}\r{west(1)}v"
  looks = ["{valve}{south(1)}", "{valve}o{south(1)}", valve].map(typed => style_after(typed, "A"))
  expect Set.of(looks.map(style => (style.reverse, style.underline))).size == 3
}

// The last outlet, at 10.75 m, is the only one above the water. The cursor ends at (11, 0).
fn dry_at_the_end() -> Text { "h0\rt{east(10)}h1.9\r{west(10)}d\t{east(11)}\r" }

const red: tui.Color = :numbered(196)

test "a valve's letter moves aside for a dry outlet" {
  cells = cells_after("{dry_at_the_end()}v{each("", "o")}{south(2)}")
  (glyph, style) = cells[(28, 3)]
  expect glyph == '×' and style.color == red and style.reverse and cells[(28, 2)].0 == 'A'
}

test "the tank moves aside for a dry outlet" {
  cells = cells_after("h0\rt{east(1)}h9\r{west(1)}d{east(1)}\r{west(1)}---{south(20)}")
  expect cells[(6, 3)].0 == '×' and cells[(6, 2)].0 == '■'
}

test "a dry outlet shows through the pen, which can still be seen" {
  cells = cells_after("{dry_at_the_end()}{each("x", "p")}{west(3)}")
  (glyph, style) = cells[(28, 3)]
  expect glyph == '×' and style.color == red and style.reverse and cells[(27, 3)].0 == '━'
}

test "a letter takes the color of an outlet under it that gets too little" {
  (glyph, style) = cells_after("{dry_at_the_end()}{west(2)}v{south(1)}")[(24, 3)]
  expect glyph == 'A' and style.color == :numbered(208)
}

// Closes these valves, types the keys, and compares the map with the outlets on paper.
fn expect_true_map(design: Design, closed: [Point], zoom: Zoom, typed: Str) {
  var editor = Editor.showing(design)
  editor.close(closed)

  // The map is 50 columns by 20 rows, and this puts (0, 0) in the middle.
  editor.go_to(at(0, 0))
  editor.app.camera = Camera { zoom, origin: (-25, -10) }
  cells = editor.cells(typed)
  origin = editor.app.camera.origin
  var under = Map<(Int, Int), List<paper.Emitter>>()
  for emitter in paper.emitters(paper.held_at(design, if typed == "w" { :full } else { :low })) {
    column = (emitter.place.x * 2 + zoom.column_cm).floor_div(zoom.column_cm * 2) - origin.0
    row = (emitter.place.y + zoom.column_cm).floor_div(zoom.column_cm * 2) - origin.1
    if 0 <= column < 50 and 0 <= row < 20 { under.get_or_insert((column, row), []).push(emitter) }
  }

  for cell, emitters in under {
    (glyph, style) = cells[cell]
    is_closed = emitters.all(
      emitter => emitter.valves is some(valves) and valves.any(valve => closed.has(valve))
    )
    if emitters.any(emitter => emitter.is_cut_off) {
      expect glyph == '×' and (style.color == red or style.underline)  // The cursor is underlined.
    } else if "×○◐◉●∘".char_list().has(glyph) {
      expect (glyph == '∘') == is_closed
    }
  }
}

test "the map marks every outlet that water can't reach, whatever is closed or drawn over it" (
  doodle: Doodle,
  closed: u8,
  zoom: Zoom,
  has_pen: Bool,
) {
  design = doodle.design()
  valves = chosen_valves(design, closed)
  expect_true_map(design, valves, zoom, if has_pen { "x{south(2)}{east(3)}" } else { "" })
}

// Two rows behind valves A and B, whose far ends are above the water.
fn hillside() -> Design {
  Design { ..terraces(2, 8, 0), survey: Map.of_pairs([(at(0, 0), 0), (at(10, 0), 4)]) }
}

test "outlets above the water stay dry behind a closed valve, facing any way, at any zoom" {
  design = facing(hillside(), each(Direction.all))
  expect_true_map(design, design.pipework.valves()[..each(1, 2)], each(Zoom.all), "")
}

test "behind a closed valve, the legend and the status line say dry too" {
  var editor = Editor.showing(hillside())
  screen = editor.press("{south(2)}{east(1)}o{south(2)}o{east(7)}")
  expect screen.contains("A∘∘∘∘∘∘∘××××××××× 1") and screen.contains("row 2: dry")
  expect screen.contains("∘ valve closed            26\n")
    and screen.contains("× dry                     28\n")
  expect screen.contains("No outlet is running") and screen.contains("Too little: rows 1-2")
  expect editor.press(west(5)).contains("row 2: off")
  expect editor.cells("")[(20, 5)] is ('×', style) and not style.reverse
}

test "a valve has the same letters on the map as on the page, even past Z" {
  var editor = Editor.showing(terraces(28, 3, 0))
  expect editor.app.report().contains(" AB  (1, 56)\n")
  editor.go_to(at(0, 56))
  expect editor.press("").contains("┗━AB")
}

test "the title says that the heights are in a line, until there's one to the side" {
  var editor = Editor.showing(elbow([(0, 0, 10), (0, 10, 9.5), (0, 20, 9)]))
  expect editor.press("").lines()[0].contains("· heights in a line")
  expect not editor.press("{south(10)}{east(20)}h12.5\r").contains("in a line")
}

// Whether heights at these points tell the program of an even slope that falls this way.
fn shows_slope(points: [Point], direction: Direction) -> Bool {
  survey: Survey =
    Map.of(points, point => (point, Metres.units(-point.x * direction.dx - point.y * direction.dy)))
  terrain = Ground(survey)
  [at(900, 0), at(0, 900)].all(far => {
    terrain.height_mm(far.place()) == -10 * (far.x * direction.dx + far.y * direction.dy)
  })
}

test "the agent is told exactly when her heights would miss an even slope" (
  spots: List<(Near, Near)>,
  stretch: Near,
  skew: Near,
  direction: Direction,
) {
  points = spots.first_items(6).map(((x, y)) => at(x * (1 + stretch * 2), x * skew + y))
  design = facing(Design { survey: Map.of(points, point => (point, 0)) }, direction)
  is_missed = not Direction.all.all(way => shows_slope(design.survey.keys(), way))
  var editor = Editor.showing(design)
  (page, is_line) = (editor.app.report(), is_missed and design.survey.size >= 2)
  expect page.contains("the ground is taken to be level") == is_missed
  expect page.contains("nearly in a line") == is_line
  expect editor.press("").contains("· heights in a line") == is_line
}

test "p does nothing on the help page, and quits and prints on the kit page" {
  var editor = Editor()
  help = editor.press("?")
  expect editor.press("p") == help and not editor.session.has_quit()
  expect not editor.app.prints_on_exit and not help.contains("p quit")
  _ = editor.press("{escape}kp")
  expect editor.session.has_quit() and editor.app.prints_on_exit
}

test "no key that the help explains quits from there, and a page offers just those that do" {
  is_help = each(true, false)
  var editor = Editor()
  lines = editor.press(if is_help { "?" } else { "k" }).lines().map(line => copy line)
  key = Char(u8(each(33..127)))
  _ = editor.press("{key}")
  has_quit = editor.session.has_quit()
  expect has_quit == lines[lines.size - 1].contains(" {key} quit")
  expect has_quit == editor.app.prints_on_exit and editor.app.revision == 0
  if is_help { expect not has_quit }
}

test "the map shows the tank low, and w switches that but not the verdict" {
  var editor = Editor.showing(draining(climbing_to(10.9, 0.5)))
  low = editor.press("")
  for part in [
    "· tank low",
    "0.70 m below the water",
    "× dry                     11\n",
    "××",
    "0.00-",
  ] {
    expect low.contains(part)
  }

  full = editor.press("w")
  for part in ["· tank full", "1.70 m below the water", "× dry                      0\n"] {
    expect full.contains(part)
  }

  expect not full.contains("××") and not full.contains("0.00-")
  expect low.contains("FAILS at 0%") and full.contains("FAILS at 0%")
  expect editor.press("w") == low and editor.app.revision == 0
  expect editor.press(east(15)).contains("row 1: dry")
  expect editor.press("w").contains("row 1: 0.53 L/h")
}

test "with no fall, w only says how to set one" {
  var editor = Editor.showing(two_steps())
  before = editor.press("")
  expect not before.contains("· tank") and editor.press("w").contains("Press s to set a fall")
  expect editor.press(escape) == before and editor.press(set_fall("0.3")).contains("· tank low")
}

test "the help fits on 80 by 24" {
  expect screen_after("?").contains("k       Show the kit list")
}

test "the help and the footer list w" {
  expect screen_after("").contains("x erase  w level\n")
  expect screen_after("?").contains("w       Show the tank low or full")
}

test "the map marks every outlet that water can't reach at the level on show" (
  doodle: Doodle,
  drain: Drain,
  closed: u8,
  zoom: Zoom,
  is_full: Bool,
) {
  design = drain.fitted_to(doodle.design())
  expect_true_map(design, chosen_valves(design, closed), zoom, if is_full { "w" } else { "" })
}

fn square() -> List<Point> { [at(0, 0), at(10, 0), at(10, 10), at(0, 10)] }

// Marks these corners, on a field with a row from (3, 5) to (9, 5).
fn Editor.marking(corners: [Point]) -> Editor {
  var design = Design {}
  lay(edit design.pipework, at(3, 5), :east, 6, drip)
  var editor = Editor.showing(design)
  for corner in corners { _ = editor.press_at(corner, "b") }
  editor
}

test "a corner is moved by deleting it and marking it again" {
  var editor = Editor.marking(square())
  _ = editor.press_at(at(10, 0), delete)
  expect editor.press("{east(1)}b").contains("· 105 m²")
  expect editor.app.design.plot.corners == [at(0, 0), at(11, 0), at(10, 10), at(0, 10)]
  expect not editor.app.report().contains("Outside the plot")
  _ = editor.press("uu")
  expect editor.app.design.plot.corners == square()
}

test "a new corner takes the place of one that was deleted, unless there's been a change since" {
  (corners, moved) = (square(), each(0..4))
  (between, is_change) = each(
    ("", false),
    ("h7\r", true),
    ("t", true),
    ("s2\r", true),
    ("p{east(1)}\r", true),
    ("uU", true),
    ("tu", true),
    ("h7{escape}", false),
    ("s\r", false),
    ("p{east(1)}{escape}", false),
    ("vU{delete}", false),  // These are all refused.
    ("agw+-k{escape}", false),
  )
  var editor = Editor.marking(corners)
  _ = editor.press_at(corners[moved], delete)
  _ = editor.press(between)
  _ = editor.press_at(corners[(moved + 1) % 4], "b")  // So is this.
  for corner in [at(20, 20), at(30, 20)] { _ = editor.press_at(corner, "b") }
  (before, after) = (corners[..moved], corners[moved + 1..])
  first = if is_change { before + after + [at(20, 20)] } else { before + [at(20, 20)] + after }
  expect editor.app.design.plot.corners == first + [at(30, 20)]
}

test "a new corner goes last after an undo, or after a height is deleted from a corner" {
  var editor = Editor.marking(square())
  _ = editor.press_at(at(10, 0), each("{delete}u", "h7\r{delete}"))
  _ = editor.press_at(at(20, 20), "b")
  expect editor.app.design.plot.corners == square() + [at(20, 20)]
}

test "deleting any corner of any outline and marking it again changes nothing" (
  spots: [(Near, Near); 6],
) {
  corners = Set.of(spots.map(((x, y)) => at(x, y))).keys()
  var editor = Editor.marking(corners)
  for corner in corners {
    _ = editor.press_at(corner, "{delete}b")
    expect editor.app.design.plot.corners == corners
  }
}

const crossing_warning = "- The plot's outline crosses itself.\n"

test "an outline that crosses itself has no area and no outside, even when it's opened again" {
  var editor = Editor.marking(square())
  _ = editor.press_at(at(10, 0), "{delete}{east(1)}h7\rb")
  expect editor.app.design.plot.corners == [at(0, 0), at(10, 10), at(0, 10), at(11, 0)]
  if each(false, true) {
    file = saved.encode(editor.app.design, Catalog.sample())
    editor = Editor.showing(saved.decode(file, Catalog.sample()))
  }

  page = editor.app.report()
  expect not editor.press("").contains("m²")
  expect page.contains(crossing_warning) and not page.contains("Outside the plot")
}

test "an L doesn't cross itself" {
  var editor = Editor.marking([at(0, 0), at(10, 0), at(10, 5), at(5, 5), at(5, 10), at(0, 10)])
  expect editor.press("").contains("· 75 m²") and not editor.app.report().contains("crosses")
}

// The row is far from the corners, so it's outside any outline that has an outside.
fn expect_true_outline(corners: [Point]) {
  var design = Design {}
  design.plot.corners = copy corners
  lay(edit design.pipework, at(0, 20), :east, 1, drip)
  var editor = Editor.showing(design)
  (page, is_tangled) = (editor.app.report(), paper.is_tangled(corners))
  has_inside = corners.size >= 3 and not is_tangled
  expect page.contains(crossing_warning) == is_tangled
  expect page.contains("Outside the plot") == has_inside
  expect title(editor.app).contains("m²") == has_inside
}

test "an outline has an area and an outside just if no sides meet on paper but neighbors" (
  spots: [(Near, Near); 7],
) {
  expect_true_outline(spots[..each(0..=7)].map(((x, y)) => at(x, y)))
}

test "an outline is judged as on paper if its sides only touch, overlap, or lie in one line apart" {
  // The notch's floor is at this depth, and its far wall at this place. The plot is 6 m deep.
  (depth, wall) = (each(0, 3, 6, 7), each(1, 2, 4, 6))
  notch: List<Point> = [at(2, 0), at(2, depth), at(wall, depth), at(wall, 0)]
  corners = [at(0, 0)] + notch + [at(7, 0), at(6, 6), at(0, 6)]
  first = each(0..8)
  expect_true_outline(corners[first..] + corners[..first])
  expect_true_outline(corners.map(corner => at(corner.y, corner.x)))
}
