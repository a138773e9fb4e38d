// The map is tested in view_map.tests.
import ./catalog { Catalog }
import ./design { Design }
import ./editor { Editor, delete, east, escape, outline, screen_after, south, two_terraces, west }
import ./grid { Direction, Point }
import ./ground { Metres, Survey }
import ./paper
import ./samples { Near, at, drip, elbow, facing, lay }
import ./saved

test "a screen of any size can be drawn" (columns: u8, rows: u8) {
  var editor = Editor((Int(columns % 100), Int(rows % 30)))
  _ = editor.press("b{east(1)}b")
}

// The status line and the title

test "the cursor's place is compared with the water level" {
  hill = "h0\rt{east(10)}h3\r"
  expect screen_after("{hill}{west(5)}").contains("0.50 m below the water")
  expect screen_after(hill).contains("1.00 m above the water")
  expect screen_after("{hill}s2.75\r").contains("0.25 m below the water")
  expect screen_after("{hill}s\t0.1\r").contains("1.40 m above the water")
}

test "the title says that the heights are in a line, until there's one to the side" {
  var editor = Editor.showing(elbow([(0, 0, 10), (0, 10, 9.5), (0, 20, 9)]))
  expect editor.press("").lines()[0].contains("· heights in a line")
  expect not editor.press("{south(10)}{east(20)}h12.5\r").contains("in a line")
}

// Whether heights at these points tell the program of an even slope that falls this way.
fn shows_slope(points: [Point], direction: Direction) -> Bool {
  survey: Survey =
    Map.of(points, point => (point, Metres.units(-point.x * direction.dx - point.y * direction.dy)))
  terrain = Ground(survey)
  [at(900, 0), at(0, 900)].all(far => {
    terrain.height_mm(far.place()) == -10 * (far.x * direction.dx + far.y * direction.dy)
  })
}

test "the agent is told exactly when her heights would miss an even slope" (
  spots: List<(Near, Near)>,
  stretch: Near,
  skew: Near,
  direction: Direction,
) {
  points = spots.first_items(6).map(((x, y)) => at(x * (1 + stretch * 2), x * skew + y))
  design = facing(Design { survey: Map.of(points, point => (point, 0)) }, direction)
  is_missed = not Direction.all.all(way => shows_slope(design.survey.keys(), way))
  var editor = Editor.showing(design)
  (page, is_line) = (editor.app.report(), is_missed and design.survey.size >= 2)
  expect page.contains("the ground is taken to be level") == is_missed
  expect page.contains("nearly in a line") == is_line
  expect editor.press("").contains("· heights in a line") == is_line
}

// The plot's outline

test "the corners are joined up, and the area is shown" {
  screen = screen_after(outline())
  expect screen.contains("60 m²") and screen.contains("+...................+")
  expect screen_after("{outline()}-").contains("+.........+")
}

test "a corner can be removed, and that can be undone and redone" {
  expect screen_after("{outline()}{delete}").contains("30 m²")
  expect screen_after("{outline()}{delete}u").contains("60 m²")
  expect screen_after("{outline()}{delete}uU").contains("30 m²")
  expect screen_after("{outline()}u{east(1)}bU").contains("nothing to redo")
}

fn square() -> List<Point> { [at(0, 0), at(10, 0), at(10, 10), at(0, 10)] }

// Marks these corners, on a field with a row from (3, 5) to (9, 5).
fn Editor.marking(corners: [Point]) -> Editor {
  var design = Design {}
  lay(edit design.pipework, at(3, 5), :east, 6, drip)
  var editor = Editor.showing(design)
  for corner in corners { _ = editor.press_at(corner, "b") }
  editor
}

test "a corner is moved by deleting it and marking it again" {
  var editor = Editor.marking(square())
  _ = editor.press_at(at(10, 0), delete)
  expect editor.press("{east(1)}b").contains("· 105 m²")
  expect editor.app.design.plot.corners == [at(0, 0), at(11, 0), at(10, 10), at(0, 10)]
  expect not editor.app.report().contains("Outside the plot")
  _ = editor.press("uu")
  expect editor.app.design.plot.corners == square()
}

test "a new corner takes the place of one that was deleted, unless there's been a change since" {
  (corners, moved) = (square(), each(0..4))
  (between, is_change) = each(
    ("", false),
    ("h7\r", true),
    ("t", true),
    ("s2\r", true),
    ("p{east(1)}\r", true),
    ("uU", true),
    ("tu", true),
    ("h7{escape}", false),
    ("s\r", false),
    ("p{east(1)}{escape}", false),
    ("vU{delete}", false),  // These are all refused.
    ("agw+-k{escape}", false),
  )
  var editor = Editor.marking(corners)
  _ = editor.press_at(corners[moved], delete)
  _ = editor.press(between)
  _ = editor.press_at(corners[(moved + 1) % 4], "b")  // So is this.
  for corner in [at(20, 20), at(30, 20)] { _ = editor.press_at(corner, "b") }
  (before, after) = (corners[..moved], corners[moved + 1..])
  first = if is_change { before + after + [at(20, 20)] } else { before + [at(20, 20)] + after }
  expect editor.app.design.plot.corners == first + [at(30, 20)]
}

test "a new corner goes last after an undo, or after a height is deleted from a corner" {
  var editor = Editor.marking(square())
  _ = editor.press_at(at(10, 0), each("{delete}u", "h7\r{delete}"))
  _ = editor.press_at(at(20, 20), "b")
  expect editor.app.design.plot.corners == square() + [at(20, 20)]
}

test "deleting any corner of any outline and marking it again changes nothing" (
  spots: [(Near, Near); 6],
) {
  corners = Set.of(spots.map(((x, y)) => at(x, y))).keys()
  var editor = Editor.marking(corners)
  for corner in corners {
    _ = editor.press_at(corner, "{delete}b")
    expect editor.app.design.plot.corners == corners
  }
}

const crossing_warning = "- The plot's outline crosses itself.\n"

test "an outline that crosses itself has no area and no outside, even when it's opened again" {
  var editor = Editor.marking(square())
  _ = editor.press_at(at(10, 0), "{delete}{east(1)}h7\rb")
  expect editor.app.design.plot.corners == [at(0, 0), at(10, 10), at(0, 10), at(11, 0)]
  if each(false, true) {
    file = saved.encode(editor.app.design, Catalog.sample())
    editor = Editor.showing(saved.decode(file, Catalog.sample()))
  }

  page = editor.app.report()
  expect not editor.press("").contains("m²")
  expect page.contains(crossing_warning) and not page.contains("Outside the plot")
}

test "an L doesn't cross itself" {
  var editor = Editor.marking([at(0, 0), at(10, 0), at(10, 5), at(5, 5), at(5, 10), at(0, 10)])
  expect editor.press("").contains("· 75 m²") and not editor.app.report().contains("crosses")
}

// The row is far from the corners, so it's outside any outline that has an outside.
fn expect_true_outline(corners: [Point]) {
  var design = Design {}
  design.plot.corners = copy corners
  lay(edit design.pipework, at(0, 20), :east, 1, drip)
  var editor = Editor.showing(design)
  (page, is_tangled) = (editor.app.report(), paper.is_tangled(corners))
  has_inside = corners.size >= 3 and not is_tangled
  expect page.contains(crossing_warning) == is_tangled
  expect page.contains("Outside the plot") == has_inside
  expect title(editor.app).contains("m²") == has_inside
}

test "an outline has an area and an outside just if no sides meet on paper but neighbors" (
  spots: [(Near, Near); 7],
) {
  expect_true_outline(spots[..each(0..=7)].map(((x, y)) => at(x, y)))
}

test "an outline is judged as on paper if its sides only touch, overlap, or lie in one line apart" {
  // The notch's floor is at this depth, and its far wall at this place. The plot is 6 m deep.
  (depth, wall) = (each(0, 3, 6, 7), each(1, 2, 4, 6))
  notch: List<Point> = [at(2, 0), at(2, depth), at(wall, depth), at(wall, 0)]
  corners = [at(0, 0)] + notch + [at(7, 0), at(6, 6), at(0, 6)]
  first = each(0..8)
  expect_true_outline(corners[first..] + corners[..first])
  expect_true_outline(corners.map(corner => at(corner.y, corner.x)))
}

// The kit page and the help

test "k shows the report, which scrolls, and Esc goes back" {
  page = screen_after("{two_terraces()}k")
  expect page.contains("KIT LIST") and not page.contains("ROWS")
  expect screen_after("{two_terraces()}k\x1b[F").contains("ROWS")
  expect screen_after("{two_terraces()}k{escape}").contains("All valves open")
}

test "? lists the keys" { expect screen_after("?").contains("Undo, redo") }

test "the help fits on 80 by 24" {
  expect screen_after("?").contains("k       Show the kit list")
}

test "the help and the footer list w" {
  expect screen_after("").contains("x erase  w level\n")
  expect screen_after("?").contains("w       Show the tank low or full")
}

test "p does nothing on the help page, and quits and prints on the kit page" {
  var editor = Editor()
  help = editor.press("?")
  expect editor.press("p") == help and not editor.session.has_quit()
  expect not editor.app.prints_on_exit and not help.contains("p quit")
  _ = editor.press("{escape}kp")
  expect editor.session.has_quit() and editor.app.prints_on_exit
}

test "no key that the help explains quits from there, and a page offers just those that do" {
  is_help = each(true, false)
  var editor = Editor()
  lines = editor.press(if is_help { "?" } else { "k" }).lines().map(line => copy line)
  key = Char(u8(each(33..127)))
  _ = editor.press("{key}")
  has_quit = editor.session.has_quit()
  expect has_quit == lines[lines.size - 1].contains(" {key} quit")
  expect has_quit == editor.app.prints_on_exit and editor.app.revision == 0
  if is_help { expect not has_quit }
}
