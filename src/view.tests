// A Session runs the view with no terminal.
import ./design { Design }

const escape = "\x1b"
const delete = "\x1b[3~"

fn north(metres: Size) -> Text { "\x1b[A".repeat(metres) }
fn south(metres: Size) -> Text { "\x1b[B".repeat(metres) }
fn east(metres: Size) -> Text { "\x1b[C".repeat(metres) }
fn west(metres: Size) -> Text { "\x1b[D".repeat(metres) }

type Editor { app: App, session: ui.Session }

fn Editor.new(size: (Int, Int) = (80, 24)) -> Editor {
  Editor { app: App(Design {}), session: ui.Session.new(size) }
}

// Returns the text on the screen after these keys are typed.
fn Editor.press(edit self, typed: Str) -> Text {
  @session.send_keys(typed, uses_alt: false)
  @session.render((edit provider) => with ui.View = edit provider { show(edit @app) }).text()
}

fn screen_after(typed: Str) -> Text {
  var editor = Editor()
  editor.press(typed)
}

fn outline() -> Text { "b{east(10)}b{south(6)}b{west(10)}b{north(6)}" }

test "arrows move a metre, and five with Shift" {
  expect screen_after("{east(2)}{north(1)}\x1b[1;2B").contains("(2, 4)")
}

test "the corners are joined up, and the area is shown" {
  screen = screen_after(outline())
  expect screen.contains("60 m²") and screen.contains("+...................+")
  expect screen_after("{outline()}-").contains("+.........+")
}

test "a corner can be removed, and that can be undone and redone" {
  expect screen_after("{outline()}{delete}").contains("30 m²")
  expect screen_after("{outline()}{delete}u").contains("60 m²")
  expect screen_after("{outline()}{delete}uU").contains("30 m²")
  expect screen_after("{outline()}u{east(1)}bU").contains("nothing to redo")
}

test "the map scrolls after the cursor, and stays put when it turns back" {
  var editor = Editor()
  _ = editor.press(east(60))
  scrolled = editor.app.camera
  _ = editor.press(west(3))
  expect editor.app.camera == scrolled and scrolled.origin.0 > 0
}

test "a screen of any size can be drawn" (columns: u8, rows: u8) {
  var editor = Editor((Int(columns % 100), Int(rows % 30)))
  _ = editor.press("b{east(1)}b")
}

test "heights are marked, and the ground between them is estimated" {
  screen = screen_after("h2.5\r{east(10)}h-1\r{west(4)}")
  expect screen.contains("▲2.5") and screen.contains("▲-1") and screen.contains("ground 0.40 m")
}

test "a height that isn't one is refused, and the form stays open" {
  expect screen_after("h{each("", "q", "1.234")}\r").contains("must be a number")
  expect screen_after("h10000\r").contains("must be -9999 to 9999")
  expect not screen_after("h7{escape}").contains("▲")
}

test "an empty answer keeps the height, and Delete removes it before a corner" {
  expect screen_after("h7\rh\r").contains("▲7")
  expect screen_after("{outline()}h7\r{delete}") == screen_after(outline())
}
