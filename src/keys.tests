import ./design { Design }
import ./editor {
  Editor, delete, east, escape, north, screen_after, set_fall, set_step, south, two_terraces, west,
}
import ./samples { at }
import ./saved

// Moving and drawing

test "arrows move a metre, and five with Shift" {
  expect screen_after("{east(2)}{north(1)}\x1b[1;2B").contains("(2, 4)")
}

test "a pipe follows the cursor, and stepping back shortens it" {
  expect screen_after("p{east(5)}{west(2)}").contains("Laying 3 m of 25mm pipe")
  expect screen_after("p{east(3)}{south(1)}\r").contains("╺━━━━━┓")
  expect not screen_after("p{east(3)}{escape}").contains("━")
}

test "Tab goes through the tubes of one role, and the choice is remembered" {
  expect screen_after("p\t\rd\rp").contains("32mm pipe")
  expect screen_after("d\t\t\t").contains("16mm drip/30")
}

test "a refused path stays under the pen" {
  ring = "p{east(2)}{south(2)}{west(2)}{north(2)}\r"
  expect screen_after(ring).contains("close a loop") and screen_after(ring).contains("Laying 8 m")
  expect not screen_after("{ring}{south(1)}\r").contains("Laying")
}

test "q doesn't quit while a tube is being traced" {
  var editor = Editor()
  expect editor.press("pq").contains("Finish with Enter, or cancel with Esc.")
  expect not editor.session.has_quit()
  _ = editor.press(escape)
  _ = editor.press("q")
  expect editor.session.has_quit()
}

test "r lays the last tube again, and x erases" {
  var editor = Editor()
  _ = editor.press("d{east(3)}\r{west(3)}{south(1)}r{south(1)}r")
  expect editor.app.design.pipework.nodes.size == 12
  _ = editor.press("x{east(9)}\r")
  expect editor.app.design.pipework.nodes.size == 8
}

test "r lays nothing that would leave the sheet" {
  var editor = Editor.showing(Design { tank: at(9995, 0) })
  _ = editor.press("d{east(3)}\r")
  before = copy editor.app.design.value
  expect editor.press("{south(1)}r").contains("That would leave the sheet.")
  expect editor.app.design.value == before and before.pipework.nodes.size == 4
}

test "valves are lettered in reading order" {
  piped = "p{east(4)}\r{west(1)}v{west(2)}v"
  expect screen_after(piped).contains("╺━A━━━B━╸")
  expect screen_after("{piped}{delete}").contains("╺━━━━━A━╸")
  expect screen_after("v").contains("has to be on a pipe")
}

test "the tank and a valve can't share a point" {
  expect screen_after("p{east(1)}\r{each("tv", "vt")}").contains("can't be under the tank")
}

test "a new valve is open, though the one that it replaces was closed" {
  expect screen_after("{two_terraces()}o{delete}v") == screen_after(two_terraces())
}

test "Backspace removes a height, as Delete does" {
  var editor = Editor.showing(Design { tank: at(9995, 0) })
  _ = editor.press("{east(3)}{south(1)}h7\r")
  expect editor.app.design.survey.keys() == [at(9998, 1)]
  _ = editor.press(each("\x7f", delete))
  expect editor.app.design.survey.is_empty()
}

test "a key that has nothing to act on says so" {
  (key, notice) = each(
    ("r", "Draw a pipe or a drip line first."),
    ("o", "Move to a valve to open or close it."),
    (delete, "There's no valve, height or corner here. Use x to erase a tube."),
    ("u", "There's nothing to undo."),
  )
  expect screen_after(key).contains(notice)
}

// Any keys

test "no keys break the editor, and undo takes back all that they did" (choices: List<u8>) {
  inputs = [north(1), south(2), east(3), west(1), "\r", "\r", "\t", escape, delete]
    + "pdxrvtbhsoagkwuU+-?15".char_list().map(key => "{key}")
  var editor = Editor((60, 12))
  _ = editor.press("tp{south(2)}\rvd{east(3)}\r")
  for choice in choices.first_items(40) { _ = editor.press(inputs[choice % inputs.size]) }
  for _ in 0..50 { editor.app.undo() }
  expect editor.app.design.value == Design {}
}

test "every key that changes the design makes a save due, and the save reads back" (
  choices: List<u8>,
) {
  inputs = [
    south(1),
    east(2),
    delete,
    "h1.5\r",
    "s2\t1\r",
    set_fall("0.4"),
    set_step("5"),
    "p{south(1)}\r",
    "d{west(2)}\r",
    "x{north(1)}\r",
  ] + "rvtbuuUogw".char_list().map(key => "{key}")
  var editor = Editor((60, 12))
  for typed in ["t", "u", "U"].map(key => "{key}")
      + choices.first_items(20).map(choice => inputs[choice % inputs.size]) {
    (design, revision) = (copy editor.app.design.value, editor.app.revision)
    _ = editor.press(typed)
    if editor.app.design.value != design { expect editor.app.revision > revision }
  }

  (design, catalog) = (editor.app.design.value, editor.app.catalog.value)
  expect saved.decode(saved.encode(design, catalog), catalog) == design
}
