import ./editor { Editor, delete, escape, outline, screen_after, set_fall, set_step }

// Heights

test "a height that isn't one is refused, and the form stays open" {
  expect screen_after("h{each("", "q", "1.234")}\r").contains("must be a number")
  expect screen_after("h10000\r").contains("must be -9999 to 9999")
  expect not screen_after("h7{escape}").contains("▲")
}

test "an empty answer keeps the height, and Delete removes it before a corner" {
  expect screen_after("h7\rh\r").contains("▲7")
  expect screen_after("{outline()}h7\r{delete}") == screen_after(outline())
}

// Settings

test "the settings change together or not at all" {
  var editor = Editor()
  expect editor.press("s2\t0.3\t500\t101\t1.25\r").contains("share (%) must be 1 to 100")
  expect editor.app.design.settings == Settings {}
  _ = editor.press("\x1b[Z\x1590\r")
  expect editor.app.design.settings
    == Settings { stand: 2, water_depth: 0.3, tank_litres: 500, share: 90, daily_litres: 1.25 }
}

test "the form refuses a stand, a size or a day's water that's out of range, and stays open" {
  (typed, problem) = each(
    ("100.01", "Tank stand (m) must be 0 to 100."),
    ("\t\t0", "Tank size (L) must be 1 to 1000000."),
    ("\t\t\t\t0", "Water per outlet per day (L) must be 0.01 to 1000."),
  )
  var editor = Editor()
  screen = editor.press("s{typed}\r")
  expect screen.contains(problem) and screen.contains("Enter accept")
  expect editor.app.design.value == Design {} and editor.app.revision == 0
}

test "the form refuses a fall below zero or above the depth" {
  var editor = Editor()
  screen = editor.press(set_fall(each("1.21", "-0.01", "101"), "1.2"))
  expect screen.contains("Fall before a refill (m) must be 0 to 1.20")
  expect editor.app.design.settings == Settings {}
}

test "the depth can't go below the fall, unless the fall is lowered with it" {
  var editor = Editor()
  _ = editor.press(set_fall("1.2", "1.2"))
  expect editor.press(set_fall("", "1")).contains("must be 0 to 1.00")
  expect editor.app.design.settings == Settings { water_depth: 1.2, fall: 1.2 }
  _ = editor.press("0.9\r")
  expect editor.app.design.settings == Settings { water_depth: 1, fall: 0.9 }
  _ = editor.press("u")
  expect editor.app.design.settings.fall == 1.2
}

test "the form refuses a step that isn't a whole number from 1 to 60, and fits on 80 by 24" {
  (step, wanted) = each(("0", "1 to 60"), ("61", "1 to 60"), ("2.5", "a whole number"))
  var editor = Editor()
  screen = editor.press(set_step(step))
  expect screen.contains("Timer step (min) must be {wanted}.")
  for part in ["Tank and watering", "Tank stand (m)", "Enter accept"] {
    expect screen.contains(part)
  }

  expect editor.app.design.settings == Settings {}
}

test "the form takes a step of 60, and keeps it if the field is left empty" {
  var editor = Editor()
  _ = editor.press("{set_step("60")}s2\r")
  expect editor.app.design.settings == Settings { stand: 2, timer_step: 60 }
}
