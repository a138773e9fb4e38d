import ./design { Design }
import ./editor { Editor, chosen_valves, outline, screen_after, set_step, south, two_terraces }
import ./paper
import ./samples {
  Doodle, Drain, Ridges, Supplier, at, draining, drip, example, high_tables, lay, low_tables,
  over_a_crest, terraces, thin_pipe, thirsty_example, two_steps,
}

test "the panel says what to do next, until there are outlets" {
  expect screen_after("").contains("press b") and screen_after(outline()).contains("Press h")
  expect screen_after("t").contains("press p")
}

// The verdict

test "closing a valve judges the others by themselves" {
  expect screen_after(two_terraces()).contains("FAILS")
  closed = screen_after("{two_terraces()}o")
  expect closed.contains("Open: A\n")
  expect closed.contains("PASSES at 99%") and closed.contains("B∘∘∘")
  expect screen_after("{two_terraces()}o{each("o", "a")}") == screen_after(two_terraces())
}

test "a valve that gets no water isn't named in a group that passes" {
  // B is on the main, before C. D is on a row that isn't joined to the tank.
  var design = terraces(2, 5, 0)
  design.add_valve(at(0, 3))
  lay(edit design.pipework, at(0, 7), :east, 5, drip)
  design.add_valve(at(1, 7))
  var editor = Editor.showing(design)
  expect editor.press("").contains("Open: A + B + C\n")
  screen = editor.press("{south(3)}o")
  expect screen.contains("Open: A\n") and screen.contains("PASSES")
}

test "the verdict is headed by just the valves that water passes on paper" (
  doodle: Doodle,
  bits: u8,
) {
  design = doodle.design()
  closed = chosen_valves(design, bits)
  var editor = Editor.showing(design)
  editor.close(closed)
  (fed, valves) = (paper.fed_valves(design, closed), editor.app.network.valves)
  expect editor.app.running_valves().filter_map(id => valves[id].at) == fed
  if paper.emitters(design).is_empty() { return }
  expect editor.press("").contains("All valves open") == (fed == design.pipework.valves())
}

test "valves that only pass when full fail at either level, though no row is short when full" {
  var editor = Editor.showing(draining(two_steps()))
  page = editor.app.report()
  expect editor.press("").contains("Too little: row 1") and editor.color_of("FAILS") == :red
  expect not editor.press("w").contains("Too little") and editor.color_of("FAILS") == :red
  expect editor.app.report() == page
  expect editor.press("gw").contains("Open: A\n") and editor.app.turn == 0
}

// The suggested turns

test "g sets the valves for each suggested turn in order" {
  first = screen_after("{two_terraces()}g")
  expect first.contains("Suggested turns: 2") and first.contains("1. 23 min: A\n")
  expect first.contains("Open: A\n") and first.contains("PASSES")
  expect screen_after("{two_terraces()}gg").contains("Open: B\n")
  expect screen_after("{two_terraces()}ggg") == first
  expect screen_after("g").contains("Join a drip line")
}

test "a change to the design withdraws the suggestion" {
  expect not screen_after("{two_terraces()}g{each("u", "s3\r", "h1\r")}").contains("Suggested")
}

test "g shows each turn just as it was judged" (doodle: Doodle) {
  var editor = Editor.showing(doodle.design())
  _ = editor.app.report()
  for index, turn in copy editor.app.suggestion?.turns else [] {
    screen = editor.press("g")
    expect editor.app.assessment == turn.assessment
    expect screen.contains(if turn.assessment.passes() { "PASSES" } else { "FAILS" })
    expect not screen.contains(if turn.assessment.passes() { "FAILS" } else { "PASSES" })
    expect screen.contains("{index + 1}. {wording.time(turn.minutes())}: ")
    expect screen.contains("needs {doodle.share}%") and editor.app.turn == index
  }
}

test "the panel names a row that's low but not dry, and gives each turn its own time" {
  var editor = Editor.showing(terraces(3, 10, 1))
  expect editor.press("").contains("Too little: row 1\n")
  screen = editor.press("g")
  expect screen.contains("1. 29 min: A + B\n") and screen.contains("2. 23 min: C\n")
}

test "a turn that fails is red in the list, and in the verdict, whichever turn is on show" {
  var design = terraces(3, 10, 0)
  lay(edit design.pipework, at(11, 4), :east, 200, drip)
  var editor = Editor.showing(design)
  expect editor.press("g").contains("Open: A + C\n") and editor.color_of("PASSES") == :green
  expect editor.color_of("min: A + C") == :usual and editor.color_of("min: B") == :red
  expect editor.press("g").contains("Open: B\n") and editor.color_of("FAILS") == :red
  expect editor.color_of("min: A + C") == :usual and editor.color_of("min: B") == :red
}

test "a turn that fails is marked in the list, even with no color" {
  var design = terraces(3, 10, 0)
  lay(edit design.pipework, at(11, 4), :east, 200, drip)
  var editor = Editor.showing(design)
  screen = editor.press("g")
  expect screen.contains("✓ 1. ") and screen.contains("✗ 2. ")
}

test "the list's text alone says whether each turn passes" (doodle: Doodle) {
  var editor = Editor.showing(doodle.design())
  screen = editor.press("g")
  for index, turn in editor.app.suggestion?.turns else [] {
    line = "{index + 1}. {wording.time(turn.minutes())}: "
    if index == 0 or screen.contains(line) {
      expect screen.contains("{if turn.assessment.passes() { "✓" } else { "✗" }} {line}")
    }
  }
}

test "with a fall, the panel counts the refills, whichever level is on show" {
  var editor = Editor.showing(thirsty_example(2, 200))
  screen = editor.press(each("g", "wg"))
  for part in ["Turns: 3, refills: 8\n", "✓ 1. 2 h 10 min: A\n", "✓ 3. 1 h 45 min: C\n"] {
    expect screen.contains(part)
  }
}

test "the panel's times follow the step, and undo brings back the old ones" {
  var editor = Editor.showing(example())
  before = editor.press("g")
  expect before.contains("1. 34 min: A\n")
  expect editor.press("{set_step("5")}g")
    == before.replace("34 min", "35 min").replace("28 min", "30 min")
  expect editor.press("ug") == before and editor.app.design.settings.timer_step == 1
}

test "the panel gives the time of a turn that the tank can't last a step of" {
  var editor = Editor.showing(samples.with_timer(thirsty_example(2, 200), 45))
  expect editor.press("g").contains("✓ 3. 2 h 15 min: C\n")
}

// Warnings

test "the panel warns of a siphon under a verdict that passes" {
  var editor = Editor.showing(over_a_crest())
  screen = editor.press("")
  expect screen.contains("PASSES at 89%") and screen.contains("264 L/h in all")
  expect screen.contains("Fed through a siphon")
}

test "the panel warns of a siphon at low, whichever level is on show" {
  var editor = Editor.showing(draining(over_a_crest(), 0.7))
  expect editor.press(each("", "w")).contains("Fed through a siphon.")
}

fn expect_true_warnings(design: Design, tables: paper.Tables, bits: u8) {
  closed = chosen_valves(design, bits)
  var editor = Editor.showing(design, tables.catalog())
  editor.close(closed)
  screen = editor.press("")
  feeds = paper.feeds(design, tables, closed) else panic("the flows didn't settle")
  expect screen.contains("siphon") == feeds.any(feed => not feed.siphons().is_empty())
  expect screen.contains("a guess.") == feeds.any(feed => feed.is_beyond_tables)
}

test "the panel warns of what's found on paper, for the valves that are open now" (
  ridges: Ridges,
  supplier: Supplier,
  bits: u8,
) {
  expect_true_warnings(ridges.design(), supplier.tables(), bits)
}

test "with a fall, the panel warns of what's found at either level" (
  ridges: Ridges,
  drain: Drain,
  supplier: Supplier,
  bits: u8,
) {
  expect_true_warnings(drain.fitted_to(ridges.design()), supplier.tables(), bits)
}

// Fitting it all on the screen

test "the turn on show is listed, though a warning leaves little room" {
  var design = terraces(5, 3, 3)
  design.settings.share = 99
  var editor = Editor.showing(design)
  screen = editor.press("ggggg")
  expect screen.contains("beyond the tables") and screen.contains(" min: E\n")
}

// Every other row climbs above the water, so no two that get too little are listed as a range.
fn every_other_row_short(count: Size) -> Design {
  var design = terraces(2 * count, 1, 0)
  for row in 0..count {
    lay(edit design.pipework, at(2, 4 * row + 2), :east, 4, drip)
  }

  design.survey = Map.of_pairs([(at(0, 0), 0), (at(5, 0), 2.5)])
  design
}

test "a long list of short rows doesn't push the turns off the panel" {
  var editor = Editor.showing(every_other_row_short(50))
  screen = editor.press("g")
  expect screen.contains("Too little: rows 1, 3") and screen.contains("✗ 1. ")
}

test "every part of the panel is on screen, however many rows are short" {
  var design = every_other_row_short(each(1, 8, 14, 30, 60))

  // A tall stand is beyond the tables, which adds a warning.
  has_warning = each(false, true)
  if has_warning {
    design.settings.stand = 15
    design.survey[at(5, 0)] = 20
  }

  var editor = Editor.showing(design, low_tables())
  editor.session = ui.Session.new((80, each(24, 25, 30)))
  screen = editor.press("g")
  for part in ["FAILS", "Too little: row", "∘ valve closed", "× dry", "Suggested turns", "✗ 1. "] {
    expect screen.contains(part)
  }

  expect screen.contains("a guess.") == has_warning
}

test "the verdict, both warnings and the turn are on screen together" {
  var editor = Editor.showing(over_a_crest(), high_tables())
  screen = editor.press("g")
  for part in ["PASSES at 82%", "Fed through a siphon", "a guess.", "✓ 1. 1 h 01 min: "] {
    expect screen.contains(part)
  }
}

test "on 80 by 24, each turn is on screen with its verdict and its warnings" (
  ridges: Ridges,
  supplier: Supplier,
) {
  var editor = Editor.showing(ridges.design(), supplier.tables().catalog())
  _ = editor.app.report()
  for index, turn in copy editor.app.suggestion?.turns else [] {
    (screen, doubts) = (editor.press("g"), turn.assessment.full.doubts)
    expect screen.contains(wording.verdict(turn.assessment))
    expect screen.contains("{index + 1}. {wording.time(turn.minutes())}: ")
    expect screen.contains("siphon") == not doubts.siphons.is_empty()
    expect screen.contains("a guess.") == (doubts.caveat == :beyond_tables)
  }
}

test "the fullest panel fits on 80 by 24, and a shorter one keeps the siphon longest" {
  // Every other row climbs above the water, so each of the two valves fails in a turn of its own.
  var design = over_a_crest()
  design.survey[at(20, 20)] = 12
  lay(edit design.pipework, at(0, 23), :south, 30, thin_pipe)
  for y in 24..=53 {
    lay(edit design.pipework, at(0, y), :east, 2 + y % 2 * 28, drip)
  }

  for y in [1, 2] {
    lay(edit design.pipework, at(0, y), :west, 3, drip)
    design.add_valve(at(-1, y))
  }

  rows = each(16..=26)
  var editor = Editor.showing(design)
  editor.session = ui.Session.new((80, rows))
  screen = editor.press("gg")
  if screen.contains("Some heads") { expect screen.contains("Fed through a siphon.") }
  if rows < 24 { return }
  for part in ["FAILS", "Too little: row", "∘ valve closed", "siphon.", "a guess.", "✗ 2. "] {
    expect screen.contains(part)
  }
}
