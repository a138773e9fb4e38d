// These tests run whole copies of the program on a simulated machine.
import extra/tui
import server/scenarios {
  HostProcess, becomes_true, power_loss, read_file, run_command, set_disk_fault, start_command,
  wait, write_file,
}
import ./main

fn screen(editor: HostProcess) -> Text {
  var pane = tui.Pane.new(80, 24, 0)
  _ = pane.push(editor.terminal_output().bytes)
  pane.frame(0).text()
}

// Types the keys, and waits for the screen to show the text.
fn press(editor: HostProcess, keys: Str, expected: Str) {
  editor.type_text(keys)
  expect becomes_true(2s, () => screen(editor).contains(expected))
}

const draw_row = "td\x1b[1;2C\r"

test "a drawing outlasts a power cut, and can be printed" with scenarios {
  scenarios.run(main.main, autostart: false, () => {
    expect run_command("plot.json --print").exit_code == 1
    press(start_command("plot.json", has_terminal: true), draw_row, "PASSES")
    wait(1s)
    power_loss()
    expect run_command("plot.json --print").stdout.contains("5 m  16mm drip/30")
    press(start_command("plot.json", has_terminal: true), "", "PASSES")
  })
}

test "an undo outlasts a power cut, even with the report open" with scenarios {
  scenarios.run(main.main, autostart: false, () => {
    editor = start_command("plot.json", has_terminal: true)
    press(editor, draw_row, "PASSES")
    wait(1s)
    press(editor, "uk", "KIT LIST")
    wait(1s)
    power_loss()
    page = run_command("plot.json --print").stdout
    expect page.contains("Tank of 1,000 L") and not page.contains("16mm drip/30")
  })
}

test "a second editor doesn't overwrite the first one's work" with scenarios {
  scenarios.run(main.main, autostart: false, () => {
    first = start_command("plot.json", has_terminal: true)
    second = start_command("plot.json", has_terminal: true)
    wait(1s)
    first.type_text("t")
    second.type_text("b")
    wait(1s)
    losers =
      [first, second].filter(editor => screen(editor).contains("another program has changed"))
    expect losers.size == 1
    for editor in [first, second] { editor.type_text("q") }
    expect losers[0].wait_for_exit(5s) == 1
    expect read_file("plot.json") is some(kept)
      and kept.contains(`"tank":`) == (losers[0].n == second.n)
  })
}

test "saving goes on once a failing disk recovers" with scenarios {
  scenarios.run(main.main, autostart: false, () => {
    editor = start_command("plot.json", has_terminal: true)
    set_disk_fault(each(:full, :error))
    press(editor, "b", "NOT SAVED")
    press(editor, draw_row, "PASSES")
    set_disk_fault(:ok)
    expect becomes_true(2s, () => not screen(editor).contains("NOT SAVED"))
    expect run_command("plot.json --print").stdout.contains("5 m  16mm drip/30")
  })
}

test "a crash or a bad disk leaves the old design or the new one" with scenarios {
  scenarios.run(main.main, autostart: false, () => {
    draw(draw_row)
    before = run_command("plot.json --print").stdout
    var exit_code: Int? = none
    simulate(() => {
      editor = start_command("plot.json", has_terminal: true)
      editor.type_text("s3\rq")
      exit_code = editor.wait_for_exit(60s)
      editor.signal(:kill)
    })

    power_loss()
    after = run_command("plot.json --print").stdout
    expect after.contains("3.00 m stand") or (after == before and exit_code != 0)
  })
}

fn draw(keys: Str, arguments: Str = "plot.json") {
  editor = start_command(arguments, has_terminal: true)
  editor.type_text("{keys}q")
  expect editor.wait_for_exit(5s) == 0
}

const with_tables = "plot.json --friction friction.csv --outlets outlets.csv"

fn write_tables() {
  write_file("friction.csv", "tube,flow_lph,loss_m_per_100m\nhose,1000,1\ntape,1000,0.01\n")
  write_file("outlets.csv", "tube,spacing_cm,head_m,flow_lph\ntape,100,4,6\n")
}

test "supplied tables take the place of the samples" with scenarios {
  scenarios.run(main.main, autostart: false, () => {
    write_tables()
    draw(draw_row, with_tables)
    page = run_command("{with_tables} --print").stdout
    expect page.contains("5 m  tape") and page.contains("10 min    3 L  3.00-3.00 L/h")
    expect not page.contains("sample")
    expect run_command("plot.json --print").stderr
      == "dripkit: can't open the design: it uses tape, which isn't in the tables\n"
  })
}

test "a table that's missing or wrong is refused" with scenarios {
  scenarios.run(main.main, autostart: false, () => {
    expect run_command("plot.json --friction friction.csv").exit_code == 2
    expect run_command(with_tables).stderr.contains("no such file")
    write_tables()
    write_file("outlets.csv", "tube,spacing_cm,head_m,flow_lph\ntape,100,four,6\n")
    refused = run_command(with_tables)
    expect refused.exit_code == 1 and refused.stderr.contains("can't use the outlet table: ")
  })
}

test "the fall is still there when the file is opened again" with scenarios {
  scenarios.run(main.main, autostart: false, () => {
    draw("s\t1.2\t\t\t\t1.15\r")
    press(start_command("plot.json", has_terminal: true), "s", "1.15")
  })
}
