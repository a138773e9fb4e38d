// These tests run whole copies of the program on a simulated machine.
import extra/tui
import server/scenarios {
  HostProcess, becomes_true, power_loss, read_file, run_command, set_disk_fault, start_command,
  wait, write_file,
}
import ./main

fn screen(editor: HostProcess) -> Text {
  var pane = tui.Pane.new(80, 24, 0)
  _ = pane.push(editor.terminal_output().bytes)
  pane.frame(0).text()
}

// Types the keys, and waits for the screen to show the text.
fn press(editor: HostProcess, keys: Str, expected: Str) {
  editor.type_text(keys)
  expect becomes_true(2s, () => screen(editor).contains(expected))
}

const draw_row = "td\x1b[1;2C\r"

test "a drawing outlasts a power cut, and can be printed" with scenarios {
  scenarios.run(main.main, autostart: false, () => {
    expect run_command("plot.json --print").exit_code == 1
    press(start_command("plot.json", has_terminal: true), draw_row, "PASSES")
    wait(1s)
    power_loss()
    expect run_command("plot.json --print").stdout.contains("5 m  16mm drip/30")
    press(start_command("plot.json", has_terminal: true), "", "PASSES")
  })
}

test "a second editor doesn't overwrite the first one's work" with scenarios {
  scenarios.run(main.main, autostart: false, () => {
    first = start_command("plot.json", has_terminal: true)
    second = start_command("plot.json", has_terminal: true)
    wait(1s)
    first.type_text("t")
    second.type_text("b")
    wait(1s)
    losers =
      [first, second].filter(editor => screen(editor).contains("another program has changed"))
    expect losers.size == 1
    for editor in [first, second] { editor.type_text("q") }
    expect losers[0].wait_for_exit(5s) == 1
    expect read_file("plot.json") is some(kept)
      and kept.contains(`"tank":`) == (losers[0].n == second.n)
  })
}

test "saving goes on once a failing disk recovers" with scenarios {
  scenarios.run(main.main, autostart: false, () => {
    editor = start_command("plot.json", has_terminal: true)
    set_disk_fault(each(:full, :error))
    press(editor, "b", "NOT SAVED")
    press(editor, draw_row, "PASSES")
    set_disk_fault(:ok)
    expect becomes_true(2s, () => not screen(editor).contains("NOT SAVED"))
    expect run_command("plot.json --print").stdout.contains("5 m  16mm drip/30")
  })
}

test "a crash or a bad disk leaves the old design or the new one" with scenarios {
  scenarios.run(main.main, autostart: false, () => {
    draw(draw_row)
    before = run_command("plot.json --print").stdout
    var exit_code: Int? = none
    simulate(() => {
      editor = start_command("plot.json", has_terminal: true)
      editor.type_text("s3\rq")
      exit_code = editor.wait_for_exit(60s)
      editor.signal(:kill)
    })

    power_loss()
    after = run_command("plot.json --print").stdout
    expect after.contains("3.00 m stand") or (after == before and exit_code != 0)
  })
}

fn draw(keys: Str) {
  editor = start_command("plot.json", has_terminal: true)
  editor.type_text("{keys}q")
  expect editor.wait_for_exit(5s) == 0
}
