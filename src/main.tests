// These tests run the real main on a fake terminal. Time is simulated, so waiting takes no time.
import sockets { FakeSignals }
import system { FakeDisk, FakeEnv, FakeLog, FakeStdin, FakeStdout }
import tasks
import unix { FakeTerminal }
import ./samples

with Env = FakeEnv { vars: Map(), arguments: ["plot.json"] },
  Fs, Disk, FileInfo, FileControl = FakeDisk.new(),
  Log = FakeLog.new(),
  Signals = FakeSignals.new(),
  Stdin = FakeStdin { input: [], stays_open: true },
  Stdout, Console = FakeStdout.new(),
  Terminal = FakeTerminal.new()

fn saved_design() -> Design { saved.decode(Fs.files["plot.json"], Catalog.sample()) }

// Runs the program while something else happens on the machine, and returns its exit code.
fn main_while(elsewhere: concurrent fn()) -> u8 {
  codes = tasks.map([true, false], is_program => {
    if is_program { return main() }
    elsewhere()
    0
  })

  codes[0]
}

test "q quits, and the terminal is put back" {
  // If the q were lost, the program would rightly keep running.
  run_as_written()
  Stdin.after(1s, "b")
  Stdin.after(2s, "tq")
  expect main() == 0 and Terminal.mode is :normal
  expect Stdout.out.contains("Drip kit designer")
  expect saved_design().plot.corners.size == 1 and saved_design().tank is not none
}

test "no file is made if nothing was changed" {
  run_as_written()
  for i, typed in ["ro\x1b[3~u", "pq", "\x1b", "q"] { Stdin.after(1s * (i + 1), typed) }
  started = Clock.monotonic()
  expect main() == 0 and Fs.files.is_empty()
  expect Clock.monotonic() - started >= 4s  // The first q came while a pipe was being traced.
}

test "Ctrl-C isn't a success, but the work is saved" {
  run_as_written()
  Stdin.after(1s, "t\x03")
  expect main() == 130 and saved_design().tank is not none
}

test "the terminal is put back after SIGTERM, and the work is saved" {
  run_as_written()  // If the signal were lost, the program would rightly keep running.
  Stdin.after(990ms, "t")
  Signals.after(1s, :term)
  _ = main()
  expect Terminal.mode is :normal and Signals.exit_signal == :term
  expect saved_design().tank is not none
}

test "the program says so if there's no terminal" {
  Terminal.attached = false
  expect main() == 1 and Log.lines.any(line => line.contains("can't use the terminal"))
}

test "p on the report's page quits and prints it" {
  run_as_written()
  Stdin.after(1s, "tkp")
  expect main() == 0 and Stdout.out.ends_with("The tap is on the tank.\n")
}

test "a file that isn't a design is left alone" {
  run_as_written()
  Fs.files["plot.json"] = copy "shopping list".bytes
  expect main() == 1 and Fs.files["plot.json"] == "shopping list"
}

test "a design that can't be saved is printed at the end" {
  run_as_written()
  Fs.free_bytes = 0
  Stdin.after(1s, "t")
  Stdin.after(2s, "q")
  expect main() == 1
  expect Stdout.out.contains("NOT SAVED") and Stdout.out.contains(`"tank":{"x":0,"y":0}`)
}

test "an undo or a redo is saved, though what came before it was saved already" {
  run_as_written()
  (keys, has_tank) = each((["bt", "u", ""], false), (["bt", "u", "U"], true))
  for i, typed in keys { Stdin.after(1s * (i + 1), typed) }
  Stdin.after(4s, "q")
  expect main() == 0 and saved_design().plot.corners.size == 1
  expect (saved_design().tank is not none) == has_tank
}

test "the work is saved if the terminal is closed" {
  run_as_written()
  Stdin.after(990ms, "t")
  Signals.after(1s, :hup)
  _ = main()
  expect saved_design().tank is not none
}

test "a file that's cut short or empty is left alone" {
  run_as_written()
  damaged = saved.encode(Design {}, Catalog.sample()).into_bytes()[..each(0, 60)]
  Fs.files["plot.json"] = copy damaged
  Stdin.after(1s, "tq")
  expect main() == 1 and Fs.files["plot.json"] == damaged
}

test "the work is saved if the terminal can't be put back" {
  run_as_written()
  Stdin.after(2s, "tq")
  _ = main_while(() => {
    _ = tasks.sleep(1s)
    (Terminal.attached, Stdout.lost) = (false, each(true, false))
  })

  expect saved_design().tank is not none
}

test "the timer's step is still there when the file is opened again" {
  run_as_written()
  Stdin.after(1s, "s\t\t\t\t\t\t15\r")
  Stdin.after(2s, "q")
  expect main() == 0 and saved_design().settings.timer_step == 15
}

test "a file with a step of 0 is refused and left alone" {
  run_as_written()
  edited = saved.encode(Design {}, Catalog.sample()).replace(`"timer_step":1`, `"timer_step":0`)
  Fs.files["plot.json"] = copy edited.bytes
  Stdin.after(1s, "tq")
  expect main() == 1 and Fs.files["plot.json"] == edited
}

// Opens the example and types the keys. Once they're saved, the file is replaced or deleted.
fn quit_after_losing_the_file(keys: Str, replacement: Str?, quit: Str = "q") -> u8 {
  run_as_written()
  Fs.files["plot.json"] = saved.encode(samples.example(), Catalog.sample()).into_bytes()
  Stdin.after(1s, keys)
  Stdin.after(3s, quit)
  main_while(() => {
    _ = tasks.sleep(2s)
    put_file(replacement)
  })
}

// Returns the example's text after b is pressed at its tank.
fn example_with_new_corner() -> Text {
  var drawn = samples.example()
  drawn.plot.corners.push(samples.at(1, 0))
  saved.encode(drawn, Catalog.sample())
}

fn put_file(contents: Str?) {
  text = contents else {
    _ = Fs.files.swap_remove("plot.json")
    return
  }

  Fs.files["plot.json"] = copy text.bytes
}

test "a file that's deleted after the last change is written again on leaving" {
  expect quit_after_losing_the_file("b", none) == 0
  expect Fs.files.has("plot.json") and saved_design().plot.corners.size == 5
}

test "a file that's replaced after the last change is left alone, and the design is printed" {
  expect quit_after_losing_the_file("b", "shopping list") == 1
  expect Fs.files["plot.json"] == "shopping list"
  expect Stdout.out.ends_with(example_with_new_corner())
}

test "if the design can't be saved on leaving, it's printed in place of the report, with the reason" {
  expect quit_after_losing_the_file("b", "shopping list", quit: "kp") == 1
  expect Fs.files["plot.json"] == "shopping list"
  expect Stdout.out.ends_with(example_with_new_corner())
  expect not Stdout.out.contains("KIT LIST\n")
  expect Log.lines == [
    "dripkit: can't save the design, so it's printed above: another program has changed the file",
  ]
}

test "if nothing was changed, leaving doesn't look at the file" {
  replacement: Str? = each(none, "shopping list")
  expect quit_after_losing_the_file("g", replacement) == 0 and not Stdout.out.contains("corners")
  expect Fs.files.get("plot.json").map(bytes => bytes.utf8_lossy())
    == replacement.map(text => copy text)
}

// What the agent does in the editor, and what happens to her file meanwhile.
type Event = mark_corner | undo | delete_file | replace_file | restore_backup | break_disk
type Exit = quit | print_report | ctrl_c | signal

test "if the drawing was changed, it's in the file or printed on leaving, whatever has happened" (
  events: [Event; 4],
  exit: Exit,
  is_hurried: Bool,
) {
  run_as_written()
  (story, gap) = ([Event.mark_corner] + events[..each(1, 4)], if is_hurried { 70ms } else { 1s })
  backup = saved.encode(Design {}, Catalog.sample())
  put_file(backup)
  var drawn = Design {}, column = 0
  for i, event in story {
    if event == :mark_corner {
      Stdin.after(gap * (i + 1), "\x1b[Cb")
      column += 1
      drawn.plot.corners.push(samples.at(column, 0))
    } else if event == :undo {
      Stdin.after(gap * (i + 1), "u")
      _ = drawn.plot.corners.pop()
    }
  }

  end = gap * (story.size + 1)
  match exit {
    :quit => Stdin.after(end, "q")
    :print_report => Stdin.after(end, "kp")
    :ctrl_c => Stdin.after(end, "\x03")
    :signal => Signals.after(end, :term)
  }

  code = main_while(
    () => for event in story {
      _ = tasks.sleep(gap)
      match event {
        :delete_file => put_file(none)
        :replace_file => put_file("shopping list")
        :restore_backup => put_file(backup)
        :break_disk => Fs.free_bytes = 0
        :mark_corner | :undo => {}
      }
    }
  )

  text = saved.encode(drawn, Catalog.sample())
  (file, is_printed) = (Fs.files.get("plot.json"), Stdout.out.ends_with(text))
  is_in_file = file is some(bytes) and bytes == text
  expect is_in_file or is_printed
  expect (code == 1) == is_printed

  // Another program's text is left alone, and a missing file is written again if it can be.
  last = story.last_where(event => event is :delete_file | :replace_file | :restore_backup)
  if last == :replace_file { expect Fs.files["plot.json"] == "shopping list" }
  if last == :delete_file and not story.has(:break_disk) { expect is_in_file and not is_printed }
}

test "a design that's safe in its file is left there on quitting, though the disk has failed since" {
  run_as_written()
  Stdin.after(1s, "t")
  Stdin.after(3s, "q")
  expect main_while(() => {
    _ = tasks.sleep(2s)
    Fs.failing_syncs = 100
  }) == 0
}
