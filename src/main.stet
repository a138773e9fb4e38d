// dripkit FILE [--friction CSV --outlets CSV] [--print]
//
// Edits the design in FILE on the terminal, and saves it as it changes.
import cli
import io
import screen_io { ScreenIo }
import system
import terminal
import extra/term_ui as ui
import ./app { App }
import ./catalog { Catalog }
import ./design { Design }
import ./design_file { DesignFile }
import ./saved
import ./view

// Only a save changes a file, and there's none unless the design was read, or there wasn't one yet.
claim never uses files except [files.read, DesignFile.save]

claim before DesignFile.save(_, _) {
  design_file.open returned (_, none) or saved.decode returned _
}

// Designs a drip irrigation kit, and saves it in FILE.
data Options {
  file: cli.File,
  friction: cli.File?,  // the friction table, with the columns tube, flow_lph, loss_m_per_100m
  outlets: cli.File?,   // the outlet table, with the columns tube, spacing_cm, head_m, flow_lph
  print: Bool,          // print the kit list and watering times, without opening the editor
} where (friction is none) == (outlets is none), "--friction and --outlets go together"

Options is cli.Cli {
  file as "FILE", friction as "--friction CSV", outlets as "--outlets CSV"
}

// How long the program has to finish after a signal such as SIGTERM.
const time_to_stop = 5s
const save_interval = 250ms

type Failure { message: LogLine }

// A save has failed. `contents` is what the file should have held.
type Unsaved { contents: Text, reason: LogLine }

type State { app: App, file: DesignFile, saved_revision: Int = 0 }

fn load_tables(options: Options) -> Catalog {
  (some(friction), some(outlets)) = (options.friction, options.outlets) else return Catalog.sample()
  Catalog.parse(read_table(friction), read_table(outlets)) catch catalog.BadTable(e) {
    fail Failure { message: "can't use the {e.source} table: {system.unquoted_line(e.problem)}" }
  }
}

fn read_table(file: cli.File) -> Text {
  io.read_text(file.path()) catch e { fail Failure { message: "{e}" } }
}

fn load(options: Options) -> State {
  tables = load_tables(options)
  (file, contents) = design_file.open(options.file.path()) catch e {
    fail Failure { message: "{e}" }
  }

  bytes = contents else {
    if options.print {
      fail Failure { message: "there's no design in {options.file.path().display()}" }
    }

    return State { app: App(Design {}, tables), file }
  }

  design = saved.decode(bytes, tables) catch e {
    fail Failure { message: "can't open the design: {system.unquoted_line(e.reason)}" }
  }

  State { app: App(design, tables), file }
}

fn State.is_saved(self) -> Bool { @saved_revision == @app.revision }

// Makes sure that the file holds the design.
fn State.save(edit self) {
  // It only counts as saved once this very design has been written.
  claim identical(@app, old @app)
  claim @saved_revision == if succeeds { @app.revision } else { old @saved_revision }
  claim if succeeds and old @saved_revision != @app.revision { DesignFile.save returned _ }
  claim before DesignFile.save(_, contents) {
    contents == saved.encode((old @app).design, (old @app).catalog)
  }

  contents = saved.encode(@app.design, @app.catalog)

  // An earlier save isn't trusted, since the file may have been deleted or replaced since.
  if @is_saved() and @file.holds(contents) { return }
  @file.save(contents) catch e { fail Unsaved { contents, reason: "{e}" } }
  @saved_revision = @app.revision
}

// The agent can draw on after a failure, and the save is tried again.
fn autosave(edit state: State) {
  if not state.is_saved() and ui.every("save", save_interval) {
    state.app.save_problem = none
    state.save() catch unsaved { state.app.save_problem = "{unsaved.reason}" }
  }
}

// Takes over the terminal, runs the view until it ends, and then puts the terminal back.
fn run_on_screen(edit state: State) -> ui.Ending {
  (ending, received) = terminal.full_screen(time_to_stop, screen => with ScreenIo = screen.io() {
    options = ui.Options { uses_mouse: false, uses_alt: false }
    ui.run(edit state, options, (edit draft, edit provider) => with ui.View = edit provider {
      view.show(edit draft.app)
      autosave(edit draft)
    })
  })

  // If a signal stopped the program, it exits by that signal once main has returned.
  if received is some(signal) { Signals.exit_with_signal(signal) }
  ending
}

fn print(text: Str) {
  io.write_stdout(text) catch e { fail Failure { message: "can't print: {e}" } }
}

// Whether this design's text was found in the file, written there or printed.
spec fn is_kept(text: Str) -> Bool {
  (any io.read(_, _) returned found { found == text })
    or (any DesignFile.save(_, written) returned _ { written == text })
    or print(text) called
}

fn run(options: Options) -> u8 {
  // A changed design is kept after the editor ends, however it does. An earlier save won't do. The
  // revision is 0 only if the design is unchanged since it was opened.
  claim after run_on_screen(left) returned _ {
    left.app.revision == 0 or is_kept(saved.encode(left.app.design, left.app.catalog))
  }

  claim after run_on_screen(left) failed _ {
    left.app.revision == 0 or is_kept(saved.encode(left.app.design, left.app.catalog))
  }

  var state = load(options)
  if options.print {
    print(state.app.report())
    return 0
  }

  ending = run_on_screen(edit state) catch e {
    fail Failure { message: "can't use the terminal: {e}" }
  }

  // Save the work however it ended, but act on what the agent chose only after a quit.
  if state.app.was_changed() {
    state.save() catch unsaved {
      print(unsaved.contents)
      fail Failure { message: "can't save the design, so it's printed above: {unsaved.reason}" }
    }
  }

  if ending is :interrupted { return 130 }  // as a shell reports Ctrl-C
  if state.app.prints_on_exit { print(state.app.report()) }
  0
}

pub fn main() -> u8 {
  options = cli.read<Options>("dripkit") catch e { return cli.report(e) }
  run(options) catch failure { io.report(1, "dripkit: {failure.message}") }
}
