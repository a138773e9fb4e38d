// What each key does.
import extra/term_ui as ui
import extra/tui { Key, Mods }
import ./app { App }
import ./grid { Direction }

const stride_metres = 5

const help = """
  arrows  Move a metre, or 5 m with Shift
  + -     Zoom. Close in, each outlet has its own mark. Far out, the worst shows

  THE GROUND
  b       Mark the plot's next corner
  h       Enter the ground's height here
  t       Place the tank here
  s       Set the stand, the tank, the share that passes and the day's water

  DRAWING
  p d x   Trace a main pipe, a drip line or a path to erase, then press Enter
  Tab     Change the tube that's being traced
  r       Lay the last tube again from here
  v       Put a valve on the pipe here
  Delete  Remove the valve, height or corner here
  u U     Undo, redo

  WATERING
  o a     Open or close the valve here, open them all
  w       Show the tank low or full, if the settings give it a fall
  g       Suggest which valves to open together, and show each turn
  k       Show the kit list and watering times
  """

pub fn handle(edit app: App) {
  ui.on_event(event => {
    :key(key, mods) = event else return false
    if mods is not :plain | :shift { return false }
    app.notice.clear()
    press(edit app, key, mods)
    true
  })
}

table arrow(key: Key) -> Direction? {
  :up    => :north
  :right => :east
  :down  => :south
  :left  => :west
  else   => none
}

fn press(edit app: App, key: Key, mods: Mods) {
  if arrow(key) is some(direction) {
    return app.move(direction, if mods.has_shift { stride_metres } else { 1 })
  }

  match key {
    :char('+' | '=') => app.camera.zoom_out(-1, app.cursor)
    :char('-') => app.camera.zoom_out(1, app.cursor)
    else => if app.pen is none { command(edit app, key) } else { pen_command(edit app, key) }
  }
}

fn pen_command(edit app: App, key: Key) {
  match key {
    :enter => app.finish_pen()
    :escape => app.cancel_pen()
    :tab => app.next_tube()
    else => app.notice = "Finish with Enter, or cancel with Esc."
  }
}

fn command(edit app: App, key: Key) {
  match key {
    :char('p') => app.start_tube(:main)
    :char('d') => app.start_tube(:drip)
    :char('x') => app.start_erasing()
    :char('r') => app.repeat()
    :char('t') => app.place_tank()
    :char('s') => app.open_form(:settings)
    :char('v') => app.add_valve()
    :char('o') => app.turn_valve()
    :char('a') => app.open_all()
    :char('w') => app.switch_level()
    :char('g') => app.next_turn()
    :char('k') => app.open_page(app.report(), can_print: true)
    :char('b') => app.add_corner()
    :char('h') => app.open_form(:height)
    :delete | :backspace => app.delete_mark()
    :char('u') => app.undo()
    :char('U') => app.redo()
    :char('?') => app.open_page(help, can_print: false)
    :char('q') => ui.quit()
    else => {}
  }
}
