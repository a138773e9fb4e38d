// What the screen shows.
import extra/term_ui as ui
import extra/tui { Style }
import ./app { App }
import ./keys
import ./picture { Picture }

// This runs again after every key, so change the design only inside a handler.
pub fn show(edit app: App) {
  ui.label(title(app), style: Style { reverse: true })
  map(edit app)
  status_line(app)
  ui.label("arrows move  b corner  Del remove  u undo  +/- zoom  q quit", style: Style {
    dim: true,
  })

  keys.handle(edit app)
}

fn title(app: App) -> Text {
  plot = app.design.plot
  if plot.is_enclosed() {
    " Drip kit designer · {plot.area().with_commas()} m²"
  } else {
    " Drip kit designer"
  }
}

fn map(edit app: App) {
  ui.with_size((columns, rows) => {
    // Following the cursor a second time changes nothing, so it's safe outside a handler.
    app.camera.follow(app.cursor, (columns, rows))
    ui.canvas((edit frame) => {
      var picture = Picture(app.camera, frame.columns, frame.rows)
      picture.draw_design(app.design.value)
      picture.draw_cursor(app.cursor)
      frame = picture.frame()
    })
  })
}

fn status_line(app: App) {
  if not app.notice.is_empty() { return ui.label(app.notice, style: Style { bold: true }) }
  ui.label("({app.cursor.x}, {app.cursor.y})")
}
