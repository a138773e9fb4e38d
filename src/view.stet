// What the screen shows.
import extra/term_ui as ui
import extra/tui { Style }
import ./app { App }
import ./ground { Ground }
import ./keys
import ./picture { Picture }
import ./units

// This runs again after every key, so change the design only inside a handler.
pub fn show(edit app: App) {
  ui.label(title(app), style: Style { reverse: true })
  map(edit app)
  status_line(app)
  ui.label("arrows move  b corner  h height  Del remove  u undo  +/- zoom  q quit", style: Style {
    dim: true,
  })

  keys.handle(edit app)
  form_dialog(edit app)
}

fn title(app: App) -> Text {
  plot = app.design.plot
  if plot.is_enclosed() {
    " Drip kit designer · {plot.area().with_commas()} m²"
  } else {
    " Drip kit designer"
  }
}

fn map(edit app: App) {
  ui.with_size((columns, rows) => {
    // Following the cursor a second time changes nothing, so it's safe outside a handler.
    app.camera.follow(app.cursor, (columns, rows))
    ui.canvas((edit frame) => {
      var picture = Picture(app.camera, frame.columns, frame.rows)
      picture.draw_design(app.design.value)
      picture.draw_cursor(app.cursor)
      frame = picture.frame()
    })
  })
}

fn status_line(app: App) {
  if not app.notice.is_empty() { return ui.label(app.notice, style: Style { bold: true }) }
  height = Ground(app.design.survey).height_mm(app.cursor.place())
  ui.label("({app.cursor.x}, {app.cursor.y})  ground {units.metres(height)}")
}

fn form_dialog(edit app: App) {
  edit form = app.form else return
  var is_submitted = false, is_canceled = false
  ui.dialog("form", form.topic.title, width: :fixed(56), () => {
    for edit field in form.fields {
      ui.row(gap: 1, () => {
        ui.label(field.label, width: :fixed(36))
        if ui.text_input(field.label, edit field.typed, placeholder: field.current) {
          is_submitted = true
        }
      })
    }

    if not form.problem.is_empty() { ui.text(form.problem, style: Style { color: :red }) }
    next = if form.fields.size > 1 { "Tab next  " } else { "" }
    ui.label("{next}Enter accept  Esc cancel", style: Style { dim: true })
    if ui.is_pressed(:escape) { is_canceled = true }
  })

  if is_submitted { app.submit_form() }
  if is_canceled { app.form = none }
}
